# stepwise

Shows exactly what a configuration change will do. It compiles declarations of servers and networks
to an ordered script of rename, create, update and delete steps, following the effects of each
replacement, and applies that script to a made-up inventory.

## Try it

Build it with `stet build`, which writes tmp/main. The example upgrades a database's image.

```sh
cp example/* tmp/ && cd tmp
./main plan site.decl --inventory site.inventory --fixed site.fixed > change.steps
cat change.steps
./main apply change.steps --inventory site.inventory --fixed site.fixed
./main plan site.decl --inventory site.inventory --fixed site.fixed   # no steps
```

This is change.steps. `<server.db.id>` is a placeholder for an id that's known only after creation.

```
# 0 to add, 1 to change in place, 1 to replace and 0 to remove, in 3 steps.
for inventory 22216fb1f6d0f89b910392eb1d083c51

# Replace server.db: image is fixed, and changes.
create server.db {
  subnet = @subnet-2
  image = "postgres-17"  # was "postgres-16"
  port = 5432
}

# Change server.web in place.
update server.web @server-4 {
  database = "postgres://${<server.db.id>}:5432/shop"  # was "postgres://${@server-3}:5432/shop"
}

# Delete the old server.db, which has been replaced.
delete server.db @server-3

end
```

Now change the network's `cidr` in site.decl and plan again, to see one replacement force three more.

`apply -` reads the script from standard input. The exit code is 1 for a mistake in a file or a
change that's refused, 2 for a bad command line or a file that can't be read or saved, and 3 if
output was lost. Giving `--inventory` or `--fixed` twice is a bad command line, even with the same file.

## Renaming a resource

List its former names after `was`, and bring the references to it up to date. You may list several,
since staging and production may be at different ones.

```
network.prod was network.main, network.default {
  name = "prod"
  cidr = "10.0.0.0/16"
}
```

It keeps its id and its properties, and the rest of the plan is as if it already had the new name.

```
# Rename network.main to network.prod.
rename network.main @network-1 to network.prod
```

A former name has to be of the same kind, can't be the resource's own name, and can be listed only once
in the file. It may be declared again as another resource, which is then what a reference to it means.
But that one can't have a `was` of its own, so a swap takes several plans.

`plan` looks in the inventory for the present name, and for the former names that aren't declared again.
Only if none of those is there does it look for those that are.
- If it finds none, the resource is added as usual.
- If it finds just the present name, nothing is renamed, so `was` can stay, within the limits below.
- If it finds just one former name, that resource is renamed.
- If it finds several, it names them all and stops.

So a former name that's declared again has limits. Take `server.archive was server.db`, beside a new
server.db.
- If the inventory has both names, the rename is taken as done.
- If server.archive is later deleted elsewhere, that `was` finds the new server.db. The files can't tell
  which you meant, so `plan` refuses to both rename it and replace it. Drop the former name, or rename in
  a plan of its own.
- Such a rename still goes ahead if nothing replaces the resource. So drop that former name once every
  inventory has been renamed.

## Giving a property only a starting value

If a property is managed elsewhere once its resource exists, write `?=` in place of `=`.

```
server.web {
  image = "debian-12"
  size ?= "small"
}
```

If the inventory's resource has the property, its value there *stands*, and counts as declared, even if
it's fixed. It's kept through a rename or a replacement, so a large server doesn't come back small. A
resource that's new, or lacks the property, gets the starting value. Going back to `=` sets the declared
value again, and dropping the line removes the property.

- A reference can't copy a `?=` property. A starting value is checked for mistakes even if it isn't used.
- An id in a value that stands is a reference like any other, so it follows that resource's replacement.
  If that resource is no longer declared, `plan` names the property and stops. Declare the resource
  again, or set the property with `=` for one plan.
- The warning about a pasted id goes by the value that stands.
- `?=` is a mistake in an inventory or a script, though an edited script may still set the property.

Other writers, such as an autoscaler, have to pause while `apply` runs. A write to the inventory in the
instant that `apply` saves can be lost, and `apply` still exits with 0.

## The files

In all of them, `#` begins a comment, and lines end in LF or CR LF. So that a file reads as it looks,
other line breaks, control characters (but for tab) and marks that change the direction of text are
refused, even in a comment. In a text, write them as escapes.

**Declarations** are blocks named `kind.name`, in any order. Any kind and any property will do.

```
server.web {
  subnet = subnet.apps.id             # a reference: that resource's id
  name = "${network.main.name}-web"   # a reference that copies a property, here inside a text
  ports = [80, 443]
  public = true
}
```

A value is a text, a whole number, `true`, `false`, or a list of those. A text's escapes are `\n`,
`\t`, `\"`, `\\`, `\$` and `\u{e9}`. Every resource gets an `id` when it's created.

A number of several digits can't begin with 0, even after a minus sign, in declarations, inventories or
scripts. Write `"0644"` or `644`.

Scripts and the saved inventory write these invisible characters as escapes, as in
`"postgres-16\u{200b}"`: U+00A0, U+00AD, U+2000 to U+200D, U+202F, U+205F to U+2064, and U+FEFF. You may
still write them unescaped in any file. Letters that merely look alike aren't pointed out.

A copied value doesn't show where it came from. So the plan gives a resource that copies from others a
property such as `copies_from = [@network-1]`, which keeps them from being deleted before it. That lists
another resource exactly when:
- a `=` property copies from it, and no `=` property holds its id; or
- a `?=` property copies from it, and either this plan uses that starting value, or the inventory's
  `copies_from` lists it already.

An inventory that lacks such a record gets it by an update in the next plan, and until then, deletes aren't
ordered by that copy. But a starting value's record that's already lost doesn't come back, since nothing
shows that the value was used. Nor does a copy without a record get one by going from `=` to `?=`.

You can't declare `copies_from`, or list it as fixed. The order of its ids doesn't count as a change, though
a step that sets it sorts them by their declared names.

**The fixed list** names the properties that can't be changed in place, such as `server.image`.
It may be a provider's whole manual, so an entry that's *unused* is no mistake in itself. That's one whose
property no resource of its kind has, in the declarations or the inventory. But a plan warns you if an
update sets or unsets a property that's one slip from an unused entry:

```
# Warning: server.image is changed in place, and the fixed list has server.imgae, which nothing uses.
```

A *slip* adds, drops or changes one character of the whole `kind.property`, or swaps two neighbors. A
capital differs from its small letter. A worse misspelling isn't noticed.

**The inventory** has the same blocks, with ids such as `@subnet-2` (see example/site.inventory).
Start from an empty file, or describe what exists by hand. `apply` rewrites it sorted, without
comments. One resource *refers to* another when a property holds the other's id. Plain text never
does, but a plan warns you if a declared text has an id that it deletes, as a whole name.

**A script** has the renames first, sorted by their new names, then the creates, the updates and the
deletes. If resources refer to each other in a cycle, a property that isn't fixed is set after the
creates, or unset before the deletes. A cycle of fixed properties can't be created or deleted, so `plan`
names it and stops. You may edit a script, and `apply` will still refuse a step that breaks a reference
or changes a fixed property.

A step such as `rename network.main @network-1 to network.prod` changes only that resource's name. You may
put one anywhere, with a real id and not a placeholder, and later steps have to use the new name. It's
refused if the kind would change, or if any resource has the new name at that point.

## How sure it is

The proofs are about runs that don't panic. They start from what the files were read as, since the
readers' grammar is only tested. Below, a value that stands counts as declared, and the order in
`copies_from` doesn't matter.

The proofs about deleting go by the ids that the inventory holds. So they protect the source of a copy
only while the resource that copied it has its id, in `copies_from` or in another property.

**Proved of the declarations,** once their references are followed, and with each `?=` read as `=`
(`layout_of` in src/declarations.stet)
- No resource or property is lost, and none but `copies_from` is added.
- Each resource is given the id of every other one that it names, in a value or in `copies_from`.

**Proved of the renames** (src/renames.stet and src/compiler.stet)
- A resource is renamed exactly when a declaration finds it under a former name, and finds no other (see
  "Renaming a resource"). If a declaration finds several, there's no script, and the refusal has them all.
- No plan deletes a resource that it renames from a name that's declared again. The check for that refuses
  no other plan.
- If the inventory is as declared once those renames are made, the script has only renames.

**Proved of the values that stand,** in the renamed inventory (src/goal.stet and src/copies.stet)
- If a property is declared with `?=` and the inventory has a value for it, the plan aims for that value.
  For every other property but `copies_from`, it aims for the declared or starting value.
- If a value that stands refers to a resource that's no longer declared, there's no script.
- If a declaration has a `?=`, the plan aims for just the `copies_from` that "The files" describes. So a
  starting value's copy stays on record whatever the other properties hold, and a copy that's made with `=`
  never relies on an id in a `?=` property.

Finding a declaration's `?=` properties and its copies is only tested.

**Proved of the rest of every plan,** which starts from the renamed inventory (src/planner.stet, in the
terms of src/plan_rules.stet)
- A resource is deleted only after every other one that referred to it has been deleted, or has had
  that property set or unset. No step puts a deleted resource's id in a property.
- A placeholder is used only after its create, and no update sets or unsets a fixed property.
- A resource is replaced only if a fixed property changes, or holds the id of a resource whose own
  replacement is forced. Every such resource is replaced.
- It creates exactly the resources that are new or replaced, and deletes exactly those that are
  replaced or no longer declared. If the inventory is as declared, it has no steps.
- The planner gives up only at a real cycle of fixed properties, whose members all have to be created
  or all deleted.
- The planner's view of the inventory has just the inventory's resources, properties and ids.

That the steps set the declared values, and that no create or delete is repeated, isn't proved of the
planner. It's checked on every run, by the rehearsal below.

**Proved of the search for misspellings** (src/slips.stet). Each pair that it finds is one slip apart. That
it misses none, and which properties and entries it's given, are only tested.

**Proved of applying any script,** even an edited one (src/runner.stet, in the terms of src/meaning.stet)
- It runs only if it has the inventory's fingerprint.
- If it's accepted, every step was carried out in order, each placeholder became the id that its create
  gave out, no other resource or property changed, and no two resources are left with one address.
- The inventory never holds a reference to a resource that doesn't exist, even between steps. It
  allows a delete exactly when the resource exists and no other refers to it.
- An update never changes, adds or removes a fixed property.
- A renamed resource keeps its id, its kind and its properties, and no resource had its new name at that
  point.
- A new id isn't in use, and its number is above `last_id`, which never falls.
- `apply` writes only by one update of a file, and `plan` writes to no file.
- `apply` prints its log, or succeeds, only once that update has succeeded. `plan` succeeds only if it
  printed the whole script.

**Checked on every run.** A check that fails is a bug, and stops the program with exit code 101.
- Before `plan` prints a script, it reads that text back and compares its steps with the planned ones.
  Then it rehearses it on a copy of the inventory, and compares the result with the declarations.
- Before `apply` saves the inventory, it reads that text back and compares it with what it should hold.

**Proved from those checks** (`planning_again_gives_no_steps` in src/compiler.stet). If `plan` prints a
script, and `apply` runs it on the same inventory file and fixed list, then the saved text reads as
what was declared, and planning again gives no steps, whatever former names are listed then. So a slip in
a file's format can stop a run, but can't break this rule.

**Only tested**
- That those checks never fail, and that `apply` accepts a valid script that was edited by hand. Random
  histories of edits, with two kinds of resource and every form of value, are compared with a plain
  model. Some have starting values, and changes that are made elsewhere. Generated sites with awkward
  names and texts go through all three formats.
- What the files' syntax means, the values that references come to, and that the fingerprint tells
  inventories apart.
- Which former names are mistakes, the order of the renames, and which of several a refusal names. That
  renaming in the declarations leaves their values as they were, and that a script of renames leaves
  `last_id` alone.
- The mistakes in using `?=`, and that a resource with no value that stands is planned just as with `=`,
  but for `copies_from`.
- Which characters are written as escapes.
- The script's summary, comments and warnings, and the log that `apply` prints.
- That no update is needless or repeated. The rehearsal only compares the end result.
- That `last_id` covers the ids in an inventory that was written by hand, so that none comes back.
- That a property is put off, or unset early, only if it's part of a cycle.
- That the commands use the files that they're given, and that `apply` saves everything or nothing
  despite a crash, a power cut or another run beside it.
- Size: a chain of 30,000 servers is built, replaced and removed in a few seconds. A change to 50,000
  servers, with a fixed list of 10,000 entries, is planned in a second or two. Renaming 50,000 servers
  takes about as long as replacing them. So does replacing 50,000 that have starting values.
