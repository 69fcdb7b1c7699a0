# stepwise

Stepwise shows exactly what a configuration change will do, before you make it. You give it three files:
- The **declarations** describe the servers, networks and other resources that you want.
- The **inventory** lists the resources that exist now.
- The **fixed list** names the properties that can't be changed in place.

The `plan` command prints a script of rename, create, update and delete steps, with the reason for each.
Changing a fixed property replaces its resource, and the plan follows the effects of that on the others.
Once you've read the script, the `apply` command runs it. The inventory is made up, so `apply` changes only
that file and never touches a real server.

## Try it

Run these commands from the top of the project. The example upgrades a database's image.

```sh
stet build
cp example/* tmp/ && cd tmp
./main plan site.decl --inventory site.inventory --fixed site.fixed > change.steps
cat change.steps
```

The image is fixed, so the script replaces the database and points the web server at the new one.
`<server.db.id>` is a placeholder for an id that's known only after creation.

```
# 0 to add, 1 to change in place, 1 to replace and 0 to remove, in 3 steps.
for inventory 22216fb1f6d0f89b910392eb1d083c51

# Replace server.db: image is fixed, and changes.
create server.db {
  subnet = @subnet-2
  image = "postgres-17"  # was "postgres-16"
  port = 5432
}

# Change server.web in place.
update server.web @server-4 {
  database = "postgres://${<server.db.id>}:5432/shop"  # was "postgres://${@server-3}:5432/shop"
}

# Delete the old server.db, which has been replaced.
delete server.db @server-3

end
```

Now apply the script, and plan again to see that nothing is left to do.

```sh
./main apply change.steps --inventory site.inventory --fixed site.fixed
./main plan site.decl --inventory site.inventory --fixed site.fixed
```

```
created server.db @server-6
updated server.web @server-4
deleted server.db @server-3
Applied 3 steps.
# No steps: the inventory is as declared.
for inventory d07439fc66e677bd0f71f623742b5441

end
```

If you then change the network's `cidr` in site.decl and plan again, one replacement forces three more.

`apply -` reads the script from standard input. The exit code is 1 for a mistake in a file or a change
that's refused, 2 for a bad command line or a file that can't be read or saved, and 3 if output was lost.
Giving `--inventory` or `--fixed` twice is a bad command line, even with the same file.

## Declarations

A declaration is a block that gives one resource a `kind.name` and its properties. Any kind and any
property will do, and the blocks may come in any order. Every resource gets an `id` when it's created.

```
server.web {
  subnet = subnet.apps.id             # This reference gives that resource's id.
  name = "${network.main.name}-web"   # This one copies a property, here inside a text.
  ports = [80, 443]
  public = true
}
```

A value is a text, a whole number, `true`, `false`, or a list of those. Texts and lists may be of any
length. A text's escapes are `\n`, `\t`, `\"`, `\\`, `\$` and `\u{e9}`.

### Copying a property

One resource *refers to* another when a property holds the other's id, and nothing is deleted while another
resource refers to it. A copied value doesn't show where it came from, so the plan records that in a property
such as `copies_from = [@network-1]`. It lists another resource exactly when:
- a `=` property copies from it, and no `=` property holds its id; or
- a `?=` property (see below) copies from it, and either this plan uses that starting value, or the
  inventory's `copies_from` lists it already.

You can't declare `copies_from`, or list it as fixed. The order of its ids doesn't count as a change, though
a step that sets it sorts them by their declared names.

### Giving a property only a starting value

If a property is managed elsewhere once its resource exists, write `?=` in place of `=`.

```
server.web {
  image = "debian-12"
  size ?= "small"
}
```

If the inventory's resource has the property, its value there *stands*, and counts as declared, even if
it's fixed. It's kept through a rename or a replacement, so a large server doesn't come back small. A
resource gets the starting value if it's new, never had the property, or had it removed elsewhere. Going
back to `=` sets the declared value again, and dropping the line removes the property.

- No reference can copy a `?=` property, even in the same resource. A starting value is checked for
  mistakes even if it isn't used.
- An id in a value that stands follows that resource's replacement, even if that replaces its holder too.
  If that resource is no longer declared, `plan` names the property and stops. Declare the resource again,
  or set the property with `=` for one plan.
- `?=` is a mistake in an inventory or a script, though an edited script may still set the property.

### Renaming a resource

If you only change a resource's name, the plan removes it and adds another. To keep its id and its
properties, list its former names after `was`, and bring the references to it up to date. You may list
several, since staging and production may be at different ones.

```
network.prod was network.main, network.default {
  name = "prod"
  cidr = "10.0.0.0/16"
}
```

The script then begins with `rename network.main @network-1 to network.prod`, and the rest of it is as if
the resource already had the new name.

A former name has to be of the same kind, can't be the resource's own name, and can be listed only once
in the file. It may be declared again as another resource, which is then what a reference to it means.
But that one can't have a `was` of its own, so a swap takes several plans.

`plan` looks in the inventory for the present name, and for the former names that aren't declared again.
Only if none of those is there does it look for those that are.
- If it finds none, the resource is added as usual.
- If it finds just the present name, nothing is renamed, so `was` can stay, within the limits below.
- If it finds just one former name, that resource is renamed.
- If it finds several, it names them all and stops.

## The other files

**The inventory** has the same blocks, with ids such as `@subnet-2` (see example/site.inventory). Start
from an empty file, or describe what exists by hand. `apply` rewrites it sorted, without comments.

**The fixed list** has entries such as `server.image`. It may be a provider's whole manual.

**A script** begins with a fingerprint of the inventory that it was planned for. The renames come first,
sorted by their new names, and then the creates, the updates and the deletes, so a resource and its
replacement exist together for a while. If resources refer to each other in a cycle, a property that isn't
fixed is put off until after the creates, or unset before the deletes. A cycle of fixed properties can't be
created or deleted, so `plan` names it and stops.

You may edit a script, and `apply` will still refuse a step that breaks a reference or changes a fixed
property. A rename may go anywhere, with a real id and not a placeholder, and later steps have to use the
new name. It's refused if the kind would change, or if any resource has the new name at that point.

**In every file,** `#` begins a comment, and lines end in LF or CR LF. A number of several digits can't
begin with 0, even after a minus sign, so write `"0644"` or `644`. So that a file reads as it looks, other
line breaks, control characters (but for tab) and marks that change the direction of text are refused, even
in a comment. In a text, write them as escapes.

Scripts and the saved inventory also write these invisible characters as escapes, though you don't have to:
U+00A0, U+00AD, U+2000 to U+200D, U+202F, U+205F to U+2064, and U+FEFF.

## Warnings

A plan warns you of two likely mistakes, in comments at the top of its script.
- A text has, as a whole name, the id of a resource that the plan deletes. Such a pasted id isn't a
  reference. For a `?=` property, the warning goes by the value that stands.
- An update sets or unsets a property that's one slip from an unused fixed entry, such as `server.imgae`.
  An entry is *unused* if no resource of its kind has that property, in the declarations or the inventory.
  A *slip* adds, drops or changes one character of the whole `kind.property`, or swaps two neighbors. A
  capital differs from its small letter.

## Limits

- The fingerprint goes by contents, so a script runs on any inventory with the same contents.
- A script that was cut short is refused, but a cut in any other file may go unnoticed.
- Other writers, such as an autoscaler, have to pause while `apply` runs. A write to the inventory in the
  instant that `apply` saves can be lost, and `apply` still exits with 0.
- Adding a fixed `?=` property replaces a resource that lacks it.
- In a cycle, a copy's source can be deleted first, and the order of the declarations decides what's put off.
- If the inventory lacks a copy's record, deletes aren't ordered by that copy until the next plan adds it.
  But a starting value's record that's lost doesn't come back, since nothing shows that the value was used.
  Nor does a copy with no record get one by going from `=` to `?=`.
- `"server.db.id"` in quotes is plain text, and a misspelled former name gets no warning. Nor does a fixed
  entry that's more than one slip off, or a letter that merely looks like another.
- A former name that's declared again can be misread, so drop it once every inventory has been renamed.
  Take `server.archive was server.db`, beside a new server.db. If the inventory has both names, the rename is
  taken as done. If server.archive is later deleted elsewhere, that `was` finds the new server.db, and renames
  it. `plan` refuses only if it would also replace it, and then you have to drop the former name, or rename
  in a plan of its own.

## How sure it is

**These rules are proved** for every run that doesn't stop at a bug. The proofs start from what the files
were read as. A value that stands counts as declared, and the order in `copies_from` doesn't matter.
- A plan aims for every declared resource, property and id, and adds nothing but `copies_from`, which follows
  the rule above. It keeps each value that stands, and is refused if one refers to a resource that's removed.
- Nothing is deleted while another resource refers to it. That protects a copy's source only while the
  resource that copied it holds its id, in `copies_from` or in another property.
- A resource is replaced exactly when a fixed property changes, or holds the id of one that has to be
  replaced. A plan creates just what's new or replaced, and deletes just what's replaced or not declared.
- No update changes a fixed property, and no placeholder is used before its create. If `plan` says that
  resources can't be put in order, they really form a cycle of fixed properties.
- A resource is renamed exactly when its declaration finds it under a former name and finds no other. The
  rename changes only its name, and the plan doesn't delete it if that former name is declared again. If the
  renames leave the inventory as declared, there are no other steps.
- `apply` runs a script, even an edited one, only if the fingerprint matches. If it succeeds, it has carried
  out every step in order, changed nothing else and saved the result. No reference ever dangles, no two
  resources are left with one name, and a new id is unused and numbered above the inventory's `last_id`.
- `plan` writes to no file, and succeeds only if it printed the whole script.
- Each pair that the search for misspellings finds is one slip apart.

**These are checked on every run.** Before `plan` prints a script, it reads the text back, rehearses it on a
copy of the inventory, and compares the result with the declarations. Before `apply` saves the inventory, it
reads that text back too. A check that fails is a bug, and stops the program with exit code 101. From these
checks, it's proved that applying a plan leaves what was declared, and that planning again gives no steps.

**The rest is only tested,** partly by comparing random histories of edits with a slow, plain model.
- The checks above never fail, and `apply` accepts a valid script that was edited by hand.
- The files are read and written as described, their mistakes are reported, and each copy gets the right value.
- The fingerprint tells different contents apart, and no id in a hand-written inventory is given out again.
- No update is needless, and a property is put off or unset early only in a cycle.
- Renames are sorted, and renaming in the declarations changes no value.
- The summary, the comments, the warnings, the refusals' messages and the log are right.
- The commands use the files that they're given, and `apply` saves everything or nothing despite a crash, a
  power cut or another run beside it.
- A change to 30,000 or 50,000 servers takes a few seconds at most.

## The code

Run `stet prove` and `stet test --scripts` to check all of that. Start reading in src/ at `Plan.new` in
plan.stet, which has a plan's stages.

| Job | Modules |
|-|-|
| Read the declarations | declarations, which uses blocks, former_names, references and origins |
| Find the renames | renames |
| Work out what counts as declared | goal and copies |
| Choose and order the steps | planner, replacements and ordering, with the rules in plan_rules |
| Print and rehearse a script | compiler, review and slips |
| Apply a script | runner and inventory, with the rules in meaning |
| Read and write the other files | inventory_file, fixed and script, which share syntax and values |

Longer proofs are in src/proofs. Each module's tests are beside it, and those that run a whole command are
in src/commands. The slow model is src/model.tests, and the scripts in test/ try large inputs.
