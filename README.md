# stepwise

Shows exactly what a configuration change will do. It compiles declarations of servers and networks
to an ordered script of create, update and delete steps, following the effects of each replacement,
and applies that script to a made-up inventory.

## Try it

Build it with `stet build`, which writes tmp/main. The example upgrades a database's image.

```sh
cp example/* tmp/ && cd tmp
./main plan site.decl --inventory site.inventory --fixed site.fixed > change.steps
cat change.steps
./main apply change.steps --inventory site.inventory --fixed site.fixed
./main plan site.decl --inventory site.inventory --fixed site.fixed   # no steps
```

This is change.steps. `<server.db.id>` is a placeholder for an id that's known only after creation.

```
# 0 to add, 1 to change in place, 1 to replace and 0 to remove, in 3 steps.
for inventory 22216fb1f6d0f89b910392eb1d083c51

# Replace server.db: image is fixed, and changes.
create server.db {
  subnet = @subnet-2
  image = "postgres-17"  # was "postgres-16"
  port = 5432
}

# Change server.web in place.
update server.web @server-4 {
  database = "postgres://${<server.db.id>}:5432/shop"  # was "postgres://${@server-3}:5432/shop"
}

# Delete the old server.db, which has been replaced.
delete server.db @server-3

end
```

Now change the network's `cidr` in site.decl and plan again, to see one replacement force three more.

`apply -` reads the script from standard input. The exit code is 1 for a mistake in a file or a
change that's refused, 2 for a bad command line or a file that can't be read or saved, and 3 if
output was lost.

## The files

In all of them, `#` begins a comment.

**Declarations** are blocks named `kind.name`, in any order. Any kind and any property will do.

```
server.web {
  subnet = subnet.apps.id             # a reference: that resource's id
  name = "${network.main.name}-web"   # a copy of another property, here inside a text
  ports = [80, 443]
  public = true
}
```

A value is a text, a whole number, `true`, `false`, or a list of those. A text's escapes are `\n`,
`\t`, `\"`, `\\`, `\$` and `\u{e9}`. Every resource gets an `id` when it's created.

**The fixed list** names the properties that can't be changed in place, such as `server.image`.

**The inventory** has the same blocks, with ids such as `@subnet-2` (see example/site.inventory).
Start from an empty file, or describe what exists by hand. `apply` rewrites it sorted, without
comments. One resource *refers to* another when a property holds the other's id. Plain text never
does, but a plan warns you if a declared text spells an id that it deletes.

**A script** has the creates first, then the updates, then the deletes. If resources refer to each
other in a cycle, a property that isn't fixed is set after the creates, or unset before the deletes.
A cycle of fixed properties can't be created or deleted, so `plan` names it and stops. You may edit a
script, and `apply` will still refuse a step that breaks a reference or changes a fixed property.

## How sure it is

**Proved**
- The inventory never holds a reference to a resource that doesn't exist, even between steps. It
  allows a delete exactly when the resource exists and no other refers to it.
- The inventory never lets an update change, add or remove a fixed property.
- The planner deletes or recreates a resource that's still declared only if a fixed property changes,
  or holds the id of a resource whose own replacement is forced. It finds every such resource.
- If the inventory's properties are the declared ones, the planner gives no steps.
- `apply` runs a script only if it has the inventory's fingerprint, and `plan` writes to no file.

**Checked on every run.** Before `plan` prints a script, it reads that text back, applies it to a copy
of the inventory and compares the result with the declarations. It prints nothing if that fails.

**Only tested**
- Reading and writing the files, following references, the fingerprint and the script's comments.
- That the planner finds a working order whenever there is one, and that planning again after an
  `apply` gives no steps. Random histories of edits are compared with a plain model.
- That `apply` saves everything or nothing despite a crash, a power cut or another run beside it.
- Size: a chain of 30,000 servers is built, replaced and removed in a few seconds.
