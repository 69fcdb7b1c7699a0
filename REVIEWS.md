# Reviews

## 2027-01-08, at 9160758

One bug was found.

### Bug: a starting value's copy loses its record, and its source is then deleted first

Start with an empty inventory and an empty fixed list. Plan and apply these declarations in turn.
Nothing is changed elsewhere.

1. `server.a { port = 80 }  server.b { port ?= server.a.port }`
2. `server.a { port = 80 }  server.b { port ?= server.a.port  peer = server.a.id }`
3. The same as 1.
4. An empty file.

**The right answer.** After 3, server.b has `copies_from = [@server-1]`, as it did after 1, and plan 4
deletes server.b before server.a. The starting value was used, and NOTES.md says that its record "stays
for as long as the declaration has the copy". Copying is referring (rule 1), and SPEC.md says that
nothing is deleted while another resource refers to it.

**What it did.** Plan 2 sets `peer` and unsets `copies_from`. Plan 3 only unsets `peer`, which leaves
server.b with just `port = 80`. Plan 4 has these steps, with no warning, and `apply` accepts them:

```
delete server.a @server-1
delete server.b @server-2
```

Starting at 2 ends the same way. The order is right if you go from 1 straight to 4, or start at 2 with
`=` for `?=`.

### For the owner to decide

Each of these was seen. None counts as a bug, but each could hurt. The worst come first.

1. **A value that stands can force replacements** (open in NOTES.md). Take `disk.data { source ?= "none" }`,
   where `source` is fixed and the inventory has `@snapshot-1` there. Replacing the snapshot replaced the
   disk and then its database server, though no declaration names the snapshot. Should that be refused?
2. **A second `--fixed` silently overrides the first.** On the example, `-f site.fixed -f other.fixed`
   changed the database's image in place, and `apply` with the same flags accepted that. Should the lists
   be joined, or the command refused?
3. **A rename that's taken as done can replace both resources** (README.md's limit). With
   `server.old was server.db`, server.db declared again, and an unrelated server.old in the inventory,
   the database that was to be kept under its new name was replaced, with no word about the rename.
4. **Only a script is known to be cut short.** If the cut falls between blocks or entries, declarations
   remove what's missing, and a fixed list lets the image change in place. An inventory that's cut to
   nothing has everything created again.
5. **Adding a fixed `?=` property replaces a resource that lacks it,** as the ticket says. So would
   removing that property elsewhere.
6. **A copy goes unrecorded until the next apply** when `peer ?= server.a.id` is pointed elsewhere beside
   `port = server.a.port` (open in NOTES.md). If that next plan removes both, the source is deleted first.
7. **A server in a list that stands can't be removed** without taking the list over with `=` (open in
   NOTES.md). The refusal is clear, but it holds up the whole plan.
8. **A starting value that isn't used can still affect a plan.** Changing `port ?= server.a.port` to
   `port ?= 81` gave an update that unsets `copies_from`. An unused `peer ?= server.b.id` on server.a had
   server.b's copy of its port updated before the port itself.
9. **Some slips still pass unseen.** U+FE0F and U+E0041 are invisible but written unescaped, so a plan
   replaced `"postgres-16"` with what looks the same. `servers.images` in the fixed list is two slips away,
   and got no warning. The number `0644` becomes `644`.

### What else was tried, with nothing found

- 15,000 random edits through the built program, with `?=`, renames, cycles and changes made elsewhere.
  About 11,300 gave a script. Each was applied, compared with a separately written model, and planned again.
- Odd numbers, escapes, names that are keywords, texts that look like syntax, and the mistakes in using `?=`.
- Each of the example's files and its script cut at every byte, swapped files, links, pipes, a full output
  device, eight applies at once, and applies that were killed partway.
- 50,000 resources as a ring, a chain of copies, a hub and a list of former names; 1,000 that all refer to
  each other; and a text of several megabytes. No run took over four seconds.

## 2027-01-08, a second review, at 90b2977

No new bug was found that could hurt, but one harmless answer goes against NOTES.md. The bug above is
still there.

### Bug (harmless): a new id isn't above the number that ends a hand-written one

Take the inventory `server.a @vm7 {}` and an empty fixed list. Plan and apply `server.a {}  server.b {}`.

**The right answer.** server.b gets `@server-8`, as it does if the first id is `@vm-7`. NOTES.md says that
a new id's number is above "the number that ends any id" in the inventory.

**What it did.** server.b got `@server-1`. The ids `@42` and `@x_9` didn't count either. No id can be given
out twice this way, so it may be that NOTES.md says more than you want.

### For the owner to decide

Each of these was seen, and none counts as a bug. The worst come first.

1. **A `was` that stays can later destroy the live resource.** Declare `server.archive was server.db` and a
   new server.db with another fixed image, and apply that. If the archive is then deleted elsewhere, the
   same declarations rename the live database to server.archive, replace it, and add a new server.db.
   That follows README.md's rule, but README.md also says that "`was` can stay for good". Should a plan
   warn when it takes a former name that's declared again?
2. **A script for staging can run on production.** The fingerprint goes by contents, and two inventories
   that were built by the same steps have the same ids. A script that was planned to empty one deleted
   the other's database, with exit 0. Likewise an old script ran again once its change had been undone.
   Should an inventory have a name, or a count of its applies?
3. **A change from elsewhere can be lost in the instant that `apply` saves.** Another program set a `?=`
   size to `"large"`, in place, at a random moment of an apply on 20 servers. Of 791 writes that came before
   the save, 756 had the script refused as stale. The other 35 were lost, with exit 0 and the size small
   again. `stet doc io.update` names this gap, but README.md doesn't. How should an autoscaler take its turn?
4. **In a cycle, a copy's source can be deleted first** (allowed by NOTES.md). Apply
   `server.a { port = 80  peer = server.b.id }  server.b { port = server.a.port }`, and remove both. The
   plan unsets `copies_from`, and deletes server.a while server.b still has its port. Unsetting `peer`
   would have kept the order.
5. **A second `--inventory` silently overrides the first,** as a second `--fixed` does. `apply` rewrote the
   second file. It also replaces the file, so another hard link to it keeps the old inventory.
6. **More slips pass unseen.**
   - `db = "server.db.id"`, with quotes, is plain text, so server.db was removed with no warning.
   - `server.pg was server.bd` removed server.db and added server.pg, with no word about the former name.
   - One declaration with `imgae` makes the entry `server.imgae` used, which ends its warning for every server.
   - In an edited script, unsetting a misspelled property does nothing, but is logged as "updated".
7. **The order of the declarations decides how much a cycle puts off.** Three servers that name a balancer
   which lists them took 5 steps with the balancer first. With it last they took 7, and every server was
   created without it.

### What else was tried, with nothing found

- 15,000 random plans through the built program, some with a malformed `copies_from` in the inventory. About
  13,700 gave a script. Each was checked for its "was" comments, both kinds of warning, needless updates, and
  properties put off or unset outside a cycle. Shuffling the declarations never changed what was added,
  changed, replaced or removed. Renaming about half of the resources afterwards gave only renames.
- About 55,000 edited scripts, with steps dropped, moved, repeated or added, against a separately written
  `apply`. It accepted the same 19,000 or so, with the same results, and the rest left the file alone.
- About 55,000 files with bytes added or dropped. None caused a panic.
- The inventory's owner and mode, odd file names, a folder or a named pipe in its place, a limit on file
  size, closed standard streams, and replacing it during an apply.
- Lines and columns after a byte order mark, CR LF, tabs and emoji, and the report of a cycle of copies.
- One resource with 50,000 properties, a text with 100,000 references, 50,000 kinds, 50,000 servers in a
  two-way ring, and 10,000 fixed entries of one kind. No run took over four seconds.
