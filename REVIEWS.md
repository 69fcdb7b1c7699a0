# Reviews

## 2027-01-08, at 9160758

One bug was found.

### Bug: a starting value's copy loses its record, and its source is then deleted first

Start with an empty inventory and an empty fixed list. Plan and apply these declarations in turn.
Nothing is changed elsewhere.

1. `server.a { port = 80 }  server.b { port ?= server.a.port }`
2. `server.a { port = 80 }  server.b { port ?= server.a.port  peer = server.a.id }`
3. The same as 1.
4. An empty file.

**The right answer.** After 3, server.b has `copies_from = [@server-1]`, as it did after 1, and plan 4
deletes server.b before server.a. The starting value was used, and NOTES.md says that its record "stays
for as long as the declaration has the copy". Copying is referring (rule 1), and SPEC.md says that
nothing is deleted while another resource refers to it.

**What it did.** Plan 2 sets `peer` and unsets `copies_from`. Plan 3 only unsets `peer`, which leaves
server.b with just `port = 80`. Plan 4 has these steps, with no warning, and `apply` accepts them:

```
delete server.a @server-1
delete server.b @server-2
```

Starting at 2 ends the same way. The order is right if you go from 1 straight to 4, or start at 2 with
`=` for `?=`.

### For the owner to decide

Each of these was seen. None counts as a bug, but each could hurt. The worst come first.

1. **A value that stands can force replacements** (open in NOTES.md). Take `disk.data { source ?= "none" }`,
   where `source` is fixed and the inventory has `@snapshot-1` there. Replacing the snapshot replaced the
   disk and then its database server, though no declaration names the snapshot. Should that be refused?
2. **A second `--fixed` silently overrides the first.** On the example, `-f site.fixed -f other.fixed`
   changed the database's image in place, and `apply` with the same flags accepted that. Should the lists
   be joined, or the command refused?
3. **A rename that's taken as done can replace both resources** (README.md's limit). With
   `server.old was server.db`, server.db declared again, and an unrelated server.old in the inventory,
   the database that was to be kept under its new name was replaced, with no word about the rename.
4. **Only a script is known to be cut short.** If the cut falls between blocks or entries, declarations
   remove what's missing, and a fixed list lets the image change in place. An inventory that's cut to
   nothing has everything created again.
5. **Adding a fixed `?=` property replaces a resource that lacks it,** as the ticket says. So would
   removing that property elsewhere.
6. **A copy goes unrecorded until the next apply** when `peer ?= server.a.id` is pointed elsewhere beside
   `port = server.a.port` (open in NOTES.md). If that next plan removes both, the source is deleted first.
7. **A server in a list that stands can't be removed** without taking the list over with `=` (open in
   NOTES.md). The refusal is clear, but it holds up the whole plan.
8. **A starting value that isn't used can still affect a plan.** Changing `port ?= server.a.port` to
   `port ?= 81` gave an update that unsets `copies_from`. An unused `peer ?= server.b.id` on server.a had
   server.b's copy of its port updated before the port itself.
9. **Some slips still pass unseen.** U+FE0F and U+E0041 are invisible but written unescaped, so a plan
   replaced `"postgres-16"` with what looks the same. `servers.images` in the fixed list is two slips away,
   and got no warning. The number `0644` becomes `644`.

### What else was tried, with nothing found

- 15,000 random edits through the built program, with `?=`, renames, cycles and changes made elsewhere.
  About 11,300 gave a script. Each was applied, compared with a separately written model, and planned again.
- Odd numbers, escapes, names that are keywords, texts that look like syntax, and the mistakes in using `?=`.
- Each of the example's files and its script cut at every byte, swapped files, links, pipes, a full output
  device, eight applies at once, and applies that were killed partway.
- 50,000 resources as a ring, a chain of copies, a hub and a list of former names; 1,000 that all refer to
  each other; and a text of several megabytes. No run took over four seconds.
