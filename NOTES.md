# Notes

## Rules that must always hold
1. Nothing is deleted while another resource still refers to it. Copying a property is referring, which
   `copies_from` records. A copy stays on record through edits to other properties.
2. A resource is replaced only when a fixed property changes, or depends on an id that isn't known yet. A
   property that's in any fixed list that was given is never changed in place.
3. After a script is applied, the inventory is what was declared, but for the order in `copies_from`.
   Planning again gives no steps, whether `was` is left in or taken out.
4. If the inventory's resource has a `?=` property, that value *stands*, and counts as declared, even through
   a rename or a replacement. A plan never sets it back to its starting value.
5. No step uses an id before the step that creates it.
6. What's applied is what was reviewed: all of the script or none of it, and only on an inventory with the
   contents that it was planned for. Planning changes nothing.
7. A warning never changes the steps of a plan, or whether it's accepted.
8. A value comes back exactly as declared, however it's written out.
9. If resources are only renamed, with `was` and their references brought up to date, the plan has only
   renames, and every resource keeps its id and its properties.
10. No plan both renames a resource from a name that's declared again and replaces it.

## Other rules

### Values
- `80` and `"80"` are different values, and a list's order matters. The order of properties doesn't.
- `-0` is read as `0`.
- A text that's nothing but `${…}` is the value that it names, even if that's a number or a list. A list
  that's named inside another list is spliced in, and can't go inside a longer text.

### Copies
- A copy refers to the resource that it names, and not to one which that copied from in turn.
- Apart from its order, `copies_from` is planned like any property that isn't fixed. A repeated id there is a
  change, and an update that only records a copy counts as a change in place. A cycle may put the record off
  or unset it early, but the copied value is there from the create to the delete.
- The inventory keeps the order in `copies_from` until a step sets it. A replacement shows no old value for
  that order alone.

### Plans
- Adding or removing a fixed property replaces the resource, as changing it does. If several force a
  replacement, the script names one, and shows every old value.
- A resource's reference to itself doesn't keep it from being deleted.
- A former name that's listed twice is reported where it comes second. No comma follows the last one.
- A refusal names one problem, of the first of these kinds: a declaration that finds several resources, a
  value that stands and refers to a removed resource, a cycle of fixed properties, and a rename that breaks
  rule 10. Of several such renames, it names the first by new name.

### Warnings
- The warning about a pasted id finds `server-3` in `server-3.internal`, but not in `server-3-data`.
  It's printed once for each resource, property and id, where that first comes.
- For the warning about a misspelling, any update counts, even one that finishes a create, breaks a cycle or
  sets `copies_from`. An id isn't a property, so an entry such as `server.id` is always unused.
- Each misspelled pair gets one line. These follow the warnings about pasted ids, sorted by the changed
  `kind.property` and then by the entry, in byte order.

### The inventory and `apply`
- A missing inventory is an error and not an empty one, so a mistyped path can't recreate everything.
- A new id is the kind and a number above 0, the inventory's `last_id` and the number that ends any
  id in it, so none is given out twice. That number counts only after a hyphen, so `@vm7` doesn't.
- The fingerprint follows the text that would be saved, so the file's comments, spacing and order don't count.
  There, invisible characters are escapes, with small hex digits and no leading zeros.
- A script with no steps leaves the inventory's file untouched.
- If an edited script renames a resource that it created, by its real id, the placeholder takes the new
  name too.
