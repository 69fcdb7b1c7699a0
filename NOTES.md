# Notes

## Rules that must always hold
1. Nothing is deleted while another resource still refers to it. Copying a property is referring, which
   `copies_from` records. A copy stays on record through edits to other properties.
2. A resource is replaced only when a fixed property changes, or depends on an id that isn't known yet.
3. A property that's in any fixed list that was given is never changed in place. A second list is refused.
4. After a script is applied, the inventory is what was declared, but for the order in `copies_from`.
   A value that stands counts as declared. Planning again gives no steps, whether `was` is left in or
   taken out.
5. No step uses an id before the step that creates it.
6. What's applied is what was reviewed: all of the script or none of it, and only on the inventory
   that it was planned for. Planning changes nothing.
7. A warning never changes the steps of a plan, or whether it's accepted.
8. A value comes back exactly as declared, however it's written out.
9. If resources are only renamed, with `was` and their references brought up to date, the plan has only
   renames, and every resource keeps its id and its properties.
10. If the inventory's resource has a `?=` property, that value *stands*, even through a rename or a
    replacement. A plan never sets it back to its starting value.
11. No plan both renames a resource from a name that's declared again and replaces it.

## Other rules
- A replacement creates first, so the old resource and the new one exist together for a while.
- A value's size has no limit.
- Renaming a resource without `was` removes it and adds another.
- A former name that's listed twice is reported where it comes second. No comma follows the last one.
- If several declarations each find several resources, the plan names those of just one declaration.
- If several renames break rule 11, the refusal names the first by new name. A plan that has a cycle of
  fixed properties, or is blocked by a value that stands, is refused for that instead.
- If an edited script renames a resource that it created, by its real id, the placeholder takes the new
  name too.
- A `?=` property can't be copied even by its own resource, or by a starting value that isn't used.
- A `?=` property that was removed elsewhere is lacking, so it gets its starting value again.
- A value that stands blocks the removal of a resource whose id it holds. It follows a replacement, even if
  that replaces its holder.
- If several values that stand refer to resources that are no longer declared, the refusal names one.
- Adding or removing a fixed property replaces the resource, as changing it does.
- `80` and `"80"` are different values, and a list's order matters. The order of properties doesn't.
- A leading zero is a mistake in `last_id` too. `-0` has only one digit, and is read as `0`.
- The order in `copies_from` isn't a change, so a replacement shows no old value for that alone. An id
  that's repeated there is one. The inventory keeps its order until a step sets the property.
- A text that's nothing but `${…}` is the value that it names, even if that's a number or a list.
- A list that's named inside another list is spliced in. A list can't go inside a longer text.
- A copy refers to the resource that it names, and not to one which that copied from in turn.
- In a cycle, `copies_from` may be put off or unset early, like any property that isn't fixed. The copied
  value itself is there from the create to the delete.
- A step may do nothing but record a copy. Its resource still counts as changed in place.
- A resource's reference to itself doesn't keep it from being deleted.
- If several fixed properties force a replacement, the script names one, and shows every old value.
- The warning about a pasted id finds `server-3` in `server-3.internal`, but not in `server-3-data`.
  It's printed once for each resource, property and id, where that first comes.
- An unused fixed entry gets no warning but the one about a misspelling. For that, any update counts, even
  one that finishes a create, breaks a cycle or sets `copies_from`.
- A resource's id isn't one of its properties, so an entry such as `server.id` is always unused.
- Each misspelled pair gets one line. These follow the warnings about pasted ids, sorted by the changed
  `kind.property` and then by the entry, in byte order.
- A new id is the kind and a number above 0, the inventory's `last_id` and the number that ends any
  id in it, so none is given out twice. That number counts only after a hyphen, so `@vm7` doesn't.
- A missing inventory is an error and not an empty one, so a mistyped path can't recreate everything.
- A script has to finish with `end`, so one that was cut short is refused.
- Comments, spacing and order in the inventory's file don't make a script stale. A script with no
  steps leaves that file untouched.
- The fingerprint follows the text that would be saved, in which invisible characters are escapes, with
  small hex digits and no leading zeros.
