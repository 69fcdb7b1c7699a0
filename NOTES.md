# Notes

## Open questions
- **Does a replacement create first, or delete first?** SPEC.md doesn't say. It creates first, since
  that lets a resource that can be repointed survive the replacement of what it refers to. The old
  and the new exist together for a while, which a real cloud may refuse if they share a unique name.
- **Does copying a property count as referring to a resource?** Here it does, since SPEC.md has
  "references, including identifiers". The price is the `copies_from` property in scripts and the
  inventory. Without it, a network could be deleted before a server that refers to it by name.
- **Should a plan warn of a fixed entry that nothing uses?** It doesn't, so that the list can be a
  provider's whole manual. But with `server.imgae` for `server.image`, the example's image is changed in
  place without a word. The alternative is a warning for each unused entry of a declared kind.
- **Should a value's size have a limit?** SPEC.md gives none, so there's none. A list that's doubled by
  each of 22 copies takes 800 MB to plan, and a few more would use up the memory.

## Rules that must always hold
1. Nothing is deleted while another resource still refers to it.
2. A resource is replaced only when a fixed property changes, or depends on an id that isn't known yet.
3. A fixed property is never changed in place.
4. After a script is applied, the inventory is what was declared, and planning again gives no steps.
5. No step uses an id before the step that creates it.
6. What's applied is what was reviewed: all of the script or none of it, and only on the inventory
   that it was planned for. Planning changes nothing.

## Other rules
- Renaming a resource removes it and adds another.
- Adding or removing a fixed property replaces the resource, as changing it does.
- `80` and `"80"` are different values, and a list's order matters. The order of properties doesn't.
- A text that's nothing but `${…}` is the value that it names, even if that's a number or a list.
- A list that's named inside another list is spliced in. A list can't go inside a longer text.
- A copy refers to the resource that it names, and not to one which that copied from in turn.
- In a cycle, `copies_from` may be put off or unset early, like any property that isn't fixed. The copied
  value itself is there from the create to the delete.
- A resource counts as changed in place even if only its `copies_from` changes.
- A resource's reference to itself doesn't keep it from being deleted.
- If several fixed properties force a replacement, the script names one, and shows every old value.
- The warning about a pasted id finds `server-3` in `server-3.internal`, but not in `server-3-data`.
- A new id is the kind and a number above 0, the inventory's `last_id` and the number that ends any
  id in it, so none is given out twice.
- A missing inventory is an error and not an empty one, so a mistyped path can't recreate everything.
- A script has to finish with `end`, so one that was cut short is refused.
- Comments, spacing and order in the inventory's file don't make a script stale. A script with no
  steps leaves that file untouched.
