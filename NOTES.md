# Notes

## Open questions
- **Does a replacement create first, or delete first?** SPEC.md doesn't say. It creates first, since
  that lets a resource that can be repointed survive the replacement of what it refers to. The old
  and the new exist together for a while, which a real cloud may refuse if they share a unique name.
- **Does copying a property count as referring to a resource?** Here it doesn't. Only holding a
  resource's id does, since that's all that an inventory can show.

## Rules that must always hold
1. Nothing is deleted while another resource still refers to it.
2. A resource is replaced only when a fixed property changes, or depends on an id that isn't known yet.
3. A fixed property is never changed in place.
4. After a script is applied, the inventory is what was declared, and planning again gives no steps.
5. No step uses an id before the step that creates it.
6. What's applied is what was reviewed: all of the script or none of it, and only on the inventory
   that it was planned for. Planning changes nothing.
