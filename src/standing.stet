// A `?=` property has only a starting value. Once the inventory has the property, its value there
// stands, and counts as declared. So the planner never has to know which properties these are.
part proofs/standing

import ./declarations { Declarations, Starting }
import ./values { Address, Layout, Properties, Value, copies_from }

// A value that stands has the id of a resource that's no longer declared.
pub data StillHeld { holder: Address, property: Text, target: Address }

// Returns the declared layout with the values that stand. `current` has the new names already.
pub fn layout(take declared: Declarations, current: Layout) -> Layout {
  proved require declared.is_closed()

  // No resource is lost or made up, and one without `?=` is just as it was declared.
  claim if succeeds { is_settled(result, declared, current) }
  claim if declared.starting.is_empty() { succeeds and identical(result, declared.layout) }

  // What was changed elsewhere is never set back. (`copies_from` can't be declared.)
  claim if succeeds {
    every holder, starting in declared.starting {
      every name in starting.names {
        if name != copies_from and current.has(holder) and current[holder].has(name) {
          result.has(holder) and result[holder].get(name) == current[holder][name]
        }
      }
    }
  }

  // A copy stays on record, whatever becomes of the other properties.
  claim if succeeds {
    every holder, starting in declared.starting {
      keeps_copies(result[holder], starting, had_by(holder, current))
    }
  }

  // No value that stands is left referring to a resource that's removed.
  claim if succeeds { values.is_closed(result) }
  claim if fails held { is_still_held(held, declared, current) }

  spec written = declared.layout
  starts = take declared.starting
  var wanted = take declared.layout
  nothing = Properties<Address>()
  for holder, starting in starts {
    invariant every address: Address { wanted.has(address) == written.has(address) }
    invariant values.is_closed(wanted)
    invariant every address, kept in wanted {
      if starts.has(address) and not _rest.has(address) {
        are_settled(kept, written[address], starts[address], had_by(address, current))
      } else {
        identical(kept, written[address])
      }
    }

    properties = properties_of(wanted[holder], starting, current.get(holder) else nothing)
    check_targets(holder, properties, wanted)
    wanted[holder] = properties
  }

  wanted
}

fn properties_of(
  declared: Properties<Address>,
  starting: Starting,
  had: Properties<Address>,
) -> Properties<Address> {
  claim are_settled(result, declared, starting, had)

  // No copy is left unrecorded, which would let its source be deleted first.
  claim every copying in starting.copies {
    if is_given(copying.property, declared, starting, had) {
      values.links_to(result, copying.source)
    }
  }

  var properties = copy declared
  for name, value in had {
    invariant every done: Text {
      properties.get(done)
        == if stands(done, starting, had) and not _rest.has(done) {
          had.get(done)
        } else {
          declared.get(done)
        }
    }

    if starting.names.has(name) { properties[name] = value }
  }

  // This comes last, so the others keep their order.
  properties.swap_remove(copies_from)
  sources = sources_of(properties, starting, had)
  if not sources.is_empty() { properties[copies_from] = declarations.list_of_ids(sources) }
  properties
}

// Returns what `copies_from` lists. An unused starting value copies nothing, so it adds no source.
// But one that's recorded stays, since nothing else shows that an earlier plan used it.
fn sources_of(
  properties: Properties<Address>,
  starting: Starting,
  had: Properties<Address>,
) -> List<Address> {
  proved require not properties.has(copies_from)
  claim result.all_distinct(source => source)
  claim every source: Address {
    result.has(source) == is_source(source, properties, starting, had)
  }

  held = Set.of(values.links_in(properties.filter((name, _) => not starting.names.has(name))))
  recorded = Set.of(had.get(copies_from)?.links() else [])
  prove every source: Address { recorded.has(source) == is_recorded(source, had) }
  prove every source: Address { held.has(source) == is_held(source, properties, starting) }

  kept = starting.copies.filter(copying => {
    if starting.names.has(copying.property) {
      is_used = properties.has(copying.property) and not had.has(copying.property)
      is_used or recorded.has(copying.source)
    } else {
      not held.has(copying.source)
    }
  })

  Set.of(kept.map(copying => copying.source)).keys().sorted()
}

// The target can't be deleted while it's referred to, and the value isn't the plan's to change.
fn check_targets(holder: Address, properties: Properties<Address>, declared: Layout) {
  claim succeeds == every target: Address {
    if values.links_to(properties, target) { declared.has(target) }
  }

  claim if fails held { held.holder == holder and not declared.has(held.target) }

  for property, value in properties {
    for target in value.links() {
      if not declared.has(target) { fail StillHeld { holder, property, target } }
    }
  }
}

pub StillHeld is Shown {
  fn text(self) -> Text {
    "{@target} is no longer declared, but can't be deleted: {@holder}.{@property} refers to it in "
      + "the inventory, and that value stands because of ?="
  }
}
