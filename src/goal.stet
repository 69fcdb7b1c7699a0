// Works out what a plan aims for, which is all that counts as declared. Two things in it depend on
// the inventory, and the planner takes both for ordinary properties:
// - A `?=` property has only a starting value. Once the inventory has it, its value there stands.
// - `copies_from` records where a resource's copies came from.
part proofs/goal

import ./copies { is_record, is_recorded, is_source, keeps_copies }
import ./declarations { Declarations }
import ./inventory { Resources, are_as_declared }
import ./origins { Origins }
import ./values { Address, Layout, Properties, Value, copies_from }

// A value that stands has the id of a resource that's no longer declared.
pub data StillHeld { holder: Address, property: Text, target: Address }

// Returns the declared layout with the values that stand and the record of copies. `current` has
// the new names already.
pub fn layout(take declared: Declarations, current: Layout) -> Layout {
  proved require declared.is_closed()

  // No resource is lost or made up, and one with no `?=` or copy is just as it was declared.
  claim if succeeds { is_goal(result, declared, current) }
  claim if declared.origins.is_empty() { succeeds and identical(result, declared.layout) }

  // What was changed elsewhere is never set back. (`copies_from` can't be declared.)
  claim if succeeds {
    every holder, origins in declared.origins {
      every name in origins.starting {
        if name != copies_from and current.has(holder) and current[holder].has(name) {
          result.has(holder) and result[holder].get(name) == current[holder][name]
        }
      }
    }
  }

  // A copy stays on record, whatever becomes of the other properties.
  claim if succeeds {
    every holder, origins in declared.origins {
      keeps_copies(result[holder], origins, had_by(holder, current))
    }
  }

  // No value that stands is left referring to a resource that's removed.
  claim if succeeds { values.is_closed(result) }
  claim if fails held { is_still_held(held, declared, current) }

  spec written = declared.layout
  all_origins = take declared.origins
  var wanted = take declared.layout
  nothing = Properties<Address>()
  for holder, origins in all_origins {
    invariant every address: Address { wanted.has(address) == written.has(address) }
    invariant values.is_closed(wanted)
    invariant every address, kept in wanted {
      if all_origins.has(address) and not _rest.has(address) {
        are_goal_properties(kept, written[address], all_origins[address], had_by(address, current))
      } else {
        identical(kept, written[address])
      }
    }

    complete_properties(edit wanted[holder], origins, current.get(holder) else nothing)

    // Only a value that stands can refer to a resource that isn't declared.
    if not origins.starting.is_empty() { check_targets(holder, wanted[holder], wanted) }
  }

  wanted
}

fn complete_properties(
  edit properties: Properties<Address>,
  origins: Origins,
  had: Properties<Address>,
) {
  claim are_goal_properties(properties, old properties, origins, had)

  for name in origins.starting {
    invariant every done: Text {
      properties.get(done)
        == if origins.stands(done, had) and not _rest.has(done) {
          had.get(done)
        } else {
          (old properties).get(done)
        }
    }

    if had.get(name) is some(value) { properties[name] = value }
  }

  copies.record(edit properties, origins, had)
}

// The target can't be deleted while it's referred to, and the value isn't the plan's to change.
fn check_targets(holder: Address, properties: Properties<Address>, declared: Layout) {
  claim succeeds == every target: Address {
    if values.links_to(properties, target) { declared.has(target) }
  }

  claim if fails held { held.holder == holder and not declared.has(held.target) }

  for property, value in properties {
    for target in value.links() {
      if not declared.has(target) { fail StillHeld { holder, property, target } }
    }
  }
}

// The resources are as declared, with the values that stand in this inventory or an earlier one.
pub spec fn is_reached(declared: Declarations, resources: Resources) -> Bool {
  opaque
  any wanted: Layout, current: Layout {
    is_goal(wanted, declared, current)
      and values.is_closed(wanted)
      and are_as_declared(wanted, resources)
  }
}

pub StillHeld is Shown {
  fn text(self) -> Text {
    "{@target} is no longer declared, but can't be deleted: {@holder}.{@property} refers to it in "
      + "the inventory, and that value stands because of ?="
  }
}
