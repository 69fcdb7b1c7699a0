// What a script means. Only claims use this, and it shares no code with the runner that it judges.
import ./fixed { Fixed }
import ./inventory { Resources, is_at, refers }
import ./script { Changes, Handle, Step }
import ./values { Address, Id, Properties, Value }

// A moment between two steps. `created` has the id that each create so far gave out, under its
// resource's latest name.
pub spec data State { resources: Resources, created: Map<Address, Id> }

pub spec fn stands_for(handle: Handle, created: Map<Address, Id>) -> Id? {
  match handle {
    :known(id) => id
    :placeholder(address) => created.get(address)
  }
}

pub spec fn is_filled(value: Value<Handle>, filled: Value<Id>, created: Map<Address, Id>) -> Bool {
  opaque
  value.is_like(filled, (handle, id) => stands_for(handle, created) == id)
}

pub spec fn are_filled(
  properties: Properties<Handle>,
  filled: Properties<Id>,
  created: Map<Address, Id>,
) -> Bool {
  opaque
  values.are_alike(properties, filled, (handle, id) => stands_for(handle, created) == id)
}

// Each change is made, and the other properties are as they were.
pub spec fn are_made(
  changes: Changes,
  before: Properties<Id>,
  after: Properties<Id>,
  created: Map<Address, Id>,
) -> Bool {
  every name: Text {
    match changes.get(name) {
      some(:set(value)) => after.has(name) and is_filled(value, after[name], created)
      some(:unset) => not after.has(name)
      none => after.get(name) == before.get(name)
    }
  }
}

spec fn State.differs_only_in(self, next: State, id: Id) -> Bool {
  every other: Id {
    other == id or identical(next.resources.get(other), @resources.get(other))
  }
}

// The step is allowed here, and `next` is what it leaves.
pub spec fn State.leads_to(self, next: State, step: Step, fixed: Fixed) -> Bool {
  opaque
  match step {
    :create(address, properties) => next.created.get(address) is some(id)
      and not @resources.has(id)
      and not @created.has(address)
      and is_at(next.resources, id, address)
      and are_filled(properties, next.resources[id].properties, @created)
      and @differs_only_in(next, id)
      and every other: Address {
        other == address or next.created.get(other) == @created.get(other)
      }
    :update(address, target, changes) => stands_for(target, @created) is some(id)
      and is_at(@resources, id, address)
      and is_at(next.resources, id, address)
      and are_made(changes, @resources[id].properties, next.resources[id].properties, @created)
      and @differs_only_in(next, id)
      and identical(next.created, @created)
      and every name: Text {
        if fixed.has(address.kind, name) {
          next.resources[id].properties.get(name) == @resources[id].properties.get(name)
        }
      }
    :delete(address, id) => is_at(@resources, id, address)
      and not next.resources.has(id)
      and @differs_only_in(next, id)
      and identical(next.created, @created)
      and every other: Id { other == id or not refers(@resources, other, id) }
    :rename(address, id, to) => is_at(@resources, id, address)
      and to.kind == address.kind
      and (every other: Id { not is_at(@resources, other, to) })
      and is_at(next.resources, id, to)
      and identical(next.resources[id].properties, @resources[id].properties)
      and @differs_only_in(next, id)
      and if @created.get(address) == id {
        next.created.get(to) == id and not next.created.has(address) and every other: Address {
          other == address or other == to or next.created.get(other) == @created.get(other)
        }
      } else {
        identical(next.created, @created)
      }
  }
}

// These are the states that the steps pass through, from `start` and with nothing created yet.
pub spec fn is_run(states: [State], start: Resources, steps: [Step], fixed: Fixed) -> Bool {
  states.size == steps.size + 1
    and identical(states[0].resources, start)
    and states[0].created.is_empty()
    and every at, step in steps { states[at].leads_to(states[at + 1], step, fixed) }
}
