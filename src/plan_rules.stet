// What the planner promises about a list of steps. Only claims use this.
import ./fixed { Fixed }
import ./planner { Planned }
import ./script { Changes, Handle, Step }
import ./values { Address, Id, Layout, Properties, holds }

pub spec fn has_handle(properties: Properties<Handle>, handle: Handle) -> Bool {
  any _, value in properties { value.mentions(handle) }
}

pub spec fn sets_handle(changes: Changes, handle: Handle) -> Bool {
  any _, change in changes { change is :set(value) and value.mentions(handle) }
}

// The step puts this id or placeholder in a property.
spec fn writes(step: Step, handle: Handle) -> Bool {
  match step {
    :create(_, properties) => has_handle(properties, handle)
    :update(_, _, changes) => sets_handle(changes, handle)
    :delete(_, _) | :rename(_, _, _) => false
  }
}

pub spec fn has_placeholder(step: Step, address: Address) -> Bool {
  opaque
  writes(step, :placeholder(address))
    or (step is :update(_, :placeholder(target), _) and target == address)
}

// One of the first `count` steps creates it.
pub spec fn is_created(plan: [Planned], count: Int, address: Address) -> Bool {
  any at, planned in plan {
    at < count and planned.step is :create(made, _) and made == address
  }
}

pub spec fn creates_before_using(plan: [Planned]) -> Bool {
  every at, planned in plan {
    every address: Address {
      if has_placeholder(planned.step, address) { is_created(plan, at, address) }
    }
  }
}

pub spec fn writes_id(step: Step, id: Id) -> Bool {
  opaque
  writes(step, :known(id))
}

pub spec fn is_deleted(plan: [Planned], address: Address) -> Bool {
  any planned in plan { planned.step is :delete(gone, _) and gone == address }
}

// After this step, the resource with this id no longer has the value that this property had.
spec fn releases(step: Step, holder: Id?, name: Text) -> Bool {
  match step {
    :update(_, :known(id), changes) => holder == id and changes.has(name)
    :delete(_, id) => holder == id
    else => false
  }
}

// One of the first `count` steps releases it.
pub spec fn is_released(plan: [Planned], count: Int, holder: Id?, name: Text) -> Bool {
  any at, planned in plan { at < count and releases(planned.step, holder, name) }
}

// By the time of each delete, every reference that another resource had to it is gone.
pub spec fn releases_before_deleting(
  plan: [Planned],
  current: Layout,
  ids: Map<Address, Id>,
) -> Bool {
  every at, planned in plan {
    if planned.step is :delete(address, id) {
      ids.get(address) == id and every holder: Address, name: Text {
        if holder != address and holds(current, holder, name, address) {
          is_released(plan, at, ids.get(holder), name)
        }
      }
    }
  }
}

// No step makes a new reference to a resource that's deleted, whether before or after.
pub spec fn writes_no_deleted_id(plan: [Planned]) -> Bool {
  every planned in plan {
    if planned.step is :delete(_, id) {
      every other in plan { not writes_id(other.step, id) }
    }
  }
}

pub spec fn names_nothing_fixed(changes: Changes, address: Address, fixed: Fixed) -> Bool {
  every name, _ in changes { not fixed.has(address.kind, name) }
}

pub spec fn updates_nothing_fixed(plan: [Planned], fixed: Fixed) -> Bool {
  every planned in plan {
    if planned.step is :update(address, _, changes) { names_nothing_fixed(changes, address, fixed) }
  }
}

// A fixed property of the holder has the target's id in it.
pub spec fn holds_firmly(layout: Layout, fixed: Fixed, holder: Address, target: Address) -> Bool {
  any name: Text {
    fixed.has(holder.kind, name) and holds(layout, holder, name, target)
  }
}
