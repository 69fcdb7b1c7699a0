// What the planner promises about a list of steps. Only claims use this.
import ./fixed { Fixed }
import ./planner { Planned }
import ./script { Changes, Handle, Step }
import ./values { Address, Layout, Properties, holds }

pub spec fn has_handle(properties: Properties<Handle>, handle: Handle) -> Bool {
  any _, value in properties { value.mentions(handle) }
}

pub spec fn sets_handle(changes: Changes, handle: Handle) -> Bool {
  any _, change in changes { change is :set(value) and value.mentions(handle) }
}

// The step puts this id or placeholder in a property.
pub spec fn writes(step: Step, handle: Handle) -> Bool {
  match step {
    :create(_, properties) => has_handle(properties, handle)
    :update(_, _, changes) => sets_handle(changes, handle)
    :delete(_, _) => false
  }
}

pub spec fn has_placeholder(step: Step, address: Address) -> Bool {
  opaque
  writes(step, :placeholder(address))
    or (step is :update(_, :placeholder(target), _) and target == address)
}

// One of the first `count` steps creates it.
pub spec fn is_created(plan: [Planned], count: Int, address: Address) -> Bool {
  any at, planned in plan {
    at < count and planned.step is :create(made, _) and made == address
  }
}

pub spec fn creates_before_using(plan: [Planned]) -> Bool {
  every at, planned in plan {
    every address: Address {
      if has_placeholder(planned.step, address) { is_created(plan, at, address) }
    }
  }
}

// A fixed property of the holder has the target's id in it.
pub spec fn holds_firmly(layout: Layout, fixed: Fixed, holder: Address, target: Address) -> Bool {
  any name: Text {
    fixed.has(holder.kind, name) and holds(layout, holder, name, target)
  }
}
