// What each stage of a plan claims, and how those add up to the rules in plan_rules.stet.
part of planner

spec fn Planner.has_nothing_to_do(self) -> Bool {
  values.is_as_declared(@wanted, @current) and @replaced.is_empty()
}

spec fn Planner.is_new(self, address: Address) -> Bool {
  @wanted.has(address) and not @is_kept(address)
}

spec fn Planner.awaits_only_new(self, steps: [Planned]) -> Bool {
  every planned in steps {
    every address: Address {
      if has_placeholder(planned.step, address) { @is_new(address) }
    }
  }
}

spec fn Planner.creates_all(self, steps: [Planned]) -> Bool {
  opaque
  creates_before_using(steps)
    and every address: Address { is_created(steps, steps.size, address) == @is_new(address) }
}

spec fn Planner.can_follow_creates(self, steps: [Planned]) -> Bool {
  @awaits_only_new(steps) and every planned in steps { planned.step is not :create(_, _) }
}

proof fn after_creates(planner: Planner, first: [Planned], rest: [Planned]) {
  require planner.creates_all(first), planner.can_follow_creates(rest)
  claim planner.creates_all(first + rest)
}

spec fn Planner.is_doomed(self, address: Address) -> Bool {
  @current.has(address) and not @is_kept(address)
}

spec fn Planner.is_kept_id(self, id: Id) -> Bool {
  any address, held in @ids { held == id and @is_kept(address) }
}

spec fn Planner.writes_only_kept(self, steps: [Planned]) -> Bool {
  every planned in steps {
    every id: Id {
      if writes_id(planned.step, id) { @is_kept_id(id) }
    }
  }
}

spec fn has_no_delete(steps: [Planned]) -> Bool {
  every planned in steps { planned.step is not :delete(_, _) }
}

// The resources that stay let go of all those that don't.
spec fn Planner.releases_doomed(self, steps: [Planned]) -> Bool {
  opaque
  every holder: Address, name: Text {
    if @is_kept(holder) and @holds_doomed(holder, name) {
      is_released(steps, steps.size, @ids.get(holder), name)
    }
  }
}

spec fn Planner.holds_doomed(self, holder: Address, name: Text) -> Bool {
  any target: Address { holds(@current, holder, name, target) and @is_doomed(target) }
}

// Just the doomed resources are deleted, each once the other doomed ones have let go of it.
spec fn Planner.deletes_all(self, steps: [Planned]) -> Bool {
  opaque
  (every address: Address { is_deleted(steps, address) == @is_doomed(address) })
    and every at, planned in steps {
      if planned.step is :delete(address, id) {
        @ids.get(address) == id and every holder: Address, name: Text {
          if holder != address and holds(@current, holder, name, address) and not @is_kept(holder) {
            is_released(steps, at, @ids.get(holder), name)
          }
        }
      }
    }
}

// There's one delete for each of these, in order.
spec fn Planner.are_deletes(self, steps: [Planned], order: [Address]) -> Bool {
  steps.size == order.size and every at, planned in steps {
    planned.step is :delete(address, id) and address == order[at] and @ids.get(address) == id
  }
}

// Each of these lets go of those that come before it.
spec fn Planner.are_detaches(self, steps: [Planned], order: [Address]) -> Bool {
  every at in 0..order.size {
    every earlier in 0..at {
      every name: Text {
        if holds(@current, order[at], name, order[earlier]) {
          is_released(steps, steps.size, @ids.get(order[at]), name)
        }
      }
    }
  }
}

proof fn after_detaches(
  planner: Planner,
  order: [Address],
  detaches: [Planned],
  deletes: [Planned],
) {
  require every address: Address { order.has(address) == planner.is_doomed(address) }
  require planner.are_detaches(detaches, order), has_no_delete(detaches)
  require planner.are_deletes(deletes, order)
  claim planner.deletes_all(detaches + deletes)
}

proof fn after_updates(
  planner: Planner,
  creates: [Planned],
  updates: [Planned],
  deletes: [Planned],
) {
  require has_no_delete(creates), has_no_delete(updates)
  require planner.releases_doomed(updates), planner.deletes_all(deletes)
  claim releases_before_deleting(creates + updates + deletes, planner.current, planner.ids)
  claim every address: Address {
    is_deleted(creates + updates + deletes, address) == planner.is_doomed(address)
  }
}
