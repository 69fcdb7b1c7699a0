// What counts as declared, and why that's the same again once the inventory has come to it.
part of goal

spec fn are_goal_properties(
  kept: Properties<Address>,
  declared: Properties<Address>,
  origins: Origins,
  had: Properties<Address>,
) -> Bool {
  opaque
  (every name: Text {
    name == copies_from
      or kept.get(name)
        == if origins.stands(name, had) { had.get(name) } else { declared.get(name) }
  })
    and (not kept.has(copies_from) or is_record(kept[copies_from]))
    and every source: Address {
      is_recorded(source, kept) == is_source(source, kept, origins, had)
    }
}

spec fn had_by(holder: Address, current: Layout) -> Properties<Address> {
  current.get(holder) else Properties<Address>()
}

pub spec fn is_goal(wanted: Layout, declared: Declarations, current: Layout) -> Bool {
  opaque
  (every address: Address { wanted.has(address) == declared.layout.has(address) })
    and every holder, kept in wanted {
      if declared.origins.has(holder) {
        are_goal_properties(
          kept,
          declared.layout[holder],
          declared.origins[holder],
          had_by(holder, current),
        )
      } else {
        identical(kept, declared.layout[holder])
      }
    }
}

// With the values that stand, the holder would refer to a resource that isn't declared.
spec fn is_still_held(held: StillHeld, declared: Declarations, current: Layout) -> Bool {
  opaque
  declared.origins.get(held.holder) is some(origins)
    and declared.layout.get(held.holder) is some(written)
    and not declared.layout.has(held.target)
    and any kept: Properties<Address> {
      are_goal_properties(kept, written, origins, had_by(held.holder, current))
        and values.links_to(kept, held.target)
    }
}

// With the values that stand there, `current` isn't refused, and is as declared.
pub spec fn asks_nothing(declared: Declarations, current: Layout) -> Bool {
  (every held: StillHeld { not is_still_held(held, declared, current) }) and every wanted: Layout {
    if is_goal(wanted, declared, current) { values.is_as_declared(wanted, current) }
  }
}

// Once the inventory is as declared, the values that stand then ask for nothing more.
proof fn goal_stays(declared: Declarations, before: Layout, wanted: Layout, after: Layout) {
  require is_goal(wanted, declared, before), values.is_closed(wanted)
  require values.is_as_declared(wanted, after)
  claim asks_nothing(declared, after)

  prove every holder: Address, kept: Properties<Address> {
    if wanted.has(holder)
        and declared.origins.has(holder)
        and are_goal_properties(
          kept,
          declared.layout[holder],
          declared.origins[holder],
          after[holder],
        ) {
      values.have_same_values(after[holder], kept) and every target: Address {
        if values.links_to(kept, target) { wanted.has(target) }
      }
    }
  } by {
    (written, origins) = (declared.layout[holder], declared.origins[holder])
    properties_stay(written, origins, had_by(holder, before), wanted[holder], after[holder], kept)
    prove every name, value in wanted[holder] {
      every target: Address {
        value.mentions(target) == values.holds(wanted, holder, name, target)
      }
    }
  }
}

proof fn properties_stay(
  declared: Properties<Address>,
  origins: Origins,
  before: Properties<Address>,
  wanted: Properties<Address>,
  after: Properties<Address>,
  again: Properties<Address>,
) {
  require are_goal_properties(wanted, declared, origins, before),
    values.have_same_values(after, wanted)
  require are_goal_properties(again, declared, origins, after)
  claim values.have_same_values(after, again)
  claim every target: Address {
    if values.links_to(again, target) { values.links_to(wanted, target) }
  }

  // The values that stand now are those that were aimed for, which leaves only the records.
  prove every name: Text { name == copies_from or again.get(name) == wanted.get(name) }
  prove every source: Address { is_recorded(source, after) == is_recorded(source, wanted) }

  // Every `?=` property stands now, so no copy needs a new record, and no record has to go.
  prove every source: Address { is_recorded(source, again) == is_recorded(source, wanted) }

  copies.records_agree(wanted, again)
}

// So resources that have reached a goal ask for nothing, whichever inventory it was worked out for.
pub proof fn reached_asks_nothing(declared: Declarations, current: Layout, resources: Resources) {
  require inventory.describes(current, resources)
  claim if is_reached(declared, resources) { asks_nothing(declared, current) }

  prove every reached: Layout, before: Layout {
    if is_goal(reached, declared, before)
        and values.is_closed(reached)
        and are_as_declared(reached, resources) {
      asks_nothing(declared, current)
    }
  } by {
    inventory.layout_decides(reached, current, resources)
    goal_stays(declared, before, reached, current)
  }
}

// Neither the former names nor the order in the inventory's file matter.
pub proof fn stays_reached(
  declared: Declarations,
  later: Declarations,
  a: Resources,
  b: Resources,
) {
  require identical(later.layout, declared.layout), identical(later.origins, declared.origins)
  require is_reached(declared, a), b == a
  claim is_reached(later, b)

  prove every wanted: Layout, current: Layout {
    if is_goal(wanted, declared, current) and are_as_declared(wanted, a) {
      is_goal(wanted, later, current) and are_as_declared(wanted, b)
    }
  } by {
    inventory.stays_as_declared(wanted, a, b)
  }
}
