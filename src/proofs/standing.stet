// What counts as declared, and why that's the same again once the inventory has come to it.
part of standing

spec fn stands(name: Text, starting: Starting, had: Properties<Address>) -> Bool {
  starting.names.has(name) and had.has(name)
}

// The property gets its value from the declaration, by `=` or as a starting value that's used.
spec fn is_given(
  name: Text,
  properties: Properties<Address>,
  starting: Starting,
  had: Properties<Address>,
) -> Bool {
  name != copies_from and properties.has(name) and not stands(name, starting, had)
}

spec fn is_recorded(source: Address, properties: Properties<Address>) -> Bool {
  properties.has(copies_from) and properties[copies_from].mentions(source)
}

// No copy relies on an id that could go without a plan recording the copy in its place. One that's
// made with `=` can't rely on a value that's managed elsewhere. A starting value's can't rely on
// any property, since only its record tells a later plan that it was used.
spec fn keeps_copies(
  kept: Properties<Address>,
  starting: Starting,
  had: Properties<Address>,
) -> Bool {
  every copying in starting.copies {
    if copying.property != copies_from and kept.has(copying.property) {
      is_recorded(copying.source, kept)
        or if starting.names.has(copying.property) {
          had.has(copying.property) and not is_recorded(copying.source, had)
        } else {
          any name, value in kept {
            not starting.names.has(name) and value.mentions(copying.source)
          }
        }
    }
  }
}

// A `=` property has its id.
spec fn is_held(source: Address, properties: Properties<Address>, starting: Starting) -> Bool {
  any name, value in properties {
    name != copies_from and not starting.names.has(name) and value.mentions(source)
  }
}

// `copies_from` has to list it.
spec fn is_source(
  source: Address,
  properties: Properties<Address>,
  starting: Starting,
  had: Properties<Address>,
) -> Bool {
  any copying in starting.copies {
    copying.source == source
      and if starting.names.has(copying.property) {
        is_given(copying.property, properties, starting, had) or is_recorded(source, had)
      } else {
        not is_held(source, properties, starting)
      }
  }
}

// It's a list of one or more ids, with no repeats.
spec fn is_record(value: Value<Address>) -> Bool {
  value is :list(items)
    and items.size > 0
    and items.all_distinct(item => item)
    and every item in items { item is :string([:link(_)]) }
}

spec fn are_settled(
  kept: Properties<Address>,
  declared: Properties<Address>,
  starting: Starting,
  had: Properties<Address>,
) -> Bool {
  opaque
  (every name: Text {
    name == copies_from
      or kept.get(name)
        == if stands(name, starting, had) { had.get(name) } else { declared.get(name) }
  })
    and (not kept.has(copies_from) or is_record(kept[copies_from]))
    and every source: Address {
      is_recorded(source, kept) == is_source(source, kept, starting, had)
    }
}

spec fn had_by(holder: Address, current: Layout) -> Properties<Address> {
  current.get(holder) else Properties<Address>()
}

pub spec fn is_settled(wanted: Layout, declared: Declarations, current: Layout) -> Bool {
  opaque
  (every address: Address { wanted.has(address) == declared.layout.has(address) })
    and every holder, kept in wanted {
      if declared.starting.has(holder) {
        are_settled(
          kept,
          declared.layout[holder],
          declared.starting[holder],
          had_by(holder, current),
        )
      } else {
        identical(kept, declared.layout[holder])
      }
    }
}

// With the values that stand, the holder would refer to a resource that isn't declared.
spec fn is_still_held(held: StillHeld, declared: Declarations, current: Layout) -> Bool {
  opaque
  declared.starting.get(held.holder) is some(starting)
    and declared.layout.get(held.holder) is some(written)
    and not declared.layout.has(held.target)
    and any kept: Properties<Address> {
      are_settled(kept, written, starting, had_by(held.holder, current))
        and values.links_to(kept, held.target)
    }
}

// With the values that stand there, `current` isn't refused, and is as declared.
pub spec fn asks_nothing(declared: Declarations, current: Layout) -> Bool {
  (every held: StillHeld { not is_still_held(held, declared, current) }) and every wanted: Layout {
    if is_settled(wanted, declared, current) { values.is_as_declared(wanted, current) }
  }
}

// Once the inventory is as declared, the values that stand then ask for nothing more.
pub proof fn stays_settled(declared: Declarations, before: Layout, wanted: Layout, after: Layout) {
  require is_settled(wanted, declared, before), values.is_closed(wanted)
  require values.is_as_declared(wanted, after)
  claim asks_nothing(declared, after)

  prove every holder: Address, kept: Properties<Address> {
    if wanted.has(holder)
        and declared.starting.has(holder)
        and are_settled(kept, declared.layout[holder], declared.starting[holder], after[holder]) {
      values.have_same_values(after[holder], kept) and every target: Address {
        if values.links_to(kept, target) { wanted.has(target) }
      }
    }
  } by {
    (written, starting) = (declared.layout[holder], declared.starting[holder])
    properties_stay(written, starting, had_by(holder, before), wanted[holder], after[holder], kept)
    prove every name, value in wanted[holder] {
      every target: Address {
        value.mentions(target) == values.holds(wanted, holder, name, target)
      }
    }
  }
}

proof fn properties_stay(
  declared: Properties<Address>,
  starting: Starting,
  before: Properties<Address>,
  wanted: Properties<Address>,
  after: Properties<Address>,
  again: Properties<Address>,
) {
  require are_settled(wanted, declared, starting, before), values.have_same_values(after, wanted)
  require are_settled(again, declared, starting, after)
  claim values.have_same_values(after, again)
  claim every target: Address {
    if values.links_to(again, target) { values.links_to(wanted, target) }
  }

  // The values that stand now are those that were aimed for, which leaves only the records.
  prove every name: Text { name == copies_from or again.get(name) == wanted.get(name) }
  prove every source: Address { is_recorded(source, after) == is_recorded(source, wanted) }

  // Every `?=` property stands now, so no copy needs a new record, and no record has to go.
  prove every source: Address { is_recorded(source, again) == is_recorded(source, wanted) }

  records_agree(wanted, again)
}

proof fn records_agree(a: Properties<Address>, b: Properties<Address>) {
  require not a.has(copies_from) or is_record(a[copies_from])
  require not b.has(copies_from) or is_record(b[copies_from])
  require every source: Address { is_recorded(source, a) == is_recorded(source, b) }
  claim a.has(copies_from) == b.has(copies_from)
  claim if a.has(copies_from) { values.is_same(copies_from, a[copies_from], b[copies_from]) }

  record_is_within(a, b)
  record_is_within(b, a)
}

proof fn record_is_within(a: Properties<Address>, b: Properties<Address>) {
  require not a.has(copies_from) or is_record(a[copies_from])
  require not b.has(copies_from) or is_record(b[copies_from])
  require every source: Address { is_recorded(source, a) == is_recorded(source, b) }
  claim if a.get(copies_from) is some(:list(first)) {
    b.get(copies_from) is some(:list(second))
      and first.size <= second.size
      and every item in first { second.has(item) }
  }

  if a.get(copies_from) is some(:list(first)) {
    prove every item in first {
      item is :string([:link(source)]) and item.mentions(source) and is_recorded(source, a)
    }

    if b.get(copies_from) is some(:list(second)) { pigeonhole(first, item => item, second) }
  }
}
