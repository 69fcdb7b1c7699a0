// Works out a resource's `copies_from`. That lists another resource exactly when:
// - a `=` property copies from it, and no `=` property holds its id; or
// - a `?=` property copies from it, and either that starting value is used or the inventory lists
//   the source already. Only that record shows that an earlier plan used the value.
part proofs/copies

import ./origins { Origins }
import ./values { Address, Item, Properties, Value, copies_from }

// Adds `copies_from` if there's anything to list. `had` is the resource's properties in the
// inventory.
pub fn record(edit properties: Properties<Address>, origins: Origins, had: Properties<Address>) {
  require not properties.has(copies_from)  // It can't be declared.
  claim every name: Text {
    name == copies_from or properties.get(name) == (old properties).get(name)
  }

  claim not properties.has(copies_from) or is_record(properties[copies_from])
  claim every source: Address {
    is_recorded(source, properties) == is_source(source, properties, origins, had)
  }

  // No copy is left unrecorded, which would let its source be deleted first.
  claim every copying in origins.copies {
    if is_given(copying.property, properties, origins, had) {
      values.links_to(properties, copying.source)
    }
  }

  sources = sources_of(properties, origins, had)
  if not sources.is_empty() { properties[copies_from] = list_of_ids(sources) }
}

// They're sorted, so that the order of the properties doesn't matter.
fn sources_of(
  properties: Properties<Address>,
  origins: Origins,
  had: Properties<Address>,
) -> List<Address> {
  proved require not properties.has(copies_from)
  claim result.all_distinct(source => source)
  claim every source: Address {
    result.has(source) == is_source(source, properties, origins, had)
  }

  var held = Set<Address>()
  for name, value in properties {
    if not origins.starting.has(name) { held.extend(value.links()) }
  }

  recorded = Set.of(had.get(copies_from)?.links() else [])
  prove every source: Address { recorded.has(source) == is_recorded(source, had) }
  prove every source: Address { held.has(source) == is_held(source, properties, origins) }

  var sources = origins.copies.filter_map(copying => {
    is_listed = if origins.starting.has(copying.property) {
      is_used = properties.has(copying.property) and not had.has(copying.property)
      is_used or recorded.has(copying.source)
    } else {
      not held.has(copying.source)
    }

    if is_listed { copying.source } else { none }
  })

  sources.sort()
  sources.dedup()
  sources
}

fn list_of_ids(addresses: [Address]) -> Value<Address> {
  claim every target: Address { result.mentions(target) == addresses.has(target) }

  :list(addresses.map(address => Item.string([:link(address)])))
}

// `copies_from` has to list it.
pub spec fn is_source(
  source: Address,
  properties: Properties<Address>,
  origins: Origins,
  had: Properties<Address>,
) -> Bool {
  any copying in origins.copies {
    copying.source == source
      and if origins.starting.has(copying.property) {
        is_given(copying.property, properties, origins, had) or is_recorded(source, had)
      } else {
        not is_held(source, properties, origins)
      }
  }
}

// The property gets its value from the declaration, by `=` or as a starting value that's used.
spec fn is_given(
  name: Text,
  properties: Properties<Address>,
  origins: Origins,
  had: Properties<Address>,
) -> Bool {
  name != copies_from and properties.has(name) and not origins.stands(name, had)
}

// A `=` property has its id.
spec fn is_held(source: Address, properties: Properties<Address>, origins: Origins) -> Bool {
  any name, value in properties {
    name != copies_from and not origins.starting.has(name) and value.mentions(source)
  }
}

pub spec fn is_recorded(source: Address, properties: Properties<Address>) -> Bool {
  properties.has(copies_from) and properties[copies_from].mentions(source)
}

// It's a list of one or more ids, with no repeats.
pub spec fn is_record(value: Value<Address>) -> Bool {
  value is :list(items)
    and items.size > 0
    and items.all_distinct(item => item)
    and every item in items { item is :string([:link(_)]) }
}

// No copy relies on an id that could go without a plan recording the copy in its place. One that's
// made with `=` can't rely on a value that's managed elsewhere. A starting value's can't rely on
// any property, since only its record tells a later plan that it was used.
pub spec fn keeps_copies(
  kept: Properties<Address>,
  origins: Origins,
  had: Properties<Address>,
) -> Bool {
  every copying in origins.copies {
    if copying.property != copies_from and kept.has(copying.property) {
      is_recorded(copying.source, kept)
        or if origins.starting.has(copying.property) {
          had.has(copying.property) and not is_recorded(copying.source, had)
        } else {
          any name, value in kept {
            not origins.starting.has(name) and value.mentions(copying.source)
          }
        }
    }
  }
}
