// A `?=` property has only a starting value. Once the inventory has the property, its value there
// stands, and counts as declared. So the planner never has to know which properties these are.
import ./declarations { Declarations, Starting }
import ./values { Address, Layout, Properties, copies_from }

// A value that stands has the id of a resource that's no longer declared.
pub data StillHeld { holder: Address, property: Text, target: Address }

// Returns the declared layout with the values that stand. `current` has the new names already.
pub fn layout(take declared: Declarations, current: Layout) -> Layout {
  var wanted = take declared.layout
  nothing = Properties<Address>()
  for holder, starting in declared.starting {
    properties = properties_of(wanted[holder], starting, current.get(holder) else nothing)
    check_targets(holder, properties, wanted)
    wanted[holder] = properties
  }

  wanted
}

fn properties_of(
  declared: Properties<Address>,
  starting: Starting,
  had: Properties<Address>,
) -> Properties<Address> {
  var properties = copy declared
  for name, value in had {
    if starting.names.has(name) { properties[name] = value }
  }

  // This comes last, so the others keep their order.
  properties.swap_remove(copies_from)
  sources = sources_of(properties, starting, had)
  if not sources.is_empty() { properties[copies_from] = declarations.list_of_ids(sources) }
  properties
}

// Returns what `copies_from` lists. An unused starting value copies nothing, so it adds no source.
// But one that's recorded stays, or the plan after a create would have a step to take it out.
fn sources_of(
  properties: Properties<Address>,
  starting: Starting,
  had: Properties<Address>,
) -> List<Address> {
  given = properties.filter((name, _) => not (starting.names.has(name) and had.has(name)))
  linked = Set.of(values.links_in(properties))
  linked_by_given = Set.of(values.links_in(given))
  recorded = Set.of(had.get(copies_from)?.links() else [])
  kept = starting.copies.filter(copying => {
    (given.has(copying.property) and not linked.has(copying.source))
      or (recorded.has(copying.source) and not linked_by_given.has(copying.source))
  })

  Set.of(kept.map(copying => copying.source)).keys().sorted()
}

// The target can't be deleted while it's referred to, and the value isn't the plan's to change.
fn check_targets(holder: Address, properties: Properties<Address>, declared: Layout) {
  for property, value in properties {
    for target in value.links() {
      if not declared.has(target) { fail StillHeld { holder, property, target } }
    }
  }
}

pub StillHeld is Shown {
  fn text(self) -> Text {
    "{@target} is no longer declared, but can't be deleted: {@holder}.{@property} refers to it in "
      + "the inventory, and that value stands because of ?="
  }
}
