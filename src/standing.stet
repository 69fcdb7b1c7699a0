// A `?=` property has only a starting value. Once the inventory has the property, its value there
// stands, and counts as declared. So the planner never has to know which properties these are.
import ./declarations { Declarations }
import ./values { Address, Layout, Properties }

// A value that stands has the id of a resource that's no longer declared.
pub data StillHeld { holder: Address, property: Text, target: Address }

// Returns the declared layout with the values that stand. `current` has the new names already.
pub fn layout(take declared: Declarations, current: Layout) -> Layout {
  var wanted = take declared.layout
  nothing = Properties<Address>()
  for holder, names in declared.starts {
    properties = properties_of(wanted[holder], names, current.get(holder) else nothing)
    check_targets(holder, properties, wanted)
    wanted[holder] = properties
  }

  wanted
}

fn properties_of(
  declared: Properties<Address>,
  names: Set<Text>,
  had: Properties<Address>,
) -> Properties<Address> {
  var properties = copy declared
  for name, value in had {
    if names.has(name) { properties[name] = value }
  }

  properties
}

// The target can't be deleted while it's referred to, and the value isn't the plan's to change.
fn check_targets(holder: Address, properties: Properties<Address>, declared: Layout) {
  for property, value in properties {
    for target in value.links() {
      if not declared.has(target) { fail StillHeld { holder, property, target } }
    }
  }
}

pub StillHeld is Shown {
  fn text(self) -> Text {
    "{@target} is no longer declared, but can't be deleted: {@holder}.{@property} refers to it in "
      + "the inventory, and that value stands because of ?="
  }
}
