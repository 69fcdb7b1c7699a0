// An inventory has just one layout, whatever the order of its resources and their properties.
part of inventory

// So that layout settles whether it's as declared.
pub proof fn layout_decides(wanted: Layout, current: Layout, resources: Resources) {
  require describes(current, resources)
  claim are_as_declared(wanted, resources) == is_as_declared(wanted, current)

  prove every other: Layout {
    if describes(other, resources) and is_as_declared(wanted, other) {
      is_as_declared(wanted, current)
    }
  } by {
    descriptions_agree(other, current, resources)
    values.equal_layouts_are_alike(wanted, other, current)
  }
}

pub proof fn stays_as_declared(wanted: Layout, a: Resources, b: Resources) {
  require are_as_declared(wanted, a), b == a
  claim are_as_declared(wanted, b)

  prove every current: Layout {
    if describes(current, a) { describes(current, b) }
  } by {
    order_is_ignored(current, a, current, b)
  }
}

pub proof fn order_is_ignored(first: Layout, a: Resources, second: Layout, b: Resources) {
  require describes(first, a), first == second, b == a
  claim describes(second, b)

  prove every address, _ in second { first.has(address) }
  prove every id, resource in a { b.has(id) and b[id].address == resource.address }
  prove every id, resource in b {
    second.has(resource.address) and are_named(resource.properties, second[resource.address], b)
  } by {
    naming_ignores_order(
      a[id].properties,
      first[resource.address],
      a,
      resource.properties,
      second[resource.address],
      b,
    )
  }
}

proof fn naming_ignores_order(
  p: Properties<Id>,
  first: Properties<Address>,
  a: Resources,
  q: Properties<Id>,
  second: Properties<Address>,
  b: Resources,
) {
  require are_named(p, first, a), q == p, first == second, b == a
  claim are_named(q, second, b)

  unfold are_named(p, first, a)
  unfold are_named(q, second, b)
}

pub proof fn descriptions_agree(first: Layout, second: Layout, resources: Resources) {
  require describes(first, resources), describes(second, resources)
  claim first == second

  prove every _, resource in resources { first[resource.address] == second[resource.address] } by {
    namings_agree(resource.properties, first[resource.address], second[resource.address], resources)
  }
}

proof fn namings_agree(
  properties: Properties<Id>,
  first: Properties<Address>,
  second: Properties<Address>,
  resources: Resources,
) {
  require are_named(properties, first, resources), are_named(properties, second, resources)
  claim first == second
}
