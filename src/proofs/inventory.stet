// An inventory has just one layout, whatever the order of its resources and their properties.
part of inventory

pub proof fn order_is_ignored(first: Layout, a: Resources, second: Layout, b: Resources) {
  require describes(first, a), first == second, b == a
  claim describes(second, b)

  prove every address, _ in second { first.has(address) }
  prove every id, resource in a { b.has(id) and b[id].address == resource.address }
  prove every id, resource in b {
    second.has(resource.address) and are_named(resource.properties, second[resource.address], b)
  } by {
    naming_ignores_order(
      a[id].properties,
      first[resource.address],
      a,
      resource.properties,
      second[resource.address],
      b,
    )
  }
}

proof fn naming_ignores_order(
  p: Properties<Id>,
  first: Properties<Address>,
  a: Resources,
  q: Properties<Id>,
  second: Properties<Address>,
  b: Resources,
) {
  require are_named(p, first, a), q == p, first == second, b == a
  claim are_named(q, second, b)

  unfold are_named(p, first, a)
  unfold are_named(q, second, b)
}

pub proof fn descriptions_agree(first: Layout, second: Layout, resources: Resources) {
  require describes(first, resources), describes(second, resources)
  claim first == second

  prove every _, resource in resources { first[resource.address] == second[resource.address] } by {
    namings_agree(resource.properties, first[resource.address], second[resource.address], resources)
  }
}

proof fn namings_agree(
  properties: Properties<Id>,
  first: Properties<Address>,
  second: Properties<Address>,
  resources: Resources,
) {
  require are_named(properties, first, resources), are_named(properties, second, resources)
  claim first == second
}
