const no_fixed = fixed.parse("")

fn pointing_at(ids: [Id]) -> Properties<Id> {
  Map.of_pairs([("peers", :list(ids.map(id => :string([:link(id)]))))])
}

fn node(peers: [Id]) -> Resource {
  Resource { address: Address { kind: "node", name: "n" }, properties: pointing_at(peers) }
}

test "a resource can be deleted once nothing else refers to it" {
  var inventory = Inventory(Map(), 0)
  target = inventory.create(node([]))
  first = inventory.create(node([target, target]))
  second = inventory.create(node([target]))
  inventory.update(target, pointing_at([target]), no_fixed)

  expect inventory.delete(target) fails :still_referred_to(_)
  inventory.delete(first)
  expect inventory.delete(target) fails :still_referred_to(_)
  inventory.update(second, pointing_at([]), no_fixed)
  inventory.delete(target)
  expect inventory.resources.keys() == [second]
}

test "nothing can point at a resource that isn't there" {
  var inventory = Inventory(Map(), 0)
  ghost = Id { word: "ghost" }
  id = inventory.create(node([]))
  expect inventory.create(node([ghost])) fails :missing(_)
  expect inventory.update(id, pointing_at([ghost]), no_fixed) fails :missing(_)
  expect Inventory(Map.of_pairs([(id, node([ghost]))]), 0) fails :missing(_)
}

test "a fixed property can't be changed, removed or added" {
  var inventory = Inventory(Map(), 0)
  id = inventory.create(node([]))
  list = fixed.parse("node.peers node.zone")
  var with_zone = pointing_at([])
  with_zone["zone"] = :one(:number(1))

  expect inventory.update(id, pointing_at([id]), list) fails :fixed_property("peers")
  expect inventory.update(id, Map(), list) fails :fixed_property("peers")
  expect inventory.update(id, with_zone, list) fails :fixed_property("zone")
}

test "an id isn't given out twice" {
  var inventory = Inventory(Map.of_pairs([(Id { word: "node-1" }, node([]))]), 0)
  id = inventory.create(node([]))
  inventory.delete(id)
  expect id.word == "node-2" and inventory.create(node([])).word == "node-3"

  var full = Inventory(Map(), Int.max_value())
  expect full.create(node([])) fails OutOfIds {}
}
