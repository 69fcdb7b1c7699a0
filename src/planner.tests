import ./declarations

// Plans from one set of declarations to another. An existing resource's id is its name.
fn steps(before: Str, after: Str) -> List<Text> {
  current = declarations.parse(before).layout
  ids = Map.of(current.keys(), address => (address, Id { word: address.name }))
  list = fixed.parse("x.fixed x.zone")
  plan(declarations.parse(after).layout, current, ids, list).map(planned => {
    names = match planned.step {
      :create(_, properties) => properties.keys()
      :update(_, _, changes) => changes.keys()
      :delete(_, _) | :rename(_, _, _) => List<Text>()
    }

    "{planned.step.heading()} {names.join(",")}".trim_end()
  })
}

const chain = `x.c { loose = x.b.id } x.b { fixed = x.a.id } x.a { zone = 1  size = 1 }`

test "a resource is created after what it refers to, and deleted before it" {
  expect steps("", chain) == ["create x.a zone,size", "create x.b fixed", "create x.c loose"]
  expect steps(chain, "") == ["delete x.c @c", "delete x.b @b", "delete x.a @a"]
  expect steps(chain, chain).is_empty()
}

test "an update has just the properties that change" {
  expect steps(chain, chain.replace("size = 1", "size = 2")) == ["update x.a @a size"]
  expect steps(chain, chain.replace("size", "mtu")) == ["update x.a @a mtu,size"]
}

test "a replacement is created and pointed at before the old resource is deleted" {
  expect steps(chain, chain.replace("zone = 1", "zone = 2")) == [
    "create x.a zone,size",
    "create x.b fixed",
    "update x.c @c loose",
    "delete x.b @b",
    "delete x.a @a",
  ]
}

test "a cycle is closed after the creates, and opened before the deletes" {
  pair = `x.a { fixed = x.b.id } x.b { loose = x.a.id  size = 1 }`
  expect steps("", pair) == ["create x.b size", "create x.a fixed", "update x.b <x.b.id> loose"]
  expect steps(pair, "") == ["update x.b @b loose", "delete x.a @a", "delete x.b @b"]
}

test "a resource may refer to itself" {
  expect steps("", `x.a { loose = x.a.id }`) == ["create x.a", "update x.a <x.a.id> loose"]
  expect steps(`x.a { fixed = x.a.id }`, "") == ["delete x.a @a"]
}

test "a ring of fixed properties can stay, but can't be created or deleted" {
  ring = `x.a { fixed = x.b.id } x.b { fixed = x.a.id }`
  expect steps(ring, ring).is_empty()
  expect steps("", ring) fails Impossible.cant_create(_)
  expect steps(ring, "") fails Impossible.cant_delete(_)
  expect steps("", `x.a { fixed = x.a.id }`) fails Impossible.cant_create(_)
}
