const start = """
  network.main @network-1 \{ cidr = "a" }
  server.web @server-2 \{ network = @network-1  ttl = 5 }
  """

fn applied(steps: Str) -> Outcome {
  before = inventory_file.parse(start)
  text = "for inventory {inventory_file.fingerprint(before)} {steps} end"
  apply(script.parse(text), before, fixed.parse("network.cidr"))
}

fn rejection(steps: Str) -> Text {
  _ = applied(steps) catch Rejection(rejection) { return rejection.text() }
  "accepted"
}

test "placeholders are filled in as their resources are created" {
  outcome = applied(
    `create network.main { cidr = "b" }`
      + ` update server.web @server-2 { network = "in ${<network.main.id>}"  ttl = unset }`
      + ` delete network.main @network-1`
  )

  expect outcome.log == [
    "created network.main @network-3",
    "updated server.web @server-2",
    "deleted network.main @network-1",
  ]
  expect outcome.inventory.resources
    == inventory_file.parse(
      `network.main @network-3 { cidr = "b" } server.web @server-2 { network = "in ${@network-3}" }`
    ).resources
}

test "each placeholder gets its own create's id, and a known id still means the old resource" {
  outcome = applied(
    `create server.web {} create disk.web {}`
      + ` update server.web @server-2 { ttl = 6 }`
      + ` update server.web <server.web.id> { peers = [<disk.web.id>, @network-1, <server.web.id>] }`
      + ` delete server.web @server-2`
  )

  expect outcome.log[2..4] == ["updated server.web @server-2", "updated server.web @server-3"]
  expect outcome.inventory.resources
    == inventory_file.parse(
      `network.main @network-1 { cidr = "a" } disk.web @disk-4 {}`
        + ` server.web @server-3 { peers = [@disk-4, @network-1, @server-3] }`
    ).resources
}

test "a script that was edited can't break the rules" {
  expect rejection("delete network.main @network-1")
    == "step 1, delete network.main @network-1: server.web @server-2 still refers to it"
  expect rejection(`update network.main @network-1 { cidr = "b" }`)
    == "step 1, update network.main @network-1: cidr can't be changed in place"
  expect rejection(`create x.a { p = <x.b.id> } create x.b {}`)
    == "step 1, create x.a: no earlier step creates x.b"
  expect rejection(`delete server.web @server-2 create x.a { p = @server-2 }`)
    == "step 2, create x.a: no resource has the id @server-2"
  expect rejection("delete server.test @server-2")
    == "step 1, delete server.test @server-2: that id belongs to server.web"
  expect rejection(`update x.a @x-9 {}`) == "step 1, update x.a @x-9: no resource has the id @x-9"
  expect rejection(`create x.a {} create x.a {}`)
    == "step 2, create x.a: an earlier step has created it"
  expect rejection(`create server.web {}`)
    == "the script would leave two resources named server.web"
}

test "a script for another inventory is refused" {
  other = Script { fingerprint: inventory_file.fingerprint(inventory_file.parse("")), steps: [] }
  expect apply(other, inventory_file.parse(start), fixed.parse("")) fails :stale
}

fn applied_to_file(steps: Str, contents: Str) -> Applied {
  fingerprint = inventory_file.fingerprint(inventory_file.parse(contents))
  apply_to_file(script.parse("for inventory {fingerprint} {steps} end"), contents, fixed.parse(""))
}

test "a deleted resource's id isn't given to one of another kind" {
  emptied = applied_to_file("delete db.main @server-1", `db.main @server-1 {}`)
  expect applied_to_file(`create server.web {}`, emptied.contents).log
    == ["created server.web @server-2"]
}

test "no id that's been in an inventory is given out again" {
  kinds: List<Text> = ["a", "a-", "a-1"]
  first = "@{kinds[each(0..3)]}-{each(-1..3)}"
  var contents = "{each("", "last_id -2", "last_id 1")} a.x {first} \{}"
  var latest = "a.x {first}", seen = Set.of([first])
  for _ in 0..3 {
    address = "{kinds[each(0..3)]}.x"
    made = applied_to_file("delete {latest} create {address} \{}", contents)
    id = made.log[1].trim_prefix("created {address} ")
    expect seen.add(id)
    latest = "{address} {id}"
    contents = made.contents
  }
}
