const start = """
  network.main @network-1 \{ cidr = "a" }
  server.web @server-2 \{ network = @network-1  ttl = 5 }
  """

fn applied(steps: Str) -> Outcome {
  before = inventory_file.parse(start)
  text = "for inventory {inventory_file.fingerprint(before)} {steps} end"
  apply(script.parse(text), before, fixed.parse("network.cidr"))
}

fn rejection(steps: Str) -> Text {
  _ = applied(steps) catch Rejection(rejection) { return rejection.text() }
  "accepted"
}

test "placeholders are filled in as their resources are created" {
  outcome = applied(
    `create network.main { cidr = "b" }`
      + ` update server.web @server-2 { network = "in ${<network.main.id>}"  ttl = unset }`
      + ` delete network.main @network-1`
  )

  expect outcome.log == [
    "created network.main @network-3",
    "updated server.web @server-2",
    "deleted network.main @network-1",
  ]
  expect outcome.inventory.resources
    == inventory_file.parse(
      `network.main @network-3 { cidr = "b" } server.web @server-2 { network = "in ${@network-3}" }`
    ).resources
}

test "each placeholder gets its own create's id, and a known id still means the old resource" {
  outcome = applied(
    `create server.web {} create disk.web {}`
      + ` update server.web @server-2 { ttl = 6 }`
      + ` update server.web <server.web.id> { peers = [<disk.web.id>, @network-1, <server.web.id>] }`
      + ` delete server.web @server-2`
  )

  expect outcome.log[2..4] == ["updated server.web @server-2", "updated server.web @server-3"]
  expect outcome.inventory.resources
    == inventory_file.parse(
      `network.main @network-1 { cidr = "a" } disk.web @disk-4 {}`
        + ` server.web @server-3 { peers = [@disk-4, @network-1, @server-3] }`
    ).resources
}

test "a script that was edited can't break the rules" {
  expect rejection("delete network.main @network-1")
    == "step 1, delete network.main @network-1: server.web @server-2 still refers to it"
  expect rejection(`update network.main @network-1 { cidr = "b" }`)
    == "step 1, update network.main @network-1: cidr can't be changed in place"
  expect rejection(`create x.a { p = <x.b.id> } create x.b {}`)
    == "step 1, create x.a: no earlier step creates x.b"
  expect rejection(`delete server.web @server-2 create x.a { p = @server-2 }`)
    == "step 2, create x.a: no resource has the id @server-2"
  expect rejection("delete server.test @server-2")
    == "step 1, delete server.test @server-2: that id belongs to server.web"
  expect rejection(`update x.a @x-9 {}`) == "step 1, update x.a @x-9: no resource has the id @x-9"
  expect rejection(`create x.a {} create x.a {}`)
    == "step 2, create x.a: an earlier step has created it"
  expect rejection(`create server.web {}`)
    == "the script would leave two resources named server.web"
}

test "a rename changes only the name" {
  outcome = applied("rename network.main @network-1 to network.prod")
  expect outcome.log == ["renamed network.main @network-1 to network.prod"]
  expect inventory_file.text(outcome.inventory)
    == inventory_file.text(inventory_file.parse(start.replace("network.main", "network.prod")))
}

test "a rename needs the right id and name, the same kind, and a name that's free" {
  expect rejection("rename server.web @server-9 to server.app")
    == "step 1, rename server.web @server-9 to server.app: no resource has the id @server-9"
  expect rejection("rename server.db @server-2 to server.app")
    == "step 1, rename server.db @server-2 to server.app: that id belongs to server.web"
  expect rejection("rename server.web @server-2 to disk.web")
    == "step 1, rename server.web @server-2 to disk.web: a resource's kind can't be changed"
  expect rejection("rename server.web @server-2 to server.web")
    == "step 1, rename server.web @server-2 to server.web: @server-2 has that name already"
  expect rejection(`create server.app {} rename server.web @server-2 to server.app`)
    == "step 2, rename server.web @server-2 to server.app: @server-3 has that name already"
}

test "a name is free only once every resource that had it is deleted or renamed" {
  creates = `create server.web {} create server.app {}`
  rename = "rename server.app @server-4 to server.web"
  first = each("delete server.web @server-2", "rename server.web @server-2 to server.a")
  second = each("delete server.web @server-3", "rename server.web @server-3 to server.b")
  expect rejection("{creates} {first} {rename}")
    == "step 4, {rename}: @server-3 has that name already"
  expect rejection("{creates} {second} {rename}")
    == "step 4, {rename}: @server-2 has that name already"
  expect rejection("{creates} {first} {second} {rename}") == "accepted"
}

test "steps after a rename have to use the new name" {
  rename = "rename server.web @server-2 to server.app"
  step = each(`update server.~ @server-2 { ttl = 6 }`, "delete server.~ @server-2")
  expect rejection("{rename} {step.replace("~", "app")}") == "accepted"
  expect rejection("{rename} {step.replace("~", "web")}").ends_with("that id belongs to server.app")
}

test "a placeholder takes a new name only if its own resource does" {
  create = `create server.web {}`
  new = "{create} rename server.web @server-3 to server.app"
  expect applied(new + ` update server.app <server.app.id> {}`).log[2]
    == "updated server.app @server-3"
  expect rejection(new + ` create x.a { p = <server.web.id> }`)
    == "step 3, create x.a: no earlier step creates server.web"

  existing = "{create} rename server.web @server-2 to server.app"
  expect applied(existing + ` update server.web <server.web.id> {}`).log[2]
    == "updated server.web @server-3"
}

test "a script for another inventory is refused" {
  other = Script { fingerprint: inventory_file.fingerprint(inventory_file.parse("")), steps: [] }
  expect apply(other, inventory_file.parse(start), fixed.parse("")) fails :stale
}

fn applied_to_file(steps: Str, contents: Str) -> Applied {
  fingerprint = inventory_file.fingerprint(inventory_file.parse(contents))
  apply_to_file(script.parse("for inventory {fingerprint} {steps} end"), contents, fixed.parse(""))
}

test "a deleted resource's id isn't given to one of another kind" {
  emptied = applied_to_file("delete db.main @server-1", `db.main @server-1 {}`)
  expect applied_to_file(`create server.web {}`, emptied.contents).log
    == ["created server.web @server-2"]
}

test "no id that's been in an inventory is given out again" {
  kinds: List<Text> = ["a", "a-", "a-1"]
  first = "@{kinds[each(0..3)]}-{each(-1..3)}"
  var contents = "{each("", "last_id -2", "last_id 1")} a.x {first} \{}"
  var latest = "a.x {first}", seen = Set.of([first])
  for _ in 0..3 {
    address = "{kinds[each(0..3)]}.x"
    made = applied_to_file("delete {latest} create {address} \{}", contents)
    id = made.log[1].trim_prefix("created {address} ")
    expect seen.add(id)
    latest = "{address} {id}"
    contents = made.contents
  }
}
