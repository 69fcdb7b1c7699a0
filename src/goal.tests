import ./compiler
import ./fixed
import ./helpers { converge, converge_in_turn }
import ./inventory_file
import ./planner
import ./script

const entries = "x.image x.parent"

// Returns the script, having checked that it applies and leaves nothing more to do.
fn planned(declared: Str, existing: Str) -> Text {
  converge(declarations.parse(declared), existing, entries).script
}

// Returns a line for each step, without its comments.
fn steps(declared: Str, existing: Str) -> List<Text> {
  parts = script.parse(planned(declared, existing))
    .text(_ => script.Remarks {})
    .split_text("\n\n")
    .map(part => part.words().list().join(" "))
  parts[1..parts.size - 1]
}

test "the inventory's value stands, whatever it is, even if the property is fixed" {
  name = each("size", "image")
  start = each(`"small"`, "x.b.id", "[1, 2]")
  value = each(`"large"`, `""`, "false", "[]", "[2, 1]", "@a", `"at ${@b}"`)
  expect steps("x.a \{ {name} ?= {start} } x.b \{}", "x.a @a \{ {name} = {value} } x.b @b \{}")
    .is_empty()
}

test "a resource that's new, or lacks the property, is planned as with =, and its copy recorded" {
  start = each("1", "x.a.id", "x.b.id", "x.b.p")
  declared = "x.a \{ {each("size", "image")} ?= {start}  q = {each("2", "x.b.p")} } x.b \{ p = 3 }"
  existing = each("", `x.a @a {}`, `x.a @a { q = 3  copies_from = [@b] } x.b @b { p = 3 }`)
  var wanted = Declarations { layout: declarations.parse(declared.replace("?=", "=")).layout }
  if declared.contains("x.b.p") {
    (copier, source) = (Address { kind: "x", name: "a" }, Address { kind: "x", name: "b" })
    wanted.layout[copier][copies_from] = :list([:string([:link(source)])])
  }

  before = inventory_file.parse(existing)
  plain = compiler.compile(wanted, before, fixed.parse(entries)) catch planner.Impossible(_) {
    expect planned(declared, existing) fails planner.Impossible(_)
    return
  }

  expect planned(declared, existing) == plain
}

test "a replacement is created with the value that stands, in its declared place" {
  expect steps(`x.a { size ?= 1  image = 2 }`, `x.a @a { image = 1  size = 9 }`)
    == [`create x.a { size = 9 image = 2 }`, "delete x.a @a"]
}

test "a value follows its resource through a rename, and not the name that's declared again" {
  declared = `x.b was x.a { size ?= 1 } x.a { size ?= 2 } x.c { peer ?= x.a.id }`
  expect steps(declared, `x.a @a { size = 9 } x.c @c { peer = @a }`)
    == ["rename x.a @a to x.b", `create x.a { size = 2 }`]
}

test "going back to = sets the value, and dropping the line removes it" {
  expect steps(`x.a { size = 1  p ?= 1 }`, `x.a @a { size = 9  p = 2 }`)
    == [`update x.a @a { size = 1 }`]
  expect steps(`x.a { p ?= 1 }`, `x.a @a { size = 9  p = 2 }`) == [`update x.a @a { size = unset }`]
}

test "an id that stands follows its resource's replacement, as a declared one does" {
  declared = `x.a {} x.b { image = 2 } x.c { ~ ?= x.a.id }`
  existing = `x.a @a {} x.b @b { image = 1 } x.c @c { ~ = [@b, 7] }`
  expect steps(declared.replace("~", "peer"), existing.replace("~", "peer"))
    == [`create x.b { image = 2 }`, `update x.c @c { peer = [<x.b.id>, 7] }`, "delete x.b @b"]
  expect steps(declared.replace("~", "parent"), existing.replace("~", "parent")) == [
    `create x.b { image = 2 }`,
    `create x.c { parent = [<x.b.id>, 7] }`,
    "delete x.c @c",
    "delete x.b @b",
  ]
}

test "replacing what an unused starting value names has no effect on its holder" {
  declared = `x.a { image = 2 } x.b { parent ?= x.a.id  peer ?= x.a.id }`
  expect steps(declared, `x.a @a { image = 1 } x.b @b { parent = 0  peer = 0 }`)
    == [`create x.a { image = 2 }`, "delete x.a @a"]
}

test "a resource can't be removed while a value that stands refers to it" {
  existing = "x.a @a \{ peer = {each("@b", "[1, @b]", `"at ${@b}"`)} } x.b @b \{}"
  expect steps(`x.a { peer = 0 }`, existing) == [`update x.a @a { peer = 0 }`, "delete x.b @b"]
  _ = planned(
    each(`x.a { peer ?= 0 }`, `x.a { peer ?= 0  image = 2 }`),
    existing,
  ) catch StillHeld(held) {
    expect "{held.holder} {held.property} {held.target}" == "x.a peer x.b"
    return
  }

  panic("it wasn't refused")
}

test "a cycle goes by the values that stand" {
  expect steps(`x.a { parent ?= x.a.id  image = 2 }`, `x.a @a { parent = 0 }`)
    == [`create x.a { parent = 0 image = 2 }`, "delete x.a @a"]
  expect steps(`x.a { peer ?= 0  image = 2 }`, `x.a @a { peer = @a }`)
    == [`create x.a { image = 2 }`, `update x.a <x.a.id> { peer = <x.a.id> }`, "delete x.a @a"]
  expect steps(`x.a { parent ?= 0  image = 2 }`, `x.a @a { parent = @a }`) fails planner.Impossible(
    _
  )
}

test "the warning about a pasted id goes by the value that stands" {
  warning = "# Warning: x.a.host has db-1 as plain text, and that x.b is deleted below."
  expect planned(`x.a { host ?= "" }`, `x.a @a { host = "db-1" } x.b @db-1 {}`).contains(warning)
  expect planned(`x.a { host ?= "db-1" }`, `x.a @a {} x.b @db-1 {}`).contains(warning)
  expect not planned(`x.a { host ?= "db-1" }`, `x.a @a { host = "" } x.b @db-1 {}`)
    .contains("Warning")
}

// Returns the steps for x.c, which may copy from x.a and x.b.
fn copier_steps(declared: Str, existing: Str) -> List<Text> {
  steps(
    `x.a { p = 1 } x.b { p = 2 }` + "x.c \{ {declared} }",
    `x.a @a { p = 1 } x.b @b { p = 2 }` + "x.c @c \{ {existing} }",
  )
}

test "a starting value's copy is recorded when it's used, and until it's no longer declared" {
  expect copier_steps("p ?= x.a.p", "") == [`update x.c @c { p = 1 copies_from = [@a] }`]
  expect copier_steps("p ?= x.a.p", "p = {each(1, 9)} {each("", "copies_from = [@a]")}").is_empty()
  expect copier_steps("p ?= {each("1", "x.a.id", "x.b.p")}", "p = 9  copies_from = [@a]")
    == [`update x.c @c { copies_from = unset }`]
}

test "a recorded copy is kept beside others, and through a replacement" {
  expect copier_steps("p ?= x.b.p  q = x.a.p", "p = 9  q = 1  copies_from = [@b, @a]").is_empty()
  expect copier_steps("p ?= x.b.p  image = x.a.p", "p = 9  copies_from = [@b]")
    == [`create x.c { p = 9 image = 1 copies_from = [@a, @b] }`, "delete x.c @c"]
}

test "a copy is recorded whatever a ?= property holds, so an older inventory gets an update" {
  declared = "peer ?= {each("x.a.id", "x.b.id")}  p = x.a.p"
  existing = "peer = {each("@a", "@b")}  p = 1"
  expect copier_steps(declared, existing) == [`update x.c @c { copies_from = [@a] }`]
  expect copier_steps(declared, "{existing}  copies_from = [@a]").is_empty()
}

test "a record is dropped only if both the copy and the id are set with =" {
  existing = "p = 1  copies_from = [@a]"
  expect copier_steps("peer = x.a.id  p = x.a.p", existing)
    == [`update x.c @c { peer = @a copies_from = unset }`]

  (peer, copied) = each(("?=", "="), ("=", "?="), ("?=", "?="))
  expect copier_steps("peer {peer} x.a.id  p {copied} x.a.p", existing)
    == [`update x.c @c { peer = @a }`]
}

const source_last: List<Text> = ["delete x.b @x-2", "delete x.a @x-1"]

test "a starting value's source is deleted last, though its id was held for a while" {
  versions = ["", "peer = x.a.id", ""].map(peer => {
    "x.a \{ port = 80 } x.b \{ port ?= x.a.port  {peer} }"
  })

  expect steps("", converge_in_turn(versions).saved) == source_last
}

test "a copy's source is deleted last, though the value that held its id was pointed elsewhere" {
  existing = converge_in_turn([`x.a { port = 80 } x.b { port = x.a.port  peer ?= x.a.id }`]).saved
  expect steps("", existing.replace("peer = @x-1", "peer = 0")) == source_last
}

// What else a resource that copies x.a.port may declare.
table Extra      | line: Str {
  nothing        | ""
  id             | "peer = x.a.id"
  id_in_text     | `url = "at ${x.a.id}"`
  copied_id      | "peer = x.a.own"
  starting_id    | "peer ?= x.a.id"
  starting_other | "peer ?= 0"
  other_copy     | "q = x.a.port"
  starting_copy  | "q ?= x.a.port"
}

data Round { extra: Extra, is_pointed_elsewhere: Bool }

test "a copy's source is deleted last after any edits to the other properties" (
  is_starting: Bool,
  rounds: [Round; 4],
) {
  sign = if is_starting { "?=" } else { "=" }
  var existing = ""
  for round in rounds {
    copier = "x.b \{ port {sign} x.a.port  {round.extra.line} }"
    declared = declarations.parse(`x.a { port = 80  own = x.a.id }` + copier)
    existing = converge(declared, existing).saved
    if round.is_pointed_elsewhere and copier.contains("peer ?=") {
      existing = existing.replace("peer = @x-1", "peer = 0")
    }

    expect steps("", existing) == source_last
  }
}
