import ./compiler
import ./fixed
import ./helpers { converge }
import ./inventory_file
import ./planner
import ./script

const entries = "x.image x.parent"

// Returns the script, having checked that it applies and leaves nothing more to do.
fn planned(declared: Str, existing: Str) -> Text {
  converge(declarations.parse(declared), existing, entries).script
}

// Returns a line for each step, without its comments.
pub fn steps(declared: Str, existing: Str) -> List<Text> {
  parts = script.parse(planned(declared, existing))
    .text(_ => script.Remarks {})
    .split_text("\n\n")
    .map(part => part.words().list().join(" "))
  parts[1..parts.size - 1]
}

test "the inventory's value stands, whatever it is, even if the property is fixed" {
  name = each("size", "image")
  start = each(`"small"`, "x.b.id", "[1, 2]")
  value = each(`"large"`, `""`, "false", "[]", "[2, 1]", "@a", `"at ${@b}"`)
  expect steps("x.a \{ {name} ?= {start} } x.b \{}", "x.a @a \{ {name} = {value} } x.b @b \{}")
    .is_empty()
}

test "a resource that's new, or lacks the property, is planned as with =, and its copy recorded" {
  start = each("1", "x.a.id", "x.b.id", "x.b.p")
  declared = "x.a \{ {each("size", "image")} ?= {start}  q = {each("2", "x.b.p")} } x.b \{ p = 3 }"
  existing = each("", `x.a @a {}`, `x.a @a { q = 3  copies_from = [@b] } x.b @b { p = 3 }`)
  var wanted = Declarations { layout: declarations.parse(declared.replace("?=", "=")).layout }
  if declared.contains("x.b.p") {
    (copier, source) = (Address { kind: "x", name: "a" }, Address { kind: "x", name: "b" })
    wanted.layout[copier][copies_from] = :list([:string([:link(source)])])
  }

  before = inventory_file.parse(existing)
  plain = compiler.compile(wanted, before, fixed.parse(entries)) catch planner.Impossible(_) {
    expect planned(declared, existing) fails planner.Impossible(_)
    return
  }

  expect planned(declared, existing) == plain
}

test "a replacement is created with the value that stands, in its declared place" {
  expect steps(`x.a { size ?= 1  image = 2 }`, `x.a @a { image = 1  size = 9 }`)
    == [`create x.a { size = 9 image = 2 }`, "delete x.a @a"]
}

test "a value follows its resource through a rename, and not the name that's declared again" {
  declared = `x.b was x.a { size ?= 1 } x.a { size ?= 2 } x.c { peer ?= x.a.id }`
  expect steps(declared, `x.a @a { size = 9 } x.c @c { peer = @a }`)
    == ["rename x.a @a to x.b", `create x.a { size = 2 }`]
}

test "going back to = sets the value, and dropping the line removes it" {
  expect steps(`x.a { size = 1  p ?= 1 }`, `x.a @a { size = 9  p = 2 }`)
    == [`update x.a @a { size = 1 }`]
  expect steps(`x.a { p ?= 1 }`, `x.a @a { size = 9  p = 2 }`) == [`update x.a @a { size = unset }`]
}

test "an id that stands follows its resource's replacement, as a declared one does" {
  declared = `x.a {} x.b { image = 2 } x.c { ~ ?= x.a.id }`
  existing = `x.a @a {} x.b @b { image = 1 } x.c @c { ~ = [@b, 7] }`
  expect steps(declared.replace("~", "peer"), existing.replace("~", "peer"))
    == [`create x.b { image = 2 }`, `update x.c @c { peer = [<x.b.id>, 7] }`, "delete x.b @b"]
  expect steps(declared.replace("~", "parent"), existing.replace("~", "parent")) == [
    `create x.b { image = 2 }`,
    `create x.c { parent = [<x.b.id>, 7] }`,
    "delete x.c @c",
    "delete x.b @b",
  ]
}

test "replacing what an unused starting value names has no effect on its holder" {
  declared = `x.a { image = 2 } x.b { parent ?= x.a.id  peer ?= x.a.id }`
  expect steps(declared, `x.a @a { image = 1 } x.b @b { parent = 0  peer = 0 }`)
    == [`create x.a { image = 2 }`, "delete x.a @a"]
}

test "a resource can't be removed while a value that stands refers to it" {
  existing = "x.a @a \{ peer = {each("@b", "[1, @b]", `"at ${@b}"`)} } x.b @b \{}"
  expect steps(`x.a { peer = 0 }`, existing) == [`update x.a @a { peer = 0 }`, "delete x.b @b"]
  _ = planned(
    each(`x.a { peer ?= 0 }`, `x.a { peer ?= 0  image = 2 }`),
    existing,
  ) catch StillHeld(held) {
    expect "{held.holder} {held.property} {held.target}" == "x.a peer x.b"
    return
  }

  panic("it wasn't refused")
}

test "a cycle goes by the values that stand" {
  expect steps(`x.a { parent ?= x.a.id  image = 2 }`, `x.a @a { parent = 0 }`)
    == [`create x.a { parent = 0 image = 2 }`, "delete x.a @a"]
  expect steps(`x.a { peer ?= 0  image = 2 }`, `x.a @a { peer = @a }`)
    == [`create x.a { image = 2 }`, `update x.a <x.a.id> { peer = <x.a.id> }`, "delete x.a @a"]
  expect steps(`x.a { parent ?= 0  image = 2 }`, `x.a @a { parent = @a }`) fails planner.Impossible(
    _
  )
}

test "the warning about a pasted id goes by the value that stands" {
  warning = "# Warning: x.a.host has db-1 as plain text, and that x.b is deleted below."
  expect planned(`x.a { host ?= "" }`, `x.a @a { host = "db-1" } x.b @db-1 {}`).contains(warning)
  expect planned(`x.a { host ?= "db-1" }`, `x.a @a {} x.b @db-1 {}`).contains(warning)
  expect not planned(`x.a { host ?= "db-1" }`, `x.a @a { host = "" } x.b @db-1 {}`)
    .contains("Warning")
}
