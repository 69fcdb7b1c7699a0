import ./goal { steps }
import ./helpers { compiled, converge, converge_in_turn, network_entries }
import ./syntax
import ./declarations

// Returns a line for each resource, as it would be created in an empty inventory.
fn created_properties(text: Str) -> List<Text> {
  goal.layout(declarations.parse(text), Map()).map((_, properties) => {
    properties.map((name, value) => "{name}={syntax.value_text(value)}").join(" ")
  })
}

const sources = `x.a { p = 1 } x.b { p = 2 }`
const copier = `y.c { image = 1  p = [x.a.p, x.b.p] }`

fn with_copies(ids: Str) -> Text {
  `x.a @a { p = 1 } x.b @b { p = 2 }` + "y.c @c \{ image = 1  p = [1, 2]  copies_from = {ids} }"
}

fn copies_lines(declared: Str, ids: Str) -> List<Text> {
  compiled(declared, with_copies(ids), "x.image y.image")
    .lines()
    .filter_map(line => line.strip_prefix("  copies_from = "))
}

// Returns the steps for x.c, which may copy from x.a and x.b.
fn copier_steps(declared: Str, existing: Str) -> List<Text> {
  steps(
    `x.a { p = 1 } x.b { p = 2 }` + "x.c \{ {declared} }",
    `x.a @a { p = 1 } x.b @b { p = 2 }` + "x.c @c \{ {existing} }",
  )
}

const source_last: List<Text> = ["delete x.b @x-2", "delete x.a @x-1"]

test "resources may copy from each other if no property depends on itself" {
  expect created_properties(`x.a { p = 1  q = x.b.p } x.b { p = 2  q = x.a.p }`)
    == ["p=1 q=2 copies_from=[x.b]", "p=2 q=1 copies_from=[x.a]"]
}

test "each source of a copy is recorded once, unless its id is held or it's the resource itself" {
  others = `x.d { p = 4 } x.c { p = 3 } x.b { p = 2 }`
  holder = `x.a { p = [x.d.p, x.c.p, x.b.p, x.d.p]  q = x.c.id  r = x.a.q }`
  expect created_properties(others + holder)[3]
    == "p=[4, 3, 2, 4] q=x.c r=x.c copies_from=[x.b, x.d]"
}

test "a starting value's copy is recorded when it's used, and until it's no longer declared" {
  expect copier_steps("p ?= x.a.p", "") == [`update x.c @c { p = 1 copies_from = [@a] }`]
  expect copier_steps("p ?= x.a.p", "p = {each(1, 9)} {each("", "copies_from = [@a]")}").is_empty()
  expect copier_steps("p ?= {each("1", "x.a.id", "x.b.p")}", "p = 9  copies_from = [@a]")
    == [`update x.c @c { copies_from = unset }`]
}

test "a recorded copy is kept beside others, and through a replacement" {
  expect copier_steps("p ?= x.b.p  q = x.a.p", "p = 9  q = 1  copies_from = [@b, @a]").is_empty()
  expect copier_steps("p ?= x.b.p  image = x.a.p", "p = 9  copies_from = [@b]")
    == [`create x.c { p = 9 image = 1 copies_from = [@a, @b] }`, "delete x.c @c"]
}

test "a copy is recorded whatever a ?= property holds, so an older inventory gets an update" {
  declared = "peer ?= {each("x.a.id", "x.b.id")}  p = x.a.p"
  existing = "peer = {each("@a", "@b")}  p = 1"
  expect copier_steps(declared, existing) == [`update x.c @c { copies_from = [@a] }`]
  expect copier_steps(declared, "{existing}  copies_from = [@a]").is_empty()
}

test "a record is dropped only if both the copy and the id are set with =" {
  existing = "p = 1  copies_from = [@a]"
  expect copier_steps("peer = x.a.id  p = x.a.p", existing)
    == [`update x.c @c { peer = @a copies_from = unset }`]

  (peer, copied) = each(("?=", "="), ("=", "?="), ("?=", "?="))
  expect copier_steps("peer {peer} x.a.id  p {copied} x.a.p", existing)
    == [`update x.c @c { peer = @a }`]
}

test "the order in copies_from isn't a change" {
  expect compiled(sources + copier, with_copies("[@b, @a]")).starts_with("# No steps")
  expect copies_lines(sources + copier.replace("1", "1  size = 2"), "[@b, @a]").is_empty()
  expect copies_lines(sources + copier.replace("1", "2"), "[@b, @a]") == ["[@a, @b]"]
}

test "any other difference in copies_from is a change" {
  ids = each("[@b]", "[@b, @b]", "[@b, @a, @b]", "[@b, @c]", `[@b, "a"]`, `[@b, "-${@a}"]`, "@b")
  expect copies_lines(sources + copier, ids) == ["[@a, @b]  # was {ids}"]
}

test "a step that sets copies_from sorts it, and shows the order that it had" {
  expect copies_lines(sources.replace("1", "1  image = 2") + copier, "[@b, @a]")
    == ["[<x.a.id>, @b]  # was [@b, @a]"]
}

test "the order of any other list is a change" {
  expect compiled(`x.a {} x.b { p = [x.a.id, x.b.id] }`, `x.a @a {} x.b @b { p = [@b, @a] }`)
    .contains("p = [@a, @b]  # was [@b, @a]")
}

test "a rename that makes copies_from sort differently is the only step" {
  declared = `x.z was x.a { p = 1 } x.b { p = 2 }` + copier.replace("x.a", "x.z")
  expect compiled(declared, with_copies("[@a, @b]")) == """
    # 1 to rename, 0 to add, 0 to change in place, 0 to replace and 0 to remove, in 1 step.

    # Rename x.a to x.z.
    rename x.a @a to x.z

    end
    """
}

test "a resource that's referred to by a property, and not by its id, outlasts its referrer" {
  site = `network.main { cidr = "a" } subnet.web { network = network.main.cidr }`
  next = each("", site.replace(`"a"`, `"b"`))
  expect converge_in_turn([site, next], network_entries).log.last_items(2)
    == ["deleted subnet.web @subnet-2", "deleted network.main @network-1"]
}

test "a starting value's source is deleted last, though its id was held for a while" {
  versions = ["", "peer = x.a.id", ""].map(peer => {
    "x.a \{ port = 80 } x.b \{ port ?= x.a.port  {peer} }"
  })

  expect steps("", converge_in_turn(versions).saved) == source_last
}

test "a copy's source is deleted last, though the value that held its id was pointed elsewhere" {
  existing = converge_in_turn([`x.a { port = 80 } x.b { port = x.a.port  peer ?= x.a.id }`]).saved
  expect steps("", existing.replace("peer = @x-1", "peer = 0")) == source_last
}

// What else a resource that copies x.a.port may declare.
table Extra      | line: Str {
  nothing        | ""
  id             | "peer = x.a.id"
  id_in_text     | `url = "at ${x.a.id}"`
  copied_id      | "peer = x.a.own"
  starting_id    | "peer ?= x.a.id"
  starting_other | "peer ?= 0"
  other_copy     | "q = x.a.port"
  starting_copy  | "q ?= x.a.port"
}

data Round { extra: Extra, is_pointed_elsewhere: Bool }

test "a copy's source is deleted last after any edits to the other properties" (
  is_starting: Bool,
  rounds: [Round; 4],
) {
  sign = if is_starting { "?=" } else { "=" }
  var existing = ""
  for round in rounds {
    holder = "x.b \{ port {sign} x.a.port  {round.extra.line} }"
    declared = declarations.parse(`x.a { port = 80  own = x.a.id }` + holder)
    existing = converge(declared, existing).saved
    if round.is_pointed_elsewhere and holder.contains("peer ?=") {
      existing = existing.replace("peer = @x-1", "peer = 0")
    }

    expect steps("", existing) == source_last
  }
}
