import ./helpers { compiled }
import ./inventory_file

// `existing` has the inventory's addresses, with spaces between them.
fn found_in(declared: Str, existing: Str) -> List<Text> {
  blocks = existing.words().map(address => "{address} @{address.replace(".", "_")} \{}")
  find(declarations.parse(declared), inventory_file.parse(blocks.join(" ")).ids())
    .map(rename => "{rename.from} to {rename.to}")
}

// Returns the rename that a plan is refused for.
fn refused_rename(declared: Str, existing: Str) -> Text? {
  _ = compiled(declared, existing, "x.image x-.image") catch renames.AlsoReplaced(problem) {
    return "{problem.rename.from} {problem.rename.id} to {problem.rename.to}"
  }

  none
}

// x.again is a former name that's declared again.
const site = `x.new was x.old, x.older, x.again, x.reused {} x.again {} x.reused {}`

test "a resource is renamed only if it's found under a former name" {
  expect found_in(site, "x.other").is_empty()
  expect found_in(site, "x.new").is_empty()
  former = each("x.old", "x.older", "x.again", "x.reused")
  expect found_in(site, "x.other {former}") == ["{former} to x.new"]
}

test "a name that's declared again is only looked for if no other is there" {
  expect found_in(site, "x.again x.reused x.new").is_empty()
  expect found_in(site, "x.again x.reused x.older") == ["x.older to x.new"]
}

test "if several are found, they're all named" {
  (existing, names) = each(
    ("x.new x.old x.older x.again", "x.old, x.older, x.new"),
    ("x.new x.older", "x.older, x.new"),
    ("x.older x.old", "x.old, x.older"),
    ("x.again x.reused", "x.again, x.reused"),
  )
  _ = found_in(site, existing) catch Ambiguous(problem) {
    expect problem.text() == "x.new could be any of these, which are all in the inventory: {names}"
    return
  }

  panic("it wasn't refused")
}

test "renames are sorted by the whole new name, where a dash comes before the dot" {
  declared = `x.b was x.1 {} x.a was x.2 {} x-.c was x-.3 {} x.B was x.4 {}`
  expect found_in(declared, "x.1 x.2 x-.3 x.4")
    == ["x-.3 to x-.c", "x.4 to x.B", "x.2 to x.a", "x.1 to x.b"]
}

test "after the renames, a script is as if the inventory had the new names" {
  declared = """
    network.z was network.a \{ cidr = "b" }
    subnet.z was subnet.a \{ network = network.z.id }
    subnet.m \{ network = network.z.id  note = "n" }
    """
  existing = `network.~ @n { cidr = "a" } subnet.~ @s { network = @n } subnet.m @m { network = @n }`
  renaming = compiled(declared, existing.replace("~", "a")).lines()
  plain = compiled(declared, existing.replace("~", "z")).lines()
  expect renaming[1]
    == "# Warning: subnet.m.note has n as plain text, and that network.z is deleted below."
  expect renaming[4] == "rename network.a @n to network.z"
  expect renaming[8..] == plain[2..]
}

test "a rename from a name that's declared again is refused, whatever forces the replacement" {
  (now, was) = each(
    ("image = 2", "image = 1"),
    ("", "image = 1"),
    ("image ?= 1", ""),
    ("image = x.c.id", "image = @c"),
    ("image ?= 1", "image = @c"),
  )
  declared = "x.b was x.a \{ {now} } x.c \{ image = 2 }"
  existing = "x.a @a \{ {was} } x.c @c \{ image = 1 }"
  expect refused_rename(declared + `x.a {}`, existing) == "x.a @a to x.b"
  expect refused_rename(declared, existing) is none
}

test "only the name that's renamed from counts, and only that resource's replacement" {
  declared = `x.b was x.a, x.old { image = 2  size = 2 } x.a { image = 3 } x.c { image = 2 }`
  existing = each(
    `x.old @o { image = 1 } x.a @a { image = 1 }`,
    `x.b @b { image = 1 } x.a @a { image = 1 }`,
    `x.a @a { image = 2  size = 1 } x.c @c { image = 1 }`,
  )
  expect refused_rename(declared, existing) is none
}

test "of several such renames, the refusal names the first by its whole new name" {
  declared = `x.a was x.1 {} x-.d was x-.2 {} x-.c was x-.3 {} x-.b was x-.4 {}`
    + `x.1 {} x-.2 {} x-.3 {} x-.4 {}`
  existing = `x.1 @1 { image = 1 } x-.2 @2 { image = 1 } x-.3 @3 { image = 1 } x-.4 @4 {}`
  expect refused_rename(declared, existing) == "x-.3 @3 to x-.c"
}
