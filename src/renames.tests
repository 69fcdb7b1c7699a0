import ./inventory_file

// `existing` has the inventory's addresses, with spaces between them.
fn found_in(declared: Str, existing: Str) -> List<Text> {
  blocks = existing.words().map(address => "{address} @{address.replace(".", "_")} \{}")
  find(declarations.parse(declared), inventory_file.parse(blocks.join(" ")).ids())
    .map(rename => "{rename.from} to {rename.to}")
}

// x.again is a former name that's declared again.
const site = `x.new was x.old, x.older, x.again, x.reused {} x.again {} x.reused {}`

test "a resource is renamed only if it's found under a former name" {
  expect found_in(site, "x.other").is_empty()
  expect found_in(site, "x.new").is_empty()
  former = each("x.old", "x.older", "x.again", "x.reused")
  expect found_in(site, "x.other {former}") == ["{former} to x.new"]
}

test "a name that's declared again is only looked for if no other is there" {
  expect found_in(site, "x.again x.reused x.new").is_empty()
  expect found_in(site, "x.again x.reused x.older") == ["x.older to x.new"]
}

test "if several are found, they're all named" {
  (existing, names) = each(
    ("x.new x.old x.older x.again", "x.old, x.older, x.new"),
    ("x.new x.older", "x.older, x.new"),
    ("x.older x.old", "x.old, x.older"),
    ("x.again x.reused", "x.again, x.reused"),
  )
  _ = found_in(site, existing) catch Ambiguous(problem) {
    expect problem.text() == "x.new could be any of these, which are all in the inventory: {names}"
    return
  }

  panic("it wasn't refused")
}

test "renames are sorted by the whole new name, where a dash comes before the dot" {
  declared = `x.b was x.1 {} x.a was x.2 {} x-.c was x-.3 {} x.B was x.4 {}`
  expect found_in(declared, "x.1 x.2 x-.3 x.4")
    == ["x-.3 to x-.c", "x.4 to x.B", "x.2 to x.a", "x.1 to x.b"]
}
