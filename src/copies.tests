import ./goal
import ./syntax
import ./declarations

// Returns a line for each resource, as it would be created in an empty inventory.
fn created_properties(text: Str) -> List<Text> {
  goal.layout(declarations.parse(text), Map()).map((_, properties) => {
    properties.map((name, value) => "{name}={syntax.value_text(value)}").join(" ")
  })
}

test "resources may copy from each other if no property depends on itself" {
  expect created_properties(`x.a { p = 1  q = x.b.p } x.b { p = 2  q = x.a.p }`)
    == ["p=1 q=2 copies_from=[x.b]", "p=2 q=1 copies_from=[x.a]"]
}

test "each source of a copy is recorded once, unless its id is held or it's the resource itself" {
  sources = `x.d { p = 4 } x.c { p = 3 } x.b { p = 2 }`
  holder = `x.a { p = [x.d.p, x.c.p, x.b.p, x.d.p]  q = x.c.id  r = x.a.q }`
  expect created_properties(sources + holder)[3]
    == "p=[4, 3, 2, 4] q=x.c r=x.c copies_from=[x.b, x.d]"
}
