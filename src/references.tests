import ./declarations { parse }
import ./helpers { mistake }
import ./syntax

// Returns what x.a.value comes to, with each id shown as its resource's address.
fn resolved_value(value: Str) -> Text {
  layout = parse(
    "x.a \{ value = {value} }"
      + `x.b { port = 80  open = true  name = x.c.name  peer = x.c.id  tags = ["t", x.c.id] }`
      + `x.c { name = "c"  empty = ""  url = "http://${x.c.id}/" }`
  ).layout

  syntax.value_text(layout[Address { kind: "x", name: "a" }]["value"])
}

test "a reference takes the value that it leads to, wherever that's declared" {
  expect resolved_value("x.b.port") == "80"
  expect resolved_value(`"${x.b.port}"`) == "80"
  expect resolved_value("x.b.name") == `"c"`
  expect resolved_value(`"${x.b.name}:${x.b.port}:${x.b.open}"`) == `"c:80:true"`
  expect resolved_value("[1, x.b.tags, x.b.port]") == `[1, "t", x.c, 80]`
}

test "an id stays a link, however it's reached" {
  expect resolved_value("x.a.id") == "x.a"
  expect resolved_value("x.b.peer") == "x.c"
  expect resolved_value(`"${x.c.empty}${x.b.peer}"`) == "x.c"
  expect resolved_value(`"<${x.c.url}>"`) == `"<http://${x.c}/>"`
}

test "a property with a starting value can't be copied, however it's reached" {
  (copier, column) = each(
    ("q = x.a.p", 5),
    ("} x.b \{ q = x.a.p", 13),
    ("} x.b \{ q ?= x.a.p", 14),
    ("q = [1, x.a.p]", 9),
    (`q = "-${x.a.p}"`, 9),
  )
  expect mistake(parse, "x.a \{ p ?= 1\n{copier} }")
    == "2:{column}: x.a.p can't be copied: it has only a starting value"
}

test "only the copy of that very property is a mistake, wherever it's declared" {
  sources = ` x.a { p ?= 1  q = 2 } x.b { p = 3 }`
  expect mistake(parse, `x.c { p = [x.a.id, x.a.q, x.b.p] }` + sources) == "no mistake"
  expect mistake(parse, `x.c { p = x.a.p }` + sources)
    == "1:11: x.a.p can't be copied: it has only a starting value"
}
