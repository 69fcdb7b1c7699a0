import scan
import ./helpers { mistake }

// Returns what x.a.value comes to, with each id shown as its resource's address.
fn resolved_value(value: Str) -> Text {
  layout = parse(
    "x.a \{ value = {value} }"
      + `x.b { port = 80  open = true  name = x.c.name  peer = x.c.id  tags = ["t", x.c.id] }`
      + `x.c { name = "c"  empty = ""  url = "http://${x.c.id}/" }`
  ).layout

  syntax.value_text(layout[Address { kind: "x", name: "a" }]["value"])
}

test "a reference takes the value that it leads to, wherever that's declared" {
  expect resolved_value("x.b.port") == "80"
  expect resolved_value(`"${x.b.port}"`) == "80"
  expect resolved_value("x.b.name") == `"c"`
  expect resolved_value(`"${x.b.name}:${x.b.port}:${x.b.open}"`) == `"c:80:true"`
  expect resolved_value("[1, x.b.tags, x.b.port]") == `[1, "t", x.c, 80]`
}

test "an id stays a link, however it's reached" {
  expect resolved_value("x.a.id") == "x.a"
  expect resolved_value("x.b.peer") == "x.c"
  expect resolved_value(`"${x.c.empty}${x.b.peer}"`) == "x.c"
  expect resolved_value(`"<${x.c.url}>"`) == `"<http://${x.c}/>"`
}

test "a resource comes after one that it copies from" {
  expect parse(`x.a { p = x.c.p } x.b {} x.c { p = 1 }`).layout.keys().map(address => address.name)
    == ["b", "c", "a"]
}

test "a mistake is reported where it is" {
  expect mistake(parse, "x.a \{}\nx.a \{}") == "2:1: x.a is declared twice"
  expect mistake(parse, `x.a { p = x.b.id }`) == "1:11: x.b isn't declared"
  expect mistake(parse, `x.a { p = "${x.a.q}" }`) == "1:14: x.a has no property q"
  expect mistake(parse, `x.a { p = x.a }`) == "1:14: expected a property after x.a, as in x.a.id"
  expect mistake(parse, `x.a { p = small }`)
    == `1:11: expected a value, as in "text", 8, true or network.main.id`
  expect mistake(parse, `x.a { p = [] q = "-${x.a.p}" }`)
    == "1:22: x.a.p is a list, which can't go inside a text"
  expect mistake(parse, `x.a { p = x.a.p }`) == "1:11: a property depends on itself: x.a.p -> x.a.p"
  expect mistake(parse, `x.a { p = [x.b.id, x.b.q] } x.b { q = x.a.p }`)
    == "1:20: a property depends on itself: x.a.p -> x.b.q -> x.a.p"
  expect mistake(parse, `x.a { copies_from = [] }`)
    == "1:1: copies_from can't be set: it's worked out from the references"
  expect mistake(parse, `server web {}`) == "1:1: expected a resource, as in server.web"
}

fn former_names_in(text: Str) -> List<Text> {
  parse(text).former_names
    .map((present, names) => "{present}: {names.map(name => "{name}").join(" ")}")
}

test "former names are listed with commas, and don't change what's declared" {
  text = "x.a was x.b,x.c , # or\n x.d \{ p = x.b.p } x.b \{ p = 1 } was.was was was.a\{}"
  expect former_names_in(text) == ["x.a: x.b x.c x.d", "was.was: was.a"]
  plain = parse(`x.a { p = x.b.p } x.b { p = 1 } was.was {}`)
  expect parse(text).layout == plain.layout and parse(text).origins == plain.origins
}

test "a mistake in a former name is reported where that name is" {
  expect mistake(parse, `x.a was x.b, y.c {}`) == "1:14: y.c isn't of the same kind as x.a"
  expect mistake(parse, `x.a was x.b, x.a {}`) == "1:14: x.a can't be its own former name"
  expect mistake(parse, `x.a was x.b, x.b {}`) == "1:14: x.b is listed twice as a former name"
  expect mistake(parse, "x.a was x.b \{}\nx.c was x.b \{}")
    == "2:9: x.b is listed twice as a former name"
  expect mistake(parse, `x.a was {}`) == "1:9: expected a former name, as in server.web"
  expect mistake(parse, `x.a was x.b, {}`) == "1:14: expected a former name, as in server.web"
  expect mistake(parse, `x.a was x.b { p = x.b.id }`) == "1:19: x.b isn't declared"
}

test "a former name can't be declared again with a `was`, before it's listed or after" {
  message = "x.b is a former name, so it can't have a `was` of its own"
  expect mistake(parse, "x.a was x.b \{}\nx.b was {each("x.a", "x.c")} \{}") == "1:9: {message}"
  expect mistake(parse, "x.b was x.c \{}\nx.a was x.b \{}") == "2:9: {message}"
}

test "a starting value is any value that = takes" {
  value = each("-1", "true", `"?="`, "x.b.id", "x.b.p", `"${x.a.q}-${x.b.id}"`, "[x.b.p, 2]")
  text = "x.a \{ p{each("?=", " ?= ", " # or\n?=\n")}{value}  q = 1 } x.b \{ p = [1] }"
  expect parse(text).origins.map((address, its) => "{address}: {its.starting.keys().join(" ")}")
    == ["x.a: p"]
  plain = parse("x.a \{ p = {value}  q = 1 } x.b \{ p = [1] }")
  expect parse(text).layout == plain.layout
  expect parse(text).origins.values().flat_map(its => its.copies)
    == plain.origins.values().flat_map(its => its.copies)
}

test "a property with a starting value can't be copied, however it's reached" {
  (copier, column) = each(
    ("q = x.a.p", 5),
    ("} x.b \{ q = x.a.p", 13),
    ("} x.b \{ q ?= x.a.p", 14),
    ("q = [1, x.a.p]", 9),
    (`q = "-${x.a.p}"`, 9),
  )
  expect mistake(parse, "x.a \{ p ?= 1\n{copier} }")
    == "2:{column}: x.a.p can't be copied: it has only a starting value"
}

test "only the copy of that very property is a mistake, wherever it's declared" {
  sources = ` x.a { p ?= 1  q = 2 } x.b { p = 3 }`
  expect mistake(parse, `x.c { p = [x.a.id, x.a.q, x.b.p] }` + sources) == "no mistake"
  expect mistake(parse, `x.c { p = x.a.p }` + sources)
    == "1:11: x.a.p can't be copied: it has only a starting value"
}

test "a starting value is checked as any other is" {
  expect mistake(parse, `x.a { p ?= x.b.id }`) == "1:12: x.b isn't declared"
  expect mistake(parse, `x.a { p = [] q ?= "-${x.a.p}" }`)
    == "1:23: x.a.p is a list, which can't go inside a text"
  expect mistake(parse, `x.a { p ?= 1  p = 1 }`) == "1:15: p is set twice"
  expect mistake(parse, `x.a { id ?= 1 }`) == "1:7: id can't be set: it's given at creation"
  expect mistake(parse, `x.a { copies_from ?= [] }`)
    == "1:1: copies_from can't be set: it's worked out from the references"
  expect parse(`x.a { p ? = 1 }`) fails scan.ParseError { line: 1, column: 9, .. }
}
