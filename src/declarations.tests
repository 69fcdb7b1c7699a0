import scan
import ./helpers { mistake }

test "a resource comes after one that it copies from" {
  expect parse(`x.a { p = x.c.p } x.b {} x.c { p = 1 }`).layout.keys().map(address => address.name)
    == ["b", "c", "a"]
}

test "a mistake is reported where it is" {
  expect mistake(parse, "x.a \{}\nx.a \{}") == "2:1: x.a is declared twice"
  expect mistake(parse, `x.a { p = x.b.id }`) == "1:11: x.b isn't declared"
  expect mistake(parse, `x.a { p = "${x.a.q}" }`) == "1:14: x.a has no property q"
  expect mistake(parse, `x.a { p = x.a }`) == "1:14: expected a property after x.a, as in x.a.id"
  expect mistake(parse, `x.a { p = small }`)
    == `1:11: expected a value, as in "text", 8, true or network.main.id`
  expect mistake(parse, `x.a { p = [] q = "-${x.a.p}" }`)
    == "1:22: x.a.p is a list, which can't go inside a text"
  expect mistake(parse, `x.a { p = x.a.p }`) == "1:11: a property depends on itself: x.a.p -> x.a.p"
  expect mistake(parse, `x.a { p = [x.b.id, x.b.q] } x.b { q = x.a.p }`)
    == "1:20: a property depends on itself: x.a.p -> x.b.q -> x.a.p"
  expect mistake(parse, `x.a { copies_from = [] }`)
    == "1:1: copies_from can't be set: it's worked out from the references"
  expect mistake(parse, `server web {}`) == "1:1: expected a resource, as in server.web"
}

test "a starting value is any value that = takes" {
  value = each("-1", "true", `"?="`, "x.b.id", "x.b.p", `"${x.a.q}-${x.b.id}"`, "[x.b.p, 2]")
  text = "x.a \{ p{each("?=", " ?= ", " # or\n?=\n")}{value}  q = 1 } x.b \{ p = [1] }"
  expect parse(text).origins.map((address, its) => "{address}: {its.starting.keys().join(" ")}")
    == ["x.a: p"]
  plain = parse("x.a \{ p = {value}  q = 1 } x.b \{ p = [1] }")
  expect parse(text).layout == plain.layout
  expect parse(text).origins.values().flat_map(its => its.copies)
    == plain.origins.values().flat_map(its => its.copies)
}

test "a starting value is checked as any other is" {
  expect mistake(parse, `x.a { p ?= x.b.id }`) == "1:12: x.b isn't declared"
  expect mistake(parse, `x.a { p = [] q ?= "-${x.a.p}" }`)
    == "1:23: x.a.p is a list, which can't go inside a text"
  expect mistake(parse, `x.a { p ?= 1  p = 1 }`) == "1:15: p is set twice"
  expect mistake(parse, `x.a { id ?= 1 }`) == "1:7: id can't be set: it's given at creation"
  expect mistake(parse, `x.a { copies_from ?= [] }`)
    == "1:1: copies_from can't be set: it's worked out from the references"
  expect parse(`x.a { p ? = 1 }`) fails scan.ParseError { line: 1, column: 9, .. }
}
