import ./declarations { parse }
import ./helpers { mistake }

fn former_names_in(text: Str) -> List<Text> {
  parse(text).former_names
    .map((present, names) => "{present}: {names.map(name => "{name}").join(" ")}")
}

test "former names are listed with commas, and don't change what's declared" {
  text = "x.a was x.b,x.c , # or\n x.d \{ p = x.b.p } x.b \{ p = 1 } was.was was was.a\{}"
  expect former_names_in(text) == ["x.a: x.b x.c x.d", "was.was: was.a"]
  plain = parse(`x.a { p = x.b.p } x.b { p = 1 } was.was {}`)
  expect parse(text).layout == plain.layout and parse(text).origins == plain.origins
}

test "a mistake in a former name is reported where that name is" {
  expect mistake(parse, `x.a was x.b, y.c {}`) == "1:14: y.c isn't of the same kind as x.a"
  expect mistake(parse, `x.a was x.b, x.a {}`) == "1:14: x.a can't be its own former name"
  expect mistake(parse, `x.a was x.b, x.b {}`) == "1:14: x.b is listed twice as a former name"
  expect mistake(parse, "x.a was x.b \{}\nx.c was x.b \{}")
    == "2:9: x.b is listed twice as a former name"
  expect mistake(parse, `x.a was {}`) == "1:9: expected a former name, as in server.web"
  expect mistake(parse, `x.a was x.b, {}`) == "1:14: expected a former name, as in server.web"
  expect mistake(parse, `x.a was x.b { p = x.b.id }`) == "1:19: x.b isn't declared"
}

test "a former name can't be declared again with a `was`, before it's listed or after" {
  message = "x.b is a former name, so it can't have a `was` of its own"
  expect mistake(parse, "x.a was x.b \{}\nx.b was {each("x.a", "x.c")} \{}") == "1:9: {message}"
  expect mistake(parse, "x.b was x.c \{}\nx.a was x.b \{}") == "2:9: {message}"
}
