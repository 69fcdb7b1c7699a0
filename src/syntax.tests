import ./helpers { mistake }

fn parse(text: Str) -> Properties<Id> {
  var input = start(text)
  properties = read_properties(edit input, (edit rest) => read_id(edit rest))
  input.expect_end()
  properties
}

fn reprinted(value: Str) -> Text { value_text(parse("\{ a = {value} }")["a"]) }

test "each kind of value is printed as it was written" {
  value = each(
    "-12",
    "true",
    "false",
    `""`,
    `"é $5 # \"\\\n\t"`,
    "@net-1",
    `"a${@net-1}$${@b}"`,
    `"\${a}"`,
    `"\u{1b}[2J"`,
    "[]",
    `[1, "a", @net-1]`,
  )
  expect reprinted(value) == value
}

test "spellings of the same value are equal" {
  expect parse(`{ a = "${ @n }" b = "\u{41}\$" c = [1,] }`) == parse(`{c=[1] b="A$" a=@n}`)
  expect parse("\u{feff}\{ # note\r\n a = 1\r\n}") == parse(`{ a = 1 }`)
  expect parse(`{ a = "@n" }`) != parse(`{ a = @n }`)
}

test "any text reads back, with a link on either side" (texts: List<Text?>) {
  var pieces = List<Piece<Id>>()
  for text in texts {
    values.add_piece(
      edit pieces,
      if text is some(t) { :literal(t) } else { :link(Id { word: "n" }) },
    )
  }

  value: Value<Id> = :one(:string(pieces))
  expect parse("\{ a = {value_text(value)} }")["a"] == value
  expect value.links().size == texts.count(text => text is none)
}

test "a mistake is reported where it is" {
  expect mistake(parse, "\{\n a = 1\n a = 2 }") == "3:2: a is set twice"
  expect mistake(parse, `{ id = 1 }`) == "1:3: id can't be set: it's given at creation"
  expect mistake(parse, "\{ a = \"b\n\" }") == "1:9: this text has no closing quote"
  expect mistake(parse, `{ a = [[1]] }`) == "1:8: a list can't hold another list"
  expect mistake(parse, `{ a = [1 2] }`) == "1:10: expected a comma or the ] that ends the list"
  expect mistake(parse, `{ a = 1`) == "1:8: expected a property's name or the } that ends the block"
  expect mistake(parse, "\{ a = {each("1.5", "0.5", "0x1f", "10GB", "9223372036854775808")} }")
    == "1:7: expected a 64-bit whole number (text goes in quotes)"
  expect mistake(parse, "\{ a = {each("01", "-00", "09223372036854775808")} }")
    == "1:7: a number can't have a leading zero: quote it, or drop the zero"
  expect mistake(parse, each(`{ a = "\q" }`, `{ a = "\u{d800}" }`))
    == `1:9: expected n, t, ", \, $ or u{hex} after the backslash`
}

// Unicode's control characters, its other line breaks, and the marks that change a line's
// direction.
fn can_disguise_a_line(code: Int) -> Bool {
  code is 0..=8 | 0xb..=0x1f | 0x7f..=0x9f | 0x61c | 0x200e | 0x200f | 0x2028..=0x202e
    | 0x2066..=0x2069
}

test "no comment can make a file read differently from how it looks" {
  for code in 0..0x3000 {
    char = Char.of(u32(code)) else panic("these are all characters")
    if char == '\n' { continue }

    text = "\{ # note{char}a = 1\n b = 2 }"
    if can_disguise_a_line(code) {
      expect parse(text) fails scan.ParseError { line: 1, column: 9, .. }
    } else {
      expect parse(text).keys() == ["b"]
    }
  }
}

// The characters that show as nothing, or as an ordinary space.
fn can_pass_unseen(code: Int) -> Bool {
  [0xa0, 0xad, 0x202f, 0xfeff].has(code) or 0x2000 <= code <= 0x200d or 0x205f <= code <= 0x2064
}

test "past ASCII, just the characters that could mislead are written as escapes" {
  for code in 0x80..0x20000 {
    char = Char.of(u32(code)) else continue
    plain = "\"{char}\""
    escape = "\"\\u\{{code.to_radix(16, 1)}}\""
    written = if can_pass_unseen(code) or can_disguise_a_line(code) { escape } else { plain }
    expect reprinted(escape) == written
    if not can_disguise_a_line(code) { expect reprinted(plain) == written }
  }
}
