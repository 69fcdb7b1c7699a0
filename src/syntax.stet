// The syntax that the declarations, the inventory and scripts share: names, values and blocks.
import scan { Scanner }
import ./values { Address, Id, Item, Piece, Properties, Value }

const name_bytes = ascii_set_where(c => c is 'a'..='z' | 'A'..='Z' | '0'..='9' | '_' | '-')
const path_bytes = ascii_set_where(c => c is 'a'..='z' | 'A'..='Z' | '0'..='9' | '_' | '-' | '.')
const special_in_text = ascii_set("\"\\$\n")

// Refuses a text that wouldn't read as it looks. After a lone CR, for instance, an editor shows a
// new line, though a comment goes on.
pub fn start(text: Str) -> Scanner {
  input = scan.new(text.trim_prefix("\u{feff}"), scan.Comments { line: "#" })
  var at = 0
  for char in input.text.chars {
    if char.is_unsafe_to_print()
        and char is not '\t' | '\n'
        and not input.text[at..].starts_with("\r\n") {
      message = "the character {hex_escape(char)} is only allowed as an escape in a text"
      fail input.error_at(at, message)
    }

    at += char.utf8_size()
  }

  input
}

// Skips spaces and comments, and returns the offset of what follows, for use in an error.
pub fn next_offset(edit input: Scanner) -> Size {
  _ = input.skip_to_token()
  input.offset()
}

// Consumes a word, unless it's the start of a longer name or an address.
pub fn eat_keyword(edit input: Scanner, word: Str) -> Bool { input.eat_keyword(word, path_bytes) }

pub fn read_name(edit input: Scanner, expected: Str) -> Text {
  name = input.eat_while(name_bytes)
  if name.is_empty() { fail input.error("expected {expected}") }
  name
}

// Returns each run of the characters that a name or an id is made of.
pub fn names_in(text: Str) -> List<Text> {
  var input = scan.new(text), names = List<Text>()
  loop {
    _ = input.eat_until_one_of(name_bytes)
    if input.is_at_end() { return names }
    names.push(input.eat_while(name_bytes))
  }
}

// Reads a dot and the name after it.
pub fn read_member(edit input: Scanner, expected: Str) -> Text {
  if not input.eat(".") { fail input.error("expected {expected}") }
  read_name(edit input, expected)
}

// A kind begins with a letter, so that a reference can't be taken for a number.
pub fn read_address(
  edit input: Scanner,
  expected: Str = "a resource, as in server.web",
) -> Address {
  start = next_offset(edit input)
  kind = input.eat_while(name_bytes)
  name = if input.eat(".") { input.eat_while(name_bytes) } else { "" }
  if name.is_empty() or kind.get(0) is not some('a'..='z' | 'A'..='Z') {
    fail input.error_at(start, "expected {expected}")
  }

  Address { kind, name }
}

pub fn read_id(edit input: Scanner, expected: Str = "an id, as in @server-1") -> Id {
  if not input.eat_token("@") { fail input.error("expected {expected}") }
  Id { word: read_name(edit input, "an id after the @") }
}

pub fn read_number(edit input: Scanner) -> Int {
  start = next_offset(edit input)
  word = input.eat_while(path_bytes)
  digits = word.trim_prefix("-")
  if digits.size > 1 and digits[0] == '0' and digits.bytes.all(byte => byte.is_digit()) {
    fail input.error_at(start, "a number can't have a leading zero: quote it, or drop the zero")
  }

  word.to_int()
    else fail input.error_at(start, "expected a 64-bit whole number (text goes in quotes)")
}

// Reads what follows a backslash.
fn read_escape(edit input: Scanner) -> Char {
  start = input.offset()
  if input.eat("n") { return '\n' }
  if input.eat("t") { return '\t' }
  if input.eat("\"") { return '"' }
  if input.eat("\\") { return '\\' }
  if input.eat("$") { return '$' }
  if input.eat("u\{")
      and input.eat_while(name_bytes).parse_digits(16) is some(number)
      and u32.of(number) is some(code)
      and Char.of(code) is some(char)
      and input.eat("}") {
    return char
  }

  fail input.error_at(start, `expected n, t, ", \, $ or u{hex} after the backslash`)
}

// Reads what follows an opening quote.
fn read_pieces<L: Owned + Equal>(
  edit input: Scanner,
  read_link: fn(edit Scanner) -> L fails scan.ParseError,
) -> List<Piece<L>> {
  var pieces = List<Piece<L>>()
  loop {
    values.add_piece(edit pieces, :literal(input.eat_until_one_of(special_in_text)))
    if input.eat("\"") { return pieces }

    if input.eat("$\{") {
      pieces.push(:link(read_link(edit input)))
      input.expect_token("}")
    } else if input.eat("$") {
      values.add_piece(edit pieces, :literal("$"))
    } else if input.eat("\\") {
      values.add_piece(edit pieces, :literal("{read_escape(edit input)}"))
    } else {
      fail input.error("this text has no closing quote")
    }
  }
}

fn read_item<L: Owned + Equal>(
  edit input: Scanner,
  read_link: fn(edit Scanner) -> L fails scan.ParseError,
) -> Item<L> {
  if input.eat_token("\"") { return :string(read_pieces(edit input, read_link)) }
  if eat_keyword(edit input, "true") { return :flag(true) }
  if eat_keyword(edit input, "false") { return :flag(false) }
  match input.peek_byte() {
    some('0'..='9' | '-') => :number(read_number(edit input))
    some('[') => fail input.error("a list can't hold another list")
    else => :string([:link(read_link(edit input))])
  }
}

// `read_link` reads whatever isn't a number, a flag, a text or a list, and what's inside ${…}.
pub fn read_value<L: Owned + Equal>(
  edit input: Scanner,
  read_link: fn(edit Scanner) -> L fails scan.ParseError,
) -> Value<L> {
  if not input.eat_token("[") { return :one(read_item(edit input, read_link)) }

  var items = List<Item<L>>()
  while not input.eat_token("]") {
    items.push(read_item(edit input, read_link))
    if not input.eat_token(",") and input.peek_byte() != ']' {
      fail input.error("expected a comma or the ] that ends the list")
    }
  }

  :list(items)
}

// Reads entries between braces. `read_rest` is given each one's name, and reads what follows it.
pub fn read_entries<V: Owned>(
  edit input: Scanner,
  read_rest: fn(edit Scanner, Str) -> V fails scan.ParseError,
) -> Map<Text, V> {
  input.expect_token("\{")
  var entries = Map<Text, V>()
  while not input.eat_token("}") {
    start = input.offset()
    name = read_name(edit input, "a property's name or the } that ends the block")
    if name == "id" {
      fail input.error_at(start, "id can't be set: it's given at creation")
    }

    if entries.has(name) { fail input.error_at(start, "{name} is set twice") }
    entries[name] = read_rest(edit input, name)
  }

  entries
}

// Reads `name = …` entries between braces.
pub fn read_block<V: Owned>(
  edit input: Scanner,
  read_entry: fn(edit Scanner) -> V fails scan.ParseError,
) -> Map<Text, V> {
  read_entries(edit input, (edit rest, _) => {
    rest.expect_token("=")
    read_entry(edit rest)
  })
}

pub fn read_properties<L: Owned + Equal>(
  edit input: Scanner,
  read_link: fn(edit Scanner) -> L fails scan.ParseError,
) -> Properties<L> {
  read_block(edit input, (edit rest) => read_value(edit rest, read_link))
}

fn hex_escape(char: Char) -> Text { "\\u\{{Int(char).hex(1)}}" }

// These show as nothing or as an ordinary space, so two values could differ by one and look the
// same. Changing this list changes the fingerprints of some inventories.
fn is_invisible(char: Char) -> Bool {
  Int(char) is 0xa0 | 0xad | 0x2000..=0x200d | 0x202f | 0x205f..=0x2064 | 0xfeff
}

// Escapes whatever could end the text, pass for a link, go unseen or mislead a reviewer's terminal.
fn escaped(text: Str) -> Text {
  var out = ""
  for char in text.chars {
    match char {
      '\n' => out.add(`\n`)
      '\t' => out.add(`\t`)
      '"' | '\\' => out.add("\\{char}")
      _ if char.is_unsafe_to_print() or is_invisible(char) => out.add(hex_escape(char))
      else => out.push_char(char)
    }
  }

  out.replace("$\{", "\\$\{")
}

fn item_text<L: Shown>(item: Item<L>) -> Text {
  match item {
    :number(number) => "{number}"
    :flag(flag) => "{flag}"
    :string([:link(link)]) => "{link}"
    :string(pieces) => {
      texts = pieces.map(piece => match piece {
        :literal(text) => escaped(text)
        :link(link) => "$\{{link}}"
      })

      "\"{texts.join("")}\""
    }
  }
}

pub fn value_text<L: Shown>(value: Value<L>) -> Text {
  match value {
    :one(item) => item_text(item)
    :list(items) => "[{items.map(item => item_text(item)).join(", ")}]"
  }
}

// Returns a heading and these lines between braces.
pub fn block_text(heading: Str, lines: [Text]) -> Text {
  if lines.is_empty() { return "{heading} \{}\n" }
  "{heading} \{\n  {lines.join("\n  ")}\n}\n"
}
