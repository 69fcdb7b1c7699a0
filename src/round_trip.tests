// A script or an inventory that doesn't read back stops the program, so these tests look for one.
// They use any text and any number, and names that could be taken for something else.
import ./declarations { Declarations }
import ./fixed
import ./helpers { converge }
import ./inventory_file
import ./runner
import ./script
import ./syntax
import ./values { Address, Id, Item, Layout, Piece, Properties, Value }

const kinds: List<Text> = ["end", "create", "unset", "true", "last_id", "id", "a", "a-", "A"]
const names: List<Text> = ["end", "delete", "unset", "false", "last_id", "0", "-", "a-1", "a--1"]

// A position in either list. It also stands for the resource that has that kind and that name.
type Word = Int where 0 <= it < 9
type Site = Map<Word, Map<Word, Value<Word>>> where it.size <= 4

fn address_of(word: Word) -> Address { Address { kind: kinds[word], name: names[word] } }

// Joins a text's pieces as a reader would, and leaves out links to what isn't in the site.
fn tidied(item: Item<Word>, site: Site) -> Item<Word> {
  :string(pieces) = item else return item
  var kept = List<Piece<Word>>()
  for piece in pieces {
    if piece is :link(target) and not site.has(target) { continue }
    values.add_piece(edit kept, piece)
  }

  :string(kept)
}

fn properties_of(word: Word, site: Site) -> Properties<Word> {
  var properties = Properties<Word>()
  for name, value in site[word] {
    properties[names[name]] = match value {
      :one(item) => :one(tidied(item, site))
      :list(items) => :list(items.map(item => tidied(item, site)))
    }
  }

  properties
}

fn layout_of(site: Site) -> Layout {
  Map.of(site.keys(), word => {
    (address_of(word), values.map_links(properties_of(word, site), target => address_of(target)))
  })
}

fn properties_text<L: Shown>(heading: Str, properties: Properties<L>) -> Text {
  syntax.block_text(heading, properties.map((name, value) => "{name} = {syntax.value_text(value)}"))
}

fn as_declarations(site: Site) -> Text {
  site.keys()
    .map(word => {
      properties = values.map_links(properties_of(word, site), target => "{address_of(target)}.id")
      properties_text("{address_of(word)}", properties)
    })
    .join("")
}

fn as_inventory(site: Site, last_number: i8) -> Text {
  "last_id {last_number}\n"
    + site.keys()
      .map(word => {
        properties =
          values.map_links(properties_of(word, site), target => Id { word: names[target] })
        properties_text("{address_of(word)} @{names[word]}", properties)
      })
      .join("")
}

test "any site reads back, as declarations and as an inventory" (site: Site, last_number: i8) {
  expect declarations.parse(as_declarations(site)).layout == layout_of(site)

  inventory = inventory_file.parse(as_inventory(site, last_number))
  expect inventory.layout() == layout_of(site)

  saved = inventory_file.parse(inventory_file.text(inventory))
  expect saved.resources == inventory.resources and saved.last_number == inventory.last_number
}

test "any site can be changed to any other, and then needs no steps" (
  from: Site,
  to: Site,
  last_number: i8,
) {
  done = converge(Declarations { layout: layout_of(to) }, as_inventory(from, last_number))
  expect inventory_file.parse(done.saved).layout() == layout_of(to)
}

// Reads a file of any of the three kinds, and writes out what it holds.
fn rewritten(text: Str) -> Text {
  if text.starts_with("for") { return script.parse(text).text(_ => script.Remarks {}) }
  if text.starts_with("last_id") { return inventory_file.text(inventory_file.parse(text)) }
  declarations.parse(text).layout
    .map((address, properties) => properties_text("{address}", properties))
    .join("")
}

table Digit | spelling: Str {
  zero      | "0"
  seven     | "7"
}

type Digits = List<Digit> where 2 <= it.size <= 18

test "a number of several digits keeps them all, or is refused where it begins" (digits: Digits) {
  // Each ~ stands for the number.
  place = each(
    `x.a { p = ~ }`,
    `x.a { p ?= -~ }`,
    `x.a { p = [1, ~] }`,
    `last_id ~`,
    `last_id 1 x.a @a { p = -~ }`,
    `for inventory f create x.a { p = ~ } end`,
    `for inventory f update x.a @a { p = [-~] } end`,
  )
  number = digits.map(digit => digit.spelling).join("")
  text = rewritten(place.replace("~", number)) catch mistake {
    expect digits[0] == :zero and place.replace("-", "").find('~') == mistake.column - 1
    return
  }

  expect text.contains(number)
}

test "0, and the zeros in a text, a name, an id or a fingerprint, are no mistake" {
  expect rewritten(`x.007 { 01 = [0, -0, "0644"] }`) == "x.007 \{\n  01 = [0, 0, \"0644\"]\n}\n"
  text = each(
    "last_id 0\n\nx.007 @007 \{\n  01 = @007\n}\n",
    "for inventory 007\n\ndelete x.007 @x-007\n\nend\n",
  )
  expect rewritten(text) == text
}

fn property_lines(text: Str) -> List<Text> {
  text.lines().filter_map(line => line.strip_prefix("  "))
}

test "an invisible character is escaped wherever a value is written, and is read either way" {
  (char, escape) = each(("\u{a0}", `\u{a0}`), ("\u{200b}", `\u{200b}`), ("\u{feff}", `\u{feff}`))

  // Each ~ stands for the character.
  declared = `x.a { image = "2~" } x.b { url = ["~${x.a.id}\\~"] }`
  existing = `x.a @a { image = "1~"  note = "~" } x.b @b { url = ["~"]  ttl = "é~" }`
  wanted = declarations.parse(declared.replace("~", each(char, escape)))
  contents = existing.replace("~", each(char, escape))

  done = converge(wanted, contents, "x.image")
  expect property_lines(done.script)
    == [
      `image = "2~"  # was "1~"`,
      `# no note (was "~")`,
      `url = ["~${<x.a.id>}\\~"]  # was ["~"]`,
      `ttl = unset  # was "é~"`,
    ].map(line => line.replace("~", escape))

  expect property_lines(done.saved)
    == [`image = "2~"`, `url = ["~${@x-1}\\~"]`].map(line => line.replace("~", escape))

  unescaped = script.parse(done.script.replace(escape, char))
  expect runner.apply_to_file(unescaped, contents, fixed.parse("x.image")).contents == done.saved
}
