// The list of properties that can't be changed in place, written as in server.image.
import scan
import ./syntax
import ./values { Properties, copies_from }

pub type Fixed { pub readonly by_kind: Map<Text, Set<Text>> }
  // The record of copies can't force a replacement.
  claim every _, names in @by_kind { not names.has(copies_from) }

pub fn parse(text: Str) -> Fixed {
  var input = syntax.start(text), by_kind = Map<Text, Set<Text>>()
  while input.skip_to_token() is not none {
    start = input.offset()
    entry = syntax.read_address(edit input, "a kind and a property, as in server.image")
    if entry.name == copies_from { fail input.error_at(start, "{copies_from} can't be fixed") }
    by_kind.get_or_insert(entry.kind, Set()).add(entry.name)
  }

  Fixed { by_kind }
}

pub fn Fixed.has(self, kind: Str, property: Str) -> Bool {
  claim result == (@by_kind.has(kind) and @by_kind[kind].has(property))

  @by_kind.get(kind) is some(properties) and properties.has(property)
}

// Returns a fixed property that differs between two versions of a resource. Adding or removing one
// is a change too.
pub fn Fixed.first_change<L: Equal>(
  self,
  kind: Str,
  before: Properties<L>,
  after: Properties<L>,
) -> Text? {
  claim if result is some(name) { @has(kind, name) and before.get(name) != after.get(name) }
  claim if result is none {
    every name: Text {
      if @has(kind, name) { before.get(name) == after.get(name) }
    }
  }

  for name in try @by_kind.get(kind) {
    if before.get(name) != after.get(name) { return name }
  }

  none
}

test "a property is fixed only for the kind that it's listed with" {
  fixed = parse("# from the provider's manual\nserver.image\nserver.zone\nnetwork.cidr\n")
  expect fixed.has("server", "image") and fixed.has("server", "zone")
  expect not fixed.has("network", "zone") and not fixed.has("disk", "zone")
}

test "an entry that could never match is refused" {
  expect parse(
    each("image", "server image", "server.web.image", "server.*")
  ) fails scan.ParseError { line: 1, .. }
}

test "the record of copies can't force a replacement" {
  expect parse("server.copies_from") fails scan.ParseError { line: 1, column: 1, .. }
}
