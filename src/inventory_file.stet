// The inventory as a file. An empty file is an empty inventory.
//
//     last_id 2
//
//     subnet.web @subnet-2 {
//       network = @network-1
//     }
import codec
import sha256
import ./inventory { Inventory, Resource, has_unique_addresses }
import ./syntax
import ./values { Address, Id }

pub fn parse(text: Str) -> Inventory {
  claim if succeeds { has_unique_addresses(result.resources) }

  var input = syntax.start(text), resources = Map<Id, Resource>(), addresses = Set<Address>()
  var first_mentions = Map<Id, Size>(), last_number = 0

  // An id's number is never negative, since its sign would pass for the end of the kind.
  if syntax.eat_keyword(edit input, "last_id") {
    last_number = max(syntax.read_number(edit input), 0)
  }

  while input.skip_to_token() is not none {
    invariant has_unique_addresses(resources)
    invariant every _, resource in resources { addresses.has(resource.address) }

    start = input.offset()
    address = syntax.read_address(edit input)
    id = syntax.read_id(edit input)
    if not addresses.add(address) { fail input.error_at(start, "{address} is listed twice") }
    if resources.has(id) { fail input.error_at(start, "two resources have the id {id}") }

    properties = syntax.read_properties(edit input, (edit rest) => {
      offset = syntax.next_offset(edit rest)
      target = syntax.read_id(edit rest, "a value, as in \"text\", 8, true or @network-1")
      if not first_mentions.has(target) { first_mentions[target] = offset }
      target
    })

    // A file that was written by hand may have ids like ours, of any kind, and no last_id.
    if id.word.cut_last('-').1?.to_int() is some(number) { last_number = max(last_number, number) }

    resources[id] = Resource { address, properties }
  }

  Inventory(resources, last_number) catch refusal {
    :missing(id) = refusal else panic("only a missing id makes a new inventory invalid")
    fail input.error_at(first_mentions[id], "no resource has the id {id}")
  }
}

// Resources and properties are sorted, so that equal inventories have the same text.
pub fn text(inventory: Inventory) -> Text {
  var out = "last_id {inventory.last_number}\n"
  for id in inventory.ids_by_address() {
    resource = inventory.resources[id]
    lines = resource.properties.keys()
      .sorted()
      .map(name => { "{name} = {syntax.value_text(resource.properties[name])}" })

    out.add("\n")
    out.add(syntax.block_text("{resource.address} {id}", lines))
  }

  out
}

// Returns the text to save. The format's round trip isn't proved, so this reads the text back,
// rather than let a slip replace the only record of what exists.
pub fn checked_text(inventory: Inventory) -> Text {
  claim parse(result) returns saved
    and saved.resources == inventory.resources
    and saved.last_number == inventory.last_number

  contents = text(inventory)
  if not reads_as(contents, inventory) {
    panic("the inventory wouldn't read back, so it wasn't saved")
  }

  contents
}

fn reads_as(contents: Str, inventory: Inventory) -> Bool {
  saved = parse(contents) catch _ { return false }
  saved.resources == inventory.resources and saved.last_number == inventory.last_number
}

// Identifies what an inventory holds, whatever the comments, spacing and order in its file.
pub fn fingerprint(inventory: Inventory) -> Text { codec.hex(sha256.sha256(text(inventory))[..16]) }
