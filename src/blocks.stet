// Reads the declarations as they're written, without following their references.
//
//     subnet.web was subnet.www {
//       network = network.main.id
//       name = "${network.main.name}-web"
//       size ?= "small"
//     }
import scan { Scanner }
import ./former_names { FormerNames }
import ./syntax
import ./values { Address, Properties, copies_from }

// One property of one resource, such as network.main.name.
pub data Slot { address: Address, property: Text }

pub Slot is Shown {
  fn text(self) -> Text { "{@address}.{@property}" }
}

pub data Reference { target: Slot, offset: Size }

// A reference either gives a resource's id, or copies one of its properties.
pub fn Reference.is_copy(self) -> Bool { @target.property != "id" }

// One declaration. `starting` names the properties that it sets with `?=`.
pub data Block { properties: Properties<Reference>, starting: Set<Text> }

pub type Blocks = Map<Address, Block>

pub fn read_all(edit input: Scanner) -> (Blocks, FormerNames) {
  var blocks = Blocks(), listing = former_names.Listing()
  while input.skip_to_token() is not none {
    start = input.offset()
    address = syntax.read_address(edit input)
    if blocks.has(address) { fail input.error_at(start, "{address} is declared twice") }
    if syntax.eat_keyword(edit input, "was") { listing.read_list(edit input, address) }

    block = read_body(edit input)
    if block.properties.has(copies_from) {
      fail input.error_at(start, "{copies_from} can't be set: it's worked out from the references")
    }

    blocks[address] = block
  }

  (blocks, listing.finish(input))
}

fn read_body(edit input: Scanner) -> Block {
  var starting = Set<Text>()
  properties = syntax.read_entries(edit input, (edit entry, name) => {
    if entry.eat_token("?=") { starting.add(name) } else { entry.expect_token("=") }
    syntax.read_value(edit entry, (edit rest) => read_reference(edit rest))
  })

  Block { properties, starting }
}

fn read_reference(edit input: Scanner) -> Reference {
  offset = syntax.next_offset(edit input)
  address = syntax.read_address(edit input, "a value, as in \"text\", 8, true or network.main.id")
  property = syntax.read_member(edit input, "a property after {address}, as in {address}.id")
  Reference { target: Slot { address, property }, offset }
}
