// The declarations, with each reference followed until only ids are left to be filled in.
import ./blocks { Blocks, Reference, Slot }
import ./former_names { FormerNames }
import ./ordering { Need }
import ./origins { Origins }
import ./references { Resolved, is_linked, keeps_every_id, keeps_ids }
import ./syntax
import ./values { Address, Layout, Properties, links_to }

// Apart from cycles, the layout has each resource after those that it names. It has just the
// properties that were written, and a `?=` property has its starting value there.
pub data Declarations {
  layout: Layout,
  former_names: FormerNames = Map(),
  origins: Map<Address, Origins> = Map(),  // For each declaration that has a `?=` or a copy.
}

// The layout has every resource that's linked to, is copied from or has origins.
pub spec fn Declarations.is_closed(self) -> Bool {
  values.is_closed(@layout) and every holder, its in @origins {
    @layout.has(holder) and every copying in its.copies { @layout.has(copying.source) }
  }
}

pub fn parse(text: Str) -> Declarations {
  claim if succeeds { result.is_closed() }

  var source = syntax.start(text)
  (written, former_names) = blocks.read_all(edit source)
  resolved = references.resolve_all(written, source)
  Declarations {
    layout: layout_of(written, resolved),
    former_names,
    origins: origins.find(written),
  }
}

fn layout_of(blocks: Blocks, resolved: Resolved) -> Layout {
  proved require keeps_every_id(blocks, resolved)

  // No resource is lost, which would have it deleted.
  claim every address: Address { result.has(address) == blocks.has(address) }
  claim links_are_from(result, resolved)

  // No property is lost or made up, either of which could have its resource replaced.
  claim every holder, block in blocks {
    keeps_properties(holder, block.properties, result[holder], resolved)
  }

  // No id is lost, which would let its resource be deleted first.
  claim every holder, block in blocks {
    every property, value in block.properties { keeps_ids(value, result[holder][property]) }
  }

  var layout = Layout()
  order = update_order(blocks)
  for at, address in order {
    invariant every done: Address { layout.has(done) == order[..at].has(done) }
    invariant links_are_from(layout, resolved)
    invariant every holder, kept in layout {
      keeps_properties(holder, blocks[holder].properties, kept, resolved)
    }

    layout[address] = properties_of(address, blocks[address].properties, resolved)
  }

  layout
}

// Updates are made in this order, so a property is changed before its copies are.
fn update_order(blocks: Blocks) -> List<Address> {
  claim every address: Address { result.has(address) == blocks.has(address) }

  var needs = List<Need>()
  for holder, block in blocks {
    for _, value in block.properties {
      for link in value.links() {
        needs.push(Need { holder, target: link.target.address, is_firm: false })
      }
    }
  }

  ordering.order(blocks.keys(), needs) catch _ { panic("a ring is made of firm needs") }
}

fn properties_of(
  address: Address,
  written: Properties<Reference>,
  resolved: Resolved,
) -> Properties<Address> {
  claim keeps_properties(address, written, result, resolved)
  claim every target: Address {
    if links_to(result, target) { is_linked(resolved, target) }
  }

  var properties = Properties<Address>()
  for property, _ in written {
    invariant every name, _ in written { _rest.has(name) or properties.has(name) }
    invariant every done, value in properties {
      written.has(done) and resolved.get(Slot { address, property: done }) == value
    }

    properties[property] = resolved[Slot { address, property }]
  }

  properties
}

// The holder has just the properties that were written, each with its own value.
spec fn keeps_properties(
  holder: Address,
  written: Properties<Reference>,
  kept: Properties<Address>,
  resolved: Resolved,
) -> Bool {
  every property: Text {
    if written.has(property) {
      kept.has(property) and resolved.get(Slot { address: holder, property }) == kept[property]
    } else {
      not kept.has(property)
    }
  }
}

spec fn links_are_from(layout: Layout, resolved: Resolved) -> Bool {
  every holder: Address, name: Text, target: Address {
    if values.holds(layout, holder, name, target) { is_linked(resolved, target) }
  }
}
