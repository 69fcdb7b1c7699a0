// The declarations, with each reference followed until only ids are left to be filled in.
import graph
import scan { Scanner }
import ./blocks { Blocks, Reference, Slot }
import ./former_names { FormerNames }
import ./ordering { Need }
import ./syntax
import ./values { Address, Item, Layout, Piece, Properties, Value, has_link, links_to }

type Resolved = Map<Slot, Value<Address>>

// A property that copies one of another resource's.
pub data Copying { property: Text, source: Address }

// Where a declaration's values come from, which the values themselves don't show.
pub data Origins {
  starting: Set<Text>,    // The properties that are set with `?=`.
  copies: List<Copying>,  // All of its copies, whether they're made with `=` or `?=`.
}

// `had` is the resource's properties in the inventory.
pub spec fn Origins.stands(self, name: Text, had: Properties<Address>) -> Bool {
  @starting.has(name) and had.has(name)
}

// Apart from cycles, the layout has each resource after those that it names. It has just the
// properties that were written, and a `?=` property has its starting value there.
pub data Declarations {
  layout: Layout,
  former_names: FormerNames = Map(),
  origins: Map<Address, Origins> = Map(),  // For each declaration that has a `?=` or a copy.
}

// The layout has every resource that's linked to, or that has origins.
pub spec fn Declarations.is_closed(self) -> Bool {
  values.is_closed(@layout) and every address, _ in @origins { @layout.has(address) }
}

pub fn parse(text: Str) -> Declarations {
  claim if succeeds { result.is_closed() }

  var source = syntax.start(text)
  (written, former_names) = blocks.read_all(edit source)
  resolved = resolve_all(written, source)
  Declarations { layout: layout_of(written, resolved), former_names, origins: origins_of(written) }
}

fn origins_of(blocks: Blocks) -> Map<Address, Origins> {
  claim every address, _ in result { blocks.has(address) }

  // No copy is missed, which would let its source be deleted first.
  claim every holder, block in blocks { lists_copies(result, holder, block.properties) }

  var origins = Map<Address, Origins>()
  for address, block in blocks {
    invariant every holder, _ in origins { blocks.has(holder) and not _rest.has(holder) }
    invariant every holder, done in blocks {
      _rest.has(holder) or lists_copies(origins, holder, done.properties)
    }

    copies = copies_in(address, block.properties)
    if copies.is_empty() and block.starting.is_empty() { continue }
    origins[address] = Origins { starting: block.starting, copies }
  }

  origins
}

spec fn lists_copies(
  origins: Map<Address, Origins>,
  holder: Address,
  written: Properties<Reference>,
) -> Bool {
  every copying: Copying {
    has_copy(holder, written, copying)
      == (origins.has(holder) and origins[holder].copies.has(copying))
  }
}

spec fn has_copy(holder: Address, written: Properties<Reference>, copying: Copying) -> Bool {
  copying.source != holder and written.has(copying.property) and any reference: Reference {
    written[copying.property].mentions(reference)
      and reference.target.address == copying.source
      and reference.target.property != "id"
  }
}

fn copies_in(address: Address, written: Properties<Reference>) -> List<Copying> {
  claim every copying: Copying { result.has(copying) == has_copy(address, written, copying) }

  var copies = List<Copying>()
  for property, value in written {
    invariant every copying: Copying {
      copies.has(copying)
        == (not _rest.has(copying.property) and has_copy(address, written, copying))
    }

    copies.append(value.links().filter_map(reference => {
      source = reference.target.address
      if reference.is_copy() and source != address { Copying { property, source } } else { none }
    }))
  }

  copies
}

spec fn names_only_declared(value: Value<Reference>, blocks: Blocks) -> Bool {
  every reference: Reference {
    if value.mentions(reference) { blocks.has(reference.target.address) }
  }
}

spec fn is_linked(resolved: Resolved, address: Address) -> Bool {
  any _, value in resolved { value.mentions(address) }
}

fn resolve_all(blocks: Blocks, source: Scanner) -> Resolved {
  claim if succeeds { keeps_every_id(blocks, result) }
  claim if succeeds {
    every address: Address {
      if is_linked(result, address) { blocks.has(address) }
    }
  }

  var resolved = Resolved()
  for slot in resolution_order(blocks, source) {
    resolved[slot] = resolve(blocks[slot.address].properties[slot.property], resolved, source)
  }

  resolved
}

fn layout_of(blocks: Blocks, resolved: Resolved) -> Layout {
  proved require keeps_every_id(blocks, resolved)

  // No resource is lost, which would have it deleted.
  claim every address: Address { result.has(address) == blocks.has(address) }
  claim links_are_from(result, resolved)

  // No property is lost or made up, either of which could have its resource replaced.
  claim every holder, block in blocks {
    keeps_properties(holder, block.properties, result[holder], resolved)
  }

  // No id is lost, which would let its resource be deleted first.
  claim every holder, block in blocks {
    every property, value in block.properties { keeps_ids(value, result[holder][property]) }
  }

  var layout = Layout()
  order = reading_order(blocks)
  for at, address in order {
    invariant every done: Address { layout.has(done) == order[..at].has(done) }
    invariant links_are_from(layout, resolved)
    invariant every holder, kept in layout {
      keeps_properties(holder, blocks[holder].properties, kept, resolved)
    }

    layout[address] = properties_of(address, blocks[address].properties, resolved)
  }

  layout
}

fn properties_of(
  address: Address,
  written: Properties<Reference>,
  resolved: Resolved,
) -> Properties<Address> {
  claim keeps_properties(address, written, result, resolved)
  claim every target: Address {
    if links_to(result, target) { is_linked(resolved, target) }
  }

  var properties = Properties<Address>()
  for property, _ in written {
    invariant every name, _ in written { _rest.has(name) or properties.has(name) }
    invariant every done, value in properties {
      written.has(done) and resolved.get(Slot { address, property: done }) == value
    }

    properties[property] = resolved[Slot { address, property }]
  }

  properties
}

// The holder has just the properties that were written, each with its own value.
spec fn keeps_properties(
  holder: Address,
  written: Properties<Reference>,
  kept: Properties<Address>,
  resolved: Resolved,
) -> Bool {
  every property: Text {
    if written.has(property) {
      kept.has(property) and resolved.get(Slot { address: holder, property }) == kept[property]
    } else {
      not kept.has(property)
    }
  }
}

// It has each id that's written in the value.
spec fn keeps_ids(written: Value<Reference>, kept: Value<Address>) -> Bool {
  every reference: Reference {
    if written.mentions(reference) and reference.target.property == "id" {
      kept.mentions(reference.target.address)
    }
  }
}

spec fn keeps_every_id(blocks: Blocks, resolved: Resolved) -> Bool {
  every slot, kept in resolved {
    blocks.has(slot.address)
      and blocks[slot.address].properties.has(slot.property)
      and keeps_ids(blocks[slot.address].properties[slot.property], kept)
  }
}

spec fn links_are_from(layout: Layout, resolved: Resolved) -> Bool {
  every holder: Address, name: Text, target: Address {
    if values.holds(layout, holder, name, target) { is_linked(resolved, target) }
  }
}

// Puts each property after those that it copies. Ids add nothing to the order, so two resources may
// refer to each other as long as no property depends on itself.
fn resolution_order(blocks: Blocks, source: Scanner) -> List<Slot> {
  claim if succeeds {
    every _, block in blocks {
      every _, value in block.properties { names_only_declared(value, blocks) }
    }
  }

  var slots = List<Slot>(), copies = List<(Slot, Slot)>()
  for address, block in blocks {
    for property, value in block.properties {
      invariant every done, checked in block.properties {
        _rest.has(done) or names_only_declared(checked, blocks)
      }

      slot = Slot { address, property }
      for reference in value.links() {
        check_target(reference, blocks, source)
        if reference.is_copy() { copies.push((slot, reference.target)) }
      }

      slots.push(slot)
    }
  }

  match graph.dependency_order(slots, copies) {
    :sorted(order) => order
    :cycle(cycle) => {
      first = cycle[0]
      culprit = blocks[first.address].properties[first.property].links()
          .first_where(reference => reference.target == cycle[1 % cycle.size])
        else panic("each property in a cycle refers to the next")
      path = cycle.map(slot => "{slot}").join(" -> ")
      fail source.error_at(culprit.offset, "a property depends on itself: {path} -> {first}")
    }
  }
}

// Updates are made in this order, so a property is changed before its copies are.
fn reading_order(blocks: Blocks) -> List<Address> {
  claim every address: Address { result.has(address) == blocks.has(address) }

  var needs = List<Need>()
  for holder, block in blocks {
    for _, value in block.properties {
      for link in value.links() {
        needs.push(Need { holder, target: link.target.address, is_firm: false })
      }
    }
  }

  ordering.order(blocks.keys(), needs) catch _ { panic("a ring is made of firm needs") }
}

fn check_target(reference: Reference, blocks: Blocks, source: Scanner) {
  target = reference.target
  block = blocks.get(target.address)
    else fail source.error_at(reference.offset, "{target.address} isn't declared")
  if reference.is_copy() and not block.properties.has(target.property) {
    fail source.error_at(reference.offset, "{target.address} has no property {target.property}")
  }

  if block.starting.has(target.property) {
    fail source.error_at(reference.offset, "{target} can't be copied: it has only a starting value")
  }
}

// A resolved value may only link to what it names, or to what an earlier one links to.
spec fn may_link(resolved: Resolved, address: Address, names: fn(Reference) -> Bool) -> Bool {
  is_linked(resolved, address)
    or any reference: Reference { names(reference) and reference.target.address == address }
}

fn resolve(value: Value<Reference>, resolved: Resolved, source: Scanner) -> Value<Address> {
  claim if succeeds { keeps_ids(value, result) }
  claim if succeeds {
    every address: Address {
      if result.mentions(address) {
        may_link(resolved, address, reference => value.mentions(reference))
      }
    }
  }

  match value {
    :one(item) => resolve_item(item, resolved, source)
    :list(items) => :list(items.flat_map(item => match resolve_item(item, resolved, source) {
      :one(only) => List.filled(1, only)
      :list(spliced) => spliced
    }))
  }
}

fn resolve_item(item: Item<Reference>, resolved: Resolved, source: Scanner) -> Value<Address> {
  claim if succeeds {
    every address: Address {
      if result.mentions(address) {
        may_link(resolved, address, reference => item.mentions(reference))
      }
    }
  }

  claim if succeeds {
    every reference: Reference {
      if item.mentions(reference) and reference.target.property == "id" {
        result.mentions(reference.target.address)
      }
    }
  }

  match item {
    :number(number) => :one(:number(number))
    :flag(flag) => :one(:flag(flag))
    :string([:link(reference)]) => look_up(reference.target, resolved)
    :string(pieces) => :one(:string(interpolate(pieces, resolved, source)))
  }
}

fn interpolate(
  pieces: [Piece<Reference>],
  resolved: Resolved,
  source: Scanner,
) -> List<Piece<Address>> {
  claim if succeeds {
    every address: Address {
      if has_link(result, address) {
        may_link(resolved, address, reference => has_link(pieces, reference))
      }
    }
  }

  claim if succeeds {
    every reference: Reference {
      if has_link(pieces, reference) and reference.target.property == "id" {
        has_link(result, reference.target.address)
      }
    }
  }

  var out = List<Piece<Address>>()
  for piece in pieces {
    match piece {
      :literal(text) => values.add_piece(edit out, :literal(text))
      :link(reference) => match look_up(reference.target, resolved) {
        :one(:number(number)) => values.add_piece(edit out, :literal("{number}"))
        :one(:flag(flag)) => values.add_piece(edit out, :literal("{flag}"))
        :one(:string(inner)) => for part in inner { values.add_piece(edit out, part) }
        :list(_) => {
          message = "{reference.target} is a list, which can't go inside a text"
          fail source.error_at(reference.offset, message)
        }
      }
    }
  }

  out
}

fn look_up(target: Slot, resolved: Resolved) -> Value<Address> {
  if target.property == "id" { :one(:string([:link(target.address)])) } else { resolved[target] }
}
