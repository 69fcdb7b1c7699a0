// Reads the declarations, and follows each reference until only ids are left to be filled in.
//
//     subnet.web was subnet.www {
//       network = network.main.id
//       name = "${network.main.name}-web"
//       size ?= "small"
//     }
import graph
import scan { Scanner }
import ./ordering { Need }
import ./syntax
import ./values { Address, Item, Layout, Piece, Properties, Value, copies_from, has_link, links_to }

// One property of one resource, such as network.main.name.
data Slot { address: Address, property: Text }

Slot is Shown {
  fn text(self) -> Text { "{@address}.{@property}" }
}

data Reference { target: Slot, offset: Size }

type Declared = Map<Address, Properties<Reference>>
type Resolved = Map<Slot, Value<Address>>

// What each declaration lists after `was`, if it has one.
pub type FormerNames = Map<Address, List<Address>>

// The properties that each declaration sets with `?=`, if it has any.
type Starts = Map<Address, Set<Text>>

// A property that copies one of another resource's.
pub data Copying { property: Text, source: Address }

// Where a declaration's values come from, which the values themselves don't show.
pub data Origins {
  starting: Set<Text>,    // The properties that are set with `?=`.
  copies: List<Copying>,  // All of its copies, whether they're made with `=` or `?=`.
}

// `had` is the resource's properties in the inventory.
pub spec fn Origins.stands(self, name: Text, had: Properties<Address>) -> Bool {
  @starting.has(name) and had.has(name)
}

// Apart from cycles, the layout has each resource after those that it names. It has just the
// properties that were written, and a `?=` property has its starting value there.
pub data Declarations {
  layout: Layout,
  former_names: FormerNames = Map(),
  origins: Map<Address, Origins> = Map(),  // For each declaration that has a `?=` or a copy.
}

// The layout has every resource that's linked to, or that has origins.
pub spec fn Declarations.is_closed(self) -> Bool {
  values.is_closed(@layout) and every address, _ in @origins { @layout.has(address) }
}

pub fn parse(text: Str) -> Declarations {
  claim if succeeds { result.is_closed() }

  var source = syntax.start(text)
  (declared, former_names, starts) = read_declarations(edit source)
  resolved = resolve_all(declared, starts, source)
  layout = layout_of(declared, resolved)
  Declarations { layout, former_names, origins: origins_of(declared, starts) }
}

fn origins_of(declared: Declared, starts: Starts) -> Map<Address, Origins> {
  claim every address, _ in result { declared.has(address) }

  // No copy is missed, which would let its source be deleted first.
  claim every holder, written in declared { lists_copies(result, holder, written) }

  var origins = Map<Address, Origins>()
  for address, written in declared {
    invariant every holder, _ in origins { declared.has(holder) and not _rest.has(holder) }
    invariant every holder, done in declared {
      _rest.has(holder) or lists_copies(origins, holder, done)
    }

    copies = copies_in(address, written)
    if copies.is_empty() and not starts.has(address) { continue }
    origins[address] = Origins { starting: starts.get(address) else Set(), copies }
  }

  origins
}

spec fn lists_copies(
  origins: Map<Address, Origins>,
  holder: Address,
  written: Properties<Reference>,
) -> Bool {
  every copying: Copying {
    has_copy(holder, written, copying)
      == (origins.has(holder) and origins[holder].copies.has(copying))
  }
}

spec fn has_copy(holder: Address, written: Properties<Reference>, copying: Copying) -> Bool {
  copying.source != holder and written.has(copying.property) and any reference: Reference {
    written[copying.property].mentions(reference)
      and reference.target.address == copying.source
      and reference.target.property != "id"
  }
}

fn copies_in(address: Address, written: Properties<Reference>) -> List<Copying> {
  claim every copying: Copying { result.has(copying) == has_copy(address, written, copying) }

  var copies = List<Copying>()
  for property, value in written {
    invariant every copying: Copying {
      copies.has(copying)
        == (not _rest.has(copying.property) and has_copy(address, written, copying))
    }

    copies.append(value.links().filter_map(reference => {
      is_copy = reference.target.address != address and reference.target.property != "id"
      if is_copy { Copying { property, source: reference.target.address } } else { none }
    }))
  }

  copies
}

spec fn names_only_declared(value: Value<Reference>, declared: Declared) -> Bool {
  every reference: Reference {
    if value.mentions(reference) { declared.has(reference.target.address) }
  }
}

spec fn is_linked(resolved: Resolved, address: Address) -> Bool {
  any _, value in resolved { value.mentions(address) }
}

fn resolve_all(declared: Declared, starts: Starts, source: Scanner) -> Resolved {
  claim if succeeds { keeps_every_id(declared, result) }
  claim if succeeds {
    every address: Address {
      if is_linked(result, address) { declared.has(address) }
    }
  }

  var resolved = Resolved()
  for slot in resolution_order(declared, starts, source) {
    resolved[slot] = resolve(declared[slot.address][slot.property], resolved, source)
  }

  resolved
}

fn layout_of(declared: Declared, resolved: Resolved) -> Layout {
  proved require keeps_every_id(declared, resolved)

  // No resource is lost, which would have it deleted.
  claim every address: Address { result.has(address) == declared.has(address) }
  claim links_are_from(result, resolved)

  // No property is lost or made up, either of which could have its resource replaced.
  claim every holder, properties in declared {
    keeps_properties(holder, properties, result[holder], resolved)
  }

  // No id is lost, which would let its resource be deleted first.
  claim every holder, properties in declared {
    every property, value in properties { keeps_ids(value, result[holder][property]) }
  }

  var layout = Layout()
  order = reading_order(declared)
  for at, address in order {
    invariant every done: Address { layout.has(done) == order[..at].has(done) }
    invariant links_are_from(layout, resolved)
    invariant every holder, kept in layout {
      keeps_properties(holder, declared[holder], kept, resolved)
    }

    layout[address] = properties_of(address, declared[address], resolved)
  }

  layout
}

fn properties_of(
  address: Address,
  written: Properties<Reference>,
  resolved: Resolved,
) -> Properties<Address> {
  claim keeps_properties(address, written, result, resolved)
  claim every target: Address {
    if links_to(result, target) { is_linked(resolved, target) }
  }

  var properties = Properties<Address>()
  for property, _ in written {
    invariant every name, _ in written { _rest.has(name) or properties.has(name) }
    invariant every done, value in properties {
      written.has(done) and resolved.get(Slot { address, property: done }) == value
    }

    properties[property] = resolved[Slot { address, property }]
  }

  properties
}

// The holder has just the properties that were written, each with its own value.
spec fn keeps_properties(
  holder: Address,
  written: Properties<Reference>,
  kept: Properties<Address>,
  resolved: Resolved,
) -> Bool {
  every property: Text {
    if written.has(property) {
      kept.has(property) and resolved.get(Slot { address: holder, property }) == kept[property]
    } else {
      not kept.has(property)
    }
  }
}

// It has each id that's written in the value.
spec fn keeps_ids(written: Value<Reference>, kept: Value<Address>) -> Bool {
  every reference: Reference {
    if written.mentions(reference) and reference.target.property == "id" {
      kept.mentions(reference.target.address)
    }
  }
}

spec fn keeps_every_id(declared: Declared, resolved: Resolved) -> Bool {
  every slot, kept in resolved {
    declared.has(slot.address)
      and declared[slot.address].has(slot.property)
      and keeps_ids(declared[slot.address][slot.property], kept)
  }
}

spec fn links_are_from(layout: Layout, resolved: Resolved) -> Bool {
  every holder: Address, name: Text, target: Address {
    if values.holds(layout, holder, name, target) { is_linked(resolved, target) }
  }
}

fn read_declarations(edit input: Scanner) -> (Declared, FormerNames, Starts) {
  var declared = Declared(), former_names = FormerNames(), listed_at = Map<Address, Size>()
  var starts = Starts()
  while input.skip_to_token() is not none {
    start = input.offset()
    address = syntax.read_address(edit input)
    if declared.has(address) { fail input.error_at(start, "{address} is declared twice") }
    if syntax.eat_keyword(edit input, "was") {
      former_names[address] = read_former_names(edit input, address, edit listed_at)
    }

    declared[address] = syntax.read_entries(edit input, (edit entry, name) => {
      if entry.eat_token("?=") {
        starts.get_or_insert(address, Set()).add(name)
      } else {
        entry.expect_token("=")
      }

      syntax.read_value(edit entry, (edit rest) => read_reference(edit rest))
    })

    if declared[address].has(copies_from) {
      fail input.error_at(start, "{copies_from} can't be set: it's worked out from the references")
    }
  }

  // So no rename has to wait for another to free its new name.
  for name, offset in listed_at {
    if former_names.has(name) {
      fail input.error_at(offset, "{name} is a former name, so it can't have a `was` of its own")
    }
  }

  (declared, former_names, starts)
}

// `listed_at` has the offset of each former name in the file so far.
fn read_former_names(
  edit input: Scanner,
  present: Address,
  edit listed_at: Map<Address, Size>,
) -> List<Address> {
  var names = List<Address>()
  loop {
    start = syntax.next_offset(edit input)
    name = syntax.read_address(edit input, "a former name, as in server.web")
    if name.kind != present.kind {
      fail input.error_at(start, "{name} isn't of the same kind as {present}")
    }

    if name == present {
      fail input.error_at(start, "{name} can't be its own former name")
    }

    if listed_at.has(name) {
      fail input.error_at(start, "{name} is listed twice as a former name")
    }

    listed_at[name] = start
    names.push(name)
    if not input.eat_token(",") { return names }
  }
}

fn read_reference(edit input: Scanner) -> Reference {
  offset = syntax.next_offset(edit input)
  address = syntax.read_address(edit input, "a value, as in \"text\", 8, true or network.main.id")
  property = syntax.read_member(edit input, "a property after {address}, as in {address}.id")
  Reference { target: Slot { address, property }, offset }
}

// Puts each property after those that it copies. Ids add nothing to the order, so two resources may
// refer to each other as long as no property depends on itself.
fn resolution_order(declared: Declared, starts: Starts, source: Scanner) -> List<Slot> {
  claim if succeeds {
    every _, properties in declared {
      every _, value in properties { names_only_declared(value, declared) }
    }
  }

  var slots = List<Slot>(), copies = List<(Slot, Slot)>()
  for address, properties in declared {
    for property, value in properties {
      invariant every done, checked in properties {
        _rest.has(done) or names_only_declared(checked, declared)
      }

      slot = Slot { address, property }
      for reference in value.links() {
        check_target(reference, declared, starts, source)
        if reference.target.property != "id" { copies.push((slot, reference.target)) }
      }

      slots.push(slot)
    }
  }

  match graph.dependency_order(slots, copies) {
    :sorted(order) => order
    :cycle(cycle) => {
      first = cycle[0]
      culprit = declared[first.address][first.property].links()
          .first_where(reference => reference.target == cycle[1 % cycle.size])
        else panic("each property in a cycle refers to the next")
      path = cycle.map(slot => "{slot}").join(" -> ")
      fail source.error_at(culprit.offset, "a property depends on itself: {path} -> {first}")
    }
  }
}

// Updates are made in this order, so a property is changed before its copies are.
fn reading_order(declared: Declared) -> List<Address> {
  claim every address: Address { result.has(address) == declared.has(address) }

  var needs = List<Need>()
  for holder, properties in declared {
    for _, value in properties {
      for link in value.links() {
        needs.push(Need { holder, target: link.target.address, is_firm: false })
      }
    }
  }

  ordering.order(declared.keys(), needs) catch _ { panic("a ring is made of firm needs") }
}

fn check_target(reference: Reference, declared: Declared, starts: Starts, source: Scanner) {
  target = reference.target
  properties = declared.get(target.address)
    else fail source.error_at(reference.offset, "{target.address} isn't declared")
  if target.property != "id" and not properties.has(target.property) {
    fail source.error_at(reference.offset, "{target.address} has no property {target.property}")
  }

  if starts.get(target.address) is some(names) and names.has(target.property) {
    fail source.error_at(reference.offset, "{target} can't be copied: it has only a starting value")
  }
}

// A resolved value may only link to what it names, or to what an earlier one links to.
spec fn may_link(resolved: Resolved, address: Address, names: fn(Reference) -> Bool) -> Bool {
  is_linked(resolved, address)
    or any reference: Reference { names(reference) and reference.target.address == address }
}

fn resolve(value: Value<Reference>, resolved: Resolved, source: Scanner) -> Value<Address> {
  claim if succeeds { keeps_ids(value, result) }
  claim if succeeds {
    every address: Address {
      if result.mentions(address) {
        may_link(resolved, address, reference => value.mentions(reference))
      }
    }
  }

  match value {
    :one(item) => resolve_item(item, resolved, source)
    :list(items) => :list(items.flat_map(item => match resolve_item(item, resolved, source) {
      :one(only) => List.filled(1, only)
      :list(spliced) => spliced
    }))
  }
}

fn resolve_item(item: Item<Reference>, resolved: Resolved, source: Scanner) -> Value<Address> {
  claim if succeeds {
    every address: Address {
      if result.mentions(address) {
        may_link(resolved, address, reference => item.mentions(reference))
      }
    }
  }

  claim if succeeds {
    every reference: Reference {
      if item.mentions(reference) and reference.target.property == "id" {
        result.mentions(reference.target.address)
      }
    }
  }

  match item {
    :number(number) => :one(:number(number))
    :flag(flag) => :one(:flag(flag))
    :string([:link(reference)]) => look_up(reference.target, resolved)
    :string(pieces) => :one(:string(interpolate(pieces, resolved, source)))
  }
}

fn interpolate(
  pieces: [Piece<Reference>],
  resolved: Resolved,
  source: Scanner,
) -> List<Piece<Address>> {
  claim if succeeds {
    every address: Address {
      if has_link(result, address) {
        may_link(resolved, address, reference => has_link(pieces, reference))
      }
    }
  }

  claim if succeeds {
    every reference: Reference {
      if has_link(pieces, reference) and reference.target.property == "id" {
        has_link(result, reference.target.address)
      }
    }
  }

  var out = List<Piece<Address>>()
  for piece in pieces {
    match piece {
      :literal(text) => values.add_piece(edit out, :literal(text))
      :link(reference) => match look_up(reference.target, resolved) {
        :one(:number(number)) => values.add_piece(edit out, :literal("{number}"))
        :one(:flag(flag)) => values.add_piece(edit out, :literal("{flag}"))
        :one(:string(inner)) => for part in inner { values.add_piece(edit out, part) }
        :list(_) => {
          message = "{reference.target} is a list, which can't go inside a text"
          fail source.error_at(reference.offset, message)
        }
      }
    }
  }

  out
}

fn look_up(target: Slot, resolved: Resolved) -> Value<Address> {
  if target.property == "id" { :one(:string([:link(target.address)])) } else { resolved[target] }
}
