// Checks the references in the declarations, and follows each until only ids are left.
import graph
import scan { Scanner }
import ./blocks { Blocks, Reference, Slot }
import ./values { Address, Item, Piece, Value, has_link }

// The value that each property comes to.
pub type Resolved = Map<Slot, Value<Address>>

// `source` is the text that the blocks were read from, to say where a mistake is.
pub fn resolve_all(blocks: Blocks, source: Scanner) -> Resolved {
  claim if succeeds { has_every_target(blocks) and keeps_every_id(blocks, result) }
  claim if succeeds {
    every address: Address {
      if is_linked(result, address) { blocks.has(address) }
    }
  }

  check_all(blocks, source)
  var resolved = Resolved()
  for slot in resolution_order(blocks, source) {
    resolved[slot] = resolve(blocks[slot.address].properties[slot.property], resolved, source)
  }

  resolved
}

fn check_all(blocks: Blocks, source: Scanner) {
  claim if succeeds { has_every_target(blocks) }

  for _, block in blocks {
    for _, value in block.properties {
      invariant every done, checked in block.properties {
        _rest.has(done) or names_only_declared(checked, blocks)
      }

      for reference in value.links() { check_target(reference, blocks, source) }
    }
  }
}

fn check_target(reference: Reference, blocks: Blocks, source: Scanner) {
  target = reference.target
  block = blocks.get(target.address)
    else fail source.error_at(reference.offset, "{target.address} isn't declared")
  if reference.is_copy() and not block.properties.has(target.property) {
    fail source.error_at(reference.offset, "{target.address} has no property {target.property}")
  }

  if block.starting.has(target.property) {
    fail source.error_at(reference.offset, "{target} can't be copied: it has only a starting value")
  }
}

// Puts each property after those that it copies. Ids add nothing to the order, so two resources may
// refer to each other as long as no property depends on itself.
fn resolution_order(blocks: Blocks, source: Scanner) -> List<Slot> {
  var slots = List<Slot>(), copies = List<(Slot, Slot)>()
  for address, block in blocks {
    for property, value in block.properties {
      slot = Slot { address, property }
      for reference in value.links() {
        if reference.is_copy() { copies.push((slot, reference.target)) }
      }

      slots.push(slot)
    }
  }

  match graph.dependency_order(slots, copies) {
    :sorted(order) => order
    :cycle(cycle) => {
      first = cycle[0]
      culprit = blocks[first.address].properties[first.property].links()
          .first_where(reference => reference.target == cycle[1 % cycle.size])
        else panic("each property in a cycle refers to the next")
      path = cycle.map(slot => "{slot}").join(" -> ")
      fail source.error_at(culprit.offset, "a property depends on itself: {path} -> {first}")
    }
  }
}

fn resolve(value: Value<Reference>, resolved: Resolved, source: Scanner) -> Value<Address> {
  claim if succeeds { keeps_ids(value, result) }
  claim if succeeds {
    every address: Address {
      if result.mentions(address) {
        may_link(resolved, address, reference => value.mentions(reference))
      }
    }
  }

  match value {
    :one(item) => resolve_item(item, resolved, source)
    :list(items) => :list(items.flat_map(item => match resolve_item(item, resolved, source) {
      :one(only) => List.filled(1, only)
      :list(spliced) => spliced
    }))
  }
}

fn resolve_item(item: Item<Reference>, resolved: Resolved, source: Scanner) -> Value<Address> {
  claim if succeeds {
    every address: Address {
      if result.mentions(address) {
        may_link(resolved, address, reference => item.mentions(reference))
      }
    }
  }

  claim if succeeds {
    every reference: Reference {
      if item.mentions(reference) and reference.target.property == "id" {
        result.mentions(reference.target.address)
      }
    }
  }

  match item {
    :number(number) => :one(:number(number))
    :flag(flag) => :one(:flag(flag))
    :string([:link(reference)]) => look_up(reference.target, resolved)
    :string(pieces) => :one(:string(interpolate(pieces, resolved, source)))
  }
}

fn interpolate(
  pieces: [Piece<Reference>],
  resolved: Resolved,
  source: Scanner,
) -> List<Piece<Address>> {
  claim if succeeds {
    every address: Address {
      if has_link(result, address) {
        may_link(resolved, address, reference => has_link(pieces, reference))
      }
    }
  }

  claim if succeeds {
    every reference: Reference {
      if has_link(pieces, reference) and reference.target.property == "id" {
        has_link(result, reference.target.address)
      }
    }
  }

  var out = List<Piece<Address>>()
  for piece in pieces {
    match piece {
      :literal(text) => values.add_piece(edit out, :literal(text))
      :link(reference) => match look_up(reference.target, resolved) {
        :one(:number(number)) => values.add_piece(edit out, :literal("{number}"))
        :one(:flag(flag)) => values.add_piece(edit out, :literal("{flag}"))
        :one(:string(inner)) => for part in inner { values.add_piece(edit out, part) }
        :list(_) => {
          message = "{reference.target} is a list, which can't go inside a text"
          fail source.error_at(reference.offset, message)
        }
      }
    }
  }

  out
}

fn look_up(target: Slot, resolved: Resolved) -> Value<Address> {
  if target.property == "id" { :one(:string([:link(target.address)])) } else { resolved[target] }
}

spec fn names_only_declared(value: Value<Reference>, blocks: Blocks) -> Bool {
  every reference: Reference {
    if value.mentions(reference) { blocks.has(reference.target.address) }
  }
}

pub spec fn has_every_target(blocks: Blocks) -> Bool {
  every _, block in blocks {
    every _, value in block.properties { names_only_declared(value, blocks) }
  }
}

pub spec fn is_linked(resolved: Resolved, address: Address) -> Bool {
  any _, value in resolved { value.mentions(address) }
}

// A resolved value may only link to what it names, or to what an earlier one links to.
spec fn may_link(resolved: Resolved, address: Address, names: fn(Reference) -> Bool) -> Bool {
  is_linked(resolved, address)
    or any reference: Reference { names(reference) and reference.target.address == address }
}

// It has each id that's written in the value.
pub spec fn keeps_ids(written: Value<Reference>, kept: Value<Address>) -> Bool {
  every reference: Reference {
    if written.mentions(reference) and reference.target.property == "id" {
      kept.mentions(reference.target.address)
    }
  }
}

pub spec fn keeps_every_id(blocks: Blocks, resolved: Resolved) -> Bool {
  every slot, kept in resolved {
    blocks.has(slot.address)
      and blocks[slot.address].properties.has(slot.property)
      and keeps_ids(blocks[slot.address].properties[slot.property], kept)
  }
}
