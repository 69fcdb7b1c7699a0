// Where each declaration's values come from, which no longer shows once references are followed.
import ./blocks { Blocks, Reference }
import ./values { Address, Properties }

// A property that copies one of another resource's.
pub data Copying { property: Text, source: Address }

pub data Origins {
  starting: Set<Text>,    // The properties that are set with `?=`.
  copies: List<Copying>,  // All of its copies, whether they're made with `=` or `?=`.
}

// `had` is the resource's properties in the inventory.
pub spec fn Origins.stands(self, name: Text, had: Properties<Address>) -> Bool {
  @starting.has(name) and had.has(name)
}

// Leaves out the declarations that have no `?=` and no copy.
pub fn find(blocks: Blocks) -> Map<Address, Origins> {
  claim every address, _ in result { blocks.has(address) }

  // No copy is missed, which would let its source be deleted first.
  claim every holder, block in blocks { lists_copies(result, holder, block.properties) }

  var origins = Map<Address, Origins>()
  for address, block in blocks {
    invariant every holder, _ in origins { blocks.has(holder) and not _rest.has(holder) }
    invariant every holder, done in blocks {
      _rest.has(holder) or lists_copies(origins, holder, done.properties)
    }

    copies = copies_in(address, block.properties)
    if copies.is_empty() and block.starting.is_empty() { continue }
    origins[address] = Origins { starting: block.starting, copies }
  }

  origins
}

fn copies_in(address: Address, written: Properties<Reference>) -> List<Copying> {
  claim every copying: Copying { result.has(copying) == has_copy(address, written, copying) }

  var copies = List<Copying>()
  for property, value in written {
    invariant every copying: Copying {
      copies.has(copying)
        == (not _rest.has(copying.property) and has_copy(address, written, copying))
    }

    references = value.links()
    if references.is_empty() { continue }
    copies.append(references.filter_map(reference => {
      source = reference.target.address
      if reference.is_copy() and source != address { Copying { property, source } } else { none }
    }))
  }

  copies
}

spec fn lists_copies(
  origins: Map<Address, Origins>,
  holder: Address,
  written: Properties<Reference>,
) -> Bool {
  every copying: Copying {
    has_copy(holder, written, copying)
      == (origins.has(holder) and origins[holder].copies.has(copying))
  }
}

spec fn has_copy(holder: Address, written: Properties<Reference>, copying: Copying) -> Bool {
  copying.source != holder and written.has(copying.property) and any reference: Reference {
    written[copying.property].mentions(reference)
      and reference.target.address == copying.source
      and reference.target.property != "id"
  }
}
