// Reads and checks the names that declarations list after `was`.
import scan { Scanner }
import ./syntax
import ./values { Address }

// What each declaration lists after `was`, if it has one.
pub type FormerNames = Map<Address, List<Address>>

// The former names in a file so far, and where each is listed.
pub type Listing { lists: FormerNames, offsets: Map<Address, Size> }

pub fn Listing.new() -> Listing { Listing { lists: Map(), offsets: Map() } }

// Reads what follows `was` in the declaration of `present`.
pub fn Listing.read_list(edit self, edit input: Scanner, present: Address) {
  var names = List<Address>()
  loop {
    start = syntax.next_offset(edit input)
    name = syntax.read_address(edit input, "a former name, as in server.web")
    if name.kind != present.kind {
      fail input.error_at(start, "{name} isn't of the same kind as {present}")
    }

    if name == present {
      fail input.error_at(start, "{name} can't be its own former name")
    }

    if @offsets.has(name) {
      fail input.error_at(start, "{name} is listed twice as a former name")
    }

    @offsets[name] = start
    names.push(name)
    if not input.eat_token(",") { break }
  }

  @lists[present] = names
}

// Refuses a former name that's declared with a `was` of its own, so that no rename has to wait for
// another to free its new name.
pub fn Listing.finish(take self, source: Scanner) -> FormerNames {
  for name, offset in @offsets {
    if @lists.has(name) {
      fail source.error_at(offset, "{name} is a former name, so it can't have a `was` of its own")
    }
  }

  take @lists
}
