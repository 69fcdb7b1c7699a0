// The made-up inventory. Like a real provider, it refuses whatever would leave a reference dangling
// or change a fixed property, no matter who wrote the script.
part proofs/inventory

import ./fixed { Fixed }
import ./values { Address, Id, Layout, Properties, is_as_declared, links_in, links_to }

pub data Resource { address: Address, properties: Properties<Id> }

pub type Resources = Map<Id, Resource>

pub type Refusal =
  | missing(Id)
  | still_referred_to(referrer: Id)
  | fixed_property(Text)
  | other_kind
  | name_taken(by: Id)

// This isn't a Refusal, since it's no fault of the step: even a correct plan can meet it.
pub data OutOfIds {}

pub OutOfIds is Shown {
  fn text(self) -> Text { "the inventory's last_id is too large to make another id" }
}

// For each resource, the ones that refer to it.
type Referrers = Map<Id, Set<Id>>

// The resources that have each address. An old resource and its replacement share one.
type Occupants = Map<Address, List<Id>>

pub type Inventory {
  pub readonly resources: Resources,
  pub readonly last_number: Int,  // The number in the latest id, so that none is given out again.
  referrers: Referrers,
  occupants: Occupants? = none,  // Only renames need this, so the first one works it out.
}
  // Whatever a resource refers to exists.
  claim every source: Id, target: Id {
    if refers(@resources, source, target) { @resources.has(target) }
  }
  claim every source: Id, target: Id {
    is_listed(@referrers, source, target) == refers(@resources, source, target)
  }
  claim if @occupants is some(occupants) { are_occupants(occupants, @resources) }
  claim every method { @last_number >= old @last_number }

pub spec fn refers(resources: Resources, source: Id, target: Id) -> Bool {
  resources.has(source) and links_to(resources[source].properties, target)
}

spec fn is_listed(referrers: Referrers, source: Id, target: Id) -> Bool {
  referrers.has(target) and referrers[target].has(source)
}

fn list_referrer(edit referrers: Referrers, referrer: Id, targets: [Id]) {
  claim every source: Id, target: Id {
    is_listed(referrers, source, target)
      == (is_listed(old referrers, source, target) or (source == referrer and targets.has(target)))
  }

  for id in targets { referrers.get_or_insert(id, Set()).add(referrer) }
}

fn unlist_referrer(edit referrers: Referrers, referrer: Id, targets: [Id]) {
  claim every source: Id, target: Id {
    is_listed(referrers, source, target)
      == (is_listed(old referrers, source, target)
        and not (source == referrer and targets.has(target)))
  }

  for id in targets {
    if edit referrers.get(id) is some(sources) { sources.swap_remove(referrer) }
  }
}

spec fn occupies(occupants: Occupants, id: Id, address: Address) -> Bool {
  occupants.has(address) and occupants[address].has(id)
}

spec fn are_occupants(occupants: Occupants, resources: Resources) -> Bool {
  every id: Id, address: Address {
    occupies(occupants, id, address) == is_at(resources, id, address)
  }
}

fn occupants_of(resources: Resources) -> Occupants {
  claim are_occupants(result, resources)

  var occupants = Occupants()
  for id, resource in resources {
    invariant every done: Id, address: Address {
      occupies(occupants, done, address)
        == (not _rest.has(done) and is_at(resources, done, address))
    }

    occupy(edit occupants, id, resource.address)
  }

  occupants
}

fn occupy(edit occupants: Occupants, newcomer: Id, place: Address) {
  claim every id: Id, address: Address {
    occupies(occupants, id, address)
      == (occupies(old occupants, id, address) or (id == newcomer and address == place))
  }

  occupants.get_or_insert(place, []).push(newcomer)
}

fn vacate(edit occupants: Occupants, leaver: Id, place: Address) {
  claim every id: Id, address: Address {
    occupies(occupants, id, address)
      == (occupies(old occupants, id, address) and not (id == leaver and address == place))
  }

  if edit occupants.get(place) is some(ids) { ids.retain(id => id != leaver) }
}

fn check_exist(resources: Resources, ids: [Id]) {
  claim succeeds == every id in ids { resources.has(id) }

  for id in ids {
    if not resources.has(id) { fail Refusal.missing(id) }
  }
}

pub fn Inventory.new(take resources: Resources, last_number: Int) -> Inventory {
  claim if succeeds {
    identical(result.resources, old resources) and result.last_number == last_number
  }

  var referrers = Referrers()
  for id, resource in resources {
    invariant every source: Id, target: Id {
      is_listed(referrers, source, target)
        == (not _rest.has(source) and refers(resources, source, target))
    }

    targets = links_in(resource.properties)
    check_exist(resources, targets)
    list_referrer(edit referrers, id, targets)
  }

  Inventory { resources, last_number, referrers }
}

pub fn Inventory.create(edit self, take resource: Resource) -> Id {
  claim if succeeds {
    not (old @resources).has(result)
      and @resources.has(result)
      and identical(@resources[result], old resource)
  }

  claim if succeeds {
    every other: Id {
      other == result or identical(@resources.get(other), (old @resources).get(other))
    }
  }

  claim if fails { identical(@resources, old @resources) }

  // The id has a number above that of every id which was given out before.
  claim if succeeds {
    @last_number > old @last_number
      and result.word == "{(old resource).address.kind}-{@last_number}"
  }

  targets = links_in(resource.properties)
  check_exist(@resources, targets)
  loop {
    @last_number = @last_number.checked_add(1) else fail OutOfIds {}
    id = Id { word: "{resource.address.kind}-{@last_number}" }
    if @resources.has(id) { continue }

    list_referrer(edit @referrers, id, targets)
    if edit @occupants is some(occupants) { occupy(edit occupants, id, resource.address) }
    @resources[id] = resource
    return id
  }
}

// Gives a resource these properties in place of all that it had.
pub fn Inventory.update(edit self, id: Id, take properties: Properties<Id>, fixed: Fixed) {
  claim if succeeds {
    spec before = (old @resources)[id]
    spec after = @resources[id]
    after.address == before.address
      and identical(after.properties, old properties)
      and every name: Text {
        if fixed.has(before.address.kind, name) {
          after.properties.get(name) == before.properties.get(name)
        }
      }
  }

  claim every other: Id {
    other == id or identical(@resources.get(other), (old @resources).get(other))
  }

  claim if fails { identical(@resources, old @resources) }

  before = @resources.get(id) else fail Refusal.missing(id)
  if fixed.first_change(before.address.kind, before.properties, properties) is some(name) {
    fail Refusal.fixed_property(name)
  }

  targets = links_in(properties)
  check_exist(@resources, targets)
  unlist_referrer(edit @referrers, id, links_in(before.properties))
  list_referrer(edit @referrers, id, targets)
  @resources[id].properties = properties
}

pub fn Inventory.delete(edit self, id: Id) {
  claim succeeds
    == ((old @resources).has(id)
      and every other: Id { other == id or not refers(old @resources, other, id) })
  claim if succeeds { not @resources.has(id) } else { identical(@resources, old @resources) }
  claim every other: Id {
    other == id or identical(@resources.get(other), (old @resources).get(other))
  }

  resource = @resources.get(id) else fail Refusal.missing(id)
  if @referrers.get(id) is some(sources) {
    for source in sources {
      if source != id { fail Refusal.still_referred_to(source) }
    }
  }

  unlist_referrer(edit @referrers, id, links_in(resource.properties))
  if edit @occupants is some(occupants) { vacate(edit occupants, id, resource.address) }
  @resources.swap_remove(id)
}

pub fn Inventory.rename(edit self, id: Id, to: Address) {
  claim succeeds
    == ((old @resources).has(id)
      and (old @resources)[id].address.kind == to.kind
      and every other: Id { not is_at(old @resources, other, to) })

  // Only that resource's name changes.
  claim if succeeds {
    is_at(@resources, id, to)
      and identical(@resources[id].properties, (old @resources)[id].properties)
  }

  claim every other: Id {
    other == id or identical(@resources.get(other), (old @resources).get(other))
  }

  claim @last_number == old @last_number
  claim if fails { identical(@resources, old @resources) }

  resource = @resources.get(id) else fail Refusal.missing(id)
  if resource.address.kind != to.kind { fail Refusal.other_kind }

  if @occupants is none { @occupants = occupants_of(@resources) }
  edit occupants = @occupants else panic("it was just worked out")
  if occupants.get(to)?.first() is some(other) {
    prove occupies(occupants, other, to) and is_at(old @resources, other, to)
    fail Refusal.name_taken(other)
  }

  vacate(edit occupants, id, resource.address)
  occupy(edit occupants, id, to)
  @resources[id].address = to
}

// An old resource and its replacement share an address, so this can be false while a script runs.
pub spec fn has_unique_addresses(resources: Resources) -> Bool {
  every a: Id, b: Id {
    if resources.has(a) and is_at(resources, b, resources[a].address) { a == b }
  }
}

pub spec fn is_at(resources: Resources, id: Id, address: Address) -> Bool {
  resources.has(id) and resources[id].address == address
}

// `named` is the same properties, with each id's address in its place.
spec fn are_named(
  properties: Properties<Id>,
  named: Properties<Address>,
  resources: Resources,
) -> Bool {
  opaque
  values.are_alike(properties, named, (id, address) => is_at(resources, id, address))
}

// The layout has these resources and no others.
pub spec fn describes(layout: Layout, resources: Resources) -> Bool {
  (every _, resource in resources {
    layout.has(resource.address)
      and are_named(resource.properties, layout[resource.address], resources)
  })
    and every address, _ in layout {
      any _, resource in resources { resource.address == address }
    }
}

// The resources are what was declared, but for the order in `copies_from`.
pub spec fn are_as_declared(wanted: Layout, resources: Resources) -> Bool {
  opaque
  any current: Layout {
    describes(current, resources) and is_as_declared(wanted, current)
  }
}

// Returns every id, in the alphabetical order of the resources' addresses.
pub fn Inventory.ids_by_address(self) -> List<Id> {
  claim every id: Id { result.has(id) == @resources.has(id) }

  @resources.keys().sorted_by(id => @resources[id].address)
}

pub fn Inventory.layout(self) -> Layout {
  proved require has_unique_addresses(@resources)
  claim describes(result, @resources)

  var layout = Layout()
  ids = @ids_by_address()
  for at, id in ids {
    invariant every done in ids[..at] { layout.has(@resources[done].address) }
    invariant every address, named in layout {
      any _, resource in @resources {
        resource.address == address and are_named(resource.properties, named, @resources)
      }
    }

    layout[@resources[id].address] = @named(@resources[id].properties)
  }

  // This isn't needed, but it spares the prover a long search.
  prove every id, resource in @resources { ids.has(id) and layout.has(resource.address) }
  layout
}

fn Inventory.named(self, properties: Properties<Id>) -> Properties<Address> {
  proved require every target: Id {
    if links_to(properties, target) { @resources.has(target) }
  }

  claim are_named(properties, result, @resources)

  values.map_links(properties, target => @resources[target].address)
}

// Returns the id at each address.
pub fn Inventory.ids(self) -> Map<Address, Id> {
  proved require has_unique_addresses(@resources)
  claim every address: Address, id: Id {
    (result.get(address) == id) == is_at(@resources, id, address)
  }

  Map.of_pairs(@resources.map((id, resource) => (resource.address, id)))
}
