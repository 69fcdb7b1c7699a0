// The made-up inventory. Like a real provider, it refuses whatever would leave a reference dangling
// or change a fixed property, no matter who wrote the script.
import ./fixed { Fixed }
import ./values { Address, Id, Layout, Properties }

pub data Resource { address: Address, properties: Properties<Id> }

pub type Refusal = missing(Id) | still_referred_to(referrer: Id) | fixed_property(Text) | out_of_ids

// For each resource, the ones that refer to it.
type Referrers = Map<Id, Set<Id>>

pub type Inventory {
  pub readonly resources: Map<Id, Resource>,
  pub readonly last_number: Int,  // The number in the latest id, so that none is given out again.
  referrers: Referrers,
}
  // Whatever a resource refers to exists.
  claim every source: Id, target: Id {
    if refers(@resources, source, target) { @resources.has(target) }
  }
  claim every source: Id, target: Id {
    is_listed(@referrers, source, target) == refers(@resources, source, target)
  }

pub spec fn holds_id(properties: Properties<Id>, target: Id) -> Bool {
  any _, value in properties { value.mentions(target) }
}

pub spec fn refers(resources: Map<Id, Resource>, source: Id, target: Id) -> Bool {
  resources.has(source) and holds_id(resources[source].properties, target)
}

spec fn is_listed(referrers: Referrers, source: Id, target: Id) -> Bool {
  referrers.has(target) and referrers[target].has(source)
}

fn ids_in(properties: Properties<Id>) -> List<Id> {
  claim every target: Id { result.has(target) == holds_id(properties, target) }

  var ids = List<Id>()
  for _, value in properties { ids.append(value.links()) }
  ids
}

fn list_referrer(edit referrers: Referrers, referrer: Id, targets: [Id]) {
  claim every source: Id, target: Id {
    is_listed(referrers, source, target)
      == (is_listed(old referrers, source, target) or (source == referrer and targets.has(target)))
  }

  for id in targets { referrers.get_or_insert(id, Set()).add(referrer) }
}

fn unlist_referrer(edit referrers: Referrers, referrer: Id, targets: [Id]) {
  claim every source: Id, target: Id {
    is_listed(referrers, source, target)
      == (is_listed(old referrers, source, target)
        and not (source == referrer and targets.has(target)))
  }

  for id in targets {
    if edit referrers.get(id) is some(sources) { sources.swap_remove(referrer) }
  }
}

fn check_exist(resources: Map<Id, Resource>, ids: [Id]) {
  claim succeeds == every id in ids { resources.has(id) }

  for id in ids {
    if not resources.has(id) { fail Refusal.missing(id) }
  }
}

pub fn Inventory.new(take resources: Map<Id, Resource>, last_number: Int) -> Inventory {
  claim if succeeds { identical(result.resources, old resources) }

  var referrers = Referrers()
  for id, resource in resources {
    invariant every source: Id, target: Id {
      is_listed(referrers, source, target)
        == (not _rest.has(source) and refers(resources, source, target))
    }

    targets = ids_in(resource.properties)
    check_exist(resources, targets)
    list_referrer(edit referrers, id, targets)
  }

  Inventory { resources, last_number, referrers }
}

pub fn Inventory.create(edit self, take resource: Resource) -> Id {
  claim if succeeds {
    not (old @resources).has(result) and @resources.get(result) == old resource
  }

  claim if succeeds {
    every other: Id {
      other == result or identical(@resources.get(other), (old @resources).get(other))
    }
  }

  claim if fails { identical(@resources, old @resources) }

  targets = ids_in(resource.properties)
  check_exist(@resources, targets)
  loop {
    @last_number = @last_number.checked_add(1) else fail Refusal.out_of_ids
    id = Id { word: "{resource.address.kind}-{@last_number}" }
    if @resources.has(id) { continue }

    list_referrer(edit @referrers, id, targets)
    @resources[id] = resource
    return id
  }
}

// Gives a resource these properties in place of all that it had.
pub fn Inventory.update(edit self, id: Id, take properties: Properties<Id>, fixed: Fixed) {
  claim if succeeds {
    spec before = (old @resources)[id]
    spec after = @resources[id]
    after.address == before.address
      and identical(after.properties, old properties)
      and every name: Text {
        if fixed.has(before.address.kind, name) {
          after.properties.get(name) == before.properties.get(name)
        }
      }
  }

  claim every other: Id {
    other == id or identical(@resources.get(other), (old @resources).get(other))
  }

  claim if fails { identical(@resources, old @resources) }

  before = @resources.get(id) else fail Refusal.missing(id)
  if fixed.first_change(before.address.kind, before.properties, properties) is some(name) {
    fail Refusal.fixed_property(name)
  }

  targets = ids_in(properties)
  check_exist(@resources, targets)
  unlist_referrer(edit @referrers, id, ids_in(before.properties))
  list_referrer(edit @referrers, id, targets)
  @resources[id].properties = properties
}

pub fn Inventory.delete(edit self, id: Id) {
  claim succeeds
    == ((old @resources).has(id)
      and every other: Id { other == id or not refers(old @resources, other, id) })
  claim if succeeds { not @resources.has(id) } else { identical(@resources, old @resources) }
  claim every other: Id {
    other == id or identical(@resources.get(other), (old @resources).get(other))
  }

  resource = @resources.get(id) else fail Refusal.missing(id)
  if @referrers.get(id) is some(sources) {
    for source in sources {
      if source != id { fail Refusal.still_referred_to(source) }
    }
  }

  unlist_referrer(edit @referrers, id, ids_in(resource.properties))
  @resources.swap_remove(id)
}

// Returns every id, in the alphabetical order of the resources' addresses.
pub fn Inventory.ids_by_address(self) -> List<Id> {
  @resources.keys().sorted_by(id => @resources[id].address)
}

// Describes the inventory by address. No two resources may share one, as they do while a script
// runs.
pub fn Inventory.layout(self) -> Layout {
  Map.of(@ids_by_address(), id => {
    resource = @resources[id]
    (resource.address, values.map_links(resource.properties, target => @resources[target].address))
  })
}

// Returns the id at each address. As with `layout`, no two resources may share one.
pub fn Inventory.ids(self) -> Map<Address, Id> {
  Map.of_pairs(@resources.map((id, resource) => (resource.address, id)))
}
