// Lowers the difference between two layouts to steps: creates, then updates, then deletes. So a
// replacement exists before anything is pointed at it, and by the time that the old resource is
// deleted, only others that are being deleted can still refer to it.
import ./fixed { Fixed }
import ./ordering { Need }
import ./replacements { Reason, Replacements }
import ./script { Change, Changes, Handle, Step }
import ./values { Address, Id, Layout, Properties, Value }

// Why a step is in the plan.
pub type Purpose =
  | add              // Creates a newly declared resource.
  | replace(Reason)  // Creates the replacement for an existing one.
  | complete         // Sets what had to be left out of a create, because of a cycle.
  | change           // Updates a resource in place.
  | detach           // Breaks a cycle among resources that are about to be deleted.
  | retire           // Deletes a resource that has been replaced.
  | remove           // Deletes a resource that's no longer declared.

pub data Planned { step: Step, purpose: Purpose }

// A ring of resources that hold each other's ids in fixed properties.
pub type Impossible = cant_create(List<Address>) | cant_delete(List<Address>)

type Planner {
  wanted: read Layout,
  current: read Layout,
  ids: read Map<Address, Id>,
  fixed: read Fixed,
  replaced: Replacements,
}

// `ids` has the id of each resource in `current`.
pub fn plan(wanted: Layout, current: Layout, ids: Map<Address, Id>, fixed: Fixed) -> List<Planned> {
  // A resource that's still declared is only deleted, or created anew, if its replacement is
  // forced.
  claim if succeeds {
    every planned in result {
      if planned.step.created_or_deleted() is some(address)
          and wanted.has(address)
          and current.has(address) {
        replacements.find(wanted, current, fixed).has(address)
      }
    }
  }

  // There's nothing to do for an inventory that's as declared.
  claim if wanted == current { succeeds and result.is_empty() }

  planner = Planner {
    wanted,
    current,
    ids,
    fixed,
    replaced: replacements.find(wanted, current, fixed),
  }

  planner.creates() + planner.updates() + planner.deletes()
}

spec fn Planner.spares_kept(self, steps: [Planned]) -> Bool {
  every planned in steps {
    if planned.step.created_or_deleted() is some(address) { not @is_kept(address) }
  }
}

spec fn Planner.is_settled(self) -> Bool { @wanted == @current and @replaced.is_empty() }

fn Planner.is_kept(self, address: Address) -> Bool {
  @wanted.has(address) and @current.has(address) and not @replaced.has(address)
}

fn Planner.with_handles(self, value: Value<Address>) -> Value<Handle> {
  value.map_links(target => {
    if @is_kept(target) { Handle.known(@ids[target]) } else { Handle.placeholder(target) }
  })
}

fn Planner.creates(self) -> List<Planned> {
  claim if succeeds { @spares_kept(result) }
  claim if @is_settled() { succeeds and result.is_empty() }

  addresses = @wanted.keys().filter(address => not @is_kept(address))
  order = ordering.order(addresses, needs_of(addresses, @wanted, @fixed)) catch ring {
    fail Impossible.cant_create(ring.members)
  }

  var unborn = Set.of(addresses), creates = List<Planned>(), completions = List<Planned>()
  for address in order {
    var properties = Properties<Handle>(), later = Changes()
    for name, value in @wanted[address] {
      if value.links().any(target => unborn.has(target)) {
        later[name] = :set(@with_handles(value))
      } else {
        properties[name] = @with_handles(value)
      }
    }

    unborn.swap_remove(address)
    purpose: Purpose = if @replaced.get(address) is some(reason) { :replace(reason) } else { :add }
    creates.push(Planned { step: :create(address, properties), purpose })
    if not later.is_empty() {
      step = Step.update(address, :placeholder(address), later)
      completions.push(Planned { step, purpose: :complete })
    }
  }

  creates + completions
}

fn Planner.updates(self) -> List<Planned> {
  claim @spares_kept(result)
  claim if @is_settled() { result.is_empty() }

  var updates = List<Planned>()
  for address, properties in @wanted {
    if not @is_kept(address) { continue }
    changes = @changes(@current[address], properties)
    if changes.is_empty() { continue }
    updates.push(Planned {
      step: :update(address, :known(@ids[address]), changes),
      purpose: :change,
    })
  }

  updates
}

fn Planner.changes(self, before: Properties<Address>, after: Properties<Address>) -> Changes {
  claim if before == after and @replaced.is_empty() { result.is_empty() }

  var changes = Changes()
  for name, value in after {
    if before.get(name) != value or value.links().any(target => @replaced.has(target)) {
      changes[name] = :set(@with_handles(value))
    }
  }

  for name, _ in before {
    if not after.has(name) { changes[name] = :unset }
  }

  changes
}

// Takes resources down in the reverse of an order in which they could be built.
fn Planner.deletes(self) -> List<Planned> {
  claim if succeeds { @spares_kept(result) }
  claim if @is_settled() { succeeds and result.is_empty() }

  addresses = @current.keys().filter(address => not @is_kept(address)).reversed()

  // Referring to itself doesn't keep a resource from being deleted.
  needs = needs_of(addresses, @current, @fixed).filter(need => need.holder != need.target)
  order = ordering.order(addresses, needs) catch ring { fail Impossible.cant_delete(ring.members) }

  var gone = Set<Address>(), detaches = List<Planned>(), deletes = List<Planned>()
  for address in order.reversed() {
    var earlier = Changes()
    for name, value in @current[address] {
      if value.links().any(target => gone.has(target)) { earlier[name] = :unset }
    }

    gone.add(address)
    id = @ids[address]
    if not earlier.is_empty() {
      detaches.push(Planned { step: :update(address, :known(id), earlier), purpose: :detach })
    }

    purpose: Purpose = if @wanted.has(address) { :retire } else { :remove }
    deletes.push(Planned { step: :delete(address, id), purpose })
  }

  detaches + deletes
}

// A fixed property can't be set after a create or unset before a delete, so its needs are firm.
fn needs_of(holders: [Address], layout: Layout, fixed: Fixed) -> List<Need> {
  var needs = List<Need>()
  for holder in holders {
    for name, value in layout[holder] {
      is_firm = fixed.has(holder.kind, name)
      for target in value.links() { needs.push(Need { holder, target, is_firm }) }
    }
  }

  needs
}

pub Impossible is Shown {
  fn text(self) -> Text {
    (verb, ring) = match self {
      :cant_create(ring) => ("created", ring)
      :cant_delete(ring) => ("deleted", ring)
    }

    path = ring.map(address => "{address}").join(" -> ")
    "none of these can be {verb} first, since each holds the next one's id in a fixed property: "
      + "{path} -> {ring[0]}"
  }
}
