// Lowers the difference between two layouts to steps: creates, then updates, then deletes. So a
// replacement exists before anything is pointed at it, and by the time that the old resource is
// deleted, only others that are being deleted can still refer to it.
part proofs/planner

import ./fixed { Fixed }
import ./ordering { Need, firmly_needs, is_ring }
import ./plan_rules {
  creates_before_using, has_handle, has_placeholder, holds_firmly, is_created, is_deleted,
  is_released, names_nothing_fixed, releases_before_deleting, sets_handle, updates_nothing_fixed,
  writes_id, writes_no_deleted_id,
}
import ./replacements { Reason, Replacements }
import ./script { Change, Changes, Handle, Step }
import ./values { Address, Id, Layout, Properties, Value, holds, is_closed }

// Why a step is in the plan.
pub type Purpose =
  | add              // Creates a newly declared resource.
  | replace(Reason)  // Creates the replacement for an existing one.
  | complete         // Sets what had to be left out of a create, because of a cycle.
  | change           // Updates a resource in place.
  | detach           // Breaks a cycle among resources that are about to be deleted.
  | retire           // Deletes a resource that has been replaced.
  | remove           // Deletes a resource that's no longer declared.

pub data Planned { step: Step, purpose: Purpose }

// A ring of resources that hold each other's ids in fixed properties.
pub type Impossible = cant_create(List<Address>) | cant_delete(List<Address>)

type Planner {
  wanted: read Layout,
  current: read Layout,
  ids: read Map<Address, Id>,
  fixed: read Fixed,
  replaced: Replacements,
}

// `ids` has the id of each resource in `current`.
pub fn plan(wanted: Layout, current: Layout, ids: Map<Address, Id>, fixed: Fixed) -> List<Planned> {
  proved require is_closed(wanted)
  proved require every a, id in ids {
    every b, other in ids { a == b or id != other }
  }

  // Nothing is deleted while another resource still refers to it.
  claim if succeeds { releases_before_deleting(result, current, ids) }
  claim if succeeds { writes_no_deleted_id(result) }

  // A placeholder is only used after its create.
  claim if succeeds { creates_before_using(result) }

  // No update sets or unsets a fixed property.
  claim if succeeds { updates_nothing_fixed(result, fixed) }

  // Whatever is new or replaced is created, and nothing else is.
  spec replaced = replacements.find(wanted, current, fixed)
  claim if succeeds {
    every address: Address {
      is_created(result, result.size, address)
        == (wanted.has(address) and (not current.has(address) or replaced.has(address)))
    }
  }

  // Whatever is replaced or no longer declared is deleted, and nothing else is.
  claim if succeeds {
    every address: Address {
      is_deleted(result, address)
        == (current.has(address) and (not wanted.has(address) or replaced.has(address)))
    }
  }

  // It only gives up at a real ring, whose members all have to be created, or all deleted.
  claim if fails :cant_create(ring) {
    is_ring(ring, (holder, target) => holds_firmly(wanted, fixed, holder, target))
      and every member in ring { not current.has(member) or replaced.has(member) }
  }

  claim if fails :cant_delete(ring) {
    is_ring(
      ring,
      (holder, target) => holder != target and holds_firmly(current, fixed, holder, target),
    ) and every member in ring { not wanted.has(member) or replaced.has(member) }
  }

  // There's nothing to do for an inventory that's as declared.
  claim if values.is_as_declared(wanted, current) { succeeds and result.is_empty() }

  planner = Planner {
    wanted,
    current,
    ids,
    fixed,
    replaced: replacements.find(wanted, current, fixed),
  }

  creates = planner.creates()
  updates = planner.updates()
  deletes = planner.deletes()
  proof after_updates(planner, creates, updates, deletes)
  creates + updates + deletes
}

fn Planner.is_kept(self, address: Address) -> Bool {
  @wanted.has(address) and @current.has(address) and not @replaced.has(address)
}

fn Planner.with_handles(self, value: Value<Address>) -> Value<Handle> {
  claim every target: Address {
    if result.mentions(Handle.placeholder(target)) {
      value.mentions(target) and not @is_kept(target)
    }
  }

  claim every id: Id {
    if result.mentions(Handle.known(id)) { @is_kept_id(id) }
  }

  value.map_links(target => {
    if @is_kept(target) { Handle.known(@ids[target]) } else { Handle.placeholder(target) }
  })
}

// Returns the resources of `wanted` that have to be created, or those of `current` that have to go.
fn Planner.not_kept(self, layout: Layout) -> List<Address> {
  claim result.all_distinct(address => address)
  claim every address: Address {
    result.has(address) == (layout.has(address) and not @is_kept(address))
  }

  claim if @has_nothing_to_do() and (layout == @wanted or layout == @current) { result.is_empty() }

  layout.keys().filter(address => not @is_kept(address))
}

fn Planner.creates(self) -> List<Planned> {
  proved require is_closed(@wanted)
  claim if succeeds { @creates_all(result) }
  claim if succeeds { @writes_only_kept(result) and has_no_delete(result) }
  claim if succeeds { updates_nothing_fixed(result, @fixed) }
  claim if @has_nothing_to_do() { succeeds and result.is_empty() }
  claim if fails problem {
    problem is :cant_create(ring)
      and is_ring(ring, (holder, target) => holds_firmly(@wanted, @fixed, holder, target))
      and every member in ring { @is_new(member) }
  }

  addresses = @not_kept(@wanted)
  order = ordering.order(addresses, needs_of(addresses, @wanted, @fixed)) catch ring {
    fail Impossible.cant_create(ring.members)
  }

  var unborn = Set.of(addresses), creates = List<Planned>(), completions = List<Planned>()
  for at, address in order {
    invariant creates.size == at
    invariant every done in 0..at {
      creates[done].step is :create(made, _) and made == order[done]
    }

    invariant every other: Address {
      unborn.has(other) == (@is_new(other) and not order[..at].has(other))
    }

    invariant creates_before_using(creates) and @can_follow_creates(completions)
    invariant @writes_only_kept(creates) and @writes_only_kept(completions)

    (properties, later) = @split(address, unborn)
    unborn.swap_remove(address)
    purpose: Purpose = if @replaced.get(address) is some(reason) { :replace(reason) } else { :add }
    creates.push(Planned { step: :create(address, properties), purpose })
    if not later.is_empty() {
      step = Step.update(address, :placeholder(address), later)
      completions.push(Planned { step, purpose: :complete })
    }
  }

  proof after_creates(self, creates, completions)
  creates + completions
}

// Splits a new resource's properties into those that its create can set, and those that have to
// wait.
fn Planner.split(self, address: Address, unborn: Set<Address>) -> (Properties<Handle>, Changes) {
  proved require is_closed(@wanted)
  proved require every target in unborn { not holds_firmly(@wanted, @fixed, address, target) }
  claim names_nothing_fixed(result.1, address, @fixed)
  claim every target: Address {
    if has_handle(result.0, :placeholder(target)) { @is_new(target) and not unborn.has(target) }
  }

  claim every target: Address {
    if sets_handle(result.1, :placeholder(target)) { @is_new(target) }
  }

  claim every id: Id {
    if has_handle(result.0, :known(id)) or sets_handle(result.1, :known(id)) { @is_kept_id(id) }
  }

  var properties = Properties<Handle>(), later = Changes()
  for name, value in @wanted[address] {
    prove every target: Address {
      value.mentions(target) == holds(@wanted, address, name, target)
    }

    if value.links().any(target => unborn.has(target)) {
      later[name] = :set(@with_handles(value))
    } else {
      properties[name] = @with_handles(value)
    }
  }

  (properties, later)
}

fn Planner.updates(self) -> List<Planned> {
  proved require is_closed(@wanted)
  proved require replacements.can_keep_the_rest(@wanted, @current, @fixed, @replaced)
  claim updates_nothing_fixed(result, @fixed)
  claim @can_follow_creates(result)
  claim @writes_only_kept(result) and has_no_delete(result) and @releases_doomed(result)
  claim if @has_nothing_to_do() { result.is_empty() }

  var updates = List<Planned>()
  for address, _ in @wanted {
    invariant @can_follow_creates(updates)
    invariant @writes_only_kept(updates) and has_no_delete(updates)
    invariant every holder: Address, name: Text {
      if not _rest.has(holder) and @is_kept(holder) and @holds_doomed(holder, name) {
        is_released(updates, updates.size, @ids.get(holder), name)
      }
    }

    if not @is_kept(address) { continue }
    changes = @changes(address)
    if changes.is_empty() { continue }
    updates.push(Planned {
      step: :update(address, :known(@ids[address]), changes),
      purpose: :change,
    })
  }

  updates
}

fn Planner.changes(self, address: Address) -> Changes {
  proved require is_closed(@wanted), @is_kept(address)
  proved require replacements.can_keep_the_rest(@wanted, @current, @fixed, @replaced)
  claim names_nothing_fixed(result, address, @fixed)
  claim if @has_nothing_to_do() { result.is_empty() }
  claim every target: Address {
    if sets_handle(result, :placeholder(target)) { @is_new(target) }
  }

  claim every id: Id {
    if sets_handle(result, :known(id)) { @is_kept_id(id) }
  }

  claim every name: Text {
    if @holds_doomed(address, name) { result.has(name) }
  }

  before = @current[address]
  after = @wanted[address]
  var changes = Changes()
  for name, value in after {
    invariant every done, _ in after {
      if @holds_doomed(address, done) { _rest.has(done) or changes.has(done) }
    }

    prove every target: Address {
      value.mentions(target) == holds(@wanted, address, name, target)
    }

    is_different = not before.has(name) or values.differ(name, before[name], value)
    if is_different or value.links().any(target => @replaced.has(target)) {
      changes[name] = :set(@with_handles(value))
    }
  }

  for name, _ in before {
    invariant every done, _ in before {
      if @holds_doomed(address, done) {
        changes.has(done) or (_rest.has(done) and not after.has(done))
      }
    }

    if not after.has(name) { changes[name] = :unset }
  }

  changes
}

// Takes resources down in the reverse of an order in which they could be built.
fn Planner.deletes(self) -> List<Planned> {
  claim if succeeds { @can_follow_creates(result) }
  claim if succeeds { @writes_only_kept(result) and @deletes_all(result) }
  claim if succeeds { updates_nothing_fixed(result, @fixed) }
  claim if fails problem {
    problem is :cant_delete(ring)
      and is_ring(
        ring,
        (holder, target) => holder != target and holds_firmly(@current, @fixed, holder, target),
      )
      and every member in ring { @is_doomed(member) }
  }

  claim if @has_nothing_to_do() { succeeds and result.is_empty() }

  addresses = @not_kept(@current).reversed()

  // Referring to itself doesn't keep a resource from being deleted.
  needs = needs_of(addresses, @current, @fixed).filter(need => need.holder != need.target)
  built = ordering.order(addresses, needs) catch ring { fail Impossible.cant_delete(ring.members) }
  order = built.reversed()
  prove every at in 0..order.size {
    every earlier in 0..at {
      order[at] != order[earlier] and not firmly_needs(needs, order[at], order[earlier])
    }
  }

  var gone = Set<Address>(), detaches = List<Planned>(), deletes = List<Planned>()
  for at, address in order {
    invariant every other: Address { gone.has(other) == order[..at].has(other) }
    invariant @are_detaches(detaches, order[..at]) and @are_deletes(deletes, order[..at])
    invariant has_no_delete(detaches) and @writes_only_kept(detaches) and @writes_only_kept(deletes)
    invariant @can_follow_creates(detaches) and @can_follow_creates(deletes)
    invariant updates_nothing_fixed(detaches, @fixed)

    prove every target in gone { not holds_firmly(@current, @fixed, address, target) }
    earlier = unset_links(@current[address], gone)
    prove names_nothing_fixed(earlier, address, @fixed)
    gone.add(address)
    id = @ids[address]
    if not earlier.is_empty() {
      detaches.push(Planned { step: :update(address, :known(id), earlier), purpose: :detach })
    }

    purpose: Purpose = if @wanted.has(address) { :retire } else { :remove }
    deletes.push(Planned { step: :delete(address, id), purpose })
  }

  proof after_detaches(self, order, detaches, deletes)
  detaches + deletes
}

// Unsets each property that links to one of the targets.
fn unset_links(properties: Properties<Address>, targets: Set<Address>) -> Changes {
  claim every _, change in result { change is :unset }
  claim every name: Text {
    result.has(name)
      == (properties.has(name) and any target in targets { properties[name].mentions(target) })
  }

  var changes = Changes()
  for name, value in properties {
    if value.links().any(target => targets.has(target)) { changes[name] = :unset }
  }

  changes
}

// A fixed property can't be set after a create or unset before a delete, so its needs are firm.
fn needs_of(holders: [Address], layout: Layout, fixed: Fixed) -> List<Need> {
  claim every holder: Address, target: Address {
    firmly_needs(result, holder, target)
      == (holders.has(holder) and holds_firmly(layout, fixed, holder, target))
  }

  var needs = List<Need>()
  for holder in holders { needs.append(needs_of_one(holder, layout, fixed)) }

  needs
}

fn needs_of_one(holder: Address, layout: Layout, fixed: Fixed) -> List<Need> {
  claim every need in result {
    need.holder == holder and (not need.is_firm or holds_firmly(layout, fixed, holder, need.target))
  }

  claim every target: Address {
    if holds_firmly(layout, fixed, holder, target) { firmly_needs(result, holder, target) }
  }

  var needs = List<Need>()
  properties = layout[holder]
  for name, value in properties {
    invariant every need in needs {
      need.holder == holder
        and (not need.is_firm or holds_firmly(layout, fixed, holder, need.target))
    }

    invariant every done: Text, target: Address {
      if fixed.has(holder.kind, done) and holds(layout, holder, done, target) {
        _rest.has(done) or firmly_needs(needs, holder, target)
      }
    }

    is_firm = fixed.has(holder.kind, name)
    needs.append(value.links().map(target => Need { holder, target, is_firm }))
  }

  needs
}

pub Impossible is Shown {
  fn text(self) -> Text {
    (verb, ring) = match self {
      :cant_create(ring) => ("created", ring)
      :cant_delete(ring) => ("deleted", ring)
    }

    path = ring.map(address => "{address}").join(" -> ")
    "none of these can be {verb} first, since each holds the next one's id in a fixed property: "
      + "{path} -> {ring[0]}"
  }
}
