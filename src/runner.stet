// Applies a script to an inventory, filling in each placeholder as its resource is created.
import ./fixed { Fixed }
import ./inventory {
  Inventory, OutOfIds, Refusal, Resource, Resources, has_unique_addresses, is_at,
}
import ./inventory_file
import ./meaning { State }
import ./script { Changes, Handle, Script, Step }
import ./values { Address, Id, Properties, Value }

// A mistake in the names that a step uses. The inventory finds the other kinds, as a Refusal.
type Problem = not_created_yet(Address) | created_twice | other_resource(actual: Address)

// What's wrong with a script.
pub type Rejection = stale | bad_step(number: Int, message: Text) | shared_address(Address)

// The log has a line for each step, with its real id. `states` has the start, and what each step
// left.
pub data Outcome { inventory: Inventory, log: List<Text>, states: ProofOnly<List<State>> }

type Run { inventory: Inventory, created: Map<Address, Id> = Map() }

spec fn Run.state(self) -> State { State { resources: @inventory.resources, created: @created } }

// The caller's inventory is left alone, so a script that's rejected partway through has no effect.
pub fn apply(script: Script, take before: Inventory, fixed: Fixed) -> Outcome {
  claim if succeeds { script.fingerprint == inventory_file.fingerprint(before) }
  claim if succeeds { has_unique_addresses(result.inventory.resources) }
  claim if succeeds { result.inventory.last_number >= before.last_number }
  claim if script.only_renames() { never fails OutOfIds }
  claim if succeeds and script.steps.is_empty() { identical(result.inventory, before) }

  // Every step is carried out, in order, and nothing else is done.
  claim if succeeds {
    meaning.is_run(result.states, before.resources, script.steps, fixed)
      and identical(result.states[script.steps.size].resources, result.inventory.resources)
      and result.log.size == script.steps.size
  }

  if script.fingerprint != inventory_file.fingerprint(before) { fail Rejection.stale }

  var run = Run { inventory: before }, log = List<Text>()
  spec var states: List<State> = [run.state()]
  for at, step in script.steps {
    // The steps so far have been carried out, and the run is where they left it.
    invariant meaning.is_run(states, (old before).resources, script.steps[..at], fixed)
    invariant identical(states[at], run.state()) and log.size == at
    invariant run.inventory.last_number >= (old before).last_number

    line = run.perform(step, fixed) catch failure {
      reason = match failure {
        Problem(problem) => problem.text()
        Refusal(refusal) => run.describe(refusal)
        OutOfIds(out_of_ids) => fail out_of_ids
      }

      fail Rejection.bad_step(at + 1, "{step.heading()}: {reason}")
    }

    log.push(line)
    spec states += [run.state()]
  }

  check_addresses(run.inventory.resources)
  Outcome { inventory: take run.inventory, log, states: proof_only(states) }
}

// What the inventory's file should now hold.
pub data Applied { contents: Text, log: List<Text> }

// A script with no steps leaves the file as it was, comments and all.
pub fn apply_to_file(script: Script, contents: Str, fixed: Fixed) -> Applied {
  claim if succeeds and script.steps.is_empty() { result.contents == contents }
  claim if succeeds {
    inventory_file.parse(contents) returns before
      and apply(script, before, fixed) returns outcome
      and inventory_file.parse(result.contents) returns after
      and after.resources == outcome.inventory.resources
      and after.last_number == outcome.inventory.last_number
  }

  outcome = apply(script, inventory_file.parse(contents), fixed)
  if script.steps.is_empty() { return Applied { contents, log: [] } }
  Applied { contents: inventory_file.checked_text(outcome.inventory), log: take outcome.log }
}

// An old resource and its replacement share an address, but only until the script ends.
fn check_addresses(resources: Resources) {
  claim succeeds == has_unique_addresses(resources)

  var addresses = Set<Address>()
  for _, resource in resources {
    invariant every seen, earlier in resources { _rest.has(seen) or addresses.has(earlier.address) }
    invariant every address in addresses {
      any seen, earlier in resources { not _rest.has(seen) and earlier.address == address }
    }

    invariant every a: Id, b: Id {
      if resources.has(a) and is_at(resources, b, resources[a].address) {
        a == b or _rest.has(a) or _rest.has(b)
      }
    }

    if not addresses.add(resource.address) { fail Rejection.shared_address(resource.address) }
  }
}

fn Run.perform(edit self, step: Step, fixed: Fixed) -> Text {
  claim if succeeds { (old self).state().leads_to(@state(), step, fixed) }
  claim if step is :rename(_, _, _) { never fails OutOfIds }

  match step {
    :create(address, properties) => {
      if @created.has(address) { fail Problem.created_twice }
      id = @inventory.create(Resource { address, properties: @filled_properties(properties) })
      @created[address] = id
      "created {address} {id}"
    }
    :update(address, target, changes) => {
      id = @id_of(target)
      @check_address(id, address)
      @inventory.update(id, @changed_properties(id, changes), fixed)
      "updated {address} {id}"
    }
    :delete(address, id) => {
      @check_address(id, address)
      @inventory.delete(id)
      "deleted {address} {id}"
    }
    :rename(address, id, to) => {
      @check_address(id, address)
      @inventory.rename(id, to)

      // Later steps use the new name, even in a placeholder.
      if @created.get(address) == id {
        @created.swap_remove(address)
        @created[to] = id
      }

      "renamed {address} {id} to {to}"
    }
  }
}

fn Run.id_of(self, handle: Handle) -> Id {
  match handle {
    :known(id) => id
    :placeholder(address) => @created.get(address) else fail Problem.not_created_yet(address)
  }
}

fn Run.filled(self, value: Value<Handle>) -> Value<Id> {
  claim if succeeds { meaning.is_filled(value, result, @created) }

  value.map_links(handle => @id_of(handle))
}

fn Run.filled_properties(self, properties: Properties<Handle>) -> Properties<Id> {
  claim if succeeds { meaning.are_filled(properties, result, @created) }

  values.map_links(properties, handle => @id_of(handle))
}

// A reviewer goes by the address, so a step mustn't name one resource and act on another.
fn Run.check_address(self, id: Id, address: Address) {
  resource = @inventory.resources.get(id) else fail Refusal.missing(id)
  if resource.address != address { fail Problem.other_resource(resource.address) }
}

fn Run.changed_properties(self, id: Id, changes: Changes) -> Properties<Id> {
  require @inventory.resources.has(id)
  claim if succeeds {
    meaning.are_made(changes, @inventory.resources[id].properties, result, @created)
  }

  var properties = copy @inventory.resources[id].properties
  for name, change in changes {
    invariant every done: Text {
      match changes.get(done) {
        some(:set(value)) if not _rest.has(done) =>
          properties.has(done) and meaning.is_filled(value, properties[done], @created)
        some(:unset) if not _rest.has(done) => not properties.has(done)
        else => properties.get(done) == @inventory.resources[id].properties.get(done)
      }
    }

    match change {
      :set(value) => properties[name] = @filled(value)
      :unset => { properties.swap_remove(name) }
    }
  }

  properties
}

fn Run.describe(self, refusal: Refusal) -> Text {
  match refusal {
    :missing(id) => "no resource has the id {id}"
    :still_referred_to(id) => "{@inventory.resources[id].address} {id} still refers to it"
    :fixed_property(name) => "{name} can't be changed in place"
    :other_kind => "a resource's kind can't be changed"
    :name_taken(id) => "{id} has that name already"
  }
}

Problem is Shown {
  fn text(self) -> Text {
    match self {
      :not_created_yet(address) => "no earlier step creates {address}"
      :created_twice => "an earlier step has created it"
      :other_resource(actual) => "that id belongs to {actual}"
    }
  }
}

pub Rejection is Shown {
  fn text(self) -> Text {
    match self {
      :stale => "the inventory isn't the one that this script was planned for, so plan again"
      :bad_step(number, message) => "step {number}, {message}"
      :shared_address(address) => "the script would leave two resources named {address}"
    }
  }
}
