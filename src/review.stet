// Writes a plan out for its reviewer, with a summary, why each step is there, and what it replaces.
import ./fixed { Fixed }
import ./inventory { Inventory }
import ./inventory_file
import ./plan { Plan }
import ./planner { Planned }
import ./script { Handle, Remarks, Script, Step }
import ./slips
import ./syntax
import ./values { Address, Id, Layout, Properties, Value }

// `original` is from before the renames, so its resources are looked up by id and not by name.
pub fn text(plan: Plan, original: Inventory, fixed: Fixed) -> Text {
  steps = plan.renames.map(rename => rename.step()) + plan.planned.map(planned => planned.step)
  body = Script { fingerprint: inventory_file.fingerprint(original), steps }.text(at => {
    if plan.renames.get(at) is some(rename) {
      Remarks { above: "Rename {rename.from} to {rename.to}." }
    } else {
      remarks_on(plan.planned[at - plan.renames.size], plan, original)
    }
  })

  warnings = pasted_id_warnings(plan)
    + misspelling_warnings(plan, unused_entries(fixed, plan.wanted, original))
  notes = warnings.map(warning => "# Warning: {warning}\n").join("")
  "# {summary(plan)}\n{notes}{body}"
}

// An id that was pasted into a text isn't a reference, though its author may have meant it as one.
// It can't be refused, since a host's name may happen to be spelled the same.
fn pasted_id_warnings(plan: Plan) -> List<Text> {
  var deleted = Map<Text, Address>(), found = Set<Text>()
  for planned in plan.planned {
    if planned.step is :delete(address, id) { deleted[id.word] = address }
  }

  for holder, properties in plan.wanted {
    for name, value in properties {
      for word in value.literals().flat_map(text => syntax.names_in(text)) {
        address = deleted.get(word) else continue
        found.add("{holder}.{name} has {word} as plain text, and that {address} is deleted below.")
      }
    }
  }

  found.keys()
}

// The fixed list may be a provider's whole manual, so being unused doesn't make an entry suspect.
fn misspelling_warnings(plan: Plan, unused: [Text]) -> List<Text> {
  var changed = Set<Text>()
  for planned in plan.planned {
    :update(address, _, changes) = planned.step else continue
    for name, _ in changes { changed.add("{address.kind}.{name}") }
  }

  slips.pairs(changed.keys(), unused).map(((property, entry)) => {
    "{property} is changed in place, and the fixed list has {entry}, which nothing uses."
  })
}

// Returns the fixed entries whose property no resource of that kind has, or is declared to have.
fn unused_entries(fixed: Fixed, wanted: Layout, original: Inventory) -> List<Text> {
  var unused = Set<Text>()
  for kind, names in fixed.by_kind {
    for name in names { unused.add("{kind}.{name}") }
  }

  for address, properties in wanted {
    for name, _ in properties { unused.swap_remove("{address.kind}.{name}") }
  }

  for _, resource in original.resources {
    for name, _ in resource.properties { unused.swap_remove("{resource.address.kind}.{name}") }
  }

  unused.keys()
}

fn summary(plan: Plan) -> Text {
  if plan.size() == 0 { return "No steps: the inventory is as declared." }

  renamed = plan.renames.size
  added = plan.planned.count(planned => planned.purpose is :add)
  changed = plan.planned.count(planned => planned.purpose is :change)
  replaced = plan.planned.count(planned => planned.purpose is :replace(_))
  removed = plan.planned.count(planned => planned.purpose is :remove)
  start = if renamed == 0 { "" } else { "{renamed.with_commas()} to rename, " }
  "{start}{added.with_commas()} to add, {changed.with_commas()} to change in place, "
    + "{replaced.with_commas()} to replace and {removed.with_commas()} to remove, "
    + "in {plan.size().with_noun("step", "steps")}."
}

fn remarks_on(planned: Planned, plan: Plan, original: Inventory) -> Remarks {
  address = planned.step.address()
  var remarks = Remarks { above: explanation(planned, plan.wanted) }
  if plan.ids.get(address) is some(id) and plan.wanted.get(address) is some(after) {
    remarks.beside = old_values(planned.step, original.resources[id].properties, after)
  }

  remarks
}

fn explanation(planned: Planned, wanted: Layout) -> Text {
  address = planned.step.address()
  why = match planned.purpose {
    :add => "Add {address}."
    :replace(reason) => match reason.cause {
      :changes => "Replace {address}: {reason.property} is fixed, and changes."
      :needs_new_id(target) => {
        "Replace {address}: {reason.property} is fixed, and needs the id of the new {target}."
      }
    }
    :complete => "Finish {address}, now that the ids that it needs exist."
    :change => "Change {address} in place."
    :detach => "Detach {address}, to break a cycle among the resources that are to be deleted."
    :retire => "Delete the old {address}, which has been replaced."
    :remove => "Remove {address}, which is no longer declared."
  }

  :create(_, properties) = planned.step else return why
  later = wanted[address].keys().filter(name => not properties.has(name))
  if later.is_empty() { why } else { "{why} A cycle puts off setting {later.join(", ")}." }
}

// Says what each property that a step changes used to be. `after` is the whole declaration.
fn old_values(step: Step, before: Properties<Id>, after: Properties<Address>) -> Map<Text, Text> {
  var remarks = Map<Text, Text>()
  match step {
    :create(_, properties) => {
      for name, value in properties {
        if is_new_value(before, name, value) { remarks[name] = was(before, name) }
      }

      for name, _ in before {
        if not after.has(name) { remarks[name] = was(before, name) }
      }
    }
    :update(_, _, changes) => for name, change in changes {
      if change is :set(value) and not is_new_value(before, name, value) { continue }
      remarks[name] = was(before, name)
    }
    :delete(_, _) | :rename(_, _, _) => {}
  }

  remarks
}

fn is_new_value(before: Properties<Id>, name: Str, value: Value<Handle>) -> Bool {
  previous = before.get(name) else return true
  values.differ(name, previous.map_links(id => Handle.known(id)), value)
}

fn was(before: Properties<Id>, name: Str) -> Text {
  if before.get(name) is some(value) { "was {syntax.value_text(value)}" } else { "wasn't set" }
}
