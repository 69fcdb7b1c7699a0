// Compiles declarations to the text of a script, which is rehearsed before anyone sees it.
part proofs/compiler

import ./declarations { Declarations }
import ./fixed { Fixed }
import ./goal { is_reached }
import ./inventory { Inventory, are_as_declared, has_unique_addresses }
import ./inventory_file
import ./plan { Plan }
import ./renames
import ./review
import ./runner
import ./script { Script }
import ./values { Layout, is_as_declared }

pub fn compile(take declared: Declarations, original: Inventory, fixed: Fixed) -> Text {
  proved require declared.is_closed(), has_unique_addresses(original.resources)

  // The script, just as it's printed, has the renames and then the planner's steps, so their claims
  // hold of it.
  claim if succeeds {
    Plan(declared, original, fixed) returns plan
      and script.parse(result) returns printed
      and plan.has_steps(printed.steps)
  }

  // It's accepted, and leads to what was declared, with the values that stand.
  claim if succeeds {
    spec found = renames.find(declared, original.ids())
    spec renamed = if found.is_empty() { original } else { renames.applied(original, found) }
    goal.layout(declared, renamed.layout()) returns wanted
      and script.parse(result) returns printed
      and runner.apply(printed, original, fixed) returns outcome
      and are_as_declared(wanted, outcome.inventory.resources)
      and is_reached(declared, outcome.inventory.resources)
  }

  // A resource whose name is still declared is never deleted under another name.
  claim if succeeds {
    script.parse(result) returns printed
      and every rename in renames.find(declared, original.ids()) {
        if declared.layout.has(rename.from) {
          every step in printed.steps { not (step is :delete(_, id) and id == rename.id) }
        }
      }
  }

  // It has only the renames if nothing but names differs.
  claim if renames.find(declared, original.ids()) returns found
      and goal.layout(declared, renames.applied(original, found).layout()) returns wanted
      and are_as_declared(wanted, renames.applied(original, found).resources) {
    succeeds and script.parse(result).only_renames()
  }

  // It has no steps if the inventory is as declared.
  claim if is_reached(declared, original.resources) {
    succeeds and script.parse(result).steps.is_empty()
  }

  plan = Plan(declared, original, fixed)
  text = review.text(plan, original, fixed)
  printed = read_back(text, plan) else panic("the script doesn't say what was planned")
  Plan { wanted, .. } = take plan  // This frees the rest, to make room for the rehearsal.
  if not rehearse(printed, wanted, original, fixed) {
    panic("the plan doesn't do what was declared")
  }

  text
}

// Returns the script in this text, if it has just the plan's steps.
fn read_back(text: Str, plan: Plan) -> Script? {
  claim if result is some(found) {
    script.parse(text) returns printed
      and identical(found, printed)
      and plan.has_steps(printed.steps)
  }

  printed = script.parse(text) catch _ { return none }
  if printed.steps.size != plan.size() { return none }
  for at, rename in plan.renames {
    if printed.steps[at] != rename.step() { return none }
  }

  for at, planned in plan.planned {
    if printed.steps[plan.renames.size + at] != planned.step { return none }
  }

  printed
}

// Returns whether the script is accepted and leads to what was declared. Running out of ids isn't
// a bug in the plan, so that failure passes on to the user.
fn rehearse(printed: Script, wanted: Layout, before: Inventory, fixed: Fixed) -> Bool {
  claim if printed.only_renames() { succeeds }
  claim if succeeds and result {
    runner.apply(printed, before, fixed) returns outcome
      and are_as_declared(wanted, outcome.inventory.resources)
  }

  outcome = runner.apply(printed, before, fixed) catch runner.Rejection(_) { return false }
  matches(wanted, outcome.inventory.layout())
}

fn matches(wanted: Layout, current: Layout) -> Bool {
  claim result == is_as_declared(wanted, current)

  current.all((address, _) => wanted.has(address)) and wanted.all((address, after) => {
    current.get(address) is some(before)
      and before.all((name, _) => after.has(name))
      and after.all((name, value) => {
        before.get(name) is some(previous) and not values.differ(name, previous, value)
      })
  })
}
