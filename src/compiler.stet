// Compiles declarations to the text of a script, which is rehearsed before anyone sees it.
import ./declarations { Declarations }
import ./fixed { Fixed }
import ./inventory { Inventory, descriptions_agree, has_unique_addresses }
import ./inventory_file
import ./planner { Planned }
import ./renames { Rename }
import ./review
import ./runner
import ./script { Script }
import ./values { Layout, is_as_declared }

pub fn compile(declared: Declarations, inventory: Inventory, fixed: Fixed) -> Text {
  proved require values.is_closed(declared.layout), has_unique_addresses(inventory.resources)

  // The script, just as it's printed, has the renames and then the planner's steps, so their claims
  // hold of it.
  claim if succeeds {
    spec found = renames.find(declared, inventory.ids())
    spec renamed = renames.applied(inventory, found)
    planner.plan(declared.layout, renamed.layout(), renamed.ids(), fixed) returns rest
      and script.parse(result) returns printed
      and printed.steps == (rename_steps(found) + rest).map(planned => planned.step)
  }

  // It's accepted, and leads to what was declared.
  claim if succeeds {
    script.parse(result) returns printed
      and runner.apply(printed, inventory, fixed) returns outcome
      and is_as_declared(declared.layout, outcome.inventory.layout())
  }

  // It has only the renames if nothing but names differs.
  claim if renames.find(declared, inventory.ids()) returns found
      and is_as_declared(declared.layout, renames.applied(inventory, found).layout()) {
    succeeds and every step in script.parse(result).steps { step is :rename(_, _, _) }
  }

  // It has no steps if the inventory is as declared.
  claim if is_as_declared(declared.layout, inventory.layout()) {
    succeeds and script.parse(result).steps.is_empty()
  }

  wanted = declared.layout
  found = renames.find(declared, inventory.ids())
  renamed = renames.applied(inventory, found)
  plan = rename_steps(found) + planner.plan(wanted, renamed.layout(), renamed.ids(), fixed)
  text = review.text(plan, inventory_file.fingerprint(inventory), wanted, renamed, fixed)
  printed = read_back(text, plan) else panic("the script doesn't say what was planned")
  if not rehearse(printed, wanted, inventory, fixed) {
    panic("the plan doesn't do what was declared")
  }

  text
}

fn rename_steps(found: [Rename]) -> List<Planned> {
  found.map(rename => Planned {
    step: :rename(rename.from, rename.id, rename.to),
    purpose: :rename(rename.to),
  })
}

// Returns the script in this text, if it has just the plan's steps.
fn read_back(text: Str, plan: [Planned]) -> Script? {
  claim if result is some(found) {
    script.parse(text) returns printed
      and identical(found, printed)
      and printed.steps == plan.map(planned => planned.step)
  }

  printed = script.parse(text) catch _ { return none }
  if printed.steps.size != plan.size { return none }
  for at, planned in plan {
    if printed.steps[at] != planned.step { return none }
  }

  printed
}

// Returns whether the script is accepted and leads to what was declared.
fn rehearse(printed: Script, wanted: Layout, before: Inventory, fixed: Fixed) -> Bool {
  claim if printed.steps.is_empty() { succeeds }
  claim if succeeds and result {
    runner.apply(printed, before, fixed) returns outcome
      and is_as_declared(wanted, outcome.inventory.layout())
  }

  outcome = runner.apply(printed, before, fixed) catch rejection {
    if rejection is :out_of_ids { fail rejection }
    return false
  }

  matches(wanted, outcome.inventory.layout())
}

fn matches(wanted: Layout, current: Layout) -> Bool {
  claim if result { is_as_declared(wanted, current) }

  wanted.size == current.size and wanted.all((address, after) => {
    current.get(address) is some(before)
      and before.size == after.size
      and after.all((name, value) => {
        before.get(name) is some(previous) and not values.is_change(name, previous, value)
      })
  })
}

// Planning again after a successful application produces no steps. This follows the text of the
// script and of the inventory's file from one command to the next.
// - The second plan may have any former names, so `was` can be left in or taken out.
// - It rests on the checks that `compile` and `inventory_file.checked_text` make on every call.
pub proof fn planning_again_gives_no_steps(
  declared: Declarations,
  later: Declarations,
  contents: Str,
  fixed: Fixed,
) {
  require values.is_closed(declared.layout), identical(later.layout, declared.layout)
  claim if inventory_file.parse(contents) returns before
      and compile(declared, before, fixed) returns text
      and script.parse(text) returns printed
      and runner.apply_to_file(printed, contents, fixed) returns applied {
    inventory_file.parse(applied.contents) returns after
      and is_as_declared(declared.layout, after.layout())
      and if compile(later, after, fixed) returns again { script.parse(again).steps.is_empty() }
  }

  if inventory_file.parse(contents) returns before
      and compile(declared, before, fixed) returns text
      and script.parse(text) returns printed
      and runner.apply_to_file(printed, contents, fixed) returns applied {
    outcome = runner.apply(printed, before, fixed)
    after = inventory_file.parse(applied.contents)
    rehearsed = outcome.inventory.layout()
    inventory.order_is_ignored(rehearsed, outcome.inventory.resources, rehearsed, after.resources)
    descriptions_agree(rehearsed, after.layout(), after.resources)
  }
}
