// Compiles declarations to the text of a script, which is rehearsed before anyone sees it.
import ./fixed { Fixed }
import ./inventory { Inventory, describes, descriptions_agree, has_unique_addresses }
import ./inventory_file
import ./planner { Planned }
import ./review
import ./runner
import ./script { Script }
import ./values { Layout }

pub fn compile(wanted: Layout, inventory: Inventory, fixed: Fixed) -> Text {
  proved require values.is_closed(wanted), has_unique_addresses(inventory.resources)

  // The script, just as it's printed, has the planner's steps, so their claims hold of it.
  claim if succeeds {
    planner.plan(wanted, inventory.layout(), inventory.ids(), fixed) returns plan
      and script.parse(result) returns printed
      and printed.steps == plan.map(planned => planned.step)
  }

  // It's accepted, and leads to what was declared.
  claim if succeeds {
    script.parse(result) returns printed
      and runner.apply(printed, inventory, fixed) returns outcome
      and describes(wanted, outcome.inventory.resources)
  }

  // It has no steps if the inventory is as declared.
  claim if describes(wanted, inventory.resources) {
    succeeds and script.parse(result).steps.is_empty()
  }

  plan = plan_for(wanted, inventory, fixed)
  text = review.text(plan, wanted, inventory, fixed)
  printed = read_back(text, plan) else panic("the script doesn't say what was planned")
  if not rehearse(printed, wanted, inventory, fixed) {
    panic("the plan doesn't do what was declared")
  }

  text
}

fn plan_for(wanted: Layout, inventory: Inventory, fixed: Fixed) -> List<Planned> {
  proved require values.is_closed(wanted), has_unique_addresses(inventory.resources)
  claim if describes(wanted, inventory.resources) { succeeds and result.is_empty() }

  current = inventory.layout()
  proof if describes(wanted, inventory.resources) {
    descriptions_agree(wanted, current, inventory.resources)
  }

  planner.plan(wanted, current, inventory.ids(), fixed)
}

// Returns the script in this text, if it has just the plan's steps.
fn read_back(text: Str, plan: [Planned]) -> Script? {
  claim if result is some(found) {
    script.parse(text) returns printed
      and identical(found, printed)
      and printed.steps == plan.map(planned => planned.step)
  }

  printed = script.parse(text) catch _ { return none }
  if printed.steps.size != plan.size { return none }
  for at, planned in plan {
    if printed.steps[at] != planned.step { return none }
  }

  printed
}

// Returns whether the script is accepted and leads to what was declared.
fn rehearse(printed: Script, wanted: Layout, before: Inventory, fixed: Fixed) -> Bool {
  claim if printed.steps.is_empty() { succeeds }
  claim if succeeds and result {
    runner.apply(printed, before, fixed) returns outcome
      and describes(wanted, outcome.inventory.resources)
  }

  outcome = runner.apply(printed, before, fixed) catch rejection {
    if rejection is :out_of_ids { fail rejection }
    return false
  }

  layout = outcome.inventory.layout()
  if layout != wanted { return false }

  spec resources = outcome.inventory.resources
  proof inventory.order_is_ignored(layout, resources, wanted, resources)
  true
}

// Planning again after a successful application produces no steps. This follows the text of the
// script and of the inventory's file from one command to the next.
// - It rests on the checks that `compile` and `inventory_file.checked_text` make on every call.
pub proof fn planning_again_gives_no_steps(wanted: Layout, contents: Str, fixed: Fixed) {
  require values.is_closed(wanted)
  claim if inventory_file.parse(contents) returns before
      and compile(wanted, before, fixed) returns text
      and script.parse(text) returns printed
      and runner.apply_to_file(printed, contents, fixed) returns applied {
    inventory_file.parse(applied.contents) returns after
      and describes(wanted, after.resources)
      and if compile(wanted, after, fixed) returns again { script.parse(again).steps.is_empty() }
  }

  if inventory_file.parse(contents) returns before
      and compile(wanted, before, fixed) returns text
      and script.parse(text) returns printed
      and runner.apply_to_file(printed, contents, fixed) returns applied {
    outcome = runner.apply(printed, before, fixed)
    after = inventory_file.parse(applied.contents)
    inventory.order_is_ignored(wanted, outcome.inventory.resources, wanted, after.resources)
  }
}
