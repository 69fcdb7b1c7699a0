// Compiles declarations to the text of a script, which is rehearsed before anyone sees it.
import ./declarations { Declarations }
import ./fixed { Fixed }
import ./inventory { Inventory, Resources, are_as_declared, has_unique_addresses, layout_decides }
import ./inventory_file
import ./planner { Planned }
import ./renames { Rename }
import ./review
import ./runner
import ./script { Script }
import ./goal
import ./values { Address, Layout, is_as_declared }

// The resources are as declared, with the values that stand in this inventory or an earlier one.
pub spec fn is_reached(declared: Declarations, resources: Resources) -> Bool {
  opaque
  any wanted: Layout, current: Layout {
    goal.is_goal(wanted, declared, current)
      and values.is_closed(wanted)
      and are_as_declared(wanted, resources)
  }
}

pub fn compile(take declared: Declarations, inventory: Inventory, fixed: Fixed) -> Text {
  proved require declared.is_closed(), has_unique_addresses(inventory.resources)

  // The script, just as it's printed, has the renames and then the planner's steps, so their claims
  // hold of it.
  claim if succeeds {
    spec found = renames.find(declared, inventory.ids())
    spec renamed = renames.applied(inventory, found)
    plan_for(found, declared, renamed, fixed) returns (_, plan)
      and script.parse(result) returns printed
      and printed.steps == plan.map(planned => planned.step)
  }

  // It's accepted, and leads to what was declared, with the values that stand.
  claim if succeeds {
    spec renamed = renames.applied(inventory, renames.find(declared, inventory.ids()))
    goal.layout(declared, renamed.layout()) returns wanted
      and script.parse(result) returns printed
      and runner.apply(printed, inventory, fixed) returns outcome
      and are_as_declared(wanted, outcome.inventory.resources)
      and is_reached(declared, outcome.inventory.resources)
  }

  // A resource whose name is still declared is never deleted under another name.
  claim if succeeds {
    script.parse(result) returns printed
      and every rename in renames.find(declared, inventory.ids()) {
        if declared.layout.has(rename.from) {
          every step in printed.steps { not (step is :delete(_, id) and id == rename.id) }
        }
      }
  }

  // It has only the renames if nothing but names differs.
  claim if renames.find(declared, inventory.ids()) returns found
      and goal.layout(declared, renames.applied(inventory, found).layout()) returns wanted
      and are_as_declared(wanted, renames.applied(inventory, found).resources) {
    succeeds and script.parse(result).only_renames()
  }

  // It has no steps if the inventory is as declared.
  claim if is_reached(declared, inventory.resources) {
    succeeds and script.parse(result).steps.is_empty()
  }

  found = renames_for(declared, inventory)
  renamed = renames.applied(inventory, found)
  (wanted, plan) = plan_for(found, declared, renamed, fixed)
  text = review.text(plan, inventory_file.fingerprint(inventory), wanted, renamed, fixed)
  printed = read_back(text, plan) else panic("the script doesn't say what was planned")
  prove if every planned in plan { planned.step is :rename(_, _, _) } { printed.only_renames() }
  if not rehearse(printed, wanted, inventory, fixed) {
    panic("the plan doesn't do what was declared")
  }

  text
}

fn renames_for(declared: Declarations, inventory: Inventory) -> List<Rename> {
  proved require has_unique_addresses(inventory.resources)
  claim if is_reached(declared, inventory.resources) { succeeds and result.is_empty() }

  ids = inventory.ids()
  prove every wanted: Layout {
    if are_as_declared(wanted, inventory.resources) {
      every name: Address { ids.has(name) == wanted.has(name) }
    }
  }

  renames.find(declared, ids)
}

// Returns what counts as declared, and the steps that lead there. `inventory` has the new names
// already.
fn plan_for(
  found: [Rename],
  take declared: Declarations,
  inventory: Inventory,
  fixed: Fixed,
) -> (Layout, List<Planned>) {
  proved require declared.is_closed(), has_unique_addresses(inventory.resources)
  claim if succeeds {
    goal.layout(declared, inventory.layout()) returns wanted
      and identical(result.0, wanted)
      and planner.plan(wanted, inventory.layout(), inventory.ids(), fixed) returns rest
      and identical(result.1, rename_steps(found) + rest)
  }

  claim if succeeds {
    every rename in found {
      not renames.is_also_replaced(rename, declared.layout, result.1)
    }
  }

  claim if goal.layout(declared, inventory.layout()) returns wanted
      and are_as_declared(wanted, inventory.resources) {
    succeeds
      and result.1.size == found.size
      and every planned in result.1 { planned.step is :rename(_, _, _) }
  }

  claim if is_reached(declared, inventory.resources) { succeeds and result.1.size == found.size }
  claim if succeeds {
    every after: Resources {
      if are_as_declared(result.0, after) { is_reached(declared, after) }
    }
  }

  current = inventory.layout()
  prove every reached: Layout, before: Layout {
    if goal.is_goal(reached, declared, before)
        and values.is_closed(reached)
        and are_as_declared(reached, inventory.resources) {
      goal.asks_nothing(declared, current)
    }
  } by {
    goal.goal_stays(declared, before, reached, current)
  }

  wanted = goal.layout(declared, current)
  proof layout_decides(wanted, current, inventory.resources)
  plan = rename_steps(found) + planner.plan(wanted, current, inventory.ids(), fixed)
  renames.check_replacements(found, wanted, plan)
  (wanted, plan)
}

fn rename_steps(found: [Rename]) -> List<Planned> {
  found.map(rename => Planned {
    step: :rename(rename.from, rename.id, rename.to),
    purpose: :rename(rename.to),
  })
}

// Returns the script in this text, if it has just the plan's steps.
fn read_back(text: Str, plan: [Planned]) -> Script? {
  claim if result is some(found) {
    script.parse(text) returns printed
      and identical(found, printed)
      and printed.steps == plan.map(planned => planned.step)
  }

  printed = script.parse(text) catch _ { return none }
  if printed.steps.size != plan.size { return none }
  for at, planned in plan {
    if printed.steps[at] != planned.step { return none }
  }

  printed
}

// Returns whether the script is accepted and leads to what was declared.
fn rehearse(printed: Script, wanted: Layout, before: Inventory, fixed: Fixed) -> Bool {
  claim if printed.only_renames() { succeeds }
  claim if succeeds and result {
    runner.apply(printed, before, fixed) returns outcome
      and are_as_declared(wanted, outcome.inventory.resources)
  }

  outcome = runner.apply(printed, before, fixed) catch rejection {
    if rejection is :out_of_ids { fail rejection }
    return false
  }

  matches(wanted, outcome.inventory.layout())
}

fn matches(wanted: Layout, current: Layout) -> Bool {
  claim result == is_as_declared(wanted, current)

  current.all((address, _) => wanted.has(address)) and wanted.all((address, after) => {
    current.get(address) is some(before)
      and before.all((name, _) => after.has(name))
      and after.all((name, value) => {
        before.get(name) is some(previous) and not values.is_change(name, previous, value)
      })
  })
}

// Planning again after a successful application produces no steps. This follows the text of the
// script and of the inventory's file from one command to the next.
// - The second plan may have any former names, so `was` can be left in or taken out.
// - It rests on the checks that `compile` and `inventory_file.checked_text` make on every call.
pub proof fn planning_again_gives_no_steps(
  declared: Declarations,
  later: Declarations,
  contents: Str,
  fixed: Fixed,
) {
  require declared.is_closed(), identical(later.layout, declared.layout)
  require identical(later.origins, declared.origins)
  claim if inventory_file.parse(contents) returns before
      and compile(declared, before, fixed) returns text
      and script.parse(text) returns printed
      and runner.apply_to_file(printed, contents, fixed) returns applied {
    inventory_file.parse(applied.contents) returns after
      and is_reached(later, after.resources)
      and if compile(later, after, fixed) returns again { script.parse(again).steps.is_empty() }
  }

  if inventory_file.parse(contents) returns before
      and compile(declared, before, fixed) returns text
      and script.parse(text) returns printed
      and runner.apply_to_file(printed, contents, fixed) returns applied {
    outcome = runner.apply(printed, before, fixed)
    after = inventory_file.parse(applied.contents)
    stays_reached(declared, later, outcome.inventory.resources, after.resources)
  }
}

// Neither the former names nor the order in the inventory's file matter.
proof fn stays_reached(declared: Declarations, later: Declarations, a: Resources, b: Resources) {
  require identical(later.layout, declared.layout), identical(later.origins, declared.origins)
  require is_reached(declared, a), b == a
  claim is_reached(later, b)

  prove every wanted: Layout, current: Layout {
    if goal.is_goal(wanted, declared, current) and are_as_declared(wanted, a) {
      goal.is_goal(wanted, later, current) and are_as_declared(wanted, b)
    }
  } by {
    inventory.stays_as_declared(wanted, a, b)
  }
}
