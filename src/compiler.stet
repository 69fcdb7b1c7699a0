// Compiles declarations to the text of a script, which is rehearsed before anyone sees it.
import ./fixed { Fixed }
import ./inventory { Inventory, has_unique_addresses }
import ./planner
import ./review
import ./runner
import ./script
import ./values { Layout }

pub fn compile(wanted: Layout, inventory: Inventory, fixed: Fixed) -> Text {
  proved require values.is_closed(wanted), has_unique_addresses(inventory.resources)

  // No script leaves here without a rehearsal.
  claim if succeeds {
    last rehearse(text: result, wanted: wanted, before: inventory) returned true
  }

  plan = planner.plan(wanted, inventory.layout(), inventory.ids(), fixed)
  text = review.text(plan, wanted, inventory)
  if not rehearse(text, wanted, inventory, fixed) { panic("the plan doesn't do what was declared") }
  text
}

// Returns whether the script, just as it's printed, is accepted and leads to what was declared.
fn rehearse(text: Str, wanted: Layout, before: Inventory, fixed: Fixed) -> Bool {
  steps = script.parse(text) catch _ { return false }
  outcome = runner.apply(steps, before, fixed) catch rejection {
    if rejection is :out_of_ids { fail rejection }
    return false
  }

  outcome.inventory.layout() == wanted
}
