// A whole plan, and the stages that make it.
part proofs/plan

import ./declarations { Declarations }
import ./fixed { Fixed }
import ./goal { is_reached }
import ./inventory { Inventory, Resources, are_as_declared, has_unique_addresses, layout_decides }
import ./planner { Planned }
import ./renames { Rename }
import ./script { Step }
import ./values { Address, Id, Layout }

pub data Plan {
  renames: List<Rename>,   // These come first.
  ids: Map<Address, Id>,   // The id at each address, once they're made.
  wanted: Layout,          // What counts as declared.
  planned: List<Planned>,  // The steps that then lead to `wanted`.
}

pub fn Plan.new(take declared: Declarations, original: Inventory, fixed: Fixed) -> Plan {
  proved require declared.is_closed(), has_unique_addresses(original.resources)

  // Each part is what its stage gives, so that stage's claims hold of it.
  claim if succeeds {
    spec found = renames.find(declared, original.ids())
    spec renamed = if found.is_empty() { original } else { renames.applied(original, found) }
    identical(result.renames, found)
      and goal.layout(declared, renamed.layout()) returns wanted
      and identical(result.wanted, wanted)
      and planner.plan(wanted, renamed.layout(), renamed.ids(), fixed) returns planned
      and identical(result.planned, planned)
  }

  claim if succeeds {
    result.spares_reused_names(declared) and result.aims_for(declared)
  }

  // The planner has nothing to do if only names differ.
  claim if renames.find(declared, original.ids()) returns found
      and goal.layout(declared, renames.applied(original, found).layout()) returns wanted
      and are_as_declared(wanted, renames.applied(original, found).resources) {
    succeeds and result.planned.is_empty()
  }

  claim if is_reached(declared, original.resources) {
    succeeds and result.renames.is_empty() and result.planned.is_empty()
  }

  // The renames come first. If there are none, the inventory needn't be copied.
  original_ids = original.ids()
  proof reached_has_declared_names(declared, original.resources, original_ids)
  found = renames.find(declared, original_ids)
  renamed = if found.is_empty() { original } else { renames.applied(original, found) }
  (current, ids) = (renamed.layout(), renamed.ids())

  // What counts as declared depends on the renamed inventory.
  proof goal.reached_asks_nothing(declared, current, renamed.resources)
  wanted = goal.layout(declared, current)

  // The other steps make up the difference.
  proof layout_decides(wanted, current, renamed.resources)
  planned = planner.plan(wanted, current, ids, fixed)
  renames.check_reused_names(found, wanted, planned)
  Plan { renames: found, ids, wanted, planned }
}

// Returns how many steps it has.
pub fn Plan.size(self) -> Int { @renames.size + @planned.size }

// These are its renames and then the planner's steps, so the claims of both hold of them.
pub spec fn Plan.has_steps(self, steps: [Step]) -> Bool {
  steps.size == @renames.size + @planned.size
    and (every at, rename in @renames {
      steps[at] is :rename(from, id, to)
        and from == rename.from
        and id == rename.id
        and to == rename.to
    })
    and every at in @renames.size..steps.size { steps[at] == @planned[at - @renames.size].step }
}
