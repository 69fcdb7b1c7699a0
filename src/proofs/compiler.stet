// What follows from the claims of `compile` and of the runner together.
part of compiler

// Planning again after a successful application produces no steps. This follows the text of the
// script and of the inventory's file from one command to the next.
// - The second plan may have any former names, so `was` can be left in or taken out.
// - It rests on the checks that `compile` and `inventory_file.checked_text` make on every call.
pub proof fn planning_again_gives_no_steps(
  declared: Declarations,
  later: Declarations,
  contents: Str,
  fixed: Fixed,
) {
  require declared.is_closed(), identical(later.layout, declared.layout)
  require identical(later.origins, declared.origins)
  claim if inventory_file.parse(contents) returns before
      and compile(declared, before, fixed) returns text
      and script.parse(text) returns printed
      and runner.apply_to_file(printed, contents, fixed) returns applied {
    inventory_file.parse(applied.contents) returns after
      and is_reached(later, after.resources)
      and if compile(later, after, fixed) returns again { script.parse(again).steps.is_empty() }
  }

  if inventory_file.parse(contents) returns before
      and compile(declared, before, fixed) returns text
      and script.parse(text) returns printed
      and runner.apply_to_file(printed, contents, fixed) returns applied {
    outcome = runner.apply(printed, before, fixed)
    after = inventory_file.parse(applied.contents)
    goal.stays_reached(declared, later, outcome.inventory.resources, after.resources)
  }
}
