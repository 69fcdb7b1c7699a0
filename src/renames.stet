// Works out which resources the inventory has under a former name.
import ./declarations { Declarations }
import ./inventory { Inventory, has_unique_addresses }
import ./planner { Planned }
import ./script { Step }
import ./values { Address, Id, Layout }

pub data Rename { from: Address, id: Id, to: Address }

pub fn Rename.step(self) -> Step { :rename(@from, @id, @to) }

// The inventory has several resources that one declaration could mean.
pub data Ambiguous { declared: Address, found: List<Address> }

// A plan would rename a resource from a name that's declared again, and also replace it.
pub data AlsoReplaced { rename: Rename }

// The declaration's present name, or a former one that isn't declared again.
spec fn is_first_choice(
  name: Address,
  present: Address,
  former: [Address],
  wanted: Layout,
) -> Bool {
  name == present or (former.has(name) and not wanted.has(name))
}

// The inventory has this name, and the declaration of `present` could mean it.
spec fn is_found(
  name: Address,
  present: Address,
  declared: Declarations,
  ids: Map<Address, Id>,
) -> Bool {
  declared.layout.has(present)
    and declared.former_names.get(present) is some(former)
    and ids.has(name)
    and (is_first_choice(name, present, former, declared.layout)
      or (former.has(name) and every other: Address {
        not (is_first_choice(other, present, former, declared.layout) and ids.has(other))
      }))
}

// Returns the renames, sorted by their new names. `ids` has the id at each address in the
// inventory.
pub fn find(declared: Declarations, ids: Map<Address, Id>) -> List<Rename> {
  // A resource is renamed only if it's the one that its declaration finds, and under a former name.
  claim if succeeds {
    every rename in result {
      ids.get(rename.from) == rename.id and not ids.has(rename.to) and every name: Address {
        is_found(name, rename.to, declared, ids) == (name == rename.from)
      }
    }
  }

  // None is missed, which would have it deleted.
  claim if succeeds {
    every from: Address, to: Address {
      if from != to and is_found(from, to, declared, ids) {
        any rename in result { rename.from == from and rename.to == to }
      }
    }
  }

  // A refusal names all that were found.
  claim if fails problem {
    problem.found.size > 1 and every name: Address {
      problem.found.has(name) == is_found(name, problem.declared, declared, ids)
    }
  }

  // There's nothing to rename if the inventory has just the declared names.
  claim if every name: Address { ids.has(name) == declared.layout.has(name) } {
    succeeds and result.is_empty()
  }

  var renames = List<Rename>()
  for to, _ in declared.layout {
    invariant every from: Address, done: Address {
      if from != done and not _rest.has(done) and is_found(from, done, declared, ids) {
        any rename in renames { rename.from == from and rename.to == done }
      }
    }

    found = found_names(to, declared, ids)
    if found.size > 1 { fail Ambiguous { declared: to, found } }

    if found.first() is some(from) and from != to {
      renames.push(Rename { from, id: ids[from], to })
    }
  }

  // A dash comes before the dot, so this isn't the order of addresses.
  renames.sorted_by(rename => "{rename.to}")
}

fn found_names(present: Address, declared: Declarations, ids: Map<Address, Id>) -> List<Address> {
  proved require declared.layout.has(present)
  claim every name: Address { result.has(name) == is_found(name, present, declared, ids) }
  claim if every name: Address { ids.has(name) == declared.layout.has(name) } {
    result.size <= 1 and every name in result { name == present }
  }

  former = declared.former_names.get(present) else return []
  existing = former.filter(name => ids.has(name))
  var found = existing.filter(name => not declared.layout.has(name))
  if ids.has(present) { found.push(present) }

  // A former name that's declared again may belong to that other resource, so it's a last resort.
  if found.is_empty() { existing } else { found }
}

// Returns the inventory as it will be after the renames.
pub fn applied(take inventory: Inventory, renames: [Rename]) -> Inventory {
  proved require has_unique_addresses(inventory.resources)
  claim has_unique_addresses(result.resources)
  claim if renames.is_empty() { identical(result, old inventory) }

  // Every resource keeps its id and its properties.
  claim every id: Id {
    identical(result.resources.get(id)?.properties, (old inventory).resources.get(id)?.properties)
  }

  for rename in renames {
    inventory.rename(rename.id, rename.to) catch _ {
      panic("a rename that's found keeps its kind, and its new name is free")
    }
  }

  inventory
}

// A resource that's renamed is declared, so it's deleted only if it's replaced.
pub spec fn is_also_replaced(rename: Rename, wanted: Layout, plan: [Planned]) -> Bool {
  wanted.has(rename.from)
    and any planned in plan { planned.step is :delete(_, id) and id == rename.id }
}

// A resource with a former name that's declared again may be the one that's meant to have that name
// now. The files can't tell, so a plan may rename it, but not destroy it.
pub fn check_reused_names(renames: [Rename], wanted: Layout, plan: [Planned]) {
  claim succeeds == every rename in renames { not is_also_replaced(rename, wanted, plan) }
  claim if fails problem {
    renames.has(problem.rename) and is_also_replaced(problem.rename, wanted, plan)
  }

  deleted =
    Set.of(plan.filter_map(planned => if planned.step is :delete(_, id) { id } else { none }))
  for rename in renames {
    if wanted.has(rename.from) and deleted.has(rename.id) { fail AlsoReplaced { rename } }
  }
}

pub Ambiguous is Shown {
  fn text(self) -> Text {
    names = @found.map(name => "{name}").join(", ")
    "{@declared} could be any of these, which are all in the inventory: {names}"
  }
}

pub AlsoReplaced is Shown {
  fn text(self) -> Text {
    Rename { from, id, to } = @rename
    "{from} {id} would be renamed to {to} and then replaced, though {from} is declared again: "
      + "drop the former name, or rename it in a plan of its own"
  }
}
