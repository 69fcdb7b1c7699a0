// Works out which resources have to be replaced, following the effects of each replacement.
import ./fixed { Fixed }
import ./values { Address, Layout, Properties }

pub type Cause = changes | needs_new_id(of: Address)

// The fixed property that forces a replacement.
pub data Reason { property: Text, cause: Cause }

// In the order that they were found, so each comes after the one that forced it.
pub type Replacements = Map<Address, Reason>

// A fixed property of an existing resource that holds the target's id, and so can't outlive it.
data Tie { holder: Address, property: Text, target: Address }

type TiesByTarget = Map<Address, Set<Tie>>

spec fn holds_fixed_id(properties: Properties<Address>, fixed: Fixed, tie: Tie) -> Bool {
  fixed.has(tie.holder.kind, tie.property)
    and properties.has(tie.property)
    and properties[tie.property].mentions(tie.target)
}

spec fn is_tied(wanted: Layout, current: Layout, fixed: Fixed, tie: Tie) -> Bool {
  wanted.has(tie.holder)
    and current.has(tie.holder)
    and holds_fixed_id(wanted[tie.holder], fixed, tie)
}

spec fn changes_fixed_property(
  wanted: Layout,
  current: Layout,
  fixed: Fixed,
  address: Address,
  name: Text,
) -> Bool {
  wanted.has(address)
    and current.has(address)
    and fixed.has(address.kind, name)
    and current[address].get(name) != wanted[address].get(name)
}

// Since a replacement can only blame an earlier one, a ring of resources can't force each other.
spec fn are_forced(wanted: Layout, current: Layout, fixed: Fixed, found: Replacements) -> Bool {
  every at in 0..found.size {
    holder = found.key_at(at)
    property = found.value_at(at).property
    match found.value_at(at).cause {
      :changes => changes_fixed_property(wanted, current, fixed, holder, property)
      :needs_new_id(target) => is_tied(wanted, current, fixed, Tie { holder, property, target })
        and found.position(target) is some(earlier)
        and earlier < at
    }
  }
}

spec fn is_listed(ties: TiesByTarget, target: Address, tie: Tie) -> Bool {
  ties.has(target) and ties[target].has(tie)
}

// A resource that isn't replaced can be made as declared without touching a fixed property.
pub spec fn can_keep_the_rest(
  wanted: Layout,
  current: Layout,
  fixed: Fixed,
  found: Replacements,
) -> Bool {
  every holder: Address, name: Text {
    if wanted.has(holder)
        and current.has(holder)
        and not found.has(holder)
        and fixed.has(holder.kind, name) {
      current[holder].get(name) == wanted[holder].get(name)
        and every target, _ in found { not values.holds(wanted, holder, name, target) }
    }
  }
}

// A fixed property that's to hold the id of a newly declared resource counts as changing.
pub fn find(wanted: Layout, current: Layout, fixed: Fixed) -> Replacements {
  // Nothing is replaced without a true reason.
  claim are_forced(wanted, current, fixed, result)
  claim if values.is_as_declared(wanted, current) { result.is_empty() }

  // Whatever has a reason is replaced.
  claim every address: Address, name: Text {
    if changes_fixed_property(wanted, current, fixed, address, name) { result.has(address) }
  }

  claim every tie: Tie {
    if result.has(tie.target) and is_tied(wanted, current, fixed, tie) { result.has(tie.holder) }
  }

  claim can_keep_the_rest(wanted, current, fixed, result)

  var found = changed_resources(wanted, current, fixed), followed = 0
  ties = ties_by_target(wanted, current, fixed)
  while followed < found.size {
    invariant 0 <= followed <= found.size and are_forced(wanted, current, fixed, found)
    invariant every address: Address, name: Text {
      if changes_fixed_property(wanted, current, fixed, address, name) { found.has(address) }
    }

    invariant every tie: Tie {
      if is_tied(wanted, current, fixed, tie)
          and found.position(tie.target) is some(at)
          and at < followed {
        found.has(tie.holder)
      }
    }

    if ties.get(found.key_at(followed)) is some(held) { replace_holders(edit found, held) }
    followed += 1
  }

  prove every holder: Address, property: Text, target: Address {
    if current.has(holder)
        and fixed.has(holder.kind, property)
        and values.holds(wanted, holder, property, target) {
      is_tied(wanted, current, fixed, Tie { holder, property, target })
    }
  }

  found
}

fn replace_holders(edit found: Replacements, ties: Set<Tie>) {
  claim every tie in ties { found.has(tie.holder) }
  claim found.size >= (old found).size
  claim every at in 0..(old found).size {
    found.key_at(at) == (old found).key_at(at) and found.value_at(at) == (old found).value_at(at)
  }

  claim every at in (old found).size..found.size {
    found.value_at(at).cause is :needs_new_id(target)
      and ties.has(Tie { holder: found.key_at(at), property: found.value_at(at).property, target })
  }

  for tie in ties {
    if found.has(tie.holder) { continue }
    found[tie.holder] = Reason { property: tie.property, cause: :needs_new_id(tie.target) }
  }
}

fn changed_resources(wanted: Layout, current: Layout, fixed: Fixed) -> Replacements {
  claim every address, reason in result {
    reason.cause is :changes
      and changes_fixed_property(wanted, current, fixed, address, reason.property)
  }

  claim every address: Address, name: Text {
    if changes_fixed_property(wanted, current, fixed, address, name) { result.has(address) }
  }

  var found = Replacements()
  for address, properties in wanted {
    before = current.get(address) else continue
    property = fixed.first_change(address.kind, before, properties) else continue
    found[address] = Reason { property, cause: :changes }
  }

  found
}

fn ties_by_target(wanted: Layout, current: Layout, fixed: Fixed) -> TiesByTarget {
  claim every target: Address, tie: Tie {
    is_listed(result, target, tie)
      == (tie.target == target and is_tied(wanted, current, fixed, tie))
  }

  var ties = TiesByTarget()
  for holder, properties in wanted {
    invariant every target: Address, tie: Tie {
      is_listed(ties, target, tie)
        == (tie.target == target
          and not _rest.has(tie.holder)
          and is_tied(wanted, current, fixed, tie))
    }

    if not current.has(holder) { continue }
    list_ties(edit ties, ties_of(holder, properties, fixed))
  }

  ties
}

fn list_ties(edit ties: TiesByTarget, more: [Tie]) {
  claim every target: Address, tie: Tie {
    is_listed(ties, target, tie)
      == (is_listed(old ties, target, tie) or (tie.target == target and more.has(tie)))
  }

  for tie in more { ties.get_or_insert(tie.target, Set()).add(tie) }
}

fn ties_of(holder: Address, properties: Properties<Address>, fixed: Fixed) -> List<Tie> {
  claim every tie: Tie {
    result.has(tie) == (tie.holder == holder and holds_fixed_id(properties, fixed, tie))
  }

  var ties = List<Tie>()
  for property, value in properties {
    invariant every tie: Tie {
      ties.has(tie)
        == (tie.holder == holder
          and not _rest.has(tie.property)
          and holds_fixed_id(properties, fixed, tie))
    }

    if not fixed.has(holder.kind, property) { continue }
    ties.append(value.links().map(target => Tie { holder, property, target }))
  }

  ties
}
