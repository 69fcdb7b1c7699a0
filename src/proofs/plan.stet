// What the stages of a plan rely on each other for.
part of plan

spec fn Plan.spares_reused_names(self, declared: Declarations) -> Bool {
  every rename in @renames {
    not renames.is_also_replaced(rename, declared.layout, @planned)
  }
}

spec fn Plan.aims_for(self, declared: Declarations) -> Bool {
  every after: Resources {
    if are_as_declared(@wanted, after) { is_reached(declared, after) }
  }
}

// So there's nothing to rename.
proof fn reached_has_declared_names(
  declared: Declarations,
  resources: Resources,
  ids: Map<Address, Id>,
) {
  require every address: Address, id: Id {
    (ids.get(address) == id) == inventory.is_at(resources, id, address)
  }

  claim if is_reached(declared, resources) {
    every name: Address { ids.has(name) == declared.layout.has(name) }
  }

  prove every wanted: Layout {
    if are_as_declared(wanted, resources) {
      every name: Address { ids.has(name) == wanted.has(name) }
    }
  }
}
