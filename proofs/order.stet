// Why nothing in meaning/inference.stet depends on the order of the definitions.
part of proved

spec fn define_the_same(types: [Definition], shuffled: [Definition]) -> Bool {
  every name: Text {
    definition_named(types, name) == definition_named(shuffled, name)
  }
}

proof fn same_validity(types: [Definition], shuffled: [Definition]) {
  require is_permutation(types, shuffled)

  claim if is_valid(types) { is_valid(shuffled) }

  if is_valid(types) {
    same_loops(types, shuffled)
    prove every owner in shuffled {
      if owner.body is some(body) { is_valid_throughout(shuffled, owner, body) }
    } by {
      if owner.body is some(body) { same_validity_of(types, shuffled, owner, body) }
    }

    prove every owner in shuffled {
      every supertype in owner.supertypes { is_valid_throughout(shuffled, owner, supertype) }
    } by {
      same_validity_of(types, shuffled, owner, supertype)
    }
  }
}

proof fn same_loops(types: [Definition], shuffled: [Definition]) {
  require define_the_same(types, shuffled)

  claim every name: Text {
    if extends_itself(shuffled, name) { extends_itself(types, name) }
  }

  claim every slot: Slot {
    if grows_forever(shuffled, slot) { grows_forever(types, slot) }
  }

  prove every slot: Slot {
    every chain: Chain {
      if is_chain(shuffled, chain, slot, slot) { is_chain(types, chain, slot, slot) }
    }
  }
}

proof fn same_validity_of(
  types: [Definition],
  shuffled: [Definition],
  owner: Definition,
  here: Type,
) {
  require every definition in types { shuffled.has(definition) }
  require is_valid_throughout(types, owner, here)

  claim is_valid_throughout(shuffled, owner, here)

  match here {
    :base(_) | :top | :bottom | :parameter(_) => {}
    :instance(_, arguments) => {
      prove every part in arguments { is_valid_throughout(shuffled, owner, part) } by {
        same_validity_of(types, shuffled, owner, part)
      }
    }
    :record(fields) => {
      prove every field in fields { is_valid_throughout(shuffled, owner, field.holds) } by {
        same_validity_of(types, shuffled, owner, field.holds)
      }
    }
    :variant(alternatives) => {
      prove every alternative in alternatives {
        every part in alternative.payload { is_valid_throughout(shuffled, owner, part) }
      } by {
        same_validity_of(types, shuffled, owner, part)
      }
    }
    :function(arguments, returned) => {
      same_validity_of(types, shuffled, owner, returned)
      prove every part in arguments { is_valid_throughout(shuffled, owner, part) } by {
        same_validity_of(types, shuffled, owner, part)
      }
    }
  }
}

proof fn same_completeness(types: [Definition], shuffled: [Definition], roles: [Role]) {
  require define_the_same(types, shuffled), is_complete(types, roles)

  claim is_complete(shuffled, roles)
}
