// Why no order of definitions, supertypes, fields or cases changes a parameter's roles.
part of fitting

proof fn likeness_is_mutual(first: Type, second: Type) {
  require is_alike(first, second)
  decreases weight(first)

  claim is_alike(second, first)

  prove every x in parts(first) {
    every y: Type {
      if is_alike(x, y) { is_alike(y, x) }
    }
  } by {
    likeness_is_mutual(x, y)
  }
}

pub proof fn reordering_is_mutual(types: [Definition], others: [Definition]) {
  require is_reordering(types, others)

  claim is_reordering(others, types)

  prove every x: Type {
    every y: Type {
      if is_alike(x, y) { is_alike(y, x) }
    }
  } by {
    likeness_is_mutual(x, y)
  }
}

proof fn steps_correspond(types: [Definition], others: [Definition], x: Type, y: Type, step: Step) {
  require is_reordering(types, others), is_alike(x, y)

  claim if step_into(types, x, step) is some(part) { correspond(part, step_into(others, y, step)) }
}

// The rest of a path can be followed in both orders, once its start can.
proof fn paths_correspond(
  types: [Definition],
  others: [Definition],
  first: Definition,
  second: Definition,
  start: [Step],
  other_start: [Step],
  rest: [Step],
) {
  require is_reordering(types, others), start.size == other_start.size
  require start.size > 0 or rest.first() is not some(:supertype(_, _))
  require correspond(follow(types, first, start), follow(others, second, other_start))
  decreases rest.size

  claim if follow(types, first, start + rest) is some(end) {
    correspond(end, follow(others, second, other_start + rest))
  }

  if rest.last() is some(step) {
    before = rest[..rest.size - 1]
    paths_correspond(types, others, first, second, start, other_start, before)
    if follow(types, first, start + before) is some(x)
        and follow(others, second, other_start + before) is some(y) {
      steps_correspond(types, others, x, y, step)
    }
  }
}

proof fn start_is_followed(types: [Definition], owner: Definition, path: [Step]) {
  require path.size > 0, follow(types, owner, path) is not none
  decreases path.size

  claim follow(types, owner, path[..1]) is not none

  if path.size > 1 { start_is_followed(types, owner, path[..path.size - 1]) }
}

// A use in one order is a use in the other, though its supertype may have another position there.
proof fn use_has_a_twin(types: [Definition], others: [Definition], roles: [Role], use: Use) {
  require is_reordering(types, others), is_complete(others, roles)
  require is_real(types, use), rests_on(use.path, roles)

  claim roles.has(use.role)

  path = use.path
  if definition_named(types, use.role.definition) is some(first)
      and definition_named(others, use.role.definition) is some(second) {
    if path.first() is some(:supertype(name, index)) {
      start_is_followed(types, first, path)
      if second.supertypes.find_where(other => is_alike(first.supertypes[index], other))
          is some(at) {
        twin = Use { ..use, path: [Step.supertype(name, at)] + path[1..] }
        paths_correspond(types, others, first, second, path[..1], [:supertype(name, at)], path[1..])
        prove is_real(others, twin) and rests_on(twin.path, roles)
      }
    } else {
      paths_correspond(types, others, first, second, [], [], path)
    }
  }
}

// Roles that miss no use in one order miss none in the other.
pub proof fn reordering_keeps_roles(world: World, other: World) {
  require is_reordering(world.types, other.types)
  require is_complete(world.types, world.roles), is_complete(other.types, other.roles)

  claim is_complete(world.types, other.roles) and is_complete(other.types, world.roles)

  reordering_is_mutual(world.types, other.types)
  prove every use: Use {
    if is_real(world.types, use) and rests_on(use.path, other.roles) { other.roles.has(use.role) }
  } by {
    use_has_a_twin(world.types, other.types, other.roles, use)
  }

  // The same goes the other way.
  prove every use: Use {
    if is_real(other.types, use) and rests_on(use.path, world.roles) { world.roles.has(use.role) }
  } by {
    // Here it's a use in the second order that has a twin in the first.
    use_has_a_twin(other.types, world.types, world.roles, use)
  }
}

// Each order has the same marks.
pub proof fn reordering_keeps_marks(world: World, other: World) {
  require is_reordering(world.types, other.types)
  require has_distinct_names(world.types), has_distinct_names(other.types)

  claim every roles: List<Role> {
    honors_marks(world.types, roles) == honors_marks(other.types, roles)
  }

  prove every owner in world.types {
    definition_named(world.types, owner.name) == owner
      and definition_named(other.types, owner.name) is some(twin)
      and twin.parameters == owner.parameters
  }

  prove every owner in other.types {
    definition_named(other.types, owner.name) == owner
      and definition_named(world.types, owner.name) is some(twin)
      and twin.parameters == owner.parameters
  }
}
