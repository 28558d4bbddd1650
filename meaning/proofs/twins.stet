// Why no order of definitions, supertypes, fields or cases changes whether there's a contradiction.
part of contradicting

spec fn is_twin(
  others: [Definition],
  definition: Str,
  twin: Route,
  way: [Step],
  reached: Type,
) -> Bool {
  twin.steps.is_empty() == way.is_empty()
    and ancestor_at(others, definition, twin.steps) is some(other)
    and is_alike(reached, other)
}

proof fn way_has_a_twin(
  types: [Definition],
  others: [Definition],
  definition: Str,
  way: [Step],
  reached: Type,
) {
  require is_reordering(types, others), ancestor_at(types, definition, way) == reached
  decreases way.size

  claim any twin: Route { is_twin(others, definition, twin, way, reached) }

  if way.last() is some(step)
      and ancestor_at(types, definition, way[..way.size - 1]) is some(child) {
    way_has_a_twin(types, others, definition, way[..way.size - 1], child)
    prove every shorter: Route {
      if is_twin(others, definition, shorter, way[..way.size - 1], child) {
        any twin: Route { is_twin(others, definition, twin, way, reached) }
      }
    } by {
      if child is :instance(name, xs)
          and ancestor_at(others, definition, shorter.steps) is some(:instance(_, ys))
          and step is :supertype(parent, index)
          and definition_named(types, name) is some(owner)
          and definition_named(others, name) is some(other)
          and supertype_of(owner, parent, index) is some(supertype)
          and other.supertypes.find_where(y => is_alike(supertype, y)) is some(at) {
        fitting.substitution_keeps_likeness(
          supertype,
          other.supertypes[at],
          owner.parameters,
          xs,
          ys,
        )
        prove is_twin(
          others,
          definition,
          Route { steps: shorter.steps + [:supertype(parent, at)] },
          way,
          reached,
        )
      }
    }
  } else {
    prove is_twin(others, definition, Route { steps: [] }, way, reached)
  }
}

proof fn twins_have_alike_members(world: World, other: World, a: Type, b: Type, subject: Subject) {
  require is_reordering(world.types, other.types), world.is_like(other), is_alike(a, b)

  claim are_alike_members(
    member_of(world.types, world.roles, a, subject),
    member_of(other.types, other.roles, b, subject),
  )

  if a is :instance(name, xs)
      and b is :instance(_, ys)
      and definition_named(world.types, name) is some(owner)
      and definition_named(other.types, name) is some(twin) {
    (first, second) =
      (written_member(owner, world.roles, subject), written_member(twin, other.roles, subject))
    if first is some(x) and second is some(y) {
      fitting.substitution_keeps_likeness(x.holds, y.holds, owner.parameters, xs, ys)
    }
  }
}

proof fn contradiction_has_a_twin(
  world: World,
  other: World,
  definition: Str,
  subject: Subject,
  first: [Step],
  second: [Step],
) {
  require is_reordering(world.types, other.types), world.is_like(other)
  require contradicts(world, definition, subject, first, second)

  claim not is_consistent(other, definition)

  if ancestor_at(world.types, definition, first) is some(a)
      and ancestor_at(world.types, definition, second) is some(b) {
    way_has_a_twin(world.types, other.types, definition, first, a)
    way_has_a_twin(world.types, other.types, definition, second, b)
    prove every actual: Route {
      every expected: Route {
        if is_twin(other.types, definition, actual, first, a)
            and is_twin(other.types, definition, expected, second, b) {
          contradicts(other, definition, subject, actual.steps, expected.steps)
        }
      }
    } by {
      if ancestor_at(other.types, definition, actual.steps) is some(c)
          and ancestor_at(other.types, definition, expected.steps) is some(d) {
        // Each side's member is like its twin's, so the twins don't fit either.
        twins_have_alike_members(world, other, a, c, subject)
        twins_have_alike_members(world, other, b, d, subject)
        if member_of(world.types, world.roles, a, subject) is some(w)
            and member_of(world.types, world.roles, b, subject) is some(x)
            and member_of(other.types, other.roles, c, subject) is some(y)
            and member_of(other.types, other.roles, d, subject) is some(z) {
          alike_members_fit_alike(world, other, w, x, y, z)
        }
      }
    }
  }
}

pub proof fn reordering_keeps_contradictions(world: World, other: World, definition: Str) {
  require is_reordering(world.types, other.types), world.is_like(other)

  claim if is_consistent(other, definition) { is_consistent(world, definition) }

  prove every subject: Subject {
    every actual: Route {
      every expected: Route {
        if contradicts(world, definition, subject, actual.steps, expected.steps) {
          not is_consistent(other, definition)
        }
      }
    }
  } by {
    contradiction_has_a_twin(world, other, definition, subject, actual.steps, expected.steps)
  }
}
