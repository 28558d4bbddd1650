// Why comparing the listed members finds a contradiction exactly if there is one.
part of contradiction_check

spec fn has_to_fit(actual: Side, expected: Side) -> Bool {
  (actual.is_own() or actual.member.is_writable)
    and not expected.is_own()
    and actual.member.key == expected.member.key
}

spec fn fits_all(world: World, types: [Type], actual: Side, sides: [Side]) -> Bool {
  every expected in sides {
    if has_to_fit(actual, expected) { terms_fit(world, types, actual.member, expected.member) }
  }
}

spec fn are_listings(
  family: Family,
  sides: [Side],
  terms: Terms,
  roles: [Role],
  definition: Str,
) -> Bool {
  is_valid(terms.scope.types)
    and family.is_whole(terms.scope.types, terms.types, definition)
    and are_all_sides(sides, family, terms, roles)
}

proof fn misfit_is_a_contradiction(
  actual: Side,
  expected: Side,
  subject: Subject,
  family: Family,
  sides: [Side],
  terms: Terms,
  roles: [Role],
  definition: Str,
) {
  spec (first, second) = (family.way_of(actual.ancestor), family.way_of(expected.ancestor))

  require are_listings(family, sides, terms, roles, definition)
  require sides.has(actual), sides.has(expected), has_to_fit(actual, expected)
  require subject_for(actual.member.key, terms.scope) == subject

  claim every world: World {
    if world.types == terms.scope.types
        and world.roles == roles
        and not terms_fit(world, terms.types, actual.member, expected.member) {
      contradicts(world, definition, subject, first, second)
    }
  }

  members.side_is_real(actual, subject, sides, family, terms, roles, definition)
  members.side_is_real(expected, subject, sides, family, terms, roles, definition)
  if holding_of(actual.member, terms.types) is some(x)
      and holding_of(expected.member, terms.types) is some(y)
      and member_at(terms.scope.types, roles, definition, first, subject) is some(a)
      and member_at(terms.scope.types, roles, definition, second, subject) is some(b) {
    prove every world: World {
      if world.types == terms.scope.types { member_fits(world, x, y) == member_fits(world, a, b) }
    } by {
      fitting.valid_world_is_like_itself(world)
      contradicting.alike_members_fit_alike(world, world, x, y, a, b)
    }
  }
}

proof fn nothing_is_missed(
  family: Family,
  sides: [Side],
  terms: Terms,
  roles: [Role],
  definition: Str,
) {
  require are_listings(family, sides, terms, roles, definition)

  claim every world: World {
    if world.types == terms.scope.types
        and world.roles == roles
        and every side in sides { fits_all(world, terms.types, side, sides) } {
      is_consistent(world, definition)
    }
  }

  prove every world: World {
    if world.types == terms.scope.types
        and world.roles == roles
        and every side in sides { fits_all(world, terms.types, side, sides) } {
      is_consistent(world, definition)
    }
  } by {
    prove every subject: Subject {
      every actual: Route {
        every expected: Route {
          not contradicts(world, definition, subject, actual.steps, expected.steps)
        }
      }
    } by {
      pair_is_not_missed(
        world, subject, actual.steps, expected.steps, family, sides, terms, definition,
      )
    }
  }
}

proof fn pair_is_not_missed(
  world: World,
  subject: Subject,
  first: [Step],
  second: [Step],
  family: Family,
  sides: [Side],
  terms: Terms,
  definition: Str,
) {
  spec (types, roles) = (terms.types, world.roles)

  require world.types == terms.scope.types, are_listings(family, sides, terms, roles, definition)
  require every side in sides { fits_all(world, types, side, sides) }

  claim not contradicts(world, definition, subject, first, second)

  members.member_is_listed(first, subject, sides, family, terms, roles, definition)
  members.member_is_listed(second, subject, sides, family, terms, roles, definition)
  if member_at(world.types, roles, definition, first, subject) is some(a)
      and member_at(world.types, roles, definition, second, subject) is some(b)
      and sides.first_where(
        side => side.is_own() == first.is_empty() and is_member(side.member, terms, subject, a)
      ) is some(actual)
      and sides.first_where(
        side => side.is_own() == second.is_empty() and is_member(side.member, terms, subject, b)
      ) is some(expected)
      and holding_of(actual.member, types) is some(x)
      and holding_of(expected.member, types) is some(y) {
    fitting.valid_world_is_like_itself(world)
    contradicting.alike_members_fit_alike(world, world, x, y, a, b)
  }
}
