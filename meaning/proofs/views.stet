// Why a value of a definition with no contradiction is safe to use as all the types that it fits.
part of contradicting

// The way leads to an instance of the view's definition, which fits it once the values are put in.
spec fn shows(world: World, owner: Definition, values: [Type], way: Route, view: Type) -> Bool {
  ancestor_at(world.types, owner.name, way.steps) is some(ancestor)
    and is_valid_throughout(world.types, owner, ancestor)
    and have_one_definition(ancestor, view)
    and world.fits(substitute(ancestor, owner.parameters, values), view)
}

// `left` has every definition that the ancestor descends from.
proof fn view_is_shown(
  world: World,
  owner: Definition,
  values: [Type],
  way: Route,
  ancestor: Type,
  view: Type,
  left: [Definition],
) {
  spec types = world.types
  spec filled = substitute(ancestor, owner.parameters, values)

  require is_valid(types), ancestor_at(types, owner.name, way.steps) == ancestor
  require is_valid_throughout(types, owner, ancestor),
    view is :instance(_, _),
    world.fits(filled, view)
  require ancestor is :instance(name, _) and every other in types {
    left.has(other) or not descends_from(types, name, other.name)
  }

  decreases left.size

  claim any longer: Route { shows(world, owner, values, longer, view) }

  if have_one_definition(ancestor, view) {
    // The way is long enough already.
    prove shows(world, owner, values, way, view)
  } else if ancestor is :instance(name, xs) and filled is :instance(_, ys) {
    fitting.some_supertype_fits(world, name, ys, filled, view)
    fitting.descent_is_by_a_parent(types, name, name)
    if definition_named(types, name) is some(target)
        and target.supertypes.find_where(
          s => world.fits(substitute(s, target.parameters, ys), view)
        ) is some(index)
        and target.supertypes[index] is :instance(parent, _)
        and left.find(target) is some(at) {
      supertype = target.supertypes[index]
      fitting.substitution_keeps_validity(types, target, supertype, xs, owner)
      fitting.substitutions_compose(types, target, supertype, xs, owner.parameters, values)

      // The parent doesn't descend from its child, so there's one definition fewer left.
      fitting.parent_is_no_descendant(types, name, parent)

      longer = Route { steps: way.steps + [:supertype(parent, index)] }
      view_is_shown(
        world,
        owner,
        values,
        longer,
        substitute(supertype, target.parameters, xs),
        view,
        left.without(at),
      )
    }
  }
}

proof fn members_fit(world: World, actual: Type, expected: Type, subject: Subject) {
  require is_valid(world.types), misses_no_route(world.types, world.roles)
  require have_one_definition(actual, expected), world.fits(actual, expected)

  claim if member_of(world.types, world.roles, expected, subject) is some(y) {
    member_of(world.types, world.roles, actual, subject) is some(x) and member_fits(world, x, y)
  }

  fitting.parts_fit(world, actual, expected)
  fitting.bodies_fit(world, actual, expected)
  if actual is :instance(name, xs)
      and expected is :instance(_, ys)
      and definition_named(world.types, name) is some(owner)
      and owner.body is some(body) {
    fitting.substitution_keeps_names(body, owner.parameters, xs)
    fitting.substitution_keeps_names(body, owner.parameters, ys)
    fitting.parts_fit(
      world,
      substitute(body, owner.parameters, xs),
      substitute(body, owner.parameters, ys),
    )
  }
}

spec fn filled_in(member: Holding, owner: Definition, values: [Type]) -> Holding {
  Holding { ..member, holds: substitute(member.holds, owner.parameters, values) }
}

// The ancestor's member fits the view's, once the values are put in.
proof fn member_is_shown(
  world: World,
  owner: Definition,
  values: [Type],
  way: Route,
  view: Type,
  subject: Subject,
) {
  spec types = world.types

  require is_valid(types),
    misses_no_route(types, world.roles),
    shows(world, owner, values, way, view)

  claim if member_of(types, world.roles, view, subject) is some(seen) {
    member_at(types, world.roles, owner.name, way.steps, subject) is some(member)
      and is_valid_throughout(types, owner, member.holds)
      and member_fits(world, filled_in(member, owner, values), seen)
  }

  if ancestor_at(types, owner.name, way.steps) is some(ancestor)
      and ancestor is :instance(name, xs)
      and definition_named(types, name) is some(target)
      and written_member(target, world.roles, subject) is some(written) {
    members_fit(world, substitute(ancestor, owner.parameters, values), view, subject)
    fitting.substitution_keeps_validity(types, target, written.holds, xs, owner)
    fitting.substitutions_compose(types, target, written.holds, xs, owner.parameters, values)
  }
}

// What the member at the end of the first way holds can be read as the view's.
proof fn member_is_safe_to_read(
  world: World,
  owner: Definition,
  values: [Type],
  first: Route,
  second: Route,
  view: Type,
  subject: Subject,
  held: Holding,
) {
  spec (types, roles) = (world.types, world.roles)

  require makes_fitting_transitive(world),
    is_consistent(world, owner.name),
    are_arguments(types, owner, values, nobody())
  require member_at(types, roles, owner.name, first.steps, subject) == held
  require first.steps.is_empty() or held.is_writable, is_valid_throughout(types, owner, held.holds)
  require shows(world, owner, values, second, view)

  claim if member_of(types, roles, view, subject) is some(seen) {
    world.fits(filled_in(held, owner, values).holds, seen.holds)
  }

  member_is_shown(world, owner, values, second, view, subject)
  if member_of(types, roles, view, subject) is some(seen)
      and member_at(types, roles, owner.name, second.steps, subject) is some(other) {
    // Whichever is inherited has been checked against the other. If neither is, they're the same.
    prove not contradicts(world, owner.name, subject, first.steps, second.steps)

    // Where only the first is inherited, they were checked the other way round.
    prove not contradicts(world, owner.name, subject, second.steps, first.steps)
    fitting.substitution_keeps_fitting(world, owner, values, held.holds, other.holds)
    fitting.fitting_is_transitive(
      world,
      filled_in(held, owner, values).holds,
      filled_in(other, owner, values).holds,
      seen.holds,
    )
  }
}

pub spec fn makes_fitting_transitive(world: World) -> Bool {
  is_valid(world.types)
    and misses_no_route(world.types, world.roles)
    and is_transitive(world.subtypes)
}

pub proof fn views_agree(world: World, value: Type, first: Type, second: Type, subject: Subject) {
  spec (types, roles) = (world.types, world.roles)

  require makes_fitting_transitive(world), is_comparable(types, value)
  require value is :instance(name, _) and is_consistent(world, name)
  require world.fits(value, first), world.fits(value, second)

  claim if member_of(types, roles, first, subject) is some(given)
      and member_of(types, roles, second, subject) is some(seen)
      and (first == value or given.is_writable) {
    world.fits(given.holds, seen.holds)
  }

  if value is :instance(name, values)
      and definition_named(types, name) is some(owner)
      and member_of(types, roles, first, subject) is some(given)
      and member_of(types, roles, second, subject) is some(seen) {
    (start, own) = (Route { steps: [] }, generic_instance(owner))
    prove substitute(own, owner.parameters, values) == value
    view_is_shown(world, owner, values, start, own, first, types)
    view_is_shown(world, owner, values, start, own, second, types)
    prove every near: Route {
      every far: Route {
        if shows(world, owner, values, near, first)
            and shows(world, owner, values, far, second)
            and (given.is_writable or (first == value and near.steps.is_empty())) {
          world.fits(given.holds, seen.holds)
        }
      }
    } by {
      member_is_shown(world, owner, values, near, first, subject)
      if member_at(types, roles, name, near.steps, subject) is some(held) {
        member_is_safe_to_read(world, owner, values, near, far, second, subject, held)
        if given.is_writable {
          fitting.fitting_is_transitive(
            world,
            given.holds,
            filled_in(held, owner, values).holds,
            seen.holds,
          )
        } else if written_member(owner, roles, subject) is some(written)
            and own is :instance(_, xs) {
          fitting.substitutions_compose(types, owner, written.holds, xs, owner.parameters, values)
        }
      }
    }
  }
}
