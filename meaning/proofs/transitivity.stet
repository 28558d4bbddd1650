// Why, if A fits B and B fits C, then A fits C.
part of fitting

// Like `is_complete`, but for paths of any length, and not only those that a `Use` can hold.
pub spec fn misses_no_route(types: [Definition], roles: [Role]) -> Bool {
  every owner in types {
    every route: Route {
      if follow(types, owner, route.steps) is some(:parameter(name))
          and rests_on(route.steps, roles) {
        roles.has(Role {
          definition: owner.name,
          parameter: name,
          direction: direction_of(route.steps),
        })
      }
    }
  }
}

spec fn World.arguments_fit(self, owner: Definition, xs: [Type], ys: [Type]) -> Bool {
  xs.size == owner.parameters.size and ys.size == xs.size and every i, p in owner.parameters {
    (not @has(owner.name, p, :produced) or @fits(xs[i], ys[i]))
      and (not @has(owner.name, p, :consumed) or @fits(ys[i], xs[i]))
  }
}

// If two types fit outright, so do their parts.
pub proof fn parts_fit(world: World, actual: Type, expected: Type) {
  require world.fits(actual, expected)

  claim world.fits_to(1, actual, expected)
  claim match (actual, expected) {
    (:instance(name, xs), :instance(other, ys)) if name == other =>
      definition_named(world.types, name) is some(owner) and world.arguments_fit(owner, xs, ys)
    (:record(xs), :record(ys)) => every y in ys {
      field_named(xs, y.name) is some(x)
        and world.fits(x.holds, y.holds)
        and (not y.is_writable or world.fits(y.holds, x.holds))
    }
    (:variant(xs), :variant(ys)) => every x in xs {
      case_named(ys, x.name) is some(y)
        and x.payload.size == y.payload.size
        and every i in 0..x.payload.size { world.fits(x.payload[i], y.payload[i]) }
    }
    (:function(xs, x), :function(ys, y)) => xs.size == ys.size
      and world.fits(x, y)
      and every i in 0..xs.size { world.fits(ys[i], xs[i]) }
    else => true
  }

  prove every a: Type {
    every b: Type {
      world.fits(a, b) or any depth: Depth {
        depth.steps > 0
          and not world.fits_to(depth.steps, a, b)
          and world.fits_to(depth.steps + 1, actual, expected)
      }
    }
  }
}

// With each of two lists of arguments put in, a type fits itself in this direction.
spec fn World.follows_arguments(
  self,
  depth: Int,
  owner: Definition,
  xs: [Type],
  ys: [Type],
  whole: Type,
  direction: Direction,
) -> Bool {
  (x, y) = (substitute(whole, owner.parameters, xs), substitute(whole, owner.parameters, ys))
  if direction == :produced { @fits_to(depth, x, y) } else { @fits_to(depth, y, x) }
}

spec fn turned(direction: Direction, step: Step) -> Direction {
  if flips(step) == (direction == :consumed) { :produced } else { :consumed }
}

// A compound type follows the arguments if each of its parts does.
proof fn whole_follows_its_parts(
  world: World,
  depth: Int,
  owner: Definition,
  xs: [Type],
  ys: [Type],
  whole: Type,
  direction: Direction,
) {
  spec types = world.types

  require depth >= 0,
    is_valid(types),
    is_valid_at_top(types, owner, whole),
    whole is not :parameter(_)
  require every step: Step {
    if step_into(types, whole, step) is some(part) and rests_on([step], world.roles) {
      world.follows_arguments(depth, owner, xs, ys, part, turned(direction, step))
    }
  }

  claim world.follows_arguments(depth + 1, owner, xs, ys, whole, direction)

  substitution_keeps_names(whole, owner.parameters, xs)
  substitution_keeps_names(whole, owner.parameters, ys)
  match whole {
    :instance(name, arguments) => if definition_named(types, name) is some(target) {
      prove every i, p in target.parameters {
        every way: Direction {
          role = Role { definition: name, parameter: p.name, direction: way }
          step_into(types, whole, :through(role)) == arguments[i]
        }
      }
    }
    :record(fields) => {
      prove every field in fields {
        step_into(types, whole, :read_field(field.name)) == field.holds
          and (not field.is_writable
            or step_into(types, whole, :write_field(field.name)) == field.holds)
      }
    }
    :variant(alternatives) => {
      prove every alternative in alternatives {
        every i, part in alternative.payload {
          step_into(types, whole, :payload(alternative.name, i)) == part
        }
      }
    }
    :function(arguments, returned) => {
      prove step_into(types, whole, :result) == returned
      prove every i, part in arguments { step_into(types, whole, :argument(i)) == part }
    }
    else => {}
  }
}

// The variances miss no use, so whatever a path leads to follows the arguments in its direction.
proof fn path_follows_arguments(
  world: World,
  depth: Int,
  owner: Definition,
  xs: [Type],
  ys: [Type],
  route: Route,
  whole: Type,
) {
  spec types = world.types

  require is_valid(types), misses_no_route(types, world.roles), types.has(owner)
  require world.arguments_fit(owner, xs, ys), is_valid_throughout(types, owner, whole)
  require follow(types, owner, route.steps) == whole, rests_on(route.steps, world.roles)
  decreases max(depth, 0)

  spec direction = direction_of(route.steps)

  claim world.follows_arguments(depth, owner, xs, ys, whole, direction)

  if whole is :parameter(name) {
    // The path is a use, so the arguments for this parameter fit in its direction.
    prove world.roles.has(Role { definition: owner.name, parameter: name, direction })
  } else if depth > 0 {
    prove every step: Step {
      if step_into(types, whole, step) is some(part) and rests_on([step], world.roles) {
        world.follows_arguments(depth - 1, owner, xs, ys, part, turned(direction, step))
      }
    } by {
      longer = Route { steps: route.steps + [step] }
      if step_into(types, whole, step) is some(part) {
        path_follows_arguments(world, depth - 1, owner, xs, ys, longer, part)
      }
    }

    whole_follows_its_parts(world, depth - 1, owner, xs, ys, whole, direction)
  }
}

// If one instance fits another of the same definition, each of its supertypes fits the other's.
proof fn supertypes_follow_arguments(
  world: World,
  owner: Definition,
  xs: [Type],
  ys: [Type],
  at: Int,
) {
  require is_valid(world.types), misses_no_route(world.types, world.roles), world.types.has(owner)
  require world.arguments_fit(owner, xs, ys), 0 <= at < owner.supertypes.size

  spec supertype = owner.supertypes[at]

  claim world.fits(
    substitute(supertype, owner.parameters, xs),
    substitute(supertype, owner.parameters, ys),
  )

  if supertype is :instance(name, _) {
    route = Route { steps: [:supertype(name, at)] }
    prove every depth: Depth {
      world.follows_arguments(depth.steps, owner, xs, ys, supertype, :produced)
    } by {
      path_follows_arguments(world, depth.steps, owner, xs, ys, route, supertype)
    }
  }
}

// Where the middle type is an instance of another definition than one of the outer two, some
// supertype of the first fits a type that fits the last.
proof fn a_supertype_leads_on(world: World, a: Type, b: Type, c: Type) {
  spec types = world.types

  require is_valid(types), misses_no_route(types, world.roles), world.fits(a, b), world.fits(b, c)

  claim if a is :instance(name, xs)
      and b is :instance(middle, _)
      and c is :instance(last, _)
      and (name != middle or middle != last) {
    name != last
      and definition_named(types, name) is some(owner)
      and any supertype in owner.supertypes {
        any between: Type {
          world.fits(substitute(supertype, owner.parameters, xs), between)
            and world.fits(between, c)
        }
      }
  }

  parts_fit(world, a, b)
  if a is :instance(name, xs) and b is :instance(middle, ys) and c is :instance(last, _) {
    if name != middle {
      some_supertype_fits(world, name, xs, a, b)

      // The last can't be the first's definition again, or that would extend itself.
      only_an_ancestor_is_fitted(world, a, b)
      only_an_ancestor_is_fitted(world, b, c)
      descent_goes_one_way(types, name, middle)
    } else if middle != last and definition_named(types, name) is some(owner) {
      some_supertype_fits(world, name, ys, b, c)
      if owner.supertypes.find_where(s => world.fits(substitute(s, owner.parameters, ys), c))
          is some(at) {
        supertypes_follow_arguments(world, owner, xs, ys, at)
      }
    }
  }
}

proof fn descent_goes_one_way(types: [Definition], name: Str, other: Str) {
  require is_valid(types), name != other

  claim not (descends_from(types, name, other) and descends_from(types, other, name))

  prove every up: Lineage {
    every down: Lineage {
      if is_lineage(types, up, name, other) and is_lineage(types, down, other, name) { false }
    }
  } by {
    prove is_lineage(types, Lineage { names: up.names + down.names[1..] }, name, name)
  }
}

proof fn transitive_to(world: World, depth: Int, a: Type, b: Type, c: Type) {
  require is_valid(world.types),
    misses_no_route(world.types, world.roles),
    is_transitive(world.subtypes)
  require world.fits(a, b), world.fits(b, c)
  decreases max(depth, 0)

  claim world.fits_to(depth, a, c)

  if depth > 0 {
    prove every x: Type {
      every y: Type {
        every z: Type {
          if world.fits(x, y) and world.fits(y, z) { world.fits_to(depth - 1, x, z) }
        }
      }
    } by {
      transitive_to(world, depth - 1, x, y, z)
    }

    parts_fit(world, a, b)
    parts_fit(world, b, c)
    a_supertype_leads_on(world, a, b, c)
  }
}

pub proof fn fitting_is_transitive(world: World, a: Type, b: Type, c: Type) {
  require is_valid(world.types),
    misses_no_route(world.types, world.roles),
    is_transitive(world.subtypes)

  claim if world.fits(a, b) and world.fits(b, c) { world.fits(a, c) }

  if world.fits(a, b) and world.fits(b, c) {
    prove every depth: Depth { world.fits_to(depth.steps, a, c) } by {
      transitive_to(world, depth.steps, a, b, c)
    }
  }
}
