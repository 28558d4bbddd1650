// Why a mark can't be got round, whether directly or by a type whose body holds a marked one.
part of fitting

pub proof fn exact_parts_fit(world: World, actual: Type, expected: Type) {
  require honors_marks(world.types, world.roles), world.fits(actual, expected)

  claim if actual is :instance(name, xs) and expected is :instance(other, ys) and name == other {
    definition_named(world.types, name) is some(owner)
      and xs.size == ys.size == owner.parameters.size
      and every i, p in owner.parameters {
        if p.is_exact { world.fits(xs[i], ys[i]) and world.fits(ys[i], xs[i]) }
      }
  }

  parts_fit(world, actual, expected)
}

pub proof fn bodies_fit(world: World, actual: Type, expected: Type) {
  require is_valid(world.types), misses_no_route(world.types, world.roles)
  require world.fits(actual, expected)

  claim if body_of(world.types, actual) is some(x)
      and body_of(world.types, expected) is some(y)
      and have_one_definition(actual, expected) {
    world.fits(x, y)
  }

  parts_fit(world, actual, expected)
  if actual is :instance(name, xs)
      and expected is :instance(other, ys)
      and name == other
      and definition_named(world.types, name) is some(owner)
      and owner.body is some(body) {
    prove every depth: Depth {
      world.follows_arguments(depth.steps, owner, xs, ys, body, :produced)
    } by {
      path_follows_arguments(world, depth.steps, owner, xs, ys, Route { steps: [] }, body)
    }
  }
}
