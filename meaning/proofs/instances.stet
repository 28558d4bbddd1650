// Why what fits with a definition's parameters left in still fits once arguments are put in.
part of fitting

pub spec fn are_arguments(
  types: [Definition],
  owner: Definition,
  values: [Type],
  user: Definition,
) -> Bool {
  values.size == owner.parameters.size
    and every value in values { is_valid_throughout(types, user, value) }
}

pub proof fn substitution_keeps_validity(
  types: [Definition],
  owner: Definition,
  whole: Type,
  values: [Type],
  user: Definition,
) {
  require is_valid_throughout(types, owner, whole), are_arguments(types, owner, values, user)
  decreases weight(whole)

  claim is_valid_throughout(types, user, substitute(whole, owner.parameters, values))

  prove every part in parts(whole) {
    is_valid_throughout(types, user, substitute(part, owner.parameters, values))
  } by {
    substitution_keeps_validity(types, owner, part, values, user)
  }
}

pub proof fn substitutions_compose(
  types: [Definition],
  owner: Definition,
  whole: Type,
  xs: [Type],
  parameters: [Parameter],
  values: [Type],
) {
  spec filled = xs.map(x => substitute(x, parameters, values))

  require is_valid_throughout(types, owner, whole), xs.size == owner.parameters.size
  decreases weight(whole)

  claim substitute(substitute(whole, owner.parameters, xs), parameters, values)
    == substitute(whole, owner.parameters, filled)

  facts_about_parts(types, owner, whole)
  prove every part in parts(whole) {
    substitute(substitute(part, owner.parameters, xs), parameters, values)
      == substitute(part, owner.parameters, filled)
  } by {
    substitutions_compose(types, owner, part, xs, parameters, values)
  }
}

proof fn fits_itself_to(world: World, depth: Int, owner: Definition, whole: Type) {
  require is_valid(world.types), is_valid_throughout(world.types, owner, whole)
  decreases max(depth, 0)

  claim world.fits_to(depth, whole, whole)

  if depth > 0 {
    prove every part in parts(whole) { world.fits_to(depth - 1, part, part) } by {
      fits_itself_to(world, depth - 1, owner, part)
    }
  }
}

pub proof fn fits_itself(world: World, owner: Definition, whole: Type) {
  require is_valid(world.types), is_valid_throughout(world.types, owner, whole)

  claim world.fits(whole, whole)

  prove every depth: Depth { world.fits_to(depth.steps, whole, whole) } by {
    fits_itself_to(world, depth.steps, owner, whole)
  }
}

spec fn World.still_fits_to(
  self,
  depth: Int,
  owner: Definition,
  values: [Type],
  a: Type,
  b: Type,
) -> Bool {
  if is_valid_throughout(@types, owner, a)
      and is_valid_throughout(@types, owner, b)
      and @fits_to(depth, a, b) {
    @fits_to(
      depth,
      substitute(a, owner.parameters, values),
      substitute(b, owner.parameters, values),
    )
  }
}

proof fn substitution_keeps_fitting_to(
  world: World,
  depth: Int,
  owner: Definition,
  values: [Type],
  a: Type,
  b: Type,
) {
  spec types = world.types

  require is_valid(types), are_arguments(types, owner, values, nobody())
  decreases max(depth, 0)

  claim world.still_fits_to(depth, owner, values, a, b)

  if depth > 0 and is_valid_throughout(types, owner, a) and is_valid_throughout(types, owner, b) {
    prove every x: Type {
      every y: Type { world.still_fits_to(depth - 1, owner, values, x, y) }
    } by {
      substitution_keeps_fitting_to(world, depth - 1, owner, values, x, y)
    }

    substitution_keeps_names(a, owner.parameters, values)
    substitution_keeps_names(b, owner.parameters, values)
    if a is :parameter(_) {
      substitution_keeps_validity(types, owner, a, values, nobody())
      fits_itself_to(world, depth, nobody(), substitute(a, owner.parameters, values))
    }

    if a is :instance(name, xs) and definition_named(types, name) is some(target) {
      filled = xs.map(x => substitute(x, owner.parameters, values))
      prove every supertype in target.supertypes {
        parent = substitute(supertype, target.parameters, xs)
        is_valid_throughout(types, owner, parent)
          and substitute(parent, owner.parameters, values)
            == substitute(supertype, target.parameters, filled)
      } by {
        substitutions_compose(types, target, supertype, xs, owner.parameters, values)
      }
    }
  }
}

pub proof fn substitution_keeps_fitting(
  world: World,
  owner: Definition,
  values: [Type],
  a: Type,
  b: Type,
) {
  spec (x, y) = (substitute(a, owner.parameters, values), substitute(b, owner.parameters, values))

  require is_valid(world.types), are_arguments(world.types, owner, values, nobody())
  require is_valid_throughout(world.types, owner, a), is_valid_throughout(world.types, owner, b)

  claim if world.fits(a, b) { world.fits(x, y) }

  if world.fits(a, b) {
    prove every depth: Depth { world.fits_to(depth.steps, x, y) } by {
      substitution_keeps_fitting_to(world, depth.steps, owner, values, a, b)
    }
  }
}
