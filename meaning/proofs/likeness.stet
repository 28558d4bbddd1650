// Why types that are alike fit the same types.
part of fitting

pub spec fn are_alike(xs: [Type], ys: [Type]) -> Bool {
  xs.size == ys.size and every i, x in xs { is_alike(x, ys[i]) }
}

pub spec fn World.is_like(self, other: World) -> Bool {
  identical(@subtypes, other.subtypes)
    and (every role: Role { @roles.has(role) == other.roles.has(role) })
    and every name: Text {
      match (definition_named(@types, name), definition_named(other.types, name)) {
        (some(first), some(second)) => has_same_heading(first, second)
        (none, none) => true
        else => false
      }
    }
}

pub proof fn valid_type_is_like_itself(types: [Definition], owner: Definition, whole: Type) {
  require is_valid_throughout(types, owner, whole)
  decreases weight(whole)

  claim is_alike(whole, whole)

  prove every part in parts(whole) { is_alike(part, part) } by {
    valid_type_is_like_itself(types, owner, part)
  }
}

pub proof fn valid_world_is_like_itself(world: World) {
  require is_valid(world.types)

  claim world.is_like(world)

  prove every owner in world.types {
    every supertype in owner.supertypes { is_alike(supertype, supertype) }
  } by {
    valid_type_is_like_itself(world.types, owner, supertype)
  }
}

// The types that are directly inside a type.
pub spec fn parts(whole: Type) -> [Type] {
  match whole {
    :top | :bottom | :base(_) | :parameter(_) => []
    :instance(_, arguments) => arguments
    :record(fields) => fields.map(field => field.holds)
    :variant(alternatives) => alternatives.flat_map(alternative => alternative.payload)
    :function(arguments, returned) => arguments + [returned]
  }
}

pub proof fn facts_about_parts(types: [Definition], owner: Definition, whole: Type) {
  claim is_valid_throughout(types, owner, whole)
    == (is_valid_at_top(types, owner, whole)
      and every part in parts(whole) { is_valid_throughout(types, owner, part) })
  claim weight(whole) == 1 + parts(whole).sum(part => weight(part))
  claim every part in parts(whole) { weight(part) < weight(whole) }

  parts_are_lighter(whole)
}

pub proof fn parts_are_lighter(whole: Type) {
  claim weight(whole) == 1 + parts(whole).sum(part => weight(part))
  claim every part in parts(whole) { weight(part) < weight(whole) }

  if whole is :variant(alternatives) { weight_of_payloads(alternatives) }
}

proof fn weight_of_payloads(alternatives: [Case]) {
  claim alternatives.flat_map(alternative => alternative.payload).sum(part => weight(part))
    == alternatives.sum(alternative => alternative.payload.sum(part => weight(part)))

  if alternatives.size > 0 { weight_of_payloads(alternatives[..alternatives.size - 1]) }
}

pub proof fn nothing_is_put_in(whole: Type) {
  decreases weight(whole)

  claim substitute(whole, [], []) == whole

  prove every part in parts(whole) { substitute(part, [], []) == part } by {
    nothing_is_put_in(part)
  }
}

// Putting values in changes no name, so each field and case is found where it was.
pub proof fn substitution_keeps_names(whole: Type, parameters: [Parameter], values: [Type]) {
  spec filled = substitute(whole, parameters, values)

  claim if whole is :record(xs) {
    filled is :record(ys)
      and has_distinct_fields(xs) == has_distinct_fields(ys)
      and every name: Text {
        field_named(ys, name) == field_named(xs, name)
          .map(x => Field { ..x, holds: substitute(x.holds, parameters, values) })
      }
  }

  claim if whole is :variant(xs) {
    filled is :variant(ys)
      and has_distinct_cases(xs) == has_distinct_cases(ys)
      and every name: Text {
        case_named(ys, name) == case_named(xs, name).map(x => Case {
          name: x.name,
          payload: x.payload.map(part => substitute(part, parameters, values)),
        })
      }
  }
}

pub proof fn substitution_keeps_likeness(
  first: Type,
  second: Type,
  parameters: [Parameter],
  xs: [Type],
  ys: [Type],
) {
  require is_alike(first, second), are_alike(xs, ys)
  decreases weight(first)

  claim is_alike(substitute(first, parameters, xs), substitute(second, parameters, ys))

  parts_are_lighter(first)
  substitution_keeps_names(first, parameters, xs)
  substitution_keeps_names(second, parameters, ys)
  prove every x in parts(first) {
    every y: Type {
      if is_alike(x, y) {
        is_alike(substitute(x, parameters, xs), substitute(y, parameters, ys))
      }
    }
  } by {
    substitution_keeps_likeness(x, y, parameters, xs, ys)
  }
}

pub proof fn alike_types_fit_alike(
  world: World,
  other: World,
  depth: Int,
  actual: Type,
  expected: Type,
  like_actual: Type,
  like_expected: Type,
) {
  require world.is_like(other), is_alike(actual, like_actual), is_alike(expected, like_expected)
  decreases max(depth, 0)

  claim world.fits_to(depth, actual, expected) == other.fits_to(depth, like_actual, like_expected)

  if depth > 0 {
    prove every a: Type {
      every b: Type {
        every c: Type {
          every d: Type {
            if is_alike(a, c) and is_alike(b, d) {
              world.fits_to(depth - 1, a, b) == other.fits_to(depth - 1, c, d)
            }
          }
        }
      }
    } by {
      alike_types_fit_alike(world, other, depth - 1, a, b, c, d)
    }

    if actual is :instance(name, xs)
        and like_actual is :instance(_, ys)
        and definition_named(world.types, name) is some(owner) {
      prove every x: Type {
        every y: Type {
          if is_alike(x, y) {
            is_alike(substitute(x, owner.parameters, xs), substitute(y, owner.parameters, ys))
          }
        }
      } by {
        substitution_keeps_likeness(x, y, owner.parameters, xs, ys)
      }
    }
  }
}

pub proof fn alike_types_fit_outright(
  world: World,
  other: World,
  actual: Type,
  expected: Type,
  like_actual: Type,
  like_expected: Type,
) {
  require world.is_like(other), is_alike(actual, like_actual), is_alike(expected, like_expected)

  claim world.fits(actual, expected) == other.fits(like_actual, like_expected)

  prove every depth: Depth {
    world.fits_to(depth.steps, actual, expected)
      == other.fits_to(depth.steps, like_actual, like_expected)
  } by {
    alike_types_fit_alike(world, other, depth.steps, actual, expected, like_actual, like_expected)
  }
}
