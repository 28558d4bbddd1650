// Why the demand that's made of each pair of terms is the one that meaning/fitting.stet makes of
// their types.
part of comparison

// The definitions are valid, and the solution gives their parameters just these roles.
pub spec fn is_inferred(scope: Scope, solution: Solution, roles: [Role]) -> Bool {
  scope.is_faithful()
    and is_valid(scope.types)
    and scope.parameters.size <= solution.size()
    and every owner in scope.types {
      every index, parameter in owner.parameters {
        0 <= scope.first(owner.name) + index < solution.size()
          and variance_in(roles, owner.name, parameter.name)
            == solution.variance(scope.first(owner.name) + index)
      }
    }
}

spec fn are_supertypes(known: Map<(Size, Size), Size>, terms: Terms) -> Bool {
  every (instance, index), number in known {
    instance < terms.types.size
      and terms.owner(instance).supertypes.get(index) is some(supertype)
      and terms.is_copy(number, supertype, terms.owner(instance), terms.values(instance))
  }
}

pub spec fn Comparison.extends(self, before: Comparison) -> Bool {
  @terms.extends(before.terms) and @roles == before.roles
}

spec fn has_types(types: [Type], pair: Pair) -> Bool {
  pair.actual < types.size and pair.expected < types.size
}

spec fn holds_to(world: World, depth: Int, types: [Type], pair: Pair) -> Bool {
  has_types(types, pair) and world.fits_to(depth, types[pair.actual], types[pair.expected])
}

spec fn holds(world: World, types: [Type], pair: Pair) -> Bool {
  has_types(types, pair) and world.fits(types[pair.actual], types[pair.expected])
}

spec fn is_met_to(world: World, depth: Int, types: [Type], demand: Demand) -> Bool {
  if demand.is_choice {
    any need in demand.needs { holds_to(world, depth, types, need) }
  } else {
    every need in demand.needs { holds_to(world, depth, types, need) }
  }
}

spec fn is_met(world: World, types: [Type], demand: Demand) -> Bool {
  if demand.is_choice {
    any need in demand.needs { holds(world, types, need) }
  } else {
    every need in demand.needs { holds(world, types, need) }
  }
}

// Meeting the demand is enough to take the pair one level deeper, and a pair that fits meets it.
spec fn is_sound(world: World, types: [Type], pair: Pair, demand: Demand) -> Bool {
  (every depth: Depth {
    if depth.steps >= 0 and is_met_to(world, depth.steps, types, demand) {
      holds_to(world, depth.steps + 1, types, pair)
    }
  }) and if holds(world, types, pair) { is_met(world, types, demand) }
}

pub spec fn Comparison.is_in(self, world: World) -> Bool {
  world.types == @scope.types and world.roles == @roles
}

// The two different bases that a pair asks about, if it's that kind of pair.
spec fn Comparison.bases(self, pair: Pair) -> (Text, Text)? {
  match (try @terms.types.get(pair.actual), try @terms.types.get(pair.expected)) {
    (:base(a), :base(b)) if a != b => (a, b)
    else => none
  }
}

// The demand is sound whatever the user's test says, unless it's the answer to that test.
spec fn Comparison.vouches_for_demand(self, pair: Pair, demand: Demand) -> Bool {
  has_types(@terms.types, pair)
    and (every need in demand.needs { has_types(@terms.types, need) })
    and (@bases(pair) is not none
      or is_always_sound(@scope.types, @roles, @terms.types, pair, demand))
}

spec fn is_always_sound(
  definitions: [Definition],
  roles: [Role],
  types: [Type],
  pair: Pair,
  demand: Demand,
) -> Bool {
  opaque

  every world: World {
    if world.types == definitions and world.roles == roles { is_sound(world, types, pair, demand) }
  }
}

spec fn Condition.as_demand(self) -> Demand {
  match self {
    :all_of(needs) => Demand { needs: needs.map(need => need.pair), is_choice: false }
    :any_of(needs) => Demand { needs: needs.map(need => need.pair), is_choice: true }
    :ask(_, _) | :clash(_) => Demand { needs: [], is_choice: true }
  }
}

spec fn has_need(needs: [Need], actual: Size, expected: Size) -> Bool {
  any need in needs { need.is_pair(actual, expected) }
}

spec fn Need.is_pair(self, actual: Size, expected: Size) -> Bool {
  @pair.actual == actual and @pair.expected == expected
}

spec fn Comparison.variances(self, name: Str, count: Int) -> [Variance] {
  range_list(0, count).map(index => {
    number = @scope.first(name) + index
    if 0 <= number < @compared.size() { @compared.variance(number) } else { :unused }
  })
}

spec fn are_argument_needs(needs: [Need], variances: [Variance], xs: [Size], ys: [Size]) -> Bool {
  variances.size <= xs.size == ys.size
    and (every i, used in variances {
      (not used.has(:produced) or has_need(needs, xs[i], ys[i]))
        and (not used.has(:consumed) or has_need(needs, ys[i], xs[i]))
    })
    and every need in needs {
      any i, used in variances {
        (used.has(:produced) and need.is_pair(xs[i], ys[i]))
          or (used.has(:consumed) and need.is_pair(ys[i], xs[i]))
      }
    }
}

spec fn field_for(xs: [FieldTerm], y: FieldTerm) -> FieldTerm? {
  x = try xs.first_where(other => other.name == y.name)
  if y.is_writable and not x.is_writable { none } else { x }
}

spec fn are_field_needs(needs: [Need], xs: [FieldTerm], ys: [FieldTerm]) -> Bool {
  (every y in ys {
    field_for(xs, y) is some(x)
      and has_need(needs, x.holds, y.holds)
      and (not y.is_writable or has_need(needs, y.holds, x.holds))
  })
    and every need in needs {
      any y in ys {
        field_for(xs, y) is some(x)
          and (need.is_pair(x.holds, y.holds) or (y.is_writable and need.is_pair(y.holds, x.holds)))
      }
    }
}

spec fn Condition.is_for_records(self, xs: [FieldTerm], ys: [FieldTerm]) -> Bool {
  match self {
    :all_of(needs) => are_field_needs(needs, xs, ys)
    :clash(_) => any y in ys { field_for(xs, y) is none }
    else => false
  }
}

spec fn case_for(ys: [CaseTerm], x: CaseTerm) -> CaseTerm? {
  y = try ys.first_where(other => other.name == x.name)
  if x.payload.size == y.payload.size { y } else { none }
}

spec fn are_case_needs(needs: [Need], xs: [CaseTerm], ys: [CaseTerm]) -> Bool {
  (every x in xs {
    case_for(ys, x) is some(y)
      and every i, value in x.payload { has_need(needs, value, y.payload[i]) }
  })
    and every need in needs {
      any x in xs {
        case_for(ys, x) is some(y)
          and any i, value in x.payload { need.is_pair(value, y.payload[i]) }
      }
    }
}

spec fn Condition.is_for_variants(self, xs: [CaseTerm], ys: [CaseTerm]) -> Bool {
  match self {
    :all_of(needs) => are_case_needs(needs, xs, ys)
    :clash(_) => any x in xs { case_for(ys, x) is none }
    else => false
  }
}

spec fn Condition.is_for_functions(self, xs: [Size], ys: [Size], results: Pair) -> Bool {
  match self {
    :all_of(needs) => xs.size == ys.size
      and needs.size == xs.size + 1
      and needs[xs.size].pair == results
      and every i, x in xs { needs[i].is_pair(ys[i], x) }
    :clash(_) => xs.size != ys.size
    else => false
  }
}

// The condition for any two terms but instances of different definitions.
spec fn Comparison.is_structural(self, condition: Condition, actual: Term, expected: Term) -> Bool {
  match (actual, expected) {
    (:bottom, _) | (_, :top) => condition is :all_of([])
    (:base(a), :base(b)) => if a == b { condition is :all_of([]) } else { condition is :ask(_, _) }
    (:parameter(a), :parameter(b)) => if a == b {
      condition is :all_of([])
    } else {
      condition is :clash(_)
    }
    (:instance(name, xs), :instance(other, ys)) => name == other
      and condition is :all_of(needs)
      and are_argument_needs(needs, @variances(name, xs.size), xs, ys)
    (:record(xs), :record(ys)) => condition.is_for_records(xs, ys)
    (:variant(xs), :variant(ys)) => condition.is_for_variants(xs, ys)
    (:function(xs, x), :function(ys, y)) =>
      condition.is_for_functions(xs, ys, Pair { actual: x, expected: y })
    else => condition is :clash(_)
  }
}

// Such a condition is met to a depth exactly if the pair fits to one more.
proof fn structural_condition_is_exact(
  comparison: Comparison,
  world: World,
  depth: Int,
  pair: Pair,
  condition: Condition,
) {
  spec types = comparison.terms.types

  require comparison.is_in(world), depth >= 0, has_types(types, pair)

  spec actual = comparison.terms.term(pair.actual)
  spec expected = comparison.terms.term(pair.expected)

  require comparison.is_structural(condition, actual, expected)

  claim every need in condition.as_demand().needs { has_types(types, need) }
  claim condition is :ask(_, _)
    or is_met_to(world, depth, types, condition.as_demand())
      == holds_to(world, depth + 1, types, pair)

  (a, b) = (types[pair.actual], types[pair.expected])
  all_needs_are_met(world, depth, types, condition)
  match (actual, expected) {
    (:instance(name, xs), :instance(_, ys)) => if condition is :all_of(needs) {
      variances = comparison.variances(name, xs.size)
      argument_condition_is_exact(world, depth, types, needs, name, variances, xs, ys, a, b)
    }
    (:record(xs), :record(ys)) =>
      record_condition_is_exact(world, depth, types, condition, xs, ys, a, b)
    (:variant(xs), :variant(ys)) =>
      variant_condition_is_exact(world, depth, types, condition, xs, ys, a, b)
    else => {}
  }
}

spec fn is_exact(
  world: World,
  depth: Int,
  types: [Type],
  condition: Condition,
  a: Type,
  b: Type,
) -> Bool {
  (every need in condition.as_demand().needs { has_types(types, need) })
    and is_met_to(world, depth, types, condition.as_demand()) == world.fits_to(depth + 1, a, b)
}

proof fn all_needs_are_met(world: World, depth: Int, types: [Type], condition: Condition) {
  claim if condition is :all_of(needs) {
    is_met_to(world, depth, types, condition.as_demand())
      == every need in needs { holds_to(world, depth, types, need.pair) }
  }
}

proof fn argument_condition_is_exact(
  world: World,
  depth: Int,
  types: [Type],
  needs: [Need],
  name: Str,
  variances: [Variance],
  xs: [Size],
  ys: [Size],
  a: Type,
  b: Type,
) {
  require depth >= 0, are_argument_needs(needs, variances, xs, ys)
  require a is :instance(own, arguments) and own == name and are_numbers_of(xs, arguments, types)
  require b is :instance(other, wanted) and other == name and are_numbers_of(ys, wanted, types)
  require definition_named(world.types, name) is some(owner)
    and owner.parameters.size == variances.size == xs.size
    and every i, p in owner.parameters { variance_in(world.roles, name, p.name) == variances[i] }

  claim every need in needs { has_types(types, need.pair) }
  claim world.fits_to(depth + 1, a, b)
    == every need in needs { holds_to(world, depth, types, need.pair) }
}

proof fn record_condition_is_exact(
  world: World,
  depth: Int,
  types: [Type],
  condition: Condition,
  xs: [FieldTerm],
  ys: [FieldTerm],
  a: Type,
  b: Type,
) {
  require depth >= 0, condition.is_for_records(xs, ys)
  require a is :record(fields) and are_fields_of(xs, fields, types)
  require b is :record(wanted) and are_fields_of(ys, wanted, types)

  claim is_exact(world, depth, types, condition, a, b)

  all_needs_are_met(world, depth, types, condition)
  if a is :record(fields) {
    prove every name: Text {
      xs.find_where(x => x.name == name) == fields.find_where(field => field.name == name)
    }
  }
}

proof fn variant_condition_is_exact(
  world: World,
  depth: Int,
  types: [Type],
  condition: Condition,
  xs: [CaseTerm],
  ys: [CaseTerm],
  a: Type,
  b: Type,
) {
  require depth >= 0, condition.is_for_variants(xs, ys)
  require a is :variant(alternatives) and are_cases_of(xs, alternatives, types)
  require b is :variant(wanted) and are_cases_of(ys, wanted, types)

  claim is_exact(world, depth, types, condition, a, b)

  if a is :variant(alternatives) and b is :variant(wanted) {
    prove every at, x in xs {
      (case_for(ys, x) is some(y) and every i, value in x.payload {
        holds_to(world, depth, types, Pair { actual: value, expected: y.payload[i] })
      })
        == (case_named(wanted, x.name) is some(y)
          and alternatives[at].payload.size == y.payload.size
          and every i, value in alternatives[at].payload {
            world.fits_to(depth, value, y.payload[i])
          })
    }
  }
}

proof fn structural_condition_is_sound(comparison: Comparison, pair: Pair, condition: Condition) {
  spec types = comparison.terms.types
  spec demand = condition.as_demand()

  require has_types(types, pair)
  require comparison.is_structural(
    condition,
    comparison.terms.term(pair.actual),
    comparison.terms.term(pair.expected),
  )

  claim comparison.vouches_for_demand(pair, demand)

  any_world = World { types: comparison.scope.types, roles: comparison.roles, subtypes: Set() }
  structural_condition_is_exact(comparison, any_world, 0, pair, condition)
  if condition is not :ask(_, _) {
    prove every world: World {
      if comparison.is_in(world) { is_sound(world, types, pair, demand) }
    } by {
      prove every depth: Depth {
        if depth.steps >= 0 {
          is_met_to(world, depth.steps, types, demand)
            == holds_to(world, depth.steps + 1, types, pair)
        }
      } by {
        structural_condition_is_exact(comparison, world, depth.steps, pair, condition)
      }

      exact_demand_is_sound(world, types, pair, demand)
    }
  }
}

proof fn exact_demand_is_sound(world: World, types: [Type], pair: Pair, demand: Demand) {
  require not demand.is_choice or demand.needs.is_empty()
  require every need in demand.needs { has_types(types, need) }
  require every depth: Depth {
    if depth.steps >= 0 {
      is_met_to(world, depth.steps, types, demand) == holds_to(world, depth.steps + 1, types, pair)
    }
  }

  claim is_sound(world, types, pair, demand)
}

// Each need is one of the owner's supertypes, and each of the first `count` that leads to the
// wanted definition is a need.
spec fn are_supertype_needs(
  needs: [Need],
  terms: Terms,
  pair: Pair,
  owner: Definition,
  values: [Type],
  count: Int,
  wanted: Str,
) -> Bool {
  (every need in needs {
    need.pair.expected == pair.expected and any supertype in owner.supertypes {
      terms.is_copy(need.pair.actual, supertype, owner, values)
    }
  })
    and every index, supertype in owner.supertypes {
      if index < count
          and supertype is :instance(parent, _)
          and descends_from(terms.scope.types, parent, wanted) {
        any need in needs { terms.is_copy(need.pair.actual, supertype, owner, values) }
      }
    }
}

proof fn supertype_condition_is_sound(
  comparison: Comparison,
  pair: Pair,
  needs: [Need],
  wanted: Str,
) {
  spec terms = comparison.terms
  spec types = terms.types
  spec owner = terms.owner(pair.actual)
  spec values = terms.values(pair.actual)
  spec demand = Demand { needs: needs.map(need => need.pair), is_choice: true }

  require types.get(pair.actual) is some(:instance(name, _)) and name != wanted
  require types.get(pair.expected) is some(:instance(other, _)) and other == wanted
  require are_supertype_needs(needs, terms, pair, owner, values, owner.supertypes.size, wanted)

  claim comparison.vouches_for_demand(pair, demand)

  (actual, expected) = (types[pair.actual], types[pair.expected])
  prove every world: World {
    if comparison.is_in(world) { is_sound(world, types, pair, demand) }
  } by {
    fitting.valid_world_is_like_itself(world)
    prove every depth: Depth {
      every need in needs {
        every supertype in owner.supertypes {
          if terms.is_copy(need.pair.actual, supertype, owner, values) {
            holds_to(world, depth.steps, types, need.pair) == world.fits_to(
              depth.steps,
              substitute(supertype, owner.parameters, values),
              expected,
            )
          }
        }
      }
    } by {
      filled = substitute(supertype, owner.parameters, values)
      fitting.alike_types_fit_alike(
        world,
        world,
        depth.steps,
        types[need.pair.actual],
        expected,
        filled,
        expected,
      )
    }

    if world.fits(actual, expected) {
      fitting.some_supertype_fits(world, owner.name, values, actual, expected)
      if owner.supertypes.first_where(
        s => world.fits(substitute(s, owner.parameters, values), expected)
      ) is some(supertype) {
        filled = substitute(supertype, owner.parameters, values)
        fitting.only_an_ancestor_is_fitted(world, filled, expected)
        if needs.first_where(need => terms.is_copy(need.pair.actual, supertype, owner, values))
            is some(need) {
          fitting.alike_types_fit_outright(
            world,
            world,
            types[need.pair.actual],
            expected,
            filled,
            expected,
          )
        }
      }
    }
  }
}
