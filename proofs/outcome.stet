// Why a search whose demands are all sound refutes its root exactly if that doesn't fit.
part of comparison

spec fn Comparison.is_like(self, pair: Pair, actual: Type, expected: Type) -> Bool {
  has_types(@terms.types, pair)
    and is_alike(@terms.types[pair.actual], actual)
    and is_alike(@terms.types[pair.expected], expected)
}

pub spec fn holding_of(member: MemberTerm, types: [Type]) -> Holding? {
  Holding { holds: try types.get(member.holds), is_writable: member.is_writable }
}

pub spec fn terms_fit(
  world: World,
  types: [Type],
  actual: MemberTerm,
  expected: MemberTerm,
) -> Bool {
  holding_of(actual, types) is some(x)
    and holding_of(expected, types) is some(y)
    and member_fits(world, x, y)
}

pub spec fn Comparison.vouches_for(self, search: Search) -> Bool {
  every pair: Pair {
    if search.demand(pair) is some(demand) { @vouches_for_demand(pair, demand) }
  }
}

proof fn wanted_pair_has_types(comparison: Comparison, search: Search, pair: Pair, root: Pair) {
  require comparison.vouches_for(search), search.is_wanted(pair, root)
  require has_types(comparison.terms.types, root)

  claim has_types(comparison.terms.types, pair)
}

proof fn demand_stays_sound(
  world: World,
  types: [Type],
  longer: [Type],
  pair: Pair,
  demand: Demand,
) {
  require types.is_prefix_of(longer), is_sound(world, types, pair, demand)
  require has_types(types, pair), every need in demand.needs { has_types(types, need) }

  claim is_sound(world, longer, pair, demand)
}

proof fn demands_stay_sound(before: Comparison, after: Comparison, search: Search) {
  require after.extends(before), before.vouches_for(search)

  claim after.vouches_for(search)
  claim every pair: Pair {
    search.demand(pair) is none or after.bases(pair) == before.bases(pair)
  }

  prove every pair: Pair {
    every world: World {
      if after.is_in(world) and before.bases(pair) is none {
        search.demand(pair) is none
          or (search.demand(pair) is some(demand)
            and is_sound(world, after.terms.types, pair, demand))
      }
    }
  } by {
    if search.demand(pair) is some(demand) {
      demand_stays_sound(world, before.terms.types, after.terms.types, pair, demand)
    }
  }
}

spec fn is_sound_throughout(world: World, types: [Type], search: Search) -> Bool {
  every pair: Pair {
    if search.demand(pair) is some(demand) { is_sound(world, types, pair, demand) }
  }
}

proof fn refuted_pair_does_not_fit(world: World, types: [Type], search: Search, pair: Pair) {
  require is_sound_throughout(world, types, search), search.is_refuted(pair)
  decreases max(search.time(pair), 0)

  claim not holds(world, types, pair)

  // It was forced by earlier refutations, which are right by induction.
  refutation_is_forced(search, pair)
  prove every need: Pair {
    if search.is_refuted_before(need, pair) { not holds(world, types, need) }
  } by {
    refuted_pair_does_not_fit(world, types, search, need)
  }
}

proof fn standing_pair_fits(
  world: World,
  depth: Depth,
  types: [Type],
  search: Search,
  root: Pair,
  pair: Pair,
) {
  require is_sound_throughout(world, types, search),
    search.is_over(root),
    not search.is_refuted(root)
  require every other: Pair { search.demand(other) is none or has_types(types, other) }
  require search.is_standing(pair)
  decreases max(depth.steps, 0)

  claim holds_to(world, depth.steps, types, pair)

  if depth.steps > 0 {
    less = Depth { steps: depth.steps - 1 }
    standing_is_supported(search, root, pair)
    prove every need: Pair {
      if search.is_standing(need) { holds_to(world, less.steps, types, need) }
    } by {
      standing_pair_fits(world, less, types, search, root, need)
    }
  }
}

// Each answer that the search was given about two bases is the one that this world gives.
pub spec fn Comparison.agrees_with(self, world: World, search: Search) -> Bool {
  @is_in(world) and every pair: Pair {
    if search.demand(pair) is some(demand) and @bases(pair) is some(bases) {
      demand.is_verdict(world.subtypes.has(bases))
    }
  }
}

// The user's test passes just the pairs of bases that this world says it does.
pub spec fn is_test_of<E>(world: World, is_subtype: fn(Str, Str) -> Bool fails E) -> Bool {
  every bases: (Text, Text) {
    if is_subtype(bases.0, bases.1) returns answer { answer == world.subtypes.has(bases) }
  }
}

pub spec fn can_fail<E>(is_subtype: fn(Str, Str) -> Bool fails E) -> Bool {
  any bases: (Text, Text) { not (is_subtype(bases.0, bases.1) returns _) }
}

proof fn verdict_is_sound(world: World, types: [Type], pair: Pair, demand: Demand) {
  require has_types(types, pair)
  require types[pair.actual] is :base(a)
    and types[pair.expected] is :base(b)
    and a != b
    and demand.is_verdict(world.subtypes.has((a, b)))

  claim is_sound(world, types, pair, demand)

  exact_demand_is_sound(world, types, pair, demand)
}

proof fn outcome_is_right(comparison: Comparison, search: Search, root: Pair) {
  spec types = comparison.terms.types

  require comparison.vouches_for(search), search.is_over(root)

  claim every world: World {
    if comparison.agrees_with(world, search) {
      search.is_refuted(root) != holds(world, types, root)
    }
  }

  prove every world: World {
    if comparison.agrees_with(world, search) {
      search.is_refuted(root) != holds(world, types, root)
    }
  } by {
    prove every pair: Pair {
      if search.demand(pair) is some(demand) { is_sound(world, types, pair, demand) }
    } by {
      if search.demand(pair) is some(demand) and comparison.bases(pair) is not none {
        verdict_is_sound(world, types, pair, demand)
      }
    }

    if search.is_refuted(root) {
      refuted_pair_does_not_fit(world, types, search, root)
    } else {
      prove every depth: Depth { holds_to(world, depth.steps, types, root) } by {
        standing_pair_fits(world, depth, types, search, root, root)
      }
    }
  }
}

proof fn alike_pair_holds_alike(comparison: Comparison, pair: Pair, actual: Type, expected: Type) {
  spec types = comparison.terms.types

  require comparison.is_like(pair, actual, expected)

  claim every world: World {
    if comparison.is_in(world) { holds(world, types, pair) == world.fits(actual, expected) }
  }

  prove every world: World {
    if comparison.is_in(world) { holds(world, types, pair) == world.fits(actual, expected) }
  } by {
    fitting.valid_world_is_like_itself(world)
    fitting.alike_types_fit_outright(
      world,
      world,
      types[pair.actual],
      types[pair.expected],
      actual,
      expected,
    )
  }
}
