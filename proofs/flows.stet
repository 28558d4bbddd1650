// Why the graph has a loop with a growing edge exactly if the flows have a loop in which one grows.
part of growth

spec fn is_of_supertypes(system: Constraints, scope: Scope) -> Bool {
  scope.is_faithful() and system.encodes_supertypes(scope) and system.has_only_supertypes(scope)
}

spec fn are_edges_for(edges: [Edge], rules: [Rule], count: Int) -> Bool {
  (every rule in rules { edges.has(outward(rule, count)) and edges.has(across(rule)) })
    and every edge in edges {
      any rule in rules { edge == outward(rule, count) or edge == across(rule) }
    }
}

spec fn outward(rule: Rule, count: Int) -> Edge {
  Edge { source: rule.target, target: rule.outer, grows: rule.target < count }
}

spec fn across(rule: Rule) -> Edge {
  Edge { source: rule.target, target: rule.inner, grows: false }
}

spec fn is_graph_of(edges: [Edge], system: Constraints, scope: Scope) -> Bool {
  is_of_supertypes(system, scope) and are_edges_for(edges, system.rules, scope.parameters.size)
}

spec fn slot_at(scope: Scope, number: Int) -> Slot? {
  parameter = try scope.parameters.get(number)
  Slot { definition: parameter.definition, parameter: parameter.name }
}

// Whether a variable stands for this type, as it's written in the definition named `owner`.
spec fn stands_for(
  system: Constraints,
  scope: Scope,
  variable: Int,
  owner: Str,
  content: Type,
) -> Bool {
  system.nodes.get(variable) == Node { owner, content }
    and (variable < scope.parameters.size or variable >= first_compound(scope))
}

// A part's inner variable is a parameter exactly if the part is the argument for it.
proof fn argument_is_a_part(scope: Scope, whole: Type, outer: Int, site: Site) {
  require scope.is_faithful(), is_known(scope.types, whole), parts_of(whole, outer, scope).has(site)

  claim site.outer == outer and 0 <= site.inner < first_compound(scope)
  claim if slot_at(scope, site.inner) is some(slot) {
    argument_for(scope.types, whole, slot) == site.content
  }
}

// An edge leads to a constant, to a type that holds its source, or to the parameter whose argument
// its source is.
proof fn edge_is_a_step(system: Constraints, scope: Scope, edges: [Edge], edge: Edge) {
  require is_graph_of(edges, system, scope), edges.has(edge)

  claim edge.source < system.nodes.size and edge.target < system.nodes.size
  claim edge.source < scope.parameters.size or edge.source >= first_compound(scope)
  claim if edge.grows { edge.source < scope.parameters.size <= edge.target }
  claim if slot_at(scope, edge.target) is some(slot) {
    node = system.nodes[edge.source]
    is_argument(scope.types, node.owner, slot, node.content)
  }

  claim if edge.target >= first_compound(scope) {
    (part, whole) = (system.nodes[edge.source], system.nodes[edge.target])
    whole.owner == part.owner and contains(whole.content, part.content)
  }

  count = scope.parameters.size
  if system.rules.find_where(rule => edge == outward(rule, count) or edge == across(rule))
        is some(index)
      and system.site_of(index) is some(site) {
    prove system.is_real_rule(index, scope)
    if site.outer >= first_compound(scope) {
      whole = system.nodes[site.outer].content
      argument_is_a_part(scope, whole, site.outer, site)
      constraints.contents_of_parts(whole, site.content, site.outer, scope)
    }
  }
}

// The flows that are `done` lead from `home` to a parameter that's inside the variable `here`, and
// the walk takes them back to where they began.
proof fn walk_ends_chain(
  system: Constraints,
  scope: Scope,
  edges: [Edge],
  done: Chain,
  last: Slot,
  here: Int,
  walk: [Edge],
  home: Int,
) {
  require is_graph_of(edges, system, scope), is_walk(edges, walk, here, home)
  require slot_at(scope, home) is some(first) and is_chain(scope.types, done, first, last)
  require 0 <= here < system.nodes.size

  spec node = system.nodes[here]

  require scope.parameters.size <= here < first_compound(scope)
    or (node.owner == last.definition
      and contains(node.content, :parameter(last.parameter))
      and (here >= first_compound(scope) or done.grows()))
  decreases walk.size

  claim slot_at(scope, home) is some(first) and grows_forever(scope.types, first)

  if walk.first() is some(edge) {
    edge_is_a_step(system, scope, edges, edge)
    if slot_at(scope, edge.target) is some(target) {
      flow = Flow { source: last, target, argument: node.content }
      longer = Chain { flows: done.flows + [flow] }
      prove is_flow(scope.types, flow)
      prove longer.grows()
      walk_ends_chain(system, scope, edges, longer, target, edge.target, walk[1..], home)
    } else {
      constraints.containment_is_transitive(
        system.nodes[edge.target].content,
        node.content,
        :parameter(last.parameter),
        scope,
      )
      walk_ends_chain(system, scope, edges, done, last, edge.target, walk[1..], home)
    }
  }
}

proof fn loop_is_a_chain(system: Constraints, scope: Scope, edges: [Edge], edge: Edge) {
  require is_graph_of(edges, system, scope), closes_growing_loop(edges, edge)

  claim slot_at(scope, edge.source) is some(slot) and grows_forever(scope.types, slot)

  edge_is_a_step(system, scope, edges, edge)
  if slot_at(scope, edge.source) is some(slot) {
    prove every walk: Walk {
      if is_walk(edges, walk.edges, edge.target, edge.source) { grows_forever(scope.types, slot) }
    } by {
      empty = Chain { flows: [] }
      walk_ends_chain(system, scope, edges, empty, slot, edge.target, walk.edges, edge.source)
    }
  }
}

// From here on there's a ranking, and the aim is to show that the flows respect it.

spec fn rank_of(scope: Scope, ranking: Ranking, slot: Slot) -> Int {
  ranking.rank(scope.number(slot.definition, slot.parameter) else -1)
}

spec fn is_ranked(system: Constraints, scope: Scope, ranking: Ranking) -> Bool {
  is_of_supertypes(system, scope) and every rule in system.rules {
    ranking.allows(outward(rule, scope.parameters.size)) and ranking.allows(across(rule))
  }
}

// The variable for a part that has a rule.
spec fn target_of(system: Constraints, scope: Scope, site: Site, owner: Str) -> Int {
  claim if system.is_underway([], "", scope)
      and system.has_rule(site, owner)
      and not is_atom(site.content) {
    stands_for(system, scope, result, owner, site.content) and any rule in system.rules {
      rule.target == result and rule.outer == site.outer and rule.inner == site.inner
    }
  }

  index = range_list(0, system.rules.size).first_where(index => {
    system.site_of(index) == site and system.nodes.get(system.rules[index].target)?.owner == owner
  }) else return -1

  system.rules[index].target
}

// Whatever is inside a compound type has a variable, which ranks no lower. A parameter ranks
// higher.
proof fn part_ranks_higher(
  system: Constraints,
  scope: Scope,
  ranking: Ranking,
  outer: Int,
  owner: Str,
  whole: Type,
  inner: Type,
) {
  require is_ranked(system, scope, ranking), stands_for(system, scope, outer, owner, whole)
  require contains(whole, inner), not is_atom(inner)
  decreases weight(whole)

  claim any variable in 0..system.nodes.size {
    stands_for(system, scope, variable, owner, inner)
      and ranking.rank(variable)
        >= ranking.rank(outer) + if inner is :parameter(_) and inner != whole { 1 } else { 0 }
  }

  constraints.contents_of_parts(whole, inner, outer, scope)
  if whole != inner
      and parts_of(whole, outer, scope).first_where(site => contains(site.content, inner))
        is some(site) {
    constraints.part_is_lighter(whole, outer, site, scope)
    prove system.has_rule(site, owner)
    variable = target_of(system, scope, site, owner)
    part_ranks_higher(system, scope, ranking, variable, owner, site.content, inner)
  }
}

// An argument of an instance that has a variable ranks no lower than its parameter.
proof fn argument_ranks_higher(
  system: Constraints,
  scope: Scope,
  ranking: Ranking,
  outer: Int,
  instance: Type,
  flow: Flow,
) {
  spec owner = flow.source.definition
  spec parameter = Type.parameter(flow.source.parameter)

  require is_ranked(system, scope, ranking), stands_for(system, scope, outer, owner, instance)
  require argument_for(scope.types, instance, flow.target) == flow.argument
  require contains(flow.argument, parameter)

  claim descends(scope, ranking, flow)

  if definition_named(scope.types, flow.target.definition) is some(target)
      and target.parameters.find_where(p => p.name == flow.target.parameter) is some(at) {
    site = parts_of(instance, outer, scope)[at]
    prove site.content == flow.argument and system.has_rule(site, owner)
    prove scope.number(flow.target.definition, flow.target.parameter) == site.inner
    variable = target_of(system, scope, site, owner)
    part_ranks_higher(system, scope, ranking, variable, owner, flow.argument, parameter)
  }
}

spec fn descends(scope: Scope, ranking: Ranking, flow: Flow) -> Bool {
  rank_of(scope, ranking, flow.source)
    >= rank_of(scope, ranking, flow.target) + if flow.grows() { 1 } else { 0 }
}

proof fn inherited_type_has_a_variable(
  system: Constraints,
  scope: Scope,
  ranking: Ranking,
  owner: Str,
  content: Type,
) {
  require is_ranked(system, scope, ranking), is_inherited(scope.types, owner, content)
  require not is_atom(content)

  claim any variable in 0..system.nodes.size { stands_for(system, scope, variable, owner, content) }

  if definition_named(scope.types, owner) is some(definition)
      and definition.supertypes.find_where(supertype => contains(supertype, content)) is some(index)
      and definition.supertypes[index] is :instance(name, _) {
    root = root_of(definition.supertypes[index], :supertype(name, index), scope)
    variable = target_of(system, scope, root, owner)
    part_ranks_higher(system, scope, ranking, variable, owner, root.content, content)
  }
}

proof fn flow_descends(system: Constraints, scope: Scope, ranking: Ranking, flow: Flow) {
  require is_ranked(system, scope, ranking), is_flow(scope.types, flow)

  claim descends(scope, ranking, flow)

  owner = flow.source.definition
  prove every instance: Type {
    if is_inherited(scope.types, owner, instance)
        and argument_for(scope.types, instance, flow.target) == flow.argument {
      descends(scope, ranking, flow)
    }
  } by {
    inherited_type_has_a_variable(system, scope, ranking, owner, instance)
    prove every variable in 0..system.nodes.size {
      if stands_for(system, scope, variable, owner, instance) { descends(scope, ranking, flow) }
    } by {
      argument_ranks_higher(system, scope, ranking, variable, instance, flow)
    }
  }
}

proof fn chain_descends(scope: Scope, ranking: Ranking, flows: [Flow], count: Int) {
  require 0 <= count < flows.size, every flow in flows { descends(scope, ranking, flow) }
  require every i in 1..flows.size { flows[i - 1].target == flows[i].source }

  spec drop =
    rank_of(scope, ranking, flows[0].source) - rank_of(scope, ranking, flows[count].target)

  claim drop >= 0 and every i in 0..=count {
    if flows[i].grows() { drop > 0 }
  }

  if count > 0 { chain_descends(scope, ranking, flows, count - 1) }
}

proof fn ranked_flows_have_no_loop(system: Constraints, scope: Scope, edges: [Edge]) {
  require is_graph_of(edges, system, scope), any ranking: Ranking { ranking.suits(edges) }

  claim every slot: Slot { not grows_forever(scope.types, slot) }

  prove every ranking: Ranking {
    every chain: Chain {
      every slot: Slot {
        if ranking.suits(edges) and is_chain(scope.types, chain, slot, slot) and chain.grows() {
          false
        }
      }
    }
  } by {
    prove every flow in chain.flows { descends(scope, ranking, flow) } by {
      flow_descends(system, scope, ranking, flow)
    }

    chain_descends(scope, ranking, chain.flows, chain.flows.size - 1)
  }
}
