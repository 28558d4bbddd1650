// Refuses a loop of flows in which one grows, since it gives a comparison ever larger types.
//
// A parameter that's n instances deep has n flows, so listing them would take quadratic time. The
// graph here goes through the types in between, and has two edges for each of the supertypes'
// rules. One leads from a part to the type that holds it, and the other from an argument to its
// parameter. A flow grows exactly if it begins with an edge of the first kind.
import ./constraints {
  Constraints, Node, Site, first_compound, is_atom, is_known, parts_of, root_of, weight,
}
import ./definitions { InvalidDefinition, Type }
import ./loops { Edge, Ranking, Walk, closes_growing_loop, find_growing_loop, is_walk }
import ./meaning/inference {
  Chain, Flow, Slot, argument_for, contains, definition_named, grows_forever, is_argument, is_chain,
  is_flow, is_inherited,
}
import ./scope { Scope }
import ./solver { Rule }

part proofs/flows

// The system has to have the rules for the supertypes, and none yet for the bodies.
internal fn check_growth(system: Constraints, scope: Scope) fails InvalidDefinition {
  proved require is_of_supertypes(system, scope)

  claim succeeds == every slot: Slot { not grows_forever(scope.types, slot) }

  // A refusal names a parameter that's on the loop.
  claim if fails InvalidDefinition { definition, problem } {
    problem is :growing_parameter(parameter)
      and grows_forever(scope.types, Slot { definition, parameter })
  }

  proof constraints.rules_fit(system, scope)
  edges = edges_for(system.rules, scope.parameters.size)
  if find_growing_loop(system.given.size, edges) is some(edge) {
    proof loop_is_a_chain(system, scope, edges, edge)
    parameter = scope.parameters[edge.source]
    fail InvalidDefinition {
      definition: parameter.definition,
      problem: :growing_parameter(parameter.name),
    }
  }

  proof ranked_flows_have_no_loop(system, scope, edges)
}

// Some of these edges lead to a constant, which does no harm since none leads on from there.
fn edges_for(rules: [Rule], parameter_count: Size) -> List<Edge> {
  claim never panics
  claim are_edges_for(result, rules, parameter_count)

  var edges = List<Edge>()
  for rule in rules {
    source = rule.target
    edges.push(Edge { source, target: rule.outer, grows: source < parameter_count })
    edges.push(Edge { source, target: rule.inner, grows: false })
  }

  edges
}
