// Refuses a type that extends itself, since a comparison would take it to fit any instance.
import ./definitions { Definition, InvalidDefinition, Type, name_of }
import ./loops { Edge, Ranking, Walk, closes_growing_loop, find_growing_loop, is_walk }
import ./meaning/inference {
  Lineage, extends_directly, extends_itself, has_distinct_names, has_valid_supertypes, is_lineage,
}
import ./scope { Scope }

part proofs/lineages

internal fn check_lineages(definitions: [Definition], scope: Scope) fails InvalidDefinition {
  proved require scope.types == definitions and scope.is_faithful()
  proved require every owner in definitions { has_valid_supertypes(definitions, owner) }

  claim succeeds == every owner in definitions { not extends_itself(definitions, owner.name) }

  // A refusal names a definition that's on the loop.
  claim if fails InvalidDefinition { definition, problem } {
    problem == :extends_itself and extends_itself(definitions, definition)
  }

  edges = extensions(definitions, scope)
  if find_growing_loop(definitions.size, edges) is some(edge) {
    proof loop_is_a_lineage(definitions, edges, edge)
    fail InvalidDefinition { definition: definitions[edge.source].name, problem: :extends_itself }
  }

  proof ranked_types_have_no_loop(definitions, edges)
}

// An edge leads from each definition to those that it extends. They all grow, so any loop counts.
fn extensions(definitions: [Definition], scope: Scope) -> List<Edge> {
  proved require scope.types == definitions and scope.is_faithful()
  proved require every owner in definitions { has_valid_supertypes(definitions, owner) }

  claim never panics
  claim are_extensions(definitions, result, definitions.size)

  var edges = List<Edge>()
  for source, definition in definitions {
    for index, supertype in definition.supertypes {
      invariant are_extensions(definitions, edges, source)
      invariant every done in definition.supertypes[..index] {
        has_extension(definitions, edges, source, done)
      }

      edges.push(Edge { source, target: scope.position(name_of(supertype)), grows: true })
    }
  }

  edges
}
