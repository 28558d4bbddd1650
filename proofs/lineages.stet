// Why the graph of extensions has a loop exactly if a type extends itself.
part of self_extension

// Every edge is an extension, and each of the first `count` definitions has all of its edges.
spec fn are_extensions(types: [Definition], edges: [Edge], count: Int) -> Bool {
  (every edge in edges {
    edge.grows
      and edge.source < types.size
      and edge.target < types.size
      and extends_directly(types, types[edge.source].name, types[edge.target].name)
  })
    and every source, owner in types {
      source >= count
        or every supertype in owner.supertypes { has_extension(types, edges, source, supertype) }
    }
}

spec fn has_extension(types: [Definition], edges: [Edge], source: Int, supertype: Type) -> Bool {
  supertype is :instance(name, _) and any edge in edges {
    edge.source == source and types.get(edge.target)?.name == name
  }
}

// A lineage has got as far as `here`, and the walk takes it back to where it began.
proof fn walk_ends_lineage(
  types: [Definition],
  edges: [Edge],
  line: Lineage,
  here: Int,
  walk: [Edge],
  home: Int,
) {
  require are_extensions(types, edges, 0), is_walk(edges, walk, here, home)
  require 0 <= here < types.size, 0 <= home < types.size
  require is_lineage(types, line, types[home].name, types[here].name)
  decreases walk.size

  claim extends_itself(types, types[home].name)

  if walk.first() is some(edge) {
    longer = Lineage { names: line.names + [types[edge.target].name] }
    walk_ends_lineage(types, edges, longer, edge.target, walk[1..], home)
  }
}

proof fn loop_is_a_lineage(types: [Definition], edges: [Edge], edge: Edge) {
  require are_extensions(types, edges, 0), closes_growing_loop(edges, edge)

  claim edge.source < types.size and extends_itself(types, types[edge.source].name)

  line = Lineage { names: [types[edge.source].name, types[edge.target].name] }
  prove every walk: Walk {
    if is_walk(edges, walk.edges, edge.target, edge.source) {
      extends_itself(types, types[edge.source].name)
    }
  } by {
    walk_ends_lineage(types, edges, line, edge.target, walk.edges, edge.source)
  }
}

spec fn rank_of(types: [Definition], ranking: Ranking, name: Str) -> Int {
  ranking.rank(types.find_where(owner => owner.name == name) else -1)
}

proof fn lineage_descends(types: [Definition], ranking: Ranking, line: Lineage, count: Int) {
  require 1 <= count < line.names.size
  require every i in 1..line.names.size {
    rank_of(types, ranking, line.names[i - 1]) > rank_of(types, ranking, line.names[i])
  }

  claim rank_of(types, ranking, line.names[0]) > rank_of(types, ranking, line.names[count])

  if count > 1 { lineage_descends(types, ranking, line, count - 1) }
}

proof fn ranked_types_have_no_loop(types: [Definition], edges: [Edge]) {
  require has_distinct_names(types), are_extensions(types, edges, types.size)
  require any ranking: Ranking { ranking.suits(edges) }

  claim every owner in types { not extends_itself(types, owner.name) }

  prove every ranking: Ranking {
    every line: Lineage {
      every owner in types {
        if ranking.suits(edges) and is_lineage(types, line, owner.name, owner.name) { false }
      }
    }
  } by {
    lineage_descends(types, ranking, line, line.names.size - 1)
  }
}
