// What a loop is, and why the search finds one unless the vertices can be ranked.
part of loops

pub spec data Walk { edges: List<Edge> }

pub spec fn is_walk(edges: [Edge], walk: [Edge], source: Int, target: Int) -> Bool {
  decreases walk.size

  first = walk.first() else return source == target
  edges.has(first) and first.source == source and is_walk(edges, walk[1..], first.target, target)
}

pub spec fn leads(edges: [Edge], source: Int, target: Int) -> Bool {
  opaque

  any walk: Walk { is_walk(edges, walk.edges, source, target) }
}

pub spec fn closes_growing_loop(edges: [Edge], edge: Edge) -> Bool {
  edges.has(edge) and edge.grows and leads(edges, edge.target, edge.source)
}

// A rank for each vertex. The search gives `top` to those that it hasn't closed.
pub spec data Ranking { ranks: List<Int>, top: Int }

pub spec fn Ranking.rank(self, vertex: Int) -> Int { @ranks.get(vertex) else 0 }

// No edge goes up, and each growing one goes down. So no loop can have a growing edge.
pub spec fn Ranking.suits(self, edges: [Edge]) -> Bool {
  every edge in edges { @allows(edge) }
}

pub spec fn Ranking.allows(self, edge: Edge) -> Bool {
  @rank(edge.source) >= @rank(edge.target) + if edge.grows { 1 } else { 0 }
}

spec fn level(count: Int) -> Ranking { Ranking { ranks: range_list(0, count).map(_ => 0), top: 0 } }

spec fn Ranking.raised(self, marks: [Mark]) -> Ranking {
  ranks =
    range_list(0, marks.size).map(at => if marks[at] == :closed { @rank(at) } else { @top + 1 })
  Ranking { ranks, top: @top + 1 }
}

spec fn is_grouping(outgoing: [List<Edge>], edges: [Edge]) -> Bool {
  (every edge in edges {
    edge.source < outgoing.size and outgoing[edge.source].has(edge)
  })
    and every vertex, list in outgoing {
      every edge in list { edge.source == vertex and edges.has(edge) }
    }
}

spec fn is_index_of(marks: [Mark], open: [Size]) -> Bool {
  (every position, vertex in open { marks.get(vertex) == :open(position) })
    and every vertex, mark in marks {
      if mark is :open(position) { open.get(position) == vertex }
    }
}

spec fn Mark.closed_between(self, start: Int, end: Int) -> Mark {
  if self is :open(position) and start <= position < end { :closed } else { self }
}

// A vertex's position among the open ones, or -1.
spec fn LoopFinder.position(self, vertex: Int) -> Int {
  if @marks.get(vertex) is some(:open(position)) { position } else { -1 }
}

spec fn LoopFinder.unseen_count(self) -> Int { @marks.count(mark => mark == :unseen) }

// It's the same graph as before, and no vertex has gone back to an earlier state.
spec fn LoopFinder.follows(self, before: LoopFinder) -> Bool {
  @edges == before.edges
    and @marks.size == before.marks.size
    and every vertex, mark in before.marks {
      mark == :unseen or @marks[vertex] == mark or @marks[vertex] == :closed
    }
}

spec fn LoopFinder.is_well_formed(self) -> Bool {
  @outgoing.size == @marks.size
    and is_grouping(@outgoing, @edges)
    and (every edge in @edges { edge.target < @marks.size })
    and is_index_of(@marks, @open)
    and (if @starts.is_empty() { @open.is_empty() } else { @starts[0] == 0 })
    and (every j, start in @starts {
      start < @open.size and every i in 0..j { @starts[i] < start }
    })
    and (every j, edge in @pending {
      @edges.has(edge)
        and @position(edge.source) >= 0
        and every i in 0..j { @position(@pending[i].source) <= @position(edge.source) }
    })
    and every vertex, mark in @marks {
      if mark == :closed {
        @ranking.rank(vertex) < @ranking.top
      } else {
        @ranking.rank(vertex) == @ranking.top
      }
    }
}

// Whether the second position is in the same group as the first, or a later one.
spec fn LoopFinder.is_onward(self, first: Int, second: Int) -> Bool {
  every start in @starts { not (second < start <= first) }
}

spec fn LoopFinder.has_true_groups(self) -> Bool {
  every i, source in @open {
    every j, target in @open {
      if @is_onward(i, j) { leads(@edges, source, target) }
    }
  }
}

spec fn LoopFinder.misses_no_edge(self) -> Bool {
  every edge in @edges {
    match @marks.get(edge.source) {
      some(:open(_)) => @pending.has(edge) or @is_harmless(edge)
      some(:closed) => @marks.get(edge.target) == :closed and @ranking.allows(edge)
      else => true
    }
  }
}

spec fn LoopFinder.is_harmless(self, edge: Edge) -> Bool {
  match @marks.get(edge.target) {
    some(:open(position)) => not edge.grows and @is_onward(@position(edge.source), position)
    some(:closed) => true
    else => false
  }
}

proof fn walk_leads(edges: [Edge], walk: Walk, source: Int, target: Int) {
  require is_walk(edges, walk.edges, source, target)

  claim leads(edges, source, target)
}

proof fn leads_to_itself(edges: [Edge], vertex: Int) {
  claim leads(edges, vertex, vertex)

  walk_leads(edges, Walk { edges: [] }, vertex, vertex)
}

proof fn walks_join(edges: [Edge], first: [Edge], second: [Edge], a: Int, b: Int, c: Int) {
  require is_walk(edges, first, a, b), is_walk(edges, second, b, c)
  decreases first.size

  claim is_walk(edges, first + second, a, c)

  if first.first() is some(edge) { walks_join(edges, first[1..], second, edge.target, b, c) }
}

proof fn leads_along(edges: [Edge], source: Int, edge: Edge, target: Int) {
  require leads(edges, source, edge.source), edges.has(edge), leads(edges, edge.target, target)

  claim leads(edges, source, target)

  prove every before: Walk {
    every after: Walk {
      if is_walk(edges, before.edges, source, edge.source)
          and is_walk(edges, after.edges, edge.target, target) {
        leads(edges, source, target)
      }
    }
  } by {
    walks_join(edges, before.edges, [edge] + after.edges, source, edge.source, target)
  }
}

// Every open vertex leads to the last group.
proof fn last_group_is_reached(finder: LoopFinder, edge: Edge) {
  require finder.starts.last() is some(start) and finder.position(edge.source) >= start

  claim every vertex in finder.open { leads(finder.edges, vertex, edge.source) }
}

proof fn open_vertices_lead_along(finder: LoopFinder, edge: Edge) {
  require finder.starts.last() is some(start) and finder.position(edge.source) >= start
  require finder.edges.has(edge)

  claim every vertex in finder.open { leads(finder.edges, vertex, edge.target) }

  leads_to_itself(finder.edges, edge.target)
  prove every vertex in finder.open { leads(finder.edges, vertex, edge.target) } by {
    leads_along(finder.edges, vertex, edge, edge.target)
  }
}

// An edge from the last group to an earlier one has every open vertex lead to the last two groups.
proof fn last_groups_are_joined(finder: LoopFinder) {
  require finder.starts.last() is some(start)
    and finder.pending.last() is some(edge)
    and finder.position(edge.source) >= start
    and 0 <= finder.position(edge.target) < start

  claim finder.starts.size >= 2
  claim every source in finder.open {
    every at, target in finder.open {
      if at >= finder.starts[finder.starts.size - 2] { leads(finder.edges, source, target) }
    }
  }

  if finder.pending.last() is some(edge) {
    prove every source in finder.open {
      every at, target in finder.open {
        if at >= finder.starts[finder.starts.size - 2] { leads(finder.edges, source, target) }
      }
    } by {
      prove finder.is_onward(finder.position(edge.target), at)
      leads_along(finder.edges, source, edge, target)
    }
  }
}
