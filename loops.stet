// Finds a loop in a directed graph that passes along a growing edge, in linear time.
//
// It's a depth-first search for strongly connected components (Gabow's), which stops at the first
// growing edge that lies within one. It knows nothing of types, and its vertices are numbers.

part proofs/components

pub data Edge { source: Size, target: Size, grows: Bool }

// An open vertex has a position in `LoopFinder.open`. A closed one leads to no growing loop.
type Mark = unseen | open(Size) | closed

type LoopFinder {
  outgoing: List<List<Edge>>,
  marks: List<Mark>,
  // The vertices that have been seen and not closed, in that order. Each leads to all those after
  // it.
  open: List<Size> = [],
  // These positions divide `open` into groups, whose members all lead to each other.
  starts: List<Size> = [],
  // The open vertices' edges that are still to be dealt with, in the order of their sources.
  pending: List<Edge> = [],
  edges: ProofOnly<List<Edge>>,
  ranking: ProofOnly<Ranking>,
}
  claim @is_well_formed() and @has_true_groups() and @misses_no_edge()

// Returns a growing edge whose target leads back to its source, or none if there isn't one.
pub fn find_growing_loop(count: Size, edges: [Edge]) -> Edge? {
  require edges.all(edge => edge.source < count and edge.target < count)

  claim terminates
  claim never panics
  claim if result is some(edge) { closes_growing_loop(edges, edge) }
  claim if result is none {
    any ranking: Ranking { ranking.suits(edges) }
  }

  if edges.is_empty() { return none }

  var finder = LoopFinder {
    outgoing: edges_by_source(count, edges),
    marks: List.filled(count, Mark.unseen),
    edges: proof_only(edges),
    ranking: proof_only(level(count)),
  }

  for vertex in 0..count {
    invariant finder.edges == edges and finder.marks.size == count and finder.open.is_empty()
    invariant every done in 0..vertex { finder.marks[done] == :closed }

    if finder.marks[vertex] is :unseen and finder.run_from(vertex) is some(edge) { return edge }
  }

  none
}

fn edges_by_source(count: Size, edges: [Edge]) -> List<List<Edge>> {
  claim result.size == count and is_grouping(result, edges)

  var outgoing = List.filled(count, List<Edge>())
  for edge in edges { outgoing[edge.source].push(edge) }

  outgoing
}

// Closes every vertex that this one leads to, unless it finds a growing loop first.
fn LoopFinder.run_from(edit self, vertex: Size) -> Edge? {
  proved require @open.is_empty() and @marks.get(vertex) == :unseen

  claim terminates
  claim never panics
  claim @follows(old self)
  claim if result is some(edge) { closes_growing_loop(@edges, edge) }
  claim if result is none { @open.is_empty() and @marks[vertex] == :closed }

  @enter(vertex)
  while @starts.last() is some(start) {
    invariant @follows(old self) and @marks[vertex] != :unseen
    decreases (@unseen_count(), @pending.size + @starts.size)

    edge = @next_edge(start) else {
      @close_last_group()
      continue
    }

    match @marks[edge.target] {
      // The edge stays pending, since it may turn out to be on a loop.
      :unseen => {
        proof open_vertices_lead_along(self, edge)
        @enter(edge.target)
      }
      :open(_) if edge.grows => {
        proof last_group_is_reached(self, edge)
        return edge
      }
      :open(position) if position < start => @merge_last_groups()
      :open(_) | :closed => @drop_edge()
    }
  }

  none
}

// Returns the last pending edge, if it leaves from the group that begins at `start`.
fn LoopFinder.next_edge(self, start: Size) -> Edge? {
  edge = try @pending.last()
  if @marks[edge.source] is :open(position) and position >= start { edge } else { none }
}

// Opens a vertex, in a group of its own.
fn LoopFinder.enter(edit self, vertex: Size) {
  proved require @marks.get(vertex) == :unseen
  proved require every other in @open { leads(@edges, other, vertex) }

  claim never panics
  claim @follows(old self) and @marks[vertex] != :unseen
  claim @unseen_count() < (old self).unseen_count()

  proof leads_to_itself(@edges, vertex)
  @marks[vertex] = :open(@open.size)
  @starts.push(@open.size)
  @open.push(vertex)
  @pending.extend(@outgoing[vertex])
}

// The last pending edge leads from the last group back to an earlier one.
fn LoopFinder.merge_last_groups(edit self) {
  proved require @starts.last() is some(start)
    and @pending.last() is some(edge)
    and @position(edge.source) >= start
    and 0 <= @position(edge.target) < start

  claim never panics
  claim @marks == old @marks and @edges == old @edges and @pending == old @pending
  claim @starts.size == old @starts.size - 1

  proof last_groups_are_joined(self)
  _ = @starts.pop()
}

// The last pending edge can't be on a growing loop that the groups don't already show.
fn LoopFinder.drop_edge(edit self) {
  proved require @pending.last() is some(edge) and @is_harmless(edge)

  claim never panics
  claim @marks == old @marks and @edges == old @edges and @starts == old @starts
  claim @pending.size == old @pending.size - 1

  _ = @pending.pop()
}

// None of the last group's edges is pending, so it leads to nothing that's open but itself.
fn LoopFinder.close_last_group(edit self) {
  proved require @starts.last() is some(start)
    and every edge in @pending { @position(edge.source) < start }

  claim never panics
  claim @follows(old self) and @unseen_count() == (old self).unseen_count()
  claim @pending == old @pending and @starts.size == old @starts.size - 1

  start = @starts.pop() else panic("there's a group to close")
  close_from(start, edit @marks, @open)
  @open.truncate(start)
  @ranking = proof_only(@ranking.raised(@marks))
}

fn close_from(start: Size, edit marks: List<Mark>, open: [Size]) {
  proved require start <= open.size and is_index_of(marks, open)

  claim never panics
  claim marks == (old marks).map(mark => mark.closed_between(start, open.size))

  for at in start..open.size { marks[open[at]] = :closed }
}
