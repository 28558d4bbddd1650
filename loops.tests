import random

fn edge(source: Size, target: Size, grows: Bool = false) -> Edge { Edge { source, target, grows } }

test "a loop counts only if one of its own edges grows" {
  expect find_growing_loop(1, [edge(0, 0)]) is none
  expect find_growing_loop(1, [edge(0, 0, true)]) == edge(0, 0, true)
  expect find_growing_loop(3, [edge(0, 1, true), edge(1, 2), edge(2, 1)]) is none
  expect find_growing_loop(3, [edge(0, 1, true), edge(1, 2), edge(2, 0)]) == edge(0, 1, true)
}

fn leads_back(edges: [Edge], first: Edge) -> Bool {
  var reached = Set.of([first.target])
  for _ in edges {
    for other in edges {
      if reached.has(other.source) { reached.add(other.target) }
    }
  }

  reached.has(first.source)
}

test "it finds a loop just when a search from each growing edge does" (seed: u64) {
  var rng = random.new(seed)
  edges = List.filled_by(rng.below(14), _ => edge(rng.below(8), rng.below(8), rng.below(4) == 0))
  culprits = edges.filter(other => other.grows and leads_back(edges, other))
  match find_growing_loop(8, edges) {
    some(found) => expect culprits.has(found)
    none => expect culprits.is_empty()
  }
}
