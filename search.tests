import random

fn numbered(number: Size) -> Pair { Pair { actual: number, expected: 0 } }

fn all_of(numbers: [Size]) -> Demand {
  Demand { needs: numbers.map(number => numbered(number)), is_choice: false }
}

fn any_of(numbers: [Size]) -> Demand { Demand { ..all_of(numbers), is_choice: true } }

fn Search.settle(edit self, root: Size, demands: [Demand]) {
  while @next(numbered(root)) is some(pair) {
    expect not @questions.has(pair)
    @add(pair, demands[pair.actual])
  }
}

// Searches from question 0.
fn run(demands: [Demand]) -> Search {
  var search = Search()
  search.settle(0, demands)
  search
}

fn holds(demands: [Demand]) -> Bool { not run(demands).is_refuted(numbered(0)) }

test "a loop holds, unless something else stands in its way" {
  expect holds([all_of([1]), any_of([0])])
  expect not holds([all_of([1, 2]), any_of([0]), any_of([])])
}

test "what relied on a question is refuted along with it" {
  // 3 holds while 1 is assumed to, and the choice then comes back to it by way of 2.
  expect not holds([any_of([1, 2]), all_of([3, 4]), all_of([3]), all_of([1]), any_of([])])
}

test "nothing is asked once it can't matter" {
  expect run([any_of([1, 2]), all_of([])]).questions.size == 2
  expect run([all_of([1, 2]), any_of([])]).questions.size == 2
}

test "a trail goes to the clash, and not round a loop" {
  (dependencies, end) = run([all_of([1]), all_of([0, 2]), any_of([])]).trail(numbered(0))
  expect dependencies.map(dependency => (dependency.asker.actual, dependency.position))
    == [(0, 0), (1, 1)]
  expect end == numbered(2)
}

test "the answer is the one that's left by striking questions out" (seed: u64) {
  var rng = random.new(seed)
  demands = List.filled_by(8, _ => {
    needs = List.filled_by(rng.below(4), _ => numbered(rng.below(8)))
    Demand { needs, is_choice: rng.below(2) == 0 }
  })

  var is_left = List.filled(8, true)
  for _ in demands {
    for number, demand in demands {
      met = demand.needs.count(need => is_left[need.actual])
      is_left[number] = if demand.is_choice { met > 0 } else { met == demand.needs.size }
    }
  }

  // One search answers each in turn, whatever the earlier ones left unfinished.
  var search = Search()
  for root, is_held in is_left {
    search.settle(root, demands)
    expect search.is_refuted(numbered(root)) != is_held
  }
}
