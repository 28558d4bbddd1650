// Answers a question that depends on others, which may lead back to it.
//
// Each question is taken to hold until it's refuted, so a loop alone refutes nothing. A question
// that relies on another watches it, and is looked at again only if that one is refuted. So nothing
// is ever taken back, and the work is linear in the needs that are met (Liu and Smolka's method).
//
// The search knows nothing of types. Its caller takes each question from `next`, and says what that
// needs by `add`. The question that the caller wants answered is the root. It may then go on to
// another root, and no question is added twice.

part proofs/refutations

// A question: whether one numbered type fits another.
pub data Pair { actual: Size, expected: Size }

// A question needs all of these to hold, or if it's a choice, any one. So an empty choice fails.
pub data Demand { needs: List<Pair>, is_choice: Bool }

// One of a question's needs.
pub data Dependency { asker: Pair, position: Size }

// `refutation` is an index into `Search.refutations`.
data Question { demand: Demand, watchers: List<Dependency> = [], refutation: Size? = none }

pub type Search {
  questions: Map<Pair, Question>,
  // The needs that are still to be looked at. A choice has only one under way at a time.
  pending: List<Dependency> = [],
  // The refuted questions in order, each with the need that decided it, unless it has none.
  refutations: List<Dependency> = [],
}
  claim @has_true_refutations() and @has_valid_dependencies() and @misses_no_need()

pub fn Search.new() -> Search {
  claim every pair: Pair { result.demand(pair) is none }

  Search { questions: Map() }
}

// Returns a question that hasn't been added yet, or none once the root's answer is known.
pub fn Search.next(edit self, root: Pair) -> Pair? {
  claim terminates
  claim never panics
  claim @has_same_demands(old self)
  claim if result is some(pair) {
    @demand(pair) is none and @is_wanted(pair, root)
  } else {
    @is_over(root)
  }

  if not @questions.has(root) { return root }
  while @pending.last() is some(dependency) and not @is_refuted(root) {
    decreases (@standing_count(), @moves_left())

    need = @questions[dependency.asker].demand.needs[dependency.position]
    if not @is_refuted(dependency.asker) and not @questions.has(need) { return need }
    @follow_last_dependency()
  }

  none
}

// Says what the question that `next` returned needs.
internal fn Search.add(edit self, pair: Pair, take demand: Demand) {
  proved require @demand(pair) is none

  claim never panics
  claim @demand(pair) == old demand
  claim every other: Pair { other == pair or @demand(other) == (old self).demand(other) }

  var question = Question { demand }
  size = question.demand.needs.size
  if not question.demand.is_choice {
    @pending.append(dependencies_of(pair, size))
  } else if size > 0 {
    @pending.push(Dependency { asker: pair, position: 0 })
  } else {
    question.refutation = @refutations.size
    @refutations.push(Dependency { asker: pair, position: 0 })
  }

  @questions[pair] = question
  prove every dependency: Dependency {
    if (old self).is_underway(dependency) { @is_underway(dependency) }
  }

  prove every dependency: Dependency {
    if (old self).is_valid(dependency) { @is_valid(dependency) }
  }
}

// The last comes first, so that a stack gives them back in order.
fn dependencies_of(asker: Pair, count: Size) -> List<Dependency> {
  claim every dependency: Dependency {
    result.has(dependency) == (dependency.asker == asker and dependency.position < count)
  }

  var dependencies = List.filled_by(count, position => Dependency { asker, position })
  dependencies.reverse()
  dependencies
}

pub fn Search.is_refuted(self, pair: Pair) -> Bool { @questions.get(pair)?.refutation is not none }

fn Search.follow_last_dependency(edit self) {
  proved require @pending.last() is some(last)
    and (@is_refuted(last.asker) or @need(last) is some(pair) and @questions.has(pair))

  claim never panics
  claim @has_same_demands(old self)
  claim @standing_count() < (old self).standing_count()
    or (@standing_count() == (old self).standing_count()
      and @moves_left() < (old self).moves_left())

  dependency = @pending.pop() else panic("there's a dependency to follow")
  if @questions[dependency.asker].refutation is not none { return }
  demand = @questions[dependency.asker].demand
  need = demand.needs[dependency.position]
  if @questions[need].refutation is none {
    @questions[need].watchers.push(dependency)
  } else if demand.is_choice and dependency.position + 1 < demand.needs.size {
    @pending.push(Dependency { ..dependency, position: dependency.position + 1 })
    prove @is_underway(Dependency { ..dependency, position: dependency.position + 1 })
  } else {
    edit asker = @questions[dependency.asker]
    asker.refutation = @refutations.size
    @refutations.push(dependency)
    @pending.append(replace(edit asker.watchers, []))
  }
}

// Returns the dependencies that lead from the root to an empty choice, and then that question. Each
// was refuted before the one that needs it, so none comes twice.
internal fn Search.trail(self, root: Pair) -> (List<Dependency>, Pair) {
  proved require @is_refuted(root)

  claim terminates
  claim never panics
  claim @is_trail(root, result.0, result.1)

  var dependencies = List<Dependency>(), here = root
  while not @questions[here].demand.needs.is_empty() {
    invariant @is_refuted(here) and @leads_to(root, dependencies, here)
    decreases @time(here)

    question = @questions[here]
    dependency = @refutations[question.refutation else panic("only refuted needs are followed")]
    dependencies.push(dependency)
    here = question.demand.needs[dependency.position]
  }

  (dependencies, here)
}
