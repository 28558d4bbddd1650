// Why each refutation is forced, and why the questions that are left support each other.
part of search

pub spec fn Search.demand(self, pair: Pair) -> Demand? { @questions.get(pair)?.demand }

pub spec fn Search.has_same_demands(self, before: Search) -> Bool {
  every pair: Pair { @demand(pair) == before.demand(pair) }
}

// Whether it's the root, or some question needs it.
pub spec fn Search.is_wanted(self, pair: Pair, root: Pair) -> Bool {
  pair == root or any asker: Pair { @demand(asker) is some(demand) and demand.needs.has(pair) }
}

pub spec fn Search.is_over(self, root: Pair) -> Bool {
  @questions.has(root) and (@is_refuted(root) or @pending.is_empty())
}

pub spec fn Search.need(self, dependency: Dependency) -> Pair? {
  (try @demand(dependency.asker)).needs.get(dependency.position)
}

// How many questions were refuted before this one, or -1 if it hasn't been.
pub spec fn Search.time(self, pair: Pair) -> Int { @questions.get(pair)?.refutation else -1 }

pub spec fn Search.is_refuted_before(self, pair: Pair, later: Pair) -> Bool {
  0 <= @time(pair) < @time(later)
}

// A question is refuted only after one of its needs, or if it's a choice, after all of them.
spec fn Search.has_true_refutations(self) -> Bool {
  every pair, question in @questions {
    if question.refutation is some(at) {
      needs = question.demand.needs
      at < @refutations.size
        and @refutations[at].asker == pair
        and (question.demand.is_choice and needs.is_empty()
          or @need(@refutations[at]) is some(need) and @is_refuted_before(need, pair))
        and if question.demand.is_choice {
          every need in needs { @is_refuted_before(need, pair) }
        }
    }
  }
}

spec fn Search.has_valid_dependencies(self) -> Bool {
  (every dependency in @pending { @is_valid(dependency) }) and every _, question in @questions {
    every dependency in question.watchers { @is_valid(dependency) }
  }
}

// A choice goes on to a need only when those before it have been refuted.
spec fn Search.is_valid(self, dependency: Dependency) -> Bool {
  demand = @demand(dependency.asker) else return false
  dependency.position < demand.needs.size
    and if demand.is_choice {
      every earlier in 0..dependency.position { @time(demand.needs[earlier]) >= 0 }
    }
}

spec fn Search.misses_no_need(self) -> Bool {
  every asker, question in @questions {
    size = question.demand.needs.size
    question.refutation is not none
      or if question.demand.is_choice {
        any position in 0..size { @is_underway(Dependency { asker, position }) }
      } else {
        every position in 0..size { @is_underway(Dependency { asker, position }) }
      }
  }
}

// The dependency is pending, or is watching a need that hasn't been refuted.
spec fn Search.is_underway(self, dependency: Dependency) -> Bool {
  @pending.has(dependency)
    or (@need(dependency) is some(need)
      and @questions.get(need) is some(question)
      and question.refutation is none
      and question.watchers.has(dependency))
}

spec fn Search.standing_count(self) -> Int {
  @questions.values().count(question => question.refutation is none)
}

// How often the pending dependencies can be followed, if nothing more is refuted.
spec fn Search.moves_left(self) -> Int {
  claim result >= 0

  @pending.sum(
    dependency => max(1, (@demand(dependency.asker)?.needs.size else 0) - dependency.position)
  )
}

// Whether the dependencies lead from the root to this question, through ever earlier refutations.
pub spec fn Search.leads_to(self, root: Pair, dependencies: [Dependency], end: Pair) -> Bool {
  (dependencies.first()?.asker else end) == root and every at, dependency in dependencies {
    next = dependencies.get(at + 1)?.asker else end
    @need(dependency) == next and @is_refuted_before(next, dependency.asker)
  }
}

pub spec fn Search.is_trail(self, root: Pair, dependencies: [Dependency], end: Pair) -> Bool {
  @leads_to(root, dependencies, end) and @demand(end) == Demand { needs: [], is_choice: true }
}

pub spec fn Search.is_standing(self, pair: Pair) -> Bool {
  @demand(pair) is not none and @time(pair) < 0
}

// A refutation is forced by earlier ones.
pub proof fn refutation_is_forced(search: Search, pair: Pair) {
  require search.is_refuted(pair)

  claim search.demand(pair) is some(demand)
    and if demand.is_choice {
      every need in demand.needs { search.is_refuted_before(need, pair) }
    } else {
      any need in demand.needs { search.is_refuted_before(need, pair) }
    }
}

// If the root stands at the end, each question that stands has its needs met by others that do.
pub proof fn standing_is_supported(search: Search, root: Pair, pair: Pair) {
  require search.is_over(root), not search.is_refuted(root), search.is_standing(pair)

  claim search.demand(pair) is some(demand)
    and if demand.is_choice {
      any need in demand.needs { search.is_standing(need) }
    } else {
      every need in demand.needs { search.is_standing(need) }
    }
}

// Whether a demand needs nothing, and so simply holds or doesn't.
pub spec fn Demand.is_verdict(self, holds: Bool) -> Bool {
  @needs.is_empty() and @is_choice != holds
}
