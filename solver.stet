// Finds the least variances that satisfy a set of rules, and records why each one is needed.
//
// The solver knows nothing of types. Its variables are numbers, which start with the directions
// that they're given, and gain another only when a rule forces it. Each variable can gain at most
// two, so the work is linear in the number of rules.
import ./directions { Direction, Variance, variance_of }

// For each direction of `outer` and each of `inner`, `target` has their composition.
pub data Rule { target: Size, outer: Size, inner: Size }

// Says that a variable has a direction. Its cause is none if that was given.
pub data Finding { variable: Size, direction: Direction, cause: Cause? }

// The index of a rule, and those of the two earlier findings that it was applied to.
pub data Cause { rule: Size, outer: Size, inner: Size }

// Where a variable's findings are in the list of all findings.
data Entry { produced: Size? = none, consumed: Size? = none }

pub type Solution { pub readonly findings: List<Finding>, entries: List<Entry> }

// Returns the index of the finding that a variable has a direction, or none if it doesn't have it.
pub fn Solution.find(self, variable: Size, direction: Direction) -> Size? {
  match direction {
    :produced => @entries[variable].produced
    :consumed => @entries[variable].consumed
  }
}

pub fn Solution.variance(self, variable: Size) -> Variance {
  variance_of(@find(variable, :produced) is not none, @find(variable, :consumed) is not none)
}

pub fn solve(given: [Variance], rules: [Rule]) -> Solution {
  readers = readers_by_variable(given.size, rules)
  var solution = starting_from(given)

  // The findings from `next` on are the queue of those whose consequences are still to be drawn.
  var next = 0
  while next < solution.findings.size {
    for index in readers[solution.findings[next].variable] { solution.apply(rules, index) }
    next += 1
  }

  solution
}

// Lists, for each variable, the indexes of the rules that read it.
fn readers_by_variable(count: Size, rules: [Rule]) -> List<List<Size>> {
  var readers = List.filled(count, List<Size>())
  for index, rule in rules {
    readers[rule.outer].push(index)
    readers[rule.inner].push(index)
  }

  readers
}

fn starting_from(given: [Variance]) -> Solution {
  var solution = Solution { findings: [], entries: List.filled(given.size, Entry {}) }
  for variable, variance in given {
    if variance.has(:produced) { solution.add(variable, :produced, none) }
    if variance.has(:consumed) { solution.add(variable, :consumed, none) }
  }

  solution
}

fn Solution.apply(edit self, rules: [Rule], index: Size) {
  @derive(rules, index, :produced, :produced)
  @derive(rules, index, :produced, :consumed)
  @derive(rules, index, :consumed, :produced)
  @derive(rules, index, :consumed, :consumed)
}

fn Solution.derive(edit self, rules: [Rule], index: Size, outer: Direction, inner: Direction) {
  rule = rules[index]
  outer_at = @find(rule.outer, outer) else return
  inner_at = @find(rule.inner, inner) else return
  @add(rule.target, outer.compose(inner), Cause { rule: index, outer: outer_at, inner: inner_at })
}

// Only the first cause is kept, so following causes always leads back to what was given.
fn Solution.add(edit self, variable: Size, direction: Direction, cause: Cause?) {
  if @find(variable, direction) is not none { return }

  match direction {
    :produced => @entries[variable].produced = @findings.size
    :consumed => @entries[variable].consumed = @findings.size
  }

  @findings.push(Finding { variable, direction, cause })
}
