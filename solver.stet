// Finds the least variances that satisfy a set of rules, and records why each one is needed.
//
// The solver knows nothing of types. Its variables are numbers, which start with the directions
// that they're given, and gain another only when a rule forces it. Each variable can gain at most
// two, so the work is linear in the number of rules.
import ./directions { Direction, Variance, variance_of }

// For each direction of `outer` and each of `inner`, `target` has their composition.
pub data Rule { target: Size, outer: Size, inner: Size }

// Says that a variable has a direction. Its cause is none if that was given.
pub data Finding { variable: Size, direction: Direction, cause: Cause? }

// The index of a rule, and those of the two earlier findings that it was applied to.
pub data Cause { rule: Size, outer: Size, inner: Size }

// Where a variable's findings are in the list of all findings.
data Entry { produced: Size? = none, consumed: Size? = none }

fn Entry.get(self, direction: Direction) -> Size? {
  match direction {
    :produced => @produced
    :consumed => @consumed
  }
}

pub type Solution { pub readonly findings: List<Finding>, entries: List<Entry> }
  claim is_index_of(@entries, @findings)
  claim @findings.size == @entries.sum(entry => entry.size())

// Returns the index of the finding that a variable has a direction, or none if it doesn't have it.
pub fn Solution.find(self, variable: Size, direction: Direction) -> Size? {
  require variable < @entries.size

  claim never panics

  @entries[variable].get(direction)
}

pub fn Solution.variance(self, variable: Size) -> Variance {
  require variable < @entries.size

  claim never panics

  variance_of(@find(variable, :produced) is not none, @find(variable, :consumed) is not none)
}

pub fn solve(given: [Variance], rules: [Rule]) -> Solution {
  require rules.all(rule => rule.fits(given.size))

  claim terminates
  claim result.is_justified(given, rules)
  claim result.includes(given)
  claim every rule in rules { result.obeys(rule, result.findings.size) }

  readers = readers_by_variable(given.size, rules)
  var solution = starting_from(given)

  // The findings from `next` on are the queue of those whose consequences are still to be drawn.
  var next = 0
  while next < solution.findings.size {
    // Each finding has a reason, and all that follows from those before `next` has been found.
    invariant solution.is_justified(given, rules) and solution.includes(given)
    invariant every rule in rules { solution.obeys(rule, next) }
    decreases 2 * given.size - next

    affected = readers[solution.findings[next].variable]
    spec before = solution
    for at, index in affected {
      invariant solution.is_justified(given, rules) and solution.extends(before)
      invariant every done in affected[..at] { solution.obeys(rules[done], next + 1) }

      solution.apply(rules, index)
    }

    next += 1
  }

  solution
}

pub fn Rule.fits(self, count: Size) -> Bool {
  @target < count and @outer < count and @inner < count
}

// Lists, for each variable, the indexes of the rules that read it.
fn readers_by_variable(count: Size, rules: [Rule]) -> List<List<Size>> {
  claim result.size == count
  claim every list in result {
    every index in list { index < rules.size }
  }

  claim every index, rule in rules {
    result[rule.outer].has(index) and result[rule.inner].has(index)
  }

  var readers = List.filled(count, List<Size>())
  for index, rule in rules {
    invariant every list in readers {
      every done in list { done < index }
    }

    readers[rule.outer].push(index)
    readers[rule.inner].push(index)
  }

  readers
}

fn starting_from(given: [Variance]) -> Solution {
  claim result.includes(given)
  claim every finding in result.findings {
    finding.cause is none and given[finding.variable].has(finding.direction)
  }

  var solution = Solution { findings: [], entries: List.filled(given.size, Entry {}) }
  for variable, variance in given {
    if variance.has(:produced) { solution.add(variable, :produced, none) }
    if variance.has(:consumed) { solution.add(variable, :consumed, none) }
  }

  solution
}

fn Solution.apply(edit self, rules: [Rule], index: Size) {
  require index < rules.size and rules[index].fits(@entries.size)

  claim @extends(old self)
  claim @obeys(rules[index], old @findings.size)
  claim every at in (old @findings.size)..@findings.size { follows(@findings, at, rules) }

  @derive(rules, index, :produced, :produced)
  @derive(rules, index, :produced, :consumed)
  @derive(rules, index, :consumed, :produced)
  @derive(rules, index, :consumed, :consumed)
}

fn Solution.derive(edit self, rules: [Rule], index: Size, outer: Direction, inner: Direction) {
  rule = rules[index]
  outer_at = @find(rule.outer, outer) else return
  inner_at = @find(rule.inner, inner) else return
  @add(rule.target, outer.compose(inner), Cause { rule: index, outer: outer_at, inner: inner_at })
}

// Only the first cause is kept, so following causes always leads back to what was given.
fn Solution.add(edit self, variable: Size, direction: Direction, cause: Cause?) {
  if @find(variable, direction) is not none { return }

  match direction {
    :produced => @entries[variable].produced = @findings.size
    :consumed => @entries[variable].consumed = @findings.size
  }

  @findings.push(Finding { variable, direction, cause })
}

// The claims above are written in terms of these definitions.

// Whether `wide` has every direction that `narrow` has.
pub spec fn covers(wide: Variance, narrow: Variance) -> Bool {
  wide == :both or wide == narrow or narrow == :unused
}

// The number of variables.
pub spec fn Solution.size(self) -> Int { @entries.size }

pub spec fn Solution.has(self, variable: Int, direction: Direction) -> Bool {
  0 <= variable < @size() and @find(variable, direction) is not none
}

// It has all that's given and all that follows by the rules, and nothing else.
pub spec fn Solution.solves(self, given: [Variance], rules: [Rule]) -> Bool {
  @is_justified(given, rules)
    and @includes(given)
    and every rule in rules { @obeys(rule, @findings.size) }
}

// Every variable has the directions that it was given.
pub spec fn Solution.includes(self, given: [Variance]) -> Bool {
  @entries.size == given.size
    and every variable, variance in given { covers(@variance(variable), variance) }
}

// All that a rule concludes from the first `count` findings has been found.
pub spec fn Solution.obeys(self, rule: Rule, count: Int) -> Bool {
  @obeys_for(rule, count, :produced, :produced)
    and @obeys_for(rule, count, :produced, :consumed)
    and @obeys_for(rule, count, :consumed, :produced)
    and @obeys_for(rule, count, :consumed, :consumed)
}

spec fn Solution.obeys_for(
  self,
  rule: Rule,
  count: Int,
  outer: Direction,
  inner: Direction,
) -> Bool {
  if not rule.fits(@entries.size) { return false }
  outer_at = @find(rule.outer, outer) else return true
  inner_at = @find(rule.inner, inner) else return true
  outer_at >= count or inner_at >= count or @find(rule.target, outer.compose(inner)) is not none
}

// Every finding was given, or follows from earlier ones.
pub spec fn Solution.is_justified(self, given: [Variance], rules: [Rule]) -> Bool {
  @entries.size == given.size and every at, finding in @findings {
    if finding.cause is none {
      finding.variable < given.size and given[finding.variable].has(finding.direction)
    } else {
      follows(@findings, at, rules)
    }
  }
}

spec fn follows(findings: [Finding], at: Int, rules: [Rule]) -> Bool {
  0 <= at < findings.size
    and findings[at].cause is some(cause)
    and cause.rule < rules.size
    and cause.outer < at
    and cause.inner < at
    and rules[cause.rule].target == findings[at].variable
    and rules[cause.rule].outer == findings[cause.outer].variable
    and rules[cause.rule].inner == findings[cause.inner].variable
    and findings[at].direction
      == findings[cause.outer].direction.compose(findings[cause.inner].direction)
}

// Nothing has changed since `before`, except that findings were added.
spec fn Solution.extends(self, before: Solution) -> Bool {
  @entries.size == before.entries.size
    and before.findings.is_prefix_of(@findings)
    and every variable, entry in before.entries {
      grew(entry.produced, @entries[variable].produced, before.findings.size)
        and grew(entry.consumed, @entries[variable].consumed, before.findings.size)
    }
}

spec fn grew(before: Size?, after: Size?, count: Int) -> Bool {
  after == before or (before is none and after is some(at) and at >= count)
}

spec fn is_index_of(entries: [Entry], findings: [Finding]) -> Bool {
  (every at, finding in findings {
    finding.variable < entries.size and entries[finding.variable].get(finding.direction) == at
  })
    and every variable, entry in entries {
      points_to(entry.produced, findings, variable, :produced)
        and points_to(entry.consumed, findings, variable, :consumed)
    }
}

spec fn points_to(index: Size?, findings: [Finding], variable: Int, direction: Direction) -> Bool {
  at = index else return true
  at < findings.size and findings[at].variable == variable and findings[at].direction == direction
}

spec fn Entry.size(self) -> Int {
  (if @produced is none { 0 } else { 1 }) + (if @consumed is none { 0 } else { 1 })
}
