// Checks a definition against what it inherits, by comparing the members that share a name.
import ./comparison { Comparison }
import ./contradictions { Contradiction, Subject }
import ./definitions { Problem }
import ./directions { Direction }
import ./evidence { Role, Step }
import ./inheritance { Ancestor, Key, MemberTerm, list_ancestors, members_of, way_to }
import ./misfits { Misfit }
import ./scope { Scope }
import ./search { Pair, Search }
import ./solver { Solution }
import ./terms { Terms }

// A member, and the position of an ancestor that has it. The definition itself is at 0.
data Side { member: MemberTerm, ancestor: Size }

// Each actual side has to fit every expected one with the same key. The expected ones are those
// that are inherited, and the actual ones are the definition's own, and the inherited ones that are
// writable. The user's test needn't be transitive, so only the very same member is left out.
data Sides { actual: List<Side>, expected: Map<Key, List<Side>> }

internal fn find_contradiction<E>(
  scope: Scope,
  solution: Solution,
  roles: ProofOnly<List<Role>>,
  definition: Str,
  is_subtype: fn(Str, Str) -> Bool fails E,
) -> Contradiction? fails Problem | E {
  var terms = Terms(scope)
  own = terms.add_generic(definition)
  ancestors = list_ancestors(edit terms, own)
  sides = Sides(edit terms, ancestors, solution)

  var comparison = Comparison(terms, solution, roles), search = Search()
  for actual in sides.actual {
    rivals = sides.expected.get(actual.member.key) else continue
    for expected in rivals {
      misfit = find_misfit(edit comparison, edit search, actual.member, expected.member, is_subtype)
        else continue
      return Contradiction {
        definition,
        subject: subject_of(actual.member.key, scope),
        actual: way_to(comparison.terms, ancestors, actual.ancestor),
        expected: way_to(comparison.terms, ancestors, expected.ancestor),
        misfit,
      }
    }
  }

  none
}

fn Sides.new(edit terms: Terms, ancestors: [Ancestor], solution: Solution) -> Sides fails Problem {
  var sides = Sides { actual: [], expected: Map() }, seen = Set<MemberTerm>()
  for at, ancestor in ancestors {
    for member in members_of(edit terms, ancestor.instance, solution) {
      is_own = at == 0
      if not is_own and not seen.add(member) { continue }
      side = Side { member, ancestor: at }
      if is_own or member.is_writable { sides.actual.push(side) }
      if not is_own { sides.expected.get_or_insert(member.key, []).push(side) }
    }
  }

  sides
}

// One member fits another as a record's field does.
fn find_misfit<E>(
  edit comparison: Comparison,
  edit search: Search,
  actual: MemberTerm,
  expected: MemberTerm,
  is_subtype: fn(Str, Str) -> Bool fails E,
) -> Misfit? fails Problem | E {
  if actual.key is :field(name) and expected.is_writable and not actual.is_writable {
    return Misfit { path: [], clash: :read_only_field(name) }
  }

  reading = Pair { actual: actual.holds, expected: expected.holds }
  if comparison.compare(reading, edit search, is_subtype) is some(misfit) {
    return entered(subject_of(actual.key, comparison.terms.scope), :produced, misfit)
  }

  if not expected.is_writable { return none }
  writing = Pair { actual: expected.holds, expected: actual.holds }
  misfit = try comparison.compare(writing, edit search, is_subtype)
  entered(subject_of(actual.key, comparison.terms.scope), :consumed, misfit)
}

// Begins a misfit's path with the step into the member.
fn entered(subject: Subject, direction: Direction, take misfit: Misfit) -> Misfit {
  step: Step = match (subject, direction) {
    (:field(name), :produced) => :read_field(name)
    (:field(name), :consumed) => :write_field(name)
    (:parameter(definition, parameter), _) => :through(Role { definition, parameter, direction })
    (:body, _) => return misfit
  }

  Misfit { ..misfit, path: [step] + misfit.path }
}

fn subject_of(key: Key, scope: Scope) -> Subject {
  match key {
    :field(name) => :field(name)
    :body => :body
    :parameter(number) =>
      :parameter(scope.parameters[number].definition, scope.parameters[number].name)
  }
}
