// Checks a definition against what it inherits, by comparing the members that share a name.
import ./comparison { Comparison }
import ./contradictions { Contradiction }
import ./definitions { Problem }
import ./directions { Direction }
import ./evidence { Role, Step }
import ./inheritance { Key, MemberTerm, list_ancestors, list_members, way_to }
import ./misfits { Misfit }
import ./scope { Scope }
import ./search { Pair, Search }
import ./solver { Solution }
import ./terms { Terms }

internal fn find_contradiction<E>(
  scope: Scope,
  solution: Solution,
  roles: ProofOnly<List<Role>>,
  definition: Str,
  is_subtype: fn(Str, Str) -> Bool fails E,
) -> Contradiction? fails Problem | E {
  var terms = Terms(scope)
  ancestors = list_ancestors(edit terms, definition)
  sides = list_members(edit terms, ancestors, solution)
  inherited = sides.filter(side => not side.is_own()).group_by(side => side.member.key)

  // The user's test needn't be transitive, so every pair has to be compared.
  var comparison = Comparison(terms, solution, roles), search = Search()
  for actual in sides {
    if not actual.is_own() and not actual.member.is_writable { continue }
    namesakes = inherited.get(actual.member.key) else continue
    for expected in namesakes {
      misfit = find_misfit(edit comparison, edit search, actual.member, expected.member, is_subtype)
        else continue
      return Contradiction {
        definition,
        subject: actual.member.key.subject(),
        actual: way_to(ancestors, actual.ancestor),
        expected: way_to(ancestors, expected.ancestor),
        misfit,
      }
    }
  }

  none
}

// One member fits another as a record's field does.
fn find_misfit<E>(
  edit comparison: Comparison,
  edit search: Search,
  actual: MemberTerm,
  expected: MemberTerm,
  is_subtype: fn(Str, Str) -> Bool fails E,
) -> Misfit? fails Problem | E {
  if actual.key is :field(name) and expected.is_writable and not actual.is_writable {
    return Misfit { path: [], clash: :read_only_field(name) }
  }

  reading = Pair { actual: actual.holds, expected: expected.holds }
  if comparison.compare(reading, edit search, is_subtype) is some(misfit) {
    return entered(actual.key, :produced, misfit)
  }

  if not expected.is_writable { return none }
  writing = Pair { actual: expected.holds, expected: actual.holds }
  misfit = try comparison.compare(writing, edit search, is_subtype)
  entered(actual.key, :consumed, misfit)
}

// Begins a misfit's path with the step into the member.
fn entered(key: Key, direction: Direction, take misfit: Misfit) -> Misfit {
  step: Step = match (key, direction) {
    (:field(name), :produced) => :read_field(name)
    (:field(name), :consumed) => :write_field(name)
    (:parameter(definition, parameter), _) => :through(Role { definition, parameter, direction })
    (:body, _) => return misfit
  }

  Misfit { ..misfit, path: [step] + misfit.path }
}
