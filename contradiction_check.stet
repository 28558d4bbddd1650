// Checks a definition against what it inherits, by comparing the members that share a name.
import ./comparison { Comparison, can_fail, is_inferred, is_test_of }
import ./contradictions { Contradiction, Subject }
import ./definitions { Problem, Type }
import ./directions { Direction }
import ./evidence { Role, Step }
import ./meaning/contradicting { contradicts, is_consistent, member_at, member_fits }
import ./meaning/fitting { Route, World }
import ./meaning/inference { definition_named, is_valid }
import ./members { Family, Key, MemberTerm, Side, are_all_sides }
import ./misfits { Misfit }
import ./scope { Scope }
import ./search { Pair, Search }
import ./solver { Solution }
import ./terms { Terms }

part proofs/verdicts

internal fn find_contradiction<E>(
  scope: Scope,
  compared: Solution,
  roles: ProofOnly<List<Role>>,
  definition: Str,
  is_subtype: fn(Str, Str) -> Bool fails E,
) -> Contradiction? fails Problem | E {
  proved require is_inferred(scope, compared, roles)

  claim can_fail(is_subtype) or succeeds == (definition_named(scope.types, definition) is not none)
  claim if succeeds {
    every world: World {
      if world.types == scope.types and world.roles == roles and is_test_of(world, is_subtype) {
        if result is some(found) {
          found.definition == definition
            and contradicts(world, definition, found.subject, found.actual, found.expected)
        } else {
          is_consistent(world, definition)
        }
      }
    }
  }

  var terms = Terms(scope)
  family = Family(edit terms, definition)
  sides = family.list_sides(edit terms, compared, roles)
  spec listed = terms
  prove are_listings(family, sides, listed, roles, definition)
  inherited = sides.filter(side => not side.is_own()).group_by(side => side.member.key)

  // The user's test needn't be transitive, so every pair has to be compared.
  var comparison = Comparison(terms, compared, roles), search = Search()
  spec start = comparison
  for at, actual in sides {
    invariant comparison.extends(start) and comparison.vouches_for(search)
    invariant every world: World {
      if start.is_in(world) and is_test_of(world, is_subtype) {
        comparison.agrees_with(world, search)
          and every done in sides[..at] { fits_all(world, listed.types, done, sides) }
      }
    }

    if not actual.is_own() and not actual.member.is_writable { continue }
    namesakes = inherited.get(actual.member.key) else continue
    prove every other in sides {
      if has_to_fit(actual, other) { namesakes.has(other) }
    }

    prove every other in namesakes { sides.has(other) and has_to_fit(actual, other) }
    for index, expected in namesakes {
      invariant comparison.extends(start) and comparison.vouches_for(search)
      invariant every world: World {
        if start.is_in(world) and is_test_of(world, is_subtype) {
          comparison.agrees_with(world, search)
            and fits_all(world, listed.types, actual, namesakes[..index])
        }
      }

      misfit = find_misfit(edit comparison, edit search, actual.member, expected.member, is_subtype)
        else continue
      proof misfit_is_a_contradiction(actual, expected, family, sides, listed, roles, definition)
      return Contradiction {
        definition,
        subject: actual.member.key.subject(),
        actual: family.way_to(actual.ancestor),
        expected: family.way_to(expected.ancestor),
        misfit,
      }
    }
  }

  proof nothing_is_missed(family, sides, listed, roles, definition)
  none
}

// One member fits another as a record's field does.
fn find_misfit<E>(
  edit comparison: Comparison,
  edit search: Search,
  actual: MemberTerm,
  expected: MemberTerm,
  is_subtype: fn(Str, Str) -> Bool fails E,
) -> Misfit? fails Problem | E {
  proved require comparison.vouches_for(search)
  proved require actual.holds < comparison.terms.types.size
    and expected.holds < comparison.terms.types.size

  claim if fails { can_fail(is_subtype) }
  claim if succeeds {
    comparison.extends(old comparison) and comparison.vouches_for(search)
  }

  claim if succeeds {
    every world: World {
      if (old comparison).agrees_with(world, old search) and is_test_of(world, is_subtype) {
        comparison.agrees_with(world, search)
          and (result is none) == terms_fit(world, (old comparison).terms.types, actual, expected)
      }
    }
  }

  if expected.is_writable and not actual.is_writable {
    :field(name) = actual.key else panic("only a field may be writable or not")
    return Misfit { path: [], clash: :read_only_field(name) }
  }

  reading = Pair { actual: actual.holds, expected: expected.holds }
  if comparison.compare(reading, edit search, is_subtype) is some(misfit) {
    return entered(actual.key, :produced, misfit)
  }

  if not expected.is_writable { return none }
  writing = Pair { actual: expected.holds, expected: actual.holds }
  misfit = try comparison.compare(writing, edit search, is_subtype)
  entered(actual.key, :consumed, misfit)
}

// Begins a misfit's path with the step into the member.
fn entered(key: Key, direction: Direction, take misfit: Misfit) -> Misfit {
  step: Step = match (key, direction) {
    (:field(name), :produced) => :read_field(name)
    (:field(name), :consumed) => :write_field(name)
    (:parameter(definition, parameter), _) => :through(Role { definition, parameter, direction })
    (:body, _) => return misfit
  }

  Misfit { ..misfit, path: [step] + misfit.path }
}
