// Checks a definition against what it inherits, by comparing the members that share a name.
import ./comparison { Comparison, can_fail, holding_of, is_inferred, is_test_of, terms_fit }
import ./contradictions { Contradiction, Subject }
import ./definitions { Problem, Type }
import ./evidence { Role, Step }
import ./meaning/contradicting { contradicts, is_consistent, member_at, member_fits }
import ./meaning/fitting { World }
import ./meaning/inference { Route, definition_named, is_valid }
import ./members { Family, Side, are_all_sides, is_member, subject_for }
import ./scope { Scope }
import ./search { Search }
import ./solver { Solution }
import ./terms { Key, Terms }

part proofs/verdicts

internal fn find_contradiction<E>(
  scope: Scope,
  compared: Solution,
  roles: ProofOnly<List<Role>>,
  definition: Str,
  is_subtype: fn(Str, Str) -> Bool fails E,
) -> Contradiction? fails Problem | E {
  proved require is_inferred(scope, compared, roles)

  claim can_fail(is_subtype) or succeeds == (definition_named(scope.types, definition) is not none)
  claim if succeeds {
    every world: World {
      if world.types == scope.types and world.roles == roles and is_test_of(world, is_subtype) {
        if result is some(found) {
          found.definition == definition
            and contradicts(world, definition, found.subject, found.actual, found.expected)
        } else {
          is_consistent(world, definition)
        }
      }
    }
  }

  var terms = Terms(scope)
  family = Family(edit terms, definition)
  sides = family.list_sides(edit terms, compared, roles)
  spec listed = terms
  prove are_listings(family, sides, listed, roles, definition)
  inherited = sides.filter(side => not side.is_own()).group_by(side => side.member.key)

  // The user's test needn't be transitive, so every pair has to be compared.
  var comparison = Comparison(terms, compared, roles), search = Search()
  spec start = comparison
  for at, actual in sides {
    invariant comparison.extends(start) and comparison.vouches_for(search)
    invariant every world: World {
      if start.is_in(world) and is_test_of(world, is_subtype) {
        comparison.agrees_with(world, search)
          and every done in sides[..at] { fits_all(world, listed.types, done, sides) }
      }
    }

    if not actual.is_own() and not actual.member.is_writable { continue }
    namesakes = inherited.get(actual.member.key) else continue
    prove every other in sides {
      if has_to_fit(actual, other) { namesakes.has(other) }
    }

    prove every other in namesakes { sides.has(other) and has_to_fit(actual, other) }
    for index, expected in namesakes {
      invariant comparison.extends(start) and comparison.vouches_for(search)
      invariant every world: World {
        if start.is_in(world) and is_test_of(world, is_subtype) {
          comparison.agrees_with(world, search)
            and fits_all(world, listed.types, actual, namesakes[..index])
        }
      }

      misfit = comparison.compare_members(actual.member, expected.member, edit search, is_subtype)
        else continue
      subject = subject_of(actual.member.key, scope)
      proof misfit_is_a_contradiction(
        actual, expected, subject, family, sides, listed, roles, definition,
      )
      return Contradiction {
        definition,
        subject,
        actual: family.way_to(actual.ancestor),
        expected: family.way_to(expected.ancestor),
        misfit,
      }
    }
  }

  proof nothing_is_missed(family, sides, listed, roles, definition)
  none
}

fn subject_of(key: Key, scope: Scope) -> Subject {
  claim result == subject_for(key, scope)

  match key {
    :field(name) => :field(name)
    :body => :body
    :parameter(number) => {
      parameter = scope.parameters[number]
      :parameter(parameter.definition, parameter.name)
    }
  }
}
