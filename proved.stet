// The main claims that take more than one call or a subtype test to state. The rest are on the
// functions in variance.stet. This file is only here for its proofs.
//
// A function here that's named after a method of `Analysis` calls that method, and its claims are
// about that call. The user's test is then any relation at all, given as the pairs that pass it.
import ./contradictions { Subject }
import ./definitions { Definition, Type }
import ./directions { Variance }
import ./evidence { Role, Step, Use }
import ./meaning/contradicting { contradicts, is_consistent, member_of }
import ./meaning/fitting {
  World, body_of, have_one_definition, is_alike, is_comparable, is_reordering, is_transitive,
}
import ./meaning/inference {
  Chain, Declaration, Slot, declarations, definition_named, differ_only_in_marks, extends_itself,
  follow, grows_forever, is_chain, is_complete, is_real, is_same_but_for_marks, is_valid,
  is_valid_throughout, variance_in,
}
import ./variance { Analysis, Contradiction, Mismatch, infer }

part proofs/order, proofs/unmarking

// The order of the definitions changes neither whether they're accepted, nor any variance.
pub proof fn definition_order_is_ignored(
  types: [Definition],
  shuffled: [Definition],
  definition: Str,
  parameter: Str,
) {
  require is_permutation(types, shuffled)

  claim is_valid(types) == is_valid(shuffled)
  claim if infer(types) returns first
      and infer(shuffled) returns second
      and first.variance(definition, parameter) returns variance {
    second.variance(definition, parameter) == variance
  }

  // Validity carries over in each direction, and each answer is complete for the other order too.
  same_validity(types, shuffled)
  same_validity(shuffled, types)
  if infer(types) returns first and infer(shuffled) returns second {
    same_completeness(types, shuffled, first.roles())
    same_completeness(shuffled, types, second.roles())
  }
}

// Marks change no variance, nor which declarations are rejected.
pub proof fn marks_are_not_uses(
  types: [Definition],
  remarked: [Definition],
  definition: Str,
  parameter: Str,
) {
  require differ_only_in_marks(types, remarked)

  claim if infer(types) returns first
      and infer(remarked) returns second
      and first.variance(definition, parameter) returns variance {
    second.variance(definition, parameter) == variance
  }

  claim if infer(types) returns first and infer(remarked) returns second {
    first.violations().map(violation => violation.declaration())
      == second.violations().map(violation => violation.declaration())
  }

  uses_ignore_marks(types, remarked)
  names_ignore_marks(types, remarked, definition, parameter)
  declarations_ignore_marks(types, remarked)
  if infer(types) returns first and infer(remarked) returns second {
    prove is_complete(types, second.roles()) and is_complete(remarked, first.roles())
    prove every role: Role { first.roles().has(role) == second.roles().has(role) }
    same_are_broken(declarations(types), first.roles(), second.roles())
  }
}

// With no mark anywhere, arguments are compared in just the directions of the variances.
pub proof fn only_marks_add_directions(types: [Definition], role: Role) {
  require every owner in types {
    every parameter in owner.parameters { not parameter.is_exact }
  }

  claim if infer(types) returns analysis {
    analysis.compared_roles().has(role) == analysis.roles().has(role)
  }
}

// `Analysis.can_replace`, with numbers for the arguments.
pub fn can_replace(
  analysis: Analysis,
  name: Str,
  actual: [Int],
  expected: [Int],
  subtypes: Set<(Int, Int)>,
) -> Bool {
  claim never panics
  claim if compared_variances(analysis, name) is some(variances) {
    if actual.size == variances.size and expected.size == variances.size {
      succeeds
        and result == every index, compared in variances {
          is_replaceable(compared, actual[index], expected[index], subtypes)
        }
    } else {
      fails
    }
  }

  claim if definition_named(analysis.types(), name) is none { fails }

  // An exact parameter's arguments have to fit both ways, however it's used or declared.
  claim if succeeds and result and definition_named(analysis.types(), name) is some(owner) {
    every index, parameter in owner.parameters {
      if parameter.is_exact {
        subtypes.has((actual[index], expected[index]))
          and subtypes.has((expected[index], actual[index]))
      }
    }
  }

  proof variance.compared_roles_are_right(analysis)
  analysis.can_replace(name, actual, expected, (a, b) => subtypes.has((a, b)))
}

// `Analysis.find_mismatch`, with numbers for the arguments.
pub fn find_mismatch(
  analysis: Analysis,
  name: Str,
  actual: [Int],
  expected: [Int],
  subtypes: Set<(Int, Int)>,
) -> Mismatch? {
  claim never panics

  // A question that makes no sense is never answered with "no mismatch".
  claim succeeds
    == (definition_named(analysis.types(), name) is some(owner)
      and actual.size == owner.parameters.size
      and expected.size == owner.parameters.size)

  // There's a mismatch exactly if the replacement is refused.
  claim if can_replace(analysis, name, actual, expected, subtypes) returns is_allowed {
    succeeds and (result is none) == is_allowed
  }

  // It's about the first argument that's in the way, and a test that was called for and failed.
  // If both were and both did, it names the produced one.
  claim if succeeds
      and result is some(Mismatch { index, role })
      and compared_variances(analysis, name) is some(variances) {
    index < variances.size
      and (every i in 0..index {
        is_replaceable(variances[i], actual[i], expected[i], subtypes)
      })
      and role.definition == name
      and (definition_named(analysis.types(), name) is some(owner)
        and owner.parameters[index].name == role.parameter)
      and match role.direction {
        :produced => variances[index] is :produced | :both
          and not subtypes.has((actual[index], expected[index]))
        :consumed => variances[index] is :consumed | :both
          and not subtypes.has((expected[index], actual[index]))
          and (variances[index] == :consumed or subtypes.has((actual[index], expected[index])))
      }
  }

  analysis.find_mismatch(name, actual, expected, (a, b) => subtypes.has((a, b)))
}

// The directions that each of a definition's parameters is compared in.
spec fn compared_variances(analysis: Analysis, name: Str) -> [Variance]? {
  owner = try definition_named(analysis.types(), name)
  owner.parameters.map(parameter => variance_in(analysis.compared_roles(), name, parameter.name))
}

spec fn is_replaceable(
  compared: Variance,
  actual: Int,
  expected: Int,
  subtypes: Set<(Int, Int)>,
) -> Bool {
  match compared {
    :unused => true
    :produced => subtypes.has((actual, expected))
    :consumed => subtypes.has((expected, actual))
    :both => subtypes.has((actual, expected)) and subtypes.has((expected, actual))
  }
}

// `Analysis.fits`, which is true just when `Analysis.find_misfit` returns none.
pub fn fits(analysis: Analysis, actual: Type, expected: Type, subtypes: Set<(Text, Text)>) -> Bool {
  spec types = analysis.types()

  claim succeeds == (is_comparable(types, actual) and is_comparable(types, expected))
  claim if succeeds {
    result == World { types, roles: analysis.compared_roles(), subtypes }.fits(actual, expected)
  }

  analysis.fits(actual, expected, (a, b) => subtypes.has((a, b)))
}

// One instance never fits another of its definition unless their exact arguments fit both ways.
pub proof fn exact_arguments_fit_both_ways(
  analysis: Analysis,
  actual: Type,
  expected: Type,
  index: Size,
  subtypes: Set<(Text, Text)>,
) {
  claim if fits(analysis, actual, expected, subtypes) returns true
      and actual is :instance(name, xs)
      and expected is :instance(other, ys)
      and name == other
      and definition_named(analysis.types(), name) is some(owner)
      and owner.parameters.get(index)?.is_exact == true {
    (if fits(analysis, xs[index], ys[index], subtypes) returns answer { answer })
      and if fits(analysis, ys[index], xs[index], subtypes) returns answer { answer }
  }

  variance.compared_roles_are_right(analysis)
  world = World { types: analysis.types(), roles: analysis.compared_roles(), subtypes }
  if world.fits(actual, expected) { fitting.exact_parts_fit(world, actual, expected) }
}

// If one instance fits another of its definition, so do their bodies. So wrapping an id in another
// type never passes it off as a different id.
pub proof fn wrapping_hides_no_misfit(
  analysis: Analysis,
  actual: Type,
  expected: Type,
  actual_body: Type,
  expected_body: Type,
  subtypes: Set<(Text, Text)>,
) {
  require have_one_definition(actual, expected)
  require body_of(analysis.types(), actual) == actual_body
  require body_of(analysis.types(), expected) == expected_body

  claim if fits(analysis, actual, expected, subtypes) returns true
      and fits(analysis, actual_body, expected_body, subtypes) returns answer {
    answer
  }

  variance.roles_miss_no_route(analysis)
  world = World { types: analysis.types(), roles: analysis.compared_roles(), subtypes }
  if world.fits(actual, expected) { fitting.bodies_fit(world, actual, expected) }
}

// If A fits B and B fits C, then A fits C, provided that the user's test has that property.
pub proof fn fits_is_transitive(
  analysis: Analysis,
  a: Type,
  b: Type,
  c: Type,
  subtypes: Set<(Text, Text)>,
) {
  require is_transitive(subtypes)

  claim if fits(analysis, a, b, subtypes) returns true
      and fits(analysis, b, c, subtypes) returns true
      and fits(analysis, a, c, subtypes) returns answer {
    answer
  }

  variance.roles_miss_no_route(analysis)
  world = World { types: analysis.types(), roles: analysis.compared_roles(), subtypes }
  fitting.fitting_is_transitive(world, a, b, c)
}

// Whether a type fits doesn't depend on the order of definitions, supertypes, fields or cases.
pub proof fn fits_ignores_order(
  types: [Definition],
  actual: Type,
  expected: Type,
  other_types: [Definition],
  other_actual: Type,
  other_expected: Type,
  subtypes: Set<(Text, Text)>,
) {
  require is_reordering(types, other_types)
  require is_alike(actual, other_actual), is_alike(expected, other_expected)

  claim if infer(types) returns first
      and infer(other_types) returns second
      and fits(first, actual, expected, subtypes) returns answer
      and fits(second, other_actual, other_expected, subtypes) returns other_answer {
    answer == other_answer
  }

  if infer(types) returns first and infer(other_types) returns second {
    world = World { types, roles: first.compared_roles(), subtypes }
    other = World { types: other_types, roles: second.compared_roles(), subtypes }
    fitting.reordering_keeps_roles(world, other)
    fitting.reordering_keeps_marks(world, other)
    fitting.alike_types_fit_outright(world, other, actual, expected, other_actual, other_expected)
  }
}

// `Analysis.find_contradiction`.
pub fn find_contradiction(
  analysis: Analysis,
  name: Str,
  subtypes: Set<(Text, Text)>,
) -> Contradiction? {
  spec world = World { types: analysis.types(), roles: analysis.compared_roles(), subtypes }

  claim succeeds == (definition_named(analysis.types(), name) is not none)

  // It finds a contradiction exactly if there is one.
  claim if succeeds { (result is none) == is_consistent(world, name) }

  // Both ways lead to the subject, which has to fit there and doesn't.
  claim if succeeds and result is some(found) {
    found.definition == name
      and contradicts(world, name, found.subject, found.actual, found.expected)
  }

  analysis.find_contradiction(name, (a, b) => subtypes.has((a, b)))
}

// Whether a definition is reported doesn't depend on the order of definitions, supertypes, fields
// or cases.
pub proof fn contradictions_ignore_order(
  types: [Definition],
  other_types: [Definition],
  name: Str,
  subtypes: Set<(Text, Text)>,
) {
  require is_reordering(types, other_types)

  claim if infer(types) returns first
      and infer(other_types) returns second
      and find_contradiction(first, name, subtypes) returns found
      and find_contradiction(second, name, subtypes) returns other_found {
    (found is none) == (other_found is none)
  }

  if infer(types) returns first and infer(other_types) returns second {
    world = World { types, roles: first.compared_roles(), subtypes }
    other = World { types: other_types, roles: second.compared_roles(), subtypes }
    fitting.reordering_keeps_roles(world, other)
    fitting.reordering_keeps_marks(world, other)
    fitting.reordering_is_mutual(types, other_types)
    contradicting.reordering_keeps_contradictions(world, other, name)
    contradicting.reordering_keeps_contradictions(other, world, name)
  }
}

// A value of a definition that isn't reported is safe to use as any two types that it fits. What it
// holds itself, or is given as the first, fits what's read as the second. So no dog comes out as a
// cat, and no id passes as two different ones.
pub proof fn checked_value_is_safe(
  analysis: Analysis,
  value: Type,
  first: Type,
  second: Type,
  subject: Subject,
  subtypes: Set<(Text, Text)>,
) {
  spec (types, roles) = (analysis.types(), analysis.compared_roles())

  require is_transitive(subtypes)

  claim if value is :instance(name, _)
      and find_contradiction(analysis, name, subtypes) returns none
      and fits(analysis, value, first, subtypes) returns true
      and fits(analysis, value, second, subtypes) returns true
      and member_of(types, roles, first, subject) is some(given)
      and member_of(types, roles, second, subject) is some(seen)
      and (first == value or given.is_writable) {
    World { types, roles, subtypes }.fits(given.holds, seen.holds)
  }

  variance.roles_miss_no_route(analysis)
  world = World { types, roles, subtypes }
  if value is :instance(name, _)
      and is_consistent(world, name)
      and is_comparable(types, value)
      and world.fits(value, first)
      and world.fits(value, second) {
    contradicting.views_agree(world, value, first, second, subject)
  }
}
