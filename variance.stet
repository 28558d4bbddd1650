// Infers whether each parameter of mutually recursive types is produced, consumed, both or unused,
// and uses that to decide when one instance can replace another, and when one whole type fits
// another.

pub module

import ./comparison
import ./constraints {
  Constraints, Link, Site, first_compound, is_atom, parts_of, payload_of, root_of,
}
import ./contradiction_check
import ./contradictions
import ./definitions
import ./directions
import ./evidence
import ./growth
import ./meaning/fitting { misses_no_route }
import ./meaning/inference {
  Declaration, Route, are_compared_roles, declarations, definition_named, direction_of, flips,
  follow, honors_marks, is_complete, is_concise, is_explanation, is_needed, is_real, is_valid,
  is_valid_throughout, parameter_named, rests_on, step_into, supertype_of, variance_in,
}
import ./misfits
import ./scope { Scope }
import ./self_extension
import ./solver { Finding, Solution }

part proofs/answers, proofs/paths

pub type Direction = directions.Direction
pub type Variance = directions.Variance

pub type Definition = definitions.Definition
pub type Parameter = definitions.Parameter
pub type Type = definitions.Type
pub type Field = definitions.Field
pub type Case = definitions.Case

pub type InvalidDefinition = definitions.InvalidDefinition
pub type Problem = definitions.Problem
pub type ArgumentCount = definitions.ArgumentCount

pub type Role = evidence.Role
pub type Use = evidence.Use
pub type Step = evidence.Step

pub type Misfit = misfits.Misfit
pub type Clash = misfits.Clash
pub type Form = misfits.Form

pub type Contradiction = contradictions.Contradiction
pub type Subject = contradictions.Subject

// The variances of a set of definitions, and the uses that led to them.
pub type Analysis {
  scope: Scope,
  links: List<Link>,
  // The variances, which come from the uses alone.
  without_marks: Solution,
  // The same rules, solved with each exact parameter as `both`. It's none if no parameter is exact.
  with_marks: Solution?,
  // What the solver was given. The claims below say that it stands for the definitions, and that
  // the solutions are its least ones.
  system: ProofOnly<Constraints>,
}
  claim @scope.parameters.size <= @without_marks.size()
  claim @scope.is_faithful() and is_valid(@scope.types)
  claim @system.encodes(@scope) and @links == @system.links
  claim @without_marks.solves(@system.given, @system.rules)
  claim (@with_marks else @without_marks).solves(@system.marked(@scope), @system.rules)

// A declaration that's more permissive than its parameter's uses allow, and one use that it
// forbids.
pub data Violation { declared: Variance, inferred: Variance, use: Use }

Violation is Shown {
  fn text(self) -> Text {
    "{@use.role.parameter} is declared {@declared.name}, but {@use}"
  }
}

// Why one instance can't replace another: the arguments at `index` failed the test that `role`
// calls for. If only a mark calls for it, the role has no use to explain.
pub data Mismatch { index: Size, role: Role }

// Gives each parameter the most permissive variance that its uses allow. The definitions may refer
// to each other, in any order. It takes time and memory in proportion to their size.
pub fn infer(types: [Definition]) -> Analysis fails InvalidDefinition {
  claim terminates
  claim never panics
  claim succeeds == is_valid(types)
  claim if succeeds { result.types() == types }

  // No use is missed, and no answer that misses none is more permissive, for any parameter.
  claim if succeeds {
    is_complete(types, result.roles()) and is_needed(types, result.roles())
  }

  // The same goes for the directions that arguments are compared in, where the marks count too.
  claim if succeeds { are_compared_roles(types, result.compared_roles()) }

  names = Scope(types)
  var system = Constraints(types, names)
  self_extension.check_lineages(types, names)
  growth.check_growth(system, names)
  system.add_bodies(types, names)
  proof constraints.rules_fit(system, names)
  without_marks = solver.solve(system.given, system.rules)
  with_marks: Solution? = if names.parameters.any(parameter => parameter.is_exact) {
    solver.solve(system.given_with_marks(names), system.rules)
  } else {
    none
  }

  analysis = Analysis {
    scope: names,
    links: system.links,
    without_marks,
    with_marks,
    system: proof_only(system),
  }

  proof roles_are_complete(analysis, analysis.without_marks)
  proof roles_are_needed(analysis)
  proof compared_roles_are_right(analysis)
  analysis
}

// Returns the variance of each of a type's parameters, in the order that they were written.
pub fn Analysis.variances(self, definition: Str) -> List<Variance> fails Problem {
  claim never panics
  claim succeeds == (definition_named(@types(), definition) is not none)
  claim if succeeds and definition_named(@types(), definition) is some(owner) {
    result == owner.parameters.map(parameter => variance_in(@roles(), definition, parameter.name))
  }

  proof variances_are_roles(self, @without_marks, definition)
  signature = @scope.signature(definition)
  List.filled_by(signature.size(), index => @without_marks.variance(signature.number_at(index)))
}

pub fn Analysis.variance(self, definition: Str, parameter: Str) -> Variance fails Problem {
  claim never panics
  claim succeeds == (parameter_named(@types(), definition, parameter) is not none)
  claim if succeeds { result == variance_in(@roles(), definition, parameter) }

  proof variance_is_roles(self, @without_marks, definition, parameter)
  @without_marks.variance(@scope.signature(definition).number(parameter))
}

// Returns a violation for each declaration that's rejected, in the order that they were written.
pub fn Analysis.violations(self) -> List<Violation> {
  claim terminates
  claim never panics
  claim result.map(violation => violation.declaration())
    == declarations(@types()).filter(declaration => declaration.is_broken_by(@roles()))
  claim every violation in result { violation.offends() and @supports(violation) }

  proof trail_is_well_linked(self)
  var found = List<Violation>()
  for number, parameter in @scope.parameters {
    invariant found.map(violation => violation.declaration())
      == @scope.declarations()[..number].filter(declaration => declaration.is_broken_by(@roles()))
    invariant every violation in found { violation.offends() and @supports(violation) }

    proof variance_is_roles(self, @without_marks, parameter.definition, parameter.name)
    declared = parameter.declared else continue
    inferred = @without_marks.variance(number)
    direction = inferred.beyond(declared) else continue
    finding = @without_marks.find(number, direction) else panic("a variance comes from findings")
    proof use_is_real(self, @without_marks, finding)
    proof use_rests_on_roles(self, finding)
    found.push(Violation { declared, inferred, use: @trail().use_at(finding) })
  }

  found
}

// Shows why a parameter is produced or consumed, or returns an empty list if it isn't. The first
// use has the role that was asked about. Wherever a path goes through another parameter, a later
// use in the list shows that one's role, so the reasons never go round in a circle.
pub fn Analysis.explain(self, role: Role) -> List<Use> fails Problem {
  claim terminates
  claim never panics
  claim succeeds == (parameter_named(@types(), role.definition, role.parameter) is not none)
  claim if succeeds {
    if @roles().has(role) { result.first()?.role == role } else { result.is_empty() }
  }

  claim if succeeds {
    is_explanation(@types(), result) and is_concise(result) and result.first() == @reason_for(role)
  }

  parameter = @scope.signature(role.definition).number(role.parameter)
  proof role_is_a_finding(self, @without_marks, parameter, role)
  first = @without_marks.find(parameter, role.direction) else return []
  prove every index in 0..=first {
    if @trail().use_of(index) is some(use) { is_real(@types(), use) }
  } by {
    use_is_real(self, @without_marks, index)
  }

  proof trail_is_well_linked(self)
  proof roles_are_distinct(self)
  @trail().explain(first)
}

// Says whether the instance of a type with the arguments `actual` can be used where the one with
// `expected` is wanted. The arguments are the caller's own types, and `is_subtype(a, b)` says
// whether an a can be used as a b.
pub fn Analysis.can_replace<T, E>(
  self,
  definition: Str,
  actual: [T],
  expected: [T],
  is_subtype: fn(T, T) -> Bool fails E,
) -> Bool fails Problem | E {
  @find_mismatch(definition, actual, expected, is_subtype) is none
}

// Like `can_replace`, but returns the first argument that's in the way, or none if there isn't one.
// It calls `is_subtype` at most once for each direction that each parameter is compared in.
pub fn Analysis.find_mismatch<T, E>(
  self,
  definition: Str,
  actual: [T],
  expected: [T],
  is_subtype: fn(T, T) -> Bool fails E,
) -> Mismatch? fails Problem | E {
  compared = @compared()
  proof variances_are_roles(self, compared, definition)
  signature = @scope.signature(definition)
  signature.check_argument_count(definition, actual.size)
  signature.check_argument_count(definition, expected.size)
  for index in 0..actual.size {
    number = signature.number_at(index)
    ways = compared.variance(number)

    // Without this step, the proof of `can_replace` in proved.stet needs a longer search.
    prove definition_named(@types(), definition) is some(owner)
      and ways == variance_in(@compared_roles(), definition, owner.parameters[index].name)

    direction = failed_direction(ways, actual[index], expected[index], is_subtype) else continue
    parameter = @scope.parameters[number].name
    return Mismatch { index, role: Role { definition, parameter, direction } }
  }

  none
}

// What comes out of the actual instance has to be fit for a user of the expected one, and what that
// user puts in has to be fit for the actual one.
fn failed_direction<T, E>(
  ways: Variance,
  actual: T,
  expected: T,
  is_subtype: fn(T, T) -> Bool fails E,
) -> Direction? fails E {
  if ways.has(:produced) and not is_subtype(actual, expected) { return :produced }
  if ways.has(:consumed) and not is_subtype(expected, actual) { return :consumed }
  none
}

// Says whether a value of the type `actual` can be used where `expected` is wanted. It fails if
// either contains a parameter or a mistake. `is_subtype(a, b)` says whether the base named a fits
// the one named b. It's asked at most once for each pair, and never about a base and itself.
pub fn Analysis.fits<E>(
  self,
  actual: Type,
  expected: Type,
  is_subtype: fn(Str, Str) -> Bool fails E,
) -> Bool fails Problem | E {
  @find_misfit(actual, expected, is_subtype) is none
}

// Like `fits`, but returns a path to a clash, or none if the actual type fits.
pub fn Analysis.find_misfit<E>(
  self,
  actual: Type,
  expected: Type,
  is_subtype: fn(Str, Str) -> Bool fails E,
) -> Misfit? fails Problem | E {
  proof roles_are_inferred(self)
  comparison.find_misfit(
    @scope,
    @compared(),
    proof_only(@compared_roles()),
    actual,
    expected,
    is_subtype,
  )
}

// Checks a definition against all that it inherits, and returns one contradiction if there's any.
// `is_subtype` is as for `fits`, whose answers can be relied on only if no definition has one.
pub fn Analysis.find_contradiction<E>(
  self,
  definition: Str,
  is_subtype: fn(Str, Str) -> Bool fails E,
) -> Contradiction? fails Problem | E {
  proof roles_are_inferred(self)
  contradiction_check.find_contradiction(
    @scope,
    @compared(),
    proof_only(@compared_roles()),
    definition,
    is_subtype,
  )
}

// The directions that each parameter's arguments have to fit in. A parameter's own mark isn't
// enough to go by: if `Ref<T>` holds or extends `Id<T>`, it mustn't turn one id into another.
fn Analysis.compared(self) -> read Solution { @with_marks else @without_marks }

fn Analysis.trail(self) -> evidence.Trail {
  evidence.Trail { parameters: @scope.parameters, links: @links, findings: @without_marks.findings }
}

// The definitions that this was inferred from.
pub spec fn Analysis.types(self) -> [Definition] { @scope.types }

// Every direction that was inferred for a parameter.
pub spec fn Analysis.roles(self) -> [Role] { @roles_in(@without_marks) }

// Every direction that a parameter's arguments are compared in.
pub spec fn Analysis.compared_roles(self) -> [Role] { @roles_in(@compared()) }

spec fn Analysis.roles_in(self, solution: Solution) -> [Role] {
  range_list(0, solution.findings.size).filter_map(index => @trail_of(solution).role_of(index))
}

spec fn Analysis.trail_of(self, solution: Solution) -> evidence.Trail {
  evidence.Trail { parameters: @scope.parameters, links: @links, findings: solution.findings }
}

// The use that's shown for a role.
pub spec fn Analysis.reason_for(self, role: Role) -> Use? {
  number = try @scope.number(role.definition, role.parameter)
  if number >= @without_marks.size() { return none }
  @trail().use_of(try @without_marks.find(number, role.direction))
}

// Whether a violation has its parameter's variance, and the use that `explain` begins with.
spec fn Analysis.supports(self, violation: Violation) -> Bool {
  use = violation.use
  violation.inferred == variance_in(@roles(), use.role.definition, use.role.parameter)
    and is_real(@types(), use)
    and rests_on(use.path, @roles())
    and @reason_for(use.role) == use
}

internal spec fn Violation.declaration(self) -> Declaration {
  Declaration {
    definition: @use.role.definition,
    parameter: @use.role.parameter,
    declared: @declared,
  }
}

spec fn Violation.offends(self) -> Bool {
  match @use.role.direction {
    :produced => @inferred is :produced | :both and @declared is :consumed | :unused
    // Where both directions offend, it's a produced use that's shown.
    :consumed => (@inferred == :consumed and @declared is :produced | :unused)
      or (@inferred == :both and @declared == :produced)
  }
}
