// Why the inferred roles miss no use, and have none to spare.
part of variance

// What's true of both solutions, with the marks and without, so that one proof does for each.
spec fn Analysis.is_solved_by(self, solution: Solution) -> Bool {
  solution.includes(@system.given)
    and (every rule in @system.rules { solution.obeys(rule, solution.findings.size) })
    and solution.is_justified(@system.marked(@scope), @system.rules)
}

// Whether nothing but a mark is behind a finding.
spec fn Analysis.is_only_marked(self, finding: Finding) -> Bool {
  finding.cause is none and not @system.given[finding.variable].has(finding.direction)
}

proof fn role_is_a_finding(analysis: Analysis, solution: Solution, number: Int, role: Role) {
  require analysis.is_solved_by(solution)
  require analysis.scope.number(role.definition, role.parameter) == number

  claim number < analysis.scope.parameters.size
  claim analysis.roles_in(solution).has(role) == solution.has(number, role.direction)

  if solution.find(number, role.direction) is some(index) {
    prove analysis.trail_of(solution).role_of(range_list(0, solution.findings.size)[index]) == role
  }
}

proof fn variance_is_roles(
  analysis: Analysis,
  solution: Solution,
  definition: Str,
  parameter: Str,
) {
  require analysis.is_solved_by(solution)

  claim if analysis.scope.number(definition, parameter) is some(number) {
    variance_in(analysis.roles_in(solution), definition, parameter) == solution.variance(number)
  }

  if analysis.scope.number(definition, parameter) is some(number) {
    role_is_a_finding(analysis, solution, number, Role {
      definition,
      parameter,
      direction: :produced,
    })

    role_is_a_finding(analysis, solution, number, Role {
      definition,
      parameter,
      direction: :consumed,
    })
  }
}

proof fn variances_are_roles(analysis: Analysis, solution: Solution, name: Str) {
  require analysis.is_solved_by(solution)

  claim if definition_named(analysis.types(), name) is some(owner) {
    every index, parameter in owner.parameters {
      variance_in(analysis.roles_in(solution), name, parameter.name)
        == solution.variance(analysis.scope.first(name) + index)
    }
  }

  if definition_named(analysis.types(), name) is some(owner) {
    prove every index, parameter in owner.parameters {
      variance_in(analysis.roles_in(solution), name, parameter.name)
        == solution.variance(analysis.scope.first(name) + index)
    } by {
      variance_is_roles(analysis, solution, name, parameter.name)
    }
  }
}

// The converse of `part_is_a_step`.
proof fn step_is_a_part(
  analysis: Analysis,
  owner: Definition,
  whole: Type,
  outer: Int,
  step: Step,
) {
  spec types = analysis.types()
  spec parts = parts_of(whole, outer, analysis.scope)

  require is_valid_throughout(types, owner, whole), step_into(types, whole, step) is not none

  claim any site in parts { analysis.is_step_to(site, whole, step) }

  match (whole, step) {
    (:record(fields), :read_field(name) | :write_field(name)) => {
      prove fields.find_where(f => f.name == name) is some(at)
        and analysis.is_step_to(parts[at], whole, step)
    }
    (:variant(alternatives), :payload(name, index)) => {
      prove alternatives.first_where(other => other.name == name) is some(alternative)
        and parts.has(payload_of(alternative, outer, analysis.scope)[index])
        and analysis.is_step_to(payload_of(alternative, outer, analysis.scope)[index], whole, step)
    }
    (:function(_, _), :argument(index)) => { prove analysis.is_step_to(parts[index], whole, step) }
    (:function(arguments, _), :result) => {
      prove analysis.is_step_to(parts[arguments.size], whole, step)
    }
    (:instance(name, _), :through(role)) => {
      prove definition_named(types, name) is some(target)
        and target.parameters.find_where(p => p.name == role.parameter) is some(at)
        and analysis.is_step_to(parts[at], whole, step)
    }
    else => {}
  }
}

spec fn direction_at(step: Step) -> Direction {
  if flips(step) { :consumed } else { :produced }
}

spec fn Analysis.is_step_to(self, site: Site, whole: Type, step: Step) -> Bool {
  site.content == step_into(@types(), whole, step) and @step_to(site, direction_at(step)) == step
}

// Whether a type in a body has a variable with this direction. An atom needs none.
spec fn Analysis.has_reached(
  self,
  solution: Solution,
  owner: Str,
  content: Type,
  direction: Direction,
) -> Bool {
  is_atom(content) or any variable, node in @system.nodes {
    node.owner == owner
      and node.content == content
      and solution.has(variable, direction)
      and (variable < @scope.parameters.size or variable >= first_compound(@scope))
  }
}

proof fn rule_was_applied(
  analysis: Analysis,
  solution: Solution,
  site: Site,
  owner: Str,
  outer: Direction,
  inner: Direction,
) {
  require analysis.is_solved_by(solution)
  require analysis.system.has_rule(site, owner),
    solution.has(site.outer, outer),
    solution.has(site.inner, inner)

  claim analysis.has_reached(solution, owner, site.content, outer.compose(inner))
}

proof fn step_was_followed(
  analysis: Analysis,
  solution: Solution,
  owner: Definition,
  variable: Int,
  direction: Direction,
  step: Step,
) {
  require analysis.is_solved_by(solution)

  spec types = analysis.types()

  require first_compound(analysis.scope) <= variable, solution.has(variable, direction)

  spec node = analysis.system.nodes[variable]
  spec inner = direction_at(step)

  require node.owner == owner.name, is_valid_throughout(types, owner, node.content)
  require step_into(types, node.content, step) is not none,
    rests_on([step], analysis.roles_in(solution))

  claim step_into(types, node.content, step) is some(content)
    and is_valid_throughout(types, owner, content)
    and analysis.has_reached(solution, owner.name, content, direction.compose(inner))

  step_is_a_part(analysis, owner, node.content, variable, step)
  if parts_of(node.content, variable, analysis.scope)
        .first_where(site => analysis.is_step_to(site, node.content, step))
      is some(site) {
    part_is_a_step(analysis, owner, node.content, variable, site, inner)
    if step is :through(role) { role_is_a_finding(analysis, solution, site.inner, role) }
    prove site.outer == variable
    rule_was_applied(analysis, solution, site, owner.name, direction, inner)
  }
}

// The solver has followed every path that goes only through roles that it found.
proof fn path_was_followed(
  analysis: Analysis,
  solution: Solution,
  owner: Definition,
  path: [Step],
) {
  require analysis.is_solved_by(solution)

  spec types = analysis.types()

  require types.has(owner), rests_on(path, analysis.roles_in(solution))
  decreases path.size

  claim if follow(types, owner, path) is some(content) {
    is_valid_throughout(types, owner, content)
      and analysis.has_reached(solution, owner.name, content, direction_of(path))
  }

  if path is [:supertype(name, index)] {
    if supertype_of(owner, name, index) is some(supertype) {
      root = root_of(supertype, :supertype(name, index), analysis.scope)
      rule_was_applied(analysis, solution, root, owner.name, :produced, :produced)
    }
  } else if path.last() is some(step) {
    before = path[..path.size - 1]
    path_was_followed(analysis, solution, owner, before)
    if follow(types, owner, before) is some(whole)
        and step_into(types, whole, step) is some(content) {
      prove every variable, node in analysis.system.nodes {
        if variable >= first_compound(analysis.scope)
            and node.owner == owner.name
            and node.content == whole
            and solution.has(variable, direction_of(before)) {
          is_valid_throughout(types, owner, content)
            and analysis.has_reached(solution, owner.name, content, direction_of(path))
        }
      } by {
        step_was_followed(analysis, solution, owner, variable, direction_of(before), step)
      }
    }
  } else if owner.body is some(body) {
    rule_was_applied(
      analysis,
      solution,
      root_of(body, :body, analysis.scope),
      owner.name,
      :produced,
      :produced,
    )
  }
}

proof fn use_was_found(analysis: Analysis, solution: Solution, use: Use) {
  require analysis.is_solved_by(solution)

  spec (types, role) = (analysis.types(), use.role)

  require is_real(types, use), rests_on(use.path, analysis.roles_in(solution))

  claim analysis.roles_in(solution).has(role)

  prove analysis.scope.number(role.definition, role.parameter) is not none
  if analysis.scope.number(role.definition, role.parameter) is some(number) {
    role_is_a_finding(analysis, solution, number, role)
    if definition_named(types, role.definition) is some(owner) and use.path != [:hidden] {
      path_was_followed(analysis, solution, owner, use.path)
    } else {
      prove analysis.system.given[number].has(role.direction)
    }
  }
}

proof fn roles_are_complete(analysis: Analysis, solution: Solution) {
  require analysis.is_solved_by(solution)

  spec types = analysis.types()
  claim is_complete(types, analysis.roles_in(solution))

  prove every use: Use {
    if is_real(types, use) and rests_on(use.path, analysis.roles_in(solution)) {
      analysis.roles_in(solution).has(use.role)
    }
  } by {
    use_was_found(analysis, solution, use)
  }
}

// A finding's path goes only through the roles of earlier findings.
proof fn path_rests_on_earlier(analysis: Analysis, solution: Solution, index: Int) {
  require analysis.is_solved_by(solution)
  require 0 <= index < solution.findings.size

  spec trail = analysis.trail_of(solution)

  claim every step in trail.path_of(index) {
    if step is :through(role) {
      any earlier in 0..index { trail.role_of(earlier) == role }
    }
  }
}

proof fn use_rests_on_roles(analysis: Analysis, index: Int) {
  spec trail = analysis.trail()

  require trail.role_of(index) is not none

  claim trail.use_of(index) is some(use) and rests_on(use.path, analysis.roles())

  path_rests_on_earlier(analysis, analysis.without_marks, index)
  prove every earlier in 0..index {
    if trail.role_of(earlier) is some(role) { analysis.roles().has(role) }
  }
}

proof fn mark_is_real(analysis: Analysis, solution: Solution, other: [Role], index: Int) {
  require analysis.is_solved_by(solution), honors_marks(analysis.types(), other)
  require 0 <= index < solution.findings.size, analysis.is_only_marked(solution.findings[index])

  claim if analysis.trail_of(solution).role_of(index) is some(role) { other.has(role) }

  if analysis.scope.parameters.get(solution.findings[index].variable) is some(parameter) {
    prove parameter.is_exact
    prove parameter_named(analysis.types(), parameter.definition, parameter.name) is some(written)
      and written.is_exact
  }
}

// Each finding has a real path or a mark, so by induction every complete list has its role.
proof fn findings_are_needed(analysis: Analysis, solution: Solution, other: [Role], count: Int) {
  require analysis.is_solved_by(solution)
  require is_complete(analysis.types(), other), 0 <= count <= solution.findings.size
  require honors_marks(analysis.types(), other)
    or every finding in solution.findings { not analysis.is_only_marked(finding) }

  claim every index in 0..count {
    if analysis.trail_of(solution).role_of(index) is some(role) { other.has(role) }
  }

  if count > 0 {
    findings_are_needed(analysis, solution, other, count - 1)
    if analysis.is_only_marked(solution.findings[count - 1]) {
      mark_is_real(analysis, solution, other, count - 1)
    } else if analysis.trail_of(solution).role_of(count - 1) is not none {
      use_is_real(analysis, solution, count - 1)
      path_rests_on_earlier(analysis, solution, count - 1)
    }
  }
}

proof fn roles_are_needed(analysis: Analysis) {
  claim is_needed(analysis.types(), analysis.roles())

  prove every other: List<Role> {
    if is_complete(analysis.types(), other) {
      every role in analysis.roles() { other.has(role) }
    }
  } by {
    findings_are_needed(
      analysis, analysis.without_marks, other, analysis.without_marks.findings.size,
    )
  }
}

internal proof fn compared_roles_are_right(analysis: Analysis) {
  spec (types, solution) = (analysis.types(), analysis.compared())

  claim are_compared_roles(types, analysis.compared_roles())

  roles_are_complete(analysis, solution)
  roles_are_inferred(analysis)
  prove honors_marks(types, analysis.compared_roles())
  prove every other: List<Role> {
    if is_complete(types, other) and honors_marks(types, other) {
      every role in analysis.compared_roles() { other.has(role) }
    }
  } by {
    findings_are_needed(analysis, solution, other, solution.findings.size)
  }
}

proof fn roles_are_inferred(analysis: Analysis) {
  spec solution = analysis.compared()

  claim comparison.is_inferred(analysis.scope, solution, analysis.compared_roles())

  prove every owner in analysis.types() {
    every index, parameter in owner.parameters {
      variance_in(analysis.compared_roles(), owner.name, parameter.name)
        == solution.variance(analysis.scope.first(owner.name) + index)
    }
  } by {
    variances_are_roles(analysis, solution, owner.name)
  }
}

internal proof fn roles_miss_no_route(analysis: Analysis) {
  spec solution = analysis.compared()
  spec types = analysis.types()

  claim is_valid(types) and misses_no_route(types, analysis.compared_roles())

  prove every owner in types {
    every route: Route {
      if follow(types, owner, route.steps) is some(:parameter(_))
          and rests_on(route.steps, analysis.compared_roles()) {
        follow(types, owner, route.steps) is some(:parameter(parameter))
          and analysis.compared_roles()
            .has(Role { definition: owner.name, parameter, direction: direction_of(route.steps) })
      }
    }
  } by {
    path_was_followed(analysis, solution, owner, route.steps)
    if follow(types, owner, route.steps) is some(:parameter(parameter))
        and analysis.scope.number(owner.name, parameter) is some(number) {
      role = Role { definition: owner.name, parameter, direction: direction_of(route.steps) }
      role_is_a_finding(analysis, solution, number, role)
    }
  }
}
