// Why the inferred roles miss no use, and have none to spare.
part of variance

proof fn role_is_a_finding(analysis: Analysis, number: Int, role: Role) {
  require analysis.scope.number(role.definition, role.parameter) == number

  claim number < analysis.scope.parameters.size
  claim analysis.roles().has(role) == analysis.has(number, role.direction)

  if analysis.solution.find(number, role.direction) is some(index) {
    prove analysis.trail().role_of(range_list(0, analysis.solution.findings.size)[index]) == role
  }
}

proof fn variance_is_roles(analysis: Analysis, definition: Str, parameter: Str) {
  claim if analysis.scope.number(definition, parameter) is some(number) {
    variance_in(analysis.roles(), definition, parameter) == analysis.solution.variance(number)
  }

  if analysis.scope.number(definition, parameter) is some(number) {
    role_is_a_finding(analysis, number, Role { definition, parameter, direction: :produced })
    role_is_a_finding(analysis, number, Role { definition, parameter, direction: :consumed })
  }
}

proof fn variances_are_roles(analysis: Analysis, name: Str) {
  claim if definition_named(analysis.types(), name) is some(owner) {
    every index, parameter in owner.parameters {
      variance_in(analysis.roles(), name, parameter.name)
        == analysis.solution.variance(analysis.scope.first(name) + index)
    }
  }

  if definition_named(analysis.types(), name) is some(owner) {
    prove every index, parameter in owner.parameters {
      variance_in(analysis.roles(), name, parameter.name)
        == analysis.solution.variance(analysis.scope.first(name) + index)
    } by {
      variance_is_roles(analysis, name, parameter.name)
    }
  }
}

spec fn Analysis.has(self, variable: Int, direction: Direction) -> Bool {
  0 <= variable < @solution.size() and @solution.find(variable, direction) is not none
}

// The converse of `part_is_a_step`.
proof fn step_is_a_part(
  analysis: Analysis,
  owner: Definition,
  whole: Type,
  outer: Int,
  step: Step,
) {
  spec types = analysis.types()
  spec parts = parts_of(whole, outer, analysis.scope)

  require is_valid_throughout(types, owner, whole), step_into(types, whole, step) is not none

  claim any site in parts { analysis.is_step_to(site, whole, step) }

  match (whole, step) {
    (:record(fields), :read_field(name) | :write_field(name)) => {
      prove fields.find_where(f => f.name == name) is some(at)
        and analysis.is_step_to(parts[at], whole, step)
    }
    (:variant(alternatives), :payload(name, index)) => {
      prove alternatives.first_where(other => other.name == name) is some(alternative)
        and parts.has(payload_of(alternative, outer, analysis.scope)[index])
        and analysis.is_step_to(payload_of(alternative, outer, analysis.scope)[index], whole, step)
    }
    (:function(_, _), :argument(index)) => { prove analysis.is_step_to(parts[index], whole, step) }
    (:function(arguments, _), :result) => {
      prove analysis.is_step_to(parts[arguments.size], whole, step)
    }
    (:instance(name, _), :through(role)) => {
      prove definition_named(types, name) is some(target)
        and target.parameters.find_where(p => p.name == role.parameter) is some(at)
        and analysis.is_step_to(parts[at], whole, step)
    }
    else => {}
  }
}

spec fn direction_at(step: Step) -> Direction {
  if flips(step) { :consumed } else { :produced }
}

spec fn Analysis.is_step_to(self, site: Site, whole: Type, step: Step) -> Bool {
  site.content == step_into(@types(), whole, step) and @step_to(site, direction_at(step)) == step
}

// Whether a type in a body has a variable with this direction. An atom needs none.
spec fn Analysis.has_reached(self, owner: Str, content: Type, direction: Direction) -> Bool {
  is_atom(content) or any variable, node in @system.nodes {
    node.owner == owner
      and node.content == content
      and @has(variable, direction)
      and (variable < @scope.parameters.size or variable >= first_compound(@scope))
  }
}

proof fn rule_was_applied(
  analysis: Analysis,
  site: Site,
  owner: Str,
  outer: Direction,
  inner: Direction,
) {
  require analysis.system.has_rule(site, owner),
    analysis.has(site.outer, outer),
    analysis.has(site.inner, inner)

  claim analysis.has_reached(owner, site.content, outer.compose(inner))
}

proof fn step_was_followed(
  analysis: Analysis,
  owner: Definition,
  variable: Int,
  direction: Direction,
  step: Step,
) {
  spec types = analysis.types()

  require first_compound(analysis.scope) <= variable, analysis.has(variable, direction)

  spec node = analysis.system.nodes[variable]
  spec inner = direction_at(step)

  require node.owner == owner.name, is_valid_throughout(types, owner, node.content)
  require step_into(types, node.content, step) is not none, rests_on([step], analysis.roles())

  claim step_into(types, node.content, step) is some(content)
    and is_valid_throughout(types, owner, content)
    and analysis.has_reached(owner.name, content, direction.compose(inner))

  step_is_a_part(analysis, owner, node.content, variable, step)
  if parts_of(node.content, variable, analysis.scope)
        .first_where(site => analysis.is_step_to(site, node.content, step))
      is some(site) {
    part_is_a_step(analysis, owner, node.content, variable, site, inner)
    if step is :through(role) { role_is_a_finding(analysis, site.inner, role) }
    prove site.outer == variable
    rule_was_applied(analysis, site, owner.name, direction, inner)
  }
}

// The solver has followed every path that goes only through roles that it found.
proof fn path_was_followed(analysis: Analysis, owner: Definition, path: [Step]) {
  spec types = analysis.types()

  require types.has(owner), rests_on(path, analysis.roles())
  decreases path.size

  claim if follow(types, owner, path) is some(content) {
    is_valid_throughout(types, owner, content)
      and analysis.has_reached(owner.name, content, direction_of(path))
  }

  if path is [:supertype(name, index)] {
    if supertype_of(owner, name, index) is some(supertype) {
      root = root_of(supertype, :supertype(name, index), analysis.scope)
      rule_was_applied(analysis, root, owner.name, :produced, :produced)
    }
  } else if path.last() is some(step) {
    before = path[..path.size - 1]
    path_was_followed(analysis, owner, before)
    if follow(types, owner, before) is some(whole)
        and step_into(types, whole, step) is some(content) {
      prove every variable, node in analysis.system.nodes {
        if variable >= first_compound(analysis.scope)
            and node.owner == owner.name
            and node.content == whole
            and analysis.has(variable, direction_of(before)) {
          is_valid_throughout(types, owner, content)
            and analysis.has_reached(owner.name, content, direction_of(path))
        }
      } by {
        step_was_followed(analysis, owner, variable, direction_of(before), step)
      }
    }
  } else if owner.body is some(body) {
    rule_was_applied(
      analysis,
      root_of(body, :body, analysis.scope),
      owner.name,
      :produced,
      :produced,
    )
  }
}

proof fn use_was_found(analysis: Analysis, use: Use) {
  spec (types, role) = (analysis.types(), use.role)

  require is_real(types, use), rests_on(use.path, analysis.roles())

  claim analysis.roles().has(role)

  prove analysis.scope.number(role.definition, role.parameter) is not none
  if analysis.scope.number(role.definition, role.parameter) is some(number) {
    role_is_a_finding(analysis, number, role)
    if definition_named(types, role.definition) is some(owner) and use.path != [:hidden] {
      path_was_followed(analysis, owner, use.path)
    } else {
      prove analysis.system.given[number].has(role.direction)
    }
  }
}

proof fn roles_are_complete(analysis: Analysis) {
  spec types = analysis.types()
  claim is_complete(types, analysis.roles())

  prove every use: Use {
    if is_real(types, use) and rests_on(use.path, analysis.roles()) {
      analysis.roles().has(use.role)
    }
  } by {
    use_was_found(analysis, use)
  }
}

// A finding's path goes only through the roles of earlier findings.
proof fn path_rests_on_earlier(analysis: Analysis, index: Int) {
  require 0 <= index < analysis.solution.findings.size

  spec trail = analysis.trail()

  claim every step in trail.path_of(index) {
    if step is :through(role) {
      any earlier in 0..index { trail.role_of(earlier) == role }
    }
  }
}

proof fn use_rests_on_roles(analysis: Analysis, index: Int) {
  spec trail = analysis.trail()

  require trail.role_of(index) is not none

  claim trail.use_of(index) is some(use) and rests_on(use.path, analysis.roles())

  path_rests_on_earlier(analysis, index)
  prove every earlier in 0..index {
    if trail.role_of(earlier) is some(role) { analysis.roles().has(role) }
  }
}

// Each finding has a real path, so by induction every complete list has its role.
proof fn findings_are_needed(analysis: Analysis, other: [Role], count: Int) {
  require is_complete(analysis.types(), other), 0 <= count <= analysis.solution.findings.size

  claim every index in 0..count {
    if analysis.trail().role_of(index) is some(role) { other.has(role) }
  }

  if count > 0 {
    findings_are_needed(analysis, other, count - 1)
    if analysis.trail().role_of(count - 1) is not none {
      use_is_real(analysis, count - 1)
      path_rests_on_earlier(analysis, count - 1)
    }
  }
}

proof fn roles_are_needed(analysis: Analysis) {
  claim is_needed(analysis.types(), analysis.roles())

  prove every other: List<Role> {
    if is_complete(analysis.types(), other) {
      every role in analysis.roles() { other.has(role) }
    }
  } by {
    findings_are_needed(analysis, other, analysis.solution.findings.size)
  }
}

proof fn roles_are_inferred(analysis: Analysis) {
  claim comparison.is_inferred(analysis.scope, analysis.solution, analysis.roles())

  prove every owner in analysis.types() {
    every index, parameter in owner.parameters {
      variance_in(analysis.roles(), owner.name, parameter.name)
        == analysis.solution.variance(analysis.scope.first(owner.name) + index)
    }
  } by {
    variances_are_roles(analysis, owner.name)
  }
}

internal proof fn roles_miss_no_route(analysis: Analysis) {
  spec types = analysis.types()

  claim is_valid(types) and misses_no_route(types, analysis.roles())

  prove every owner in types {
    every route: Route {
      if follow(types, owner, route.steps) is some(:parameter(_))
          and rests_on(route.steps, analysis.roles()) {
        follow(types, owner, route.steps) is some(:parameter(parameter))
          and analysis.roles()
            .has(Role { definition: owner.name, parameter, direction: direction_of(route.steps) })
      }
    }
  } by {
    path_was_followed(analysis, owner, route.steps)
    if follow(types, owner, route.steps) is some(:parameter(parameter))
        and analysis.scope.number(owner.name, parameter) is some(number) {
      role = Role { definition: owner.name, parameter, direction: direction_of(route.steps) }
      role_is_a_finding(analysis, number, role)
    }
  }
}
