// Why the path that's read back from a finding is really in the definitions.
part of variance

// The step that a part stands for, if its inner variable has this direction.
spec fn Analysis.step_to(self, site: Site, direction: Direction) -> Step? {
  if site.link is :type_argument {
    parameter = try @scope.parameters.get(site.inner)
    return :through(Role { definition: parameter.definition, parameter: parameter.name, direction })
  }

  if not (@scope.parameters.size <= site.inner < first_compound(@scope)) { return none }
  if not @system.given[site.inner].has(direction) { return none }
  match site.link {
    :body | :supertype(_, _) | :type_argument => none
    :field(name) => if direction == :produced { :read_field(name) } else { :write_field(name) }
    :payload(name, index) => :payload(name, index)
    :argument(index) => :argument(index)
    :result => :result
  }
}

// Each part that the walk queues is one step from its whole.
proof fn part_is_a_step(
  analysis: Analysis,
  owner: Definition,
  whole: Type,
  outer: Int,
  site: Site,
  direction: Direction,
) {
  spec types = analysis.types()

  require is_valid_throughout(types, owner, whole), parts_of(whole, outer, analysis.scope).has(site)

  claim site.link is not :body | :supertype(_, _)
    and is_valid_throughout(types, owner, site.content)
  claim 0 <= site.inner < first_compound(analysis.scope)
  claim (site.link == :type_argument) == (site.inner < analysis.scope.parameters.size)
  claim if analysis.step_to(site, direction) is some(step) {
    step_into(types, whole, step) == site.content and flips(step) == (direction == :consumed)
  }
}

// If a finding has a cause, its path leads to the type that its variable stands for.
proof fn path_leads_there(analysis: Analysis, solution: Solution, index: Int) {
  require analysis.is_solved_by(solution)

  spec types = analysis.types()

  require 0 <= index < solution.findings.size, solution.findings[index].cause is not none
  decreases index

  spec finding = solution.findings[index]
  spec node = analysis.system.nodes[finding.variable]
  spec path = analysis.trail_of(solution).path_of(index)

  claim definition_named(types, node.owner) is some(owner)
    and follow(types, owner, path) == node.content
    and is_valid_throughout(types, owner, node.content)
  claim direction_of(path) == finding.direction

  if finding.cause is some(cause) and analysis.system.site_of(cause.rule) is some(site) {
    prove analysis.system.is_real_rule(cause.rule, analysis.scope)
    if site.outer >= first_compound(analysis.scope) {
      path_leads_there(analysis, solution, cause.outer)
      if definition_named(types, node.owner) is some(owner) {
        direction = solution.findings[cause.inner].direction
        part_is_a_step(
          analysis,
          owner,
          analysis.system.nodes[site.outer].content,
          site.outer,
          site,
          direction,
        )
        prove analysis.step_to(site, direction) is some(step)
          and analysis.trail_of(solution).step_of(cause) == step
          and path == analysis.trail_of(solution).path_of(cause.outer) + [step]
      }
    } else {
      prove solution.findings[cause.outer].cause is none
      prove solution.findings[cause.inner].cause is none
      prove path == if site.link is :supertype(name, at) { [:supertype(name, at)] } else { [] }
    }
  }
}

proof fn use_is_real(analysis: Analysis, solution: Solution, index: Int) {
  require analysis.is_solved_by(solution)
  require analysis.trail_of(solution).role_of(index) is not none
  require not analysis.is_only_marked(solution.findings[index])

  claim analysis.trail_of(solution).use_of(index) is some(use) and is_real(analysis.types(), use)

  if solution.findings[index].cause is not none { path_leads_there(analysis, solution, index) }
}

proof fn trail_is_well_linked(analysis: Analysis) {
  claim analysis.trail().is_well_linked()

  prove every finding in analysis.without_marks.findings {
    if finding.cause is some(cause) {
      analysis.system.is_real_rule(cause.rule, analysis.scope)
        and (analysis.links[cause.rule] != :type_argument
          or analysis.system.rules[cause.rule].inner < analysis.scope.parameters.size)
    }
  }
}

proof fn roles_are_distinct(analysis: Analysis) { claim analysis.trail().has_distinct_roles() }
