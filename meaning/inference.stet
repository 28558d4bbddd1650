// Says what a use is and which definitions are valid, in terms of the definitions as they were
// written. Nothing here runs, and nothing here calls the code that it judges.
import ../definitions { Case, Definition, Field, Parameter, Type }
import ../directions { Direction, Variance }
import ../evidence { Role, Step, Use }

// Whether these roles miss no use. A path through another type counts only if that type's parameter
// has the role that the path needs, so a loop alone calls for nothing.
pub spec fn is_complete(types: [Definition], roles: [Role]) -> Bool {
  every use: Use {
    if is_real(types, use) and rests_on(use.path, roles) { roles.has(use.role) }
  }
}

// Whether each of these roles is in every list that misses no use.
pub spec fn is_needed(types: [Definition], roles: [Role]) -> Bool {
  every other: List<Role> {
    if is_complete(types, other) {
      every role in roles { other.has(role) }
    }
  }
}

// Whether each exact parameter has both of its roles.
pub spec fn honors_marks(types: [Definition], roles: [Role]) -> Bool {
  every owner in types {
    every parameter in owner.parameters {
      if parameter.is_exact { variance_in(roles, owner.name, parameter.name) == :both }
    }
  }
}

// Whether these are the roles that arguments have to fit in: the fewest that honor the marks and
// miss no use. A path through an exact parameter then counts, so a mark is passed on as a use is.
pub spec fn are_compared_roles(types: [Definition], roles: [Role]) -> Bool {
  is_complete(types, roles) and honors_marks(types, roles) and every other: List<Role> {
    if is_complete(types, other) and honors_marks(types, other) {
      every role in roles { other.has(role) }
    }
  }
}

// Whether two lists of definitions are the same, but for which parameters are exact.
pub spec fn differ_only_in_marks(types: [Definition], others: [Definition]) -> Bool {
  types.size == others.size
    and every at, owner in types { is_same_but_for_marks(owner, others[at]) }
}

pub spec fn is_same_but_for_marks(first: Definition, second: Definition) -> Bool {
  first.name == second.name
    and first.supertypes == second.supertypes
    and first.body == second.body
    and first.parameters.size == second.parameters.size
    and every at, parameter in first.parameters {
      parameter.name == second.parameters[at].name
        and parameter.declared == second.parameters[at].declared
    }
}

// The variance that some roles give a parameter.
pub spec fn variance_in(roles: [Role], definition: Str, parameter: Str) -> Variance {
  is_produced = roles.has(Role { definition, parameter, direction: :produced })
  is_consumed = roles.has(Role { definition, parameter, direction: :consumed })
  if is_produced and is_consumed { return :both }
  if is_produced { :produced } else if is_consumed { :consumed } else { :unused }
}

pub data Declaration { definition: Text, parameter: Text, declared: Variance? }

// One for each parameter, in the order that they're written.
pub spec fn declarations(types: [Definition]) -> [Declaration] {
  types.flat_map(owner => declarations_in(owner))
}

pub spec fn declarations_in(owner: Definition) -> [Declaration] {
  owner.parameters.map(p => Declaration {
    definition: owner.name,
    parameter: p.name,
    declared: p.declared,
  })
}

// Whether one of the roles goes against this declaration.
pub spec fn Declaration.is_broken_by(self, roles: [Role]) -> Bool {
  declared = @declared else return false
  used = variance_in(roles, @definition, @parameter)
  declared != :both and used != :unused and used != declared
}

// Whether a path leads through a definition to the parameter, going the way that its role says.
// Where there's no body, a use may also be one that the declaration allows.
pub spec fn is_real(types: [Definition], use: Use) -> Bool {
  role = use.role
  owner = definition_named(types, role.definition) else return false
  parameter = parameter_named(types, role.definition, role.parameter) else return false
  if use.path == [:hidden] {
    return owner.body is none and match role.direction {
      :produced => parameter.declared is none | some(:produced | :both)
      :consumed => parameter.declared is none | some(:consumed | :both)
    }
  }

  follow(types, owner, use.path) == :parameter(role.parameter)
    and direction_of(use.path) == role.direction
}

// Each use is real, and goes only through roles that later ones show, so the reasons can't go round
// in a circle.
pub spec fn is_explanation(types: [Definition], reasons: [Use]) -> Bool {
  every at, use in reasons {
    is_real(types, use) and rests_on(use.path, reasons[at + 1..].map(later => later.role))
  }
}

// No role is shown twice, and each but the first is one that an earlier path goes through.
pub spec fn is_concise(reasons: [Use]) -> Bool {
  every at in 1..reasons.size {
    role = reasons[at].role
    (every earlier in 0..at { reasons[earlier].role != role })
      and any earlier in 0..at { reasons[earlier].path.has(:through(role)) }
  }
}

// Whether a path goes through other parameters only in these roles.
pub spec fn rests_on(path: [Step], roles: [Role]) -> Bool {
  every step in path {
    if step is :through(role) { roles.has(role) }
  }
}

// The type at the end of a path, or none if there's no such path. It starts at the top of the body,
// unless its first step enters a supertype.
pub spec fn follow(types: [Definition], owner: Definition, path: [Step]) -> Type? {
  last = path.last() else return owner.body
  if path.size == 1 and last is :supertype(name, index) { return supertype_of(owner, name, index) }
  step_into(types, try follow(types, owner, path[..path.size - 1]), last)
}

// A path of any length. `every path: List<Step>` would cover only the lists that code can hold, so
// a proof couldn't make one a step longer. The list in a `spec data` has no limit.
pub spec data Route { steps: List<Step> }

pub spec fn supertype_of(owner: Definition, name: Str, index: Int) -> Type? {
  supertype = try owner.supertypes.get(index)
  if supertype is :instance(target, _) and target == name { supertype } else { none }
}

pub spec fn step_into(types: [Definition], here: Type, step: Step) -> Type? {
  match (here, step) {
    (:record(fields), :read_field(name)) => (try fields.first_where(f => f.name == name)).holds
    (:record(fields), :write_field(name)) =>
      (try fields.first_where(f => f.name == name and f.is_writable)).holds
    (:variant(alternatives), :payload(name, index)) =>
      (try alternatives.first_where(other => other.name == name)).payload.get(index)
    (:function(arguments, _), :argument(index)) => arguments.get(index)
    (:function(_, returned), :result) => returned
    (:instance(name, arguments), :through(role)) if role.definition == name => {
      target = try definition_named(types, name)
      arguments.get(try target.parameters.find_where(p => p.name == role.parameter))
    }
    else => none
  }
}

pub spec fn direction_of(path: [Step]) -> Direction {
  if path.count(step => flips(step)) % 2 == 0 { :produced } else { :consumed }
}

pub spec fn flips(step: Step) -> Bool {
  step is :write_field(_) | :argument(_) | :through(Role { direction: :consumed, .. })
}

pub spec fn definition_named(types: [Definition], name: Str) -> Definition? {
  types.first_where(definition => definition.name == name)
}

pub spec fn parameter_named(types: [Definition], definition: Str, name: Str) -> Parameter? {
  (try definition_named(types, definition)).parameters.first_where(
    parameter => parameter.name == name
  )
}

// Whether there's no mistake anywhere in the definitions.
pub spec fn is_valid(types: [Definition]) -> Bool {
  has_distinct_names(types)
    and (every owner in types {
      has_valid_supertypes(types, owner) and has_valid_body(types, owner)
    })
    and (every owner in types { not extends_itself(types, owner.name) })
    and every slot: Slot { not grows_forever(types, slot) }
}

// No two types have the same name, and nor do two parameters of one type.
pub spec fn has_distinct_names(types: [Definition]) -> Bool {
  (every j in 0..types.size {
    every i in 0..j { types[i].name != types[j].name }
  }) and every definition in types { has_distinct_parameters(definition) }
}

pub spec fn has_distinct_parameters(definition: Definition) -> Bool {
  parameters = definition.parameters
  every j in 0..parameters.size {
    every i in 0..j { parameters[i].name != parameters[j].name }
  }
}

pub spec fn has_valid_supertypes(types: [Definition], owner: Definition) -> Bool {
  every supertype in owner.supertypes { is_valid_supertype(types, owner, supertype) }
}

pub spec fn is_valid_supertype(types: [Definition], owner: Definition, supertype: Type) -> Bool {
  supertype is :instance(_, _) and is_valid_throughout(types, owner, supertype)
}

pub spec fn has_valid_body(types: [Definition], owner: Definition) -> Bool {
  body = owner.body else return true
  is_valid_throughout(types, owner, body)
}

pub spec fn is_valid_throughout(types: [Definition], owner: Definition, here: Type) -> Bool {
  is_valid_at_top(types, owner, here) and match here {
    :base(_) | :top | :bottom | :parameter(_) => true
    :instance(_, arguments) => every part in arguments { is_valid_throughout(types, owner, part) }
    :record(fields) => every field in fields { is_valid_throughout(types, owner, field.holds) }
    :variant(alternatives) => every alternative in alternatives {
      every part in alternative.payload { is_valid_throughout(types, owner, part) }
    }
    :function(arguments, returned) => is_valid_throughout(types, owner, returned)
      and every part in arguments { is_valid_throughout(types, owner, part) }
  }
}

// Whether a type has no mistake of its own, whatever its parts are.
pub spec fn is_valid_at_top(types: [Definition], owner: Definition, here: Type) -> Bool {
  match here {
    :base(_) | :top | :bottom | :function(_, _) => true
    :parameter(name) => any parameter in owner.parameters { parameter.name == name }
    :instance(name, arguments) => any target in types {
      target.name == name and target.parameters.size == arguments.size
    }
    :record(fields) => has_distinct_fields(fields)
    :variant(alternatives) => has_distinct_cases(alternatives)
  }
}

pub spec fn has_distinct_fields(fields: [Field]) -> Bool {
  every j in 0..fields.size {
    every i in 0..j { fields[i].name != fields[j].name }
  }
}

pub spec fn has_distinct_cases(alternatives: [Case]) -> Bool {
  every j in 0..alternatives.size {
    every i in 0..j { alternatives[i].name != alternatives[j].name }
  }
}

pub spec fn extends_itself(types: [Definition], name: Str) -> Bool {
  opaque

  any line: Lineage { is_lineage(types, line, name, name) }
}

// The names along a line of supertypes. As with a `Route`, wrapping the list lets it be any length.
pub spec data Lineage { names: List<Text> }

// Whether two or more names lead from a type to an ancestor, with each extending the next.
pub spec fn is_lineage(types: [Definition], line: Lineage, name: Str, ancestor: Str) -> Bool {
  names = line.names
  names.size >= 2
    and names[0] == name
    and names[names.size - 1] == ancestor
    and every i in 1..names.size { extends_directly(types, names[i - 1], names[i]) }
}

pub spec fn extends_directly(types: [Definition], name: Str, parent: Str) -> Bool {
  owner = definition_named(types, name) else return false
  any supertype in owner.supertypes { supertype is :instance(target, _) and target == parent }
}

// A definition's parameter.
pub data Slot { definition: Text, parameter: Text }

// Whether a parameter is on a loop of flows in which one grows.
pub spec fn grows_forever(types: [Definition], slot: Slot) -> Bool {
  opaque

  any chain: Chain { is_chain(types, chain, slot, slot) and chain.grows() }
}

// Inside the source's supertypes there's an argument for the target, which contains the source.
pub spec data Flow { source: Slot, target: Slot, argument: Type }

pub spec fn Flow.grows(self) -> Bool { @argument != :parameter(@source.parameter) }

pub spec fn is_flow(types: [Definition], flow: Flow) -> Bool {
  is_argument(types, flow.source.definition, flow.target, flow.argument)
    and contains(flow.argument, :parameter(flow.source.parameter))
}

// Some flows in a row. As with a `Route`, wrapping the list lets it be any length.
pub spec data Chain { flows: List<Flow> }

pub spec fn Chain.grows(self) -> Bool {
  any flow in @flows { flow.grows() }
}

// Whether these are flows, which lead one after another from the first parameter to the last.
pub spec fn is_chain(types: [Definition], chain: Chain, first: Slot, last: Slot) -> Bool {
  flows = chain.flows
  if flows.is_empty() { return first == last }
  flows[0].source == first
    and flows[flows.size - 1].target == last
    and (every flow in flows { is_flow(types, flow) })
    and every i in 1..flows.size { flows[i - 1].target == flows[i].source }
}

// Whether a parameter is given this argument anywhere inside the owner's supertypes.
pub spec fn is_argument(types: [Definition], owner: Str, slot: Slot, argument: Type) -> Bool {
  any instance: Type {
    is_inherited(types, owner, instance) and argument_for(types, instance, slot) == argument
  }
}

pub spec fn argument_for(types: [Definition], instance: Type, slot: Slot) -> Type? {
  :instance(name, arguments) = instance else return none
  if name != slot.definition { return none }
  target = try definition_named(types, name)
  arguments.get(try target.parameters.find_where(p => p.name == slot.parameter))
}

pub spec fn is_inherited(types: [Definition], owner: Str, content: Type) -> Bool {
  definition = definition_named(types, owner) else return false
  any supertype in definition.supertypes { contains(supertype, content) }
}

// Whether `inner` is the whole type, or a part of it at any depth.
pub spec fn contains(whole: Type, inner: Type) -> Bool {
  whole == inner or match whole {
    :base(_) | :top | :bottom | :parameter(_) => false
    :instance(_, arguments) => any part in arguments { contains(part, inner) }
    :record(fields) => any field in fields { contains(field.holds, inner) }
    :variant(alternatives) => any alternative in alternatives {
      any part in alternative.payload { contains(part, inner) }
    }
    :function(arguments, returned) => contains(returned, inner)
      or any part in arguments { contains(part, inner) }
  }
}
