// What it means for the rules to stand for the definitions, and why the walk makes them do so.
part of constraints

// Every rule is a step that's in the definitions, and every such step has a rule.
pub spec fn Constraints.encodes(self, scope: Scope) -> Bool {
  @encodes_supertypes(scope) and every owner in scope.types { @has_body(owner, scope) }
}

// The same, except that a body's steps needn't have rules yet.
pub spec fn Constraints.encodes_supertypes(self, scope: Scope) -> Bool {
  @is_underway([], "", scope)
    and every owner in scope.types { @has_supertypes(owner, owner.supertypes.size, scope) }
}

// Whether the supertypes are all instances, and each compound type with a variable is inside one.
pub spec fn Constraints.has_only_supertypes(self, scope: Scope) -> Bool {
  (every owner in scope.types { has_valid_supertypes(scope.types, owner) })
    and @is_inherited_from(first_compound(scope), scope)
}

spec fn Constraints.is_inherited_from(self, first: Int, scope: Scope) -> Bool {
  every variable, node in @nodes {
    variable < first
      or (is_inherited(scope.types, node.owner, node.content)
        and is_known(scope.types, node.content))
  }
}

// Whether each variable from `first` on stands for a type inside this body or supertype.
spec fn Constraints.is_inside_from(self, first: Int, root: Type, owner: Str, scope: Scope) -> Bool {
  every variable, node in @nodes {
    variable < first
      or (node.owner == owner
        and contains(root, node.content)
        and is_known(scope.types, node.content))
  }
}

// If it's an instance, it has an argument for each parameter of a defined type.
pub spec fn is_known(types: [Definition], content: Type) -> Bool {
  :instance(name, arguments) = content else return true
  any target in types {
    target.name == name and target.parameters.size == arguments.size
  }
}

// Like `encodes`, for the bodies and supertypes that have been begun, except that the parts in
// `queue` have no rules yet. Those are all in the definition named `owner`.
pub spec fn Constraints.is_underway(self, queue: [Site], owner: Str, scope: Scope) -> Bool {
  @has_variables(scope)
    and (every index in 0..@rules.size { @is_real_rule(index, scope) })
    and (every site in queue { @is_real_site(site, owner, scope) })
    and every variable in first_compound(scope)..@nodes.size {
      node = @nodes[variable]
      every site in parts_of(node.content, variable, scope) {
        @has_rule(site, node.owner) or (node.owner == owner and queue.has(site))
      }
    }
}

// The parameters' variables come first, then the constants, and then the compound types'.
pub spec fn Constraints.has_variables(self, scope: Scope) -> Bool {
  @first_constant == scope.parameters.size
    and @links.size == @rules.size
    and @nodes.size == @given.size
    and first_compound(scope) <= @given.size
    and (every variable, parameter in scope.parameters {
      @given[variable] == starting_variance(parameter) and @nodes[variable] == node_of(parameter)
    })
    and (every variance: Variance { @given[constant_for(variance, scope)] == variance })
    and every variable in first_compound(scope)..@given.size {
      @given[variable] == :unused and is_compound(@nodes[variable].content, scope)
    }
}

// What's given, but with `both` for each exact parameter.
pub spec fn Constraints.marked(self, scope: Scope) -> [Variance] {
  range_list(0, @given.size).map(variable => {
    if variable < scope.parameters.size and scope.parameters[variable].is_exact {
      :both
    } else {
      @given[variable]
    }
  })
}

// An instance also has to have a parameter for each argument.
spec fn is_compound(content: Type, scope: Scope) -> Bool {
  match content {
    :base(_) | :top | :bottom | :parameter(_) => false
    :instance(name, arguments) => scope.first(name) + arguments.size <= scope.parameters.size
    :record(_) | :variant(_) | :function(_, _) => true
  }
}

pub spec fn first_compound(scope: Scope) -> Int { scope.parameters.size + 4 }

spec fn node_of(parameter: ScopedParameter) -> Node {
  Node { owner: parameter.definition, content: :parameter(parameter.name) }
}

// The constants stand for no type, so their nodes are only there to fill the places.
spec fn first_nodes(scope: Scope) -> [Node] {
  filler = Node { owner: "", content: :base("") }
  scope.parameters.map(parameter => node_of(parameter)) + [filler, filler, filler, filler]
}

pub spec fn Constraints.is_real_rule(self, index: Int, scope: Scope) -> Bool {
  site = @site_of(index) else return false
  target = @rules[index].target
  (target < scope.parameters.size or target >= first_compound(scope))
    and @is_real_site(site, @nodes[target].owner, scope)
}

// The part that a rule was made for.
pub spec fn Constraints.site_of(self, index: Int) -> Site? {
  rule = try @rules.get(index)
  Site {
    content: (try @nodes.get(rule.target)).content,
    outer: rule.outer,
    inner: rule.inner,
    link: try @links.get(index),
  }
}

// Whether this is the owner's body, one of its supertypes, or a part of one of its compound types.
pub spec fn Constraints.is_real_site(self, site: Site, owner: Str, scope: Scope) -> Bool {
  (definition_named(scope.types, owner) is some(definition)
      and start_of(definition, site.link) == site.content
      and site == root_of(site.content, site.link, scope))
    or (first_compound(scope) <= site.outer < @nodes.size
      and @nodes[site.outer].owner == owner
      and parts_of(@nodes[site.outer].content, site.outer, scope).has(site))
}

// Whether a type neither is a parameter nor has parts.
pub spec fn is_atom(content: Type) -> Bool { content is :base(_) | :top | :bottom }

// An atom needs no rule.
pub spec fn Constraints.has_rule(self, site: Site, owner: Str) -> Bool {
  is_atom(site.content) or any index, rule in @rules {
    @site_of(index) == site and @nodes[rule.target].owner == owner
  }
}

pub spec fn Constraints.has_body(self, owner: Definition, scope: Scope) -> Bool {
  body = owner.body else return true
  @has_rule(root_of(body, :body, scope), owner.name)
}

// Whether the first `count` of a definition's supertypes have their rules.
pub spec fn Constraints.has_supertypes(self, owner: Definition, count: Int, scope: Scope) -> Bool {
  every index, supertype in owner.supertypes {
    if index < count and supertype is :instance(name, _) {
      @has_rule(root_of(supertype, :supertype(name, index), scope), owner.name)
    }
  }
}

// The body or the supertype that a link enters, if it enters either.
pub spec fn start_of(owner: Definition, link: Link) -> Type? {
  match link {
    :body => owner.body
    :supertype(name, index) => supertype_of(owner, name, index)
    else => none
  }
}

pub spec fn root_of(content: Type, link: Link, scope: Scope) -> Site {
  keep = constant_for(:produced, scope)
  Site { content, outer: keep, inner: keep, link }
}

// Nothing has changed since `before`, except that variables and rules were added.
spec fn Constraints.extends(self, before: Constraints) -> Bool {
  @first_constant == before.first_constant
    and before.given.is_prefix_of(@given)
    and before.nodes.is_prefix_of(@nodes)
    and before.rules.is_prefix_of(@rules)
    and before.links.is_prefix_of(@links)
}

// What's been added since `before` is just the variable and the rule that one part calls for.
spec fn Constraints.adds(self, before: Constraints, site: Site, owner: Str, scope: Scope) -> Bool {
  if is_atom(site.content) { return self == before }
  rule = @rules.get(before.rules.size) else return false
  @rules.size == before.rules.size + 1
    and @links == before.links + [site.link]
    and rule.outer == site.outer
    and rule.inner == site.inner
    and if site.content is :parameter(_) {
      @given == before.given
        and @nodes == before.nodes
        and scope.parameters.get(rule.target) is some(parameter)
        and node_of(parameter) == Node { owner, content: site.content }
    } else {
      @given == before.given + [:unused]
        and @nodes == before.nodes + [Node { owner, content: site.content }]
        and rule.target == before.given.size
        and is_compound(site.content, scope)
    }
}

// One pass of the walk: the first part in the queue gets its rule, and its own parts join the
// queue.
proof fn one_more_part(
  before: Constraints,
  after: Constraints,
  site: Site,
  rest: [Site],
  owner: Str,
  scope: Scope,
) {
  require before.is_underway([site] + rest, owner, scope)
  require after.extends(before), after.adds(before, site, owner, scope)

  claim after.has_rule(site, owner)
  claim after.is_underway(rest + parts_of(site.content, before.given.size, scope), owner, scope)
}

pub proof fn rules_fit(system: Constraints, scope: Scope) {
  require scope.is_faithful(), system.encodes_supertypes(scope)

  claim every rule in system.rules { rule.fits(system.given.size) }
}
