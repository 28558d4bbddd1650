// Turns type definitions into rules for the solver.
//
// Each parameter is a variable, under its number in the scope, and so is each compound type inside
// a body or a supertype. Each step from a type into one of its parts is a rule: the part has the
// directions of the whole, composed with those of the step.
import ./definitions { Case, Definition, Field, InvalidDefinition, Problem, Type }
import ./directions { Variance }
import ./meaning/inference {
  contains, definition_named, has_distinct_cases, has_distinct_fields, has_valid_body,
  has_valid_supertypes, is_inherited, is_valid_at_top, is_valid_throughout, supertype_of,
}
import ./scope { Scope, ScopedParameter, Signature }
import ./solver { Rule }

part proofs/encoding, proofs/walk

pub type Constraints {
  pub readonly given: List<Variance>,
  pub readonly rules: List<Rule> = [],
  // The step that each rule stands for, at the same index.
  pub readonly links: List<Link> = [],
  // From here there's a variable for each of `Variance.all`, which no rule changes.
  first_constant: Size,
  // The type that each variable stands for, at the same index.
  pub readonly nodes: ProofOnly<List<Node>>,
}

// A type, and the name of the definition that it's written in.
pub spec data Node { owner: Text, content: Type }

// A step from a type into one of its parts, without the direction that it's taken in.
pub type Link =
  | body
  | supertype(Text, Size)
  | field(Text)
  | payload(Frozen<Text>, Size)  // A case may have any number of values, so they share its name.
  | argument(Size)
  | result
  | type_argument

// A type that's still to be walked. `outer` is the variable of what holds it, and `inner` that of
// the step into it.
data Part { content: read Type, outer: Size, inner: Size, link: Link }

// Begins with the rules for the supertypes, and leaves the bodies to `add_bodies`. If these two
// were `pub`, each program that imports the package would have to prove their `proved require`.
internal fn Constraints.new(definitions: [Definition], scope: Scope) -> Constraints
    fails InvalidDefinition {
  proved require scope.types == definitions and scope.is_faithful()

  claim succeeds == every owner in definitions { has_valid_supertypes(definitions, owner) }
  claim if succeeds {
    result.encodes_supertypes(scope) and result.has_only_supertypes(scope)
  }

  var given = scope.parameters.map(parameter => starting_variance(parameter))
  given.extend(Variance.all)
  var constraints = Constraints {
    given,
    first_constant: scope.parameters.size,
    nodes: proof_only(first_nodes(scope)),
  }

  for at, definition in definitions {
    // No supertype so far has a mistake.
    invariant every done in definitions[..at] { has_valid_supertypes(definitions, done) }

    // Each supertype so far has been walked to its end.
    invariant constraints.is_underway([], "", scope)
    invariant every done in definitions[..at] {
      constraints.has_supertypes(done, done.supertypes.size, scope)
    }

    constraints.add_supertypes(definition, scope) catch problem {
      fail InvalidDefinition { definition: definition.name, problem }
    }
  }

  constraints
}

internal fn Constraints.add_bodies(edit self, definitions: [Definition], scope: Scope)
    fails InvalidDefinition {
  proved require scope.types == definitions and scope.is_faithful() and @encodes_supertypes(scope)

  claim succeeds == every owner in definitions { has_valid_body(definitions, owner) }
  claim if succeeds { @encodes(scope) }

  for at, definition in definitions {
    invariant every done in definitions[..at] { has_valid_body(definitions, done) }

    // Each body so far has been walked to its end.
    invariant @extends(old self) and @is_underway([], "", scope)
    invariant every done in definitions[..at] { @has_body(done, scope) }

    body = definition.body else continue
    @add_root(
      body,
      :body,
      scope.signature(definition.name),
      scope,
      proof_only(definition),
    ) catch problem {
      fail InvalidDefinition { definition: definition.name, problem }
    }
  }
}

// A declaration counts only where there's no body to say better.
fn starting_variance(parameter: ScopedParameter) -> Variance {
  if parameter.has_body { :unused } else { parameter.declared else :both }
}

// What the solver is given when each exact parameter counts as used both ways.
pub fn Constraints.given_with_marks(self, scope: Scope) -> List<Variance> {
  claim result == @marked(scope)

  List.filled_by(@given.size, variable => {
    if scope.parameters.get(variable)?.is_exact == true { :both } else { @given[variable] }
  })
}

fn Constraints.add_supertypes(edit self, owner: Definition, scope: Scope) {
  proved require scope.is_faithful() and scope.types.has(owner) and @is_underway([], "", scope)

  claim succeeds == has_valid_supertypes(scope.types, owner)
  claim @extends(old self)
  claim if succeeds {
    @is_underway([], "", scope)
      and @has_supertypes(owner, owner.supertypes.size, scope)
      and @is_inherited_from(old @nodes.size, scope)
  }

  if owner.supertypes.is_empty() { return }

  // This is looked up just once, since the name may be long and the supertypes many.
  signature = scope.signature(owner.name)
  for index, supertype in owner.supertypes {
    invariant @has_supertypes(owner, index, scope) and @is_inherited_from(old @nodes.size, scope)

    :instance(name, _) = supertype else fail Problem.supertype_not_an_instance(index)
    @add_root(supertype, :supertype(name, index), signature, scope, proof_only(owner))
  }
}

// Adds the rules for a body or a supertype, either of which is a produced position. This keeps a
// queue in place of recursion, so that no type is too deep for the stack.
fn Constraints.add_root(
  edit self,
  root: Type,
  link: Link,
  signature: Signature,
  scope: Scope,
  owner: ProofOnly<Definition>,
) {
  proved require scope.is_faithful() and scope.types.has(owner) and @is_underway([], "", scope)
  proved require scope.signature(owner.name) returns found and identical(found, signature)
  proved require start_of(owner, link) == root
  spec first = root_of(root, link, scope)

  claim terminates
  claim succeeds == is_valid_throughout(scope.types, owner, root)
  claim @extends(old self)
  claim if succeeds { @is_underway([], "", scope) and @has_rule(first, owner.name) }
  claim if succeeds { @is_inside_from(old @nodes.size, root, owner.name, scope) }

  keep = @constant(:produced)
  var parts = Deque<Part>()
  parts.push_back(Part { content: root, outer: keep, inner: keep, link })
  while parts.pop_front() is some(part) {
    invariant is_valid_throughout(scope.types, owner, root) == are_valid(sites(parts), owner, scope)
    invariant @extends(old self) and @is_underway(sites(parts), owner.name, scope)
    invariant @has_rule(first, owner.name) or sites(parts) == [first]
    invariant every site in sites(parts) { contains(root, site.content) }
    decreases total_weight(sites(parts))

    proof weight_of_parts(part.content, @given.size, scope)
    proof validity_of_parts(part.content, @given.size, owner, scope)
    proof parts_are_inside(root, part.content, @given.size, scope)
    spec (before, site, rest) = (self, part.site(), sites(parts))
    @add_part(part, edit parts, signature, scope, owner)
    proof one_more_part(before, self, site, rest, owner.name, scope)
  }
}

// Adds the rule for one part, and queues the parts that are directly inside it.
fn Constraints.add_part(
  edit self,
  take part: Part,
  edit parts: Deque<Part>,
  signature: Signature,
  scope: Scope,
  owner: ProofOnly<Definition>,
) {
  from part

  proved require scope.is_faithful()
    and scope.types.has(owner)
    and @first_constant == scope.parameters.size
  proved require scope.signature(owner.name) returns found and identical(found, signature)
  spec queued = sites(old parts)

  claim succeeds == is_valid_at_top(scope.types, owner, part.content)
  claim if succeeds {
    sites(parts) == queued + parts_of(part.content, old @given.size, scope)
  }

  claim @extends(old self)
  claim if succeeds { @adds(old self, part.site(), owner.name, scope) }

  keep = @constant(:produced)
  flip = @constant(:consumed)
  spec inside = parts_of(part.content, @given.size, scope)
  match part.content {
    :base(_) | :top | :bottom => {}
    :parameter(name) => @add_rule(signature.number(name), part)
    :instance(name, arguments) => {
      target = scope.signature(name)
      target.check_argument_count(name, arguments.size)
      outer = @add_variable(part, owner)
      for index, content in arguments {
        invariant sites(parts) == queued + inside[..index]

        inner = target.number_at(index)
        parts.push_back(Part { content, outer, inner, link: :type_argument })
      }
    }
    :record(fields) => {
      check_field_names(fields)
      outer = @add_variable(part, owner)
      for index, field in fields {
        invariant sites(parts) == queued + inside[..index]

        inner = if field.is_writable { @constant(:both) } else { keep }
        parts.push_back(Part { content: field.holds, outer, inner, link: :field(field.name) })
      }
    }
    :variant(alternatives) => {
      check_case_names(alternatives)
      outer = @add_variable(part, owner)
      for at, alternative in alternatives {
        invariant sites(parts)
          == queued + alternatives[..at].flat_map(done => payload_of(done, outer, scope))

        spec before = sites(parts)
        name = Frozen.of(alternative.name)
        for index, content in alternative.payload {
          invariant sites(parts) == before + payload_of(alternative, outer, scope)[..index]

          parts.push_back(Part { content, outer, inner: keep, link: :payload(name, index) })
        }
      }
    }
    :function(arguments, returned) => {
      outer = @add_variable(part, owner)
      for index, content in arguments {
        invariant sites(parts) == queued + inside[..index]

        parts.push_back(Part { content, outer, inner: flip, link: :argument(index) })
      }

      parts.push_back(Part { content: returned, outer, inner: keep, link: :result })
    }
  }
}

fn Constraints.constant(self, variance: Variance) -> Size { @first_constant + Int(variance) }

fn Constraints.add_variable(edit self, part: Part, owner: ProofOnly<Definition>) -> Size {
  variable = @given.size
  @given.push(:unused)
  @nodes = proof_only(@nodes + [Node { owner: owner.name, content: part.content }])
  @add_rule(variable, part)
  variable
}

fn Constraints.add_rule(edit self, target: Size, part: Part) {
  @rules.push(Rule { target, outer: part.outer, inner: part.inner })
  @links.push(part.link)
}

pub fn check_field_names(fields: [Field]) {
  claim succeeds == has_distinct_fields(fields)

  var names = Set<Str>()
  for field in fields {
    if not names.add(field.name) { fail Problem.duplicate_field(field.name) }
  }
}

pub fn check_case_names(alternatives: [Case]) {
  claim succeeds == has_distinct_cases(alternatives)

  var names = Set<Str>()
  for alternative in alternatives {
    if not names.add(alternative.name) { fail Problem.duplicate_case(alternative.name) }
  }
}
