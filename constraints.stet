// Turns type definitions into rules for the solver.
//
// Each parameter is a variable, under its number in the scope, and so is each compound type inside
// a body. Each step from a type into one of its parts is a rule: the part has the directions of the
// whole, composed with those of the step.
import ./definitions { Case, Definition, Field, InvalidDefinition, Problem, Type }
import ./directions { Variance }
import ./scope { Member, Scope, Signature }
import ./solver { Rule }

pub type Constraints {
  pub readonly given: List<Variance>,
  pub readonly rules: List<Rule> = [],
  // The step that each rule stands for, at the same index.
  pub readonly links: List<Link> = [],
  // From here there's a variable for each of `Variance.all`, which no rule changes.
  first_constant: Size,
}

// A step from a type into one of its parts, without the direction that it's taken in.
pub type Link = body | field(Text) | payload(Text, Size) | argument(Size) | result | type_argument

// A type that's still to be walked. `outer` is the variable of what holds it, and `inner` that of
// the step into it.
data Part { content: read Type, outer: Size, inner: Size, link: Link }

pub fn Constraints.new(definitions: [Definition], scope: Scope) -> Constraints
    fails InvalidDefinition {
  claim if succeeds { result.given.size >= scope.parameters.size }

  var given = scope.parameters.map(member => starting_variance(member))
  given.extend(Variance.all)
  var constraints = Constraints { given, first_constant: scope.parameters.size }
  for definition in definitions {
    body = definition.body else continue
    constraints.add_body(body, scope.signature(definition.name), scope) catch problem {
      fail InvalidDefinition { definition: definition.name, problem }
    }
  }

  constraints
}

// A declaration counts only where there's no body to say better.
fn starting_variance(member: Member) -> Variance {
  if member.has_body { :unused } else { member.declared else :both }
}

// This keeps a queue in place of recursion, so that no type is too deep for the stack.
fn Constraints.add_body(edit self, body: Type, signature: Signature, scope: Scope) {
  claim @given.size >= old @given.size

  keep = @constant(:produced)
  flip = @constant(:consumed)
  var parts = Deque<Part>()
  parts.push_back(Part { content: body, outer: keep, inner: keep, link: :body })
  while parts.pop_front() is some(part) {
    match part.content {
      :base(_) => {}
      :parameter(name) => @add_rule(signature.number(name), part)
      :instance(name, arguments) => {
        first = scope.first_parameter(name, arguments.size)
        outer = @add_variable(part)
        for index, content in arguments {
          parts.push_back(Part { content, outer, inner: first + index, link: :type_argument })
        }
      }
      :record(fields) => {
        check_field_names(fields)
        outer = @add_variable(part)
        for field in fields {
          inner = if field.is_writable { @constant(:both) } else { keep }
          parts.push_back(Part { content: field.holds, outer, inner, link: :field(field.name) })
        }
      }
      :variant(alternatives) => {
        check_case_names(alternatives)
        outer = @add_variable(part)
        for alternative in alternatives {
          for index, content in alternative.payload {
            link = Link.payload(alternative.name, index)
            parts.push_back(Part { content, outer, inner: keep, link })
          }
        }
      }
      :function(arguments, returned) => {
        outer = @add_variable(part)
        for index, content in arguments {
          parts.push_back(Part { content, outer, inner: flip, link: :argument(index) })
        }

        parts.push_back(Part { content: returned, outer, inner: keep, link: :result })
      }
    }
  }
}

fn Constraints.constant(self, variance: Variance) -> Size { @first_constant + Int(variance) }

fn Constraints.add_variable(edit self, part: Part) -> Size {
  variable = @given.size
  @given.push(:unused)
  @add_rule(variable, part)
  variable
}

fn Constraints.add_rule(edit self, target: Size, part: Part) {
  @rules.push(Rule { target, outer: part.outer, inner: part.inner })
  @links.push(part.link)
}

fn check_field_names(fields: [Field]) {
  var names = Set<Str>()
  for field in fields {
    if not names.add(field.name) { fail Problem.duplicate_field(field.name) }
  }
}

fn check_case_names(alternatives: [Case]) {
  var names = Set<Str>()
  for alternative in alternatives {
    if not names.add(alternative.name) { fail Problem.duplicate_case(alternative.name) }
  }
}
