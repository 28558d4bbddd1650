// Says what it means for one type to fit another, in terms of the types as they were written.
// Nothing here runs, and nothing here calls the code that it judges.
import ../constraints { weight }
import ../definitions { Case, Definition, Field, Parameter, Type }
import ../directions { Direction }
import ../evidence { Role, Step, Use }
import ./inference {
  Lineage, Route, definition_named, direction_of, extends_directly, flips, follow,
  has_distinct_cases, has_distinct_fields, has_distinct_names, honors_marks, is_complete,
  is_lineage, is_real, is_valid, is_valid_at_top, is_valid_throughout, rests_on, step_into,
}

part proofs/depths, proofs/instances, proofs/likeness, proofs/marks
part proofs/reordering, proofs/transitivity

// The definitions, the roles that their parameters are compared in, and the pairs of bases that
// pass the user's test.
pub spec data World { types: List<Definition>, roles: List<Role>, subtypes: Set<(Text, Text)> }

// Whether the user's test passes a and c wherever it passes a and b, and b and c. A base fits
// itself whatever the test says.
pub spec fn is_transitive(subtypes: Set<(Text, Text)>) -> Bool {
  every first in subtypes {
    every second in subtypes {
      if first.1 == second.0 and first.0 != second.1 { subtypes.has((first.0, second.1)) }
    }
  }
}

// A number of steps. `every depth: Int` would stop at 64 bits, but a `spec data`'s Int has no
// limit.
pub spec data Depth { steps: Int }

// A type fits if nothing stands in its way at any depth. So a loop alone doesn't.
pub spec fn World.fits(self, actual: Type, expected: Type) -> Bool {
  opaque

  every depth: Depth { @fits_to(depth.steps, actual, expected) }
}

pub spec fn World.fits_to(self, depth: Int, actual: Type, expected: Type) -> Bool {
  decreases max(depth, 0)

  if depth <= 0 { return true }
  rest = depth - 1
  match (actual, expected) {
    (:bottom, _) | (_, :top) => true
    (:base(a), :base(b)) => a == b or @subtypes.has((a, b))
    (:parameter(a), :parameter(b)) => a == b
    (:instance(name, xs), :instance(other, ys)) => {
      owner = definition_named(@types, name) else return false
      if name != other {
        return any supertype in owner.supertypes {
          @fits_to(rest, substitute(supertype, owner.parameters, xs), expected)
        }
      }

      xs.size == owner.parameters.size and ys.size == xs.size and every i, p in owner.parameters {
        (not @has(name, p, :produced) or @fits_to(rest, xs[i], ys[i]))
          and (not @has(name, p, :consumed) or @fits_to(rest, ys[i], xs[i]))
      }
    }
    (:record(xs), :record(ys)) => every y in ys {
      field_named(xs, y.name) is some(x)
        and @fits_to(rest, x.holds, y.holds)
        and (not y.is_writable or (x.is_writable and @fits_to(rest, y.holds, x.holds)))
    }
    (:variant(xs), :variant(ys)) => every x in xs {
      case_named(ys, x.name) is some(y)
        and x.payload.size == y.payload.size
        and every i in 0..x.payload.size { @fits_to(rest, x.payload[i], y.payload[i]) }
    }
    (:function(xs, x), :function(ys, y)) => xs.size == ys.size
      and @fits_to(rest, x, y)
      and every i in 0..xs.size { @fits_to(rest, ys[i], xs[i]) }
    else => false
  }
}

pub spec fn World.has(self, definition: Str, parameter: Parameter, direction: Direction) -> Bool {
  @roles.has(Role { definition, parameter: parameter.name, direction })
}

pub spec fn field_named(fields: [Field], name: Str) -> Field? {
  fields.first_where(field => field.name == name)
}

pub spec fn case_named(alternatives: [Case], name: Str) -> Case? {
  alternatives.first_where(alternative => alternative.name == name)
}

// Whether a type has no parameter, and no mistake that inference would refuse in a body.
pub spec fn is_comparable(types: [Definition], whole: Type) -> Bool {
  is_valid_throughout(types, nobody(), whole)
}

// An owner with no parameters.
pub spec fn nobody() -> Definition { Definition { name: "", body: none } }

// Puts a value in for each parameter.
pub spec fn substitute(whole: Type, parameters: [Parameter], values: [Type]) -> Type {
  match whole {
    :top | :bottom | :base(_) => whole
    :parameter(name) => values.get(parameters.find_where(p => p.name == name) else -1) else whole
    :instance(name, arguments) =>
      :instance(name, arguments.map(part => substitute(part, parameters, values)))
    :record(fields) => :record(fields.map(field => Field {
      ..field,
      holds: substitute(field.holds, parameters, values),
    }))
    :variant(alternatives) => :variant(alternatives.map(alternative => Case {
      name: alternative.name,
      payload: alternative.payload.map(part => substitute(part, parameters, values)),
    }))
    :function(arguments, returned) => :function(
      arguments.map(part => substitute(part, parameters, values)),
      substitute(returned, parameters, values),
    )
  }
}

// The instance of a definition whose arguments are its own parameters.
pub spec fn generic_instance(owner: Definition) -> Type {
  :instance(owner.name, owner.parameters.map(parameter => Type.parameter(parameter.name)))
}

// An instance's body, with its arguments put in.
pub spec fn body_of(types: [Definition], whole: Type) -> Type? {
  :instance(name, arguments) = whole else return none
  owner = try definition_named(types, name)
  substitute(try owner.body, owner.parameters, arguments)
}

pub spec fn have_one_definition(first: Type, second: Type) -> Bool {
  first is :instance(name, _) and second is :instance(other, _) and name == other
}

// Whether two types differ only in the order of their fields and cases, and repeat none.
pub spec fn is_alike(first: Type, second: Type) -> Bool {
  match (first, second) {
    (:top | :bottom | :base(_) | :parameter(_), _) => first == second
    (:instance(name, xs), :instance(other, ys)) => name == other
      and xs.size == ys.size
      and every i, x in xs { is_alike(x, ys[i]) }
    (:record(xs), :record(ys)) => has_distinct_fields(xs)
      and has_distinct_fields(ys)
      and (every y in ys { field_named(xs, y.name) is not none })
      and every x in xs {
        field_named(ys, x.name) is some(y)
          and x.is_writable == y.is_writable
          and is_alike(x.holds, y.holds)
      }
    (:variant(xs), :variant(ys)) => has_distinct_cases(xs)
      and has_distinct_cases(ys)
      and (every y in ys { case_named(xs, y.name) is not none })
      and every x in xs {
        case_named(ys, x.name) is some(y)
          and x.payload.size == y.payload.size
          and every i, part in x.payload { is_alike(part, y.payload[i]) }
      }
    (:function(xs, x), :function(ys, y)) => xs.size == ys.size
      and is_alike(x, y)
      and every i, part in xs { is_alike(part, ys[i]) }
    else => false
  }
}

// Whether the same names are defined in the same ways, but for the order of the definitions and of
// their supertypes, fields and cases.
pub spec fn is_reordering(types: [Definition], others: [Definition]) -> Bool {
  every name: Text {
    match (definition_named(types, name), definition_named(others, name)) {
      (some(first), some(second)) =>
        has_same_heading(first, second) and has_same_body(first, second)
      (none, none) => true
      else => false
    }
  }
}

// Whether two definitions have the same parameters, and alike supertypes in any order.
pub spec fn has_same_heading(first: Definition, second: Definition) -> Bool {
  first.parameters == second.parameters
    and (every x in first.supertypes {
      any y in second.supertypes { is_alike(x, y) }
    })
    and every y in second.supertypes {
      any x in first.supertypes { is_alike(x, y) }
    }
}

spec fn has_same_body(first: Definition, second: Definition) -> Bool {
  correspond(first.body, second.body)
}

// Whether both are missing, or they're alike.
pub spec fn correspond(first: Type?, second: Type?) -> Bool {
  match (first, second) {
    (some(x), some(y)) => is_alike(x, y)
    (none, none) => true
    else => false
  }
}

// Whether a definition is the ancestor, or extends it however indirectly.
pub spec fn descends_from(types: [Definition], name: Str, ancestor: Str) -> Bool {
  opaque

  name == ancestor or any line: Lineage { is_lineage(types, line, name, ancestor) }
}
