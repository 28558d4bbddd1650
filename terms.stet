// Numbers the types that a comparison meets, so that each is stored once however often it occurs.
//
// Putting arguments into a supertype then copies only their numbers. As a tree, the result could
// double in size at each supertype.
import ./constraints { check_case_names, check_field_names }
import ./definitions { Case, Field, Problem, Type }
import ./scope { Scope }

// A type whose parts are numbers. It has no parameters, and its fields and cases are in the order
// of their names, so the order that they were written in makes no new term.
pub type Term =
  | top
  | bottom
  | base(Str)
  | instance(Str, List<Size>)
  | record(List<FieldTerm>)
  | variant(List<CaseTerm>)
  | function(List<Size>, Size)

pub data FieldTerm { name: Str, holds: Size, is_writable: Bool }

pub data CaseTerm { name: Str, payload: List<Size> }

pub type Terms { table: Set<Term> }

pub fn Terms.new() -> Terms { Terms { table: Set() } }

pub fn Terms.get(self, number: Size) -> read Term { @table.key_at(number) }

// Returns a type's number, or fails on a mistake in it. Its parameters stand for the arguments of
// the instance that it's `within`, and are a mistake if there's none.
pub fn Terms.add(edit self, whole: Type, within: Size?, scope: Scope) -> Size fails Problem {
  from whole

  // This lists each type before its parts, and numbers them from the end. It doesn't recurse, so no
  // type is too deep for the stack.
  var listed: List<read Type> = [whole], starts = List<Size>()
  while starts.size < listed.size {
    here = listed[starts.size]
    check_top(here, within is not none, scope)
    starts.push(listed.size)
    list_parts(here, edit listed)
  }

  var numbers = List.filled(listed.size, Size(0))
  for at, here in reverse listed {
    numbers[at] = @add_one(here, numbers[starts[at]..], within, scope)
  }

  numbers[0]
}

// Fails if a type has a mistake of its own, whatever its parts are.
fn check_top(whole: Type, has_parameters: Bool, scope: Scope) {
  match whole {
    :top | :bottom | :base(_) | :function(_, _) => {}
    :parameter(name) => if not has_parameters { fail Problem.unknown_parameter(name) }
    :instance(name, arguments) => _ = scope.first_parameter(name, arguments.size)
    :record(fields) => check_field_names(fields)
    :variant(alternatives) => check_case_names(alternatives)
  }
}

fn list_parts(whole: Type, edit listed: List<read Type>) {
  from whole

  match whole {
    :top | :bottom | :base(_) | :parameter(_) => {}
    :instance(_, arguments) => for part in arguments { listed.push(part) }
    :record(fields) => for field in fields { listed.push(field.holds) }
    :variant(alternatives) => for alternative in alternatives {
      for part in alternative.payload { listed.push(part) }
    }
    :function(arguments, returned) => {
      for part in arguments { listed.push(part) }
      listed.push(returned)
    }
  }
}

// `parts` begins with the numbers of the type's parts, in the order that `list_parts` gives them.
fn Terms.add_one(edit self, whole: Type, parts: [Size], within: Size?, scope: Scope) -> Size {
  from whole

  term: Term = match whole {
    :top => :top
    :bottom => :bottom
    :base(name) => :base(name)
    :parameter(name) => return @argument(within, name, scope)
    :instance(name, arguments) => :instance(name, parts[..arguments.size])
    :record(fields) => :record(field_terms(fields, parts))
    :variant(alternatives) => :variant(case_terms(alternatives, parts))
    :function(arguments, _) => :function(parts[..arguments.size], parts[arguments.size])
  }

  if @table.position(term) is some(number) { return number }
  @table.put(term)
  @table.size - 1
}

fn Terms.argument(self, within: Size?, parameter: Str, scope: Scope) -> Size {
  instance = within else panic("a stray parameter has been refused")
  :instance(name, arguments) = @get(instance) else panic("only an instance has supertypes")
  signature = scope.signature(name)
  arguments[signature.number(parameter) - signature.first]
}

fn field_terms(fields: [Field], parts: [Size]) -> List<FieldTerm> {
  from fields

  var terms = List<FieldTerm>()
  for at, field in fields {
    terms.push(FieldTerm { name: field.name, holds: parts[at], is_writable: field.is_writable })
  }

  terms.sort_by(term => term.name)
  terms
}

fn case_terms(alternatives: [Case], parts: [Size]) -> List<CaseTerm> {
  from alternatives

  var terms = List<CaseTerm>(), start = 0
  for alternative in alternatives {
    end = start + alternative.payload.size
    terms.push(CaseTerm { name: alternative.name, payload: parts[start..end] })
    start = end
  }

  terms.sort_by(term => term.name)
  terms
}

// These two search by halves, so that a wide type doesn't slow each comparison with a narrow one.

pub fn find_field(fields: [FieldTerm], name: Str) -> read FieldTerm? {
  from fields

  field = try fields.get(fields.partition_point(other => other.name < name))
  if field.name == name { field } else { none }
}

pub fn find_case(alternatives: [CaseTerm], name: Str) -> read CaseTerm? {
  from alternatives

  alternative = try alternatives.get(alternatives.partition_point(other => other.name < name))
  if alternative.name == name { alternative } else { none }
}
