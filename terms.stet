// Numbers the types that a comparison meets, so that each is stored once however often it occurs.
//
// Putting arguments into a supertype then copies only their numbers. As a tree, the result could
// double in size at each supertype.
import ./constraints { check_case_names, check_field_names, is_known, weight }
import ./definitions { Case, Definition, Field, Problem, Type }
import ./meaning/fitting { generic_instance, is_alike, nobody, parts, substitute }
import ./meaning/inference {
  definition_named, has_distinct_cases, has_distinct_fields, is_valid_at_top, is_valid_throughout,
}
import ./scope { Scope }

part proofs/copies

// A type whose parts are numbers. Its fields and cases are in the order of their names, so the
// order that they were written in makes no new term.
pub type Term =
  | top
  | bottom
  | base(Str)
  | parameter(Str)  // One that stands for itself. Only `add_generic` makes these.
  | instance(Str, List<Size>)
  | record(List<FieldTerm>)
  | variant(List<CaseTerm>)
  | function(List<Size>, Size)

pub data FieldTerm { name: Str, holds: Size, is_writable: Bool }

pub data CaseTerm { name: Str, payload: List<Size> }

// A field, or anything else that the check of a definition compares as if it were one.
pub data MemberTerm { key: Key, holds: Size, is_writable: Bool }

// What tells one member from another. It's a `Subject` that owns no name, since most never end up
// in a contradiction.
pub type Key =
  | field(Str)
  | body
  | parameter(Size)  // Its number in the scope.

pub fn FieldTerm.as_member(self) -> MemberTerm {
  MemberTerm { key: :field(@name), holds: @holds, is_writable: @is_writable }
}

pub type Terms {
  pub readonly scope: read Scope,
  table: Set<Term>,
  // The type that each term stands for, under the same number.
  pub readonly types: ProofOnly<List<Type>>,
}
  claim @scope.is_faithful() and @table.size == @types.size
  claim every number, whole in @types {
    @term(number).stands_for(whole, @types) and is_settled(@scope.types, whole)
  }

internal fn Terms.new(scope: Scope) -> Terms {
  proved require scope.is_faithful()

  Terms { scope, table: Set(), types: proof_only([]) }
}

pub fn Terms.get(self, number: Size) -> read Term {
  require number < @table.size

  claim result.stands_for(@types[number], @types) and is_settled(@scope.types, @types[number])

  @table.key_at(number)
}

// Returns the number of a definition's instance whose arguments are its own parameters.
internal fn Terms.add_generic(edit self, name: Str) -> Size fails Problem {
  from name

  claim succeeds == (definition_named(@scope.types, name) is not none)
  claim @extends(old self)
  claim if succeeds and definition_named(@scope.types, name) is some(owner) {
    @types.get(result) == generic_instance(owner)
  }

  signature = @scope.signature(name)
  var arguments = List<Size>()
  for index in 0..signature.size() {
    invariant @extends(old self) and arguments.size == index
    invariant every done, argument in arguments {
      @types.get(argument) == :parameter(@scope.parameters[signature.number_at(done)].name)
    }

    parameter = @scope.parameters[signature.number_at(index)]
    arguments.push(@intern(:parameter(parameter.name)))
  }

  @intern(:instance(name, arguments))
}

// Returns a type's number, or fails on a mistake in it. A part of a definition is `within` an
// instance, whose arguments its parameters stand for. In any other type, a parameter is a mistake.
internal fn Terms.add(edit self, whole: Type, within: Size?) -> Size fails Problem {
  from whole

  proved require @can_fill(whole, within)
  spec owner = (old self).owner(within)
  spec values = (old self).values(within)

  claim terminates
  claim succeeds == is_valid_throughout(@scope.types, owner, whole)
  claim @extends(old self)
  claim if succeeds { @is_copy(result, whole, owner, values) }

  // It lists each type before its parts, and numbers them from the end. It doesn't recurse, so no
  // type is too deep for the stack.
  listing = Listing(whole, within is not none, @scope, proof_only(owner))
  var numbers = List.filled(listing.types.size, Size(0))
  for at, here in reverse listing.types {
    invariant @extends(old self) and numbers.size == listing.types.size
    invariant every done in at..numbers.size {
      @is_copy(numbers[done], listing.types[done], owner, values)
    }

    numbers[at] = @add_one(here, numbers[listing.starts[at]..], within)
  }

  numbers[0]
}

// A type and all that's inside it. The parts of each are together, from the index in `starts`.
data Listing { types: List<read Type>, starts: List<Size> }

fn Listing.new(
  whole: Type,
  has_parameters: Bool,
  scope: Scope,
  owner: ProofOnly<Definition>,
) -> Listing {
  from whole

  proved require scope.is_faithful() and is_allowed(whole, has_parameters, scope.types, owner)

  claim terminates
  claim succeeds == is_valid_throughout(scope.types, owner, whole)
  claim if succeeds {
    result.starts.size == result.types.size and result.lists(whole, scope.types, owner)
  }

  var listing = Listing { types: [whole], starts: [] }
  while listing.starts.size < listing.types.size {
    invariant listing.lists(whole, scope.types, owner)
    invariant is_valid_throughout(scope.types, owner, whole)
      == every left in listing.rest() { is_valid_throughout(scope.types, owner, left) }
    decreases listing.rest().sum(left => weight(left))

    here = listing.types[listing.starts.size]
    proof fitting.facts_about_parts(scope.types, owner, here)
    spec rest = listing.rest()
    check_top(here, has_parameters, scope)
    listing.starts.push(listing.types.size)
    list_parts(here, edit listing.types)
    prove listing.rest() == rest[1..] + parts(here)
  }

  listing
}

// Fails if a type has a mistake of its own, whatever its parts are.
fn check_top(whole: Type, has_parameters: Bool, scope: Scope) {
  match whole {
    :top | :bottom | :base(_) | :function(_, _) => {}
    :parameter(name) => if not has_parameters { fail Problem.unknown_parameter(name) }
    :instance(name, arguments) => scope.signature(name).check_argument_count(name, arguments.size)
    :record(fields) => check_field_names(fields)
    :variant(alternatives) => check_case_names(alternatives)
  }
}

fn list_parts(whole: Type, edit listed: List<read Type>) {
  from whole

  claim listed == old listed + parts(whole)

  match whole {
    :top | :bottom | :base(_) | :parameter(_) => {}
    :instance(_, arguments) => for part in arguments { listed.push(part) }
    :record(fields) => for field in fields { listed.push(field.holds) }
    :variant(alternatives) => for alternative in alternatives {
      for part in alternative.payload { listed.push(part) }
    }
    :function(arguments, returned) => {
      for part in arguments { listed.push(part) }
      listed.push(returned)
    }
  }
}

// `numbers` begins with those of the type's parts, in the order that `list_parts` gives them.
fn Terms.add_one(edit self, whole: Type, numbers: [Size], within: Size?) -> Size {
  from whole

  proved require @is_context(within)
  proved require is_valid_at_top(@scope.types, @owner(within), whole)
  proved require @are_copies(numbers, parts(whole), @owner(within), @values(within))
  spec owner = (old self).owner(within)
  spec values = (old self).values(within)

  claim succeeds and @extends(old self) and @is_copy(result, whole, owner, values)

  term: Term = match whole {
    :top => :top
    :bottom => :bottom
    :base(name) => :base(name)
    :parameter(name) => return @argument(within, name)
    :instance(name, arguments) => :instance(name, numbers[..arguments.size])
    :record(fields) => :record(field_terms(fields, numbers))
    :variant(alternatives) => :variant(case_terms(alternatives, numbers))
    :function(arguments, _) => :function(numbers[..arguments.size], numbers[arguments.size])
  }

  proof term_is_a_copy(self, term, whole, numbers, owner, values)
  @intern(term)
}

fn Terms.intern(edit self, take term: Term) -> Size {
  proved require term.stands_for(term.as_type(@types), @types)
    and is_settled(@scope.types, term.as_type(@types))

  claim @extends(old self) and @types.get(result) == (old term).as_type(old @types)

  if @table.position(term) is some(number) { return number }

  @types = proof_only(@types + [term.as_type(@types)])
  @table.put(term)
  @table.size - 1
}

fn Terms.argument(self, within: Size?, parameter: Str) -> Size {
  proved require @is_context(within)
    and is_valid_at_top(@scope.types, @owner(within), :parameter(parameter))

  claim succeeds and @is_copy(result, :parameter(parameter), @owner(within), @values(within))

  instance = within else panic("a stray parameter has been refused")
  :instance(name, arguments) = @get(instance) else panic("only an instance has arguments")
  arguments[@scope.signature(name).index_of(parameter)]
}

fn field_terms(fields: [Field], numbers: [Size]) -> List<FieldTerm> {
  from fields

  proved require has_distinct_fields(fields) and fields.size <= numbers.size

  claim are_field_terms(result, fields, numbers)

  var terms = List.filled_by(fields.size, at => FieldTerm {
    name: fields[at].name,
    holds: numbers[at],
    is_writable: fields[at].is_writable,
  })

  terms.sort_by(term => term.name)
  terms
}

fn case_terms(alternatives: [Case], numbers: [Size]) -> List<CaseTerm> {
  from alternatives

  proved require has_distinct_cases(alternatives) and payloads(alternatives).size <= numbers.size

  claim are_case_terms(result, alternatives, numbers)

  var terms = List<CaseTerm>(), start = 0
  for at, alternative in alternatives {
    invariant start == payloads(alternatives[..at]).size and terms.size == at
    invariant every done, term in terms { term.is_case(alternatives, done, numbers) }

    end = start + alternative.payload.size
    terms.push(CaseTerm { name: alternative.name, payload: numbers[start..end] })
    start = end
  }

  terms.sort_by(term => term.name)
  terms
}

// These two search by halves, so that a wide type doesn't slow each comparison with a narrow one.

pub fn find_field(fields: [FieldTerm], name: Str) -> read FieldTerm? {
  from fields

  claim if has_sorted_fields(fields) { result == fields.first_where(other => other.name == name) }

  field = try fields.get(fields.partition_point(other => other.name < name))
  if field.name == name { field } else { none }
}

pub fn find_case(alternatives: [CaseTerm], name: Str) -> read CaseTerm? {
  from alternatives

  claim if has_sorted_cases(alternatives) {
    result == alternatives.first_where(other => other.name == name)
  }

  alternative = try alternatives.get(alternatives.partition_point(other => other.name < name))
  if alternative.name == name { alternative } else { none }
}
