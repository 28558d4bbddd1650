// What a term stands for, and why the one that's added for a type is a copy of it.
part of terms

// The term's parts are the numbers of the type's parts, in the same order.
pub spec fn Term.stands_for(self, whole: Type, types: [Type]) -> Bool {
  match (self, whole) {
    (:top, :top) | (:bottom, :bottom) => true
    (:base(name), :base(other)) | (:parameter(name), :parameter(other)) => name == other
    (:instance(name, numbers), :instance(other, arguments)) =>
      name == other and are_numbers_of(numbers, arguments, types)
    (:record(terms), :record(fields)) =>
      has_sorted_fields(terms) and are_fields_of(terms, fields, types)
    (:variant(terms), :variant(alternatives)) =>
      has_sorted_cases(terms) and are_cases_of(terms, alternatives, types)
    (:function(numbers, number), :function(arguments, returned)) =>
      are_numbers_of(numbers, arguments, types) and types.get(number) == returned
    else => false
  }
}

pub spec fn are_numbers_of(numbers: [Size], wholes: [Type], types: [Type]) -> Bool {
  numbers.size == wholes.size and every i, number in numbers { types.get(number) == wholes[i] }
}

pub spec fn are_fields_of(terms: [FieldTerm], fields: [Field], types: [Type]) -> Bool {
  terms.size == fields.size and every i, term in terms {
    term.name == fields[i].name
      and term.is_writable == fields[i].is_writable
      and types.get(term.holds) == fields[i].holds
  }
}

pub spec fn are_cases_of(terms: [CaseTerm], alternatives: [Case], types: [Type]) -> Bool {
  terms.size == alternatives.size and every i, term in terms {
    term.name == alternatives[i].name
      and are_numbers_of(term.payload, alternatives[i].payload, types)
  }
}

pub spec fn has_sorted_fields(terms: [FieldTerm]) -> Bool {
  every j in 0..terms.size {
    every i in 0..j { terms[i].name < terms[j].name }
  }
}

pub spec fn has_sorted_cases(terms: [CaseTerm]) -> Bool {
  every j in 0..terms.size {
    every i in 0..j { terms[i].name < terms[j].name }
  }
}

// It repeats no field or case, and if it's an instance, it has the right number of arguments.
pub spec fn is_settled(definitions: [Definition], whole: Type) -> Bool {
  is_alike(whole, whole) and is_known(definitions, whole)
}

spec fn type_at(types: [Type], number: Int) -> Type { types.get(number) else :top }

spec fn Term.as_type(self, types: [Type]) -> Type {
  match self {
    :top => :top
    :bottom => :bottom
    :base(name) => :base(name)
    :parameter(name) => :parameter(name)
    :instance(name, numbers) => :instance(name, numbers.map(number => type_at(types, number)))
    :record(terms) => :record(terms.map(term => Field {
      name: term.name,
      holds: type_at(types, term.holds),
      is_writable: term.is_writable,
    }))
    :variant(terms) => :variant(terms.map(term => Case {
      name: term.name,
      payload: term.payload.map(number => type_at(types, number)),
    }))
    :function(numbers, last) =>
      :function(numbers.map(number => type_at(types, number)), type_at(types, last))
  }
}

pub spec fn Terms.term(self, number: Int) -> Term {
  if 0 <= number < @table.size { @table.key_at(number) } else { :top }
}

// Nothing has changed since `before`, except that terms were added.
pub spec fn Terms.extends(self, before: Terms) -> Bool {
  identical(@scope, before.scope) and before.types.is_prefix_of(@types)
}

spec fn Terms.is_context(self, within: Size?) -> Bool {
  instance = within else return true
  @types.get(instance) is some(:instance(_, _))
}

// The definition of the instance that a type is within, and that instance's arguments.
pub spec fn Terms.owner(self, within: Size?) -> Definition {
  :instance(name, _) = type_at(@types, within else -1) else return nobody()
  definition_named(@scope.types, name) else nobody()
}

pub spec fn Terms.values(self, within: Size?) -> [Type] {
  if type_at(@types, within else -1) is :instance(_, arguments) { arguments } else { [] }
}

pub spec fn Terms.can_fill(self, whole: Type, within: Size?) -> Bool {
  @is_context(within) and is_allowed(whole, within is not none, @scope.types, @owner(within))
}

// The parameters in a supertype or a body aren't checked again, so it has to be valid already.
spec fn is_allowed(
  whole: Type,
  has_parameters: Bool,
  types: [Definition],
  owner: Definition,
) -> Bool {
  if has_parameters {
    is_valid_throughout(types, owner, whole)
  } else {
    owner.parameters.is_empty()
  }
}

// Whether a number's type is like this one, once the values are put in.
pub spec fn Terms.is_copy(
  self,
  number: Int,
  whole: Type,
  owner: Definition,
  values: [Type],
) -> Bool {
  @types.get(number) is some(found) and is_alike(found, substitute(whole, owner.parameters, values))
}

spec fn Terms.are_copies(
  self,
  numbers: [Size],
  wholes: [Type],
  owner: Definition,
  values: [Type],
) -> Bool {
  wholes.size <= numbers.size
    and every i, whole in wholes { @is_copy(numbers[i], whole, owner, values) }
}

// The types whose parts are still to be listed.
spec fn Listing.rest(self) -> [Type] { @types[min(@starts.size, @types.size)..] }

spec fn Listing.lists(self, whole: Type, types: [Definition], owner: Definition) -> Bool {
  @types.first() == whole and @starts.size <= @types.size and every at, start in @starts {
    inside = parts(@types[at])
    is_valid_at_top(types, owner, @types[at])
      and at < start
      and start + inside.size <= @types.size
      and every i, part in inside { @types[start + i] == part }
  }
}

spec fn payloads(alternatives: [Case]) -> [Type] {
  alternatives.flat_map(alternative => alternative.payload)
}

proof fn payload_is_in_place(alternatives: [Case], at: Int) {
  require 0 <= at < alternatives.size

  spec (start, payload) = (payloads(alternatives[..at]).size, alternatives[at].payload)

  claim payloads(alternatives[..at + 1]).size == start + payload.size <= payloads(alternatives).size
  claim every i, part in payload { payloads(alternatives)[start + i] == part }
}

spec fn FieldTerm.is_field(self, fields: [Field], at: Int, numbers: [Size]) -> Bool {
  fields.get(at) is some(field)
    and @name == field.name
    and @is_writable == field.is_writable
    and numbers.get(at) == @holds
}

spec fn CaseTerm.is_case(self, alternatives: [Case], at: Int, numbers: [Size]) -> Bool {
  alternatives.get(at) is some(alternative)
    and @name == alternative.name
    and @payload.size == alternative.payload.size
    and every i, number in @payload { numbers.get(payloads(alternatives[..at]).size + i) == number }
}

spec fn are_field_terms(terms: [FieldTerm], fields: [Field], numbers: [Size]) -> Bool {
  has_sorted_fields(terms)
    and (every term in terms {
      any at in 0..fields.size { term.is_field(fields, at, numbers) }
    })
    and every field in fields {
      any term in terms { term.name == field.name }
    }
}

spec fn are_case_terms(terms: [CaseTerm], alternatives: [Case], numbers: [Size]) -> Bool {
  has_sorted_cases(terms)
    and (every term in terms {
      any at in 0..alternatives.size { term.is_case(alternatives, at, numbers) }
    })
    and every alternative in alternatives {
      any term in terms { term.name == alternative.name }
    }
}

// The term is the one that `add_one` makes for a type, from the numbers of its parts.
spec fn Term.is_made_for(self, whole: Type, numbers: [Size]) -> Bool {
  match (self, whole) {
    (:instance(name, own), :instance(other, arguments)) =>
      name == other and own.size == arguments.size and own.is_prefix_of(numbers)
    (:record(terms), :record(fields)) => are_field_terms(terms, fields, numbers)
    (:variant(terms), :variant(alternatives)) => are_case_terms(terms, alternatives, numbers)
    (:function(own, last), :function(arguments, _)) =>
      own.size == arguments.size and own.is_prefix_of(numbers) and numbers.get(own.size) == last
    (:parameter(_), _) => false
    else => @stands_for(whole, [])
  }
}

proof fn term_is_a_copy(
  terms: Terms,
  term: Term,
  whole: Type,
  numbers: [Size],
  owner: Definition,
  values: [Type],
) {
  require is_valid_at_top(terms.scope.types, owner, whole), term.is_made_for(whole, numbers)
  require terms.are_copies(numbers, parts(whole), owner, values)

  spec made = term.as_type(terms.types)

  claim term.stands_for(made, terms.types)
  claim is_settled(terms.scope.types, made)
  claim is_alike(made, substitute(whole, owner.parameters, values))

  fitting.substitution_keeps_names(whole, owner.parameters, values)
  if whole is :variant(alternatives) {
    prove every at, alternative in alternatives {
      every i, part in alternative.payload {
        numbers.get(payloads(alternatives[..at]).size + i) is some(number)
          and terms.is_copy(number, part, owner, values)
      }
    } by {
      payload_is_in_place(alternatives, at)
    }
  }
}
