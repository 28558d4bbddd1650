// Numbers the parameters of all the definitions from 0, and finds them by name.
import ./definitions { ArgumentCount, Definition, InvalidDefinition, Problem, Type, name_of }
import ./directions { Variance }
import ./meaning/inference {
  Declaration, declarations, declarations_in, has_distinct_names, has_distinct_parameters,
}

pub type Scope {
  pub readonly parameters: List<ScopedParameter>,
  signatures: Map<Text, Signature>,
  // These two have each definition's, at its position.
  supertypes: List<List<Type>>,
  bodies: List<Type?>,
  // What it was made from, for claims to refer to.
  pub readonly types: ProofOnly<List<Definition>>,
}

// A parameter, together with the definition that it belongs to. A definition's parameters share its
// name, since a copy for each could take far more memory than the definition does.
pub data ScopedParameter {
  definition: Frozen<Text>,
  name: Text,
  declared: Variance?,
  is_exact: Bool,
  has_body: Bool,
}

// A definition's parameters have consecutive numbers, starting from `first`.
pub type Signature { position: Size, first: Size, numbers: Map<Text, Size> }

pub fn Scope.new(definitions: [Definition]) -> Scope fails InvalidDefinition {
  claim succeeds == has_distinct_names(definitions)
  claim if succeeds { result.types == definitions and result.is_faithful() }

  var scope = Scope {
    parameters: [],
    signatures: Map(),
    supertypes: definitions.map(definition => definition.supertypes),
    bodies: definitions.map(definition => definition.body),
    types: proof_only(definitions),
  }

  for at, definition in definitions {
    invariant scope.describes(definitions[..at]) and has_distinct_names(definitions[..at])

    scope.add(definition, at) catch problem {
      fail InvalidDefinition { definition: definition.name, problem }
    }
  }

  scope
}

fn Scope.add(edit self, definition: Definition, position: Size) {
  claim succeeds
    == (not (old @signatures).has(definition.name) and has_distinct_parameters(definition))
  claim if succeeds {
    (old @parameters).is_prefix_of(@parameters)
      and @parameters.size == old @parameters.size + definition.parameters.size
      and @lists(definition)
      and @signatures[definition.name].first == old @parameters.size
      and @signatures[definition.name].position == position
  }

  claim if succeeds {
    @declarations() == (old self).declarations() + declarations_in(definition)
  }

  claim if succeeds {
    every other: Text {
      other == definition.name or identical(@signatures.get(other), (old @signatures).get(other))
    }
  }

  if @signatures.has(definition.name) { fail Problem.duplicate_type(definition.name) }

  owner = Frozen.of(definition.name)
  var signature = Signature { position, first: @parameters.size, numbers: Map() }
  for at, parameter in definition.parameters {
    invariant signature.first == old @parameters.size and @parameters.size == signature.first + at
    invariant signature.lists(definition, at, @parameters)

    name = parameter.name
    if signature.numbers.has(name) { fail Problem.duplicate_parameter(name) }
    signature.numbers[name] = @parameters.size
    @parameters.push(ScopedParameter {
      definition: owner,
      name,
      declared: parameter.declared,
      is_exact: parameter.is_exact,
      has_body: definition.body is not none,
    })
  }

  @signatures[definition.name] = signature
}

pub fn Scope.signature(self, name: Str) -> read Signature fails Problem {
  @signatures.get(name) else fail Problem.unknown_type(name)
}

// Returns a type's position among the definitions.
pub fn Scope.position(self, name: Str) -> Size {
  require @signatures.has(name)

  claim if @is_faithful() { @types.get(result)?.name == name }

  @signatures[name].position
}

pub fn Scope.supertypes_of(self, name: Str) -> [Type] fails Problem {
  from self

  @supertypes[@signature(name).position]
}

pub fn Scope.body_of(self, name: Str) -> read Type? fails Problem {
  from self

  @bodies[@signature(name).position]
}

// Returns the positions of the definitions that the one at `position` extends directly.
pub fn Scope.parents(self, position: Size) -> List<Size> {
  @supertypes[position].map(supertype => @position(name_of(supertype)))
}

pub fn Signature.size(self) -> Size { @numbers.size }

// Fails unless there's an argument for each parameter. `name` is the type's, for the message.
pub fn Signature.check_argument_count(self, name: Str, found: Size) fails Problem {
  if found != @size() {
    fail Problem.wrong_argument_count(ArgumentCount { name, expected: @size(), found })
  }
}

// Returns the number of the parameter that's written at `index`.
pub fn Signature.number_at(self, index: Size) -> Size { @first + index }

pub fn Signature.number(self, parameter: Str) -> Size fails Problem {
  @numbers.get(parameter) else fail Problem.unknown_parameter(parameter)
}

// Returns where a parameter is written among the definition's own.
pub fn Signature.index_of(self, parameter: Str) -> Size fails Problem {
  @number(parameter) - @first
}

pub spec fn Scope.is_faithful(self) -> Bool {
  has_distinct_names(@types)
    and @describes(@types)
    and @supertypes == @types.map(definition => definition.supertypes)
    and @bodies == @types.map(definition => definition.body)
}

// The scope has just these definitions and their parameters.
spec fn Scope.describes(self, definitions: [Definition]) -> Bool {
  @declarations() == declarations(definitions)
    and (every at, definition in definitions {
      @lists(definition) and @signatures[definition.name].position == at
    })
    and (every name, _ in @signatures {
      any definition in definitions { definition.name == name }
    })
    and every number, parameter in @parameters {
      @number(parameter.definition, parameter.name) == number
    }
}

pub spec fn Scope.declarations(self) -> [Declaration] {
  @parameters.map(parameter => Declaration {
    definition: parameter.definition,
    parameter: parameter.name,
    declared: parameter.declared,
  })
}

// The number of a type's first parameter.
pub spec fn Scope.first(self, definition: Str) -> Int { @signatures.get(definition)?.first else 0 }

pub spec fn Scope.number(self, definition: Str, parameter: Str) -> Size? {
  (try @signatures.get(definition)).numbers.get(parameter)
}

spec fn Scope.lists(self, definition: Definition) -> Bool {
  @signatures.get(definition.name) is some(signature)
    and signature.lists(definition, definition.parameters.size, @parameters)
}

// The signature has just the first `count` of a definition's parameters.
spec fn Signature.lists(
  self,
  definition: Definition,
  count: Int,
  listed: [ScopedParameter],
) -> Bool {
  count <= definition.parameters.size
    and @numbers.size == count
    and @first + count <= listed.size
    and (every i in 0..count {
      parameter = definition.parameters[i]
      scoped = listed[@first + i]
      @numbers.get(parameter.name) == @first + i
        and scoped.definition == definition.name
        and scoped.name == parameter.name
        and scoped.declared == parameter.declared
        and scoped.is_exact == parameter.is_exact
        and scoped.has_body == (definition.body is not none)
    })
    and every name, number in @numbers {
      @first <= number < @first + count and definition.parameters[number - @first].name == name
    }
}
