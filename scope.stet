// Numbers the parameters of all the definitions from 0, and finds them by name.
import ./definitions { ArgumentCount, Definition, InvalidDefinition, Problem }
import ./directions { Variance }

pub type Scope { pub readonly parameters: List<Member>, signatures: Map<Text, Signature> }

// A parameter, together with the definition that it belongs to.
pub data Member { definition: Text, name: Text, declared: Variance?, has_body: Bool }

// A definition's parameters have consecutive numbers, starting from `first`.
pub type Signature { pub readonly first: Size, numbers: Map<Text, Size> }

pub fn Scope.new(definitions: [Definition]) -> Scope fails InvalidDefinition {
  var scope = Scope { parameters: [], signatures: Map() }
  for definition in definitions {
    scope.add(definition) catch problem {
      fail InvalidDefinition { definition: definition.name, problem }
    }
  }

  scope
}

fn Scope.add(edit self, definition: Definition) {
  if @signatures.has(definition.name) { fail Problem.duplicate_type(definition.name) }

  var signature = Signature { first: @parameters.size, numbers: Map() }
  for parameter in definition.parameters {
    name = parameter.name
    if signature.numbers.has(name) { fail Problem.duplicate_parameter(name) }
    signature.numbers[name] = @parameters.size
    @parameters.push(Member {
      definition: definition.name,
      name,
      declared: parameter.declared,
      has_body: definition.body is not none,
    })
  }

  @signatures[definition.name] = signature
}

pub fn Scope.signature(self, name: Str) -> read Signature fails Problem {
  @signatures.get(name) else fail Problem.unknown_type(name)
}

// Returns the number of a type's first parameter, if it takes that many arguments.
pub fn Scope.first_parameter(self, name: Str, argument_count: Size) -> Size fails Problem {
  signature = @signature(name)
  if argument_count != signature.size() {
    count = ArgumentCount { name, expected: signature.size(), found: argument_count }
    fail Problem.wrong_argument_count(count)
  }

  signature.first
}

pub fn Signature.size(self) -> Size { @numbers.size }

pub fn Signature.number(self, parameter: Str) -> Size fails Problem {
  @numbers.get(parameter) else fail Problem.unknown_parameter(parameter)
}
