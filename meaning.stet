// Says what the package's answers mean, in terms of the definitions as they were written. Nothing
// here runs, and nothing here calls the code that it judges.
import ./definitions { Case, Definition, Field, Type }

pub spec fn definition_named(types: [Definition], name: Str) -> Definition? {
  types.first_where(definition => definition.name == name)
}

pub spec fn body_of(types: [Definition], name: Str) -> Type? {
  (try definition_named(types, name)).body
}

// Whether there's no mistake anywhere in the definitions.
pub spec fn is_valid(types: [Definition]) -> Bool {
  has_distinct_names(types) and every definition in types { has_valid_body(types, definition) }
}

// No two types have the same name, and nor do two parameters of one type.
pub spec fn has_distinct_names(types: [Definition]) -> Bool {
  (every j in 0..types.size {
    every i in 0..j { types[i].name != types[j].name }
  }) and every definition in types { has_distinct_parameters(definition) }
}

pub spec fn has_distinct_parameters(definition: Definition) -> Bool {
  parameters = definition.parameters
  every j in 0..parameters.size {
    every i in 0..j { parameters[i].name != parameters[j].name }
  }
}

pub spec fn has_valid_body(types: [Definition], owner: Definition) -> Bool {
  body = owner.body else return true
  is_valid_throughout(types, owner, body)
}

pub spec fn is_valid_throughout(types: [Definition], owner: Definition, here: Type) -> Bool {
  is_valid_at_top(types, owner, here) and match here {
    :base(_) | :parameter(_) => true
    :instance(_, arguments) => every part in arguments { is_valid_throughout(types, owner, part) }
    :record(fields) => every field in fields { is_valid_throughout(types, owner, field.holds) }
    :variant(alternatives) => every alternative in alternatives {
      every part in alternative.payload { is_valid_throughout(types, owner, part) }
    }
    :function(arguments, returned) => is_valid_throughout(types, owner, returned)
      and every part in arguments { is_valid_throughout(types, owner, part) }
  }
}

// Whether a type has no mistake of its own, whatever its parts are.
pub spec fn is_valid_at_top(types: [Definition], owner: Definition, here: Type) -> Bool {
  match here {
    :base(_) | :function(_, _) => true
    :parameter(name) => any parameter in owner.parameters { parameter.name == name }
    :instance(name, arguments) => any target in types {
      target.name == name and target.parameters.size == arguments.size
    }
    :record(fields) => has_distinct_fields(fields)
    :variant(alternatives) => has_distinct_cases(alternatives)
  }
}

pub spec fn has_distinct_fields(fields: [Field]) -> Bool {
  every j in 0..fields.size {
    every i in 0..j { fields[i].name != fields[j].name }
  }
}

pub spec fn has_distinct_cases(alternatives: [Case]) -> Bool {
  every j in 0..alternatives.size {
    every i in 0..j { alternatives[i].name != alternatives[j].name }
  }
}
