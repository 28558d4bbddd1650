// Says what the package's answers mean, in terms of the definitions as they were written. Nothing
// here runs, and nothing here calls the code that it judges.
import ./definitions { Definition, Type }

pub spec fn definition_named(types: [Definition], name: Str) -> Definition? {
  types.first_where(definition => definition.name == name)
}

// No two types have the same name, and nor do two parameters of one type.
pub spec fn has_distinct_names(types: [Definition]) -> Bool {
  (every j in 0..types.size {
    every i in 0..j { types[i].name != types[j].name }
  }) and every definition in types { has_distinct_parameters(definition) }
}

pub spec fn has_distinct_parameters(definition: Definition) -> Bool {
  parameters = definition.parameters
  every j in 0..parameters.size {
    every i in 0..j { parameters[i].name != parameters[j].name }
  }
}
