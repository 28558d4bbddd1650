// Infers whether each parameter of mutually recursive types is produced, consumed, both or unused,
// and uses that to decide when one instance can replace another.

pub module

import ./constraints { Constraints }
import ./definitions
import ./directions
import ./scope { Scope }
import ./solver { Solution }

pub type Direction = directions.Direction
pub type Variance = directions.Variance

pub type Definition = definitions.Definition
pub type Parameter = definitions.Parameter
pub type Type = definitions.Type
pub type Field = definitions.Field
pub type Case = definitions.Case

pub type InvalidDefinition = definitions.InvalidDefinition
pub type Problem = definitions.Problem
pub type ArgumentCount = definitions.ArgumentCount

// The variances of a set of definitions.
pub type Analysis { scope: Scope, solution: Solution }

// Gives each parameter the most permissive variance that its uses allow. The definitions may refer
// to each other, in any order. It takes time and memory in proportion to their size.
pub fn infer(types: [Definition]) -> Analysis fails InvalidDefinition {
  names = Scope(types)
  system = Constraints(types, names)
  Analysis { scope: names, solution: solver.solve(system.given, system.rules) }
}

// Returns the variance of each of a type's parameters, in the order that they were written.
pub fn Analysis.variances(self, definition: Str) -> List<Variance> fails Problem {
  signature = @scope.signature(definition)
  List.filled_by(signature.size(), index => @solution.variance(signature.first + index))
}

pub fn Analysis.variance(self, definition: Str, parameter: Str) -> Variance fails Problem {
  @solution.variance(@scope.signature(definition).number(parameter))
}
