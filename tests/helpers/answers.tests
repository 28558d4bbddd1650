// Asks the package a question, and returns its answer in a form that's easy to expect.
import variance { Analysis, Definition, InvalidDefinition, Problem, Type, infer }
import ./builders { is_subtype }

// Returns "fits", or else why not, or the mistake that the question is refused for.
pub fn compared(analysis: Analysis, actual: Type, expected: Type) -> Text {
  fits = analysis.fits(actual, expected, is_subtype) catch e { return "refused: {e}" }
  found = analysis.find_misfit(actual, expected, is_subtype)
  expect fits == (found is none)
  if found is some(misfit) { "{misfit}" } else { "fits" }
}

// The message that `infer` refuses some definitions with, or none if it accepts them.
pub fn refusal(world: [Definition]) -> Text? {
  _ = infer(world) catch e { return "{e}" }
  none
}

// What `infer` finds wrong with the definition named Subject. No other may have a mistake.
pub fn problem_in(world: [Definition]) -> Problem? {
  _ = infer(world) catch InvalidDefinition { definition: "Subject", problem } { return problem }

  none
}
