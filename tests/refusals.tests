// The supertypes that could keep a comparison from ending.
import variance { Definition, InvalidDefinition, infer }
import ./builders { collections_and, named, of, plain }

fn refusal(world: [Definition]) -> InvalidDefinition? {
  _ = infer(collections_and(world)) catch e { return e }
  none
}

test "a type can't extend itself" {
  expect "{try refusal([plain("A", [named("A")])])}" == "in A: it extends itself"
}

test "a longer loop is refused too, by a name that's on it" {
  var world: List<Definition> = [
    plain("Below", [named("A")]),
    plain("A", [named("Above"), named("B")]),
    plain("B", [named("A")]),
    plain("Above", []),
  ]

  world.swap(0, each(0..4))
  refused = try refusal(world)
  expect refused.problem == :extends_itself and refused.definition is "A" | "B"
}

test "a diamond isn't a loop, and nor is a type that's its own supertype's argument" {
  expect refusal([
    plain("Low", [named("Left"), named("Right"), named("Left")]),
    plain("Left", [named("High")]),
    plain("Right", [named("High")]),
    plain("High", [of("Sink", named("Low"))]),
  ]) is none
}
