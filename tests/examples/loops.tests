// The supertypes that could keep a comparison from ending.
import variance { Definition, InvalidDefinition, Type, infer }
import ../helpers/answers { refusal }
import ../helpers/builders {
  binary, collections_and, extending, field, generic, named, of, plain, sink, t,
}

test "a type can't extend itself" {
  expect refusal([plain("A", [named("A")])]) == "in A: it extends itself"
}

test "a longer loop is refused too, by a name that's on it" {
  var world: List<Definition> = [
    plain("Below", [named("A")]),
    plain("A", [named("Above"), named("B")]),
    plain("B", [named("A")]),
    plain("Above", []),
  ]

  world.swap(0, each(0..4))
  expect refusal(world) is some("in A: it extends itself" | "in B: it extends itself")
}

test "a diamond isn't a loop, and nor is a type that's its own supertype's argument" {
  expect refusal(collections_and([
    plain("Low", [named("Left"), named("Right"), named("Left")]),
    plain("Left", [named("High")]),
    plain("Right", [named("High")]),
    plain("High", [of("Sink", named("Low"))]),
  ])) is none
}

test "a parameter can't grow round a loop of supertypes, even if it's unused" {
  grown = each(of("List", t()), sink(t()), Type.record([field("x", t())]))
  expect refusal(collections_and([extending("Grow", [of("Sink", of("Grow", grown))])]))
    == "in Grow: T grows each time that it's passed round a loop of supertypes"
}

test "a parameter may go round a loop unchanged, grow off a loop, or grow in a body" {
  world = [
    extending("Set", [of("Sink", of("Set", t()))]),
    extending("Sets", [of("Set", of("List", of("Sets", t())))]),
    generic("Nest", :record([field("next", of("Nest", of("List", t())))])),
  ]

  expect infer(collections_and(world)).variance(each("Set", "Sets", "Nest"), "T") == :unused
}

test "a loop of flows goes by parameters, and may pass through several definitions" {
  a = Type.parameter("A")
  swapping = Definition { ..binary("Swap", none), supertypes: [of("Sink", of("Back", sink(a)))] }
  onto_b = extending("Back", [of("Sink", :instance("Swap", [:top, t()]))])
  onto_a = extending("Back", [of("Sink", :instance("Swap", [t(), :top]))])
  expect refusal(collections_and([swapping, onto_b])) is none
  expect infer(collections_and([onto_a, swapping])) fails InvalidDefinition {
    definition: "Swap",
    problem: :growing_parameter("A"),
  }
}
