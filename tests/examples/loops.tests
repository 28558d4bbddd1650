// The supertypes that could keep a comparison from ending.
import random
import variance { Definition, InvalidDefinition, Type, infer }
import ../generators/worlds { tangled_world, worlds_per_seed }
import ../helpers/answers { refusal }
import ../helpers/builders {
  binary, collections_and, extending, field, generic, named, of, plain, sink, t,
}
import ../helpers/types { all_inside, definition_in }

test "a type can't extend itself" {
  expect refusal([plain("A", [named("A")])]) == "in A: it extends itself"
}

test "a longer loop is refused too, by a name that's on it" {
  var world: List<Definition> = [
    plain("Below", [named("A")]),
    plain("A", [named("Above"), named("B")]),
    plain("B", [named("A")]),
    plain("Above", []),
  ]

  world.swap(0, each(0..4))
  expect refusal(world) is some("in A: it extends itself" | "in B: it extends itself")
}

test "a diamond isn't a loop, and nor is a type that's its own supertype's argument" {
  expect refusal(collections_and([
    plain("Low", [named("Left"), named("Right"), named("Left")]),
    plain("Left", [named("High")]),
    plain("Right", [named("High")]),
    plain("High", [of("Sink", named("Low"))]),
  ])) is none
}

test "a parameter can't grow round a loop of supertypes, even if it's unused" {
  grown = each(of("List", t()), sink(t()), Type.record([field("x", t())]))
  expect refusal(collections_and([extending("Grow", [of("Sink", of("Grow", grown))])]))
    == "in Grow: T grows each time that it's passed round a loop of supertypes"
}

test "a parameter may go round a loop unchanged, grow off a loop, or grow in a body" {
  world = [
    extending("Set", [of("Sink", of("Set", t()))]),
    extending("Sets", [of("Set", of("List", of("Sets", t())))]),
    generic("Nest", :record([field("next", of("Nest", of("List", t())))])),
  ]

  expect infer(collections_and(world)).variance(each("Set", "Sets", "Nest"), "T") == :unused
}

test "a loop of flows goes by parameters, and may pass through several definitions" {
  a = Type.parameter("A")
  swapping = Definition { ..binary("Swap", none), supertypes: [of("Sink", of("Back", sink(a)))] }
  onto_b = extending("Back", [of("Sink", :instance("Swap", [:top, t()]))])
  onto_a = extending("Back", [of("Sink", :instance("Swap", [t(), :top]))])
  expect refusal(collections_and([swapping, onto_b])) is none
  expect infer(collections_and([onto_a, swapping])) fails InvalidDefinition {
    definition: "Swap",
    problem: :growing_parameter("A"),
  }
}

// A slow model, from the ticket's words. Each arrow is an extension or a flow.
data Arrow { source: (Text, Text), target: (Text, Text), grows: Bool }

fn extensions(world: [Definition]) -> List<Arrow> {
  world.flat_map(owner => owner.supertypes.map(supertype => {
    :instance(name, _) = supertype else panic("a supertype is an instance")
    Arrow { source: (owner.name, ""), target: (name, ""), grows: true }
  }))
}

fn flows(world: [Definition]) -> List<Arrow> {
  var found = List<Arrow>()
  for owner in world {
    for inside in owner.supertypes.flat_map(supertype => all_inside(supertype)) {
      :instance(name, arguments) = inside else continue
      target = definition_in(world, name)
      for index, argument in arguments {
        for part in all_inside(argument) {
          :parameter(parameter) = part else continue
          found.push(Arrow {
            source: (owner.name, parameter),
            target: (name, target.parameters[index].name),
            grows: argument != part,
          })
        }
      }
    }
  }

  found
}

// The sources of the growing arrows that are on a loop.
fn culprits(arrows: [Arrow]) -> List<(Text, Text)> {
  arrows
    .filter(first => {
      var reached = Set.of([first.target]), known = 0
      while reached.size > known {
        known = reached.size
        for arrow in arrows {
          if reached.has(arrow.source) { reached.add(arrow.target) }
        }
      }

      first.grows and reached.has(first.source)
    })
    .map(arrow => arrow.source)
}

type Outcome = accepted | extends_itself | grows

fn check_against_model(world: [Definition]) -> Outcome {
  _ = infer(world) catch e {
    if e.problem is :growing_parameter(parameter) {
      expect culprits(flows(world)).has((e.definition, parameter))
      return :grows
    }

    expect e.problem == :extends_itself and culprits(extensions(world)).has((e.definition, ""))
    return :extends_itself
  }

  expect culprits(extensions(world)).is_empty() and culprits(flows(world)).is_empty()
  :accepted
}

test "just the loops that the model finds are refused, by a name that's on one" (seed: u64) {
  var rng = random.new(seed)
  for _ in 0..worlds_per_seed { _ = check_against_model(tangled_world(edit rng)) }
}

test "the tangled worlds often have each outcome" {
  var rng = random.new(1)
  outcomes = List.filled_by(500, _ => check_against_model(tangled_world(edit rng)))
  for wanted in Outcome.all { expect outcomes.count(outcome => outcome == wanted) >= 50 }
}
