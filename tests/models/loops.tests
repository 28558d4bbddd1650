// A slow search for the two loops that `infer` refuses, which are a type that extends itself and a
// parameter that grows. It lists every extension and flow, and calls nothing of the package's.
import random
import variance { Definition, infer }
import ../generators/worlds { tangled_world, worlds_per_seed }
import ../helpers/types { all_inside, definition_in }

// Each arrow is an extension or a flow.
data Arrow { source: (Text, Text), target: (Text, Text), grows: Bool }

fn extensions(world: [Definition]) -> List<Arrow> {
  world.flat_map(owner => owner.supertypes.map(supertype => {
    :instance(name, _) = supertype else panic("a supertype is an instance")
    Arrow { source: (owner.name, ""), target: (name, ""), grows: true }
  }))
}

fn flows(world: [Definition]) -> List<Arrow> {
  var found = List<Arrow>()
  for owner in world {
    for inside in owner.supertypes.flat_map(supertype => all_inside(supertype)) {
      :instance(name, arguments) = inside else continue
      target = definition_in(world, name)
      for index, argument in arguments {
        for part in all_inside(argument) {
          :parameter(parameter) = part else continue
          found.push(Arrow {
            source: (owner.name, parameter),
            target: (name, target.parameters[index].name),
            grows: argument != part,
          })
        }
      }
    }
  }

  found
}

// The sources of the growing arrows that are on a loop.
fn culprits(arrows: [Arrow]) -> List<(Text, Text)> {
  arrows
    .filter(first => {
      var reached = Set.of([first.target]), known = 0
      while reached.size > known {
        known = reached.size
        for arrow in arrows {
          if reached.has(arrow.source) { reached.add(arrow.target) }
        }
      }

      first.grows and reached.has(first.source)
    })
    .map(arrow => arrow.source)
}

pub type Outcome = accepted | extends_itself | grows

pub fn check_against_model(world: [Definition]) -> Outcome {
  _ = infer(world) catch e {
    if e.problem is :growing_parameter(parameter) {
      expect culprits(flows(world)).has((e.definition, parameter))
      return :grows
    }

    expect e.problem == :extends_itself and culprits(extensions(world)).has((e.definition, ""))
    return :extends_itself
  }

  expect culprits(extensions(world)).is_empty() and culprits(flows(world)).is_empty()
  :accepted
}

test "just the loops that the model finds are refused, by a name that's on one" (seed: u64) {
  var rng = random.new(seed)
  for _ in 0..worlds_per_seed { _ = check_against_model(tangled_world(edit rng)) }
}
