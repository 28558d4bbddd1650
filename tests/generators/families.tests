// Small random families of definitions, whose members often have one name and nearly agree.
import random { Rng }
import variance { Case, Contradiction, Definition, Field, Parameter, Type, Variance, infer }
import ../helpers/builders { of, sink }
import ./hierarchies { is_kind_of, random_hierarchy, related_types }

// The family is M0 to M4. Their members may hold types from a hierarchy, whose definitions come
// first.
pub fn random_family(edit rng: Rng) -> List<Definition> {
  var world = random_hierarchy(edit rng)

  // With so few, members often hold the same type. One base is named as a parameter is.
  others = match rng.below(4) {
    0 => related_types(edit rng, world).last_items(3).map(whole => whole)
    1 => ["Cat", "Animal", "Beast"].map(name => Type.base(name))
    2 => ["Animal", "Beast", "P0"].map(name => Type.base(name))
    else => List.filled_by(2, _ => [Type.top, Type.bottom, Type.base("Cat")][rng.below(3)])
  }

  first = world.size
  for index in 0..5 {
    parameters = List.filled_by(rng.below(3), n => Parameter {
      name: "P{n}",
      declared: Variance.all.get(rng.below(5)),
      is_exact: rng.below(8) == 0,
    })

    choices = others + parameters.map(parameter => Type.parameter(parameter.name))
    supertypes = List.filled_by(min(index, 1 + rng.below(2)), _ => {
      parent = world[first + rng.below(index)]
      Type.instance(parent.name, parent.parameters.map(_ => one_of(edit rng, choices)))
    })

    body = random_body(edit rng, choices)
    world.push(Definition { name: "M{index}", parameters, supertypes, body })
  }

  world
}

fn random_body(edit rng: Rng, choices: [Type]) -> Type? {
  match rng.below(8) {
    0 => none
    1 => one_of(edit rng, choices)
    2 => {
      var alternatives = List<Case>()
      for name in ["a", "b"] {
        if rng.below(4) > 0 {
          alternatives.push(Case { name, payload: [one_of(edit rng, choices)] })
        }
      }

      :variant(alternatives)
    }
    else => {
      // A field with an empty name is still not the member with no name.
      var fields = List<Field>()
      for name in ["a", ""] {
        if rng.below(2) == 0 { continue }
        fields.push(Field {
          name,
          holds: one_of(edit rng, choices),
          is_writable: rng.below(2) == 0,
        })
      }

      :record(fields)
    }
  }
}

fn one_of(edit rng: Rng, choices: [Type]) -> Type {
  choice = choices[rng.below(choices.size)]
  match rng.below(12) {
    0 => sink(choice)
    1 => of("Box", choice)
    else => choice
  }
}

// This isn't transitive, so two members that fit a third needn't fit each other.
pub fn is_next_to(a: Str, b: Str) -> Bool { a == "Animal" or b == "Animal" }

test "the random families are often consistent, and often have each kind of contradiction" {
  var rng = random.new(1), outcomes = Map<Text, Int>()
  for _ in 0..400 {
    world = random_family(edit rng)
    analysis = infer(world)
    for owner in world.last_items(3) {
      found = analysis.find_contradiction(owner.name, is_kind_of)
      outcomes.increment(match found {
        none => "consistent"
        some(Contradiction { subject: :parameter(_, _), .. }) => "two arguments"
        some(Contradiction { subject: :body, .. }) => "own body"
        some(shown) => if shown.actual.is_empty() { "own field" } else { "two inherited fields" }
      })
    }
  }

  expect outcomes.size == 5 and outcomes.all((_, count) => count >= 40)
}
