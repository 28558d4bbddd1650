// Small sets of valid definitions that refer to each other at random.
import random { Rng }
import variance { Case, Definition, Field, Parameter, Type, Variance }

// Generated tests try this many worlds for each seed.
pub const worlds_per_seed = 20

pub fn random_world(edit rng: Rng) -> List<Definition> {
  var world = List<Definition>()
  for index in 0..1 + rng.below(5) {
    var parameters = List<Parameter>()
    for position in 0..rng.below(4) {
      parameters.push(Parameter { name: "P{position}", declared: Variance.all.get(rng.below(6)) })
    }

    world.push(Definition { name: "D{index}", parameters, body: none })
  }

  for index in 0..world.size {
    if rng.below(8) == 0 { continue }
    body = random_type(edit rng, world, world[index], 1 + rng.below(3))
    world[index].body = body
  }

  world
}

fn random_type(edit rng: Rng, world: [Definition], owner: Definition, depth: Int) -> Type {
  if depth == 0 or rng.below(6) == 0 {
    parameter = owner.parameters.get(rng.below(owner.parameters.size + 1)) else return :base("Int")
    return :parameter(parameter.name)
  }

  target = world[rng.below(world.size)]
  shape = rng.below(7)
  var parts = List<Type>()
  for _ in 0..if shape >= 4 { target.parameters.size } else { 1 + rng.below(3) } {
    parts.push(random_type(edit rng, world, owner, depth - 1))
  }

  match shape {
    0 => {
      var fields = List<Field>()
      for index, holds in parts {
        fields.push(Field { name: "f{index}", holds, is_writable: rng.below(4) == 0 })
      }

      :record(fields)
    }
    1 => :variant([
      Case { name: "a", payload: parts[..1] },
      Case { name: "b", payload: parts[1..] },
    ])
    2 => :function(parts[1..], parts[0])
    3 => :function(parts, :base("Int"))
    else => :instance(target.name, parts)
  }
}
