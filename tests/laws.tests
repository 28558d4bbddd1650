// Rules that relate several of the package's answers, on random definitions. They need no model.
import random
import variance { Definition, Direction, Parameter, Role, infer }
import ./generators/families { is_next_to, random_family }
import ./generators/hierarchies {
  is_kind_of, random_hierarchy, related_types, reordered, reordered_world,
}
import ./generators/worlds { random_world, sometimes_add_marks, tangled_world, worlds_per_seed }

test "if A fits B and B fits C, then A fits C" (seed: u64) {
  var rng = random.new(seed)
  world = random_hierarchy(edit rng)
  analysis = infer(world)
  types = related_types(edit rng, world)
  fits = types.map(a => types.map(b => analysis.fits(a, b, is_kind_of)))
  for a in 0..types.size {
    for b in 0..types.size {
      for c in 0..types.size { expect fits[a][c] or not fits[a][b] or not fits[b][c] }
    }
  }
}

test "no order of definitions, supertypes, fields or cases changes what fits" (seed: u64) {
  var rng = random.new(seed)
  world = random_hierarchy(edit rng)
  (analysis, other) = (infer(world), infer(reordered_world(edit rng, world)))
  types = related_types(edit rng, world)
  for actual in types {
    for expected in types {
      expect other.fits(reordered(edit rng, actual), reordered(edit rng, expected), is_kind_of)
        == analysis.fits(actual, expected, is_kind_of)
    }
  }
}

test "no order of definitions, supertypes, fields or cases changes what's reported" (seed: u64) {
  var rng = random.new(seed)
  for _ in 0..5 {
    world = random_family(edit rng)
    (analysis, other) = (infer(world), infer(reordered_world(edit rng, world)))
    for owner in world {
      expect (analysis.find_contradiction(owner.name, is_next_to) is none)
        == (other.find_contradiction(owner.name, is_next_to) is none)
    }
  }
}

// All that `infer` reports about some definitions, or else why it refuses them.
fn report(world: [Definition]) -> List<Text> {
  analysis = infer(world) catch e { return ["{e}"] }
  var lines = analysis.violations().map(violation => "{violation} ({violation.inferred.name})")
  for owner in world {
    for parameter in owner.parameters {
      lines.push(analysis.variance(owner.name, parameter.name).name)
      for direction in Direction.all {
        role = Role { definition: owner.name, parameter: parameter.name, direction }
        lines.append(analysis.explain(role).map(use => "{use}"))
      }
    }
  }

  lines
}

test "marks change no variance, explanation, violation or refusal" (seed: u64) {
  var rng = random.new(seed)
  for at in 0..worlds_per_seed {
    var world = if at % 3 == 0 { tangled_world(edit rng) } else { random_world(edit rng) }
    sometimes_add_marks(edit rng, edit world)
    unmarked = world.map(owner => Definition {
      ..owner,
      parameters: owner.parameters.map(parameter => Parameter { ..parameter, is_exact: false }),
    })

    expect report(world) == report(unmarked)
  }
}
