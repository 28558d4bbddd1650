// Small sets of valid definitions that refer to each other at random.
import random { Rng }
import variance { Case, Definition, Field, Parameter, Type, Variance }
import ../models/inference { model_variances }
import ../models/loops { Outcome, check_against_model }

// Generated tests try this many worlds for each seed.
pub const worlds_per_seed = 30

pub fn random_world(edit rng: Rng) -> List<Definition> {
  var world = if rng.below(3) == 0 { wide_world(edit rng) } else { narrow_world(edit rng) }
  if rng.below(2) == 0 { add_supertypes(edit rng, edit world) }
  sometimes_add_marks(edit rng, edit world)
  world
}

// Half of the worlds get no mark at all, since those are solved only once.
pub fn sometimes_add_marks(edit rng: Rng, edit world: List<Definition>) {
  if rng.below(2) == 0 { return }
  for edit definition in world {
    for edit parameter in definition.parameters { parameter.is_exact = rng.below(3) == 0 }
  }
}

// A definition's supertypes mention only the definitions before it, so they make no loop.
fn add_supertypes(edit rng: Rng, edit world: List<Definition>) {
  for index in 1..world.size {
    for _ in 0..rng.below(3) {
      supertype = random_instance(edit rng, world[rng.below(index)], world[..index], world[index])
      world[index].supertypes.push(supertype)
    }
  }
}

// These definitions may have loops that `infer` refuses, though they have no other mistake.
pub fn tangled_world(edit rng: Rng) -> List<Definition> {
  var world = narrow_world(edit rng)
  for index in 0..world.size {
    for _ in 0..rng.below(4) {
      choices = if rng.below(12) == 0 { world.size } else { index }
      if choices == 0 { continue }

      // Half of them mention no type but their owner, which makes short loops common.
      mentioned = if rng.below(2) == 0 { world[..] } else { world[index..index + 1] }
      supertype = random_instance(edit rng, world[rng.below(choices)], mentioned, world[index])
      world[index].supertypes.push(supertype)
    }
  }

  rng.shuffle(edit world)
  world
}

fn random_instance(
  edit rng: Rng,
  target: Definition,
  world: [Definition],
  owner: Definition,
) -> Type {
  arguments = target.parameters.map(_ => random_type(edit rng, world, owner, rng.below(3)))
  :instance(target.name, arguments)
}

// Few parameters and short lists, so that uses often meet.
fn narrow_world(edit rng: Rng) -> List<Definition> {
  var world = List<Definition>()
  for index in 0..1 + rng.below(5) {
    var parameters = List<Parameter>()
    for position in 0..rng.below(4) {
      parameters.push(Parameter { name: "P{position}", declared: Variance.all.get(rng.below(6)) })
    }

    world.push(Definition { name: "D{index}", parameters, body: none })
  }

  for index in 0..world.size {
    if rng.below(8) == 0 { continue }
    body = random_type(edit rng, world, world[index], 1 + rng.below(3))
    world[index].body = body
  }

  world
}

fn random_type(edit rng: Rng, world: [Definition], owner: Definition, depth: Int) -> Type {
  if depth == 0 or rng.below(6) == 0 {
    parameter = owner.parameters.get(rng.below(owner.parameters.size + 1))
      else return [Type.base("Int"), Type.base("Int"), Type.top, Type.bottom][rng.below(4)]

    return :parameter(parameter.name)
  }

  target = world[rng.below(world.size)]
  shape = rng.below(7)
  var parts = List<Type>()
  for _ in 0..if shape >= 4 { target.parameters.size } else { 1 + rng.below(3) } {
    parts.push(random_type(edit rng, world, owner, depth - 1))
  }

  match shape {
    0 => {
      var fields = List<Field>()
      for index, holds in parts {
        fields.push(Field { name: "f{index}", holds, is_writable: rng.below(4) == 0 })
      }

      :record(fields)
    }
    1 => :variant([
      Case { name: "a", payload: parts[..1] },
      Case { name: "b", payload: parts[1..] },
    ])
    2 => :function(parts[1..], parts[0])
    3 => :function(parts, :base("Int"))
    else => :instance(target.name, parts)
  }
}

// Lists of every kind are from 0 to 6 long, and names are in no order. Most parts hold no
// parameter, so that a use which is missed is seldom made up for by another.
fn wide_world(edit rng: Rng) -> List<Definition> {
  var world = List<Definition>()
  for name in random_names(edit rng).first_items(3) {
    var parameters = List<Parameter>()
    for parameter in random_names(edit rng) {
      parameters.push(Parameter { name: parameter, declared: Variance.all.get(rng.below(6)) })
    }

    world.push(Definition { name, parameters, body: none })
  }

  for index in 0..world.size {
    if rng.below(4) == 0 { continue }
    body = wide_type(edit rng, world, world[index], 2)
    world[index].body = body
  }

  world
}

// Types, parameters, fields and cases all draw on the same names.
fn random_names(edit rng: Rng) -> List<Text> {
  var names: List<Text> = ["a", "A", "b", "ab", "Int", ""]
  rng.shuffle(edit names)
  names.truncate(rng.below(7))
  names
}

fn wide_type(edit rng: Rng, world: [Definition], owner: Definition, depth: Int) -> Type {
  match rng.below(4) {
    0 => {
      var fields = List<Field>()
      for name in random_names(edit rng) {
        holds = wide_part(edit rng, world, owner, depth)
        fields.push(Field { name, holds, is_writable: rng.below(4) == 0 })
      }

      :record(fields)
    }
    1 => {
      var alternatives = List<Case>()
      for name in random_names(edit rng) {
        count = rng.below(7)
        alternatives.push(Case { name, payload: wide_parts(edit rng, world, owner, depth, count) })
      }

      :variant(alternatives)
    }
    2 => {
      count = rng.below(7)
      arguments = wide_parts(edit rng, world, owner, depth, count)
      :function(arguments, wide_part(edit rng, world, owner, depth))
    }
    else => {
      target = world[rng.below(world.size)]
      :instance(target.name, wide_parts(edit rng, world, owner, depth, target.parameters.size))
    }
  }
}

fn wide_parts(
  edit rng: Rng,
  world: [Definition],
  owner: Definition,
  depth: Int,
  count: Size,
) -> List<Type> {
  List.filled_by(count, _ => wide_part(edit rng, world, owner, depth))
}

fn wide_part(edit rng: Rng, world: [Definition], owner: Definition, depth: Int) -> Type {
  if depth > 1 and rng.below(6) == 0 { return wide_type(edit rng, world, owner, depth - 1) }
  parameter =
    owner.parameters.get(rng.below(3 * owner.parameters.size + 1)) else return :base("Int")

  :parameter(parameter.name)
}

test "the random worlds have plenty of each variance" {
  var rng = random.new(1), found = List<Variance>()
  for _ in 0..500 {
    world = random_world(edit rng)
    for definition in world {
      if definition.body is not none { found.append(model_variances(world, definition.name)) }
    }
  }

  for wanted in Variance.all { expect found.count(other => other == wanted) >= 100 }
}

test "the tangled worlds often have each outcome" {
  var rng = random.new(1)
  outcomes = List.filled_by(500, _ => check_against_model(tangled_world(edit rng)))
  for wanted in Outcome.all { expect outcomes.count(outcome => outcome == wanted) >= 50 }
}
