// Small random hierarchies, and types to compare in them that are alike enough to fit often.
import random { Rng }
import variance { Case, Definition, Field, Parameter, Type, infer }
import ../helpers/builders { cell, field, generic, of, sink, t }
import ../helpers/types { all_inside, own_instance, parts_of, supertypes_of }
import ../models/fitting { Model }
import ../models/inference { model_comparisons, model_variances }
import ./worlds { random_world, sometimes_add_marks }

const bases: List<Text> = ["Kitten", "Cat", "Animal", "Beast"]

// This is transitive. Animal and Beast fit each other, so a writable field needn't stay the same.
pub fn is_kind_of(a: Str, b: Str) -> Bool {
  b is "Animal" | "Beast" or (a == "Kitten" and b == "Cat")
}

// Supertypes' arguments may mention any definition, so questions often lead back to themselves.
pub fn random_hierarchy(edit rng: Rng) -> List<Definition> {
  loop {
    var world: List<Definition> = [
      generic("Sink", sink(t())),
      generic("Box", [t(), cell(t())][rng.below(2)]),
    ]
    for index in 0..3 {
      parameters = List.filled_by(rng.below(3), n => Parameter {
        name: "P{n}",
        declared: variance.Variance.all.get(rng.below(5)),
      })

      world.push(Definition { name: "D{index}", parameters, body: none })
    }

    for index in 2..world.size {
      names = world[index].parameters.map(parameter => parameter.name)
      if rng.below(4) > 0 {
        world[index].body = random_type(edit rng, world, names, rng.below(2))
      }

      for _ in 0..1 + rng.below(2) {
        supertype =
          random_instance(edit rng, world[rng.below(index)], world, names, 1 + rng.below(3))
        world[index].supertypes.push(supertype)
      }

      if rng.below(2) == 0 {
        supertype = knot(edit rng, world[index])
        world[index].supertypes.push(supertype)
      }
    }

    sometimes_add_marks(edit rng, edit world)
    _ = infer(world) catch variance.InvalidDefinition { problem: :growing_parameter(_), .. } {
      continue
    }

    return world
  }
}

// A supertype Sink<{ a: Sink<X>, b: … }>, where X is { a: the owner, b: … }. Whether the owner fits
// Sink<X> then leads back to itself, and also depends on the fields b.
fn knot(edit rng: Rng, owner: Definition) -> Type {
  inner = of("Sink", beside_a_base(edit rng, own_instance(owner)))
  of("Sink", beside_a_base(edit rng, inner))
}

fn beside_a_base(edit rng: Rng, whole: Type) -> Type {
  :record([field("a", whole), field("b", :base(bases[rng.below(bases.size)]))])
}

fn random_instance(
  edit rng: Rng,
  target: Definition,
  world: [Definition],
  names: [Text],
  depth: Int,
) -> Type {
  :instance(target.name, target.parameters.map(_ => random_type(edit rng, world, names, depth - 1)))
}

fn random_type(edit rng: Rng, world: [Definition], names: [Text], depth: Int) -> Type {
  if depth <= 0 {
    if rng.below(2) == 0 and names.get(rng.below(2)) is some(name) { return :parameter(name) }
    own = world[2 + rng.below(3)]
    if rng.below(2) == 0 and own.parameters.is_empty() { return :instance(own.name, []) }
    if rng.below(5) == 0 { return [Type.top, Type.bottom][rng.below(2)] }
    return :base(bases[rng.below(bases.size)])
  }

  var labels: List<Text> = ["a", "b", "c"]
  rng.shuffle(edit labels)
  labels.truncate(rng.below(4))
  match rng.below(8) {
    0 => :record(labels.map(name => Field {
      name,
      holds: random_type(edit rng, world, names, depth - 1),
      is_writable: rng.below(3) == 0,
    }))
    1 => :variant(labels.map(name => Case {
      name,
      payload: List.filled_by(rng.below(3), _ => random_type(edit rng, world, names, depth - 1)),
    }))
    2 => {
      arguments = List.filled_by(rng.below(3), _ => random_type(edit rng, world, names, depth - 1))
      :function(arguments, random_type(edit rng, world, names, depth - 1))
    }
    3 | 4 | 5 => random_instance(edit rng, world[0], world, names, depth)
    else => random_instance(edit rng, world[rng.below(world.size)], world, names, depth)
  }
}

// Each type after the first two is made from an earlier one.
pub fn related_types(edit rng: Rng, world: [Definition]) -> List<Type> {
  var types: List<Type> = [
    random_instance(edit rng, world[2 + rng.below(3)], world, [], 2),
    random_type(edit rng, world, [], 2),
  ]

  for supertype in supertypes_of(world, types[0]) {
    types.push(instance_inside(edit rng, supertype))
  }

  while types.size < 12 {
    earlier = types[rng.below(types.size)]
    next = if rng.below(6) == 0 {
      part_of(edit rng, earlier)
    } else {
      varied(edit rng, world, earlier)
    }

    types.push(next)
  }

  types
}

fn part_of(edit rng: Rng, whole: Type) -> Type { rng.choice(parts_of(whole)) else whole }

fn instance_inside(edit rng: Rng, whole: Type) -> Type {
  rng.choice(all_inside(whole).filter(part => part is :instance(_, _))) else whole
}

// The same type, but for a few small changes at any depth.
fn varied(edit rng: Rng, world: [Definition], whole: Type) -> Type {
  if rng.below(12) == 0 { return random_type(edit rng, world, [], rng.below(2)) }
  match whole {
    :top | :bottom | :parameter(_) => whole
    :base(_) => if rng.below(2) == 0 { whole } else { :base(bases[rng.below(bases.size)]) }
    :instance(name, arguments) => {
      if rng.below(2) == 0 and rng.choice(supertypes_of(world, whole)) is some(parent) {
        return if rng.below(2) == 0 { parent } else { instance_inside(edit rng, parent) }
      }

      :instance(name, all_varied(edit rng, world, arguments))
    }
    :record(fields) => :record(most_of(edit rng, fields).map(other => Field {
      name: other.name,
      holds: varied(edit rng, world, other.holds),
      is_writable: other.is_writable != (rng.below(6) == 0),
    }))
    :variant(alternatives) => :variant(most_of(edit rng, alternatives).map(other => Case {
      name: other.name,
      payload: all_varied(edit rng, world, most_of(edit rng, other.payload)),
    }))
    :function(arguments, returned) => :function(
      all_varied(edit rng, world, most_of(edit rng, arguments)),
      varied(edit rng, world, returned),
    )
  }
}

fn all_varied(edit rng: Rng, world: [Definition], types: [Type]) -> List<Type> {
  types.map(whole => varied(edit rng, world, whole))
}

fn most_of<T: Copy>(edit rng: Rng, items: [T]) -> List<T> { items.filter(_ => rng.below(8) > 0) }

// The same definitions, with everything that has no order of its own in another.
pub fn reordered_world(edit rng: Rng, world: [Definition]) -> List<Definition> {
  shuffled(edit rng, world.map(owner => Definition {
    ..owner,
    supertypes: shuffled(edit rng, all_reordered(edit rng, owner.supertypes)),
    body: owner.body.map(body => reordered(edit rng, body)),
  }))
}

pub fn reordered(edit rng: Rng, whole: Type) -> Type {
  match whole {
    :top | :bottom | :base(_) | :parameter(_) => whole
    :instance(name, arguments) => :instance(name, all_reordered(edit rng, arguments))
    :record(fields) => :record(shuffled(edit rng, fields.map(field => Field {
      ..field,
      holds: reordered(edit rng, field.holds),
    })))
    :variant(alternatives) => :variant(shuffled(edit rng, alternatives.map(other => Case {
      ..other,
      payload: all_reordered(edit rng, other.payload),
    })))
    :function(arguments, returned) =>
      :function(all_reordered(edit rng, arguments), reordered(edit rng, returned))
  }
}

fn all_reordered(edit rng: Rng, types: [Type]) -> List<Type> {
  types.map(whole => reordered(edit rng, whole))
}

fn shuffled<T>(edit rng: Rng, take items: List<T>) -> List<T> {
  rng.shuffle(edit items)
  items
}

test "the random comparisons often fit, lead back to themselves, and end in each clash" {
  var rng = random.new(1), outcomes = Map<Text, Int>()
  for _ in 0..300 {
    world = random_hierarchy(edit rng)
    analysis = infer(world)
    types = related_types(edit rng, world)
    var model = Model(world)
    for actual in types {
      for expected in types {
        if actual == expected { continue }
        model.loops_met = 0
        verdict = if model.fits(actual, expected) { "fits" } else { "doesn't fit" }
        outcomes.increment(if model.loops_met > 0 { "{verdict} after a loop" } else { verdict })
        misfit = analysis.find_misfit(actual, expected, is_kind_of) else continue
        if misfit.path.any(step => step is :supertype(_, _)) {
          outcomes.increment("by a supertype")
        }

        outcomes.increment(match misfit.clash {
          :bases(_, _) => "bases"
          :definitions(_, _) => "definitions"
          :forms(_, _) => "forms"
          :missing_field(_) => "missing field"
          :read_only_field(_) => "read-only field"
          :missing_case(_) => "missing case"
          :value_counts(_, _, _) => "value counts"
          :argument_counts(_, _) => "argument counts"
          :parameters(_, _) => panic("a comparison refuses parameters")
        })
      }
    }
  }

  expect outcomes.size == 13 and outcomes.all((_, count) => count >= 50)
}

test "in the random definitions, a mark often reaches a parameter that has none" {
  var rng = random.new(1), reached = 0
  is_hierarchy = each(true, false)
  for _ in 0..500 {
    world = if is_hierarchy { random_hierarchy(edit rng) } else { random_world(edit rng) }
    for owner in world {
      (used, ways) = (model_variances(world, owner.name), model_comparisons(world, owner.name))
      for index, parameter in owner.parameters {
        if not parameter.is_exact and ways[index] != used[index] { reached += 1 }
      }
    }
  }

  expect reached >= 50
}
