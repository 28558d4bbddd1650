// A slow inference that's written from the spec's words, and calls nothing of the package's.
import random
import variance { Definition, Mismatch, Role, Type, Variance, infer }
import ../generators/worlds { random_world, worlds_per_seed }
import ../helpers/builders { Pet, is_a }
import ../helpers/types { definition_in }
import ../judges/explanations { is_convincing, is_real }

// A definition's name, the position of a parameter, and 1 if it's produced or -1 if it's consumed.
type Fact = (Text, Int, Int)

pub fn model_variances(world: [Definition], name: Str) -> List<Variance> {
  variances_from(Set(), world, name)
}

// The directions that a definition's arguments have to fit in.
pub fn model_comparisons(world: [Definition], name: Str) -> List<Variance> {
  var marks = Set<Fact>()
  for definition in world {
    for index, parameter in definition.parameters {
      if parameter.is_exact {
        marks.extend([(definition.name, index, 1), (definition.name, index, -1)])
      }
    }
  }

  variances_from(marks, world, name)
}

fn variances_from(given: Set<Fact>, world: [Definition], name: Str) -> List<Variance> {
  facts = settle(world, given)
  definition = definition_in(world, name)
  List.filled_by(definition.parameters.size, index => {
    match (facts.has((definition.name, index, 1)), facts.has((definition.name, index, -1))) {
      (true, true) => Variance.both
      (true, false) => Variance.produced
      (false, true) => Variance.consumed
      (false, false) => Variance.unused
    }
  })
}

// Walks every definition, again and again, until a whole round finds nothing new.
fn settle(world: [Definition], take facts: Set<Fact>) -> Set<Fact> {
  loop {
    known = facts.size
    for definition in world {
      for supertype in definition.supertypes { walk(edit facts, definition, supertype, 1) }
      if definition.body is some(body) {
        walk(edit facts, definition, body, 1)
        continue
      }

      for index, parameter in definition.parameters {
        declared = parameter.declared else :both
        if declared is :produced | :both { facts.add((definition.name, index, 1)) }
        if declared is :consumed | :both { facts.add((definition.name, index, -1)) }
      }
    }

    if facts.size == known { return facts }
  }
}

fn walk(edit facts: Set<Fact>, owner: Definition, here: Type, sign: Int) {
  match here {
    :base(_) | :top | :bottom => {}
    :parameter(name) => for index, parameter in owner.parameters {
      if parameter.name == name { facts.add((owner.name, index, sign)) }
    }
    :instance(name, arguments) => for index, argument in arguments {
      if facts.has((name, index, 1)) { walk(edit facts, owner, argument, sign) }
      if facts.has((name, index, -1)) { walk(edit facts, owner, argument, -sign) }
    }
    :record(fields) => for field in fields {
      walk(edit facts, owner, field.holds, sign)
      if field.is_writable { walk(edit facts, owner, field.holds, -sign) }
    }
    :variant(alternatives) => for alternative in alternatives {
      for content in alternative.payload { walk(edit facts, owner, content, sign) }
    }
    :function(arguments, returned) => {
      for argument in arguments { walk(edit facts, owner, argument, -sign) }
      walk(edit facts, owner, returned, sign)
    }
  }
}

test "the variances are the model's, whatever order the definitions come in" (seed: u64) {
  var rng = random.new(seed)
  for _ in 0..worlds_per_seed {
    world = random_world(edit rng)
    var shuffled = copy world
    rng.shuffle(edit shuffled)
    in_order = infer(world)
    out_of_order = infer(shuffled)
    for definition in world {
      expected = model_variances(world, definition.name)
      expect in_order.variances(definition.name) == expected
      expect out_of_order.variances(definition.name) == expected
    }
  }
}

test "just the declarations that the model rejects are rejected, each with a real use" (seed: u64) {
  var rng = random.new(seed)
  for _ in 0..worlds_per_seed {
    world = random_world(edit rng)
    var rejected = List<(Text, Text, Variance, Variance)>()
    for definition in world {
      for index, inferred in model_variances(world, definition.name) {
        parameter = definition.parameters[index]
        declared = parameter.declared else continue
        if declared != :both and inferred != :unused and inferred != declared {
          rejected.push((definition.name, parameter.name, declared, inferred))
        }
      }
    }

    analysis = infer(world)
    violations = analysis.violations()
    expect violations.map(
      v => (v.use.role.definition, v.use.role.parameter, v.declared, v.inferred)
    ) == rejected
    for violation in violations {
      expect is_real(world, violation.use)
      expect not violation.declared.has(violation.use.role.direction)

      reasons = analysis.explain(violation.use.role)
      expect reasons[0] == violation.use and is_convincing(world, reasons)
    }
  }
}

test "a mismatch is the first test that fails, and is explained if a use calls for it" (seed: u64) {
  var rng = random.new(seed)
  for _ in 0..worlds_per_seed {
    world = random_world(edit rng)
    analysis = infer(world)
    for definition in world {
      // Most arguments are the same on both sides, so that later ones get to be the first mismatch.
      actual = definition.parameters.map(_ => Pet.all[rng.below(3)])
      expected = actual.map(pet => if rng.below(2) == 0 { pet } else { Pet.all[rng.below(3)] })
      var failed = List<Mismatch>()
      for index, compared in model_comparisons(world, definition.name) {
        parameter = definition.parameters[index].name
        role = Role { definition: definition.name, parameter, direction: :produced }
        if compared is :produced | :both and not is_a(actual[index], expected[index]) {
          failed.push(Mismatch { index, role })
        }

        if compared is :consumed | :both and not is_a(expected[index], actual[index]) {
          failed.push(Mismatch { index, role: Role { ..role, direction: :consumed } })
        }
      }

      found = analysis.find_mismatch(definition.name, actual, expected, is_a)
      expect found == failed.first()
      if found is some(mismatch) {
        role = mismatch.role
        is_used = model_variances(world, definition.name)[mismatch.index].has(role.direction)
        expect analysis.explain(role).first()?.role == if is_used { role } else { none }
      }
    }
  }
}
