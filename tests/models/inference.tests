// A slow inference that's written from the spec's words, and calls nothing of the package's.
import random
import variance { Definition, Type, Variance, infer }
import ../generators/worlds { random_world, worlds_per_seed }
import ../helpers/types { definition_in }

// A definition's name, the position of a parameter, and 1 if it's produced or -1 if it's consumed.
type Fact = (Text, Int, Int)

pub fn model_variances(world: [Definition], name: Str) -> List<Variance> {
  variances_from(Set(), world, name)
}

// The directions that a definition's arguments have to fit in.
pub fn model_comparisons(world: [Definition], name: Str) -> List<Variance> {
  var marks = Set<Fact>()
  for definition in world {
    for index, parameter in definition.parameters {
      if parameter.is_exact {
        marks.extend([(definition.name, index, 1), (definition.name, index, -1)])
      }
    }
  }

  variances_from(marks, world, name)
}

fn variances_from(given: Set<Fact>, world: [Definition], name: Str) -> List<Variance> {
  facts = settle(world, given)
  definition = definition_in(world, name)
  List.filled_by(definition.parameters.size, index => {
    match (facts.has((definition.name, index, 1)), facts.has((definition.name, index, -1))) {
      (true, true) => Variance.both
      (true, false) => Variance.produced
      (false, true) => Variance.consumed
      (false, false) => Variance.unused
    }
  })
}

// Walks every definition, again and again, until a whole round finds nothing new.
fn settle(world: [Definition], take facts: Set<Fact>) -> Set<Fact> {
  loop {
    known = facts.size
    for definition in world {
      for supertype in definition.supertypes { walk(edit facts, definition, supertype, 1) }
      if definition.body is some(body) {
        walk(edit facts, definition, body, 1)
        continue
      }

      for index, parameter in definition.parameters {
        declared = parameter.declared else :both
        if declared is :produced | :both { facts.add((definition.name, index, 1)) }
        if declared is :consumed | :both { facts.add((definition.name, index, -1)) }
      }
    }

    if facts.size == known { return facts }
  }
}

fn walk(edit facts: Set<Fact>, owner: Definition, here: Type, sign: Int) {
  match here {
    :base(_) | :top | :bottom => {}
    :parameter(name) => for index, parameter in owner.parameters {
      if parameter.name == name { facts.add((owner.name, index, sign)) }
    }
    :instance(name, arguments) => for index, argument in arguments {
      if facts.has((name, index, 1)) { walk(edit facts, owner, argument, sign) }
      if facts.has((name, index, -1)) { walk(edit facts, owner, argument, -sign) }
    }
    :record(fields) => for field in fields {
      walk(edit facts, owner, field.holds, sign)
      if field.is_writable { walk(edit facts, owner, field.holds, -sign) }
    }
    :variant(alternatives) => for alternative in alternatives {
      for content in alternative.payload { walk(edit facts, owner, content, sign) }
    }
    :function(arguments, returned) => {
      for argument in arguments { walk(edit facts, owner, argument, -sign) }
      walk(edit facts, owner, returned, sign)
    }
  }
}

test "the variances are the model's, whatever order the definitions come in" (seed: u64) {
  var rng = random.new(seed)
  for _ in 0..worlds_per_seed {
    world = random_world(edit rng)
    var shuffled = copy world
    rng.shuffle(edit shuffled)
    in_order = infer(world)
    out_of_order = infer(shuffled)
    for definition in world {
      expected = model_variances(world, definition.name)
      expect in_order.variances(definition.name) == expected
      expect out_of_order.variances(definition.name) == expected
    }
  }
}

test "the random worlds have plenty of each variance" {
  var rng = random.new(1), found = List<Variance>()
  for _ in 0..500 {
    world = random_world(edit rng)
    for definition in world {
      if definition.body is not none { found.append(model_variances(world, definition.name)) }
    }
  }

  for wanted in Variance.all { expect found.count(other => other == wanted) >= 100 }
}
