import random
import variance { Definition, Type, Variance, infer }
import ../generators/worlds { random_world, worlds_per_seed }
import ../helpers/builders { cell, generic, of, pair, sink, t, unit }
import ../models/inference { model_variances }
import ./explanations { is_convincing, is_real }

fn complaints(world: [Definition]) -> List<Text> {
  infer(world).violations().map(violation => "{violation}")
}

fn accepted_for(body: Type?) -> List<Variance> {
  Variance.all.filter(declared => complaints([generic("A", body, declared)]).is_empty())
}

test "a declaration is accepted if it allows every use" {
  expect accepted_for(unit()) == [:unused, :produced, :consumed, :both]
  expect accepted_for(t()) == [:produced, :both]
  expect accepted_for(sink(t())) == [:consumed, :both]
  expect accepted_for(cell(t())) == [:both]
  expect accepted_for(cell(of("A", t()))) == Variance.all
  expect accepted_for(none) == Variance.all
}

test "the path leads to the use that offends, past those that don't" {
  body = pair(t(), pair(sink(sink(t())), cell(t())))
  expect complaints([generic("Box", body, :produced)]) == [
    "T is declared produced, but Box consumes T: field second > field second > write to field value",
  ]
}

test "where both directions offend, the use that's shown is a produced one" {
  expect complaints([generic("Box", pair(sink(t()), t()), :unused)])
    == ["T is declared unused, but Box produces T: field second"]
  expect complaints([generic("Box", pair(t(), sink(t())), :unused)])
    == ["T is declared unused, but Box produces T: field first"]
}

test "a wrong declaration doesn't vouch for the types that use it" {
  world = [generic("Outer", of("Inner", t()), :produced), generic("Inner", sink(t()), :produced)]
  expect complaints(world) == [
    "T is declared produced, but Outer consumes T: Inner's T (consumed)",
    "T is declared produced, but Inner consumes T: argument 1",
  ]
}

test "just the declarations that the model rejects are rejected, each with a real use" (seed: u64) {
  var rng = random.new(seed)
  for _ in 0..worlds_per_seed {
    world = random_world(edit rng)
    var rejected = List<(Text, Text, Variance, Variance)>()
    for definition in world {
      for index, inferred in model_variances(world, definition.name) {
        parameter = definition.parameters[index]
        declared = parameter.declared else continue
        if declared != :both and inferred != :unused and inferred != declared {
          rejected.push((definition.name, parameter.name, declared, inferred))
        }
      }
    }

    analysis = infer(world)
    violations = analysis.violations()
    expect violations.map(
      v => (v.use.role.definition, v.use.role.parameter, v.declared, v.inferred)
    ) == rejected
    for violation in violations {
      expect is_real(world, violation.use)
      expect not violation.declared.has(violation.use.role.direction)

      reasons = analysis.explain(violation.use.role)
      expect reasons[0] == violation.use and is_convincing(world, reasons)
    }
  }
}
