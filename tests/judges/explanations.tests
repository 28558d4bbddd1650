// Judges the paths in explanations and violations, by following them through the definitions.
import random
import variance { Definition, Direction, Role, Step, Type, Use, Variance, infer }
import ../generators/worlds { random_world, worlds_per_seed }
import ../helpers/builders { generic, of, pair, t }
import ../helpers/types { definition_in }

// Follows a path through the definitions as they were written, without the package's help. It has
// to end at the parameter, going the way that it says.
pub fn is_real(world: [Definition], use: Use) -> Bool {
  owner = definition_in(world, use.role.definition)
  parameter = owner.parameters.first_where(p => p.name == use.role.parameter) else return false
  is_consumed = use.role.direction == :consumed
  if use.path == [:hidden] {
    declared = parameter.declared else :both
    opposite = if is_consumed { Variance.produced } else { Variance.consumed }
    return owner.body is none and declared != :unused and declared != opposite
  }

  var start = owner.body, rest = use.path[..]
  if use.path.first() is some(:supertype(name, index)) {
    start = owner.supertypes.get(index)
    rest = use.path[1..]
    if not (start is some(:instance(entered, _)) and entered == name) { return false }
  }

  var here = start else return false
  for step in rest { here = follow(world, here, step) else return false }
  flips = use.path.count(step => {
    step is :write_field(_) | :argument(_) | :through(Role { direction: :consumed, .. })
  })

  here == :parameter(parameter.name) and (flips % 2 == 1) == is_consumed
}

fn follow(world: [Definition], here: Type, step: Step) -> Type? {
  match (here, step) {
    (:record(fields), :read_field(name)) => (try fields.first_where(f => f.name == name)).holds
    (:record(fields), :write_field(name)) =>
      (try fields.first_where(f => f.name == name and f.is_writable)).holds
    (:variant(alternatives), :payload(name, index)) =>
      try (try alternatives.first_where(other => other.name == name)).payload.get(index)
    (:function(arguments, _), :argument(index)) => try arguments.get(index)
    (:function(_, returned), :result) => returned
    (:instance(name, arguments), :through(role)) if role.definition == name => {
      target = definition_in(world, name)
      arguments[try target.parameters.find_where(p => p.name == role.parameter)]
    }
    else => none
  }
}

// Each use is real, is given once, and goes only through roles that later uses show. Each but the
// first is called for by an earlier one.
pub fn is_convincing(world: [Definition], uses_found: [Use]) -> Bool {
  for index, use in uses_found {
    later = uses_found[index + 1..].map(other => other.role)
    if not is_real(world, use) or later.has(use.role) { return false }
    if use.path.any(step => step is :through(role) and not later.has(role)) { return false }
    is_called_for = uses_found[..index].any(earlier => earlier.path.has(:through(use.role)))
    if index > 0 and not is_called_for { return false }
  }

  true
}

test "the judge of explanations refuses false and circular ones" {
  role = Role { definition: "A", parameter: "T", direction: :consumed }
  world = [generic("A", pair(t(), of("A", t())))]
  expect not is_real(world, Use {
    role,
    path: [each(Step.read_field("first"), Step.write_field("first"))],
  })

  circular = Use { role, path: [:read_field("second"), :through(role)] }
  expect is_real(world, circular) and not is_convincing(world, [circular])
}

test "the judge of explanations refuses a true reason that's beside the point" {
  world = [generic("A", t()), generic("B", t())]
  reasons = world.map(owner => Use {
    role: Role { definition: owner.name, parameter: "T", direction: :produced },
    path: [],
  })

  expect is_convincing(world, reasons[..1]) and not is_convincing(world, reasons)
}

test "every direction that's inferred has a real explanation, and no other has one" (seed: u64) {
  var rng = random.new(seed)
  for _ in 0..worlds_per_seed {
    world = random_world(edit rng)
    analysis = infer(world)
    for definition in world {
      for parameter in definition.parameters {
        for direction in Direction.all {
          role = Role { definition: definition.name, parameter: parameter.name, direction }
          reasons = analysis.explain(role)
          expect is_convincing(world, reasons)
          if analysis.variance(definition.name, parameter.name).has(direction) {
            expect reasons[0].role == role
          } else {
            expect reasons.is_empty()
          }
        }
      }
    }
  }
}
