// Judges replacements without inferring any variance. Both instances are unfolded side by side, in
// search of a place where some animal would be handed to code that needs a cat.
import random { Rng }
import variance { Definition, Type, infer }
import ../generators/worlds { random_world, worlds_per_seed }
import ../helpers/types { definition_in, parts_of, substitute }

// A type that applies itself to ever larger arguments unfolds forever, so the search may give up.
type Verdict = safe | goes_wrong | gave_up

// A value of the first type is used as one of the second.
type Flow = (Type, Type)

fn base_fits(a: Type, b: Type) -> Bool { a == b or b == :base("Animal") }

fn judge(world: [Definition], actual: Type, expected: Type) -> Verdict {
  var flows = Deque<Flow>(), seen = Set<Flow>()
  flows.push_back((actual, expected))
  while flows.pop_front() is some((a, b)) {
    if a == b or not seen.add((a, b)) { continue }
    if a is :base(_) and not base_fits(a, b) { return :goes_wrong }
    if seen.size > 100 or size_of(a) > 60 { return :gave_up }
    for flow in inner_flows(world, a, b) { flows.push_back(flow) }
  }

  :safe
}

// The two types always have the same shape, and differ only in their base types.
fn inner_flows(world: [Definition], a: Type, b: Type) -> List<Flow> {
  var flows = List<Flow>()
  others = parts_of(b)
  for index, part in parts_of(a) {
    forward = (part, others[index])
    backward = (others[index], part)
    match a {
      :record(fields) if fields[index].is_writable => flows.extend([forward, backward])
      :function(arguments, _) if index < arguments.size => flows.push(backward)
      :instance(name, arguments) => {
        definition = definition_in(world, name)
        return member_flows(definition, arguments, others)
      }
      else => flows.push(forward)
    }
  }

  flows
}

// An instance has the members of its body, and those that it inherits. An exact argument has to
// stand in for the other each way, wherever the unfolding meets it.
fn member_flows(definition: Definition, actual: [Type], expected: [Type]) -> List<Flow> {
  var members = copy definition.supertypes
  if definition.body is some(body) { members.push(body) }
  var flows = members.map(member => {
    (substitute(member, definition, actual), substitute(member, definition, expected))
  })

  if definition.body is none {
    for index, parameter in definition.parameters {
      declared = parameter.declared else :both
      if declared is :produced | :both { flows.push((actual[index], expected[index])) }
      if declared is :consumed | :both { flows.push((expected[index], actual[index])) }
    }
  }

  for index, parameter in definition.parameters {
    if parameter.is_exact {
      flows.extend([(actual[index], expected[index]), (expected[index], actual[index])])
    }
  }

  flows
}

fn size_of(whole: Type) -> Int { 1 + parts_of(whole).sum(part => size_of(part)) }

fn random_pets(edit rng: Rng, count: Size) -> List<Type> {
  List.filled_by(count, _ => Type.base(["Animal", "Cat", "Dog"][rng.below(3)]))
}

// Tries a replacement for each definition of some random worlds, and returns the verdicts.
fn try_replacements(seed: u64, world_count: Int) -> List<Verdict> {
  var rng = random.new(seed), verdicts = List<Verdict>()
  for _ in 0..world_count {
    world = random_world(edit rng)
    analysis = infer(world)
    for definition in world {
      name = definition.name
      actual = random_pets(edit rng, definition.parameters.size)
      expected = random_pets(edit rng, definition.parameters.size)
      verdict = judge(world, :instance(name, actual), :instance(name, expected))
      if verdict != :gave_up {
        expect analysis.can_replace(name, actual, expected, base_fits) == (verdict == :safe)
      }

      verdicts.push(verdict)
    }
  }

  verdicts
}

test "a replacement is allowed exactly when nothing can go wrong" (seed: u64) {
  _ = try_replacements(seed, worlds_per_seed)
}

test "the search seldom gives up, and often reaches each verdict" {
  verdicts = try_replacements(1, 300)
  expect verdicts.count(verdict => verdict == :gave_up) < verdicts.size / 10
  expect verdicts.count(verdict => verdict == :safe) > verdicts.size / 5
  expect verdicts.count(verdict => verdict == :goes_wrong) > verdicts.size / 5
}
