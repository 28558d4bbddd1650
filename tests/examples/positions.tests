// Puts one use, or one mistake, at each position of each kind of list.
import variance {
  Case, Definition, Direction, Field, InvalidDefinition, Parameter, Role, Step, Type, Use, infer,
}
import ../helpers/answers { problem_in, refusal }
import ../helpers/builders { generic, pair, t, unit }

const width = 9

type Slot = field | case_of_variant | payload_value | function_argument | type_argument

// A type that holds `part` at one position, and the step that leads there.
fn holding(part: Type, slot: Slot, at: Size) -> (Type, Step) {
  parts = List.filled_by(width, n => if n == at { part } else { unit() })
  match slot {
    :field => {
      fields = List.filled_by(width, n => Field { name: "f{n}", holds: parts[n] })
      (:record(fields), :read_field("f{at}"))
    }
    :case_of_variant => {
      alternatives = List.filled_by(width, n => Case { name: "c{n}", payload: [parts[n]] })
      (:variant(alternatives), :payload("c{at}", 0))
    }
    :payload_value => (:variant([Case { name: "c", payload: parts }]), :payload("c", at))
    :function_argument => (:function(parts, unit()), :argument(at))
    :type_argument => {
      role = Role { definition: "Tuple", parameter: "P{at}", direction: :produced }
      (:instance("Tuple", parts), :through(role))
    }
  }
}

// Subject's T is declared unused, so any use of it is a violation.
fn world_with(body: Type) -> List<Definition> {
  parameters = List.filled_by(width, n => Parameter { name: "P{n}", declared: :produced })
  [Definition { name: "Tuple", parameters, body: none }, generic("Subject", body, :unused)]
}

test "a use is found at any position, and its path says which" {
  slot = each(Slot.all)
  (body, step) = holding(t(), slot, each(0..width))
  direction: Direction = if slot == :function_argument { :consumed } else { :produced }
  analysis = infer(world_with(body))
  expect analysis.variance("Subject", "T").name == direction.name
  expect analysis.violations().map(violation => violation.use)
    == [Use { role: Role { definition: "Subject", parameter: "T", direction }, path: [step] }]
}

test "a mistake is found at any position" {
  (body, _) = holding(:parameter("U"), each(Slot.all), each(0..width))
  expect problem_in(world_with(body)) == :unknown_parameter("U")
}

test "a refusal names the definition that has the mistake, and says what it is" {
  field = Field { name: "x", holds: t() }
  (mistake, message) = each(
    (Type.parameter("U"), "there's no parameter named U"),
    (Type.instance("Sorce", [t()]), "there's no type named Sorce"),
    (Type.instance("D0", []), "D0 takes 1 argument, not 0"),
    (Type.record([field, field]), "a record has two fields named x"),
    (Type.variant([Case { name: "x" }, Case { name: "x" }]), "a variant has two cases named x"),
  )
  at = each(0..width)
  world =
    List.filled_by(width, n => generic("D{n}", if n == at { pair(t(), mistake) } else { t() }))
  expect refusal(world) == "in D{at}: {message}"
}

test "a refusal of a name that's defined twice says which" {
  twice = Definition {
    name: "Map",
    parameters: [Parameter { name: "K" }, Parameter { name: "K" }],
    body: none,
  }

  expect refusal([generic("Set", t()), twice]) == "in Map: there are two parameters named K"
  expect refusal([generic("Box", t()), generic("Set", t()), generic("Set", none)])
    == "in Set: there are two types named Set"
}

test "a name that's given twice is refused, wherever the two stand" {
  second = each(1..width)
  first = each(0..second)
  names = List.filled_by(width, n => "n{if n == second { first } else { n }}")
  twice = names[first]
  expect problem_in(world_with(:record(names.map(name => Field { name, holds: t() }))))
    == :duplicate_field(twice)
  expect problem_in(world_with(:variant(names.map(name => Case { name }))))
    == :duplicate_case(twice)

  parameters = names.map(name => Parameter { name })
  expect infer([Definition { name: "Subject", parameters, body: none }]) fails InvalidDefinition {
    definition: "Subject",
    problem: :duplicate_parameter(twice),
  }

  expect infer(names.map(name => generic(name, t()))) fails InvalidDefinition {
    definition: twice,
    problem: :duplicate_type(twice),
  }
}
