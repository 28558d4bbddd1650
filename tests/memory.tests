// Holds `infer` to memory that's in proportion to the size of the definitions.
import tasks
import variance { Case, Definition, Field, Parameter, Type, infer }
import ./helpers/builders { generic, t }

const width = 2_000
const name_size = 64_000

// A test fails if `infer` takes more than `memory` bytes.
fn infer_within(world: [Definition], memory: Int) {
  tasks.isolated(limits: tasks.Limits { memory }, () => { _ = infer(world) })
}

test "a type's name isn't kept once for each of its parameters" {
  parameters = List.filled_by(width, n => Parameter { name: "P{n}" })
  infer_within([Definition { name: "x".repeat(name_size), parameters, body: none }], 8 << 20)
}

test "a case's name isn't kept once for each value in its payload" {
  wide = Case { name: "x".repeat(name_size), payload: List.filled(width, t()) }
  infer_within([generic("A", :variant([wide]))], 8 << 20)
}

type Shape = fields | cases | payload | function_arguments | type_arguments | levels

// The first name in each list is long, and the rest are short.
fn name_at(letter: Str, at: Size) -> Text {
  if at == 0 { letter.repeat(name_size) } else { "{letter}{at}" }
}

// A type with `width` parts or levels, the first of which holds `first`.
fn large(shape: Shape, first: Type) -> Type {
  parts = List.filled_by(width, n => if n == 0 { first } else { Type.parameter(name_at("P", n)) })
  match shape {
    :fields => :record(List.filled_by(width, n => Field { name: name_at("f", n), holds: parts[n] }))
    :cases =>
      :variant(List.filled_by(width, n => Case { name: name_at("c", n), payload: [parts[n]] }))
    :payload => :variant([Case { name: name_at("c", 0), payload: parts }])
    :function_arguments => :function(parts, :base(name_at("B", 0)))
    :type_arguments => :instance(name_at("Hidden", 0), parts)
    :levels => {
      var whole = first
      for _ in 0..width { whole = :function([], whole) }
      whole
    }
  }
}

test "no name is kept once for each item of a list, whichever is inside the other" {
  parameters = List.filled_by(width, n => Parameter { name: name_at("P", n) })
  body = large(each(Shape.all), large(each(Shape.all), :parameter(name_at("P", 0))))
  var world = List.filled_by(width, n => generic(name_at("D", n), t()))
  world.push(Definition { name: name_at("Subject", 0), parameters, body })
  world.push(Definition { name: name_at("Hidden", 0), parameters, body: none })

  // The definitions have five large lists, and under 2 MB of names. One long name for each item of
  // any list would take 128 MB.
  infer_within(world, 5 * width * 1_000 + 3 * (2 << 20))
}
