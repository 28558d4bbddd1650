// Holds `infer` to memory that's in proportion to the size of the definitions.
import tasks
import variance { Case, Definition, Parameter, infer }
import ./builders { generic, t }

const width = 2_000
const long = 64_000

// A test fails if `infer` takes more than `memory` bytes.
fn infer_within(world: [Definition], memory: Int) {
  tasks.isolated(limits: tasks.Limits { memory }, () => { _ = infer(world) })
}

test "a type's name isn't kept once for each of its parameters" {
  parameters = List.filled_by(width, n => Parameter { name: "P{n}" })
  infer_within([Definition { name: "x".repeat(long), parameters, body: none }], 8 << 20)
}

test "a case's name isn't kept once for each value in its payload" {
  wide = Case { name: "x".repeat(long), payload: List.filled(width, t()) }
  infer_within([generic("A", :variant([wide]))], 8 << 20)
}
