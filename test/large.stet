// Times the package on large inputs of awkward shapes, and checks its answers.
import tasks
import variance { Case, Definition, Field, Parameter, Role, Type }

fn generic(name: Str, take body: Type) -> Definition {
  Definition { name, parameters: [Parameter { name: "T", declared: :produced }], body }
}

fn sink(take argument: Type) -> Type { :function([argument], :base("Unit")) }

// Each type passes T to the next, and only the last one uses it. Walking all of the definitions
// until nothing changes would take a round for each.
fn chain(size: Size) -> List<Definition> {
  List.filled_by(size, n => {
    generic(
      "D{n}",
      if n == size - 1 { sink(:parameter("T")) } else { :instance("D{n + 1}", [:parameter("T")]) },
    )
  })
}

// One type passes its parameters to itself, rotated by one place, and consumes only the first.
fn rotation(size: Size) -> List<Definition> {
  parameters = List.filled_by(size, n => Parameter { name: if n == 1 { "T" } else { "P{n}" } })
  rotated = List.filled_by(size, n => Type.parameter(parameters[(n + size - 1) % size].name))
  body: Type = :function([:parameter("P0")], :instance("D0", rotated))
  [Definition { name: "D0", parameters, body }]
}

// One record with many fields, each of which consumes T.
fn wide(size: Size) -> List<Definition> {
  fields = List.filled_by(size, n => Field { name: "f{n}", holds: sink(:parameter("T")) })
  [generic("D0", :record(fields))]
}

// One variant with many cases, of which only the last holds anything.
fn many_cases(size: Size) -> List<Definition> {
  var alternatives = List.filled_by(size - 1, n => Case { name: "c{n}" })
  alternatives.push(Case { name: "last", payload: [sink(:parameter("T"))] })
  [generic("D0", :variant(alternatives))]
}

type Nesting = results | arguments | fields | payloads | instances

// One kind of type inside itself, and so on down to a function that consumes T.
fn deep(nesting: Nesting, levels: Size) -> List<Definition> {
  var body = sink(:parameter("T"))
  for _ in 0..levels {
    body = match nesting {
      :results => :function([], body)
      :arguments => sink(body)
      :fields => :record([Field { name: "f", holds: body }])
      :payloads => :variant([Case { name: "c", payload: [body] }])
      :instances => :instance("Same", [body])
    }
  }

  [generic("D0", body), generic("Same", :parameter("T"))]
}

// Each shape takes under 300 ms, and would take most of a minute if the work were quadratic.
fn measure(shape: Str, types: [Definition], violation_count: Size, step_count: Size) {
  tasks.isolated(limits: tasks.Limits { cpu: :total(10s) }, () => {
    check_answers(shape, types, violation_count, step_count)
  }) catch tasks.StopReport(report) {
    fail Stopped { shape, report }
  }
}

// In each shape, D0 consumes T and doesn't produce it.
fn check_answers(shape: Str, types: [Definition], violation_count: Size, step_count: Size) {
  started = Clock.monotonic()
  analysis = variance.infer(types)
  violations = analysis.violations()
  reasons = analysis.explain(Role { definition: "D0", parameter: "T", direction: :consumed })
  Console.print("{shape}: {(Clock.monotonic() - started).ms()} ms")

  is_right = analysis.variance("D0", "T") == :consumed
    and violations.size == violation_count
    and reasons.sum(use => use.path.size) == step_count
  if not is_right { fail WrongAnswer { shape } }
}

data WrongAnswer { shape: Text }
data Stopped { shape: Text, report: tasks.StopReport }

fn main() {
  size = 200_000  // Large enough that quadratic work, or recursion on a type, would be noticed.
  measure("chain", chain(size), violation_count: size, step_count: size)
  measure("rotation", rotation(size), violation_count: 0, step_count: 2 * size - 1)
  measure("wide", wide(size), violation_count: 1, step_count: 2)
  measure("cases", many_cases(size), violation_count: 1, step_count: 2)
  for nesting in Nesting.all {
    measure("deep {nesting.name}", deep(nesting, size), violation_count: 1, step_count: size + 1)
  }
}
