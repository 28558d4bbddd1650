// Times the package on large inputs of awkward shapes, and checks its answers.
import variance { Case, Definition, Parameter, Role, Type }
import ../tests/helpers/builders { field, generic, of, sink, t }
import ../tests/helpers/timing { measure }

// A definition whose T is declared produced.
fn producer(name: Str, take body: Type) -> Definition { generic(name, body, :produced) }

// Each type passes T to the next, and only the last one uses it. Walking all of the definitions
// until nothing changes would take a round for each.
fn chain(size: Size) -> List<Definition> {
  List.filled_by(size, n => {
    producer("D{n}", if n == size - 1 { sink(t()) } else { of("D{n + 1}", t()) })
  })
}

// One type passes its parameters to itself, rotated by one place, and consumes only the first.
fn rotation(size: Size) -> List<Definition> {
  parameters = List.filled_by(size, n => Parameter { name: if n == 1 { "T" } else { "P{n}" } })
  rotated = List.filled_by(size, n => Type.parameter(parameters[(n + size - 1) % size].name))
  body: Type = :function([:parameter("P0")], :instance("D0", rotated))
  [Definition { name: "D0", parameters, body }]
}

// One record with many fields, each of which consumes T.
fn wide(size: Size) -> List<Definition> {
  fields = List.filled_by(size, n => field("f{n}", sink(t())))
  [producer("D0", :record(fields))]
}

// One variant with many cases, of which only the last holds anything.
fn many_cases(size: Size) -> List<Definition> {
  var alternatives = List.filled_by(size - 1, n => Case { name: "c{n}" })
  alternatives.push(Case { name: "last", payload: [sink(t())] })
  [producer("D0", :variant(alternatives))]
}

type Nesting = results | arguments | fields | payloads | instances

// One kind of type inside itself, and so on down to a function that consumes T.
fn deep(nesting: Nesting, levels: Size) -> List<Definition> {
  var body = sink(t())
  for _ in 0..levels {
    body = match nesting {
      :results => :function([], body)
      :arguments => sink(body)
      :fields => :record([field("f", body)])
      :payloads => :variant([Case { name: "c", payload: [body] }])
      :instances => of("Same", body)
    }
  }

  [producer("D0", body), producer("Same", t())]
}

// In each shape, D0 consumes T and doesn't produce it.
fn check(shape: Str, types: [Definition], violation_count: Size, step_count: Size) {
  measure(shape, () => {
    analysis = variance.infer(types)
    reasons = analysis.explain(Role { definition: "D0", parameter: "T", direction: :consumed })
    analysis.variance("D0", "T") == :consumed
      and analysis.violations().size == violation_count
      and reasons.sum(use => use.path.size) == step_count
  })
}

fn main() {
  size = 200_000  // Large enough that quadratic work, or recursion on a type, would be noticed.
  check("chain", chain(size), violation_count: size, step_count: size)
  check("rotation", rotation(size), violation_count: 0, step_count: 2 * size - 1)
  check("wide", wide(size), violation_count: 1, step_count: 2)
  check("cases", many_cases(size), violation_count: 1, step_count: 2)
  for nesting in Nesting.all {
    check("deep {nesting.name}", deep(nesting, size), violation_count: 1, step_count: size + 1)
  }
}
