// Checks these three types, and asks which of them can hold cats in place of animals.
//
//   Stream<produced T>  = end | item(T, Stream<T>)
//   Feeder<T>           = (Stream<T>) -> Unit
//   Shelter<produced T> = { residents: Stream<T>, admit: Feeder<T> }
import variance { Case, Definition, Field, Parameter, Type }

type Pet = animal | cat

fn is_a(pet: Pet, wanted: Pet) -> Bool { pet == wanted or wanted == :animal }

fn definitions() -> List<Definition> {
  t = Type.parameter("T")
  stream = Type.instance("Stream", [t])
  [
    Definition {
      name: "Stream",
      parameters: [Parameter { name: "T", declared: :produced }],
      body: :variant([Case { name: "end" }, Case { name: "item", payload: [t, stream] }]),
    },
    Definition {
      name: "Feeder",
      parameters: [Parameter { name: "T" }],
      body: :function([stream], :base("Unit")),
    },
    Definition {
      name: "Shelter",
      parameters: [Parameter { name: "T", declared: :produced }],
      body: :record([
        Field { name: "residents", holds: stream },
        Field { name: "admit", holds: :instance("Feeder", [t]) },
      ]),
    },
  ]
}

fn main() {
  types = definitions()
  analysis = variance.infer(types)
  for definition in types {
    name = definition.name
    fits = analysis.can_replace(name, [Pet.cat], [Pet.animal], is_a)
    verb = if fits { "can" } else { "can't" }
    Console.print(
      "T is {analysis.variance(name, "T").name}, so {name}<Cat> {verb} replace {name}<Animal>"
    )
  }

  for violation in analysis.violations() {
    Console.print("error: {violation}")
    for reason in analysis.explain(violation.use.role)[1..] { Console.print("  since {reason}") }
  }
}
