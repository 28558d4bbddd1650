// The reasons that `explain` gives.
import variance { Case, Definition, Direction, Role, Type, infer }
import ../helpers/builders { cell, generic, of, pair, sink, t, unit }

fn explained(world: [Definition], direction: Direction) -> List<Text> {
  role = Role { definition: world[0].name, parameter: "T", direction }
  infer(world).explain(role).map(use => "{use}")
}

test "a path names each step, from the top of the body" {
  body: Type =
    :variant([Case { name: "some", payload: [unit(), cell(:function([unit(), t()], unit()))] }])
  expect explained([generic("A", body)], :produced)
    == ["A produces T: value 2 of case some > write to field value > argument 2"]
  expect explained([generic("A", pair(unit(), :function([], t())))], :produced)
    == ["A produces T: field second > result"]
  expect explained([generic("A", t())], :produced) == ["A produces T: its whole body"]
}

test "a path through another type is followed by that type's reason" {
  world = [
    generic("A", of("B", t())),
    generic("B", sink(of("Array", t()))),
    generic("Array", none, :produced),
  ]
  expect explained(world, :consumed) == [
    "A consumes T: B's T (consumed)",
    "B consumes T: argument 1 > Array's T (produced)",
    "Array produces T: its hidden body",
  ]
  expect explained(world, :produced).is_empty()
}

test "a use that needs a trip round a loop is explained by the use that started it" {
  expect explained([generic("A", pair(sink(of("A", t())), t()))], :consumed)
    == ["A consumes T: field first > argument 1 > A's T (produced)", "A produces T: field second"]
}

test "a reason that's needed many times is given once" {
  var world: List<Definition> = [generic("D0", t())]
  for n in 1..100 {
    world.push(generic("D{n}", of("D{n - 1}", of("D{n - 1}", t()))))
  }

  world.reverse()
  expect explained(world, :produced).size == 100
}
