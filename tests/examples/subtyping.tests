// How a comparison follows supertypes, from an instance of one definition to one of another.
import variance { Definition, Type, infer }
import ../helpers/answers { compared }
import ../helpers/builders {
  animal, cat, collections_and, field, int, named, of, pair, plain, unit,
}

test "an instance fits what its supertypes do, with its arguments put in" {
  analysis = infer(collections_and([plain("Nil", [of("List", :bottom)])]))
  expect compared(analysis, of("MutableList", cat()), of("Iterable", animal())) == "fits"
  expect compared(analysis, of("MutableList", animal()), of("Sink", cat())) == "fits"
  expect compared(analysis, named("Nil"), of("Iterable", cat())) == "fits"
}

test "a path enters only the supertypes that lead to the expected definition" {
  analysis = infer(collections_and([]))
  expect compared(analysis, of("MutableList", cat()), of("Sink", animal()))
    == "supertype 2 (Sink) > Sink's T (consumed): Animal doesn't fit Cat"
  expect compared(analysis, of("MutableList", animal()), of("Iterable", cat()))
    == "supertype 1 (List) > supertype 1 (Iterable) > Iterable's T (produced): Animal doesn't fit Cat"
  expect compared(analysis, of("MutableList", cat()), of("Cell", cat()))
    == "MutableList doesn't extend Cell"
}

test "any one supertype will do, in either order" {
  (a, b) = (of("Sink", int()), of("Sink", animal()))
  analysis = infer(collections_and([plain("Pipe", each([a, b], [b, a]))]))
  expect compared(analysis, named("Pipe"), of("Sink", each(cat(), int()))) == "fits"
  expect compared(analysis, named("Pipe"), of("Sink", unit()))
    .contains("(consumed): Unit doesn't fit")
}

test "a question that leads back to itself fits" {
  analysis = infer(collections_and([plain("C", [of("Sink", of("Sink", named("C")))])]))
  expect compared(analysis, named("C"), of("Sink", named("C"))) == "fits"
}

test "a loop doesn't hide what else stands in the way, and the path doesn't go round it" {
  x: Type = :record([field("a", named("E")), field("b", animal())])
  e = plain("E", [of("Sink", :record([field("a", of("Sink", x)), field("b", cat())]))])
  analysis = infer(collections_and([e]))
  expect compared(analysis, named("E"), of("Sink", x))
    == "supertype 1 (Sink) > Sink's T (consumed) > field b: Animal doesn't fit Cat"
}

test "what fitted only while a failed question was assumed to fit doesn't fit either" {
  // E's field a leads back to the question about E, which then fails on its field b. The second
  // supertype of Either asks about that field a alone.
  x: Type = :record([field("a", of("List", named("E"))), field("b", animal())])
  wanted = of("List", of("Sink", x))
  world: List<Definition> = [
    plain("E", [of("Sink", :record([field("a", wanted), field("b", cat())]))]),
    plain("Either", [
      of("Iterable", pair(named("E"), :bottom)),
      of("Iterable", pair(:bottom, of("List", named("E")))),
    ]),
  ]

  analysis = infer(collections_and(world))
  expect compared(analysis, named("Either"), of("Iterable", pair(of("Sink", x), wanted)))
    .ends_with("field b: Animal doesn't fit Cat")
}
