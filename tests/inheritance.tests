import variance { Definition, Type }
import ./builders { animal, cat, field, int, named, of, pair, plain, unit }
import ./comparison { compared }

test "an instance fits what its supertypes do, with its arguments put in" {
  expect compared(of("MutableList", cat()), of("Iterable", animal())) == "fits"
  expect compared(of("MutableList", animal()), of("Sink", cat())) == "fits"
  expect compared(named("Nil"), of("Iterable", cat()), [plain("Nil", [of("List", :bottom)])])
    == "fits"
}

test "a path enters only the supertypes that lead to the expected definition" {
  expect compared(of("MutableList", cat()), of("Sink", animal()))
    == "supertype 2 (Sink) > Sink's T (consumed): Animal doesn't fit Cat"
  expect compared(of("MutableList", animal()), of("Iterable", cat()))
    == "supertype 1 (List) > supertype 1 (Iterable) > Iterable's T (produced): Animal doesn't fit Cat"
  expect compared(of("MutableList", cat()), of("Cell", cat())) == "MutableList doesn't extend Cell"
}

test "any one supertype will do, in either order" {
  (a, b) = (of("Sink", int()), of("Sink", animal()))
  world = [if each(true, false) { plain("Pipe", [a, b]) } else { plain("Pipe", [b, a]) }]
  expect compared(named("Pipe"), of("Sink", each(cat(), int())), world) == "fits"
  expect compared(named("Pipe"), of("Sink", unit()), world).contains("(consumed): Unit doesn't fit")
}

test "a question that leads back to itself fits" {
  expect compared(named("C"), of("Sink", named("C")), [
    plain("C", [of("Sink", of("Sink", named("C")))]),
  ]) == "fits"
}

test "a loop doesn't hide what else stands in the way, and the path doesn't go round it" {
  x: Type = :record([field("a", named("E")), field("b", animal())])
  e = plain("E", [of("Sink", :record([field("a", of("Sink", x)), field("b", cat())]))])
  expect compared(named("E"), of("Sink", x), [e])
    == "supertype 1 (Sink) > Sink's T (consumed) > field b: Animal doesn't fit Cat"
}

test "what fitted only while a failed question was assumed to fit doesn't fit either" {
  // E's field a leads back to the question about E, which then fails on its field b. The second
  // supertype of Either asks about that field a alone.
  x: Type = :record([field("a", of("List", named("E"))), field("b", animal())])
  wanted = of("List", of("Sink", x))
  world: List<Definition> = [
    plain("E", [of("Sink", :record([field("a", wanted), field("b", cat())]))]),
    plain("Either", [
      of("Iterable", pair(named("E"), :bottom)),
      of("Iterable", pair(:bottom, of("List", named("E")))),
    ]),
  ]

  expect compared(named("Either"), of("Iterable", pair(of("Sink", x), wanted)), world)
    .ends_with("field b: Animal doesn't fit Cat")
}
