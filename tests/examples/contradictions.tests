// What `find_contradiction` reports, and what it lets pass.
import variance { Case, Contradiction, Definition, Misfit, Parameter, Type, infer }
import ../helpers/builders {
  GaveUp, animal, binary, cat, exact, extending, field, generic, int, is_subtype, item, long, named,
  of, order, plain, sink, t, unit, user, writable, writable_item,
}

fn some_t() -> Case { Case { name: "some", payload: [t()] } }

fn basics() -> List<Definition> {
  [
    generic("Box", item(t())),
    generic("Cell", writable_item(t())),
    generic("Sink", :record([field("put", sink(t()))])),
    generic("Option", :variant([Case { name: "none" }, some_t()])),
    exact(generic("Id", :record([field("raw", int())]))),
    generic("Array", none),
    plain("CatCell", [of("Cell", cat())]),
    plain("AnyCell", [of("Cell", animal())]),
    plain("AdminId", [of("Id", user())]),
  ]
}

fn x(supertypes: [Type], body: Type? = :record([])) -> Definition {
  Definition { name: "X", supertypes, body }
}

fn generic_x(supertypes: [Type], body: Type) -> Definition {
  Definition { ..generic("X", body), supertypes }
}

// Returns "consistent", or else why not.
fn checked(subject: Definition, others: [Definition] = []) -> Text {
  found = infer(basics() + others + [subject]).find_contradiction(subject.name, is_subtype)
  if found is some(contradiction) { "{contradiction}" } else { "consistent" }
}

fn cage() -> Definition {
  Definition { name: "Cage", supertypes: [of("Cell", animal())], body: writable_item(cat()) }
}

test "a cage of cats that claims to be a cell of animals is reported, though it still fits" {
  analysis = infer(basics() + [cage()])
  expect analysis.violations().is_empty()
  expect analysis.fits(named("Cage"), of("Cell", animal()), is_subtype)
  expect analysis.find_contradiction("Cage", is_subtype) == Contradiction {
    definition: "Cage",
    subject: :field("item"),
    actual: [],
    expected: [:supertype("Cell", 0)],
    misfit: Misfit { path: [:write_field("item")], clash: :bases("Animal", "Cat") },
  }

  expect checked(x([named("AnyCell")], writable_item(cat())))
    == "in X, its own field item contradicts the one from supertype 1 (AnyCell) > "
      + "supertype 1 (Cell): write to field item: Animal doesn't fit Cat"
}

test "an own member has to fit an inherited one as a field does" {
  expect checked(x([of("Cell", cat())], item(cat()))).ends_with("(Cell): field item is read-only")
  expect checked(x([of("Box", cat())], item(animal())))
    .ends_with("(Box): field item: Animal doesn't fit Cat")

  aged: Type = :record([writable("item", cat()), field("age", int())])
  expect checked(x([of("Box", animal())], aged)) == "consistent"
  expect checked(x([of("Cell", int())], writable_item(long()))) == "consistent"
}

test "an own member has to fit the one from each supertype" {
  sinks = [of("Sink", int()), of("Sink", animal())]
  expect checked(x(sinks)) == "consistent"
  expect checked(x(sinks, :record([field("put", sink(:top))]))) == "consistent"
  expect checked(x(sinks, :record([field("put", sink(int()))])))
    == "in X, its own field put contradicts the one from supertype 2 (Sink): "
      + "field put > argument 1: Animal doesn't fit Int"
}

test "a definition isn't reported just because an ancestor is" {
  mid = Definition { name: "Mid", supertypes: [of("Box", cat())], body: item(animal()) }
  low = plain("Low", [named("Mid")])
  expect checked(mid).starts_with("in Mid, its own field item contradicts")
  expect checked(Definition { ..low, body: each(Type.record([]), item(cat())) }, [mid])
    == "consistent"
  expect checked(Definition { ..low, body: item(animal()) }, [mid])
    == "in Low, its own field item contradicts the one from supertype 1 (Mid) > "
      + "supertype 1 (Box): field item: Animal doesn't fit Cat"
}

// What's said of a type with these two supertypes. It's reported in both orders or in neither.
fn checked_both(first: Type, second: Type) -> Text {
  verdict = checked(x([first, second]))
  expect (checked(x([second, first])) == "consistent") == (verdict == "consistent")
  verdict
}

test "an inherited member that's writable has to fit each other inherited one" {
  expect checked_both(named("CatCell"), named("AnyCell"))
    == "in X, field item from supertype 1 (CatCell) > supertype 1 (Cell) contradicts the one from "
      + "supertype 2 (AnyCell) > supertype 1 (Cell): write to field item: Animal doesn't fit Cat"
  expect checked_both(of("Cell", animal()), of("Box", cat()))
    == "in X, field item from supertype 1 (Cell) contradicts the one from supertype 2 (Box): "
      + "field item: Animal doesn't fit Cat"

  expect checked_both(of("Cell", cat()), of("Box", animal())) == "consistent"
  expect checked_both(named("CatCell"), of("Cell", cat())) == "consistent"
  expect checked_both(of("Box", cat()), of("Box", int())) == "consistent"
}

test "a type with no body is reported if its supertypes contradict each other" {
  expect checked(x([of("Cell", cat()), of("Cell", animal())], each(none, Type.record([]))))
    == "in X, field item from supertype 1 (Cell) contradicts the one from supertype 2 (Cell): "
      + "write to field item: Animal doesn't fit Cat"
}

test "two ancestors have to agree on a parameter that's compared both ways" {
  expect checked_both(named("AdminId"), of("Id", order()))
    == "in X, Id's T from supertype 2 (Id) contradicts the one from supertype 1 (AdminId) > "
      + "supertype 1 (Id): Id's T (produced): Order doesn't fit User"
  expect checked_both(of("Array", cat()), of("Array", animal()))
    == "in X, Array's T from supertype 1 (Array) contradicts the one from supertype 2 (Array): "
      + "Array's T (consumed): Animal doesn't fit Cat"

  expect checked_both(of("Id", int()), of("Id", long())) == "consistent"
  expect checked_both(of("Id", user()), of("Array", order())) == "consistent"

  // The mark reaches Ref's T, though no ancestor is an Id.
  ref = generic("Ref", :record([field("id", of("Id", t()))]))
  expect checked(x([of("Ref", user()), of("Ref", order())]), [ref])
    .starts_with("in X, Ref's T from")
}

fn map_of(key: Type, value: Type) -> Type { :instance("Map", [key, value]) }

test "two ancestors may differ in a parameter that's compared only one way" {
  (k, v) = (Type.parameter("K"), Type.parameter("V"))
  map = Definition {
    name: "Map",
    parameters: [Parameter { name: "K" }, Parameter { name: "V" }],
    body: :record([field("get", :function([k], v)), field("put", :function([k, v], unit()))]),
  }

  expect checked(x([map_of(cat(), cat()), map_of(animal(), cat())]), [map]) == "consistent"
  expect checked(x([map_of(cat(), cat()), map_of(animal(), animal())]), [map])
    == "in X, Map's V from supertype 1 (Map) contradicts the one from supertype 2 (Map): "
      + "Map's V (consumed): Animal doesn't fit Cat"
}

test "two ancestors have to agree, even if each agrees with the body and with a third" {
  cells = [of("Cell", long()), of("Cell", int()), of("Cell", cat())]
  analysis = infer(basics() + [x(cells, writable_item(long()))])
  found = analysis.find_contradiction("X", (a, b) => a == "Long" or b == "Long")
  expect found?.misfit.clash == :bases("Int", "Cat")
}

test "none of the basic definitions is reported" {
  analysis = infer(basics())
  for definition in basics() {
    expect analysis.find_contradiction(definition.name, is_subtype) is none
  }
}

test "a parameter fits only itself and top, and only it and bottom fit it" {
  expect checked(generic_x([of("Cell", t())], writable_item(t()))) == "consistent"
  expect checked(generic_x([of("Box", of("Box", :top))], item(of("X", t())))) == "consistent"
  expect checked(generic_x([of("Box", :top)], item(t()))) == "consistent"
  expect checked(generic_x([of("Box", t())], item(:bottom))) == "consistent"

  (subject, message) = each(
    (
      Definition { ..binary("X", item(:parameter("B"))), supertypes: [of("Box", :parameter("A"))] },
      "field item: parameter B doesn't fit parameter A",
    ),
    (
      generic_x([of("Box", t())], item(:base("T"))),
      "field item: a base type doesn't fit a parameter",
    ),
    (
      generic_x([of("Box", :base("T"))], item(t())),
      "field item: a parameter doesn't fit a base type",
    ),
  )

  found = infer(basics() + [subject]).find_contradiction("X", (_, _) => true)
  expect found is some(contradiction) and "{contradiction.misfit}" == message
}

test "inherited members are compared with the definition's own parameters left in" {
  cells = [of("Cell", :parameter("A")), of("Cell", :parameter("B"))]
  expect checked(Definition { ..binary("X", :record([])), supertypes: cells })
    == "in X, field item from supertype 1 (Cell) contradicts the one from supertype 2 (Cell): "
      + "field item: parameter A doesn't fit parameter B"
  expect checked(extending("X", [of("Cell", t()), of("Box", :top)])) == "consistent"
}

test "a body that isn't a record is one member with no name" {
  options = [of("Option", t())]
  expect checked(generic_x(options, :variant([some_t()]))) == "consistent"
  expect checked(generic_x(options, :record([]))) == "consistent"
  expect checked(generic_x(options, :record([field("", cat())]))) == "consistent"
  expect checked(generic_x(options, :variant([some_t(), Case { name: "other" }])))
    == "in X, its own body contradicts the one from supertype 1 (Option): case other isn't expected"
}

test "two inherited variants needn't agree, but an own one has to fit both" {
  options = [of("Option", cat()), of("Option", int())]
  expect checked(x(options, each(Type.record([]), Type.variant([Case { name: "none" }]))))
    == "consistent"
  expect checked(x(options, :variant([Case { name: "some", payload: [cat()] }])))
    == "in X, its own body contradicts the one from supertype 2 (Option): "
      + "value 1 of case some: Cat doesn't fit Int"
}

test "a body is taken as it's written, and a hidden one is trusted" {
  others = [generic("Same", t()), generic("Alias", of("Cell", t()))]
  expect checked(x([of("Same", item(cat()))], item(animal())), others) == "consistent"
  expect checked(x([of("Alias", animal())], writable_item(cat())), others) == "consistent"
  expect checked(x([of("Alias", animal())], of("Cell", cat())), others)
    .ends_with("(Alias): Cell's T (consumed): Animal doesn't fit Cat")
  expect checked(x([of("Array", animal())], writable_item(cat()))) == "consistent"
  expect checked(x([of("Cell", animal())], none)) == "consistent"
}

test "the check fails on an unknown name, and with the test's failure" {
  analysis = infer(basics() + [cage()])
  expect analysis.find_contradiction("Missing", is_subtype) fails :unknown_type("Missing")
  expect analysis.find_contradiction("Cage", (_, _) => fail GaveUp {}) fails GaveUp {}

  // A test that calls the package may fail just as the check itself can.
  expect analysis.find_contradiction(
    "Cage",
    (a, _) => analysis.variances(a).is_empty(),
  ) fails :unknown_type("Cat")
}
