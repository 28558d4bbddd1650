// What `fits` and `find_misfit` say about each form of type.
import variance { Case, Misfit, Role, Type, infer }
import ../helpers/answers { compared }
import ../helpers/builders {
  GaveUp, animal, cat, collections_and, field, generic, int, is_subtype, item, of, sink, t, unit,
  writable,
}

fn one_of_each_form() -> List<Type> {
  [:top, :bottom, cat(), of("List", cat()), :record([]), :variant([]), :function([], cat())]
}

test "everything fits top and itself, bottom fits everything, and other forms don't mix" {
  analysis = infer(collections_and([]))
  forms = one_of_each_form()
  (a, b) = (each(0..7), each(0..7))
  names = ["top", "bottom", "a base type", "an instance", "a record", "a variant", "a function"]
  expect compared(analysis, forms[a], forms[b])
    == if a == b or a == 1 or b == 0 { "fits" } else { "{names[a]} doesn't fit {names[b]}" }
}

test "a base fits another if the test says so" {
  analysis = infer(collections_and([]))
  expect compared(analysis, cat(), animal()) == "fits"
  expect compared(analysis, animal(), cat()) == "Animal doesn't fit Cat"
}

test "instances of one definition follow its variances" {
  analysis = infer(collections_and([generic("Tag", unit())]))
  expect compared(analysis, of("List", cat()), of("List", animal())) == "fits"
  expect compared(analysis, of("Sink", animal()), of("Sink", cat())) == "fits"
  expect compared(analysis, of("Tag", cat()), of("Tag", sink(int()))) == "fits"
  expect compared(analysis, of("List", animal()), of("List", cat()))
    == "List's T (produced): Animal doesn't fit Cat"

  found = analysis.find_misfit(of("MutableList", cat()), of("MutableList", animal()), is_subtype)
  role = Role { definition: "MutableList", parameter: "T", direction: :consumed }
  expect found == Misfit { path: [:through(role)], clash: :bases("Animal", "Cat") }
}

test "a body is never unfolded" {
  analysis = infer(collections_and([]))
  expect compared(analysis, of("Iterable", cat()), :record([field("next", :function([], cat()))]))
    == "an instance doesn't fit a record"
  expect compared(analysis, of("Iterable", cat()), of("List", cat()))
    == "Iterable doesn't extend List"
}

test "a record needs each expected field, and a writable one fits both ways" {
  analysis = infer(collections_and([]))
  expect compared(
    analysis,
    :record([field("age", int()), writable("pet", cat())]),
    :record([field("pet", animal())]),
  ) == "fits"
  expect compared(analysis, :record([field("age", int())]), :record([field("pet", :top)]))
    == "field pet is missing"
  expect compared(analysis, :record([writable("pet", cat())]), :record([writable("pet", animal())]))
    == "write to field pet: Animal doesn't fit Cat"
  expect compared(analysis, :record([writable("pet", animal())]), :record([writable("pet", cat())]))
    == "field pet: Animal doesn't fit Cat"
  expect compared(analysis, :record([field("pet", cat())]), :record([writable("pet", cat())]))
    == "field pet is read-only"
}

fn just(payload: [Type]) -> Type { :variant([Case { name: "some", payload }]) }

fn optional(value: Type) -> Type {
  :variant([Case { name: "none" }, Case { name: "some", payload: [value] }])
}

test "a variant's cases have to be expected, with as many values" {
  analysis = infer(collections_and([]))
  expect compared(analysis, just([cat()]), optional(animal())) == "fits"
  expect compared(analysis, optional(cat()), just([cat()])) == "case none isn't expected"
  expect compared(analysis, just([cat()]), just([cat(), cat()])) == "case some has 1 value, not 2"
  expect compared(analysis, just([cat(), animal()]), just([cat(), cat()]))
    == "value 2 of case some: Animal doesn't fit Cat"
}

test "a function's arguments flip, and its result doesn't" {
  analysis = infer(collections_and([]))
  actual: Type = :function([animal()], :record([writable("pet", cat()), field("age", int())]))
  expect compared(analysis, actual, :function([cat()], :record([field("pet", animal())]))) == "fits"
  expect compared(analysis, :function([int(), cat()], int()), :function([int(), animal()], int()))
    == "argument 2: Animal doesn't fit Cat"
  expect compared(analysis, :function([], sink(cat())), :function([], sink(animal())))
    == "result > argument 1: Animal doesn't fit Cat"
  expect compared(analysis, :function([], cat()), :function([int()], cat()))
    == "the function takes 0 arguments, not 1"
}

test "the test is asked once for each ordered pair, and never about a base and itself" {
  (a, b) = (cat(), animal())
  actual: Type =
    :function([b, of("Cell", a), int()], :record([field("x", a), field("y", just([a]))]))
  expected: Type =
    :function([a, of("Cell", b), int()], :record([field("x", b), field("y", just([b]))]))
  var asked = List<Text>()
  expect infer(collections_and([])).fits(actual, expected, (x, y) => {
    asked.push("{x} {y}")
    true
  })

  expect asked.sorted() == ["Animal Cat", "Cat Animal"]
}

test "a failure of the test reaches the caller" {
  analysis = infer([])
  expect analysis.fits(sink(cat()), sink(int()), (_, _) => fail GaveUp {}) fails GaveUp {}
  expect analysis.find_misfit(cat(), int(), (_, _) => fail GaveUp {}) fails GaveUp {}
}

test "a mistake or a parameter in either type fails, whatever the answer would be" {
  (mistake, message) = each(
    (Type.instance("List", [cat(), cat()]), "List takes 1 argument, not 2"),
    (of("Missing", cat()), "there's no type named Missing"),
    (of("List", t()), "there's no parameter named T"),
    (Type.record([field("x", cat()), field("x", cat())]), "a record has two fields named x"),
    (Type.variant([Case { name: "x" }, Case { name: "x" }]), "a variant has two cases named x"),
  )
  wrong = each(mistake, of("Tag", mistake), just([cat(), sink(mistake)]))
  other = each(Type.top, Type.bottom, int(), wrong)
  analysis = infer(collections_and([generic("Tag", unit())]))
  expect compared(analysis, wrong, other) == "refused: {message}"
  expect compared(analysis, other, wrong) == "refused: {message}"
}

test "where both types have a mistake, the actual one's is reported" {
  analysis = infer([generic("Box", item(t()))])
  (missing, open) = (of("Missing", cat()), of("Box", t()))
  expect compared(analysis, missing, open) == "refused: there's no type named Missing"
  expect compared(analysis, open, missing) == "refused: there's no parameter named T"
}
