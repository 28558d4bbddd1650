import variance { Case, Definition, Misfit, Role, Type, infer }
import ./builders {
  animal, cat, cats_are_animals, collections_and, field, generic, int, of, sink, t, unit, writable,
}

// Returns "fits", or else why not.
pub fn compared(actual: Type, expected: Type, others: [Definition] = []) -> Text {
  analysis = infer(collections_and(others))
  found = analysis.find_misfit(actual, expected, cats_are_animals)
  expect analysis.fits(actual, expected, cats_are_animals) == (found is none)
  if found is some(misfit) { "{misfit}" } else { "fits" }
}

fn one_of_each_form() -> List<Type> {
  [:top, :bottom, cat(), of("List", cat()), :record([]), :variant([]), :function([], cat())]
}

test "everything fits top and itself, bottom fits everything, and other forms don't mix" {
  forms = one_of_each_form()
  (a, b) = (each(0..7), each(0..7))
  names = ["top", "bottom", "a base type", "an instance", "a record", "a variant", "a function"]
  expect compared(forms[a], forms[b])
    == if a == b or a == 1 or b == 0 { "fits" } else { "{names[a]} doesn't fit {names[b]}" }
}

test "a base fits another if the test says so" {
  expect compared(cat(), animal()) == "fits"
  expect compared(animal(), cat()) == "Animal doesn't fit Cat"
}

test "instances of one definition follow its variances" {
  expect compared(of("List", cat()), of("List", animal())) == "fits"
  expect compared(of("Sink", animal()), of("Sink", cat())) == "fits"
  expect compared(of("Tag", cat()), of("Tag", sink(int())), [generic("Tag", unit())]) == "fits"
  expect compared(of("List", animal()), of("List", cat()))
    == "List's T (produced): Animal doesn't fit Cat"

  found = infer(collections_and([]))
    .find_misfit(of("MutableList", cat()), of("MutableList", animal()), cats_are_animals)
  role = Role { definition: "MutableList", parameter: "T", direction: :consumed }
  expect found == Misfit { path: [:through(role)], clash: :bases("Animal", "Cat") }
}

test "a body is never unfolded" {
  expect compared(of("Iterable", cat()), :record([field("next", :function([], cat()))]))
    == "an instance doesn't fit a record"
  expect compared(of("Iterable", cat()), of("List", cat())) == "Iterable doesn't extend List"
}

test "a record needs each expected field, and a writable one fits both ways" {
  expect compared(
    :record([field("age", int()), writable("pet", cat())]),
    :record([field("pet", animal())]),
  ) == "fits"
  expect compared(:record([field("age", int())]), :record([field("pet", :top)]))
    == "field pet is missing"
  expect compared(:record([writable("pet", cat())]), :record([writable("pet", animal())]))
    == "write to field pet: Animal doesn't fit Cat"
  expect compared(:record([writable("pet", animal())]), :record([writable("pet", cat())]))
    == "field pet: Animal doesn't fit Cat"
  expect compared(:record([field("pet", cat())]), :record([writable("pet", cat())]))
    == "field pet is read-only"
}

fn just(payload: [Type]) -> Type { :variant([Case { name: "some", payload }]) }

fn optional(value: Type) -> Type {
  :variant([Case { name: "none" }, Case { name: "some", payload: [value] }])
}

test "a variant's cases have to be expected, with as many values" {
  expect compared(just([cat()]), optional(animal())) == "fits"
  expect compared(optional(cat()), just([cat()])) == "case none isn't expected"
  expect compared(just([cat()]), just([cat(), cat()])) == "case some has 1 value, not 2"
  expect compared(just([cat(), animal()]), just([cat(), cat()]))
    == "value 2 of case some: Animal doesn't fit Cat"
}

test "a function's arguments flip, and its result doesn't" {
  actual: Type = :function([animal()], :record([writable("pet", cat()), field("age", int())]))
  expect compared(actual, :function([cat()], :record([field("pet", animal())]))) == "fits"
  expect compared(:function([int(), cat()], int()), :function([int(), animal()], int()))
    == "argument 2: Animal doesn't fit Cat"
  expect compared(:function([], sink(cat())), :function([], sink(animal())))
    == "result > argument 1: Animal doesn't fit Cat"
  expect compared(:function([], cat()), :function([int()], cat()))
    == "the function takes 0 arguments, not 1"
}

test "the test is asked once for each ordered pair, and never about a base and itself" {
  (a, b) = (cat(), animal())
  actual: Type =
    :function([b, of("Cell", a), int()], :record([field("x", a), field("y", just([a]))]))
  expected: Type =
    :function([a, of("Cell", b), int()], :record([field("x", b), field("y", just([b]))]))
  var asked = List<Text>()
  expect infer(collections_and([])).fits(actual, expected, (x, y) => {
    asked.push("{x} {y}")
    true
  })

  expect asked.sorted() == ["Animal Cat", "Cat Animal"]
}

data GaveUp {}

test "a failure of the test reaches the caller" {
  analysis = infer([])
  expect analysis.fits(sink(cat()), sink(int()), (_, _) => fail GaveUp {}) fails GaveUp {}
  expect analysis.find_misfit(cat(), int(), (_, _) => fail GaveUp {}) fails GaveUp {}
}

fn refusal(actual: Type, expected: Type) -> Text? {
  analysis =
    infer(collections_and([generic("Tag", unit()), generic("Box", :record([field("item", t())]))]))
  _ = analysis.fits(actual, expected, cats_are_animals) catch e { return "{e}" }
  none
}

test "a mistake or a parameter in either type fails, whatever the answer would be" {
  (mistake, message) = each(
    (Type.instance("List", [cat(), cat()]), "List takes 1 argument, not 2"),
    (of("Missing", cat()), "there's no type named Missing"),
    (of("List", t()), "there's no parameter named T"),
    (Type.record([field("x", cat()), field("x", cat())]), "a record has two fields named x"),
    (Type.variant([Case { name: "x" }, Case { name: "x" }]), "a variant has two cases named x"),
  )
  wrong = each(mistake, of("Tag", mistake), just([cat(), sink(mistake)]))
  other = each(Type.top, Type.bottom, int(), wrong)
  expect refusal(wrong, other) == message and refusal(other, wrong) == message
}

test "where both types have a mistake, the actual one's is reported" {
  (missing, open) = (of("Missing", cat()), of("Box", t()))
  expect refusal(missing, open) == "there's no type named Missing"
  expect refusal(open, missing) == "there's no parameter named T"
}
