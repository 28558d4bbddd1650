// What marking a parameter exact changes, and what it leaves alone.
import variance { Analysis, Definition, Direction, Mismatch, Parameter, Role, Type, infer }
import ../helpers/answers { compared }
import ../helpers/builders {
  animal, cat, exact, extending, field, generic, int, is_subtype, long, named, of, order, plain,
  sink, t, unit, user,
}

fn id(argument: Type) -> Type { of("Id", argument) }

fn tagged(key: Type, value: Type) -> Type { :instance("Tagged", [key, value]) }

fn unmarked_id() -> Definition { generic("Id", :record([field("raw", int())])) }

fn ids_and(others: [Definition] = []) -> Analysis {
  world: List<Definition> = [
    exact(unmarked_id()),
    generic("Iterable", :record([field("next", :function([], t()))])),
    Definition {
      name: "Tagged",
      parameters: [Parameter { name: "K", is_exact: true }, Parameter { name: "V" }],
      supertypes: [of("Iterable", :parameter("V"))],
      body: :record([]),
    },
  ]

  infer(world + others)
}

// Unlike `fits`, a replacement asks about an argument and itself.
fn is_same_or_subtype(a: Str, b: Str) -> Bool { a == b or is_subtype(a, b) }

fn mismatch(analysis: Analysis, name: Str, actual: [Str], expected: [Str]) -> Mismatch? {
  found = analysis.find_mismatch(name, actual, expected, is_same_or_subtype)
  expect analysis.can_replace(name, actual, expected, is_same_or_subtype) == (found is none)
  found
}

fn role_of_t(definition: Str, direction: Direction) -> Role {
  Role { definition, parameter: "T", direction }
}

fn at_t(definition: Str, direction: Direction) -> Mismatch {
  Mismatch { index: 0, role: role_of_t(definition, direction) }
}

test "a mark isn't a use" {
  expect ids_and().variance("Id", "T") == :unused
  expect ids_and().explain(role_of_t("Id", each(Direction.all))).is_empty()
  expect ids_and().variances("Tagged") == [:unused, :produced]
}

test "exact arguments that fit both ways needn't be written alike" {
  analysis = ids_and()
  (actual, expected) = each(("User", "User"), ("Int", "Long"))
  expect compared(analysis, id(:base(actual)), id(:base(expected))) == "fits"
  expect mismatch(analysis, "Id", [actual], [expected]) is none
}

test "a user's id is no order's id, though it is without the mark" {
  expect compared(ids_and(), id(user()), id(order())) == "Id's T (produced): User doesn't fit Order"
  expect mismatch(ids_and(), "Id", ["User"], ["Order"]) == at_t("Id", :produced)

  unmarked = infer([unmarked_id()])
  expect compared(unmarked, id(user()), id(order())) == "fits"
  expect mismatch(unmarked, "Id", ["User"], ["Order"]) is none
}

test "one way isn't enough, and the direction that failed is named" {
  analysis = ids_and()
  expect compared(analysis, id(cat()), id(animal())) == "Id's T (consumed): Animal doesn't fit Cat"
  expect compared(analysis, id(animal()), id(cat())) == "Id's T (produced): Animal doesn't fit Cat"
  expect mismatch(analysis, "Id", ["Cat"], ["Animal"]) == at_t("Id", :consumed)
  expect mismatch(analysis, "Id", ["Animal"], ["Cat"]) == at_t("Id", :produced)
  expect compared(analysis, id(:bottom), id(cat()))
    == "Id's T (consumed): a base type doesn't fit bottom"
  expect compared(analysis, id(cat()), id(:top)) == "Id's T (consumed): top doesn't fit a base type"
}

test "the parameters beside an exact one keep their variances" {
  analysis = ids_and()
  cats = tagged(user(), cat())
  expect compared(analysis, cats, each(tagged(user(), animal()), of("Iterable", animal())))
    == "fits"
  expect mismatch(analysis, "Tagged", ["User", "Cat"], ["User", "Animal"]) is none
  expect mismatch(analysis, "Tagged", ["User", "Cat"], ["Order", "Animal"])?.index == 0
  expect mismatch(analysis, "Tagged", ["User", "Animal"], ["User", "Cat"])?.index == 1
}

fn crate(declared: variance.Variance) -> Definition {
  Definition { ..generic("Crate", :record([]), declared), supertypes: [of("Iterable", t())] }
}

test "a mark may stand beside a declaration, which is checked against the uses alone" {
  analysis = ids_and([exact(crate(:produced))])
  cats = of("Crate", cat())
  expect analysis.variance("Crate", "T") == :produced and analysis.violations().is_empty()
  expect compared(analysis, cats, of("Iterable", animal())) == "fits"
  expect compared(analysis, cats, of("Crate", animal()))
    == "Crate's T (consumed): Animal doesn't fit Cat"

  violations = ids_and([exact(crate(:consumed))]).violations()
  expect violations.size == 1 and violations == ids_and([crate(:consumed)]).violations()
}

test "declaring a parameter `both` doesn't mark it" {
  tag = generic("Tag", :record([field("raw", int())]), :both)
  analysis = infer([tag, plain("X", [of("Tag", user()), of("Tag", order())])])
  expect analysis.violations().is_empty()
  expect compared(analysis, of("Tag", user()), of("Tag", order())) == "fits"
  expect mismatch(analysis, "Tag", ["User"], ["Order"]) is none
  expect analysis.find_contradiction("X", is_subtype) is none
}

test "a type with no body may have a mark" {
  analysis = ids_and([exact(generic("Handle", none, :produced))])
  expect analysis.variance("Handle", "T") == :produced
  expect mismatch(analysis, "Handle", ["Cat"], ["Animal"]) == at_t("Handle", :consumed)
}

test "a mark counts at any depth" {
  analysis = ids_and()
  expect compared(analysis, sink(id(user())), sink(id(order())))
    == "argument 1 > Id's T (produced): Order doesn't fit User"
  expect compared(analysis, of("Iterable", id(cat())), of("Iterable", id(animal())))
    == "Iterable's T (produced) > Id's T (consumed): Animal doesn't fit Cat"

  actual = id(:record([field("a", int()), field("b", cat())]))
  expect compared(analysis, actual, id(:record([field("b", cat()), field("a", long())]))) == "fits"
  expect compared(analysis, actual, id(:record([field("a", int())])))
    == "Id's T (consumed): field b is missing"
}

test "a mark counts in a supertype" {
  analysis = ids_and([plain("AdminId", [id(user())])])
  expect compared(analysis, named("AdminId"), id(user())) == "fits"
  expect compared(analysis, named("AdminId"), id(order()))
    == "supertype 1 (Id) > Id's T (produced): User doesn't fit Order"
}

test "a type that extends or holds an id can't turn it into another, and still doesn't use T" {
  wrapper = each(
    extending("Ref", [id(t())]),
    Definition { ..generic("Ref", none, :unused), supertypes: [id(t())] },
    generic("Ref", :record([field("id", id(t()))]), :unused),
    generic("Ref", sink(of("Iterable", id(of("Iterable", t()))))),
    generic("Ref", of("Key", t())),
  )
  analysis = ids_and([wrapper, extending("Key", [id(t())])])
  expect compared(analysis, of("Ref", user()), of("Ref", order()))
    == "Ref's T (produced): User doesn't fit Order"
  expect compared(analysis, of("Ref", int()), of("Ref", long())) == "fits"
  expect mismatch(analysis, "Ref", ["Cat"], ["Animal"]) == at_t("Ref", :consumed)
  expect analysis.variance("Ref", "T") == :unused and analysis.violations().is_empty()
  expect analysis.explain(role_of_t("Ref", :consumed)).is_empty()
}

test "a mark reaches no further than a use would" {
  body = each(of("Phantom", id(t())), id(of("Phantom", t())), id(user()), id(of("Ref", t())))
  analysis = ids_and([generic("Ref", body), generic("Phantom", unit())])
  expect compared(analysis, of("Ref", user()), of("Ref", order())) == "fits"
  expect mismatch(analysis, "Ref", ["User"], ["Order"]) is none
}
