// Which declarations `violations` rejects, and the use that it shows.
import variance { Definition, Type, Variance, infer }
import ../helpers/builders { cell, generic, of, pair, sink, t, unit }

fn complaints(world: [Definition]) -> List<Text> {
  infer(world).violations().map(violation => "{violation}")
}

fn accepted_for(body: Type?) -> List<Variance> {
  Variance.all.filter(declared => complaints([generic("A", body, declared)]).is_empty())
}

test "a declaration is accepted if it allows every use" {
  expect accepted_for(unit()) == [:unused, :produced, :consumed, :both]
  expect accepted_for(t()) == [:produced, :both]
  expect accepted_for(sink(t())) == [:consumed, :both]
  expect accepted_for(cell(t())) == [:both]
  expect accepted_for(cell(of("A", t()))) == Variance.all
  expect accepted_for(none) == Variance.all
}

test "the path leads to the use that offends, past those that don't" {
  body = pair(t(), pair(sink(sink(t())), cell(t())))
  expect complaints([generic("Box", body, :produced)]) == [
    "T is declared produced, but Box consumes T: field second > field second > write to field value",
  ]
}

test "where both directions offend, the use that's shown is a produced one" {
  expect complaints([generic("Box", pair(sink(t()), t()), :unused)])
    == ["T is declared unused, but Box produces T: field second"]
  expect complaints([generic("Box", pair(t(), sink(t())), :unused)])
    == ["T is declared unused, but Box produces T: field first"]
}

test "a wrong declaration doesn't vouch for the types that use it" {
  world = [generic("Outer", of("Inner", t()), :produced), generic("Inner", sink(t()), :produced)]
  expect complaints(world) == [
    "T is declared produced, but Outer consumes T: Inner's T (consumed)",
    "T is declared produced, but Inner consumes T: argument 1",
  ]
}
