// What `can_replace` and `find_mismatch` answer, and what they ask the user's test.
import variance { Analysis, ArgumentCount, Direction, Mismatch, Role, Type, infer }
import ../helpers/builders { GaveUp, Pet, binary, cell, generic, is_a, of, sink, t, unit }

fn library() -> Analysis {
  infer([
    generic("Source", t()),
    generic("Sink", sink(t())),
    generic("Cell", cell(t())),
    generic("Phantom", unit()),
    binary("Function", :function([:parameter("A")], :parameter("B"))),
  ])
}

// The types whose instance for `actual` can replace their instance for `expected`.
fn replaceable(actual: Pet, expected: Pet) -> List<Text> {
  names: List<Text> = ["Source", "Sink", "Cell", "Phantom"]
  analysis = library()
  names.filter(name => analysis.can_replace(name, [actual], [expected], is_a))
}

test "a box of cats is a box of animals only if it takes none in" {
  expect replaceable(:cat, :animal) == ["Source", "Phantom"]
  expect replaceable(:animal, :cat) == ["Sink", "Phantom"]
  expect replaceable(:cat, :cat) == ["Source", "Sink", "Cell", "Phantom"]
  expect replaceable(:cat, :dog) == ["Phantom"]
}

test "a mismatch names the first argument that's in the way, and its role" {
  analysis = library()
  expect analysis.find_mismatch("Function", [Pet.animal, Pet.cat], [Pet.cat, Pet.animal], is_a)
    is none
  expect analysis.find_mismatch("Function", [Pet.cat, Pet.dog], [Pet.animal, Pet.cat], is_a)
    == Mismatch {
      index: 0,
      role: Role { definition: "Function", parameter: "A", direction: :consumed },
    }

  expect analysis.find_mismatch("Function", [Pet.cat, Pet.dog], [Pet.cat, Pet.cat], is_a)
    == Mismatch {
      index: 1,
      role: Role { definition: "Function", parameter: "B", direction: :produced },
    }
}

fn cell_mismatch(actual: Pet, expected: Pet) -> Direction? {
  library().find_mismatch("Cell", [actual], [expected], is_a)?.role.direction
}

test "a mismatch on a parameter that goes both ways names the test that failed" {
  expect cell_mismatch(:animal, :cat) == :produced
  expect cell_mismatch(:cat, :animal) == :consumed
  expect cell_mismatch(:cat, :dog) == :produced
}

fn questions_for(name: Str) -> List<(Int, Int)> {
  var asked = List<(Int, Int)>()
  _ = library().can_replace(name, [1], [2], (a, b) => {
    asked.push((a, b))
    true
  })

  asked
}

test "the subtype test is asked only what the variance calls for" {
  expect questions_for("Phantom").is_empty()
  expect questions_for("Source") == [(1, 2)]
  expect questions_for("Sink") == [(2, 1)]
  expect questions_for("Cell") == [(1, 2), (2, 1)]
}

test "a failure of the subtype test reaches the caller" {
  name = each("Source", "Sink", "Cell")
  expect library().can_replace(name, [1], [2], (_, _) => fail GaveUp {}) fails GaveUp {}
  expect library().find_mismatch(name, [1], [2], (_, _) => fail GaveUp {}) fails GaveUp {}
}

test "an unknown type, or the wrong number of arguments on either side, fails" {
  one: List<Pet> = [:cat]
  two: List<Pet> = [:cat, :cat]
  expect library().can_replace("Box", one, one, is_a) fails :unknown_type("Box")
  expect library().can_replace("Phantom", one, two, is_a) fails :wrong_argument_count(_)
  expect library().can_replace("Phantom", two, one, is_a) fails :wrong_argument_count(_)
  expect library().can_replace("Phantom", two, two, is_a) fails :wrong_argument_count(_)
}

test "a search for a mismatch fails in the same cases, and says what it was given" {
  analysis = library()
  expect analysis.find_mismatch("Box", [Pet.cat], [Pet.cat], is_a) fails :unknown_type("Box")

  (actual, expected, found) = each((1, 2, 1), (2, 3, 3), (2, 0, 0), (3, 3, 3))
  expect analysis.find_mismatch(
    "Function",
    List.filled(actual, Pet.cat),
    List.filled(expected, Pet.cat),
    is_a,
  ) fails :wrong_argument_count(ArgumentCount { name: "Function", expected: 2, found })
}

fn is_nested_subtype(analysis: Analysis, a: Type, b: Type) -> Bool {
  match (a, b) {
    (:instance(name, actual), :instance(other, expected)) if name == other =>
      analysis.can_replace(name, actual, expected, (x, y) => is_nested_subtype(analysis, x, y))
    else => a == b or b == :base("Animal")
  }
}

test "the subtype test may compare instances itself" {
  cats = of("Sink", of("Sink", :base("Cat")))
  animals = of("Sink", of("Sink", :base("Animal")))
  expect is_nested_subtype(library(), cats, animals)
  expect not is_nested_subtype(library(), animals, cats)
}
