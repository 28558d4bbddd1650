// Times comparisons, supertypes and checks for contradictions on large inputs of awkward shapes,
// and checks their answers.
import variance { Case, Definition, InvalidDefinition, Type }
import ../tests/helpers/builders {
  animal, cat, exact, extending, field, generic, int, is_subtype, long, of, t, writable,
  writable_item,
}
import ../tests/helpers/timing { measure }

const size = 100_000  // Large enough that quadratic work, or recursion on a type, would be noticed.

fn holding(name: Str, take holds: Type) -> Type { :record([field(name, holds)]) }

fn both_sides(first: Str, second: Str) -> Type { :record([field(first, t()), field(second, t())]) }

fn basics() -> List<Definition> {
  [
    generic("Box", holding("get", t())),
    generic("Sink", :function([t()], :top)),
    generic("Cell", writable_item(t())),
  ]
}

// P0<T> is { get: T }, and each later P extends what's made from the name of the one below.
fn tower(height: Size, supertypes: fn(Str) -> List<Type>) -> List<Definition> {
  List.filled_by(height + 1, n => {
    if n == 0 {
      generic("P0", holding("get", t()))
    } else {
      extending("P{n}", supertypes("P{n - 1}"))
    }
  })
}

type Nesting = cells | writable_fields | payloads | results | arguments

fn nest(nesting: Nesting, take core: Type) -> Type {
  var whole = core
  for _ in 0..size {
    whole = match nesting {
      :cells => of("Cell", whole)
      :writable_fields => :record([writable("f", whole)])
      :payloads => :variant([Case { name: "c", payload: [whole] }])
      :results => :function([], whole)
      :arguments => :function([whole], :top)
    }
  }

  whole
}

fn compare_nests() {
  for nesting in Nesting.all {
    (cats, animals) = (nest(nesting, cat()), nest(nesting, animal()))
    compare("{nesting.name}, alike", basics(), cats, cats, steps: none)
    compare("{nesting.name}, unlike", basics(), animals, cats, steps: size)
  }

  compare("cells of cats", basics(), nest(:cells, cat()), nest(:cells, animal()), steps: size)

  // T has a flow for each Cell around it.
  deep = basics() + [extending("Deep", [of("Box", nest(:cells, t()))])]
  compare("deep supertype", deep, of("Deep", cat()), of("Box", nest(:cells, cat())), steps: none)
}

fn nest_of_ids(core: Str) -> Type {
  var whole = Type.base(core)
  for _ in 0..size { whole = of("Id", whole) }
  whole
}

// Each level is compared both ways, which would double the work if no answer were kept.
fn compare_exact_types() {
  ids = [exact(generic("Id", holding("raw", int())))]
  compare("ids, fitting", ids, nest_of_ids("Int"), nest_of_ids("Long"), steps: none)
  compare("ids, clashing", ids, nest_of_ids("Int"), nest_of_ids("Cat"), steps: size)

  // The one mark has to travel against the order of the definitions.
  var chain = tower(size, below => [of(below, t())])
  chain[0].parameters[0].is_exact = true
  chain.reverse()
  compare("chain from a mark", chain, of("P{size}", cat()), of("P{size}", animal()), steps: 1)
}

fn compare_wide_types() {
  wide: Type = :record(List.filled_by(size, n => field("f{n}", cat())))
  compare("fields", [], wide, wide, steps: none)

  // One wide type meets each of many narrow ones.
  many = List.filled_by(size, n => field("f{n}", t()))
  world = basics() + [extending("Many", [of("Box", :record(many))])]
  wanted = List.filled_by(size, n => field("f{n}", holding("f{n}", animal())))
  compare("wide and narrow", world, of("Many", wide), of("Box", :record(wanted)), steps: none)

  cases: Type = :variant(List.filled_by(size, n => Case { name: "c{n}", payload: [:base("B{n}")] }))
  compare("cases", [], cases, cases, steps: none)

  choices = basics() + [extending("Any", List.filled_by(size, n => of("Box", :base("B{n}"))))]
  compare("many supertypes", choices, of("Any", cat()), of("Box", cat()), steps: 2)
}

// Looking the long name up once for each supertype would take minutes.
fn infer_under_a_long_name() {
  name = "x".repeat(10_000_000)
  world = basics() + [extending(name, List.filled(size, of("Box", t())))]
  measure("long name", () => variance.infer(world).variances(name) == [:produced])
}

// A0 and B0 have this body, and each later A and B extends both of those below.
fn diamonds(body: Type) -> List<Definition> {
  var layers: List<Definition> = [generic("A0", body), generic("B0", body)]
  for n in 1..=1_000 {
    below: List<Type> = [of("A{n - 1}", t()), of("B{n - 1}", t())]
    layers.extend([extending("A{n}", below), extending("B{n}", below)])
  }

  layers
}

fn compare_diamonds() {
  layers = diamonds(holding("get", t()))
  compare("diamonds, fitting", layers, of("A1000", cat()), of("A0", animal()), steps: none)
  compare("diamonds, clashing", layers, of("A1000", animal()), of("A0", cat()), steps: 1_001)

  top = of("P100", cat())
  doubling = tower(100, below => [of(below, both_sides("left", "right"))])
  compare("doubling", doubling, top, of("P0", holding("left", :top)), steps: none)

  // The two sides of each diamond differ only in the order of their fields.
  mirrored = tower(100, below => {
    [of(below, both_sides("left", "right")), of(below, both_sides("right", "left"))]
  })

  compare("mirrored", mirrored, top, of("P0", cat()), steps: 101)

  // These have 2^100 different supertypes, of which the first fits, and none leads to Box.
  forking = basics()
    + tower(100, below => [of(below, holding("left", t())), of(below, holding("right", t()))])
  compare("forking", forking, top, of("P0", :record([])), steps: none)
  compare("forking elsewhere", forking, top, of("Box", cat()), steps: 0)
}

fn compare_and_refuse_chains() {
  var chain = tower(size, below => [of(below, t())])
  compare("chain", chain, of("P{size}", animal()), of("P0", cat()), steps: size + 1)

  chain[0].supertypes = [of("P{size}", t())]
  refuse("loop of extensions", chain, "it extends itself")

  chain.append(basics())
  chain[0].supertypes = [of("Sink", of("P{size}", t()))]
  compare("loop of flows", chain, of("P0", cat()), of("Sink", of("P{size}", cat())), steps: none)

  chain[0].supertypes = [of("Sink", of("P{size}", of("Box", t())))]
  refuse("growing loop", chain, "T grows each time that it's passed round a loop of supertypes")
}

fn check_long_lines() {
  var chain = List.filled_by(size + 1, n => {
    generic("C{n}", writable_item(t()), supertypes: if n == 0 { [] } else { [of("C{n - 1}", t())] })
  })

  check("chain of cells", chain, "C{size}", steps: none)
  chain[size].body = writable_item(cat())
  check("chain under a cage", chain, "C{size}", steps: 2)

  both = extending("X", [of("A1000", cat()), of("B1000", animal())])
  layers = diamonds(writable_item(t())) + [both]
  check("diamonds of cells", layers, "A1000", steps: none)
  check("diamonds that disagree", layers, "X", steps: 5)

  doubling = tower(100, below => [of(below, both_sides("left", "right"))])
  x = generic("X", holding("get", cat()), supertypes: [of("P100", cat())])
  check("doubled member", doubling + [x], "X", steps: 102)

  far = generic("X", holding("get", animal()), supertypes: [of("P{size}", cat())])
  check("distant member", tower(size, below => [of(below, t())]) + [far], "X", steps: size + 2)
}

fn check_wide_types() {
  boxes = List.filled_by(size, n => of("Box", :base("B{n}")))
  check(
    "many boxes",
    basics() + [generic("X", holding("get", :bottom), supertypes: boxes)],
    "X",
    steps: none,
  )

  cells = List.filled_by(size, n => of("Cell", :base("B{n}")))
  check("many cells", basics() + [extending("X", cells)], "X", steps: 3)

  // Each field holds a different type, but they all have the same deep part.
  fields = List.filled_by(size, n => writable("f{n}", holding("g{n}", t())))
  x = extending("X", [of("Wide", nest(:cells, int())), of("Wide", nest(:cells, long()))])
  check("wide and deep", basics() + [generic("Wide", :record(fields)), x], "X", steps: none)

  for nesting in Nesting.all {
    deep = generic("X", holding("get", nest(nesting, animal())), supertypes: [
      of("Box", nest(nesting, cat())),
    ])
    check("body of {nesting.name}", basics() + [deep], "X", steps: size + 2)
  }
}

// `steps` is the length of the path to the clash, or none if the actual type has to fit.
fn compare(shape: Str, world: [Definition], actual: Type, expected: Type, steps: Size?) {
  measure(shape, () => {
    found = variance.infer(world).find_misfit(actual, expected, is_subtype)
    found?.path.size == steps
  })
}

// `steps` is the length of both ways and the path together, or none if there's no contradiction.
fn check(shape: Str, world: [Definition], name: Str, steps: Size?) {
  measure(shape, () => {
    found = variance.infer(world).find_contradiction(name, is_subtype) else return steps is none
    "{found}".starts_with("in {name}, ")
      and found.actual.size + found.expected.size + found.misfit.path.size == steps
  })
}

fn refuse(shape: Str, world: [Definition], message: Str) {
  measure(shape, () => {
    _ = variance.infer(world) catch InvalidDefinition { problem, .. } {
      return "{problem}" == message
    }

    false
  })
}

fn main() {
  compare_nests()
  compare_exact_types()
  compare_wide_types()
  infer_under_a_long_name()
  compare_diamonds()
  compare_and_refuse_chains()
  check_long_lines()
  check_wide_types()
}
