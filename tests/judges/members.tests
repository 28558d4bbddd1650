// Judges comparisons without inferring any variance. An instance is unfolded into its own members
// and all that it inherits, in search of one that's missing or would be misused.
import random { Rng }
import variance { Definition, Field, Type, infer }
import ../generators/families { random_family }
import ../generators/hierarchies { is_kind_of, random_hierarchy, related_types }
import ../helpers/builders {
  animal, cat, collections_and, exact, field, generic, of, pair, sink, t, unit, writable,
}
import ../helpers/types { definition_in, substitute, supertypes_of }

// The body of a definition and of each of its ancestors, each with that definition's name.
fn members(world: [Definition], whole: Type) -> List<(Text, Type)> {
  :instance(name, arguments) = whole else return []
  owner = definition_in(world, name)
  var found = supertypes_of(world, whole).flat_map(supertype => members(world, supertype))
  own = pair(owner.body else declared_body(owner), exact_arguments(owner))
  found.push((name, substitute(own, owner, arguments)))
  found
}

// A writable field for each exact parameter, so that any two arguments have to fit both ways.
fn exact_arguments(owner: Definition) -> Type {
  :record(owner.parameters.filter(p => p.is_exact).map(p => writable(p.name, :parameter(p.name))))
}

// A body that uses each parameter in every way that its declaration allows.
fn declared_body(owner: Definition) -> Type {
  var fields = List<Field>()
  for parameter in owner.parameters {
    (name, declared) = (parameter.name, parameter.declared else :both)
    if declared is :produced | :both { fields.push(field("get {name}", :parameter(name))) }
    if declared is :consumed | :both { fields.push(field("put {name}", sink(:parameter(name)))) }
  }

  :record(fields)
}

// Whether code that expects one type can go wrong with the other, within so many unfoldings.
fn goes_wrong(world: [Definition], actual: Type, expected: Type, depth: Int) -> Bool {
  match (actual, expected) {
    (_, :top) | (:bottom, _) => false
    (:base(a), :base(b)) => a != b and not is_kind_of(a, b)
    (:instance(_, _), :instance(_, _)) => {
      if depth == 0 { return false }
      offered = members(world, actual)
      members(world, expected).any(((name, wanted)) => {
        offered.all(((other, body)) => other != name or goes_wrong(world, body, wanted, depth - 1))
      })
    }
    (:record(fields), :record(wanted)) => wanted.any(y => {
      x = fields.first_where(other => other.name == y.name) else return true
      goes_wrong(world, x.holds, y.holds, depth)
        or (y.is_writable and (not x.is_writable or goes_wrong(world, y.holds, x.holds, depth)))
    })
    (:variant(alternatives), :variant(wanted)) => alternatives.any(x => {
      y = wanted.first_where(other => other.name == x.name) else return true
      any_goes_wrong(world, x.payload, y.payload, depth)
    })
    (:function(xs, x), :function(ys, y)) =>
      any_goes_wrong(world, ys, xs, depth) or goes_wrong(world, x, y, depth)
    else => true
  }
}

fn any_goes_wrong(world: [Definition], actual: [Type], expected: [Type], depth: Int) -> Bool {
  if actual.size != expected.size { return true }
  for index, part in actual {
    if goes_wrong(world, part, expected[index], depth) { return true }
  }

  false
}

test "the search finds an inherited member that's misused, or missing" {
  world = collections_and([])
  expect goes_wrong(world, of("MutableList", cat()), of("MutableList", animal()), 1)
  expect goes_wrong(world, of("List", cat()), of("MutableList", cat()), 1)
  expect not goes_wrong(world, of("MutableList", cat()), of("List", animal()), 1)
}

test "the search finds an id that's passed off as another inside a body" {
  world = [exact(generic("Id", unit())), generic("Ref", of("Id", t()))]
  expect goes_wrong(world, of("Ref", cat()), of("Ref", animal()), 2)
  expect not goes_wrong(world, of("Ref", :base("Beast")), of("Ref", animal()), 2)
}

test "where a type fits, none of the members that are expected can go wrong" (seed: u64) {
  var rng = random.new(seed)
  world = random_hierarchy(edit rng)
  analysis = infer(world)
  types = related_types(edit rng, world)
  for actual in types {
    for expected in types {
      if actual == expected or not analysis.fits(actual, expected, is_kind_of) { continue }
      expect not goes_wrong(world, actual, expected, 3)
    }
  }
}

// The fields of an instance's body, with its arguments put in.
fn fields_of(world: [Definition], whole: Type) -> List<Field> {
  :instance(name, arguments) = whole else return []
  owner = definition_in(world, name)
  some(:record(fields)) = owner.body else return []
  fields.map(other => Field { ..other, holds: substitute(other.holds, owner, arguments) })
}

// The name of an instance's definition, and its exact arguments.
fn ids_of(world: [Definition], whole: Type) -> List<(Text, Type)> {
  :instance(name, arguments) = whole else return []
  owner = definition_in(world, name)
  [(name, substitute(exact_arguments(owner), owner, arguments))]
}

// A few instances of each definition, most of them with bases for arguments.
fn some_instances(edit rng: Rng, world: [Definition]) -> List<Type> {
  pets = [cat(), animal(), Type.base("Beast")]
  var instances = Set<Type>()
  for owner in world {
    for _ in 0..3 {
      whole: Type = :instance(owner.name, owner.parameters.map(_ => pets[rng.below(pets.size)]))
      instances.extend(supertypes_of(world, whole) + [whole])
    }
  }

  instances.keys()
}

test "a value of a checked type is safe to use as all the types that it fits" (seed: u64) {
  var rng = random.new(seed)
  world = random_family(edit rng)
  analysis = infer(world)
  instances = some_instances(edit rng, world)
  for value in instances {
    :instance(name, _) = value else continue
    if analysis.find_contradiction(name, is_kind_of) is not none { continue }
    views = instances.filter(view => analysis.fits(value, view, is_kind_of))
    seen = views.flat_map(view => fields_of(world, view))

    // What the value holds, or was given as one type, is safe to read as any other.
    for held in fields_of(world, value) + seen.filter(other => other.is_writable) {
      for other in seen.filter(other => other.name == held.name) {
        expect not goes_wrong(world, :record([held]), :record([other]), 2)
      }
    }

    // It never passes as two different ids.
    ids = views.flat_map(view => ids_of(world, view))
    for (kind, first) in ids {
      for (other, second) in ids {
        expect other != kind or not goes_wrong(world, first, second, 2)
      }
    }
  }
}
