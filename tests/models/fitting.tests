// A slow comparison that follows "What fits" in README.md, and calls nothing of the package's.
import random
import variance { Definition, Type, Variance, infer }
import ../generators/hierarchies { is_kind_of, random_hierarchy, related_types }
import ../helpers/types { supertypes_of }
import ../judges/misfits { is_real_misfit }
import ./inference { model_comparisons }

pub type Question = (Type, Type)

pub type Model {
  pub readonly world: [Definition],
  // The directions that each parameter is compared in, which take the marks into account.
  pub readonly compared: Map<Text, List<Variance>>,
  is_subtype: fn(Str, Str) -> Bool,
  // The questions that the present one is part of.
  open: List<Question> = [],
  pub loops_met: Int = 0,
}

pub fn Model.new(world: [Definition], take is_subtype: fn(Str, Str) -> Bool = is_kind_of) -> Model {
  Model {
    world,
    compared: Map.of(world, owner => (owner.name, model_comparisons(world, owner.name))),
    is_subtype,
  }
}

pub fn Model.fits(edit self, actual: Type, expected: Type) -> Bool {
  if @open.has((actual, expected)) {
    @loops_met += 1
    return true
  }

  @open.push((actual, expected))
  answer = @fits_by_form(actual, expected)
  _ = @open.pop()
  answer
}

fn Model.fits_by_form(edit self, actual: Type, expected: Type) -> Bool {
  match (actual, expected) {
    (_, :top) | (:bottom, _) => true
    (:base(a), :base(b)) => a == b or @is_subtype(a, b)
    (:parameter(a), :parameter(b)) => a == b
    (:instance(a, xs), :instance(b, ys)) if a == b => {
      for i, ways in copy @compared[a] {
        if ways is :produced | :both and not @fits(xs[i], ys[i]) { return false }
        if ways is :consumed | :both and not @fits(ys[i], xs[i]) { return false }
      }

      true
    }
    (:instance(_, _), :instance(_, _)) =>
      supertypes_of(@world, actual).any(supertype => @fits(supertype, expected))
    (:record(fields), :record(wanted)) => wanted.all(y => fields.any(x => {
      x.name == y.name
        and @fits(x.holds, y.holds)
        and (not y.is_writable or (x.is_writable and @fits(y.holds, x.holds)))
    }))
    (:variant(alternatives), :variant(wanted)) => alternatives.all(x => wanted.any(y => {
      x.name == y.name and @all_fit(x.payload, y.payload)
    }))
    (:function(xs, x), :function(ys, y)) => @all_fit(ys, xs) and @fits(x, y)
    else => false
  }
}

fn Model.all_fit(edit self, actual: [Type], expected: [Type]) -> Bool {
  if actual.size != expected.size { return false }
  for index, part in actual {
    if not @fits(part, expected[index]) { return false }
  }

  true
}

test "a type fits just when the model says so, and otherwise has a real path" (seed: u64) {
  var rng = random.new(seed)
  world = random_hierarchy(edit rng)
  analysis = infer(world)
  var model = Model(world)
  types = related_types(edit rng, world)
  for actual in types {
    for expected in types {
      var asked = Set<(Text, Text)>()
      found = analysis.find_misfit(actual, expected, (a, b) => {
        expect a != b and asked.add((copy a, copy b))
        is_kind_of(a, b)
      })

      expect (found is none) == model.fits(actual, expected)
      if found is some(misfit) {
        expect is_real_misfit(edit model, (actual, expected), misfit)
      }
    }
  }
}
