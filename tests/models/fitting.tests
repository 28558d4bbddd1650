// A slow comparison that's written from the ticket's words, and a judge of the paths to clashes.
// Neither calls anything of the package's.
import random
import variance { Clash, Definition, Misfit, Step, Type, Variance, infer }
import ../generators/hierarchies {
  is_kind_of, random_hierarchy, related_types, reordered, reordered_world,
}
import ../helpers/types { definition_in, supertypes_of }
import ./inference { model_comparisons }

pub type Question = (Type, Type)

pub type Model {
  world: [Definition],
  // The directions that each parameter is compared in, which take the marks into account.
  pub readonly compared: Map<Text, List<Variance>>,
  is_subtype: fn(Str, Str) -> Bool,
  // The questions that the present one is part of.
  open: List<Question> = [],
  loops_met: Int = 0,
}

pub fn Model.new(world: [Definition], take is_subtype: fn(Str, Str) -> Bool = is_kind_of) -> Model {
  Model {
    world,
    compared: Map.of(world, owner => (owner.name, model_comparisons(world, owner.name))),
    is_subtype,
  }
}

pub fn Model.fits(edit self, actual: Type, expected: Type) -> Bool {
  if @open.has((actual, expected)) {
    @loops_met += 1
    return true
  }

  @open.push((actual, expected))
  answer = @fits_by_form(actual, expected)
  _ = @open.pop()
  answer
}

fn Model.fits_by_form(edit self, actual: Type, expected: Type) -> Bool {
  match (actual, expected) {
    (_, :top) | (:bottom, _) => true
    (:base(a), :base(b)) => a == b or @is_subtype(a, b)
    (:parameter(a), :parameter(b)) => a == b
    (:instance(a, xs), :instance(b, ys)) if a == b => {
      for i, ways in copy @compared[a] {
        if ways is :produced | :both and not @fits(xs[i], ys[i]) { return false }
        if ways is :consumed | :both and not @fits(ys[i], xs[i]) { return false }
      }

      true
    }
    (:instance(_, _), :instance(_, _)) =>
      supertypes_of(@world, actual).any(supertype => @fits(supertype, expected))
    (:record(fields), :record(wanted)) => wanted.all(y => fields.any(x => {
      x.name == y.name
        and @fits(x.holds, y.holds)
        and (not y.is_writable or (x.is_writable and @fits(y.holds, x.holds)))
    }))
    (:variant(alternatives), :variant(wanted)) => alternatives.all(x => wanted.any(y => {
      x.name == y.name and @all_fit(x.payload, y.payload)
    }))
    (:function(xs, x), :function(ys, y)) => @all_fit(ys, xs) and @fits(x, y)
    else => false
  }
}

fn Model.all_fit(edit self, actual: [Type], expected: [Type]) -> Bool {
  if actual.size != expected.size { return false }
  for index, part in actual {
    if not @fits(part, expected[index]) { return false }
  }

  true
}

fn Model.leads_to(self, name: Str, goal: Str) -> Bool {
  name == goal or definition_in(@world, name).supertypes.any(supertype => {
    supertype is :instance(parent, _) and @leads_to(parent, goal)
  })
}

// The path is real, each pair along it fails to fit and comes once, and the clash is at its end.
pub fn Model.accepts(edit self, first: Question, misfit: Misfit) -> Bool {
  var met: List<Question> = [first]
  for step in misfit.path {
    next = @follow(met[met.size - 1], step) else return false
    if met.has(next) { return false }
    met.push(next)
  }

  @is_clash(met[met.size - 1], misfit.clash) and met.all(((a, b)) => not @fits(a, b))
}

pub fn Model.follow(self, question: Question, step: Step) -> Question? {
  match (question.0, question.1, step) {
    (:record(xs), :record(ys), :read_field(name)) => (
      (try xs.first_where(x => x.name == name)).holds,
      (try ys.first_where(y => y.name == name)).holds,
    )
    (:record(xs), :record(ys), :write_field(name)) => (
      (try ys.first_where(y => y.name == name and y.is_writable)).holds,
      (try xs.first_where(x => x.name == name and x.is_writable)).holds,
    )
    (:variant(xs), :variant(ys), :payload(name, index)) => (
      try (try xs.first_where(x => x.name == name)).payload.get(index),
      try (try ys.first_where(y => y.name == name)).payload.get(index),
    )
    (:function(xs, _), :function(ys, _), :argument(index)) => (try ys.get(index), try xs.get(index))
    (:function(_, x), :function(_, y), :result) => (x, y)
    (:instance(a, xs), :instance(b, ys), :through(role)) if a == b and a == role.definition => {
      at = try definition_in(@world, a).parameters.find_where(p => p.name == role.parameter)
      if not @compared[a][at].has(role.direction) { return none }
      if role.direction == :produced { (xs[at], ys[at]) } else { (ys[at], xs[at]) }
    }
    (:instance(_, _), :instance(goal, _), :supertype(name, index)) if @leads_to(name, goal) => {
      supertype = try supertypes_of(@world, question.0).get(index)
      if supertype is :instance(parent, _) and parent == name {
        (supertype, question.1)
      } else {
        none
      }
    }
    else => none
  }
}

fn Model.is_clash(self, question: Question, clash: Clash) -> Bool {
  match (question.0, question.1, clash) {
    (:base(a), :base(b), :bases(x, y)) | (:parameter(a), :parameter(b), :parameters(x, y)) =>
      a == x and b == y
    (:instance(a, _), :instance(b, _), :definitions(x, y)) =>
      a == x and b == y and not @leads_to(a, b)
    (a, b, :forms(x, y)) => x != y and form_of(a) == x.name and form_of(b) == y.name
    (:record(xs), :record(ys), :missing_field(name)) =>
      ys.any(y => y.name == name) and not xs.any(x => x.name == name)
    (:record(xs), :record(ys), :read_only_field(name)) => ys.any(
      y => y.name == name and y.is_writable
    ) and xs.any(x => x.name == name and not x.is_writable)
    (:variant(xs), :variant(ys), :missing_case(name)) =>
      xs.any(x => x.name == name) and not ys.any(y => y.name == name)
    (:variant(xs), :variant(ys), :value_counts(name, m, n)) => m != n
      and xs.any(x => x.name == name and x.payload.size == m)
      and ys.any(y => y.name == name and y.payload.size == n)
    (:function(xs, _), :function(ys, _), :argument_counts(m, n)) =>
      m != n and xs.size == m and ys.size == n
    else => false
  }
}

fn form_of(whole: Type) -> Str {
  match whole {
    :top => "top"
    :bottom => "bottom"
    :base(_) => "base"
    :parameter(_) => "parameter"
    :instance(_, _) => "instance"
    :record(_) => "record"
    :variant(_) => "variant"
    :function(_, _) => "function"
  }
}

test "a type fits just when the model says so, and otherwise has a real path" (seed: u64) {
  var rng = random.new(seed)
  world = random_hierarchy(edit rng)
  analysis = infer(world)
  var model = Model(world)
  types = related_types(edit rng, world)
  for actual in types {
    for expected in types {
      var asked = Set<(Text, Text)>()
      found = analysis.find_misfit(actual, expected, (a, b) => {
        expect a != b and asked.add((copy a, copy b))
        is_kind_of(a, b)
      })

      expect (found is none) == model.fits(actual, expected)
      if found is some(misfit) { expect model.accepts((actual, expected), misfit) }
    }
  }
}

test "if A fits B and B fits C, then A fits C" (seed: u64) {
  var rng = random.new(seed)
  world = random_hierarchy(edit rng)
  analysis = infer(world)
  types = related_types(edit rng, world)
  fits = types.map(a => types.map(b => analysis.fits(a, b, is_kind_of)))
  for a in 0..types.size {
    for b in 0..types.size {
      for c in 0..types.size { expect fits[a][c] or not fits[a][b] or not fits[b][c] }
    }
  }
}

test "no order of definitions, supertypes, fields or cases changes what fits" (seed: u64) {
  var rng = random.new(seed)
  world = random_hierarchy(edit rng)
  (analysis, other) = (infer(world), infer(reordered_world(edit rng, world)))
  types = related_types(edit rng, world)
  for actual in types {
    for expected in types {
      expect other.fits(reordered(edit rng, actual), reordered(edit rng, expected), is_kind_of)
        == analysis.fits(actual, expected, is_kind_of)
    }
  }
}

test "the random comparisons often fit, lead back to themselves, and end in each clash" {
  var rng = random.new(1), outcomes = Map<Text, Int>()
  for _ in 0..300 {
    world = random_hierarchy(edit rng)
    analysis = infer(world)
    types = related_types(edit rng, world)
    var model = Model(world)
    for actual in types {
      for expected in types {
        if actual == expected { continue }
        model.loops_met = 0
        verdict = if model.fits(actual, expected) { "fits" } else { "doesn't fit" }
        outcomes.increment(if model.loops_met > 0 { "{verdict} after a loop" } else { verdict })
        misfit = analysis.find_misfit(actual, expected, is_kind_of) else continue
        if misfit.path.any(step => step is :supertype(_, _)) {
          outcomes.increment("by a supertype")
        }

        outcomes.increment(match misfit.clash {
          :bases(_, _) => "bases"
          :definitions(_, _) => "definitions"
          :forms(_, _) => "forms"
          :missing_field(_) => "missing field"
          :read_only_field(_) => "read-only field"
          :missing_case(_) => "missing case"
          :value_counts(_, _, _) => "value counts"
          :argument_counts(_, _) => "argument counts"
          :parameters(_, _) => panic("a comparison refuses parameters")
        })
      }
    }
  }

  expect outcomes.size == 13 and outcomes.all((_, count) => count >= 50)
}

test "the judge of paths refuses a wrong clash, a wrong step and a pair that fits" {
  var model = Model([])
  question: Question =
    (:function([:base("Cat")], :base("Cat")), :function([:base("Animal")], :base("Animal")))
  expect model.accepts(question, Misfit { path: [:argument(0)], clash: :bases("Animal", "Cat") })
  expect not model.accepts(
    question,
    each(
      Misfit { path: [:argument(0)], clash: :bases("Cat", "Animal") },
      Misfit { path: [:argument(1)], clash: :bases("Animal", "Cat") },
      Misfit { path: [:result], clash: :bases("Cat", "Animal") },
    ),
  )
}
