// Judges the path to a clash, by following it through the two types. It asks the slow model what
// fits, and calls nothing of the package's.
import variance { Clash, Definition, Misfit, Step, Type }
import ../helpers/types { definition_in, supertypes_of }
import ../models/fitting { Model, Question }

fn leads_to(world: [Definition], name: Str, goal: Str) -> Bool {
  name == goal or definition_in(world, name).supertypes.any(supertype => {
    supertype is :instance(parent, _) and leads_to(world, parent, goal)
  })
}

// The path is real, each pair along it fails to fit and comes once, and the clash is at its end.
pub fn is_real_misfit(edit model: Model, first: Question, misfit: Misfit) -> Bool {
  var met: List<Question> = [first]
  for step in misfit.path {
    next = follow_step(model, met[met.size - 1], step) else return false
    if met.has(next) { return false }
    met.push(next)
  }

  is_clash(model, met[met.size - 1], misfit.clash) and met.all(((a, b)) => not model.fits(a, b))
}

pub fn follow_step(model: Model, question: Question, step: Step) -> Question? {
  match (question.0, question.1, step) {
    (:record(xs), :record(ys), :read_field(name)) => (
      (try xs.first_where(x => x.name == name)).holds,
      (try ys.first_where(y => y.name == name)).holds,
    )
    (:record(xs), :record(ys), :write_field(name)) => (
      (try ys.first_where(y => y.name == name and y.is_writable)).holds,
      (try xs.first_where(x => x.name == name and x.is_writable)).holds,
    )
    (:variant(xs), :variant(ys), :payload(name, index)) => (
      try (try xs.first_where(x => x.name == name)).payload.get(index),
      try (try ys.first_where(y => y.name == name)).payload.get(index),
    )
    (:function(xs, _), :function(ys, _), :argument(index)) => (try ys.get(index), try xs.get(index))
    (:function(_, x), :function(_, y), :result) => (x, y)
    (:instance(a, xs), :instance(b, ys), :through(role)) if a == b and a == role.definition => {
      at = try definition_in(model.world, a).parameters.find_where(p => p.name == role.parameter)
      if not model.compared[a][at].has(role.direction) { return none }
      if role.direction == :produced { (xs[at], ys[at]) } else { (ys[at], xs[at]) }
    }
    (:instance(_, _), :instance(goal, _), :supertype(name, index))
        if leads_to(model.world, name, goal) => {
      supertype = try supertypes_of(model.world, question.0).get(index)
      if supertype is :instance(parent, _) and parent == name {
        (supertype, question.1)
      } else {
        none
      }
    }
    else => none
  }
}

fn is_clash(model: Model, question: Question, clash: Clash) -> Bool {
  match (question.0, question.1, clash) {
    (:base(a), :base(b), :bases(x, y)) | (:parameter(a), :parameter(b), :parameters(x, y)) =>
      a == x and b == y
    (:instance(a, _), :instance(b, _), :definitions(x, y)) =>
      a == x and b == y and not leads_to(model.world, a, b)
    (a, b, :forms(x, y)) => x != y and form_of(a) == x.name and form_of(b) == y.name
    (:record(xs), :record(ys), :missing_field(name)) =>
      ys.any(y => y.name == name) and not xs.any(x => x.name == name)
    (:record(xs), :record(ys), :read_only_field(name)) => ys.any(
      y => y.name == name and y.is_writable
    ) and xs.any(x => x.name == name and not x.is_writable)
    (:variant(xs), :variant(ys), :missing_case(name)) =>
      xs.any(x => x.name == name) and not ys.any(y => y.name == name)
    (:variant(xs), :variant(ys), :value_counts(name, m, n)) => m != n
      and xs.any(x => x.name == name and x.payload.size == m)
      and ys.any(y => y.name == name and y.payload.size == n)
    (:function(xs, _), :function(ys, _), :argument_counts(m, n)) =>
      m != n and xs.size == m and ys.size == n
    else => false
  }
}

fn form_of(whole: Type) -> Str {
  match whole {
    :top => "top"
    :bottom => "bottom"
    :base(_) => "base"
    :parameter(_) => "parameter"
    :instance(_, _) => "instance"
    :record(_) => "record"
    :variant(_) => "variant"
    :function(_, _) => "function"
  }
}

test "the judge of paths refuses a wrong clash, a wrong step and a pair that fits" {
  var model = Model([])
  question: Question =
    (:function([:base("Cat")], :base("Cat")), :function([:base("Animal")], :base("Animal")))
  expect is_real_misfit(edit model, question, Misfit {
    path: [:argument(0)],
    clash: :bases("Animal", "Cat"),
  })

  expect not is_real_misfit(
    edit model,
    question,
    each(
      Misfit { path: [:argument(0)], clash: :bases("Cat", "Animal") },
      Misfit { path: [:argument(1)], clash: :bases("Animal", "Cat") },
      Misfit { path: [:result], clash: :bases("Cat", "Animal") },
    ),
  )
}
