// Decides whether one whole type fits another, by giving the search a rule for each pair of terms.
import ./ancestry { Ancestry, name_of }
import ./definitions { Problem, Type }
import ./directions { Direction }
import ./evidence { Role, Step }
import ./misfits { Clash, Form, Misfit }
import ./scope { Scope }
import ./search { Demand, Pair, Search }
import ./solver { Solution }
import ./terms { CaseTerm, FieldTerm, Term, Terms, find_case, find_field }

// What it takes for one term to fit another.
type Rule =
  | all_of(List<Need>)
  | any_of(List<Need>)  // There's at least one.
  | ask(Str, Str)       // These two bases fit if the user's test says so.
  | clash(Clash)

data Need { step: Move, pair: Pair }

// A `Step` that borrows its names, since most never end up in a path.
type Move =
  | read_field(Str)
  | write_field(Str)
  | payload(Str, Size)
  | argument(Size)
  | result
  | through(Size, Direction)  // The number of a parameter.
  | supertype(Str, Size)

type Comparison {
  scope: read Scope,
  solution: read Solution,
  terms: Terms,
  ancestry: Ancestry = Ancestry(),
  // By an instance and a position, each supertype whose arguments have been put in so far.
  supertypes: Map<(Size, Size), Size> = Map(),
}

internal fn find_misfit<E>(
  scope: Scope,
  solution: Solution,
  actual: Type,
  expected: Type,
  is_subtype: fn(Str, Str) -> Bool fails E,
) -> Misfit? fails Problem | E {
  var terms = Terms()
  root = Pair { actual: terms.add(actual, none, scope), expected: terms.add(expected, none, scope) }
  var comparison = Comparison { scope, solution, terms }, search = Search(root)

  // The search gives each pair once, so that's how often the user's test is asked about it.
  while search.next() is some(pair) {
    search.add(pair, match comparison.rule(pair) {
      :all_of(needs) => Demand { needs: needs.map(need => need.pair), is_choice: false }
      :any_of(needs) => Demand { needs: needs.map(need => need.pair), is_choice: true }
      :ask(a, b) => verdict(is_subtype(a, b))
      :clash(_) => verdict(false)
    })
  }

  if search.is_refuted(root) { comparison.misfit(search) } else { none }
}

// All of nothing holds, and a choice among nothing doesn't.
fn verdict(fits: Bool) -> Demand { Demand { needs: [], is_choice: not fits } }

fn Comparison.rule(edit self, pair: Pair) -> Rule {
  match (@terms.get(pair.actual), @terms.get(pair.expected)) {
    (:bottom, _) | (_, :top) => :all_of([])
    (:base(a), :base(b)) => if a == b { :all_of([]) } else { :ask(a, b) }
    (:instance(name, actual), :instance(other, expected)) => {
      if name != other { return @supertype_rule(pair, name, other) }
      @argument_rule(name, actual, expected)
    }
    (:record(actual), :record(expected)) => record_rule(actual, expected)
    (:variant(actual), :variant(expected)) => variant_rule(actual, expected)
    (:function(actual, returned), :function(expected, wanted)) =>
      function_rule(actual, expected, Pair { actual: returned, expected: wanted })
    (actual, expected) => :clash(:forms(form_of(actual), form_of(expected)))
  }
}

fn Comparison.argument_rule(self, name: Str, actual: [Size], expected: [Size]) -> Rule {
  first = @scope.signature(name).first
  var needs = List<Need>()
  for index in 0..actual.size {
    used = @solution.variance(first + index)
    pair = Pair { actual: actual[index], expected: expected[index] }
    if used.has(:produced) {
      needs.push(Need { step: :through(first + index, :produced), pair })
    }

    if used.has(:consumed) {
      needs.push(Need { step: :through(first + index, :consumed), pair: flipped(pair) })
    }
  }

  :all_of(needs)
}

// A supertype that doesn't lead to the expected definition can't fit, so it's never even written
// out.
fn Comparison.supertype_rule(edit self, pair: Pair, name: Str, wanted: Str) -> Rule {
  var needs = List<Need>()
  for index, supertype in @scope.supertypes[@scope.position(name)] {
    parent = name_of(supertype)
    if not @ancestry.leads_to(parent, wanted, @scope) { continue }
    actual = @supertypes.get((pair.actual, index)) else @terms.add(supertype, pair.actual, @scope)
    @supertypes[(pair.actual, index)] = actual
    needs.push(Need { step: :supertype(parent, index), pair: Pair { ..pair, actual } })
  }

  if needs.is_empty() { :clash(:definitions(name, wanted)) } else { :any_of(needs) }
}

fn record_rule(actual: [FieldTerm], expected: [FieldTerm]) -> Rule {
  var needs = List<Need>()
  for wanted in expected {
    name = wanted.name
    field = find_field(actual, name) else return :clash(:missing_field(name))
    pair = Pair { actual: field.holds, expected: wanted.holds }
    needs.push(Need { step: :read_field(name), pair })
    if wanted.is_writable {
      if not field.is_writable { return :clash(:read_only_field(name)) }
      needs.push(Need { step: :write_field(name), pair: flipped(pair) })
    }
  }

  :all_of(needs)
}

fn variant_rule(actual: [CaseTerm], expected: [CaseTerm]) -> Rule {
  var needs = List<Need>()
  for alternative in actual {
    name = alternative.name
    wanted = find_case(expected, name) else return :clash(:missing_case(name))
    if alternative.payload.size != wanted.payload.size {
      return :clash(:value_counts(name, alternative.payload.size, wanted.payload.size))
    }

    for index, value in alternative.payload {
      pair = Pair { actual: value, expected: wanted.payload[index] }
      needs.push(Need { step: :payload(name, index), pair })
    }
  }

  :all_of(needs)
}

fn function_rule(actual: [Size], expected: [Size], results: Pair) -> Rule {
  if actual.size != expected.size { return :clash(:argument_counts(actual.size, expected.size)) }
  var needs = List.filled_by(actual.size, index => Need {
    step: :argument(index),
    pair: flipped(Pair { actual: actual[index], expected: expected[index] }),
  })

  needs.push(Need { step: :result, pair: results })
  :all_of(needs)
}

fn flipped(pair: Pair) -> Pair { Pair { actual: pair.expected, expected: pair.actual } }

fn form_of(term: Term) -> Form {
  match term {
    :top => :top
    :bottom => :bottom
    :base(_) => :base
    :instance(_, _) => :instance
    :record(_) => :record
    :variant(_) => :variant
    :function(_, _) => :function
  }
}

// The search keeps no steps, so this works out the rules along its trail again.
fn Comparison.misfit(edit self, search: Search) -> Misfit {
  (links, end) = search.trail()
  var path = List<Step>()
  for link in links {
    (:all_of(needs) | :any_of(needs)) =
      @rule(link.asker) else panic("a link is one of a rule's needs")
    path.push(@step(needs[link.position].step))
  }

  match @rule(end) {
    :clash(clash) => Misfit { path, clash }
    :ask(a, b) => Misfit { path, clash: :bases(a, b) }
    :all_of(_) | :any_of(_) => panic("a trail ends at a clash")
  }
}

fn Comparison.step(self, step: Move) -> Step {
  match step {
    :read_field(name) => :read_field(name)
    :write_field(name) => :write_field(name)
    :payload(name, index) => :payload(name, index)
    :argument(index) => :argument(index)
    :result => :result
    :supertype(name, index) => :supertype(name, index)
    :through(number, direction) => {
      member = @scope.parameters[number]
      :through(Role { definition: member.definition, parameter: member.name, direction })
    }
  }
}
