// Decides whether one whole type fits another, by giving the search a condition for each pair of
// terms.
//
// Only supertypes make new terms. `infer` has refused those that could make ever deeper ones, so
// there are only so many pairs, and a comparison ends.
import ./definitions { Definition, Problem, Type, name_of }
import ./descent_cache { DescentCache }
import ./directions { Direction, Variance }
import ./evidence { Role, Step }
import ./meaning/contradicting { Holding, member_fits }
import ./meaning/fitting { Depth, World, case_named, descends_from, is_alike, substitute }
import ./meaning/inference { definition_named, is_valid, variance_in }
import ./misfits { Clash, Form, Misfit }
import ./scope { Scope }
import ./search { Demand, Pair, Search, refutation_is_forced, standing_is_supported }
import ./solver { Solution }
import ./terms {
  CaseTerm, FieldTerm, Key, MemberTerm, Term, Terms, are_cases_of, are_fields_of, are_numbers_of,
  find_case, find_field, has_sorted_cases, has_sorted_fields,
}

part proofs/demands, proofs/outcome

// What it takes for one term to fit another.
type Condition =
  | all_of(List<Need>)
  | any_of(List<Need>)  // There's at least one.
  | ask(Str, Str)       // These two bases fit if the user's test says so.
  | clash(Clash)

// What it takes for one member to fit another: a need for reading it, and perhaps one for writing.
type MemberCondition = needs(Need, Need?) | clash(Clash)

data Need { step: Move, pair: Pair }

// A `Step` that borrows its names, since most never end up in a path.
type Move =
  | member(Key, Direction)  // Into a field, a body or an instance's argument.
  | payload(Str, Size)
  | argument(Size)
  | result
  | supertype(Str, Size)

pub type Comparison {
  scope: read Scope,
  // The directions that each parameter is compared in, which take the marks into account.
  compared: read Solution,
  pub readonly terms: Terms,
  descents: DescentCache = DescentCache(),
  // By an instance and a position, each supertype whose arguments have been put in so far.
  supertypes: Map<(Size, Size), Size> = Map(),
  roles: ProofOnly<List<Role>>,
}
  claim identical(@scope, @terms.scope) and is_inferred(@scope, @compared, @roles)
  claim @descents.is_right(@scope.types) and are_supertypes(@supertypes, @terms)

internal fn find_misfit<E>(
  scope: Scope,
  compared: Solution,
  roles: ProofOnly<List<Role>>,
  actual: Type,
  expected: Type,
  is_subtype: fn(Str, Str) -> Bool fails E,
) -> Misfit? fails Problem | E {
  proved require is_inferred(scope, compared, roles)

  var terms = Terms(scope)
  root = Pair { actual: terms.add(actual, none), expected: terms.add(expected, none) }
  proof fitting.nothing_is_put_in(actual)
  proof fitting.nothing_is_put_in(expected)
  var comparison = Comparison(terms, compared, roles), search = Search()
  found = comparison.compare(root, none, edit search, is_subtype)
  proof alike_pair_holds_alike(comparison, root, actual, expected)
  found
}

internal fn Comparison.new(
  take terms: Terms,
  compared: Solution,
  roles: ProofOnly<List<Role>>,
) -> Comparison {
  proved require is_inferred(terms.scope, compared, roles)

  Comparison { scope: terms.scope, compared, terms, roles }
}

// Compares two members as it does the fields of two records. The search keeps what it learns, so a
// later call repeats none of this work.
internal fn Comparison.compare_members<E>(
  edit self,
  actual: MemberTerm,
  expected: MemberTerm,
  edit search: Search,
  is_subtype: fn(Str, Str) -> Bool fails E,
) -> Misfit? fails Problem | E {
  proved require actual.holds < @terms.types.size and expected.holds < @terms.types.size
  proved require @vouches_for(search)

  claim if fails { can_fail(is_subtype) }
  claim if succeeds { @extends(old self) and @vouches_for(search) }
  claim if succeeds {
    every world: World {
      if (old self).agrees_with(world, old search) and is_test_of(world, is_subtype) {
        @agrees_with(world, search)
          and (result is none) == terms_fit(world, (old self).terms.types, actual, expected)
      }
    }
  }

  match member_condition(actual, expected) {
    :clash(clash) => Misfit { path: [], clash }
    :needs(reading, writing) => {
      if @compare(reading.pair, reading.step, edit search, is_subtype) is some(misfit) {
        return misfit
      }

      need = try writing
      @compare(need.pair, need.step, edit search, is_subtype)
    }
  }
}

// Compares two terms. `entry` is the step that led to them, if any, which begins a misfit's path.
fn Comparison.compare<E>(
  edit self,
  root: Pair,
  entry: Move?,
  edit search: Search,
  is_subtype: fn(Str, Str) -> Bool fails E,
) -> Misfit? fails Problem | E {
  proved require has_types(@terms.types, root) and @vouches_for(search)

  claim if fails { can_fail(is_subtype) }
  claim if succeeds { @extends(old self) and @vouches_for(search) }
  claim if succeeds {
    every world: World {
      if (old self).agrees_with(world, old search) and is_test_of(world, is_subtype) {
        @agrees_with(world, search) and (result is none) == holds(world, @terms.types, root)
      }
    }
  }

  // The search gives each pair once, so that's how often the user's test is asked about it.
  while search.next(root) is some(pair) {
    invariant @extends(old self) and @vouches_for(search)
    invariant every world: World {
      if (old self).agrees_with(world, old search) and is_test_of(world, is_subtype) {
        @agrees_with(world, search)
      }
    }

    spec before = self
    proof wanted_pair_has_types(self, search, pair, root)
    condition = @condition(pair)
    proof demands_stay_sound(before, self, search)
    search.add(
      pair,
      if condition is :ask(a, b) { verdict(is_subtype(a, b)) } else { condition.demand() },
    )
  }

  proof outcome_is_right(self, search, root)
  if not search.is_refuted(root) { return none }

  spec before = self
  misfit = @misfit(root, entry, search)
  proof demands_stay_sound(before, self, search)
  misfit
}

fn Condition.demand(self) -> Demand {
  claim result == @as_demand()

  match self {
    :all_of(needs) => Demand { needs: needs.map(need => need.pair), is_choice: false }
    :any_of(needs) => Demand { needs: needs.map(need => need.pair), is_choice: true }
    :ask(_, _) | :clash(_) => verdict(false)
  }
}

// All of nothing holds, and a choice among nothing doesn't.
fn verdict(fits: Bool) -> Demand { Demand { needs: [], is_choice: not fits } }

fn Comparison.condition(edit self, pair: Pair) -> Condition {
  proved require has_types(@terms.types, pair)

  claim succeeds and @extends(old self)
  claim if succeeds { @vouches_for_demand(pair, result.as_demand()) }
  claim if succeeds {
    if result is :ask(a, b) { @bases(pair) == (a, b) } else { @bases(pair) is none }
  }

  condition: Condition = match (@terms.get(pair.actual), @terms.get(pair.expected)) {
    (:bottom, _) | (_, :top) => :all_of([])
    (:base(a), :base(b)) => if a == b { :all_of([]) } else { :ask(a, b) }
    (:parameter(a), :parameter(b)) => if a == b { :all_of([]) } else { :clash(:parameters(a, b)) }
    (:instance(name, actual), :instance(other, expected)) => {
      if name != other { return @supertype_condition(pair, name, other) }
      @argument_condition(name, actual, expected)
    }
    (:record(actual), :record(expected)) => record_condition(actual, expected)
    (:variant(actual), :variant(expected)) => variant_condition(actual, expected)
    (:function(actual, returned), :function(expected, wanted)) =>
      function_condition(actual, expected, Pair { actual: returned, expected: wanted })
    (actual, expected) => :clash(:forms(form_of(actual), form_of(expected)))
  }

  proof structural_condition_is_sound(self, pair, condition)
  condition
}

fn Comparison.argument_condition(self, name: Str, actual: [Size], expected: [Size]) -> Condition {
  proved require actual.size == expected.size and definition_named(@scope.types, name) is not none
  spec variances = @variances(name, actual.size)

  claim succeeds and result is :all_of(all) and are_argument_needs(all, variances, actual, expected)

  signature = @scope.signature(name)
  var needs = List<Need>()
  for index in 0..actual.size {
    invariant are_argument_needs(needs, variances[..index], actual, expected)

    number = signature.number_at(index)
    ways = @compared.variance(number)
    pair = Pair { actual: actual[index], expected: expected[index] }
    if ways.has(:produced) { needs.push(need_in(:parameter(number), :produced, pair)) }
    if ways.has(:consumed) { needs.push(need_in(:parameter(number), :consumed, pair)) }
  }

  :all_of(needs)
}

// A supertype that doesn't lead to the expected definition can't fit, so it's never even written
// out.
fn Comparison.supertype_condition(edit self, pair: Pair, name: Str, wanted: Str) -> Condition {
  proved require @terms.types.get(pair.actual) is some(:instance(own, _)) and own == name
  proved require @terms.types.get(pair.expected) is some(:instance(other, _)) and other == wanted
  proved require name != wanted

  claim succeeds and @extends(old self) and result is :any_of(_) | :clash(_)
  claim if succeeds { @vouches_for_demand(pair, result.as_demand()) }

  spec owner = @terms.owner(pair.actual)
  spec values = @terms.values(pair.actual)
  var needs = List<Need>()
  for index, supertype in @scope.supertypes_of(name) {
    invariant @extends(old self) and @terms.owner(pair.actual) == owner
    invariant are_supertype_needs(needs, @terms, pair, owner, values, index, wanted)

    parent = name_of(supertype)
    if not @descents.leads_to(parent, wanted, @scope) { continue }
    actual = @supertypes.get((pair.actual, index)) else @terms.add(supertype, pair.actual)
    @supertypes[(pair.actual, index)] = actual
    needs.push(Need { step: :supertype(parent, index), pair: Pair { ..pair, actual } })
  }

  proof supertype_condition_is_sound(self, pair, needs, wanted)
  if needs.is_empty() { :clash(:definitions(name, wanted)) } else { :any_of(needs) }
}

fn record_condition(actual: [FieldTerm], expected: [FieldTerm]) -> Condition {
  claim if has_sorted_fields(actual) { result.is_for_records(actual, expected) }

  var needs = List<Need>()
  for wanted in expected {
    field = find_field(actual, wanted.name) else return :clash(:missing_field(wanted.name))
    match member_condition(field.as_member(), wanted.as_member()) {
      :clash(clash) => return :clash(clash)
      :needs(reading, writing) => {
        needs.push(reading)
        if writing is some(need) { needs.push(need) }
      }
    }
  }

  :all_of(needs)
}

// The two members have the same key.
fn member_condition(actual: MemberTerm, expected: MemberTerm) -> MemberCondition {
  key = expected.key
  pair = Pair { actual: actual.holds, expected: expected.holds }
  reading = need_in(key, :produced, pair)
  if not expected.is_writable { return :needs(reading, none) }
  if actual.is_writable { return :needs(reading, need_in(key, :consumed, pair)) }

  :field(name) = key else panic("only a field may be writable or not")
  :clash(:read_only_field(name))
}

// What's produced has to fit the expected side, and what's consumed has to fit the actual one.
fn need_in(key: Key, direction: Direction, pair: Pair) -> Need {
  Need {
    step: :member(key, direction),
    pair: if direction == :produced { pair } else { flipped(pair) },
  }
}

fn variant_condition(actual: [CaseTerm], expected: [CaseTerm]) -> Condition {
  claim if has_sorted_cases(expected) { result.is_for_variants(actual, expected) }

  var needs = List<Need>()
  for alternative in actual {
    name = alternative.name
    wanted = find_case(expected, name) else return :clash(:missing_case(name))
    if alternative.payload.size != wanted.payload.size {
      return :clash(:value_counts(name, alternative.payload.size, wanted.payload.size))
    }

    needs.append(List.filled_by(wanted.payload.size, index => Need {
      step: :payload(name, index),
      pair: Pair { actual: alternative.payload[index], expected: wanted.payload[index] },
    }))
  }

  :all_of(needs)
}

fn function_condition(actual: [Size], expected: [Size], results: Pair) -> Condition {
  claim result.is_for_functions(actual, expected, results)

  if actual.size != expected.size { return :clash(:argument_counts(actual.size, expected.size)) }
  var needs = List.filled_by(actual.size, index => Need {
    step: :argument(index),
    pair: flipped(Pair { actual: actual[index], expected: expected[index] }),
  })

  needs.push(Need { step: :result, pair: results })
  :all_of(needs)
}

fn flipped(pair: Pair) -> Pair { Pair { actual: pair.expected, expected: pair.actual } }

fn form_of(term: Term) -> Form {
  match term {
    :top => :top
    :bottom => :bottom
    :base(_) => :base
    :parameter(_) => :parameter
    :instance(_, _) => :instance
    :record(_) => :record
    :variant(_) => :variant
    :function(_, _) => :function
  }
}

// The search keeps no steps, so this works out the conditions along its trail again.
fn Comparison.misfit(edit self, root: Pair, entry: Move?, search: Search) -> Misfit {
  proved require search.is_refuted(root) and @vouches_for(search)

  claim succeeds and @extends(old self)

  (dependencies, end) = search.trail(root)
  var path = List<Step>()
  if entry is some(step) { @add_step(step, edit path) }
  for dependency in dependencies {
    (:all_of(needs) | :any_of(needs)) =
      @condition(dependency.asker) else panic("a dependency is one of a condition's needs")
    @add_step(needs[dependency.position].step, edit path)
  }

  match @condition(end) {
    :clash(clash) => Misfit { path, clash }
    :ask(a, b) => Misfit { path, clash: :bases(a, b) }
    :all_of(_) | :any_of(_) => panic("a trail ends at a clash")
  }
}

fn Comparison.add_step(self, step: Move, edit path: List<Step>) {
  path.push(match step {
    :member(:body, _) => return  // A path starts inside the body.
    :member(:field(name), :produced) => :read_field(name)
    :member(:field(name), :consumed) => :write_field(name)
    :member(:parameter(number), direction) => {
      parameter = @scope.parameters[number]
      :through(Role { definition: parameter.definition, parameter: parameter.name, direction })
    }
    :payload(name, index) => :payload(name, index)
    :argument(index) => :argument(index)
    :result => :result
    :supertype(name, index) => :supertype(name, index)
  })
}
