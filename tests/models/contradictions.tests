// A slow check for contradictions that's written from the ticket's words, and a judge of those that
// are shown. Neither calls anything of the package's.
import random
import variance { Contradiction, Definition, Misfit, Step, Subject, Type, infer }
import ../generators/families { is_next_to, random_family }
import ../generators/hierarchies { is_kind_of, reordered_world }
import ../helpers/types { definition_in, own_instance, substitute, supertypes_of }
import ./fitting { Model }

// A field's type is a record of that field alone, so that it fits as a field does.
data Member { subject: Subject, whole: Type, is_writable: Bool = false }

// There's one for each way to it.
fn ancestors(world: [Definition], whole: Type) -> List<Type> {
  parents = supertypes_of(world, whole)
  parents + parents.flat_map(parent => ancestors(world, parent))
}

fn members(world: [Definition], whole: Type) -> List<Member> {
  :instance(name, arguments) = whole else return []
  owner = definition_in(world, name)
  body = owner.body else return []
  :record(fields) =
    body else return [Member { subject: :body, whole: substitute(body, owner, arguments) }]
  fields.map(field => Member {
    subject: :field(field.name),
    whole: substitute(:record([field]), owner, arguments),
    is_writable: field.is_writable,
  })
}

fn any_misfit(edit model: Model, actual: [Member], expected: [Member]) -> Bool {
  actual.any(a => expected.any(b => a.subject == b.subject and not model.fits(a.whole, b.whole)))
}

fn has_contradiction(edit model: Model, world: [Definition], owner: Definition) -> Bool {
  own = own_instance(owner)
  all = ancestors(world, own)
  inherited = all.flat_map(ancestor => members(world, ancestor))
  any_misfit(edit model, members(world, own), inherited)
    or any_misfit(edit model, inherited.filter(member => member.is_writable), inherited)
    or all.any(first => all.any(second => arguments_disagree(edit model, first, second)))
}

fn arguments_disagree(edit model: Model, first: Type, second: Type) -> Bool {
  (:instance(name, xs), :instance(other, ys)) = (first, second) else return false
  if name != other { return false }
  for i, ways in copy model.compared[name] {
    if ways == :both and not (model.fits(xs[i], ys[i]) and model.fits(ys[i], xs[i])) { return true }
  }

  false
}

fn follow(world: [Definition], owner: Definition, way: [Step]) -> Type? {
  var here = own_instance(owner)
  for step in way {
    :supertype(name, index) = step else return none
    here = try supertypes_of(world, here).get(index)
    if not (here is :instance(parent, _) and parent == name) { return none }
  }

  here
}

// Both ways lead to the subject, which has to fit there, and the path leads on to a clash.
fn is_real(edit model: Model, world: [Definition], found: Contradiction) -> Bool {
  owner = definition_in(world, found.definition)
  actual = follow(world, owner, found.actual) else return false
  expected = follow(world, owner, found.expected) else return false
  if found.expected.is_empty() or found.actual == found.expected { return false }
  if found.subject is :parameter(definition, parameter) {
    some(:through(role)) = found.misfit.path.first() else return false
    at = definition_in(world, definition).parameters.find_where(p => p.name == parameter)
      else return false
    arguments = model.follow((actual, expected), :through(role)) else return false
    return (role.definition, role.parameter) == (definition, parameter)
      and model.compared[definition][at] == :both
      and model.accepts(arguments, Misfit { ..found.misfit, path: found.misfit.path[1..] })
  }

  a = members(world, actual).first_where(member => member.subject == found.subject)
    else return false
  b = members(world, expected).first_where(member => member.subject == found.subject)
    else return false
  (found.actual.is_empty() or a.is_writable) and model.accepts((a.whole, b.whole), found.misfit)
}

test "a definition is reported just when the model says so, and what's shown is real" (seed: u64) {
  var rng = random.new(seed)
  for _ in 0..5 {
    world = random_family(edit rng)
    is_subtype: fn(Str, Str) -> Bool = if rng.below(2) == 0 { is_kind_of } else { is_next_to }
    analysis = infer(world)
    var model = Model(world, is_subtype)
    for owner in world {
      var asked = Set<(Text, Text)>()
      found = analysis.find_contradiction(owner.name, (a, b) => {
        expect a != b and asked.add((copy a, copy b))
        is_subtype(a, b)
      })

      expect (found is not none) == has_contradiction(edit model, world, owner)
      if found is some(shown) {
        expect shown.definition == owner.name and is_real(edit model, world, shown)
      }
    }
  }
}

test "no order of definitions, supertypes, fields or cases changes what's reported" (seed: u64) {
  var rng = random.new(seed)
  for _ in 0..5 {
    world = random_family(edit rng)
    (analysis, other) = (infer(world), infer(reordered_world(edit rng, world)))
    for owner in world {
      expect (analysis.find_contradiction(owner.name, is_next_to) is none)
        == (other.find_contradiction(owner.name, is_next_to) is none)
    }
  }
}

test "the random families are often consistent, and often have each kind of contradiction" {
  var rng = random.new(1), outcomes = Map<Text, Int>()
  for _ in 0..400 {
    world = random_family(edit rng)
    analysis = infer(world)
    for owner in world.last_items(3) {
      found = analysis.find_contradiction(owner.name, is_kind_of)
      outcomes.increment(match found {
        none => "consistent"
        some(Contradiction { subject: :parameter(_, _), .. }) => "two arguments"
        some(Contradiction { subject: :body, .. }) => "own body"
        some(shown) => if shown.actual.is_empty() { "own field" } else { "two inherited fields" }
      })
    }
  }

  expect outcomes.size == 5 and outcomes.all((_, count) => count >= 40)
}
