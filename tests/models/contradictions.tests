// A slow check that follows "Contradictions" in README.md, and calls nothing of the package's.
import random
import variance { Definition, Subject, Type, infer }
import ../generators/families { is_next_to, random_family }
import ../generators/hierarchies { is_kind_of }
import ../helpers/types { definition_in, own_instance, substitute, supertypes_of }
import ../judges/contradictions { is_real_contradiction }
import ./fitting { Model }

// A field's type is a record of that field alone, so that it fits as a field does.
pub data Member { subject: Subject, whole: Type, is_writable: Bool = false }

// There's one for each way to it.
fn ancestors(world: [Definition], whole: Type) -> List<Type> {
  parents = supertypes_of(world, whole)
  parents + parents.flat_map(parent => ancestors(world, parent))
}

pub fn members(world: [Definition], whole: Type) -> List<Member> {
  :instance(name, arguments) = whole else return []
  owner = definition_in(world, name)
  body = owner.body else return []
  :record(fields) =
    body else return [Member { subject: :body, whole: substitute(body, owner, arguments) }]
  fields.map(field => Member {
    subject: :field(field.name),
    whole: substitute(:record([field]), owner, arguments),
    is_writable: field.is_writable,
  })
}

fn any_misfit(edit model: Model, actual: [Member], expected: [Member]) -> Bool {
  actual.any(a => expected.any(b => a.subject == b.subject and not model.fits(a.whole, b.whole)))
}

fn has_contradiction(edit model: Model, world: [Definition], owner: Definition) -> Bool {
  own = own_instance(owner)
  all = ancestors(world, own)
  inherited = all.flat_map(ancestor => members(world, ancestor))
  any_misfit(edit model, members(world, own), inherited)
    or any_misfit(edit model, inherited.filter(member => member.is_writable), inherited)
    or all.any(first => all.any(second => arguments_disagree(edit model, first, second)))
}

fn arguments_disagree(edit model: Model, first: Type, second: Type) -> Bool {
  (:instance(name, xs), :instance(other, ys)) = (first, second) else return false
  if name != other { return false }
  for i, ways in copy model.compared[name] {
    if ways == :both and not (model.fits(xs[i], ys[i]) and model.fits(ys[i], xs[i])) { return true }
  }

  false
}

test "a definition is reported just when the model says so, and what's shown is real" (seed: u64) {
  var rng = random.new(seed)
  for _ in 0..5 {
    world = random_family(edit rng)
    is_subtype: fn(Str, Str) -> Bool = if rng.below(2) == 0 { is_kind_of } else { is_next_to }
    analysis = infer(world)
    var model = Model(world, is_subtype)
    for owner in world {
      var asked = Set<(Text, Text)>()
      found = analysis.find_contradiction(owner.name, (a, b) => {
        expect a != b and asked.add((copy a, copy b))
        is_subtype(a, b)
      })

      expect (found is not none) == has_contradiction(edit model, world, owner)
      if found is some(shown) {
        expect shown.definition == owner.name and is_real_contradiction(edit model, world, shown)
      }
    }
  }
}
