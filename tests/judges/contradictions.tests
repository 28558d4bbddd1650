// Judges a contradiction that's shown, by following its two ways and its path. It asks the slow
// models what fits and what a member is, and calls nothing of the package's.
import variance { Contradiction, Definition, Misfit, Step, Type }
import ../helpers/types { definition_in, own_instance, supertypes_of }
import ../models/contradictions { members }
import ../models/fitting { Model }
import ./misfits { follow_step, is_real_misfit }

fn follow(world: [Definition], owner: Definition, way: [Step]) -> Type? {
  var here = own_instance(owner)
  for step in way {
    :supertype(name, index) = step else return none
    here = try supertypes_of(world, here).get(index)
    if not (here is :instance(parent, _) and parent == name) { return none }
  }

  here
}

// Both ways lead to the subject, which has to fit there, and the path leads on to a clash.
pub fn is_real_contradiction(edit model: Model, world: [Definition], found: Contradiction) -> Bool {
  owner = definition_in(world, found.definition)
  actual = follow(world, owner, found.actual) else return false
  expected = follow(world, owner, found.expected) else return false
  if found.expected.is_empty() or found.actual == found.expected { return false }
  if found.subject is :parameter(definition, parameter) {
    some(:through(role)) = found.misfit.path.first() else return false
    at = definition_in(world, definition).parameters.find_where(p => p.name == parameter)
      else return false
    arguments = follow_step(model, (actual, expected), :through(role)) else return false
    return (role.definition, role.parameter) == (definition, parameter)
      and model.compared[definition][at] == :both
      and is_real_misfit(edit model, arguments, Misfit {
        ..found.misfit,
        path: found.misfit.path[1..],
      })
  }

  a = members(world, actual).first_where(member => member.subject == found.subject)
    else return false
  b = members(world, expected).first_where(member => member.subject == found.subject)
    else return false
  (found.actual.is_empty() or a.is_writable)
    and is_real_misfit(edit model, (a.whole, b.whole), found.misfit)
}
