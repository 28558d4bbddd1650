// Lists a definition's ancestors and their members, with the arguments put in.
import ./ancestry { name_of }
import ./definitions { Problem }
import ./evidence { Step }
import ./solver { Solution }
import ./terms { Terms }

// An instance, and the first way to it that was found: it's the supertype at `index` of the one
// that's listed at `child`.
pub data Ancestor { instance: Size, child: Size, index: Size }

// A `Subject` that borrows a field's name, and has a parameter's number.
pub type Key = field(Str) | body | parameter(Size)

pub data MemberTerm { key: Key, holds: Size, is_writable: Bool }

// Lists an instance, and after it each different ancestor once, the nearest first. No type extends
// itself, so the list ends.
internal fn list_ancestors(edit terms: Terms, own: Size) -> List<Ancestor> fails Problem {
  scope = terms.scope
  var ancestors: List<Ancestor> = [Ancestor { instance: own, child: 0, index: 0 }]
  var seen = Set<Size>(), child = 0
  while child < ancestors.size {
    within = ancestors[child].instance
    for index, supertype in scope.supertypes[scope.position(terms.name(within))] {
      instance = terms.add(supertype, within)
      if seen.add(instance) { ancestors.push(Ancestor { instance, child, index }) }
    }

    child += 1
  }

  ancestors
}

// Returns the steps from the first in the list to the one at `end`.
internal fn way_to(terms: Terms, ancestors: [Ancestor], end: Size) -> List<Step> {
  var way = List<Step>(), at = end
  while at > 0 {
    Ancestor { instance, child, index } = ancestors[at]
    way.push(:supertype(terms.name(instance), index))
    at = child
  }

  way.reverse()
  way
}

// Two arguments for a parameter that's compared both ways have to agree just as two writable fields
// do, so each counts as a writable member.
internal fn members_of(edit terms: Terms, instance: Size, solution: Solution) -> List<MemberTerm>
    fails Problem {
  var members = members_of_body(edit terms, instance)
  :instance(name, arguments) = terms.get(instance) else panic("an ancestor is an instance")
  first = terms.scope.signature(name).first
  for index, holds in arguments {
    if solution.variance(first + index) == :both {
      members.push(MemberTerm { key: :parameter(first + index), holds, is_writable: true })
    }
  }

  members
}

// It goes by the body as it's written, so `T` is one member even if a record is put in for it.
fn members_of_body(edit terms: Terms, instance: Size) -> List<MemberTerm> fails Problem {
  scope = terms.scope
  body = scope.bodies[scope.position(terms.name(instance))] else return []
  :record(fields) = body
    else return [MemberTerm { key: :body, holds: terms.add(body, instance), is_writable: false }]

  var members = List<MemberTerm>()
  for field in fields {
    holds = terms.add(field.holds, instance)
    members.push(MemberTerm { key: :field(field.name), holds, is_writable: field.is_writable })
  }

  members
}
