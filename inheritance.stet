// Lists a definition's ancestors and their members, with the arguments put in.
import ./ancestry { name_of }
import ./contradictions { Subject }
import ./definitions { Problem }
import ./evidence { Step }
import ./solver { Solution }
import ./terms { Terms }

// An instance of the definition `name`, and the first way to it that was found: it's the supertype
// at `index` of the one that's listed at `child`.
pub data Ancestor { instance: Size, name: Str, child: Size, index: Size }

// A `Subject` that borrows its names, since most never end up in a contradiction.
pub type Key = field(Str) | body | parameter(Str, Str)

pub data MemberTerm { key: Key, holds: Size, is_writable: Bool }

// A member, and the position of an ancestor that has it.
pub data Side { member: MemberTerm, ancestor: Size }

pub fn Side.is_own(self) -> Bool { @ancestor == 0 }

pub fn Key.subject(self) -> Subject {
  match self {
    :field(name) => :field(name)
    :body => :body
    :parameter(definition, name) => :parameter(definition, name)
  }
}

// Lists the definition itself, and after it each different ancestor once, the nearest first. No
// type extends itself, so the list ends.
internal fn list_ancestors(edit terms: Terms, take definition: Str) -> List<Ancestor>
    fails Problem {
  scope = terms.scope
  own = Ancestor { instance: terms.add_generic(definition), name: definition, child: 0, index: 0 }
  var ancestors: List<Ancestor> = [own], seen = Set<Size>(), child = 0
  while child < ancestors.size {
    here = ancestors[child]
    for index, supertype in scope.supertypes[scope.position(here.name)] {
      instance = terms.add(supertype, here.instance)
      if seen.add(instance) {
        ancestors.push(Ancestor { instance, name: name_of(supertype), child, index })
      }
    }

    child += 1
  }

  ancestors
}

// Returns the steps from the definition to the ancestor at `end`.
internal fn way_to(ancestors: [Ancestor], end: Size) -> List<Step> {
  var way = List<Step>(), at = end
  while at > 0 {
    way.push(:supertype(ancestors[at].name, ancestors[at].index))
    at = ancestors[at].child
  }

  way.reverse()
  way
}

// Lists the definition's own members, and then each different inherited one once.
internal fn list_members(edit terms: Terms, ancestors: [Ancestor], solution: Solution) -> List<Side>
    fails Problem {
  var sides = List<Side>(), seen = Set<MemberTerm>()
  for at, ancestor in ancestors {
    for member in body_members(edit terms, ancestor) + argument_members(terms, ancestor, solution) {
      if at == 0 or seen.add(member) { sides.push(Side { member, ancestor: at }) }
    }
  }

  sides
}

// It goes by the body as it's written, so `T` is one member even if a record is put in for it.
fn body_members(edit terms: Terms, ancestor: Ancestor) -> List<MemberTerm> fails Problem {
  scope = terms.scope
  body = scope.bodies[scope.position(ancestor.name)] else return []
  :record(fields) = body else return [
    MemberTerm { key: :body, holds: terms.add(body, ancestor.instance), is_writable: false },
  ]

  var members = List<MemberTerm>()
  for field in fields {
    holds = terms.add(field.holds, ancestor.instance)
    members.push(MemberTerm { key: :field(field.name), holds, is_writable: field.is_writable })
  }

  members
}

// Two arguments for a parameter that's compared both ways have to agree just as two writable fields
// do, so each counts as a writable member.
fn argument_members(terms: Terms, ancestor: Ancestor, solution: Solution) -> List<MemberTerm>
    fails Problem {
  scope = terms.scope
  :instance(_, arguments) = terms.get(ancestor.instance) else panic("an ancestor is an instance")
  first = scope.signature(ancestor.name).first
  var members = List<MemberTerm>()
  for index, holds in arguments {
    if solution.variance(first + index) != :both { continue }
    key: Key = :parameter(ancestor.name, scope.parameters[first + index].name)
    members.push(MemberTerm { key, holds, is_writable: true })
  }

  members
}
