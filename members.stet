// Lists a definition's ancestors and their members, with the arguments put in, for the check for
// contradictions to compare.
import ./comparison { is_inferred }
import ./contradictions { Subject }
import ./definitions { Definition, Problem, Type, name_of }
import ./evidence { Role, Step }
import ./meaning/contradicting {
  Holding, ancestor_at, are_alike_members, member_at, member_of, parent_of,
}
import ./meaning/fitting { Route, is_alike }
import ./meaning/inference { definition_named, is_valid, variance_in }
import ./solver { Solution }
import ./terms { Terms }

part proofs/listings

// An instance of the definition `name`, and the first way to it that was found: it's the supertype
// at `index` of the one that's listed at `child`.
pub data Ancestor { instance: Size, name: Str, child: Size, index: Size }

// A `Subject` that borrows its names, since most never end up in a contradiction.
pub type Key = field(Str) | body | parameter(Str, Str)

pub data MemberTerm { key: Key, holds: Size, is_writable: Bool }

// A member, and the position of an ancestor that has it.
pub data Side { member: MemberTerm, ancestor: Size }

pub fn Side.is_own(self) -> Bool { @ancestor == 0 }

pub fn Key.subject(self) -> Subject {
  match self {
    :field(name) => :field(name)
    :body => :body
    :parameter(definition, name) => :parameter(definition, name)
  }
}

// Lists the definition itself, and after it each different ancestor once, the nearest first. No
// type extends itself, so the list ends.
internal fn list_ancestors(edit terms: Terms, take definition: Str) -> List<Ancestor>
    fails Problem {
  proved require is_valid(terms.scope.types)
  spec definitions = (old terms).scope.types

  claim succeeds == (definition_named(definitions, old definition) is not none)
  claim terms.extends(old terms)
  claim if succeeds {
    are_all_ancestors(result, definitions, terms.types, old definition)
  }

  scope = terms.scope
  own = Ancestor { instance: terms.add_generic(definition), name: definition, child: 0, index: 0 }
  var ancestors: List<Ancestor> = [own], seen = Set<Size>(), child = 0
  while child < ancestors.size {
    invariant terms.extends(old terms) and child <= ancestors.size
    invariant are_ancestors(ancestors, definitions, terms.types, definition)
    invariant has_parents(ancestors, child, definitions, terms.types)
    invariant every instance in seen {
      any at in 1..ancestors.size { ancestors[at].instance == instance }
    }

    here = ancestors[child]
    for index, supertype in scope.supertypes_of(here.name) {
      invariant terms.extends(old terms) and ancestors.get(child) == here
      invariant are_ancestors(ancestors, definitions, terms.types, definition)
      invariant has_parents(ancestors, child, definitions, terms.types)
      invariant every instance in seen {
        any at in 1..ancestors.size { ancestors[at].instance == instance }
      }

      invariant every step: Step {
        parent = here.parent(definitions, terms.types, step)
        if step is :supertype(_, done) and done < index and parent is not none {
          has_ancestor(ancestors, terms.types, parent)
        }
      }

      instance = terms.add(supertype, here.instance)
      if seen.add(instance) {
        ancestors.push(Ancestor { instance, name: name_of(supertype), child, index })
      }
    }

    child += 1
  }

  ancestors
}

// Returns the steps from the definition to the ancestor at `end`.
internal fn way_to(ancestors: [Ancestor], end: Size) -> List<Step> {
  proved require end < ancestors.size and every at in 1..ancestors.size { ancestors[at].child < at }

  claim terminates
  claim result == way_of(ancestors, end)

  var way = List<Step>(), at = end
  while at > 0 {
    invariant way_of(ancestors, end) == way_of(ancestors, at) + way.reversed()
    decreases at

    way.push(:supertype(ancestors[at].name, ancestors[at].index))
    at = ancestors[at].child
  }

  way.reverse()
  way
}

// Lists the definition's own members, and then each different inherited one once.
internal fn list_members(
  edit terms: Terms,
  ancestors: [Ancestor],
  compared: Solution,
  roles: ProofOnly<List<Role>>,
) -> List<Side> fails Problem {
  proved require is_inferred(terms.scope, compared, roles)
  proved require every ancestor in ancestors { ancestor.is_in(terms.types) }

  claim succeeds and terms.extends(old terms) and are_all_sides(result, ancestors, terms, roles)

  var sides = List<Side>(), seen = Set<MemberTerm>()
  for at, ancestor in ancestors {
    invariant terms.extends(old terms) and are_sides(sides, ancestors, terms, roles)
    invariant has_members(sides, ancestors, at, terms, roles)
    invariant every member in seen { is_listed(sides, member, false) }

    spec before = terms
    members =
      body_members(edit terms, ancestor) + argument_members(terms, ancestor, compared, roles)
    proof sides_stay(sides, ancestors, at, before, terms, roles)
    prove every member in members { ancestor.has(member, terms, roles) }
    prove every subject: Subject {
      ancestor.member(terms, roles, subject) is none or has_subject(members, subject)
    }

    spec earlier = sides
    for index, member in members {
      invariant are_sides(sides, ancestors, terms, roles) and earlier.is_prefix_of(sides)
      invariant every done in seen { is_listed(sides, done, false) }
      invariant every done in members[..index] { is_listed(sides, done, at == 0) }

      if at == 0 or seen.add(member) { sides.push(Side { member, ancestor: at }) }
    }

    proof one_more_ancestor(earlier, sides, members, ancestors, at, terms, roles)
  }

  sides
}

// It goes by the body as it's written, so `T` is one member even if a record is put in for it.
fn body_members(edit terms: Terms, ancestor: Ancestor) -> List<MemberTerm> fails Problem {
  proved require is_valid(terms.scope.types) and ancestor.is_in(terms.types)

  // With no roles, no parameter counts as a member.
  claim succeeds and terms.extends(old terms)
  claim if succeeds {
    every member in result { ancestor.has(member, terms, []) }
  }

  claim if succeeds {
    every subject: Subject {
      ancestor.member(terms, [], subject) is none or has_subject(result, subject)
    }
  }

  scope = terms.scope
  body = scope.body_of(ancestor.name) else return []
  :record(fields) = body else return [
    MemberTerm { key: :body, holds: terms.add(body, ancestor.instance), is_writable: false },
  ]

  var members = List<MemberTerm>()
  for index, field in fields {
    invariant terms.extends(old terms) and members.size == index
    invariant every done, member in members { member.key.subject() == :field(fields[done].name) }
    invariant every member in members { ancestor.has(member, terms, []) }

    holds = terms.add(field.holds, ancestor.instance)
    members.push(MemberTerm { key: :field(field.name), holds, is_writable: field.is_writable })
  }

  members
}

// Two arguments for a parameter that's compared both ways have to agree just as two writable fields
// do, so each counts as a writable member.
fn argument_members(
  terms: Terms,
  ancestor: Ancestor,
  compared: Solution,
  roles: ProofOnly<List<Role>>,
) -> List<MemberTerm> fails Problem {
  proved require is_inferred(terms.scope, compared, roles) and ancestor.is_in(terms.types)
  spec owner = terms.owner(ancestor.instance)

  claim succeeds and every member in result { ancestor.has(member, terms, roles) }
  claim if succeeds { has_arguments(result, owner, owner.parameters.size, roles) }

  scope = terms.scope
  :instance(_, arguments) = terms.get(ancestor.instance) else panic("an ancestor is an instance")
  signature = scope.signature(ancestor.name)
  var members = List<MemberTerm>()
  for index, holds in arguments {
    invariant every member in members { ancestor.has(member, terms, roles) }
    invariant has_arguments(members, owner, index, roles)

    number = signature.number_at(index)
    if compared.variance(number) != :both { continue }
    key: Key = :parameter(ancestor.name, scope.parameters[number].name)
    members.push(MemberTerm { key, holds, is_writable: true })
  }

  members
}
