// Lists a definition's ancestors and their members, with the arguments put in, for the check for
// contradictions to compare.
import ./comparison { holding_of, is_inferred }
import ./contradictions { Subject }
import ./definitions { Definition, Problem, Type, name_of }
import ./evidence { Role, Step }
import ./meaning/contradicting {
  Holding, ancestor_at, are_alike_members, member_at, member_of, parent_of,
}
import ./meaning/fitting { is_alike }
import ./meaning/inference { definition_named, is_valid, variance_in }
import ./scope { Scope }
import ./solver { Solution }
import ./terms { Key, MemberTerm, Terms }

part proofs/listings

// The number of a term that's an instance, and the name of its definition.
pub data Instance { number: Size, name: Str }

// An instance, and the first way to it that was found: it's the supertype at `index` of the
// ancestor that's listed at `child`, or if that's none, of the definition itself.
pub data Ancestor { instance: Instance, child: Size?, index: Size }

// A definition with its own parameters for arguments, and each of its different ancestors once, the
// nearest first.
pub data Family { own: Instance, ancestors: List<Ancestor> }

// A member, and the position of an ancestor that has it, or none if it's the definition's own.
pub data Side { member: MemberTerm, ancestor: Size? }

pub fn Side.is_own(self) -> Bool { @ancestor is none }

// No type extends itself, so the list of ancestors ends.
internal fn Family.new(edit terms: Terms, take definition: Str) -> Family fails Problem {
  proved require is_valid(terms.scope.types)
  spec definitions = (old terms).scope.types

  claim succeeds == (definition_named(definitions, old definition) is not none)
  claim terms.extends(old terms)
  claim if succeeds { result.is_whole(definitions, terms.types, old definition) }

  own = Instance { number: terms.add_generic(definition), name: definition }
  var family = Family { own, ancestors: [] }, seen = Set<Size>(), child = 0
  family.add_parents(own, none, edit seen, edit terms)
  while child < family.ancestors.size {
    invariant terms.extends(old terms) and child <= family.ancestors.size and family.own == own
    invariant family.is_linked(definitions, terms.types) and family.lists(seen)
    invariant family.has_parents(child, definitions, terms.types)

    family.add_parents(family.ancestors[child].instance, child, edit seen, edit terms)
    child += 1
  }

  family
}

// Adds the supertypes of the instance that's at `child`, but for those that have been seen.
fn Family.add_parents(
  edit self,
  take instance: Instance,
  child: Size?,
  edit seen: Set<Size>,
  edit terms: Terms,
) fails Problem {
  proved require is_valid(terms.scope.types) and @get(child) == instance
  proved require @is_linked(terms.scope.types, terms.types) and @lists(seen)
  spec definitions = (old terms).scope.types

  claim succeeds and terms.extends(old terms) and @extends(old self)
  claim @is_linked(definitions, terms.types) and @lists(seen)
  claim @has_parents_of(old instance, definitions, terms.types)

  scope = terms.scope
  for index, supertype in scope.supertypes_of(instance.name) {
    invariant terms.extends(old terms) and @extends(old self)
    invariant @is_linked(definitions, terms.types) and @lists(seen)
    invariant every step: Step {
      parent = instance.parent(definitions, terms.types, step)
      if step is :supertype(_, done) and done < index and parent is not none {
        @has_ancestor(terms.types, parent)
      }
    }

    number = terms.add(supertype, instance.number)
    if seen.add(number) {
      parent = Instance { number, name: name_of(supertype) }
      @ancestors.push(Ancestor { instance: parent, child, index })
    }
  }
}

// Returns the steps from the definition to the ancestor at `end`, and no step if that's none.
internal fn Family.way_to(self, end: Size?) -> List<Step> {
  proved require @get(end) is not none and @has_children_first()

  claim terminates
  claim result == @way_of(end)

  var way = List<Step>(), next = end
  while next is some(at) {
    invariant @get(next) is not none and @way_of(end) == @way_of(next) + way.reversed()
    decreases height(next)

    ancestor = @ancestors[at]
    way.push(:supertype(ancestor.instance.name, ancestor.index))
    next = ancestor.child
  }

  way.reverse()
  way
}

// Lists the definition's own members, and then each different inherited one once.
internal fn Family.list_sides(
  self,
  edit terms: Terms,
  compared: Solution,
  roles: ProofOnly<List<Role>>,
) -> List<Side> fails Problem {
  proved require is_inferred(terms.scope, compared, roles)
  proved require @is_linked(terms.scope.types, terms.types)

  claim succeeds and terms.extends(old terms) and are_all_sides(result, self, terms, roles)

  own = members_of(edit terms, @own, compared, roles)
  var sides = own.map(member => Side { member, ancestor: none }), seen = Set<MemberTerm>()
  proof members_are_listed(sides, own, @own, true, terms, roles)
  for at, ancestor in @ancestors {
    invariant terms.extends(old terms) and are_sides(sides, self, terms, roles)
    invariant every member in seen { is_listed(sides, member, false) }

    // No member of the definition, or of an ancestor so far, is missing.
    invariant has_members(sides, self, at, terms, roles)

    spec before = terms
    members = members_of(edit terms, ancestor.instance, compared, roles)
    proof sides_stay(sides, self, at, before, terms, roles)
    spec earlier = sides
    for member in members {
      if seen.add(member) { sides.push(Side { member, ancestor: at }) }
    }

    proof one_more_ancestor(earlier, sides, members, self, at, terms, roles)
  }

  sides
}

fn members_of(
  edit terms: Terms,
  instance: Instance,
  compared: Solution,
  roles: ProofOnly<List<Role>>,
) -> List<MemberTerm> fails Problem {
  proved require is_inferred(terms.scope, compared, roles) and instance.is_in(terms.types)

  claim succeeds and terms.extends(old terms) and instance.has_just(result, terms, roles)

  body_members(edit terms, instance) + argument_members(terms, instance, compared, roles)
}

// It goes by the body as it's written, so `T` is one member even if a record is put in for it.
fn body_members(edit terms: Terms, instance: Instance) -> List<MemberTerm> fails Problem {
  proved require is_valid(terms.scope.types) and instance.is_in(terms.types)

  // With no roles, no parameter counts as a member.
  claim succeeds and terms.extends(old terms)
  claim if succeeds {
    every member in result { instance.has(member, terms, []) }
  }

  claim if succeeds {
    every subject: Subject {
      instance.member(terms, [], subject) is none or has_subject(result, terms.scope, subject)
    }
  }

  scope = terms.scope
  body = scope.body_of(instance.name) else return []
  :record(fields) = body else return [
    MemberTerm { key: :body, holds: terms.add(body, instance.number), is_writable: false },
  ]

  var members = List<MemberTerm>()
  for index, field in fields {
    invariant terms.extends(old terms) and members.size == index
    invariant every done, member in members { member.key == :field(fields[done].name) }
    invariant every member in members { instance.has(member, terms, []) }

    holds = terms.add(field.holds, instance.number)
    members.push(MemberTerm { key: :field(field.name), holds, is_writable: field.is_writable })
  }

  members
}

// Two arguments for a parameter that's compared both ways have to agree just as two writable fields
// do, so each counts as a writable member.
fn argument_members(
  terms: Terms,
  instance: Instance,
  compared: Solution,
  roles: ProofOnly<List<Role>>,
) -> List<MemberTerm> fails Problem {
  proved require is_inferred(terms.scope, compared, roles) and instance.is_in(terms.types)
  spec owner = terms.owner(instance.number)

  claim succeeds and every member in result { instance.has(member, terms, roles) }
  claim if succeeds {
    has_arguments(result, terms.scope, owner, owner.parameters.size, roles)
  }

  scope = terms.scope
  :instance(_, arguments) = terms.get(instance.number) else panic("only an instance has arguments")
  signature = scope.signature(instance.name)
  var members = List<MemberTerm>()
  for index, holds in arguments {
    invariant every member in members { instance.has(member, terms, roles) }
    invariant has_arguments(members, scope, owner, index, roles)

    number = signature.number_at(index)
    if compared.variance(number) != :both { continue }
    members.push(MemberTerm { key: :parameter(number), holds, is_writable: true })
  }

  members
}
