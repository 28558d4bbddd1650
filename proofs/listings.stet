// Why the lists have every ancestor and member that a way leads to, and no other. `types` has the
// type that each term stands for.
part of members

spec fn Ancestor.step(self) -> Step { :supertype(@name, @index) }

spec fn Ancestor.is_in(self, types: [Type]) -> Bool {
  types.get(@instance) is some(:instance(name, _)) and name == @name
}

spec fn Ancestor.is_like(self, types: [Type], other: Type?) -> Bool {
  types.get(@instance) is some(whole) and other is some(wanted) and is_alike(whole, wanted)
}

spec fn Ancestor.parent(self, definitions: [Definition], types: [Type], step: Step) -> Type? {
  parent_of(definitions, try types.get(@instance), step)
}

// The first is the definition itself, and each of the others is a supertype of an earlier one.
spec fn are_ancestors(
  ancestors: [Ancestor],
  definitions: [Definition],
  types: [Type],
  definition: Str,
) -> Bool {
  ancestors.size > 0
    and ancestors[0].is_like(types, ancestor_at(definitions, definition, []))
    and (every ancestor in ancestors { ancestor.is_in(types) })
    and every at in 1..ancestors.size {
      ancestor = ancestors[at]
      ancestor.child < at
        and ancestor.is_like(
          types,
          ancestors[ancestor.child].parent(definitions, types, ancestor.step()),
        )
    }
}

spec fn has_ancestor(ancestors: [Ancestor], types: [Type], wanted: Type?) -> Bool {
  any at in 1..ancestors.size { ancestors[at].is_like(types, wanted) }
}

// Each supertype of the first `count` is listed too.
spec fn has_parents(
  ancestors: [Ancestor],
  count: Int,
  definitions: [Definition],
  types: [Type],
) -> Bool {
  every at, ancestor in ancestors {
    every step: Step {
      parent = ancestor.parent(definitions, types, step)
      at >= count or parent is none or has_ancestor(ancestors, types, parent)
    }
  }
}

pub spec fn are_all_ancestors(
  ancestors: [Ancestor],
  definitions: [Definition],
  types: [Type],
  definition: Str,
) -> Bool {
  are_ancestors(ancestors, definitions, types, definition)
    and has_parents(ancestors, ancestors.size, definitions, types)
}

pub spec fn way_of(ancestors: [Ancestor], at: Int) -> [Step] {
  decreases max(at, 0)
  claim result.size <= max(at, 0)

  ancestor = ancestors.get(at) else return []
  if ancestor.child < at { way_of(ancestors, ancestor.child) + [ancestor.step()] } else { [] }
}

proof fn way_is_real(
  ancestors: [Ancestor],
  definitions: [Definition],
  types: [Type],
  definition: Str,
  at: Int,
) {
  require is_valid(definitions), are_ancestors(ancestors, definitions, types, definition)
  require 0 <= at < ancestors.size
  decreases at

  claim way_of(ancestors, at).is_empty() == (at == 0)
  claim ancestors[at].is_like(types, ancestor_at(definitions, definition, way_of(ancestors, at)))

  if at > 0 {
    ancestor = ancestors[at]
    child = types[ancestors[ancestor.child].instance]
    way_is_real(ancestors, definitions, types, definition, ancestor.child)
    if ancestor_at(definitions, definition, way_of(ancestors, ancestor.child)) is some(reached) {
      parent_stays_alike(definitions, types[ancestor.instance], child, reached, ancestor.step())
    }
  }
}

proof fn parent_stays_alike(definitions: [Definition], found: Type, a: Type, b: Type, step: Step) {
  require is_valid(definitions), is_alike(a, b)
  require parent_of(definitions, a, step) is some(parent) and is_alike(found, parent)

  claim parent_of(definitions, b, step) is some(parent) and is_alike(found, parent)

  contradicting.parents_are_alike(definitions, a, b, step)
  if parent_of(definitions, a, step) is some(x) and parent_of(definitions, b, step) is some(y) {
    contradicting.likeness_is_transitive(found, x, y)
  }
}

proof fn ancestor_is_listed(
  ancestors: [Ancestor],
  definitions: [Definition],
  types: [Type],
  definition: Str,
  way: [Step],
) {
  spec reached = ancestor_at(definitions, definition, way)

  require is_valid(definitions), are_all_ancestors(ancestors, definitions, types, definition)
  require reached is not none
  decreases way.size

  claim any at, ancestor in ancestors {
    (at == 0) == way.is_empty() and ancestor.is_like(types, reached)
  }

  if way.last() is some(step)
      and ancestor_at(definitions, definition, way[..way.size - 1]) is some(child) {
    ancestor_is_listed(ancestors, definitions, types, definition, way[..way.size - 1])
    if ancestors.first_where(other => other.is_like(types, child)) is some(listed) {
      contradicting.parents_are_alike(definitions, types[listed.instance], child, step)
      parent = listed.parent(definitions, types, step)
      prove every other in ancestors {
        if other.is_like(types, parent) { other.is_like(types, reached) }
      } by {
        parent_stays_alike(definitions, types[other.instance], types[listed.instance], child, step)
      }
    }
  }
}

pub spec fn MemberTerm.holding(self, types: [Type]) -> Holding? {
  Holding { holds: try types.get(@holds), is_writable: @is_writable }
}

pub spec fn MemberTerm.is_like(self, types: [Type], subject: Subject, other: Holding?) -> Bool {
  @holds < types.size and @key.subject() == subject and are_alike_members(@holding(types), other)
}

spec fn Ancestor.member(self, terms: Terms, roles: [Role], subject: Subject) -> Holding? {
  member_of(terms.scope.types, roles, try terms.types.get(@instance), subject)
}

spec fn Ancestor.has(self, member: MemberTerm, terms: Terms, roles: [Role]) -> Bool {
  subject = member.key.subject()
  member.is_like(terms.types, subject, @member(terms, roles, subject))
}

spec fn has_subject(members: [MemberTerm], subject: Subject) -> Bool {
  any member in members { member.key.subject() == subject }
}

spec fn are_sides(sides: [Side], ancestors: [Ancestor], terms: Terms, roles: [Role]) -> Bool {
  every side in sides {
    ancestors.get(side.ancestor) is some(ancestor) and ancestor.has(side.member, terms, roles)
  }
}

pub spec fn has_side(
  sides: [Side],
  types: [Type],
  is_own: Bool,
  subject: Subject,
  wanted: Holding?,
) -> Bool {
  wanted is none or any side in sides {
    side.is_own() == is_own and side.member.is_like(types, subject, wanted)
  }
}

// Each member of the first `count` is listed.
spec fn has_members(
  sides: [Side],
  ancestors: [Ancestor],
  count: Int,
  terms: Terms,
  roles: [Role],
) -> Bool {
  every at, ancestor in ancestors {
    every subject: Subject {
      at >= count
        or has_side(sides, terms.types, at == 0, subject, ancestor.member(terms, roles, subject))
    }
  }
}

pub spec fn are_all_sides(
  sides: [Side],
  ancestors: [Ancestor],
  terms: Terms,
  roles: [Role],
) -> Bool {
  are_sides(sides, ancestors, terms, roles)
    and has_members(sides, ancestors, ancestors.size, terms, roles)
}

spec fn has_arguments(members: [MemberTerm], owner: Definition, count: Int, roles: [Role]) -> Bool {
  every index, parameter in owner.parameters {
    if index < count and variance_in(roles, owner.name, parameter.name) == :both {
      has_subject(members, :parameter(owner.name, parameter.name))
    }
  }
}

spec fn is_listed(sides: [Side], member: MemberTerm, is_own: Bool) -> Bool {
  any side in sides { side.member == member and side.is_own() == is_own }
}

proof fn sides_stay(
  sides: [Side],
  ancestors: [Ancestor],
  count: Int,
  before: Terms,
  after: Terms,
  roles: [Role],
) {
  require after.extends(before), every ancestor in ancestors { ancestor.is_in(before.types) }
  require are_sides(sides, ancestors, before, roles),
    has_members(sides, ancestors, count, before, roles)

  claim are_sides(sides, ancestors, after, roles)
    and has_members(sides, ancestors, count, after, roles)
}

proof fn one_more_ancestor(
  earlier: [Side],
  sides: [Side],
  members: [MemberTerm],
  ancestors: [Ancestor],
  at: Int,
  terms: Terms,
  roles: [Role],
) {
  require 0 <= at < ancestors.size,
    earlier.is_prefix_of(sides),
    has_members(earlier, ancestors, at, terms, roles)
  require every member in members {
    ancestors[at].has(member, terms, roles) and is_listed(sides, member, at == 0)
  }

  require every subject: Subject {
    ancestors[at].member(terms, roles, subject) is none or has_subject(members, subject)
  }

  claim has_members(sides, ancestors, at + 1, terms, roles)
}

// A side is like the member that's at the end of its way.
internal proof fn side_is_real(
  side: Side,
  sides: [Side],
  ancestors: [Ancestor],
  terms: Terms,
  roles: [Role],
  definition: Str,
) {
  spec definitions = terms.scope.types
  spec (way, subject) = (way_of(ancestors, side.ancestor), side.member.key.subject())

  require is_valid(definitions), are_all_ancestors(ancestors, definitions, terms.types, definition)
  require are_all_sides(sides, ancestors, terms, roles), sides.has(side)

  claim side.ancestor < ancestors.size and way.is_empty() == side.is_own()
  claim side.member.is_like(
    terms.types,
    subject,
    member_at(definitions, roles, definition, way, subject),
  )

  way_is_real(ancestors, definitions, terms.types, definition, side.ancestor)
  if ancestor_at(definitions, definition, way) is some(reached) {
    member_stays_alike(side.member, ancestors[side.ancestor], reached, terms, roles)
  }
}

proof fn member_stays_alike(
  member: MemberTerm,
  ancestor: Ancestor,
  reached: Type,
  terms: Terms,
  roles: [Role],
) {
  spec (definitions, subject) = (terms.scope.types, member.key.subject())

  require is_valid(definitions),
    ancestor.is_like(terms.types, reached),
    ancestor.has(member, terms, roles)

  claim member.is_like(terms.types, subject, member_of(definitions, roles, reached, subject))

  contradicting.members_are_alike(
    definitions,
    roles,
    terms.types[ancestor.instance],
    reached,
    subject,
  )
  if ancestor.member(terms, roles, subject) is some(x)
      and member_of(definitions, roles, reached, subject) is some(y) {
    contradicting.likeness_is_transitive(terms.types[member.holds], x.holds, y.holds)
  }
}

// The member at the end of any way is like one of the sides.
internal proof fn member_is_listed(
  way: [Step],
  subject: Subject,
  sides: [Side],
  ancestors: [Ancestor],
  terms: Terms,
  roles: [Role],
  definition: Str,
) {
  spec (definitions, types) = (terms.scope.types, terms.types)

  require is_valid(definitions), are_all_ancestors(ancestors, definitions, types, definition)
  require are_all_sides(sides, ancestors, terms, roles)

  claim has_side(
    sides,
    types,
    way.is_empty(),
    subject,
    member_at(definitions, roles, definition, way, subject),
  )

  if ancestor_at(definitions, definition, way) is some(reached) {
    ancestor_is_listed(ancestors, definitions, types, definition, way)
    wanted = member_of(definitions, roles, reached, subject)
    prove every at, ancestor in ancestors {
      if ancestor.is_like(types, reached) { has_side(sides, types, at == 0, subject, wanted) }
    } by {
      contradicting.members_are_alike(
        definitions,
        roles,
        types[ancestor.instance],
        reached,
        subject,
      )
      listed = ancestor.member(terms, roles, subject)
      prove every side in sides {
        if side.member.is_like(types, subject, listed) {
          side.member.is_like(types, subject, wanted)
        }
      }
    }
  }
}
