// Why the lists have every ancestor and member that a way leads to, and no other. `types` has the
// type that each term stands for.
part of members

spec fn Ancestor.step(self) -> Step { :supertype(@instance.name, @index) }

spec fn Instance.is_in(self, types: [Type]) -> Bool {
  types.get(@number) is some(:instance(name, _)) and name == @name
}

spec fn Instance.is_like(self, types: [Type], other: Type?) -> Bool {
  types.get(@number) is some(whole) and other is some(wanted) and is_alike(whole, wanted)
}

spec fn Instance.parent(self, definitions: [Definition], types: [Type], step: Step) -> Type? {
  parent_of(definitions, try types.get(@number), step)
}

// The ancestor at a position, or for none, the definition's own instance.
spec fn Family.get(self, position: Size?) -> Instance? {
  at = position else return @own
  @ancestors.get(at)?.instance
}

// This falls at each step from an ancestor back to the definition.
spec fn height(position: Size?) -> Int {
  if position is some(at) { at + 1 } else { 0 }
}

spec fn Family.has_children_first(self) -> Bool {
  every at, ancestor in @ancestors { height(ancestor.child) <= at }
}

// Each ancestor is a supertype of an earlier one, or of the definition.
spec fn Family.is_linked(self, definitions: [Definition], types: [Type]) -> Bool {
  @own.is_in(types) and @has_children_first() and every ancestor in @ancestors {
    ancestor.instance.is_in(types)
      and @get(ancestor.child) is some(child)
      and ancestor.instance.is_like(types, child.parent(definitions, types, ancestor.step()))
  }
}

// Nothing has changed since `before`, except that ancestors were added.
spec fn Family.extends(self, before: Family) -> Bool {
  @own == before.own and before.ancestors.is_prefix_of(@ancestors)
}

spec fn Family.lists(self, numbers: Set<Size>) -> Bool {
  every number in numbers {
    any ancestor in @ancestors { ancestor.instance.number == number }
  }
}

spec fn Family.has_ancestor(self, types: [Type], wanted: Type?) -> Bool {
  any ancestor in @ancestors { ancestor.instance.is_like(types, wanted) }
}

spec fn Family.has_parents_of(
  self,
  child: Instance,
  definitions: [Definition],
  types: [Type],
) -> Bool {
  every step: Step {
    parent = child.parent(definitions, types, step)
    parent is none or @has_ancestor(types, parent)
  }
}

// Each supertype of the definition is listed, and so is each of its first `count` ancestors'.
spec fn Family.has_parents(self, count: Int, definitions: [Definition], types: [Type]) -> Bool {
  @has_parents_of(@own, definitions, types) and every at, ancestor in @ancestors {
    at >= count or @has_parents_of(ancestor.instance, definitions, types)
  }
}

// It has all of this definition's ancestors, and no other.
pub spec fn Family.is_whole(
  self,
  definitions: [Definition],
  types: [Type],
  definition: Str,
) -> Bool {
  @own.is_like(types, ancestor_at(definitions, definition, []))
    and @is_linked(definitions, types)
    and @has_parents(@ancestors.size, definitions, types)
}

pub spec fn Family.way_of(self, end: Size?) -> [Step] {
  decreases height(end)
  claim result.size <= height(end)

  at = end else return []
  ancestor = @ancestors.get(at) else return []
  if height(ancestor.child) <= at { @way_of(ancestor.child) + [ancestor.step()] } else { [] }
}

proof fn way_is_real(
  family: Family,
  definitions: [Definition],
  types: [Type],
  definition: Str,
  end: Size?,
) {
  require is_valid(definitions), family.is_whole(definitions, types, definition)
  require family.get(end) is not none
  decreases height(end)

  claim family.way_of(end).is_empty() == (end is none)
  claim family.get(end) is some(instance)
    and instance.is_like(types, ancestor_at(definitions, definition, family.way_of(end)))

  if end is some(at) {
    ancestor = family.ancestors[at]
    way_is_real(family, definitions, types, definition, ancestor.child)
    if family.get(ancestor.child) is some(child)
        and ancestor_at(definitions, definition, family.way_of(ancestor.child)) is some(reached) {
      found = types[ancestor.instance.number]
      parent_stays_alike(definitions, found, types[child.number], reached, ancestor.step())
    }
  }
}

proof fn parent_stays_alike(definitions: [Definition], found: Type, a: Type, b: Type, step: Step) {
  require is_valid(definitions), is_alike(a, b)
  require parent_of(definitions, a, step) is some(parent) and is_alike(found, parent)

  claim parent_of(definitions, b, step) is some(parent) and is_alike(found, parent)

  contradicting.parents_are_alike(definitions, a, b, step)
  if parent_of(definitions, a, step) is some(x) and parent_of(definitions, b, step) is some(y) {
    contradicting.likeness_is_transitive(found, x, y)
  }
}

proof fn ancestor_is_listed(
  family: Family,
  definitions: [Definition],
  types: [Type],
  definition: Str,
  way: [Step],
) {
  spec reached = ancestor_at(definitions, definition, way)

  require is_valid(definitions), family.is_whole(definitions, types, definition)
  require reached is not none
  decreases way.size

  claim way.is_empty() or family.has_ancestor(types, reached)

  if way.last() is some(step)
      and ancestor_at(definitions, definition, way[..way.size - 1]) is some(child) {
    ancestor_is_listed(family, definitions, types, definition, way[..way.size - 1])
    listed = family.ancestors.first_where(other => other.instance.is_like(types, child))?.instance
      else family.own
    contradicting.parents_are_alike(definitions, types[listed.number], child, step)
    parent = listed.parent(definitions, types, step)
    prove every other in family.ancestors {
      if other.instance.is_like(types, parent) { other.instance.is_like(types, reached) }
    } by {
      parent_stays_alike(
        definitions,
        types[other.instance.number],
        types[listed.number],
        child,
        step,
      )
    }
  }
}

pub spec fn subject_for(key: Key, scope: Scope) -> Subject? {
  match key {
    :field(name) => :field(name)
    :body => :body
    :parameter(number) => {
      parameter = try scope.parameters.get(number)
      :parameter(parameter.definition, parameter.name)
    }
  }
}

// Whether a term stands for the member that has this subject, and holds something like this.
pub spec fn is_member(member: MemberTerm, terms: Terms, subject: Subject, held: Holding?) -> Bool {
  member.holds < terms.types.size
    and subject_for(member.key, terms.scope) == subject
    and are_alike_members(holding_of(member, terms.types), held)
}

spec fn Instance.member(self, terms: Terms, roles: [Role], subject: Subject) -> Holding? {
  member_of(terms.scope.types, roles, try terms.types.get(@number), subject)
}

spec fn Instance.has(self, member: MemberTerm, terms: Terms, roles: [Role]) -> Bool {
  subject = subject_for(member.key, terms.scope) else return false
  is_member(member, terms, subject, @member(terms, roles, subject))
}

spec fn has_subject(members: [MemberTerm], scope: Scope, subject: Subject) -> Bool {
  any member in members { subject_for(member.key, scope) == subject }
}

// These are all of its members.
spec fn Instance.has_just(self, members: [MemberTerm], terms: Terms, roles: [Role]) -> Bool {
  (every member in members { @has(member, terms, roles) }) and every subject: Subject {
    @member(terms, roles, subject) is none or has_subject(members, terms.scope, subject)
  }
}

spec fn are_sides(sides: [Side], family: Family, terms: Terms, roles: [Role]) -> Bool {
  every side in sides {
    family.get(side.ancestor) is some(instance) and instance.has(side.member, terms, roles)
  }
}

pub spec fn has_side(
  sides: [Side],
  terms: Terms,
  is_own: Bool,
  subject: Subject,
  wanted: Holding?,
) -> Bool {
  wanted is none or any side in sides {
    side.is_own() == is_own and is_member(side.member, terms, subject, wanted)
  }
}

spec fn has_members_of(
  sides: [Side],
  instance: Instance,
  is_own: Bool,
  terms: Terms,
  roles: [Role],
) -> Bool {
  every subject: Subject {
    has_side(sides, terms, is_own, subject, instance.member(terms, roles, subject))
  }
}

// Each member of the definition is listed, and so is each of its first `count` ancestors'.
spec fn has_members(
  sides: [Side],
  family: Family,
  count: Int,
  terms: Terms,
  roles: [Role],
) -> Bool {
  has_members_of(sides, family.own, true, terms, roles) and every at, ancestor in family.ancestors {
    at >= count or has_members_of(sides, ancestor.instance, false, terms, roles)
  }
}

pub spec fn are_all_sides(sides: [Side], family: Family, terms: Terms, roles: [Role]) -> Bool {
  are_sides(sides, family, terms, roles)
    and has_members(sides, family, family.ancestors.size, terms, roles)
}

spec fn has_arguments(
  members: [MemberTerm],
  scope: Scope,
  owner: Definition,
  count: Int,
  roles: [Role],
) -> Bool {
  every index, parameter in owner.parameters {
    if index < count and variance_in(roles, owner.name, parameter.name) == :both {
      has_subject(members, scope, :parameter(owner.name, parameter.name))
    }
  }
}

spec fn is_listed(sides: [Side], member: MemberTerm, is_own: Bool) -> Bool {
  any side in sides { side.member == member and side.is_own() == is_own }
}

proof fn sides_stay(
  sides: [Side],
  family: Family,
  count: Int,
  before: Terms,
  after: Terms,
  roles: [Role],
) {
  require after.extends(before), family.own.is_in(before.types)
  require every ancestor in family.ancestors { ancestor.instance.is_in(before.types) }
  require are_sides(sides, family, before, roles), has_members(sides, family, count, before, roles)

  claim are_sides(sides, family, after, roles) and has_members(sides, family, count, after, roles)
}

proof fn members_are_listed(
  sides: [Side],
  members: [MemberTerm],
  instance: Instance,
  is_own: Bool,
  terms: Terms,
  roles: [Role],
) {
  require instance.has_just(members, terms, roles)
  require every member in members { is_listed(sides, member, is_own) }

  claim has_members_of(sides, instance, is_own, terms, roles)
}

proof fn one_more_ancestor(
  earlier: [Side],
  sides: [Side],
  members: [MemberTerm],
  family: Family,
  at: Int,
  terms: Terms,
  roles: [Role],
) {
  require 0 <= at < family.ancestors.size,
    earlier.is_prefix_of(sides),
    has_members(earlier, family, at, terms, roles)
  require family.ancestors[at].instance.has_just(members, terms, roles)
  require every member in members { is_listed(sides, member, false) }

  claim has_members(sides, family, at + 1, terms, roles)
}

// A side is like the member that's at the end of its way.
internal proof fn side_is_real(
  side: Side,
  subject: Subject,
  sides: [Side],
  family: Family,
  terms: Terms,
  roles: [Role],
  definition: Str,
) {
  spec definitions = terms.scope.types
  spec way = family.way_of(side.ancestor)

  require is_valid(definitions), family.is_whole(definitions, terms.types, definition)
  require are_all_sides(sides, family, terms, roles), sides.has(side)
  require subject_for(side.member.key, terms.scope) == subject

  claim family.get(side.ancestor) is not none and way.is_empty() == side.is_own()
  claim is_member(
    side.member,
    terms,
    subject,
    member_at(definitions, roles, definition, way, subject),
  )

  way_is_real(family, definitions, terms.types, definition, side.ancestor)
  if family.get(side.ancestor) is some(instance)
      and ancestor_at(definitions, definition, way) is some(reached) {
    member_stays_alike(side.member, subject, instance, reached, terms, roles)
  }
}

proof fn member_stays_alike(
  member: MemberTerm,
  subject: Subject,
  instance: Instance,
  reached: Type,
  terms: Terms,
  roles: [Role],
) {
  spec definitions = terms.scope.types

  require is_valid(definitions),
    instance.is_like(terms.types, reached),
    instance.has(member, terms, roles)
  require subject_for(member.key, terms.scope) == subject

  claim is_member(member, terms, subject, member_of(definitions, roles, reached, subject))

  contradicting.members_are_alike(
    definitions,
    roles,
    terms.types[instance.number],
    reached,
    subject,
  )
  if instance.member(terms, roles, subject) is some(x)
      and member_of(definitions, roles, reached, subject) is some(y) {
    contradicting.likeness_is_transitive(terms.types[member.holds], x.holds, y.holds)
  }
}

// The member at the end of any way is like one of the sides.
internal proof fn member_is_listed(
  way: [Step],
  subject: Subject,
  sides: [Side],
  family: Family,
  terms: Terms,
  roles: [Role],
  definition: Str,
) {
  spec (definitions, types) = (terms.scope.types, terms.types)

  require is_valid(definitions), family.is_whole(definitions, types, definition)
  require are_all_sides(sides, family, terms, roles)

  claim has_side(
    sides,
    terms,
    way.is_empty(),
    subject,
    member_at(definitions, roles, definition, way, subject),
  )

  if ancestor_at(definitions, definition, way) is some(reached) {
    ancestor_is_listed(family, definitions, types, definition, way)
    if way.is_empty() {
      alike_member_is_listed(sides, family.own, true, reached, subject, terms, roles)
    } else if family.ancestors.first_where(other => other.instance.is_like(types, reached))
        is some(ancestor) {
      alike_member_is_listed(sides, ancestor.instance, false, reached, subject, terms, roles)
    }
  }
}

proof fn alike_member_is_listed(
  sides: [Side],
  instance: Instance,
  is_own: Bool,
  reached: Type,
  subject: Subject,
  terms: Terms,
  roles: [Role],
) {
  spec (definitions, types) = (terms.scope.types, terms.types)
  spec wanted = member_of(definitions, roles, reached, subject)

  require is_valid(definitions), instance.is_like(types, reached)
  require has_members_of(sides, instance, is_own, terms, roles)

  claim has_side(sides, terms, is_own, subject, wanted)

  listed = instance.member(terms, roles, subject)
  prove every side in sides {
    if is_member(side.member, terms, subject, listed) {
      is_member(side.member, terms, subject, wanted)
    }
  } by {
    if is_member(side.member, terms, subject, listed) {
      member_stays_alike(side.member, subject, instance, reached, terms, roles)
    }
  }
}
