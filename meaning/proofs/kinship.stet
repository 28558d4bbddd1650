// Why instances that are alike have alike supertypes and members.
part of contradicting

pub spec fn are_alike_members(first: Holding?, second: Holding?) -> Bool {
  match (first, second) {
    (some(x), some(y)) => x.is_writable == y.is_writable and is_alike(x.holds, y.holds)
    (none, none) => true
    else => false
  }
}

pub proof fn likeness_is_transitive(a: Type, b: Type, c: Type) {
  require is_alike(a, b), is_alike(b, c)
  decreases weight(a)

  claim is_alike(a, c)

  fitting.parts_are_lighter(a)
  prove every x in parts(a) {
    every y: Type {
      every z: Type {
        if is_alike(x, y) and is_alike(y, z) { is_alike(x, z) }
      }
    }
  } by {
    likeness_is_transitive(x, y, z)
  }
}

pub proof fn parents_are_alike(types: [Definition], a: Type, b: Type, step: Step) {
  require is_valid(types), is_alike(a, b)

  claim fitting.correspond(parent_of(types, a, step), parent_of(types, b, step))

  if a is :instance(name, xs)
      and b is :instance(_, ys)
      and step is :supertype(parent, index)
      and definition_named(types, name) is some(owner)
      and supertype_of(owner, parent, index) is some(supertype) {
    fitting.valid_type_is_like_itself(types, owner, supertype)
    fitting.substitution_keeps_likeness(supertype, supertype, owner.parameters, xs, ys)
  }
}

pub proof fn members_are_alike(
  types: [Definition],
  roles: [Role],
  a: Type,
  b: Type,
  subject: Subject,
) {
  require is_valid(types), is_alike(a, b)

  claim are_alike_members(member_of(types, roles, a, subject), member_of(types, roles, b, subject))

  if a is :instance(name, xs)
      and b is :instance(_, ys)
      and definition_named(types, name) is some(owner)
      and written_member(owner, roles, subject) is some(written) {
    fitting.valid_type_is_like_itself(types, owner, written.holds)
    fitting.substitution_keeps_likeness(written.holds, written.holds, owner.parameters, xs, ys)
  }
}

pub proof fn alike_members_fit_alike(
  world: World,
  other: World,
  a: Holding,
  b: Holding,
  like_a: Holding,
  like_b: Holding,
) {
  require world.is_like(other), are_alike_members(a, like_a), are_alike_members(b, like_b)

  claim member_fits(world, a, b) == member_fits(other, like_a, like_b)

  fitting.alike_types_fit_outright(world, other, a.holds, b.holds, like_a.holds, like_b.holds)
  fitting.alike_types_fit_outright(world, other, b.holds, a.holds, like_b.holds, like_a.holds)
}
