// Why marks make no difference to what counts as a use.
part of proved

proof fn names_ignore_marks(types: [Definition], others: [Definition], name: Str, parameter: Str) {
  require differ_only_in_marks(types, others)

  claim match (definition_named(types, name), definition_named(others, name)) {
    (some(first), some(second)) => is_same_but_for_marks(first, second)
      and first.parameters.find_where(p => p.name == parameter)
        == second.parameters.find_where(p => p.name == parameter)
    (none, none) => true
    else => false
  }
}

proof fn paths_ignore_marks(
  types: [Definition],
  others: [Definition],
  first: Definition,
  second: Definition,
  path: [Step],
) {
  require differ_only_in_marks(types, others), is_same_but_for_marks(first, second)
  decreases path.size

  claim follow(types, first, path) == follow(others, second, path)

  if path.last() is some(step) {
    paths_ignore_marks(types, others, first, second, path[..path.size - 1])
    if step is :through(role) {
      names_ignore_marks(types, others, role.definition, role.parameter)
    }
  }
}

proof fn uses_ignore_marks(types: [Definition], others: [Definition]) {
  require differ_only_in_marks(types, others)

  claim every use: Use { is_real(types, use) == is_real(others, use) }

  prove every use: Use { is_real(types, use) == is_real(others, use) } by {
    if definition_named(types, use.role.definition) is some(first)
        and definition_named(others, use.role.definition) is some(second) {
      paths_ignore_marks(types, others, first, second, use.path)
    }
  }
}

proof fn declarations_ignore_marks(types: [Definition], others: [Definition]) {
  require differ_only_in_marks(types, others)
  decreases types.size

  claim declarations(types) == declarations(others)

  if types.size > 0 {
    last = types.size - 1
    declarations_ignore_marks(types[..last], others[..last])
  }
}

proof fn same_are_broken(listed: [Declaration], roles: [Role], others: [Role]) {
  require every role: Role { roles.has(role) == others.has(role) }
  decreases listed.size

  claim listed.filter(declaration => declaration.is_broken_by(roles))
    == listed.filter(declaration => declaration.is_broken_by(others))

  if listed.size > 0 { same_are_broken(listed[..listed.size - 1], roles, others) }
}
