// How fitting to a depth relates to fitting outright, and why only an ancestor can be fitted.
part of fitting

pub proof fn fits_to_any_depth(world: World, depth: Int, actual: Type, expected: Type) {
  require world.fits(actual, expected)

  claim world.fits_to(depth, actual, expected)
}

proof fn fits_less_deeply(world: World, depth: Int, less: Int, actual: Type, expected: Type) {
  require less <= depth, world.fits_to(depth, actual, expected)
  decreases max(depth, 0)

  claim world.fits_to(less, actual, expected)

  if less > 0 {
    prove every a: Type {
      every b: Type {
        if world.fits_to(depth - 1, a, b) { world.fits_to(less - 1, a, b) }
      }
    } by {
      fits_less_deeply(world, depth - 1, less - 1, a, b)
    }
  }
}

// A depth to which none of these fits, unless one fits outright.
proof fn all_fail_together(world: World, options: [Type], expected: Type) {
  require every option in options { not world.fits(option, expected) }
  decreases options.size

  claim any depth: Depth {
    every option in options { not world.fits_to(depth.steps, option, expected) }
  }

  if options.last() is some(last) {
    others = options[..options.size - 1]
    all_fail_together(world, others, expected)
    prove every first: Depth {
      every second: Depth {
        if (every option in others { not world.fits_to(first.steps, option, expected) })
            and not world.fits_to(second.steps, last, expected) {
          any depth: Depth {
            every option in options { not world.fits_to(depth.steps, option, expected) }
          }
        }
      }
    } by {
      both = if first.steps > second.steps { first } else { second }
      prove every option in options { not world.fits_to(both.steps, option, expected) } by {
        if world.fits_to(both.steps, option, expected) {
          fits_less_deeply(world, both.steps, first.steps, option, expected)
        }
      }
    }
  }
}

// There are only so many supertypes, so if one will do for each depth, then one does for all.
pub proof fn some_supertype_fits(
  world: World,
  name: Str,
  arguments: [Type],
  actual: Type,
  expected: Type,
) {
  require actual is :instance(own, xs) and own == name and xs == arguments
  require expected is :instance(other, _) and other != name
  require world.fits(actual, expected)

  claim definition_named(world.types, name) is some(owner) and any supertype in owner.supertypes {
    world.fits(substitute(supertype, owner.parameters, arguments), expected)
  }

  fits_to_any_depth(world, 1, actual, expected)
  if definition_named(world.types, name) is some(owner) {
    options = owner.supertypes.map(supertype => substitute(supertype, owner.parameters, arguments))
    prove every depth: Depth {
      any option in options { world.fits_to(depth.steps, option, expected) }
    } by {
      fits_to_any_depth(world, max(depth.steps, 0) + 1, actual, expected)
    }

    if every option in options { not world.fits(option, expected) } {
      all_fail_together(world, options, expected)
    }
  }
}

// A definition descends from another by way of one of its parents.
pub proof fn descent_is_by_a_parent(types: [Definition], name: Str, ancestor: Str) {
  claim descends_from(types, name, ancestor)
    == (name == ancestor or any parent: Text {
      extends_directly(types, name, parent) and descends_from(types, parent, ancestor)
    })

  prove every line: Lineage {
    if is_lineage(types, line, name, ancestor) {
      extends_directly(types, name, line.names[1]) and descends_from(types, line.names[1], ancestor)
    }
  } by {
    prove line.names.size == 2
      or is_lineage(types, Lineage { names: line.names[1..] }, line.names[1], ancestor)
  }

  prove every parent: Text {
    if extends_directly(types, name, parent) and descends_from(types, parent, ancestor) {
      descends_from(types, name, ancestor)
    }
  } by {
    child_has_a_lineage(types, name, parent, ancestor)
  }
}

proof fn child_has_a_lineage(types: [Definition], name: Str, parent: Str, ancestor: Str) {
  require extends_directly(types, name, parent), descends_from(types, parent, ancestor)

  claim any line: Lineage { is_lineage(types, line, name, ancestor) }

  prove is_lineage(types, Lineage { names: [name, parent] }, name, parent)
  prove every line: Lineage {
    if is_lineage(types, line, parent, ancestor) {
      is_lineage(types, Lineage { names: [name] + line.names }, name, ancestor)
    }
  }
}

pub proof fn parent_is_no_descendant(types: [Definition], name: Str, parent: Str) {
  require is_valid(types), extends_directly(types, name, parent)

  claim not descends_from(types, parent, name)

  if descends_from(types, parent, name) { child_has_a_lineage(types, name, parent, name) }
}

// No type extends itself, so following supertypes that fit has to reach the expected definition.
pub proof fn only_an_ancestor_is_fitted(world: World, actual: Type, expected: Type) {
  require is_valid(world.types), world.fits(actual, expected)

  claim if actual is :instance(name, _) and expected is :instance(wanted, _) {
    descends_from(world.types, name, wanted)
  }

  ancestor_is_reached(world, actual, expected, world.types)
}

// `left` has every definition that the actual one descends from.
proof fn ancestor_is_reached(world: World, actual: Type, expected: Type, left: [Definition]) {
  spec types = world.types

  require is_valid(types), world.fits(actual, expected)
  require if actual is :instance(name, _) {
    every other in types {
      left.has(other) or not descends_from(types, name, other.name)
    }
  }

  decreases left.size

  claim if actual is :instance(name, _) and expected is :instance(wanted, _) {
    descends_from(types, name, wanted)
  }

  if actual is :instance(name, xs) and expected is :instance(wanted, _) and name != wanted {
    some_supertype_fits(world, name, xs, actual, expected)
    if definition_named(types, name) is some(owner)
        and owner.supertypes.first_where(
          s => world.fits(substitute(s, owner.parameters, xs), expected)
        ) is some(supertype)
        and supertype is :instance(parent, _)
        and left.find(owner) is some(at) {
      // The parent doesn't descend from the owner, so there's one definition fewer left.
      parent_is_no_descendant(types, name, parent)
      prove every other in types {
        if descends_from(types, parent, other.name) { left.without(at).has(other) }
      } by {
        child_has_a_lineage(types, name, parent, other.name)
      }

      ancestor_is_reached(
        world,
        substitute(supertype, owner.parameters, xs),
        expected,
        left.without(at),
      )
      child_has_a_lineage(types, name, parent, wanted)
    }
  }
}
