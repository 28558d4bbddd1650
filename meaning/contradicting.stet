// Says what it means for a definition to contradict what it inherits, in terms of the types as they
// were written. Nothing here runs, and nothing here calls the code that it judges.
import ../constraints { weight }
import ../contradictions { Subject }
import ../definitions { Definition, Type }
import ../evidence { Role, Step }
import ./fitting {
  World, are_arguments, descends_from, field_named, generic_instance, have_one_definition, is_alike,
  is_comparable, is_reordering, is_transitive, misses_no_route, nobody, parts, substitute,
}
import ./inference {
  Route, definition_named, is_valid, is_valid_throughout, supertype_of, variance_in,
}

part proofs/kinship, proofs/twins, proofs/views

// What a member holds, with the arguments put in.
pub spec data Holding { holds: Type, is_writable: Bool }

// Whether no two ways through a definition's supertypes lead to a contradiction.
pub spec fn is_consistent(world: World, definition: Str) -> Bool {
  every subject: Subject {
    every actual: Route {
      every expected: Route {
        not contradicts(world, definition, subject, actual.steps, expected.steps)
      }
    }
  }
}

// An own member, or an inherited one that's writable, doesn't fit an inherited one of its name.
// Each type fits itself, so there's no need to say that the two ways differ.
pub spec fn contradicts(
  world: World,
  definition: Str,
  subject: Subject,
  actual: [Step],
  expected: [Step],
) -> Bool {
  first = member_at(world.types, world.roles, definition, actual, subject) else return false
  second = member_at(world.types, world.roles, definition, expected, subject) else return false
  (actual.is_empty() or first.is_writable)
    and not expected.is_empty()
    and not member_fits(world, first, second)
}

pub spec fn member_fits(world: World, actual: Holding, expected: Holding) -> Bool {
  world.fits(actual.holds, expected.holds)
    and (not expected.is_writable
      or (actual.is_writable and world.fits(expected.holds, actual.holds)))
}

pub spec fn member_at(
  types: [Definition],
  roles: [Role],
  definition: Str,
  way: [Step],
  subject: Subject,
) -> Holding? {
  member_of(types, roles, try ancestor_at(types, definition, way), subject)
}

// The instance at the end of a way through supertypes, or none if there's no such way.
pub spec fn ancestor_at(types: [Definition], definition: Str, way: [Step]) -> Type? {
  last = way.last() else return generic_instance(try definition_named(types, definition))
  parent_of(types, try ancestor_at(types, definition, way[..way.size - 1]), last)
}

pub spec fn parent_of(types: [Definition], whole: Type, step: Step) -> Type? {
  (:instance(name, arguments), :supertype(parent, index)) = (whole, step) else return none
  owner = try definition_named(types, name)
  substitute(try supertype_of(owner, parent, index), owner.parameters, arguments)
}

pub spec fn member_of(
  types: [Definition],
  roles: [Role],
  whole: Type,
  subject: Subject,
) -> Holding? {
  :instance(name, arguments) = whole else return none
  owner = try definition_named(types, name)
  written = try written_member(owner, roles, subject)
  Holding { ..written, holds: substitute(written.holds, owner.parameters, arguments) }
}

// Arguments fit both ways just when writable fields that hold them fit, so a parameter that's
// compared both ways counts as one, which no other definition has.
pub spec fn written_member(owner: Definition, roles: [Role], subject: Subject) -> Holding? {
  match (subject, owner.body) {
    (:field(name), some(:record(fields))) => {
      field = try field_named(fields, name)
      Holding { holds: field.holds, is_writable: field.is_writable }
    }
    (:field(_), _) | (:body, none | some(:record(_))) => none
    (:body, some(body)) => Holding { holds: body, is_writable: false }
    (:parameter(definition, name), _) => {
      if definition != owner.name or not owner.parameters.any(p => p.name == name) { return none }
      if variance_in(roles, definition, name) != :both { return none }
      Holding { holds: :parameter(name), is_writable: true }
    }
  }
}
