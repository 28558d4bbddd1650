// Takes types apart and puts arguments into them, for the models, judges and generators. Nothing
// here calls the package.
import variance { Case, Definition, Field, Type }

pub fn definition_in(world: [Definition], name: Str) -> read Definition {
  from world

  world.first_where(other => other.name == name) else panic("a defined type")
}

// An instance's supertypes, with its arguments put in.
pub fn supertypes_of(world: [Definition], whole: Type) -> List<Type> {
  :instance(name, arguments) = whole else return []
  owner = definition_in(world, name)
  owner.supertypes.map(supertype => substitute(supertype, owner, arguments))
}

// The instance of a definition whose arguments are its own parameters.
pub fn own_instance(owner: Definition) -> Type {
  :instance(owner.name, owner.parameters.map(parameter => Type.parameter(parameter.name)))
}

pub fn parts_of(whole: Type) -> List<Type> {
  match whole {
    :base(_) | :top | :bottom | :parameter(_) => []
    :instance(_, arguments) => arguments
    :record(fields) => fields.map(field => field.holds)
    :variant(alternatives) => alternatives.flat_map(alternative => alternative.payload)
    :function(arguments, returned) => arguments + [returned]
  }
}

pub fn all_inside(whole: Type) -> List<Type> {
  var found = parts_of(whole).flat_map(part => all_inside(part))
  found.push(whole)
  found
}

pub fn substitute(body: Type, owner: Definition, values: [Type]) -> Type {
  match body {
    :base(_) | :top | :bottom => body
    :parameter(name) =>
      values[owner.parameters.find_where(p => p.name == name) else panic("a valid world")]
    :instance(name, arguments) => :instance(name, substitute_all(arguments, owner, values))
    :record(fields) =>
      :record(fields.map(f => Field { ..f, holds: substitute(f.holds, owner, values) }))
    :variant(alternatives) => :variant(alternatives.map(c => Case {
      ..c,
      payload: substitute_all(c.payload, owner, values),
    }))
    :function(arguments, returned) =>
      :function(substitute_all(arguments, owner, values), substitute(returned, owner, values))
  }
}

fn substitute_all(bodies: [Type], owner: Definition, values: [Type]) -> List<Type> {
  bodies.map(body => substitute(body, owner, values))
}
