// The type definitions that a user hands to the package, and what can be wrong with them.
import ./directions { Variance }

pub data Definition {
  name: Text,
  parameters: List<Parameter> = [],
  // Each is an `:instance`. Their members are inherited, so the body needn't repeat them.
  supertypes: List<Type> = [],
  // None for a type whose inside is hidden, such as a built-in array. Its declarations are trusted,
  // and a parameter that has none counts as `both`. The uses in its supertypes add to that.
  body: Type?,
}

pub data Parameter {
  name: Text,
  declared: Variance? = none,
  // Its arguments have to fit both ways, however it's used. The mark itself isn't a use.
  is_exact: Bool = false,
}

pub type Type =
  | base(Text)  // A type that needs no definition and takes no arguments, such as Int.
  | parameter(Text)
  | instance(Text, List<Type>)  // The name of a definition, and an argument for each parameter.
  | record(List<Field>)
  | variant(List<Case>)
  | function(List<Type>, Type)  // The arguments, and the result.
  | top                         // Every type fits this one.
  | bottom                      // This fits every type.

// The name of the definition that a valid supertype is an instance of.
pub fn name_of(supertype: Type) -> Str {
  :instance(name, _) = supertype else panic("only an instance is accepted as a supertype")
  name
}

pub data Field { name: Text, holds: Type, is_writable: Bool = false }

pub data Case { name: Text, payload: List<Type> = [] }

// Duplicates are refused because answers and paths refer to each of these by its name.
pub type Problem =
  | duplicate_type(Text)
  | duplicate_parameter(Text)
  | duplicate_field(Text)
  | duplicate_case(Text)
  | unknown_type(Text)
  | unknown_parameter(Text)
  | wrong_argument_count(ArgumentCount)
  | supertype_not_an_instance(Size)  // Its position among the supertypes, counting from 0.
  | extends_itself
  | growing_parameter(Text)  // It flows through supertypes back to itself, and grows on the way.

pub data ArgumentCount { name: Text, expected: Size, found: Size }

Problem is Shown {
  fn text(self) -> Text {
    match self {
      :duplicate_type(name) => "there are two types named {name}"
      :duplicate_parameter(name) => "there are two parameters named {name}"
      :duplicate_field(name) => "a record has two fields named {name}"
      :duplicate_case(name) => "a variant has two cases named {name}"
      :unknown_type(name) => "there's no type named {name}"
      :unknown_parameter(name) => "there's no parameter named {name}"
      :wrong_argument_count(count) =>
        "{count.name} takes {count.expected.with_noun("argument", "arguments")}, not {count.found}"
      :supertype_not_an_instance(index) =>
        "supertype {index + 1} isn't an instance of a defined type"
      :extends_itself => "it extends itself"
      :growing_parameter(name) =>
        "{name} grows each time that it's passed round a loop of supertypes"
    }
  }
}

pub data InvalidDefinition { definition: Text, problem: Problem }

InvalidDefinition is Shown {
  fn text(self) -> Text { "in {@definition}: {@problem}" }
}
