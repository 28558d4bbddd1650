// Says why one type doesn't fit another.
import ./evidence { Step }

// The path leads from the outside of the two types to a pair of their parts, which clash. A step
// that flips swaps which part is the actual one, and a `:supertype` moves only the actual one.
pub data Misfit { path: List<Step>, clash: Clash }

// Wherever a case holds two of a kind, the actual one comes first.
pub type Clash =
  | bases(Text, Text)
  | definitions(Text, Text)  // The first doesn't extend the second.
  | forms(Form, Form)
  | missing_field(Text)             // The actual record lacks it.
  | read_only_field(Text)           // Only the expected record lets it be written.
  | missing_case(Text)              // The expected variant lacks it.
  | value_counts(Text, Size, Size)  // The name of a case, and the sizes of its payloads.
  | argument_counts(Size, Size)
  | parameters(Text, Text)  // Only the check of a definition meets parameters.

pub table Form | described: Str {
  top          | "top"
  bottom       | "bottom"
  base         | "a base type"
  instance     | "an instance"
  record       | "a record"
  variant      | "a variant"
  function     | "a function"
  parameter    | "a parameter"
}

Misfit is Shown {
  fn text(self) -> Text {
    if @path.is_empty() { return "{@clash}" }
    "{@path.map(step => "{step}").join(" > ")}: {@clash}"
  }
}

Clash is Shown {
  fn text(self) -> Text {
    match self {
      :bases(actual, expected) => "{actual} doesn't fit {expected}"
      :parameters(actual, expected) => "parameter {actual} doesn't fit parameter {expected}"
      :definitions(actual, expected) => "{actual} doesn't extend {expected}"
      :forms(actual, expected) => "{actual.described} doesn't fit {expected.described}"
      :missing_field(name) => "field {name} is missing"
      :read_only_field(name) => "field {name} is read-only"
      :missing_case(name) => "case {name} isn't expected"
      :value_counts(name, actual, expected) =>
        "case {name} has {actual.with_noun("value", "values")}, not {expected}"
      :argument_counts(actual, expected) =>
        "the function takes {actual.with_noun("argument", "arguments")}, not {expected}"
    }
  }
}
