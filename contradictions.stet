// Says how a definition contradicts what it inherits.
import ./evidence { Step }
import ./misfits { Misfit }

// The subject on the actual side doesn't fit the one on the expected side. Each side is a way of
// `:supertype` steps from the definition to an ancestor, and an empty way means its own body.
pub data Contradiction {
  definition: Text,
  subject: Subject,
  actual: List<Step>,
  expected: List<Step>,
  // Its path starts from the bodies on the two sides, or for a parameter, from the two ancestors.
  misfit: Misfit,
}

pub type Subject =
  | field(Text)
  | body                   // A body that isn't a record, which is one member with no name.
  | parameter(Text, Text)  // The name of a definition, and of one of its parameters.

Contradiction is Shown {
  fn text(self) -> Text {
    actual = if @actual.is_empty() {
      "its own {@subject}"
    } else {
      "{@subject} from {shown(@actual)}"
    }

    "in {@definition}, {actual} contradicts the one from {shown(@expected)}: {@misfit}"
  }
}

fn shown(way: [Step]) -> Text { way.map(step => "{step}").join(" > ") }

Subject is Shown {
  fn text(self) -> Text {
    match self {
      :field(name) => "field {name}"
      :body => "body"
      :parameter(definition, name) => "{definition}'s {name}"
    }
  }
}
