import ./definitions { Parameter }

fn hidden(name: Str, parameters: [Str]) -> Definition {
  Definition {
    name,
    parameters: parameters.map(each_name => Parameter { name: each_name }),
    body: none,
  }
}

test "parameters are numbered in the order that they're written" {
  scope = Scope([hidden("Map", ["K", "V"]), hidden("Unit", []), hidden("Set", ["K"])])
  expect scope.signature("Map").number("V") == 1 and scope.signature("Set").number("K") == 2
  expect scope.signature("Set").number_at(0) == 2 and scope.signature("Map").number_at(1) == 1
  expect scope.signature("Set").index_of("K") == 0 and scope.signature("Map").index_of("V") == 1
  expect scope.parameters[2] == ScopedParameter {
    definition: Frozen.of("Set"),
    name: "K",
    declared: none,
    is_exact: false,
    has_body: false,
  }
}

test "a name that isn't there is refused, as is the wrong number of arguments" {
  scope = Scope([hidden("Map", ["K", "V"]), hidden("Set", ["K"])])
  expect scope.signature("List") fails :unknown_type("List")
  expect scope.signature("Set").number("V") fails :unknown_parameter("V")
  map = scope.signature("Map")
  map.check_argument_count("Map", 2)
  expect map.check_argument_count("Map", each(0, 1, 3)) fails :wrong_argument_count(_)
}

test "a name can't be defined twice" {
  expect Scope([hidden("Set", ["K"]), hidden("Set", [])]) fails InvalidDefinition {
    definition: "Set",
    problem: :duplicate_type("Set"),
  }

  expect Scope([hidden("Map", ["K", "K"])]) fails InvalidDefinition {
    definition: "Map",
    problem: :duplicate_parameter("K"),
  }
}

test "a definition's supertypes and body are found by its name, and its parents by its position" {
  supertypes: List<Type> = [:instance("Unit", []), :instance("Any", [])]
  low = Definition { name: "Low", supertypes, body: :top }
  scope = Scope([hidden("Any", []), low, hidden("Unit", [])])
  expect scope.supertypes_of("Low") == supertypes and scope.supertypes_of("Any").is_empty()
  expect scope.body_of("Low") is some(:top) and scope.body_of("Unit") is none
  expect scope.supertypes_of("") fails :unknown_type("")
  expect scope.body_of("") fails :unknown_type("")
  expect scope.parents(scope.position("Low")) == [2, 0]
}
