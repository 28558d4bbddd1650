import ./definitions { Parameter }

fn hidden(name: Str, parameters: [Str]) -> Definition {
  Definition {
    name,
    parameters: parameters.map(each_name => Parameter { name: each_name }),
    body: none,
  }
}

test "parameters are numbered in the order that they're written" {
  scope = Scope([hidden("Map", ["K", "V"]), hidden("Unit", []), hidden("Set", ["K"])])
  expect scope.signature("Map").number("V") == 1 and scope.signature("Set").number("K") == 2
  expect scope.first_parameter("Set", 1) == 2
  expect scope.parameters[2] == ScopedParameter {
    definition: Frozen.of("Set"),
    name: "K",
    declared: none,
    is_exact: false,
    has_body: false,
  }
}

test "a name that isn't there is refused, as is the wrong number of arguments" {
  scope = Scope([hidden("Map", ["K", "V"]), hidden("Set", ["K"])])
  expect scope.first_parameter("List", 1) fails :unknown_type("List")
  expect scope.signature("Set").number("V") fails :unknown_parameter("V")
  expect scope.first_parameter("Map", each(0, 1, 3)) fails :wrong_argument_count(_)
}

test "a name can't be defined twice" {
  expect Scope([hidden("Set", ["K"]), hidden("Set", [])]) fails InvalidDefinition {
    definition: "Set",
    problem: :duplicate_type("Set"),
  }

  expect Scope([hidden("Map", ["K", "K"])]) fails InvalidDefinition {
    definition: "Map",
    problem: :duplicate_parameter("K"),
  }
}
