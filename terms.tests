import ./definitions { Parameter }

fn with_map() -> Scope {
  parameters: List<Parameter> = [Parameter { name: "K" }, Parameter { name: "V" }]
  Scope([Definition { name: "Map", parameters, body: none }])
}

fn field(name: Str, holds: Type) -> Field { Field { name, holds } }

test "a type has one number, whatever order its fields and cases are in" {
  (x, y) = (Case { name: "x", payload: [:top, :bottom] }, Case { name: "y", payload: [:base("A")] })
  first: Type = :record([field("a", :variant([x, y])), field("b", :top)])
  same: Type = :record([field("b", :top), field("a", :variant([y, x]))])
  other: Type = :record([field("a", :top), field("b", :variant([x, y]))])

  scope = with_map()
  var terms = Terms(scope)
  number = terms.add(first, none)
  expect terms.add(same, none) == number and terms.add(other, none) != number
}

test "a parameter stands for its argument" {
  map: Type = :instance("Map", [:base("A"), :base("B")])
  lookup: Type = :function([:parameter("K")], :parameter("V"))
  filled: Type = :function([:base("A")], :base("B"))

  scope = with_map()
  var terms = Terms(scope)
  within = terms.add(map, none)
  expect terms.add(lookup, within) == terms.add(filled, none)
  expect terms.add(lookup, none) fails :unknown_parameter("K")
}

test "in a generic instance, a parameter stands for itself, and not for a base of its name" {
  (key, base) = (Type.parameter("K"), Type.base("K"))
  scope = with_map()
  var terms = Terms(scope)
  within = terms.add_generic("Map")
  number = terms.add(key, within)
  expect terms.get(number) == :parameter("K")
  expect terms.add(base, within) != number
  expect terms.add_generic("Missing") fails :unknown_type("Missing")
}

test "a field is found by its name" {
  names = ["m", "", "z", "a", "ab"]
  record: Type = :record(names.map(name => field(name, :top)))
  scope = with_map()
  var terms = Terms(scope)
  number = terms.add(record, none)
  :record(fields) = terms.get(number) else panic("it's a record")
  name = each("", "a", "aa", "ab", "m", "z", "zz")
  expect (find_field(fields, name) is some(found) and found.name == name) == names.has(name)
}
