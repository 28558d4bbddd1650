// Short ways to write types, for the tests and for the scripts in test/. Those that take their
// argument don't copy it, so a script can nest them very deeply.
import variance { Definition, Field, Parameter, Type, Variance }

pub fn unit() -> Type { :base("Unit") }

pub fn t() -> Type { :parameter("T") }

// A function that takes one argument and returns nothing.
pub fn sink(take argument: Type) -> Type { :function([argument], unit()) }

// A record with one writable field.
pub fn cell(holds: Type) -> Type { :record([Field { name: "value", holds, is_writable: true }]) }

pub fn pair(first: Type, second: Type) -> Type {
  :record([Field { name: "first", holds: first }, Field { name: "second", holds: second }])
}

pub fn of(name: Str, take argument: Type) -> Type { :instance(name, [argument]) }

// A definition with the one parameter T.
pub fn generic(
  name: Str,
  take body: Type?,
  declared: Variance? = none,
  take supertypes: List<Type> = [],
) -> Definition {
  Definition { name, parameters: [Parameter { name: "T", declared }], supertypes, body }
}

// The same definition, with its first parameter marked exact.
pub fn exact(take definition: Definition) -> Definition {
  definition.parameters[0].is_exact = true
  definition
}

// A definition with the parameters A and B.
pub fn binary(name: Str, body: Type?) -> Definition {
  Definition { name, parameters: [Parameter { name: "A" }, Parameter { name: "B" }], body }
}

// A definition with no parameters, and the body {}.
pub fn plain(name: Str, supertypes: [Type]) -> Definition {
  Definition { name, supertypes, body: :record([]) }
}

// A definition with the one parameter T, and the body {}.
pub fn extending(name: Str, take supertypes: List<Type>) -> Definition {
  generic(name, :record([]), supertypes: supertypes)
}

pub fn named(name: Str) -> Type { :instance(name, []) }

pub fn field(name: Str, take holds: Type) -> Field { Field { name, holds } }

pub fn writable(name: Str, take holds: Type) -> Field { Field { name, holds, is_writable: true } }

pub fn item(take holds: Type) -> Type { :record([field("item", holds)]) }

pub fn writable_item(take holds: Type) -> Type { :record([writable("item", holds)]) }

// A few collections, and then the definitions given.
pub fn collections_and(others: [Definition]) -> List<Definition> {
  var world: List<Definition> = [
    generic("Iterable", :record([field("next", :function([], t()))])),
    generic("Sink", :record([field("put", sink(t()))])),
    generic("Cell", writable_item(t())),
    extending("List", [of("Iterable", t())]),
    extending("MutableList", [of("List", t()), of("Sink", t())]),
  ]

  world.extend(others)
  world
}

pub fn cat() -> Type { :base("Cat") }

pub fn animal() -> Type { :base("Animal") }

pub fn int() -> Type { :base("Int") }

pub fn long() -> Type { :base("Long") }

pub fn user() -> Type { :base("User") }

pub fn order() -> Type { :base("Order") }

// The user's test in most examples. It's wrong about a base and itself, so that a comparison which
// asked about that would get a wrong answer.
pub fn is_subtype(a: Str, b: Str) -> Bool {
  (a, b) is ("Cat", "Animal") | ("Int", "Long") | ("Long", "Int")
}

// A user's own type of arguments, and the test for it.
pub type Pet = animal | cat | dog

pub fn is_a(a: Pet, b: Pet) -> Bool { a == b or b == :animal }

// What a user's test fails with.
pub data GaveUp {}
