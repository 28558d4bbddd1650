# variance
This Stet package is for people who write type checkers. Whether a box of cats can serve as a box of animals depends on whether the box hands its contents out or takes them in. That direction is called *variance*. You give the package your type definitions, which may refer to each other in any order, and it infers the variance of every parameter. It then tells you when one instance of a type can replace another.

| Variance | Also called | `Box<A>` can replace `Box<B>` |
|-|-|-|
| `:produced` | covariant | if A is a subtype of B |
| `:consumed` | contravariant | if B is a subtype of A |
| `:both` | invariant | if each is a subtype of the other |
| `:unused` | bivariant, phantom | always |

The package also checks declared variances, compares whole types, and finds the types that contradict what they inherit. Its main answers are proved right for definitions of any size, and the rest is tested (see "What's proved, and what's only tested").

## Getting started
Add the package to your program with `stet add DIR local/variance`, where DIR is this folder. Put this example in src/main.stet, and run it with `stet run`.

```stet
import local/variance { Definition, Field, Parameter, Type }

// The package knows nothing of your own types, so it asks you which is a subtype of which.
fn is_subtype(a: Str, b: Str) -> Bool { a == b or b == "Animal" }

// A definition with one parameter, T, whose body is a record with one field.
fn define(name: Str, field: Field) -> Definition {
  Definition { name, parameters: [Parameter { name: "T" }], body: :record([field]) }
}

fn main() {
  t = Type.parameter("T")
  types = [
    // Box<T> = { item: T } only hands a T out.
    define("Box", Field { name: "item", holds: t }),
    // Sink<T> = { put: (T) -> Unit } only takes one in.
    define("Sink", Field { name: "put", holds: :function([t], :base("Unit")) }),
    // Cell<T> = { writable item: T } does both.
    define("Cell", Field { name: "item", holds: t, is_writable: true }),
  ]

  analysis = variance.infer(types)
  for definition in types {
    name = definition.name
    Console.print("The variance of T in {name} is :{analysis.variance(name, "T").name}.")
    for (actual, expected) in [("Cat", "Animal"), ("Animal", "Cat")] {
      is_safe = analysis.can_replace(name, [actual], [expected], is_subtype)
      verb = if is_safe { "can" } else { "can't" }
      Console.print("  {name}<{actual}> {verb} replace {name}<{expected}>.")
    }
  }
}
```
```
The variance of T in Box is :produced.
  Box<Cat> can replace Box<Animal>.
  Box<Animal> can't replace Box<Cat>.
The variance of T in Sink is :consumed.
  Sink<Cat> can't replace Sink<Animal>.
  Sink<Animal> can replace Sink<Cat>.
The variance of T in Cell is :both.
  Cell<Cat> can't replace Cell<Animal>.
  Cell<Animal> can't replace Cell<Cat>.
```
demo/main.stet is a longer program, with recursive types. You can run it here with `stet run demo/main.stet`.

## Using it
### Definitions
A body is built from `:base(name)`, `:parameter(name)`, `:instance(name, arguments)`, `:record(fields)`, `:variant(cases)`, `:function(arguments, result)`, `:top` and `:bottom` (definitions.stet). Write `body: none` for a built-in or abstract type. Its declarations are trusted, even one that's rejected, and a parameter without one counts as `:both`.

Each of a definition's `supertypes` is an `:instance`, and may mention its parameters. Their members are inherited, so their uses count as the body's do, and add to the declarations of a type that has no body. `infer` accepts a type that contradicts what it inherits, so **check every definition with `find_contradiction` before you rely on what fits** (see "Contradictions").

### Calls
You begin with `infer`. Every other call is a method of the `Analysis` that it returns.

| Call | What it does |
|-|-|
| `infer(definitions)` | It returns an `Analysis`, and fails on an unknown or duplicate name, the wrong number of arguments, a supertype that isn't an instance, or one of the two loops under "What fits". A wrong declaration doesn't make it fail. On a type with a body, it affects no answer but `violations`. |
| `variance(name, parameter)`, `variances(name)` | These return one parameter's variance, or those of all a type's parameters. |
| `violations()` | It lists the declarations that are more permissive than their uses allow, each with a path to one offending use. |
| `explain(role)` | It shows why a parameter is produced or consumed: a path in its own definition, and then one for each parameter that the paths go through. |
| `can_replace(name, actual, expected, is_subtype)` | It compares two instances. The arguments can be of any type of yours, and your test may fail or call `can_replace` itself. |
| `find_mismatch(…)` | It does the same, but says which argument is in the way, with a role that you can `explain`, unless only a mark calls for it. |
| `fits(actual, expected, is_subtype)` | It compares two whole `Type`s. Your test is given the names of two different bases, at most once for each ordered pair, and may fail. The call fails if either type contains a parameter or a mistake. |
| `find_misfit(…)` | It does the same, but returns a path from the outside of the two types, and the `Clash` at its end (misfits.stet). |
| `find_contradiction(name, is_subtype)` | It checks one definition against all that it inherits, and returns one `Contradiction` or none. Your test is asked as it is by `fits`, and may fail. The call fails on an unknown name. |

A *role* is a parameter and a direction, such as "Box consumes T". A *path* is a list of `Step`s (evidence.stet), which you can print or follow through your own syntax tree. In a misfit's path, a step that flips swaps which type is the actual one.

### Declarations
A parameter may declare its variance. `violations` lists the declarations that a use goes against, and says where that use is.

```stet
import local/variance { Definition, Field, Parameter }

fn main() {
  // Cell<produced T> = { writable item: T }
  cell = Definition {
    name: "Cell",
    parameters: [Parameter { name: "T", declared: :produced }],
    body: :record([Field { name: "item", holds: :parameter("T"), is_writable: true }]),
  }

  for violation in variance.infer([cell]).violations() { Console.print("{violation}") }
}
```
```
T is declared produced, but Cell consumes T: write to field item
```

### What fits
`fits` compares two whole types, and follows their supertypes. Where they don't fit, `find_misfit` says why.

```stet
import local/variance { Definition, Field, Parameter, Type }

fn is_subtype(a: Str, b: Str) -> Bool { a == "Cat" and b == "Animal" }

fn box_of(name: Str) -> Type { :instance("Box", [:base(name)]) }

fn main() {
  // Box<T> = { item: T }
  box = Definition {
    name: "Box",
    parameters: [Parameter { name: "T" }],
    body: :record([Field { name: "item", holds: :parameter("T") }]),
  }

  // Basket extends Box<Cat> = {}
  basket = Definition { name: "Basket", supertypes: [box_of("Cat")], body: :record([]) }
  analysis = variance.infer([box, basket])

  actual: Type = :instance("Basket", [])
  if analysis.fits(actual, box_of("Animal"), is_subtype) {
    Console.print("Basket fits Box<Animal>.")
  }

  if analysis.find_misfit(actual, box_of("Dog"), is_subtype) is some(misfit) {
    Console.print("Basket doesn't fit Box<Dog>: {misfit}")
  }
}
```
```
Basket fits Box<Animal>.
Basket doesn't fit Box<Dog>: supertype 1 (Box) > Box's T (produced): Cat doesn't fit Dog
```
Everything fits top, and bottom fits everything. Otherwise only types of the same form fit, and a question that leads back to itself fits unless something else stands in its way.

| Form | The actual type fits if |
|-|-|
| Base | it's the same base, or your test says so |
| Instance of the same definition | its arguments fit, in the directions of the inferred variances, and any that marks add |
| Instance of another | any of its supertypes does, with its arguments put in. Bodies are never unfolded |
| Record | it has each expected field, fitting. Where that's writable, its own is too, and they fit both ways |
| Variant | each of its cases is expected, with as many values, each fitting |
| Function | it has as many arguments, each expected argument fits its own, and its result fits |

So that every comparison ends, `infer` refuses a type that extends itself, and a parameter that grows as it's passed round a loop of supertypes, as in `Grow<T> extends Sink<Grow<List<T>>>`. Bodies may still grow.

### Exact parameters
A typed id holds no value of its parameter, so by its uses alone, an `Id<User>` would fit `Id<Order>`. Mark the parameter exact, and its arguments have to fit both ways, though they needn't be written alike. The mark may stand beside any declaration or none, on a type with or without a body.

```stet
import local/variance { Definition, Field, Parameter, Type }

fn is_subtype(a: Str, b: Str) -> Bool { a == b }

fn main() {
  // Id<exact T> = { raw: Int }
  id = Definition {
    name: "Id",
    parameters: [Parameter { name: "T", is_exact: true }],
    body: :record([Field { name: "raw", holds: :base("Int") }]),
  }

  analysis = variance.infer([id])
  Console.print("The variance of T in Id is :{analysis.variance("Id", "T").name}.")
  if not analysis.can_replace("Id", ["User"], ["Order"], is_subtype) {
    Console.print("Yet Id<User> can't replace Id<Order>.")
  }

  user_id: Type = :instance("Id", [:base("User")])
  found = analysis.find_misfit(user_id, :instance("Id", [:base("Order")]), is_subtype)
  if found is some(misfit) { Console.print("Nor does it fit: {misfit}") }
}
```
```
The variance of T in Id is :unused.
Yet Id<User> can't replace Id<Order>.
Nor does it fit: Id's T (produced): User doesn't fit Order
```
- **A mark isn't a use.** It changes no variance, explanation or violation. A mismatch or a step on a path names the parameter and the direction that failed, but that role may have no use to explain, and then `explain` returns an empty list.
- **A mark reaches the types that are built on it.** With `Ref<T> = { id: Id<T> }` or `Ref<T> extends Id<T>`, a `Ref<User>` neither fits nor can replace `Ref<Order>`, though Ref's T is unused too. In general, a parameter is *compared* in the directions that it would be used in if every exact parameter were also used both ways.

### Contradictions
A type fits each of its supertypes just because it says so. `Cage extends Cell<Animal> = { writable item: Cat }` fits `Cell<Animal>`, though a dog could then be put in the cage and come out as a cat. So check every definition, and refuse those that are reported.

```stet
import local/variance { Definition, Field, Parameter, Type }

fn is_subtype(a: Str, b: Str) -> Bool { a == "Cat" and b == "Animal" }

fn writable_item(holds: Type) -> Type {
  :record([Field { name: "item", holds, is_writable: true }])
}

fn main() {
  (cats, animals) = (Type.instance("Cell", [:base("Cat")]), Type.instance("Cell", [:base("Animal")]))
  types: List<Definition> = [
    Definition {
      name: "Cell",
      parameters: [Parameter { name: "T" }],
      body: writable_item(:parameter("T")),
    },
    Definition { name: "Cage", supertypes: [animals], body: writable_item(:base("Cat")) },
    Definition { name: "Both", supertypes: [cats, animals], body: :record([]) },
  ]

  analysis = variance.infer(types)
  for definition in types {
    found = analysis.find_contradiction(definition.name, is_subtype)
    if found is some(contradiction) { Console.print("{contradiction}") }
  }
}
```
```
in Cage, its own field item contradicts the one from supertype 1 (Cell): write to field item: Animal doesn't fit Cat
in Both, field item from supertype 1 (Cell) contradicts the one from supertype 2 (Cell): write to field item: Animal doesn't fit Cat
```
A definition's *members* are the fields of its body, if that's a record. Any other body is one read-only member with no name. It inherits the members of all its ancestors, with their arguments put in, and one member fits another as a record's field does. There's a contradiction if:
- one of its own members doesn't fit an inherited one of the same name,
- an inherited member that's writable doesn't fit another inherited one of the same name, or
- two of its ancestors are instances of one definition, and their arguments don't fit both ways for a parameter that's compared both ways, by use or by a mark.

Here each of the definition's own parameters is a form of its own. It fits only itself and top, and only it and bottom fit it. Your test is never asked about one.

A `Contradiction` (contradictions.stet) has its `subject`, which is the member or the parameter, a way of `:supertype` steps to each of its two sides, and a `Misfit` between them. An empty way means the definition's own body.

The check has two limits:
- **A body that's an instance isn't unfolded.** With `Alias = Cell<Animal>`, a type that extends Alias inherits one member with no name, and no `item`.
- **A hidden body is trusted.** It has no members, so only the arguments of such an ancestor are checked.

### Speed
`infer` takes linear time and memory, and doesn't recurse, so a type can be of any depth. A chain of a million definitions takes about a second. The `Analysis` keeps a copy of their supertypes and bodies. If there's any mark, `infer` solves them a second time. `violations` and `explain` write each path out in full, so their answers can be far larger than the definitions: 4,000 rejected parameters that are all used 4,000 levels down take 1 GB. `can_replace` asks your test twice about a parameter that's compared both ways, so use `fits` for nested types.

`fits` and `find_contradiction` don't recurse either. Two types that are 100,000 deep take about 50 ms, and inferring a chain of 100,000 definitions and checking the last takes about 150 ms.

**A comparison's time and memory grow with the number and width of the different pairs of types that it meets, and an instance may bring in a pair for each of its ancestors, with the arguments put in.** The size of the definitions is no guide to that. It's quadratic if one type is compared with each of its many ancestors, and it can be exponential wherever supertypes pass on changed arguments, even with one supertype each, and even if the types fit.

`find_contradiction` lists all of a definition's different ancestors and their members, and then costs what one comparison of all the pairs that have to fit does. So it can be exponential too. Each call starts afresh, so checking every definition in one long chain is quadratic.

### Stopping a comparison
The package sets no limit. If you don't trust the definitions, run `fits`, `find_misfit` or `find_contradiction` inside `tasks.isolated`, with a limit on time, on memory or on both. The `Analysis` still answers afterward.

```stet
import tasks
import local/variance { Analysis, Definition, Parameter, Type }

fn is_subtype(a: Str, b: Str) -> Bool { a == b }

fn compare(analysis: Analysis, actual: Type, expected: Type, limits: tasks.Limits) -> Text {
  fits = tasks.isolated(
    limits,
    () => analysis.fits(actual, expected, is_subtype),
  ) catch tasks.StopReport(report) {
    return "gave up at the limit on {report.reason.name}"
  }

  if fits { "fits" } else { "doesn't fit" }
}

fn of(name: Str, argument: Type) -> Type { :instance(name, [argument]) }

fn generic(name: Str, supertypes: [Type] = []) -> Definition {
  Definition { name, parameters: [Parameter { name: "T" }], supertypes, body: :parameter("T") }
}

fn main() {
  // Di<T> extends D(i-1)<Left<T>>, D(i-1)<Right<T>>, so D100 has over 2^100 ancestors.
  var types: List<Definition> = [generic("Left"), generic("Right"), generic("D0")]
  sides = [of("Left", :parameter("T")), of("Right", :parameter("T"))]
  for i in 1..=100 {
    types.push(generic("D{i}", sides.map(side => of("D{i - 1}", side))))
  }

  analysis = variance.infer(types)

  (actual, expected) = (of("D100", :base("Cat")), of("D0", :base("Cat")))
  Console.print(compare(analysis, actual, expected, tasks.Limits { cpu: :total(1s) }))
  limits = tasks.Limits { cpu: :total(10s), memory: 64 << 20 }
  Console.print(compare(analysis, actual, expected, limits))
  Console.print(compare(analysis, actual, of("D0", :top), limits))
}
```
```
gave up at the limit on cpu
gave up at the limit on memory
fits
```
Your test can't change what it captures there, each stop is logged, and the limit on memory is loose (`stet doc TASKS.limits`).

This works only in a native program, whether it's a development build or a release. It doesn't compile as JavaScript, as Wasm, or in a library for another language. There the host has to stop the call, by its own limits (`stet doc BIND.limiting`) or by ending the worker or process that runs it.

## What's proved, and what's only tested
**It's proved,** for definitions of any shape and size, that each parameter gets the most permissive variance that misses no use, and that just the wrong declarations are rejected, each with a real path. It's also proved that `can_replace`, `fits` and `find_contradiction` follow this page's rules for what can replace, what fits and what contradicts, and that the order of the definitions changes neither a variance, nor what fits, nor which definitions are reported.

**It's only tested** that `fits` and `find_contradiction` always end and never panic, that the path to a clash is right, and that the proofs' own definitions of a use, a fit and a contradiction say the right thing. Messages and speed are only tested too.

The rest of this section gives the details.

### Proved
- **Inference.** `infer` succeeds exactly if the definitions have none of the mistakes listed under "Calls", whatever their order. Its checks for the two loops name a definition that's on the loop. `explain` answers for just the roles that were inferred, with real paths whose reasons never go round in a circle. `infer`, `violations` and `explain` always end, and neither they nor `variance` and `variances` ever panic.
- **Replacing an instance.** `can_replace` follows the first table on this page, with the directions that marks add. `find_mismatch` agrees with it, and names the first argument that's in the way and a direction that it failed in. Both fail exactly on an unknown type or the wrong number of arguments, and neither panics.
- **Comparing whole types.** `fits` fails exactly if either type contains a parameter or a mistake. It's transitive if your test is, and no order of supertypes, fields or cases changes its answer. If one instance fits another of the same definition, so do their bodies, so putting an id in a body doesn't get round its mark.
- **Marks.** Neither `can_replace` nor `fits` accepts one instance for another of the same definition unless their exact arguments fit both ways. Marks add just the directions that "Exact parameters" describes. They change no variance, nor which declarations are rejected.
- **Contradictions.** `find_contradiction` finds one exactly if there is one, in any order and whether or not your test is transitive. Both ways of the one that it shows are real, and it fails exactly on an unknown name. If a definition isn't reported and your test is transitive, any instance of it is safe to use as all the instances that it fits: what it holds, or is given as one of them, fits what's read as any other.

The proofs take your subtype test to give fixed answers, and never to fail or panic. They cover `can_replace` and `find_mismatch` for Int arguments, and they don't cover running out of memory. They trust a hidden body's declarations, and the check for contradictions has the two limits given above.

The built code still checks its indexes at run time, but no rule depends on that. It does mean that code under `must not panic` can't call the package, since an importer doesn't use these proofs. Code under `must only panic explicitly` can.

### Only tested
- **The definitions that the proofs rest on** are tested on random inputs. Slow models have to give the same answers as the package. Searches that know no variances unfold the types, and look for a member or an id that goes wrong. It's those searches, and no proof, which show that a replacement that `can_replace` allows can't go wrong.
- **A comparison or a check ends** because refusing the two loops leaves only so many types to meet, but that step isn't proved.
- **The path to a clash** is followed by a separate judge. It sees that every pair along the path fails to fit, that none comes twice, and that it enters only supertypes that lead to the expected definition.
- **Smaller things** have tests too. They cover which mistake `infer` reports, the wording of messages, and that marks change no path in an explanation or a violation, nor any refusal. They also cover arguments other than Ints, how often your test is asked, and that its failure reaches you.
- **Speed** is timed on inputs of up to 200,000 definitions, parameters, fields, cases or levels, and the memory that `infer` takes is held to a limit.
- **Every example on this page** is released in a new program, which proves none of this again, and has to print what's shown.

## Finding your way around
| To find | Look in |
|-|-|
| The calls, and the types that they take and return | variance.stet has the calls. The types are in definitions.stet, directions.stet, evidence.stet, misfits.stet and contradictions.stet. |
| The code that infers | scope.stet numbers the parameters, constraints.stet turns the definitions into rules, solver.stet solves those, and evidence.stet reads the paths back. self_extension.stet and growth.stet refuse the two loops, which loops.stet finds. |
| The code that compares | comparison.stet says what each pair of types needs, and search.stet settles it. They use terms.stet and descent_cache.stet. |
| The code that finds contradictions | members.stet lists what a definition has and inherits, and contradiction_check.stet compares that. |
| The main claims | They're in variance.stet and proved.stet. Those for the two loops are in self_extension.stet and growth.stet. |
| What the claims mean | In meaning/, inference.stet defines a use and a valid definition, fitting.stet defines what fits, and contradicting.stet defines a contradiction. None of it runs. |
| The proofs | The lemmas about the code are in proofs/, and those about the meaning alone are in meaning/proofs/. You needn't read either to judge the main claims. |
| The tests | In tests/, examples/ has worked cases, models/ has slow versions of the package, judges/ checks its answers in other ways, generators/ makes random inputs, and helpers/ has what they share. A small module's own tests are beside it. The scripts in test/ time large inputs and run this page's examples. |

NOTES.md lists the rules that must always hold. To check a change, run `stet prove --thorough`, and then `stet test --thorough --scripts`.
