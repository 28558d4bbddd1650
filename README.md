# variance
A Stet package for type checkers. Give it type definitions, which may refer to each other in any order, and it infers whether each parameter is produced, consumed, both or unused. It checks declared variances, decides when one instance of a type can replace another under your own subtype test, compares whole types, following their supertypes, and finds the types that contradict what they inherit.

| Variance | Also called | `Box<A>` can replace `Box<B>` |
|-|-|-|
| `:produced` | covariant | if A is a subtype of B |
| `:consumed` | contravariant | if B is a subtype of A |
| `:both` | invariant | if each is a subtype of the other |
| `:unused` | bivariant, phantom | always |

Whatever its variance, a parameter that's marked *exact* is compared as if it were `:both` (see "Exact parameters").

## Using it
Add it to your program with `stet add DIR local/variance`, where DIR is this folder.

```stet
import local/variance { Definition, Field, Parameter, Type }

fn is_subtype(a: Str, b: Str) -> Bool { a == b or b == "Animal" }

fn main() {
  // Box<produced T> = { writable item: T }
  box = Definition {
    name: "Box",
    parameters: [Parameter { name: "T", declared: :produced }],
    body: :record([Field { name: "item", holds: :parameter("T"), is_writable: true }]),
  }

  // Basket extends Box<Cat> = {}
  cats: Type = :instance("Box", [:base("Cat")])
  basket = Definition { name: "Basket", supertypes: [cats], body: :record([]) }
  analysis = variance.infer([box, basket])

  Console.print(analysis.variance("Box", "T").name)
  Console.print("{analysis.can_replace("Box", ["Cat"], ["Animal"], is_subtype)}")
  for violation in analysis.violations() { Console.print("{violation}") }

  actual: Type = :instance("Basket", [])
  Console.print("{analysis.fits(actual, cats, is_subtype)}")
  found = analysis.find_misfit(actual, :instance("Box", [:base("Animal")]), is_subtype)
  if found is some(misfit) { Console.print("{misfit}") }
}
```
```
both
false
T is declared produced, but Box consumes T: write to field item
true
supertype 1 (Box) > Box's T (consumed): Animal doesn't fit Cat
```
demo/main.stet is a longer program, with recursive types.

A body is built from `:base(name)`, `:parameter(name)`, `:instance(name, arguments)`, `:record(fields)`, `:variant(cases)`, `:function(arguments, result)`, `:top` and `:bottom` (definitions.stet). Write `body: none` for a built-in or abstract type. Its declarations are trusted, even one that's rejected, and a parameter without one counts as `:both`.

Each of a definition's `supertypes` is an `:instance`, and may mention its parameters. Their members are inherited, so their uses count as the body's do, and add to the declarations of a type that has no body. `infer` accepts a type that contradicts what it inherits, so **check every definition with `find_contradiction` before you rely on what fits** (see "Contradictions").

| Call | What it does |
|-|-|
| `infer(definitions)` | Returns an `Analysis`. It fails on an unknown or duplicate name, the wrong number of arguments, a supertype that isn't an instance, or one of the two loops below. A wrong declaration doesn't make it fail. On a type with a body, it affects no answer but `violations`. |
| `variance(name, parameter)`, `variances(name)` | Return one parameter's variance, or those of all a type's parameters. |
| `violations()` | Lists the declarations that are more permissive than their uses allow, each with a path to one offending use. |
| `explain(role)` | Shows why a parameter is produced or consumed: a path in its own definition, and then one for each parameter that the paths go through. |
| `can_replace(name, actual, expected, is_subtype)` | Compares two instances. The arguments can be of any type of yours, and your test may fail or call `can_replace` itself. |
| `find_mismatch(…)` | The same, but says which argument is in the way, with a role that you can `explain`, unless only a mark calls for it. |
| `fits(actual, expected, is_subtype)` | Compares two whole `Type`s. Your test is given the names of two different bases, at most once for each ordered pair, and may fail. The call fails if either type contains a parameter or a mistake. |
| `find_misfit(…)` | The same, but returns a path from the outside of the two types, and the `Clash` at its end (misfits.stet). |
| `find_contradiction(name, is_subtype)` | Checks one definition against all that it inherits, and returns one `Contradiction` or none. Your test is asked as it is by `fits`, and may fail. The call fails on an unknown name. |

A path is a list of `Step`s (evidence.stet), which you can print or follow through your own syntax tree. In a misfit's path, a step that flips swaps which type is the actual one.

### What fits
Everything fits top, and bottom fits everything. Otherwise only types of the same form fit, and a question that leads back to itself fits unless something else stands in its way.

| Form | The actual type fits if |
|-|-|
| Base | it's the same base, or your test says so |
| Instance of the same definition | its arguments fit, in the directions of the inferred variances, and any that marks add |
| Instance of another | any of its supertypes does, with its arguments put in. Bodies are never unfolded |
| Record | it has each expected field, fitting. Where that's writable, its own is too, and they fit both ways |
| Variant | each of its cases is expected, with as many values, each fitting |
| Function | it has as many arguments, each expected argument fits its own, and its result fits |

So that every comparison ends, `infer` refuses a type that extends itself, and a parameter that grows as it's passed round a loop of supertypes, as in `Grow<T> extends Sink<Grow<List<T>>>`. Bodies may still grow.

### Exact parameters
A typed id holds no value of its parameter, so by its uses alone, an `Id<User>` would fit `Id<Order>`. Mark the parameter exact, and its arguments have to fit both ways, though they needn't be written alike. The mark may stand beside any declaration or none, on a type with or without a body.

```stet
import local/variance { Definition, Field, Parameter, Type }

fn is_subtype(a: Str, b: Str) -> Bool { a == b }

fn main() {
  // Id<exact T> = { raw: Int }
  id = Definition {
    name: "Id",
    parameters: [Parameter { name: "T", is_exact: true }],
    body: :record([Field { name: "raw", holds: :base("Int") }]),
  }

  analysis = variance.infer([id])
  Console.print(analysis.variance("Id", "T").name)
  Console.print("{analysis.can_replace("Id", ["User"], ["Order"], is_subtype)}")

  user_id: Type = :instance("Id", [:base("User")])
  found = analysis.find_misfit(user_id, :instance("Id", [:base("Order")]), is_subtype)
  if found is some(misfit) { Console.print("{misfit}") }
}
```
```
unused
false
Id's T (produced): User doesn't fit Order
```
- **A mark isn't a use.** It changes no variance, explanation or violation. A mismatch or a step on a path names the parameter and the direction that failed, but that role may have no use to explain, and then `explain` returns an empty list.
- **A mark reaches the types that are built on it.** With `Ref<T> = { id: Id<T> }` or `Ref<T> extends Id<T>`, a `Ref<User>` neither fits nor can replace `Ref<Order>`, though Ref's T is unused too. In general, a parameter is *compared* in the directions that it would be used in if every exact parameter were also used both ways.

### Contradictions
A type fits each of its supertypes just because it says so. `Cage extends Cell<Animal> = { writable item: Cat }` fits `Cell<Animal>`, though a dog could then be put in the cage and come out as a cat. So check every definition, and refuse those that are reported.

```stet
import local/variance { Definition, Field, Parameter, Type }

fn is_subtype(a: Str, b: Str) -> Bool { a == "Cat" and b == "Animal" }

fn writable_item(holds: Type) -> Type {
  :record([Field { name: "item", holds, is_writable: true }])
}

fn main() {
  (cats, animals) = (Type.instance("Cell", [:base("Cat")]), Type.instance("Cell", [:base("Animal")]))
  types: List<Definition> = [
    Definition {
      name: "Cell",
      parameters: [Parameter { name: "T" }],
      body: writable_item(:parameter("T")),
    },
    Definition { name: "Cage", supertypes: [animals], body: writable_item(:base("Cat")) },
    Definition { name: "Both", supertypes: [cats, animals], body: :record([]) },
  ]

  analysis = variance.infer(types)
  for definition in types {
    found = analysis.find_contradiction(definition.name, is_subtype)
    if found is some(contradiction) { Console.print("{contradiction}") }
  }
}
```
```
in Cage, its own field item contradicts the one from supertype 1 (Cell): write to field item: Animal doesn't fit Cat
in Both, field item from supertype 1 (Cell) contradicts the one from supertype 2 (Cell): write to field item: Animal doesn't fit Cat
```
A definition's *members* are the fields of its body, if that's a record. Any other body is one read-only member with no name. It inherits the members of all its ancestors, with their arguments put in, and one member fits another as a record's field does. There's a contradiction if:
- one of its own members doesn't fit an inherited one of the same name,
- an inherited member that's writable doesn't fit another inherited one of the same name, or
- two of its ancestors are instances of one definition, and their arguments don't fit both ways for a parameter that's compared both ways, by use or by a mark.

Here each of the definition's own parameters is a form of its own. It fits only itself and top, and only it and bottom fit it. Your test is never asked about one.

A `Contradiction` (contradictions.stet) has its `subject`, which is the member or the parameter, a way of `:supertype` steps to each of its two sides, and a `Misfit` between them. An empty way means the definition's own body.

The check has two limits:
- **A body that's an instance isn't unfolded.** With `Alias = Cell<Animal>`, a type that extends Alias inherits one member with no name, and no `item`.
- **A hidden body is trusted.** It has no members, so only the arguments of such an ancestor are checked.

### Speed

`infer` takes linear time and memory, and doesn't recurse, so a type can be of any depth. A chain of a million definitions takes about a second. The `Analysis` keeps a copy of their supertypes and bodies. If there's any mark, `infer` solves them a second time. `violations` and `explain` write each path out in full, so their answers can be far larger than the definitions: 4,000 rejected parameters that are all used 4,000 levels down take 1 GB. `can_replace` asks your test twice about a parameter that's compared both ways, so use `fits` for nested types.

`fits` and `find_contradiction` don't recurse either. Two types that are 100,000 deep take about 50 ms, and inferring a chain of 100,000 definitions and checking the last takes about 150 ms.

**A comparison's time and memory grow with the number and width of the different pairs of types that it meets, and an instance may bring in a pair for each of its ancestors, with the arguments put in.** The size of the definitions is no guide to that. It's quadratic if one type is compared with each of its many ancestors, and it can be exponential wherever supertypes pass on changed arguments, even with one supertype each, and even if the types fit.

`find_contradiction` lists all of a definition's different ancestors and their members, and then costs what one comparison of all the pairs that have to fit does. So it can be exponential too. Each call starts afresh, so checking every definition in one long chain is quadratic.

### Stopping a comparison
The package sets no limit. If you don't trust the definitions, run `fits`, `find_misfit` or `find_contradiction` inside `tasks.isolated`, with a limit on time, on memory or on both. The `Analysis` still answers afterward.

```stet
import tasks
import local/variance { Analysis, Definition, Parameter, Type }

fn is_subtype(a: Str, b: Str) -> Bool { a == b }

fn compare(analysis: Analysis, actual: Type, expected: Type, limits: tasks.Limits) -> Text {
  fits = tasks.isolated(
    limits,
    () => analysis.fits(actual, expected, is_subtype),
  ) catch tasks.StopReport(report) {
    return "gave up at the limit on {report.reason.name}"
  }

  if fits { "fits" } else { "doesn't fit" }
}

fn of(name: Str, argument: Type) -> Type { :instance(name, [argument]) }

fn generic(name: Str, supertypes: [Type] = []) -> Definition {
  Definition { name, parameters: [Parameter { name: "T" }], supertypes, body: :parameter("T") }
}

fn main() {
  // Di<T> extends D(i-1)<Left<T>>, D(i-1)<Right<T>>, so D100 has over 2^100 ancestors.
  var types: List<Definition> = [generic("Left"), generic("Right"), generic("D0")]
  sides = [of("Left", :parameter("T")), of("Right", :parameter("T"))]
  for i in 1..=100 {
    types.push(generic("D{i}", sides.map(side => of("D{i - 1}", side))))
  }

  analysis = variance.infer(types)

  (actual, expected) = (of("D100", :base("Cat")), of("D0", :base("Cat")))
  Console.print(compare(analysis, actual, expected, tasks.Limits { cpu: :total(1s) }))
  limits = tasks.Limits { cpu: :total(10s), memory: 64 << 20 }
  Console.print(compare(analysis, actual, expected, limits))
  Console.print(compare(analysis, actual, of("D0", :top), limits))
}
```
```
gave up at the limit on cpu
gave up at the limit on memory
fits
```
Your test can't change what it captures there, each stop is logged, and the limit on memory is loose (`stet doc TASKS.limits`).

This works only in a native program, whether it's a development build or a release. It doesn't compile as JavaScript, as Wasm, or in a library for another language. There the host has to stop the call, by its own limits (`stet doc BIND.limiting`) or by ending the worker or process that runs it.

## What's proved
These hold for definitions of any shape and size. A *role* is a parameter and a direction, such as "Box consumes T". A *use* is a path from the top of a body or a supertype to a parameter. A path through another type counts only if that type's parameter has the role that the path needs.

**Inference**
- `infer` succeeds exactly if the definitions have none of the mistakes listed under "Using it". The checks for the two loops name a definition that's on the loop.
- `variance` and `variances` give each parameter the most permissive variance that misses no use. So one that's only passed around a loop is unused.
- The order of the definitions changes no variance, nor whether they're accepted.
- `violations` lists exactly the declarations that some use goes against, once each and in order. Each has the right parameter and variances, and a real path to a forbidden use. That's a produced use if both directions offend, and it's the one that `explain` begins with.
- `explain` has an answer for just the roles that were inferred, and begins with the one that you asked about. Its paths are real. Each role that a path goes through is shown later in the list, so the reasons never go round in a circle. No other role is shown, and none twice.
- `infer`, `variance`, `variances`, `violations` and `explain` never panic. `infer`, `violations` and `explain` always end.

**Replacing an instance**
- `can_replace` follows the first table above, with the directions that marks add.
- `find_mismatch` agrees with it, and names the first argument that's in the way and a direction that it failed in. That's the produced one if it failed in both.
- Both fail exactly on an unknown type or the wrong number of arguments, and neither panics.

**Comparing whole types**
- `fits` follows "What fits" above, and fails exactly if either type contains a parameter or a mistake.
- If A fits B and B fits C, then A fits C, provided that your test is transitive.
- No order of definitions, supertypes, fields or cases changes what fits.
- If one instance fits another of the same definition, so do their bodies, with the arguments put in. So putting an id in another type's body doesn't get round its mark.

**Marks**
- Neither `can_replace` nor `fits` accepts one instance for another of the same definition unless their arguments for each exact parameter fit both ways.
- Arguments are compared in just the directions that "Exact parameters" describes. With no mark anywhere, those are the variances.
- Marks change no variance, nor which declarations are rejected.

**Contradictions**
- `find_contradiction` finds one exactly if "Contradictions" above says that there is one, whether or not your test is transitive. It fails exactly on an unknown name.
- Both ways of the one that it shows are real, and lead to its subject, which has to fit there and doesn't. The path from there to the clash is only tested.
- No order of definitions, supertypes, fields or cases changes whether a definition is reported.
- If a definition isn't reported and your test is transitive, any instance of it is safe to use as all the instances that it fits. What one of its own members holds, or what's written to a field as one of them, fits that member of any other. And if it fits two instances of one definition, their arguments for an exact parameter fit both ways.

**Where the proofs stop**
- The rules about `fits` and `find_contradiction` hold whenever they return or fail. That they always end, and never panic, is only tested.
- Your subtype test is taken to give fixed answers, and never to fail or panic.
- `can_replace` and `find_mismatch` are proved for Int arguments.
- The declarations of a type with no body are trusted. Only `find_contradiction` looks at whether a type agrees with what it inherits, and it doesn't unfold a body that's an instance.
- Running out of memory isn't covered.

The claims are in variance.stet and proved.stet, with those for the two loops in self_extension.stet and growth.stet, and their lemmas are in proofs/. They're stated in terms of meaning/inference.stet, which defines a use, meaning/fitting.stet, which defines what fits, and meaning/contradicting.stet, which defines a contradiction.

## What's only tested
- That meaning/inference.stet says the right thing. On random definitions, the same answers are compared with a slow model, a separate checker of paths, and a search that unfolds both instances and knows no variances. So it's that search, and no proof, which shows that a replacement which `can_replace` allows can't go wrong, through a body or an inherited member.
- That meaning/fitting.stet says the right thing. On random hierarchies, `fits` is compared with a slow model, and with a search that unfolds each instance into its own and inherited members.
- That meaning/contradicting.stet says the right thing. On random families of definitions, `find_contradiction` is compared with a slow model, and the same search looks for a field or an id that goes wrong in a type that isn't reported.
- That `fits`, `find_misfit` and `find_contradiction` always end, and never panic. They end because refusing the two loops leaves only so many types to meet, but that step isn't proved.
- A misfit's path and clash, in a comparison or a contradiction. A separate checker follows each one, and sees that every pair along it fails to fit, that none comes twice, and that it enters only supertypes that lead to the expected definition.
- That marks don't change which path an explanation or a violation shows, nor whether and why `infer` refuses.
- Which mistake `infer` reports when it refuses, in which definition, and the wording of every message.
- `can_replace` on other types than Int, how often your subtype test is asked, and that its failure reaches you.
- Speed, on inputs of 200,000 definitions, parameters, fields, cases or levels of each kind (test/large.stet), on deep, wide and diamond-shaped comparisons, supertypes, marks and contradictions (test/hierarchies.stet), and the memory that `infer` takes for long names in large lists (tests/memory.tests).
- That another program can add the package and release the examples above, without proving any of this again, and that the last one stops at each of its limits (test/importer.sh).

The built code still checks its indexes at run time, but no rule depends on that. It does mean that code under `must not panic` can't call the package, since an importer doesn't use these proofs. Code under `must only panic explicitly` can.
