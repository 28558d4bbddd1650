# variance
A Stet package for type checkers. Give it type definitions, which may refer to each other in any order, and it infers whether each parameter is produced, consumed, both or unused. It checks declared variances, decides when one instance of a type can replace another under your own subtype test, and compares whole types, following their supertypes.

| Variance | Also called | `Box<A>` can replace `Box<B>` |
|-|-|-|
| `:produced` | covariant | if A is a subtype of B |
| `:consumed` | contravariant | if B is a subtype of A |
| `:both` | invariant | if each is a subtype of the other |
| `:unused` | bivariant, phantom | always |

Whatever its variance, a parameter that's marked *exact* is compared as if it were `:both` (see "Exact parameters").

## Using it
Add it to your program with `stet add DIR local/variance`, where DIR is this folder.

```stet
import local/variance { Definition, Field, Parameter, Type }

fn is_subtype(a: Str, b: Str) -> Bool { a == b or b == "Animal" }

fn main() {
  // Box<produced T> = { writable item: T }
  box = Definition {
    name: "Box",
    parameters: [Parameter { name: "T", declared: :produced }],
    body: :record([Field { name: "item", holds: :parameter("T"), is_writable: true }]),
  }

  // Basket extends Box<Cat> = {}
  cats: Type = :instance("Box", [:base("Cat")])
  basket = Definition { name: "Basket", supertypes: [cats], body: :record([]) }
  analysis = variance.infer([box, basket])

  Console.print(analysis.variance("Box", "T").name)
  Console.print("{analysis.can_replace("Box", ["Cat"], ["Animal"], is_subtype)}")
  for violation in analysis.violations() { Console.print("{violation}") }

  actual: Type = :instance("Basket", [])
  Console.print("{analysis.fits(actual, cats, is_subtype)}")
  found = analysis.find_misfit(actual, :instance("Box", [:base("Animal")]), is_subtype)
  if found is some(misfit) { Console.print("{misfit}") }
}
```
```
both
false
T is declared produced, but Box consumes T: write to field item
true
supertype 1 (Box) > Box's T (consumed): Animal doesn't fit Cat
```
demo/main.stet is a longer program, with recursive types.

A body is built from `:base(name)`, `:parameter(name)`, `:instance(name, arguments)`, `:record(fields)`, `:variant(cases)`, `:function(arguments, result)`, `:top` and `:bottom` (definitions.stet). Write `body: none` for a built-in or abstract type. Its declarations are trusted, and a parameter without one counts as `:both`.

Each of a definition's `supertypes` is an `:instance`, and may mention its parameters. Their members are inherited, so their uses count as the body's do, and add to the declarations of a type that has no body.

| Call | What it does |
|-|-|
| `infer(definitions)` | Returns an `Analysis`. It fails on an unknown or duplicate name, the wrong number of arguments, a supertype that isn't an instance, or one of the two loops below. A wrong declaration doesn't make it fail, and affects no answer but `violations`. |
| `variance(name, parameter)`, `variances(name)` | Return one parameter's variance, or those of all a type's parameters. |
| `violations()` | Lists the declarations that are more permissive than their uses allow, each with a path to one offending use. |
| `explain(role)` | Shows why a parameter is produced or consumed: a path in its own definition, and then one for each parameter that the paths go through. |
| `can_replace(name, actual, expected, is_subtype)` | Compares two instances. The arguments can be of any type of yours, and your test may fail or call `can_replace` itself. |
| `find_mismatch(…)` | The same, but says which argument is in the way, with a role that you can `explain`, unless only a mark calls for it. |
| `fits(actual, expected, is_subtype)` | Compares two whole `Type`s. Your test is given the names of two different bases, at most once for each ordered pair, and may fail. The call fails if either type contains a parameter or a mistake. |
| `find_misfit(…)` | The same, but returns a path from the outside of the two types, and the `Clash` at its end (misfits.stet). |

A path is a list of `Step`s (evidence.stet), which you can print or follow through your own syntax tree. In a misfit's path, a step that flips swaps which type is the actual one.

### What fits
Everything fits top, and bottom fits everything. Otherwise only types of the same form fit, and a question that leads back to itself fits unless something else stands in its way.

| Form | The actual type fits if |
|-|-|
| Base | it's the same base, or your test says so |
| Instance of the same definition | its arguments fit, in the directions of the inferred variances, and any that marks add |
| Instance of another | any of its supertypes does, with its arguments put in. Bodies are never unfolded |
| Record | it has each expected field, fitting. Where that's writable, its own is too, and they fit both ways |
| Variant | each of its cases is expected, with as many values, each fitting |
| Function | it has as many arguments, each expected argument fits its own, and its result fits |

So that every comparison ends, `infer` refuses a type that extends itself, and a parameter that grows as it's passed round a loop of supertypes, as in `Grow<T> extends Sink<Grow<List<T>>>`. Bodies may still grow.

### Exact parameters
A typed id holds no value of its parameter, so by its uses alone, an `Id<User>` would fit `Id<Order>`. Mark the parameter exact, and its arguments have to fit both ways, though they needn't be written alike. The mark may stand beside any declaration or none, on a type with or without a body.

```stet
import local/variance { Definition, Field, Parameter, Type }

fn is_subtype(a: Str, b: Str) -> Bool { a == b }

fn main() {
  // Id<exact T> = { raw: Int }
  id = Definition {
    name: "Id",
    parameters: [Parameter { name: "T", is_exact: true }],
    body: :record([Field { name: "raw", holds: :base("Int") }]),
  }

  analysis = variance.infer([id])
  Console.print(analysis.variance("Id", "T").name)
  Console.print("{analysis.can_replace("Id", ["User"], ["Order"], is_subtype)}")

  user_id: Type = :instance("Id", [:base("User")])
  found = analysis.find_misfit(user_id, :instance("Id", [:base("Order")]), is_subtype)
  if found is some(misfit) { Console.print("{misfit}") }
}
```
```
unused
false
Id's T (produced): User doesn't fit Order
```
- **A mark isn't a use.** It changes no variance, explanation or violation. A mismatch or a step on a path names the parameter and the direction that failed, but that role may have no use to explain, and then `explain` returns an empty list.
- **A mark reaches the types that are built on it.** With `Ref<T> = { id: Id<T> }` or `Ref<T> extends Id<T>`, a `Ref<User>` neither fits nor can replace `Ref<Order>`, though Ref's T is unused too. In general, a parameter is *compared* in the directions that it would be used in if every exact parameter were also used both ways.

### Speed

`infer` takes linear time and memory, and doesn't recurse, so a type can be of any depth. A chain of a million definitions takes about a second. If there's any mark, it solves them a second time. `violations` and `explain` write each path out in full, so their answers can be far larger than the definitions: 4,000 rejected parameters that are all used 4,000 levels down take 1 GB. `can_replace` asks your test twice about a parameter that's compared both ways, so use `fits` for nested types.

`fits` doesn't recurse either, and looks at each pair of types once. Two types that are 100,000 deep take about 50 ms. Diamonds of supertypes are cheap if their sides pass the same arguments. If layer upon layer passes different ones, a type has exponentially many different supertypes, and a comparison that none of them satisfies may try them all. There's no limit, so such a comparison may take exponential time.

## What's proved
These hold for definitions of any shape and size. A *use* is a path from the top of a body or a supertype to a parameter, and it counts if each type that it goes through has the direction that the path needs. meaning.stet says that exactly, in terms of the definitions alone, and fitting.stet does the same for what fits. The claims are in variance.stet and proved.stet, and their lemmas are in proofs/.
- `infer` succeeds exactly if there's no unknown or duplicate name, no wrong number of arguments, no supertype that isn't an instance, no type that extends itself, and no loop of flows in which one grows. Its two checks for loops name a definition that's on the loop (hierarchy.stet, growth.stet).
- `variance` and `variances` miss no use. No answer that misses none is more permissive, for any parameter, so one that's only passed around a loop is unused.
- The order of the definitions changes no variance, nor whether they're accepted.
- `violations` lists exactly the declarations that some use goes against, once each and in order. Each has its parameter's name, its declared and inferred variances, and a real path to a use that it forbids. That's a produced use if both directions offend, and it's the first use that `explain` gives.
- `explain` has an answer for just the roles that were inferred, and begins with the one that you asked about. Its paths are real, and go only through roles that later ones show, so they never go round in a circle. No role is shown twice, and each but the first is one that an earlier path goes through.
- Each parameter is compared in the fewest directions that give every exact parameter both and miss no use, counting the paths through those. With no mark anywhere, they're just its variance.
- Marks change no variance, nor which declarations `violations` lists.
- `can_replace` follows the first table above, for the directions that each parameter is compared in. `find_mismatch` agrees with it, and gives the position and name of the first argument that's in the way, and a direction whose test was called for and failed. That's the produced one if both did. Both calls fail on an unknown type or the wrong number of arguments.
- None of the calls above panics, and `infer`, `violations` and `explain` always end.
- Whenever `fits` answers, it follows "What fits" above. It fails exactly if either type contains a parameter or a mistake.
- Neither `can_replace` nor `fits` accepts one instance for another of its definition unless their arguments for each exact parameter fit both ways.
- If one instance fits another of its definition, `fits` never says that their bodies don't, with the arguments put in. So wrapping an id doesn't get round its mark.
- If A fits B and B fits C, then `fits` never says that A doesn't fit C, provided that your test is transitive.
- No order of definitions, supertypes, fields or cases changes what `fits` answers.

The proofs stop in three places. Your test is taken to be a fixed relation that doesn't fail, and `can_replace` and `find_mismatch` are proved for Int arguments. The declarations of a type with no body are trusted. Running out of memory isn't covered.

## What's only tested
- That meaning.stet says the right thing. On random definitions, the same answers are compared with a slow model, a separate checker of paths, and a search that unfolds both instances and knows no variances. So it's that search, and no proof, which shows that a replacement which `can_replace` allows can't go wrong, through a body or an inherited member.
- That fitting.stet says the right thing. On random hierarchies, `fits` is compared with a slow model, and with a search that unfolds each instance into its own and inherited members.
- That `fits` and `find_misfit` always end, and never panic. They end because refusing the two loops leaves only so many types to meet, but that step isn't proved.
- A misfit's path and clash. A separate checker follows each one, and sees that every pair along it fails to fit, that none comes twice, and that it enters only supertypes that lead to the expected definition.
- That marks don't change which path an explanation or a violation shows, nor whether and why `infer` refuses.
- Which mistake a refusal reports, in which definition, and the wording of every message.
- `can_replace` on other types than Int, how often your subtype test is asked, and that its failure reaches you.
- Speed, on inputs of 200,000 definitions, parameters, fields, cases or levels of each kind (test/large.stet), on deep, wide and diamond-shaped comparisons, supertypes and marks (test/hierarchies.stet), and the memory that `infer` takes for long names in large lists (tests/memory.tests).
- That another program can add the package and release the examples above, without proving any of this again (test/importer.sh).

The built code still checks its indexes at run time, but no rule depends on that. It does mean that code under `must not panic` can't call the package, since an importer doesn't use these proofs. Code under `must only panic explicitly` can.
