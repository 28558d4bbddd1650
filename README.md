# variance
A Stet package for type checkers. Give it type definitions, which may refer to each other in any order, and it infers whether each parameter is produced, consumed, both or unused. It checks declared variances, and decides when one instance of a type can replace another under your own subtype test.

| Variance | Also called | `Box<A>` can replace `Box<B>` |
|-|-|-|
| `:produced` | covariant | if A is a subtype of B |
| `:consumed` | contravariant | if B is a subtype of A |
| `:both` | invariant | if each is a subtype of the other |
| `:unused` | bivariant, phantom | always |

## Using it
Add it to your program with `stet add DIR local/variance`, where DIR is this folder.

```stet
import local/variance { Definition, Field, Parameter }

fn is_subtype(a: Str, b: Str) -> Bool { a == b or b == "Animal" }

fn main() {
  // Box<produced T> = { writable item: T }
  analysis = variance.infer([Definition {
    name: "Box",
    parameters: [Parameter { name: "T", declared: :produced }],
    body: :record([Field { name: "item", holds: :parameter("T"), is_writable: true }]),
  }])

  Console.print(analysis.variance("Box", "T").name)
  Console.print("{analysis.can_replace("Box", ["Cat"], ["Animal"], is_subtype)}")
  for violation in analysis.violations() { Console.print("{violation}") }
}
```
```
both
false
T is declared produced, but Box consumes T: write to field item
```
demo/main.stet is a longer program, with recursive types.

A body is built from `:base(name)`, `:parameter(name)`, `:instance(name, arguments)`, `:record(fields)`, `:variant(cases)` and `:function(arguments, result)` (definitions.stet). Write `body: none` for a built-in or abstract type. Its declarations are trusted, and a parameter without one counts as `:both`.

| Call | What it does |
|-|-|
| `infer(definitions)` | Returns an `Analysis`. It fails on an unknown or duplicate name, or the wrong number of arguments. A wrong declaration doesn't make it fail, and affects no answer but `violations`. |
| `variance(name, parameter)`, `variances(name)` | Return one parameter's variance, or those of all a type's parameters. |
| `violations()` | Lists the declarations that are more permissive than their uses allow, each with a path to one offending use. |
| `explain(role)` | Shows why a parameter is produced or consumed: a path in its own definition, and then one for each parameter that the paths go through. |
| `can_replace(name, actual, expected, is_subtype)` | Compares two instances. The arguments can be of any type of yours, and your test may fail or call `can_replace` itself. |
| `find_mismatch(…)` | The same, but says which argument is in the way, with a role that you can `explain`. |

A path is a list of `Step`s (evidence.stet), which you can print or follow through your own syntax tree.

`infer` takes linear time and memory, and doesn't recurse, so a type can be of any depth. A chain of a million definitions takes about a second. `violations` and `explain` write each path out in full, so their answers can be far larger than the definitions: 4,000 rejected parameters that are all used 4,000 levels down take 1 GB. A comparison asks your test twice about a parameter that's `:both`, so if your test recurses through many of those, have it remember its answers.

## What's proved
These hold for definitions of any shape and size. A *use* is a path from the top of a body to a parameter, and it counts if each type that it goes through has the direction that the path needs. meaning.stet says that exactly, in terms of the definitions alone. The claims are in variance.stet and proved.stet, and their lemmas are in proofs/.
- `infer` succeeds exactly if there's no unknown or duplicate name, and no wrong number of arguments.
- `variance` and `variances` miss no use. No answer that misses none is more permissive, for any parameter, so one that's only passed around a loop is unused.
- The order of the definitions changes no variance, nor whether they're accepted.
- `violations` lists exactly the declarations that some use goes against, once each and in order. Each has its parameter's name, its declared and inferred variances, and a real path to a use that it forbids. That's a produced use if both directions offend, and it's the first use that `explain` gives.
- `explain` has an answer for just the roles that were inferred, and begins with the one that you asked about. Its paths are real, and go only through roles that later ones show, so they never go round in a circle. No role is shown twice, and each but the first is one that an earlier path goes through.
- `can_replace` follows the first table above. `find_mismatch` agrees with it, and gives the position and name of the first argument that's in the way, and a direction whose test was called for and failed. That's the produced one if both did. Both calls fail on an unknown type or the wrong number of arguments.
- None of these calls panics, and `infer`, `violations` and `explain` always end.

The proofs stop in three places. Comparisons are proved for Int arguments, under any relation between them, with a subtype test that doesn't fail. The declarations of a type with no body are trusted. Running out of memory isn't covered.

## What's only tested
- That meaning.stet says the right thing. On random definitions, the same answers are compared with a slow model, a separate checker of paths, and a search that unfolds both instances and knows no variances. So it's that search, and no proof, which shows that an allowed replacement can't go wrong.
- Which mistake a refusal reports, in which definition, and the wording of every message.
- Comparisons of other types, how often your subtype test is asked, and that its failure reaches you.
- Speed, on inputs of 200,000 definitions, parameters, fields, cases or levels of each kind (test/large.stet), and the memory that `infer` takes for long names in large lists (tests/memory.tests).
- That another program can add the package and release the example above, without proving any of this again (test/importer.sh).

The built code still checks its indexes at run time, but no rule depends on that. It does mean that code under `must not panic` can't call the package, since an importer doesn't use these proofs. Code under `must only panic explicitly` can.
