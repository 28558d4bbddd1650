# variance
A Stet package for type checkers. Give it type definitions, which may refer to each other in any order, and it infers whether each parameter is produced, consumed, both or unused. It checks declared variances, and decides when one instance of a type can replace another under your own subtype test.

| Variance | Also called | `Box<A>` can replace `Box<B>` |
|-|-|-|
| `:produced` | covariant | if A is a subtype of B |
| `:consumed` | contravariant | if B is a subtype of A |
| `:both` | invariant | if each is a subtype of the other |
| `:unused` | bivariant, phantom | always |

## Using it
Add it to your program with `stet add DIR local/variance`, where DIR is this folder.

```stet
import local/variance { Definition, Field, Parameter }

fn is_subtype(a: Str, b: Str) -> Bool { a == b or b == "Animal" }

fn main() {
  // Box<produced T> = { writable item: T }
  analysis = variance.infer([Definition {
    name: "Box",
    parameters: [Parameter { name: "T", declared: :produced }],
    body: :record([Field { name: "item", holds: :parameter("T"), is_writable: true }]),
  }])

  Console.print(analysis.variance("Box", "T").name)
  Console.print("{analysis.can_replace("Box", ["Cat"], ["Animal"], is_subtype)}")
  for violation in analysis.violations() { Console.print("{violation}") }
}
```
```
both
false
T is declared produced, but Box consumes T: write to field item
```
demo/main.stet is a longer program, with recursive types.

A body is built from `:base(name)`, `:parameter(name)`, `:instance(name, arguments)`, `:record(fields)`, `:variant(cases)` and `:function(arguments, result)` (definitions.stet). Write `body: none` for a built-in or abstract type. Its declarations are trusted, and a parameter without one counts as `:both`.

| Call | What it does |
|-|-|
| `infer(definitions)` | Returns an `Analysis`. It fails on an unknown or duplicate name, or the wrong number of arguments. A wrong declaration doesn't make it fail, and affects no answer but `violations`. |
| `variance(name, parameter)`, `variances(name)` | Return one parameter's variance, or those of all a type's parameters. |
| `violations()` | Lists the declarations that are more permissive than their uses allow, each with a path to one offending use. |
| `explain(role)` | Shows why a parameter is produced or consumed: a path in its own definition, and then one for each parameter that the paths go through. |
| `can_replace(name, actual, expected, is_subtype)` | Compares two instances. The arguments can be of any type of yours, and your test may fail or call `can_replace` itself. |
| `find_mismatch(…)` | The same, but says which argument is in the way, with a role that you can `explain`. |

A path is a list of `Step`s (evidence.stet), which you can print or follow through your own syntax tree.

`infer` takes linear time and doesn't recurse, so a type can be of any depth. A chain of a million definitions takes about a second. A comparison asks your test twice about a parameter that's `:both`, so if your test recurses through many of those, have it remember its answers.

## What's proved
The definitions are turned into rules, one for each step from a type into a part of it, and a solver works on those.
- The solver always ends, and misses no direction that the rules call for.
- No more permissive answer satisfies the rules, for any parameter, and their order doesn't change the answer.
- Each direction that it finds was given, or follows by a rule from ones that it found earlier.
- There are as many violations as declarations that the inferred variances go against, and each names a direction that its declaration forbids.
- `can_replace` follows the first table above for the inferred variances, and fails on the wrong number of arguments. That's proved for Int arguments, under any relation between them.

## What's only tested
- Turning definitions into rules, and so the variances from end to end. They're compared with a slow model on random definitions, in order and shuffled. Replacements are also compared with a search that unfolds both instances and knows no inferred variances.
- That each violation names the right parameter, that paths are real, and that explanations aren't circular. A separate checker follows them through the definitions.
- The refusal of bad definitions, the details of a mismatch, the messages, and inputs of 200,000 definitions, parameters, fields or levels (test/large.stet).

Indexes into the package's own tables are checked at run time.
