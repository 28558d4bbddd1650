# Notes

## Open questions about the spec
None.

## Rules that must always hold
1. No use is missed: if a value of a parameter can come out of a type or go into it, through its
   body or a member that it inherits, its variance says so, and a replacement that would go wrong is
   never allowed.
2. Each parameter gets the most permissive variance that its uses allow. A supertype is a produced
   position. A parameter that's only passed around a recursive loop is unused.
3. The order of the definitions never changes a variance.
4. A declaration is rejected exactly when some use goes against it.
5. Every rejected declaration comes with a real path to an offending use, and the reasons for it
   never go round in a circle.
6. One instance can replace another exactly when each pair of arguments passes the user's subtype
   test in the directions that its parameter is compared in. Those are the variance that it would
   have if every exact parameter were also used both ways. With no marks, they're its variance.
7. Inference refuses a type that extends itself, and a loop of flows through supertypes in which one
   grows, and names a definition on the loop. It takes linear time and memory.
8. If A fits B and B fits C, then A fits C, provided that the user's test has that property.
9. A comparison always ends, and whether it fits never depends on the order of definitions,
   supertypes, fields or cases.
10. A type that doesn't fit comes with a real path to a clash. Every pair along it fails to fit,
    none comes twice, and it enters only supertypes that lead to the expected definition.
11. One comparison, or one check of a definition, asks the user's test at most once for each ordered
    pair of bases.
12. One instance never fits or replaces another of the same definition unless their arguments for
    each exact parameter fit both ways.
13. Marks change no reported variance, explanation or violation.
14. The check of a definition finds a contradiction exactly when there is one, whatever the order of
    definitions, supertypes, fields or cases, and whether or not the user's test is transitive. It
    always ends.
15. Every contradiction that's shown is real, and so are its two ways and its path.

## Other rules
- A declaration that's stricter than the uses changes no answer. A phantom `Id<T>` that has a body
  and is declared `both` still counts as unused, and an `Id<User>` can replace an `Id<Order>`. To
  keep them apart, mark T exact.
- Neither a comparison nor the check of a definition has a limit. The cost grows with the number and
  width of the different pairs of types that are met, and an instance may bring in a pair for each
  of its ancestors, with the arguments put in. That can be exponential.
- A type may have no body. Its declarations are then trusted, even one that's rejected. A parameter
  without one counts as `both`, and the uses in its supertypes add to that.
- Paths have no size limit.
- An argument for an unused parameter isn't a use, wherever it stands. `Phantom<T>` leaves T unused
  even in a writable field, and `Phantom<Cell<T>>` does too. It's still a flow, and can still grow.
- A mark reaches only as far as a use would. A body of `Phantom<Id<T>>` or `Id<Phantom<T>>` leaves
  the arguments for T uncompared.
- A rejected declaration gets one violation, however many uses go against it. If it forbids both
  directions and both occur, the use that's shown is a produced one.
- If an argument fails the subtype test in both directions, its mismatch names the produced one.
- Where several paths would do, which one is shown may depend on the order of the definitions, and
  of their supertypes, fields and cases.
- `infer` reports one mistake in the definitions, the first that it meets. Two fields or cases with
  the same name in one record or variant are a mistake, since a path goes by names. So is a
  supertype that isn't an instance, even top.
- A definition may extend the same type twice, so a path gives a supertype's position as well as its
  name.
- Whether a body is a record goes by how it's written. `Same<T> = T` has one member with no name,
  even where a record is put in for T. A field whose name is empty isn't that member.
- Two inherited members can contradict each other even if the body overrides both.
- A definition isn't reported just because an ancestor is. If an ancestor's read-only member
  contradicts one above it, only the check of that ancestor need say so.
- A definition that's only a loop, such as `A<T> = A<T>`, is accepted, and its parameter is unused.
- A comparison stops as soon as it has an answer, and never asks the test about a base and itself.
  So if the test fails on some pair, whether that pair is reached may depend on the orders in rule 9.
- If both types of a comparison have a mistake, it reports one in the actual type.
- Positions in a `Step` or a `Mismatch` count from 0, and those in messages count from 1.
- An `Analysis` can be copied and handed to other tasks and cores, but can't be a `const`, since it
  shares its names by `Frozen`.
