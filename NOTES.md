# Notes

## Open questions about the spec
None.

## Rules that must always hold
1. No use is missed: if a value of a parameter can come out of a type or go into it, through its
   body or a member that it inherits, its variance says so, and a replacement that would go wrong is
   never allowed.
2. Each parameter gets the most permissive variance that its uses allow. A supertype is a produced
   position. A parameter that's only passed around a recursive loop is unused.
3. A declaration is rejected exactly when some use goes against it. It then comes with a real path
   to such a use, and the reasons for it never go round in a circle.
4. Inference refuses a type that extends itself, and a loop of flows through supertypes in which one
   grows, and names a definition on the loop. It takes linear time and memory.
5. One instance can replace another exactly when each pair of arguments passes the user's subtype
   test in the directions that its parameter would be used in if every exact parameter were also
   used both ways. So one instance never fits or replaces another of the same definition unless
   their exact arguments fit both ways. Yet marks change no variance, explanation or violation.
6. If A fits B and B fits C, then A fits C, provided that the user's test has that property.
7. A type that doesn't fit comes with a real path to a clash. Every pair along it fails to fit, none
   comes twice, and it enters only supertypes that lead to the expected definition.
8. The check of a definition finds a contradiction exactly when there is one, whether or not the
   user's test is transitive. The one that it shows is real, and so are its two ways and its path.
9. A comparison, or a check of a definition, always ends, and asks the user's test at most once for
   each ordered pair of bases.
10. The order of the definitions never changes a variance. Neither that order, nor the order of
    supertypes, fields or cases, changes whether a type fits or whether a definition is reported.

## Other rules
- On a type with a body, a declaration that's stricter than the uses changes no answer. A phantom
  `Tag<T>` that's declared `both` is unused, so a `Tag<User>` can replace a `Tag<Order>`.
- An argument for an unused parameter isn't a use, wherever it stands, and no mark reaches through
  one. `Phantom<T>` leaves T unused even in a writable field, as does `Phantom<Cell<T>>`, and
  `Phantom<Id<T>>` or `Id<Phantom<T>>` leaves the arguments for T uncompared. Such an argument is
  a flow all the same, and can grow.
- A definition that's only a loop, such as `A<T> = A<T>`, is accepted, and its parameter is unused.
- A rejected declaration gets one violation, however many uses go against it.
- Where both directions are at fault, a violation or a mismatch shows the produced one.
- Where several paths would do, which one is shown may depend on the orders in rule 10.
- A comparison stops as soon as it has an answer, and never asks the test about a base and itself.
  So if the test fails on some pair, whether that pair is reached may depend on those orders too.
- `infer` reports one mistake in the definitions, the first that it meets. If both types of a
  comparison have a mistake, it reports one in the actual type.
- Two fields or cases with the same name in one record or variant are a mistake, since a path goes
  by names. So is top as a supertype.
- A definition may extend the same type twice, so a path gives a supertype's position as well as its
  name.
- Whether a body is a record goes by how it's written. `Same<T> = T` has one member with no name,
  even where a record is put in for T. A field whose name is empty isn't that member.
- Two inherited members can contradict each other even if the body overrides both.
- A definition isn't reported just because an ancestor is. If an ancestor's read-only member
  contradicts one above it, only the check of that ancestor need say so.
- Positions in a `Step` or a `Mismatch` count from 0, and those in messages count from 1.
- An `Analysis` can be copied and handed to other tasks and cores, but can't be a `const`, since it
  shares its names by `Frozen`.
