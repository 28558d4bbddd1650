# Notes

## Open questions about the spec
- **Does a declaration that's stricter than the uses hold others to it?** Not here. The spec gives
  each parameter "the most permissive variance that its uses allow", so a declaration is checked
  and changes nothing else. A phantom `Id<T>` that's declared `both` still counts as unused, and an
  `Id<User>` can replace an `Id<Order>`. To keep them apart, give `Id` no body.
- **What about built-in types, such as arrays, that have no definition to walk?** A definition may
  have no body. Its declarations are then trusted, and a parameter without one counts as `both`.
- **Should there be a limit on the size of the paths?** Not here. The spec gives every rejected
  declaration a path, and each is a list of its own, so `violations` and `explain` can take memory
  in proportion to the number of parameters times the depth of a type. For definitions from an
  untrusted source, they could take a limit, or return one path at a time.

## Rules that must always hold
1. No use is missed: if a value of a parameter can come out of a type or go into it, its variance
   says so, and a replacement that would go wrong is never allowed.
2. Each parameter gets the most permissive variance that its uses allow. One that's only passed
   around a recursive loop is unused.
3. The order of the definitions never changes a variance.
4. A declaration is rejected exactly when some use goes against it.
5. Every rejected declaration comes with a real path to an offending use, and the reasons for it
   never go round in a circle.
6. One instance can replace another exactly when each pair of arguments passes the user's subtype
   test in the directions that its parameter is used in.

## Other rules
- An argument for an unused parameter isn't a use, wherever it stands. `Phantom<T>` leaves T unused
  even in a writable field, and `Phantom<Cell<T>>` does too.
- A rejected declaration gets one violation, however many uses go against it. If it forbids both
  directions and both occur, the use that's shown is a produced one.
- If an argument fails the subtype test in both directions, its mismatch names the produced one.
- Where several paths would do, which one is shown may depend on the order of the definitions.
- `infer` reports one mistake in the definitions, the first that it meets. Two fields or cases with
  the same name in one record or variant are a mistake, since a path goes by names.
- A definition that's only a loop, such as `A<T> = A<T>`, is accepted, and its parameter is unused.
- Positions in a `Step` or a `Mismatch` count from 0, and those in messages count from 1.
- An `Analysis` can be copied and handed to other tasks and cores, but can't be a `const`, since it
  shares its names by `Frozen`.
