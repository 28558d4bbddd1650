# Reviews

## 2027-01-09, of aeee123 (exact parameters)
**No bug found.**

### What was tried
All of it went through programs that import the package.
- 12,000 random sets of definitions, with supertypes, marks, declarations and hidden bodies, against a model written separately in Python. Names included the empty one, NULs, accents and long shared prefixes, and were reused among types, bases, parameters and fields. The model agreed on every variance and rejected declaration, on 2,196 refused loops, on 245,100 comparisons and on 98,563 replacements. Each misfit's path was real and repeated no pair, and the subtype test was never asked twice about a pair.
- Supertypes nested 1,000,000 deep, in five ways (about 3 s or less each), a chain of 1,000,000 definitions (under 2 s), and 50,000 parameters, cases, supertypes or subtypes (under 0.3 s). A small comparison takes 1 µs, whether there are 10 definitions or 100,000.
- A subtype test that fails, one that calls `can_replace` itself, copies of one `Analysis` in four tasks, mistakes in a compared type, and a release under `must only panic explicitly`.

### For the owner to decide
These follow the spec or NOTES.md, but could hurt a user. Below, `Box<T>`, `Left<T>` and `Right<T>` produce T, `Pair<A, B>` produces both, `Sink<T>` consumes T, and `Cell<T>` is `{ writable item: T }`.

1. **A body may contradict what it inherits, and nothing says so.** With `Cage extends Cell<Animal> = { writable item: Cat }`, `infer` succeeds, there's no violation, and Cage fits `Cell<Animal>`. A checker that relies on the package alone would let a dog be put in the cage. Only NOTES.md mentioned this. Should the package check it?
2. **Exponential time isn't confined to the case that NOTES.md describes,** which is diamonds where no supertype fits. It takes memory too, and the caller can set no limit. Is that still acceptable?
   - A comparison that *fits* can take as long, depending on the order of the supertypes. Let each `Di<T>` extend `D(i-1)<Left<T>>` and `D(i-1)<Right<T>>`, and let D0 produce T. `D22<Cat>` fits D0 of 22 Lefts round Cat at once, and D0 of 22 Rights after 21 s and 3.9 GB.
   - It needs no diamond. With these two definitions, `F<B1, …, B10>`, of ten different bases, fits `Sink<G>` after 32 s and 4.9 GB. With nine parameters it takes 2.6 s.

         F<P1, …, P10> extends Sink<Pair<Sink<F<P2, P1, P3, …, P10>>, Sink<F<P2, …, P10, P1>>>>
         G extends Pair<Sink<Sink<G>>, Sink<Sink<G>>>
3. **Comparing one type with many of its ancestors is quadratic.** Take a chain of 4,000 definitions, each extending the one before. A record with the last in each of 4,000 fields fits one that has a different ancestor in each, after 10 s and up to 2.3 GB. With 1,000 it takes 0.35 s, so only generated code is likely to notice.
4. **Where there's no body, even a rejected declaration is trusted.** With `Log<unused T> extends Sink<T>`, the declaration is rejected, yet T is consumed, and with no declaration it's both. That's what the ticket on supertypes asked for, but README.md said that a wrong declaration affects no answer but `violations`.

## 2027-01-09, of 2187e70 (a second look)
**No bug found.**

### What was tried
This looked where the review above didn't, mostly through programs that import the package.
- Other builds. Bodies, supertypes and compared types were nested in seven ways, with the deep part among compound siblings: 300,000 levels in an optimized build, 100,000 in a development build, and 20,000 as JavaScript and as Wasm. The package's own tests pass as both (Wasm leaves out the three that count memory), and so do names that sort differently in UTF-16.
- Types that a user would write: 34 definitions, most modeled on Scala's collections, with self types, `Enum<E>`, continuations and nested data types. Every variance, violation and printed message was right, as checked by hand. Comparisons that choose among supertypes at each of 1,000 levels take under 20 ms.
- A search for a hang or a panic, since that's only tested. Five minutes of breeding small hierarchies for slowness gave about 30,000 runs, and the slowest comparison took 0.14 s. `stet test --for 3m` found nothing either.
- Subtype tests that wait, print, edit their caller, call `fits`, or change their answers. Arguments that are unique values, NaNs or whole `Type`s, and an `Analysis` in a shared value.
- A long-running caller. 300,000 rounds of inferring and comparing, with refusals and failing tests among them, took the same 14 MB as 1,000. With marks, `variance`, `variances`, `explain`, `can_replace` and `fits` take as long among 200,000 definitions as among 10.

### For the owner to decide
These use the definitions from the review above.

1. **Two supertypes may contradict each other, and nothing says so.** This is like 1 above, but no body is at fault. With `CatCell extends Cell<Cat>`, `AnyCell extends Cell<Animal>` and `Both extends CatCell, AnyCell`, each with the body `{}`, `infer` succeeds with no violation, and Both fits `Cell<Cat>` and `Cell<Animal>`. So a dog can be written to its one `item`, and read back as a cat. Likewise, with `AdminId extends Id<User>` and `Mixed extends AdminId, Id<Order>`, Mixed fits both ids, though Id's T is exact. It follows the rule that any supertype will do, but README.md and NOTES.md warn only of a *body* that disagrees with what it inherits. Should the package check this, or should they name it?
2. **Two additions to 2 above, on exponential time.**
   - It needs neither a diamond nor reordered parameters, which are the two causes that README.md gives. Let D0 extend `Sink<top>`, and give each later `Di` this one supertype. With G as above and no bodies for G or any `Di`, `D20<Cat>` fits `Sink<G>` after 6.5 s, and each layer doubles that. This input is contrived too.

         Di<T> extends Sink<Pair<Sink<D(i-1)<Left<T>>>, Sink<D(i-1)<Right<T>>>>>
   - A native caller *can* set a limit, from outside. Inside `tasks.isolated`, a comparison over 100 layers of diamonds stopped at a limit of 1 s, or of 64 MB, and the `Analysis` still answered afterward. README.md could point to that.
