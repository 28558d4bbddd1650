# Reviews

## 2027-01-09, of aeee123 (exact parameters)
**No bug found.**

### What was tried
All of it went through programs that import the package.
- 12,000 random sets of definitions, with supertypes, marks, declarations and hidden bodies, against a model written separately in Python. Names included the empty one, NULs, accents and long shared prefixes, and were reused among types, bases, parameters and fields. The model agreed on every variance and rejected declaration, on 2,196 refused loops, on 245,100 comparisons and on 98,563 replacements. Each misfit's path was real and repeated no pair, and the subtype test was never asked twice about a pair.
- Supertypes nested 1,000,000 deep, in five ways (about 3 s or less each), a chain of 1,000,000 definitions (under 2 s), and 50,000 parameters, cases, supertypes or subtypes (under 0.3 s). A small comparison takes 1 µs, whether there are 10 definitions or 100,000.
- A subtype test that fails, one that calls `can_replace` itself, copies of one `Analysis` in four tasks, mistakes in a compared type, and a release under `must only panic explicitly`.

### For the owner to decide
These follow the spec or NOTES.md, but could hurt a user. Below, `Box<T>`, `Left<T>` and `Right<T>` produce T, `Pair<A, B>` produces both, `Sink<T>` consumes T, and `Cell<T>` is `{ writable item: T }`.

1. **A body may contradict what it inherits, and nothing says so.** With `Cage extends Cell<Animal> = { writable item: Cat }`, `infer` succeeds, there's no violation, and Cage fits `Cell<Animal>`. A checker that relies on the package alone would let a dog be put in the cage. Only NOTES.md mentioned this. Should the package check it?
2. **Exponential time isn't confined to the case that NOTES.md describes,** which is diamonds where no supertype fits. It takes memory too, and the caller can set no limit. Is that still acceptable?
   - A comparison that *fits* can take as long, depending on the order of the supertypes. Let each `Di<T>` extend `D(i-1)<Left<T>>` and `D(i-1)<Right<T>>`, and let D0 produce T. `D22<Cat>` fits D0 of 22 Lefts round Cat at once, and D0 of 22 Rights after 21 s and 3.9 GB.
   - It needs no diamond. With these two definitions, `F<B1, …, B10>`, of ten different bases, fits `Sink<G>` after 32 s and 4.9 GB. With nine parameters it takes 2.6 s.

         F<P1, …, P10> extends Sink<Pair<Sink<F<P2, P1, P3, …, P10>>, Sink<F<P2, …, P10, P1>>>>
         G extends Pair<Sink<Sink<G>>, Sink<Sink<G>>>
3. **Comparing one type with many of its ancestors is quadratic.** Take a chain of 4,000 definitions, each extending the one before. A record with the last in each of 4,000 fields fits one that has a different ancestor in each, after 10 s and up to 2.3 GB. With 1,000 it takes 0.35 s, so only generated code is likely to notice.
4. **Where there's no body, even a rejected declaration is trusted.** With `Log<unused T> extends Sink<T>`, the declaration is rejected, yet T is consumed, and with no declaration it's both. That's what the ticket on supertypes asked for, but README.md said that a wrong declaration affects no answer but `violations`.
