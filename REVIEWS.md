# Reviews

## 2027-01-08, at e4e6fbd (where the last review didn't look)
**Two bugs, each of which stops a program that uses the package from being released.** I found no wrong plan or unit.

To see either, make a project with `stet new DIR tool`, remove its test/ and the files in its src/, and run `stet add PATH/TO/readplan local/readplan`. Put the example in src/main.stet, unchanged, and run `stet release`. Both also happen with an empty cache, and with `--thorough`.

The right answer to both is a release. SPEC.md asks for "a package that other programs import", a release is how a Stet program ships, and these are README.md's own examples. `stet build` works, and both then print what README.md says. The package's own `stet release` passes too, and so does the caller's `stet prove deps`.

### Bug 1: a program that calls `rebuild` can't be released
The input is README.md's first example. `stet release` exits with 1, and builds nothing:
```
deps/local.readplan/readplan.stet:565:19: error: unproved: This range may be out of bounds, and `must only panic explicitly` covers it. This is in package `local/readplan`. Its author needs to fix it.
```
It's the same for a program that only plans 0..2 and rebuilds it, with units of u16, Int or Text. demo/main.stet can be released from inside the package, but fails in this way from another project. The example fails at a080a0c and 07f45c3 too, so this isn't new.

### Bug 2: a program that calls `plan_marked` can't be proved or released
The input is README.md's second example, with its call of `rebuild` or without. `stet release` exits with 1, and builds nothing:
```
release: FAILED: 2 claims aren't proved (deps/local.readplan/proofs/even_cuts.stet:462, deps/local.readplan/proofs/even_cuts.stet:493).
```
The caller's `stet prove` exits with 3 for the same two claims, even with `--thorough --fresh`, though the caller has no claim and doesn't set `even_cuts`. At 07f45c3, before there was such a setting, this example only shows bug 1.

README.md's third example, which calls only `plan`, is released.

### What else I tried
- 100,000 random cases of up to 300 requests, through `plan` and `plan_marked` with `even_cuts` off, against the package at 07f45c3. Every plan and error was the same (rule 11). Four large shapes also took the same number of instructions, to within 0.2%.
- 50,000 more with the setting on or off, in plain, development, JavaScript and Wasm builds of a caller. Positions were around 2^31, 2^32, 2^53 and the largest Int. All four builds agreed.
- Fetching and rebuilding from one plan in many tasks, with units that have no proof: Texts, records, Bools, optionals and Frozen values. No unit was wrong.
- A million requests in orders that are hard to sort, and with a forbidden region in each of the last half million gaps. They took up to 0.7 s without marks and 3.9 s with them, and at most 260 MB.
- Refusing a million requests and one mark for too many splits. It took 0.03 s and under 100 MB, whether each had a thousand units or 4 * 10^18.

### A gap for the owner to decide
**Planning can take 40% more memory than README.md's figure for choosing `max_splits`.** With a maximum of 10, 625,000 separate requests of 161 units are just within the default. That figure makes their plan 510 MB, and the program's peak was over 710 MB.

## 2027-01-07, at 2ac6e2d (after `even_cuts`)
**No bug found.**

### What I tried
All of it ran through a separate project that added the package.
- 200,000 random cases, each with `even_cuts` on and off, against a model written in Python. It checked errors and their indexes, refusals, legal fetches, costs, pieces and even shares. The cases had overlapping marks, odd block sizes, forbidden regions, costs of 0, and positions and costs up to the largest Int. Cuts moved in about 21,000, and 4 reached the exception for too many pieces.
- For about 120,000 of them, a search for the cheapest plan with the fewest units.
- Each case that had a plan again, shuffled and with repeated, empty and refused requests added. The fetches never changed.
- Rebuilding with the true `size`, from exact, short, padded and whole-file answers. No unit was wrong.
- README.md's three examples, a cost on each side of `CostOverflow`, and settings that are out of range.
- A million requests in 14 shapes, such as all ties, a million forbidden regions and a single mark, with the setting on and off. They took up to 1.5 s without marks, and 8 s with them. Scattered marks with both costs 0 were the slowest, at 4.6 s at best, where README.md says about four.
- Ten million fetches, which took under a second and at most 900 MB.

### Gaps for the owner to decide
README.md names each of these, so none is a bug, but each could hurt a user. Unless it says otherwise, a fetch costs 100 and a unit 1.

1. **`rebuild` returns wrong units, with no error, for some mistakes in fetching.** Here the file is "0123456789" and fetches are free.
   - With no `size`, which is the default, wanting 2..4 and 4..12 makes the fetch 2..12. If the server sends the whole file, the valid request 2..4 is rebuilt as "01". And 8..12, answered with the padded "89__", is rebuilt as that. With the `size`, both are errors.
   - Even with the `size`, wanting 0..2 and 6..8 and swapping the answers rebuilds the first as "67". Running fetches side by side, as `even_cuts` invites, makes that slip easier. An answer from an earlier round, the start of the file, and a short answer that was padded get through too.
2. **One mark in the way leaves a whole chain uneven, and that's common** (the first question in NOTES.md). With a maximum of 125, 63 neighboring marked values of two registers are fetched as 122 and 4, though 64 and 62 would keep them whole at the same cost. Of all counts from 63 to 500 such values, 322 of 438 are left with fetches that differ by more than one value. The ticket's 9 MB stays as 8 MB and 1 MB if 4,499,999..4,500,001 is marked.
3. **With free fetches, one request can leave a distant chain uneven** (the second question). With a maximum of 13, want 0..28, and 0..13, 12..14 and 20..22 marked, and all of those again 100 further on. The far chain is 112..118, 118..123 and 123..128. Add 11..24, which is nowhere near it, and it's 112..114, 114..127 and 127..128.
4. **`even_cuts` can cut an unmarked request that was in one fetch,** so it may be part old and part new. With a maximum of 10, wanting 0..10 and 10..12, the first has one piece with the setting off, and two with it on.
5. **`max_splits` doesn't limit the units that are fetched.** With no maximum, free units and `max_splits` 0, wanting one unit at 0 and one at 1,000,000,000,000 makes a single fetch of all that's between them.

### What's called proved
README.md's list matches the claims, except for two sentences on `rebuild`, which said too much:
- "A request for units past the end of the file always fails", if the answers "come from the file". That's proved only if each answer is from its own fetch's position, and isn't padded unless the true `size` is given. See gap 1.
- It doesn't fail on a full answer, "padded or not". That's proved only for padding that stops by the end of the fetch. Any more is `:too_long`.
