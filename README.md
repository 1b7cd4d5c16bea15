# readplan
This Stet package turns many small reads into fewer, larger ones. Fetching a hundred nearby slices of a remote file one at a time is slower than fetching a few big ones and discarding the filler. Give it the ranges that you want, what a fetch and a unit cost, a block size, a maximum fetch size and any forbidden regions. It returns the cheapest set of fetches, and the pieces to cut from them for each request. It does no I/O, so you do the fetching however you like.

## Your first plan
Make a project and add the package to it, with this folder's path in place of `PATH/TO/readplan`.

```sh
stet new words tool empty
cd words
stet add PATH/TO/readplan local/readplan
```
The first command prints `Created an empty program in words.` and some advice. The last can take a minute the first time, and ends with `add: passed.` Now replace src/main.stet with this program, which reads three words in two fetches.

```stet
import local/readplan { Range, Source }

const file = "The quick brown fox jumps over the lazy dog."

// A real program would send an HTTP range request here, or read from a disk. It returns as much of
// the range as the file has.
fn fetch(range: Range) -> List<u8> {
  copy file.bytes[min(range.start, file.size)..min(range.end, file.size)]
}

fn main() {
  wanted = [Range { start: 40, end: 43 }, Range { start: 4, end: 9 }, Range { start: 16, end: 19 }]
  source = Source {
    cost_per_fetch: 10,
    cost_per_unit: 1,
    block_size: 4,
    max_fetch_size: 32,
    size: file.size,
  }

  plan = readplan.plan(wanted, source)  // It has two fetches: 4..20 and 40..44.
  answers = plan.fetches.map(fetch)
  for index in 0..wanted.size {
    Console.print(plan.rebuild(index, answers).utf8_lossy())  // dog, quick, fox
  }
}
```
Run it with `stet run`, and it prints:

```text
dog
quick
fox
```
To ship it, run `stet release`, which proves it and writes out/main. For a longer example with a forbidden region, run `stet run demo/main.stet` in the package's folder.

## What you can rely on
It's proved that every fetch is aligned, within your maximum and clear of forbidden regions, and that no other legal plan is cheaper. It's also proved that a request is only refused for a stated reason, and that otherwise its pieces are exactly the range that you asked for. [What's proved](#whats-proved) has the full list, and says where the proofs stop.

Speed, memory and the wording of errors are [only tested](#whats-only-tested), along with a few finer points. The fetching is yours, and [some mistakes in it can't be caught](#mistakes-in-fetching-that-cant-be-caught). If the ranges come from a stranger, read [Time and memory](#time-and-memory) first.

## Keeping a value in one fetch
`plan` may cut any request between two fetches, even a small one. If the source changes between them, you get a value that it never held. To rule that out, use `plan_marked`, and mark the requests that have to be whole.

```stet
import local/readplan { Range, Request, Source }

// A real program would send a read to the meter here.
fn read_registers(range: Range) -> List<u16> {
  List.filled_by(range.size(), i => u16(range.start + i))
}

fn main() {
  // A hundred values of two registers each, and then a log that may be cut anywhere.
  var requests = List.filled_by(100, i => Request {
    range: Range { start: 2 * i, end: 2 * i + 2 },
    is_whole: true,
  })

  requests.push(Request { range: Range { start: 1000, end: 1300 } })
  meter = Source { cost_per_fetch: 100, cost_per_unit: 1, max_fetch_size: 125 }

  plan = readplan.plan_marked(requests, meter)  // The values take two fetches, and the log three.
  answers = plan.fetches.map(read_registers)
  Console.print("{plan.rebuild(62, answers)}")  // [124, 125], both from the same read
}
```
**An unmarked request can still be part old and part new,** as the log can here. And two marked requests may be from different moments.

## Evening out fetches
With a maximum of 8 MB, a range of 9 MB is fetched as 8 MB and 1 MB. Set the source's `even_cuts`, and it's two fetches of 4.5 MB. That helps if you run the fetches side by side, and so wait for the longest. It gains nothing if you run them one after another.

```stet
import local/readplan { Range, Source }

fn main() {
  source = Source { cost_per_fetch: 100, cost_per_unit: 1, max_fetch_size: 10, even_cuts: true }
  plan = readplan.plan([Range { start: 0, end: 23 }], source)
  Console.print("{plan.fetches.map(fetch => fetch.size())}")  // [8, 8, 7], and not [10, 10, 3]
}
```
**The setting never changes what you pay, how many fetches there are, or which units are read.** But shorter fetches can give a request more pieces: up to three times as many as the fetches that it would need alone. And marks can leave fetches uneven. [Where even cuts fall](#where-even-cuts-fall) gives the exact rule.

## The interface
A `Range` runs from `start` up to, but not including, `end`. Its units may be bytes, rows, registers or anything else. Building one that's negative or backward panics, so for numbers from outside use `Range.at(start, size)`, which returns none.

| A `Source` has | Which is | Default |
|-|-|-|
| `cost_per_fetch`, `cost_per_unit` | Whole numbers from 0 up, in one currency. For 30 ms a fetch at 100 MB/s, they're 30_000_000 and 10 nanoseconds. | |
| `block_size` | What each fetch's start and end are multiples of | 1 |
| `max_fetch_size` | The most units in a fetch. It needn't be a multiple of the block size. | No limit |
| `forbidden` | Ranges whose blocks are never fetched | None |
| `size` | The file's size, from 0 up. Give it if you know it, since more wrong answers are then caught. | Unknown, so no request is past the end |
| `max_splits` | The most splits that the requests may have in all, from 0 up. A request's splits are the fetches that it would need if it were wanted alone, less one. Empty and refused requests have none, and a repeated one counts each time. | 10,000,000 |
| `even_cuts` | Whether fetches that follow one another share their blocks equally | Off |

`plan(wanted, source)` takes requests in any order, and they may overlap. It fails with the first of these that applies:
1. `:no_block_fits`, if the maximum is less than a block.
2. `:too_far`, if it would have to fetch a block that ends past the largest Int. This holds the index of the first request at fault.
3. `:too_many_splits`, if the requests have more than `max_splits`. This holds the index of the first request that takes the running sum over.

`plan_marked(requests, source)` takes a list of `Request { range, is_whole }`, where `is_whole` is false by default. It returns the cheapest plan that holds each marked request in one fetch. Fetches may then overlap, and a unit that's fetched twice is paid for twice. If every marked request is empty or refused, the fetches and pieces are those of `plan`. It fails as `plan` does, and then in one more way:

4. `CostOverflow`, a type of its own, if the least cost is more than the largest i128. That takes overlapping fetches of more than the largest Int of units in all, at an enormous price.

| A `Plan` has | Which is |
|-|-|
| `fetches` | The ranges to fetch. Each starts later and ends later than the one before it. |
| `outcomes` | For each request, `:forbidden` if it touches a forbidden block, or else `:past_end` if it isn't empty and ends after `size`, or else `:too_large` if it's marked and its blocks don't fit in one fetch, or else `:pieces(list)`. The first three are refusals, which add nothing to the plan and can't make it fail. A piece is the units `start..end` of what fetch number `fetch` returns. It's cut from the last fetch that holds its first unit, and runs to the end of that fetch or of the request. |
| `cost` | What the fetches cost in all |
| `rebuild(index, answers)` | Joins the pieces of the request with that index, given what each fetch returned. It panics if there's no such request. |

`rebuild` fails with the first of these that applies:
1. `:forbidden`, `:past_end` or `:too_large`, if that's the request's outcome.
2. `:too_many_answers`, if there are more answers than fetches, even for an empty request.
3. `:incomplete` if an answer that it needs is missing or too short for a piece, or `:too_long` if one is longer than its fetch. Those two hold the index of the first such fetch.

Even with a `size`, the last fetch may run past the end of your file, to the end of its block, and is charged in full. Its answer may stop at the end of the file, or be padded part or all of the way to the end of the fetch. Without a `size`, a request that's past the end may put whole fetches there. Answer those with an empty list, and only the requests that need them fail.

## Where even cuts fall
Fetches make a *chain* for as long as each ends exactly where the next one starts. A chain keeps its start, its end and its number of fetches, and they share its blocks equally, filler included. If some are left over, the earliest fetches get one more each. A fetch that's in no chain stays as it is.

With marks, each even cut that's inside a marked request moves to the nearest block boundary that's inside none, and to the later one on a tie. Marks that are empty or refused don't count, and a mark's own start and end aren't inside it. Moving one cut moves no other. So with a maximum of 125, 63 marked values of two registers each are cut at 64 and not at 63.

**A chain can still be left uneven,** since that rule doesn't look for the most even cuts possible. And in two cases a chain stays as it is with the setting off, while the others are still evened out:
- After its cuts have moved, a fetch would be empty or backward, or longer than the chain's longest with the setting off.
- If `cost_per_fetch` is 0, a chain may have more fetches than its blocks need, and after its cuts have moved, two neighbors may fit in one. All such chains stay if evening out would give any request more than three times as many pieces as the fetches that it would need alone.

## Time and memory
Planning takes O(n log n) time in the number of ranges, plus the time to write out the fetches and pieces. A million requests take about half a second, or up to about four seconds with marks.

**If ranges come from a stranger, limit how many there are, and set `max_splits` to suit your memory.** Planning's peak, including the plan that it returns, stays under the figure below. `ranges` is the number of requests plus the number of forbidden regions, and counts those that are repeated, empty or refused.

| Planning | Stays under this many bytes | With the default `max_splits` and 625,000 ranges |
|-|-|-|
| With neither marks nor `even_cuts` | 10,000,000 + 80 × `max_splits` + 300 × `ranges` | 998 MB |
| With marks, `even_cuts` or both | 10,000,000 + 160 × `max_splits` + 500 × `ranges` | 1,923 MB |

That's for a native build. Add what the rest of your program holds, such as the answers and what you rebuild from them. `max_splits` doesn't limit how many units a plan fetches, so add up the sizes of its `fetches` before you carry it out.

## Mistakes in fetching that can't be caught
Answers are plain lists without positions, so `rebuild` can't tell where one came from. **Even with the true `size`,** it can return wrong units for:
- An answer of a plausible length from the wrong place, as when two are swapped, or one is left out and the rest move up. Keep them in the order of `fetches`, with an empty list for a fetch that failed.
- Answers from an earlier round, if the list still has no more answers than the plan has fetches. Start each round with an empty list.
- The start of the whole file, if the server ignored your range and you stopped reading at the fetch's size. Check that the server honored the range.
- An answer that's damaged, was cut short before the end of the file and then padded, or is from a file that has changed. An unmarked request may be cut between two fetches even if it would fit in one, so it can be part old and part new.

**Without a `size`,** or with one that's too large, a request past the end of the file can be planned like any other. Then these get through too:
- The whole file, in answer to a fetch that such a request has made at least as large as the file. Any request with a piece of that fetch can get wrong units.
- Padding after the end of the file, which is returned as part of that request.

## What's proved
These hold for every input, with marks or without, and with `even_cuts` on or off:
- Each request is reported as forbidden exactly when it touches a forbidden block. Any other is reported as past the end exactly when it isn't empty and ends after `size`, and any other as too large exactly when it's marked and its blocks don't fit in one fetch. Otherwise its pieces are that range exactly, with no gap or repeat, and no two are from the same fetch. Each is cut from the last fetch that holds its first unit, and runs to the end of that fetch or of the request.
- A request has at most three times as many pieces as the fetches that it would need alone. So a plan has no more pieces than three times the sum of `max_splits` and the number of requests.
- Every fetch has a piece of some request, so there are no more fetches than pieces.
- Fetches are aligned, within the maximum size, clear of forbidden blocks and in order, and none is empty. With a `size`, none goes beyond the file's last block.
- The plan's `cost` is what its fetches cost. That's no more than fetching the blocks of each request that isn't refused separately, and **no other legal set of fetches that keeps the marked requests whole is cheaper**.
- Of those that are equally cheap, none reads fewer units than the plan does.
- The cost and the number of units read don't depend on the order of the requests, or on those that are repeated, empty or refused, so long as there's a plan. Repeats do count toward `max_splits`.
- Planning ends. It fails exactly for the reasons above, with the error and the index given there. It doesn't panic, short of running out of memory.
- `Range.at` returns the range that was asked for, or none exactly when a number is negative or the end doesn't fit in an Int.

A plan is *without marks* if it's from `plan`, or from `plan_marked` when every marked request is empty or refused. No fetch of such a plan overlaps another.

These hold for a plan without marks, if `even_cuts` is off:
- Neighboring requests are cut from the left: a fetch that ends where the next one starts has no room for another block.
- A request for `n` units has at most `2 + n / largest` pieces, where `largest` is the maximum fetch size rounded down to whole blocks.
- A plan has no more pieces than `max_splits` plus twice the number of requests.

These hold for `plan_marked`:
- **A marked request has exactly one piece,** unless it's empty or refused. The same goes for an unmarked one that lies inside a single fetch.
- Each fetch starts later and ends later than the one before it, and two that touch or overlap wouldn't fit in one. The exception is two that only touch, if `even_cuts` is on and `cost_per_fetch` is 0.
- If every marked request is empty or refused, the fetches and pieces are those that `plan` gives for the same ranges, with an empty one in place of each that's too large.

These hold for a plan with `even_cuts` on, compared with the one with it off:
- It costs the same, has as many fetches and reads the same units. Its longest fetch is no longer.
- Without marks, each chain is shared equally as described above, and any other fetch stays as it is.
- With marks, a chain stays as it is if its even cuts, once moved out of the marks as described above, would make a fetch that's empty, backward or longer than its longest. Any other has just those cuts, with one exception: it may stay as it is if `cost_per_fetch` is 0 and two of the fetches that they make would fit in one. Either all such chains stay or none does, but which of those happens is only tested.

These hold for `rebuild`, given the index of one of the plan's requests:
- If each answer is what the file holds from the start of its own fetch, with no padding, it returns exactly the wanted range, or fails. That holds even if answers are cut short. With such answers, a request for units past the end of the file fails.
- With the true `size`, all of that still holds if any of the answers are the whole file, or are padded past its end.
- Whatever the answers are, what it returns for a marked request is a slice of just one of them.
- It doesn't fail if the request is inside the file and isn't refused, and each fetch has one answer with all that the file has of it. An answer may be padded, but not past the end of its fetch.
- It fails exactly for the reasons above, with the error and the index given there. It ends, and doesn't panic.

The claims are on `plan` in readplan.stet, on `plan_marked` in marked.stet, on `rebuild` in rebuild.stet, on `Range.at` in ranges.stet, and in laws/. rules.stet and even_cut_rules.stet define most of their terms.

### Where the proofs stop
- Stet proves generic code one type at a time. `rebuild` is proved for bytes, 16-bit registers, Ints, and rows that hold a number, a text, a float and a list. Any other unit runs the same code, which can only copy it, but has no proof of its own. To add one, name it in `use_laws_with_each_unit` in proved.stet.
- The fetching is yours, and so are the mistakes in it that are listed above.
- They assume that memory doesn't run out, and rely on the claims of Stet's own std and `sorted` packages. The proof that planning doesn't panic leaves out one check in `sorted`, which fails at 2^48 entries, so a caller can't use `plan` or `plan_marked` under `must not panic`.

## What's checked at run time
Each of these panics if it's wrong: that a `Range` isn't negative or backward, that a `Source`'s costs, `size` and `max_splits` are at least 0 and its block and fetch sizes at least 1, and that the index given to `rebuild` is a request's.

## What's only tested
- The fetches themselves, and not just their cost and units, don't depend on the order of the requests, or on those that are repeated, empty or refused.
- The time and memory of failing with `:too_many_splits` don't grow with the requests' sizes. The tests ask for plans that no memory could hold.
- With marks and a `cost_per_fetch` of 0, a chain stays because two of its new fetches would fit in one exactly when evening out the plan would give some request too many pieces.
- The errors have the right wording, and a `Source` has the defaults given above.
- Planning and rebuilding are fast. test/large.stet plans, refuses and rebuilds a million requests, plans ten million splits, plans as much with marks and with `even_cuts`, prints the times, and fails if one is over 20 seconds.
- Planning stays within its memory. slow/memory.sh compares the peak resident memory of a native build with the figures above, in shapes that strain each of planning's lists. They were measured on Linux.
- A program that adds the package can be proved and released, with an empty cache. test/caller.sh tries one that makes every call, with many kinds of unit, and slow/readme_examples.sh tries the three examples here.

The tests also compare plans with searches over the legal fetches, with marks and without, in tests/model.tests, at positions and costs up to the largest Int. They compare even cuts with dealing out a chain's blocks one at a time, and stepping each cut out of the marks. Those use none of the claims' terms, so they're a check on what they say.

## Changing the package
From this folder, run `stet prove --thorough` and then `stet test --thorough --scripts`. Those don't run the scripts in slow/, so run each by hand, as in `sh slow/memory.sh`. Read AGENTS.md first. It says what's in each file, and why **a proof step that looks spare may be needed by a caller's proof**.
