# Notes

## Open questions
None.

## Rules that must always hold
1. I get back exactly what I asked for: a request's pieces, joined in order, are that range of the file.
2. A request is refused if it touches a forbidden block, if it isn't empty and ends after the `size` that I gave, or if it's marked and its blocks don't fit in one fetch, and for no other reason.
3. Nothing forbidden is ever fetched, not even as filler or padding.
4. Every fetch starts and ends on a block boundary, and is no larger than my maximum.
5. I never pay more than I would by fetching each request that isn't refused separately, and no other legal set of fetches that keeps my marked requests whole is cheaper, or as cheap with fewer units.
6. The cost that I'm told is what the fetches cost. A unit that's fetched twice is paid for twice.
7. A plan with neither marks nor `even_cuts` never has more pieces than `max_splits` plus twice the number of my requests. Any other gives a request at most three times as many pieces as the fetches that it would need alone. If it's refused for too many splits, the time and memory that takes don't grow with their sizes.
8. If I give the true size, a server that answers any fetch with the whole file never gets me wrong units: I get the right ones, or an error.
9. A marked request is never put together from two fetches.
10. Turning `even_cuts` on never changes what I pay, how many fetches there are or which units are read, and never makes the longest fetch longer.
11. With `even_cuts` off, every plan is exactly what it was before there was such a setting.
12. Nothing in the package stops a program that uses it as README.md shows from being proved and released.

## Other rules
- A plan is "without marks" if every marked request is empty or refused. Its fetches and pieces are then what they'd be if the refused requests were empty and nothing were marked.
- An empty request touches no block. It has no pieces and is never refused, even if it's marked, inside a forbidden region or past the end.
- An empty forbidden region forbids nothing.
- A refused request adds nothing to the plan, not even its blocks that are allowed, and can't make planning fail.
- The last answer may also be padded only part of the way to the end of its fetch.
- Apart from counting them, `rebuild` looks only at the answers that its request needs. So there may be fewer answers than fetches.
- In a plan without marks, fetches never overlap. Unless `even_cuts` is on, neighboring requests that need several fetches are cut from the left, so only the last of those fetches is short: a fetch that ends where the next one starts has as many blocks as the maximum holds.
- The order of the requests never settles a tie between plans.
