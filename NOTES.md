# Notes

## Open questions
- **What should happen if a plan with marks costs more than `Plan.cost` can hold?** Overlapping fetches can add up to more than the largest i128, though it takes sizes and a `cost_per_unit` that are both astronomical. The ticket that added marks doesn't say. Rule 6 forbids a wrong cost, and a wider `cost` or a new `PlanError` would break code that marks nothing. So `plan_marked` fails with `CostOverflow`, on exactly those inputs.

## Rules that must always hold
1. I get back exactly what I asked for: a request's pieces, joined in order, are that range of the file.
2. A request is refused if it touches a forbidden block, if it isn't empty and ends after the `size` that I gave, or if it's marked and its blocks don't fit in one fetch, and for no other reason.
3. Nothing forbidden is ever fetched, not even as filler or padding.
4. Every fetch starts and ends on a block boundary, and is no larger than my maximum.
5. I never pay more than I would by fetching each request that isn't refused separately, and no other legal set of fetches that keeps my marked requests whole is cheaper, or as cheap with fewer units.
6. The cost that I'm told is what the fetches cost. A unit that's fetched twice is paid for twice.
7. A plan without marks never has more pieces than `max_splits` plus twice the number of my requests. One with marks gives a request at most three times as many pieces as the fetches that it would need alone. If it's refused for too many splits, the time and memory that takes don't grow with their sizes.
8. If I give the true size, a server that answers any fetch with the whole file never gets me wrong units: I get the right ones, or an error.
9. A marked request is never put together from two fetches.

## Other rules
- A plan is "without marks" if every marked request is empty or refused. Its fetches and pieces are then what they'd be if the refused requests were empty and nothing were marked.
- An empty request touches no block. It has no pieces and is never refused, even if it's marked, inside a forbidden region or past the end.
- An empty forbidden region forbids nothing.
- A refused request adds nothing to the plan, not even its blocks that are allowed, and can't make planning fail.
- The last answer may also be padded only part of the way to the end of its fetch.
- Apart from counting them, `rebuild` looks only at the answers that its request needs. So there may be fewer answers than fetches.
- In a plan without marks, fetches never overlap. Neighboring requests that need several fetches are cut from the left, so only the last of those fetches is short: a fetch that ends where the next one starts has as many blocks as the maximum holds.
- The order of the requests never settles a tie between plans.
