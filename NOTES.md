# Notes

## Rules that must always hold
1. I get back exactly what I asked for: a request's pieces, joined in order, are that range of the file. If I give the true size, even a server that answers any fetch with the whole file gets me the right units or an error.
2. A request is refused if it touches a forbidden block, if it isn't empty and ends after the `size` that I gave, or if it's marked and its blocks don't fit in one fetch, and for no other reason.
3. Every fetch is legal: it starts and ends on a block boundary, is no larger than my maximum, and holds nothing forbidden, not even as filler or padding.
4. A marked request is never put together from two fetches.
5. The cost that I'm told is what the fetches cost, counting a unit each time that it's fetched. It's no more than fetching each request that isn't refused separately, and no other legal set of fetches that keeps my marked requests whole is cheaper, or as cheap with fewer units.
6. A plan with neither marks nor `even_cuts` never has more pieces than `max_splits` plus twice the number of my requests. Any other gives a request at most three times as many pieces as the fetches that it would need alone. If it's refused for too many splits, the time and memory that takes don't grow with the requests' sizes.
7. Turning `even_cuts` on never changes what I pay, how many fetches there are or which units are read, and never makes the longest fetch longer.
8. Nothing in the package stops a program that uses it as README.md shows from being proved and released.

## Other rules
- An empty range touches no block. So an empty forbidden region forbids nothing, and an empty request has no pieces and is never refused, even if it's marked, inside a forbidden region or past the end.
- Apart from counting them, `rebuild` looks only at the answers that its request needs. So there may be fewer answers than fetches.
