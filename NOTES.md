# Notes

## Open questions
- **Should `rebuild` be told where each answer came from?** It takes plain lists, so it returns wrong units for some mistakes in fetching: a server that sends the whole file for a fetch that's at least as large, or old answers that were left at the front of the list. The alternative is to take each answer with the position that it starts at, and to refuse more answers than there are fetches.
- **May a request be split between fetches when it would fit in one?** The spec speaks of a request's pieces and asks for the cheapest plan, so it may. That happens even where it saves nothing: with a maximum of 10, requests for 0..6 and 6..12 are fetched as 0..10 and 10..12. If the source changes between fetches, as a device's registers do, the second request is then part old and part new. The alternative is to keep such requests whole, either on a tie or, as an option, at any cost.

## Rules that must always hold
1. I get back exactly what I asked for: a request's pieces, joined in order, are that range of the file.
2. A request is refused if it touches a forbidden block, or if it isn't empty and ends after the `size` that I gave, and for no other reason.
3. Nothing forbidden is ever fetched, not even as filler or padding.
4. Every fetch starts and ends on a block boundary, and is no larger than my maximum.
5. I never pay more than I would by fetching each request that isn't refused separately, and no other legal set of fetches is cheaper, or as cheap with fewer units.
6. The cost that I'm told is what the fetches cost.
7. A plan never has more pieces than `max_splits` plus twice the number of my requests. If it's refused for too many splits, the time and memory that takes don't grow with their sizes.
8. If I give the true size, a server that answers any fetch with the whole file never gets me wrong units: I get the right ones, or an error.

## Other rules
- An empty request touches no block. It has no pieces and is never refused, even inside a forbidden region or past the end.
- An empty forbidden region forbids nothing.
- A refused request adds nothing to the plan, not even its blocks that are allowed, and can't make `plan` fail.
- The last answer may also be padded only part of the way to the end of its fetch.
- `rebuild` looks only at the answers that its request needs. It ignores any after the last fetch's.
- Neighboring requests that need several fetches are cut from the left, so only the last of those fetches is short: a fetch that ends where the next one starts has as many blocks as the maximum holds.
