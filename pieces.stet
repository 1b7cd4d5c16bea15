// Finishes a plan whose fetches are chosen, by cutting each request out of them.
part of readplan

// Where a request has its next piece, if it runs on past the end of a fetch.
type Successors =
  | next_fetch          // This is right if no fetches overlap, and takes no time or memory.
  | listed(List<Size>)  // For each fetch, the index of the last that starts by its end.

// Every plan is finished here. Any pieces that the outcomes have are replaced.
fn plan_with(
  take fetches: List<Range>,
  successors: Successors,
  take outcomes: List<Outcome>,
  wanted: [Range],
  source: Source,
) -> Plan {
  require source.max_fetch_size >= source.block_size
  proved require can_be_cut(fetches, successors) and would_serve(fetches, wanted, source)
  proved require are_screened(outcomes, wanted, source)
    and total_cost(fetches, source) <= i128.max_value()
  claim result.fetches == old fetches and result.cost == total_cost(result.fetches, source)
  claim result.outcomes.size == wanted.size and every index, request in wanted {
    is_right(result.outcomes[index], request, result.fetches, source)
  }

  claim if cannot_be_joined(result.fetches, source) {
    keep_piece_limit(result.outcomes, wanted, source)
  }

  cost = cost_of(fetches, source)
  filled = with_pieces(outcomes, wanted, fetches, successors)
  proof unjoinable_keep_piece_limit(filled, wanted, fetches, source)
  Plan { outcomes: filled, fetches, cost }
}

// Fills in the pieces of each request that isn't refused.
fn with_pieces(
  take outcomes: List<Outcome>,
  wanted: [Range],
  fetches: [Range],
  successors: Successors,
) -> List<Outcome> {
  proved require outcomes.size == wanted.size and can_be_cut(fetches, successors)
  proved require every index, request in wanted {
    outcomes[index] is not :pieces(_)
      or every position in request.start..request.end { ranges.holds(fetches, position) }
  }

  claim result.size == wanted.size and every index, request in wanted {
    is_filled_in(result[index], (old outcomes)[index], request, fetches)
  }

  for index, request in wanted {
    if outcomes[index] is :pieces(_) {
      outcomes[index] = :pieces(pieces_of(request, fetches, successors))
    }
  }

  outcomes
}

// Cuts a request out of fetches that cover it.
fn pieces_of(request: Range, fetches: [Range], successors: Successors) -> List<Piece> {
  proved require can_be_cut(fetches, successors)
  proved require every position in request.start..request.end { ranges.holds(fetches, position) }
  claim make_up(result, request.start, request.end, fetches)

  var pieces = List<Piece>(), start = request.start
  var index = fetches.partition_point(fetch => fetch.start <= request.start) - 1
  while start < request.end {
    // `index` is the last fetch that starts by `start`, so it's the last that holds it.
    invariant if start < request.end {
      every i, fetch in fetches { (i <= index) == (fetch.start <= start) }
    }

    invariant request.start <= start <= request.end
      and make_up(pieces, request.start, start, fetches)
    invariant if pieces.last() is some(last) and start < request.end {
      last.fetch < index and last.end == size_of(fetches[last.fetch])
    }

    decreases request.end - start

    fetch = fetches[index]
    end = min(request.end, fetch.end)
    pieces.push(Piece { fetch: index, start: start - fetch.start, end: end - fetch.start })
    start = end

    // The compiler moves this test out of the loop, which it doesn't do for a `match`.
    index = if successors is :listed(indexes) { indexes[index] } else { index + 1 }
  }

  pieces
}

// Lists the successors of fetches that may overlap, so that a piece takes the same time however
// many fetches it skips.
fn successors_of(fetches: [Range]) -> Successors {
  proved require are_staggered(fetches)
  claim can_be_cut(fetches, result)

  var successors = List<Size>(), last = 0
  for at, fetch in fetches {
    invariant successors.size == at
      and every i in 0..at { is_successor(successors[i], fetches[i], fetches) }
    invariant 0 <= last
      and (at == fetches.size or (last < fetches.size and fetches[last].start <= fetches[at].end))

    while last + 1 < fetches.size and fetches[last + 1].start <= fetch.end { last += 1 }
    successors.push(last)
  }

  :listed(successors)
}

fn cost_of(fetches: [Range], source: Source) -> i128 {
  proved require total_cost(fetches, source) <= i128.max_value()
  claim result == total_cost(fetches, source)

  proof cost_follows_from_size(fetches, source)
  units = fetches.sum(fetch => i128(fetch.size()))
  i128(source.cost_per_fetch) * i128(fetches.size) + i128(source.cost_per_unit) * units
}

// Whether each request has at most three pieces for each fetch that it would need alone.
fn have_few_pieces(outcomes: [Outcome], wanted: [Range], source: Source) -> Bool {
  require source.max_fetch_size >= source.block_size
  proved require are_screened(outcomes, wanted, source)
  proved require every request in wanted { not cannot_be_aligned(request, source) }
  claim result == keep_piece_limit(outcomes, wanted, source)

  longest = source.prices().longest
  for index, request in wanted {
    proof widening_is_exact(request, source)
    proof splits_follow_from_size(request, source)
    :pieces(pieces) = outcomes[index] else continue
    splits = splits_of(ranges.whole_blocks(request, source.block_size), longest)
    prove splits == splits_alone(request, source)
    if pieces.size > 3 * (i128(splits) + 1) { return false }
  }

  true
}
