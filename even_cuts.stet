// Evens out fetches that follow one another. In a chain, each fetch ends where the next one starts,
// and the chain goes on for as long as that holds.
part of readplan

// Shares each chain's blocks equally among its fetches. A chain stays as it is if that would cut
// one of the marks, or with `must_stay_long`, if two of its new fetches would fit in one.
fn evened(
  take fetches: List<Range>,
  marks: [Range],
  source: Source,
  must_stay_long: Bool = false,
) -> List<Range> {
  proved require are_whole_blocks(fetches, source) and every mark in marks { mark.start < mark.end }
  claim are_evened(result, old fetches, result.size, marks, source, must_stay_long)
  claim are_recut(result, old fetches, marks, source)
    and only_cuts_moved(result, old fetches, marks)

  // A cut is inside a mark if it comes before any of its units but the first.
  insides = ranges.merged(marks.map(mark => Range { start: mark.start + 1, end: mark.end }))

  prove every position: Int {
    ranges.holds(insides, position) == is_in_a_mark(position, marks)
  }

  spec given = fetches
  var first = 0
  while first < fetches.size {
    invariant 0 <= first <= fetches.size and not follows_on(given, first)
    invariant are_recut(fetches, given, marks, source) and only_cuts_moved(fetches, given, marks)
    invariant are_unchanged(fetches, given, first, given.size)
    invariant are_evened(fetches, given, first, marks, source, must_stay_long)
    decreases fetches.size - first

    end = chain_end(fetches, first)
    shares = shared_equally(fetches[first..end], source)
    spec sharing = sharing_of(given, first, end)
    prove is_chain(given, first, end) and are_shares(shares, 0, sharing, source)
    prove every mark in marks {
      would_cut(sharing, mark, source)
        == any i in 1..shares.size { mark.start < shares[i].start < mark.end }
    }

    spec before = fetches
    if not has_cut_in(shares, insides) and not (must_stay_long and are_short(shares, source)) {
      for i, share in shares { fetches[first + i] = share }
      proof shares_stand_in(fetches, before, shares, first, marks, source)
    }

    proof one_more_chain_is_evened(
      fetches, before, given, first, end, marks, source, must_stay_long,
    )
    first = end
  }

  fetches
}

// The index after the last fetch of the chain that `first` begins. A lone fetch is a chain of one.
fn chain_end(fetches: [Range], first: Size) -> Size {
  proved require first < fetches.size
  claim first < result <= fetches.size and not follows_on(fetches, result)
  claim every i in first + 1..result { follows_on(fetches, i) }

  var end = first + 1
  while end < fetches.size and fetches[end - 1].end == fetches[end].start { end += 1 }
  end
}

// Cuts a chain anew into as many fetches. The earliest get one each of the blocks left over.
fn shared_equally(chain: [Range], source: Source) -> List<Range> {
  proved require is_linked(chain) and are_whole_blocks(chain, source)

  spec sharing = sharing_of(chain, 0, chain.size)
  claim result.size == chain.size and are_shares(result, 0, sharing, source)
  claim can_replace(result, chain, source)

  blocks = (chain[chain.size - 1].end - chain[0].start) / source.block_size
  least = blocks / chain.size * source.block_size
  left_over = blocks % chain.size

  var shares = List<Range>(), start = chain[0].start
  proof even_cuts_span(chain, source)
  for i in 0..chain.size {
    invariant shares.size == i and start == even_cut(sharing, i, source.block_size)
    invariant every j, share in shares {
      share.start == even_cut(sharing, j, source.block_size)
        and share.end == even_cut(sharing, j + 1, source.block_size)
    }

    invariant are_whole_blocks(shares, source)
    invariant every share in shares {
      size_of(share) <= even_cut(sharing, 1, source.block_size) - sharing.start
    }

    proof next_even_cut(sharing, i, source.block_size)
    end = start + least + if i < left_over { source.block_size } else { 0 }
    shares.push(Range { start, end })
    start = end
  }

  shares
}

// Whether two of a chain's fetches meet at a position that one of the runs holds. This walks both
// lists together, since a search for each cut would take longer than writing out the plan.
fn has_cut_in(chain: [Range], runs: [Range]) -> Bool {
  proved require is_linked(chain) and ranges.are_runs(runs)
  claim result == any i in 1..chain.size { ranges.holds(runs, chain[i].start) }

  var next = runs.partition_point(run => run.end <= chain[0].start)
  for i in 1..chain.size {
    invariant 0 <= next <= runs.size and every k in 0..next { runs[k].end <= chain[i - 1].start }
    invariant every k in 1..i { not ranges.holds(runs, chain[k].start) }

    cut = chain[i].start
    while next < runs.size and runs[next].end <= cut { next += 1 }
    if next < runs.size and runs[next].start <= cut { return true }
  }

  false
}

// Whether the last two shares, which are the smallest, would fit in one fetch.
fn are_short(shares: [Range], source: Source) -> Bool {
  shares.size >= 2
    and shares[shares.size - 1].end - shares[shares.size - 2].start <= source.max_fetch_size
}

// Whether a request has at most three pieces for each fetch that it would need alone.
fn has_few_pieces(outcome: Outcome, request: Range, source: Source) -> Bool {
  require source.max_fetch_size >= source.block_size
  proved require is_screened(outcome, request, source) and not cannot_be_aligned(request, source)
  claim if outcome is :pieces(all) {
    result == (all.size <= 3 * (splits_alone(request, source) + 1))
  } else {
    result
  }

  proof widening_is_exact(request, source)
  proof splits_follow_from_size(request, source)
  :pieces(pieces) = outcome else return true
  splits = splits_of(ranges.whole_blocks(request, source.block_size), source.prices().longest)
  pieces.size <= 3 * (i128(splits) + 1)
}
