// Evens out fetches that follow one another. A chain is as many neighboring fetches as there are of
// which each ends where the next one starts.
part of readplan

// Shares each chain's blocks equally among its fetches. A chain stays as it is if that would cut
// one of the marks, or with `must_stay_long`, if two of its new fetches would fit in one.
fn evened(
  take fetches: List<Range>,
  marks: [Range],
  source: Source,
  must_stay_long: Bool = false,
) -> List<Range> {
  // A cut is inside a mark if it comes before any of its units but the first.
  insides = ranges.merged(marks.map(mark => Range { start: mark.start + 1, end: mark.end }))

  var first = 0
  while first < fetches.size {
    decreases fetches.size - first

    end = chain_end(fetches, first)
    shares = shared_equally(fetches[first..end], source)
    if not has_cut_in(shares, insides) and not (must_stay_long and are_short(shares, source)) {
      for i, share in shares { fetches[first + i] = share }
    }

    first = end
  }

  fetches
}

// The index after the last fetch of the chain that `first` begins. A lone fetch is a chain of one.
fn chain_end(fetches: [Range], first: Size) -> Size {
  var end = first + 1
  while end < fetches.size and fetches[end - 1].end == fetches[end].start { end += 1 }
  end
}

// Cuts a chain anew into as many fetches. The earliest get one each of the blocks left over.
fn shared_equally(chain: [Range], source: Source) -> List<Range> {
  blocks = (chain[chain.size - 1].end - chain[0].start) / source.block_size
  least = blocks / chain.size * source.block_size
  left_over = blocks % chain.size

  var shares = List<Range>(), start = chain[0].start
  for i in 0..chain.size {
    end = start + least + if i < left_over { source.block_size } else { 0 }
    shares.push(Range { start, end })
    start = end
  }

  shares
}

// Whether two of a chain's fetches meet at a position that one of the runs holds. This walks both
// lists together, since a search for each cut would take longer than writing out the plan.
fn has_cut_in(chain: [Range], runs: [Range]) -> Bool {
  var next = runs.partition_point(run => run.end <= chain[0].start)
  for i in 1..chain.size {
    cut = chain[i].start
    while next < runs.size and runs[next].end <= cut { next += 1 }
    if next < runs.size and runs[next].start <= cut { return true }
  }

  false
}

// Whether the last two shares, which are the smallest, would fit in one fetch.
fn are_short(shares: [Range], source: Source) -> Bool {
  shares.size >= 2
    and shares[shares.size - 1].end - shares[shares.size - 2].start <= source.max_fetch_size
}

// Whether a request has at most three pieces for each fetch that it would need alone.
fn has_few_pieces(outcome: Outcome, request: Range, source: Source) -> Bool {
  require source.max_fetch_size >= source.block_size

  :pieces(pieces) = outcome else return true
  splits = splits_of(ranges.whole_blocks(request, source.block_size), source.prices().longest)
  pieces.size <= 3 * (i128(splits) + 1)
}
