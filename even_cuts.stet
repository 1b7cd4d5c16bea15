// Evens out fetches that follow one another. In a chain, each fetch ends where the next one starts,
// and the chain goes on for as long as that holds.
part of readplan

// A short pair is two neighbors in a chain that would fit in one fetch.
type ShortPairs = allow_short_pairs | avoid_short_pairs

// Shares each chain's blocks equally among its fetches, and moves the cuts out of the marks. A
// chain stays as it is if `recut` refuses it, or if that avoids a short pair that isn't allowed.
fn evened(
  take fetches: List<Range>,
  marks: [Range],
  source: Source,
  short_pairs: ShortPairs,
) -> List<Range> {
  proved require are_whole_blocks(fetches, source) and can_be_widened(marks, source)
  claim each_chain_moves_or_stays(result, old fetches, result.size, marks, source, short_pairs)
  claim keep_units_and_marks(result, old fetches, marks, source)
    and only_cuts_moved(result, old fetches, marks)

  insides = insides_of(marks, source)

  spec given = fetches
  var first = 0
  while first < fetches.size {
    invariant 0 <= first <= fetches.size and not follows_on(given, first)
    invariant keep_units_and_marks(fetches, given, marks, source)
      and only_cuts_moved(fetches, given, marks)
    invariant are_unchanged(fetches, given, first, given.size)
    invariant each_chain_moves_or_stays(fetches, given, first, marks, source, short_pairs)
    decreases fetches.size - first

    end = chain_end(fetches, first)
    prove is_chain(given, first, end)

    spec before = fetches
    proof chain_stands_alone(fetches[first..end], given, first, end, marks, source)
    if recut(fetches[first..end], insides, proof_only(marks), source) is some(shares)
        and not (short_pairs is :avoid_short_pairs and has_short_pair(shares, source)) {
      for i, share in shares { fetches[first + i] = share }
      proof shares_keep_units_and_marks(fetches, before, shares, first, marks, source)
    }

    proof one_more_chain_is_evened(fetches, before, given, first, end, marks, source, short_pairs)
    first = end
  }

  fetches
}

// Returns runs that hold a block boundary exactly if it's inside a mark. The positions on either
// side of each run are block boundaries.
fn insides_of(marks: [Range], source: Source) -> List<Range> {
  proved require can_be_widened(marks, source)
  claim are_insides(result, marks, source)

  var insides = List<Range>()
  for mark in marks {
    blocks = ranges.whole_blocks(mark, source.block_size)
    insides.push(Range { start: blocks.start + 1, end: blocks.end })
  }

  spec unmerged = insides
  runs = ranges.merged(insides)
  proof merged_are_insides(runs, unmerged, marks, source)
  runs
}

// The index after the last fetch of the chain that `first` begins. A lone fetch is a chain of one.
fn chain_end(fetches: [Range], first: Size) -> Size {
  proved require first < fetches.size
  claim first < result <= fetches.size and not follows_on(fetches, result)
  claim every i in first + 1..result { follows_on(fetches, i) }

  var end = first + 1
  while end < fetches.size and fetches[end - 1].end == fetches[end].start { end += 1 }
  end
}

// Shares a chain equally, and then moves each cut that's in one of the `insides` to its nearer
// side. Returns none if a fetch would be empty, backward or longer than the chain's longest.
fn recut(
  chain: [Range],
  insides: [Range],
  marks: ProofOnly<[Range]>,
  source: Source,
) -> List<Range>? {
  proved require is_linked(chain) and are_whole_blocks(chain, source)
  proved require are_insides(insides, marks, source)

  spec sharing = sharing_of(chain, 0, chain.size)
  claim (result is not none) == can_be_moved(chain, 0, chain.size, marks, source)
  claim if result is some(moved) {
    moved.size == chain.size and are_moved_shares(moved, 0, sharing, marks, source)
  }

  claim if result is some(moved) {
    can_replace(moved, chain, source)
      and every i in 1..moved.size { not is_in_a_mark(moved[i].start, marks) }
  }

  claim if result is some(moved) {
    two_fit_in_one(moved, source) == would_get_short_pair(sharing, marks, source)
  }

  var shares = shared_equally(chain, source)
  proof even_cuts_span(chain, source)
  proof no_marks_move_nothing(chain, marks, source)
  proof moved_shares_are_fit(shares, chain, marks, source)
  if insides.is_empty() { return shares }

  longest = longest_of(chain)
  spec equal = shares

  // This walks both lists together, since a search for each cut would take longer than writing out
  // the plan.
  var start = chain[0].start, next = insides.partition_point(run => run.end <= chain[0].start)
  for i in 0..shares.size {
    invariant shares.size == chain.size and are_unchanged(shares, equal, i, chain.size)
    invariant start >= 0 and start == moved_cut(sharing, i, marks, source)
    invariant 0 <= next <= insides.size
      and every k in 0..next { insides[k].end <= even_cut(sharing, i, source.block_size) }
    invariant every j in 0..i {
      shares[j].start == moved_cut(sharing, j, marks, source)
        and shares[j].end == moved_cut(sharing, j + 1, marks, source)
    }

    invariant every j in 0..i { 0 < moved_size(sharing, j, marks, source) <= longest }

    var end = shares[i].end
    while next < insides.size and insides[next].end <= end { next += 1 }
    proof cut_leaves_its_run(sharing, i + 1, next, insides, marks, source)
    if i + 1 < shares.size and next < insides.size and insides[next].start <= end {
      end = nearer_side(end, insides[next])
    }

    prove end - start == moved_size(sharing, i, marks, source)
    if end <= start or end - start > longest { return none }
    shares[i] = Range { start, end }
    start = end
  }

  proof moved_shares_are_fit(shares, chain, marks, source)
  shares
}

fn longest_of(fetches: [Range]) -> Int {
  claim every fetch in fetches { size_of(fetch) <= result }
  claim result == 0 or any fetch in fetches { size_of(fetch) == result }

  var longest = 0
  for fetch in fetches { longest = max(longest, fetch.size()) }
  longest
}

// The nearest position to a cut that's outside the run which holds it, or the later one on a tie.
fn nearer_side(cut: Int, run: Range) -> Int {
  require run.start <= cut < run.end

  before = run.start - 1
  if cut - before < run.end - cut { before } else { run.end }
}

// Cuts a chain anew into as many fetches. The earliest get one each of the blocks left over.
fn shared_equally(chain: [Range], source: Source) -> List<Range> {
  proved require is_linked(chain) and are_whole_blocks(chain, source)

  spec sharing = sharing_of(chain, 0, chain.size)
  claim result.size == chain.size and are_shares(result, 0, sharing, source)
  claim can_replace(result, chain, source)

  blocks = (chain[chain.size - 1].end - chain[0].start) / source.block_size
  least = blocks / chain.size * source.block_size
  left_over = blocks % chain.size

  var shares = List<Range>(), start = chain[0].start
  proof even_cuts_span(chain, source)
  for i in 0..chain.size {
    invariant shares.size == i and start == even_cut(sharing, i, source.block_size)
    invariant every j, share in shares {
      share.start == even_cut(sharing, j, source.block_size)
        and share.end == even_cut(sharing, j + 1, source.block_size)
    }

    invariant are_whole_blocks(shares, source)
    invariant every share in shares {
      size_of(share) <= even_cut(sharing, 1, source.block_size) - sharing.start
    }

    proof next_even_cut(sharing, i, source.block_size)
    end = start + least + if i < left_over { source.block_size } else { 0 }
    shares.push(Range { start, end })
    start = end
  }

  shares
}

// Whether two neighbors in a chain would fit in one fetch.
fn has_short_pair(chain: [Range], source: Source) -> Bool {
  claim result == two_fit_in_one(chain, source)

  any i in 1..chain.size { chain[i].end - chain[i - 1].start <= source.max_fetch_size }
}
