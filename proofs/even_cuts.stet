// Why a plan still keeps the rules once its cuts are moved.
part of readplan

spec fn are_whole_blocks(fetches: [Range], source: Source) -> Bool {
  every fetch in fetches { fetch.start < fetch.end and is_aligned(fetch, source) }
}

spec fn is_linked(chain: [Range]) -> Bool {
  chain.size > 0 and every i in 1..chain.size { chain[i - 1].end == chain[i].start }
}

spec fn is_in_a_mark(cut: Int, marks: [Range]) -> Bool {
  any mark in marks { mark.start < cut < mark.end }
}

// Whether the shares are a chain with the same start, end and count, and no longer a fetch.
spec fn can_replace(shares: [Range], chain: [Range], source: Source) -> Bool {
  is_linked(shares)
    and is_linked(chain)
    and are_whole_blocks(shares, source)
    and sharing_of(shares, 0, shares.size) == sharing_of(chain, 0, chain.size)
    and every share in shares {
      any fetch in chain { size_of(share) <= size_of(fetch) }
    }
}

spec fn are_recut(fetches: [Range], before: [Range], marks: [Range], source: Source) -> Bool {
  read_the_same(fetches, before) and are_whole_blocks(fetches, source) and every mark in marks {
    if ranges.is_inside_one(mark, before) { ranges.is_inside_one(mark, fetches) }
  }
}

// Whether the only changes are to where two fetches meet, and none of those moved into a mark.
spec fn only_cuts_moved(fetches: [Range], before: [Range], marks: [Range]) -> Bool {
  fetches.size == before.size and every i, fetch in fetches {
    follows_on(fetches, i) == follows_on(before, i)
      and (fetch.start == before[i].start
        or (follows_on(before, i) and not is_in_a_mark(fetch.start, marks)))
      and (fetch.end == before[i].end
        or (follows_on(before, i + 1) and not is_in_a_mark(fetch.end, marks)))
  }
}

spec fn has_to_stay(
  sharing: Sharing,
  marks: [Range],
  source: Source,
  must_stay_long: Bool,
) -> Bool {
  (must_stay_long and would_be_short(sharing, source))
    or any mark in marks { would_cut(sharing, mark, source) }
}

// Whether the chain `first..end` is shared equally, or is unchanged if it has to stay.
spec fn is_evened(
  fetches: [Range],
  before: [Range],
  first: Int,
  end: Int,
  marks: [Range],
  source: Source,
  must_stay_long: Bool,
) -> Bool {
  require 0 <= first < end <= before.size

  sharing = sharing_of(before, first, end)
  if has_to_stay(sharing, marks, source, must_stay_long) {
    are_unchanged(fetches, before, first, end)
  } else {
    are_shares(fetches, first, sharing, source)
  }
}

// Whether that holds of each chain that begins among the first `done` fetches.
spec fn are_evened(
  fetches: [Range],
  before: [Range],
  done: Int,
  marks: [Range],
  source: Source,
  must_stay_long: Bool,
) -> Bool {
  every first in 0..done {
    every end in 0..=before.size {
      if is_chain(before, first, end) {
        is_evened(fetches, before, first, end, marks, source, must_stay_long)
      }
    }
  }
}

proof fn chain_is_one_range(chain: [Range]) {
  require is_linked(chain)

  spec start = chain[0].start
  spec end = chain[chain.size - 1].end
  claim ranges.total_size(chain) == end - start
  claim every fetch in chain { start <= fetch.start and fetch.end <= end }
  claim every position: Int { ranges.holds(chain, position) == (start <= position < end) }

  decreases chain.size

  if chain.size > 1 { chain_is_one_range(chain[..chain.size - 1]) }
}

proof fn chain_size_is_between(chain: [Range], least: Int, most: Int) {
  require is_linked(chain) and every fetch in chain { least <= size_of(fetch) <= most }
  claim chain.size * least <= chain[chain.size - 1].end - chain[0].start <= chain.size * most
  decreases chain.size

  if chain.size > 1 { chain_size_is_between(chain[..chain.size - 1], least, most) }
}

// Whether there are whole blocks to share, and at least one for each fetch.
spec fn can_be_shared(sharing: Sharing, block_size: Int) -> Bool {
  block_size > 0
    and sharing.count > 0
    and sharing.start >= 0
    and sharing.start % block_size == 0
    and sharing.end % block_size == 0
    and sharing.count * block_size <= sharing.end - sharing.start
}

proof fn even_cuts_span(chain: [Range], source: Source) {
  require is_linked(chain) and are_whole_blocks(chain, source)

  spec sharing = sharing_of(chain, 0, chain.size)
  spec largest = even_cut(sharing, 1, source.block_size) - sharing.start
  claim can_be_shared(sharing, source.block_size)
  claim even_cut(sharing, 0, source.block_size) == sharing.start
  claim even_cut(sharing, chain.size, source.block_size) == sharing.end
  claim any fetch in chain { largest <= size_of(fetch) }

  chain_size_is_between(chain, source.block_size, Int.max_value())
  outer_even_cuts(sharing, source.block_size)

  // If every fetch were a block shorter than the largest share, they wouldn't add up to the chain.
  if every fetch in chain { size_of(fetch) < largest } {
    prove every fetch in chain { size_of(fetch) <= largest - source.block_size } by {
      sizes_differ_by_blocks(fetch, largest, source)
    }

    chain_size_is_between(chain, 0, largest - source.block_size)
  }
}

proof fn sizes_differ_by_blocks(fetch: Range, size: Int, source: Source) {
  require is_aligned(fetch, source) and size % source.block_size == 0
  claim if size_of(fetch) < size { size_of(fetch) + source.block_size <= size }
  claim if size_of(fetch) > size { size_of(fetch) - source.block_size >= size }

  blocks = fetch.end / source.block_size - fetch.start / source.block_size
  prove size_of(fetch) == blocks * source.block_size
}

proof fn outer_even_cuts(sharing: Sharing, block_size: Int) {
  require can_be_shared(sharing, block_size)

  spec largest = even_cut(sharing, 1, block_size) - sharing.start
  claim even_cut(sharing, 0, block_size) == sharing.start
  claim even_cut(sharing, sharing.count, block_size) == sharing.end
  claim largest % block_size == 0
  claim sharing.count * (largest - block_size) < sharing.end - sharing.start
}

proof fn next_even_cut(sharing: Sharing, taken: Int, block_size: Int) {
  require can_be_shared(sharing, block_size) and 0 <= taken < sharing.count

  spec blocks = (sharing.end - sharing.start) / block_size
  spec cut = even_cut(sharing, taken, block_size)
  spec next = even_cut(sharing, taken + 1, block_size)
  claim next
    == cut
      + blocks / sharing.count * block_size
      + if taken < blocks % sharing.count { block_size } else { 0 }
  claim sharing.start <= cut < next <= sharing.end
  claim cut % block_size == 0 and next % block_size == 0
  claim next - cut <= even_cut(sharing, 1, block_size) - sharing.start
}

proof fn shares_stand_in(
  fetches: [Range],
  before: [Range],
  shares: [Range],
  first: Int,
  marks: [Range],
  source: Source,
) {
  spec end = first + shares.size

  require 0 <= first and end <= before.size and can_replace(shares, before[first..end], source)
  require fetches == before[..first] + shares + before[end..] and are_whole_blocks(before, source)
  require every mark in marks { mark.start < mark.end }
  require every i in 1..shares.size { not is_in_a_mark(shares[i].start, marks) }

  claim are_recut(fetches, before, marks, source)

  chain = before[first..end]
  chain_is_one_range(shares)
  chain_is_one_range(chain)
  prove before == before[..first] + chain + before[end..]
  prove every mark in marks {
    if ranges.is_inside_one(mark, chain) {
      ranges.holds(shares, mark.start) and ranges.is_inside_one(mark, shares)
    }
  }
}

proof fn one_more_chain_is_evened(
  fetches: [Range],
  before: [Range],
  given: [Range],
  first: Int,
  end: Int,
  marks: [Range],
  source: Source,
  must_stay_long: Bool,
) {
  require is_chain(given, first, end) and fetches.size == given.size and before.size == given.size
  require are_evened(before, given, first, marks, source, must_stay_long)
  require are_unchanged(fetches, before, 0, first)
  require is_evened(fetches, given, first, end, marks, source, must_stay_long)
  claim are_evened(fetches, given, end, marks, source, must_stay_long)

  // Chains don't share fetches.
  prove every other in 0..end {
    every other_end in 0..=given.size {
      if is_chain(given, other, other_end) {
        other_end <= first or (other == first and other_end == end)
      }
    }
  }
}
