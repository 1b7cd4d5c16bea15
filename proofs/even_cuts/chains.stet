// Why `evened` can take one chain at a time, and its fetches serve the same requests at the same
// cost.
part of readplan

spec fn keep_units_and_marks(
  fetches: [Range],
  before: [Range],
  marks: [Range],
  source: Source,
) -> Bool {
  read_the_same(fetches, before) and are_whole_blocks(fetches, source) and every mark in marks {
    if ranges.is_inside_one(mark, before) { ranges.is_inside_one(mark, fetches) }
  }
}

// Whether the only changes are to where two fetches meet, and none of those moved into a mark.
spec fn only_cuts_moved(fetches: [Range], before: [Range], marks: [Range]) -> Bool {
  fetches.size == before.size and every i, fetch in fetches {
    follows_on(fetches, i) == follows_on(before, i)
      and (fetch.start == before[i].start
        or (follows_on(before, i) and not is_in_a_mark(fetch.start, marks)))
      and (fetch.end == before[i].end
        or (follows_on(before, i + 1) and not is_in_a_mark(fetch.end, marks)))
  }
}

// The index of the first fetch of the chain that this one is in, and the index after its last.
spec fn chain_from(fetches: [Range], index: Int) -> Int {
  require 0 <= index < fetches.size
  claim 0 <= result <= index and not follows_on(fetches, result)
  claim every i in result + 1..=index { follows_on(fetches, i) }
  decreases index

  if follows_on(fetches, index) { chain_from(fetches, index - 1) } else { index }
}

spec fn chain_until(fetches: [Range], index: Int) -> Int {
  require 0 <= index < fetches.size
  claim index < result <= fetches.size and not follows_on(fetches, result)
  claim every i in index + 1..result { follows_on(fetches, i) }
  decreases fetches.size - index

  if follows_on(fetches, index + 1) { chain_until(fetches, index + 1) } else { index + 1 }
}

proof fn chain_stands_alone(
  chain: [Range],
  fetches: [Range],
  first: Int,
  end: Int,
  marks: [Range],
  source: Source,
) {
  require is_chain(fetches, first, end) and chain == fetches[first..end]
  claim is_linked(chain) and sharing_of(chain, 0, chain.size) == sharing_of(fetches, first, end)
  claim can_be_moved(chain, 0, chain.size, marks, source)
    == can_be_moved(fetches, first, end, marks, source)
}

proof fn shares_keep_units_and_marks(
  fetches: [Range],
  before: [Range],
  shares: [Range],
  first: Int,
  marks: [Range],
  source: Source,
) {
  spec end = first + shares.size

  require 0 <= first and end <= before.size and can_replace(shares, before[first..end], source)
  require fetches == before[..first] + shares + before[end..] and are_whole_blocks(before, source)
  require every mark in marks { mark.start < mark.end }
  require every i in 1..shares.size { not is_in_a_mark(shares[i].start, marks) }

  claim keep_units_and_marks(fetches, before, marks, source)

  chain = before[first..end]
  chain_is_one_range(shares)
  chain_is_one_range(chain)
  prove every mark in marks {
    if ranges.is_inside_one(mark, chain) {
      ranges.holds(shares, mark.start) and ranges.is_inside_one(mark, shares)
    }
  }
}

proof fn one_more_chain_is_evened(
  fetches: [Range],
  before: [Range],
  given: [Range],
  first: Int,
  end: Int,
  marks: [Range],
  source: Source,
  short_pairs: ShortPairs,
) {
  require is_chain(given, first, end) and fetches.size == given.size and before.size == given.size
  require each_chain_moves_or_stays(before, given, first, marks, source, short_pairs)
  require are_unchanged(fetches, before, 0, first)
  require chain_moves_or_stays(fetches, given, first, end, marks, source, short_pairs)
  claim each_chain_moves_or_stays(fetches, given, end, marks, source, short_pairs)

  // Chains don't share fetches.
  prove every other in 0..end {
    every other_end in 0..=given.size {
      if is_chain(given, other, other_end) {
        other_end <= first or (other == first and other_end == end)
      }
    }
  }
}

proof fn same_units_serve(fetches: [Range], before: [Range], wanted: [Range], source: Source) {
  require would_serve(before, wanted, source)
  require every fetch in fetches {
    is_aligned(fetch, source) and size_of(fetch) <= source.max_fetch_size
  }

  require every position: Int {
    ranges.holds(fetches, position) == ranges.holds(before, position)
  }

  claim would_serve(fetches, wanted, source)

  ranges.stays_clear(before, source.forbidden, fetches, source.forbidden)
}

proof fn evened_are_as_good(
  fetches: [Range],
  before: [Range],
  marks: [Range],
  wanted: [Range],
  source: Source,
) {
  require keep_units_and_marks(fetches, before, marks, source)
  require would_serve_marks(before, marks, wanted, source) and stop_at_last_block(before, source)
  claim would_serve_marks(fetches, marks, wanted, source) and stop_at_last_block(fetches, source)
  claim total_cost(fetches, source) == total_cost(before, source)

  cost_follows_from_size(fetches, source)
  cost_follows_from_size(before, source)
  same_units_serve(fetches, before, wanted, source)
  prove every fetch in fetches {
    ranges.holds(fetches, fetch.end - 1) and ranges.holds(before, fetch.end - 1)
  }
}
