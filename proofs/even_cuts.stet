// Why a plan still keeps the rules once its cuts are moved.
part of readplan

spec fn are_whole_blocks(fetches: [Range], source: Source) -> Bool {
  every fetch in fetches { fetch.start < fetch.end and is_aligned(fetch, source) }
}

spec fn is_linked(chain: [Range]) -> Bool {
  chain.size > 0 and every i in 1..chain.size { chain[i - 1].end == chain[i].start }
}

// Whether the shares are a chain with the same start, end and count, and no longer a fetch.
spec fn can_replace(shares: [Range], chain: [Range], source: Source) -> Bool {
  is_linked(shares)
    and is_linked(chain)
    and are_whole_blocks(shares, source)
    and sharing_of(shares, 0, shares.size) == sharing_of(chain, 0, chain.size)
    and every share in shares {
      any fetch in chain { size_of(share) <= size_of(fetch) }
    }
}

spec fn keep_units_and_marks(
  fetches: [Range],
  before: [Range],
  marks: [Range],
  source: Source,
) -> Bool {
  read_the_same(fetches, before) and are_whole_blocks(fetches, source) and every mark in marks {
    if ranges.is_inside_one(mark, before) { ranges.is_inside_one(mark, fetches) }
  }
}

// Whether the only changes are to where two fetches meet, and none of those moved into a mark.
spec fn only_cuts_moved(fetches: [Range], before: [Range], marks: [Range]) -> Bool {
  fetches.size == before.size and every i, fetch in fetches {
    follows_on(fetches, i) == follows_on(before, i)
      and (fetch.start == before[i].start
        or (follows_on(before, i) and not is_in_a_mark(fetch.start, marks)))
      and (fetch.end == before[i].end
        or (follows_on(before, i + 1) and not is_in_a_mark(fetch.end, marks)))
  }
}

proof fn chain_is_one_range(chain: [Range]) {
  require is_linked(chain)

  spec start = chain[0].start
  spec end = chain[chain.size - 1].end
  claim ranges.total_size(chain) == end - start
  claim every fetch in chain { start <= fetch.start and fetch.end <= end }
  claim every position: Int { ranges.holds(chain, position) == (start <= position < end) }

  decreases chain.size

  if chain.size > 1 { chain_is_one_range(chain[..chain.size - 1]) }
}

proof fn chain_size_is_between(chain: [Range], least: Int, most: Int) {
  require is_linked(chain) and every fetch in chain { least <= size_of(fetch) <= most }
  claim chain.size * least <= chain[chain.size - 1].end - chain[0].start <= chain.size * most
  decreases chain.size

  if chain.size > 1 { chain_size_is_between(chain[..chain.size - 1], least, most) }
}

// Whether there are whole blocks to share, and at least one for each fetch.
spec fn can_be_shared(sharing: Sharing, block_size: Int) -> Bool {
  block_size > 0
    and sharing.count > 0
    and sharing.start >= 0
    and sharing.start % block_size == 0
    and sharing.end % block_size == 0
    and sharing.count * block_size <= sharing.end - sharing.start
}

proof fn even_cuts_span(chain: [Range], source: Source) {
  require is_linked(chain) and are_whole_blocks(chain, source)

  spec sharing = sharing_of(chain, 0, chain.size)
  spec largest = even_cut(sharing, 1, source.block_size) - sharing.start
  claim can_be_shared(sharing, source.block_size)
  claim even_cut(sharing, 0, source.block_size) == sharing.start
  claim even_cut(sharing, chain.size, source.block_size) == sharing.end
  claim any fetch in chain { largest <= size_of(fetch) }

  chain_size_is_between(chain, source.block_size, Int.max_value())
  outer_even_cuts(sharing, source.block_size)

  // If every fetch were a block shorter than the largest share, they wouldn't add up to the chain.
  if every fetch in chain { size_of(fetch) < largest } {
    prove every fetch in chain { size_of(fetch) <= largest - source.block_size } by {
      sizes_differ_by_blocks(fetch, largest, source)
    }

    chain_size_is_between(chain, 0, largest - source.block_size)
  }
}

proof fn sizes_differ_by_blocks(fetch: Range, size: Int, source: Source) {
  require is_aligned(fetch, source) and size % source.block_size == 0
  claim if size_of(fetch) < size { size_of(fetch) + source.block_size <= size }
  claim if size_of(fetch) > size { size_of(fetch) - source.block_size >= size }
}

proof fn outer_even_cuts(sharing: Sharing, block_size: Int) {
  require can_be_shared(sharing, block_size)

  spec largest = even_cut(sharing, 1, block_size) - sharing.start
  claim even_cut(sharing, 0, block_size) == sharing.start
  claim even_cut(sharing, sharing.count, block_size) == sharing.end
  claim largest % block_size == 0
  claim sharing.count * (largest - block_size) < sharing.end - sharing.start
}

proof fn next_even_cut(sharing: Sharing, taken: Int, block_size: Int) {
  require can_be_shared(sharing, block_size) and 0 <= taken < sharing.count

  spec blocks = (sharing.end - sharing.start) / block_size
  spec cut = even_cut(sharing, taken, block_size)
  spec next = even_cut(sharing, taken + 1, block_size)
  claim next
    == cut
      + blocks / sharing.count * block_size
      + if taken < blocks % sharing.count { block_size } else { 0 }
  claim sharing.start <= cut < next <= sharing.end
  claim cut % block_size == 0 and next % block_size == 0
  claim next - cut <= even_cut(sharing, 1, block_size) - sharing.start
}

spec fn can_be_widened(marks: [Range], source: Source) -> Bool {
  every mark in marks { mark.start < mark.end and not is_too_far(mark, source) }
}

// Whether a range is all of a mark's blocks but their first position.
spec fn is_inside_of(inside: Range, mark: Range, source: Source) -> Bool {
  mark.start < mark.end
    and inside.start - 1 == ranges.blocks_start(mark, source.block_size)
    and inside.end == ranges.blocks_end(mark, source.block_size)
}

spec fn are_insides(runs: [Range], marks: [Range], source: Source) -> Bool {
  ranges.are_runs(runs)
    and (every run in runs {
      is_boundary(run.start - 1, source) and is_boundary(run.end, source)
    })
    and every cut: Int {
      if is_boundary(cut, source) { ranges.holds(runs, cut) == is_in_a_mark(cut, marks) }
    }
}

proof fn merged_are_insides(runs: [Range], insides: [Range], marks: [Range], source: Source) {
  require insides.size == marks.size
    and every i, inside in insides { is_inside_of(inside, marks[i], source) }
  require ranges.are_runs(runs)
  require every position: Int {
    ranges.holds(runs, position) == ranges.holds(insides, position)
  }

  require every run in runs {
    (any inside in insides { inside.start == run.start })
      and any inside in insides { inside.end == run.end }
  }

  claim are_insides(runs, marks, source)

  prove every cut: Int {
    if is_boundary(cut, source) { ranges.holds(runs, cut) == is_in_a_mark(cut, marks) }
  }
}

proof fn moved_back_to_start(cut: Int, index: Int, runs: [Range], marks: [Range], source: Source) {
  require are_insides(runs, marks, source) and 0 <= index < runs.size
  require is_boundary(cut, source) and runs[index].start - 1 <= cut < runs[index].end
  claim moved_back(cut, marks, source) == runs[index].start - 1
  decreases cut + 1

  // Runs don't touch, so no other holds the position before this one.
  prove ranges.holds(runs, cut) == (cut >= runs[index].start)

  if cut >= runs[index].start {
    moved_back_to_start(cut - source.block_size, index, runs, marks, source)
  }
}

proof fn moved_on_to_end(cut: Int, index: Int, runs: [Range], marks: [Range], source: Source) {
  require are_insides(runs, marks, source) and 0 <= index < runs.size
  require is_boundary(cut, source) and runs[index].start <= cut <= runs[index].end
  claim moved_on(cut, marks, source) == runs[index].end
  decreases runs[index].end - cut

  // Nor does any other hold the position after it.
  prove ranges.holds(runs, cut) == (cut < runs[index].end)

  if cut < runs[index].end {
    moved_on_to_end(cut + source.block_size, index, runs, marks, source)
  }
}

// `next` is the first of the runs that ends after the even cut.
proof fn cut_leaves_its_run(
  sharing: Sharing,
  taken: Int,
  next: Int,
  runs: [Range],
  marks: [Range],
  source: Source,
) {
  spec cut = even_cut(sharing, taken, source.block_size)

  require are_insides(runs, marks, source)
    and taken > 0
    and 0 <= cut <= Int.max_value()
    and is_boundary(cut, source)
  require 0 <= next <= runs.size and (next == runs.size or cut < runs[next].end)
  require every k in 0..next { runs[k].end <= cut }

  spec moved = moved_cut(sharing, taken, marks, source)
  claim if taken < sharing.count and next < runs.size and runs[next].start <= cut {
    moved == nearer_side(cut, runs[next])
  } else {
    moved == cut
  }

  if next < runs.size and runs[next].start <= cut {
    moved_back_to_start(cut, next, runs, marks, source)
    moved_on_to_end(cut, next, runs, marks, source)
  }
}

spec fn two_fit_in_one(chain: [Range], source: Source) -> Bool {
  any i in 1..chain.size { not outrun_a_fetch(chain, i, source) }
}

proof fn moved_cut_is_clear(sharing: Sharing, taken: Int, marks: [Range], source: Source) {
  require can_be_shared(sharing, source.block_size) and 0 <= taken <= sharing.count

  spec moved = moved_cut(sharing, taken, marks, source)
  claim is_boundary(moved, source)
  claim if taken == 0 { moved == sharing.start }
  claim if taken == sharing.count { moved == sharing.end }
  claim if 0 < taken < sharing.count { not is_in_a_mark(moved, marks) }

  if taken < sharing.count { next_even_cut(sharing, taken, source.block_size) }
}

proof fn moved_shares_are_fit(shares: [Range], chain: [Range], marks: [Range], source: Source) {
  require is_linked(chain) and are_whole_blocks(chain, source) and shares.size == chain.size

  spec sharing = sharing_of(chain, 0, chain.size)
  spec are_moved = can_be_moved(chain, 0, chain.size, marks, source)
    and are_moved_shares(shares, 0, sharing, marks, source)
  claim if are_moved { can_replace(shares, chain, source) }
  claim if are_moved {
    every i in 1..shares.size { not is_in_a_mark(shares[i].start, marks) }
  }

  claim if are_moved {
    two_fit_in_one(shares, source) == would_get_short_pair(sharing, marks, source)
  }

  if are_moved {
    even_cuts_span(chain, source)
    moved_cut_is_clear(sharing, 0, marks, source)
    moved_cut_is_clear(sharing, chain.size, marks, source)
    prove every i, share in shares {
      is_aligned(share, source)
        and size_of(share) == moved_size(sharing, i, marks, source)
        and (i == 0 or not is_in_a_mark(share.start, marks))
    } by {
      moved_cut_is_clear(sharing, i, marks, source)
      moved_cut_is_clear(sharing, i + 1, marks, source)
    }
  }
}

// If no block boundary is inside a mark, the moved cuts are the even ones.
proof fn no_marks_move_nothing(chain: [Range], marks: [Range], source: Source) {
  require is_linked(chain) and are_whole_blocks(chain, source)

  spec sharing = sharing_of(chain, 0, chain.size)
  claim if are_insides([], marks, source) {
    can_be_moved(chain, 0, chain.size, marks, source) and every taken in 0..=chain.size {
      moved_cut(sharing, taken, marks, source) == even_cut(sharing, taken, source.block_size)
    }
  }

  if are_insides([], marks, source) {
    even_cuts_span(chain, source)
    prove every taken in 0..=chain.size {
      moved_cut(sharing, taken, marks, source) == even_cut(sharing, taken, source.block_size)
    } by {
      if 0 < taken < chain.size { cut_leaves_its_run(sharing, taken, 0, [], marks, source) }
    }

    prove every taken in 0..chain.size {
      0
        < moved_size(sharing, taken, marks, source)
        <= even_cut(sharing, 1, source.block_size) - sharing.start
    } by {
      next_even_cut(sharing, taken, source.block_size)
    }
  }
}

proof fn chain_stands_alone(
  chain: [Range],
  fetches: [Range],
  first: Int,
  end: Int,
  marks: [Range],
  source: Source,
) {
  require is_chain(fetches, first, end) and chain == fetches[first..end]
  claim is_linked(chain) and sharing_of(chain, 0, chain.size) == sharing_of(fetches, first, end)
  claim can_be_moved(chain, 0, chain.size, marks, source)
    == can_be_moved(fetches, first, end, marks, source)
}

proof fn shares_keep_units_and_marks(
  fetches: [Range],
  before: [Range],
  shares: [Range],
  first: Int,
  marks: [Range],
  source: Source,
) {
  spec end = first + shares.size

  require 0 <= first and end <= before.size and can_replace(shares, before[first..end], source)
  require fetches == before[..first] + shares + before[end..] and are_whole_blocks(before, source)
  require every mark in marks { mark.start < mark.end }
  require every i in 1..shares.size { not is_in_a_mark(shares[i].start, marks) }

  claim keep_units_and_marks(fetches, before, marks, source)

  chain = before[first..end]
  chain_is_one_range(shares)
  chain_is_one_range(chain)
  prove every mark in marks {
    if ranges.is_inside_one(mark, chain) {
      ranges.holds(shares, mark.start) and ranges.is_inside_one(mark, shares)
    }
  }
}

proof fn one_more_chain_is_evened(
  fetches: [Range],
  before: [Range],
  given: [Range],
  first: Int,
  end: Int,
  marks: [Range],
  source: Source,
  short_pairs: ShortPairs,
) {
  require is_chain(given, first, end) and fetches.size == given.size and before.size == given.size
  require each_chain_moves_or_stays(before, given, first, marks, source, short_pairs)
  require are_unchanged(fetches, before, 0, first)
  require chain_moves_or_stays(fetches, given, first, end, marks, source, short_pairs)
  claim each_chain_moves_or_stays(fetches, given, end, marks, source, short_pairs)

  // Chains don't share fetches.
  prove every other in 0..end {
    every other_end in 0..=given.size {
      if is_chain(given, other, other_end) {
        other_end <= first or (other == first and other_end == end)
      }
    }
  }
}

proof fn same_units_serve(fetches: [Range], before: [Range], wanted: [Range], source: Source) {
  require would_serve(before, wanted, source)
  require every fetch in fetches {
    is_aligned(fetch, source) and size_of(fetch) <= source.max_fetch_size
  }

  require every position: Int {
    ranges.holds(fetches, position) == ranges.holds(before, position)
  }

  claim would_serve(fetches, wanted, source)

  ranges.stays_clear(before, source.forbidden, fetches, source.forbidden)
}

proof fn evened_are_as_good(
  fetches: [Range],
  before: [Range],
  marks: [Range],
  wanted: [Range],
  source: Source,
) {
  require keep_units_and_marks(fetches, before, marks, source)
  require would_serve_marks(before, marks, wanted, source) and stop_at_last_block(before, source)
  claim would_serve_marks(fetches, marks, wanted, source) and stop_at_last_block(fetches, source)
  claim total_cost(fetches, source) == total_cost(before, source)

  cost_follows_from_size(fetches, source)
  cost_follows_from_size(before, source)
  same_units_serve(fetches, before, wanted, source)
  prove every fetch in fetches {
    ranges.holds(fetches, fetch.end - 1) and ranges.holds(before, fetch.end - 1)
  }
}

// The index of the first fetch of the chain that this one is in, and the index after its last.
spec fn chain_from(fetches: [Range], index: Int) -> Int {
  require 0 <= index < fetches.size
  claim 0 <= result <= index and not follows_on(fetches, result)
  claim every i in result + 1..=index { follows_on(fetches, i) }
  decreases index

  if follows_on(fetches, index) { chain_from(fetches, index - 1) } else { index }
}

spec fn chain_until(fetches: [Range], index: Int) -> Int {
  require 0 <= index < fetches.size
  claim index < result <= fetches.size and not follows_on(fetches, result)
  claim every i in index + 1..result { follows_on(fetches, i) }
  decreases fetches.size - index

  if follows_on(fetches, index + 1) { chain_until(fetches, index + 1) } else { index + 1 }
}

// Whether the fetch with this index and the one before it reach further than one fetch could.
spec fn outrun_a_fetch(fetches: [Range], index: Int, source: Source) -> Bool {
  0 < index < fetches.size and fetches[index].end - fetches[index - 1].start > source.max_fetch_size
}

spec fn last_two_shares_are_short(sharing: Sharing, source: Source) -> Bool {
  sharing.count >= 2
    and sharing.end - even_cut(sharing, sharing.count - 2, source.block_size)
      <= source.max_fetch_size
}

proof fn last_two_shares_are_smallest(sharing: Sharing, taken: Int, block_size: Int) {
  require can_be_shared(sharing, block_size) and 0 < taken < sharing.count
  claim even_cut(sharing, taken + 1, block_size) - even_cut(sharing, taken - 1, block_size)
    >= sharing.end - even_cut(sharing, sharing.count - 2, block_size)

  outer_even_cuts(sharing, block_size)
  next_even_cut(sharing, taken - 1, block_size)
}

proof fn long_shares_outrun_a_fetch(
  fetches: [Range],
  before: [Range],
  first: Int,
  end: Int,
  index: Int,
  source: Source,
) {
  require is_chain(before, first, end) and are_whole_blocks(before, source) and first < index < end

  spec sharing = sharing_of(before, first, end)
  claim if are_shares(fetches, first, sharing, source)
      and not last_two_shares_are_short(sharing, source) {
    outrun_a_fetch(fetches, index, source)
  }

  even_cuts_span(before[first..end], source)
  last_two_shares_are_smallest(sharing, index - first, source.block_size)
}

// A chain that's cut from the left needs all of its fetches, so no two of its shares fit in one.
proof fn full_chain_has_long_shares(chain: [Range], source: Source) {
  require is_linked(chain) and are_whole_blocks(chain, source) and are_cut_from_left(chain, source)
  require every fetch in chain { size_of(fetch) <= source.max_fetch_size }

  spec sharing = sharing_of(chain, 0, chain.size)
  claim not last_two_shares_are_short(sharing, source)

  if chain.size >= 2 {
    longest = source.max_fetch_size / source.block_size * source.block_size
    full = chain[..chain.size - 1]
    prove every i, fetch in full { longest <= size_of(fetch) } by {
      prove chain[i].end == chain[i + 1].start and is_full(fetch, source)
    }

    prove every fetch in chain { size_of(fetch) <= longest }

    chain_size_is_between(full, longest, longest)
    sizes_differ_by_blocks(chain[chain.size - 1], 0, source)
    even_cuts_span(chain, source)
    even_cut_is_at_most(sharing, chain.size - 2, longest, source.block_size)
  }
}

proof fn even_cut_is_at_most(sharing: Sharing, taken: Int, most: Int, block_size: Int) {
  require can_be_shared(sharing, block_size) and 0 <= taken <= sharing.count
  require even_cut(sharing, 1, block_size) - sharing.start <= most
  claim even_cut(sharing, taken, block_size) <= sharing.start + taken * most
  decreases taken

  if taken > 0 { even_cut_is_at_most(sharing, taken - 1, most, block_size) }
}

proof fn unmarked_chain_is_shared(
  fetches: [Range],
  before: [Range],
  first: Int,
  end: Int,
  source: Source,
) {
  require is_chain(before, first, end) and are_whole_blocks(before, source)
  require each_chain_moves_or_stays(fetches, before, before.size, [], source, :allow_short_pairs)
  claim are_shares(fetches, first, sharing_of(before, first, end), source)

  no_marks_move_nothing(before[first..end], [], source)
}

proof fn evened_stay_in_order(fetches: [Range], before: [Range], source: Source) {
  require are_in_order(before) and are_cut_from_left(before, source)
  require every fetch in before { is_legal(fetch, source) }
  require each_chain_moves_or_stays(fetches, before, fetches.size, [], source, :allow_short_pairs)
  require only_cuts_moved(fetches, before, []) and are_whole_blocks(fetches, source)
  claim are_in_order(fetches) and cannot_be_joined(fetches, source)
  claim every first in 0..before.size {
    every end in 0..=before.size {
      if is_chain(before, first, end) {
        are_shares(fetches, first, sharing_of(before, first, end), source)
      }
    }
  } by {
    unmarked_chain_is_shared(fetches, before, first, end, source)
  }

  prove every i in 1..fetches.size { fetches[i - 1].end <= fetches[i].start }

  prove every i in 1..fetches.size {
    if follows_on(before, i) { outrun_a_fetch(fetches, i, source) }
  } by {
    first = chain_from(before, i)
    end = chain_until(before, i)
    full_chain_has_long_shares(before[first..end], source)
    unmarked_chain_is_shared(fetches, before, first, end, source)
    long_shares_outrun_a_fetch(fetches, before, first, end, i, source)
  }
}

// The rest is for plans with marks, whose fetches may overlap.

// `are_best` only compares fetches with rivals that a List can hold, so a lemma that builds a rival
// has to require this. The package's own proof finds it unasked, but a caller's doesn't.
spec fn fit_in_a_list(fetches: [Range]) -> Bool { fetches.size <= 1 << 48 }

// Neighbors only overlap where a mark is in the way of every cut. Otherwise they could meet there,
// and read fewer units.
proof fn overlap_is_marked(
  fetches: [Range],
  index: Int,
  cut: Int,
  marks: [Range],
  wanted: [Range],
  source: Source,
) {
  require are_best(fetches, marks, wanted, source) and fit_in_a_list(fetches)
  require 0 < index < fetches.size and cut % source.block_size == 0

  spec earlier = fetches[index - 1]
  spec later = fetches[index]
  spec is_in_overlap = later.start < earlier.end and later.start <= cut <= earlier.end
  claim if is_in_overlap { is_in_a_mark(cut, marks) }

  if is_in_overlap and not is_in_a_mark(cut, marks) {
    left = Range { start: earlier.start, end: cut }
    right = Range { start: cut, end: later.end }
    others = fetches.with_item_at(index - 1, left).with_item_at(index, right)

    // A mark that was in either fetch is on one side of the cut, so it's in one of these.
    prove others[index - 1] == left and others[index] == right
    prove every mark in marks { ranges.is_inside_one(mark, others) }
    same_units_serve(others, fetches, wanted, source)

    // The others would do and read fewer units, so the fetches wouldn't be the best.
    prove would_serve_marks(others, marks, wanted, source)
      and ranges.total_size(others) < ranges.total_size(fetches)
    fewer_cost_no_more(others, fetches, source)
  }
}

// If two of the best fetches could be joined, that would save neither a unit nor any cost.
proof fn joining_saves_nothing(
  fetches: [Range],
  i: Int,
  j: Int,
  marks: [Range],
  wanted: [Range],
  source: Source,
) {
  require are_best(fetches, marks, wanted, source) and fit_in_a_list(fetches)
  require 0 <= i < j < fetches.size
  require fetches[j].start <= fetches[i].end
    and fetches[j].end - fetches[i].start <= source.max_fetch_size
  claim fetches[i].end == fetches[j].start and source.cost_per_fetch == 0

  both = Range { start: fetches[i].start, end: fetches[j].end }
  others = fetches.with_item_at(i, both).without(j)
  prove others[i] == both

  // The rest are kept, so each of the fetches is inside one of the others.
  prove every k, fetch in fetches {
    k == i or k == j or others[if k < j { k } else { k - 1 }] == fetch
  }

  prove every fetch in fetches { ranges.is_inside_one(fetch, others) }
  same_units_serve(others, fetches, wanted, source)
  prove would_serve_marks(others, marks, wanted, source)
  prove ranges.total_size(others)
    == ranges.total_size(fetches) - (fetches[i].end - fetches[j].start)

  // The others save the cost of one fetch, and of the units that the two had in common.
  cost_follows_from_size(fetches, source)
  cost_follows_from_size(others, source)
}

proof fn evened_stay_best(
  fetches: [Range],
  before: [Range],
  marks: [Range],
  wanted: [Range],
  source: Source,
) {
  require are_best(before, marks, wanted, source) and fit_in_a_list(before)
  require keep_units_and_marks(fetches, before, marks, source)
    and only_cuts_moved(fetches, before, marks)
  claim are_best(fetches, marks, wanted, source) and gain_nothing_by_joining(fetches, source)
  claim total_cost(fetches, source) == total_cost(before, source)

  evened_are_as_good(fetches, before, marks, wanted, source)

  // No cut has moved into a mark, so none has moved into a neighbor that overlaps its chain.
  prove every i in 1..fetches.size {
    fetches[i - 1].start < fetches[i].start and fetches[i - 1].end < fetches[i].end
  } by {
    // The new cuts are between blocks, as the lemma needs.
    prove is_aligned(fetches[i - 1], source) and is_aligned(fetches[i], source)
    overlap_is_marked(before, i, fetches[i - 1].start, marks, wanted, source)
    overlap_is_marked(before, i, fetches[i].end, marks, wanted, source)
  }

  prove every j, fetch in fetches {
    every i in 0..j {
      if fetch.start <= fetches[i].end and fetch.end - fetches[i].start <= source.max_fetch_size {
        fetches[i].end == fetch.start and source.cost_per_fetch == 0
      }
    }
  } by {
    joining_saves_nothing(fetches, i, j, marks, wanted, source)
  }
}

proof fn long_cannot_be_joined(fetches: [Range], before: [Range], marks: [Range], source: Source) {
  require cannot_be_joined(before, source) and are_whole_blocks(before, source)
  require each_chain_moves_or_stays(
    fetches, before, fetches.size, marks, source, :avoid_short_pairs,
  ) and only_cuts_moved(fetches, before, marks)
  require are_staggered(fetches) and gain_nothing_by_joining(fetches, source)
  claim cannot_be_joined(fetches, source)

  prove every i in 1..fetches.size {
    if follows_on(before, i) { outrun_a_fetch(fetches, i, source) }
  } by {
    first = chain_from(before, i)
    end = chain_until(before, i)
    prove is_chain(before, first, end)
      and chain_moves_or_stays(fetches, before, first, end, marks, source, :avoid_short_pairs)
  }
}
