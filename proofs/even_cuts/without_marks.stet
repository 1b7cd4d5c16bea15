// Why evening out a plan without marks never makes a short pair, so it keeps the limit on pieces.
// `evened_stay_in_order` is the conclusion.
part of readplan

spec fn last_two_shares_are_short(sharing: Sharing, source: Source) -> Bool {
  sharing.count >= 2
    and sharing.end - even_cut(sharing, sharing.count - 2, source.block_size)
      <= source.max_fetch_size
}

proof fn last_two_shares_are_smallest(sharing: Sharing, taken: Int, block_size: Int) {
  require can_be_shared(sharing, block_size) and 0 < taken < sharing.count
  claim even_cut(sharing, taken + 1, block_size) - even_cut(sharing, taken - 1, block_size)
    >= sharing.end - even_cut(sharing, sharing.count - 2, block_size)

  outer_even_cuts(sharing, block_size)
  next_even_cut(sharing, taken - 1, block_size)
}

proof fn long_shares_outrun_a_fetch(
  fetches: [Range],
  before: [Range],
  first: Int,
  end: Int,
  index: Int,
  source: Source,
) {
  require is_chain(before, first, end) and are_whole_blocks(before, source) and first < index < end

  spec sharing = sharing_of(before, first, end)
  claim if are_shares(fetches, first, sharing, source)
      and not last_two_shares_are_short(sharing, source) {
    outrun_a_fetch(fetches, index, source)
  }

  even_cuts_span(before[first..end], source)
  last_two_shares_are_smallest(sharing, index - first, source.block_size)
}

proof fn even_cut_is_at_most(sharing: Sharing, taken: Int, most: Int, block_size: Int) {
  require can_be_shared(sharing, block_size) and 0 <= taken <= sharing.count
  require even_cut(sharing, 1, block_size) - sharing.start <= most
  claim even_cut(sharing, taken, block_size) <= sharing.start + taken * most
  decreases taken

  if taken > 0 { even_cut_is_at_most(sharing, taken - 1, most, block_size) }
}

// A chain that's cut from the left needs all of its fetches, so no two of its shares fit in one.
proof fn full_chain_has_long_shares(chain: [Range], source: Source) {
  require is_linked(chain) and are_whole_blocks(chain, source) and are_cut_from_left(chain, source)
  require every fetch in chain { size_of(fetch) <= source.max_fetch_size }

  spec sharing = sharing_of(chain, 0, chain.size)
  claim not last_two_shares_are_short(sharing, source)

  if chain.size >= 2 {
    longest = source.max_fetch_size / source.block_size * source.block_size
    full = chain[..chain.size - 1]
    prove every i, fetch in full { longest <= size_of(fetch) } by {
      prove chain[i].end == chain[i + 1].start and is_full(fetch, source)
    }

    prove every fetch in chain { size_of(fetch) <= longest }

    chain_size_is_between(full, longest, longest)
    sizes_differ_by_blocks(chain[chain.size - 1], 0, source)
    even_cuts_span(chain, source)
    even_cut_is_at_most(sharing, chain.size - 2, longest, source.block_size)
  }
}

proof fn unmarked_chain_is_shared(
  fetches: [Range],
  before: [Range],
  first: Int,
  end: Int,
  source: Source,
) {
  require is_chain(before, first, end) and are_whole_blocks(before, source)
  require each_chain_moves_or_stays(fetches, before, before.size, [], source, :allow_short_pairs)
  claim are_shares(fetches, first, sharing_of(before, first, end), source)

  no_marks_move_nothing(before[first..end], [], source)
}

proof fn evened_stay_in_order(fetches: [Range], before: [Range], source: Source) {
  require are_in_order(before) and are_cut_from_left(before, source)
  require every fetch in before { is_legal(fetch, source) }
  require each_chain_moves_or_stays(fetches, before, fetches.size, [], source, :allow_short_pairs)
  require only_cuts_moved(fetches, before, []) and are_whole_blocks(fetches, source)
  claim are_in_order(fetches) and cannot_be_joined(fetches, source)
  claim every first in 0..before.size {
    every end in 0..=before.size {
      if is_chain(before, first, end) {
        are_shares(fetches, first, sharing_of(before, first, end), source)
      }
    }
  } by {
    unmarked_chain_is_shared(fetches, before, first, end, source)
  }

  prove every i in 1..fetches.size { fetches[i - 1].end <= fetches[i].start }

  prove every i in 1..fetches.size {
    if follows_on(before, i) { outrun_a_fetch(fetches, i, source) }
  } by {
    first = chain_from(before, i)
    end = chain_until(before, i)
    full_chain_has_long_shares(before[first..end], source)
    unmarked_chain_is_shared(fetches, before, first, end, source)
    long_shares_outrun_a_fetch(fetches, before, first, end, i, source)
  }
}
