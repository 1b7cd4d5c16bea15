// Why a plan's pieces are right and few, and its cost fits in an i128.
part of readplan

spec fn is_filled_in(
  outcome: Outcome,
  screened: Outcome,
  request: Range,
  fetches: [Range],
) -> Bool {
  if screened is not :pieces(_) { return outcome == screened }
  outcome is :pieces(pieces) and make_up(pieces, request.start, request.end, fetches)
}

// Whether the index is that of the last fetch that starts by this one's end.
spec fn is_successor(index: Int, fetch: Range, fetches: [Range]) -> Bool {
  every i, other in fetches { (i <= index) == (other.start <= fetch.end) }
}

spec fn are_successors(successors: [Size], fetches: [Range]) -> Bool {
  successors.size == fetches.size and every i, fetch in fetches {
    successors[i] < fetches.size and is_successor(successors[i], fetch, fetches)
  }
}

spec fn can_be_cut(fetches: [Range], successors: Successors) -> Bool {
  are_staggered(fetches) and match successors {
    :next_fetch => are_in_order(fetches)
    :listed(indexes) => are_successors(indexes, fetches)
  }
}

// Of three pieces in a row, the second's fetch starts after the first piece does, and touches the
// third's. Those two wouldn't fit in one fetch, so the three hold more than one does.
proof fn three_pieces_outrun_a_fetch(
  pieces: [Piece],
  range: Range,
  fetches: [Range],
  source: Source,
  threes: Int,
) {
  require make_up(pieces, range.start, range.end, fetches)
  require cannot_be_joined(fetches, source) and 0 <= 3 * threes < pieces.size

  spec piece = pieces[3 * threes]
  claim range.start + threes * source.max_fetch_size <= fetches[piece.fetch].start + piece.start

  decreases threes

  if threes > 0 {
    three_pieces_outrun_a_fetch(pieces, range, fetches, source, threes - 1)

    // This is the argument above, for the three pieces before this one.
    prove fetches[pieces[3 * threes - 1].fetch].end - fetches[pieces[3 * threes - 2].fetch].start
      > source.max_fetch_size
  }
}

proof fn three_pieces_for_each_fetch(
  pieces: [Piece],
  range: Range,
  fetches: [Range],
  source: Source,
) {
  require source.max_fetch_size >= source.block_size and not is_refused(range, source)
  require make_up(pieces, range.start, range.end, fetches)
  require cannot_be_joined(fetches, source)
  claim pieces.size <= 3 * (splits_alone(range, source) + 1)

  if pieces.size > 3 {
    threes = (pieces.size - 1) / 3
    three_pieces_outrun_a_fetch(pieces, range, fetches, source, threes)
    blocks = (range.end - 1) / source.block_size + 1 - range.start / source.block_size
    prove threes * source.prices().longest < blocks * source.block_size
  }
}

proof fn unjoinable_keep_piece_limit(
  outcomes: [Outcome],
  wanted: [Range],
  fetches: [Range],
  source: Source,
) {
  require source.max_fetch_size >= source.block_size and outcomes.size == wanted.size
  require every index, request in wanted { is_right(outcomes[index], request, fetches, source) }
  claim if cannot_be_joined(fetches, source) { keep_piece_limit(outcomes, wanted, source) }

  if cannot_be_joined(fetches, source) {
    prove every index, request in wanted {
      if outcomes[index] is :pieces(pieces) {
        pieces.size <= 3 * (splits_alone(request, source) + 1)
      }
    } by {
      if outcomes[index] is :pieces(pieces) {
        three_pieces_for_each_fetch(pieces, request, fetches, source)
      }
    }
  }
}

proof fn sizes_fit(fetches: [Range]) {
  require are_in_order(fetches)
  claim fetches.sum(fetch => fetch.size()) <= (fetches.last()?.end else 0)
  decreases fetches.size

  if fetches.size > 0 { sizes_fit(fetches[..fetches.size - 1]) }
}

proof fn cost_follows_from_size(fetches: [Range], source: Source) {
  claim total_cost(fetches, source)
    == source.cost_per_fetch * fetches.size + source.cost_per_unit * ranges.total_size(fetches)
  claim 0 <= ranges.total_size(fetches) <= fetches.size * Int.max_value()
  decreases fetches.size

  if fetches.size > 0 { cost_follows_from_size(fetches[..fetches.size - 1], source) }
}

proof fn cost_fits(fetches: [Range], source: Source) {
  require are_in_order(fetches) and fetches.size <= Int.max_value()
  claim total_cost(fetches, source) <= i128.max_value()

  sizes_fit(fetches)
  cost_follows_from_size(fetches, source)
}
