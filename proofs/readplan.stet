// Why a plan keeps the rules.
part of readplan

spec fn all_aligned(list: [Range], source: Source) -> Bool {
  every range in list { is_aligned(range, source) }
}

// Whether the runs hold just the positions of the source's forbidden regions.
spec fn is_merged(forbidden: [Range], source: Source) -> Bool {
  ranges.are_runs(forbidden) and every position: Int {
    ranges.holds(forbidden, position) == ranges.holds(source.forbidden, position)
  }
}

// Whether an outcome is right, apart from its pieces.
spec fn is_screened(outcome: Outcome, request: Range, source: Source) -> Bool {
  match outcome {
    :pieces(_) => not is_refused(request, source)
    else => is_right(outcome, request, [], source)
  }
}

spec fn are_screened(outcomes: [Outcome], wanted: [Range], source: Source) -> Bool {
  outcomes.size == wanted.size
    and every index, request in wanted { is_screened(outcomes[index], request, source) }
}

spec fn is_filled_in(
  outcome: Outcome,
  screened: Outcome,
  request: Range,
  fetches: [Range],
) -> Bool {
  if screened is not :pieces(_) { return outcome == screened }
  outcome is :pieces(pieces) and make_up(pieces, request.start, request.end, fetches)
}

// A range's whole blocks hold it, and overlap a forbidden region just if it shares a block with
// one.
proof fn widening_is_exact(range: Range, source: Source) {
  spec start = ranges.blocks_start(range, source.block_size)
  spec end = ranges.blocks_end(range, source.block_size)
  claim start % source.block_size == 0 and end % source.block_size == 0
  claim if range.is_empty() { start == end } else { start <= range.start and range.end <= end }
  claim if is_aligned(range, source) { start == range.start and end == range.end }
  claim is_too_far(range, source) == (end > Int.max_value())
  claim touches_forbidden_block(range, source) == not ranges.is_clear(source.forbidden, start, end)
}

// Whether a range is the whole blocks of a request that may be fetched.
spec fn is_needed(blocks: Range, wanted: [Range], source: Source) -> Bool {
  any request in wanted {
    not is_refused(request, source) and is_widening(blocks, request, source)
  }
}

// Whether the ranges are the whole blocks of the requests that may be fetched.
spec fn are_needed(needed: [Range], wanted: [Range], source: Source) -> Bool {
  ranges.all_clear(needed, source.forbidden)
    and all_aligned(needed, source)
    and (every blocks in needed { is_needed(blocks, wanted, source) })
    and every request in wanted {
      is_refused(request, source) or any blocks in needed { is_widening(blocks, request, source) }
    }
}

spec fn is_widening(blocks: Range, request: Range, source: Source) -> Bool {
  blocks.start == ranges.blocks_start(request, source.block_size)
    and blocks.end == ranges.blocks_end(request, source.block_size)
}

proof fn needed_holds_requests(needed: [Range], wanted: [Range], source: Source) {
  require are_needed(needed, wanted, source)
  claim every request in wanted {
    is_refused(request, source) or request.is_empty() or ranges.is_inside_one(request, needed)
  }
}

proof fn alone_costs_its_price(request: Range, source: Source) {
  require source.max_fetch_size >= source.block_size

  spec start = ranges.blocks_start(request, source.block_size)
  spec end = ranges.blocks_end(request, source.block_size)
  claim cost_alone(request, source)
    == if is_refused(request, source) { 0 } else { groups.price(start, end, source.prices()) }

  if not request.is_empty() {
    blocks = last_block(request, source) + 1 - first_block(request, source)
    blocks_per_fetch = source.max_fetch_size / source.block_size
    scaling_keeps_count(blocks, blocks_per_fetch, source.block_size)
  }
}

// A request's splits can be counted in the units of its whole blocks, as well as in blocks.
proof fn splits_follow_from_size(request: Range, source: Source) {
  require source.max_fetch_size >= source.block_size

  spec start = ranges.blocks_start(request, source.block_size)
  spec end = ranges.blocks_end(request, source.block_size)
  claim if not request.is_empty() and not is_refused(request, source) {
    splits_alone(request, source) == (end - start).ceil_div(source.prices().longest) - 1
  }

  if not request.is_empty() {
    blocks = last_block(request, source) + 1 - first_block(request, source)
    scaling_keeps_count(blocks, source.max_fetch_size / source.block_size, source.block_size)
  }
}

proof fn scaling_keeps_count(size: Int, part: Int, scale: Int) {
  require part > 0 and scale > 0
  claim (size * scale).ceil_div(part * scale) == size.ceil_div(part)
}

proof fn first_fetch_price(start: Int, end: Int, prices: groups.Prices) {
  require start < end

  spec size = min(prices.longest, end - start)
  claim groups.price(start, end, prices)
    == prices.per_fetch + prices.per_unit * size + groups.price(start + size, end, prices)
}

proof fn legal_costs_its_price(fetches: [Range], source: Source) {
  require source.max_fetch_size >= source.block_size
  require every fetch in fetches { is_legal(fetch, source) }
  claim groups.total_price(fetches, source.prices()) <= total_cost(fetches, source)

  prices = source.prices()
  prove every fetch in fetches {
    groups.price(fetch.start, fetch.end, prices)
      <= source.cost_per_fetch + source.cost_per_unit * (fetch.end - fetch.start)
  } by {
    blocks = fetch.end / source.block_size - fetch.start / source.block_size
    prove fetch.end - fetch.start == blocks * source.block_size

    // A legal fetch is whole blocks, so it also fits the maximum once that's rounded down.
    prove fetch.end - fetch.start <= prices.longest
  }
}

proof fn serving_covers(fetches: [Range], needed: [Range], wanted: [Range], source: Source) {
  require would_serve(fetches, wanted, source)
  require every blocks in needed { is_needed(blocks, wanted, source) }
  claim groups.is_cover(fetches, needed, source.forbidden)

  // A fetch is aligned, so if it holds one position of a block, it holds them all.
  prove every request in wanted {
    start = ranges.blocks_start(request, source.block_size)
    end = ranges.blocks_end(request, source.block_size)
    every position in start..end {
      if not is_refused(request, source) { ranges.holds(fetches, position) }
    }
  }
}

// The last position of each fetch is in a group, which ends where a run does, and the last position
// of that run is in the blocks of a request that isn't past the end.
proof fn fetches_stop_at_last_block(
  wanted: [Range],
  needed: [Range],
  runs: [Range],
  chosen: [Range],
  fetches: [Range],
  source: Source,
) {
  require every blocks in needed { is_needed(blocks, wanted, source) }
  require every run in runs { ranges.holds(needed, run.end - 1) }
  require every group in chosen {
    any run in runs { run.end == group.end }
  }

  require every fetch in fetches { ranges.holds(chosen, fetch.end - 1) }
  claim stop_at_last_block(fetches, source)
}

proof fn sizes_fit(fetches: [Range]) {
  require are_in_order(fetches)
  claim fetches.sum(fetch => fetch.size()) <= (fetches.last()?.end else 0)
  decreases fetches.size

  if fetches.size > 0 { sizes_fit(fetches[..fetches.size - 1]) }
}

proof fn cost_follows_from_size(fetches: [Range], source: Source) {
  claim total_cost(fetches, source)
    == source.cost_per_fetch * fetches.size + source.cost_per_unit * ranges.total_size(fetches)
  claim 0 <= ranges.total_size(fetches) <= fetches.size * Int.max_value()
  decreases fetches.size

  if fetches.size > 0 { cost_follows_from_size(fetches[..fetches.size - 1], source) }
}

proof fn cost_fits(fetches: [Range], source: Source) {
  require are_in_order(fetches) and fetches.size <= Int.max_value()
  claim total_cost(fetches, source) <= i128.max_value()

  sizes_fit(fetches)
  cost_follows_from_size(fetches, source)
}
