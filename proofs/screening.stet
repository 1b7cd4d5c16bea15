// Why screening refuses the right requests, and counts the blocks, cost and splits of the others.
part of readplan

spec fn all_aligned(list: [Range], source: Source) -> Bool {
  every range in list { is_aligned(range, source) }
}

// Whether the runs hold just the positions of the source's forbidden regions.
spec fn is_merged(forbidden: [Range], source: Source) -> Bool {
  ranges.are_runs(forbidden) and every position: Int {
    ranges.holds(forbidden, position) == ranges.holds(source.forbidden, position)
  }
}

// Whether an outcome is right, apart from its pieces.
spec fn is_screened(outcome: Outcome, request: Range, source: Source) -> Bool {
  match outcome {
    :pieces(_) => not is_refused(request, source)
    else => is_right(outcome, request, [], source)
  }
}

spec fn are_screened(outcomes: [Outcome], wanted: [Range], source: Source) -> Bool {
  outcomes.size == wanted.size
    and every index, request in wanted { is_screened(outcomes[index], request, source) }
}

// Whether a range is the whole blocks of a request that may be fetched.
spec fn is_needed(blocks: Range, wanted: [Range], source: Source) -> Bool {
  any request in wanted {
    not is_refused(request, source) and is_widening(blocks, request, source)
  }
}

// Whether the ranges are the whole blocks of the requests that may be fetched.
spec fn are_needed(needed: [Range], wanted: [Range], source: Source) -> Bool {
  ranges.all_clear(needed, source.forbidden)
    and all_aligned(needed, source)
    and (every blocks in needed { is_needed(blocks, wanted, source) })
    and every request in wanted {
      is_refused(request, source) or any blocks in needed { is_widening(blocks, request, source) }
    }
}

spec fn is_widening(blocks: Range, request: Range, source: Source) -> Bool {
  blocks.start == ranges.blocks_start(request, source.block_size)
    and blocks.end == ranges.blocks_end(request, source.block_size)
}

// A range's whole blocks hold it, and overlap a forbidden region just if it shares a block with
// one.
proof fn widening_is_exact(range: Range, source: Source) {
  spec start = ranges.blocks_start(range, source.block_size)
  spec end = ranges.blocks_end(range, source.block_size)
  claim start % source.block_size == 0 and end % source.block_size == 0
  claim if range.is_empty() { start == end } else { start <= range.start and range.end <= end }
  claim if is_aligned(range, source) { start == range.start and end == range.end }
  claim is_too_far(range, source) == (end > Int.max_value())
  claim touches_forbidden_block(range, source) == not ranges.is_clear(source.forbidden, start, end)
}

proof fn needed_holds_requests(needed: [Range], wanted: [Range], source: Source) {
  require are_needed(needed, wanted, source)
  claim every request in wanted {
    is_refused(request, source) or request.is_empty() or ranges.is_inside_one(request, needed)
  }
}

proof fn alone_costs_its_price(request: Range, source: Source) {
  require source.max_fetch_size >= source.block_size

  spec start = ranges.blocks_start(request, source.block_size)
  spec end = ranges.blocks_end(request, source.block_size)
  claim cost_alone(request, source)
    == if is_refused(request, source) { 0 } else { groups.price(start, end, source.prices()) }

  if not request.is_empty() {
    blocks = last_block(request, source) + 1 - first_block(request, source)
    blocks_per_fetch = source.max_fetch_size / source.block_size
    scaling_keeps_count(blocks, blocks_per_fetch, source.block_size)
  }
}

// A request's splits can be counted in the units of its whole blocks, as well as in blocks.
proof fn splits_follow_from_size(request: Range, source: Source) {
  require source.max_fetch_size >= source.block_size

  spec start = ranges.blocks_start(request, source.block_size)
  spec end = ranges.blocks_end(request, source.block_size)
  claim if not request.is_empty() and not is_refused(request, source) {
    splits_alone(request, source) == (end - start).ceil_div(source.prices().longest) - 1
  }

  if not request.is_empty() {
    blocks = last_block(request, source) + 1 - first_block(request, source)
    scaling_keeps_count(blocks, source.max_fetch_size / source.block_size, source.block_size)
  }
}

proof fn scaling_keeps_count(size: Int, part: Int, scale: Int) {
  require part > 0 and scale > 0
  claim (size * scale).ceil_div(part * scale) == size.ceil_div(part)
}
