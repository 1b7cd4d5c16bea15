// Why a plan keeps the rules.
part of readplan

spec fn all_aligned(list: [Range], source: Source) -> Bool {
  every range in list { is_aligned(range, source) }
}

// A range's whole blocks hold it, and overlap a forbidden region just if it shares a block with
// one.
proof fn widening_is_exact(range: Range, source: Source) {
  spec start = ranges.blocks_start(range, source.block_size)
  spec end = ranges.blocks_end(range, source.block_size)
  claim start % source.block_size == 0 and end % source.block_size == 0
  claim if range.is_empty() { start == end } else { start <= range.start and range.end <= end }
  claim if is_aligned(range, source) { start == range.start and end == range.end }
  claim is_too_far(range, source) == (end > Int.max_value())
  claim touches_forbidden_block(range, source) == not ranges.is_clear(source.forbidden, start, end)

  prove range.is_empty() or end == (last_block(range, source) + 1) * source.block_size
  prove every region in source.forbidden {
    share_a_block(range, region, source) == (max(region.start, start) < min(region.end, end))
  }
}
