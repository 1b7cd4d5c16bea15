// Ranges of positions, and sets of positions that are kept as sorted lists of ranges.

// The positions from `start` up to, but not including, `end`.
pub data Range { start: Int, end: Int } where 0 <= start <= end

// Returns the `size` positions that begin at `start`, or none if either number is negative or the
// end doesn't fit in an Int. Use this for numbers that come from outside, such as a file's index.
pub fn Range.at(start: Int, size: Int) -> Range? {
  claim (result is not none) == (start >= 0 and size >= 0 and start + size <= Int.max_value())
  claim if result is some(range) { range.start == start and range.end == start + size }

  if start < 0 or size < 0 { return none }
  Range { start, end: try start.checked_add(size) }
}

pub fn Range.size(self) -> Int { @end - @start }

pub fn Range.is_empty(self) -> Bool { @start == @end }

// Returns the positions of the blocks that a range touches. An empty range touches none, so it
// stays empty. Positions stop at the largest Int, which may be partway through the last block.
pub fn whole_blocks(range: Range, block_size: Int) -> Range {
  require block_size > 0
  claim result.start == blocks_start(range, block_size)
  claim result.end == min(blocks_end(range, block_size), Int.max_value())
  claim (result.end % block_size == 0) == (result.end == blocks_end(range, block_size))

  start = range.start / block_size * block_size
  if range.is_empty() { return Range { start, end: start } }
  Range { start, end: range.end.ceil_div(block_size).checked_mul(block_size) else Int.max_value() }
}

// Returns the same positions as runs: ranges that are in order, aren't empty and don't touch.
pub fn merged(take ranges: List<Range>) -> List<Range> {
  claim are_runs(result)
  claim every range in old ranges { range.is_empty() or is_inside_one(range, result) }
  claim every position: Int { holds(result, position) == holds(old ranges, position) }
  claim every run in result {
    any range in old ranges { range.start == run.start }
  }

  claim every run in result {
    any range in old ranges { range.end == run.end }
  }

  ranges.sort_by_int(range => range.start)

  var runs = List<Range>()
  for at, range in ranges {
    invariant every i in at..ranges.size {
      runs.is_empty() or runs[runs.size - 1].start <= ranges[i].start
    }

    invariant every i in 0..at { ranges[i].is_empty() or is_inside_one(ranges[i], runs) }
    invariant every position: Int {
      if holds(runs, position) { holds(ranges, position) }
    }

    if range.is_empty() { continue }

    if runs.last() is some(last) and range.start <= last.end {
      runs[runs.size - 1] = Range { start: last.start, end: max(last.end, range.end) }
    } else {
      runs.push(range)
    }
  }

  runs
}

// Whether a range shares a position with any of the runs, which are as `merged` returns them.
pub fn overlaps_any(runs: [Range], range: Range) -> Bool {
  proved require are_runs(runs)
  claim result == not is_clear(runs, range.start, range.end)

  next = runs.partition_point(run => run.end <= range.start)
  not range.is_empty() and next < runs.size and runs[next].start < range.end
}

// The terms that claims use.

pub spec fn blocks_start(range: Range, block_size: Int) -> Int {
  require block_size > 0

  range.start / block_size * block_size
}

pub spec fn blocks_end(range: Range, block_size: Int) -> Int {
  require block_size > 0

  if range.is_empty() {
    blocks_start(range, block_size)
  } else {
    range.end.ceil_div(block_size) * block_size
  }
}

pub spec fn are_runs(runs: [Range]) -> Bool {
  every j, run in runs {
    run.start < run.end and every i in 0..j { runs[i].end < run.start }
  }
}

pub spec fn total_size(ranges: [Range]) -> Int { ranges.sum(range => range.end - range.start) }

pub spec fn holds(ranges: [Range], position: Int) -> Bool {
  any range in ranges { range.start <= position < range.end }
}

pub spec fn is_inside_one(range: Range, ranges: [Range]) -> Bool {
  any outer in ranges { outer.start <= range.start and range.end <= outer.end }
}

// Whether none of the ranges has a position from `start` up to `end`.
pub spec fn is_clear(ranges: [Range], start: Int, end: Int) -> Bool {
  every range in ranges { min(range.end, end) <= max(range.start, start) }
}

pub spec fn all_clear(ranges: [Range], forbidden: [Range]) -> Bool {
  every range in ranges { is_clear(forbidden, range.start, range.end) }
}

// Whether ranges are clear of each other depends only on the positions that they hold.
pub proof fn stays_clear(
  ranges: [Range],
  forbidden: [Range],
  fewer: [Range],
  fewer_forbidden: [Range],
) {
  require all_clear(ranges, forbidden)
  require every position: Int {
    if holds(fewer, position) { holds(ranges, position) }
  }

  require every position: Int {
    if holds(fewer_forbidden, position) { holds(forbidden, position) }
  }

  claim all_clear(fewer, fewer_forbidden)

  prove every range in fewer {
    every region in fewer_forbidden {
      not (holds(fewer, max(range.start, region.start))
        and holds(fewer_forbidden, max(range.start, region.start)))
    }
  }
}

pub proof fn equally_clear(one: [Range], other: [Range], range: Range) {
  require every position: Int { holds(one, position) == holds(other, position) }
  claim is_clear(one, range.start, range.end) == is_clear(other, range.start, range.end)

  if is_clear(one, range.start, range.end) { stays_clear([range], one, [range], other) }
  if is_clear(other, range.start, range.end) { stays_clear([range], other, [range], one) }
}
