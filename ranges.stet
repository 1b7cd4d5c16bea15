// Ranges of positions, and sets of positions that are kept as sorted lists of ranges.

// The positions from `start` up to, but not including, `end`.
pub data Range { start: Int, end: Int } where 0 <= start <= end

// Returns the `size` positions that begin at `start`, or none if either number is negative or the
// end doesn't fit in an Int. Use this for numbers that come from outside, such as a file's index.
pub fn Range.at(start: Int, size: Int) -> Range? {
  if start < 0 or size < 0 { return none }
  Range { start, end: try start.checked_add(size) }
}

pub fn Range.size(self) -> Int { @end - @start }

pub fn Range.is_empty(self) -> Bool { @start == @end }

// Returns the whole blocks that a range touches, or none if the last one's end doesn't fit in an
// Int. An empty range touches no block, so it stays empty.
pub fn whole_blocks(range: Range, block_size: Int) -> Range? {
  require block_size > 0

  start = range.start / block_size * block_size
  if range.is_empty() { return Range { start, end: start } }
  Range { start, end: try range.end.ceil_div(block_size).checked_mul(block_size) }
}

// Returns the same positions as runs: ranges that are in order, aren't empty and don't touch.
pub fn merged(take ranges: List<Range>) -> List<Range> {
  ranges.sort_by_int(range => range.start)

  var runs = List<Range>()
  for range in ranges {
    if range.is_empty() { continue }

    if runs.last() is some(last) and range.start <= last.end {
      runs[runs.size - 1] = Range { start: last.start, end: max(last.end, range.end) }
    } else {
      runs.push(range)
    }
  }

  runs
}

// Whether a range shares a position with any of the runs, which are as `merged` returns them.
pub fn overlaps_any(runs: [Range], range: Range) -> Bool {
  next = runs.partition_point(run => run.end <= range.start)
  not range.is_empty() and next < runs.size and runs[next].start < range.end
}
