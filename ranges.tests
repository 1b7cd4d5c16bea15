import ./tests/helpers { last, span }

test "numbers from outside make a range only if they're sound" {
  expect Range.at(3, 4) == span(3, 7)
  expect Range.at(last, 0) == span(last, last)
  expect Range.at(-1, 4) is none
  expect Range.at(3, -1) is none
  expect Range.at(last, 1) is none
}

test "a range widens to the blocks that it touches" {
  expect whole_blocks(span(11, 21), 10) == span(10, 30)
  expect whole_blocks(span(10, 20), 10) == span(10, 20)
  expect whole_blocks(span(15, 15), 10) == span(10, 10)
  expect whole_blocks(span(0, last), 1) == span(0, last)
  expect whole_blocks(span(1, last), 2) == span(0, last)
}

test "ranges that overlap, touch or nest become one run" {
  ranges: List<Range> = [span(20, 30), span(0, 5), span(12, 12), span(5, 8), span(22, 24)]
  expect merged(ranges) == [span(0, 8), span(20, 30)]
}

type Position = Int where 0 <= it <= 20

fn has_position(ranges: [Range], position: Int) -> Bool {
  ranges.any(range => range.start <= position < range.end)
}

test "runs hold the positions that the ranges held" (
  ends: List<(Position, Position)>,
  a: Position,
  b: Position,
) {
  ranges = ends.map(((x, y)) => span(min(x, y), max(x, y)))
  runs = merged(ranges)
  for position in 0..=20 {
    expect has_position(runs, position) == has_position(ranges, position)
  }

  for i in 1..runs.size { expect runs[i - 1].start < runs[i - 1].end < runs[i].start }

  probe = span(min(a, b), max(a, b))
  positions = List.filled_by(probe.size(), i => probe.start + i)
  expect overlaps_any(runs, probe) == positions.any(position => has_position(ranges, position))
}
