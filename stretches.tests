import ./tests/helpers { span }

pub fn whole(start: Int, end: Int) -> Stretch {
  Stretch { range: span(start, end), is_whole: true }
}

pub fn loose(start: Int, end: Int) -> Stretch {
  Stretch { range: span(start, end), is_whole: false }
}

test "loose stretches are joined, and give way to whole ones" {
  expect in_a_row([loose(9, 20), whole(8, 12), loose(0, 9), loose(30, 31), whole(25, 25)])
    == [loose(0, 8), whole(8, 12), loose(12, 20), loose(30, 31)]
}

test "whole stretches may overlap, but one that's inside another is dropped" {
  expect in_a_row([whole(0, 3), whole(0, 8), whole(2, 8), whole(6, 14), loose(1, 13)])
    == [whole(0, 8), whole(6, 14)]
}

type Position = Int where 0 <= it <= 12

fn has_position(stretches: [Stretch], position: Int) -> Bool {
  stretches.any(stretch => stretch.range.start <= position < stretch.range.end)
}

test "a row needs what its stretches did, whatever their order" (
  made: List<(Position, Position, Bool)>,
) {
  needed = made.map(((a, b, is_whole)) => Stretch { range: span(min(a, b), max(a, b)), is_whole })
  row = in_a_row(needed)
  expect in_a_row(needed.reversed() + needed) == row
  for position in 0..=12 {
    expect has_position(row, position) == has_position(needed, position)
  }

  for stretch in row { expect not stretch.is_whole or needed.has(stretch) }

  for Stretch { range, is_whole } in needed {
    if not is_whole or range.is_empty() { continue }
    expect row.any(outer => {
      outer.is_whole and outer.range.start <= range.start and range.end <= outer.range.end
    })
  }

  for i in 1..row.size {
    (before, after) = (row[i - 1].range, row[i].range)
    expect before.start < after.start and before.end < after.end
    expect before.end <= after.start or (row[i - 1].is_whole and row[i].is_whole)
  }
}
