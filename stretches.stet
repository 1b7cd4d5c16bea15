// Lays out what has to be fetched as one row of stretches, in which a fetch can only hold
// neighbors.
import ./ranges { Range }

// Positions that have to be fetched. If they're whole, one fetch has to hold them all.
pub data Stretch { range: Range, is_whole: Bool }

// Returns stretches that need just the same fetches, and of which each starts and ends later than
// the one before it. Only whole ones overlap. The order of those that are given makes no
// difference.
pub fn in_a_row(take needed: List<Stretch>) -> List<Stretch> {
  needed.sort_by_int(stretch => stretch.range.start)

  // The positions from `done` up to `reach` are needed, and aren't in the row yet.
  var row = List<Stretch>(), done = 0, reach = 0
  for stretch in needed {
    Range { start, end } = stretch.range
    if start == end { continue }

    if stretch.is_whole or start > reach {
      push_loose(edit row, done, min(start, reach))
      done = max(done, start)
    }

    if stretch.is_whole and end > done {
      if row.last() is some(last) and last.range.start == start { _ = row.pop() }
      row.push(stretch)
      done = end
    }

    reach = max(reach, end)
  }

  push_loose(edit row, done, reach)
  row
}

// Adds a stretch that may be cut anywhere, if there are any positions from `start` up to `end`.
fn push_loose(edit row: List<Stretch>, start: Int, end: Int) {
  require start >= 0

  if start < end {
    row.push(Stretch { range: Range { start, end }, is_whole: false })
  }
}
