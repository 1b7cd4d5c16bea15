// Lays out what has to be fetched as one row of stretches, in which a fetch can only hold
// neighbors.
import ./ranges { Range }

// Positions that have to be fetched. If they're whole, one fetch has to hold them all.
pub data Stretch { range: Range, is_whole: Bool }

// Returns stretches that need just the same fetches, and of which each starts and ends later than
// the one before it. Only whole ones overlap. The order of those that are given makes no
// difference.
pub fn in_a_row(take needed: List<Stretch>) -> List<Stretch> {
  claim is_row(result)
  claim every position: Int { holds(result, position) == holds(old needed, position) }
  claim every stretch in old needed { is_kept_whole(stretch, result) }
  claim every stretch in result { is_made_from(stretch, old needed) }

  needed.sort_by_int(stretch => stretch.range.start)

  // The positions from `done` up to `reach` are needed, and aren't in the row yet.
  var row = List<Stretch>(), done = 0, reach = 0
  for at, stretch in needed {
    invariant is_row(row) and 0 <= done <= reach
    invariant every own in row { own.range.end <= done and is_made_from(own, needed) }
    invariant reach == 0 or (is_edge(done, needed) and is_edge(reach, needed))
    invariant every i in at..needed.size { may_follow(needed[i].range.start, row, done) }

    invariant every i in 0..at { is_kept_whole(needed[i], row) }
    invariant every position: Int {
      (holds(row, position) or done <= position < reach) == holds(needed[..at], position)
    }

    Range { start, end } = stretch.range
    if start == end { continue }

    if stretch.is_whole or start > reach {
      push_loose(edit row, done, min(start, reach))
      done = max(done, start)
    }

    if stretch.is_whole and end > done {
      if row.last() is some(last) and last.range.start == start { _ = row.pop() }
      row.push(stretch)
      done = end
    }

    reach = max(reach, end)
  }

  push_loose(edit row, done, reach)
  row
}

// Adds a stretch that may be cut anywhere, if there are any positions from `start` up to `end`.
inline fn push_loose(edit row: List<Stretch>, start: Int, end: Int) {
  require start >= 0

  if start < end {
    row.push(Stretch { range: Range { start, end }, is_whole: false })
  }
}

// The terms that claims use.

pub spec fn is_row(row: [Stretch]) -> Bool {
  every j, later in row {
    later.range.start < later.range.end and every i in 0..j {
      row[i].range.start < later.range.start
        and row[i].range.end < later.range.end
        and (row[i].range.end <= later.range.start or (row[i].is_whole and later.is_whole))
    }
  }
}

pub spec fn holds(stretches: [Stretch], position: Int) -> Bool {
  any stretch in stretches { stretch.range.start <= position < stretch.range.end }
}

// Whether a stretch is inside a whole one of the row, if it has to be.
pub spec fn is_kept_whole(stretch: Stretch, row: [Stretch]) -> Bool {
  not stretch.is_whole or stretch.range.is_empty() or any outer in row {
    outer.is_whole
      and outer.range.start <= stretch.range.start
      and stretch.range.end <= outer.range.end
  }
}

// Whether a stretch starts and ends where needed ones do, and is one of them if it's whole.
pub spec fn is_made_from(stretch: Stretch, needed: [Stretch]) -> Bool {
  is_edge(stretch.range.start, needed)
    and is_edge(stretch.range.end, needed)
    and (not stretch.is_whole or needed.has(stretch))
}

pub spec fn is_edge(position: Int, stretches: [Stretch]) -> Bool {
  any stretch in stretches {
    position == stretch.range.start or position == stretch.range.end
  }
}

// Whether a stretch with this start is after all that's done, or else starts in the row's last
// stretch, which is whole.
spec fn may_follow(start: Int, row: [Stretch], done: Int) -> Bool {
  done <= start
    or (row.last() is some(last)
      and last.is_whole
      and last.range.start <= start
      and last.range.end == done)
}
