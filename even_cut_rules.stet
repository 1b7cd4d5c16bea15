// The terms in which the claims about even cuts are stated. They're in four sections, from a whole
// plan down to a single cut. Everywhere, `before` is the fetches that the plan has with `even_cuts`
// off. None of this is compiled.
part of readplan

// 1. What the setting does to a plan. Each term has a form without marks and one with them.

// Whether the fetches are those chosen without regard to `even_cuts`, and evened out if it's on.
pub spec fn follow_setting_without_marks(
  fetches: [Range],
  wanted: [Range],
  source: Source,
) -> Bool {
  opaque

  unevened_without_marks(wanted, source) is some(before)
    and if source.even_cuts {
      are_evened_without_marks(fetches, before, source)
    } else {
      fetches == before
    }
}

pub spec fn follow_setting_with_marks(
  fetches: [Range],
  requests: [Request],
  source: Source,
) -> Bool {
  opaque

  unevened_with_marks(requests, source) is some(before)
    and if source.even_cuts {
      are_evened_with_marks(fetches, before, marks_of(requests, source), source)
    } else {
      fetches == before
    }
}

// The fetches that `plan` has before it evens them out. Only claims call this. It never reads
// `even_cuts`, so it links the plan with that on to the one with it off.
//
// Its result is optional so that a claim that it's `some` also tells a proof that the call returns.
fn unevened_without_marks(wanted: [Range], source: Source) -> List<Range>? {
  if source.max_fetch_size < source.block_size { return none }
  forbidden = ranges.merged(source.forbidden)
  screened = screen(wanted, forbidden, source) catch _ { return none }
  fetches_from_left(screened.needed, proof_only(wanted), forbidden, source)
}

// The same for `plan_marked`, if any marks are left.
fn unevened_with_marks(requests: [Request], source: Source) -> List<Range>? {
  if source.max_fetch_size < source.block_size { return none }
  forbidden = ranges.merged(source.forbidden)
  SortedOut { wanted, marks, .. } = sort_out(requests, forbidden, source)
  screened = screen(wanted, forbidden, source) catch _ { return none }
  fetches_with_marks(marks, screened.needed, proof_only(wanted), forbidden, source)
}

// Whether the fetches are those from before, with each chain shared equally.
pub spec fn are_evened_without_marks(fetches: [Range], before: [Range], source: Source) -> Bool {
  read_the_same(fetches, before)
    and total_cost(fetches, source) == total_cost(before, source)
    and every first in 0..before.size {
      every end in 0..=before.size {
        if is_chain(before, first, end) {
          are_shares(fetches, first, sharing_of(before, first, end), source)
        }
      }
    }
}

// Whether the fetches are those from before, with each chain's even cuts moved out of the marks. If
// fetches are free, all the chains that would get a short pair may stay as they are instead.
pub spec fn are_evened_with_marks(
  fetches: [Range],
  before: [Range],
  marks: [Range],
  source: Source,
) -> Bool {
  read_the_same(fetches, before)
    and total_cost(fetches, source) == total_cost(before, source)
    and (each_chain_moves_or_stays(fetches, before, fetches.size, marks, source, :allow_short_pairs)
      or (source.cost_per_fetch == 0
        and each_chain_moves_or_stays(
          fetches, before, fetches.size, marks, source, :avoid_short_pairs,
        )))
}

// Whether the fetches are as many as the others and read the same units, and none is longer than
// the longest of those.
pub spec fn read_the_same(fetches: [Range], others: [Range]) -> Bool {
  fetches.size == others.size
    and ranges.total_size(fetches) == ranges.total_size(others)
    and (every position: Int {
      ranges.holds(fetches, position) == ranges.holds(others, position)
    })
    and every fetch in fetches {
      any other in others { size_of(fetch) <= size_of(other) }
    }
}

// 2. What it does to each chain.

// Whether the fetch with this index starts where the one before it ends.
spec fn follows_on(fetches: [Range], index: Int) -> Bool {
  0 < index < fetches.size and fetches[index - 1].end == fetches[index].start
}

// Whether the fetches with the indexes `first..end` are all of a chain, or one that's in none.
pub spec fn is_chain(fetches: [Range], first: Int, end: Int) -> Bool {
  0 <= first < end <= fetches.size
    and not follows_on(fetches, first)
    and not follows_on(fetches, end)
    and every i in first + 1..end { follows_on(fetches, i) }
}

// Whether the chain `first..end` has the moved cuts, or is unchanged if it has to stay.
spec fn chain_moves_or_stays(
  fetches: [Range],
  before: [Range],
  first: Int,
  end: Int,
  marks: [Range],
  source: Source,
  short_pairs: ShortPairs,
) -> Bool {
  require 0 <= first < end <= before.size

  sharing = sharing_of(before, first, end)
  if can_be_moved(before, first, end, marks, source)
      and not (short_pairs is :avoid_short_pairs and would_get_short_pair(sharing, marks, source)) {
    are_moved_shares(fetches, first, sharing, marks, source)
  } else {
    are_unchanged(fetches, before, first, end)
  }
}

// Whether that holds of each chain that begins among the first `done` fetches.
spec fn each_chain_moves_or_stays(
  fetches: [Range],
  before: [Range],
  done: Int,
  marks: [Range],
  source: Source,
  short_pairs: ShortPairs,
) -> Bool {
  every first in 0..done {
    every end in 0..=before.size {
      if is_chain(before, first, end) {
        chain_moves_or_stays(fetches, before, first, end, marks, source, short_pairs)
      }
    }
  }
}

pub spec fn are_unchanged(fetches: [Range], before: [Range], first: Int, end: Int) -> Bool {
  0 <= first
    and end <= min(fetches.size, before.size)
    and every i in first..end { fetches[i] == before[i] }
}

// Whether none of the fetches that the moved cuts make of the chain `first..end` would be empty,
// backward or longer than the chain's longest.
spec fn can_be_moved(
  before: [Range],
  first: Int,
  end: Int,
  marks: [Range],
  source: Source,
) -> Bool {
  require 0 <= first < end <= before.size

  sharing = sharing_of(before, first, end)
  every taken in 0..sharing.count {
    any i in first..end {
      0 < moved_size(sharing, taken, marks, source) <= size_of(before[i])
    }
  }
}

// Whether two neighbors among those fetches would fit in one.
spec fn would_get_short_pair(sharing: Sharing, marks: [Range], source: Source) -> Bool {
  any taken in 1..sharing.count {
    moved_cut(sharing, taken + 1, marks, source) - moved_cut(sharing, taken - 1, marks, source)
      <= source.max_fetch_size
  }
}

// 3. Equal shares of a chain.

// The positions from `start` up to `end`, to be shared among `count` fetches.
pub spec data Sharing { start: Int, end: Int, count: Int }

pub spec fn sharing_of(fetches: [Range], first: Int, end: Int) -> Sharing {
  require 0 <= first < end <= fetches.size

  Sharing { start: fetches[first].start, end: fetches[end - 1].end, count: end - first }
}

// Whether the fetches from the index `first` on are the equal shares.
pub spec fn are_shares(fetches: [Range], first: Int, sharing: Sharing, source: Source) -> Bool {
  0 <= first and first + sharing.count <= fetches.size and every i in first..first + sharing.count {
    fetches[i].start == even_cut(sharing, i - first, source.block_size)
      and fetches[i].end == even_cut(sharing, i + 1 - first, source.block_size)
  }
}

// The position after the first `taken` equal shares. The earliest get the blocks left over.
spec fn even_cut(sharing: Sharing, taken: Int, block_size: Int) -> Int {
  opaque

  if sharing.count <= 0 or block_size <= 0 { return sharing.start }
  blocks = (sharing.end - sharing.start) / block_size
  sharing.start
    + (taken * (blocks / sharing.count) + min(taken, blocks % sharing.count)) * block_size
}

// 4. Cuts that have moved out of the marks.

// Whether the fetches from the index `first` on are those that the moved cuts make.
spec fn are_moved_shares(
  fetches: [Range],
  first: Int,
  sharing: Sharing,
  marks: [Range],
  source: Source,
) -> Bool {
  0 <= first and first + sharing.count <= fetches.size and every i in first..first + sharing.count {
    fetches[i].start == moved_cut(sharing, i - first, marks, source)
      and fetches[i].end == moved_cut(sharing, i + 1 - first, marks, source)
  }
}

spec fn moved_size(sharing: Sharing, taken: Int, marks: [Range], source: Source) -> Int {
  opaque

  moved_cut(sharing, taken + 1, marks, source) - moved_cut(sharing, taken, marks, source)
}

// The same as `even_cut`, but moved to the nearest block boundary that's inside no mark, or the
// later one on a tie. The chain's own start and end don't move.
spec fn moved_cut(sharing: Sharing, taken: Int, marks: [Range], source: Source) -> Int {
  opaque

  cut = even_cut(sharing, taken, source.block_size)
  if not 0 < taken < sharing.count { return cut }
  earlier = moved_back(cut, marks, source)
  later = moved_on(cut, marks, source)
  if cut - earlier < later - cut { earlier } else { later }
}

// These go back or on from a cut, a block at a time, until it's inside no mark.
spec fn moved_back(cut: Int, marks: [Range], source: Source) -> Int {
  claim not is_in_a_mark(result, marks)
  claim if is_boundary(cut, source) { is_boundary(result, source) }
  decreases max(cut, 0)

  if is_in_a_mark(cut, marks) { moved_back(cut - source.block_size, marks, source) } else { cut }
}

spec fn moved_on(cut: Int, marks: [Range], source: Source) -> Int {
  claim not is_in_a_mark(result, marks)
  claim if is_boundary(cut, source) { is_boundary(result, source) }
  decreases max(Int.max_value() - cut, 0)

  if is_in_a_mark(cut, marks) { moved_on(cut + source.block_size, marks, source) } else { cut }
}

spec fn is_in_a_mark(cut: Int, marks: [Range]) -> Bool {
  any mark in marks { mark.start < cut < mark.end }
}

spec fn is_boundary(position: Int, source: Source) -> Bool { position % source.block_size == 0 }
