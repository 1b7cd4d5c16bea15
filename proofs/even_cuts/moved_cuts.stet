// Why `recut`, which jumps to the side of a run, finds the cuts that stepping out of the marks
// would.
part of readplan

spec fn can_be_widened(marks: [Range], source: Source) -> Bool {
  every mark in marks { mark.start < mark.end and not is_too_far(mark, source) }
}

// Whether a range is all of a mark's blocks but their first position.
spec fn is_inside_of(inside: Range, mark: Range, source: Source) -> Bool {
  mark.start < mark.end
    and inside.start - 1 == ranges.blocks_start(mark, source.block_size)
    and inside.end == ranges.blocks_end(mark, source.block_size)
}

spec fn are_insides(runs: [Range], marks: [Range], source: Source) -> Bool {
  ranges.are_runs(runs)
    and (every run in runs {
      is_boundary(run.start - 1, source) and is_boundary(run.end, source)
    })
    and every cut: Int {
      if is_boundary(cut, source) { ranges.holds(runs, cut) == is_in_a_mark(cut, marks) }
    }
}

// Whether the fetch with this index and the one before it reach further than one fetch could.
spec fn outrun_a_fetch(fetches: [Range], index: Int, source: Source) -> Bool {
  0 < index < fetches.size and fetches[index].end - fetches[index - 1].start > source.max_fetch_size
}

spec fn two_fit_in_one(chain: [Range], source: Source) -> Bool {
  any i in 1..chain.size { not outrun_a_fetch(chain, i, source) }
}

proof fn merged_are_insides(runs: [Range], insides: [Range], marks: [Range], source: Source) {
  require insides.size == marks.size
    and every i, inside in insides { is_inside_of(inside, marks[i], source) }
  require ranges.are_runs(runs)
  require every position: Int {
    ranges.holds(runs, position) == ranges.holds(insides, position)
  }

  require every run in runs {
    (any inside in insides { inside.start == run.start })
      and any inside in insides { inside.end == run.end }
  }

  claim are_insides(runs, marks, source)

  prove every cut: Int {
    if is_boundary(cut, source) { ranges.holds(runs, cut) == is_in_a_mark(cut, marks) }
  }
}

proof fn moved_back_to_start(cut: Int, index: Int, runs: [Range], marks: [Range], source: Source) {
  require are_insides(runs, marks, source) and 0 <= index < runs.size
  require is_boundary(cut, source) and runs[index].start - 1 <= cut < runs[index].end
  claim moved_back(cut, marks, source) == runs[index].start - 1
  decreases cut + 1

  // Runs don't touch, so no other holds the position before this one.
  prove ranges.holds(runs, cut) == (cut >= runs[index].start)

  if cut >= runs[index].start {
    moved_back_to_start(cut - source.block_size, index, runs, marks, source)
  }
}

proof fn moved_on_to_end(cut: Int, index: Int, runs: [Range], marks: [Range], source: Source) {
  require are_insides(runs, marks, source) and 0 <= index < runs.size
  require is_boundary(cut, source) and runs[index].start <= cut <= runs[index].end
  claim moved_on(cut, marks, source) == runs[index].end
  decreases runs[index].end - cut

  // Nor does any other hold the position after it.
  prove ranges.holds(runs, cut) == (cut < runs[index].end)

  if cut < runs[index].end {
    moved_on_to_end(cut + source.block_size, index, runs, marks, source)
  }
}

// `next` is the first of the runs that ends after the even cut.
proof fn cut_leaves_its_run(
  sharing: Sharing,
  taken: Int,
  next: Int,
  runs: [Range],
  marks: [Range],
  source: Source,
) {
  spec cut = even_cut(sharing, taken, source.block_size)

  require are_insides(runs, marks, source)
    and taken > 0
    and 0 <= cut <= Int.max_value()
    and is_boundary(cut, source)
  require 0 <= next <= runs.size and (next == runs.size or cut < runs[next].end)
  require every k in 0..next { runs[k].end <= cut }

  spec moved = moved_cut(sharing, taken, marks, source)
  claim if taken < sharing.count and next < runs.size and runs[next].start <= cut {
    moved == nearer_side(cut, runs[next])
  } else {
    moved == cut
  }

  if next < runs.size and runs[next].start <= cut {
    moved_back_to_start(cut, next, runs, marks, source)
    moved_on_to_end(cut, next, runs, marks, source)
  }
}

proof fn moved_cut_is_clear(sharing: Sharing, taken: Int, marks: [Range], source: Source) {
  require can_be_shared(sharing, source.block_size) and 0 <= taken <= sharing.count

  spec moved = moved_cut(sharing, taken, marks, source)
  claim is_boundary(moved, source)
  claim if taken == 0 { moved == sharing.start }
  claim if taken == sharing.count { moved == sharing.end }
  claim if 0 < taken < sharing.count { not is_in_a_mark(moved, marks) }

  if taken < sharing.count { next_even_cut(sharing, taken, source.block_size) }
}

proof fn moved_shares_are_fit(shares: [Range], chain: [Range], marks: [Range], source: Source) {
  require is_linked(chain) and are_whole_blocks(chain, source) and shares.size == chain.size

  spec sharing = sharing_of(chain, 0, chain.size)
  spec are_moved = can_be_moved(chain, 0, chain.size, marks, source)
    and are_moved_shares(shares, 0, sharing, marks, source)
  claim if are_moved { can_replace(shares, chain, source) }
  claim if are_moved {
    every i in 1..shares.size { not is_in_a_mark(shares[i].start, marks) }
  }

  claim if are_moved {
    two_fit_in_one(shares, source) == would_get_short_pair(sharing, marks, source)
  }

  if are_moved {
    even_cuts_span(chain, source)
    moved_cut_is_clear(sharing, 0, marks, source)
    moved_cut_is_clear(sharing, chain.size, marks, source)
    prove every i, share in shares {
      is_aligned(share, source)
        and size_of(share) == moved_size(sharing, i, marks, source)
        and (i == 0 or not is_in_a_mark(share.start, marks))
    } by {
      moved_cut_is_clear(sharing, i, marks, source)
      moved_cut_is_clear(sharing, i + 1, marks, source)
    }
  }
}

// If no block boundary is inside a mark, the moved cuts are the even ones.
proof fn no_marks_move_nothing(chain: [Range], marks: [Range], source: Source) {
  require is_linked(chain) and are_whole_blocks(chain, source)

  spec sharing = sharing_of(chain, 0, chain.size)
  claim if are_insides([], marks, source) {
    can_be_moved(chain, 0, chain.size, marks, source) and every taken in 0..=chain.size {
      moved_cut(sharing, taken, marks, source) == even_cut(sharing, taken, source.block_size)
    }
  }

  if are_insides([], marks, source) {
    even_cuts_span(chain, source)
    prove every taken in 0..=chain.size {
      moved_cut(sharing, taken, marks, source) == even_cut(sharing, taken, source.block_size)
    } by {
      if 0 < taken < chain.size { cut_leaves_its_run(sharing, taken, 0, [], marks, source) }
    }

    prove every taken in 0..chain.size {
      0
        < moved_size(sharing, taken, marks, source)
        <= even_cut(sharing, 1, source.block_size) - sharing.start
    } by {
      next_even_cut(sharing, taken, source.block_size)
    }
  }
}
