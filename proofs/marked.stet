// Why a plan with marks keeps the rules. `plan` needs none of this.
part of readplan

// Whether the marks are the ranges of just those requests that are kept whole.
spec fn are_marks_of(marks: [Range], requests: [Request], source: Source) -> Bool {
  (every request in requests {
    if is_kept_whole(request, source) { marks.has(request.range) }
  })
    and every mark in marks {
      any request in requests { is_kept_whole(request, source) and request.range == mark }
    }
}

// Whether each mark is wanted, and can be fetched in one piece.
spec fn are_marks(marks: [Range], wanted: [Range], source: Source) -> Bool {
  every mark in marks {
    wanted.has(mark)
      and mark.start < mark.end
      and not is_refused(mark, source)
      and fits_in_a_fetch(mark, source)
  }
}

spec fn are_best(fetches: [Range], marks: [Range], wanted: [Range], source: Source) -> Bool {
  are_staggered(fetches)
    and stop_at_last_block(fetches, source)
    and would_serve_marks(fetches, marks, wanted, source)
    and every others: List<Range> {
      if would_serve_marks(others, marks, wanted, source) { is_no_worse(fetches, others, source) }
    }
}

spec fn all_overflow(marks: [Range], wanted: [Range], source: Source) -> Bool {
  every others: List<Range> {
    if would_serve_marks(others, marks, wanted, source) {
      total_cost(others, source) > i128.max_value()
    }
  }
}

// Whether the row has just the needed blocks, and its whole stretches are the blocks of marks and
// hold all the marks.
spec fn is_row_for(row: [Stretch], marks: [Range], needed: [Range], source: Source) -> Bool {
  stretches.is_row(row)
    and (every position: Int {
      stretches.holds(row, position) == ranges.holds(needed, position)
    })
    and (every stretch in row { is_aligned(stretch.range, source) })
    and (every stretch in row {
      not stretch.is_whole or any mark in marks { is_widening(stretch.range, mark, source) }
    })
    and every mark in marks {
      any stretch in row {
        stretch.is_whole and stretch.range.start <= mark.start and mark.end <= stretch.range.end
      }
    }
}

// Whether a range fits can be told from the size of its whole blocks, even if the last of them is
// cut short at the largest Int.
proof fn fitting_follows_from_size(range: Range, source: Source) {
  require source.max_fetch_size >= source.block_size

  spec start = ranges.blocks_start(range, source.block_size)
  spec end = ranges.blocks_end(range, source.block_size)
  claim if not range.is_empty() {
    fits_in_a_fetch(range, source) == (end - start <= source.prices().longest)
      and fits_in_a_fetch(range, source)
        == (min(end, Int.max_value()) - start <= source.prices().longest)
  }
}

proof fn fewer_cost_no_more(fewer: [Range], fetches: [Range], source: Source) {
  require fewer.size <= fetches.size and ranges.total_size(fewer) <= ranges.total_size(fetches)
  claim total_cost(fewer, source) <= total_cost(fetches, source)

  cost_follows_from_size(fewer, source)
  cost_follows_from_size(fetches, source)
}

// `given` is the needed blocks as loose stretches, and then the marks' blocks as whole ones.
proof fn row_stands_for(
  row: [Stretch],
  given: [Stretch],
  marks: [Range],
  needed: [Range],
  source: Source,
) {
  require given.size == needed.size + marks.size and all_aligned(needed, source)
  require every i, blocks in needed { given[i].range == blocks and not given[i].is_whole }
  require every i, mark in marks {
    mark.start < mark.end
      and given[needed.size + i].is_whole
      and is_widening(given[needed.size + i].range, mark, source)
  }

  require every stretch in given {
    needed.has(stretch.range) and stretches.is_kept_whole(stretch, row)
  }

  require stretches.is_row(row) and every stretch in row { stretches.is_made_from(stretch, given) }
  require every position: Int {
    stretches.holds(row, position) == stretches.holds(given, position)
  }

  claim is_row_for(row, marks, needed, source)

  prove every i, stretch in given {
    if stretch.is_whole {
      i >= needed.size and is_widening(stretch.range, marks[i - needed.size], source)
    }
  }
}

proof fn row_can_be_covered(
  row: [Stretch],
  marks: [Range],
  needed: [Range],
  wanted: [Range],
  forbidden: [Range],
  source: Source,
) {
  require source.max_fetch_size >= source.block_size and is_merged(forbidden, source)
  require are_marks(marks, wanted, source) and are_needed(needed, wanted, source)
  require is_row_for(row, marks, needed, source)
  claim groups.can_be_covered(row, forbidden, source.prices())

  prove every stretch in row {
    ranges.is_clear(forbidden, stretch.range.start, stretch.range.end)
  } by {
    ranges.stays_clear(needed, source.forbidden, [stretch.range], forbidden)
  }

  prove every mark in marks {
    ranges.blocks_end(mark, source.block_size) - ranges.blocks_start(mark, source.block_size)
      <= source.prices().longest
  } by {
    fitting_follows_from_size(mark, source)
  }
}

// Fetching each request separately is one of the covers.
proof fn needed_is_a_rival(
  row: [Stretch],
  marks: [Range],
  needed: [Range],
  wanted: [Range],
  forbidden: [Range],
  source: Source,
) {
  require source.max_fetch_size >= source.block_size and is_merged(forbidden, source)
  require are_marks(marks, wanted, source) and are_needed(needed, wanted, source)
  require is_row_for(row, marks, needed, source)
    and groups.can_be_covered(row, forbidden, source.prices())
  claim groups.is_whole_cover(needed, row, forbidden, source.prices())

  ranges.stays_clear(needed, source.forbidden, needed, forbidden)
  prove every mark in marks {
    any blocks in needed { is_widening(blocks, mark, source) }
  }
}

proof fn serving_covers_row(
  fetches: [Range],
  row: [Stretch],
  marks: [Range],
  needed: [Range],
  wanted: [Range],
  forbidden: [Range],
  source: Source,
) {
  require source.max_fetch_size >= source.block_size and is_merged(forbidden, source)
  require are_marks(marks, wanted, source) and are_needed(needed, wanted, source)
  require is_row_for(row, marks, needed, source)
  require would_serve_marks(fetches, marks, wanted, source)
  claim groups.is_whole_cover(fetches, row, forbidden, source.prices())

  serving_covers(fetches, needed, wanted, source)
  ranges.stays_clear(fetches, source.forbidden, fetches, forbidden)
  prove every stretch in row {
    every mark in marks {
      if is_widening(stretch.range, mark, source) {
        groups.is_in_one_fetch(stretch.range, fetches, source.prices())
      }
    }
  } by {
    if fetches.first_where(fetch => fetch.start <= mark.start and mark.end <= fetch.end)
        is some(fetch) {
      fetch_holds_blocks(fetch, mark, source)
    }
  }
}

proof fn fetch_holds_blocks(fetch: Range, mark: Range, source: Source) {
  require source.max_fetch_size >= source.block_size and is_legal(fetch, source)
  require fetch.start <= mark.start < mark.end <= fetch.end
  claim fetch.start <= ranges.blocks_start(mark, source.block_size)
  claim ranges.blocks_end(mark, source.block_size) <= fetch.end
  claim size_of(fetch) <= source.prices().longest
}

proof fn fetches_are_legal(
  fetches: [Range],
  chosen: [Range],
  row: [Stretch],
  needed: [Range],
  wanted: [Range],
  forbidden: [Range],
  source: Source,
) {
  require is_merged(forbidden, source) and are_needed(needed, wanted, source)
  require stretches.is_row(row) and groups.are_groups_of(chosen, row, forbidden)
  require every position: Int {
    if stretches.holds(row, position) { ranges.holds(needed, position) }
  }

  require every position: Int {
    if ranges.holds(fetches, position) { ranges.holds(chosen, position) }
  }

  require all_aligned(fetches, source)
    and every fetch in fetches { 0 < size_of(fetch) <= source.max_fetch_size }
  claim every fetch in fetches { is_legal(fetch, source) }
  claim stop_at_last_block(fetches, source)

  ranges.stays_clear(chosen, forbidden, fetches, source.forbidden)
  runs = row.map(stretch => stretch.range)
  fetches_stop_at_last_block(wanted, needed, runs, chosen, fetches, source)
}

proof fn fetches_serve_marks(
  fetches: [Range],
  cut: [Range],
  chosen: [Range],
  row: [Stretch],
  marks: [Range],
  needed: [Range],
  wanted: [Range],
  source: Source,
) {
  require source.max_fetch_size >= source.block_size
  require are_needed(needed, wanted, source) and is_row_for(row, marks, needed, source)
  require every stretch in row { groups.is_served(stretch, chosen, source.prices()) }
  require every stretch in row {
    not stretch.is_whole or ranges.is_inside_one(stretch.range, cut)
  }

  require every position: Int {
    if ranges.holds(chosen, position) { ranges.holds(cut, position) }
  }

  require every fetch in cut { ranges.is_inside_one(fetch, fetches) }
  require every fetch in fetches { is_legal(fetch, source) }
  claim would_serve_marks(fetches, marks, wanted, source)

  prove every position: Int {
    if ranges.holds(needed, position) { ranges.holds(fetches, position) }
  }
}
