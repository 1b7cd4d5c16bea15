// Chooses the fetches. groups.stet says which gaps to read through, and this splits its groups into
// fetches that the source accepts. Nothing here reads `even_cuts`.
part of readplan

// Returns the cheapest fetches that hold the needed blocks, cut from the left.
fn fetches_from_left(
  take needed: List<Range>,
  wanted: ProofOnly<[Range]>,
  forbidden: [Range],
  source: Source,
) -> List<Range> {
  require source.max_fetch_size >= source.block_size
  proved require is_merged(forbidden, source) and are_needed(needed, wanted, source)
  claim are_in_order(result)
    and are_cut_from_left(result, source)
    and cannot_be_joined(result, source)
  claim would_serve(result, wanted, source) and stop_at_last_block(result, source)
  claim total_cost(result, source) <= groups.total_price(old needed, source.prices())
  claim every others: List<Range> {
    if would_serve(others, wanted, source) { is_no_worse(result, others, source) }
  }

  proof needed_holds_requests(needed, wanted, source)
  spec unmerged = needed
  runs = ranges.merged(needed)
  proof ranges.stays_clear(unmerged, source.forbidden, runs, forbidden)

  chosen = groups.cheapest(runs, forbidden, source.prices())

  // Fetching each request separately is one of the covers that the chosen groups are no dearer
  // than.
  proof ranges.stays_clear(unmerged, source.forbidden, unmerged, forbidden)
  prove groups.is_cover(unmerged, runs, forbidden)
  prove groups.total_price(chosen, source.prices()) <= groups.total_price(unmerged, source.prices())

  // Each group starts and ends where a run does, and the runs are whole blocks.
  prove all_aligned(chosen, source)

  // Any rival plan is one of the covers that the chosen groups are no dearer than.
  prove every others: List<Range> {
    if would_serve(others, wanted, source) {
      groups.is_cover(others, runs, forbidden)
        and groups.total_price(others, source.prices()) <= total_cost(others, source)
    }
  } by {
    serving_covers(others, unmerged, wanted, source)
    ranges.stays_clear(others, source.forbidden, others, forbidden)
    legal_costs_its_price(others, source)
  }

  fetches = split(chosen, source)
  proof ranges.stays_clear(chosen, forbidden, fetches, source.forbidden)
  prove every position: Int {
    if ranges.holds(unmerged, position) { ranges.holds(chosen, position) }
  }

  prove every fetch in fetches { is_legal(fetch, source) } by { widening_is_exact(fetch, source) }

  proof fetches_stop_at_last_block(wanted, unmerged, runs, chosen, fetches, source)

  proof cut_from_left_cannot_be_joined(fetches, source)
  fetches
}

// Returns the cheapest fetches that hold the needed blocks and keep the marks whole, or none if
// their cost doesn't fit in an i128.
fn fetches_with_marks(
  marks: [Range],
  needed: [Range],
  wanted: ProofOnly<[Range]>,
  forbidden: [Range],
  source: Source,
) -> List<Range>? {
  require source.max_fetch_size >= source.block_size
  proved require is_merged(forbidden, source) and are_marks(marks, wanted, source)
  proved require are_needed(needed, wanted, source)
  claim if result is none { all_overflow(marks, wanted, source) }
  claim if result is some(fetches) {
    are_best(fetches, marks, wanted, source) and cannot_be_joined(fetches, source)
  }

  claim if result is some(fetches) {
    total_cost(fetches, source)
      <= min(groups.total_price(needed, source.prices()), i128.max_value())
  }

  row = row_of(marks, needed, proof_only(wanted), source)
  proof row_can_be_covered(row, marks, needed, wanted, forbidden, source)
  proof needed_is_a_rival(row, marks, needed, wanted, forbidden, source)

  // Any rival plan is one of the covers that the chosen groups are no dearer than.
  prove every others: List<Range> {
    if would_serve_marks(others, marks, wanted, source) {
      groups.is_whole_cover(others, row, forbidden, source.prices())
        and groups.total_price(others, source.prices()) <= total_cost(others, source)
    }
  } by {
    serving_covers_row(others, row, marks, needed, wanted, forbidden, source)
    legal_costs_its_price(others, source)
  }

  chosen = try groups.cheapest_whole(row, forbidden, source.prices())
  cut = split(chosen, source)
  fetches = joined(cut, source)
  proof fewer_cost_no_more(fetches, cut, source)
  proof fetches_are_legal(fetches, chosen, row, needed, wanted, forbidden, source)
  proof fetches_serve_marks(fetches, cut, chosen, row, marks, needed, wanted, source)
  fetches
}

fn row_of(
  marks: [Range],
  needed: [Range],
  wanted: ProofOnly<[Range]>,
  source: Source,
) -> List<Stretch> {
  proved require are_marks(marks, wanted, source) and are_needed(needed, wanted, source)
  claim is_row_for(result, marks, needed, source)

  var all = needed.map(range => Stretch { range, is_whole: false })
  for at, mark in marks {
    invariant every i in 0..at {
      all[needed.size + i].is_whole and is_widening(all[needed.size + i].range, marks[i], source)
    }

    invariant every stretch in all { needed.has(stretch.range) }

    all.push(Stretch { range: ranges.whole_blocks(mark, source.block_size), is_whole: true })
  }

  spec given = all
  row = stretches.in_a_row(all)
  proof row_stands_for(row, given, marks, needed, source)
  row
}

fn Source.prices(self) -> groups.Prices {
  require @max_fetch_size >= @block_size

  longest = @max_fetch_size / @block_size * @block_size
  groups.Prices { per_fetch: @cost_per_fetch, per_unit: @cost_per_unit, longest }
}

// Splits each group into as few fetches as possible, from the left.
fn split(chosen: [Range], source: Source) -> List<Range> {
  require source.max_fetch_size >= source.block_size
  proved require all_aligned(chosen, source)
  claim all_aligned(result, source)
  claim if ranges.are_runs(chosen) { are_in_order(result) and are_cut_from_left(result, source) }
  claim if groups.are_chained(chosen, source.prices()) { start_in_order(result) }
  claim every stretch: Stretch {
    if is_mark(stretch) and groups.is_served(stretch, chosen, source.prices()) {
      ranges.is_inside_one(stretch.range, result)
    }
  }

  claim total_cost(result, source) == groups.total_price(chosen, source.prices())
  claim ranges.total_size(result) == ranges.total_size(chosen)
  claim every fetch in result { 0 < fetch.size() <= source.max_fetch_size }
  claim every position: Int {
    ranges.holds(result, position) == ranges.holds(chosen, position)
  }

  longest = source.prices().longest
  var fetches = List<Range>()
  for index, group in chosen {
    invariant total_cost(fetches, source) == groups.total_price(chosen[..index], source.prices())
    invariant ranges.total_size(fetches) == ranges.total_size(chosen[..index])
    invariant all_aligned(fetches, source)
    invariant if ranges.are_runs(chosen) {
      are_in_order(fetches) and are_cut_from_left(fetches, source)
    }

    invariant if groups.are_chained(chosen, source.prices()) {
      start_in_order(fetches)
        and (index == chosen.size or all_start_by(fetches, chosen[index].start))
    }

    invariant every stretch: Stretch {
      if is_mark(stretch) and groups.is_served(stretch, chosen[..index], source.prices()) {
        ranges.is_inside_one(stretch.range, fetches)
      }
    }

    var start = group.start
    while start < group.end {
      invariant total_cost(fetches, source) + groups.price(start, group.end, source.prices())
        == groups.total_price(chosen[..index + 1], source.prices())
      invariant ranges.total_size(fetches) + (group.end - start)
        == ranges.total_size(chosen[..index + 1])
      invariant every fetch in fetches { 0 < fetch.size() <= longest }
      invariant start == group.end or start % longest == group.start % longest
      invariant if ranges.are_runs(chosen) {
        every fetch in fetches { fetch.end <= start }
      }

      invariant if ranges.are_runs(chosen)
          and fetches.last() is some(last)
          and last.end == start < group.end {
        is_full(last, source)
      }

      invariant if groups.are_chained(chosen, source.prices()) {
        all_start_by(fetches, start)
          and (index + 1 == chosen.size or all_start_by(fetches, chosen[index + 1].start))
      }

      invariant every stretch: Stretch {
        if is_mark(stretch)
            and stretch.range.start < start
            and groups.serves(group, stretch, source.prices()) {
          ranges.is_inside_one(stretch.range, fetches)
        }
      }

      invariant every position: Int {
        ranges.holds(fetches, position)
          == (ranges.holds(chosen[..index], position) or group.start <= position < start)
      }

      decreases group.end - start

      end = start + min(longest, group.end - start)
      prove (start + longest) % source.block_size == 0
      prove every stretch: Stretch {
        if is_mark(stretch) and groups.serves(group, stretch, source.prices()) {
          not stretch.range.start < end < stretch.range.end
        }
      } by {
        if stretch.range.start < end < stretch.range.end {
          groups.is_a_cut(group.start, end, stretch.range.start, stretch.range.end, source.prices())
        }
      }

      proof first_fetch_price(start, group.end, source.prices())
      fetches.push(Range { start, end })
      start = end
    }
  }

  fetches
}

// Joins each fetch to the one before it, if they touch or overlap and would fit in one. The fetches
// have to be in order of their starts.
fn joined(fetches: [Range], source: Source) -> List<Range> {
  proved require start_in_order(fetches) and all_aligned(fetches, source)
  proved require every fetch in fetches { 0 < fetch.size() <= source.max_fetch_size }
  claim are_staggered(result) and cannot_be_joined(result, source) and all_aligned(result, source)
  claim every fetch in result { fetch.size() <= source.max_fetch_size }
  claim every fetch in fetches { ranges.is_inside_one(fetch, result) }
  claim every position: Int {
    if ranges.holds(result, position) { ranges.holds(fetches, position) }
  }

  claim result.size <= fetches.size and ranges.total_size(result) <= ranges.total_size(fetches)

  var kept = List<Range>()
  for at, fetch in fetches {
    invariant every own in kept { own.size() <= source.max_fetch_size }
    invariant at == fetches.size or all_start_by(kept, fetches[at].start)

    invariant kept.size <= at and ranges.total_size(kept) <= ranges.total_size(fetches[..at])

    if kept.last() is some(last)
        and fetch.start <= last.end
        and fetch.end - last.start <= source.max_fetch_size {
      kept[kept.size - 1] = Range { start: last.start, end: max(last.end, fetch.end) }
    } else {
      kept.push(fetch)
    }
  }

  kept
}
