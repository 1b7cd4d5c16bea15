// Chooses groups when some stretches have to be whole.
//
// A group is then some neighboring stretches, and is still cut from the left. But it's only allowed
// if none of its cuts falls inside one of its whole stretches. That rules out no plan that matters.
// Where a cut would fall inside one, the group can end before that stretch, and the next one can
// start with it, even if the two overlap.
//
// All of a group's cuts have the phase of its start. So each whole stretch rules out the starts in
// a range of phases, and the best of the others is found much as it is without marks.
part of groups

// Returns the groups that cover a row of stretches most cheaply without overlapping a forbidden
// range, in order. Of equally cheap answers, it chooses one that reads the fewest units. It returns
// none if their cost doesn't fit in an i128.
pub fn cheapest_whole(row: [Stretch], forbidden: [Range], prices: Prices) -> List<Range>? {
  covers = try cheapest_whole_covers(row, forbidden, prices)

  var groups = List<Range>(), left = row.size
  while left > 0 {
    first = covers[left - 1].first_run
    groups.push(Range { start: row[first].range.start, end: row[left - 1].range.end })
    left = first
  }

  groups.reverse()
  groups
}

fn cheapest_whole_covers(row: [Stretch], forbidden: [Range], prices: Prices) -> List<Cover>? {
  var starts = Tournament.new(row.map(stretch => stretch.range.start % prices.longest))
  var covers = List<Cover>(), so_far = Score { cost: 0, units: 0 }
  for index, stretch in row {
    Range { start, end } = stretch.range
    gap_start = if index > 0 { min(row[index - 1].range.end, start) } else { start }
    if ranges.overlaps_any(forbidden, Range { start: gap_start, end: start }) {
      starts.drop(0, prices.longest)
    }

    starts.add(start_at(start, index, so_far, prices))
    if stretch.is_whole { drop_cutting(edit starts, stretch.range, prices) }

    best = try best_offer(starts, end, prices)
    so_far = best.score
    covers.push(Cover { first_run: best.id, score: proof_only(so_far) })
  }

  covers
}

// Drops the starts whose groups would have a cut inside the range. Its phases may wrap around.
fn drop_cutting(edit starts: Tournament, range: Range, prices: Prices) {
  phase = range.start % prices.longest
  starts.drop(phase + 1, phase + range.size())
  starts.drop(0, phase + range.size() - prices.longest)
}

// Returns the best start for a group that ends at `end`, with the score of covering all up to
// there. It returns none if that score overflows for every start.
fn best_offer(starts: Tournament, end: Int, prices: Prices) -> Offer? {
  phase = end % prices.longest
  tournament.better(
    ended_at(end, starts.best_in(0, phase), prices),
    ended_at(end, starts.best_in(phase, prices.longest), prices),
  )
}

fn ended_at(end: Int, start: Offer?, prices: Prices) -> Offer? {
  offer = try start
  extra_fetch = if end % prices.longest > offer.key { prices.per_fetch } else { 0 }
  cost = try offer.score.cost.checked_add(term(end, prices) + extra_fetch)
  Offer { ..offer, score: Score { cost, units: offer.score.units + end } }
}
