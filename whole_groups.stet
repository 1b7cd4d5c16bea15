// Chooses groups when some stretches have to be whole.
//
// A group is then some neighboring stretches, and is still cut from the left. But it's only allowed
// if none of its cuts falls inside one of its whole stretches. That rules out no plan that matters.
// Where a cut would fall inside one, the group can end before that stretch, and the next one can
// start with it, even if the two overlap.
//
// All of a group's cuts have the phase of its start. So each whole stretch rules out the starts in
// a range of phases, and the best of the others is found much as it is without marks.
part of groups

// Returns the groups that cover a row of stretches most cheaply without overlapping a forbidden
// range, in order. Of equally cheap answers, it chooses one that reads the fewest units. It returns
// none if their cost doesn't fit in an i128.
pub fn cheapest_whole(row: [Stretch], forbidden: [Range], prices: Prices) -> List<Range>? {
  proved require can_be_covered(row, forbidden, prices)
  claim if result is some(chosen) {
    are_groups_of(chosen, row, forbidden)
      and are_chained(chosen, prices)
      and (every stretch in row { is_served(stretch, chosen, prices) })
      and total_price(chosen, prices) <= i128.max_value()
  }

  claim every others: List<Range> {
    if is_whole_cover(others, row, forbidden, prices) {
      if result is some(chosen) {
        total_bill(chosen, prices).is_at_most(total_bill(others, prices))
      } else {
        total_price(others, prices) > i128.max_value()
      }
    }
  }

  covers = cheapest_whole_covers(row, forbidden, prices)
  prove every others: List<Range> {
    if is_whole_cover(others, row, forbidden, prices) {
      if covers.size == row.size {
        bill_before(covers, row.size).is_at_most(total_bill(others, prices))
      } else {
        total_price(others, prices) > i128.max_value()
      }
    }
  } by {
    no_whole_cover_is_cheaper(covers, row, forbidden, prices, others)
  }

  if covers.size < row.size { return none }
  groups = groups_of(covers, row, stretch => stretch.range, proof_only(prices))
  proof groups_serve_row(groups, covers, row, forbidden, prices)
  groups
}

// Returns the cheapest cover up to each stretch, but stops at the first whose cost overflows.
fn cheapest_whole_covers(row: [Stretch], forbidden: [Range], prices: Prices) -> List<Cover> {
  proved require can_be_covered(row, forbidden, prices)
  claim result.size <= row.size and are_cheapest_whole(result, row, forbidden, prices)
  claim result.size == row.size or overflows_next(result, row, forbidden, prices)

  var starts = Tournament.new(row.map(stretch => stretch.range.start % prices.longest))
  var covers = List<Cover>(), so_far = Score { cost: 0, units: 0 }
  spec var offers = List<Offer>()
  for index, stretch in row {
    invariant covers.size == index and offers.size == index
    invariant are_cheapest_whole(covers, row, forbidden, prices)
    invariant bill_of(so_far) == bill_before(covers, index)

    // The tournament stands for just the starts from which a group may have come this far.
    invariant are_offers(offers, covers, row, prices)
      and are_allowed_starts(starts, offers, row, forbidden, prices)

    // This is why no count of units overflows.
    invariant so_far.cost >= 0 and 0 <= so_far.units <= index * Int.max_value()

    own_start = start_at(stretch.range.start, index, so_far, prices)
    advance(edit starts, own_start, proof_only(offers), row, forbidden, prices)
    spec offers = offers + [own_start]
    prove are_offers(offers, covers, row, prices)

    end = stretch.range.end
    prove every i in 0..=index {
      bill_up_to(end, offers[i], prices) == bill_via(covers, row, i, end, prices)
    } by {
      price_from_terms(row[i].range.start, end, prices)
    }

    best = best_ending(starts, end, prices) else return covers

    prove may_group(row, best.first, index, forbidden, prices)
    prove bill_of(best.score) == bill_via(covers, row, best.first, end, prices)
    proof less_costs_less(
      row[best.first].range.start,
      end,
      row[best.first].range.start,
      end,
      prices,
    )
    so_far = best.score
    spec before = covers
    covers.push(Cover { first: best.first, score: proof_only(so_far) })
    prove is_cheapest_whole(covers, index, row, forbidden, prices)
    proof earlier_whole_covers_stay(before, covers, offers, row, forbidden, prices)
  }

  covers
}

// Adds a stretch's own start, and drops those from which a group can't go on to that stretch.
fn advance(
  edit starts: Tournament,
  own_start: Offer,
  offers: ProofOnly<List<Offer>>,
  row: [Stretch],
  forbidden: [Range],
  prices: Prices,
) {
  proved require can_be_covered(row, forbidden, prices)
  proved require own_start.id == offers.size
    and own_start.id < row.size
    and starts.takes(own_start.key)
  proved require every i, offer in offers + [own_start] {
    offer.id == i and offer.key == row[i].range.start % prices.longest
  }

  proved require are_allowed_starts(starts, offers, row, forbidden, prices)
  claim starts.has_keys_of(old starts)
  claim are_allowed_starts(starts, offers + [own_start], row, forbidden, prices)

  index = own_start.id
  Stretch { range, is_whole } = row[index]
  spec all = offers + [own_start]
  prove every i in 0..=index {
    may_group(row, i, index, forbidden, prices)
      == ((i == index
          or (may_group(row, i, index - 1, forbidden, prices)
            and is_gap_clear(row, index, forbidden)))
        and not (is_whole and is_cut_phase(all[i].key, range, prices)))
  } by {
    group_goes_on(row, i, index, forbidden, prices)
  }

  gap_start = if index > 0 { min(row[index - 1].range.end, range.start) } else { range.start }
  if ranges.overlaps_any(forbidden, Range { start: gap_start, end: range.start }) {
    starts.drop(0, prices.longest)
  }

  starts.add(own_start)
  if is_whole {
    // These are the phases inside the stretch, which may wrap around.
    phase = range.start % prices.longest
    starts.drop(phase + 1, phase + range.size())
    starts.drop(0, phase + range.size() - prices.longest)
  }
}

// A way to cover all up to some end: the stretch with which its last group starts, and its score.
// Unlike a Cover's, this score is there at run time.
data Ending { first: Size, score: Score }

// Returns the best way to cover all up to `end`, or none if the cost overflows for every start.
fn best_ending(starts: Tournament, end: Int, prices: Prices) -> Ending? {
  require end >= 0
  proved require every offer: Offer {
    if starts.has(offer) { has_few_units(offer) }
  }

  claim if result is some(best) {
    any offer: Offer {
      starts.has(offer)
        and best.first == offer.id
        and bill_of(best.score) == bill_up_to(end, offer, prices)
    }
  }

  claim every other: Offer {
    if 0 <= other.key < prices.longest and starts.can_match(other) {
      if result is some(best) {
        bill_of(best.score).is_at_most(bill_up_to(end, other, prices))
      } else {
        cost_up_to(end, other, prices) > i128.max_value()
      }
    }
  }

  phase = end % prices.longest
  low = ended_at(end, starts.best_in(0, phase), prices)
  high = ended_at(end, starts.best_in(phase, prices.longest), prices) else return low
  if low is some(rival) and not high.score.beats(rival.score) { rival } else { high }
}

fn ended_at(end: Int, start: Offer?, prices: Prices) -> Ending? {
  require end >= 0
  proved require if start is some(offer) { has_few_units(offer) }
  claim (result is not none)
    == (start is some(offer) and cost_up_to(end, offer, prices) <= i128.max_value())
  claim if result is some(ended) and start is some(offer) {
    ended.first == offer.id and bill_of(ended.score) == bill_up_to(end, offer, prices)
  }

  offer = try start
  cost = try offer.score.cost.checked_add(end_cost(end, offer, prices))
  Ending { first: offer.id, score: Score { cost, units: offer.score.units + end } }
}

// The terms that claims use.

pub spec fn can_be_covered(row: [Stretch], forbidden: [Range], prices: Prices) -> Bool {
  stretches.is_row(row) and ranges.are_runs(forbidden) and every stretch in row {
    ranges.is_clear(forbidden, stretch.range.start, stretch.range.end)
      and (not stretch.is_whole or stretch.range.end - stretch.range.start <= prices.longest)
  }
}

// Whether each group starts where a stretch does, ends where one does, and is clear.
pub spec fn are_groups_of(groups: [Range], row: [Stretch], forbidden: [Range]) -> Bool {
  ranges.all_clear(groups, forbidden) and every group in groups {
    (any stretch in row { stretch.range.start == group.start })
      and (any stretch in row { stretch.range.end == group.end })
  }
}

// Whether a group from `origin` has a cut with positions from `start` up to `end` on both sides.
pub spec fn has_cut(origin: Int, start: Int, end: Int, prices: Prices) -> Bool {
  any position in start + 1..end { position % prices.longest == origin % prices.longest }
}

// Whether a stretch is inside a group that doesn't cut it, or just inside one if it isn't whole.
pub spec fn is_served(stretch: Stretch, groups: [Range], prices: Prices) -> Bool {
  any group in groups { serves(group, stretch, prices) }
}

pub spec fn serves(group: Range, stretch: Stretch, prices: Prices) -> Bool {
  group.start <= stretch.range.start
    and stretch.range.end <= group.end
    and not (stretch.is_whole
      and has_cut(group.start, stretch.range.start, stretch.range.end, prices))
}

// Whether no fetch of a group starts after the next group does.
pub spec fn are_chained(groups: [Range], prices: Prices) -> Bool {
  every i in 1..groups.size { leads_to(groups[i - 1], groups[i], prices) }
}

pub spec fn leads_to(group: Range, next: Range, prices: Prices) -> Bool {
  group.start <= next.start and not has_cut(group.start, next.start, group.end, prices)
}

// Whether the groups, which may overlap and be in any order, hold every position of the row and no
// forbidden one, and each whole stretch is inside one that takes a single fetch.
pub spec fn is_whole_cover(
  groups: [Range],
  row: [Stretch],
  forbidden: [Range],
  prices: Prices,
) -> Bool {
  ranges.all_clear(groups, forbidden)
    and (every position: Int {
      if stretches.holds(row, position) { ranges.holds(groups, position) }
    })
    and every stretch in row {
      not stretch.is_whole or is_in_one_fetch(stretch.range, groups, prices)
    }
}

pub spec fn is_in_one_fetch(range: Range, groups: [Range], prices: Prices) -> Bool {
  any group in groups {
    group.start <= range.start
      and range.end <= group.end
      and group.end - group.start <= prices.longest
  }
}
