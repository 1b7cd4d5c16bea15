// Why the groups are the cheapest, and of those read the fewest units.
part of groups

spec fn bill(start: Int, end: Int, prices: Prices) -> Bill {
  Bill { cost: price(start, end, prices), units: end - start }
}

spec fn bill_of(score: Score) -> Bill { Bill { cost: score.cost, units: score.units } }

spec fn Bill.plus(self, other: Bill) -> Bill {
  Bill { cost: @cost + other.cost, units: @units + other.units }
}

spec fn exact_term(position: Int, prices: Prices) -> Int {
  opaque
  prices.per_fetch * (position / prices.longest) + prices.per_unit * position
}

// Whether an offer stands for a group from `start`, after runs whose bill is `before`.
spec fn is_start(offer: Offer, start: Int, before: Bill, prices: Prices) -> Bool {
  offer.key == start % prices.longest
    and offer.key >= 0
    and offer.score.cost == before.cost - exact_term(start, prices)
    and offer.score.units == before.units - start
}

spec fn cost_up_to(end: Int, start: Offer, prices: Prices) -> Int {
  extra_fetch = if end % prices.longest > start.key { prices.per_fetch } else { 0 }
  start.score.cost + exact_term(end, prices) + extra_fetch
}

spec fn bill_up_to(end: Int, start: Offer, prices: Prices) -> Bill {
  Bill { cost: cost_up_to(end, start, prices), units: start.score.units + end }
}

// The bill for covering the first `count` runs.
spec fn bill_before(covers: [Cover], count: Int) -> Bill {
  if 0 < count <= covers.size {
    bill_of(covers[count - 1].score)
  } else {
    Bill { cost: 0, units: 0 }
  }
}

// Whether a cover's last group is allowed, its score is right, and no other start would be better.
spec fn is_cheapest(
  covers: [Cover],
  last: Int,
  runs: [Range],
  forbidden: [Range],
  prices: Prices,
) -> Bool {
  if not 0 <= last < covers.size <= runs.size { return false }
  first = covers[last].first
  own = bill_of(covers[last].score)
  end = runs[last].end

  first <= last
    and ranges.is_clear(forbidden, runs[first].start, end)
    and own == bill_before(covers, first).plus(bill(runs[first].start, end, prices))
    and every other in 0..=last {
      if ranges.is_clear(forbidden, runs[other].start, end) {
        own.is_at_most(bill_before(covers, other).plus(bill(runs[other].start, end, prices)))
      }
    }
}

spec fn are_cheapest(covers: [Cover], runs: [Range], forbidden: [Range], prices: Prices) -> Bool {
  every last in 0..covers.size { is_cheapest(covers, last, runs, forbidden, prices) }
}

// Whether each cover's score is that of its last group and the cover before that.
spec fn can_be_followed(covers: [Cover], covered: [Range], prices: Prices) -> Bool {
  covers.size == covered.size and every last, cover in covers {
    cover.first <= last
      and covered[cover.first].start <= covered[last].end
      and bill_of(cover.score) == bill_before(covers, cover.first)
        .plus(bill(covered[cover.first].start, covered[last].end, prices))
  }
}

// Whether a group is the last of the cover with the index `last`.
spec fn is_last_group(group: Range, last: Int, covers: [Cover], covered: [Range]) -> Bool {
  0 <= last < covers.size <= covered.size
    and covers[last].first <= last
    and group.start == covered[covers[last].first].start
    and group.end == covered[last].end
}

spec fn ends_some_cover(group: Range, covers: [Cover], covered: [Range]) -> Bool {
  any last in 0..covers.size { is_last_group(group, last, covers, covered) }
}

// Whether the next group starts with the run or stretch after this one's last.
spec fn are_neighbors(group: Range, next: Range, covers: [Cover], covered: [Range]) -> Bool {
  any last in 0..covered.size - 1 {
    is_last_group(group, last, covers, covered) and next.start == covered[last + 1].start
  }
}

// Whether the run or stretch with this index is a member of one of the groups.
spec fn is_grouped(index: Int, groups: [Range], covers: [Cover], covered: [Range]) -> Bool {
  any group in groups {
    any last in index..covers.size {
      is_last_group(group, last, covers, covered) and covers[last].first <= index
    }
  }
}

spec fn follow_covers(groups: [Range], covers: [Cover], covered: [Range]) -> Bool {
  (every group in groups { ends_some_cover(group, covers, covered) })
    and (every i in 1..groups.size { are_neighbors(groups[i - 1], groups[i], covers, covered) })
    and every i in 0..covers.size { is_grouped(i, groups, covers, covered) }
}

proof fn groups_hold_runs(
  groups: [Range],
  covers: [Cover],
  runs: [Range],
  forbidden: [Range],
  prices: Prices,
) {
  require covers.size == runs.size and are_cheapest(covers, runs, forbidden, prices)
  require ranges.are_runs(runs) and follow_covers(groups, covers, runs)
  claim ranges.are_runs(groups) and ranges.all_clear(groups, forbidden)
  claim every run in runs { ranges.is_inside_one(run, groups) }
}

proof fn earlier_covers_stay(
  before: [Cover],
  after: [Cover],
  runs: [Range],
  forbidden: [Range],
  prices: Prices,
) {
  require after.size == before.size + 1 and after[..before.size] == before
  require are_cheapest(before, runs, forbidden, prices)
  require is_cheapest(after, before.size, runs, forbidden, prices)
  claim are_cheapest(after, runs, forbidden, prices)
}

proof fn price_from_terms(start: Int, end: Int, prices: Prices) {
  require 0 <= start <= end

  spec extra = if end % prices.longest > start % prices.longest { 1 } else { 0 }
  claim price(start, end, prices)
    == exact_term(end, prices)
      - exact_term(start, prices)
      + (if extra == 1 { prices.per_fetch } else { 0 })

  prove (end - start).ceil_div(prices.longest)
    == end / prices.longest - start / prices.longest + extra
}

proof fn less_costs_less(start: Int, end: Int, outer_start: Int, outer_end: Int, prices: Prices) {
  require outer_start <= start <= end <= outer_end
  claim 0 <= price(start, end, prices) <= price(outer_start, outer_end, prices)
}

proof fn joining_costs_no_more(start: Int, middle: Int, end: Int, prices: Prices) {
  require start <= middle <= end
  claim price(start, end, prices) <= price(start, middle, prices) + price(middle, end, prices)

  prove (end - start).ceil_div(prices.longest)
    <= (middle - start).ceil_div(prices.longest) + (end - middle).ceil_div(prices.longest)
}

// The price of the groups that start before a position.
spec fn paid_before(groups: [Range], position: Int, prices: Prices) -> Int {
  groups.sum(group => if group.start < position {
    price(group.start, group.end, prices)
  } else {
    0
  })
}

proof fn paid_grows(groups: [Range], low: Int, high: Int, prices: Prices) {
  require low <= high
  claim 0
    <= paid_before(groups, low, prices)
    <= paid_before(groups, high, prices)
    <= total_price(groups, prices)
}

proof fn paid_includes(groups: [Range], index: Int, position: Int, prices: Prices) {
  require 0 <= index < groups.size and groups[index].start < position

  spec group = groups[index]
  claim paid_before(groups, group.start, prices) + price(group.start, group.end, prices)
    <= paid_before(groups, position, prices)

  paid_grows(groups.without(index), group.start, position, prices)
}

// The units of the groups that start before a position.
spec fn read_before(groups: [Range], position: Int) -> Int {
  groups.sum(group => if group.start < position { group.end - group.start } else { 0 })
}

proof fn read_grows(groups: [Range], low: Int, high: Int) {
  require low <= high
  claim 0 <= read_before(groups, low) <= read_before(groups, high) <= ranges.total_size(groups)
}

spec fn billed_before(groups: [Range], position: Int, prices: Prices) -> Bill {
  Bill { cost: paid_before(groups, position, prices), units: read_before(groups, position) }
}

// Walks back from the end of run `last` through the groups of another cover, to `position`, which
// isn't past the end of run `near`. Where the walk reaches a gap, what it has passed would serve as
// one group, which was among those that were compared.
proof fn walk_back(
  covers: [Cover],
  runs: [Range],
  forbidden: [Range],
  prices: Prices,
  others: [Range],
  last: Int,
  near: Int,
  position: Int,
) {
  require covers.size == runs.size and are_cheapest(covers, runs, forbidden, prices)
  require ranges.are_runs(runs) and is_cover(others, runs, forbidden)
  require 0 <= near <= last < runs.size and 0 <= position <= runs[near].end
  require ranges.is_clear(forbidden, position, runs[last].end)
  claim bill_of(covers[last].score).is_at_most(
    billed_before(others, position, prices).plus(bill(position, runs[last].end, prices))
  )
  decreases last + near + position

  end = runs[last].end
  if near > 0 and position < runs[near - 1].end {
    walk_back(covers, runs, forbidden, prices, others, last, near - 1, position)
  } else if position > runs[near].start {
    prove ranges.holds(runs, position - 1)
    if others.find_where(other => other.start < position <= other.end) is some(index) {
      group = others[index]
      walk_back(covers, runs, forbidden, prices, others, last, near, group.start)
      paid_includes(others, index, position, prices)
      less_costs_less(group.start, position, group.start, group.end, prices)
      joining_costs_no_more(group.start, position, end, prices)
    }
  } else {
    less_costs_less(runs[near].start, end, position, end, prices)
    paid_grows(others, position, position, prices)
    if near > 0 {
      gap = runs[near - 1].end
      walk_back(covers, runs, forbidden, prices, others, near - 1, near - 1, gap)
      paid_grows(others, gap, position, prices)
      read_grows(others, gap, position)
    }
  }
}

proof fn no_cover_is_cheaper(
  covers: [Cover],
  runs: [Range],
  forbidden: [Range],
  prices: Prices,
  others: [Range],
) {
  require covers.size == runs.size and are_cheapest(covers, runs, forbidden, prices)
  require ranges.are_runs(runs) and is_cover(others, runs, forbidden)
  claim bill_before(covers, runs.size).is_at_most(total_bill(others, prices))

  end = runs.last()?.end else 0
  paid_grows(others, end, end, prices)
  if runs.size > 0 {
    walk_back(covers, runs, forbidden, prices, others, runs.size - 1, runs.size - 1, end)
  }
}

// Nothing overflows, since no cover costs more than a fetch for each unit, and that fits an i128.

spec fn most_cost(end: Int, prices: Prices) -> Int { (prices.per_fetch + prices.per_unit) * end }

// Whether a score could be that of a cover that stops by `end`.
spec fn is_within(score: Score, end: Int, prices: Prices) -> Bool {
  0 <= score.cost <= most_cost(end, prices) and 0 <= score.units <= end
}

// Whether an offer could be for a group from `start`.
spec fn is_modest(offer: Offer, start: Int, prices: Prices) -> Bool {
  offer.key == start % prices.longest
    and 0 <= offer.score.cost + exact_term(start, prices) <= most_cost(start, prices)
    and 0 <= offer.score.units + start <= start
}

spec fn is_in_range(end: Int, start: Offer, prices: Prices) -> Bool {
  0 <= start.score.cost + exact_term(end, prices)
    and cost_up_to(end, start, prices) <= most_cost(end, prices)
    and 0 <= start.score.units + end <= end
}

proof fn modest_is_in_range(offer: Offer, start: Int, end: Int, prices: Prices) {
  require 0 <= start <= end and is_modest(offer, start, prices)
  claim is_in_range(end, offer, prices)

  price_from_terms(start, end, prices)
}
