// Decides which gaps are worth reading through.
//
// Neighboring runs that are read together, with the gaps between them, make a group. A group takes
// `ceil(size / longest)` fetches, wherever in it they're cut. So the cheapest way to cover the runs
// up to one of them is the cheapest, over each run that the last group could start at, of that
// group's cost plus the cheapest way to cover the runs before it.
//
// Trying every start would take quadratic time. But write each position as
// `lap * longest + phase`. A group then takes `end's lap - start's lap` fetches, and one more if
// its end's phase is greater than its start's. Apart from that one fetch, its cost is a term for
// its end minus a term for its start. So only two starts need to be tried: the best of all, and the
// best of those whose phase is at least the end's.
import ./ranges { Range }
import ./scoring { Offer, Score }
import ./staircase { Staircase }
import ./stretches { Stretch }
import ./tournament { Tournament }

part whole_groups, proofs/groups, proofs/whole_groups

pub data Prices {
  per_fetch: Int where it >= 0,
  per_unit: Int where it >= 0,
  longest: Int where it >= 1,  // The size of the largest fetch.
}

// The cheapest way to cover the runs, or with marks the stretches, up to one of them. `first` is
// the index of the one with which its last group starts.
type Cover { first: Size, score: ProofOnly<Score> }

// Returns the groups that cover the runs most cheaply without overlapping a forbidden range, in
// order. Of equally cheap answers, it chooses one that reads the fewest units.
pub fn cheapest(runs: [Range], forbidden: [Range], prices: Prices) -> List<Range> {
  proved require ranges.are_runs(runs)
    and ranges.are_runs(forbidden)
    and ranges.all_clear(runs, forbidden)
  claim ranges.are_runs(result) and ranges.all_clear(result, forbidden)
  claim every run in runs { ranges.is_inside_one(run, result) }
  claim every group in result {
    any run in runs { run.start == group.start }
  }

  claim every group in result {
    any run in runs { run.end == group.end }
  }

  claim every others: List<Range> {
    if is_cover(others, runs, forbidden) {
      total_bill(result, prices).is_at_most(total_bill(others, prices))
    }
  }

  covers = cheapest_covers(runs, forbidden, prices)
  prove every others: List<Range> {
    if is_cover(others, runs, forbidden) {
      bill_before(covers, runs.size).is_at_most(total_bill(others, prices))
    }
  } by {
    no_cover_is_cheaper(covers, runs, forbidden, prices, others)
  }

  groups = groups_of(covers, runs, run => run, proof_only(prices))
  proof groups_hold_runs(groups, covers, runs, forbidden, prices)
  groups
}

// Follows the covers back from the last, and returns their groups in order. The members are the
// runs or stretches that they cover.
fn groups_of<Member: Plain>(
  covers: [Cover],
  members: [Member],
  range_of: pure fn(Member) -> Range,
  prices: ProofOnly<Prices>,
) -> List<Range> {
  spec covered = members.map(member => range_of(member))
  proved require can_be_followed(covers, covered, prices)
  claim follow_covers(result, covers, covered)
  claim total_bill(result, prices) == bill_before(covers, covers.size)

  var groups = List<Range>(), left = covers.size
  while left > 0 {
    invariant if groups.last() is some(next) {
      left < covers.size and next.start == covered[left].start
    }

    invariant every group in groups { ends_some_cover(group, covers, covered) }
    invariant every i in 1..groups.size { are_neighbors(groups[i], groups[i - 1], covers, covered) }
    invariant every i in left..covers.size { is_grouped(i, groups, covers, covered) }
    invariant bill_before(covers, left).plus(total_bill(groups, prices))
      == bill_before(covers, covers.size)
    decreases left

    first = covers[left - 1].first
    group = Range { start: range_of(members[first]).start, end: range_of(members[left - 1]).end }
    groups.push(group)
    left = first
  }

  groups.reverse()
  groups
}

fn cheapest_covers(runs: [Range], forbidden: [Range], prices: Prices) -> List<Cover> {
  proved require ranges.are_runs(runs)
    and ranges.are_runs(forbidden)
    and ranges.all_clear(runs, forbidden)
  claim result.size == runs.size and are_cheapest(result, runs, forbidden, prices)

  var covers = List<Cover>(), starts = Staircase.new(), so_far = Score { cost: 0, units: 0 }
  spec var earliest = 0  // The first run after the last forbidden gap.
  spec var offers = List<Offer>()
  for index, run in runs {
    invariant covers.size == index and offers.size == index and 0 <= earliest <= max(index - 1, 0)
    invariant bill_of(so_far) == bill_before(covers, index)
    invariant index == 0 or ranges.is_clear(forbidden, runs[earliest].start, runs[index - 1].end)
    invariant earliest == 0
      or not ranges.is_clear(forbidden, runs[earliest - 1].end, runs[earliest].start)
    invariant every i, offer in offers {
      offer.id == i and is_start(offer, runs[i].start, bill_before(covers, i), prices)
    }

    invariant every offer: Offer {
      if starts.has(offer) { earliest <= offer.id < index and offers[offer.id] == offer }
    }

    invariant every i in earliest..index { starts.can_match(offers[i]) }

    // This is why no score overflows.
    invariant is_within(so_far, if index > 0 { runs[index - 1].end } else { 0 }, prices)

    // And this is why no offer's does.
    invariant every i, offer in offers { is_modest(offer, runs[i].start, prices) }

    if index > 0
        and ranges.overlaps_any(forbidden, Range { start: runs[index - 1].end, end: run.start }) {
      starts.clear()
      spec earliest = index
    }

    // This is the condition of a claim of `start_at`, which the prover doesn't always see by
    // itself.
    prove is_within(so_far, run.start, prices)
    own_start = start_at(run.start, index, so_far, prices)
    starts.add(own_start)
    spec offers = offers + [own_start]
    prove ranges.is_clear(forbidden, runs[earliest].start, run.end)
    prove every i in earliest..=index { starts.can_match(offers[i]) }

    prove every i in 0..=index { is_in_range(run.end, offers[i], prices) } by {
      modest_is_in_range(offers[i], runs[i].start, run.end, prices)
    }

    start = best_start(starts, run.end, prices)
    so_far = score_up_to(run.end, start, prices)
    prove every i in 0..=index {
      bill_up_to(run.end, offers[i], prices)
        == bill_before(covers, i).plus(bill(runs[i].start, run.end, prices))
    } by {
      price_from_terms(runs[i].start, run.end, prices)
    }

    prove earliest <= start.id <= index and offers[start.id] == start
    spec before = covers
    covers.push(Cover { first: start.id, score: proof_only(so_far) })
    prove is_cheapest(covers, index, runs, forbidden, prices)
    proof earlier_covers_stay(before, covers, runs, forbidden, prices)
  }

  covers
}

// Offers a start for a group, given the score of covering all that's before it. The offer's key is
// the start's phase, and its score is the part of a cover's that doesn't depend on the group's end.
fn start_at(start: Int, index: Size, before: Score, prices: Prices) -> Offer {
  require start >= 0
  proved require before.cost >= 0 and before.units >= 0
  claim if is_within(before, start, prices) { is_modest(result, start, prices) }
  claim result.id == index and result.key >= 0 and is_start(result, start, bill_of(before), prices)

  score = Score { cost: before.cost - term(start, prices), units: before.units - start }
  Offer { key: start % prices.longest, score, id: index }
}

fn best_start(starts: Staircase, end: Int, prices: Prices) -> Offer {
  require end >= 0
  proved require any offer: Offer { offer.key >= 0 and starts.can_match(offer) }
  proved require every offer: Offer {
    if starts.has(offer) { is_in_range(end, offer, prices) }
  }

  claim never panics
  claim starts.has(result)
  claim every other: Offer {
    if other.key >= 0 and starts.can_match(other) {
      bill_up_to(end, result, prices).is_at_most(bill_up_to(end, other, prices))
    }
  }

  overall = starts.best_from(0) else panic("the run's own start was just offered")
  in_phase = starts.best_from(end % prices.longest) else return overall
  is_better = score_up_to(end, overall, prices).beats(score_up_to(end, in_phase, prices))
  if is_better { overall } else { in_phase }
}

// The score of covering the runs up to `end`, if the last group has this start.
fn score_up_to(end: Int, start: Offer, prices: Prices) -> Score {
  require end >= 0
  proved require is_in_range(end, start, prices)
  claim never panics
  claim is_within(result, end, prices)
  claim bill_of(result) == bill_up_to(end, start, prices)

  Score { cost: start.score.cost + end_cost(end, start, prices), units: start.score.units + end }
}

// What a group's end adds to the cost in the offer for its start.
fn end_cost(end: Int, start: Offer, prices: Prices) -> i128 {
  require end >= 0

  extra_fetch = if end % prices.longest > start.key { prices.per_fetch } else { 0 }
  term(end, prices) + extra_fetch
}

fn term(position: Int, prices: Prices) -> i128 {
  require position >= 0
  claim result == exact_term(position, prices) and 0 <= result <= most_cost(position, prices)

  laps = position / prices.longest
  i128(prices.per_fetch) * i128(laps) + i128(prices.per_unit) * i128(position)
}

// The terms that claims use.

// What it costs to read from `start` up to `end` in as few fetches as possible.
pub spec fn price(start: Int, end: Int, prices: Prices) -> Int {
  opaque
  prices.per_fetch * (end - start).ceil_div(prices.longest) + prices.per_unit * (end - start)
}

pub spec fn total_price(groups: [Range], prices: Prices) -> Int {
  groups.sum(group => price(group.start, group.end, prices))
}

// What some groups cost, and how many units they read. It's a Score with no limit on its numbers.
pub spec data Bill { cost: Int, units: Int }

// Whether it's cheaper than the other, or as cheap with no more units.
pub spec fn Bill.is_at_most(self, other: Bill) -> Bool {
  @cost < other.cost or (@cost == other.cost and @units <= other.units)
}

pub spec fn total_bill(groups: [Range], prices: Prices) -> Bill {
  Bill { cost: total_price(groups, prices), units: ranges.total_size(groups) }
}

// Whether the groups, which may overlap and be in any order, hold every position of the runs and
// no forbidden one.
pub spec fn is_cover(groups: [Range], runs: [Range], forbidden: [Range]) -> Bool {
  ranges.all_clear(groups, forbidden) and every position: Int {
    if ranges.holds(runs, position) { ranges.holds(groups, position) }
  }
}
