// Decides which gaps are worth reading through.
//
// Neighboring runs that are read together, with the gaps between them, make a group. A group takes
// `ceil(size / longest)` fetches, wherever in it they're cut. So the cheapest way to cover the runs
// up to one of them is the cheapest, over each run that the last group could start at, of that
// group's cost plus the cheapest way to cover the runs before it.
//
// Trying every start would take quadratic time. But write each position as
// `lap * longest + phase`. A group then takes `end's lap - start's lap` fetches, and one more if
// its end's phase is greater than its start's. Apart from that one fetch, its cost is a term for
// its end minus a term for its start. So only two starts need to be tried: the best of all, and the
// best of those whose phase is at least the end's.
import ./ranges { Range }
import ./staircase { Offer, Score, Staircase }

pub data Prices {
  per_fetch: Int where it >= 0,
  per_unit: Int where it >= 0,
  longest: Int where it >= 1,  // The size of the largest fetch.
}

// Returns the groups that cover the runs most cheaply without overlapping a forbidden range, in
// order. Both lists are as `ranges.merged` returns them. Of equally cheap answers, it chooses one
// that reads the fewest units.
pub fn cheapest(runs: [Range], forbidden: [Range], prices: Prices) -> List<Range> {
  firsts = first_runs(runs, forbidden, prices)

  var groups = List<Range>(), left = runs.size
  while left > 0 {
    first = firsts[left - 1]
    groups.push(Range { start: runs[first].start, end: runs[left - 1].end })
    left = first
  }

  groups.reverse()
  groups
}

// For each run, returns the index of the run at which its group starts, in the cheapest cover of
// the runs up to it.
fn first_runs(runs: [Range], forbidden: [Range], prices: Prices) -> List<Size> {
  var firsts = List<Size>(), starts = Staircase.new(), so_far = Score { cost: 0, units: 0 }
  for index, run in runs {
    if index > 0
        and ranges.overlaps_any(forbidden, Range { start: runs[index - 1].end, end: run.start }) {
      starts.clear()
    }

    starts.add(start_at(run.start, index, so_far, prices))
    start = best_start(starts, run.end, prices)
    so_far = score_up_to(run.end, start, prices)
    firsts.push(start.id)
  }

  firsts
}

// Offers a start for a group, given the score of covering the runs before it.
fn start_at(start: Int, run: Size, before: Score, prices: Prices) -> Offer {
  score = Score { cost: before.cost - term(start, prices), units: before.units - start }
  Offer { key: start % prices.longest, score, id: run }
}

fn best_start(starts: Staircase, end: Int, prices: Prices) -> Offer {
  overall = starts.best_from(0) else panic("the run's own start was just offered")
  in_phase = starts.best_from(end % prices.longest) else return overall
  is_better = score_up_to(end, overall, prices).beats(score_up_to(end, in_phase, prices))
  if is_better { overall } else { in_phase }
}

// The score of covering the runs up to `end`, if the last group has this start.
fn score_up_to(end: Int, start: Offer, prices: Prices) -> Score {
  extra_fetch = if end % prices.longest > start.key { prices.per_fetch } else { 0 }
  Score { cost: start.score.cost + term(end, prices) + extra_fetch, units: start.score.units + end }
}

fn term(position: Int, prices: Prices) -> i128 {
  laps = position / prices.longest
  i128(prices.per_fetch) * i128(laps) + i128(prices.per_unit) * i128(position)
}
