// Plans for requests of which some have to come from a single fetch.
part of readplan

// A wanted range. If it's marked as whole, it's never put together from two fetches.
pub data Request { range: Range, is_whole: Bool = false }

// The cheapest plan costs more than the largest i128, which it only can if its fetches overlap.
pub data CostOverflow {}

CostOverflow is Shown {
  fn text(self) -> Text { "the plan costs more than the largest i128" }
}

// Plans the cheapest fetches that cover the requests, and hold each marked one in a single fetch.
// Of equally cheap plans, it returns one that reads the fewest units. The fetches may overlap.
pub fn plan_marked(requests: [Request], source: Source) -> Plan fails PlanError | CostOverflow {
  spec asked = ranges_of(requests, source)

  // The exception is the one that `plan` has.
  claim never panics except [sorted.SortedMap.count_one_more]
  claim terminates

  // It fails as `plan` does, apart from the requests that are too large.
  claim (fails PlanError(_))
    == (source.max_fetch_size < source.block_size
      or any range in asked { cannot_be_aligned(range, source) }
      or total_splits(asked, source) > source.max_splits)
  claim (fails PlanError.no_block_fits) == (source.max_fetch_size < source.block_size)
  claim if fails PlanError.too_far(index) { is_first_too_far(index, asked, source) }
  claim if fails PlanError.too_many_splits(index) { is_first_over_limit(index, asked, source) }

  // Otherwise it only fails if there's no plan whose cost it could report.
  claim if fails CostOverflow(_) {
    has_marks(requests, source) and every others: List<Range> {
      if would_keep_whole(others, requests, source) {
        total_cost(others, source) > i128.max_value()
      }
    }
  }

  claim if succeeds {
    every fetch in result.fetches { is_legal(fetch, source) }
  }

  claim if succeeds {
    are_staggered(result.fetches) and gain_nothing_by_joining(result.fetches, source)
  }

  claim if succeeds and not source.even_cuts { cannot_be_joined(result.fetches, source) }
  claim if succeeds { keep_piece_limit(result.outcomes, asked, source) }
  claim if succeeds { stop_at_last_block(result.fetches, source) }
  claim if succeeds { result.cost == total_cost(result.fetches, source) }
  claim if succeeds {
    result.outcomes.size == requests.size and every index, request in requests {
      is_right_with_marks(result.outcomes[index], request, result.fetches, source)
    }
  }

  // It costs no more than fetching each request separately.
  claim if succeeds { result.cost <= asked.sum(range => cost_alone(range, source)) }

  // Its fetches would do. No other set that would is cheaper, or as cheap with fewer units.
  claim if succeeds { would_keep_whole(result.fetches, requests, source) }
  claim if succeeds {
    every others: List<Range> {
      if would_keep_whole(others, requests, source) { is_no_worse(result.fetches, others, source) }
    }
  }

  // If no mark is left, the fetches and pieces are those of `plan`.
  claim if succeeds and not has_marks(requests, source) {
    result.fetches == plan(asked, source).fetches and every index, request in requests {
      is_too_large(request, source) or result.outcomes[index] == plan(asked, source).outcomes[index]
    }
  }

  // Even cuts only move the cuts of fetches that are chosen without regard to them.
  claim if succeeds and not has_marks(requests, source) {
    follow_setting_without_marks(result.fetches, asked, source)
  }

  claim if succeeds and has_marks(requests, source) {
    follow_setting_with_marks(result.fetches, requests, source)
  }

  if source.max_fetch_size < source.block_size { fail PlanError.no_block_fits }
  forbidden = ranges.merged(source.forbidden)
  SortedOut { wanted, marks, too_large } = sort_out(requests, forbidden, source)

  var planned = if marks.is_empty() {
    plan(wanted, source)
  } else {
    Screened { outcomes, needed } = screen(wanted, forbidden, source)
    fetches = fetches_with_marks(marks, needed, proof_only(wanted), forbidden, source)
      else fail CostOverflow {}
    if source.even_cuts {
      evened_plan(fetches, outcomes, marks, wanted, source)
    } else {
      plan_with(fetches, successors_of(fetches), outcomes, wanted, source)
    }
  }

  planned.refuse(too_large)
  planned
}

// The range to plan for each request, the marked ranges that have to be in a single fetch, and the
// indexes of the requests that are too large.
data SortedOut { wanted: List<Range>, marks: List<Range>, too_large: List<Size> }

// A request that's too large is planned as an empty one, so that it has no effect on the others.
fn sort_out(requests: [Request], forbidden: [Range], source: Source) -> SortedOut {
  require source.max_fetch_size >= source.block_size
  proved require is_merged(forbidden, source)
  claim result.wanted == ranges_of(requests, source) and result.marks == marks_of(requests, source)
  claim are_marks_of(result.marks, requests, source)
    and are_marks(result.marks, result.wanted, source)
  claim result.marks.is_empty() == not has_marks(requests, source)
  claim every index in result.too_large { index < requests.size }
  claim every index, request in requests {
    result.too_large.has(index) == is_too_large(request, source)
  }

  longest = source.prices().longest
  var wanted = List<Range>(), marks = List<Range>(), too_large = List<Size>()
  for index, request in requests {
    invariant wanted.size == index
      and every i in 0..index { wanted[i] == range_of(requests[i], source) }

    invariant marks == marks_of(requests[..index], source)
    invariant every i in too_large { i < index and is_too_large(requests[i], source) }

    range = request.range
    blocks = ranges.whole_blocks(range, source.block_size)
    proof fitting_follows_from_size(range, source)
    if not request.is_whole
        or range.is_empty()
        or refusal(range, blocks, forbidden, source) is not none {
      wanted.push(range)
    } else if blocks.size() > longest {
      wanted.push(Range { start: 0, end: 0 })
      too_large.push(index)
    } else {
      wanted.push(range)
      marks.push(range)
    }
  }

  SortedOut { wanted, marks, too_large }
}

fn Plan.refuse(edit self, too_large: [Size]) {
  proved require every index in too_large { index < @outcomes.size }
  claim @fetches == old @fetches and @cost == old @cost and @outcomes.size == old @outcomes.size
  claim every index, outcome in @outcomes {
    outcome == if too_large.has(index) { :too_large } else { (old @outcomes)[index] }
  }

  for index in too_large { @outcomes[index] = :too_large }
}

// Evens out the best fetches for some marks, as far as the limit on pieces allows, and finishes the
// plan.
fn evened_plan(
  take fetches: List<Range>,
  take outcomes: List<Outcome>,
  marks: [Range],
  wanted: [Range],
  source: Source,
) -> Plan {
  require source.max_fetch_size >= source.block_size
  proved require are_marks(marks, wanted, source) and are_screened(outcomes, wanted, source)
  proved require every request in wanted { not cannot_be_aligned(request, source) }
  proved require are_best(fetches, marks, wanted, source) and cannot_be_joined(fetches, source)
  proved require total_cost(fetches, source) <= i128.max_value()
  claim are_evened_with_marks(result.fetches, old fetches, marks, source)
  claim are_best(result.fetches, marks, wanted, source)
  claim gain_nothing_by_joining(result.fetches, source)
  claim result.cost == total_cost(result.fetches, source)
  claim result.outcomes.size == wanted.size and every index, request in wanted {
    is_right(result.outcomes[index], request, result.fetches, source)
  }

  claim keep_piece_limit(result.outcomes, wanted, source)

  spec before = fetches
  even = evened(fetches, marks, source, :allow_short_pairs)
  proof evened_stay_best(even, before, marks, wanted, source)
  planned = plan_with(even, successors_of(even), outcomes, wanted, source)
  if have_few_pieces(planned.outcomes, wanted, source) { return planned }

  // If fetches are free, a chain may have more than its blocks need. Equal shares can then be so
  // short that they break the limit on pieces, which holds as long as no two fit in one fetch.
  longer = evened(fetches, marks, source, :avoid_short_pairs)
  proof evened_stay_best(longer, before, marks, wanted, source)
  proof long_cannot_be_joined(longer, before, marks, source)
  plan_with(longer, successors_of(longer), take planned.outcomes, wanted, source)
}
