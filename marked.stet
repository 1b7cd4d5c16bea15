// Plans for requests of which some have to come from a single fetch.
part of readplan

// A wanted range. If it's marked as whole, it's never put together from two fetches.
pub data Request { range: Range, is_whole: Bool = false }

// The cheapest plan costs more than the largest i128, which it only can if its fetches overlap.
pub data CostOverflow {}

CostOverflow is Shown {
  fn text(self) -> Text { "the plan costs more than the largest i128" }
}

// Plans the cheapest fetches that cover the requests, and hold each marked one in a single fetch.
// Of equally cheap plans, it returns one that reads the fewest units. The fetches may overlap.
pub fn plan_marked(requests: [Request], source: Source) -> Plan fails PlanError | CostOverflow {
  if source.max_fetch_size < source.block_size { fail PlanError.no_block_fits }
  forbidden = ranges.merged(source.forbidden)
  longest = source.prices().longest

  // A request that's too large is planned as an empty one, so that it has no effect on the others.
  var wanted = List<Range>(), marks = List<Range>(), too_large = List<Size>()
  for index, request in requests {
    range = request.range
    blocks = ranges.whole_blocks(range, source.block_size)
    if not request.is_whole
        or range.is_empty()
        or refusal(range, blocks, forbidden, source) is not none {
      wanted.push(range)
    } else if blocks.size() > longest {
      wanted.push(Range { start: 0, end: 0 })
      too_large.push(index)
    } else {
      wanted.push(range)
      marks.push(blocks)
    }
  }

  var planned = if marks.is_empty() {
    plan(wanted, source)
  } else {
    plan_around(marks, wanted, forbidden, source)
  }

  for index in too_large { planned.outcomes[index] = :too_large }
  planned
}

// Plans for the wanted ranges, given the whole blocks of those that have to be in a single fetch.
fn plan_around(marks: [Range], wanted: [Range], forbidden: [Range], source: Source) -> Plan
    fails PlanError | CostOverflow {
  require source.max_fetch_size >= source.block_size

  Screened { outcomes, needed } = screen(wanted, forbidden, source)
  row = stretches.in_a_row(
    needed.map(range => Stretch { range, is_whole: false })
      + marks.map(range => Stretch { range, is_whole: true })
  )

  chosen = groups.cheapest_whole(row, forbidden, source.prices()) else fail CostOverflow {}
  fetches = joined(split(chosen, source), source)
  cost = cost_of(fetches, source)
  Plan { outcomes: with_pieces(outcomes, wanted, fetches, successors_of(fetches)), fetches, cost }
}
