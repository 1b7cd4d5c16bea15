import readplan { Piece, PlanError, Range, Source, plan }
import ./helpers { last, remote, span }

// Only the units cost anything, so no gap is worth reading.
const metered = Source { cost_per_fetch: 0, cost_per_unit: 1 }

test "nothing wanted, nothing fetched" {
  planned = plan([], metered)
  expect planned.fetches == [] and planned.outcomes == [] and planned.cost == 0
}

test "requests that repeat or overlap share a fetch, and keep their order" {
  planned = plan([span(14, 20), span(10, 16), span(14, 20)], metered)
  expect planned.fetches == [span(10, 20)]
  expect planned.outcomes == [
    :pieces([Piece { fetch: 0, start: 4, end: 10 }]),
    :pieces([Piece { fetch: 0, start: 0, end: 6 }]),
    :pieces([Piece { fetch: 0, start: 4, end: 10 }]),
  ]
}

test "a long request is split into as many whole blocks as the maximum holds" {
  planned = plan([span(13, 44)], Source { ..metered, block_size: 10, max_fetch_size: 29 })
  expect planned.fetches == [span(10, 30), span(30, 50)]
  expect planned.outcomes
    == [:pieces([Piece { fetch: 0, start: 3, end: 20 }, Piece { fetch: 1, start: 0, end: 14 }])]
}

test "neighboring requests are cut from the left, and not where one of them ends" {
  source = Source { ..metered, block_size: 2, max_fetch_size: 11 }
  planned = plan([span(15, 24), span(2, 7), span(8, 15), span(40, 52)], source)
  expect planned.fetches == [span(2, 12), span(12, 22), span(22, 24), span(40, 50), span(50, 52)]
}

test "a request that would fit in one fetch is cut from the left even if that saves nothing" {
  planned = plan([span(0, 6), span(6, 12)], Source { ..metered, max_fetch_size: 10 })
  expect planned.fetches == [span(0, 10), span(10, 12)]
}

test "a request that only shares a block with a forbidden region is refused, and isn't fetched" {
  source = Source { ..metered, block_size: 10, forbidden: [span(29, 30)] }
  planned = plan([span(5, 21), span(30, 31)], source)
  expect planned.fetches == [span(30, 40)]
  expect planned.outcomes == [:forbidden, :pieces([Piece { fetch: 0, start: 0, end: 1 }])]
}

test "an empty request needs nothing, and an empty region forbids nothing" {
  source = Source { ..metered, block_size: 10, forbidden: [span(0, 10), span(15, 15)] }
  planned = plan([span(5, 5), span(14, 16), span(99, 99)], source)
  expect planned.fetches == [span(10, 20)]
  expect planned.outcomes
    == [:pieces([]), :pieces([Piece { fetch: 0, start: 4, end: 6 }]), :pieces([])]
}

test "everything from a position on can be forbidden" {
  source = Source { ..metered, block_size: 10, forbidden: [span(100, last)] }
  planned = plan([span(90, 100), span(100, 101)], source)
  expect planned.fetches == [span(90, 100)] and planned.outcomes[1] == :forbidden
}

test "a maximum that holds no block is refused" {
  expect plan([], Source { ..metered, block_size: 10, max_fetch_size: 9 }) fails :no_block_fits
}

test "a block that would end past the largest Int is refused" {
  source = Source { ..metered, block_size: 2 }
  expect plan([span(0, 1), span(last - 1, last)], source) fails :too_far(1)
}

test "a bad maximum is reported ahead of a request that's too far" {
  source = Source { ..metered, block_size: 2, max_fetch_size: 1 }
  expect plan([span(last - 1, last)], source) fails :no_block_fits
}

test "of two requests that are too far, the first in the list is named" {
  source = Source { ..metered, block_size: 10 }
  (low, high) = (span(last - 3, last - 2), span(last - 1, last))
  expect plan([span(0, 1), low, high], source) fails :too_far(1)
  expect plan([span(0, 1), high, low], source) fails :too_far(1)
}

test "forbidden and empty requests aren't blamed for being too far, but count toward the index" {
  source = Source { ..metered, block_size: 10, forbidden: [span(0, 1)] }
  wanted = [span(0, last), span(last - 1, last - 1), span(last - 1, last)]
  expect plan(wanted, source) fails :too_far(2)
}

test "a plan's errors say what's wrong" {
  expect "{PlanError.no_block_fits}" == "max_fetch_size is less than block_size"
  expect "{PlanError.too_far(3)}" == "the last block of request 3 ends past the largest Int"
  expect "{PlanError.too_many_splits(3)}" == "request 3 takes the splits over max_splits"
}

test "a request with no end that reaches a forbidden block doesn't spoil the plan" {
  source = Source { ..metered, block_size: 10, forbidden: [span(100, last)] }
  planned = plan([span(50, last), span(0, 1)], source)
  expect planned.outcomes[0] == :forbidden and planned.fetches == [span(0, 10)]
}

test "the largest sizes and costs don't overflow" {
  planned = plan([span(0, last)], Source { cost_per_fetch: last, cost_per_unit: last })
  expect planned.cost == i128(last) + i128(last) * i128(last)
}

// A fetch costs as much as ten units.
const nearby = Source { cost_per_fetch: 10, cost_per_unit: 1 }

test "a gap is read through only if that saves something" {
  expect plan([span(0, 5), span(14, 20)], nearby).fetches == [span(0, 20)]
  expect plan([span(0, 5), span(15, 20)], nearby).fetches == [span(0, 5), span(15, 20)]
}

test "a forbidden gap isn't read through, however small" {
  source = Source { ..nearby, forbidden: [span(5, 6)] }
  expect plan([span(0, 5), span(6, 9)], source).fetches == [span(0, 5), span(6, 9)]
}

test "it does better than filling each fetch from the left" {
  planned = plan([span(0, 1), span(8, 9), span(10, 11)], Source { ..nearby, max_fetch_size: 10 })
  expect planned.fetches == [span(0, 1), span(8, 11)]
}

test "a request that would fit in one fetch is split if that saves a fetch" {
  planned = plan([span(0, 6), span(7, 13), span(14, 20)], Source { ..nearby, max_fetch_size: 10 })
  expect planned.fetches == [span(0, 10), span(10, 20)]
}

test "free units still aren't read for nothing" {
  source = Source { cost_per_fetch: 1, cost_per_unit: 0, max_fetch_size: 10 }
  planned = plan([span(0, 1), span(8, 9), span(10, 11)], source)
  expect planned.fetches == [span(0, 1), span(8, 11)]
}

test "the largest costs are compared exactly, at the far end of the positions" {
  source = Source { cost_per_fetch: last, cost_per_unit: last - 1, max_fetch_size: 3 }
  planned = plan([span(0, 1), span(last - 3, last - 2), span(last - 1, last)], source)
  expect planned.fetches == [span(0, 1), span(last - 3, last)]
}

test "forbidden regions may overlap and be in any order" {
  forbidden: List<Range> = [span(30, 31), span(9, 13), span(8, 10)]
  source = Source { ..remote, block_size: 4, max_fetch_size: 40, forbidden }
  planned = plan([span(0, 8), span(13, 14), span(16, 18), span(24, 28)], source)
  expect planned.outcomes[1] == :forbidden
  expect planned.fetches == [span(0, 8), span(16, 28)] and planned.cost == 220
}
