import readplan { Source, plan }
import ./helpers { last, remote, span }

test "by default, a request that takes over ten million splits gets an error and not a plan" {
  expect remote.max_splits == 10_000_000
  source = Source { ..remote, max_fetch_size: 1 }
  expect plan([span(0, 10_000_002)], source) fails :too_many_splits(0)
}

test "a request that no memory could hold a plan for is refused" {
  source = Source { ..remote, max_fetch_size: 1_000_000 }
  expect plan([span(0, last)], source) fails :too_many_splits(0)
}

test "a repeated request's splits count each time" {
  source = Source { ..remote, max_fetch_size: 1_000_000 }
  expect plan(List.filled(100_000, span(0, 1_000_000_000)), source) fails :too_many_splits(10010)
}

test "the splits may reach the limit, and the request that takes them over is named" {
  wanted = [span(0, 25), span(100, 115)]
  planned = plan(wanted, Source { ..remote, max_splits: 3 })
  expect planned.fetches.size == 5 and planned.cost == 540
  expect plan(wanted, Source { ..remote, max_splits: 2 }) fails :too_many_splits(1)
  expect plan(wanted, Source { ..remote, max_splits: 1 }) fails :too_many_splits(0)
}

test "a cut that's only due to a neighbor isn't a split" {
  source = Source { ..remote, max_splits: 0 }
  expect plan([span(0, 6), span(6, 12)], source).fetches == [span(0, 10), span(10, 12)]
}

// A fetch holds two blocks, and 3..10 is in three.
const unsplit = Source { ..remote, block_size: 4, max_splits: 0 }

test "splits are counted in whole blocks" {
  expect plan([span(3, 10)], unsplit) fails :too_many_splits(0)
}

test "a forbidden request has no splits" {
  planned = plan([span(3, 10)], Source { ..unsplit, forbidden: [span(0, 1)] })
  expect planned.outcomes == [:forbidden] and planned.fetches == []
}

test "a request past the end has no splits" {
  planned = plan([span(3, 10)], Source { ..unsplit, size: 9 })
  expect planned.outcomes == [:past_end] and planned.fetches == []
}

test "an empty request makes no room for another's splits, but counts toward the index" {
  expect plan([span(5, 5), span(3, 10)], unsplit) fails :too_many_splits(1)
}

test "a sum of splits that's past the largest Int is over any limit" {
  source = Source { ..remote, max_fetch_size: 1, max_splits: last }
  expect plan(List.filled(each(2, 5), span(0, last)), source) fails :too_many_splits(1)
}

test "a bad maximum, or a later request that's too far, is reported ahead of too many splits" {
  source = Source { ..remote, block_size: 4, max_fetch_size: 4, max_splits: 0 }
  expect plan([span(0, 8), span(last - 1, last)], source) fails :too_far(1)
  expect plan([span(0, 8)], Source { ..source, max_fetch_size: 3 }) fails :no_block_fits
}
