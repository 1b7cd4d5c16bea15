import readplan { Piece, Plan, PlanError, Range, Request, Source, plan, plan_marked }
import ./helpers { answers, last, loose, remote, span, whole }
import ./model

const even = Source { ..remote, even_cuts: true }

test "a range just over the maximum is fetched in halves, but only if that's asked for" {
  wanted = [span(0, 9_000_000)]
  source = Source { cost_per_fetch: 100, cost_per_unit: 1, max_fetch_size: 8_000_000 }
  planned = plan(wanted, Source { ..source, even_cuts: true })
  expect planned.fetches == [span(0, 4_500_000), span(4_500_000, 9_000_000)]
  expect planned.cost == 9_000_200

  for off in [source, Source { ..source, even_cuts: false }] {
    expect plan(wanted, off).fetches == [span(0, 8_000_000), span(8_000_000, 9_000_000)]
  }
}

test "the earliest fetches get the blocks that are left over" {
  planned = plan([span(0, 23)], even)
  expect planned.fetches == [span(0, 8), span(8, 16), span(16, 23)] and planned.cost == 323
}

test "full fetches, a lone fetch and an empty plan stay as they are" {
  expect plan([span(0, 30)], even).fetches == [span(0, 10), span(10, 20), span(20, 30)]
  expect plan([span(0, 10)], even).fetches == [span(0, 10)]
  expect plan([], even).fetches == []
}

test "whole blocks are shared, and the request is rebuilt from the new fetches" {
  file = "The quick brown fox jumps over the lazy dog."
  planned = plan([span(4, 43)], Source { ..even, block_size: 4, max_fetch_size: 18, size: 44 })
  expect planned.fetches == [span(4, 20), span(20, 32), span(32, 44)] and planned.cost == 340

  answers = planned.fetches.map(fetch => copy file.bytes[fetch.start..fetch.end])
  expect planned.rebuild(0, answers) == "quick brown fox jumps over the lazy dog".bytes
}

test "each chain is evened out by itself" {
  source = Source { ..even, forbidden: [span(12, 13)] }
  planned = plan([span(500, 503), span(13, 27), span(0, 12)], source)
  expect planned.fetches == [span(0, 6), span(6, 12), span(13, 20), span(20, 27), span(500, 503)]
  expect planned.cost == 529
}

test "filler is shared like any other block, but a gap that isn't read ends a chain" {
  planned = plan([span(0, 6), span(7, 13), span(14, 18)], even)
  expect planned.fetches == [span(0, 9), span(9, 18)] and planned.cost == 218
  expect planned.outcomes[1]
    == :pieces([Piece { fetch: 0, start: 7, end: 9 }, Piece { fetch: 1, start: 0, end: 4 }])

  apart = plan([span(0, 2), span(3, 13)], even)
  expect apart.fetches == [span(0, 2), span(3, 13)] and apart.cost == 212
}

test "the pieces that even cuts add aren't splits" {
  wanted = [span(0, 21), span(6, 15), span(6, 15)]
  planned = plan(wanted, Source { ..even, max_splits: 2 })
  expect planned.fetches == [span(0, 7), span(7, 14), span(14, 21)] and planned.cost == 321
  expect planned.outcomes.all(outcome => outcome is :pieces(pieces) and pieces.size == 3)
  expect plan(wanted, Source { ..even, max_splits: 1 }) fails PlanError.too_many_splits(0)
}

test "a huge chain is evened out without going through its units" {
  planned = plan([span(0, 1_000_000_000_001)], Source { ..even, max_fetch_size: 1_000_000_000 })
  expect planned.cost == 1_000_000_100_101
  expect planned.fetches.map(fetch => fetch.size())
    == List.filled(2, 999_001_000) + List.filled(999, 999_000_999)
}

test "a chain may end at the largest Int" {
  middle = 4_611_686_018_427_387_904
  expect plan([span(0, last)], Source { ..even, max_fetch_size: last - 1 }).fetches
    == [span(0, middle), span(middle, last)]
}

test "a plan with marks is evened out too" {
  planned = plan_marked([whole(0, 2), loose(1000, 1300)], Source { ..even, max_fetch_size: 125 })
  expect planned.fetches == [span(0, 2), span(1000, 1100), span(1100, 1200), span(1200, 1300)]
  expect planned.cost == 702
}

test "a chain that holds marks is evened out if its new cuts miss them, however narrowly" {
  planned = plan_marked([loose(0, 12), whole(4, 6), whole(6, 8)], even)
  expect planned.fetches == [span(0, 6), span(6, 12)]
  expect planned.outcomes[2] == :pieces([Piece { fetch: 1, start: 0, end: 2 }])
}

test "a cut may move back to where it was, and the other chains are still evened out" {
  planned = plan_marked([whole(0, 10), loose(10, 12), loose(100, 112)], even)
  expect planned.fetches == [span(0, 10), span(10, 12), span(100, 106), span(106, 112)]
  expect planned.outcomes[0] == :pieces([Piece { fetch: 0, start: 0, end: 10 }])
}

// Plans neighboring marked values of two registers each.
fn poll(values: Size, even_cuts: Bool) -> Plan {
  requests = List.filled_by(values, i => whole(2 * i, 2 * i + 2))
  plan_marked(requests, Source { ..even, max_fetch_size: 125, even_cuts })
}

test "an even cut in the middle of a mark moves to its end" {
  planned = poll(63, even_cuts: true)
  expect planned.fetches == [span(0, 64), span(64, 126)] and planned.cost == 326
  expect poll(63, even_cuts: false).fetches == [span(0, 122), span(122, 126)]

  requests = [loose(0, 9_000_000), whole(4_499_999, 4_500_001)]
  large = plan_marked(requests, Source { ..even, max_fetch_size: 8_000_000 })
  expect large.fetches == [span(0, 4_500_001), span(4_500_001, 9_000_000)]
  expect large.cost == 9_000_200
}

test "however many such values there are, their fetches differ by at most one" {
  sizes = poll(each(63..=500), even_cuts: true).fetches.map(fetch => fetch.size())
  expect sizes.all(size => sizes.all(other => size - other <= 2))
}

test "a cut moves to the nearer side of a mark, and moves no other cut" {
  planned = plan_marked([loose(0, 23), whole(7, 10)], even)
  expect planned.fetches == [span(0, 7), span(7, 16), span(16, 23)] and planned.cost == 323
}

test "a cut moves clear of marks that overlap, but may stop between two that touch" {
  planned = plan_marked([loose(0, 12), whole(5, 7), whole(6, 9)], even)
  expect planned.fetches == [span(0, 5), span(5, 12)] and planned.cost == 212
  expect plan_marked([loose(0, 12), whole(3, 7), whole(7, 10)], even).fetches
    == [span(0, 7), span(7, 12)]
}

test "a cut moves by whole blocks, until it's inside no mark" {
  source = Source { ..even, block_size: 4, max_fetch_size: 32 }
  planned = plan_marked([loose(0, 40), whole(19, 21), whole(23, 25)], source)
  expect planned.fetches == [span(0, 16), span(16, 40)] and planned.cost == 240
}

test "a chain stays as it is if its moved cuts would make a fetch longer than its longest" {
  planned = plan_marked([loose(0, 26), loose(100, 112), whole(8, 11), whole(16, 20)], even)
  expect planned.fetches == [span(0, 8), span(8, 16), span(16, 26), span(100, 106), span(106, 112)]
  expect planned.cost == 538

  // The cut at 7 would move to 8, and the maximum would allow that.
  expect plan_marked([loose(0, 13), whole(6, 8), whole(8, 13)], Source {
    ..free,
    max_fetch_size: 9,
  }).fetches == [span(0, 6), span(6, 13)]
}

test "a chain stays as it is if a cut would move to its end, and leave a fetch empty" {
  requests = [loose(0, 10), whole(1, 3), whole(3, 5), whole(6, 10)]
  expect plan_marked(requests, Source { ..free, max_fetch_size: 4 }).fetches
    == [span(0, 1), span(1, 5), span(5, 6), span(6, 10)]
}

test "a cut moves out of a huge mark without going through its units" {
  requests = [loose(0, last), whole(1 << 61, last - 5)]
  expect plan_marked(requests, Source { ..even, max_fetch_size: last - 1 }).fetches
    == [span(0, 1 << 61), span(1 << 61, last)]
}

test "a mark that's empty or refused is in the way of no cut" {
  idle = [loose(0, 12), whole(6, 6), whole(0, 12)]
  expect plan_marked(idle, even).fetches == [span(0, 6), span(6, 12)]
  expect plan_marked(idle + [whole(0, 1)], even).fetches == [span(0, 6), span(6, 12)]
}

test "a fetch that overlaps a chain isn't part of it" {
  planned = plan_marked([whole(0, 10), whole(9, 11), loose(11, 23)], even)
  expect planned.fetches == [span(0, 10), span(9, 16), span(16, 23)]
}

// With free fetches, these get a chain of three from 12 to 28, though two would hold it.
const free = Source { ..even, cost_per_fetch: 0, max_fetch_size: 13 }

const crowded: List<Request> = [
  whole(0, 13),
  whole(12, 14),
  whole(20, 22),
  loose(0, 28),
  loose(100, 114),
]

test "a chain with a fetch to spare is evened out, unless a request would get too many pieces" {
  others: List<Range> = [span(100, 107), span(107, 114)]
  expect plan_marked(crowded + [loose(11, 23)], free).fetches
    == [span(0, 13), span(12, 18), span(18, 23), span(23, 28)] + others

  // Alone this would take one fetch, and those above would give it four pieces.
  expect plan_marked(crowded + [loose(11, 24)], free).fetches
    == [span(0, 13), span(12, 14), span(14, 27), span(27, 28)] + others
}

test "no request over such a chain gets too many pieces, or holds it back for nothing" {
  start = each(0..28)
  requests = crowded + [loose(start, each(start..=28))]
  off = plan_marked(requests, Source { ..free, even_cuts: false })
  model.expect_evened(plan_marked(requests, free), off, requests, free)
}

test "whether two fetches would fit in one is judged after the cuts have moved" {
  requests: List<Request> = [loose(0, 33), whole(4, 14), whole(14, 16)]
  source = Source { ..free, max_fetch_size: 15 }

  // No two of the equal shares would fit in one, but the middle two of these would.
  expect plan_marked(requests, source).fetches
    == [span(0, 14), span(14, 17), span(17, 25), span(25, 33)]
  expect plan_marked(requests + [loose(12, 27)], source).fetches
    == [span(0, 4), span(4, 16), span(16, 31), span(31, 33)]
}

test "the last even fetch may run past the end, and its answer may be padded part of the way" {
  planned = plan([span(0, 18)], Source { ..even, block_size: 4, max_fetch_size: 16, size: 18 })
  expect planned.fetches == [span(0, 12), span(12, 20)] and planned.cost == 220

  first = "abcdefghijkl"
  expect planned.rebuild(0, answers([first, each("mnopqr", "mnopqr_")]))
    == "abcdefghijklmnopqr".bytes
  expect planned.rebuild(0, answers([first, "mnopq"])) fails :incomplete(1)
  expect planned.rebuild(0, answers([first, "mnopqr___"])) fails :too_long(1)
}

test "a mark that's past the end or forbidden moves no cut, though another mark is kept" {
  requests = [loose(0, 12), whole(5, 13), whole(0, 1)]
  sized = plan_marked(requests, Source { ..even, size: 12 })
  fenced = plan_marked(requests, Source { ..even, forbidden: [span(12, 13)] })
  expect sized.outcomes[1] == :past_end and fenced.outcomes[1] == :forbidden
  for planned in [sized, fenced] {
    expect planned.fetches == [span(0, 6), span(6, 12)] and planned.cost == 212
  }
}

test "a mark that moved a cut is rebuilt from its one answer" {
  planned = plan_marked([loose(0, 12), whole(5, 7)], even)
  expect planned.fetches == [span(0, 7), span(7, 12)]
  expect planned.rebuild(1, answers(["abcdefg"])) == "fg".bytes
  expect planned.rebuild(0, answers(["abcdefg"])) fails :incomplete(1)
}
