import readplan {
  CostOverflow, Piece, Plan, PlanError, RebuildError, Request, Source, plan, plan_marked,
}
import ./helpers { answers, last, loose, remote, span, whole }

fn piece_counts(planned: Plan) -> List<Int> {
  planned.outcomes.filter_map(outcome => {
    if outcome is :pieces(pieces) { some(pieces.size) } else { none }
  })
}

test "a poll of marked values is cut between two of them, at no extra cost" {
  meter = Source { ..remote, max_fetch_size: 125 }
  planned = plan_marked(List.filled_by(100, i => whole(2 * i, 2 * i + 2)), meter)
  expect planned.fetches.size == 2 and planned.cost == 400
  expect piece_counts(planned) == List.filled(100, 1)

  unmarked = plan_marked(List.filled_by(100, i => loose(2 * i, 2 * i + 2)), meter)
  expect unmarked.fetches == [span(0, 125), span(125, 200)]
}

test "a mark costs a fetch only if the cheapest plan would have cut that request" {
  middle = plan_marked([loose(0, 6), whole(7, 13), loose(14, 20)], remote)
  expect middle.fetches == [span(0, 6), span(7, 13), span(14, 20)] and middle.cost == 318

  outer = plan_marked([whole(0, 6), loose(7, 13), whole(14, 20)], remote)
  expect outer.fetches == [span(0, 10), span(10, 20)] and outer.cost == 220
}

test "neighbors share a fetch even if fetches are free" {
  planned = plan_marked([whole(0, 3), whole(3, 6)], Source { ..remote, cost_per_fetch: 0 })
  expect planned.fetches == [span(0, 6)] and planned.cost == 6
}

test "where fetches overlap, both are paid for, and a piece is from the later one" {
  planned = plan_marked([whole(0, 8), whole(6, 14), loose(6, 8), loose(2, 13)], remote)
  expect planned.fetches == [span(0, 8), span(6, 14)] and planned.cost == 216
  expect planned.outcomes[2] == :pieces([Piece { fetch: 1, start: 0, end: 2 }])
  expect planned.outcomes[3]
    == :pieces([Piece { fetch: 0, start: 2, end: 8 }, Piece { fetch: 1, start: 2, end: 7 }])
}

test "marked requests that share a block are each rebuilt from their own fetch" {
  source = Source { ..remote, block_size: 4, max_fetch_size: 8, size: 44 }
  planned = plan_marked([whole(4, 9), whole(10, 15)], source)
  expect planned.fetches == [span(4, 12), span(8, 16)] and planned.cost == 216
  expect planned.rebuild(0, answers(["quick br", "k brown "])) == "quick".bytes
  expect planned.rebuild(1, answers(["quick br", "k brown "])) == "brown".bytes
  expect planned.rebuild(0, answers(["", "k brown "])) fails :incomplete(0)
  expect planned.rebuild(1, answers(["", "k brown "])) == "brown".bytes
}

test "a long request is cut around the marked ones inside it" {
  one = plan_marked([loose(0, 20), whole(8, 12)], remote)
  expect one.fetches.size == 3 and one.cost == 320

  two = plan_marked([loose(0, 20), whole(5, 14), whole(6, 15)], remote)
  expect two.fetches == [span(0, 5), span(5, 15), span(15, 20)] and two.cost == 320
}

// A fetch holds two blocks, and 3..10 is in three.
const unsplit = Source { ..remote, block_size: 4, max_splits: 0 }

fn oversized() -> List<Request> { [whole(3, 10), whole(0, last), whole(5, 5)] }

test "a marked request that fits in no fetch is refused, and can't make planning fail" {
  planned = plan_marked(oversized(), unsplit)
  expect planned.outcomes == [:too_large, :too_large, :pieces([])] and planned.fetches == []
  expect planned.rebuild(0, answers(["a"])) fails :too_large
}

test "a request that's too large is reported as past the end or forbidden, if it's that too" {
  sized = Source { ..unsplit, size: 9 }
  expect plan_marked(oversized(), sized).outcomes == [:past_end, :past_end, :pieces([])]
  expect plan_marked(oversized(), Source { ..sized, forbidden: [span(0, 1)] }).outcomes
    == [:forbidden, :forbidden, :pieces([])]
}

test "an unmarked request has its splits, though a marked one for the same range is refused" {
  expect plan_marked(oversized() + [loose(3, 10)], unsplit) fails PlanError.too_many_splits(3)
}

test "a marked request that ends past the largest Int is too far only if it fits in a fetch" {
  source = Source { ..remote, block_size: 4, max_fetch_size: last }
  expect plan_marked([whole(0, last)], source).outcomes == [:too_large]
  expect plan_marked([whole(0, last), whole(4, last)], source) fails PlanError.too_far(1)
}

test "a bad maximum is reported, and doesn't just make each marked request too large" {
  expect plan_marked([whole(0, 1)], Source {
    ..remote,
    block_size: 11,
  }) fails PlanError.no_block_fits
}

test "the pieces that marks force aren't splits" {
  marks = List.filled_by(6, i => whole(6 * i, 6 * i + 6))
  planned = plan_marked(marks + [loose(0, 36)], Source { ..remote, max_splits: 3 })
  expect planned.fetches == marks.map(mark => mark.range) and planned.cost == 636
  expect piece_counts(planned) == [1, 1, 1, 1, 1, 1, 6]
  expect plan_marked(marks + [loose(0, 36)], Source {
    ..remote,
    max_splits: 2,
  }) fails PlanError.too_many_splits(6)
}

test "a mark in a huge request is planned without going through its units" {
  source = Source { ..remote, max_fetch_size: 1_000_000_000 }
  planned = plan_marked([loose(0, 1_000_000_000_000), whole(999_999_999, 1_000_000_001)], source)
  expect planned.fetches.size == 1001 and planned.cost == 1_000_000_100_100
}

test "marks that are empty or refused leave the others cut from the left" {
  planned = plan_marked([loose(0, 6), loose(6, 12), whole(10, 10), whole(0, 12)], remote)
  expect planned.fetches == plan([span(0, 6), span(6, 12)], remote).fetches
}

test "overlapping fetches may read more than the largest Int, and cost up to the largest i128" {
  marks = List.filled_by(3, i => whole(i, last - 2 + i))
  source = Source { ..remote, max_fetch_size: last - 2 }
  expect plan_marked(marks, source).cost == 300 + 3 * i128(last - 2)

  dear = Source { ..source, cost_per_unit: last }
  expect plan_marked(marks[..2], dear).cost == 200 + 2 * i128(last - 2) * i128(last)
  expect plan_marked(marks, dear) fails CostOverflow {}
}

test "the errors that marks add say what's wrong" {
  expect "{RebuildError.too_large}"
    == "the request is marked as whole, and doesn't fit in one fetch"
  expect "{CostOverflow {}}" == "the plan costs more than the largest i128"
}

test "if everything is free, neighbors share a fetch and no gap is read, with marks or without" {
  is_whole = each(false, true)
  requests = [span(6, 8), span(0, 2), span(2, 4)].map(range => Request { range, is_whole })
  planned = plan_marked(requests, Source { ..remote, cost_per_fetch: 0, cost_per_unit: 0 })
  expect planned.fetches == [span(0, 4), span(6, 8)] and planned.cost == 0
}

test "a range that's wanted both with a mark and without is rebuilt from one answer both times" {
  planned = plan_marked([loose(0, 6), loose(6, 12), whole(6, 12)], remote)
  expect planned.fetches == [span(0, 6), span(6, 12)] and planned.cost == 212

  given = answers(["", "ghijkl"])
  expect planned.rebuild(0, given) fails :incomplete(0)
  expect planned.rebuild(each(1, 2), given) == "ghijkl".bytes
}
