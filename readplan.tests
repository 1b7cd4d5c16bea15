import ./tests/helpers { span }

test "fetches are joined if they touch or overlap, for as long as they fit in one" {
  source = Source { cost_per_fetch: 0, cost_per_unit: 1, max_fetch_size: 10 }
  fetches = [span(0, 3), span(3, 6), span(4, 5), span(5, 10), span(9, 11), span(12, 13)]
  expect joined(fetches, source) == [span(0, 10), span(9, 11), span(12, 13)]
}

test "a piece is cut from the last fetch that holds its first unit" {
  fetches = [span(0, 10), span(1, 11), span(2, 12), span(10, 20), span(20, 30)]
  successors = successors_of(fetches)
  expect pieces_of(span(1, 3), fetches, successors) == [Piece { fetch: 1, start: 0, end: 2 }]
  expect pieces_of(span(0, 21), fetches, successors) == [
    Piece { fetch: 0, start: 0, end: 10 },
    Piece { fetch: 3, start: 0, end: 10 },
    Piece { fetch: 4, start: 0, end: 1 },
  ]
}
