import ./stretches { loose, whole }
import ./tests/helpers { last, span }

const usual_prices = Prices { per_fetch: 100, per_unit: 1, longest: 10 }

fn chosen(row: [Stretch], forbidden: [Range] = [], prices: Prices = usual_prices) -> List<Range> {
  cheapest_whole(row, forbidden, prices) else panic("the cost overflowed")
}

test "a group may be cut inside a loose stretch, but not inside a whole one" {
  expect chosen([whole(0, 6), loose(7, 13), whole(14, 20)]) == [span(0, 20)]
  expect chosen([loose(0, 6), whole(7, 13), loose(14, 20)])
    == [span(0, 6), span(7, 13), span(14, 20)]
}

test "a group may be cut where a whole stretch starts or ends" {
  expect chosen([whole(3, 13), whole(13, 23), loose(24, 25)]).last() == span(24, 25)
  expect chosen([loose(3, 4), loose(5, 13), whole(13, 15), loose(16, 33)]) == [span(3, 33)]
}

test "a start that was second best is used once the best would cut a whole stretch" {
  expect chosen([loose(0, 1), loose(2, 19), whole(19, 22), loose(22, 32)])
    == [span(0, 1), span(2, 32)]
}

test "groups overlap where whole stretches don't fit in one fetch" {
  expect chosen([whole(0, 8), whole(6, 14)]) == [span(0, 8), span(6, 14)]
}

test "a forbidden gap between whole stretches isn't read through" {
  expect chosen([whole(0, 2), whole(3, 5)], [span(2, 3)]) == [span(0, 2), span(3, 5)]
}

test "there are no groups if their cost doesn't fit in an i128" {
  prices = Prices { per_fetch: 0, per_unit: last, longest: last - 2 }
  row = List.filled_by(3, i => whole(i, last - 2 + i))
  expect chosen(row[..2], [], prices).size == 2
  expect cheapest_whole(row, [], prices) is none
}
