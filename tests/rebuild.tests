import readplan { Plan, RebuildError, Source, plan }
import ./helpers { answers, span }

// The fetches are 0..4 and 4..8. Request 0 is in both, 1 is in the first and 2 is forbidden.
fn sample() -> Plan {
  source = Source {
    cost_per_fetch: 10,
    cost_per_unit: 1,
    block_size: 4,
    max_fetch_size: 4,
    forbidden: [span(9, 10)],
  }

  plan([span(2, 6), span(0, 1), span(8, 9)], source)
}

test "a request is joined from its pieces" {
  expect sample().rebuild(0, answers(["abcd", "efgh"])) == "cdef".bytes
}

test "the file may end inside the last block" {
  expect sample().rebuild(0, answers(["abcd", "ef"])) == "cdef".bytes
}

test "a request that runs past the end of the file fails, unless it's empty" {
  source = Source { cost_per_fetch: 0, cost_per_unit: 1, block_size: 4 }
  planned = plan([span(1, 4), span(1, 3), span(8, 9), span(9, 9)], source)
  given = answers(["abc", ""])
  expect planned.rebuild(0, given) fails :incomplete(0)
  expect planned.rebuild(1, given) == "bc".bytes
  expect planned.rebuild(2, given) fails :incomplete(1)
  expect planned.rebuild(3, given) == []
}

test "an answer that's short or missing fails only the requests that need it" {
  given = each(answers(["abcd", "e"]), answers(["abcd"]))
  expect sample().rebuild(0, given) fails :incomplete(1)
  expect sample().rebuild(1, given) == "a".bytes
}

test "a surplus answer is reported, even if it's empty or the others are bad too" {
  given = answers([each("abcd", "a", "abcde"), "efgh", each("ijkl", "")])
  expect sample().rebuild(0, given) fails :too_many_answers
}

test "a request past the end is reported as that, even with too many answers" {
  planned = plan([span(0, 2), span(5, 5)], Source { cost_per_fetch: 0, cost_per_unit: 1, size: 1 })
  expect planned.rebuild(0, answers(["a"])) fails :past_end
  expect planned.rebuild(1, answers(["a"])) fails :too_many_answers
}

test "the whole file isn't mistaken for the range that was asked for" {
  expect sample().rebuild(0, answers(["abcd", "abcdefgh"])) fails :too_long(1)
}

test "a forbidden request can't be rebuilt" {
  expect sample().rebuild(2, answers(["abcd", "efgh"])) fails :forbidden
}

test "of two answers at fault, the first is named, whatever is wrong with each" {
  expect sample().rebuild(0, answers([])) fails :incomplete(0)
  expect sample().rebuild(0, answers(["abc", "e"])) fails :incomplete(0)
  expect sample().rebuild(0, answers(["abc", "efghi"])) fails :incomplete(0)
  expect sample().rebuild(0, answers(["abcde"])) fails :too_long(0)
  expect sample().rebuild(0, answers(["abcde", "e"])) fails :too_long(0)
  expect sample().rebuild(0, answers(["abcde", "efghi"])) fails :too_long(0)
}

test "a forbidden request is reported as that, even if the answers are bad too" {
  given = each(answers([]), answers(["a", "efghi"]))
  expect sample().rebuild(2, given) fails :forbidden
}

test "an error names the fetch that the request needs, and not its piece or another bad answer" {
  source = Source { cost_per_fetch: 0, cost_per_unit: 1 }
  planned = plan([span(4, 6), span(0, 1), span(2, 3)], source)
  expect planned.rebuild(0, answers(["", "cd"])) fails :incomplete(2)
  expect planned.rebuild(0, answers(["", "cd", "e"])) fails :incomplete(2)
  expect planned.rebuild(0, answers(["", "cd", "efg"])) fails :too_long(2)
  expect planned.rebuild(0, answers(["", "cd", "ef"])) == "ef".bytes
}

test "a rebuild's errors say what's wrong" {
  expect "{RebuildError.forbidden}" == "the request touches a forbidden block"
  expect "{RebuildError.incomplete(3)}" == "fetch 3 returned less than the request needs"
  expect "{RebuildError.too_long(3)}" == "fetch 3 returned more than was asked for"
  expect "{RebuildError.past_end}" == "the request runs past the end of the source"
  expect "{RebuildError.too_many_answers}" == "there are more answers than fetches"
}

test "units needn't be bytes" {
  planned = plan([span(2, 3), span(0, 1)], Source { cost_per_fetch: 10, cost_per_unit: 1 })
  rows: List<List<Text>> = [["heron", "otter", "gull"]]
  expect planned.rebuild(0, rows) == ["gull"]
}

test "an answer that's left from the last round isn't taken for this round's" {
  source = Source {
    cost_per_fetch: 100,
    cost_per_unit: 1,
    block_size: 4,
    forbidden: [span(32, 36)],
  }

  planned = plan([span(4, 9), span(0, 0), span(33, 34)], source)
  expect planned.fetches == [span(4, 12)]

  given = answers(["jumps ov", "quick br"])
  expect planned.rebuild(0, given) fails :too_many_answers
  expect planned.rebuild(1, given) fails :too_many_answers
  expect planned.rebuild(2, given) fails :forbidden
}
