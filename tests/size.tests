import readplan { Source, plan }
import ./helpers { answers, last, span }

const file = "The quick brown fox jumps over the lazy dog."
const sized = Source { cost_per_fetch: 100, cost_per_unit: 1, block_size: 4, size: 44 }

test "a request past the end doesn't let the whole file pass for another's answer" {
  planned = plan([span(4, 9), span(40, 50)], sized)
  expect planned.fetches == [span(4, 12)] and planned.cost == 108
  expect planned.outcomes[1] == :past_end
  expect planned.rebuild(1, answers(["quick br"])) fails :past_end
  expect planned.rebuild(0, answers(["quick br"])) == "quick".bytes
  expect planned.rebuild(0, answers([file])) fails :too_long(0)
}

test "the whole file is a right answer to a fetch of all of it" {
  planned = plan([span(4, 9), span(40, 44)], Source { ..sized, block_size: 8 })
  expect planned.fetches == [span(0, 48)]
  expect planned.rebuild(0, answers([file])) == "quick".bytes
}

test "the last block is fetched and charged in full, and its answer may be short or padded" {
  planned = plan([span(40, 44), span(100, 100), span(43, 45)], Source { ..sized, block_size: 8 })
  expect planned.fetches == [span(40, 48)] and planned.cost == 108
  expect planned.rebuild(0, answers(["dog."])) == "dog.".bytes
  expect planned.rebuild(0, answers(["dog.\0\0\0\0"])) == "dog.".bytes
  expect planned.outcomes[1] == :pieces([]) and planned.outcomes[2] == :past_end
}

test "a request past the end is forbidden if it touches a forbidden block, and is never too far" {
  source = Source { ..sized, forbidden: [span(48, 52)] }
  planned = plan([span(40, 50), span(44, 48), span(52, last)], source)
  expect planned.outcomes == [:forbidden, :past_end, :past_end]
  expect planned.fetches == [] and planned.cost == 0
}

test "a size may be anything from 0 to the largest Int" {
  expect plan([span(0, 0), span(0, 1)], Source { ..sized, size: 0 }).outcomes
    == [:pieces([]), :past_end]

  wanted = [span(last - 1, last)]
  expect plan(wanted, Source { ..sized, size: last, block_size: 1 }).fetches == wanted
  expect plan(wanted, Source { ..sized, size: last }) fails :too_far(0)
}
