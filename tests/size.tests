import readplan { Source, plan }
import ./model { span }

const file = "The quick brown fox jumps over the lazy dog."
const sized = Source { cost_per_fetch: 100, cost_per_unit: 1, block_size: 4, size: 44 }

fn one_answer(text: Str) -> List<List<u8>> { [copy text.bytes] }

test "a request past the end doesn't let the whole file pass for another's answer" {
  planned = plan([span(4, 9), span(40, 50)], sized)
  expect planned.rebuild(0, one_answer(file)) fails :too_long(0)
}
