import random
import readplan { Range, Source, plan }
import ./model { span }

data Case { wanted: List<Range>, source: Source }

// The file is short, so that requests, limits and forbidden regions often meet.
fn random_case(edit rng: random.Rng) -> Case {
  block_size = 1 + rng.below(4)
  file_size = block_size * (1 + rng.below(100))
  source = Source {
    cost_per_fetch: rng.below(60),
    cost_per_unit: rng.below(4),
    block_size,
    max_fetch_size: block_size + rng.below(block_size * 20),
    forbidden: random_ranges(edit rng, 3, file_size),
  }

  Case { wanted: random_ranges(edit rng, 25, file_size), source }
}

fn random_ranges(edit rng: random.Rng, most: Int, file_size: Int) -> List<Range> {
  List.filled_by(rng.below(most + 1), _ => {
    start = rng.below(file_size)
    longest = if rng.below(8) == 0 { 40 } else { 4 }
    span(start, start + rng.below(longest + 1))
  })
}

test "a plan keeps every rule" (seed: u32) {
  var rng = random.new(seed)
  Case { wanted, source } = random_case(edit rng)
  model.expect_sound(plan(wanted, source), wanted, source)
}
