import random
import readplan { Range, Source, plan }
import ./model { span }

data Case { wanted: List<Range>, source: Source }

// The file is short, so that requests, limits and forbidden regions often meet.
fn random_case(edit rng: random.Rng) -> Case {
  block_size = 1 + rng.below(4)
  file_size = block_size * (1 + rng.below(100))
  source = Source {
    cost_per_fetch: rng.below(60),
    cost_per_unit: rng.below(4),
    block_size,
    max_fetch_size: block_size + rng.below(block_size * 20),
    forbidden: random_ranges(edit rng, 3, file_size),
  }

  Case { wanted: random_ranges(edit rng, 25, file_size), source }
}

fn random_ranges(edit rng: random.Rng, most: Int, file_size: Int) -> List<Range> {
  List.filled_by(rng.below(most + 1), _ => {
    start = rng.below(file_size)
    longest = if rng.below(8) == 0 { 40 } else { 4 }
    span(start, start + rng.below(longest + 1))
  })
}

test "a plan keeps every rule" (seed: u32) {
  var rng = random.new(seed)
  Case { wanted, source } = random_case(edit rng)
  model.expect_sound(plan(wanted, source), wanted, source)
}

fn expect_cheapest(wanted: [Range], source: Source) {
  planned = plan(wanted, source)
  (cost, units) = model.least_cost_and_units(wanted, source)
  expect planned.cost == cost and planned.fetches.sum(fetch => fetch.size()) == units
  expect planned.cost <= model.separate_cost(wanted, source)
}

test "no plan is cheaper, or as cheap with fewer units" (seed: u32) {
  var rng = random.new(seed)
  for _ in 0..5 {
    Case { wanted, source } = random_case(edit rng)
    expect_cheapest(wanted, source)
  }
}

test "every set of wanted positions in a tiny file gets a sound and cheapest plan" {
  max_fetch_size = each(1..=5)
  (cost_per_fetch, cost_per_unit) = each((0, 0), (1, 0), (2, 1), (5, 2))
  forbidden: List<Range> = each([], [span(3, 4)])
  source = Source { cost_per_fetch, cost_per_unit, max_fetch_size, forbidden }

  for chosen in 0..256 {
    units = List.filled_by(8, position => span(position, position + 1))
    wanted = units.filter(unit => ((chosen >> unit.start) & 1) == 1)
    model.expect_sound(plan(wanted, source), wanted, source)
    expect_cheapest(wanted, source)
  }
}

test "the fetches don't depend on the requests' order, or on repeated, empty or refused ones" (
  seed: u32,
) {
  var rng = random.new(seed)
  Case { wanted, source } = random_case(edit rng)
  planned = plan(wanted, source)

  var allowed = List<Range>()
  for index, request in wanted {
    if planned.outcomes[index] is :pieces(_) and not request.is_empty() { allowed.push(request) }
  }

  var twice = allowed + allowed
  rng.shuffle(edit twice)
  expect plan(twice, source).fetches == planned.fetches
}

fn expect_rebuilt<T: Copy + Owned + Equal + Shown>(seed: u32, unit_at: fn(Int) -> T) {
  var rng = random.new(seed)
  Case { wanted, source } = random_case(edit rng)
  file =
    List.filled_by(wanted.map(request => request.end).max() else 0, position => unit_at(position))
  planned = plan(wanted, source)
  answers = planned.fetches.map(fetch => copy file[fetch.start..min(fetch.end, file.size)])

  for index, request in wanted {
    if planned.outcomes[index] is :pieces(_) {
      expect planned.rebuild(index, answers) == file[request.start..request.end]
    }
  }
}

data Row { id: Int, cells: List<Text> }

test "each request that isn't forbidden is rebuilt from a file that ends with the last" (
  seed: u32,
) {
  expect_rebuilt(seed, position => position)
  expect_rebuilt(seed, position => u16(position))
  expect_rebuilt(seed, position => Row {
    id: position,
    cells: List.filled(position % 3, "cell {position}"),
  })
}
