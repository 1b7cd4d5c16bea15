import random
import readplan { PlanError, Range, Request, Source, plan, plan_marked }
import ./generators {
  Case, any_magnitude, case_size, moved, moved_far, random_chain_case, random_marked_case,
  random_unmarked_case,
}
import ./helpers { last, ranges_in, span, whole }
import ./model

test "a plan keeps every rule" (seed: u32) {
  var rng = random.new(seed)
  Case { requests, source } = random_unmarked_case(edit rng)
  wanted = ranges_in(requests)
  model.expect_cut_from_left(plan(wanted, source), wanted, source)
}

test "every limit below the requests' splits is refused, at the first request that passes it" (
  seed: u32,
) {
  var rng = random.new(seed)
  Case { requests, source } = random_unmarked_case(edit rng)
  wanted = ranges_in(requests)

  var max_splits = 0
  for index, request in wanted {
    for _ in 0..model.splits(request, source) {
      expect plan(wanted, Source { ..source, max_splits }) fails PlanError.too_many_splits(index)
      max_splits += 1
    }
  }

  just_enough = Source { ..source, max_splits }
  model.expect_cut_from_left(plan(wanted, just_enough), wanted, just_enough)
  expect plan(wanted, just_enough).fetches == plan(wanted, source).fetches
}

fn expect_cheapest(wanted: [Range], source: Source) {
  planned = plan(wanted, source)
  (cost, units) = model.least_cost_and_units(wanted, source)
  expect planned.cost == cost and planned.fetches.sum(fetch => fetch.size()) == units
  expect planned.cost <= model.separate_cost(wanted, source)
}

test "no plan is cheaper, or as cheap with fewer units" (seed: u32) {
  var rng = random.new(seed)
  for _ in 0..5 {
    Case { requests, source } = random_unmarked_case(edit rng)
    wanted = ranges_in(requests)
    expect_cheapest(wanted, source)
  }
}

test "a plan is sound and cheapest at any position and any cost" (seed: u32) {
  var rng = random.new(seed)
  for _ in 0..5 {
    near = random_unmarked_case(edit rng)
    Case { requests, source } = moved_far(edit rng, near)
    wanted = ranges_in(requests)
    model.expect_cut_from_left(plan(wanted, source), wanted, source)
    expect_cheapest(wanted, source)
  }
}

// The model can't search a huge file. But if every size is multiplied by the same number, and so is
// the cost of a fetch, then so are the least cost and its units.
test "a plan is cheapest for requests, gaps and blocks of any size" (seed: u32) {
  var rng = random.new(seed)
  small = random_unmarked_case(edit rng)
  wanted = ranges_in(small.requests)
  (cost, units) = model.least_cost_and_units(wanted, Source { ..small.source, block_size: 1 })

  scale = 1 + any_magnitude(edit rng, last / case_size - 1)
  for block_size in [1, scale] {
    source = Source {
      cost_per_fetch: small.source.cost_per_fetch * scale,
      cost_per_unit: small.source.cost_per_unit,
      block_size,
      max_fetch_size: small.source.max_fetch_size * scale + rng.below(block_size),
      forbidden: moved(small.source.forbidden, position => position * scale),
      size: small.source.size.map(size => size * scale),
    }

    planned = plan(moved(wanted, position => position * scale), source)
    expect planned.cost == cost * i128(scale)
    expect planned.fetches.sum(fetch => fetch.size()) == units * scale
  }
}

test "every set of wanted positions in a tiny file gets a sound and cheapest plan" {
  max_fetch_size = each(1..=5)
  (cost_per_fetch, cost_per_unit) = each((0, 0), (1, 0), (2, 1), (5, 2))
  forbidden: List<Range> = each([], [span(3, 4)])
  source = Source { cost_per_fetch, cost_per_unit, max_fetch_size, forbidden }

  for chosen in 0..256 {
    units = List.filled_by(8, position => span(position, position + 1))
    wanted = units.filter(unit => ((chosen >> unit.start) & 1) == 1)
    model.expect_cut_from_left(plan(wanted, source), wanted, source)
    expect_cheapest(wanted, source)
  }
}

test "the fetches don't depend on the requests' order, or on repeated, empty or refused ones" (
  seed: u32,
) {
  var rng = random.new(seed)
  Case { requests, source } = random_unmarked_case(edit rng)
  wanted = ranges_in(requests)
  planned = plan(wanted, source)

  var allowed = List<Range>()
  for index, request in wanted {
    if planned.outcomes[index] is :pieces(_) and not request.is_empty() { allowed.push(request) }
  }

  var twice = allowed + allowed
  rng.shuffle(edit twice)
  expect plan(twice, source).fetches == planned.fetches
}

fn expect_rebuilt<T: Copy + Owned + Equal + Shown>(seed: u32, unit_at: fn(Int) -> T) {
  var rng = random.new(seed)
  Case { requests, source } = random_unmarked_case(edit rng)
  wanted = ranges_in(requests)
  file =
    List.filled_by(wanted.map(request => request.end).max() else 0, position => unit_at(position))
  planned = plan(wanted, source)
  answers = planned.fetches.map(fetch => copy file[fetch.start..min(fetch.end, file.size)])

  for index, request in wanted {
    if planned.outcomes[index] is :pieces(_) {
      expect planned.rebuild(index, answers) == file[request.start..request.end]
    }
  }
}

test "with the true size, a request is rebuilt right unless a whole file is too long for a fetch" (
  seed: u32,
) {
  var rng = random.new(seed)
  Case { requests, source } = random_unmarked_case(edit rng)
  wanted = ranges_in(requests)

  // The file is about as large as a fetch, so that it could pass for one.
  file = List.filled_by(rng.below(2 * source.max_fetch_size), position => position)
  planned = plan(wanted, Source { ..source, size: file.size })
  answers = planned.fetches.map(fetch => {
    if rng.below(2) == 0 { return copy file }
    var answer = copy file[fetch.start..min(fetch.end, file.size)]
    if rng.below(2) == 0 { answer.grow_to(fetch.size(), -1) }
    answer
  })

  for index, request in wanted {
    if planned.outcomes[index] is not :pieces(_) or request.is_empty() { continue }
    rebuilt = planned.rebuild(index, answers) catch :too_long(fetch) {
      expect answers[fetch] == file
      continue
    }

    expect rebuilt == file[request.start..request.end]
  }
}

test "stray answers, anywhere among a whole round's, never get a request wrong units" (seed: u32) {
  var rng = random.new(seed)
  Case { requests, source } = random_unmarked_case(edit rng)
  wanted = ranges_in(requests)
  file = List.filled_by(case_size, position => position)
  planned = plan(wanted, source)

  // Each stray is as long as the answer that it displaces, so its size doesn't give it away.
  var answers = planned.fetches.map(fetch => copy file[fetch.start..fetch.end])
  for _ in 0..rng.between(1, 3) {
    at = rng.below(answers.size + 1)
    answers.insert(at, List.filled(answers.get(at)?.size else 0, -1))
  }

  for index, request in wanted {
    right = copy file[request.start..request.end]
    expect (planned.rebuild(index, answers) catch _ { right }) == right
  }
}

data Row { id: Int, cells: List<Text> }

test "each request that isn't refused is rebuilt from a file that ends with the last" (seed: u32) {
  expect_rebuilt(seed, position => position)
  expect_rebuilt(seed, position => u16(position))
  expect_rebuilt(seed, position => Row {
    id: position,
    cells: List.filled(position % 3, "cell {position}"),
  })
}

fn expect_best_with_marks(requests: [Request], source: Source) {
  planned = plan_marked(requests, source)
  model.expect_sound(planned, requests, source)
  (cost, units) = model.least_with_marks(requests, source)
  expect planned.cost == cost and planned.fetches.sum(fetch => fetch.size()) == units

  allowed = ranges_in(model.planned_for(requests, source))
  expect planned.cost <= model.separate_cost(allowed, source)
}

test "a plan with marks keeps every rule, and no other that keeps them whole is better" (
  seed: u32,
) {
  var rng = random.new(seed)
  for _ in 0..3 {
    Case { requests, source } = random_marked_case(edit rng)
    expect_best_with_marks(requests, source)
  }
}

test "a plan with marks is sound and cheapest at any position and any cost" (seed: u32) {
  var rng = random.new(seed)
  near = random_marked_case(edit rng)
  Case { requests, source } = moved_far(edit rng, near)
  expect_best_with_marks(requests, source)
}

test "every set of marked pairs in a tiny file gets a sound and cheapest plan" {
  max_fetch_size = each(2..=4)
  (cost_per_fetch, cost_per_unit) = each((0, 0), (1, 0), (0, 1), (2, 1))
  background = Request { range: span(0, each(0, 4, 8)) }

  for chosen in 0..128 {
    pairs = List.filled_by(7, start => whole(start, start + 2))
    marks = pairs.filter(pair => ((chosen >> pair.range.start) & 1) == 1)
    source = Source { cost_per_fetch, cost_per_unit, max_fetch_size }
    expect_best_with_marks(marks + [background], source)
  }
}

test "with marks, the fetches don't depend on order, or on repeated, empty or refused requests" (
  seed: u32,
) {
  var rng = random.new(seed)
  Case { requests, source } = random_marked_case(edit rng)
  allowed = model.planned_for(requests, source)
  var twice = allowed + allowed
  rng.shuffle(edit twice)
  expect plan_marked(twice, source).fetches == plan_marked(requests, source).fetches
}

test "if every mark is empty or refused, the other requests get the plan that they would alone" (
  seed: u32,
) {
  var rng = random.new(seed)
  Case { requests, source } = random_marked_case(edit rng)
  wanted = requests.filter(request => not request.is_whole)
  idle = requests.filter(request => model.planned_for([request], source).is_empty())

  planned = plan_marked(wanted + idle, source)
  alone = plan(ranges_in(wanted), source)
  expect planned.fetches == alone.fetches and planned.outcomes[..wanted.size] == alone.outcomes
}

test "with marks, the first request whose splits pass the limit is named" (seed: u32) {
  var rng = random.new(seed)
  Case { requests, source } = random_marked_case(edit rng)

  var max_splits = 0
  for index, request in requests {
    if request.is_whole { continue }
    for _ in 0..model.splits(request.range, source) {
      expect plan_marked(requests, Source { ..source, max_splits }) fails PlanError.too_many_splits(
        index
      )
      max_splits += 1
    }
  }

  expect plan_marked(requests, Source { ..source, max_splits }).fetches
    == plan_marked(requests, source).fetches
}

test "if the file changes after each fetch, a marked request is still from one moment" (seed: u32) {
  var rng = random.new(seed)
  Case { requests, source } = random_marked_case(edit rng)
  planned = plan_marked(requests, source)
  answers = List.filled_by(planned.fetches.size, moment => {
    List.filled_by(planned.fetches[moment].size(), i => (planned.fetches[moment].start + i, moment))
  })

  for index, Request { range, is_whole } in requests {
    if planned.outcomes[index] is not :pieces(_) { continue }
    units = planned.rebuild(index, answers)
    expect units.map(unit => unit.0) == List.filled_by(range.size(), i => range.start + i)
    if is_whole { expect units.all(unit => unit.1 == units[0].1) }
  }
}

test "even cuts share out each chain's blocks, and change nothing else" (seed: u32) {
  var rng = random.new(seed)
  for _ in 0..3 {
    Case { requests, source } = random_unmarked_case(edit rng)
    wanted = ranges_in(requests)
    even = Source { ..source, even_cuts: true }
    model.expect_evened(plan(wanted, even), plan(wanted, source), requests, even)
  }
}

fn expect_evened_with_marks(requests: [Request], source: Source) {
  even = Source { ..source, even_cuts: true }
  model.expect_evened(plan_marked(requests, even), plan_marked(requests, source), requests, even)
}

test "with marks, even cuts share out each chain that they can, at any position" (seed: u32) {
  var rng = random.new(seed)
  for _ in 0..3 {
    near = random_marked_case(edit rng)
    for Case { requests, source } in [near, moved_far(edit rng, near)] {
      expect_evened_with_marks(requests, source)
    }
  }
}

test "each even cut of a long chain moves to the nearest place that's in no mark" (seed: u32) {
  var rng = random.new(seed)
  for _ in 0..3 {
    near = random_chain_case(edit rng)
    for Case { requests, source } in [near, moved_far(edit rng, near)] {
      expect_evened_with_marks(requests, source)
    }
  }
}
