// Checks and times plans for a million requests, in shapes that strain different parts of the
// planner.
import random
import readplan { Plan, Range, Request, Source }

const requests = 1_000_000

// Each case takes a second or two at most, and would take far longer than this if its time were
// quadratic.
const time_limit = 20s

data WrongPlan { name: Text, fault: Text }

// Plans, prints how long that took, and returns the cost.
fn run(name: Str, wanted: [Range], source: Source) -> i128 {
  started = Clock.monotonic()
  plan = readplan.plan(wanted, source)
  check(name, plan, Clock.monotonic() - started, wanted, source)
  plan.cost
}

// The same for requests with marks, but it returns the plan.
fn run_marked(name: Str, asked: [Request], source: Source) -> Plan {
  started = Clock.monotonic()
  plan = readplan.plan_marked(asked, source)
  check(name, plan, Clock.monotonic() - started, asked.map(request => request.range), source)

  for index, request in asked {
    if request.is_whole and plan.outcomes[index] is :pieces(pieces) and pieces.size != 1 {
      fail WrongPlan { name, fault: "marked request {index} is cut" }
    }
  }

  plan
}

fn check(name: Str, plan: Plan, elapsed: Duration, wanted: [Range], source: Source) {
  Console.print("{name}: {plan.fetches.size} fetches in {elapsed.ms()} ms")
  if elapsed > time_limit { fail WrongPlan { name, fault: "it's too slow" } }

  var separate_cost: i128 = 0
  for index, request in wanted {
    :pieces(pieces) = plan.outcomes[index] else continue
    var at = request.start
    for piece in pieces {
      fetch = plan.fetches[piece.fetch]
      if fetch.start + piece.start != at or piece.end > fetch.size() {
        fail WrongPlan { name, fault: "a piece of request {index} is misplaced" }
      }

      at = fetch.start + piece.end
    }

    if at != request.end {
      fail WrongPlan { name, fault: "request {index} isn't whole" }
    }

    blocks = request.end.ceil_div(source.block_size) - request.start / source.block_size
    separate_cost += blocks.ceil_div(source.max_fetch_size / source.block_size)
      * source.cost_per_fetch
    separate_cost += blocks * source.block_size * source.cost_per_unit
  }

  if plan.cost > separate_cost {
    fail WrongPlan { name, fault: "separate fetches are cheaper" }
  }
}

// Runs a case whose least cost was worked out by hand.
fn run_known(name: Str, wanted: [Range], fetches: Int, units: Int) {
  source = Source { cost_per_fetch: 1_000_000_000, cost_per_unit: 1, max_fetch_size: 1_000_000 }
  cost = run(name, wanted, source)
  if cost != fetches * source.cost_per_fetch + units {
    fail WrongPlan { name, fault: "it costs {cost}" }
  }
}

fn run_known_marked(name: Str, asked: [Request], max_fetch_size: Int, fetches: Int, units: Int) {
  plan = run_marked(name, asked, Source { cost_per_fetch: 100, cost_per_unit: 1, max_fetch_size })
  if plan.fetches.size != fetches or plan.cost != fetches * 100 + units {
    fail WrongPlan { name, fault: "it costs {plan.cost}" }
  }
}

// These have just as many splits as the default allows.
fn run_separate(name: Str) {
  source = Source { cost_per_fetch: 100, cost_per_unit: 1, max_fetch_size: 10 }
  plan = run_marked(name, unmarked(spaced(625_000, 1000, 161)), source)
  pieces = plan.outcomes.sum(outcome => if outcome is :pieces(list) { list.size } else { 0 })
  if plan.fetches.size != 10_625_000 or pieces != 10_625_000 {
    fail WrongPlan { name, fault: "it has {plan.fetches.size} fetches and {pieces} pieces" }
  }
}

// Each request would take more fetches than any memory holds, and the limit allows half of them.
fn run_runaways(name: Str) {
  wanted = spaced(requests, 0, 1_000_000_000_001)
  source = Source {
    cost_per_fetch: 100,
    cost_per_unit: 1,
    max_fetch_size: 1,
    max_splits: requests / 2 * 1_000_000_000_000,
  }

  started = Clock.monotonic()
  _ = readplan.plan(wanted, source) catch :too_many_splits(index) {
    elapsed = Clock.monotonic() - started
    Console.print("{name}: {elapsed.ms()} ms")
    if elapsed > time_limit { fail WrongPlan { name, fault: "it's too slow" } }
    if index != requests / 2 { fail WrongPlan { name, fault: "request {index} is blamed" } }
    return
  }

  fail WrongPlan { name, fault: "it isn't refused" }
}

// All the requests share one answer, so a rebuild that went through the whole of it would be slow.
fn run_rebuilds(name: Str) {
  wanted = spaced(requests, 10, 5)
  file = List.filled_by(requests * 10, position => u8(position % 251))
  plan = readplan.plan(wanted, Source { cost_per_fetch: 100, cost_per_unit: 1 })
  answers = plan.fetches.map(fetch => copy file[fetch.start..fetch.end])

  started = Clock.monotonic()
  for index, request in wanted {
    if plan.rebuild(index, answers) != file[request.start..request.end] {
      fail WrongPlan { name, fault: "request {index} is rebuilt wrong" }
    }

    if Clock.monotonic() - started > time_limit { fail WrongPlan { name, fault: "it's too slow" } }
  }

  Console.print("{name}: {(Clock.monotonic() - started).ms()} ms")
}

fn spaced(count: Size, step: Int, size: Int) -> List<Range> {
  List.filled_by(count, i => Range { start: i * step, end: i * step + size })
}

fn marked(wanted: [Range]) -> List<Request> {
  wanted.map(range => Request { range, is_whole: true })
}

fn unmarked(wanted: [Range]) -> List<Request> { wanted.map(range => Request { range }) }

fn scattered(edit rng: random.Rng, count: Size) -> List<Range> {
  List.filled_by(count, _ => {
    start = rng.below(1 << 40)
    Range { start, end: start + 1 + rng.below(16_000) }
  })
}

fn main() {
  var rng = random.new(1)
  store = Source {
    cost_per_fetch: 30_000_000,
    cost_per_unit: 10,
    block_size: 4096,
    max_fetch_size: 8 << 20,
    forbidden: scattered(edit rng, requests / 10),
  }

  _ = run("scattered over a terabyte", scattered(edit rng, requests), store)

  // Every gap is worth reading, and each fetch could start at any of 100,000 requests.
  run_known("dense", spaced(requests, 10, 5), fetches: 10, units: 10 * 999_995)

  // No start can be ruled out, and it takes a group of 999,999 requests to save one fetch.
  nearly_full = spaced(requests, 999_999, 999_998)
  run_known("nearly a fetch each", nearly_full, fetches: 999_999, units: 999_999_000_000 - 2)

  run_known("all the same", spaced(requests, 0, 5), fetches: 1, units: 5)
  run_known(
    "one huge request",
    spaced(1, 0, 1_000_000_000_000),
    fetches: 1_000_000,
    units: 1_000_000_000_000,
  )

  run_known(
    "all the splits that the default allows",
    spaced(1, 0, 10_000_001_000_000),
    fetches: 10_000_001,
    units: 10_000_001_000_000,
  )

  run_separate("the same splits, in separate requests")
  run_runaways("refused for too many splits")
  run_rebuilds("rebuilt from one fetch")

  _ = run_marked("marked and scattered", marked(scattered(edit rng, requests)), store)
  run_marked_shapes(edit rng)
  run_even_shapes()
}

fn run_marked_shapes(edit rng: random.Rng) {
  run_known_marked(
    "marked and overlapping",
    marked(spaced(requests, 1, 10)),
    max_fetch_size: 19,
    fetches: 100_000,
    units: 1_900_000,
  )

  // Each mark takes a fetch, and each unmarked request has two pieces that are far apart among
  // them.
  half = requests / 2
  run_known_marked(
    "pieces that skip many fetches",
    marked(spaced(half, 1, half)) + unmarked(spaced(half, 0, 2 * half - 1)),
    max_fetch_size: half,
    fetches: half,
    units: half * half,
  )

  // Half a million starts stay in the running, each at its own phase, while the marks go by.
  starts = unmarked(spaced(half, 100, 1))
  long = Range { start: half * 100, end: 1_000_000_000_000_000 }
  marks = List.filled_by(half, _ => {
    start = long.start + rng.below(long.size() - 2)
    Range { start, end: start + 2 }
  })

  source = Source { cost_per_fetch: 1_000_000_000, cost_per_unit: 1, max_fetch_size: 1_000_000_000 }
  _ = run_marked("small marks in a huge request", starts + unmarked([long]) + marked(marks), source)

  run_known_marked(
    "a mark, and all the splits that the default allows",
    unmarked(spaced(1, 0, 10_000_001_000_000)) + marked([Range { start: 999_999, end: 1_000_001 }]),
    max_fetch_size: 1_000_000,
    fetches: 10_000_002,
    units: 10_000_001_000_000,
  )
}

// Runs a case with even cuts, whose longest fetch was worked out by hand.
fn run_even(name: Str, asked: [Request], max_fetch_size: Int, fetches: Int, longest: Int) {
  source = Source { cost_per_fetch: 100, cost_per_unit: 1, max_fetch_size, even_cuts: true }
  plan = run_marked(name, asked, source)
  if plan.fetches.size != fetches or plan.fetches.max_by(fetch => fetch.size())?.size() != longest {
    fail WrongPlan { name, fault: "its fetches have the wrong sizes" }
  }
}

fn run_even_shapes() {
  pairs = unmarked(spaced(requests, 1000, 12))
  run_even("even, in many chains", pairs, max_fetch_size: 10, fetches: 2 * requests, longest: 6)

  half = requests / 2
  run_even(
    "even, with a mark in the way of each chain",
    pairs[..half] + marked(spaced(half, 1000, 10)),
    max_fetch_size: 10,
    fetches: requests,
    longest: 10,
  )

  // Each even fetch has one unit less than the maximum.
  huge = unmarked(spaced(1, 0, 10_000_001 * 99_999_999))
  run_even(
    "even, with all the splits that the default allows",
    huge,
    max_fetch_size: 100_000_000,
    fetches: 10_000_001,
    longest: 99_999_999,
  )

  run_even(
    "the same, past a million marks",
    huge + marked(spaced(requests, 10 * 99_999_999, 2)),
    max_fetch_size: 100_000_000,
    fetches: 10_000_001,
    longest: 99_999_999,
  )

  // Every tenth cut is in the middle of a mark, and moves on by one unit.
  across_cuts = List.filled_by(requests, i => {
    cut = (10 * i + 1) * 99_999_999
    Range { start: cut - 1, end: cut + 1 }
  })

  run_even(
    "the same, with a million cuts that move",
    huge + marked(across_cuts),
    max_fetch_size: 100_000_001,
    fetches: 10_000_001,
    longest: 100_000_000,
  )
}
