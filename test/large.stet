// Checks and times plans for a million requests, in shapes that strain different parts of the
// planner.
import random
import readplan { Plan, Range, Request, Source }
import /tests/helpers { loose, marked, remote, span, unmarked, whole }

const million = 1_000_000
const half = million / 2

// Each case takes a second or two at most, and would take far longer than this if its time were
// quadratic.
const time_limit = 20s

data WrongPlan { name: Text, fault: Text }

// Which of the package's functions to call, and with what.
type Call = plan(List<Range>) | plan_marked(List<Request>)

// What was worked out by hand about a plan. `longest` is the size of its longest fetch.
data Known { fetches: Int? = none, units: Int? = none, pieces: Int? = none, longest: Int? = none }

// Plans a case, prints how long that took, and checks the plan.
fn run(name: Str, call: Call, source: Source, known: Known = Known {}) {
  started = Clock.monotonic()
  plan = match call {
    :plan(wanted) => readplan.plan(wanted, source)
    :plan_marked(requests) => readplan.plan_marked(requests, source)
  }

  elapsed = check_time(name, started)
  Console.print("{name}: {plan.fetches.size} fetches in {elapsed.ms()} ms")
  match call {
    :plan(wanted) => check_requests(name, plan, unmarked(wanted), source)
    :plan_marked(requests) => check_requests(name, plan, requests, source)
  }

  check_totals(name, plan, source, known)
}

// Returns the time that a case has taken so far, or fails if that's over the limit.
fn check_time(name: Str, started: MonotonicTime) -> Duration {
  elapsed = Clock.monotonic() - started
  if elapsed > time_limit { fail WrongPlan { name, fault: "it took {elapsed}" } }
  elapsed
}

fn check_requests(name: Str, plan: Plan, requests: [Request], source: Source) {
  var separate_cost: i128 = 0
  for index, Request { range, is_whole } in requests {
    :pieces(pieces) = plan.outcomes[index] else continue
    if is_whole and pieces.size != 1 {
      fail WrongPlan { name, fault: "marked request {index} is cut" }
    }

    var at = range.start
    for piece in pieces {
      fetch = plan.fetches[piece.fetch]
      if fetch.start + piece.start != at or piece.end > fetch.size() {
        fail WrongPlan { name, fault: "a piece of request {index} is misplaced" }
      }

      at = fetch.start + piece.end
    }

    if at != range.end {
      fail WrongPlan { name, fault: "the pieces of request {index} end at {at}" }
    }

    blocks = range.end.ceil_div(source.block_size) - range.start / source.block_size
    separate_cost += blocks.ceil_div(source.max_fetch_size / source.block_size)
      * source.cost_per_fetch
    separate_cost += blocks * source.block_size * source.cost_per_unit
  }

  if plan.cost > separate_cost {
    fail WrongPlan { name, fault: "separate fetches are cheaper" }
  }
}

fn check_totals(name: Str, plan: Plan, source: Source, known: Known) {
  units = plan.fetches.sum(fetch => fetch.size())
  if plan.cost != plan.fetches.size * source.cost_per_fetch + units * source.cost_per_unit {
    fail WrongPlan { name, fault: "it costs {plan.cost}" }
  }

  pieces = plan.outcomes.sum(outcome => if outcome is :pieces(list) { list.size } else { 0 })
  longest = plan.fetches.max_by(fetch => fetch.size())?.size() else 0
  check_count(name, "fetches", plan.fetches.size, known.fetches)
  check_count(name, "units", units, known.units)
  check_count(name, "pieces", pieces, known.pieces)
  check_count(name, "units in its longest fetch", longest, known.longest)
}

fn check_count(name: Str, what: Str, count: Int, known: Int?) {
  if known is some(right) and count != right {
    fail WrongPlan { name, fault: "it has {count} {what}, and not {right}" }
  }
}

fn spaced(count: Size, step: Int, size: Int) -> List<Range> {
  List.filled_by(count, i => span(i * step, i * step + size))
}

fn scattered(edit rng: random.Rng, count: Size) -> List<Range> {
  List.filled_by(count, _ => {
    start = rng.below(1 << 40)
    span(start, start + 1 + rng.below(16_000))
  })
}

fn main() {
  var rng = random.new(1)
  store = Source {
    cost_per_fetch: 30_000_000,
    cost_per_unit: 10,
    block_size: 4096,
    max_fetch_size: 8 << 20,
    forbidden: scattered(edit rng, million / 10),
  }

  run("scattered over a terabyte", :plan(scattered(edit rng, million)), store)
  try_unmarked_shapes()
  try_runaways("refused for too many splits")
  try_rebuilding("rebuilt from one fetch")

  run("marked and scattered", :plan_marked(marked(scattered(edit rng, million))), store)
  try_marked_shapes(edit rng)
  try_even_shapes()
}

fn try_unmarked_shapes() {
  dear = Source { cost_per_fetch: 1_000_000_000, cost_per_unit: 1, max_fetch_size: 1_000_000 }

  // Every gap is worth reading, and each fetch could start at any of 100,000 requests.
  run("dense", :plan(spaced(million, 10, 5)), dear, Known { fetches: 10, units: 10 * 999_995 })

  // No start can be ruled out, and it takes a group of 999,999 requests to save one fetch.
  run("nearly a fetch each", :plan(spaced(million, 999_999, 999_998)), dear, Known {
    fetches: 999_999,
    units: 999_999_000_000 - 2,
  })

  run("all the same", :plan(spaced(million, 0, 5)), dear, Known { fetches: 1, units: 5 })
  run("one huge request", :plan([span(0, 1_000_000_000_000)]), dear, Known {
    fetches: 1_000_000,
    units: 1_000_000_000_000,
  })

  run("all the splits that the default allows", :plan([span(0, 10_000_001_000_000)]), dear, Known {
    fetches: 10_000_001,
    units: 10_000_001_000_000,
  })

  run(
    "the same splits, in separate requests",
    :plan_marked(unmarked(spaced(625_000, 1000, 161))),
    remote,
    Known { fetches: 10_625_000, pieces: 10_625_000 },
  )
}

// Each request would take more fetches than any memory holds, and the limit allows half of them.
fn try_runaways(name: Str) {
  wanted = spaced(million, 0, 1_000_000_000_001)
  source = Source { ..remote, max_fetch_size: 1, max_splits: half * 1_000_000_000_000 }

  started = Clock.monotonic()
  _ = readplan.plan(wanted, source) catch :too_many_splits(index) {
    Console.print("{name}: {check_time(name, started).ms()} ms")
    if index != half { fail WrongPlan { name, fault: "request {index} is blamed" } }
    return
  }

  fail WrongPlan { name, fault: "it isn't refused" }
}

// All the requests share one answer, so a rebuild that went through the whole of it would be slow.
fn try_rebuilding(name: Str) {
  wanted = spaced(million, 10, 5)
  file = List.filled_by(million * 10, position => u8(position % 251))
  plan = readplan.plan(wanted, Source { cost_per_fetch: 100, cost_per_unit: 1 })
  answers = plan.fetches.map(fetch => copy file[fetch.start..fetch.end])

  started = Clock.monotonic()
  for index, request in wanted {
    if plan.rebuild(index, answers) != file[request.start..request.end] {
      fail WrongPlan { name, fault: "request {index} is rebuilt wrong" }
    }

    _ = check_time(name, started)
  }

  Console.print("{name}: {check_time(name, started).ms()} ms")
}

fn try_marked_shapes(edit rng: random.Rng) {
  run(
    "marked and overlapping",
    :plan_marked(marked(spaced(million, 1, 10))),
    Source { ..remote, max_fetch_size: 19 },
    Known { fetches: 100_000, units: 1_900_000 },
  )

  // Each mark takes a fetch, and each unmarked request has two pieces that are far apart among
  // them.
  run(
    "pieces that skip many fetches",
    :plan_marked(marked(spaced(half, 1, half)) + unmarked(spaced(half, 0, 2 * half - 1))),
    Source { ..remote, max_fetch_size: half },
    Known { fetches: half, units: half * half },
  )

  // Half a million starts stay in the running, each at its own phase, while the marks go by.
  starts = unmarked(spaced(half, 100, 1))
  long = span(half * 100, 1_000_000_000_000_000)
  marks = List.filled_by(half, _ => {
    start = long.start + rng.below(long.size() - 2)
    whole(start, start + 2)
  })

  run("small marks in a huge request", :plan_marked(starts + unmarked([long]) + marks), Source {
    cost_per_fetch: 1_000_000_000,
    cost_per_unit: 1,
    max_fetch_size: 1_000_000_000,
  })

  run(
    "a mark, and all the splits that the default allows",
    :plan_marked([loose(0, 10_000_001_000_000), whole(999_999, 1_000_001)]),
    Source { ..remote, max_fetch_size: 1_000_000 },
    Known { fetches: 10_000_002, units: 10_000_001_000_000 },
  )
}

fn try_even_shapes() {
  even = Source { ..remote, even_cuts: true }
  run("even, in many chains", :plan_marked(unmarked(spaced(million, 1000, 12))), even, Known {
    fetches: 2 * million,
    longest: 6,
  })

  run(
    "even, with a mark in the way of each chain",
    :plan_marked(unmarked(spaced(half, 1000, 12)) + marked(spaced(half, 1000, 10))),
    even,
    Known { fetches: million, longest: 10 },
  )

  // Each even fetch has one unit less than the maximum.
  huge = unmarked([span(0, 10_000_001 * 99_999_999)])
  run(
    "even, with all the splits that the default allows",
    :plan_marked(huge),
    Source { ..even, max_fetch_size: 100_000_000 },
    Known { fetches: 10_000_001, longest: 99_999_999 },
  )

  run(
    "the same, past a million marks",
    :plan_marked(huge + marked(spaced(million, 10 * 99_999_999, 2))),
    Source { ..even, max_fetch_size: 100_000_000 },
    Known { fetches: 10_000_001, longest: 99_999_999 },
  )

  // Every tenth cut is in the middle of a mark, and moves on by one unit.
  across_cuts = List.filled_by(million, i => {
    cut = (10 * i + 1) * 99_999_999
    whole(cut - 1, cut + 1)
  })

  run(
    "the same, with a million cuts that move",
    :plan_marked(huge + across_cuts),
    Source { ..even, max_fetch_size: 100_000_001 },
    Known { fetches: 10_000_001, longest: 100_000_000 },
  )
}
