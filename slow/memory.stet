// Usage: memory SHAPE NUMBER SETTINGS. Plans one case, and fails if the program's peak memory,
// which includes the requests themselves, is over README.md's figure.
import readplan { Range, Request, Source }
import unix { Process }
import /tests/helpers { loose, ranges_in, remote, span, whole }

table Settings | has_marks: Bool | even_cuts: Bool {
  plain        | false           | false
  even         | false           | true
  marked       | true            | false
  marked_even  | true            | true
}

type Shape = separate | recut | crowded | tiny | forbidden
type Failure = bad_arguments | no_measurement | over_the_figure

data Case { requests: List<Request>, source: Source }

const splits = 10_000_000

// README.md's figure, in bytes.
fn allowance(case: Case, settings: Settings) -> Int {
  (per_split, per_range) = if settings is :plain { (80, 300) } else { (160, 500) }
  ranges = case.requests.size + case.source.forbidden.size
  10_000_000 + per_split * case.source.max_splits + per_range * ranges
}

// Unmarked requests of one size, each `step` further on than the one before it.
fn spaced(count: Size, first: Range, step: Int) -> List<Request> {
  List.filled_by(count, i => loose(first.start + i * step, first.end + i * step))
}

// Each request has this many fetches to itself.
fn separate(fetches: Int) -> Case {
  step = (10 * fetches).round_up(1000)
  var requests = spaced(splits / (fetches - 1), span(0, 10 * fetches - 9), step)
  requests.push(whole(0, 2))
  Case { requests, source: remote }
}

// With these, the even cuts give a request too many pieces, so the whole plan is made again.
const free = Source {
  cost_per_fetch: 0,
  cost_per_unit: 1,
  max_fetch_size: 130,
  max_splits: splits + 2,
}

const too_many_pieces: List<Request> = [
  whole(0, 130),
  whole(120, 140),
  whole(200, 220),
  loose(0, 280),
  loose(110, 240),
]

// Separate requests again, in a plan that's made twice.
fn recut(fetches: Int) -> Case {
  requests = spaced(splits / (fetches - 1), span(1000, 1000 + 130 * fetches - 9), 140 * fetches)
  Case { requests: requests + too_many_pieces, source: free }
}

// Each request would need this many fetches alone, and the marks give it twice as many pieces.
fn crowded(fetches: Int) -> Case {
  marks = List.filled_by(2 * fetches, i => whole(1000 + 66 * i, 1000 + 66 * (i + 1)))
  requests = List.filled(splits / (fetches - 1), loose(1065, 1065 + 130 * fetches))
  Case { requests: requests + marks + too_many_pieces, source: free }
}

// There are no splits. The gaps shrink, so the search for groups has to remember every start.
fn tiny(count: Int) -> Case {
  requests = List.filled_by(count, i => {
    start = i * (2 * count - i)
    whole(start, start + 2)
  })

  Case {
    requests: requests.reversed(),
    source: Source { cost_per_fetch: 1_000_000_000, cost_per_unit: 1, max_splits: 0 },
  }
}

fn forbidden(count: Int) -> Case {
  regions = List.filled_by(count, i => span(3 * (count - i), 3 * (count - i) + 1))
  Case { requests: [whole(0, 2)], source: Source { ..remote, forbidden: regions, max_splits: 0 } }
}

fn main() {
  [shape_name, digits, settings_name] = Env.args() else fail Failure.bad_arguments
  shape = Shape.from_name("{shape_name}") else fail Failure.bad_arguments
  number = digits.to_int() else fail Failure.bad_arguments
  settings = Settings.from_name("{settings_name}") else fail Failure.bad_arguments

  case = match shape {
    :separate => separate(number)
    :recut => recut(number)
    :crowded => crowded(number)
    :tiny => tiny(number)
    :forbidden => forbidden(number)
  }

  source = Source { ..case.source, even_cuts: settings.even_cuts }
  plan = if settings.has_marks {
    readplan.plan_marked(case.requests, source)
  } else {
    readplan.plan(ranges_in(case.requests), source)
  }

  :ok(_, _, peak) = Process.resource_usage() else fail Failure.no_measurement
  allowed = allowance(case, settings)
  Console.print(
    "{shape.name} {number} {settings.name}: {plan.fetches.size} fetches, "
      + "{peak / 1_000_000} MB of {allowed / 1_000_000}"
  )
  if peak > allowed { fail Failure.over_the_figure }
}
