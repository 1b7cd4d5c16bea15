// Draws the random cases for generated.tests.
import random
import readplan { Range, Request, Source }
import ./helpers { last, loose, span, unmarked, whole }

pub data Case { requests: List<Request>, source: Source }

// No block of a random case ends past this.
pub const case_size = 440

// The file is short, so that requests, limits and forbidden regions often meet.
pub fn random_unmarked_case(edit rng: random.Rng) -> Case {
  block_size = 1 + rng.below(4)
  file_size = block_size * (1 + rng.below(100))
  source = Source {
    cost_per_fetch: rng.below(60),
    cost_per_unit: rng.below(4),
    block_size,
    max_fetch_size: block_size + rng.below(block_size * 20),
    forbidden: random_ranges(edit rng, 3, file_size),
    size: if rng.below(2) == 0 { none } else { file_size - rng.below(file_size / 4 + 2) },
  }

  Case { requests: unmarked(random_ranges(edit rng, 25, file_size)), source }
}

// Fetches are short and requests are crowded, so that marks overlap and are in the way of cuts.
pub fn random_marked_case(edit rng: random.Rng) -> Case {
  block_size = 1 + rng.below(3)
  file_size = block_size * (1 + rng.below(50))
  source = Source {
    cost_per_fetch: rng.below(4) * rng.below(20),
    cost_per_unit: rng.below(4),
    block_size,
    max_fetch_size: block_size + rng.below(block_size * 9),
    forbidden: random_ranges(edit rng, 1, file_size),
    size: if rng.below(2) == 0 { none } else { file_size - rng.below(file_size / 4 + 2) },
  }

  requests = List.filled_by(rng.below(16), _ => {
    start = rng.below(file_size)
    is_whole = rng.below(2) == 0
    longest = if not is_whole and rng.below(3) == 0 { 40 } else { source.max_fetch_size + 1 }
    Request { range: span(start, start + rng.below(longest + 1)), is_whole }
  })

  Case { requests, source }
}

// One long request makes long chains, and the marks on it are in the way of many of their cuts.
pub fn random_chain_case(edit rng: random.Rng) -> Case {
  block_size = 1 + rng.below(3)
  max_fetch_size = 3 * block_size + rng.below(block_size * 12)
  size = max_fetch_size + rng.below(5 * max_fetch_size)
  marks = List.filled_by(1 + rng.below(12), _ => {
    start = rng.below(size)
    whole(start, start + 2 + rng.below(1 + rng.below(max_fetch_size)))
  })

  source = Source { cost_per_fetch: rng.below(2), cost_per_unit: 1, block_size, max_fetch_size }
  Case { requests: marks + [loose(0, size)], source }
}

fn random_ranges(edit rng: random.Rng, most: Int, file_size: Int) -> List<Range> {
  List.filled_by(rng.below(most + 1), _ => {
    start = rng.below(file_size)
    longest = if rng.below(8) == 0 { 40 } else { 4 }
    span(start, start + rng.below(longest + 1))
  })
}

// The same case at any position, and with any costs.
pub fn moved_far(edit rng: random.Rng, near: Case) -> Case {
  offset = any_magnitude(edit rng, last - case_size - near.source.block_size)
  requests = near.requests.map(request => Request {
    ..request,
    range: span(offset + request.range.start, offset + request.range.end),
  })

  source = Source {
    ..with_large_costs(edit rng, near.source),
    forbidden: moved(near.source.forbidden, position => offset + position),
    size: near.source.size.map(size => offset + size),
  }

  Case { requests, source }
}

pub fn moved(ranges: [Range], to: fn(Int) -> Int) -> List<Range> {
  ranges.map(range => span(to(range.start), to(range.end)))
}

// A number from 0 to `most`, which is as likely to have few digits as many, and is often near
// `most`.
pub fn any_magnitude(edit rng: random.Rng, most: Int) -> Int {
  if rng.below(4) == 0 { return most - rng.below(4) }
  rng.below(most) >> rng.below(63)
}

// Half of the time a fetch costs as much as a few blocks, give or take 1, so that plans tie or
// nearly do.
fn with_large_costs(edit rng: random.Rng, source: Source) -> Source {
  if rng.below(2) == 0 {
    return Source {
      ..source,
      cost_per_fetch: any_magnitude(edit rng, last),
      cost_per_unit: any_magnitude(edit rng, last),
    }
  }

  units = source.block_size * rng.between(1, 8)
  cost_per_unit = any_magnitude(edit rng, (last - 1) / units)
  Source {
    ..source,
    cost_per_unit,
    cost_per_fetch: max(cost_per_unit * units + rng.between(-1, 1), 0),
  }
}
