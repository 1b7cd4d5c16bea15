// The spec's rules, written out one position and one block at a time. Nothing here calls the
// package's code.
import readplan { Outcome, Piece, Plan, Range, Request, Source }
import ./helpers { span, unmarked }

fn positions(range: Range) -> List<Int> {
  List.filled_by(range.end - range.start, i => range.start + i)
}

fn blocks(range: Range, source: Source) -> Set<Int> {
  Set.of(positions(range).map(position => position / source.block_size))
}

fn touches_forbidden_block(range: Range, source: Source) -> Bool {
  source.forbidden.any(region => blocks(region, source).has_any(blocks(range, source)))
}

fn is_past_end(request: Range, source: Source) -> Bool {
  source.size is some(size) and positions(request).any(position => position >= size)
}

fn is_refused(request: Range, source: Source) -> Bool {
  touches_forbidden_block(request, source) or is_past_end(request, source)
}

fn is_too_large(request: Request, source: Source) -> Bool {
  request.is_whole
    and not is_refused(request.range, source)
    and blocks(request.range, source).size * source.block_size > source.max_fetch_size
}

fn pieces_from(fetches: [Range], request: Range) -> List<Piece> {
  var pieces = List<Piece>(), at = request.start
  while at < request.end {
    fetch = fetches.find_last_where(range => range.start <= at < range.end)
      else panic("no fetch holds {at}")
    end = min(fetches[fetch].end, request.end)
    pieces.push(Piece { fetch, start: at - fetches[fetch].start, end: end - fetches[fetch].start })
    at = end
  }

  pieces
}

fn outcome_for(request: Request, fetches: [Range], source: Source) -> Outcome {
  if touches_forbidden_block(request.range, source) { return :forbidden }
  if is_past_end(request.range, source) { return :past_end }
  if is_too_large(request, source) { return :too_large }
  :pieces(pieces_from(fetches, request.range))
}

fn expect_legal(fetches: [Range], source: Source) {
  for index, fetch in fetches {
    expect fetch.start % source.block_size == 0 and fetch.end % source.block_size == 0
    expect 0 < fetch.end - fetch.start <= source.max_fetch_size
    expect not touches_forbidden_block(fetch, source)
    if source.size is some(size) { expect fetch.end - source.block_size < size }

    for earlier in fetches[..index] {
      expect earlier.start < fetch.start and earlier.end < fetch.end

      // Even cuts keep the number of fetches, which needn't be the least if fetches are free.
      if source.even_cuts and source.cost_per_fetch == 0 and earlier.end == fetch.start { continue }
      expect earlier.end < fetch.start or fetch.end - earlier.start > source.max_fetch_size
    }
  }
}

// Checks the rules that every plan keeps.
pub fn expect_sound(plan: Plan, requests: [Request], source: Source) {
  expect_legal(plan.fetches, source)
  expect plan.cost == plan.fetches.sum(fetch => price(1, fetch.end - fetch.start, source))
  expect plan.outcomes == requests.map(request => outcome_for(request, plan.fetches, source))

  var used = Set<Int>()
  for index, Request { range, is_whole } in requests {
    :pieces(pieces) = plan.outcomes[index] else continue
    expect pieces.all(piece => piece.start < piece.end)
    expect Set.of(pieces.map(piece => piece.fetch)).size == pieces.size
    expect pieces.size <= if is_whole { 1 } else { 3 * (splits(range, source) + 1) }
    expect positions(range) == pieces.flat_map(piece => {
      copy positions(plan.fetches[piece.fetch])[piece.start..piece.end]
    })

    for piece in pieces { used.add(piece.fetch) }
  }

  expect used.size == plan.fetches.size
}

// Checks those, and the stricter rules for a plan with neither marks nor even cuts.
pub fn expect_cut_from_left(plan: Plan, wanted: [Range], source: Source) {
  expect_sound(plan, unmarked(wanted), source)

  for index, fetch in plan.fetches {
    next = plan.fetches.get(index + 1) else break
    expect fetch.end <= next.start

    // A fetch that the next one adjoins has as many blocks as the maximum holds.
    if fetch.end == next.start {
      expect blocks(fetch, source).size == source.max_fetch_size / source.block_size
    }
  }

  largest_fetch = source.max_fetch_size - source.max_fetch_size % source.block_size
  var piece_count = 0
  for index, request in wanted {
    :pieces(pieces) = plan.outcomes[index] else continue
    expect pieces.size <= 2 + (request.end - request.start) / largest_fetch
    piece_count += pieces.size
  }

  expect piece_count - 2 * wanted.size <= source.max_splits
}

fn price(fetches: Int, units: Int, source: Source) -> i128 {
  i128(fetches) * i128(source.cost_per_fetch) + i128(units) * i128(source.cost_per_unit)
}

// What it costs to fetch the blocks of each request that may be fetched, with no sharing.
pub fn separate_cost(wanted: [Range], source: Source) -> i128 {
  allowed = wanted.filter(request => not is_refused(request, source))
  allowed.sum(request => {
    count = blocks(request, source).size
    fetches = count.ceil_div(source.max_fetch_size / source.block_size)
    price(fetches, count * source.block_size, source)
  })
}

// The fetches that a request would need if it were wanted alone, less one.
pub fn splits(request: Range, source: Source) -> Int {
  if request.start == request.end or is_refused(request, source) { return 0 }
  blocks(request, source).keys().chunks(source.max_fetch_size / source.block_size).count() - 1
}

// The least cost of any legal set of fetches, and the fewest units that it can be had with. This
// tries every legal fetch between the first block that's needed and the last.
pub fn least_cost_and_units(wanted: [Range], source: Source) -> (i128, Int) {
  var needed = Set<Int>(), forbidden = Set<Int>()
  for region in source.forbidden { forbidden.add_all(blocks(region, source)) }
  for request in wanted {
    if not is_refused(request, source) { needed.add_all(blocks(request, source)) }
  }

  first_needed = needed.keys().min() else return (0, 0)
  last_needed = needed.keys().max() else return (0, 0)

  // best[n] covers what's needed of the n blocks from the first that's needed.
  var best: List<(i128, Int)> = [(0, 0)]
  for last in first_needed..=last_needed {
    var options = List<(i128, Int)>()
    if not needed.has(last) { options.push(best[last - first_needed]) }
    for first in reverse first_needed..=last {
      size = (last + 1 - first) * source.block_size
      if forbidden.has(first) or size > source.max_fetch_size { break }
      (cost, units) = best[first - first_needed]
      options.push((cost + price(1, size, source), units + size))
    }

    best.push(options.min() else panic("a needed block can be fetched alone"))
  }

  best[last_needed + 1 - first_needed]
}

// The rules for marked requests.

// The requests that aren't empty or refused.
pub fn planned_for(requests: [Request], source: Source) -> List<Request> {
  requests.filter(request => {
    request.range.start < request.range.end
      and not is_refused(request.range, source)
      and not is_too_large(request, source)
  })
}

// Each range of block numbers that has to be inside one fetch, in order of their ends.
fn needs_of(requests: [Request], source: Source) -> List<Range> {
  var needs = Set<Range>()
  for request in planned_for(requests, source) {
    numbers = blocks(request.range, source).keys()
    for number in numbers { needs.add(span(number, number + 1)) }
    if request.is_whole { needs.add(span(numbers[0], numbers[0] + numbers.size)) }
  }

  needs.keys().sorted_by(need => need.end)
}

// The least cost of any legal set of fetches that keeps the marked requests whole, and the fewest
// units that it can be had with.
pub fn least_with_marks(requests: [Request], source: Source) -> (i128, Int) {
  var forbidden = Set<Int>(), known = Map<List<Range>, (i128, Int)>()
  for region in source.forbidden { forbidden.add_all(blocks(region, source)) }
  least_for(needs_of(requests, source), forbidden, source, edit known)
}

// Some fetch has to hold the first need. This tries each legal one that starts and ends where one
// of the needs does, since any other could be shorter.
fn least_for(
  needs: List<Range>,
  forbidden: Set<Int>,
  source: Source,
  edit known: Map<List<Range>, (i128, Int)>,
) -> (i128, Int) {
  first = needs.first() else return (0, 0)
  if known.get(needs) is some(least) { return least }

  var options = List<(i128, Int)>()
  for start in Set.of(needs.map(need => need.start).filter(start => start <= first.start)) {
    for end in Set.of(needs.map(need => need.end)) {
      size = (end - start) * source.block_size
      if size > source.max_fetch_size or forbidden.any(block => start <= block < end) { break }
      left = needs.filter(need => need.start < start or need.end > end)
      (cost, units) = least_for(left, forbidden, source, edit known)
      options.push((cost + price(1, size, source), units + size))
    }
  }

  least = options.min() else panic("a need can be fetched alone")
  known[needs] = least
  least
}

// The rules for even cuts.

fn chains_of(fetches: [Range]) -> List<List<Range>> {
  var chains = List<List<Range>>()
  for index, fetch in fetches {
    if index == 0 or fetches[index - 1].end != fetch.start { chains.push([]) }
    chains[chains.size - 1].push(fetch)
  }

  chains
}

// Deals a chain's blocks out like cards, and then lays the hands end to end.
fn dealt(chain: [Range], source: Source) -> List<Range> {
  var sizes = List.filled(chain.size, 0)
  for block in 0..chain.sum(fetch => blocks(fetch, source).size) {
    sizes[block % chain.size] += source.block_size
  }

  start = chain[0].start
  List.filled_by(chain.size, i => span(start + sizes[..i].sum(), start + sizes[..i + 1].sum()))
}

// If a request would get too many pieces, chains whose fetches could then be joined are left too.
fn evened(fetches: [Range], requests: [Request], source: Source) -> List<Range> {
  even = all_dealt(fetches, requests, source, _ => false)
  keeps_limit = requests.all(request => {
    pieces_from(even, request.range).size <= 3 * (splits(request.range, source) + 1)
  })

  if keeps_limit { return even }
  all_dealt(fetches, requests, source, chain => {
    chain.any(
      one => chain.any(
        next => one.end == next.start and next.end - one.start <= source.max_fetch_size
      )
    )
  })
}

// Looks further and further from a cut, on the later side first, for a place that's in no mark.
fn out_of_marks(cut: Int, requests: [Request], source: Source) -> Int {
  marks = requests.filter(request => request.is_whole).map(request => request.range)
  var distance = 0
  loop {
    for place in [cut + distance, cut - distance] {
      if not marks.any(mark => mark.start < place < mark.end) { return place }
    }

    distance += source.block_size
  }
}

// Deals out a chain and moves its cuts, unless a fetch would then be empty, backward or too long.
fn recut(chain: [Range], requests: [Request], source: Source) -> List<Range>? {
  cuts = dealt(chain, source)[1..].map(fetch => out_of_marks(fetch.start, requests, source))
  var fetches = List<Range>(), start = chain[0].start
  for end in cuts + [chain[chain.size - 1].end] {
    if end <= start or chain.all(fetch => end - start > fetch.end - fetch.start) { return none }
    fetches.push(span(start, end))
    start = end
  }

  fetches
}

// Recuts each chain that can be, unless its new fetches are ruled out.
fn all_dealt(
  fetches: [Range],
  requests: [Request],
  source: Source,
  is_ruled_out: fn([Range]) -> Bool,
) -> List<Range> {
  chains_of(fetches).flat_map(chain => {
    if recut(chain, requests, source) is some(even) and not is_ruled_out(even) {
      even
    } else {
      chain
    }
  })
}

fn units_read(plan: Plan) -> List<Int> { plan.fetches.flat_map(positions).sorted() }

// Compares the plans for the same requests with `even_cuts` on and off.
pub fn expect_evened(on: Plan, off: Plan, requests: [Request], source: Source) {
  expect on.cost == off.cost and on.fetches.size == off.fetches.size
  expect units_read(on) == units_read(off)
  for fetch in on.fetches {
    expect off.fetches.any(other => fetch.end - fetch.start <= other.end - other.start)
  }

  expect on.fetches == evened(off.fetches, planned_for(requests, source), source)
  expect_sound(on, requests, source)
}
