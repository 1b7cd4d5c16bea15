// The spec's rules, written out one position and one block at a time. Nothing here calls the
// package's code.
import readplan { Plan, Range, Source }

pub fn span(start: Int, end: Int) -> Range { Range { start, end } }

fn positions(range: Range) -> List<Int> {
  List.filled_by(range.end - range.start, i => range.start + i)
}

fn blocks(range: Range, source: Source) -> Set<Int> {
  Set.of(positions(range).map(position => position / source.block_size))
}

fn touches_forbidden_block(range: Range, source: Source) -> Bool {
  source.forbidden.any(region => blocks(region, source).has_any(blocks(range, source)))
}

pub fn expect_sound(plan: Plan, wanted: [Range], source: Source) {
  var cost: i128 = 0
  for index, fetch in plan.fetches {
    expect fetch.start % source.block_size == 0 and fetch.end % source.block_size == 0
    expect 0 < fetch.end - fetch.start <= source.max_fetch_size
    expect not touches_forbidden_block(fetch, source)
    expect index == 0 or plan.fetches[index - 1].end <= fetch.start

    // A fetch that the next one adjoins has as many blocks as the maximum holds.
    if plan.fetches.get(index + 1)?.start == fetch.end {
      expect blocks(fetch, source).size == source.max_fetch_size / source.block_size
    }

    cost += i128(source.cost_per_fetch) + i128(source.cost_per_unit) * i128(fetch.end - fetch.start)
  }

  expect plan.cost == cost
  expect plan.outcomes.size == wanted.size

  for index, request in wanted {
    match plan.outcomes[index] {
      :forbidden => expect touches_forbidden_block(request, source)
      :pieces(pieces) => {
        expect not touches_forbidden_block(request, source)
        expect pieces.all(piece => piece.start < piece.end)
        expect positions(request) == pieces.flat_map(piece => {
          copy positions(plan.fetches[piece.fetch])[piece.start..piece.end]
        })
      }
    }
  }
}

// What it costs to fetch the blocks of each request that may be fetched, with no sharing.
pub fn separate_cost(wanted: [Range], source: Source) -> Int {
  allowed = wanted.filter(request => not touches_forbidden_block(request, source))
  allowed.sum(request => {
    count = blocks(request, source).size
    fetches = count.ceil_div(source.max_fetch_size / source.block_size)
    fetches * source.cost_per_fetch + count * source.block_size * source.cost_per_unit
  })
}

// The least cost of any legal set of fetches, and the fewest units that it can be had with. This
// tries every legal fetch that ends at every block.
pub fn least_cost_and_units(wanted: [Range], source: Source) -> (Int, Int) {
  var needed = Set<Int>(), forbidden = Set<Int>()
  for region in source.forbidden { forbidden.add_all(blocks(region, source)) }
  for request in wanted {
    if not touches_forbidden_block(request, source) { needed.add_all(blocks(request, source)) }
  }

  last_needed = needed.keys().max() else return (0, 0)

  // best[n] covers what's needed of the first n blocks.
  var best: List<(Int, Int)> = [(0, 0)]
  for last in 0..=last_needed {
    var options = List<(Int, Int)>()
    if not needed.has(last) { options.push(best[last]) }
    for first in reverse 0..=last {
      size = (last + 1 - first) * source.block_size
      if forbidden.has(first) or size > source.max_fetch_size { break }
      (cost, units) = best[first]
      options.push((cost + source.cost_per_fetch + size * source.cost_per_unit, units + size))
    }

    best.push(options.min() else panic("a needed block can be fetched alone"))
  }

  best[last_needed + 1]
}
