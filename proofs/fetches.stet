// Why splitting the cheapest groups gives the cheapest legal fetches. What only a plan with marks
// needs is in proofs/marked.stet.
part of readplan

spec fn is_mark(stretch: Stretch) -> Bool {
  stretch.is_whole and stretch.range.start < stretch.range.end
}

spec fn start_in_order(fetches: [Range]) -> Bool {
  every j, fetch in fetches {
    every i in 0..j { fetches[i].start <= fetch.start }
  }
}

spec fn all_start_by(fetches: [Range], position: Int) -> Bool {
  every fetch in fetches { fetch.start <= position }
}

spec fn would_serve_marks(
  fetches: [Range],
  marks: [Range],
  wanted: [Range],
  source: Source,
) -> Bool {
  would_serve(fetches, wanted, source)
    and every mark in marks { ranges.is_inside_one(mark, fetches) }
}

proof fn first_fetch_price(start: Int, end: Int, prices: groups.Prices) {
  require start < end

  spec size = min(prices.longest, end - start)
  claim groups.price(start, end, prices)
    == prices.per_fetch + prices.per_unit * size + groups.price(start + size, end, prices)
}

proof fn legal_costs_its_price(fetches: [Range], source: Source) {
  require source.max_fetch_size >= source.block_size
  require every fetch in fetches { is_legal(fetch, source) }
  claim groups.total_price(fetches, source.prices()) <= total_cost(fetches, source)

  prices = source.prices()
  prove every fetch in fetches {
    groups.price(fetch.start, fetch.end, prices)
      <= source.cost_per_fetch + source.cost_per_unit * (fetch.end - fetch.start)
  } by {
    blocks = fetch.end / source.block_size - fetch.start / source.block_size
    prove fetch.end - fetch.start == blocks * source.block_size

    // A legal fetch is whole blocks, so it also fits the maximum once that's rounded down.
    prove fetch.end - fetch.start <= prices.longest
  }
}

proof fn serving_covers(fetches: [Range], needed: [Range], wanted: [Range], source: Source) {
  require would_serve(fetches, wanted, source)
  require every blocks in needed { is_needed(blocks, wanted, source) }
  claim groups.is_cover(fetches, needed, source.forbidden)

  // A fetch is aligned, so if it holds one position of a block, it holds them all.
  prove every request in wanted {
    start = ranges.blocks_start(request, source.block_size)
    end = ranges.blocks_end(request, source.block_size)
    every position in start..end {
      if not is_refused(request, source) { ranges.holds(fetches, position) }
    }
  }
}

// The last position of each fetch is in a group, which ends where a run does, and the last position
// of that run is in the blocks of a request that isn't past the end.
proof fn fetches_stop_at_last_block(
  wanted: [Range],
  needed: [Range],
  runs: [Range],
  chosen: [Range],
  fetches: [Range],
  source: Source,
) {
  require every blocks in needed { is_needed(blocks, wanted, source) }
  require every run in runs { ranges.holds(needed, run.end - 1) }
  require every group in chosen {
    any run in runs { run.end == group.end }
  }

  require every fetch in fetches { ranges.holds(chosen, fetch.end - 1) }
  claim stop_at_last_block(fetches, source)
}

proof fn cut_from_left_cannot_be_joined(fetches: [Range], source: Source) {
  require are_in_order(fetches)
    and are_cut_from_left(fetches, source)
    and all_aligned(fetches, source)
  claim cannot_be_joined(fetches, source)
}
