// Finishes a plan whose fetches are chosen, by cutting each request out of them.
part of readplan

// Fills in the pieces of each request that isn't refused.
fn with_pieces(
  take outcomes: List<Outcome>,
  wanted: [Range],
  fetches: [Range],
  successors: [Size],
) -> List<Outcome> {
  proved require outcomes.size == wanted.size and can_be_cut(fetches, successors)
  proved require every index, request in wanted {
    outcomes[index] is not :pieces(_)
      or every position in request.start..request.end { ranges.holds(fetches, position) }
  }

  claim result.size == wanted.size and every index, request in wanted {
    is_filled_in(result[index], (old outcomes)[index], request, fetches)
  }

  for index, request in wanted {
    if outcomes[index] is :pieces(_) {
      outcomes[index] = :pieces(pieces_of(request, fetches, successors))
    }
  }

  outcomes
}

// Cuts a request out of fetches that cover it. `successors` is what `successors_of` returns for
// them, and may be left empty if none overlap.
fn pieces_of(request: Range, fetches: [Range], successors: [Size]) -> List<Piece> {
  proved require can_be_cut(fetches, successors)
  proved require every position in request.start..request.end { ranges.holds(fetches, position) }
  claim make_up(result, request.start, request.end, fetches)

  var pieces = List<Piece>(), start = request.start
  var index = fetches.partition_point(fetch => fetch.start <= request.start) - 1
  while start < request.end {
    // `index` is the last fetch that starts by `start`, so it's the last that holds it.
    invariant if start < request.end {
      every i, fetch in fetches { (i <= index) == (fetch.start <= start) }
    }

    invariant request.start <= start <= request.end
      and make_up(pieces, request.start, start, fetches)
    invariant if pieces.last() is some(last) and start < request.end {
      last.fetch < index and last.end == size_of(fetches[last.fetch])
    }

    decreases request.end - start

    fetch = fetches[index]
    end = min(request.end, fetch.end)
    pieces.push(Piece { fetch: index, start: start - fetch.start, end: end - fetch.start })
    start = end
    index = if successors.is_empty() { index + 1 } else { successors[index] }
  }

  pieces
}

// For each fetch, the index of the last that starts by its end. A request that runs on from it has
// its next piece there. With this list, a piece takes the same time however many fetches it skips.
fn successors_of(fetches: [Range]) -> List<Size> {
  proved require are_staggered(fetches)
  claim are_successors(result, fetches)

  var successors = List<Size>(), last = 0
  for at, fetch in fetches {
    invariant successors.size == at
      and every i in 0..at { is_successor(successors[i], fetches[i], fetches) }
    invariant 0 <= last
      and (at == fetches.size or (last < fetches.size and fetches[last].start <= fetches[at].end))

    while last + 1 < fetches.size and fetches[last + 1].start <= fetch.end { last += 1 }
    successors.push(last)
  }

  successors
}

fn cost_of(fetches: [Range], source: Source) -> i128 {
  proved require total_cost(fetches, source) <= i128.max_value()
  claim result == total_cost(fetches, source)

  proof cost_follows_from_size(fetches, source)
  units = fetches.sum(fetch => i128(fetch.size()))
  i128(source.cost_per_fetch) * i128(fetches.size) + i128(source.cost_per_unit) * units
}
