// What a plan needs if its fetches may overlap.
part of readplan

// Joins each fetch to the one before it, if they touch or overlap and would fit in one. The fetches
// have to be in order of their starts.
fn joined(fetches: [Range], source: Source) -> List<Range> {
  proved require start_in_order(fetches) and all_aligned(fetches, source)
  proved require every fetch in fetches { 0 < fetch.size() <= source.max_fetch_size }
  claim are_staggered(result) and cannot_be_joined(result, source) and all_aligned(result, source)
  claim every fetch in result { fetch.size() <= source.max_fetch_size }
  claim every fetch in fetches { ranges.is_inside_one(fetch, result) }
  claim every position: Int {
    if ranges.holds(result, position) { ranges.holds(fetches, position) }
  }

  claim result.size <= fetches.size and ranges.total_size(result) <= ranges.total_size(fetches)

  var kept = List<Range>()
  for at, fetch in fetches {
    invariant every own in kept { own.size() <= source.max_fetch_size }
    invariant at == fetches.size or all_start_by(kept, fetches[at].start)

    invariant kept.size <= at and ranges.total_size(kept) <= ranges.total_size(fetches[..at])

    if kept.last() is some(last)
        and fetch.start <= last.end
        and fetch.end - last.start <= source.max_fetch_size {
      kept[kept.size - 1] = Range { start: last.start, end: max(last.end, fetch.end) }
    } else {
      kept.push(fetch)
    }
  }

  kept
}

// For each fetch, the index of the last that starts by its end. A request that runs on from it has
// its next piece there. With this list, a piece takes the same time however many fetches it skips.
fn successors_of(fetches: [Range]) -> List<Size> {
  proved require are_staggered(fetches)
  claim are_successors(result, fetches)

  var successors = List<Size>(), last = 0
  for at, fetch in fetches {
    invariant successors.size == at
      and every i in 0..at { is_successor(successors[i], fetches[i], fetches) }
    invariant 0 <= last
      and (at == fetches.size or (last < fetches.size and fetches[last].start <= fetches[at].end))

    while last + 1 < fetches.size and fetches[last + 1].start <= fetch.end { last += 1 }
    successors.push(last)
  }

  successors
}
