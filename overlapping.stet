// What a plan needs if its fetches may overlap.
part of readplan

// Joins each fetch to the one before it, if they touch or overlap and would fit in one. The fetches
// have to be in order of their starts.
fn joined(fetches: [Range], source: Source) -> List<Range> {
  var kept = List<Range>()
  for fetch in fetches {
    if kept.last() is some(last)
        and fetch.start <= last.end
        and fetch.end - last.start <= source.max_fetch_size {
      kept[kept.size - 1] = Range { start: last.start, end: max(last.end, fetch.end) }
    } else {
      kept.push(fetch)
    }
  }

  kept
}

// For each fetch, the index of the last that starts by its end. A request that runs on from it has
// its next piece there. With this list, a piece takes the same time however many fetches it skips.
fn successors_of(fetches: [Range]) -> List<Size> {
  var successors = List<Size>(), last = 0
  for fetch in fetches {
    while last + 1 < fetches.size and fetches[last + 1].start <= fetch.end { last += 1 }
    successors.push(last)
  }

  successors
}
