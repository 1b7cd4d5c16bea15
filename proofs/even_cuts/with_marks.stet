// Why a plan with marks, whose fetches may overlap, is still the best once it's evened out, and why
// avoiding short pairs leaves no fetches that could be joined. The last two lemmas conclude those.
part of readplan

// `are_best` only compares fetches with rivals that a List can hold, so a lemma that builds a rival
// has to require this. The package's own proof finds it unasked, but a caller's doesn't.
spec fn fit_in_a_list(fetches: [Range]) -> Bool { fetches.size <= 1 << 48 }

// Neighbors only overlap where a mark is in the way of every cut. Otherwise they could meet there,
// and read fewer units.
proof fn overlap_is_marked(
  fetches: [Range],
  index: Int,
  cut: Int,
  marks: [Range],
  wanted: [Range],
  source: Source,
) {
  require are_best(fetches, marks, wanted, source) and fit_in_a_list(fetches)
  require 0 < index < fetches.size and cut % source.block_size == 0

  spec earlier = fetches[index - 1]
  spec later = fetches[index]
  spec is_in_overlap = later.start < earlier.end and later.start <= cut <= earlier.end
  claim if is_in_overlap { is_in_a_mark(cut, marks) }

  if is_in_overlap and not is_in_a_mark(cut, marks) {
    left = Range { start: earlier.start, end: cut }
    right = Range { start: cut, end: later.end }
    others = fetches.with_item_at(index - 1, left).with_item_at(index, right)

    // A mark that was in either fetch is on one side of the cut, so it's in one of these.
    prove others[index - 1] == left and others[index] == right
    prove every mark in marks { ranges.is_inside_one(mark, others) }
    same_units_serve(others, fetches, wanted, source)

    // The others would do and read fewer units, so the fetches wouldn't be the best.
    prove would_serve_marks(others, marks, wanted, source)
      and ranges.total_size(others) < ranges.total_size(fetches)
    fewer_cost_no_more(others, fetches, source)
  }
}

// If two of the best fetches could be joined, that would save neither a unit nor any cost.
proof fn joining_saves_nothing(
  fetches: [Range],
  i: Int,
  j: Int,
  marks: [Range],
  wanted: [Range],
  source: Source,
) {
  require are_best(fetches, marks, wanted, source) and fit_in_a_list(fetches)
  require 0 <= i < j < fetches.size
  require fetches[j].start <= fetches[i].end
    and fetches[j].end - fetches[i].start <= source.max_fetch_size
  claim fetches[i].end == fetches[j].start and source.cost_per_fetch == 0

  both = Range { start: fetches[i].start, end: fetches[j].end }
  others = fetches.with_item_at(i, both).without(j)
  prove others[i] == both

  // The rest are kept, so each of the fetches is inside one of the others.
  prove every k, fetch in fetches {
    k == i or k == j or others[if k < j { k } else { k - 1 }] == fetch
  }

  prove every fetch in fetches { ranges.is_inside_one(fetch, others) }
  same_units_serve(others, fetches, wanted, source)
  prove would_serve_marks(others, marks, wanted, source)
  prove ranges.total_size(others)
    == ranges.total_size(fetches) - (fetches[i].end - fetches[j].start)

  // The others save the cost of one fetch, and of the units that the two had in common.
  cost_follows_from_size(fetches, source)
  cost_follows_from_size(others, source)
}

proof fn evened_stay_best(
  fetches: [Range],
  before: [Range],
  marks: [Range],
  wanted: [Range],
  source: Source,
) {
  require are_best(before, marks, wanted, source) and fit_in_a_list(before)
  require keep_units_and_marks(fetches, before, marks, source)
    and only_cuts_moved(fetches, before, marks)
  claim are_best(fetches, marks, wanted, source) and gain_nothing_by_joining(fetches, source)
  claim total_cost(fetches, source) == total_cost(before, source)

  evened_are_as_good(fetches, before, marks, wanted, source)

  // No cut has moved into a mark, so none has moved into a neighbor that overlaps its chain.
  prove every i in 1..fetches.size {
    fetches[i - 1].start < fetches[i].start and fetches[i - 1].end < fetches[i].end
  } by {
    // The new cuts are between blocks, as the lemma needs.
    prove is_aligned(fetches[i - 1], source) and is_aligned(fetches[i], source)
    overlap_is_marked(before, i, fetches[i - 1].start, marks, wanted, source)
    overlap_is_marked(before, i, fetches[i].end, marks, wanted, source)
  }

  prove every j, fetch in fetches {
    every i in 0..j {
      if fetch.start <= fetches[i].end and fetch.end - fetches[i].start <= source.max_fetch_size {
        fetches[i].end == fetch.start and source.cost_per_fetch == 0
      }
    }
  } by {
    joining_saves_nothing(fetches, i, j, marks, wanted, source)
  }
}

proof fn long_cannot_be_joined(fetches: [Range], before: [Range], marks: [Range], source: Source) {
  require cannot_be_joined(before, source) and are_whole_blocks(before, source)
  require each_chain_moves_or_stays(
    fetches, before, fetches.size, marks, source, :avoid_short_pairs,
  ) and only_cuts_moved(fetches, before, marks)
  require are_staggered(fetches) and gain_nothing_by_joining(fetches, source)
  claim cannot_be_joined(fetches, source)

  prove every i in 1..fetches.size {
    if follows_on(before, i) { outrun_a_fetch(fetches, i, source) }
  } by {
    first = chain_from(before, i)
    end = chain_until(before, i)
    prove is_chain(before, first, end)
      and chain_moves_or_stays(fetches, before, first, end, marks, source, :avoid_short_pairs)
  }
}
