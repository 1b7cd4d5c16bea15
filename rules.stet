// The terms in which the package's claims are stated, apart from those in even_cut_rules.stet. None
// of this is compiled.
part of readplan

spec fn size_of(range: Range) -> Int { range.end - range.start }

// The numbers of the first and last blocks of a range that isn't empty.
spec fn first_block(range: Range, source: Source) -> Int { range.start / source.block_size }
spec fn last_block(range: Range, source: Source) -> Int { (range.end - 1) / source.block_size }

// Whether a request has to be fetched, and no fetch could end where its last block does.
pub spec fn cannot_be_aligned(request: Range, source: Source) -> Bool {
  is_too_far(request, source) and not is_refused(request, source)
}

pub spec fn is_first_too_far(index: Int, wanted: [Range], source: Source) -> Bool {
  0 <= index < wanted.size
    and cannot_be_aligned(wanted[index], source)
    and every earlier in wanted[..index] { not cannot_be_aligned(earlier, source) }
}

spec fn is_too_far(request: Range, source: Source) -> Bool {
  request.start < request.end
    and (last_block(request, source) + 1) * source.block_size > Int.max_value()
}

pub spec fn is_refused(request: Range, source: Source) -> Bool {
  touches_forbidden_block(request, source) or is_past_end(request, source)
}

spec fn is_past_end(request: Range, source: Source) -> Bool {
  request.start < request.end and source.size is some(size) and request.end > size
}

pub spec fn touches_forbidden_block(range: Range, source: Source) -> Bool {
  any region in source.forbidden { share_a_block(range, region, source) }
}

spec fn share_a_block(a: Range, b: Range, source: Source) -> Bool {
  a.start < a.end
    and b.start < b.end
    and first_block(a, source) <= last_block(b, source)
    and first_block(b, source) <= last_block(a, source)
}

pub spec fn is_legal(fetch: Range, source: Source) -> Bool {
  is_aligned(fetch, source)
    and size_of(fetch) <= source.max_fetch_size
    and not touches_forbidden_block(fetch, source)
}

spec fn is_aligned(range: Range, source: Source) -> Bool {
  range.start % source.block_size == 0 and range.end % source.block_size == 0
}

// Whether the fetches are in order, and none is empty or overlaps another.
pub spec fn are_in_order(fetches: [Range]) -> Bool {
  every j, fetch in fetches {
    fetch.start < fetch.end and every i in 0..j { fetches[i].end <= fetch.start }
  }
}

// Whether the last block of each fetch starts inside the source.
pub spec fn stop_at_last_block(fetches: [Range], source: Source) -> Bool {
  size = source.size else return true
  every fetch in fetches { fetch.end - source.block_size < size }
}

// Whether each fetch that ends where the next one starts has no room for another block.
pub spec fn are_cut_from_left(fetches: [Range], source: Source) -> Bool {
  every i in 1..fetches.size {
    if fetches[i - 1].end == fetches[i].start { is_full(fetches[i - 1], source) }
  }
}

spec fn is_full(fetch: Range, source: Source) -> Bool {
  size_of(fetch) + source.block_size > source.max_fetch_size
}

pub spec fn total_cost(fetches: [Range], source: Source) -> Int {
  fetches.sum(fetch => source.cost_per_fetch + source.cost_per_unit * size_of(fetch))
}

pub spec fn is_right(outcome: Outcome, request: Range, fetches: [Range], source: Source) -> Bool {
  match outcome {
    :forbidden => touches_forbidden_block(request, source)
    :past_end => is_past_end(request, source) and not touches_forbidden_block(request, source)
    :too_large => false
    :pieces(pieces) =>
      not is_refused(request, source) and make_up(pieces, request.start, request.end, fetches)
  }
}

// Whether the pieces lie inside their fetches, one in each, and run from `start` to `end` with no
// gap or repeat. No later fetch starts by a piece's first unit, and all but the last piece run to
// the end of their fetches.
pub spec fn make_up(pieces: [Piece], start: Int, end: Int, fetches: [Range]) -> Bool {
  reached(pieces, pieces.size, start, fetches) == end and every i, piece in pieces {
    piece.fetch < fetches.size
      and (every earlier in 0..i { pieces[earlier].fetch < piece.fetch })
      and 0 <= piece.start < piece.end <= size_of(fetches[piece.fetch])
      and fetches[piece.fetch].start + piece.start == reached(pieces, i, start, fetches)
      and (i == pieces.size - 1 or piece.end == size_of(fetches[piece.fetch]))
      and every later in piece.fetch + 1..fetches.size {
        fetches[piece.fetch].start + piece.start < fetches[later].start
      }
  }
}

// The position in the source at which the first `count` pieces end.
spec fn reached(pieces: [Piece], count: Int, start: Int, fetches: [Range]) -> Int {
  if pieces.get(count - 1) is some(last) and last.fetch < fetches.size {
    fetches[last.fetch].start + last.end
  } else {
    start
  }
}

// What a request's blocks would cost if nothing else were wanted. A refused one isn't fetched.
pub spec fn cost_alone(request: Range, source: Source) -> Int {
  blocks_per_fetch = source.max_fetch_size / source.block_size
  if request.start == request.end or is_refused(request, source) or blocks_per_fetch == 0 {
    return 0
  }

  blocks = last_block(request, source) + 1 - first_block(request, source)
  source.cost_per_fetch * blocks.ceil_div(blocks_per_fetch)
    + source.cost_per_unit * (blocks * source.block_size)
}

// The fetches that a request would need if nothing else were wanted, less one.
pub spec fn splits_alone(request: Range, source: Source) -> Int {
  claim result >= 0

  blocks_per_fetch = source.max_fetch_size / source.block_size
  if request.start == request.end or is_refused(request, source) or blocks_per_fetch == 0 {
    return 0
  }

  blocks = last_block(request, source) + 1 - first_block(request, source)
  blocks.ceil_div(blocks_per_fetch) - 1
}

pub spec fn total_splits(wanted: [Range], source: Source) -> Int {
  wanted.sum(request => splits_alone(request, source))
}

// Whether this request takes the running sum of splits over the limit, and no request is too far.
pub spec fn is_first_over_limit(index: Int, wanted: [Range], source: Source) -> Bool {
  0 <= index < wanted.size
    and total_splits(wanted[..index], source) <= source.max_splits
    and total_splits(wanted[..index + 1], source) > source.max_splits
    and every request in wanted { not cannot_be_aligned(request, source) }
}

// Whether the fetches, which may overlap and be in any order, are legal and hold every position of
// each request that isn't refused.
pub spec fn would_serve(fetches: [Range], wanted: [Range], source: Source) -> Bool {
  (every fetch in fetches { is_legal(fetch, source) }) and every request in wanted {
    is_refused(request, source)
      or every position in request.start..request.end { ranges.holds(fetches, position) }
  }
}

pub spec fn has_arrived<T: Exact>(piece: Piece, answers: [List<T>], fetches: [Range]) -> Bool {
  piece.fetch < answers.size
    and piece.fetch < fetches.size
    and piece.end <= answers[piece.fetch].size <= size_of(fetches[piece.fetch])
}

// The first of a request's pieces that can't be cut from the answers.
pub spec fn first_at_fault<T: Exact>(
  outcome: Outcome,
  answers: [List<T>],
  fetches: [Range],
) -> Piece? {
  :pieces(pieces) = outcome else return none
  index = try pieces.find_where(piece => not has_arrived(piece, answers, fetches))
  pieces[index]
}

// The units that the pieces name, one piece after another.
pub spec fn cut_out<T: Exact>(pieces: [Piece], answers: [List<T>]) -> [T] {
  last = pieces.last() else return []
  before = cut_out(pieces[..pieces.size - 1], answers)
  if last.fetch < answers.size and 0 <= last.start <= last.end <= answers[last.fetch].size {
    before + answers[last.fetch][last.start..last.end]
  } else {
    before
  }
}

// The terms for plans with marks.

pub spec fn is_too_large(request: Request, source: Source) -> Bool {
  has_to_be_whole(request, source) and not fits_in_a_fetch(request.range, source)
}

// Whether a request is marked, and isn't empty or refused for any reason.
pub spec fn is_kept_whole(request: Request, source: Source) -> Bool {
  has_to_be_whole(request, source) and fits_in_a_fetch(request.range, source)
}

spec fn has_to_be_whole(request: Request, source: Source) -> Bool {
  request.is_whole
    and request.range.start < request.range.end
    and not is_refused(request.range, source)
}

spec fn fits_in_a_fetch(range: Range, source: Source) -> Bool {
  (last_block(range, source) + 1 - first_block(range, source)) * source.block_size
    <= source.max_fetch_size
}

pub spec fn has_marks(requests: [Request], source: Source) -> Bool {
  any request in requests { is_kept_whole(request, source) }
}

pub spec fn marks_of(requests: [Request], source: Source) -> [Range] {
  requests.filter(request => is_kept_whole(request, source)).map(request => request.range)
}

// The requests' ranges, with an empty one for each that's too large. So in the terms above, such a
// request needs nothing, costs nothing, has no splits and isn't too far.
pub spec fn ranges_of(requests: [Request], source: Source) -> [Range] {
  claim result.size == requests.size
  claim every index, request in requests { result[index] == range_of(request, source) }

  requests.map(request => range_of(request, source))
}

pub spec fn range_of(request: Request, source: Source) -> Range {
  if is_too_large(request, source) { Range { start: 0, end: 0 } } else { request.range }
}

pub spec fn is_right_with_marks(
  outcome: Outcome,
  request: Request,
  fetches: [Range],
  source: Source,
) -> Bool {
  if is_too_large(request, source) {
    outcome is :too_large
  } else {
    is_right(outcome, request.range, fetches, source)
  }
}

// Whether no fetch is empty, and each starts later and ends later than those before it.
pub spec fn are_staggered(fetches: [Range]) -> Bool {
  every j, fetch in fetches {
    fetch.start < fetch.end and every i in 0..j {
      fetches[i].start < fetch.start and fetches[i].end < fetch.end
    }
  }
}

// Whether no two fetches that touch or overlap would fit in one.
pub spec fn cannot_be_joined(fetches: [Range], source: Source) -> Bool {
  every j, fetch in fetches {
    every i in 0..j {
      fetches[i].end < fetch.start or fetch.end - fetches[i].start > source.max_fetch_size
    }
  }
}

// The same, except that two which only touch may fit in one if fetches are free.
pub spec fn gain_nothing_by_joining(fetches: [Range], source: Source) -> Bool {
  every j, fetch in fetches {
    every i in 0..j {
      fetches[i].end < fetch.start
        or fetch.end - fetches[i].start > source.max_fetch_size
        or (fetches[i].end == fetch.start and source.cost_per_fetch == 0)
    }
  }
}

// Whether each request has at most three pieces for each fetch that it would need alone.
pub spec fn keep_piece_limit(outcomes: [Outcome], wanted: [Range], source: Source) -> Bool {
  outcomes.size == wanted.size and every index, request in wanted {
    if outcomes[index] is :pieces(pieces) { pieces.size <= 3 * (splits_alone(request, source) + 1) }
  }
}

// Whether the fetches would serve the requests, and one of them holds all of each that's marked.
pub spec fn would_keep_whole(fetches: [Range], requests: [Request], source: Source) -> Bool {
  would_serve(fetches, ranges_of(requests, source), source) and every request in requests {
    if is_kept_whole(request, source) { ranges.is_inside_one(request.range, fetches) }
  }
}

// Whether the fetches are cheaper than the others, or as cheap with no more units.
pub spec fn is_no_worse(fetches: [Range], others: [Range], source: Source) -> Bool {
  total_cost(fetches, source) < total_cost(others, source)
    or (total_cost(fetches, source) == total_cost(others, source)
      and ranges.total_size(fetches) <= ranges.total_size(others))
}
