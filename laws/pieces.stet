// The laws about how many pieces there are. The limit for each request of any plan is
// `keep_piece_limit`, which `plan` and `plan_marked` claim themselves.
part of proved

// No request, however large, makes a plan larger than the caller allowed, with even cuts or
// without.
pub proof fn unmarked_pieces_are_limited(wanted: [Range], source: Source) {
  claim if readplan.plan(wanted, source) returns plan {
    total_pieces(plan.outcomes) <= 3 * (source.max_splits + wanted.size)
  }
}

// The same limit holds with marks.
pub proof fn marked_pieces_are_limited(requests: [Request], source: Source) {
  claim if readplan.plan_marked(requests, source) returns plan {
    total_pieces(plan.outcomes) <= 3 * (source.max_splits + requests.size)
  }

  if readplan.plan_marked(requests, source) returns plan {
    wanted = readplan.ranges_of(requests, source)
    prove every index, range in wanted {
      piece_count(plan.outcomes[index]) <= 3 * readplan.splits_alone(range, source) + 3
    }
  }
}

// A request takes no more memory than its size calls for: without even cuts, only its first and
// last pieces can be smaller than the largest fetch.
pub proof fn pieces_cut_from_left_are_few(wanted: [Range], source: Source, index: Size) {
  require index < wanted.size and not source.even_cuts
  claim if readplan.plan(wanted, source) returns plan and plan.outcomes[index] is :pieces(pieces) {
    (pieces.size - 2) * largest_fetch(source) <= wanted[index].end - wanted[index].start
  }

  if readplan.plan(wanted, source) returns plan and plan.outcomes[index] is :pieces(pieces) {
    if pieces.size > 0 {
      inner_pieces_are_full(pieces, wanted[index].start, wanted[index].end, plan.fetches, source)
    }
  }
}

// With neither marks nor even cuts, the limit on a whole plan is tighter too.
pub proof fn pieces_cut_from_left_are_limited(wanted: [Range], source: Source) {
  require not source.even_cuts
  claim if readplan.plan(wanted, source) returns plan {
    total_pieces(plan.outcomes) <= source.max_splits + 2 * wanted.size
  }

  if readplan.plan(wanted, source) returns plan {
    prove every index, request in wanted {
      piece_count(plan.outcomes[index]) <= readplan.splits_alone(request, source) + 2
    } by {
      if plan.outcomes[index] is :pieces(pieces) {
        inner_pieces_are_splits(pieces, request, plan.fetches, source)
      }
    }
  }
}

// Without marks, a request's pieces are from one fetch after another.
pub proof fn pieces_skip_no_fetch(wanted: [Range], source: Source, index: Size) {
  require index < wanted.size
  claim if readplan.plan(wanted, source) returns plan and plan.outcomes[index] is :pieces(pieces) {
    every i in 1..pieces.size { pieces[i].fetch == pieces[i - 1].fetch + 1 }
  }

  if readplan.plan(wanted, source) returns plan and plan.outcomes[index] is :pieces(pieces) {
    // Without this step, a search from an empty cache doesn't always find the proof.
    pieces_are_consecutive(pieces, wanted[index], plan.fetches)
  }
}

// A marked request has one piece, unless it's empty or refused. So has any other that lies inside a
// fetch.
pub proof fn marked_has_one_piece(requests: [Request], source: Source, index: Size) {
  require index < requests.size

  spec request = requests[index]
  claim if readplan.plan_marked(requests, source) returns plan
      and plan.outcomes[index] is :pieces(pieces) {
    if not request.range.is_empty()
        and (request.is_whole or ranges.is_inside_one(request.range, plan.fetches)) {
      pieces.size == 1
    }
  }

  if readplan.plan_marked(requests, source) returns plan
      and plan.outcomes[index] is :pieces(pieces) {
    inside_has_one_piece(pieces, request.range, plan.fetches)
  }
}

spec fn total_pieces(outcomes: [readplan.Outcome]) -> Int {
  outcomes.sum(outcome => piece_count(outcome))
}

spec fn piece_count(outcome: readplan.Outcome) -> Int {
  if outcome is :pieces(pieces) { pieces.size } else { 0 }
}

spec fn largest_fetch(source: Source) -> Int {
  source.max_fetch_size / source.block_size * source.block_size
}
