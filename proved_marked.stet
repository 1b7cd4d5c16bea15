// The laws for plans with marks.
part of proved

// A marked request has one piece, unless it's empty or refused. So has any other that lies inside a
// fetch.
pub proof fn marked_has_one_piece(requests: [Request], source: Source, index: Size) {
  require index < requests.size

  spec request = requests[index]
  claim if readplan.plan_marked(requests, source) returns plan
      and plan.outcomes[index] is :pieces(pieces) {
    if not request.range.is_empty()
        and (request.is_whole or ranges.is_inside_one(request.range, plan.fetches)) {
      pieces.size == 1
    }
  }

  if readplan.plan_marked(requests, source) returns plan
      and plan.outcomes[index] is :pieces(pieces) {
    inside_has_one_piece(pieces, request.range, plan.fetches)
  }
}

// A request has at most three pieces for each fetch that it would need alone.
pub proof fn marked_pieces_are_few(requests: [Request], source: Source, index: Size) {
  require index < requests.size

  spec range = readplan.range_of(requests[index], source)
  claim if readplan.plan_marked(requests, source) returns plan {
    piece_count(plan.outcomes[index]) <= 3 * (readplan.splits_alone(range, source) + 1)
  }
}

pub proof fn marked_pieces_are_limited(requests: [Request], source: Source) {
  claim if readplan.plan_marked(requests, source) returns plan {
    total_pieces(plan.outcomes) <= 3 * (source.max_splits + requests.size)
  }

  if readplan.plan_marked(requests, source) returns plan {
    wanted = readplan.ranges_of(requests, source)
    prove every index, range in wanted {
      piece_count(plan.outcomes[index]) <= 3 * readplan.splits_alone(range, source) + 3
    } by {
      marked_pieces_are_few(requests, source, index)
    }
  }
}

// Nothing is fetched for nobody, even where fetches overlap.
pub proof fn every_marked_fetch_is_used(requests: [Request], source: Source, fetch: Size) {
  claim if readplan.plan_marked(requests, source) returns plan and fetch < plan.fetches.size {
    any outcome in plan.outcomes { uses_fetch(outcome, fetch) }
  }

  if readplan.plan_marked(requests, source) returns plan and fetch < plan.fetches.size {
    if every outcome in plan.outcomes { not uses_fetch(outcome, fetch) } {
      others = plan.fetches.without(fetch)
      prove every index, range in readplan.ranges_of(requests, source) {
        readplan.is_refused(range, source)
          or every position in range.start..range.end { ranges.holds(others, position) }
      } by {
        if plan.outcomes[index] is :pieces(pieces) {
          others_hold_range(pieces, range.start, range.end, plan.fetches, fetch)
        }
      }

      prove every index, request in requests {
        if readplan.is_kept_whole(request, source) { ranges.is_inside_one(request.range, others) }
      } by {
        if plan.outcomes[index] is :pieces(pieces) {
          inside_has_one_piece(pieces, request.range, plan.fetches)
          own = pieces[0].fetch
          prove others[if own < fetch { own } else { own - 1 }] == plan.fetches[own]
        }
      }

      // The other fetches would then do, and would read fewer units for no more cost.
      prove readplan.would_keep_whole(others, requests, source)
    }
  }
}

// Nobody pays or reads more for asking in another order, asking twice, asking for nothing or being
// refused.
pub proof fn only_allowed_marked_requests_count(one: [Request], other: [Request], source: Source) {
  require adds_no_request(one, other, source) and adds_no_request(other, one, source)
  claim if readplan.plan_marked(one, source) returns first
      and readplan.plan_marked(other, source) returns second {
    first.cost == second.cost
      and ranges.total_size(first.fetches) == ranges.total_size(second.fetches)
  }

  if readplan.plan_marked(one, source) returns first
      and readplan.plan_marked(other, source) returns second {
    serves_no_more(first.fetches, other, one, source)
    serves_no_more(second.fetches, one, other, source)
  }
}

spec fn adds_no_request(requests: [Request], known: [Request], source: Source) -> Bool {
  every request in requests {
    request.range.is_empty()
      or readplan.is_refused(request.range, source)
      or readplan.is_too_large(request, source)
      or known.has(request)
  }
}

// Whatever is rebuilt is that range of the file, if the answers come from it. Given its true size,
// they may also be the whole file, or be padded past its end.
pub proof fn marked_rebuilt_is_exact<T: Copy + Owned>(
  file: [T],
  requests: [Request],
  source: Source,
  index: Size,
  answers: [List<T>],
) {
  require index < requests.size

  spec range = requests[index].range
  claim if readplan.plan_marked(requests, source) returns plan {
    if are_tolerated(file, plan.fetches, answers, source)
        and plan.rebuild(index, answers) returns rebuilt {
      is_range_of(file, range.start, range.end, rebuilt)
    }
  }

  if readplan.plan_marked(requests, source) returns plan {
    if plan.outcomes[index] is :pieces(pieces)
        and are_tolerated(file, plan.fetches, answers, source)
        and every piece in pieces { readplan.has_arrived(piece, answers, plan.fetches) } {
      if not come_from(file, plan.fetches, answers) {
        pieces_stay_inside(pieces, range.start, range.end, plan.fetches)
        prove every fetch in plan.fetches {
          fetch.start == 0 or fetch.end - fetch.start < file.size
        }
      }

      pieces_spell_range(file, pieces, range.start, range.end, plan.fetches, answers)
    }
  }
}

spec fn are_tolerated<T: Exact>(
  file: [T],
  fetches: [Range],
  answers: [List<T>],
  source: Source,
) -> Bool {
  come_from(file, fetches, answers)
    or (source.size is some(size)
      and size == file.size
      and are_ranges_or_whole(file, fetches, answers))
}

// Whatever the answers are, a marked request is never part old and part new: it's a slice of one.
pub proof fn marked_is_from_one_answer<T: Copy + Owned>(
  requests: [Request],
  source: Source,
  index: Size,
  answers: [List<T>],
) {
  require index < requests.size
    and requests[index].is_whole
    and not requests[index].range.is_empty()

  spec range = requests[index].range
  claim if readplan.plan_marked(requests, source) returns plan
      and plan.rebuild(index, answers) returns rebuilt {
    any i in 0..min(plan.fetches.size, answers.size) {
      is_range_of(
        answers[i],
        range.start - plan.fetches[i].start,
        range.end - plan.fetches[i].start,
        rebuilt,
      )
    }
  }

  marked_has_one_piece(requests, source, index)
  if readplan.plan_marked(requests, source) returns plan
      and plan.rebuild(index, answers) returns rebuilt {
    if plan.outcomes[index] is :pieces(pieces) {
      piece = pieces[0]
      prove is_range_of(answers[piece.fetch], piece.start, piece.end, rebuilt)
    }
  }
}

// A request that isn't refused is rebuilt, if each fetch returned all that the file has of it.
pub fn allowed_marked_is_rebuilt<T: Copy + Owned>(
  file_size: Size,
  requests: [Request],
  source: Source,
  index: Size,
  answers: [List<T>],
) -> ProofOnly<Bool> {
  require index < requests.size and requests[index].range.end <= file_size
  claim if succeeds { result }

  request = requests[index]
  plan = readplan.plan_marked(requests, source)
  if plan.outcomes[index] is :pieces(pieces) {
    proof pieces_stay_inside(pieces, request.range.start, request.range.end, plan.fetches)
  }

  _ = plan.rebuild(index, answers) catch _ {
    return proof_only(
      readplan.is_refused(request.range, source)
        or readplan.is_too_large(request, source)
        or not are_whole(file_size, plan.fetches, answers)
    )
  }

  proof_only(true)
}

fn use_marked_laws<T: Copy + Owned>(
  requests: [Request],
  source: Source,
  index: Size,
  served: Served<T>,
) {
  if index >= requests.size { return }

  // This step is what has its law proved for T, so it has to stay.
  proof marked_rebuilt_is_exact(served.file, requests, source, index, served.answers)
  if requests[index].is_whole and not requests[index].range.is_empty() {
    // This step has to stay for the same reason.
    proof marked_is_from_one_answer(requests, source, index, served.answers)
  }

  if requests[index].range.end <= served.file.size {
    _ = allowed_marked_is_rebuilt(served.file.size, requests, source, index, served.answers)
  }
}

proof fn inside_has_one_piece(pieces: [Piece], range: Range, fetches: [Range]) {
  require readplan.make_up(pieces, range.start, range.end, fetches)
    and readplan.are_staggered(fetches)
  claim if not range.is_empty() and ranges.is_inside_one(range, fetches) { pieces.size == 1 }
}

proof fn serves_no_more(fetches: [Range], requests: [Request], known: [Request], source: Source) {
  require adds_no_request(requests, known, source)
    and readplan.would_keep_whole(fetches, known, source)
  claim readplan.would_keep_whole(fetches, requests, source)
}
