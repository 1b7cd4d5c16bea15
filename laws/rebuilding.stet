// The laws about what `rebuild` returns, for a plan from `plan` and then from `plan_marked`.
part of proved

// Whatever is rebuilt is that range of the file, even if some answers are missing or were cut
// short. So a request for units past the end of the file is never passed off as a shorter one.
pub proof fn rebuilt_is_exact<T: Copy + Owned>(
  file: [T],
  wanted: [Range],
  source: Source,
  index: Size,
  answers: [List<T>],
) {
  require index < wanted.size
  claim if readplan.plan(wanted, source) returns plan {
    if come_from(file, plan.fetches, answers) and plan.rebuild(index, answers) returns rebuilt {
      is_range_of(file, wanted[index].start, wanted[index].end, rebuilt)
    }
  }

  if readplan.plan(wanted, source) returns plan {
    if plan.outcomes[index] is :pieces(pieces)
        and come_from(file, plan.fetches, answers)
        and every piece in pieces { readplan.has_arrived(piece, answers, plan.fetches) } {
      pieces_spell_range(
        file,
        pieces,
        wanted[index].start,
        wanted[index].end,
        plan.fetches,
        answers,
      )
    }
  }
}

// Given the file's true size, whatever is rebuilt is still that range of it if any of the answers
// are the whole file, or are padded past its end with anything at all.
pub proof fn whole_file_never_misleads<T: Copy + Owned>(
  file: [T],
  wanted: [Range],
  source: Source,
  index: Size,
  answers: [List<T>],
) {
  require index < wanted.size and source.size is some(size) and size == file.size
  claim if readplan.plan(wanted, source) returns plan {
    if are_ranges_or_the_file(file, plan.fetches, answers)
        and plan.rebuild(index, answers) returns rebuilt {
      is_range_of(file, wanted[index].start, wanted[index].end, rebuilt)
    }
  }

  if readplan.plan(wanted, source) returns plan {
    if plan.outcomes[index] is :pieces(pieces)
        and are_ranges_or_the_file(file, plan.fetches, answers)
        and every piece in pieces { readplan.has_arrived(piece, answers, plan.fetches) } {
      // A fetch that skips the first block runs less than a block past the end, so the whole file
      // is too long for it. For any other fetch, the whole file is a right answer.
      prove every fetch in plan.fetches { fetch.start == 0 or fetch.end - fetch.start < file.size }

      pieces_spell_range(
        file,
        pieces,
        wanted[index].start,
        wanted[index].end,
        plan.fetches,
        answers,
      )
    }
  }
}

// A request that isn't refused is rebuilt, if each fetch returned all that the file has of it, with
// or without padding.
pub fn allowed_is_rebuilt<T: Copy + Owned>(
  file_size: Size,
  wanted: [Range],
  source: Source,
  index: Size,
  answers: [List<T>],
) -> ProofOnly<Bool> {
  require index < wanted.size and wanted[index].end <= file_size
  claim if succeeds { result }

  plan = readplan.plan(wanted, source)
  if plan.outcomes[index] is :pieces(pieces) {
    proof pieces_stay_inside(pieces, wanted[index].start, wanted[index].end, plan.fetches)
  }

  _ = plan.rebuild(index, answers) catch _ {
    return proof_only(
      readplan.is_refused(wanted[index], source)
        or not are_complete(file_size, plan.fetches, answers)
    )
  }

  proof_only(true)
}

// Whatever is rebuilt is that range of the file, if the answers come from it. Given its true size,
// they may also be the whole file, or be padded past its end.
pub proof fn marked_rebuilt_is_exact<T: Copy + Owned>(
  file: [T],
  requests: [Request],
  source: Source,
  index: Size,
  answers: [List<T>],
) {
  require index < requests.size

  spec range = requests[index].range
  claim if readplan.plan_marked(requests, source) returns plan {
    if are_tolerated(file, plan.fetches, answers, source)
        and plan.rebuild(index, answers) returns rebuilt {
      is_range_of(file, range.start, range.end, rebuilt)
    }
  }

  if readplan.plan_marked(requests, source) returns plan {
    if plan.outcomes[index] is :pieces(pieces)
        and are_tolerated(file, plan.fetches, answers, source)
        and every piece in pieces { readplan.has_arrived(piece, answers, plan.fetches) } {
      if not come_from(file, plan.fetches, answers) {
        pieces_stay_inside(pieces, range.start, range.end, plan.fetches)
        prove every fetch in plan.fetches {
          fetch.start == 0 or fetch.end - fetch.start < file.size
        }
      }

      pieces_spell_range(file, pieces, range.start, range.end, plan.fetches, answers)
    }
  }
}

// Whatever the answers are, a marked request is never part old and part new: it's a slice of one.
pub proof fn marked_is_from_one_answer<T: Copy + Owned>(
  requests: [Request],
  source: Source,
  index: Size,
  answers: [List<T>],
) {
  require index < requests.size
    and requests[index].is_whole
    and not requests[index].range.is_empty()

  spec range = requests[index].range
  claim if readplan.plan_marked(requests, source) returns plan
      and plan.rebuild(index, answers) returns rebuilt {
    any i in 0..min(plan.fetches.size, answers.size) {
      is_range_of(
        answers[i],
        range.start - plan.fetches[i].start,
        range.end - plan.fetches[i].start,
        rebuilt,
      )
    }
  }

  marked_has_one_piece(requests, source, index)
  if readplan.plan_marked(requests, source) returns plan
      and plan.rebuild(index, answers) returns rebuilt {
    if plan.outcomes[index] is :pieces(pieces) {
      piece = pieces[0]
      prove is_range_of(answers[piece.fetch], piece.start, piece.end, rebuilt)
    }
  }
}

// A request that isn't refused is rebuilt, if each fetch returned all that the file has of it.
pub fn allowed_marked_is_rebuilt<T: Copy + Owned>(
  file_size: Size,
  requests: [Request],
  source: Source,
  index: Size,
  answers: [List<T>],
) -> ProofOnly<Bool> {
  require index < requests.size and requests[index].range.end <= file_size
  claim if succeeds { result }

  request = requests[index]
  plan = readplan.plan_marked(requests, source)
  if plan.outcomes[index] is :pieces(pieces) {
    proof pieces_stay_inside(pieces, request.range.start, request.range.end, plan.fetches)
  }

  _ = plan.rebuild(index, answers) catch _ {
    return proof_only(
      readplan.is_refused(request.range, source)
        or readplan.is_too_large(request, source)
        or not are_complete(file_size, plan.fetches, answers)
    )
  }

  proof_only(true)
}

// Whether the units are all of the file from `start` up to `end`. An empty range may be anywhere.
spec fn is_range_of<T: Exact>(file: [T], start: Int, end: Int, units: [T]) -> Bool {
  if start == end { return units.is_empty() }
  0 <= start < end <= file.size and identical(units, file[start..end])
}

// Whether each answer is what the file holds from the start of its fetch.
spec fn come_from<T: Exact>(file: [T], fetches: [Range], answers: [List<T>]) -> Bool {
  every i in 0..min(fetches.size, answers.size) {
    every offset, unit in answers[i] {
      fetches[i].start + offset < file.size and identical(file[fetches[i].start + offset], unit)
    }
  }
}

// Whether each answer is the whole file, or matches it from the start of its fetch for as long as
// both go on.
spec fn are_ranges_or_the_file<T: Exact>(file: [T], fetches: [Range], answers: [List<T>]) -> Bool {
  every i in 0..min(fetches.size, answers.size) {
    identical(answers[i][..], file) or matches_from(file, fetches[i].start, answers[i])
  }
}

spec fn matches_from<T: Exact>(file: [T], start: Int, answer: [T]) -> Bool {
  every offset, unit in answer {
    if 0 <= start + offset < file.size { identical(file[start + offset], unit) }
  }
}

// Whether the answers are of either kind that the laws for `plan` allow.
spec fn are_tolerated<T: Exact>(
  file: [T],
  fetches: [Range],
  answers: [List<T>],
  source: Source,
) -> Bool {
  come_from(file, fetches, answers)
    or (source.size is some(size)
      and size == file.size
      and are_ranges_or_the_file(file, fetches, answers))
}

// Whether each fetch has one answer, which isn't cut short or padded past the fetch's end.
spec fn are_complete<T: Exact>(file_size: Int, fetches: [Range], answers: [List<T>]) -> Bool {
  answers.size == fetches.size and every i, fetch in fetches {
    min(fetch.end, file_size) <= fetch.start + answers[i].size <= fetch.end
  }
}
