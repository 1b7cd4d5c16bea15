// The laws that follow from the claims of `plan`, `plan_marked` and `rebuild`. Users can't import
// this file.
import ./ranges
import ./readplan { Piece, Range, Request, Source }

part proved_marked, proved_even_cuts

// Nobody pays or reads more for asking in another order, asking twice, asking for nothing or being
// refused.
pub proof fn only_allowed_requests_count(one: [Range], other: [Range], source: Source) {
  require adds_nothing(one, other, source) and adds_nothing(other, one, source)
  claim if readplan.plan(one, source) returns first
      and readplan.plan(other, source) returns second {
    first.cost == second.cost
      and ranges.total_size(first.fetches) == ranges.total_size(second.fetches)
  }
}

// Whether each request is empty, refused or among those that are already wanted.
spec fn adds_nothing(requests: [Range], wanted: [Range], source: Source) -> Bool {
  every request in requests {
    request.start == request.end or readplan.is_refused(request, source) or wanted.has(request)
  }
}

// A request takes no more memory than its size calls for: without even cuts, only its first and
// last pieces can be smaller than the largest fetch.
pub proof fn pieces_are_few(wanted: [Range], source: Source, index: Size) {
  require index < wanted.size and not source.even_cuts
  claim if readplan.plan(wanted, source) returns plan and plan.outcomes[index] is :pieces(pieces) {
    (pieces.size - 2) * largest_fetch(source) <= wanted[index].end - wanted[index].start
  }

  if readplan.plan(wanted, source) returns plan and plan.outcomes[index] is :pieces(pieces) {
    if pieces.size > 0 {
      inner_pieces_are_full(pieces, wanted[index].start, wanted[index].end, plan.fetches, source)
    }
  }
}

// Without marks, a request's pieces are from one fetch after another.
pub proof fn pieces_skip_no_fetch(wanted: [Range], source: Source, index: Size) {
  require index < wanted.size
  claim if readplan.plan(wanted, source) returns plan and plan.outcomes[index] is :pieces(pieces) {
    every i in 1..pieces.size { pieces[i].fetch == pieces[i - 1].fetch + 1 }
  }
}

// No request, however large, makes a plan larger than the caller allowed.
pub proof fn pieces_are_limited(wanted: [Range], source: Source) {
  require not source.even_cuts
  claim if readplan.plan(wanted, source) returns plan {
    total_pieces(plan.outcomes) <= source.max_splits + 2 * wanted.size
  }

  if readplan.plan(wanted, source) returns plan {
    prove every index, request in wanted {
      piece_count(plan.outcomes[index]) <= readplan.splits_alone(request, source) + 2
    } by {
      if plan.outcomes[index] is :pieces(pieces) {
        inner_pieces_are_splits(pieces, request, plan.fetches, source)
      }
    }
  }
}

spec fn total_pieces(outcomes: [readplan.Outcome]) -> Int {
  outcomes.sum(outcome => piece_count(outcome))
}

spec fn piece_count(outcome: readplan.Outcome) -> Int {
  if outcome is :pieces(pieces) { pieces.size } else { 0 }
}

spec fn largest_fetch(source: Source) -> Int {
  source.max_fetch_size / source.block_size * source.block_size
}

// Nothing is fetched for nobody, even if fetches are free.
pub proof fn every_fetch_is_used(wanted: [Range], source: Source, fetch: Size) {
  claim if readplan.plan(wanted, source) returns plan and fetch < plan.fetches.size {
    any outcome in plan.outcomes { uses_fetch(outcome, fetch) }
  }

  if readplan.plan(wanted, source) returns plan and fetch < plan.fetches.size {
    if every outcome in plan.outcomes { not uses_fetch(outcome, fetch) } {
      others = plan.fetches.without(fetch)
      prove every index, request in wanted {
        readplan.is_refused(request, source)
          or every position in request.start..request.end { ranges.holds(others, position) }
      } by {
        if plan.outcomes[index] is :pieces(pieces) {
          others_hold_range(pieces, request.start, request.end, plan.fetches, fetch)
        }
      }

      // The other fetches would then do, and would read fewer units for no more cost, which `plan`
      // rules out.
      prove readplan.would_serve(others, wanted, source)
    }
  }
}

spec fn uses_fetch(outcome: readplan.Outcome, fetch: Int) -> Bool {
  outcome is :pieces(pieces) and any piece in pieces { piece.fetch == fetch }
}

// Whatever is rebuilt is that range of the file, even if some answers are missing or were cut
// short. So a request for units past the end of the file is never passed off as a shorter one.
pub proof fn rebuilt_is_exact<T: Copy + Owned>(
  file: [T],
  wanted: [Range],
  source: Source,
  index: Size,
  answers: [List<T>],
) {
  require index < wanted.size
  claim if readplan.plan(wanted, source) returns plan {
    if come_from(file, plan.fetches, answers) and plan.rebuild(index, answers) returns rebuilt {
      is_range_of(file, wanted[index].start, wanted[index].end, rebuilt)
    }
  }

  if readplan.plan(wanted, source) returns plan {
    if plan.outcomes[index] is :pieces(pieces)
        and come_from(file, plan.fetches, answers)
        and every piece in pieces { readplan.has_arrived(piece, answers, plan.fetches) } {
      pieces_spell_range(
        file,
        pieces,
        wanted[index].start,
        wanted[index].end,
        plan.fetches,
        answers,
      )
    }
  }
}

// Given the file's true size, whatever is rebuilt is still that range of it if any of the answers
// are the whole file, or are padded past its end with anything at all.
pub proof fn whole_file_never_misleads<T: Copy + Owned>(
  file: [T],
  wanted: [Range],
  source: Source,
  index: Size,
  answers: [List<T>],
) {
  require index < wanted.size and source.size is some(size) and size == file.size
  claim if readplan.plan(wanted, source) returns plan {
    if are_ranges_or_whole(file, plan.fetches, answers)
        and plan.rebuild(index, answers) returns rebuilt {
      is_range_of(file, wanted[index].start, wanted[index].end, rebuilt)
    }
  }

  if readplan.plan(wanted, source) returns plan {
    if plan.outcomes[index] is :pieces(pieces)
        and are_ranges_or_whole(file, plan.fetches, answers)
        and every piece in pieces { readplan.has_arrived(piece, answers, plan.fetches) } {
      // A fetch that skips the first block runs less than a block past the end, so the whole file
      // is too long for it. For any other fetch, the whole file is a right answer.
      prove every fetch in plan.fetches { fetch.start == 0 or fetch.end - fetch.start < file.size }

      pieces_spell_range(
        file,
        pieces,
        wanted[index].start,
        wanted[index].end,
        plan.fetches,
        answers,
      )
    }
  }
}

// A request that isn't refused is rebuilt, if each fetch returned all that the file has of it, with
// or without padding.
pub fn allowed_is_rebuilt<T: Copy + Owned>(
  file_size: Size,
  wanted: [Range],
  source: Source,
  index: Size,
  answers: [List<T>],
) -> ProofOnly<Bool> {
  require index < wanted.size and wanted[index].end <= file_size
  claim if succeeds { result }

  plan = readplan.plan(wanted, source)
  if plan.outcomes[index] is :pieces(pieces) {
    proof pieces_stay_inside(pieces, wanted[index].start, wanted[index].end, plan.fetches)
  }

  _ = plan.rebuild(index, answers) catch _ {
    return proof_only(
      readplan.is_refused(wanted[index], source) or not are_whole(file_size, plan.fetches, answers)
    )
  }

  proof_only(true)
}

// Stet proves a generic law only for the types that it's used with, so this uses the laws of
// rebuilding with each kind of unit that README.md names. Nothing calls it.
pub fn use_laws_with_each_unit(
  wanted: [Range],
  source: Source,
  index: Size,
  requests: [Request],
  bytes: Served<u8>,
  registers: Served<u16>,
  numbers: Served<Int>,
  rows: Served<Row>,
) {
  use_laws(wanted, source, index, bytes)
  use_laws(wanted, source, index, registers)
  use_laws(wanted, source, index, numbers)
  use_laws(wanted, source, index, rows)
  use_marked_laws(requests, source, index, bytes)
  use_marked_laws(requests, source, index, registers)
  use_marked_laws(requests, source, index, numbers)
  use_marked_laws(requests, source, index, rows)
}

pub data Served<T: Owned> { file: List<T>, answers: List<List<T>> }

// A row owns memory, and if its float is a NaN, it isn't even equal to itself.
pub data Row { id: Int, name: Text, reading: F64?, cells: List<Text> }

fn use_laws<T: Copy + Owned>(wanted: [Range], source: Source, index: Size, served: Served<T>) {
  if index >= wanted.size { return }

  // This step is what has its law proved for T, so it has to stay.
  proof rebuilt_is_exact(served.file, wanted, source, index, served.answers)
  if source.size is some(size) and size == served.file.size {
    // This step has to stay for the same reason.
    proof whole_file_never_misleads(served.file, wanted, source, index, served.answers)
  }

  if wanted[index].end <= served.file.size {
    _ = allowed_is_rebuilt(served.file.size, wanted, source, index, served.answers)
  }
}

// Whether the units are all of the file from `start` up to `end`. An empty range may be anywhere.
spec fn is_range_of<T: Exact>(file: [T], start: Int, end: Int, units: [T]) -> Bool {
  if start == end { return units.is_empty() }
  0 <= start < end <= file.size and identical(units, file[start..end])
}

// Whether each answer is what the file holds from the start of its fetch.
spec fn come_from<T: Exact>(file: [T], fetches: [Range], answers: [List<T>]) -> Bool {
  every i in 0..min(fetches.size, answers.size) {
    every offset, unit in answers[i] {
      fetches[i].start + offset < file.size and identical(file[fetches[i].start + offset], unit)
    }
  }
}

// Whether each answer is the whole file, or matches it from the start of its fetch for as long as
// both go on.
spec fn are_ranges_or_whole<T: Exact>(file: [T], fetches: [Range], answers: [List<T>]) -> Bool {
  every i in 0..min(fetches.size, answers.size) {
    identical(answers[i][..], file) or matches_from(file, fetches[i].start, answers[i])
  }
}

spec fn matches_from<T: Exact>(file: [T], start: Int, answer: [T]) -> Bool {
  every offset, unit in answer {
    if 0 <= start + offset < file.size { identical(file[start + offset], unit) }
  }
}

spec fn are_whole<T: Exact>(file_size: Int, fetches: [Range], answers: [List<T>]) -> Bool {
  answers.size == fetches.size and every i, fetch in fetches {
    min(fetch.end, file_size) <= fetch.start + answers[i].size <= fetch.end
  }
}

proof fn pieces_spell_range<T: Exact>(
  file: [T],
  pieces: [Piece],
  start: Int,
  end: Int,
  fetches: [Range],
  answers: [List<T>],
) {
  require readplan.make_up(pieces, start, end, fetches)
  require 0 <= start
  require every piece in pieces {
    readplan.has_arrived(piece, answers, fetches)
      and fetches[piece.fetch].start + piece.end <= file.size
      and matches_from(file, fetches[piece.fetch].start, answers[piece.fetch])
  }

  claim is_range_of(file, start, end, readplan.cut_out(pieces, answers))
  decreases pieces.size

  if pieces.last() is some(last) {
    middle = fetches[last.fetch].start + last.start
    pieces_spell_range(file, pieces[..pieces.size - 1], start, middle, fetches, answers)
  }
}

proof fn pieces_stay_inside(pieces: [Piece], start: Int, end: Int, fetches: [Range]) {
  require readplan.make_up(pieces, start, end, fetches)
  claim every piece in pieces { fetches[piece.fetch].start + piece.end <= end }
  claim if pieces.size > 0 { start < end }
  decreases pieces.size

  if pieces.last() is some(last) {
    pieces_stay_inside(
      pieces[..pieces.size - 1],
      start,
      fetches[last.fetch].start + last.start,
      fetches,
    )
  }
}

proof fn inner_pieces_are_full(
  pieces: [Piece],
  start: Int,
  end: Int,
  fetches: [Range],
  source: Source,
) {
  require pieces.size > 0 and readplan.make_up(pieces, start, end, fetches)
  require readplan.are_in_order(fetches) and readplan.are_cut_from_left(fetches, source)
  require every fetch in fetches { readplan.is_legal(fetch, source) }

  spec last = pieces[pieces.size - 1]
  claim (pieces.size - 2) * largest_fetch(source) < fetches[last.fetch].start + last.start - start

  decreases pieces.size

  if pieces.size > 1 {
    middle = fetches[last.fetch].start + last.start
    inner_pieces_are_full(pieces[..pieces.size - 1], start, middle, fetches, source)
    before = fetches[last.fetch - 1]
    blocks = before.end / source.block_size - before.start / source.block_size
    prove before.end - before.start == blocks * source.block_size
  }
}

// A request that holds n full fetches and more would need over n fetches even if it were alone.
proof fn inner_pieces_are_splits(
  pieces: [Piece],
  request: Range,
  fetches: [Range],
  source: Source,
) {
  require source.max_fetch_size >= source.block_size
  require not readplan.is_refused(request, source)
  require readplan.make_up(pieces, request.start, request.end, fetches)
  require readplan.are_in_order(fetches) and readplan.are_cut_from_left(fetches, source)
  require every fetch in fetches { readplan.is_legal(fetch, source) }
  claim pieces.size - 2 <= readplan.splits_alone(request, source)

  if pieces.size > 2 {
    inner_pieces_are_full(pieces, request.start, request.end, fetches, source)
    blocks = (request.end - 1) / source.block_size + 1 - request.start / source.block_size
    prove (pieces.size - 2) * (source.max_fetch_size / source.block_size) < blocks
  }
}

proof fn others_hold_range(pieces: [Piece], start: Int, end: Int, fetches: [Range], unused: Int) {
  require readplan.make_up(pieces, start, end, fetches) and 0 <= unused < fetches.size
  require every piece in pieces { piece.fetch != unused }
  claim every position in start..end { ranges.holds(fetches.without(unused), position) }
  decreases pieces.size

  if pieces.last() is some(last) {
    middle = fetches[last.fetch].start + last.start
    others_hold_range(pieces[..pieces.size - 1], start, middle, fetches, unused)
  }
}
