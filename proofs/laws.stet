// The lemmas that only the laws need.
part of proved

proof fn serves_no_more(fetches: [Range], requests: [Request], known: [Request], source: Source) {
  require adds_no_request(requests, known, source)
    and readplan.would_keep_whole(fetches, known, source)
  claim readplan.would_keep_whole(fetches, requests, source)
}

proof fn others_hold_range(pieces: [Piece], start: Int, end: Int, fetches: [Range], unused: Int) {
  require readplan.make_up(pieces, start, end, fetches) and 0 <= unused < fetches.size
  require every piece in pieces { piece.fetch != unused }
  claim every position in start..end { ranges.holds(fetches.without(unused), position) }
  decreases pieces.size

  if pieces.last() is some(last) {
    middle = fetches[last.fetch].start + last.start
    others_hold_range(pieces[..pieces.size - 1], start, middle, fetches, unused)
  }
}

proof fn inside_has_one_piece(pieces: [Piece], range: Range, fetches: [Range]) {
  require readplan.make_up(pieces, range.start, range.end, fetches)
    and readplan.are_staggered(fetches)
  claim if not range.is_empty() and ranges.is_inside_one(range, fetches) { pieces.size == 1 }
}

proof fn pieces_are_consecutive(pieces: [Piece], range: Range, fetches: [Range]) {
  require readplan.make_up(pieces, range.start, range.end, fetches)
  require readplan.are_in_order(fetches)
  claim every i in 1..pieces.size { pieces[i].fetch == pieces[i - 1].fetch + 1 }
}

proof fn inner_pieces_are_full(
  pieces: [Piece],
  start: Int,
  end: Int,
  fetches: [Range],
  source: Source,
) {
  require pieces.size > 0 and readplan.make_up(pieces, start, end, fetches)
  require readplan.are_in_order(fetches) and readplan.are_cut_from_left(fetches, source)
  require every fetch in fetches { readplan.is_legal(fetch, source) }

  spec last = pieces[pieces.size - 1]
  claim (pieces.size - 2) * largest_fetch(source) < fetches[last.fetch].start + last.start - start

  decreases pieces.size

  if pieces.size > 1 {
    middle = fetches[last.fetch].start + last.start
    inner_pieces_are_full(pieces[..pieces.size - 1], start, middle, fetches, source)
    before = fetches[last.fetch - 1]
    blocks = before.end / source.block_size - before.start / source.block_size
    prove before.end - before.start == blocks * source.block_size
  }
}

// A request that holds n full fetches and more would need over n fetches even if it were alone.
proof fn inner_pieces_are_splits(
  pieces: [Piece],
  request: Range,
  fetches: [Range],
  source: Source,
) {
  require source.max_fetch_size >= source.block_size
  require not readplan.is_refused(request, source)
  require readplan.make_up(pieces, request.start, request.end, fetches)
  require readplan.are_in_order(fetches) and readplan.are_cut_from_left(fetches, source)
  require every fetch in fetches { readplan.is_legal(fetch, source) }
  claim pieces.size - 2 <= readplan.splits_alone(request, source)

  if pieces.size > 2 {
    inner_pieces_are_full(pieces, request.start, request.end, fetches, source)
    blocks = (request.end - 1) / source.block_size + 1 - request.start / source.block_size
    prove (pieces.size - 2) * (source.max_fetch_size / source.block_size) < blocks
  }
}

proof fn pieces_stay_inside(pieces: [Piece], start: Int, end: Int, fetches: [Range]) {
  require readplan.make_up(pieces, start, end, fetches)
  claim every piece in pieces { fetches[piece.fetch].start + piece.end <= end }
  claim if pieces.size > 0 { start < end }
  decreases pieces.size

  if pieces.last() is some(last) {
    pieces_stay_inside(
      pieces[..pieces.size - 1],
      start,
      fetches[last.fetch].start + last.start,
      fetches,
    )
  }
}

proof fn pieces_spell_range<T: Exact>(
  file: [T],
  pieces: [Piece],
  start: Int,
  end: Int,
  fetches: [Range],
  answers: [List<T>],
) {
  require readplan.make_up(pieces, start, end, fetches)
  require 0 <= start
  require every piece in pieces {
    readplan.has_arrived(piece, answers, fetches)
      and fetches[piece.fetch].start + piece.end <= file.size
      and matches_from(file, fetches[piece.fetch].start, answers[piece.fetch])
  }

  claim is_range_of(file, start, end, readplan.cut_out(pieces, answers))
  decreases pieces.size

  if pieces.last() is some(last) {
    middle = fetches[last.fetch].start + last.start
    pieces_spell_range(file, pieces[..pieces.size - 1], start, middle, fetches, answers)
  }
}
