// Puts a request back together from what the fetches returned.
part of readplan

// The number in a case is the index of the fetch that's at fault.
pub type RebuildError =
  | forbidden         // The request touches a forbidden block, so it has no pieces.
  | incomplete(Size)  // A fetch's answer is missing, or stops before the end of a piece.
  | too_long(Size)    // An answer is larger than its fetch, as when a server sends the whole file.
  | past_end          // The request ends after the source's `size`, so it has no pieces.
  | too_many_answers  // There are more answers than fetches, so any of them may be out of place.
  | too_large         // The request is marked and fits in no fetch, so it has no pieces.

RebuildError is Shown {
  fn text(self) -> Text {
    match self {
      :forbidden => "the request touches a forbidden block"
      :incomplete(fetch) => "fetch {fetch} returned less than the request needs"
      :too_long(fetch) => "fetch {fetch} returned more than was asked for"
      :past_end => "the request runs past the end of the source"
      :too_many_answers => "there are more answers than fetches"
      :too_large => "the request is marked as whole, and doesn't fit in one fetch"
    }
  }
}

// Joins the pieces of the request with this index. `answers` holds what each fetch returned, in the
// order of `fetches`. An answer may be short, as at the end of a file, if the pieces are all there.
pub fn Plan.rebuild<T: Copy + Owned>(self, request: Size, answers: [List<T>]) -> List<T>
    fails RebuildError {
  require request < @outcomes.size
  claim terminates
  claim never panics
  claim succeeds
    == (@outcomes[request] is :pieces(all)
      and answers.size <= @fetches.size
      and every piece in all { has_arrived(piece, answers, @fetches) })
  claim if succeeds and @outcomes[request] is :pieces(all) {
    identical(result, cut_out(all, answers))
  }

  // A refusal is reported first, and then a surplus of answers.
  claim (fails :forbidden) == (@outcomes[request] is :forbidden)
  claim (fails :past_end) == (@outcomes[request] is :past_end)
  claim (fails :too_large) == (@outcomes[request] is :too_large)
  claim (fails :too_many_answers)
    == (@outcomes[request] is :pieces(_) and answers.size > @fetches.size)

  // Any other failure names the fetch of the first piece that hasn't arrived, and its fault.
  claim if fails :incomplete(fetch) {
    first_at_fault(@outcomes[request], answers, @fetches) is some(piece)
      and piece.fetch == fetch
      and (fetch >= answers.size or answers[fetch].size < piece.end)
  }

  claim if fails :too_long(fetch) {
    first_at_fault(@outcomes[request], answers, @fetches) is some(piece)
      and piece.fetch == fetch
      and fetch < answers.size
      and answers[fetch].size > size_of(@fetches[fetch])
  }

  pieces = match @outcomes[request] {
    :pieces(list) => list[..]
    :forbidden => fail :forbidden
    :past_end => fail :past_end
    :too_large => fail :too_large
  }

  if answers.size > @fetches.size { fail :too_many_answers }

  var joined = List<T>()
  for piece in pieces {
    answer = answers.get(piece.fetch) else fail :incomplete(piece.fetch)
    if answer.size < piece.end { fail :incomplete(piece.fetch) }
    if answer.size > @fetches[piece.fetch].size() { fail :too_long(piece.fetch) }

    // Plan's claim rules this out. But a caller's release has to prove the range below for its own
    // type of unit, and doesn't use the package's claims for that.
    if not 0 <= piece.start <= piece.end { panic("a plan's pieces aren't negative or backward") }
    joined.extend(answer[piece.start..piece.end])
  }

  joined
}
