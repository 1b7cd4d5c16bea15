// Combines many small wanted ranges into the cheapest set of larger fetches, and says which pieces
// to cut from those to get each range back.
//
// Positions and sizes are counted in units, which may be bytes, rows, registers or anything else.

pub module

must only panic explicitly

import sorted
import ./groups
import ./ranges
import ./stretches { Stretch }

part marked, overlapping, even_cuts, rules, proofs/readplan, proofs/marked, proofs/even_cuts

// The positions from `start` up to, but not including, `end`.
pub type Range = ranges.Range

// Unlike a Size, this goes up to the largest Int, as a Range's end does.
pub type Position = Int where it >= 0

// What a source charges, and which fetches it accepts. The two costs may be in any currency, such
// as nanoseconds, as long as it's the same one.
pub data Source {
  cost_per_fetch: Int where it >= 0,
  cost_per_unit: Int where it >= 0,
  block_size: Int where it >= 1 = 1,  // Every fetch starts and ends at a multiple of this.
  max_fetch_size: Int where it >= 1 = Int.max_value(),
  forbidden: List<Range> = [],  // No block that has a position in one of these is fetched.
  size: Position? = none,       // If this is given, a request that ends after it is refused.

  // The most splits that the requests may have in all, which limits a plan's memory. A request's
  // splits are the fetches that it would need if it were wanted alone, less one.
  max_splits: Int where it >= 0 = 10_000_000,

  // Whether fetches that follow one another share their blocks equally, and aren't cut from the
  // left. This never changes the cost, the number of fetches or the units that are read.
  even_cuts: Bool = false,
}

// The units from `start` up to `end` of what the fetch with the index `fetch` returns. They're
// counted from the start of that fetch, and not of the source.
pub data Piece { fetch: Size, start: Int, end: Int }

// What became of a request: either the pieces that make it up, in order, or why it's refused.
pub type Outcome =
  | pieces(List<Piece>)
  | forbidden  // It touches a forbidden block, wherever it ends.
  | past_end   // It isn't empty, and ends after the source's `size`.
  | too_large  // It's marked as whole, and its blocks don't fit in one fetch.

pub type Plan {
  pub readonly fetches: List<Range>,     // These are in order. Only marks can make them overlap.
  pub readonly outcomes: List<Outcome>,  // There's one for each request, in the same order.
  pub readonly cost: i128,               // An Int couldn't hold every product of a size and a cost.
}
  claim every outcome in @outcomes {
    if outcome is :pieces(pieces) {
      every piece in pieces {
        piece.fetch < @fetches.size
          and 0 <= piece.start <= piece.end <= size_of(@fetches[piece.fetch])
      }
    }
  }

// The number in a case is the index of the request that's at fault.
pub type PlanError =
  | no_block_fits          // The maximum fetch size is less than the block size.
  | too_far(Size)          // The request needs a block that ends past the largest Int.
  | too_many_splits(Size)  // The request takes the running sum of splits over `max_splits`.

PlanError is Shown {
  fn text(self) -> Text {
    match self {
      :no_block_fits => "max_fetch_size is less than block_size"
      :too_far(request) => "the last block of request {request} ends past the largest Int"
      :too_many_splits(request) => "request {request} takes the splits over max_splits"
    }
  }
}

// Plans the cheapest fetches for the wanted ranges, which may be in any order, overlap or be empty.
// Of equally cheap plans, it returns one that reads the fewest units.
pub fn plan(wanted: [Range], source: Source) -> Plan fails PlanError {
  // The exception is a SortedMap's panic at 2^48 entries, which no memory could hold.
  claim never panics except [sorted.SortedMap.count_one_more]
  claim terminates
  claim fails
    == (source.max_fetch_size < source.block_size
      or any request in wanted { cannot_be_aligned(request, source) }
      or total_splits(wanted, source) > source.max_splits)

  // A bad maximum is reported ahead of any request, and otherwise the first request at fault is.
  claim (fails :no_block_fits) == (source.max_fetch_size < source.block_size)
  claim if fails :too_far(index) { is_first_too_far(index, wanted, source) }

  // Too many splits are reported only if nothing else is wrong.
  claim if fails :too_many_splits(index) { is_first_over_limit(index, wanted, source) }

  claim if succeeds {
    are_in_order(result.fetches) and every fetch in result.fetches { is_legal(fetch, source) }
  }

  // No fetch goes beyond the source's last block.
  claim if succeeds { stop_at_last_block(result.fetches, source) }

  claim if succeeds and not source.even_cuts { are_cut_from_left(result.fetches, source) }
  claim if succeeds { cannot_be_joined(result.fetches, source) }
  claim if succeeds { keep_piece_limit(result.outcomes, wanted, source) }
  claim if succeeds { result.cost == total_cost(result.fetches, source) }
  claim if succeeds {
    result.outcomes.size == wanted.size and every index, request in wanted {
      is_right(result.outcomes[index], request, result.fetches, source)
    }
  }

  // It costs no more than fetching each request separately.
  claim if succeeds {
    result.cost <= wanted.sum(request => cost_alone(request, source))
  }

  // Its fetches would do, so the next two claims can't hold for want of a set to compare it with.
  claim if succeeds { would_serve(result.fetches, wanted, source) }

  // No other set of fetches that would do is cheaper.
  claim if succeeds {
    every others: List<Range> {
      if would_serve(others, wanted, source) { result.cost <= total_cost(others, source) }
    }
  }

  // And none that's as cheap reads fewer units.
  claim if succeeds {
    every others: List<Range> {
      if would_serve(others, wanted, source) and total_cost(others, source) == result.cost {
        ranges.total_size(result.fetches) <= ranges.total_size(others)
      }
    }
  }

  // Even cuts only move the cuts of fetches that are chosen without regard to them.
  claim if succeeds { follow_setting(result.fetches, wanted, source) }

  if source.max_fetch_size < source.block_size { fail :no_block_fits }
  forbidden = ranges.merged(source.forbidden)
  Screened { outcomes, needed } = screen(wanted, forbidden, source)
  var fetches = fetches_from_left(needed, proof_only(wanted), forbidden, source)
  if source.even_cuts {
    spec from_left = fetches
    fetches = evened(fetches, [], source)
    proof recut_is_as_good(fetches, from_left, [], wanted, source)
    proof evened_stay_in_order(fetches, from_left, source)
  }

  proof cost_fits(fetches, source)
  cost = cost_of(fetches, source)
  filled = with_pieces(outcomes, wanted, fetches, [])
  proof unjoinable_keep_piece_limit(filled, wanted, fetches, source)
  Plan { outcomes: filled, fetches, cost }
}

// Returns the cheapest fetches that hold the needed blocks, cut from the left.
fn fetches_from_left(
  take needed: List<Range>,
  wanted: ProofOnly<[Range]>,
  forbidden: [Range],
  source: Source,
) -> List<Range> {
  require source.max_fetch_size >= source.block_size
  proved require is_merged(forbidden, source) and are_needed(needed, wanted, source)
  claim are_in_order(result)
    and are_cut_from_left(result, source)
    and cannot_be_joined(result, source)
  claim would_serve(result, wanted, source) and stop_at_last_block(result, source)
  claim total_cost(result, source) <= groups.total_price(old needed, source.prices())
  claim every others: List<Range> {
    if would_serve(others, wanted, source) { is_no_worse(result, others, source) }
  }

  proof needed_holds_requests(needed, wanted, source)
  spec unmerged = needed
  runs = ranges.merged(needed)
  proof ranges.stays_clear(unmerged, source.forbidden, runs, forbidden)

  chosen = groups.cheapest(runs, forbidden, source.prices())

  // Fetching each request separately is one of the covers that the chosen groups are no dearer
  // than.
  proof ranges.stays_clear(unmerged, source.forbidden, unmerged, forbidden)
  prove groups.is_cover(unmerged, runs, forbidden)
  prove groups.total_price(chosen, source.prices()) <= groups.total_price(unmerged, source.prices())

  // Each group starts and ends where a run does, and the runs are whole blocks.
  prove all_aligned(chosen, source)

  // Any rival plan is one of the covers that the chosen groups are no dearer than.
  prove every others: List<Range> {
    if would_serve(others, wanted, source) {
      groups.is_cover(others, runs, forbidden)
        and groups.total_price(others, source.prices()) <= total_cost(others, source)
    }
  } by {
    serving_covers(others, unmerged, wanted, source)
    ranges.stays_clear(others, source.forbidden, others, forbidden)
    legal_costs_its_price(others, source)
  }

  fetches = split(chosen, source)
  proof ranges.stays_clear(chosen, forbidden, fetches, source.forbidden)
  prove every position: Int {
    if ranges.holds(unmerged, position) { ranges.holds(chosen, position) }
  }

  prove every fetch in fetches { is_legal(fetch, source) } by { widening_is_exact(fetch, source) }

  proof fetches_stop_at_last_block(wanted, unmerged, runs, chosen, fetches, source)

  proof cut_from_left_cannot_be_joined(fetches, source)
  fetches
}

// Each request's outcome, with no pieces yet, and the whole blocks of those that aren't refused.
data Screened { outcomes: List<Outcome>, needed: List<Range> }

// Refuses requests, or the whole plan. `forbidden` is the source's forbidden regions, merged.
fn screen(wanted: [Range], forbidden: [Range], source: Source) -> Screened fails PlanError {
  require source.max_fetch_size >= source.block_size
  proved require is_merged(forbidden, source)
  claim fails
    == (any request in wanted { cannot_be_aligned(request, source) }
      or total_splits(wanted, source) > source.max_splits)
  claim never (fails :no_block_fits)
  claim if fails :too_far(index) { is_first_too_far(index, wanted, source) }
  claim if fails :too_many_splits(index) { is_first_over_limit(index, wanted, source) }
  claim if succeeds { are_screened(result.outcomes, wanted, source) }
  claim if succeeds { are_needed(result.needed, wanted, source) }
  claim if succeeds {
    groups.total_price(result.needed, source.prices())
      == wanted.sum(request => cost_alone(request, source))
  }

  longest = source.prices().longest
  var needed = List<Range>(), outcomes = List<Outcome>()
  var splits_left = source.max_splits, first_over: Size? = none
  for index, request in wanted {
    invariant outcomes.size == index
    invariant groups.total_price(needed, source.prices())
      == wanted[..index].sum(earlier => cost_alone(earlier, source))
    invariant every blocks in needed { is_needed(blocks, wanted, source) }
    invariant ranges.all_clear(needed, source.forbidden) and all_aligned(needed, source)
    invariant every i in 0..index { is_screened(outcomes[i], wanted[i], source) }
    invariant every i in 0..index {
      outcomes[i] is not :pieces(_)
        or any blocks in needed { is_widening(blocks, wanted[i], source) }
    }

    invariant if first_over is some(over) {
      over < index
        and total_splits(wanted[..over], source) <= source.max_splits
        and total_splits(wanted[..over + 1], source) > source.max_splits
        and total_splits(wanted[..index], source) > source.max_splits
    } else {
      splits_left >= 0 and splits_left == source.max_splits - total_splits(wanted[..index], source)
    }

    proof widening_is_exact(request, source)
    proof alone_costs_its_price(request, source)
    proof splits_follow_from_size(request, source)
    blocks = ranges.whole_blocks(request, source.block_size)
    if refusal(request, blocks, forbidden, source) is some(refused) {
      outcomes.push(refused)
    } else if blocks.end % source.block_size != 0 {
      fail :too_far(index)
    } else {
      outcomes.push(:pieces([]))
      needed.push(blocks)
      if first_over is none {
        splits_left -= splits_of(blocks, longest)
        if splits_left < 0 { first_over = index }
      }
    }
  }

  // This waits for the loop's end, since a later request may be too far. It has to come before any
  // work that grows with the requests' sizes.
  if first_over is some(index) { fail :too_many_splits(index) }

  Screened { outcomes, needed }
}

// Why a request with these whole blocks is refused, if it is.
fn refusal(request: Range, blocks: Range, forbidden: [Range], source: Source) -> Outcome? {
  proved require is_merged(forbidden, source)
  proved require blocks.start == ranges.blocks_start(request, source.block_size)
    and blocks.end == min(ranges.blocks_end(request, source.block_size), Int.max_value())
  claim (result is not none) == is_refused(request, source)
  claim if result is some(refused) { is_screened(refused, request, source) }

  // Whole blocks include a forbidden one exactly when they overlap a forbidden region.
  proof widening_is_exact(request, source)
  proof ranges.equally_clear(forbidden, source.forbidden, blocks)
  if ranges.overlaps_any(forbidden, blocks) { return :forbidden }
  if source.size is some(size) and request.end > size and not request.is_empty() {
    return :past_end
  }

  none
}

// Fills in the pieces of each request that isn't refused.
fn with_pieces(
  take outcomes: List<Outcome>,
  wanted: [Range],
  fetches: [Range],
  successors: [Size],
) -> List<Outcome> {
  proved require outcomes.size == wanted.size and can_be_cut(fetches, successors)
  proved require every index, request in wanted {
    outcomes[index] is not :pieces(_)
      or every position in request.start..request.end { ranges.holds(fetches, position) }
  }

  claim result.size == wanted.size and every index, request in wanted {
    is_filled_in(result[index], (old outcomes)[index], request, fetches)
  }

  for index, request in wanted {
    if outcomes[index] is :pieces(_) {
      outcomes[index] = :pieces(pieces_of(request, fetches, successors))
    }
  }

  outcomes
}

fn Source.prices(self) -> groups.Prices {
  require @max_fetch_size >= @block_size

  longest = @max_fetch_size / @block_size * @block_size
  groups.Prices { per_fetch: @cost_per_fetch, per_unit: @cost_per_unit, longest }
}

// How many fetches these whole blocks need after the first.
fn splits_of(blocks: Range, longest: Int) -> Int {
  require longest > 0

  if blocks.size() <= longest { 0 } else { blocks.size().ceil_div(longest) - 1 }
}

// Splits each group into as few fetches as possible, from the left.
fn split(chosen: [Range], source: Source) -> List<Range> {
  require source.max_fetch_size >= source.block_size
  proved require all_aligned(chosen, source)
  claim all_aligned(result, source)
  claim if ranges.are_runs(chosen) { are_in_order(result) and are_cut_from_left(result, source) }
  claim if groups.are_chained(chosen, source.prices()) { start_in_order(result) }
  claim every stretch: Stretch {
    if is_mark(stretch) and groups.is_served(stretch, chosen, source.prices()) {
      ranges.is_inside_one(stretch.range, result)
    }
  }

  claim total_cost(result, source) == groups.total_price(chosen, source.prices())
  claim ranges.total_size(result) == ranges.total_size(chosen)
  claim every fetch in result { 0 < fetch.size() <= source.max_fetch_size }
  claim every position: Int {
    ranges.holds(result, position) == ranges.holds(chosen, position)
  }

  longest = source.prices().longest
  var fetches = List<Range>()
  for index, group in chosen {
    invariant total_cost(fetches, source) == groups.total_price(chosen[..index], source.prices())
    invariant ranges.total_size(fetches) == ranges.total_size(chosen[..index])
    invariant all_aligned(fetches, source)
    invariant if ranges.are_runs(chosen) {
      are_in_order(fetches) and are_cut_from_left(fetches, source)
    }

    invariant if groups.are_chained(chosen, source.prices()) {
      start_in_order(fetches)
        and (index == chosen.size or all_start_by(fetches, chosen[index].start))
    }

    invariant every stretch: Stretch {
      if is_mark(stretch) and groups.is_served(stretch, chosen[..index], source.prices()) {
        ranges.is_inside_one(stretch.range, fetches)
      }
    }

    var start = group.start
    while start < group.end {
      invariant total_cost(fetches, source) + groups.price(start, group.end, source.prices())
        == groups.total_price(chosen[..index + 1], source.prices())
      invariant ranges.total_size(fetches) + (group.end - start)
        == ranges.total_size(chosen[..index + 1])
      invariant every fetch in fetches { 0 < fetch.size() <= longest }
      invariant start == group.end or start % longest == group.start % longest
      invariant if ranges.are_runs(chosen) {
        every fetch in fetches { fetch.end <= start }
      }

      invariant if ranges.are_runs(chosen)
          and fetches.last() is some(last)
          and last.end == start < group.end {
        is_full(last, source)
      }

      invariant if groups.are_chained(chosen, source.prices()) {
        all_start_by(fetches, start)
          and (index + 1 == chosen.size or all_start_by(fetches, chosen[index + 1].start))
      }

      invariant every stretch: Stretch {
        if is_mark(stretch)
            and stretch.range.start < start
            and groups.serves(group, stretch, source.prices()) {
          ranges.is_inside_one(stretch.range, fetches)
        }
      }

      invariant every position: Int {
        ranges.holds(fetches, position)
          == (ranges.holds(chosen[..index], position) or group.start <= position < start)
      }

      decreases group.end - start

      end = start + min(longest, group.end - start)
      prove (start + longest) % source.block_size == 0
      prove every stretch: Stretch {
        if is_mark(stretch) and groups.serves(group, stretch, source.prices()) {
          not stretch.range.start < end < stretch.range.end
        }
      } by {
        if stretch.range.start < end < stretch.range.end {
          groups.is_a_cut(group.start, end, stretch.range.start, stretch.range.end, source.prices())
        }
      }

      proof first_fetch_price(start, group.end, source.prices())
      fetches.push(Range { start, end })
      start = end
    }
  }

  fetches
}

// Cuts a request out of fetches that cover it. `successors` is what `successors_of` returns for
// them, and may be left empty if none overlap.
fn pieces_of(request: Range, fetches: [Range], successors: [Size]) -> List<Piece> {
  proved require can_be_cut(fetches, successors)
  proved require every position in request.start..request.end { ranges.holds(fetches, position) }
  claim make_up(result, request.start, request.end, fetches)

  var pieces = List<Piece>(), start = request.start
  var index = fetches.partition_point(fetch => fetch.start <= request.start) - 1
  while start < request.end {
    // `index` is the last fetch that starts by `start`, so it's the last that holds it.
    invariant if start < request.end {
      every i, fetch in fetches { (i <= index) == (fetch.start <= start) }
    }

    invariant request.start <= start <= request.end
      and make_up(pieces, request.start, start, fetches)
    invariant if pieces.last() is some(last) and start < request.end {
      last.fetch < index and last.end == size_of(fetches[last.fetch])
    }

    decreases request.end - start

    fetch = fetches[index]
    end = min(request.end, fetch.end)
    pieces.push(Piece { fetch: index, start: start - fetch.start, end: end - fetch.start })
    start = end
    index = if successors.is_empty() { index + 1 } else { successors[index] }
  }

  pieces
}

fn cost_of(fetches: [Range], source: Source) -> i128 {
  proved require total_cost(fetches, source) <= i128.max_value()
  claim result == total_cost(fetches, source)

  proof cost_follows_from_size(fetches, source)
  units = fetches.sum(fetch => i128(fetch.size()))
  i128(source.cost_per_fetch) * i128(fetches.size) + i128(source.cost_per_unit) * units
}

// The number in a case is the index of the fetch that's at fault.
pub type RebuildError =
  | forbidden         // The request touches a forbidden block, so it has no pieces.
  | incomplete(Size)  // A fetch's answer is missing, or stops before the end of a piece.
  | too_long(Size)    // An answer is larger than its fetch, as when a server sends the whole file.
  | past_end          // The request ends after the source's `size`, so it has no pieces.
  | too_many_answers  // There are more answers than fetches, so any of them may be out of place.
  | too_large         // The request is marked and fits in no fetch, so it has no pieces.

RebuildError is Shown {
  fn text(self) -> Text {
    match self {
      :forbidden => "the request touches a forbidden block"
      :incomplete(fetch) => "fetch {fetch} returned less than the request needs"
      :too_long(fetch) => "fetch {fetch} returned more than was asked for"
      :past_end => "the request runs past the end of the source"
      :too_many_answers => "there are more answers than fetches"
      :too_large => "the request is marked as whole, and doesn't fit in one fetch"
    }
  }
}

// Joins the pieces of the request with this index. `answers` holds what each fetch returned, in the
// order of `fetches`. An answer may be short, as at the end of a file, if the pieces are all there.
pub fn Plan.rebuild<T: Copy + Owned>(self, request: Size, answers: [List<T>]) -> List<T>
    fails RebuildError {
  require request < @outcomes.size
  claim terminates
  claim never panics
  claim succeeds
    == (@outcomes[request] is :pieces(all)
      and answers.size <= @fetches.size
      and every piece in all { has_arrived(piece, answers, @fetches) })
  claim if succeeds and @outcomes[request] is :pieces(all) {
    identical(result, cut_out(all, answers))
  }

  // A refusal is reported first, and then a surplus of answers.
  claim (fails :forbidden) == (@outcomes[request] is :forbidden)
  claim (fails :past_end) == (@outcomes[request] is :past_end)
  claim (fails :too_large) == (@outcomes[request] is :too_large)
  claim (fails :too_many_answers)
    == (@outcomes[request] is :pieces(_) and answers.size > @fetches.size)

  // Any other failure names the fetch of the first piece that hasn't arrived, and its fault.
  claim if fails :incomplete(fetch) {
    first_at_fault(@outcomes[request], answers, @fetches) is some(piece)
      and piece.fetch == fetch
      and (fetch >= answers.size or answers[fetch].size < piece.end)
  }

  claim if fails :too_long(fetch) {
    first_at_fault(@outcomes[request], answers, @fetches) is some(piece)
      and piece.fetch == fetch
      and fetch < answers.size
      and answers[fetch].size > size_of(@fetches[fetch])
  }

  pieces = match @outcomes[request] {
    :pieces(list) => list[..]
    :forbidden => fail :forbidden
    :past_end => fail :past_end
    :too_large => fail :too_large
  }

  if answers.size > @fetches.size { fail :too_many_answers }

  var joined = List<T>()
  for piece in pieces {
    answer = answers.get(piece.fetch) else fail :incomplete(piece.fetch)
    if answer.size < piece.end { fail :incomplete(piece.fetch) }
    if answer.size > @fetches[piece.fetch].size() { fail :too_long(piece.fetch) }

    // Plan's claim rules this out. But a caller's release has to prove the range below for its own
    // type of unit, and doesn't use the package's claims for that.
    if not 0 <= piece.start <= piece.end { panic("a plan's pieces aren't negative or backward") }
    joined.extend(answer[piece.start..piece.end])
  }

  joined
}
