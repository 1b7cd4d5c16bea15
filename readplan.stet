// Combines many small wanted ranges into the cheapest set of larger fetches, and says which pieces
// to cut from those to get each range back.
//
// Positions and sizes are counted in units, which may be bytes, rows, registers or anything else.

pub module

import ./groups
import ./ranges

// The positions from `start` up to, but not including, `end`.
pub type Range = ranges.Range

// What a source charges, and which fetches it accepts. The two costs may be in any currency, such
// as nanoseconds, as long as it's the same one.
pub data Source {
  cost_per_fetch: Int where it >= 0,
  cost_per_unit: Int where it >= 0,
  block_size: Int where it >= 1 = 1,  // Every fetch starts and ends at a multiple of this.
  max_fetch_size: Int where it >= 1 = Int.max_value(),
  forbidden: List<Range> = [],  // No block that has a position in one of these is fetched.
}

// The units from `start` up to `end` of what the fetch with the index `fetch` returns. They're
// counted from the start of that fetch, and not of the source.
pub data Piece { fetch: Size, start: Int, end: Int }

// What became of a request: either the pieces that make it up, in order, or the news that it
// touches a forbidden block.
pub type Outcome = pieces(List<Piece>) | forbidden

pub type Plan {
  pub readonly fetches: List<Range>,     // These are in order, and don't overlap.
  pub readonly outcomes: List<Outcome>,  // There's one for each request, in the same order.
  pub readonly cost: i128,               // An Int couldn't hold every product of a size and a cost.
}

pub type PlanError =
  | no_block_fits  // The maximum fetch size is less than the block size.
  | too_far(Size)  // The last block of the request with this index ends past the largest Int.

PlanError is Shown {
  fn text(self) -> Text {
    match self {
      :no_block_fits => "max_fetch_size is less than block_size"
      :too_far(request) => "the last block of request {request} ends past the largest Int"
    }
  }
}

// Plans the cheapest fetches for the wanted ranges, which may be in any order, overlap or be empty.
// Of equally cheap plans, it returns one that reads the fewest units.
pub fn plan(wanted: [Range], source: Source) -> Plan fails PlanError {
  if source.max_fetch_size < source.block_size { fail :no_block_fits }
  longest = source.max_fetch_size / source.block_size * source.block_size
  forbidden = ranges.merged(source.forbidden)

  // Whole blocks include a forbidden one exactly when they overlap a forbidden region.
  var needed = List<Range>(), outcomes = List<Outcome>()
  for index, request in wanted {
    invariant ranges.all_clear(needed, forbidden)

    blocks = ranges.whole_blocks(request, source.block_size) else fail :too_far(index)
    if ranges.overlaps_any(forbidden, blocks) {
      outcomes.push(:forbidden)
    } else {
      outcomes.push(:pieces([]))
      needed.push(blocks)
    }
  }

  prices = groups.Prices {
    per_fetch: source.cost_per_fetch,
    per_unit: source.cost_per_unit,
    longest,
  }

  spec unmerged = needed
  runs = ranges.merged(needed)
  proof ranges.stays_clear(unmerged, forbidden, runs, forbidden)

  var fetches = List<Range>()
  for group in groups.cheapest(runs, forbidden, prices) {
    add_fetches(edit fetches, group, longest)
  }

  for index, request in wanted {
    if outcomes[index] is :pieces(_) { outcomes[index] = :pieces(pieces_of(request, fetches)) }
  }

  Plan { fetches, outcomes, cost: cost_of(fetches, source) }
}

// Covers a range with as few fetches as possible.
fn add_fetches(edit fetches: List<Range>, range: Range, longest: Int) {
  var start = range.start
  while start < range.end {
    end = start + min(longest, range.end - start)
    fetches.push(Range { start, end })
    start = end
  }
}

// Cuts a request out of fetches that cover it.
fn pieces_of(request: Range, fetches: [Range]) -> List<Piece> {
  var pieces = List<Piece>(), start = request.start
  var index = fetches.partition_point(fetch => fetch.end <= request.start)
  while start < request.end {
    fetch = fetches[index]
    end = min(request.end, fetch.end)
    pieces.push(Piece { fetch: index, start: start - fetch.start, end: end - fetch.start })
    start = end
    index += 1
  }

  pieces
}

fn cost_of(fetches: [Range], source: Source) -> i128 {
  units = fetches.sum(fetch => fetch.size())
  i128(source.cost_per_fetch) * i128(fetches.size) + i128(source.cost_per_unit) * i128(units)
}

// The number in a case is the index of the fetch that's at fault.
pub type RebuildError =
  | forbidden         // The request touches a forbidden block, so it has no pieces.
  | incomplete(Size)  // A fetch's answer is missing, or stops before the end of a piece.
  | too_long(Size)    // An answer is larger than its fetch, as when a server sends the whole file.

RebuildError is Shown {
  fn text(self) -> Text {
    match self {
      :forbidden => "the request touches a forbidden block"
      :incomplete(fetch) => "fetch {fetch} returned less than the request needs"
      :too_long(fetch) => "fetch {fetch} returned more than was asked for"
    }
  }
}

// Joins the pieces of the request with this index. `answers` holds what each fetch returned, in the
// order of `fetches`. An answer may be short, as at the end of a file, if the pieces are all there.
pub fn Plan.rebuild<T: Copy + Owned>(self, request: Size, answers: [List<T>]) -> List<T>
    fails RebuildError {
  require request < @outcomes.size

  :pieces(pieces) = @outcomes[request] else fail :forbidden
  var joined = List<T>()
  for piece in pieces {
    answer = answers.get(piece.fetch) else fail :incomplete(piece.fetch)
    if answer.size < piece.end { fail :incomplete(piece.fetch) }
    if answer.size > @fetches[piece.fetch].size() { fail :too_long(piece.fetch) }
    joined.extend(answer[piece.start..piece.end])
  }

  joined
}
