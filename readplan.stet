// Combines many small wanted ranges into the cheapest set of larger fetches, and says which pieces
// to cut from those to get each range back.
//
// Positions and sizes are counted in units, which may be bytes, rows, registers or anything else.

pub module

must only panic explicitly

import sorted
import ./groups
import ./ranges
import ./stretches { Stretch }

part marked, screening, fetches, even_cuts, pieces, rebuild
part rules, even_cut_rules
part proofs/screening, proofs/fetches, proofs/pieces, proofs/marked
part proofs/even_cuts/shares, proofs/even_cuts/moved_cuts, proofs/even_cuts/chains
part proofs/even_cuts/without_marks, proofs/even_cuts/with_marks

// The positions from `start` up to, but not including, `end`.
pub type Range = ranges.Range

// Unlike a Size, this goes up to the largest Int, as a Range's end does.
pub type Position = Int where it >= 0

// What a source charges, and which fetches it accepts. The two costs may be in any currency, such
// as nanoseconds, as long as it's the same one.
pub data Source {
  cost_per_fetch: Int where it >= 0,
  cost_per_unit: Int where it >= 0,
  block_size: Int where it >= 1 = 1,  // Every fetch starts and ends at a multiple of this.
  max_fetch_size: Int where it >= 1 = Int.max_value(),
  forbidden: List<Range> = [],  // No block that has a position in one of these is fetched.
  size: Position? = none,       // If this is given, a request that ends after it is refused.

  // The most splits that the requests may have in all, which limits a plan's memory. A request's
  // splits are the fetches that it would need if it were wanted alone, less one.
  max_splits: Int where it >= 0 = 10_000_000,

  // Whether fetches that follow one another share their blocks equally, and aren't cut from the
  // left. This never changes the cost, the number of fetches or the units that are read.
  even_cuts: Bool = false,
}

// The units from `start` up to `end` of what the fetch with the index `fetch` returns. They're
// counted from the start of that fetch, and not of the source.
pub data Piece { fetch: Size, start: Int, end: Int }

// What became of a request: either the pieces that make it up, in order, or why it's refused.
pub type Outcome =
  | pieces(List<Piece>)
  | forbidden  // It touches a forbidden block, wherever it ends.
  | past_end   // It isn't empty, and ends after the source's `size`.
  | too_large  // It's marked as whole, and its blocks don't fit in one fetch.

pub type Plan {
  pub readonly fetches: List<Range>,     // These are in order. Only marks can make them overlap.
  pub readonly outcomes: List<Outcome>,  // There's one for each request, in the same order.
  pub readonly cost: i128,               // An Int couldn't hold every product of a size and a cost.
}
  claim every outcome in @outcomes {
    if outcome is :pieces(pieces) {
      every piece in pieces {
        piece.fetch < @fetches.size
          and 0 <= piece.start <= piece.end <= size_of(@fetches[piece.fetch])
      }
    }
  }

// The number in a case is the index of the request that's at fault.
pub type PlanError =
  | no_block_fits          // The maximum fetch size is less than the block size.
  | too_far(Size)          // The request needs a block that ends past the largest Int.
  | too_many_splits(Size)  // The request takes the running sum of splits over `max_splits`.

PlanError is Shown {
  fn text(self) -> Text {
    match self {
      :no_block_fits => "max_fetch_size is less than block_size"
      :too_far(request) => "the last block of request {request} ends past the largest Int"
      :too_many_splits(request) => "request {request} takes the splits over max_splits"
    }
  }
}

// Plans the cheapest fetches for the wanted ranges, which may be in any order, overlap or be empty.
// Of equally cheap plans, it returns one that reads the fewest units.
pub fn plan(wanted: [Range], source: Source) -> Plan fails PlanError {
  // The exception is a SortedMap's panic at 2^48 entries, which no memory could hold.
  claim never panics except [sorted.SortedMap.count_one_more]
  claim terminates
  claim fails
    == (source.max_fetch_size < source.block_size
      or any request in wanted { cannot_be_aligned(request, source) }
      or total_splits(wanted, source) > source.max_splits)

  // A bad maximum is reported ahead of any request, and otherwise the first request at fault is.
  claim (fails :no_block_fits) == (source.max_fetch_size < source.block_size)
  claim if fails :too_far(index) { is_first_too_far(index, wanted, source) }

  // Too many splits are reported only if nothing else is wrong.
  claim if fails :too_many_splits(index) { is_first_over_limit(index, wanted, source) }

  claim if succeeds {
    are_in_order(result.fetches) and every fetch in result.fetches { is_legal(fetch, source) }
  }

  // No fetch goes beyond the source's last block.
  claim if succeeds { stop_at_last_block(result.fetches, source) }

  claim if succeeds and not source.even_cuts { are_cut_from_left(result.fetches, source) }
  claim if succeeds { cannot_be_joined(result.fetches, source) }
  claim if succeeds { keep_piece_limit(result.outcomes, wanted, source) }
  claim if succeeds { result.cost == total_cost(result.fetches, source) }
  claim if succeeds {
    result.outcomes.size == wanted.size and every index, request in wanted {
      is_right(result.outcomes[index], request, result.fetches, source)
    }
  }

  // It costs no more than fetching each request separately.
  claim if succeeds {
    result.cost <= wanted.sum(request => cost_alone(request, source))
  }

  // Its fetches would do, so the next two claims can't hold for want of a set to compare it with.
  claim if succeeds { would_serve(result.fetches, wanted, source) }

  // No other set of fetches that would do is cheaper.
  claim if succeeds {
    every others: List<Range> {
      if would_serve(others, wanted, source) { result.cost <= total_cost(others, source) }
    }
  }

  // And none that's as cheap reads fewer units.
  claim if succeeds {
    every others: List<Range> {
      if would_serve(others, wanted, source) and total_cost(others, source) == result.cost {
        ranges.total_size(result.fetches) <= ranges.total_size(others)
      }
    }
  }

  // Even cuts only move the cuts of fetches that are chosen without regard to them.
  claim if succeeds { follow_setting_without_marks(result.fetches, wanted, source) }

  if source.max_fetch_size < source.block_size { fail :no_block_fits }
  forbidden = ranges.merged(source.forbidden)
  Screened { outcomes, needed } = screen(wanted, forbidden, source)
  var fetches = fetches_from_left(needed, proof_only(wanted), forbidden, source)
  if source.even_cuts {
    spec from_left = fetches
    fetches = evened(fetches, [], source, :allow_short_pairs)
    proof evened_are_as_good(fetches, from_left, [], wanted, source)
    proof evened_stay_in_order(fetches, from_left, source)
  }

  proof cost_fits(fetches, source)
  plan_with(fetches, :next_fetch, outcomes, wanted, source)
}
