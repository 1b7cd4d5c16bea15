// Decides which requests are refused, and whether there can be a plan at all.
part of readplan

// Each request's outcome, with no pieces yet, and the whole blocks of those that aren't refused.
data Screened { outcomes: List<Outcome>, needed: List<Range> }

// Refuses requests, or the whole plan. `forbidden` is the source's forbidden regions, merged.
fn screen(wanted: [Range], forbidden: [Range], source: Source) -> Screened fails PlanError {
  require source.max_fetch_size >= source.block_size
  proved require is_merged(forbidden, source)
  claim fails
    == (any request in wanted { cannot_be_aligned(request, source) }
      or total_splits(wanted, source) > source.max_splits)
  claim never (fails :no_block_fits)
  claim if fails :too_far(index) { is_first_too_far(index, wanted, source) }
  claim if fails :too_many_splits(index) { is_first_over_limit(index, wanted, source) }
  claim if succeeds { are_screened(result.outcomes, wanted, source) }
  claim if succeeds { are_needed(result.needed, wanted, source) }
  claim if succeeds {
    groups.total_price(result.needed, source.prices())
      == wanted.sum(request => cost_alone(request, source))
  }

  longest = source.prices().longest
  var needed = List<Range>(), outcomes = List<Outcome>()
  var splits_left = source.max_splits, first_over: Size? = none
  for index, request in wanted {
    invariant outcomes.size == index
    invariant groups.total_price(needed, source.prices())
      == wanted[..index].sum(earlier => cost_alone(earlier, source))
    invariant every blocks in needed { is_needed(blocks, wanted, source) }
    invariant ranges.all_clear(needed, source.forbidden) and all_aligned(needed, source)
    invariant every i in 0..index { is_screened(outcomes[i], wanted[i], source) }
    invariant every i in 0..index {
      outcomes[i] is not :pieces(_)
        or any blocks in needed { is_widening(blocks, wanted[i], source) }
    }

    invariant if first_over is some(over) {
      over < index
        and total_splits(wanted[..over], source) <= source.max_splits
        and total_splits(wanted[..over + 1], source) > source.max_splits
        and total_splits(wanted[..index], source) > source.max_splits
    } else {
      splits_left >= 0 and splits_left == source.max_splits - total_splits(wanted[..index], source)
    }

    proof widening_is_exact(request, source)
    proof alone_costs_its_price(request, source)
    proof splits_follow_from_size(request, source)
    blocks = ranges.whole_blocks(request, source.block_size)
    if refusal(request, blocks, forbidden, source) is some(refused) {
      outcomes.push(refused)
    } else if blocks.end % source.block_size != 0 {
      fail :too_far(index)
    } else {
      outcomes.push(:pieces([]))
      needed.push(blocks)
      if first_over is none {
        splits_left -= splits_of(blocks, longest)
        if splits_left < 0 { first_over = index }
      }
    }
  }

  // This waits for the loop's end, since a later request may be too far. It has to come before any
  // work that grows with the requests' sizes.
  if first_over is some(index) { fail :too_many_splits(index) }

  Screened { outcomes, needed }
}

// Why a request with these whole blocks is refused, if it is.
fn refusal(request: Range, blocks: Range, forbidden: [Range], source: Source) -> Outcome? {
  proved require is_merged(forbidden, source)
  proved require blocks.start == ranges.blocks_start(request, source.block_size)
    and blocks.end == min(ranges.blocks_end(request, source.block_size), Int.max_value())
  claim (result is not none) == is_refused(request, source)
  claim if result is some(refused) { is_screened(refused, request, source) }

  // Whole blocks include a forbidden one exactly when they overlap a forbidden region.
  proof widening_is_exact(request, source)
  proof ranges.equally_clear(forbidden, source.forbidden, blocks)
  if ranges.overlaps_any(forbidden, blocks) { return :forbidden }
  if source.size is some(size) and request.end > size and not request.is_empty() {
    return :past_end
  }

  none
}

// How many fetches these whole blocks need after the first.
fn splits_of(blocks: Range, longest: Int) -> Int {
  require longest > 0

  if blocks.size() <= longest { 0 } else { blocks.size().ceil_div(longest) - 1 }
}
