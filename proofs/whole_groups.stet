// Why the groups that cut no whole stretch are the cheapest, and of those read the fewest units.
part of groups

// Whether the stretches from `first` to `last` are allowed to be a group.
spec fn may_group(
  row: [Stretch],
  first: Int,
  last: Int,
  forbidden: [Range],
  prices: Prices,
) -> Bool {
  opaque
  0 <= first <= last < row.size
    and ranges.is_clear(forbidden, row[first].range.start, row[last].range.end)
    and every i in first..last + 1 {
      not (row[i].is_whole
        and has_cut(row[first].range.start, row[i].range.start, row[i].range.end, prices))
    }
}

// The bill for the cheapest cover of the stretches before `first`, and a group from it up to `end`.
spec fn bill_via(covers: [Cover], row: [Stretch], first: Int, end: Int, prices: Prices) -> Bill {
  bill_before(covers, first).plus(bill(row.get(first)?.range.start else 0, end, prices))
}

// Whether a cover's last group is allowed, its score is right, and no other start would be better.
spec fn is_cheapest_whole(
  covers: [Cover],
  last: Int,
  row: [Stretch],
  forbidden: [Range],
  prices: Prices,
) -> Bool {
  if not 0 <= last < covers.size <= row.size { return false }
  first = covers[last].first
  own = bill_of(covers[last].score)
  end = row[last].range.end

  first <= last
    and may_group(row, first, last, forbidden, prices)
    and own == bill_via(covers, row, first, end, prices)
    and every other in 0..=last {
      if may_group(row, other, last, forbidden, prices) {
        own.is_at_most(bill_via(covers, row, other, end, prices))
      }
    }
}

spec fn are_cheapest_whole(
  covers: [Cover],
  row: [Stretch],
  forbidden: [Range],
  prices: Prices,
) -> Bool {
  every last in 0..covers.size { is_cheapest_whole(covers, last, row, forbidden, prices) }
}

// Whether every way to cover one more stretch costs more than the largest i128.
spec fn overflows_next(
  covers: [Cover],
  row: [Stretch],
  forbidden: [Range],
  prices: Prices,
) -> Bool {
  covers.size < row.size and every first in 0..=covers.size {
    if may_group(row, first, covers.size, forbidden, prices) {
      bill_via(covers, row, first, row[covers.size].range.end, prices).cost > i128.max_value()
    }
  }
}

// Whether each offer stands for a group from the stretch with its index.
spec fn are_offers(offers: [Offer], covers: [Cover], row: [Stretch], prices: Prices) -> Bool {
  offers.size <= row.size and every i, offer in offers {
    offer.id == i
      and is_start(offer, row[i].range.start, bill_before(covers, i), prices)
      and bill_before(covers, i).cost >= 0
      and 0 <= bill_before(covers, i).units <= i * Int.max_value()
  }
}

spec fn has_few_units(offer: Offer) -> Bool { offer.score.units <= 1 << 120 }

// Whether the tournament has only offers from which a group may run to the last offer's stretch,
// and a match for each of those.
spec fn are_allowed_starts(
  starts: Tournament,
  offers: [Offer],
  row: [Stretch],
  forbidden: [Range],
  prices: Prices,
) -> Bool {
  last = offers.size - 1
  (every i, offer in offers {
    if may_group(row, i, last, forbidden, prices) { starts.can_match(offer) }
  })
    and every offer: Offer {
      if starts.has(offer) {
        offer.id <= last
          and offers[offer.id] == offer
          and may_group(row, offer.id, last, forbidden, prices)
      }
    }
}

spec fn is_gap_clear(row: [Stretch], index: Int, forbidden: [Range]) -> Bool {
  0 < index < row.size
    and ranges.is_clear(forbidden, row[index - 1].range.end, row[index].range.start)
}

// Whether a position inside the range, other than its start, has this phase.
spec fn is_cut_phase(key: Int, range: Range, prices: Prices) -> Bool {
  phase = range.start % prices.longest
  phase < key < phase + range.size() or key < phase + range.size() - prices.longest
}

proof fn cuts_follow_from_phase(origin: Int, range: Range, prices: Prices) {
  require origin >= 0 and range.size() <= prices.longest

  spec key = origin % prices.longest
  claim has_cut(origin, range.start, range.end, prices) == is_cut_phase(key, range, prices)

  if is_cut_phase(key, range, prices) {
    phase = range.start % prices.longest
    step = if key > phase { key - phase } else { key + prices.longest - phase }
    is_a_cut(origin, range.start + step, range.start, range.end, prices)
  }
}

pub proof fn is_a_cut(origin: Int, cut: Int, start: Int, end: Int, prices: Prices) {
  require start < cut < end and cut % prices.longest == origin % prices.longest
  claim has_cut(origin, start, end, prices)
}

// A group may take in one more stretch if the gap before it is clear, and it wouldn't be cut.
proof fn group_goes_on(row: [Stretch], first: Int, last: Int, forbidden: [Range], prices: Prices) {
  require can_be_covered(row, forbidden, prices) and 0 <= first <= last < row.size

  spec key = row[first].range.start % prices.longest
  claim may_group(row, first, last, forbidden, prices)
    == ((first == last
        or (may_group(row, first, last - 1, forbidden, prices)
          and is_gap_clear(row, last, forbidden)))
      and not (row[last].is_whole and is_cut_phase(key, row[last].range, prices)))

  if row[last].is_whole {
    cuts_follow_from_phase(row[first].range.start, row[last].range, prices)
  }
}

proof fn group_serves(
  row: [Stretch],
  first: Int,
  last: Int,
  group: Range,
  forbidden: [Range],
  prices: Prices,
) {
  require stretches.is_row(row)
    and 0 <= first <= last < row.size
    and may_group(row, first, last, forbidden, prices)
  require group.start == row[first].range.start and group.end == row[last].range.end
  claim ranges.is_clear(forbidden, group.start, group.end)
  claim every i in first..last + 1 { serves(group, row[i], prices) }
  claim if last + 1 < row.size {
    not has_cut(group.start, row[last + 1].range.start, group.end, prices)
  }
}

proof fn groups_serve_row(
  groups: [Range],
  covers: [Cover],
  row: [Stretch],
  forbidden: [Range],
  prices: Prices,
) {
  spec covered = row.map(stretch => stretch.range)

  require covers.size == row.size and are_cheapest_whole(covers, row, forbidden, prices)
  require stretches.is_row(row) and follow_covers(groups, covers, covered)

  claim are_groups_of(groups, row, forbidden) and are_chained(groups, prices)
  claim every stretch in row { is_served(stretch, groups, prices) }

  prove every group in groups {
    every last in 0..row.size {
      if is_last_group(group, last, covers, covered) {
        ranges.is_clear(forbidden, group.start, group.end)
          and (every i in covers[last].first..last + 1 { serves(group, row[i], prices) })
          and (last + 1 == row.size
            or not has_cut(group.start, row[last + 1].range.start, group.end, prices))
      }
    }
  } by {
    group_serves(row, covers[last].first, last, group, forbidden, prices)
  }
}

proof fn earlier_whole_covers_stay(
  before: [Cover],
  after: [Cover],
  offers: [Offer],
  row: [Stretch],
  forbidden: [Range],
  prices: Prices,
) {
  require after.size == before.size + 1
    and after[..before.size] == before
    and offers.size == after.size
  require are_cheapest_whole(before, row, forbidden, prices)
    and are_offers(offers, before, row, prices)
  require is_cheapest_whole(after, before.size, row, forbidden, prices)
  claim are_cheapest_whole(after, row, forbidden, prices) and are_offers(offers, after, row, prices)
}

// Whether some allowed group for stretch `last`, read up to `end`, has a bill within the limit.
spec fn is_reached(
  covers: [Cover],
  row: [Stretch],
  forbidden: [Range],
  prices: Prices,
  last: Int,
  end: Int,
  limit: Bill,
) -> Bool {
  any first in 0..=last {
    may_group(row, first, last, forbidden, prices)
      and bill_via(covers, row, first, end, prices).is_at_most(limit)
  }
}

// Whether `end` is the end of stretch `last`, or is in one that may be cut.
spec fn may_stop(row: [Stretch], last: Int, end: Int) -> Bool {
  0 <= last < row.size
    and row[last].range.start < end <= row[last].range.end
    and (not row[last].is_whole or end == row[last].range.end)
}

// A group may run on to `last` if all that it takes in after `near` is between two of its cuts.
proof fn group_runs_on(
  row: [Stretch],
  forbidden: [Range],
  prices: Prices,
  first: Int,
  near: Int,
  cut: Int,
  last: Int,
  end: Int,
) {
  require can_be_covered(row, forbidden, prices) and may_stop(row, last, end)
  require 0 <= first <= near <= last
    and 0 <= cut <= row[near].range.start
    and end <= cut + prices.longest
  require cut % prices.longest == row[first].range.start % prices.longest
  require ranges.is_clear(forbidden, cut, end)
  require if first == near {
    cut == row[first].range.start
  } else {
    may_group(row, first, near - 1, forbidden, prices) and cut <= row[near - 1].range.end
  }

  claim may_group(row, first, last, forbidden, prices)
}

// The first cut of a group from `origin` that isn't before the position.
spec fn next_cut(origin: Int, position: Int, prices: Prices) -> Int {
  opaque

  require 0 <= origin <= position
  claim position <= result < position + prices.longest
  claim result % prices.longest == origin % prices.longest

  origin + (position - origin).ceil_div(prices.longest) * prices.longest
}

// Reading on to `middle` takes no more fetches, so that and a fetch from `next` cost no more than a
// fetch from `position` does.
proof fn reading_on_is_no_dearer(
  origin: Int,
  position: Int,
  middle: Int,
  next: Int,
  end: Int,
  prices: Prices,
) {
  require 0 <= origin <= position <= middle <= next < end <= position + prices.longest
  require middle <= next_cut(origin, position, prices)
  claim price(origin, middle, prices) + price(next, end, prices)
    <= price(origin, position, prices) + price(position, end, prices)
}

// A rival's fetch from `position` starts inside stretch `near`, which we've read up to there. If
// our group's next cut is in that stretch too, the group can go on. Otherwise it finishes that
// stretch with no more fetches, and a new group starts at the next one.
proof fn match_from_inside(
  covers: [Cover],
  row: [Stretch],
  forbidden: [Range],
  prices: Prices,
  near: Int,
  position: Int,
  last: Int,
  end: Int,
  paid: Bill,
) {
  require can_be_covered(row, forbidden, prices) and may_stop(row, last, end)
  require last <= covers.size and are_cheapest_whole(covers, row, forbidden, prices)
  require 0 <= near <= last and not row[near].is_whole
  require row[near].range.start < position < row[near].range.end
  require position < end <= position + prices.longest and ranges.is_clear(forbidden, position, end)
  require is_reached(covers, row, forbidden, prices, near, position, paid)

  spec limit = paid.plus(bill(position, end, prices))
  claim is_reached(covers, row, forbidden, prices, last, end, limit)

  prove every first in 0..=near {
    if may_group(row, first, near, forbidden, prices)
        and bill_via(covers, row, first, position, prices).is_at_most(paid) {
      is_reached(covers, row, forbidden, prices, last, end, limit)
    }
  } by {
    origin = row[first].range.start
    cut = next_cut(origin, position, prices)
    if near == last or cut <= row[near].range.end {
      if near < last {
        group_runs_on(row, forbidden, prices, first, near + 1, cut, last, end)
      }

      joining_costs_no_more(origin, position, end, prices)
    } else {
      next = row[near + 1].range.start
      group_runs_on(row, forbidden, prices, near + 1, near + 1, next, last, end)
      reading_on_is_no_dearer(origin, position, row[near].range.end, next, end, prices)
      prove is_cheapest_whole(covers, near, row, forbidden, prices)
    }
  }
}

// A rival's fetch from `position` starts by stretch `near`, so a group from that one does as well.
proof fn match_from_before(
  covers: [Cover],
  row: [Stretch],
  forbidden: [Range],
  prices: Prices,
  near: Int,
  position: Int,
  last: Int,
  end: Int,
  paid: Bill,
) {
  require can_be_covered(row, forbidden, prices) and may_stop(row, last, end)
  require 0 <= near <= last and position <= row[near].range.start
  require end <= position + prices.longest and ranges.is_clear(forbidden, position, end)
  require bill_before(covers, near).is_at_most(paid)

  spec limit = paid.plus(bill(position, end, prices))
  claim is_reached(covers, row, forbidden, prices, last, end, limit)
}

proof fn billed_includes(groups: [Range], index: Int, end: Int, position: Int, prices: Prices) {
  require 0 <= index < groups.size and groups[index].start < position

  spec start = groups[index].start

  require start <= end <= groups[index].end

  claim billed_before(groups, start, prices)
    .plus(bill(start, end, prices))
    .is_at_most(billed_before(groups, position, prices))

  paid_includes(groups, index, position, prices)
}

// A rival's fetches that start before `position` hold all up to `end`, in stretch `last`. Take the
// one that holds the last of that. By induction we reach its start for no more than the rival paid,
// and from there one more fetch of ours does all that it does.
proof fn keep_up_with(
  covers: [Cover],
  row: [Stretch],
  forbidden: [Range],
  prices: Prices,
  others: [Range],
  last: Int,
  end: Int,
  position: Int,
) {
  require can_be_covered(row, forbidden, prices) and may_stop(row, last, end)
  require last <= covers.size and are_cheapest_whole(covers, row, forbidden, prices)
  require is_whole_cover(others, row, forbidden, prices)
  require every other in others { other.end - other.start <= prices.longest }

  spec held = if row[last].is_whole { row[last].range.start } else { end - 1 }

  require held < position

  claim is_reached(
    covers,
    row,
    forbidden,
    prices,
    last,
    end,
    billed_before(others, position, prices),
  )

  decreases position

  prove stretches.holds(row, end - 1)
  if others.find_where(other => other.start <= held and end <= other.end) is some(index) {
    start = others[index].start
    paid = billed_before(others, start, prices)
    if row.find_where(stretch => is_unfinished(stretch, start)) is some(near) {
      if row[near].range.start < start {
        keep_up_with(covers, row, forbidden, prices, others, near, start, start)
        match_from_inside(covers, row, forbidden, prices, near, start, last, end, paid)
      } else {
        if near > 0 {
          keep_up_with(
            covers,
            row,
            forbidden,
            prices,
            others,
            near - 1,
            row[near - 1].range.end,
            start,
          )
        }

        paid_grows(others, start, start, prices)
        match_from_before(covers, row, forbidden, prices, near, start, last, end, paid)
      }
    }

    billed_includes(others, index, end, position, prices)
  }
}

// Whether a fetch from this position could be of use to the stretch.
spec fn is_unfinished(stretch: Stretch, position: Int) -> Bool {
  if stretch.is_whole { position <= stretch.range.start } else { position < stretch.range.end }
}

// A rival's group that takes several fetches can be cut into them, for the same bill.
proof fn keep_up_with_groups(
  covers: [Cover],
  row: [Stretch],
  forbidden: [Range],
  prices: Prices,
  others: [Range],
  last: Int,
) {
  require can_be_covered(row, forbidden, prices) and 0 <= last < row.size
  require last <= covers.size and are_cheapest_whole(covers, row, forbidden, prices)
  require is_whole_cover(others, row, forbidden, prices)

  spec end = row[last].range.end
  claim is_reached(covers, row, forbidden, prices, last, end, total_bill(others, prices))

  decreases others.sum(other => max(other.end - other.start - prices.longest, 0))

  if others.find_where(other => other.end - other.start > prices.longest) is some(index) {
    group = others[index]
    cut = group.start + prices.longest
    shorter = others.with_item_at(index, Range { start: group.start, end: cut })
      + [Range { start: cut, end: group.end }]
    cutting_keeps_cover(others, shorter, index, row, forbidden, prices)
    prove price(group.start, group.end, prices)
      == price(group.start, cut, prices) + price(cut, group.end, prices)
    prove total_bill(shorter, prices) == total_bill(others, prices)
    keep_up_with_groups(covers, row, forbidden, prices, shorter, last)
  } else {
    keep_up_with(covers, row, forbidden, prices, others, last, end, end)
    paid_grows(others, end, end, prices)
  }
}

proof fn cutting_keeps_cover(
  others: [Range],
  shorter: [Range],
  index: Int,
  row: [Stretch],
  forbidden: [Range],
  prices: Prices,
) {
  require is_whole_cover(others, row, forbidden, prices)
  require 0 <= index < others.size and shorter.size == others.size + 1
  require others[index].end - others[index].start > prices.longest
  require every i, other in others { i == index or shorter[i] == other }
  require shorter[index].start == others[index].start
    and shorter[index].end == shorter[others.size].start
    and shorter[others.size].end == others[index].end
  claim is_whole_cover(shorter, row, forbidden, prices)
}

proof fn no_whole_cover_is_cheaper(
  covers: [Cover],
  row: [Stretch],
  forbidden: [Range],
  prices: Prices,
  others: [Range],
) {
  require can_be_covered(row, forbidden, prices)
    and are_cheapest_whole(covers, row, forbidden, prices)
  require covers.size == row.size or overflows_next(covers, row, forbidden, prices)
  require is_whole_cover(others, row, forbidden, prices)
  claim if covers.size == row.size {
    bill_before(covers, row.size).is_at_most(total_bill(others, prices))
  } else {
    total_price(others, prices) > i128.max_value()
  }

  if row.size > 0 {
    keep_up_with_groups(covers, row, forbidden, prices, others, min(covers.size, row.size - 1))
  }
}
