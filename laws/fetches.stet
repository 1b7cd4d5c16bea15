// The laws about what a plan fetches. Each is stated for `plan`, and then for `plan_marked`.
part of proved

// Nobody pays or reads more for asking in another order, asking twice, asking for nothing or being
// refused.
pub proof fn only_allowed_requests_count(one: [Range], other: [Range], source: Source) {
  require adds_nothing(one, other, source) and adds_nothing(other, one, source)
  claim if readplan.plan(one, source) returns first
      and readplan.plan(other, source) returns second {
    first.cost == second.cost
      and ranges.total_size(first.fetches) == ranges.total_size(second.fetches)
  }
}

// Whether each request is empty, refused or among those that are already wanted.
spec fn adds_nothing(requests: [Range], wanted: [Range], source: Source) -> Bool {
  every request in requests {
    request.start == request.end or readplan.is_refused(request, source) or wanted.has(request)
  }
}

// Nobody pays or reads more for asking in another order, asking twice, asking for nothing or being
// refused.
pub proof fn only_allowed_marked_requests_count(one: [Request], other: [Request], source: Source) {
  require adds_no_request(one, other, source) and adds_no_request(other, one, source)
  claim if readplan.plan_marked(one, source) returns first
      and readplan.plan_marked(other, source) returns second {
    first.cost == second.cost
      and ranges.total_size(first.fetches) == ranges.total_size(second.fetches)
  }

  if readplan.plan_marked(one, source) returns first
      and readplan.plan_marked(other, source) returns second {
    serves_no_more(first.fetches, other, one, source)
    serves_no_more(second.fetches, one, other, source)
  }
}

spec fn adds_no_request(requests: [Request], known: [Request], source: Source) -> Bool {
  every request in requests {
    request.range.is_empty()
      or readplan.is_refused(request.range, source)
      or readplan.is_too_large(request, source)
      or known.has(request)
  }
}

// Nothing is fetched for nobody, even if fetches are free.
pub proof fn every_fetch_is_used(wanted: [Range], source: Source, fetch: Size) {
  claim if readplan.plan(wanted, source) returns plan and fetch < plan.fetches.size {
    any outcome in plan.outcomes { uses_fetch(outcome, fetch) }
  }

  if readplan.plan(wanted, source) returns plan and fetch < plan.fetches.size {
    if every outcome in plan.outcomes { not uses_fetch(outcome, fetch) } {
      others = plan.fetches.without(fetch)
      prove every index, request in wanted {
        readplan.is_refused(request, source)
          or every position in request.start..request.end { ranges.holds(others, position) }
      } by {
        if plan.outcomes[index] is :pieces(pieces) {
          others_hold_range(pieces, request.start, request.end, plan.fetches, fetch)
        }
      }

      // The other fetches would then do, and would read fewer units for no more cost, which `plan`
      // rules out.
      prove readplan.would_serve(others, wanted, source)
    }
  }
}

// Nothing is fetched for nobody, even where fetches overlap.
pub proof fn every_marked_fetch_is_used(requests: [Request], source: Source, fetch: Size) {
  claim if readplan.plan_marked(requests, source) returns plan and fetch < plan.fetches.size {
    any outcome in plan.outcomes { uses_fetch(outcome, fetch) }
  }

  if readplan.plan_marked(requests, source) returns plan and fetch < plan.fetches.size {
    if every outcome in plan.outcomes { not uses_fetch(outcome, fetch) } {
      others = plan.fetches.without(fetch)
      prove every index, range in readplan.ranges_of(requests, source) {
        readplan.is_refused(range, source)
          or every position in range.start..range.end { ranges.holds(others, position) }
      } by {
        if plan.outcomes[index] is :pieces(pieces) {
          others_hold_range(pieces, range.start, range.end, plan.fetches, fetch)
        }
      }

      prove every index, request in requests {
        if readplan.is_kept_whole(request, source) { ranges.is_inside_one(request.range, others) }
      } by {
        if plan.outcomes[index] is :pieces(pieces) {
          inside_has_one_piece(pieces, request.range, plan.fetches)
          own = pieces[0].fetch
          prove others[if own < fetch { own } else { own - 1 }] == plan.fetches[own]
        }
      }

      // The other fetches would then do, and would read fewer units for no more cost.
      prove readplan.would_keep_whole(others, requests, source)
    }
  }
}

spec fn uses_fetch(outcome: readplan.Outcome, fetch: Int) -> Bool {
  outcome is :pieces(pieces) and any piece in pieces { piece.fetch == fetch }
}
