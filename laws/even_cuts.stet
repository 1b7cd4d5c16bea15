// The laws that compare a plan with `even_cuts` on to the one with it off.
part of proved

spec fn turned_off(source: Source) -> Source { Source { ..source, even_cuts: false } }

// Even cuts never change the cost, the number of fetches or the units that are read, and never make
// the longest fetch longer.
pub proof fn even_cuts_cost_nothing(wanted: [Range], source: Source) {
  require source.even_cuts
  claim if readplan.plan(wanted, source) returns on
      and readplan.plan(wanted, turned_off(source)) returns off {
    on.cost == off.cost and readplan.read_the_same(on.fetches, off.fetches)
  }
}

// Even cuts cost nothing with marks either.
pub proof fn marked_even_cuts_cost_nothing(requests: [Request], source: Source) {
  require source.even_cuts
  claim if readplan.plan_marked(requests, source) returns on
      and readplan.plan_marked(requests, turned_off(source)) returns off {
    on.cost == off.cost and readplan.read_the_same(on.fetches, off.fetches)
  }

  prove readplan.ranges_of(requests, source) == readplan.ranges_of(requests, turned_off(source))
  prove readplan.has_marks(requests, source) == readplan.has_marks(requests, turned_off(source))

  if readplan.plan_marked(requests, source) returns on
      and readplan.plan_marked(requests, turned_off(source)) returns off {
    if not readplan.has_marks(requests, source) {
      prove readplan.are_evened_without_marks(on.fetches, off.fetches, source)
    }
  }
}

// Without marks, every chain is shared equally. The only share of a lone fetch is that fetch.
pub proof fn chains_are_shared_equally(wanted: [Range], source: Source, first: Size, end: Size) {
  require source.even_cuts
  claim if readplan.plan(wanted, source) returns on
      and readplan.plan(wanted, turned_off(source)) returns off
      and readplan.is_chain(off.fetches, first, end) {
    readplan.are_shares(on.fetches, first, readplan.sharing_of(off.fetches, first, end), source)
  }
}

// With marks, each even cut moves to the nearest block boundary that's inside none. A chain only
// stays as it is if a fetch would then be empty, backward or longer than its longest, or if fetches
// are free and two would fit in one.
pub proof fn marked_plan_is_evened(requests: [Request], source: Source) {
  require source.even_cuts and readplan.has_marks(requests, source)

  spec marks = readplan.marks_of(requests, source)
  claim if readplan.plan_marked(requests, source) returns on
      and readplan.plan_marked(requests, turned_off(source)) returns off {
    readplan.are_evened_with_marks(on.fetches, off.fetches, marks, source)
  }
}
