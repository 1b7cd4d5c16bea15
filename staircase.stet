// Finds the best of the offers whose key is at least some number, in logarithmic time.
import sorted

// A lower cost is better, and of two equal costs, the one with fewer units.
pub data Score { cost: i128, units: Int }

pub fn Score.beats(self, other: Score) -> Bool {
  @cost < other.cost or (@cost == other.cost and @units < other.units)
}

pub data Offer { key: Int, score: Score, id: Size }

// An offer is dropped once another is as good and has a key as high, since it can never be the only
// best. So the scores of those that are left get worse as their keys rise.
pub type Staircase { steps: sorted.SortedMap<Int, Offer> }

pub fn Staircase.new() -> Staircase { Staircase { steps: sorted.SortedMap.new() } }

pub fn Staircase.clear(edit self) { @steps.clear() }

pub fn Staircase.add(edit self, offer: Offer) {
  if @best_from(offer.key) is some(rival) and not offer.score.beats(rival.score) { return }

  while @last_up_to(offer.key) is some(step) and not step.score.beats(offer.score) {
    _ = @steps.remove(step.key)
  }

  _ = @steps.put(offer.key, offer)
}

// Returns the best offer whose key is at least this one.
pub fn Staircase.best_from(self, key: Int) -> Offer? {
  for entry in @steps.iter().at_least(key) { return entry.value }
  none
}

fn Staircase.last_up_to(self, key: Int) -> Offer? {
  for entry in @steps.iter().at_most(key).descending() { return entry.value }
  none
}
