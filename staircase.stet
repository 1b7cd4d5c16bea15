// Finds the best of the offers whose key is at least some number, in logarithmic time.
import sorted
import ./scoring { Offer }

// An offer is dropped once another is as good and has a key as high, since it can never be the only
// best. So the scores of those that are left get worse as their keys rise.
pub type Staircase { steps: sorted.SortedMap<Int, Offer> }
  claim @steps.is_valid()
  claim every step in @steps.entries() { step.key == step.value.key }
  claim every low in @steps.entries() {
    every high in @steps.entries() {
      if low.key < high.key { low.value.score.beats(high.value.score) }
    }
  }

pub fn Staircase.new() -> Staircase {
  claim every offer: Offer { not result.has(offer) }

  Staircase { steps: sorted.SortedMap.new() }
}

pub fn Staircase.clear(edit self) {
  claim every offer: Offer { not @has(offer) }

  @steps.clear()
}

pub fn Staircase.add(edit self, offer: Offer) {
  claim @can_match(offer)
  claim every other: Offer {
    if (old self).can_match(other) { @can_match(other) }
  }

  claim every other: Offer {
    if @has(other) { other == offer or (old self).has(other) }
  }

  if @best_from(offer.key) is some(rival) and not offer.score.beats(rival.score) { return }

  while @last_up_to(offer.key) is some(step) and not step.score.beats(offer.score) {
    invariant every entry in @steps.entries() { (old @steps).entries().has(entry) }
    invariant every entry in (old @steps).entries() {
      @steps.entries().has(entry)
        or (entry.key <= offer.key and not entry.value.score.beats(offer.score))
    }

    decreases @steps.size

    _ = @steps.remove(step.key)
  }

  _ = @steps.put(offer.key, offer)
}

// Returns the best offer whose key is at least this one.
pub fn Staircase.best_from(self, key: Int) -> Offer? {
  claim if result is some(best) { @has(best) and best.key >= key }
  claim every other: Offer {
    if other.key >= key and @can_match(other) {
      result is some(best) and not other.score.beats(best.score)
    }
  }

  for entry in @steps.iter().at_least(key) { return entry.value }
  none
}

fn Staircase.last_up_to(self, key: Int) -> Offer? {
  claim if result is some(last) { @has(last) and last.key <= key }
  claim every step in @steps.entries() {
    if step.key <= key { result is some(last) and step.key <= last.key }
  }

  for entry in @steps.iter().at_most(key).descending() { return entry.value }
  none
}

pub spec fn Staircase.has(self, offer: Offer) -> Bool {
  any step in @steps.entries() { step.value == offer }
}

// Whether it has an offer that's as good as this one, with a key as high.
pub spec fn Staircase.can_match(self, offer: Offer) -> Bool {
  any step in @steps.entries() {
    step.key >= offer.key and not offer.score.beats(step.value.score)
  }
}
