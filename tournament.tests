import ./scoring { Score }

type Small = Int where 0 <= it <= 6
type Step = add(Small, Small, Small) | drop(Small, Small)

test "it agrees with a search of every offer that hasn't been dropped" (steps: List<Step>) {
  keys = steps.filter_map(step => if step is :add(key, _, _) { some(Int(key)) } else { none })
  var tournament = Tournament.new(keys), offers = List<Offer>()
  for id, step in steps {
    match step {
      :add(key, cost, units) => {
        offer = Offer { key, score: Score { cost, units }, id }
        tournament.add(offer)
        offers.push(offer)
      }
      :drop(low, high) => {
        tournament.drop(low, high)
        offers.retain(offer => not low <= offer.key < high)
      }
    }

    for low in -1..=7 {
      for high in -1..=7 {
        allowed = offers.filter(other => low <= other.key < high)
        best = tournament.best_in(low, high)
        expect best?.score == allowed.min_by(other => (other.score.cost, other.score.units))?.score
        if best is some(found) { expect allowed.has(found) }
      }
    }
  }
}
