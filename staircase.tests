import ./scoring { Score }

type Small = Int where 0 <= it <= 5

test "it agrees with a search of every offer" (made: List<(Small, Small, Small)>) {
  var staircase = Staircase.new(), offers = List<Offer>()
  for id, (key, cost, units) in made {
    offer = Offer { key, score: Score { cost, units }, id }
    staircase.add(offer)
    offers.push(offer)

    for least in 0..=6 {
      allowed = offers.filter(other => other.key >= least)
      best = staircase.best_from(least)
      expect best?.score == allowed.min_by(other => (other.score.cost, other.score.units))?.score
      if best is some(found) { expect allowed.has(found) }
    }
  }

  staircase.clear()
  expect staircase.best_from(0) is none
}
