// What a Staircase and a Tournament hold, and how they compare it.

// A lower cost is better, and of two equal costs, the one with fewer units.
pub data Score { cost: i128, units: i128 }

pub fn Score.beats(self, other: Score) -> Bool {
  @cost < other.cost or (@cost == other.cost and @units < other.units)
}

// Offers are looked up by their keys and ranked by their scores. An id is only for their maker.
pub data Offer { key: Int, score: Score, id: Size }
