// Finds the best of the offers whose keys are in a range, and drops such offers, in logarithmic
// time for each. A Staircase can't do the second, since it has forgotten those that would then be
// best.
import ./staircase { Offer }

// `nodes[keys.size + i]` is the leaf for `keys[i]`, and holds the best offer with that key. Any
// other node `n`, from 1 up, holds the better of nodes `2 * n` and `2 * n + 1`.
pub type Tournament { keys: List<Int>, nodes: List<Offer?> }

// It starts with no offers, and only takes those that have one of these keys.
pub fn Tournament.new(take keys: List<Int>) -> Tournament {
  keys.sort()
  keys.dedup()
  nodes = List<Offer?>.filled(2 * keys.size, none)
  Tournament { keys, nodes }
}

pub fn Tournament.add(edit self, offer: Offer) {
  leaf = @leaf_from(offer.key)
  if @nodes[leaf] is some(rival) and not offer.score.beats(rival.score) { return }
  put(edit @nodes, leaf, offer)
}

// Drops the offers whose keys are from `low` up to `high`.
pub fn Tournament.drop(edit self, low: Int, high: Int) {
  while @best_in(low, high) is some(offer) { put(edit @nodes, @leaf_from(offer.key), none) }
}

// Returns the best of the offers whose keys are from `low` up to `high`.
pub fn Tournament.best_in(self, low: Int, high: Int) -> Offer? {
  if low >= high { return none }

  // Nodes `left..right` stand for the leaves that `best` doesn't yet.
  var best: Offer? = none, left = @leaf_from(low), right = @leaf_from(high)
  while left < right {
    if left % 2 == 1 { best = better(best, @nodes[left]) }
    if right % 2 == 1 { best = better(best, @nodes[right - 1]) }
    left = (left + 1) / 2
    right = right / 2
  }

  best
}

// The first leaf whose key is at least this one.
fn Tournament.leaf_from(self, key: Int) -> Int {
  @keys.size + @keys.partition_point(other => other < key)
}

// Changes a leaf, and the nodes above it.
fn put(edit nodes: List<Offer?>, leaf: Int, offer: Offer?) {
  nodes[leaf] = offer

  var node = leaf / 2
  while node > 0 {
    nodes[node] = better(nodes[2 * node], nodes[2 * node + 1])
    node /= 2
  }
}

// Returns the better of two offers, or the first if they tie.
pub fn better(one: Offer?, other: Offer?) -> Offer? {
  first = one else return other
  second = other else return one
  if second.score.beats(first.score) { other } else { one }
}
