// Finds the best of the offers whose keys are in a range, and drops such offers, in logarithmic
// time for each. A Staircase can't do the second, since it has forgotten those that would then be
// best.
import ./scoring { Offer }

// `nodes[keys.size + i]` is the leaf for `keys[i]`, and holds the best offer with that key. Any
// other node `n`, from 1 up, holds the better of nodes `2 * n` and `2 * n + 1`.
pub type Tournament { keys: List<Int>, nodes: List<Offer?> }
  claim @nodes.size == 2 * @keys.size
  claim every j in 0..@keys.size {
    every i in 0..j { @keys[i] < @keys[j] }
  }
  claim every leaf in @keys.size..@nodes.size {
    if @nodes[leaf] is some(offer) { offer.key == @keys[leaf - @keys.size] }
  }

  claim every node in 1..@keys.size { is_winner(@nodes, node) }

// It starts with no offers, and only takes those that have one of these keys.
pub fn Tournament.new(take keys: List<Int>) -> Tournament {
  claim every key in old keys { result.takes(key) }
  claim every offer: Offer { not result.has(offer) }

  keys.sort()
  keys.dedup()
  nodes = List<Offer?>.filled(2 * keys.size, none)
  Tournament { keys, nodes }
}

pub fn Tournament.add(edit self, offer: Offer) {
  proved require @takes(offer.key)
  claim @has_keys_of(old self) and @can_match(offer)
  claim every other: Offer {
    if (old self).can_match(other) { @can_match(other) }
  }

  claim every other: Offer {
    if @has(other) { other == offer or (old self).has(other) }
  }

  leaf = @leaf_from(offer.key)
  if @nodes[leaf] is some(rival) and not offer.score.beats(rival.score) { return }
  put(edit @nodes, leaf, offer)
}

// Drops the offers whose keys are from `low` up to `high`.
pub fn Tournament.drop(edit self, low: Int, high: Int) {
  claim @has_keys_of(old self)
  claim every other: Offer {
    if (old self).can_match(other) and not low <= other.key < high { @can_match(other) }
  }

  claim every other: Offer {
    if @has(other) { (old self).has(other) and not low <= other.key < high }
  }

  while @best_in(low, high) is some(offer) {
    invariant @keys == old @keys and @nodes.size == 2 * @keys.size

    decreases @nodes[@keys.size..].count(leaf => leaf is not none)

    leaf = @leaf_from(offer.key)
    spec before = @nodes[@keys.size..]
    put(edit @nodes, leaf, none)
    prove @nodes[@keys.size..] == before.with_item_at(leaf - @keys.size, none)
  }
}

// Returns the best of the offers whose keys are from `low` up to `high`.
pub fn Tournament.best_in(self, low: Int, high: Int) -> Offer? {
  claim if result is some(best) { @has(best) and low <= best.key < high }
  claim every other: Offer {
    if low <= other.key < high and @can_match(other) { is_as_good(result, other) }
  }

  claim every other: Offer {
    if low <= other.key < high and @has(other) { result is not none }
  }

  if low >= high { return none }
  best_of(@nodes, @leaf_from(low), @leaf_from(high))
}

// The first leaf whose key is at least this one.
fn Tournament.leaf_from(self, key: Int) -> Int {
  claim @keys.size <= result <= @nodes.size
  claim every leaf in @keys.size..@nodes.size {
    (leaf < result) == (@keys[leaf - @keys.size] < key)
  }

  @keys.size + @keys.partition_point(other => other < key)
}

// Returns the best offer in the leaves from `first` up to `end`.
fn best_of(nodes: [Offer?], first: Int, end: Int) -> Offer? {
  proved require 0 <= nodes.size / 2 <= first <= nodes.size and 0 <= end <= nodes.size
  proved require nodes.size % 2 == 0 and every node in 1..nodes.size / 2 { is_winner(nodes, node) }
  claim result is none or is_among(result, nodes, first, end)
  claim every leaf in first..end { is_as_good(result, nodes[leaf]) }

  // Nodes `left..right` stand for the leaves that `best` doesn't yet.
  var best: Offer? = none, left = first, right = end
  while left < right {
    invariant 0 <= left and 0 <= right <= nodes.size and (left >= 1 or right == 0)
    invariant every node in left..right { is_among(nodes[node], nodes, first, end) }
    invariant every leaf in first..end { is_matched(nodes[leaf], best, nodes, left, right) }
    decreases right

    if left % 2 == 1 { best = better(best, nodes[left]) }
    if right % 2 == 1 { best = better(best, nodes[right - 1]) }

    left = (left + 1) / 2
    right = right / 2
  }

  best
}

// Changes a leaf, and the nodes above it.
fn put(edit nodes: List<Offer?>, leaf: Int, offer: Offer?) {
  proved require nodes.size % 2 == 0 and nodes.size / 2 <= leaf < nodes.size
  proved require every node in 1..nodes.size / 2 { is_winner(nodes, node) }
  claim nodes.size == old nodes.size and every node in 1..nodes.size / 2 { is_winner(nodes, node) }
  claim every other in nodes.size / 2..nodes.size {
    nodes[other] == if other == leaf { offer } else { (old nodes)[other] }
  }

  nodes[leaf] = offer

  var node = leaf / 2
  while node > 0 {
    invariant every other in 1..nodes.size / 2 { other == node or is_winner(nodes, other) }

    nodes[node] = better(nodes[2 * node], nodes[2 * node + 1])
    node /= 2
  }
}

// Returns the better of two offers, or the first if they tie.
fn better(one: Offer?, other: Offer?) -> Offer? {
  claim result == one or result == other
  claim is_as_good(result, one) and is_as_good(result, other)

  first = one else return other
  second = other else return one
  if second.score.beats(first.score) { other } else { one }
}

// The terms that claims use.

// Any offer is better than none.
pub spec fn is_as_good(one: Offer?, other: Offer?) -> Bool {
  second = other else return true
  one is some(first) and not second.score.beats(first.score)
}

pub spec fn Tournament.takes(self, key: Int) -> Bool { @keys.has(key) }

pub spec fn Tournament.has_keys_of(self, other: Tournament) -> Bool { @keys == other.keys }

pub spec fn Tournament.has(self, offer: Offer) -> Bool {
  is_among(offer, @nodes, @keys.size, @nodes.size)
}

// Whether it has an offer that's as good as this one, with the same key.
pub spec fn Tournament.can_match(self, offer: Offer) -> Bool {
  any leaf in @keys.size..@nodes.size {
    @nodes[leaf] is some(own) and own.key == offer.key and not offer.score.beats(own.score)
  }
}

spec fn is_winner(nodes: [Offer?], node: Int) -> Bool {
  0 < node
    and 2 * node + 1 < nodes.size
    and (nodes[node] == nodes[2 * node] or nodes[node] == nodes[2 * node + 1])
    and is_as_good(nodes[node], nodes[2 * node])
    and is_as_good(nodes[node], nodes[2 * node + 1])
}

spec fn is_among(offer: Offer?, nodes: [Offer?], first: Int, end: Int) -> Bool {
  any node in first..end { 0 <= node < nodes.size and nodes[node] == offer }
}

// Whether `best`, or one of the nodes from `left` up to `right`, is as good as the offer.
spec fn is_matched(offer: Offer?, best: Offer?, nodes: [Offer?], left: Int, right: Int) -> Bool {
  is_as_good(best, offer)
    or any node in left..right { 0 <= node < nodes.size and is_as_good(nodes[node], offer) }
}
