part of apportion

// The share is weight * start / whole, to the nearest unit.
spec fn is_rounded(share: Int, weight: Int, start: Int, whole: Int) -> Bool {
  (2 * share - 1) * whole <= 2 * start * weight < (2 * share + 1) * whole
}

proof fn rounded_sum(shares: [Amount], weights: [Amount], start: Int, whole: Int, n: Int) {
  require 0 <= n <= shares.size, shares.size == weights.size, whole > 0
  require every i in 0..shares.size { is_rounded(shares[i], weights[i], start, whole) }
  claim (2 * shares[..n].sum() - weights[..n].count(weight => weight > 0)) * whole
    <= 2 * start * weights[..n].sum()
  decreases n

  if n > 0 { rounded_sum(shares, weights, start, whole, n - 1) }
}

proof fn rounded_shares(shares: [Amount], weights: [Amount], start: Int) {
  require shares.size == weights.size, weights.sum() > 0
  require every i in 0..shares.size { is_rounded(shares[i], weights[i], start, weights.sum()) }
  claim is_proportional(shares, weights)
  claim 2 * shares.sum() <= 2 * start + weights.count(weight => weight > 0)
  claim if start == 0 { shares.sum() == 0 }

  rounded_sum(shares, weights, start, weights.sum(), shares.size)
}

// The heap has one claimant for each positive weight, with its share so far.
spec fn is_queue(items: [Claimant], shares: [Amount], weights: [Amount]) -> Bool {
  is_heap(items, is_owed_more)
    and weights.size <= shares.size
    and (every c in items {
      c.at < weights.size and c.share == shares[c.at] and c.weight == weights[c.at]
    })
    and every at in 0..weights.size { items.count(c => c.at == at) == min(weights[at], 1) }
}

proof fn order_is_valid(items: [Claimant]) { claim is_strict_weak_order(items, is_owed_more) }

proof fn next_unit_is_proportional(
  items: [Claimant],
  next: Claimant,
  shares: [Amount],
  weights: [Amount],
) {
  require is_queue(items, shares, weights), is_proportional(shares, weights)
  require items.has(next), is_minimum(next, items, is_owed_more)
  claim every j in 0..shares.size { is_fair(next.share + 1, next.weight, shares[j], weights[j]) }
  claim every j in 0..shares.size { is_fair(shares[j], weights[j], next.share + 1, next.weight) }
}

proof fn queue_is_kept(
  before: [Claimant],
  rest: [Claimant],
  after: [Claimant],
  next: Claimant,
  bumped: Claimant,
  shares: [Amount],
  weights: [Amount],
) {
  require is_queue(before, shares, weights), is_heap(after, is_owed_more)
  require is_permutation(rest + [next], before), is_permutation(after, rest + [bumped])
  require bumped.at == next.at, bumped.weight == next.weight, next.at < shares.size
  claim is_queue(after, shares.with_item_at(next.at, bumped.share), weights)

  prove before.has(next)
  prove before.count(c => c.at == next.at) == 1
  prove rest.count(c => c.at == next.at) == 0
  prove every c in rest { c.at != next.at and before.has(c) }
  prove every at in 0..weights.size {
    after.count(c => c.at == at) == before.count(c => c.at == at)
  }
}

proof fn sums_are_ordered(low: [Amount], high: [Amount], at: Int) {
  require low.size == high.size, 0 <= at < low.size
  require every i in 0..low.size { low[i] <= high[i] }
  claim high.sum() - low.sum() >= high[at] - low[at]
}

// If one share were over its weight, all would be at least theirs.
proof fn shares_fit_weights(shares: [Amount], weights: [Amount]) {
  require is_proportional(shares, weights), any weight in weights { weight > 0 }
  claim every at, share in shares {
    if weights[at] == 0 or shares.sum() <= weights.sum() { share <= weights[at] }
  }

  prove every at in 0..shares.size {
    if shares[at] > weights[at] { weights[at] > 0 and shares.sum() > weights.sum() }
  } by {
    if weights.find_where(weight => weight > 0) is some(j) {
      prove is_fair(shares[at], weights[at], shares[j], weights[j])
    }

    prove weights[at] > 0
    prove every j in 0..shares.size { weights[j] <= shares[j] } by {
      prove is_fair(shares[at], weights[at], shares[j], weights[j])
      prove (2 * weights[at] + 1) * weights[j] <= (2 * shares[at] - 1) * weights[j]
    }

    sums_are_ordered(weights, shares, at)
  }
}
