// Divides a whole number in proportion to some weights.

part proofs/apportion

import ./zones { Amount }

must only panic explicitly

// A share that's waiting for its next unit.
data Claimant { at: Size, share: Amount, weight: Amount } where weight > 0

// Returns a share of the total for each weight, by Webster's method: each share is its weight times
// one common rate, rounded to the nearest unit. A tie goes to the earlier weight.
//
// The largest remainder method wouldn't do here. With Webster's, how two claimants divide what they
// get doesn't depend on who else is in the list, so unrelated zones can't move each other's shares.
pub fn apportion(total: Amount, weights: [Amount]) -> List<Amount> {
  proved require total == 0 or weights.any(weight => weight > 0)
  claim result.sum() == total and is_proportional(result, weights)
  claim every at, share in result {
    if weights[at] == 0 or total <= weights.sum() { share <= weights[at] }
  }

  if total == 0 { return List.filled(weights.size, 0) }

  var shares = first_shares(total, weights), waiting = Heap<Claimant>()
  for at, weight in weights {
    invariant is_queue(waiting.items(), shares, weights[..at])

    proof order_is_valid(
      waiting.items() + [Claimant { at, share: shares[at], weight: max(weight, 1) }]
    )
    if weight > 0 {
      waiting.push(Claimant { at, share: shares[at], weight }, is_owed_more)
    }
  }

  for given in Amount(sum_of(shares))..total {
    invariant shares.sum() == given and is_proportional(shares, weights)

    spec before = waiting.items()
    proof order_is_valid(before)
    next = waiting.pop(is_owed_more) else never
    proof next_unit_is_proportional(before, next, shares, weights)
    spec old_shares = shares
    shares[next.at] += 1
    proof order_is_valid(waiting.items() + [Claimant { ..next, share: shares[next.at] }])
    spec rest = waiting.items()
    waiting.push(Claimant { ..next, share: shares[next.at] }, is_owed_more)
    proof queue_is_kept(
      before,
      rest,
      waiting.items(),
      next,
      Claimant { ..next, share: shares[next.at] },
      old_shares,
      weights,
    )
  }

  proof shares_fit_weights(shares, weights)
  shares
}

// Hands out all but a few units at once. Rounding adds at most half a unit to each share, so this
// rate can't overshoot, and it leaves about one unit at most for each weight that isn't 0.
fn first_shares(total: Amount, weights: [Amount]) -> List<Amount> {
  proved require weights.sum() > 0
  claim result.sum() <= total and is_proportional(result, weights)

  whole = sum_of(weights)
  start = max(total - weights.count(weight => weight > 0).ceil_div(2), 0)
  var shares = List<Amount>()
  for weight in weights {
    // Most weights are 0 when a few zones of a large network are divided.
    if weight == 0 {
      shares.push(0)
      continue
    }

    shares.push(Amount(i128(start).mul_div(weight, whole, :half_up) else never))
  }

  proof rounded_shares(shares, weights, start)
  shares
}

// The sum is wider than an Int, so that callers can use the largest Int to mean "no limit".
pub fn sum_of(amounts: [Amount]) -> i128 {
  claim result == amounts.sum()

  amounts.sum(amount => i128(amount))
}

// The next unit goes to the claimant with the least (share + 1/2) / weight.
fn is_owed_more(a: Claimant, b: Claimant) -> Bool {
  mine = (2 * i128(a.share) + 1) * b.weight
  theirs = (2 * i128(b.share) + 1) * a.weight
  mine < theirs or (mine == theirs and a.at < b.at)
}

// Webster's condition: moving a unit from one share to another wouldn't bring the two closer to the
// ratio of their weights.
pub spec fn is_proportional(shares: [Amount], weights: [Amount]) -> Bool {
  shares.size == weights.size and every i in 0..shares.size {
    every j in 0..shares.size { is_fair(shares[i], weights[i], shares[j], weights[j]) }
  }
}

pub spec fn is_fair(share: Int, weight: Int, other_share: Int, other_weight: Int) -> Bool {
  (2 * share - 1) * other_weight <= (2 * other_share + 1) * weight
}
