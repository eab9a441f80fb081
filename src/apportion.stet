// Divides a whole number in proportion to some weights.

import ./zones { Amount }

// A share that's waiting for its next unit.
data Claimant { at: Size, share: Amount, weight: Amount }

// Returns a share of the total for each weight, by Webster's method: each share is its weight times
// one common rate, rounded to the nearest unit. A tie goes to the earlier weight.
//
// The largest remainder method wouldn't do here. With Webster's, how two claimants divide what they
// get doesn't depend on who else is in the list, so unrelated zones can't move each other's shares.
pub fn apportion(total: Amount, weights: [Amount]) -> List<Amount> {
  require total == 0 or weights.any(weight => weight > 0)

  if total == 0 { return List.filled(weights.size, 0) }

  // Rounding adds at most half a unit to each share, so starting this low can't overshoot, and it
  // leaves no more units than there are weights.
  whole = sum_of(weights)
  start = max(total - weights.size.ceil_div(2), 0)
  var shares = List<Amount>(), left = total, waiting = Heap<Claimant>()
  for at, weight in weights {
    share = Amount(i128(weight).mul_div(start, whole, :half_up) else never)
    shares.push(share)
    left -= share
    if weight > 0 { waiting.push(Claimant { at, share, weight }, is_owed_more) }
  }

  for _ in 0..left {
    next = waiting.pop(is_owed_more) else panic("some weight is positive")
    shares[next.at] += 1
    waiting.push(Claimant { ..next, share: next.share + 1 }, is_owed_more)
  }

  shares
}

// The sum is wider than an Int, so that callers can use the largest Int to mean "no limit".
pub fn sum_of(amounts: [Amount]) -> i128 { amounts.sum(amount => i128(amount)) }

// The next unit goes to the claimant with the least (share + 1/2) / weight.
fn is_owed_more(a: Claimant, b: Claimant) -> Bool {
  ((2 * i128(a.share) + 1) * b.weight, a.at) < ((2 * i128(b.share) + 1) * a.weight, b.at)
}
