// Rounds shares of a total so that they add up to it, and each stays next to its exact value.

import ./apportion { sum_of }
import ./zones { Amount }

must only panic explicitly

// What's been lost by rounding down, in the units of total * amount. It's negative for a gain.
pub type Loss = i128 where -(1 << 126) <= it <= 1 << 126

// A share that isn't a whole number, and all that it will have lost if it's rounded down.
data Remainder { at: Size, lost: i128, is_kept: Bool, is_held: Bool } where lost > i128.min_value()

// Returns a share of the total for each amount. All are rounded down, and then those that lost the
// most, counting what each had lost before, are rounded up instead. A tie goes to the earlier one.
//
// Among the first `keep_count` amounts, a share of less than one unit is rounded up ahead of all
// others. There may be too few units for all of those, since no share goes further down to pay.
// Any other share whose position is in `held` is only rounded up if all the rest have been.
//
// `apportion` wouldn't do here: what many small shares lose by rounding, it gives to a large one.
pub fn round_shares(
  total: Amount,
  amounts: [Amount],
  lost_before: [Loss],
  keep_count: Size = 0,
  held: Set<Size> = Set(),
) -> List<Amount> {
  proved require amounts.sum() > 0 and lost_before.size == amounts.size
  claim result.size == amounts.size and result.sum() == total
  claim every at, share in result { is_within_a_unit(share, total, amounts[at], amounts.sum()) }
  claim total == 0
    or (every at, share in result { at >= keep_count or amounts[at] == 0 or share > 0 })
    or only_kept_are_up(result, total, amounts, keep_count)
  claim held_are_down(result, total, amounts, keep_count, held)
    or others_are_up(result, total, amounts, keep_count, held)

  whole = sum_of(amounts)
  var shares = List<Amount>(), remainders = List<Remainder>()
  for at, amount in amounts {
    invariant shares.size == at and remainders.all_distinct(each => each.at)

    // Rounding down loses less than one unit.
    invariant every done in 0..at { is_within_a_unit(shares[done], total, amounts[done], whole) }
    invariant every each in remainders {
      each.at < at and shares[each.at] * whole < total * amounts[each.at]
    }

    invariant every each in remainders {
      each.is_kept == (each.at < keep_count and shares[each.at] == 0)
        and each.is_held == is_held(each.at, total, amounts, keep_count, held)
    }

    invariant every each in remainders { not (each.is_kept and each.is_held) }
    invariant every done in 0..at {
      shares[done] * whole == total * amounts[done] or any each in remainders { each.at == done }
    }

    invariant 0 <= total * amounts[..at].sum() - shares.sum() * whole <= remainders.size * whole

    exact = i128(total) * amount
    shares.push(Amount(exact / whole))
    if exact % whole > 0 {
      is_kept = at < keep_count and exact < whole
      lost = lost_before[at] + exact % whole
      remainders.push(Remainder { at, lost, is_kept, is_held: not is_kept and held.has(at) })
    }
  }

  left_over = Size(total - sum_of(shares))
  ranked = remainders.sorted_by(each => (not each.is_kept, each.is_held, -each.lost))
  spec rounded_down = shares
  for turn in 0..left_over {
    invariant shares.size == amounts.size and shares.sum() == total - left_over + turn

    // Only a share that lost something is rounded up, and only once.
    invariant every at, share in shares { is_within_a_unit(share, total, amounts[at], whole) }
    invariant every later in turn..ranked.size {
      shares[ranked[later].at] == rounded_down[ranked[later].at]
    }

    // The kept shares have their turns first.
    invariant every at, share in shares { share >= rounded_down[at] }
    invariant every earlier in 0..turn { shares[ranked[earlier].at] > 0 }

    // So until one that isn't kept has had a turn, nothing else has gone up.
    invariant (turn > 0 and not ranked[turn - 1].is_kept)
      or only_kept_are_up(shares, total, amounts, keep_count)

    // The held shares have theirs last.
    invariant every earlier in 0..turn {
      shares[ranked[earlier].at] > rounded_down[ranked[earlier].at]
    }

    invariant (turn > 0 and ranked[turn - 1].is_held)
      or held_are_down(shares, total, amounts, keep_count, held)

    shares[ranked[turn].at] += 1
  }

  prove if left_over > 0 and ranked[left_over - 1].is_held {
    every each in ranked { each.is_held or shares[each.at] > rounded_down[each.at] }
  }

  prove every at, share in shares {
    share == rounded_down[at] or share * whole >= total * amounts[at]
  }

  shares
}

// The share is total * amount / whole, rounded either down or up.
pub spec fn is_within_a_unit(share: Int, total: Int, amount: Int, whole: Int) -> Bool {
  -whole < share * whole - total * amount < whole
}

// No share is more than its exact value, unless it's a kept one that has a single unit.
pub spec fn only_kept_are_up(
  shares: [Amount],
  total: Int,
  amounts: [Amount],
  keep_count: Int,
) -> Bool {
  shares.size == amounts.size and every at, share in shares {
    share * amounts.sum() <= total * amounts[at] or (at < keep_count and share == 1)
  }
}

pub spec fn is_held(
  at: Size,
  total: Int,
  amounts: [Amount],
  keep_count: Int,
  held: Set<Size>,
) -> Bool {
  at < amounts.size
    and held.has(at)
    and not (at < keep_count and total * amounts[at] < amounts.sum())
}

pub spec fn held_are_down(
  shares: [Amount],
  total: Int,
  amounts: [Amount],
  keep_count: Int,
  held: Set<Size>,
) -> Bool {
  shares.size == amounts.size and every at, share in shares {
    if is_held(at, total, amounts, keep_count, held) {
      share * amounts.sum() <= total * amounts[at]
    }
  }
}

pub spec fn others_are_up(
  shares: [Amount],
  total: Int,
  amounts: [Amount],
  keep_count: Int,
  held: Set<Size>,
) -> Bool {
  shares.size == amounts.size and every at, share in shares {
    is_held(at, total, amounts, keep_count, held) or share * amounts.sum() >= total * amounts[at]
  }
}
