// Rounds shares of a total so that they add up to it, and each stays next to its exact value.

import ./apportion { sum_of }
import ./zones { Amount }

must only panic explicitly

// What's been lost by rounding down, in the units of total * amount. It's negative for a gain.
pub type Loss = i128 where -(1 << 126) <= it <= 1 << 126

// When a share gets its turn to be rounded up.
pub type Priority = first | normal | last

// An amount that's to get a share of the total.
pub data Part { amount: Amount, lost_before: Loss = 0, priority: Priority = :normal }

// A share that isn't a whole number, and all that it will have lost if it's rounded down.
data Remainder { at: Size, priority: Priority, lost: i128 } where lost > i128.min_value()

// Returns a share of the total for each part. All are rounded down, and then some are rounded up
// instead: in order of priority, and then those that lost the most, counting what each had lost
// before. A tie goes to the earlier one. There may be too few units even for the first priority,
// since no share goes further down to pay for another.
//
// `apportion` wouldn't do here: what many small shares lose by rounding, it gives to a large one.
pub fn round_shares(total: Amount, parts: [Part]) -> List<Amount> {
  proved require whole_of(parts) > 0
  claim result.size == parts.size and result.sum() == total
  claim every at, share in result {
    is_within_a_unit(share, total, parts[at].amount, whole_of(parts))
  }

  claim are_up_by_priority(result, total, parts)

  whole = parts.sum(part => i128(part.amount))
  var shares = List<Amount>(), remainders = List<Remainder>()
  for at, part in parts {
    invariant shares.size == at and remainders.all_distinct(each => each.at)

    // Rounding down loses less than one unit.
    invariant every done in 0..at {
      is_within_a_unit(shares[done], total, parts[done].amount, whole)
    }

    invariant every each in remainders {
      each.at < at
        and shares[each.at] * whole < total * parts[each.at].amount
        and each.priority == parts[each.at].priority
    }

    invariant every done in 0..at {
      shares[done] * whole == total * parts[done].amount
        or any each in remainders { each.at == done }
    }

    invariant 0 <= total * whole_of(parts[..at]) - shares.sum() * whole <= remainders.size * whole

    exact = i128(total) * part.amount
    shares.push(Amount(exact / whole))
    if exact % whole > 0 {
      lost = part.lost_before + exact % whole
      remainders.push(Remainder { at, priority: part.priority, lost })
    }
  }

  left_over = Size(total - sum_of(shares))
  ranked = remainders.sorted_by(each => (Int(each.priority), -each.lost))
  spec rounded_down = shares
  for turn in 0..left_over {
    invariant shares.size == parts.size and shares.sum() == total - left_over + turn

    // Only a share that lost something is rounded up, and only once.
    invariant every at, share in shares { is_within_a_unit(share, total, parts[at].amount, whole) }
    invariant every later in turn..ranked.size {
      shares[ranked[later].at] == rounded_down[ranked[later].at]
    }

    // The shares that have gone up are just those that have had their turns.
    invariant every earlier in 0..turn {
      shares[ranked[earlier].at] > rounded_down[ranked[earlier].at]
    }

    invariant every at, share in shares {
      share == rounded_down[at] or any earlier in 0..turn { ranked[earlier].at == at }
    }

    shares[ranked[turn].at] += 1
  }

  prove every at, share in shares {
    share * whole <= total * parts[at].amount
      or any earlier in 0..left_over { ranked[earlier].at == at }
  }

  prove every at, share in shares {
    share * whole >= total * parts[at].amount
      or any later in left_over..ranked.size { ranked[later].at == at }
  }

  shares
}

// The rest is for claims.

pub spec fn whole_of(parts: [Part]) -> Int { parts.sum(part => part.amount) }

// The share is total * amount / whole, rounded either down or up.
pub spec fn is_within_a_unit(share: Int, total: Int, amount: Int, whole: Int) -> Bool {
  -whole < share * whole - total * amount < whole
}

// No share is rounded up while one that has an earlier priority is rounded down.
pub spec fn are_up_by_priority(shares: [Amount], total: Int, parts: [Part]) -> Bool {
  whole = whole_of(parts)
  shares.size == parts.size and every up, raised in parts {
    every down, lowered in parts {
      if shares[up] * whole > total * raised.amount
          and shares[down] * whole < total * lowered.amount {
        Int(raised.priority) <= Int(lowered.priority)
      }
    }
  }
}
