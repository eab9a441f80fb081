part of rounding

// There's a route for each share that isn't 0.
spec fn are_routes_of(routes: [Route], exact: [Route], shares: [Amount]) -> Bool {
  shares.size == exact.size
    and routes.sum(route => route.weight) == shares.sum()
    and routes.all_distinct(route => route.to)
    and (every route in routes {
      route.weight > 0 and any at in 0..exact.size { exact[at].to == route.to and shares[at] > 0 }
    })
    and every at, route in exact { weight_in(routes, route.to) == shares[at] }
}

// There's a part for each route, with the priority that the rounding gives it, and then one for
// `rejected`.
spec fn are_parts_of(parts: [Part], rounding: Rounding, exact: [Route], rejected: Amount) -> Bool {
  parts.size == exact.size + 1
    and whole_of(parts) == exact.sum(route => route.weight) + rejected
    and parts[exact.size].amount == rejected
    and parts[exact.size].priority == :normal
    and every at, route in exact {
      is_exempt = rounding.options.exempts(route.weight, whole_of(parts))
      parts[at].amount == route.weight
        and (parts[at].priority == :first) == is_exempt
        and (parts[at].priority == :last) == (rounding.held.has(route.to) and not is_exempt)
    }
}

// The weights are the parts' shares, as `round_shares` gives them.
spec fn is_made_from(
  rounded: Weights,
  exact: [Route],
  shares: [Amount],
  parts: [Part],
  total: Int,
) -> Bool {
  shares.size == exact.size + 1
    and shares.sum() == total
    and are_up_by_priority(shares, total, parts)
    and (every at, share in shares {
      is_within_a_unit(share, total, parts[at].amount, whole_of(parts))
    })
    and are_routes_of(rounded.routes, exact, shares[..exact.size])
    and rounded.rejected == shares[exact.size]
}

proof fn shares_are_scaled(
  rounding: Rounding,
  rounded: Weights,
  exact: [Route],
  rejected: Amount,
  shares: [Amount],
  parts: [Part],
) {
  require are_parts_of(parts, rounding, exact, rejected)
  require is_made_from(rounded, exact, shares, parts, rounding.options.total)
  claim rounded.add_up_to(rounding.options.total)
    and rounded.are_scaled_from(exact, rejected, rounding.options.total)
}

proof fn thin_shares_are_kept(
  rounding: Rounding,
  rounded: Weights,
  exact: [Route],
  rejected: Amount,
  shares: [Amount],
  parts: [Part],
) {
  require are_parts_of(parts, rounding, exact, rejected)
  require is_made_from(rounded, exact, shares, parts, rounding.options.total)
  claim if rounding.options.keep_thin_routes {
    rounded.keep_thin(exact, rejected, rounding.options.total)
  }
}

proof fn gain_is_by_rounding(share: Int, total: Int, amount: Int, whole: Int) {
  require total >= 0, amount >= 0, is_within_a_unit(share, total, amount, whole)
  claim share * whole - amount * total
    == gain_by_rounding(amount * total, whole, is_down: share * whole <= amount * total)
}

// If every route gains its most, and one of them a whole unit more, so does their sum.
proof fn gains_add_up(
  rounding: Rounding,
  exact: [Route],
  shares: [Amount],
  demand: Int,
  over: Int,
  count: Int,
) {
  require 0 <= count <= exact.size, exact.size <= shares.size, 0 <= over < exact.size
  require every at, route in exact {
    shares[at] * demand - route.weight * rounding.options.total
      >= rounding.most_gain(route.to, route.weight, demand) + if at == over { demand } else { 0 }
  }

  claim shares[..count].sum() * demand
      - exact[..count].sum(route => route.weight) * rounding.options.total
    >= exact[..count].sum(route => rounding.most_gain(route.to, route.weight, demand))
      + if over < count { demand } else { 0 }
  decreases count

  if count > 0 {
    gains_add_up(rounding, exact, shares, demand, over, count - 1)
  }
}

// A held share only goes up once all the others have, and the gains of all the shares add up to 0.
proof fn held_shares_are_down(
  rounding: Rounding,
  rounded: Weights,
  exact: [Route],
  rejected: Amount,
  shares: [Amount],
  parts: [Part],
) {
  require are_parts_of(parts, rounding, exact, rejected)
  require is_made_from(rounded, exact, shares, parts, rounding.options.total)
  claim rounding.holds_routes_down(rounded, exact, whole_of(parts))

  whole = whole_of(parts)
  total = rounding.options.total
  prove every at, route in exact {
    gain = shares[at] * whole - route.weight * total
    most = rounding.most_gain(route.to, route.weight, whole)
    if parts[at].priority == :last {
      gain == most + if gain > 0 { whole } else { 0 }
    } else {
      gain <= most and (gain < 0 or gain == most)
    }
  } by {
    gain_is_by_rounding(shares[at], total, route.weight, whole)
  }

  prove every at, route in exact {
    if shares[at] * whole - route.weight * total
        > rounding.most_gain(route.to, route.weight, whole) {
      exact.sum(each => rounding.most_gain(each.to, each.weight, whole)) <= -whole
    }
  } by {
    gains_add_up(rounding, exact, shares, whole, at, exact.size)
  }
}
