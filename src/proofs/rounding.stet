part of rounding

// There's a route for each share that isn't 0.
spec fn are_kept(kept: [Route], routes: [Route], shares: [Amount]) -> Bool {
  shares.size == routes.size
    and kept.sum(route => route.weight) == shares.sum()
    and kept.all_distinct(route => route.to)
    and (every route in kept {
      route.weight > 0 and any at in 0..routes.size { routes[at].to == route.to and shares[at] > 0 }
    })
    and every at, route in routes { weight_in(kept, route.to) == shares[at] }
}

proof fn shares_are_scaled(
  rounded: Weights,
  routes: [Route],
  rejected: Amount,
  shares: [Amount],
  weights: [Amount],
) {
  require weights == routes.map(route => route.weight) + [rejected], shares.size == weights.size
  require every at, share in shares {
    is_within_a_unit(share, shares.sum(), weights[at], weights.sum())
  }

  require are_kept(rounded.routes, routes, shares[..routes.size]),
    rounded.rejected == shares[routes.size]
  claim rounded.add_up_to(shares.sum()) and rounded.are_scaled_from(routes, rejected, shares.sum())
}

proof fn thin_shares_are_kept(
  rounded: Weights,
  routes: [Route],
  rejected: Amount,
  shares: [Amount],
  weights: [Amount],
  total: Int,
) {
  require weights == routes.map(route => route.weight) + [rejected], shares.size == weights.size
  require are_kept(rounded.routes, routes, shares[..routes.size]),
    rounded.rejected == shares[routes.size]
  claim if (every at, share in shares { at >= routes.size or weights[at] == 0 or share > 0 })
      or only_kept_are_up(shares, total, weights, routes.size) {
    rounded.keep_thin(routes, rejected, total)
  }
}

proof fn gain_is_by_rounding(share: Int, total: Int, amount: Int, whole: Int) {
  require total >= 0, amount >= 0, is_within_a_unit(share, total, amount, whole)
  claim share * whole - amount * total
    == gain_by_rounding(amount * total, whole, is_down: share * whole <= amount * total)
}

// If every route gains its most, and one of them a whole unit more, so does their sum.
proof fn gains_add_up(routes: [Route], shares: [Amount], holding: Holding, over: Int, count: Int) {
  require 0 <= count <= routes.size, routes.size <= shares.size, 0 <= over < routes.size
  require every at, route in routes {
    shares[at] * holding.demand - route.weight * holding.total
      >= holding.most_gain(route.to, route.weight) + if at == over { holding.demand } else { 0 }
  }

  claim shares[..count].sum() * holding.demand
      - routes[..count].sum(route => route.weight) * holding.total
    >= routes[..count].sum(route => holding.most_gain(route.to, route.weight))
      + if over < count { holding.demand } else { 0 }
  decreases count

  if count > 0 { gains_add_up(routes, shares, holding, over, count - 1) }
}

// A held share only goes up once all the others have, and the gains of all the shares add up to 0.
proof fn held_shares_are_down(
  rounded: Weights,
  routes: [Route],
  rejected: Amount,
  shares: [Amount],
  weights: [Amount],
  held_at: Set<Size>,
  keep_count: Int,
  holding: Holding,
) {
  require weights == routes.map(route => route.weight) + [rejected], shares.size == weights.size
  require weights.size <= 1 << 56
  require holding.demand == weights.sum(), holding.total == shares.sum()
  require keep_count == if holding.keep_thin_routes { routes.size } else { 0 }
  require every at, share in shares {
    is_within_a_unit(share, holding.total, weights[at], holding.demand)
  }

  require every at: Size {
    held_at.has(at) == (at < routes.size and holding.held.has(routes[at].to))
  }

  require held_are_down(shares, holding.total, weights, keep_count, held_at)
    or others_are_up(shares, holding.total, weights, keep_count, held_at)
  require are_kept(rounded.routes, routes, shares[..routes.size])
  claim heed_in(rounded, routes, holding)

  whole = holding.demand
  total = holding.total
  prove every at, route in routes {
    gain = shares[at] * whole - route.weight * total
    most = holding.most_gain(route.to, route.weight)
    if is_held(at, total, weights, keep_count, held_at) {
      gain == most + if gain > 0 { whole } else { 0 }
    } else {
      gain <= most and (gain < 0 or gain == most)
    }
  } by {
    gain_is_by_rounding(shares[at], total, route.weight, whole)
  }

  prove every at, route in routes {
    if shares[at] * whole - route.weight * total > holding.most_gain(route.to, route.weight) {
      routes.sum(each => holding.most_gain(each.to, each.weight)) <= -whole
    }
  } by {
    prove others_are_up(shares, total, weights, keep_count, held_at)
    prove shares[routes.size] * whole >= total * rejected
    gains_add_up(routes, shares, holding, at, routes.size)
    prove shares[..routes.size].sum() == total - shares[routes.size]
    prove routes.sum(each => each.weight) == whole - rejected
  }
}
