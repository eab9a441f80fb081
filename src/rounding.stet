// Scales one zone's amounts to the weight total, and rounds them.

part proofs/rounding

import ./shares {
  Loss, held_are_down, is_held, others_are_up, is_within_a_unit, only_kept_are_up, round_shares,
}
import ./table { Flow }
import ./weights { Route, WeightTotal, Weights, weight_in }
import ./zones { Amount }

must only panic explicitly

// What the caller asked of all the zones' weights.
pub data Options { total: WeightTotal, keep_thin_routes: Bool = false }

// A row is thin if its exact share of the total is less than one unit.
pub fn Options.keeps_as_thin(self, amount: Amount, demand: i128) -> Bool {
  @keep_thin_routes and i128(amount) * @total < demand
}

// Scales weights so that they add up to the total, and drops the routes that are left with none.
pub fn scaled(
  routes: [Route],
  rejected: Amount,
  total: WeightTotal,
  losses: Map<Text, Loss> = Map(),
  keep_thin_routes: Bool = false,
  held: Set<Text> = Set(),
) -> Weights {
  proved require rejected > 0 or routes.any(route => route.weight > 0)
  proved require routes.all_distinct(route => route.to)
  claim result.add_up_to(total) and result.are_scaled_from(routes, rejected, total)
  claim if keep_thin_routes { result.keep_thin(routes, rejected, total) }
  claim heed_in(result, routes, Holding {
    demand: routes.sum(route => route.weight) + rejected,
    total,
    keep_thin_routes,
    held,
  })

  weights = routes.map(route => route.weight) + [rejected]
  lost_before = routes.map(route => Loss(losses.get(route.to) else 0)) + [0]
  keep_count = if keep_thin_routes { routes.size } else { 0 }  // This leaves out `rejected`.
  var held_at = Set<Size>()
  for at, route in routes {
    if held.has(route.to) { held_at.add(at) }
  }

  shares = round_shares(total, weights, lost_before, keep_count, held_at)
  var kept = List<Route>()
  for at, route in routes {
    invariant are_kept(kept, routes[..at], shares[..at])

    if shares[at] > 0 { kept.push(Route { to: route.to, weight: shares[at] }) }
  }

  rounded = Weights { routes: kept, rejected: shares[routes.size] }
  proof shares_are_scaled(rounded, routes, rejected, shares, weights)
  proof thin_shares_are_kept(rounded, routes, rejected, shares, weights, total)
  proof held_shares_are_down(
    rounded,
    routes,
    rejected,
    shares,
    weights,
    held_at,
    keep_count,
    Holding { demand: weights.sum(), total, keep_thin_routes, held },
  )
  rounded
}

// The rest is for claims.

// A thin row that's kept is exempt from being held down, and from the limit on the weights.
pub spec fn Options.exempts(self, amount: Int, demand: Int) -> Bool {
  @keep_thin_routes and amount * @total < demand
}

// How one zone is asked to round its weights.
pub spec data Holding { demand: Int, total: Int, keep_thin_routes: Bool, held: Set<Text> }

// The most that a route should gain by rounding, in the units of total * amount.
pub spec fn Holding.most_gain(self, to: Text, amount: Int) -> Int {
  is_kept = @keep_thin_routes and amount * @total < @demand
  gain_by_rounding(amount * @total, @demand, is_down: @held.has(to) and not is_kept)
}

pub spec fn gain_by_rounding(exact: Int, unit: Int, is_down: Bool) -> Int {
  if unit <= 0 or exact % unit == 0 { return 0 }
  if is_down { -(exact % unit) } else { unit - exact % unit }
}

// The held routes are rounded down, unless the others can't make up for them.
pub spec fn heed(weights: Weights, flows: [Flow], holding: Holding) -> Bool {
  heed_in(weights, flows.map(flow => Route { to: flow.to, weight: flow.amount }), holding)
}

spec fn heed_in(weights: Weights, exact: [Route], holding: Holding) -> Bool {
  exact.sum(route => holding.most_gain(route.to, route.weight)) <= -holding.demand
    or every route in exact {
      weights.weight_to(route.to) * holding.demand - route.weight * holding.total
        <= holding.most_gain(route.to, route.weight)
    }
}
