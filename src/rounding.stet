// Scales one zone's amounts to the weight total, and rounds them.

part proofs/rounding

import ./shares {
  Loss, Part, Priority, are_up_by_priority, is_within_a_unit, round_shares, whole_of,
}
import ./table { Flow }
import ./weights { Route, WeightTotal, Weights, weight_in }
import ./zones { Amount }

must only panic explicitly

// What the caller asked of all the zones' weights.
pub data Options { total: WeightTotal, keep_thin_routes: Bool = false }

// How to round one zone's weights. Its routes to the destinations in `held` are held down, which
// means that they're the last to be rounded up.
pub data Rounding { options: Options, held: Set<Text> = Set() }

// A row is thin if its exact share of the total is less than one unit.
pub fn Options.keeps_as_thin(self, amount: Amount, demand: i128) -> Bool {
  @keep_thin_routes and i128(amount) * @total < demand
}

// Returns weights in proportion to the exact routes and `rejected`, which add up to the total.
// Routes that are left with no weight are dropped. `losses` has what each destination has lost by
// the rounding of earlier zones.
pub fn Rounding.scale(
  self,
  exact: [Route],
  rejected: Amount = 0,
  losses: Map<Text, Loss> = Map(),
) -> Weights {
  proved require rejected > 0 or exact.any(route => route.weight > 0)
  proved require exact.all_distinct(route => route.to)
  claim result.add_up_to(@options.total) and result.are_scaled_from(exact, rejected, @options.total)
  claim if @options.keep_thin_routes { result.keep_thin(exact, rejected, @options.total) }
  claim @holds_routes_down(result, exact, exact.sum(route => route.weight) + rejected)

  demand = exact.sum(route => i128(route.weight)) + rejected
  var parts = exact.map(route => Part {
    amount: route.weight,
    lost_before: Loss(losses.get(route.to) else 0),
    priority: @priority_of(route, demand),
  })

  parts.push(Part { amount: rejected })
  shares = round_shares(@options.total, parts)
  var routes = List<Route>()
  for at, route in exact {
    invariant are_routes_of(routes, exact[..at], shares[..at])

    if shares[at] > 0 { routes.push(Route { to: route.to, weight: shares[at] }) }
  }

  rounded = Weights { routes, rejected: shares[exact.size] }
  proof shares_are_scaled(self, rounded, exact, rejected, shares, parts)
  proof thin_shares_are_kept(self, rounded, exact, rejected, shares, parts)
  proof held_shares_are_down(self, rounded, exact, rejected, shares, parts)
  rounded
}

fn Rounding.priority_of(self, route: Route, demand: i128) -> Priority {
  if @options.keeps_as_thin(route.weight, demand) { return :first }
  if @held.has(route.to) { :last } else { :normal }
}

// The rest is for claims.

// A thin row that's kept is exempt from being held down, and from the limit on the weights.
pub spec fn Options.exempts(self, amount: Int, demand: Int) -> Bool {
  @keep_thin_routes and amount * @total < demand
}

// The most that a route should gain by rounding, in the units of total * amount.
pub spec fn Rounding.most_gain(self, to: Text, amount: Int, demand: Int) -> Int {
  is_down = @held.has(to) and not @options.exempts(amount, demand)
  gain_by_rounding(amount * @options.total, demand, is_down)
}

pub spec fn gain_by_rounding(exact: Int, unit: Int, is_down: Bool) -> Int {
  if unit <= 0 or exact % unit == 0 { return 0 }
  if is_down { -(exact % unit) } else { unit - exact % unit }
}

pub spec fn Rounding.holds_flows_down(self, weights: Weights, flows: [Flow], demand: Int) -> Bool {
  @holds_routes_down(weights, flows.map(flow => Route { to: flow.to, weight: flow.amount }), demand)
}

// The weights have the held routes rounded down, unless the others can't make up for them.
spec fn Rounding.holds_routes_down(self, weights: Weights, exact: [Route], demand: Int) -> Bool {
  exact.sum(route => @most_gain(route.to, route.weight, demand)) <= -demand
    or every route in exact {
      weights.weight_to(route.to) * demand - route.weight * @options.total
        <= @most_gain(route.to, route.weight, demand)
    }
}
