// Turns a zone's flows into weights for its router.

part proofs/weights

import ./idle
import ./network { Network }
import ./shares {
  Loss, held_are_down, is_held, others_are_up, is_within_a_unit, only_kept_are_up, round_shares,
}
import ./rounds { Placement }
import ./table { Flow, flows_of, has_one_row_per_pair, sent, spare_in }
import ./zones { Amount, Crossing, Round, Zone }

must only panic explicitly

pub type WeightTotal = Int where it >= 1

pub data Route { to: Text, weight: Amount }

// Where to send a zone's requests, with the most preferred route first. `rejected` is the weight of
// those to turn away: a router that shared them among the routes would overload the destinations.
pub data Weights { routes: List<Route>, rejected: Amount }

pub fn by_name(weights: Weights) -> Map<Text, Amount> {
  proved require weights.routes.all_distinct(route => route.to)
  claim every to: Text { (result.get(to) else 0) == weights.weight_to(to) }

  Map.of(weights.routes, route => (route.to, route.weight))
}

// How far the weights of the zones so far fall short of their flows, at each destination. Later
// zones make up for it. Otherwise zones that are alike would all round up the same destinations.
type Shortfalls { losses: Map<Text, Loss>, demand: ProofOnly<Amount> }
  claim are_at_most(@losses, @demand * Int.max_value(), @demand * Int.max_value())

fn Shortfalls.new() -> Shortfalls {
  claim result.demand == 0

  Shortfalls { losses: Map(), demand: proof_only(0) }
}

// Counts one zone's flows, and the weights that it was given for them.
fn Shortfalls.add(edit self, demand: Amount, flows: [Flow], weights: Weights, total: WeightTotal) {
  proved require @demand + demand <= Int.max_value()
  proved require flows.sum(flow => flow.amount) <= demand and weights.add_up_to(total)
  claim @demand == old @demand + demand

  spec limit = @demand * Int.max_value()
  for at, flow in flows {
    invariant are_at_most(
      @losses,
      limit + flows[..at].sum(each => each.amount) * Int.max_value(),
      limit,
    )

    @losses[flow.to] = Loss((@losses.get(flow.to) else 0) + i128(flow.amount) * total)
  }

  for at, route in weights.routes {
    invariant are_at_most(
      @losses,
      limit + demand * Int.max_value(),
      limit + weights.routes[..at].sum(each => each.weight) * demand,
    )

    prove (weights.routes[..at].sum(each => each.weight) + route.weight) * demand
      <= Int.max_value() * demand
    @losses[route.to] = Loss((@losses.get(route.to) else 0) - i128(route.weight) * demand)
  }

  @demand = proof_only(@demand + demand)
}

// Returns every zone's weights, which are rounded in order of name. A zone rounds down its routes
// to the destinations that are `held` for it, as far as it can.
pub fn of_zones(
  network: Network,
  placed: Placement,
  total: WeightTotal,
  keep_thin_routes: Bool,
  held: [Set<Text>],
) -> List<Weights> {
  proved require placed.is_kept_for(network) and held.size == network.zones.size
  claim are_all_for(result, network.zones.size, network, placed, total, keep_thin_routes)
  claim every at, zone in network.zones {
    heed(result[at], flows_of(placed.flows, zone.name), Holding {
      demand: zone.demand,
      total,
      keep_thin_routes,
      held: held[at],
    })
  }

  flows_from = placed.flows.group_by(flow => flow.from)
  var all = List<Weights>(), shortfalls = Shortfalls.new()
  for at, zone in network.zones {
    invariant are_all_for(all, at, network, placed, total, keep_thin_routes)
    invariant every done in 0..at {
      heed(all[done], flows_of(placed.flows, network.zones[done].name), Holding {
        demand: network.zones[done].demand,
        total,
        keep_thin_routes,
        held: held[done],
      })
    }

    invariant shortfalls.demand == network.zones[..at].sum(each => each.demand)

    flows = flows_from.get(zone.name) else []
    prove flows == flows_of(placed.flows, zone.name)
    weights = of_zone(network, at, flows, placed, total, shortfalls, keep_thin_routes, held[at])
    shortfalls.add(zone.demand, flows, weights, total)
    all.push(weights)
  }

  all
}

// Returns weights for the zone at a position, in proportion to its flows and its unserved demand.
fn of_zone(
  network: Network,
  at: Size,
  flows: [Flow],
  placed: Placement,
  total: WeightTotal,
  shortfalls: Shortfalls,
  keep_thin_routes: Bool,
  held: Set<Text>,
) -> Weights {
  proved require at < network.zones.size and placed.is_kept_for(network)
  proved require flows == flows_of(placed.flows, network.zones[at].name)
  claim result.is_sound_for(network.zones[at], network.forbidden, total)
  claim result.only_lead_to_usable(network.zones)
  claim if network.zones[at].demand > 0 {
    result.follow(flows, placed.reserve.need[at], total)
  } else {
    result.suit_idle(network.zones[at], network.zones, network.forbidden, placed.flows, total)
  }

  claim if keep_thin_routes and network.zones[at].demand > 0 {
    result.keep_thin_flows(flows, placed.reserve.need[at], total)
  }

  claim heed(result, flows, Holding {
    demand: network.zones[at].demand,
    total,
    keep_thin_routes,
    held,
  })

  proof own_flows_are_sound(flows, placed, network, at)
  unserved = placed.reserve.need[at]
  if flows.is_empty() and unserved == 0 { return idle.weights_for(network, at, placed, total) }

  routes = flows.map(flow => Route { to: flow.to, weight: flow.amount })

  scaled(routes, unserved, total, shortfalls, keep_thin_routes, held)
}

// Scales weights so that they add up to the total, and drops the routes that are left with none.
pub fn scaled(
  routes: [Route],
  rejected: Amount,
  total: WeightTotal,
  shortfalls: Shortfalls = Shortfalls.new(),
  keep_thin_routes: Bool = false,
  held: Set<Text> = Set(),
) -> Weights {
  proved require rejected > 0 or routes.any(route => route.weight > 0)
  proved require routes.all_distinct(route => route.to)
  claim result.add_up_to(total) and result.are_scaled_from(routes, rejected, total)
  claim if keep_thin_routes { result.keep_thin(routes, rejected, total) }
  claim heed_in(result, routes, Holding {
    demand: routes.sum(route => route.weight) + rejected,
    total,
    keep_thin_routes,
    held,
  })

  weights = routes.map(route => route.weight) + [rejected]
  lost_before = routes.map(route => Loss(shortfalls.losses.get(route.to) else 0)) + [0]
  keep_count = if keep_thin_routes { routes.size } else { 0 }  // This leaves out `rejected`.
  var held_at = Set<Size>()
  for at, route in routes {
    if held.has(route.to) { held_at.add(at) }
  }

  shares = round_shares(total, weights, lost_before, keep_count, held_at)
  var kept = List<Route>()
  for at, route in routes {
    invariant are_kept(kept, routes[..at], shares[..at])

    if shares[at] > 0 { kept.push(Route { to: route.to, weight: shares[at] }) }
  }

  rounded = Weights { routes: kept, rejected: shares[routes.size] }
  proof shares_are_scaled(rounded, routes, rejected, shares, weights)
  proof thin_shares_are_kept(rounded, routes, rejected, shares, weights, total)
  proof held_shares_are_down(
    rounded,
    routes,
    rejected,
    shares,
    weights,
    held_at,
    keep_count,
    Holding { demand: weights.sum(), total, keep_thin_routes, held },
  )
  rounded
}

// The rest is for claims.

spec fn are_at_most(losses: Map<Text, Loss>, most_lost: Int, most_gained: Int) -> Bool {
  most_lost >= 0
    and most_gained >= 0
    and every _, loss in losses { -most_gained <= loss <= most_lost }
}

// These are weights for the first `count` zones.
pub spec fn are_all_for(
  all: [Weights],
  count: Int,
  network: Network,
  placed: Placement,
  total: Int,
  keep_thin_routes: Bool,
) -> Bool {
  all.size == count
    and count <= network.zones.size
    and count <= placed.reserve.need.size
    and every at in 0..count {
      are_for(
        all[at],
        network.zones[at],
        placed.reserve.need[at],
        network,
        placed.flows,
        total,
        keep_thin_routes,
      )
    }
}

// All the rules for one zone's weights.
pub spec fn are_for(
  weights: Weights,
  zone: Zone,
  unserved: Int,
  network: Network,
  flows: [Flow],
  total: Int,
  keep_thin_routes: Bool,
) -> Bool {
  weights.is_sound_for(zone, network.forbidden, total)
    and weights.only_lead_to_usable(network.zones)
    and if zone.demand > 0 {
      weights.follow(flows_of(flows, zone.name), unserved, total)
        and (not keep_thin_routes
          or weights.keep_thin_flows(flows_of(flows, zone.name), unserved, total))
    } else {
      weights.suit_idle(zone, network.zones, network.forbidden, flows, total)
    }
}

// The weights add up to the total, and only lead where the zone is allowed to go.
pub spec fn Weights.is_sound_for(self, zone: Zone, forbidden: [Crossing], total: Int) -> Bool {
  @add_up_to(total) and every route in @routes { may_use(zone, route.to, forbidden) }
}

internal spec fn Weights.add_up_to(self, total: Int) -> Bool {
  @routes.sum(route => route.weight) + @rejected == total
    and @routes.all_distinct(route => route.to)
    and every route in @routes { route.weight > 0 }
}

pub spec fn Weights.only_lead_to_usable(self, zones: [Zone]) -> Bool {
  every route in @routes {
    every to in zones { to.name != route.to or to.usable_capacity() > 0 }
  }
}

// The weights are one zone's flows and its unserved demand, scaled to the total.
pub spec fn Weights.follow(self, flows: [Flow], unserved: Int, total: Int) -> Bool {
  @are_scaled_from(flows.map(flow => Route { to: flow.to, weight: flow.amount }), unserved, total)
}

// The weights are in proportion to the exact ones. Nothing is given weight if it had none, and
// rounding puts each out by less than one unit, however many routes there are.
internal spec fn Weights.are_scaled_from(self, exact: [Route], rejected: Int, total: Int) -> Bool {
  whole = exact.sum(route => route.weight) + rejected
  (every kept in @routes {
    any route in exact { route.to == kept.to and route.weight > 0 }
  })
    and (rejected > 0 or @rejected == 0)
    and is_within_a_unit(@rejected, total, rejected, whole)
    and every route in exact {
      is_within_a_unit(@weight_to(route.to), total, route.weight, whole)
    }
}

pub spec fn Weights.keep_thin_flows(self, flows: [Flow], unserved: Int, total: Int) -> Bool {
  @keep_thin(flows.map(flow => Route { to: flow.to, weight: flow.amount }), unserved, total)
}

// Every route is kept, unless there's no unit left to give it: nothing has been rounded up, except
// routes from 0 to 1.
spec fn Weights.keep_thin(self, exact: [Route], rejected: Int, total: Int) -> Bool {
  whole = exact.sum(route => route.weight) + rejected
  (every route in exact { route.weight == 0 or @weight_to(route.to) > 0 })
    or (@rejected * whole <= total * rejected and every route in exact {
      @weight_to(route.to) == 1 or @weight_to(route.to) * whole <= total * route.weight
    })
}

// How one zone is asked to round its weights.
pub spec data Holding { demand: Int, total: Int, keep_thin_routes: Bool, held: Set<Text> }

// The most that a route should gain by rounding, in the units of total * amount.
pub spec fn Holding.most_gain(self, to: Text, amount: Int) -> Int {
  is_kept = @keep_thin_routes and amount * @total < @demand
  gain_by_rounding(amount * @total, @demand, is_down: @held.has(to) and not is_kept)
}

pub spec fn gain_by_rounding(exact: Int, unit: Int, is_down: Bool) -> Int {
  if unit <= 0 or exact % unit == 0 { return 0 }
  if is_down { -(exact % unit) } else { unit - exact % unit }
}

// The held routes are rounded down, unless the others can't make up for them.
pub spec fn heed(weights: Weights, flows: [Flow], holding: Holding) -> Bool {
  heed_in(weights, flows.map(flow => Route { to: flow.to, weight: flow.amount }), holding)
}

spec fn heed_in(weights: Weights, exact: [Route], holding: Holding) -> Bool {
  exact.sum(route => holding.most_gain(route.to, route.weight)) <= -holding.demand
    or every route in exact {
      weights.weight_to(route.to) * holding.demand - route.weight * holding.total
        <= holding.most_gain(route.to, route.weight)
    }
}

// Ordinary capacity comes before any reserve, and the weight is only rejected if there's neither.
pub spec fn Weights.suit_idle(
  self,
  zone: Zone,
  zones: [Zone],
  forbidden: [Crossing],
  flows: [Flow],
  total: Int,
) -> Bool {
  if has_choice(zone, :ordinary, zones, forbidden, flows) {
    @suit_idle_in(zone, :ordinary, zones, forbidden, flows, total)
  } else if has_choice(zone, :reserve, zones, forbidden, flows) {
    @suit_idle_in(zone, :reserve, zones, forbidden, flows, total)
  } else {
    @rejected == total
  }
}

pub spec fn has_choice(
  zone: Zone,
  round: Round,
  zones: [Zone],
  forbidden: [Crossing],
  flows: [Flow],
) -> Bool {
  zone.capacity_in(round) > 0 or any tier in 1..zone.fallbacks.size + 1 {
    has_offer(zone, round, tier, zones, forbidden, flows)
  }
}

// All the weight stays home if the zone has any of the round's capacity, however full it is.
// Otherwise it's shared over the first tier that has some to spare.
pub spec fn Weights.suit_idle_in(
  self,
  zone: Zone,
  round: Round,
  zones: [Zone],
  forbidden: [Crossing],
  flows: [Flow],
  total: Int,
) -> Bool {
  if zone.capacity_in(round) > 0 {
    return @rejected == 0 and every route in @routes { route.to == zone.name }
  }

  every tier in 1..zone.fallbacks.size + 1 {
    if has_offer(zone, round, tier, zones, forbidden, flows) and every earlier in 1..tier {
      not has_offer(zone, round, earlier, zones, forbidden, flows)
    } {
      @share_offers(zone, round, tier, zones, forbidden, flows, total)
    }
  }
}

pub spec fn Weights.share_offers(
  self,
  zone: Zone,
  round: Round,
  tier: Int,
  zones: [Zone],
  forbidden: [Crossing],
  flows: [Flow],
  total: Int,
) -> Bool {
  whole = zones.sum(to => offer(zone, round, tier, to, forbidden, flows))
  @rejected == 0
    and (every to in zones {
      is_within_a_unit(
        @weight_to(to.name),
        total,
        offer(zone, round, tier, to, forbidden, flows),
        whole,
      )
    })
    and (every route in @routes {
      any to in zones {
        to.name == route.to and offer(zone, round, tier, to, forbidden, flows) > 0
      }
    })
}

// What `to` has left of a round's capacity after all the flows, if the zone may use it in this
// tier.
pub spec fn offer(
  zone: Zone,
  round: Round,
  tier: Int,
  to: Zone,
  forbidden: [Crossing],
  flows: [Flow],
) -> Int {
  if zone.allows(to.name, tier, forbidden) { spare_in(flows, to, round) } else { 0 }
}

pub spec fn has_offer(
  zone: Zone,
  round: Round,
  tier: Int,
  zones: [Zone],
  forbidden: [Crossing],
  flows: [Flow],
) -> Bool {
  any to in zones { offer(zone, round, tier, to, forbidden, flows) > 0 }
}

pub spec fn Weights.weight_to(self, to: Text) -> Int { weight_in(@routes, to) }

spec fn weight_in(routes: [Route], to: Text) -> Int {
  routes.sum(route => if route.to == to { route.weight } else { 0 })
}

spec fn may_use(zone: Zone, to: Text, forbidden: [Crossing]) -> Bool {
  any tier in 0..zone.fallbacks.size + 1 { zone.allows(to, tier, forbidden) }
}
