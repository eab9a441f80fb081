// Slow, plain models of the rules, for rules.tests. They use none of the package's code, so that
// one slip can't change both.

import traffic { Amount, Percent, Plan, Round, Route, Weights, Zone }
import ./worlds { World, most_tiers }

pub fn usable(zone: Zone) -> Int {
  healthy = match zone.health {
    :up => zone.capacity
    :partly_up(hosts) => zone.capacity * hosts.healthy / hosts.total
    :down => 0
  }

  Int(i128(healthy) * (100 - zone.headroom_percent) / 100)
}

pub fn ordinary(zone: Zone) -> Int {
  usable(Zone { ..zone, headroom_percent: Percent(zone.headroom_percent + zone.reserve_percent) })
}

// What a zone has sent, and what it has received, once the tiers up to `last_tier` are settled. By
// default, that's all of them.
pub fn sent(plan: Plan, name: Str, last_tier: Int = most_tiers) -> Int {
  plan.flows.filter(flow => flow.from == name and flow.tier <= last_tier).sum(flow => flow.amount)
}

pub fn received(plan: Plan, name: Str, last_tier: Int = most_tiers) -> Int {
  plan.flows.filter(flow => flow.to == name and flow.tier <= last_tier).sum(flow => flow.amount)
}

// Returns one round of a plan: zones that have just its demand and its capacity, and its flows.
pub fn one_round(whole: World, plan: Plan, round: Round) -> (World, Plan) {
  var world = copy whole, part = copy plan
  for edit zone in world.zones {
    capacity = if round is :ordinary { ordinary(zone) } else { usable(zone) - ordinary(zone) }
    own = plan.flows.filter(flow => flow.from == zone.name)
    placed = if round is :ordinary { 0 } else { own.sum(flow => flow.amount - flow.on_reserve) }
    zone = Zone {
      name: zone.name,
      demand: zone.demand - placed,
      capacity,
      fallbacks: zone.fallbacks,
    }
  }

  for edit flow in part.flows {
    flow.amount = if round is :ordinary { flow.amount - flow.on_reserve } else { flow.on_reserve }
    flow.on_reserve = 0
  }

  part.flows.retain(flow => flow.amount > 0)
  (world, part)
}

// Hall's condition: the amounts can be placed if no set of zones has more than its links lead to.
fn can_place(amounts: [Int], linked: [List<Int>], limits: [Int]) -> Bool {
  placing = List.filled_by(amounts.size, at => at).filter(at => amounts[at] > 0)
  for set in 1..(1 << placing.size) {
    var excess = 0, reached = List.filled(limits.size, false)
    for bit, at in placing {
      if (set >> bit) & 1 == 0 { continue }
      excess += amounts[at]
      for other in linked[at] {
        if not replace(edit reached[other], true) { excess -= limits[other] }
      }
    }

    if excess > 0 { return false }
  }

  true
}

// Each unit goes to the zone that has the least for its weight, of those that can place one more.
pub fn unit_by_unit(weights: [Int], linked: [List<Int>], limits: [Int]) -> List<Int> {
  var got = List.filled(weights.size, 0), open = weights.map(weight => weight > 0)
  loop {
    var best: Int? = none
    for at, weight in weights {
      if not open[at] { continue }
      if best is some(b) and (2 * got[b] + 1) * weight <= (2 * got[at] + 1) * weights[b] {
        continue
      }

      best = at
    }

    winner = best else return got
    got[winner] += 1
    if got[winner] > weights[winner] or not can_place(got, linked, limits) {
      got[winner] -= 1
      open[winner] = false
    }
  }
}

// Returns the amounts that a zone's weights should be in proportion to, before they're scaled.
pub fn unscaled_weights(world: World, plan: Plan, zone: Zone) -> Weights {
  if zone.demand > 0 {
    own = plan.flows.filter(flow => flow.from == zone.name)
    routes = own.map(flow => Route { to: flow.to, weight: flow.amount })
    return Weights { routes, rejected: zone.demand - sent(plan, zone.name) }
  }

  for round in [Round.ordinary, Round.reserve] {
    (in_round, part) = one_round(world, plan, round)
    if in_round.zone(zone.name).capacity > 0 {
      return Weights { routes: [Route { to: zone.name, weight: 1 }], rejected: 0 }
    }

    for tier in 1..=zone.fallbacks.size {
      allowed = in_round.zones.filter(to => world.allows(zone.name, to.name, tier))
      routes =
        allowed.map(to => Route { to: to.name, weight: to.capacity - received(part, to.name) })
      if routes.any(route => route.weight > 0) { return Weights { routes, rejected: 0 } }
    }
  }

  Weights { routes: [], rejected: 1 }
}

pub fn is_thin(amount: Amount, zone: Zone, total: Int) -> Bool {
  i128(amount) * total < zone.demand
}

// Rounds every share down, and then hands out the units that are left one at a time, each to the
// share with the best right to it, counting what it was owed already. A thin route that's to be
// kept has a better right than any other share.
fn rounded(amounts: [Amount], owed: [i128], is_kept: [Bool], total: Int) -> List<Amount> {
  whole = amounts.sum(amount => i128(amount))
  exact = amounts.map(amount => i128(amount) * total)
  var shares = exact.map(each => Amount(each / whole))
  while shares.sum() < total {
    short = List.filled_by(shares.size, at => at).filter(at => shares[at] * whole < exact[at])
    best = short.max_by(at => (is_kept[at], owed[at] + exact[at] % whole, -at))
    shares[best else panic("some share was rounded down")] += 1
  }

  shares
}

// Zones are rounded in order of name, and a destination is owed what the weights of the earlier
// ones fall short of their flows to it.
pub fn weights_in_turn(
  world: World,
  plan: Plan,
  total: Int,
  keep_thin_routes: Bool,
) -> List<Weights> {
  var all = List<Weights>(), owed = Map<Text, i128>()
  for zone in world.zones {
    unscaled = unscaled_weights(world, plan, zone)
    shares = rounded(
      unscaled.routes.map(route => route.weight) + [unscaled.rejected],
      unscaled.routes.map(route => if zone.demand > 0 { owed.get(route.to) else 0 } else { 0 })
        + [0],
      unscaled.routes.map(route => keep_thin_routes and is_thin(route.weight, zone, total))
        + [false],
      total,
    )

    var weights = Weights { routes: [], rejected: shares[unscaled.routes.size] }
    for at, route in unscaled.routes {
      if shares[at] > 0 {
        weights.routes.push(Route { to: route.to, weight: shares[at] })
      }

      if zone.demand == 0 { continue }
      owed.get_or_insert(route.to, 0) += i128(route.weight) * total - i128(shares[at]) * zone.demand
    }

    all.push(weights)
  }

  all
}

// Returns the zones that these weights send more than their rows and one unit of their busiest
// sender's weight. Traffic is multiplied by the total here, so that unit is the sender's demand.
pub fn overloaded(
  world: World,
  plan: Plan,
  weights: [Weights],
  total: Int,
  keep_thin_routes: Bool,
) -> List<Text> {
  var excess = Map<Text, i128>(), unit = Map<Text, Int>()
  for at, zone in world.zones {
    var left_out = Set<Text>()
    for row in plan.flows.filter(flow => flow.from == zone.name) {
      if keep_thin_routes and is_thin(row.amount, zone, total) {
        left_out.add(row.to)
      } else {
        excess.get_or_insert(row.to, 0) -= i128(row.amount) * total
        unit[row.to] = max(unit.get(row.to) else 0, zone.demand)
      }
    }

    for route in weights[at].routes.filter(route => not left_out.has(route.to)) {
      excess.get_or_insert(route.to, 0) += i128(route.weight) * zone.demand
    }
  }

  excess.keys().filter(name => (excess.get(name) else 0) > (unit.get(name) else 0))
}
