// Turns a zone's flows into weights for its router.

import ./apportion { apportion }
import ./ledger { Flow, Ledger }
import ./network { Network, is_tier_of }
import ./zones { Amount, Crossing, Zone }

must only panic explicitly

pub type WeightTotal = Int where it >= 1

pub data Route { to: Text, weight: Amount }

// Where to send a zone's requests, with the most preferred route first. `rejected` is the weight of
// those to turn away: a router that shared them among the routes would overload the destinations.
pub data Weights { routes: List<Route>, rejected: Amount }

// Returns weights for the zone at a position, in proportion to its flows and its unserved demand.
pub fn of_zone(
  network: Network,
  at: Size,
  flows: [Flow],
  ledger: Ledger,
  total: WeightTotal,
) -> Weights {
  proved require at < network.zones.size and ledger.is_kept_for(network)
  proved require every flow in flows {
    flow.from == network.zones[at].name and ledger.flows.has(flow)
  }

  claim result.is_sound_for(network.zones[at], network.forbidden, total)

  if flows.is_empty() and ledger.need[at] == 0 {
    return of_idle_zone(network, at, ledger.spare, total)
  }

  routes = flows.map(flow => Route { to: flow.to, weight: flow.amount })

  scaled(routes, ledger.need[at], total)
}

// A zone with no demand has no flows, but a request may still arrive before the next plan. It stays
// home if the zone is usable, and otherwise goes to the first tier that has spare capacity.
fn of_idle_zone(network: Network, at: Size, spare: [Amount], total: WeightTotal) -> Weights {
  proved require at < network.zones.size and spare.size == network.zones.size
  claim result.is_sound_for(network.zones[at], network.forbidden, total)

  zone = network.zones[at]
  if zone.usable_capacity() > 0 {
    return scaled([Route { to: zone.name, weight: 1 }], 0, total)
  }

  for rank, tier in network.tiers[at] {
    prove is_tier_of(zone, rank + 1, tier, network.zones, network.forbidden)
    routes = tier.map(to => Route { to: network.zones[to].name, weight: spare[to] })
    if routes.any(route => route.weight > 0) { return scaled(routes, 0, total) }
  }

  Weights { routes: [], rejected: total }
}

// Scales weights so that they add up to the total, and drops the routes that are left with none.
fn scaled(routes: [Route], rejected: Amount, total: WeightTotal) -> Weights {
  proved require rejected > 0 or routes.any(route => route.weight > 0)
  claim result.routes.sum(route => route.weight) + result.rejected == total
  claim every kept in result.routes {
    any route in routes { route.to == kept.to }
  }

  weights = routes.map(route => route.weight) + [rejected]
  shares = apportion(total, weights)
  var kept = List<Route>()
  for at, route in routes {
    if shares[at] > 0 { kept.push(Route { to: route.to, weight: shares[at] }) }
  }

  Weights { routes: kept, rejected: shares[routes.size] }
}

// For claims: the weights add up to the total, and only lead where the zone is allowed to go.
pub spec fn Weights.is_sound_for(self, zone: Zone, forbidden: [Crossing], total: Int) -> Bool {
  @routes.sum(route => route.weight) + @rejected == total
    and every route in @routes { may_use(zone, route.to, forbidden) }
}

spec fn may_use(zone: Zone, to: Text, forbidden: [Crossing]) -> Bool {
  any tier in 0..zone.fallbacks.size + 1 { zone.allows(to, tier, forbidden) }
}
