// Turns a zone's flows into weights for its router.

import ./apportion { apportion }
import ./ledger { Flow }
import ./network { Network }
import ./zones { Amount }

pub type WeightTotal = Int where it >= 1

pub data Route { to: Text, weight: Amount }

// Where to send a zone's requests, with the most preferred route first. `rejected` is the weight of
// those to turn away: a router that shared them among the routes would overload the destinations.
pub data Weights { routes: List<Route>, rejected: Amount }

// Returns weights in proportion to one origin's flows and its unserved demand.
pub fn of_flows(flows: [Flow], unserved: Amount, total: WeightTotal) -> Weights {
  scaled(flows.map(flow => Route { to: flow.to, weight: flow.amount }), unserved, total)
}

// A zone with no demand has no flows, but a request may still arrive before the next plan. It stays
// home if the zone is usable, and otherwise goes to the first tier that has spare capacity.
pub fn of_idle_zone(network: Network, at: Size, spare: [Amount], total: WeightTotal) -> Weights {
  zone = network.zones[at]
  if zone.usable_capacity() > 0 {
    return scaled([Route { to: zone.name, weight: 1 }], 0, total)
  }

  for tier in network.tiers[at] {
    routes = tier.map(to => Route { to: network.zones[to].name, weight: spare[to] })
    if routes.any(route => route.weight > 0) { return scaled(routes, 0, total) }
  }

  Weights { routes: [], rejected: total }
}

// Scales weights so that they add up to the total, and drops the routes that are left with none.
fn scaled(routes: [Route], rejected: Amount, total: WeightTotal) -> Weights {
  shares = apportion(total, routes.map(route => route.weight) + [rejected])
  var kept = List<Route>()
  for at, route in routes {
    if shares[at] > 0 { kept.push(Route { to: route.to, weight: shares[at] }) }
  }

  Weights { routes: kept, rejected: shares[routes.size] }
}
