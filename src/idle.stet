// Gives weights to a zone with no demand. It has no flows, but a request may still arrive before
// the next plan.

part proofs/idle

import ./network { Network, is_tier_of }
import ./rounding { Options, Rounding }
import ./rounds { Placement }
import ./table { Flow }
import ./weights { Route, WeightTotal, Weights, has_choice, has_offer, offer }
import ./zones { Round, Zone }

must only panic explicitly

// Returns weights for the idle zone at a position. They lead to ordinary capacity if they can, and
// otherwise to a reserve.
pub fn weights_for(network: Network, at: Size, placed: Placement, total: WeightTotal) -> Weights {
  proved require at < network.zones.size and placed.is_kept_for(network)
  claim result.is_sound_for(network.zones[at], network.forbidden, total)
  claim result.only_lead_to_usable(network.zones)
  claim result.suit_idle(network.zones[at], network.zones, network.forbidden, placed.flows, total)

  weights_in_round(network, at, placed, :ordinary, total)
    else weights_in_round(network, at, placed, :reserve, total)
    else Weights { routes: [], rejected: total }
}

// Requests stay home if the zone has any of one round's capacity, and otherwise go to the first
// tier that has some of that to spare. Returns none if there's no such tier.
fn weights_in_round(
  network: Network,
  at: Size,
  placed: Placement,
  round: Round,
  total: WeightTotal,
) -> Weights? {
  proved require at < network.zones.size and placed.is_kept_for(network)
  claim (result is not none)
    == has_choice(network.zones[at], round, network.zones, network.forbidden, placed.flows)
  claim if result is some(weights) {
    weights.is_sound_for(network.zones[at], network.forbidden, total)
      and weights.only_lead_to_usable(network.zones)
      and weights.suit_idle_in(
        network.zones[at],
        round,
        network.zones,
        network.forbidden,
        placed.flows,
        total,
      )
  }

  zone = network.zones[at]
  ledger = placed.ledger(round)
  rounding = Rounding { options: Options { total } }  // With no rows, none is thin or held.
  if ledger.capacity[at] > 0 { return rounding.scale([Route { to: zone.name, weight: 1 }]) }

  for rank, tier in network.tiers[at] {
    invariant every earlier in 1..rank + 1 {
      not has_offer(zone, round, earlier, network.zones, network.forbidden, placed.flows)
    }

    routes = tier.map(to => Route { to: network.zones[to].name, weight: ledger.spare[to] })
    proof routes_are_offers(routes, network, placed, round, at, rank)
    if routes.any(route => route.weight > 0) {
      weights = rounding.scale(routes)
      proof offers_are_shared(weights, routes, network, placed, round, at, rank, total)
      return weights
    }
  }

  none
}
