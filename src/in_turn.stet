// Works out the zones' weights one after another, so that each can make up for how the earlier ones
// were rounded.

part proofs/in_turn

import ./idle
import ./network { Network }
import ./rounding { Options, Rounding }
import ./rounds { Placement }
import ./shares { Loss }
import ./table { Flow, flows_of, has_one_row_per_pair, sent }
import ./weights { Route, WeightTotal, Weights }
import ./zones { Amount, Zone }

must only panic explicitly

// How far the weights of the zones so far fall short of their flows, at each destination. Later
// zones make up for it. Otherwise zones that are alike would all round up the same destinations.
type Shortfalls { losses: Map<Text, Loss>, demand: ProofOnly<Amount> }
  claim are_at_most(@losses, @demand * Int.max_value(), @demand * Int.max_value())

fn Shortfalls.new() -> Shortfalls {
  claim result.demand == 0

  Shortfalls { losses: Map(), demand: proof_only(0) }
}

// Counts one zone's flows, and the weights that it was given for them.
fn Shortfalls.add(edit self, demand: Amount, flows: [Flow], weights: Weights, total: WeightTotal) {
  proved require @demand + demand <= Int.max_value()
  proved require flows.sum(flow => flow.amount) <= demand and weights.add_up_to(total)
  claim @demand == old @demand + demand

  spec limit = @demand * Int.max_value()
  for at, flow in flows {
    invariant are_at_most(
      @losses,
      limit + flows[..at].sum(each => each.amount) * Int.max_value(),
      limit,
    )

    @losses[flow.to] = Loss((@losses.get(flow.to) else 0) + i128(flow.amount) * total)
  }

  for at, route in weights.routes {
    invariant are_at_most(
      @losses,
      limit + demand * Int.max_value(),
      limit + weights.routes[..at].sum(each => each.weight) * demand,
    )

    prove (weights.routes[..at].sum(each => each.weight) + route.weight) * demand
      <= Int.max_value() * demand
    @losses[route.to] = Loss((@losses.get(route.to) else 0) - i128(route.weight) * demand)
  }

  @demand = proof_only(@demand + demand)
}

// Returns every zone's weights, which are rounded in order of name, each zone by its own rounding.
pub fn weights_in_turn(
  network: Network,
  placed: Placement,
  roundings: [Rounding],
) -> List<Weights> {
  proved require placed.is_kept_for(network) and roundings.size == network.zones.size
  claim result.size == network.zones.size and are_rounded_by(result, roundings, network, placed)

  flows_from = placed.flows.group_by(flow => flow.from)
  var all = List<Weights>(), shortfalls = Shortfalls.new()
  for at, zone in network.zones {
    invariant all.size == at and are_rounded_by(all, roundings, network, placed)
    invariant shortfalls.demand == network.zones[..at].sum(each => each.demand)

    flows = flows_from.get(zone.name) else []
    prove flows == flows_of(placed.flows, zone.name)
    weights = weights_of_zone(network, at, flows, placed, roundings[at], shortfalls)
    shortfalls.add(zone.demand, flows, weights, roundings[at].options.total)
    all.push(weights)
  }

  all
}

// Returns weights for the zone at a position, in proportion to its flows and its unserved demand.
fn weights_of_zone(
  network: Network,
  at: Size,
  flows: [Flow],
  placed: Placement,
  rounding: Rounding,
  shortfalls: Shortfalls,
) -> Weights {
  proved require at < network.zones.size and placed.is_kept_for(network)
  proved require flows == flows_of(placed.flows, network.zones[at].name)
  claim are_for(
    result,
    network.zones[at],
    placed.reserve.need[at],
    network,
    placed.flows,
    rounding.options,
  )
  claim rounding.holds_flows_down(result, flows, network.zones[at].demand)

  proof own_flows_are_sound(flows, placed, network, at)
  unserved = placed.reserve.need[at]
  if flows.is_empty() and unserved == 0 {
    return idle.weights_for(network, at, placed, rounding.options.total)
  }

  exact = flows.map(flow => Route { to: flow.to, weight: flow.amount })
  rounding.scale(exact, unserved, shortfalls.losses)
}

// The rest is for claims.

spec fn are_at_most(losses: Map<Text, Loss>, most_lost: Int, most_gained: Int) -> Bool {
  most_lost >= 0
    and most_gained >= 0
    and every _, loss in losses { -most_gained <= loss <= most_lost }
}

// These are weights for the first zones, or for all of them, and each follows its zone's rounding.
pub spec fn are_rounded_by(
  all: [Weights],
  roundings: [Rounding],
  network: Network,
  placed: Placement,
) -> Bool {
  all.size <= network.zones.size
    and all.size <= roundings.size
    and all.size <= placed.reserve.need.size
    and every at, weights in all {
      zone = network.zones[at]
      are_for(weights, zone, placed.reserve.need[at], network, placed.flows, roundings[at].options)
        and roundings[at].holds_flows_down(weights, flows_of(placed.flows, zone.name), zone.demand)
    }
}

// All the rules for one zone's weights.
pub spec fn are_for(
  weights: Weights,
  zone: Zone,
  unserved: Int,
  network: Network,
  flows: [Flow],
  options: Options,
) -> Bool {
  total = options.total
  weights.is_sound_for(zone, network.forbidden, total)
    and weights.only_lead_to_usable(network.zones)
    and if zone.demand > 0 {
      weights.follow(flows_of(flows, zone.name), unserved, total)
        and (not options.keep_thin_routes
          or weights.keep_thin_flows(flows_of(flows, zone.name), unserved, total))
    } else {
      weights.suit_idle(zone, network.zones, network.forbidden, flows, total)
    }
}
