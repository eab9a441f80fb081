// Works out how much of each zone's demand stays home, and how much spills to which neighbors.

pub module

part src/proofs/traffic

import ./src/apportion { sum_of }
import ./src/idle
import ./src/in_turn { are_for }
import ./src/limit { keeps_limit_at, weights_within_limit }
import ./src/network { Network, is_valid }
import ./src/rounding { Options }
import ./src/rounds { Placement }
import ./src/table {
  demand_in, flows_of, has_one_row_per_pair, kept_home, need_before, placed_in, received, sent,
  spare_in,
}
import ./src/weights
import ./src/zones

must not panic

pub type Round = zones.Round

pub type Amount = zones.Amount
pub type Percent = zones.Percent
pub type Hosts = zones.Hosts
pub type Health = zones.Health
pub type Zone = zones.Zone
pub type Crossing = zones.Crossing
pub type Problem = network.Problem
pub type Flow = table.Flow
pub type Route = weights.Route
pub type Weights = weights.Weights
pub type WeightTotal = weights.WeightTotal

// How one zone fares, as an origin and as a destination.
pub data Outcome {
  name: Text,
  // How much of its demand is served, at home or elsewhere, and how much isn't.
  served: Amount,
  unserved: Amount,
  // How much it serves, for itself and for visitors, and how much more it could.
  load: Amount,
  spare: Amount,
  // The part of its load that's on its reserve.
  reserve_spent: Amount = 0,
  weights: Weights,
}

// The flows are ordered by origin, then tier, then destination, and none is for 0. There's an
// outcome for each zone, in order of name. `unserved` and `reserve_spent` are the totals for all of
// them.
pub data Plan {
  flows: List<Flow>,
  outcomes: List<Outcome>,
  unserved: Amount,
  reserve_spent: Amount = 0,
}

// Serves each zone's demand at home first, and then spills the excess tier by tier, dividing
// contested spare capacity in proportion to need. It does that on ordinary capacity, and then again
// on the reserves for what's left. Each zone's weights add up to `weight_total`, and all of them
// together send no zone more than its flows and one unit of its busiest sender's weight.
//
// With `keep_thin_routes`, a flow whose share of that total is less than one unit gets a weight of
// 1, as far as rounding the zone's other weights down can pay for it. Those routes are left out of
// that limit, and can take a destination far past it.
pub fn plan(
  zones: [Zone],
  forbidden: [Crossing] = [],
  weight_total: WeightTotal = 10_000,
  keep_thin_routes: Bool = false,
) -> Plan fails Problem {
  claim terminates
  claim never panics
  claim succeeds == is_valid(zones, forbidden)

  // Each zone's served and unserved demand add up to what it asked for, and it's given no more than
  // its usable capacity. Its outcome agrees with the table of flows.
  claim if succeeds {
    every zone in zones {
      result.outcome(zone.name) is some(outcome) and outcome.accounts_for(zone, result.flows)
    }
  }

  claim if succeeds {
    result.outcomes.size == zones.size
      and result.unserved == result.outcomes.sum(outcome => outcome.unserved)
      and result.reserve_spent == result.outcomes.sum(outcome => outcome.reserve_spent)
  }

  // The table has one row at most for each origin and destination, and none is for 0, or for less
  // than it has on reserve.
  claim if succeeds {
    has_one_row_per_pair(result.flows) and every flow in result.flows { flow.is_well_formed() }
  }

  // The outcomes and the flows are in the order that `Plan` says.
  claim if succeeds {
    every at in 1..result.outcomes.size { result.outcomes[at - 1].name < result.outcomes[at].name }
  }

  claim if succeeds {
    every at in 1..result.flows.size { result.flows[at - 1].comes_before(result.flows[at]) }
  }

  // In each round, a zone's own demand comes before its visitors.
  claim if succeeds {
    every zone in zones {
      every round: Round {
        kept_home(placed_in(result.flows, round), zone.name)
          == min(demand_in(result.flows, zone, round), zone.capacity_in(round))
      }
    }
  }

  // Visitors never displace local demand. A zone keeps at home all that its ordinary capacity
  // allows, and if any of its demand is unserved, it serves no visitors.
  claim if succeeds {
    every zone in zones { result.puts_first(zone) }
  }

  // Demand goes on a reserve only when the ordinary capacity that's allowed to it is all full.
  claim if succeeds {
    every flow in result.flows {
      every zone in zones {
        if flow.on_reserve > 0 and zone.name == flow.from {
          result.has_filled_in(:ordinary, zone, zone.fallbacks.size + 1, zones, forbidden)
        }
      }
    }
  }

  // Demand goes unserved only when every destination allowed to it is full, reserves included.
  claim if succeeds {
    every zone in zones {
      sent(result.flows, zone.name) == zone.demand
        or result.has_filled(zone, zone.fallbacks.size + 1, zones, forbidden)
    }
  }

  // Traffic only goes where its origin allows, and in each round, only once its earlier tiers are
  // full.
  claim if succeeds {
    every flow in result.flows {
      any zone in zones {
        zone.name == flow.from
          and zone.allows(flow.to, flow.tier, forbidden)
          and every round: Round {
            flow.part_in(round).amount == 0
              or result.has_filled_in(round, zone, flow.tier, zones, forbidden)
          }
      }
    }
  }

  // In each round, one zone's first tier comes before another's second, and so on.
  claim if succeeds {
    every flow in result.flows { flow.respects_rank(result.flows, zones, forbidden) }
  }

  // Zones that contest a destination in the same round and tier share in proportion to need.
  claim if succeeds {
    every flow in result.flows { flow.respects_need(result.flows, zones, forbidden) }
  }

  // Nothing takes a forbidden crossing.
  claim if succeeds {
    every flow in result.flows { not forbidden.has(Crossing { from: flow.from, to: flow.to }) }
  }

  // Each zone's weights add up to the total, and only lead where it's allowed to go.
  claim if succeeds {
    every zone in zones {
      result.outcome(zone.name) is some(outcome)
        and outcome.weights.is_sound_for(zone, forbidden, weight_total)
    }
  }

  // A zone's weights are in proportion to its flows, and `rejected` to its unserved demand.
  claim if succeeds {
    every zone in zones {
      zone.demand == 0
        or (result.outcome(zone.name) is some(outcome)
          and outcome.weights.follow(
            flows_of(result.flows, zone.name),
            outcome.unserved,
            weight_total,
          ))
    }
  }

  // If thin routes are kept, each of a zone's flows has a route, or else those routes have taken
  // every unit that rounding down left.
  claim if succeeds and keep_thin_routes {
    every zone in zones {
      zone.demand == 0
        or (result.outcome(zone.name) is some(outcome)
          and outcome.weights.keep_thin_flows(
            flows_of(result.flows, zone.name),
            outcome.unserved,
            weight_total,
          ))
    }
  }

  // The routers together send no zone more than its flows and one unit of its busiest sender's
  // weight, apart from thin routes that are kept.
  claim if succeeds {
    every zone in zones {
      result.keeps_limit_at(zone.name, weight_total, keep_thin_routes)
    }
  }

  // A zone with no demand sends stray requests home or to its first tier with capacity to spare,
  // trying ordinary capacity and then the reserves.
  claim if succeeds {
    every zone in zones {
      zone.demand > 0
        or (result.outcome(zone.name) is some(outcome)
          and outcome.weights.suit_idle(zone, zones, forbidden, result.flows, weight_total))
    }
  }

  // No router is told to send anything to a zone that's down, or has no usable capacity for another
  // reason.
  claim if succeeds {
    every zone in zones {
      result.outcome(zone.name) is some(outcome) and outcome.weights.only_lead_to_usable(zones)
    }
  }

  network = Network.of(zones, forbidden)
  placed = rounds.place(network)
  options = Options { total: weight_total, keep_thin_routes }
  outcomes = outcomes_of(network, placed, options)

  spec whole = placed
  finished = Plan {
    flows: placed.flows,
    outcomes,
    unserved: Amount(sum_of(placed.reserve.need)),
    reserve_spent: Amount(sum_of(placed.reserve.capacity) - sum_of(placed.reserve.spare)),
  }

  proof weights_carry_over(finished, whole, network, zones, options)
  proof limit_carries_over(finished, whole, network, zones, options)
  proof home_carries_over(finished, whole, network, zones)
  proof fullness_carries_over(finished, whole, network, zones)
  proof tiers_carry_over(finished, whole, network, zones)
  proof reserves_come_last(finished, whole, network, zones)
  proof fairness_carries_over(finished, whole, network, zones)
  finished
}

fn outcomes_of(network: Network, placed: Placement, options: Options) -> List<Outcome> {
  proved require placed.is_kept_for(network)
  claim result.size == network.zones.size
    and result.sum(outcome => outcome.unserved) == placed.reserve.need.sum()
    and result.sum(outcome => outcome.reserve_spent)
      == placed.reserve.capacity.sum() - placed.reserve.spare.sum()
  claim every at in 0..result.size {
    result[at].accounts_for(network.zones[at], placed.flows)
      and are_for(
        result[at].weights,
        network.zones[at],
        result[at].unserved,
        network,
        placed.flows,
        options,
      )
  }

  claim every zone in network.zones {
    keeps_limit_at(
      zone.name,
      result.map(outcome => outcome.weights),
      network,
      placed.flows,
      options,
    )
  }

  all_weights = weights_within_limit(network, placed, options)
  var outcomes = List<Outcome>()
  for at, zone in network.zones {
    invariant outcomes.size == at
      and outcomes.sum(outcome => outcome.unserved) == placed.reserve.need[..at].sum()
    invariant outcomes.sum(outcome => outcome.reserve_spent)
      == placed.reserve.capacity[..at].sum() - placed.reserve.spare[..at].sum()
    invariant every done in 0..at {
      outcomes[done].accounts_for(network.zones[done], placed.flows)
        and outcomes[done].unserved == placed.reserve.need[done]
        and outcomes[done].weights == all_weights[done]
    }

    unserved = placed.reserve.need[at]
    spare = placed.ordinary.spare[at] + placed.reserve.spare[at]
    outcomes.push(Outcome {
      name: zone.name,
      served: zone.demand - unserved,
      unserved,
      load: zone.usable_capacity() - spare,
      spare,
      reserve_spent: placed.reserve.capacity[at] - placed.reserve.spare[at],
      weights: all_weights[at],
    })
  }

  prove outcomes.map(outcome => outcome.weights) == all_weights
  outcomes
}

// Returns a zone's outcome, or none if no zone has that name.
pub fn Plan.outcome(self, name: Str) -> read Outcome? {
  @outcomes.first_where(outcome => outcome.name == name)
}

// The claims above use these definitions. No amount is negative, so `load` is at most the usable
// capacity.

pub spec fn Outcome.accounts_for(self, zone: Zone, flows: [Flow]) -> Bool {
  @name == zone.name
    and @served == sent(flows, zone.name)
    and @served + @unserved == zone.demand
    and @load == received(flows, zone.name)
    and @load + @spare == zone.usable_capacity()
    and @reserve_spent == received(placed_in(flows, :reserve), zone.name)
    and @reserve_spent <= zone.capacity_in(:reserve)
    and @load - @reserve_spent <= zone.capacity_in(:ordinary)
}

pub spec fn Plan.puts_first(self, zone: Zone) -> Bool {
  kept_home(@flows, zone.name) >= min(zone.demand, zone.capacity_in(:ordinary))
    and (sent(@flows, zone.name) == zone.demand
      or every flow in @flows { flow.to != zone.name or flow.from == zone.name })
}

// Traffic is multiplied by the total here, so one unit of a zone's weight is its demand. A zone
// with demand has no route without a row, so these rows cover all that the weights send.
pub spec fn Plan.keeps_limit_at(self, to: Text, total: Int, keep_thin_routes: Bool) -> Bool {
  rows = @flows.filter(
    row => row.to == to and not (keep_thin_routes and row.amount * total < @demand_of(row.from))
  )

  excess = rows.sum(row => @demand_of(row.from) * @weight_of(row) - row.amount * total)
  excess <= 0 or any row in rows { excess <= @demand_of(row.from) }
}

pub spec fn Plan.demand_of(self, name: Text) -> Int {
  if @outcome(name) is some(outcome) { outcome.served + outcome.unserved } else { 0 }
}

pub spec fn Plan.weight_of(self, row: Flow) -> Int {
  if @outcome(row.from) is some(outcome) { outcome.weights.weight_to(row.to) } else { 0 }
}

// Every zone that `origin` may use before a tier, including its home, is at its usable capacity.
pub spec fn Plan.has_filled(
  self,
  origin: Zone,
  tier: Int,
  zones: [Zone],
  forbidden: [Crossing],
) -> Bool {
  every zone in zones {
    every earlier in 0..tier {
      if origin.allows(zone.name, earlier, forbidden) {
        received(@flows, zone.name) == zone.usable_capacity()
      }
    }
  }
}

// They have nothing left of one round's capacity.
pub spec fn Plan.has_filled_in(
  self,
  round: Round,
  origin: Zone,
  tier: Int,
  zones: [Zone],
  forbidden: [Crossing],
) -> Bool {
  every zone in zones {
    every earlier in 0..tier {
      if origin.allows(zone.name, earlier, forbidden) { spare_in(@flows, zone, round) == 0 }
    }
  }
}
