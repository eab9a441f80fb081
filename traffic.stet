// Works out how much of each zone's demand stays home, and how much spills to which neighbors.

pub module

part src/proofs/traffic

import ./src/apportion { sum_of }
import ./src/ledger {
  Ledger, flows_of, has_one_row_per_pair, kept_home, need_before, received, sent,
}
import ./src/network { Network, is_valid }
import ./src/weights { Shortfalls }
import ./src/zones

must not panic

pub type Round = zones.Round

pub type Amount = zones.Amount
pub type Percent = zones.Percent
pub type Hosts = zones.Hosts
pub type Health = zones.Health
pub type Zone = zones.Zone
pub type Crossing = zones.Crossing
pub type Problem = network.Problem
pub type Flow = ledger.Flow
pub type Route = weights.Route
pub type Weights = weights.Weights
pub type WeightTotal = weights.WeightTotal

// How one zone fares, as an origin and as a destination.
pub data Outcome {
  name: Text,
  // How much of its demand is served, at home or elsewhere, and how much isn't.
  served: Amount,
  unserved: Amount,
  // How much it serves, for itself and for visitors, and how much more it could.
  load: Amount,
  spare: Amount,
  weights: Weights,
}

// The flows are ordered by origin, then tier, then destination, and none is for 0. There's an
// outcome for each zone, in order of name. `unserved` is the total for all of them.
pub data Plan { flows: List<Flow>, outcomes: List<Outcome>, unserved: Amount }

// Serves each zone's demand at home first, and then spills the excess tier by tier, dividing
// contested spare capacity in proportion to need. Each zone's weights add up to `weight_total`.
pub fn plan(zones: [Zone], forbidden: [Crossing] = [], weight_total: WeightTotal = 10_000) -> Plan
    fails Problem {
  claim terminates
  claim never panics
  claim succeeds == is_valid(zones, forbidden)

  // Each zone's served and unserved demand add up to what it asked for, and it's given no more than
  // its usable capacity. Its outcome agrees with the table of flows.
  claim if succeeds {
    every zone in zones {
      result.outcome(zone.name) is some(outcome) and outcome.accounts_for(zone, result.flows)
    }
  }

  claim if succeeds {
    result.outcomes.size == zones.size
      and result.unserved == result.outcomes.sum(outcome => outcome.unserved)
  }

  // The table has one row at most for each origin and destination, and none is for 0.
  claim if succeeds {
    has_one_row_per_pair(result.flows) and every flow in result.flows { flow.amount > 0 }
  }

  // The outcomes and the flows are in the order that `Plan` says.
  claim if succeeds {
    every at in 1..result.outcomes.size { result.outcomes[at - 1].name < result.outcomes[at].name }
  }

  claim if succeeds {
    every at in 1..result.flows.size { result.flows[at - 1].comes_before(result.flows[at]) }
  }

  // Visitors never displace local demand.
  claim if succeeds {
    every zone in zones {
      kept_home(result.flows, zone.name) == min(zone.demand, zone.usable_capacity())
    }
  }

  // Demand goes unserved only when every destination allowed to it is full.
  claim if succeeds {
    every zone in zones {
      sent(result.flows, zone.name) == zone.demand
        or result.has_filled(zone, zone.fallbacks.size + 1, zones, forbidden)
    }
  }

  // Traffic only goes where its origin allows, and only once its earlier tiers are full.
  claim if succeeds {
    every flow in result.flows {
      any zone in zones {
        zone.name == flow.from
          and zone.allows(flow.to, flow.tier, forbidden)
          and result.has_filled(zone, flow.tier, zones, forbidden)
      }
    }
  }

  // One zone's first tier comes before another's second, and so on.
  claim if succeeds {
    every flow in result.flows { flow.respects_rank(result.flows, zones, forbidden) }
  }

  // Zones that contest a destination in the same tier share in proportion to need.
  claim if succeeds {
    every flow in result.flows { flow.respects_need(result.flows, zones, forbidden) }
  }

  // Nothing takes a forbidden crossing.
  claim if succeeds {
    every flow in result.flows { not forbidden.has(Crossing { from: flow.from, to: flow.to }) }
  }

  // Each zone's weights add up to the total, and only lead where it's allowed to go.
  claim if succeeds {
    every zone in zones {
      result.outcome(zone.name) is some(outcome)
        and outcome.weights.is_sound_for(zone, forbidden, weight_total)
    }
  }

  // A zone's weights are in proportion to its flows, and `rejected` to its unserved demand.
  claim if succeeds {
    every zone in zones {
      zone.demand == 0
        or (result.outcome(zone.name) is some(outcome)
          and outcome.weights.follow(
            flows_of(result.flows, zone.name),
            outcome.unserved,
            weight_total,
          ))
    }
  }

  // A zone with no demand sends stray requests home if it's usable, or else to its first tier that
  // has spare capacity.
  claim if succeeds {
    every zone in zones {
      zone.demand > 0
        or (result.outcome(zone.name) is some(outcome)
          and outcome.weights.suit_idle(zone, zones, forbidden, result.flows, weight_total))
    }
  }

  // No router is told to send anything to a zone that's down, or has no usable capacity for another
  // reason.
  claim if succeeds {
    every zone in zones {
      result.outcome(zone.name) is some(outcome) and outcome.weights.only_lead_to_usable(zones)
    }
  }

  network = Network.of(zones, forbidden)
  demand = network.zones.map(zone => zone.demand)
  settled = ledger.settle(network, demand, network.zones.map(zone => zone.usable_capacity()))
  flows = settled.flows.sorted_by(flow => (flow.from[..], flow.tier, flow.to[..]))
  outcomes = outcomes_of(network, settled, flows, weight_total)

  proof ledger.need_fits(settled, network)
  finished = Plan { flows, outcomes, unserved: Amount(sum_of(settled.need)) }
  proof totals_carry_over(finished, settled, network, zones, weight_total)
  proof weights_carry_over(finished, settled, network, zones, weight_total)
  proof fullness_carries_over(finished, settled, network, zones)
  proof fairness_carries_over(finished, settled, network, zones)
  finished
}

// `flows` is the ledger's flows in the order that routes should have.
fn outcomes_of(
  network: Network,
  settled: Ledger,
  flows: [Flow],
  weight_total: WeightTotal,
) -> List<Outcome> {
  proved require settled.is_kept_for(network) and is_permutation(flows, settled.flows)
  claim result.size == network.zones.size
    and result.sum(outcome => outcome.unserved) == settled.need.sum()
  claim every at in 0..result.size {
    result[at].accounts_for(network.zones[at], settled.flows)
      and result[at].has_weights_for(network.zones[at], network, settled, flows, weight_total)
  }

  flows_from = flows.group_by(flow => flow.from)
  var outcomes = List<Outcome>(), shortfalls = Shortfalls.new()
  for at, zone in network.zones {
    invariant outcomes.size == at
      and outcomes.sum(outcome => outcome.unserved) == settled.need[..at].sum()
    invariant shortfalls.demand == network.zones[..at].sum(each => each.demand)
    invariant every done in 0..at {
      outcomes[done].accounts_for(network.zones[done], settled.flows)
        and outcomes[done].has_weights_for(
          network.zones[done],
          network,
          settled,
          flows,
          weight_total,
        )
    }

    own_flows = flows_from.get(zone.name) else []
    prove own_flows == flows_of(flows, zone.name)
    prove is_permutation(flows_of(flows, zone.name), flows_of(settled.flows, zone.name))
    own_weights = weights.of_zone(network, at, own_flows, settled, weight_total, shortfalls)
    shortfalls.add(zone.demand, own_flows, own_weights, weight_total)
    outcomes.push(Outcome {
      name: zone.name,
      served: zone.demand - settled.need[at],
      unserved: settled.need[at],
      load: zone.usable_capacity() - settled.spare[at],
      spare: settled.spare[at],
      weights: own_weights,
    })
  }

  outcomes
}

// Returns a zone's outcome, or none if no zone has that name.
pub fn Plan.outcome(self, name: Str) -> read Outcome? {
  @outcomes.first_where(outcome => outcome.name == name)
}

// The claims above use these definitions. No amount is negative, so `load` is at most the usable
// capacity.

pub spec fn Outcome.accounts_for(self, zone: Zone, flows: [Flow]) -> Bool {
  @name == zone.name
    and @served == sent(flows, zone.name)
    and @served + @unserved == zone.demand
    and @load == received(flows, zone.name)
    and @load + @spare == zone.usable_capacity()
}

// Every zone that `origin` may use before a tier, including its home, is at its usable capacity.
pub spec fn Plan.has_filled(
  self,
  origin: Zone,
  tier: Int,
  zones: [Zone],
  forbidden: [Crossing],
) -> Bool {
  every zone in zones {
    every earlier in 0..tier {
      if origin.allows(zone.name, earlier, forbidden) {
        received(@flows, zone.name) == zone.usable_capacity()
      }
    }
  }
}
