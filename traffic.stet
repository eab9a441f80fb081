// Works out how much of each zone's demand stays home, and how much spills to which neighbors.

pub module

import ./src/ledger
import ./src/network { Network }
import ./src/weights
import ./src/zones

pub type Amount = zones.Amount
pub type Percent = zones.Percent
pub type Hosts = zones.Hosts
pub type Health = zones.Health
pub type Zone = zones.Zone
pub type Crossing = zones.Crossing
pub type Problem = network.Problem
pub type Flow = ledger.Flow
pub type Route = weights.Route
pub type Weights = weights.Weights
pub type WeightTotal = weights.WeightTotal

// How one zone fares, as an origin and as a destination.
pub data Outcome {
  name: Text,
  // How much of its demand is served, at home or elsewhere, and how much isn't.
  served: Amount,
  unserved: Amount,
  // How much it serves, for itself and for visitors, and how much more it could.
  load: Amount,
  spare: Amount,
  weights: Weights,
}

// The flows are ordered by origin, then tier, then destination, and none is for 0. There's an
// outcome for each zone, in order of name.
pub data Plan { flows: List<Flow>, outcomes: List<Outcome> }

// Serves each zone's demand at home first, and then spills the excess tier by tier, dividing
// contested spare capacity in proportion to need. Each zone's weights add up to `weight_total`.
pub fn plan(zones: [Zone], forbidden: [Crossing] = [], weight_total: WeightTotal = 10_000) -> Plan
    fails Problem {
  network = Network.of(zones, forbidden)
  settled = ledger.settle(network)
  flows = settled.flows.sorted_by(flow => (flow.from[..], flow.tier, flow.to[..]))
  flows_from = flows.group_by(flow => flow.from)

  var outcomes = List<Outcome>()
  for at, zone in network.zones {
    outcomes.push(Outcome {
      name: zone.name,
      served: zone.demand - settled.need[at],
      unserved: settled.need[at],
      load: zone.usable_capacity() - settled.spare[at],
      spare: settled.spare[at],
      weights: if zone.demand == 0 {
        weights.of_idle_zone(network, at, settled.spare, weight_total)
      } else {
        weights.of_flows(flows_from.get(zone.name) else [], settled.need[at], weight_total)
      },
    })
  }

  Plan { flows, outcomes }
}

// Returns a zone's outcome, or none if no zone has that name.
pub fn Plan.outcome(self, name: Str) -> read Outcome? {
  @outcomes.first_where(outcome => outcome.name == name)
}

// Returns the unserved demand of all the zones together.
pub fn Plan.unserved(self) -> Int { @outcomes.sum(outcome => outcome.unserved) }
