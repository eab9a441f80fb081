// Works out how much of each zone's demand stays home, and how much spills to which neighbors.

pub module

import ./src/ledger
import ./src/network { Network }
import ./src/zones

pub type Amount = zones.Amount
pub type Percent = zones.Percent
pub type Hosts = zones.Hosts
pub type Health = zones.Health
pub type Zone = zones.Zone
pub type Crossing = zones.Crossing
pub type Problem = network.Problem
pub type Flow = ledger.Flow

// How one zone fares, as an origin and as a destination.
pub data Outcome {
  name: Text,
  // How much of its demand is served, at home or elsewhere, and how much isn't.
  served: Amount,
  unserved: Amount,
  // How much it serves, for itself and for visitors, and how much more it could.
  load: Amount,
  spare: Amount,
}

// The flows are ordered by origin, then tier, then destination, and none is for 0. There's an
// outcome for each zone, in order of name.
pub data Plan { flows: List<Flow>, outcomes: List<Outcome> }

// Serves each zone's demand at home first, and then spills the excess tier by tier, dividing
// contested spare capacity in proportion to need.
pub fn plan(zones: [Zone], forbidden: [Crossing] = []) -> Plan fails Problem {
  network = Network.of(zones, forbidden)
  settled = ledger.settle(network)

  var outcomes = List<Outcome>()
  for at, zone in network.zones {
    outcomes.push(Outcome {
      name: zone.name,
      served: zone.demand - settled.need[at],
      unserved: settled.need[at],
      load: zone.usable_capacity() - settled.spare[at],
      spare: settled.spare[at],
    })
  }

  Plan { flows: settled.flows.sorted_by(flow => (flow.from[..], flow.tier, flow.to[..])), outcomes }
}

// Returns a zone's outcome, or none if no zone has that name.
pub fn Plan.outcome(self, name: Str) -> read Outcome? {
  @outcomes.first_where(outcome => outcome.name == name)
}

// Returns the unserved demand of all the zones together.
pub fn Plan.unserved(self) -> Int { @outcomes.sum(outcome => outcome.unserved) }
