// Serves local demand, and then spills the excess tier by tier.

import ./flows { Link }
import ./network { Network }
import ./tier { divide }
import ./zones { Amount, Zone }

// Demand from one zone that's served in another. Tier 1 is the origin's first tier of fallbacks,
// and tier 0 is the demand that stays home.
pub data Flow { from: Text, to: Text, tier: Size, amount: Amount }

// What has been served so far, and for each zone, the demand and the usable capacity that are left.
pub data Ledger { flows: List<Flow>, need: List<Amount>, spare: List<Amount> }

pub fn settle(network: Network) -> Ledger {
  var ledger = Ledger {
    flows: [],
    need: network.zones.map(zone => zone.demand),
    spare: network.zones.map(zone => zone.usable_capacity()),
  }

  for at in 0..network.zones.size {
    home = Link { origin: at, destination: at }
    ledger.record(network.zones, home, 0, min(ledger.need[at], ledger.spare[at]))
  }

  for rank in 0..network.rank_count() {
    for flow in divide(ledger.open_links(network, rank), ledger.need, ledger.spare) {
      ledger.record(network.zones, flow.link, rank + 1, flow.amount)
    }
  }

  ledger
}

// Returns the links at one rank that go from a zone with need to a zone with spare capacity.
fn Ledger.open_links(self, network: Network, rank: Size) -> List<Link> {
  var links = List<Link>()
  for origin, tiers in network.tiers {
    if @need[origin] == 0 or rank >= tiers.size { continue }
    for destination in tiers[rank] {
      if @spare[destination] > 0 { links.push(Link { origin, destination }) }
    }
  }

  links
}

fn Ledger.record(edit self, zones: [Zone], link: Link, tier: Size, amount: Amount) {
  if amount == 0 { return }
  @flows.push(Flow {
    from: zones[link.origin].name,
    to: zones[link.destination].name,
    tier,
    amount,
  })

  @need[link.origin] -= amount
  @spare[link.destination] -= amount
}
