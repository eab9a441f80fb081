// Serves local demand, and then spills the excess tier by tier.

part proofs/ledger, proofs/contests

import ./apportion { is_fair }
import ./links { Link, LinkFlow, adds_up_to_limits, are_distinct, are_within, fits, through, total }
import ./network { Network, have_distinct_names, is_tier_of }
import ./table { Flow, has_one_row_per_pair, kept_home, received, sent, sent_before }
import ./tier { Rival, divide, is_maximum, is_shared_by_need }
import ./zones { Amount, Zone }

must only panic explicitly

// The account of one round: for each zone, the demand and the capacity that it began with, and how
// much of them is left after the flows so far. Those are the table that the round would have by
// itself, as if its capacity were the only kind.
pub data Ledger {
  demand: List<Amount>,
  capacity: List<Amount>,
  flows: List<Flow>,
  need: List<Amount>,
  spare: List<Amount>,
}

// Places each zone's demand on the zones' capacities. Both lists are in the network's order.
pub fn settle(network: Network, demand: [Amount], capacity: [Amount]) -> Ledger {
  proved require demand.size == network.zones.size and capacity.size == network.zones.size
  proved require demand.sum() <= Int.max_value()
  claim result.demand == demand and result.capacity == capacity and result.is_final_for(network)

  var ledger = Ledger.at_home(network, demand, capacity)
  proof need_is_in_table(ledger, network, 1)

  // This keeps the second round from going through every tier when there are no reserves.
  if ledger.spare.all(spare => spare == 0) { return ledger }

  for rank in 0..network.rank_count() {
    // Any zone that still has need has found all the tiers so far full.
    invariant ledger.is_kept_for(network) and ledger.is_settled_before(network, rank + 1)

    ledger.spill(network, rank)
  }

  ledger
}

fn Ledger.at_home(network: Network, demand: [Amount], capacity: [Amount]) -> Ledger {
  proved require demand.size == network.zones.size and capacity.size == network.zones.size
  proved require demand.sum() <= Int.max_value()
  claim result.demand == demand and result.capacity == capacity
  claim result.is_kept_for(network) and result.is_settled_before(network, 1)
  claim result.has_only_tiers_before(1)

  var ledger = Ledger { demand, capacity, flows: [], need: [], spare: [] }
  for at, zone in network.zones {
    invariant ledger.demand == demand and ledger.capacity == capacity
    invariant ledger.need.size == at and ledger.spare.size == at
    invariant demand[..at].sum() - ledger.need.sum() == capacity[..at].sum() - ledger.spare.sum()
    invariant has_one_row_per_pair(ledger.flows)
    invariant every done in 0..at { ledger.adds_up_at(done, network.zones[done]) }
    invariant every flow in ledger.flows {
      flow.tier == 0
        and flow.amount > 0
        and flow.on_reserve == 0
        and flow.from == flow.to
        and any done in 0..at { network.zones[done].name == flow.from }
    }

    amount = min(demand[at], capacity[at])
    prove every flow in ledger.flows { flow.from != zone.name and flow.to != zone.name }
    prove sent(ledger.flows, zone.name) == 0
      and received(ledger.flows, zone.name) == 0
      and kept_home(ledger.flows, zone.name) == 0
    if amount > 0 {
      ledger.flows.push(Flow { from: zone.name, to: zone.name, tier: 0, amount })
    }

    ledger.need.push(demand[at] - amount)
    ledger.spare.push(capacity[at] - amount)
  }

  ledger
}

// Settles the tier that every zone has at one rank, where the first tier of fallbacks has rank 0.
fn Ledger.spill(edit self, network: Network, rank: Size) {
  proved require @is_kept_for(network) and @is_settled_before(network, rank + 1)
  proved require any tiers in network.tiers { rank < tiers.size }
  proved require @has_only_tiers_before(rank + 1) and @is_fair_for(network)
  proved require @has_filled_tiers_before(network, rank + 1)
  claim @is_kept_for(network) and @is_settled_before(network, rank + 2)
  claim @has_only_tiers_before(rank + 2) and @is_fair_for(network)
  claim @has_filled_tiers_before(network, rank + 2)
  claim @demand == old @demand and @capacity == old @capacity

  links = @open_links(network, rank)
  proof need_fits(self, network)
  shares = divide(links, @need, @spare)
  spec start = self
  for at, share in shares {
    // The shares so far have been deducted, and the table has gained only their rows.
    invariant @is_after(start, shares[..at])
      and @has_rows_for(shares[..at], start, network, rank + 1)

    proof next_share_fits(self, start, shares, at, links)
    proof next_share_is_new(self, start, network, rank + 1, shares, at)
    @record(network, share.link, rank + 1, share.amount)
  }

  proof tier_is_settled(self, start, network, rank, links, shares)
  proof tiers_stay_filled(self, start, network, rank + 1)
  proof tier_is_fair(self, start, network, rank, links, shares)
}

// Returns the links at one rank that go from a zone with need to a zone with spare capacity.
fn Ledger.open_links(self, network: Network, rank: Size) -> List<Link> {
  proved require @need.size == network.zones.size and @spare.size == network.zones.size
  claim @are_open_links(result, network, rank, network.zones.size) and are_distinct(result)

  var links = List<Link>()
  for origin, tiers in network.tiers {
    if @need[origin] == 0 or rank >= tiers.size { continue }
    prove is_tier_of(network.zones[origin], rank + 1, tiers[rank], network.zones, network.forbidden)
    for at, destination in tiers[rank] {
      invariant @are_open_links(links, network, rank, origin)
      invariant are_distinct(links) and every link in links {
        link.origin < origin
          or (link.origin == origin and any done in 0..at { tiers[rank][done] == link.destination })
      }

      invariant every done in 0..at {
        @spare[tiers[rank][done]] == 0 or links.has(Link { origin, destination: tiers[rank][done] })
      }

      if @spare[destination] > 0 { links.push(Link { origin, destination }) }
    }
  }

  links
}

fn Ledger.record(edit self, network: Network, link: Link, tier: Size, amount: Amount) {
  proved require @is_kept_for(network) and allows(network, link, tier)
  proved require amount <= @need[link.origin] and amount <= @spare[link.destination]
  proved require amount == 0 or @are_full_before(network, link.origin, tier)
  proved require amount == 0 or every flow in @flows { not is_row_for(flow, link, network) }
  claim @is_kept_for(network) and @demand == old @demand and @capacity == old @capacity
  claim if amount == 0 {
    @flows == old @flows
  } else {
    @flows
      == old @flows + [
        Flow {
          from: network.zones[link.origin].name,
          to: network.zones[link.destination].name,
          tier,
          amount,
        },
      ]
  }

  claim @need == (old @need).with_item_at(link.origin, (old @need)[link.origin] - amount)
  claim @spare
    == (old @spare).with_item_at(link.destination, (old @spare)[link.destination] - amount)

  if amount == 0 { return }
  from = network.zones[link.origin].name
  to = network.zones[link.destination].name
  @flows.push(Flow { from, to, tier, amount })
  @need[link.origin] -= amount
  @spare[link.destination] -= amount
}
