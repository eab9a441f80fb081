part of ledger

pub spec fn allows(network: Network, link: Link, tier: Int) -> Bool {
  link.origin < network.zones.size
    and link.destination < network.zones.size
    and network.zones[link.origin].allows(
      network.zones[link.destination].name,
      tier,
      network.forbidden,
    )
}

// What's true of a ledger from the time that local demand has been served.
pub spec fn Ledger.is_kept_for(self, network: Network) -> Bool {
  @has_sizes(network.zones.size)
    and @demand.sum() <= Int.max_value()
    and @demand.sum() - @need.sum() == @capacity.sum() - @spare.sum()
    and (every at in 0..network.zones.size { @adds_up_at(at, network.zones[at]) })
    and has_one_row_per_pair(@flows)
    and every flow in @flows { @is_justified(flow, network) }
}

pub spec fn Ledger.has_sizes(self, size: Int) -> Bool {
  @demand.size == size and @capacity.size == size and @need.size == size and @spare.size == size
}

// What's true of it once every tier has had its turn.
pub spec fn Ledger.is_final_for(self, network: Network) -> Bool {
  @is_kept_for(network) and @is_fair_for(network) and every origin, zone in network.zones {
    @need[origin] == 0 or @are_full_before(network, origin, zone.fallbacks.size + 1)
  }
}

pub spec fn Ledger.adds_up_at(self, at: Int, zone: Zone) -> Bool {
  0 <= at < @need.size
    and at < @spare.size
    and at < @demand.size
    and at < @capacity.size
    and sent(@flows, zone.name) + @need[at] == @demand[at]
    and received(@flows, zone.name) + @spare[at] == @capacity[at]
    and kept_home(@flows, zone.name) == min(@demand[at], @capacity[at])
    and (@need[at] == 0 or @spare[at] == 0)
}

pub spec fn Ledger.is_justified(self, flow: Flow, network: Network) -> Bool {
  flow.amount > 0 and flow.on_reserve == 0 and any origin in 0..network.zones.size {
    network.zones[origin].name == flow.from
      and network.zones[origin].allows(flow.to, flow.tier, network.forbidden)
      and @are_full_before(network, origin, flow.tier)
  }
}

// Every zone that an origin may use in an earlier tier, including its home, has nothing to spare.
pub spec fn Ledger.are_full_before(self, network: Network, origin: Int, tier: Int) -> Bool {
  0 <= origin < network.zones.size
    and @spare.size == network.zones.size
    and every at in 0..network.zones.size {
      every earlier in 0..tier {
        if network.zones[origin].allows(network.zones[at].name, earlier, network.forbidden) {
          @spare[at] == 0
        }
      }
    }
}

spec fn Ledger.is_settled_before(self, network: Network, tier: Int) -> Bool {
  every origin in 0..@need.size {
    @need[origin] == 0 or @are_full_before(network, origin, tier)
  }
}

// The links are all allowed, and they include every open one from the first `count` origins.
spec fn Ledger.are_open_links(
  self,
  links: [Link],
  network: Network,
  rank: Int,
  count: Int,
) -> Bool {
  count <= network.zones.size
    and @need.size == network.zones.size
    and @spare.size == network.zones.size
    and (every link in links { allows(network, link, rank + 1) })
    and every origin in 0..count {
      every destination in 0..network.zones.size {
        if @need[origin] > 0
            and @spare[destination] > 0
            and network.zones[origin].allows(
              network.zones[destination].name,
              rank + 1,
              network.forbidden,
            ) {
          any link in links { link.origin == origin and link.destination == destination }
        }
      }
    }
}

spec fn Ledger.is_after(self, start: Ledger, shares: [LinkFlow]) -> Bool {
  @demand == start.demand
    and @capacity == start.capacity
    and adds_up_to_limits(shares, :origin, @need, start.need)
    and adds_up_to_limits(shares, :destination, @spare, start.spare)
}

spec fn Ledger.has_only_tiers_before(self, tier: Int) -> Bool {
  every flow in @flows { flow.tier < tier }
}

spec fn is_row_for(flow: Flow, link: Link, network: Network) -> Bool {
  link.origin < network.zones.size
    and link.destination < network.zones.size
    and flow.from == network.zones[link.origin].name
    and flow.to == network.zones[link.destination].name
}

// The flows that were added since the start are each the row for one of the shares.
spec fn Ledger.has_rows_for(
  self,
  shares: [LinkFlow],
  start: Ledger,
  network: Network,
  tier: Int,
) -> Bool {
  start.flows.is_prefix_of(@flows) and every at in start.flows.size..@flows.size {
    @flows[at].tier == tier and any share in shares {
      share.amount > 0 and is_row_for(@flows[at], share.link, network)
    }
  }
}

// A pair that had a row in an earlier tier was left with no need, or with nothing to spare.
proof fn next_share_is_new(
  ledger: Ledger,
  start: Ledger,
  network: Network,
  tier: Int,
  shares: [LinkFlow],
  at: Int,
) {
  require 0 <= at < shares.size, shares.all_distinct(share => share.link)
  require start.is_kept_for(network), start.is_settled_before(network, tier)
  require start.has_only_tiers_before(tier), ledger.has_rows_for(shares[..at], start, network, tier)
  require allows(network, shares[at].link, tier)
  require shares[at].amount <= start.need[shares[at].link.origin]
  require shares[at].amount <= start.spare[shares[at].link.destination]
  claim shares[at].amount == 0
    or every flow in ledger.flows { not is_row_for(flow, shares[at].link, network) }
}

pub proof fn need_fits(ledger: Ledger, network: Network) {
  require ledger.is_kept_for(network)
  claim ledger.need.sum() <= Int.max_value()

  prove ledger.need.sum() <= ledger.demand.sum()
}

proof fn next_share_fits(
  ledger: Ledger,
  start: Ledger,
  shares: [LinkFlow],
  at: Int,
  links: [Link],
) {
  require 0 <= at < shares.size, ledger.is_after(start, shares[..at])
  require fits(shares, links, start.need, start.spare)
  require are_within(links, start.need.size), start.need.size == start.spare.size
  claim shares[at].amount <= ledger.need[shares[at].link.origin]
  claim shares[at].amount <= ledger.spare[shares[at].link.destination]
  claim every zone in 0..start.need.size {
    ledger.need[zone] <= start.need[zone] and ledger.spare[zone] <= start.spare[zone]
  }
}

// If a link still had need at one end and spare at the other, one more unit on it would beat the
// maximum.
proof fn link_is_closed(
  after: Ledger,
  start: Ledger,
  links: [Link],
  shares: [LinkFlow],
  link: Link,
) {
  require after.is_after(start, shares), links.has(link)
  require link.origin < after.need.size, link.destination < after.spare.size
  require fits(shares, links, start.need, start.spare),
    is_maximum(shares, links, start.need, start.spare)
  claim after.need[link.origin] == 0 or after.spare[link.destination] == 0

  if after.need[link.origin] > 0 and after.spare[link.destination] > 0 {
    rival = Rival { flows: shares + [LinkFlow { link, amount: 1 }] }
    prove fits(rival.flows, links, start.need, start.spare)
    prove total(rival.flows) == total(shares) + 1
  }
}

proof fn tier_is_settled(
  after: Ledger,
  start: Ledger,
  network: Network,
  rank: Int,
  links: [Link],
  shares: [LinkFlow],
) {
  require rank >= 0, start.is_settled_before(network, rank + 1), after.is_after(start, shares)
  require start.are_open_links(links, network, rank, network.zones.size)
  require fits(shares, links, start.need, start.spare),
    is_maximum(shares, links, start.need, start.spare)
  claim after.is_settled_before(network, rank + 2)

  prove every link in links {
    after.need[link.origin] == 0 or after.spare[link.destination] == 0
  } by {
    link_is_closed(after, start, links, shares, link)
  }
}
