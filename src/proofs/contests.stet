part of ledger

// These lemmas restate a tier's fairness for the table of flows, and show that later tiers keep it.

pub spec fn Ledger.is_fair_for(self, network: Network) -> Bool {
  every flow in @flows { @is_earned(flow, network) }
}

// The flow respects every rival's rank, and then its need.
pub spec fn Ledger.is_earned(self, flow: Flow, network: Network) -> Bool {
  (every at, rival in network.zones {
    every earlier in 0..flow.tier {
      if rival.allows(flow.to, earlier, network.forbidden) {
        @need_before(network, at, earlier + 1) == 0
      }
    }
  })
    and every origin, zone in network.zones {
      every at, rival in network.zones {
        if flow.tier > 0
            and zone.name == flow.from
            and rival.allows(flow.to, flow.tier, network.forbidden) {
          @is_fair_in_tier(network, origin, at, flow.tier)
        }
      }
    }
}

pub spec fn Ledger.need_before(self, network: Network, at: Int, tier: Int) -> Int {
  if not (0 <= at < network.zones.size and at < @demand.size) { return 0 }
  @demand[at] - sent_before(@flows, network.zones[at].name, tier)
}

pub spec fn Ledger.is_fair_in_tier(self, network: Network, at: Int, rival: Int, tier: Int) -> Bool {
  need = @need_before(network, at, tier)
  rival_need = @need_before(network, rival, tier)
  share = need - @need_before(network, at, tier + 1)
  rival_share = rival_need - @need_before(network, rival, tier + 1)
  is_fair(share, need, rival_share, rival_need)
}

spec fn adds_tier(after: Ledger, start: Ledger, tier: Int) -> Bool {
  start.has_only_tiers_before(tier)
    and after.demand == start.demand
    and start.flows.is_prefix_of(after.flows)
    and every at in start.flows.size..after.flows.size { after.flows[at].tier == tier }
}

proof fn earlier_need_is_kept(
  after: Ledger,
  start: Ledger,
  network: Network,
  tier: Int,
  at: Int,
  earlier: Int,
) {
  require adds_tier(after, start, tier), earlier <= tier
  claim after.need_before(network, at, earlier) == start.need_before(network, at, earlier)
}

proof fn need_is_in_table(ledger: Ledger, network: Network, tier: Int) {
  require ledger.is_kept_for(network), ledger.has_only_tiers_before(tier)
  claim every at in 0..network.zones.size {
    ledger.need_before(network, at, tier) == ledger.need[at]
  }
}

// Every zone that had need left after an earlier tier had found that tier full.
spec fn Ledger.has_filled_tiers_before(self, network: Network, tier: Int) -> Bool {
  every origin in 0..network.zones.size {
    every next in 1..tier + 1 {
      @need_before(network, origin, next) == 0 or @are_full_before(network, origin, next)
    }
  }
}

proof fn tiers_stay_filled(after: Ledger, start: Ledger, network: Network, tier: Int) {
  require adds_tier(after, start, tier), after.is_kept_for(network), start.is_kept_for(network)
  require start.has_filled_tiers_before(network, tier), after.is_settled_before(network, tier + 1)
  require every at in 0..network.zones.size { after.spare[at] <= start.spare[at] }
  claim after.has_filled_tiers_before(network, tier + 1)

  prove every origin in 0..network.zones.size {
    every next in 1..tier + 1 {
      after.need_before(network, origin, next) == 0 or after.are_full_before(network, origin, next)
    }
  } by {
    earlier_need_is_kept(after, start, network, tier, origin, next)
  }
}

proof fn old_row_stays_earned(
  after: Ledger,
  start: Ledger,
  network: Network,
  tier: Int,
  flow: Flow,
) {
  require adds_tier(after, start, tier), flow.tier < tier, start.is_earned(flow, network)
  claim after.is_earned(flow, network)

  prove every at in 0..network.zones.size {
    every earlier in 0..tier + 1 {
      after.need_before(network, at, earlier) == start.need_before(network, at, earlier)
    }
  }
}

// What's known once a tier's shares have been recorded.
spec fn is_spilled(
  after: Ledger,
  start: Ledger,
  network: Network,
  rank: Int,
  links: [Link],
  shares: [LinkFlow],
) -> Bool {
  rank >= 0
    and start.is_kept_for(network)
    and after.is_kept_for(network)
    and start.has_filled_tiers_before(network, rank + 1)
    and start.are_open_links(links, network, rank, network.zones.size)
    and adds_tier(after, start, rank + 1)
    and after.is_after(start, shares)
    and fits(shares, links, start.need, start.spare)
    and is_shared_by_need(shares, links, start.need)
}

proof fn new_row_is_earned(
  after: Ledger,
  start: Ledger,
  network: Network,
  rank: Int,
  links: [Link],
  shares: [LinkFlow],
  share: LinkFlow,
  flow: Flow,
) {
  require is_spilled(after, start, network, rank, links, shares)
  require shares.has(share),
    share.amount > 0,
    is_row_for(flow, share.link, network),
    flow.tier == rank + 1
  claim after.is_earned(flow, network)

  zones = network.zones
  origin = share.link.origin
  destination = share.link.destination
  prove start.spare[destination] > 0
  prove every at, rival in zones {
    every earlier in 0..flow.tier {
      if rival.allows(flow.to, earlier, network.forbidden) {
        after.need_before(network, at, earlier + 1) == 0
      }
    }
  } by {
    earlier_need_is_kept(after, start, network, rank + 1, at, earlier + 1)
  }

  need_is_in_table(start, network, rank + 1)
  need_is_in_table(after, network, rank + 2)

  prove every at, rival in zones {
    if rival.allows(flow.to, flow.tier, network.forbidden) {
      after.is_fair_in_tier(network, origin, at, flow.tier)
    }
  } by {
    prove is_fair(
      through(shares, :origin, origin),
      start.need[origin],
      through(shares, :origin, at),
      start.need[at],
    ) by {
      cases start.need[at] == 0
    }

    earlier_need_is_kept(after, start, network, rank + 1, origin, rank + 1)
    earlier_need_is_kept(after, start, network, rank + 1, at, rank + 1)
    prove after.need_before(network, origin, flow.tier + 1)
        == start.need[origin] - through(shares, :origin, origin)
      and after.need_before(network, at, flow.tier + 1)
        == start.need[at] - through(shares, :origin, at)
  }
}

proof fn tier_is_fair(
  after: Ledger,
  start: Ledger,
  network: Network,
  rank: Int,
  links: [Link],
  shares: [LinkFlow],
) {
  require is_spilled(after, start, network, rank, links, shares), start.is_fair_for(network)
  require after.has_rows_for(shares, start, network, rank + 1)
  claim after.is_fair_for(network)

  prove every at, flow in after.flows { after.is_earned(flow, network) } by {
    if at < start.flows.size {
      old_row_stays_earned(after, start, network, rank + 1, flow)
    } else if shares.first_where(each => each.amount > 0 and is_row_for(flow, each.link, network))
        is some(share) {
      new_row_is_earned(after, start, network, rank, links, shares, share, flow)
    }
  }
}
