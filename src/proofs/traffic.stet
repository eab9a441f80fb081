part of traffic

// These lemmas restate the ledger's facts for the caller's order of zones, and the sorted flows.

proof fn sorting_keeps_totals(sorted: [Flow], flows: [Flow], name: Text) {
  require is_permutation(sorted, flows)
  claim sent(sorted, name) == sent(flows, name) and received(sorted, name) == received(flows, name)
  claim kept_home(sorted, name) == kept_home(flows, name)
}

spec fn is_made_from(finished: Plan, settled: Ledger, network: Network, zones: [Zone]) -> Bool {
  settled.is_kept_for(network)
    and is_permutation(finished.flows, settled.flows)
    and is_permutation(network.zones, zones)
}

spec fn Outcome.has_weights_for(
  self,
  zone: Zone,
  network: Network,
  settled: Ledger,
  flows: [Flow],
  total: Int,
) -> Bool {
  @weights.is_sound_for(zone, network.forbidden, total)
    and @weights.only_lead_to_usable(network.zones)
    and if zone.demand > 0 {
      @weights.follow(flows_of(flows, zone.name), @unserved, total)
    } else {
      @weights.suit_idle(zone, network.zones, network.forbidden, settled.flows, total)
    }
}

proof fn totals_carry_over(
  finished: Plan,
  settled: Ledger,
  network: Network,
  zones: [Zone],
  weight_total: Int,
) {
  require is_made_from(finished, settled, network, zones), finished.outcomes.size == zones.size
  require every at in 0..zones.size {
    finished.outcomes[at].accounts_for(network.zones[at], settled.flows)
      and finished.outcomes[at].has_weights_for(
        network.zones[at],
        network,
        settled,
        finished.flows,
        weight_total,
      )
  }

  claim every zone in zones {
    finished.outcome(zone.name) is some(outcome)
      and outcome.accounts_for(zone, finished.flows)
      and outcome.has_weights_for(zone, network, settled, finished.flows, weight_total)
      and kept_home(finished.flows, zone.name) == min(zone.demand, zone.usable_capacity())
  }
}

proof fn weights_carry_over(
  finished: Plan,
  settled: Ledger,
  network: Network,
  zones: [Zone],
  total: Int,
) {
  require is_made_from(finished, settled, network, zones)
  require every zone in zones {
    finished.outcome(zone.name) is some(outcome)
      and outcome.has_weights_for(zone, network, settled, finished.flows, total)
  }

  claim every zone in zones {
    finished.outcome(zone.name) is some(outcome)
      and outcome.weights.only_lead_to_usable(zones)
      and (zone.demand > 0
        or outcome.weights.suit_idle(zone, zones, network.forbidden, finished.flows, total))
  } by {
    if finished.outcome(zone.name) is some(found) {
      if zone.demand == 0 {
        weights.order_is_ignored(
          found.weights, zone, network, settled.flows, zones, finished.flows, total,
        )
      }
    }
  }
}

proof fn is_full_in_plan(
  finished: Plan,
  settled: Ledger,
  network: Network,
  zones: [Zone],
  origin: Int,
  tier: Int,
) {
  require is_made_from(finished, settled, network, zones),
    settled.are_full_before(network, origin, tier)
  claim finished.has_filled(network.zones[origin], tier, zones, network.forbidden)
}

proof fn fullness_carries_over(finished: Plan, settled: Ledger, network: Network, zones: [Zone]) {
  require is_made_from(finished, settled, network, zones)
  require every origin in 0..network.zones.size {
    settled.need[origin] == 0
      or settled.are_full_before(network, origin, network.zones[origin].fallbacks.size + 1)
  }

  claim every zone in zones {
    sent(finished.flows, zone.name) == zone.demand
      or finished.has_filled(zone, zone.fallbacks.size + 1, zones, network.forbidden)
  } by {
    sorting_keeps_totals(finished.flows, settled.flows, zone.name)
  }

  claim every flow in finished.flows {
    any zone in zones {
      zone.name == flow.from
        and zone.allows(flow.to, flow.tier, network.forbidden)
        and finished.has_filled(zone, flow.tier, zones, network.forbidden)
    }
  } by {
    prove every origin in 0..zones.size {
      if settled.are_full_before(network, origin, flow.tier) {
        zones.has(network.zones[origin])
          and finished.has_filled(network.zones[origin], flow.tier, zones, network.forbidden)
      }
    } by {
      is_full_in_plan(finished, settled, network, zones, origin, flow.tier)
    }
  }
}

proof fn fairness_carries_over(finished: Plan, settled: Ledger, network: Network, zones: [Zone]) {
  require is_made_from(finished, settled, network, zones), settled.is_fair_for(network)
  claim every flow in finished.flows {
    flow.respects_rank(finished.flows, zones, network.forbidden)
      and flow.respects_need(finished.flows, zones, network.forbidden)
  } by {
    prove settled.is_earned(flow, network)
    prove every zone in zones {
      every tier in 0..flow.tier + 2 {
        need_before(finished.flows, zone, tier) == need_before(settled.flows, zone, tier)
      }
    }
  }
}
