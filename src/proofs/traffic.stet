part of traffic

// These lemmas restate the ledgers' facts for the caller's order of zones, and the merged table.

spec fn is_made_from(finished: Plan, placed: Placement, network: Network, zones: [Zone]) -> Bool {
  placed.is_kept_for(network)
    and finished.flows == placed.flows
    and is_permutation(network.zones, zones)
}

spec fn Outcome.has_weights_for(
  self,
  zone: Zone,
  network: Network,
  flows: [Flow],
  total: Int,
) -> Bool {
  @weights.is_sound_for(zone, network.forbidden, total)
    and @weights.only_lead_to_usable(network.zones)
    and if zone.demand > 0 {
      @weights.follow(flows_of(flows, zone.name), @unserved, total)
    } else {
      @weights.suit_idle(zone, network.zones, network.forbidden, flows, total)
    }
}

proof fn totals_carry_over(
  finished: Plan,
  placed: Placement,
  network: Network,
  zones: [Zone],
  weight_total: Int,
) {
  require is_made_from(finished, placed, network, zones), finished.outcomes.size == zones.size
  require every at in 0..zones.size {
    finished.outcomes[at].accounts_for(network.zones[at], finished.flows)
      and finished.outcomes[at].has_weights_for(
        network.zones[at],
        network,
        finished.flows,
        weight_total,
      )
  }

  claim every zone in zones {
    finished.outcome(zone.name) is some(outcome)
      and outcome.accounts_for(zone, finished.flows)
      and outcome.has_weights_for(zone, network, finished.flows, weight_total)
  }
}

proof fn weights_carry_over(
  finished: Plan,
  placed: Placement,
  network: Network,
  zones: [Zone],
  total: Int,
) {
  require is_made_from(finished, placed, network, zones)
  require every zone in zones {
    finished.outcome(zone.name) is some(outcome)
      and outcome.has_weights_for(zone, network, finished.flows, total)
  }

  claim every zone in zones {
    finished.outcome(zone.name) is some(outcome)
      and outcome.weights.only_lead_to_usable(zones)
      and (zone.demand > 0
        or outcome.weights.suit_idle(zone, zones, network.forbidden, finished.flows, total))
  } by {
    if finished.outcome(zone.name) is some(found) {
      weights.order_is_ignored(
        found.weights, zone, :ordinary, network, zones, finished.flows, total,
      )
      weights.order_is_ignored(found.weights, zone, :reserve, network, zones, finished.flows, total)
    }
  }
}

proof fn home_carries_over(finished: Plan, placed: Placement, network: Network, zones: [Zone]) {
  require is_made_from(finished, placed, network, zones), placed.is_final_for(network)
  claim every zone in zones {
    every round: Round {
      kept_home(placed_in(finished.flows, round), zone.name)
        == min(demand_in(finished.flows, zone, round), zone.capacity_in(round))
    }
  }
}

proof fn fullness_carries_over(finished: Plan, placed: Placement, network: Network, zones: [Zone]) {
  require is_made_from(finished, placed, network, zones), placed.is_final_for(network)
  claim every zone in zones {
    sent(finished.flows, zone.name) == zone.demand
      or finished.has_filled(zone, zone.fallbacks.size + 1, zones, network.forbidden)
  }

  claim every flow in finished.flows {
    any zone in zones {
      zone.name == flow.from
        and zone.allows(flow.to, flow.tier, network.forbidden)
        and every round: Round {
          flow.part_in(round).amount == 0
            or finished.has_filled_in(round, zone, flow.tier, zones, network.forbidden)
        }
    }
  }
}

proof fn fairness_carries_over(finished: Plan, placed: Placement, network: Network, zones: [Zone]) {
  require is_made_from(finished, placed, network, zones), placed.is_final_for(network)
  claim every flow in finished.flows {
    flow.respects_rank(finished.flows, zones, network.forbidden)
      and flow.respects_need(finished.flows, zones, network.forbidden)
  }
}
