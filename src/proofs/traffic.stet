part of traffic

// These lemmas restate the ledgers' facts for the caller's order of zones, and the merged table.

spec fn is_made_from(finished: Plan, placed: Placement, network: Network, zones: [Zone]) -> Bool {
  placed.is_kept_for(network)
    and finished.flows == placed.flows
    and is_permutation(network.zones, zones)
}

spec fn position_of(zone: Zone, network: Network) -> Int {
  claim if network.zones.has(zone) {
    0 <= result < network.zones.size and network.zones[result] == zone
  }

  network.zones.find_where(each => each == zone) else -1
}

proof fn weights_carry_over(
  finished: Plan,
  placed: Placement,
  network: Network,
  zones: [Zone],
  options: Options,
) {
  require is_made_from(finished, placed, network, zones)
  require every zone in zones {
    finished.outcome(zone.name) is some(outcome)
      and are_for(outcome.weights, zone, outcome.unserved, network, finished.flows, options)
  }

  claim every zone in zones {
    finished.outcome(zone.name) is some(outcome)
      and outcome.weights.only_lead_to_usable(zones)
      and (zone.demand > 0
        or outcome.weights.suit_idle(zone, zones, network.forbidden, finished.flows, options.total))
  } by {
    if finished.outcome(zone.name) is some(found) {
      idle.order_is_ignored(
        found.weights, zone, :ordinary, network, zones, finished.flows, options.total,
      )
      idle.order_is_ignored(
        found.weights, zone, :reserve, network, zones, finished.flows, options.total,
      )
    }
  }
}

proof fn limit_carries_over(
  finished: Plan,
  placed: Placement,
  network: Network,
  zones: [Zone],
  options: Options,
) {
  require is_made_from(finished, placed, network, zones), finished.outcomes.size == zones.size
  require every at in 0..zones.size {
    finished.outcomes[at].accounts_for(network.zones[at], finished.flows)
  }

  require every zone in network.zones {
    keeps_limit_at(
      zone.name,
      finished.outcomes.map(outcome => outcome.weights),
      network,
      placed.flows,
      options,
    )
  }

  claim every zone in zones {
    finished.keeps_limit_at(zone.name, options.total, options.keep_thin_routes)
  }

  all = finished.outcomes.map(outcome => outcome.weights)

  prove every zone in zones {
    finished.keeps_limit_at(zone.name, options.total, options.keep_thin_routes)
  } by {
    limits_agree(finished, all, network, zone.name, options)
  }
}

proof fn limits_agree(
  finished: Plan,
  all: [Weights],
  network: Network,
  to: Text,
  options: Options,
) {
  require keeps_limit_at(to, all, network, finished.flows, options)
  require every flow in finished.flows {
    finished.demand_of(flow.from) == limit.demand_of(flow.from, network)
      and finished.weight_of(flow) == limit.weight_of(flow, all, network)
  }

  claim finished.keeps_limit_at(to, options.total, options.keep_thin_routes)

  rows = finished.flows.filter(
    flow => flow.to == to and limit.is_subject_to_limit(flow, network, options)
  )
  prove rows == finished.flows.filter(
    row => row.to == to
      and not (options.keep_thin_routes
        and row.amount * options.total < finished.demand_of(row.from))
  )
  sum_same(
    rows,
    row => finished.demand_of(row.from) * finished.weight_of(row) - row.amount * options.total,
    row => limit.demand_of(row.from, network) * limit.weight_of(row, all, network)
      - row.amount * options.total,
  )
}

proof fn home_is_first(placed: Placement, network: Network, round: Round, at: Int) {
  require placed.is_kept_for(network), placed.is_final_for(network), 0 <= at < network.zones.size
  claim kept_home(placed_in(placed.flows, round), network.zones[at].name)
    == min(demand_in(placed.flows, network.zones[at], round), network.zones[at].capacity_in(round))

  zone = network.zones[at]
  rounds.sorting_keeps_totals(placed_in(placed.flows, round), placed.ledger(round).flows, zone.name)
  prove placed.adds_up_at(at, zone) and placed.ledger(round).adds_up_at(at, zone)
}

proof fn visits_count(flows: [Flow], flow: Flow) {
  require flows.has(flow), flow.from != flow.to
  claim kept_home(flows, flow.to) + flow.amount <= received(flows, flow.to)
}

// A zone that's left with need had more demand than capacity in both rounds, and so used all of it.
proof fn zone_is_put_first(finished: Plan, placed: Placement, network: Network, at: Int) {
  require placed.is_kept_for(network), placed.is_final_for(network), 0 <= at < network.zones.size
  require finished.flows == placed.flows
  claim finished.puts_first(network.zones[at])

  zone = network.zones[at]
  home_is_first(placed, network, :ordinary, at)
  home_is_first(placed, network, :reserve, at)
  rounds.parts_add_up(placed.flows, zone.name)
  prove placed.adds_up_at(at, zone)
  prove kept_home(placed_in(placed.flows, :reserve), zone.name) >= 0
  if sent(placed.flows, zone.name) != zone.demand {
    prove kept_home(placed_in(placed.flows, :ordinary), zone.name)
      <= sent(placed_in(placed.flows, :ordinary), zone.name)
    prove kept_home(placed_in(placed.flows, :reserve), zone.name)
      <= sent(placed_in(placed.flows, :reserve), zone.name)
    prove every flow in placed.flows { flow.to != zone.name or flow.from == zone.name } by {
      if flow.from != flow.to { visits_count(placed.flows, flow) }
    }
  }
}

proof fn home_carries_over(finished: Plan, placed: Placement, network: Network, zones: [Zone]) {
  require is_made_from(finished, placed, network, zones), placed.is_final_for(network)
  claim every zone in zones {
    every round: Round {
      kept_home(placed_in(finished.flows, round), zone.name)
        == min(demand_in(finished.flows, zone, round), zone.capacity_in(round))
    }
  } by {
    home_is_first(placed, network, round, position_of(zone, network))
  }

  claim every zone in zones { finished.puts_first(zone) } by {
    zone_is_put_first(finished, placed, network, position_of(zone, network))
  }
}

proof fn is_full_in_plan(
  finished: Plan,
  placed: Placement,
  network: Network,
  zones: [Zone],
  round: Round,
  origin: Int,
  tier: Int,
) {
  require is_made_from(finished, placed, network, zones),
    placed.ledger(round).are_full_before(network, origin, tier)
  claim finished.has_filled_in(round, network.zones[origin], tier, zones, network.forbidden)
}

proof fn fullness_carries_over(finished: Plan, placed: Placement, network: Network, zones: [Zone]) {
  require is_made_from(finished, placed, network, zones), placed.is_final_for(network)
  claim every zone in zones {
    sent(finished.flows, zone.name) == zone.demand
      or finished.has_filled(zone, zone.fallbacks.size + 1, zones, network.forbidden)
  }
}

proof fn tiers_carry_over(finished: Plan, placed: Placement, network: Network, zones: [Zone]) {
  require is_made_from(finished, placed, network, zones), placed.is_final_for(network)
  claim every flow in finished.flows {
    any zone in zones {
      zone.name == flow.from
        and zone.allows(flow.to, flow.tier, network.forbidden)
        and every round: Round {
          flow.part_in(round).amount == 0
            or finished.has_filled_in(round, zone, flow.tier, zones, network.forbidden)
        }
    }
  } by {
    prove every origin, zone in network.zones {
      every round: Round {
        if zone.name == flow.from and flow.part_in(round).amount > 0 {
          finished.has_filled_in(round, zone, flow.tier, zones, network.forbidden)
        }
      }
    } by {
      rounds.part_is_in_ledger(placed, network, round, flow)
      is_full_in_plan(finished, placed, network, zones, round, origin, flow.tier)
    }
  }
}

// An origin that has a flow in the second round was left with need by the first.
proof fn reserves_come_last(finished: Plan, placed: Placement, network: Network, zones: [Zone]) {
  require is_made_from(finished, placed, network, zones), placed.is_final_for(network)
  claim every flow in finished.flows {
    every zone in zones {
      if flow.on_reserve > 0 and zone.name == flow.from {
        finished.has_filled_in(:ordinary, zone, zone.fallbacks.size + 1, zones, network.forbidden)
      }
    }
  } by {
    origin = position_of(zone, network)
    rounds.part_is_in_ledger(placed, network, :reserve, flow)
    prove sent(placed.reserve.flows, zone.name) > 0
    is_full_in_plan(finished, placed, network, zones, :ordinary, origin, zone.fallbacks.size + 1)
  }
}

proof fn need_carries_over(placed: Placement, network: Network, round: Round, at: Int, tier: Int) {
  require placed.is_kept_for(network), placed.is_final_for(network), 0 <= at < network.zones.size
  claim need_before(placed.flows, network.zones[at], round, tier)
    == placed.ledger(round).need_before(network, at, tier)

  prove is_permutation(placed_in(placed.flows, round), placed.ledger(round).flows)
}

proof fn rank_carries_over(
  finished: Plan,
  placed: Placement,
  network: Network,
  zones: [Zone],
  flow: Flow,
) {
  require is_made_from(finished, placed, network, zones),
    placed.is_final_for(network),
    placed.flows.has(flow)
  claim flow.respects_rank(placed.flows, zones, network.forbidden)

  prove every round: Round {
    every rival in zones {
      every earlier in 0..flow.tier {
        if flow.part_in(round).amount > 0 and rival.allows(flow.to, earlier, network.forbidden) {
          need_before(placed.flows, rival, round, earlier + 1) == 0
        }
      }
    }
  } by {
    rounds.part_is_in_ledger(placed, network, round, flow)
    need_carries_over(placed, network, round, position_of(rival, network), earlier + 1)
  }
}

proof fn shares_carry_over(
  placed: Placement,
  network: Network,
  round: Round,
  at: Int,
  rival: Int,
  tier: Int,
) {
  require placed.is_kept_for(network), placed.is_final_for(network)
  require 0 <= at < network.zones.size, 0 <= rival < network.zones.size
  require placed.ledger(round).is_fair_in_tier(network, at, rival, tier)
  claim table.is_fair_in_tier(placed.flows, network.zones[at], network.zones[rival], round, tier)

  need_carries_over(placed, network, round, at, tier)
}

proof fn fairness_carries_over(finished: Plan, placed: Placement, network: Network, zones: [Zone]) {
  require is_made_from(finished, placed, network, zones), placed.is_final_for(network)
  claim every flow in finished.flows {
    flow.respects_rank(finished.flows, zones, network.forbidden)
  } by {
    rank_carries_over(finished, placed, network, zones, flow)
  }

  claim every flow in finished.flows {
    flow.respects_need(finished.flows, zones, network.forbidden)
  } by {
    prove every round: Round {
      every origin in zones {
        every rival in zones {
          if flow.tier > 0
              and flow.part_in(round).amount > 0
              and origin.name == flow.from
              and rival.allows(flow.to, flow.tier, network.forbidden) {
            table.is_fair_in_tier(placed.flows, origin, rival, round, flow.tier)
          }
        }
      }
    } by {
      rounds.part_is_in_ledger(placed, network, round, flow)
      shares_carry_over(
        placed,
        network,
        round,
        position_of(origin, network),
        position_of(rival, network),
        flow.tier,
      )
    }
  }
}
