part of rounds

// How the table agrees with the ledgers, and with the zones.
pub spec fn Placement.is_kept_for(self, network: Network) -> Bool {
  @has_sizes(network.zones.size)
    and (every at, zone in network.zones { @adds_up_at(at, zone) })
    and has_one_row_per_pair(@flows)
    and is_in_order(@flows)
    and every flow in @flows {
      flow.is_well_formed() and any zone in network.zones {
        zone.name == flow.from and zone.allows(flow.to, flow.tier, network.forbidden)
      }
    }
}

pub spec fn Placement.has_sizes(self, size: Int) -> Bool {
  @ordinary.has_sizes(size) and @reserve.has_sizes(size)
}

pub spec fn Placement.adds_up_at(self, at: Int, zone: Zone) -> Bool {
  0 <= at < @reserve.need.size
    and @has_sizes(@reserve.need.size)
    and sent(@flows, zone.name) + @reserve.need[at] == zone.demand
    and received(@flows, zone.name) + @ordinary.spare[at] + @reserve.spare[at]
      == zone.usable_capacity()
    and every round: Round {
      @ledger(round).demand[at] == demand_in(@flows, zone, round)
        and @ledger(round).capacity[at] == zone.capacity_in(round)
        and @ledger(round).spare[at] == spare_in(@flows, zone, round)
    }
}

// Each round has been settled, and the table has exactly its flows.
pub spec fn Placement.is_final_for(self, network: Network) -> Bool {
  @reserve.demand == @ordinary.need and every round: Round {
    @ledger(round).is_final_for(network)
      and is_permutation(placed_in(@flows, round), @ledger(round).flows)
  }
}

pub spec fn is_in_order(flows: [Flow]) -> Bool {
  every j in 0..flows.size {
    every i in 0..j { flows[i].comes_before(flows[j]) }
  }
}

spec fn can_merge(ordinary: [Flow], reserve: [Flow]) -> Bool {
  (every flow in ordinary { flow.amount > 0 and flow.on_reserve == 0 })
    and (every flow in reserve { flow.amount > 0 and flow.on_reserve == 0 })
    and every first in ordinary {
      every second in reserve {
        first.from != second.from or first.amount + second.amount <= Int.max_value()
      }
    }
}

spec fn all_come_before(table: [Flow], rows: [Flow], next: Int) -> Bool {
  every flow in table { not (0 <= next < rows.size) or flow.comes_before(rows[next]) }
}

proof fn row_is_split(table: [Flow], row: Flow) {
  claim every round: Round {
    placed_in(table + [row], round)
      == if row.part_in(round).amount > 0 {
        placed_in(table, round) + [row.part_in(round)]
      } else {
        placed_in(table, round)
      }
  }
}

// An origin's two rows are both part of its demand.
proof fn rounds_can_merge(
  first: [Flow],
  second: [Flow],
  ordinary: Ledger,
  reserve: Ledger,
  network: Network,
) {
  require ordinary.is_kept_for(network),
    reserve.is_kept_for(network),
    reserve.demand == ordinary.need
  require is_permutation(first, ordinary.flows), is_permutation(second, reserve.flows)
  claim can_merge(first, second)

  prove every a in ordinary.flows {
    every b in reserve.flows { a.from != b.from or a.amount + b.amount <= Int.max_value() }
  } by {
    prove a.amount <= sent(ordinary.flows, a.from) and b.amount <= sent(reserve.flows, b.from)
  }
}

pub proof fn parts_add_up(flows: [Flow], name: Text) {
  require every flow in flows { flow.is_well_formed() }
  claim sent(flows, name)
    == sent(placed_in(flows, :ordinary), name) + sent(placed_in(flows, :reserve), name)
  claim received(flows, name)
    == received(placed_in(flows, :ordinary), name) + received(placed_in(flows, :reserve), name)
  claim kept_home(flows, name)
    == kept_home(placed_in(flows, :ordinary), name) + kept_home(placed_in(flows, :reserve), name)
}

pub proof fn sorting_keeps_totals(sorted: [Flow], flows: [Flow], name: Text) {
  require is_permutation(sorted, flows)
  claim sent(sorted, name) == sent(flows, name) and received(sorted, name) == received(flows, name)
  claim kept_home(sorted, name) == kept_home(flows, name)
}

pub proof fn part_is_in_ledger(placed: Placement, network: Network, round: Round, flow: Flow) {
  require placed.is_final_for(network), placed.flows.has(flow), flow.part_in(round).amount > 0
  claim placed.ledger(round).flows.has(flow.part_in(round))
  claim placed.ledger(round).is_justified(flow.part_in(round), network)
  claim placed.ledger(round).is_earned(flow.part_in(round), network)
}

proof fn table_adds_up(placed: Placement, network: Network) {
  require placed.is_final_for(network), every flow in placed.flows { flow.is_well_formed() }
  require placed.has_sizes(network.zones.size)
  require every at, zone in network.zones {
    placed.ordinary.demand[at] == zone.demand
      and placed.ordinary.capacity[at] == zone.capacity_in(:ordinary)
      and placed.reserve.capacity[at] == zone.capacity_in(:reserve)
  }

  claim every at, zone in network.zones { placed.adds_up_at(at, zone) } by {
    parts_add_up(placed.flows, zone.name)
    sorting_keeps_totals(placed_in(placed.flows, :ordinary), placed.ordinary.flows, zone.name)
    sorting_keeps_totals(placed_in(placed.flows, :reserve), placed.reserve.flows, zone.name)
  }
}

// The flow is in the first tier that allows its origin to use its destination.
spec fn is_in_first_tier(flow: Flow, network: Network) -> Bool {
  any zone in network.zones {
    zone.name == flow.from
      and zone.allows(flow.to, flow.tier, network.forbidden)
      and every earlier in 0..flow.tier { not zone.allows(flow.to, earlier, network.forbidden) }
  }
}

// In a later tier, its origin would be its own rival, and would have had no need left.
proof fn tier_is_first(settled: Ledger, network: Network, flow: Flow) {
  require settled.is_kept_for(network), settled.flows.has(flow), settled.is_earned(flow, network)
  claim is_in_first_tier(flow, network)
}

proof fn rows_are_allowed(placed: Placement, network: Network) {
  require placed.is_final_for(network), every flow in placed.flows { flow.is_well_formed() }
  claim every flow in placed.flows { is_in_first_tier(flow, network) } by {
    round = if flow.on_reserve > 0 { Round.reserve } else { Round.ordinary }
    part_is_in_ledger(placed, network, round, flow)
    tier_is_first(placed.ledger(round), network, flow.part_in(round))
  }
}

proof fn pairs_are_distinct(placed: Placement, network: Network) {
  require is_in_order(placed.flows), every flow in placed.flows { is_in_first_tier(flow, network) }
  claim has_one_row_per_pair(placed.flows)
}
