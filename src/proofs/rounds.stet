part of rounds

// How the table agrees with the ledgers, and with the zones.
pub spec fn Placement.is_kept_for(self, network: Network) -> Bool {
  @has_sizes(network.zones.size)
    and (every at, zone in network.zones { @is_balanced_at(at, zone) })
    and has_one_row_per_pair(@flows)
    and is_in_order(@flows)
    and every flow in @flows {
      flow.is_well_formed() and any zone in network.zones {
        zone.name == flow.from and zone.allows(flow.to, flow.tier, network.forbidden)
      }
    }
}

pub spec fn Placement.has_sizes(self, size: Int) -> Bool {
  @ordinary.has_sizes(size) and @reserve.has_sizes(size)
}

pub spec fn Placement.is_balanced_at(self, at: Int, zone: Zone) -> Bool {
  0 <= at < @reserve.need.size
    and @has_sizes(@reserve.need.size)
    and sent(@flows, zone.name) + @reserve.need[at] == zone.demand
    and received(@flows, zone.name) + @ordinary.spare[at] + @reserve.spare[at]
      == zone.usable_capacity()
    and every round: Round {
      @ledger(round).demand[at] == demand_in(@flows, zone, round)
        and @ledger(round).capacity[at] == zone.capacity_in(round)
        and @ledger(round).spare[at] == spare_in(@flows, zone, round)
    }
}

// Each round has been settled, and the table has exactly its flows.
pub spec fn Placement.is_final_for(self, network: Network) -> Bool {
  @reserve.demand == @ordinary.need and every round: Round {
    @ledger(round).is_final_for(network)
      and is_permutation(placed_in(@flows, round), @ledger(round).flows)
  }
}

pub spec fn is_in_order(flows: [Flow]) -> Bool {
  every j in 0..flows.size {
    every i in 0..j { flows[i].comes_before(flows[j]) }
  }
}

spec fn can_merge(ordinary: [Flow], reserve: [Flow]) -> Bool {
  (every flow in ordinary { flow.amount > 0 and flow.on_reserve == 0 })
    and (every flow in reserve { flow.amount > 0 and flow.on_reserve == 0 })
    and every first in ordinary {
      every second in reserve {
        first.from != second.from or first.amount + second.amount <= Int.max_value()
      }
    }
}
