// The table of flows that a caller gets, and the terms in which claims speak of it.

import ./apportion { is_fair }
import ./zones { Amount, Crossing, Round, Zone }

must only panic explicitly

// Demand from one zone that's served in another. Tier 1 is the origin's first tier of fallbacks,
// and tier 0 is the demand that stays home. `on_reserve` is the part of the amount that's on the
// destination's reserve.
pub data Flow { from: Text, to: Text, tier: Size, amount: Amount, on_reserve: Amount = 0 }

// The rest is for claims.

pub spec fn has_one_row_per_pair(flows: [Flow]) -> Bool {
  flows.all_distinct(flow => (flow.from, flow.to))
}

pub spec fn Flow.comes_before(self, other: Flow) -> Bool {
  if @from != other.from { return @from < other.from }
  if @tier != other.tier { return @tier < other.tier }
  @to < other.to
}

pub spec fn flows_of(flows: [Flow], zone: Text) -> [Flow] {
  flows.filter(flow => flow.from == zone)
}

pub spec fn sent(flows: [Flow], zone: Text) -> Int {
  claim result >= 0

  flows.sum(flow => if flow.from == zone { flow.amount } else { 0 })
}

pub spec fn received(flows: [Flow], zone: Text) -> Int {
  claim result >= 0

  flows.sum(flow => if flow.to == zone { flow.amount } else { 0 })
}

pub spec fn kept_home(flows: [Flow], zone: Text) -> Int {
  flows.sum(flow => if flow.from == zone and flow.to == zone { flow.amount } else { 0 })
}

pub spec fn Flow.is_well_formed(self) -> Bool { @amount > 0 and @on_reserve <= @amount }

pub spec fn Flow.part_in(self, round: Round) -> Flow {
  amount = if round is :reserve { @on_reserve } else { max(@amount - @on_reserve, 0) }
  Flow { from: @from, to: @to, tier: @tier, amount, on_reserve: 0 }
}

// The table that one round would have by itself.
pub spec fn placed_in(flows: [Flow], round: Round) -> [Flow] {
  flows.map(flow => flow.part_in(round)).filter(flow => flow.amount > 0)
}

// The demand that a zone still has when a round begins.
pub spec fn demand_in(flows: [Flow], zone: Zone, round: Round) -> Int {
  zone.demand - if round is :reserve { sent(placed_in(flows, :ordinary), zone.name) } else { 0 }
}

// What's left of a zone's ordinary capacity, or of its reserve.
pub spec fn spare_in(flows: [Flow], zone: Zone, round: Round) -> Int {
  zone.capacity_in(round) - received(placed_in(flows, round), zone.name)
}

pub spec fn sent_before(flows: [Flow], zone: Text, tier: Int) -> Int {
  flows.sum(flow => if flow.from == zone and flow.tier < tier { flow.amount } else { 0 })
}

// The demand that a zone still has when a tier's turn comes in a round.
pub spec fn need_before(flows: [Flow], zone: Zone, round: Round, tier: Int) -> Int {
  demand_in(flows, zone, round) - sent_before(placed_in(flows, round), zone.name, tier)
}

// In each round that the flow has a part in, every zone that ranks its destination in an earlier
// tier had been served in full by then.
pub spec fn Flow.respects_rank(self, flows: [Flow], zones: [Zone], forbidden: [Crossing]) -> Bool {
  every round: Round {
    every rival in zones {
      every earlier in 0..@tier {
        if @part_in(round).amount > 0 and rival.allows(@to, earlier, forbidden) {
          need_before(flows, rival, round, earlier + 1) == 0
        }
      }
    }
  }
}

// In each round that the flow has a part in, its origin has no more than its share beside any zone
// that has the same destination in the same tier.
pub spec fn Flow.respects_need(self, flows: [Flow], zones: [Zone], forbidden: [Crossing]) -> Bool {
  every round: Round {
    every origin in zones {
      every rival in zones {
        if @tier > 0
            and @part_in(round).amount > 0
            and origin.name == @from
            and rival.allows(@to, @tier, forbidden) {
          is_fair_in_tier(flows, origin, rival, round, @tier)
        }
      }
    }
  }
}

// A zone's share is all that it gets in the tier in that round, from any destination.
pub spec fn is_fair_in_tier(
  flows: [Flow],
  zone: Zone,
  rival: Zone,
  round: Round,
  tier: Int,
) -> Bool {
  need = need_before(flows, zone, round, tier)
  rival_need = need_before(flows, rival, round, tier)
  share = need - need_before(flows, zone, round, tier + 1)
  rival_share = rival_need - need_before(flows, rival, round, tier + 1)
  is_fair(share, need, rival_share, rival_need)
}
