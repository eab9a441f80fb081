// Places demand on ordinary capacity, and then what's left of it on the reserves.

part proofs/rounds

import ./ledger { Ledger, settle }
import ./network { Network }
import ./table {
  Flow, demand_in, has_one_row_per_pair, kept_home, placed_in, received, sent, spare_in,
}
import ./zones { Amount, Round, Zone }

must only panic explicitly

// A ledger for each round, and one table of the flows of both.
pub data Placement { ordinary: Ledger, reserve: Ledger, flows: List<Flow> }

pub fn place(network: Network) -> Placement {
  claim result.is_kept_for(network) and result.is_final_for(network)

  demand = network.zones.map(zone => zone.demand)
  ordinary = settle(network, demand, capacities(network, :ordinary))

  // What's left is no more than the demand, so its sum fits too.
  proof ledger.need_fits(ordinary, network)
  reserve = settle(network, ordinary.need, capacities(network, :reserve))
  first = in_order(ordinary.flows)
  second = in_order(reserve.flows)
  proof rounds_can_merge(first, second, ordinary, reserve, network)
  placed = Placement { ordinary, reserve, flows: merged(first, second) }
  proof table_adds_up(placed, network)
  proof rows_are_allowed(placed, network)
  proof pairs_are_distinct(placed, network)  // Merging only joins rows that are in the same tier.
  placed
}

pub fn Placement.ledger(self, round: Round) -> read Ledger {
  match round {
    :ordinary => @ordinary
    :reserve => @reserve
  }
}

fn capacities(network: Network, round: Round) -> List<Amount> {
  claim result.size == network.zones.size
  claim every at, zone in network.zones { result[at] == zone.capacity_in(round) }

  // With a `map`, the prover couldn't show that a plan terminates, since a closure would then make
  // these calls, which have a `proved require`.
  var amounts = List<Amount>()
  for zone in network.zones {
    amounts.push(match round {
      :ordinary => zone.ordinary_capacity()
      :reserve => zone.reserve()
    })
  }

  amounts
}

fn sort_key(flow: Flow) -> (Str, Size, Str) { (flow.from[..], flow.tier, flow.to[..]) }

fn in_order(flows: [Flow]) -> List<Flow> {
  proved require has_one_row_per_pair(flows)
  claim is_permutation(result, flows) and is_in_order(result)

  flows.sorted_by(flow => sort_key(flow))
}

// A pair only ever has a flow in the first tier that allows it, so its two rows have the same key.
fn merged(ordinary: [Flow], reserve: [Flow]) -> List<Flow> {
  proved require is_in_order(ordinary) and is_in_order(reserve) and can_merge(ordinary, reserve)
  claim is_in_order(result) and every flow in result { flow.is_well_formed() }
  claim placed_in(result, :ordinary) == ordinary and placed_in(result, :reserve) == reserve

  var table = List<Flow>(), i: Size = 0, j: Size = 0
  for turn in 0..ordinary.size + reserve.size {
    invariant i <= ordinary.size and j <= reserve.size and turn <= i + j
    invariant placed_in(table, :ordinary) == ordinary[..i]
      and placed_in(table, :reserve) == reserve[..j]
    invariant all_come_before(table, ordinary, i) and all_come_before(table, reserve, j)

    if i < ordinary.size and (j == reserve.size or sort_key(ordinary[i]) < sort_key(reserve[j])) {
      proof row_is_split(table, ordinary[i])
      table.push(ordinary[i])
      i += 1
    } else if j < reserve.size {
      var row = Flow { ..reserve[j], on_reserve: reserve[j].amount }
      if i < ordinary.size and sort_key(ordinary[i]) == sort_key(row) {
        row.amount += ordinary[i].amount
        i += 1
      }

      table.push(row)
      j += 1
    }
  }

  table
}
