// Keeps what the weights send each destination within its rows and one unit of its busiest sender's
// weight.

part proofs/limit

import ./balance { Entry, are_moved_from, balance, is_near, node_of, total_at }
import ./in_turn { are_for, are_rounded_by, weights_in_turn }
import ./links { End, Link }
import ./network { Network, has_zone }
import ./rounding { Options, Rounding, gain_by_rounding }
import ./rounds { Placement }
import ./table { Flow, flows_of, sent }
import ./weights { WeightTotal, Weights }
import ./zones { Amount }

must only panic explicitly

// A row of the table, by its zones' positions, with its origin's demand. Traffic is multiplied by
// the weight total here, so that demand is also one unit of the origin's weight.
data Row { link: Link, amount: Amount, demand: Amount }

// Returns every zone's weights. Rounding them one zone after another usually keeps the limit, and
// then they stand. Otherwise they're rounded again, with some routes held down.
pub fn weights_within_limit(
  network: Network,
  placed: Placement,
  options: Options,
) -> List<Weights> {
  proved require placed.is_kept_for(network)
  claim are_all_for(result, network, placed, options)
  claim every zone in network.zones {
    keeps_limit_at(zone.name, result, network, placed.flows, options)
  }

  rows = rows_subject_to_limit(network, placed.flows, options)
  proof rows_are_sound(rows, network, placed, options)
  none_held = List.filled(network.zones.size, Rounding { options })
  first = weights_in_turn(network, placed, none_held)
  proof rows_are_rounded(first, rows, network, placed, options)
  if is_within_limit(first, rows, network, options.total) {
    proof limit_holds_by_name(first, rows, network, placed, options)
    return first
  }

  roundings = roundings_within_limit(rows, network, options)
  second = weights_in_turn(network, placed, roundings)
  proof holding_keeps_limit(second, rows, roundings, network, placed, options)

  // As above, the limit for each position is the limit for each name.
  proof limit_holds_by_name(second, rows, network, placed, options)
  second
}

// Returns the rows that the limit is about, which are all but the thin ones that are kept.
fn rows_subject_to_limit(network: Network, flows: [Flow], options: Options) -> List<Row> {
  proved require every flow in flows { is_between_zones(flow, network) }
  claim result == rows_of(flows, network, options)

  var rows = List<Row>()
  for at, flow in flows {
    invariant rows == rows_of(flows[..at], network, options)

    origin = network.position_of(flow.from)
    demand = network.zones[origin].demand
    if options.keeps_as_thin(flow.amount, demand) { continue }
    link = Link { origin, destination: network.position_of(flow.to) }
    rows.push(Row { link, amount: flow.amount, demand })
  }

  rows
}

fn is_within_limit(all: [Weights], rows: [Row], network: Network, total: WeightTotal) -> Bool {
  proved require are_rows_in(rows, network) and are_rounded(all, rows, network, total)
  claim result == keeps_limit(all, rows, network, total)

  by_name = all.map(each => weights.by_name(each))
  var excess = List.filled(all.size, i128(0)), unit = List.filled(all.size, Amount(0))
  for at, row in rows {
    invariant every to in 0..all.size {
      excess[to] == excess_at(to, all, rows[..at], network, total)
    }

    invariant every over in excess { -at * Int.max_value() <= over <= at * Int.max_value() }
    invariant every done in 0..at { rows[done].demand <= unit[rows[done].link.destination] }
    invariant every to in 0..all.size { is_within_a_sender(unit[to], to, rows) }

    to = row.link.destination
    weight = by_name[row.link.origin].get(network.zones[to].name) else 0
    gain = i128(weight) * row.demand - i128(row.amount) * total
    prove gain == row.gain(all, network, total)
    excess[to] += gain
    unit[to] = max(unit[to], row.demand)
  }

  every to, over in excess { over <= unit[to] }
}

// Returns a rounding for each zone, which holds some of its routes down. The limit is kept even if
// the zone rounds up all the rest, and those are enough for its weights to reach the total.
fn roundings_within_limit(rows: [Row], network: Network, options: Options) -> List<Rounding> {
  proved require are_rows_in(rows, network)
  claim result.size == network.zones.size and every each in result { each.options == options }
  claim are_well_held(result, rows, network, options.total)

  remainders = rows.map(row => row.remainder(options.total))
  balanced = balance(remainders, network.zones.size)
  var roundings = List.filled(network.zones.size, Rounding { options })
  for at, entry in balanced {
    invariant every each in roundings { each.options == options }
    invariant every i, row in rows {
      row.is_held(roundings, network) == (i < at and balanced[i].amount == 0)
    }

    if entry.amount == 0 {
      roundings[entry.link.origin].held.add(network.zones[entry.link.destination].name)
    }
  }

  proof balanced_is_well_held(roundings, balanced, remainders, rows, network, options.total)
  roundings
}

// What the row would lose if its weight were rounded down.
fn Row.remainder(self, total: WeightTotal) -> Entry {
  proved require @demand > 0

  Entry { link: @link, amount: Amount(i128(@amount) * total % @demand), unit: @demand }
}

// The rest is for claims.

// There are weights for each zone, which keep all the rules for one zone's.
pub spec fn are_all_for(
  all: [Weights],
  network: Network,
  placed: Placement,
  options: Options,
) -> Bool {
  all.size == network.zones.size
    and all.size == placed.reserve.need.size
    and every at, zone in network.zones {
      are_for(all[at], zone, placed.reserve.need[at], network, placed.flows, options)
    }
}

// The weights send a zone no more than its rows and one unit of its busiest sender's weight.
pub spec fn keeps_limit_at(
  to: Text,
  all: [Weights],
  network: Network,
  flows: [Flow],
  options: Options,
) -> Bool {
  rows = flows.filter(flow => flow.to == to and is_subject_to_limit(flow, network, options))
  excess = rows.sum(
    flow => demand_of(flow.from, network) * weight_of(flow, all, network)
      - flow.amount * options.total
  )
  excess <= 0 or any flow in rows { excess <= demand_of(flow.from, network) }
}

pub spec fn is_subject_to_limit(flow: Flow, network: Network, options: Options) -> Bool {
  not options.exempts(flow.amount, demand_of(flow.from, network))
}

pub spec fn demand_of(name: Text, network: Network) -> Amount {
  network.zones.get(network.position(name))?.demand else 0
}

pub spec fn weight_of(flow: Flow, all: [Weights], network: Network) -> Int {
  if all.get(network.position(flow.from)) is some(own) { own.weight_to(flow.to) } else { 0 }
}
