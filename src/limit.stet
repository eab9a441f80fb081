// Keeps what the weights send each destination within its rows and one unit of its busiest sender's
// weight.

import ./balance { Entry, balance }
import ./flows { Link }
import ./ledger { Flow }
import ./network { Network }
import ./rounds { Placement }
import ./weights { WeightTotal, Weights }
import ./zones { Amount }

must only panic explicitly

// A row of the table, by its zones' positions, with its origin's demand. Traffic is multiplied by
// the weight total here, so that demand is also one unit of the origin's weight.
data Row { link: Link, amount: Amount, demand: Amount } where demand > 0

// Returns every zone's weights. Rounding them one zone after another usually keeps the limit, and
// then they stand. Otherwise they're rounded again, with some routes held down.
pub fn weights_within_limit(
  network: Network,
  placed: Placement,
  total: WeightTotal,
  keep_thin_routes: Bool,
) -> List<Weights> {
  rows = counted_rows(network, placed.flows, total, keep_thin_routes)
  none_held = List.filled(network.zones.size, Set<Text>())
  first = weights.of_zones(network, placed, total, keep_thin_routes, none_held)
  if is_within_limit(first, rows, network, total) { return first }

  held = routes_to_hold(rows, network, total)
  weights.of_zones(network, placed, total, keep_thin_routes, held)
}

// Returns the rows that the limit is about, which are all but the thin ones that are kept.
fn counted_rows(
  network: Network,
  flows: [Flow],
  total: WeightTotal,
  keep_thin_routes: Bool,
) -> List<Row> {
  var rows = List<Row>()
  for flow in flows {
    origin = network.position_of(flow.from)
    demand = network.zones[origin].demand
    if keep_thin_routes and i128(flow.amount) * total < demand { continue }
    link = Link { origin, destination: network.position_of(flow.to) }
    rows.push(Row { link, amount: flow.amount, demand })
  }

  rows
}

fn is_within_limit(all: [Weights], rows: [Row], network: Network, total: WeightTotal) -> Bool {
  by_name = all.map(each => weights.by_name(each))
  var excess = List.filled(all.size, i128(0)), unit = List.filled(all.size, Amount(0))
  for row in rows {
    to = row.link.destination
    weight = by_name[row.link.origin].get(network.zones[to].name) else 0
    excess[to] += i128(weight) * row.demand - i128(row.amount) * total
    unit[to] = max(unit[to], row.demand)
  }

  every to, over in excess { over <= unit[to] }
}

// Returns, for each zone, the destinations whose weights it has to round down. The limit is kept
// even if it rounds up all the rest, and those are enough for its weights to reach the total.
fn routes_to_hold(rows: [Row], network: Network, total: WeightTotal) -> List<Set<Text>> {
  remainders = rows.map(row => row.remainder(total))
  var held = List.filled(network.zones.size, Set<Text>())
  for entry in balance(remainders, network.zones.size) {
    if entry.amount == 0 {
      held[entry.link.origin].add(network.zones[entry.link.destination].name)
    }
  }

  held
}

// What the row would lose if its weight were rounded down.
fn Row.remainder(self, total: WeightTotal) -> Entry {
  Entry { link: @link, amount: Amount(i128(@amount) * total % @demand), unit: @demand }
}
