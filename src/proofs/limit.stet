part of limit

spec fn is_between_zones(flow: Flow, network: Network) -> Bool {
  has_zone(network.zones, flow.from) and has_zone(network.zones, flow.to)
}

spec fn row_of(flow: Flow, network: Network) -> Row {
  link = Link { origin: network.position(flow.from), destination: network.position(flow.to) }
  Row { link, amount: flow.amount, demand: demand_of(flow.from, network) }
}

spec fn rows_of(flows: [Flow], network: Network, options: Options) -> [Row] {
  flows
    .filter(flow => is_subject_to_limit(flow, network, options))
    .map(flow => row_of(flow, network))
}

spec fn are_rows_in(rows: [Row], network: Network) -> Bool {
  rows.all_distinct(row => row.link) and every row in rows {
    row.link.origin < network.zones.size
      and row.link.destination < network.zones.size
      and row.demand == network.zones[row.link.origin].demand
      and row.demand > 0
  }
}

spec fn Row.to(self, network: Network) -> Text {
  network.zones.get(@link.destination)?.name else ""
}

// How much more the row's weight sends than the row itself.
spec fn Row.gain(self, all: [Weights], network: Network, total: Int) -> Int {
  weight = if all.get(@link.origin) is some(own) { own.weight_to(@to(network)) } else { 0 }
  @demand * weight - @amount * total
}

spec fn are_rounded(all: [Weights], rows: [Row], network: Network, total: Int) -> Bool {
  all.size == network.zones.size
    and (every own in all { own.routes.all_distinct(route => route.to) })
    and every row in rows { -row.demand < row.gain(all, network, total) < row.demand }
}

spec fn excess_at(to: Int, all: [Weights], rows: [Row], network: Network, total: Int) -> Int {
  rows.sum(row => if row.link.destination == to { row.gain(all, network, total) } else { 0 })
}

spec fn is_within_a_sender(excess: Int, to: Int, rows: [Row]) -> Bool {
  excess <= 0 or any row in rows { row.link.destination == to and excess <= row.demand }
}

spec fn keeps_limit(all: [Weights], rows: [Row], network: Network, total: Int) -> Bool {
  every to in 0..network.zones.size {
    is_within_a_sender(excess_at(to, all, rows, network, total), to, rows)
  }
}

proof fn flows_are_sound(placed: Placement, network: Network) {
  require placed.is_kept_for(network)
  claim every flow in placed.flows {
    is_between_zones(flow, network) and demand_of(flow.from, network) > 0
  }
}

proof fn rows_are_sound(rows: [Row], network: Network, placed: Placement, options: Options) {
  require placed.is_kept_for(network), rows == rows_of(placed.flows, network, options)
  claim are_rows_in(rows, network)

  flows_are_sound(placed, network)
  counted = placed.flows.filter(flow => is_subject_to_limit(flow, network, options))
  prove counted.all_distinct(flow => (flow.from, flow.to))
  prove every flow in counted {
    is_between_zones(flow, network) and demand_of(flow.from, network) > 0
  }
}

proof fn row_is_rounded(
  all: [Weights],
  flow: Flow,
  network: Network,
  placed: Placement,
  options: Options,
) {
  require placed.is_kept_for(network), placed.flows.has(flow)
  require are_all_for(all, network, placed, options)
  claim -demand_of(flow.from, network)
    < row_of(flow, network).gain(all, network, options.total)
    < demand_of(flow.from, network)

  flows_are_sound(placed, network)
  origin = network.position(flow.from)
  own = flows_of(placed.flows, flow.from)
  prove placed.adds_up_at(origin, network.zones[origin])
  prove own.sum(each => each.amount) + placed.reserve.need[origin] == demand_of(flow.from, network)
  weights.flow_is_followed(all[origin], own, placed.reserve.need[origin], options.total, flow)
  prove row_of(flow, network).gain(all, network, options.total)
    == all[origin].weight_to(flow.to) * demand_of(flow.from, network) - options.total * flow.amount
}

proof fn rows_are_rounded(
  all: [Weights],
  rows: [Row],
  network: Network,
  placed: Placement,
  options: Options,
) {
  require placed.is_kept_for(network), rows == rows_of(placed.flows, network, options)
  require are_all_for(all, network, placed, options)
  claim are_rounded(all, rows, network, options.total)

  prove every flow in placed.flows {
    -demand_of(flow.from, network)
      < row_of(flow, network).gain(all, network, options.total)
      < demand_of(flow.from, network)
  } by {
    row_is_rounded(all, flow, network, placed, options)
  }
}

spec fn Row.is_held(self, roundings: [Rounding], network: Network) -> Bool {
  roundings.get(@link.origin) is some(own) and own.held.has(@to(network))
}

spec fn Row.most_gain(self, roundings: [Rounding], network: Network, total: Int) -> Int {
  gain_by_rounding(@amount * total, @demand, is_down: @is_held(roundings, network))
}

// What a zone's rows gain in all, if every one that isn't held is rounded up.
spec fn most_gain_at(
  end: End,
  zone: Int,
  roundings: [Rounding],
  rows: [Row],
  network: Network,
  total: Int,
) -> Int {
  rows.sum(row => if row.link.zone_at(end) == zone {
    row.most_gain(roundings, network, total)
  } else {
    0
  })
}

// That leaves no origin a whole unit short, and no destination over its limit.
spec fn are_well_held(roundings: [Rounding], rows: [Row], network: Network, total: Int) -> Bool {
  every at, zone in network.zones {
    (zone.demand == 0 or most_gain_at(:origin, at, roundings, rows, network, total) > -zone.demand)
      and is_within_a_sender(
        most_gain_at(:destination, at, roundings, rows, network, total),
        at,
        rows,
      )
  }
}

// Each row's most gain is what its remainder gained by being balanced.
spec fn are_gains_of(
  balanced: [Entry],
  given: [Entry],
  roundings: [Rounding],
  rows: [Row],
  network: Network,
  total: Int,
) -> Bool {
  balanced.size == rows.size and given.size == rows.size and every at, row in rows {
    balanced[at].link == row.link
      and given[at].link == row.link
      and given[at].unit == row.demand
      and balanced[at].amount - given[at].amount == row.most_gain(roundings, network, total)
  }
}

proof fn gains_are_moves(
  balanced: [Entry],
  given: [Entry],
  roundings: [Rounding],
  rows: [Row],
  network: Network,
  total: Int,
  end: End,
  zone: Int,
  count: Int,
) {
  require are_gains_of(balanced, given, roundings, rows, network, total), 0 <= count <= rows.size
  claim most_gain_at(end, zone, roundings, rows[..count], network, total)
    == total_at(balanced[..count], node_of(end, zone))
      - total_at(given[..count], node_of(end, zone))
  decreases count

  if count > 0 {
    gains_are_moves(balanced, given, roundings, rows, network, total, end, zone, count - 1)
  }
}

proof fn balanced_is_well_held(
  roundings: [Rounding],
  balanced: [Entry],
  given: [Entry],
  rows: [Row],
  network: Network,
  total: Int,
) {
  require are_rows_in(rows, network), total > 0, given.size == rows.size
  require every at, row in rows {
    given[at].link == row.link
      and given[at].unit == row.demand
      and given[at].amount == row.amount * total % row.demand
  }

  require are_moved_from(balanced, given), every entry in balanced { not entry.is_open() }
  require every zone in 0..network.zones.size {
    is_near(balanced, given, node_of(:origin, zone))
      and is_near(balanced, given, node_of(:destination, zone))
  }

  require every at, row in rows {
    row.is_held(roundings, network) == (balanced[at].amount == 0)
  }

  claim are_well_held(roundings, rows, network, total)

  prove are_gains_of(balanced, given, roundings, rows, network, total)
  prove every at, zone in network.zones {
    zone.demand == 0 or most_gain_at(:origin, at, roundings, rows, network, total) > -zone.demand
  } by {
    gains_are_moves(balanced, given, roundings, rows, network, total, :origin, at, rows.size)
  }

  prove every at in 0..network.zones.size {
    is_within_a_sender(most_gain_at(:destination, at, roundings, rows, network, total), at, rows)
  } by {
    gains_are_moves(balanced, given, roundings, rows, network, total, :destination, at, rows.size)
  }
}

// A zone's kept thin rows can only add to what its other rows gain.
proof fn enough_may_rise(
  roundings: [Rounding],
  network: Network,
  flows: [Flow],
  origin: Int,
  options: Options,
) {
  require every flow in flows { is_between_zones(flow, network) }
  require 0 <= origin < network.zones.size, roundings.size == network.zones.size
  require roundings[origin].options == options
  claim flows_of(flows, network.zones[origin].name)
      .sum(flow => roundings[origin].most_gain(flow.to, flow.amount, network.zones[origin].demand))
    >= most_gain_at(
      :origin,
      origin,
      roundings,
      rows_of(flows, network, options),
      network,
      options.total,
    )

  name = network.zones[origin].name
  demand = network.zones[origin].demand
  sum_le(
    flows,
    flow => if is_subject_to_limit(flow, network, options)
        and network.position(flow.from) == origin {
      row_of(flow, network).most_gain(roundings, network, options.total)
    } else {
      0
    },
    flow => if flow.from == name {
      roundings[origin].most_gain(flow.to, flow.amount, demand)
    } else {
      0
    },
  )
}

proof fn row_gains_its_most(
  all: [Weights],
  flow: Flow,
  roundings: [Rounding],
  network: Network,
  placed: Placement,
  options: Options,
) {
  require placed.is_kept_for(network), placed.flows.has(flow)
  require is_subject_to_limit(flow, network, options)
  require all.size == network.zones.size, roundings.size == all.size
  require are_rounded_by(all, roundings, network, placed)
  require every each in roundings { each.options == options }
  require are_well_held(roundings, rows_of(placed.flows, network, options), network, options.total)
  claim row_of(flow, network).gain(all, network, options.total)
    <= row_of(flow, network).most_gain(roundings, network, options.total)

  flows_are_sound(placed, network)
  origin = network.position(flow.from)
  rounding = roundings[origin]
  demand = network.zones[origin].demand
  own = flows_of(placed.flows, flow.from)
  enough_may_rise(roundings, network, placed.flows, origin, options)
  prove own.has(flow) and rounding.holds_flows_down(all[origin], own, demand)
  prove own.sum(each => rounding.most_gain(each.to, each.amount, demand)) > -demand
  prove all[origin].weight_to(flow.to) * demand - flow.amount * options.total
    <= rounding.most_gain(flow.to, flow.amount, demand)
}

proof fn holding_keeps_limit(
  all: [Weights],
  rows: [Row],
  roundings: [Rounding],
  network: Network,
  placed: Placement,
  options: Options,
) {
  require placed.is_kept_for(network), rows == rows_of(placed.flows, network, options)
  require all.size == network.zones.size, roundings.size == all.size
  require are_rounded_by(all, roundings, network, placed)
  require every each in roundings { each.options == options }
  require are_well_held(roundings, rows, network, options.total)
  claim keeps_limit(all, rows, network, options.total)

  prove every flow in placed.flows {
    if is_subject_to_limit(flow, network, options) {
      row_of(flow, network).gain(all, network, options.total)
        <= row_of(flow, network).most_gain(roundings, network, options.total)
    }
  } by {
    row_gains_its_most(all, flow, roundings, network, placed, options)
  }

  prove every to in 0..network.zones.size {
    excess_at(to, all, rows, network, options.total)
      <= most_gain_at(:destination, to, roundings, rows, network, options.total)
  }
}

proof fn limit_holds_by_name(
  all: [Weights],
  rows: [Row],
  network: Network,
  placed: Placement,
  options: Options,
) {
  require placed.is_kept_for(network), rows == rows_of(placed.flows, network, options)
  require keeps_limit(all, rows, network, options.total)
  claim every zone in network.zones {
    keeps_limit_at(zone.name, all, network, placed.flows, options)
  } by {
    limit_holds_at(all, network, placed.flows, options, network.position(zone.name))
  }
}

proof fn limit_holds_at(
  all: [Weights],
  network: Network,
  flows: [Flow],
  options: Options,
  to: Int,
) {
  require 0 <= to < network.zones.size, every flow in flows { is_between_zones(flow, network) }
  require keeps_limit(all, rows_of(flows, network, options), network, options.total)
  claim keeps_limit_at(network.zones[to].name, all, network, flows, options)

  name = network.zones[to].name
  rows = rows_of(flows, network, options)
  own = flows.filter(flow => flow.to == name and is_subject_to_limit(flow, network, options))
  prove every flow in flows { (flow.to == name) == (network.position(flow.to) == to) }
  prove own.sum(
    flow => demand_of(flow.from, network) * weight_of(flow, all, network)
      - flow.amount * options.total
  ) == excess_at(to, all, rows, network, options.total)
  prove every row in rows {
    row.link.destination != to or any flow in own { demand_of(flow.from, network) == row.demand }
  }
}
