part of in_turn

proof fn own_flows_are_sound(flows: [Flow], placed: Placement, network: Network, at: Int) {
  require 0 <= at < network.zones.size, placed.is_kept_for(network)
  require flows == flows_of(placed.flows, network.zones[at].name)
  claim every flow in flows {
    flow.from == network.zones[at].name and placed.flows.has(flow)
  }

  claim flows.all_distinct(flow => flow.to)
  claim every flow in flows {
    every to in network.zones { to.name != flow.to or to.usable_capacity() > 0 }
  }

  claim flows.sum(flow => flow.amount) + placed.reserve.need[at] == network.zones[at].demand

  name = network.zones[at].name
  prove has_one_row_per_pair(flows_of(placed.flows, name))
  prove flows_of(placed.flows, name).all_distinct(flow => flow.to)
  prove flows.sum(flow => flow.amount) == sent(placed.flows, name)
}
