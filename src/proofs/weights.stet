part of weights

// There's a route for each share that isn't 0.
spec fn are_kept(kept: [Route], routes: [Route], shares: [Amount]) -> Bool {
  shares.size == routes.size
    and kept.sum(route => route.weight) == shares.sum()
    and kept.all_distinct(route => route.to)
    and (every route in kept {
      route.weight > 0 and any at in 0..routes.size { routes[at].to == route.to and shares[at] > 0 }
    })
    and every at, route in routes { weight_in(kept, route.to) == shares[at] }
}

proof fn shares_are_scaled(
  rounded: Weights,
  routes: [Route],
  rejected: Amount,
  shares: [Amount],
  weights: [Amount],
) {
  require weights == routes.map(route => route.weight) + [rejected],
    is_proportional(shares, weights)
  require every at, share in shares { weights[at] > 0 or share == 0 }
  require are_kept(rounded.routes, routes, shares[..routes.size]),
    rounded.rejected == shares[routes.size]
  claim rounded.add_up_to(shares.sum()) and rounded.are_scaled_from(routes, rejected, shares.sum())

  shares_are_near(shares, weights)
  prove weights.sum() == routes.sum(route => route.weight) + rejected
  prove every at, route in routes {
    rounded.weight_to(route.to) == shares[at] and route.weight == weights[at]
  }
}

proof fn own_flows_are_sound(flows: [Flow], ledger: Ledger, network: Network, at: Int) {
  require 0 <= at < network.zones.size, ledger.is_kept_for(network)
  require is_permutation(flows, flows_of(ledger.flows, network.zones[at].name))
  claim every flow in flows {
    flow.from == network.zones[at].name and ledger.flows.has(flow)
  }

  claim flows.all_distinct(flow => flow.to)
  claim flows.sum(flow => flow.amount) + ledger.need[at] == network.zones[at].demand

  name = network.zones[at].name
  prove has_one_row_per_pair(flows_of(ledger.flows, name))
  prove flows_of(ledger.flows, name).all_distinct(flow => flow.to)
  prove flows.sum(flow => flow.amount) == sent(ledger.flows, name)
}
