part of idle

// There's a route to each zone in a tier, whose weight is what that has to spare.
spec fn are_routes_for(
  routes: [Route],
  network: Network,
  placed: Placement,
  round: Round,
  at: Int,
  rank: Int,
) -> Bool {
  placed.is_kept_for(network)
    and 0 <= at < network.zones.size
    and 0 <= rank < network.tiers[at].size
    and routes.size == network.tiers[at][rank].size
    and every i, to in network.tiers[at][rank] {
      to < network.zones.size
        and routes[i].to == network.zones[to].name
        and routes[i].weight == placed.ledger(round).spare[to]
    }
}

proof fn routes_are_offers(
  routes: [Route],
  network: Network,
  placed: Placement,
  round: Round,
  at: Int,
  rank: Int,
) {
  require are_routes_for(routes, network, placed, round, at, rank)
  claim routes.all_distinct(route => route.to)
  claim every route in routes {
    network.zones[at].allows(route.to, rank + 1, network.forbidden) and any to in network.zones {
      to.name == route.to
        and offer(network.zones[at], round, rank + 1, to, network.forbidden, placed.flows)
          == route.weight
    }
  }

  claim every to in network.zones {
    if network.zones[at].allows(to.name, rank + 1, network.forbidden) {
      any route in routes {
        to.name == route.to
          and offer(network.zones[at], round, rank + 1, to, network.forbidden, placed.flows)
            == route.weight
      }
    }
  }

  prove is_tier_of(
    network.zones[at],
    rank + 1,
    network.tiers[at][rank],
    network.zones,
    network.forbidden,
  )
}

// A sum over a list is the sum over some of its positions, if the other items count for nothing.
proof fn sum_at_positions(items: [Int], positions: [Size]) {
  require positions.all_distinct(at => at), every at in positions { at < items.size }
  require every at, item in items { item == 0 or positions.has(at) }
  claim items.sum() == positions.sum(at => items.get(at) else 0)
  decreases positions.size

  if positions.last() is some(last) {
    rest = positions[..positions.size - 1]
    others = items.with_item_at(last, 0)
    sum_at_positions(others, rest)
  }
}

proof fn offers_add_up(
  routes: [Route],
  network: Network,
  placed: Placement,
  round: Round,
  at: Int,
  rank: Int,
) {
  require are_routes_for(routes, network, placed, round, at, rank)
  claim routes.sum(route => route.weight) == network.zones.sum(
    to => offer(network.zones[at], round, rank + 1, to, network.forbidden, placed.flows)
  )

  zone = network.zones[at]
  tier = network.tiers[at][rank]
  offers =
    network.zones.map(to => offer(zone, round, rank + 1, to, network.forbidden, placed.flows))
  prove is_tier_of(zone, rank + 1, tier, network.zones, network.forbidden)
  sum_at_positions(offers, tier)
  prove routes.map(route => Int(route.weight)) == tier.map(to => offers.get(to) else 0)
}

proof fn offers_are_shared(
  weights: Weights,
  routes: [Route],
  network: Network,
  placed: Placement,
  round: Round,
  at: Int,
  rank: Int,
  total: Int,
) {
  require are_routes_for(routes, network, placed, round, at, rank),
    weights.are_scaled_from(routes, 0, total)
  claim weights.share_offers(
    network.zones[at],
    round,
    rank + 1,
    network.zones,
    network.forbidden,
    placed.flows,
    total,
  )

  routes_are_offers(routes, network, placed, round, at, rank)
  offers_add_up(routes, network, placed, round, at, rank)
  prove every to in network.zones {
    network.zones[at].allows(to.name, rank + 1, network.forbidden)
      or weights.weight_to(to.name) == 0
  }
}

// An idle zone's rule doesn't depend on the order of the zones.
pub proof fn order_is_ignored(
  weights: Weights,
  zone: Zone,
  round: Round,
  network: Network,
  zones: [Zone],
  flows: [Flow],
  total: Int,
) {
  require is_permutation(network.zones, zones)
  claim has_choice(zone, round, zones, network.forbidden, flows)
    == has_choice(zone, round, network.zones, network.forbidden, flows)
  claim if weights.suit_idle_in(zone, round, network.zones, network.forbidden, flows, total) {
    weights.suit_idle_in(zone, round, zones, network.forbidden, flows, total)
  }

  prove every tier in 1..zone.fallbacks.size + 1 {
    if weights.share_offers(zone, round, tier, network.zones, network.forbidden, flows, total) {
      weights.share_offers(zone, round, tier, zones, network.forbidden, flows, total)
    }
  }
}
