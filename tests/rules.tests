// Tries the rules of NOTES.md on random networks, through the public interface alone.

import random
import traffic { Plan, Round, Route }
import ./models {
  is_thin, one_round, ordinary, overloaded, received, sent, unit_by_unit, unscaled_weights, usable,
  weights_in_turn,
}
import ./worlds { World, each_small_world, each_world, most_tiers }

// Plans a world, and runs the test once for each round of that plan.
fn each_round(world: World) -> (World, Plan) {
  one_round(world, traffic.plan(world.zones, world.forbidden), each(Round.all))
}

test "the outcomes agree with the flows, and nothing is lost or overloaded" (seed: u32) {
  world = each_small_world(seed)
  plan = traffic.plan(world.zones, world.forbidden)
  expect plan.outcomes.map(each => each.name) == world.zones.map(zone => zone.name)
  for at, zone in world.zones {
    outcome = plan.outcomes[at]
    expect outcome.served == sent(plan, zone.name) and outcome.load == received(plan, zone.name)
    expect outcome.served + outcome.unserved == zone.demand
    expect outcome.load + outcome.spare == usable(zone)
    visits = plan.flows.filter(flow => flow.to == zone.name)
    expect outcome.reserve_spent == visits.sum(flow => flow.on_reserve)
  }

  expect plan.reserve_spent == plan.flows.sum(flow => flow.on_reserve)
}

test "in each round, a zone serves itself first, and stays within its capacity" (seed: u32) {
  (world, plan) = each_round(each_small_world(seed))
  for zone in world.zones {
    expect sent(plan, zone.name, 0) == min(zone.demand, usable(zone))
    expect received(plan, zone.name) <= usable(zone)
  }
}

test "each round is the plan that its demand and capacity would get with no reserves" (seed: u32) {
  (world, plan) = each_round(each_small_world(seed))
  expect plan.flows == traffic.plan(world.zones, world.forbidden).flows
}

test "nobody runs hot or is turned away without need, or for a visitor's sake" (seed: u32) {
  world = each_small_world(seed)
  plan = traffic.plan(world.zones, world.forbidden)
  for zone in world.zones {
    is_hot = plan.flows.any(flow => flow.from == zone.name and flow.on_reserve > 0)
    is_short = sent(plan, zone.name) < zone.demand
    for to in world.zones {
      if not world.allows_in_any_tier(zone.name, to.name) { continue }
      if is_hot { expect received(plan, to.name) >= ordinary(to) }
      if is_short { expect received(plan, to.name) == usable(to) }
    }

    expect sent(plan, zone.name, 0) >= min(zone.demand, ordinary(zone))
    if is_short { expect received(plan, zone.name) == sent(plan, zone.name, 0) }
  }
}

test "the table has only allowed flows, in order, and one for each pair at most" (seed: u32) {
  world = each_small_world(seed)
  flows = traffic.plan(world.zones, world.forbidden).flows
  expect flows.all(flow => flow.amount > 0 and world.allows(flow.from, flow.to, flow.tier))
  expect flows.map(flow => (flow.from, flow.tier, flow.to)).is_sorted()
  expect Set.of(flows.map(flow => (flow.from, flow.to))).size == flows.size
}

test "a zone that's still short after a tier found all of that tier full" (seed: u32) {
  (world, plan) = each_round(each_small_world(seed))
  for tier in 0..=most_tiers {
    for from in world.zones {
      if sent(plan, from.name, tier) == from.demand { continue }
      for to in world.zones {
        if world.allows(from.name, to.name, tier) {
          expect received(plan, to.name, tier) == usable(to)
        }
      }
    }
  }
}

// If a rival could use the same destination, giving it one of our units mustn't be any fairer.
test "no zone holds contested capacity beyond its share of the need" (seed: u32) {
  (world, plan) = each_round(each_small_world(seed))
  for flow in plan.flows.filter(flow => flow.tier > 0) {
    before = sent(plan, flow.from, flow.tier - 1)
    need = world.zone(flow.from).demand - before
    got = i128(sent(plan, flow.from, flow.tier) - before)
    for rival in world.zones.filter(rival => world.allows(rival.name, flow.to, flow.tier)) {
      rival_before = sent(plan, rival.name, flow.tier - 1)
      rival_got = i128(sent(plan, rival.name, flow.tier) - rival_before)
      expect (2 * got - 1) * (rival.demand - rival_before) <= (2 * rival_got + 1) * need
    }
  }
}

test "in each tier, every zone sends and receives what a plain model says" (seed: u32) {
  small = World.random(seed, each(6, 40))
  (world, plan) = each_round(each(small, small.with_reserves(seed)))
  names = world.zones.map(zone => zone.name)
  positions = List.filled_by(names.size, at => at)
  var need = world.zones.map(zone => Int(zone.demand))
  var spare = world.zones.map(zone => usable(zone))
  for tier in 0..=most_tiers {
    targets = names.map(from => positions.filter(at => world.allows(from, names[at], tier)))
    sources = names.map(to => positions.filter(at => world.allows(names[at], to, tier)))
    sends = unit_by_unit(need, targets, spare)
    receives = unit_by_unit(spare, sources, need)
    for at, zone in world.zones {
      need[at] -= sends[at]
      spare[at] -= receives[at]
      expect sent(plan, zone.name, tier) == zone.demand - need[at]
      expect received(plan, zone.name, tier) == usable(zone) - spare[at]
    }
  }
}

test "the order of the zones, and of the names in a tier, makes no difference" (seed: u32) {
  world = each_world(seed)
  var rng = random.new(seed), shuffled = copy world
  rng.shuffle(edit shuffled.zones)
  rng.shuffle(edit shuffled.forbidden)
  for edit zone in shuffled.zones {
    for edit tier in zone.fallbacks { rng.shuffle(edit tier) }
  }

  expect traffic.plan(shuffled.zones, shuffled.forbidden)
    == traffic.plan(world.zones, world.forbidden)
}

test "weights add up, only use allowed routes, and only reject for a reason" (seed: u32) {
  world = each_small_world(seed)
  for outcome in traffic.plan(world.zones, world.forbidden).outcomes {
    weights = outcome.weights
    expect weights.routes.sum(route => route.weight) + weights.rejected == 10_000
    for route in weights.routes {
      expect world.allows_in_any_tier(outcome.name, route.to)
      expect route.weight > 0 and usable(world.zone(route.to)) > 0
    }

    if outcome.served > 0 and outcome.unserved == 0 { expect weights.rejected == 0 }
  }
}

test "weights that add up to a zone's demand are exactly its flows" (seed: u32) {
  world = each_small_world(seed)
  for at, zone in world.zones {
    if zone.demand == 0 { continue }
    plan = traffic.plan(world.zones, world.forbidden, weight_total: zone.demand)
    outcome = plan.outcomes[at]
    expect outcome.weights.rejected == outcome.unserved
    expect outcome.weights.routes.map(route => (route.to, route.weight))
      == plan.flows.filter(flow => flow.from == zone.name).map(flow => (flow.to, flow.amount))
  }
}

test "weights are rounded in order of name, if that keeps the limit for the whole plan" (
  seed: u32,
) {
  world = each_world(seed)
  total = each(1, 7, 10_000, Int.max_value())
  keep_thin_routes = each(false, true)
  plan = traffic.plan(world.zones, world.forbidden, total, keep_thin_routes)
  modeled = weights_in_turn(world, plan, total, keep_thin_routes)
  stands = overloaded(world, plan, modeled, total, keep_thin_routes).is_empty()
  for at, zone in world.zones {
    if stands or zone.demand == 0 { expect plan.outcomes[at].weights == modeled[at] }
  }
}

test "at any total, weights are the flows or an idle zone's choices, rounded" (seed: u32) {
  world = each_world(seed)
  total = each(1, 7, 10_000, Int.max_value())
  plan = traffic.plan(world.zones, world.forbidden, total, keep_thin_routes: each(false, true))
  for at, zone in world.zones {
    weights = plan.outcomes[at].weights
    unscaled = unscaled_weights(world, plan, zone)
    routes = unscaled.routes.map(route => Route {
      to: route.to,
      weight: weights.routes.first_where(given => given.to == route.to)?.weight else 0,
    })

    expect weights.routes == routes.filter(route => route.weight > 0)
    shares = routes.map(route => route.weight) + [weights.rejected]
    amounts = unscaled.routes.map(route => route.weight) + [unscaled.rejected]
    whole = amounts.sum(amount => i128(amount))
    expect shares.sum() == total
    for i, share in shares {
      expect (share * whole - i128(amounts[i]) * total).abs() < whole
    }
  }
}

test "following the weights overloads no zone by more than one unit" (seed: u32) {
  world = each_world(seed)
  total = each(7, 100, 10_000)
  keep_thin_routes = each(false, true)
  plan = traffic.plan(world.zones, world.forbidden, total, keep_thin_routes)
  weights = plan.outcomes.map(outcome => outcome.weights)
  expect overloaded(world, plan, weights, total, keep_thin_routes).is_empty()
}

test "every thin row has a weight of 1, or as many do as rounding down leaves units" (seed: u32) {
  world = each_world(seed)
  total = each(7, 100)
  plan = traffic.plan(world.zones, world.forbidden, total, keep_thin_routes: true)
  for at, zone in world.zones {
    if zone.demand == 0 { continue }
    outcome = plan.outcomes[at]
    rows = plan.flows.filter(flow => flow.from == zone.name)
    amounts = rows.map(row => row.amount) + [outcome.unserved]
    left = total - amounts.sum(amount => i128(amount) * total / zone.demand)
    thin = rows.filter(row => is_thin(row.amount, zone, total))
    kept = thin.count(row => outcome.weights.routes.has(Route { to: row.to, weight: 1 }))
    expect kept == min(i128(thin.size), left)
    expect outcome.weights.routes.size == rows.size - thin.size + kept
  }
}

test "keeping thin routes changes only the weights of zones that have demand" (seed: u32) {
  world = each_world(seed)
  total = each(7, 100)
  off = traffic.plan(world.zones, world.forbidden, total)
  var on = traffic.plan(world.zones, world.forbidden, total, keep_thin_routes: true)
  for at, zone in world.zones {
    if zone.demand > 0 { on.outcomes[at].weights = off.outcomes[at].weights }
  }

  expect on == off
}
