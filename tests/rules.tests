// Tries the rules of NOTES.md on random networks, through the public interface alone.

import random
import traffic { Amount, Crossing, Hosts, Percent, Plan, Round, Route, Weights, Zone }

data World { zones: List<Zone>, forbidden: List<Crossing> }

// Makes up to 9 zones, whose tiers may be empty, repeat a zone or name their own.
fn World.random(seed: Int, largest: Int) -> World {
  var rng = random.new(seed)
  names = List.filled_by(1 + rng.below(9), at => "zone {at}")
  var world = World { zones: [], forbidden: [] }
  for name in names {
    var zone = Zone { name, demand: rng.below(largest), capacity: rng.below(largest) }
    match rng.below(8) {
      0 => zone.health = :down
      1 => zone.health = :partly_up(Hosts { healthy: rng.below(4), total: 3 })
      2 => zone.headroom_percent = Percent(rng.below(101))
      3 => zone.demand = 0
      else => {}
    }

    for _ in 0..rng.below(4) {
      zone.fallbacks.push(List.filled_by(rng.below(5), _ => names[rng.below(names.size)]))
    }

    other = names[rng.below(names.size)]
    if other != name { world.forbidden.push(Crossing { from: name, to: other }) }
    world.zones.push(zone)
  }

  world
}

// Gives most zones a reserve, and some of them the largest that they may have.
fn World.with_reserves(self, seed: Int) -> World {
  var rng = random.new(seed + 1), world = copy self
  for edit zone in world.zones {
    most = 100 - zone.headroom_percent
    zone.reserve_percent =
      Percent([0, most, rng.below(most + 1), rng.below(most + 1)][rng.below(4)])
  }

  world
}

fn usable(zone: Zone) -> Int {
  healthy = match zone.health {
    :up => zone.capacity
    :partly_up(hosts) => zone.capacity * hosts.healthy / hosts.total
    :down => 0
  }

  Int(i128(healthy) * (100 - zone.headroom_percent) / 100)
}

fn ordinary(zone: Zone) -> Int {
  usable(Zone { ..zone, headroom_percent: Percent(zone.headroom_percent + zone.reserve_percent) })
}

// What a zone has sent, and what it has received, once the tiers up to `last` are settled.
fn sent(plan: Plan, name: Str, last: Int = 9) -> Int {
  plan.flows.filter(flow => flow.from == name and flow.tier <= last).sum(flow => flow.amount)
}

fn received(plan: Plan, name: Str, last: Int = 9) -> Int {
  plan.flows.filter(flow => flow.to == name and flow.tier <= last).sum(flow => flow.amount)
}

fn World.zone(self, name: Str) -> Zone {
  @zones.first_where(zone => zone.name == name) else panic("a plan only names given zones")
}

fn World.allows(self, from: Str, to: Str, tier: Int) -> Bool {
  if tier == 0 { return from == to }
  names = @zone(from).fallbacks.get(tier - 1) else return false
  names.has(to) and not @forbidden.has(Crossing { from, to })
}

// With small amounts there are many ties, and with large ones products need more than 64 bits.
fn world_of(seed: u32) -> World {
  world = World.random(seed, each(6, 1000, Int.max_value() / 9))
  if each(false, true) { world.with_reserves(seed) } else { world }
}

// Returns one round of a plan: zones that have just its demand and its capacity, and its flows.
fn World.round(self, plan: Plan, round: Round) -> (World, Plan) {
  var world = copy self, part = copy plan
  for edit zone in world.zones {
    capacity = if round is :ordinary { ordinary(zone) } else { usable(zone) - ordinary(zone) }
    own = plan.flows.filter(flow => flow.from == zone.name)
    placed = if round is :ordinary { 0 } else { own.sum(flow => flow.amount - flow.on_reserve) }
    zone = Zone {
      name: zone.name,
      demand: zone.demand - placed,
      capacity,
      fallbacks: zone.fallbacks,
    }
  }

  for edit flow in part.flows {
    flow.amount = if round is :ordinary { flow.amount - flow.on_reserve } else { flow.on_reserve }
    flow.on_reserve = 0
  }

  part.flows.retain(flow => flow.amount > 0)
  (world, part)
}

fn World.each_round(self) -> (World, Plan) {
  @round(traffic.plan(@zones, @forbidden), each(Round.all))
}

test "the outcomes agree with the flows, and nothing is lost or overloaded" (seed: u32) {
  world = world_of(seed)
  plan = traffic.plan(world.zones, world.forbidden)
  expect plan.outcomes.map(each => each.name) == world.zones.map(zone => zone.name)
  for at, zone in world.zones {
    outcome = plan.outcomes[at]
    expect outcome.served == sent(plan, zone.name) and outcome.load == received(plan, zone.name)
    expect outcome.served + outcome.unserved == zone.demand
    expect outcome.load + outcome.spare == usable(zone)
    visits = plan.flows.filter(flow => flow.to == zone.name)
    expect outcome.reserve_spent == visits.sum(flow => flow.on_reserve)
  }

  expect plan.reserve_spent == plan.flows.sum(flow => flow.on_reserve)
}

test "in each round, a zone serves itself first, and stays within its capacity" (seed: u32) {
  (world, plan) = world_of(seed).each_round()
  for zone in world.zones {
    expect sent(plan, zone.name, 0) == min(zone.demand, usable(zone))
    expect received(plan, zone.name) <= usable(zone)
  }
}

test "each round is the plan that its demand and capacity would get with no reserves" (seed: u32) {
  (world, plan) = world_of(seed).each_round()
  expect plan.flows == traffic.plan(world.zones, world.forbidden).flows
}

test "nobody runs hot or is turned away without need, or for a visitor's sake" (seed: u32) {
  world = world_of(seed)
  plan = traffic.plan(world.zones, world.forbidden)
  for zone in world.zones {
    is_hot = plan.flows.any(flow => flow.from == zone.name and flow.on_reserve > 0)
    is_short = sent(plan, zone.name) < zone.demand
    for to in world.zones {
      if not [0, 1, 2, 3].any(tier => world.allows(zone.name, to.name, tier)) { continue }
      if is_hot { expect received(plan, to.name) >= ordinary(to) }
      if is_short { expect received(plan, to.name) == usable(to) }
    }

    expect sent(plan, zone.name, 0) >= min(zone.demand, ordinary(zone))
    if is_short { expect received(plan, zone.name) == sent(plan, zone.name, 0) }
  }
}

test "the table has only allowed flows, in order, and one for each pair at most" (seed: u32) {
  world = world_of(seed)
  flows = traffic.plan(world.zones, world.forbidden).flows
  expect flows.all(flow => flow.amount > 0 and world.allows(flow.from, flow.to, flow.tier))
  expect flows.map(flow => (flow.from, flow.tier, flow.to)).is_sorted()
  expect Set.of(flows.map(flow => (flow.from, flow.to))).size == flows.size
}

test "a zone that's still short after a tier found all of that tier full" (seed: u32) {
  (world, plan) = world_of(seed).each_round()
  for tier in 0..=3 {
    for from in world.zones {
      if sent(plan, from.name, tier) == from.demand { continue }
      for to in world.zones {
        if world.allows(from.name, to.name, tier) {
          expect received(plan, to.name, tier) == usable(to)
        }
      }
    }
  }
}

// If a rival could use the same destination, giving it one of our units mustn't be any fairer.
test "no zone holds contested capacity beyond its share of the need" (seed: u32) {
  (world, plan) = world_of(seed).each_round()
  for flow in plan.flows.filter(flow => flow.tier > 0) {
    before = sent(plan, flow.from, flow.tier - 1)
    need = world.zone(flow.from).demand - before
    got = i128(sent(plan, flow.from, flow.tier) - before)
    for rival in world.zones.filter(rival => world.allows(rival.name, flow.to, flow.tier)) {
      rival_before = sent(plan, rival.name, flow.tier - 1)
      rival_got = i128(sent(plan, rival.name, flow.tier) - rival_before)
      expect (2 * got - 1) * (rival.demand - rival_before) <= (2 * rival_got + 1) * need
    }
  }
}

// Hall's condition: the amounts can be placed if no set of zones has more than its links lead to.
fn can_place(amounts: [Int], linked: [List<Int>], limits: [Int]) -> Bool {
  placing = List.filled_by(amounts.size, at => at).filter(at => amounts[at] > 0)
  for set in 1..(1 << placing.size) {
    var excess = 0, reached = List.filled(limits.size, false)
    for bit, at in placing {
      if (set >> bit) & 1 == 0 { continue }
      excess += amounts[at]
      for other in linked[at] {
        if not replace(edit reached[other], true) { excess -= limits[other] }
      }
    }

    if excess > 0 { return false }
  }

  true
}

// Each unit goes to the zone that has the least for its weight, of those that can place one more.
fn unit_by_unit(weights: [Int], linked: [List<Int>], limits: [Int]) -> List<Int> {
  var got = List.filled(weights.size, 0), open = weights.map(weight => weight > 0)
  loop {
    var best: Int? = none
    for at, weight in weights {
      if not open[at] { continue }
      if best is some(b) and (2 * got[b] + 1) * weight <= (2 * got[at] + 1) * weights[b] {
        continue
      }

      best = at
    }

    winner = best else return got
    got[winner] += 1
    if got[winner] > weights[winner] or not can_place(got, linked, limits) {
      got[winner] -= 1
      open[winner] = false
    }
  }
}

test "in each tier, every zone sends and receives what a plain model says" (seed: u32) {
  small = World.random(seed, each(6, 40))
  (world, plan) = each(small, small.with_reserves(seed)).each_round()
  names = world.zones.map(zone => zone.name)
  positions = List.filled_by(names.size, at => at)
  var need = world.zones.map(zone => Int(zone.demand))
  var spare = world.zones.map(zone => usable(zone))
  for tier in 0..=3 {
    targets = names.map(from => positions.filter(at => world.allows(from, names[at], tier)))
    sources = names.map(to => positions.filter(at => world.allows(names[at], to, tier)))
    sends = unit_by_unit(need, targets, spare)
    receives = unit_by_unit(spare, sources, need)
    for at, zone in world.zones {
      need[at] -= sends[at]
      spare[at] -= receives[at]
      expect sent(plan, zone.name, tier) == zone.demand - need[at]
      expect received(plan, zone.name, tier) == usable(zone) - spare[at]
    }
  }
}

test "the order of the zones, and of the names in a tier, makes no difference" (seed: u32) {
  world = any_world(seed)
  var rng = random.new(seed), shuffled = copy world
  rng.shuffle(edit shuffled.zones)
  rng.shuffle(edit shuffled.forbidden)
  for edit zone in shuffled.zones {
    for edit tier in zone.fallbacks { rng.shuffle(edit tier) }
  }

  expect traffic.plan(shuffled.zones, shuffled.forbidden)
    == traffic.plan(world.zones, world.forbidden)
}

test "weights add up, only use allowed routes, and only reject for a reason" (seed: u32) {
  world = world_of(seed)
  for outcome in traffic.plan(world.zones, world.forbidden).outcomes {
    weights = outcome.weights
    expect weights.routes.sum(route => route.weight) + weights.rejected == 10_000
    for route in weights.routes {
      expect [0, 1, 2, 3].any(tier => world.allows(outcome.name, route.to, tier))
      expect route.weight > 0 and usable(world.zone(route.to)) > 0
    }

    if outcome.served > 0 and outcome.unserved == 0 { expect weights.rejected == 0 }
  }
}

test "weights that add up to a zone's demand are exactly its flows" (seed: u32) {
  world = world_of(seed)
  for at, zone in world.zones {
    if zone.demand == 0 { continue }
    plan = traffic.plan(world.zones, world.forbidden, weight_total: zone.demand)
    outcome = plan.outcomes[at]
    expect outcome.weights.rejected == outcome.unserved
    expect outcome.weights.routes.map(route => (route.to, route.weight))
      == plan.flows.filter(flow => flow.from == zone.name).map(flow => (flow.to, flow.amount))
  }
}

// Returns the amounts that a zone's weights should be in proportion to, before they're scaled.
fn World.unscaled_weights(self, plan: Plan, zone: Zone) -> Weights {
  if zone.demand > 0 {
    own = plan.flows.filter(flow => flow.from == zone.name)
    routes = own.map(flow => Route { to: flow.to, weight: flow.amount })
    return Weights { routes, rejected: zone.demand - sent(plan, zone.name) }
  }

  for round in [Round.ordinary, Round.reserve] {
    (world, part) = @round(plan, round)
    if world.zone(zone.name).capacity > 0 {
      return Weights { routes: [Route { to: zone.name, weight: 1 }], rejected: 0 }
    }

    for tier in 1..=zone.fallbacks.size {
      allowed = world.zones.filter(to => @allows(zone.name, to.name, tier))
      routes =
        allowed.map(to => Route { to: to.name, weight: to.capacity - received(part, to.name) })
      if routes.any(route => route.weight > 0) { return Weights { routes, rejected: 0 } }
    }
  }

  Weights { routes: [], rejected: 1 }
}

fn is_thin(amount: Amount, zone: Zone, total: Int) -> Bool { i128(amount) * total < zone.demand }

// Rounds every share down, and then hands out the units that are left one at a time, each to the
// share with the best right to it, counting what it was owed already. A thin route that's to be
// kept has a better right than any other share.
fn rounded(amounts: [Amount], owed: [i128], is_kept: [Bool], total: Int) -> List<Amount> {
  whole = amounts.sum(amount => i128(amount))
  exact = amounts.map(amount => i128(amount) * total)
  var shares = exact.map(each => Amount(each / whole))
  while shares.sum() < total {
    short = List.filled_by(shares.size, at => at).filter(at => shares[at] * whole < exact[at])
    best = short.max_by(at => (is_kept[at], owed[at] + exact[at] % whole, -at))
    shares[best else panic("some share was rounded down")] += 1
  }

  shares
}

// The model. Zones are rounded in order of name, and a destination is owed what the weights of the
// earlier ones fall short of their flows to it.
fn World.weights_in_turn(self, plan: Plan, total: Int, keep_thin_routes: Bool) -> List<Weights> {
  var all = List<Weights>(), owed = Map<Text, i128>()
  for zone in @zones {
    unscaled = @unscaled_weights(plan, zone)
    shares = rounded(
      unscaled.routes.map(route => route.weight) + [unscaled.rejected],
      unscaled.routes.map(route => if zone.demand > 0 { owed.get(route.to) else 0 } else { 0 })
        + [0],
      unscaled.routes.map(route => keep_thin_routes and is_thin(route.weight, zone, total))
        + [false],
      total,
    )

    var weights = Weights { routes: [], rejected: shares[unscaled.routes.size] }
    for at, route in unscaled.routes {
      if shares[at] > 0 {
        weights.routes.push(Route { to: route.to, weight: shares[at] })
      }

      if zone.demand == 0 { continue }
      owed.get_or_insert(route.to, 0) += i128(route.weight) * total - i128(shares[at]) * zone.demand
    }

    all.push(weights)
  }

  all
}

test "weights are rounded in order of name, if that keeps the limit for the whole plan" (
  seed: u32,
) {
  world = any_world(seed)
  total = each(1, 7, 10_000, Int.max_value())
  keep_thin_routes = each(false, true)
  plan = traffic.plan(world.zones, world.forbidden, total, keep_thin_routes)
  modeled = world.weights_in_turn(plan, total, keep_thin_routes)
  stands = world.overloaded(plan, modeled, total, keep_thin_routes).is_empty()
  for at, zone in world.zones {
    if stands or zone.demand == 0 { expect plan.outcomes[at].weights == modeled[at] }
  }
}

test "at any total, weights are the flows or an idle zone's choices, rounded" (seed: u32) {
  world = any_world(seed)
  total = each(1, 7, 10_000, Int.max_value())
  plan = traffic.plan(world.zones, world.forbidden, total, keep_thin_routes: each(false, true))
  for at, zone in world.zones {
    weights = plan.outcomes[at].weights
    unscaled = world.unscaled_weights(plan, zone)
    routes = unscaled.routes.map(route => Route {
      to: route.to,
      weight: weights.routes.first_where(given => given.to == route.to)?.weight else 0,
    })

    expect weights.routes == routes.filter(route => route.weight > 0)
    shares = routes.map(route => route.weight) + [weights.rejected]
    amounts = unscaled.routes.map(route => route.weight) + [unscaled.rejected]
    whole = amounts.sum(amount => i128(amount))
    expect shares.sum() == total
    for i, share in shares {
      expect (share * whole - i128(amounts[i]) * total).abs() < whole
    }
  }
}

// Makes up to 40 zones with much the same load, each of which lists all, most or some of them.
fn World.crowded(seed: Int) -> World {
  var rng = random.new(seed)
  names = List.filled_by(1 + rng.below(40), at => "zone {at.zero_pad(2)}")
  spread = [1, 100, 100_000][rng.below(3)]
  listed_percent = [100, 90, 30][rng.below(3)]
  var world = World { zones: [], forbidden: [] }
  for name in names {
    world.zones.push(Zone {
      name,
      demand: 100_000 + rng.below(spread),
      capacity: [0, 90_000, 150_000, 200_000][rng.below(4)] + rng.below(spread),
      fallbacks: [names.filter(_ => rng.below(100) < listed_percent)],
    })
  }

  world
}

// Makes up to 40 zones whose sizes differ up to a thousandfold, and that fall back on a few others.
fn World.uneven(seed: Int) -> World {
  var rng = random.new(seed)
  names = List.filled_by(1 + rng.below(40), at => "zone {at.zero_pad(2)}")
  var world = World { zones: [], forbidden: [] }
  for name in names {
    size = [100, 1000, 1000, 100_000][rng.below(4)]
    world.zones.push(Zone {
      name,
      demand: size,
      capacity: [0, size - rng.below(size / 20), rng.below(4 * size)][rng.below(3)],
      fallbacks: List.filled_by(2, _ => List.filled_by(3, _ => names[rng.below(names.size)])),
    })
  }

  world
}

// Returns the zones that these weights send more than their rows and one unit of their busiest
// sender's weight. Traffic is multiplied by the total here, so that unit is the sender's demand.
fn World.overloaded(
  self,
  plan: Plan,
  weights: [Weights],
  total: Int,
  keep_thin_routes: Bool,
) -> List<Text> {
  var excess = Map<Text, i128>(), unit = Map<Text, Int>()
  for at, zone in @zones {
    var left_out = Set<Text>()
    for row in plan.flows.filter(flow => flow.from == zone.name) {
      if keep_thin_routes and is_thin(row.amount, zone, total) {
        left_out.add(row.to)
      } else {
        excess.get_or_insert(row.to, 0) -= i128(row.amount) * total
        unit[row.to] = max(unit.get(row.to) else 0, zone.demand)
      }
    }

    for route in weights[at].routes.filter(route => not left_out.has(route.to)) {
      excess.get_or_insert(route.to, 0) += i128(route.weight) * zone.demand
    }
  }

  excess.keys().filter(name => (excess.get(name) else 0) > (unit.get(name) else 0))
}

test "following the weights overloads no zone by more than one unit" (seed: u32) {
  world = any_world(seed)
  total = each(7, 100, 10_000)
  keep_thin_routes = each(false, true)
  plan = traffic.plan(world.zones, world.forbidden, total, keep_thin_routes)
  weights = plan.outcomes.map(outcome => outcome.weights)
  expect world.overloaded(plan, weights, total, keep_thin_routes).is_empty()
}

// Crowded worlds have many thin rows, and often more than fit. In those and in uneven ones,
// rounding in order of name often breaks the limit.
fn any_world(seed: u32) -> World {
  if each(false, true) { return world_of(seed) }
  if each(false, true) { World.crowded(seed) } else { World.uneven(seed) }
}

test "every thin row has a weight of 1, or as many do as rounding down leaves units" (seed: u32) {
  world = any_world(seed)
  total = each(7, 100)
  plan = traffic.plan(world.zones, world.forbidden, total, keep_thin_routes: true)
  for at, zone in world.zones {
    if zone.demand == 0 { continue }
    outcome = plan.outcomes[at]
    rows = plan.flows.filter(flow => flow.from == zone.name)
    amounts = rows.map(row => row.amount) + [outcome.unserved]
    left = total - amounts.sum(amount => i128(amount) * total / zone.demand)
    thin = rows.filter(row => is_thin(row.amount, zone, total))
    kept = thin.count(row => outcome.weights.routes.has(Route { to: row.to, weight: 1 }))
    expect kept == min(i128(thin.size), left)
    expect outcome.weights.routes.size == rows.size - thin.size + kept
  }
}

test "keeping thin routes changes only the weights of zones that have demand" (seed: u32) {
  world = any_world(seed)
  total = each(7, 100)
  off = traffic.plan(world.zones, world.forbidden, total)
  var on = traffic.plan(world.zones, world.forbidden, total, keep_thin_routes: true)
  for at, zone in world.zones {
    if zone.demand > 0 { on.outcomes[at].weights = off.outcomes[at].weights }
  }

  expect on == off
}
