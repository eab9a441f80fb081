// Plans large networks of several shapes, and prints how long each took. It fails if a plan's
// totals are wrong, or if its weights send a zone more than its rows and one unit of its busiest
// sender's weight.

import random
import traffic { Plan, Zone }
import ./support/large_plans { name_of, timed_plan }

table Shape         | zone_count: Size {
  one_tier_of_all   | 1000
  a_tier_for_each   | 1000
  ring              | 3000
  random_neighbors  | 10_000
  separate_pairs    | 10_000
  nested_first_tier | 1000
}

fn fallbacks(shape: Shape, at: Size, edit rng: random.Rng) -> List<List<Text>> {
  count = shape.zone_count
  match shape {
    :one_tier_of_all => [List.filled_by(count, other => name_of(other))]
    :a_tier_for_each => List.filled_by(count, step => [name_of((at + step) % count)])
    :ring => [List.filled_by(21, step => name_of((at + step - 10).floor_mod(count)))]
    :random_neighbors => List.filled_by(3, _ => List.filled_by(8, _ => name_of(rng.below(count))))
    :separate_pairs => [[name_of(at ^ 1)]]
    :nested_first_tier => [List.filled_by(at, other => name_of(other))]
  }
}

fn is_sound(zones: [Zone], plan: Plan) -> Bool {
  var sent = Map<Text, Int>(), received = Map<Text, Int>()
  for flow in plan.flows {
    sent.get_or_insert(flow.from, 0) += flow.amount
    received.get_or_insert(flow.to, 0) += flow.amount
  }

  if plan.flows.sum(flow => flow.on_reserve) != plan.reserve_spent { return false }
  every at, zone in zones {
    weights = plan.outcomes[at].weights
    weights.routes.sum(route => route.weight) + weights.rejected == 10_000
      and (sent.get(zone.name) else 0) + plan.outcomes[at].unserved == zone.demand
      and (received.get(zone.name) else 0) + plan.outcomes[at].spare == zone.capacity
  }
}

// Traffic is multiplied by the weight total here, so one unit of a zone's weight is its demand.
fn keeps_limit(zones: [Zone], plan: Plan) -> Bool {
  demands = Map.of(zones, zone => (zone.name, zone.demand))
  var allowed = Map<Text, Int>(), unit = Map<Text, Int>(), routed = Map<Text, Int>()
  for flow in plan.flows {
    allowed.get_or_insert(flow.to, 0) += flow.amount * 10_000
    unit[flow.to] = max(unit.get(flow.to) else 0, demands.get(flow.from) else 0)
  }

  for at, zone in zones {
    for route in plan.outcomes[at].weights.routes {
      routed.get_or_insert(route.to, 0) += route.weight * zone.demand
    }
  }

  routed.all((to, load) => load <= (allowed.get(to) else 0) + (unit.get(to) else 0))
}

// Rounding these in order of name overloads x, so any plan that has them is rounded again.
fn overloading_zones() -> List<Zone> {
  var zones: List<Zone> = [
    Zone { name: "zz a", demand: 10_000_000, capacity: 9_999_400, fallbacks: [["zz y"]] },
  ]
  for at in 10..30 {
    zones.push(Zone {
      name: "zz s{at}",
      demand: 100_000,
      capacity: 0,
      fallbacks: [["zz x"], ["zz y"]],
    })
  }

  zones.push(Zone { name: "zz x", demand: 0, capacity: 220 })
  zones.push(Zone { name: "zz y", demand: 0, capacity: 10_000_000 })
  zones
}

fn check(title: Str, zones: [Zone], keep_thin_routes: Bool = false) -> Bool {
  (plan, _) = timed_plan(title, zones, keep_thin_routes)
  is_sound(zones, plan) and (keep_thin_routes or keeps_limit(zones, plan))
}

// Every other zone spills to its eight nearest neighbors, so the rows make cycles all around.
fn even_ring(count: Size) -> List<Zone> {
  List.filled_by(count, at => Zone {
    name: name_of(at),
    demand: if at % 2 == 0 { 1_000_003 } else { 0 },
    capacity: if at % 2 == 0 { 0 } else { 2_000_000 },
    fallbacks: [List.filled_by(9, step => name_of((at + step - 4).floor_mod(count)))],
  })
}

fn main() -> u8 {
  if not check("even ring, rounded again", even_ring(40_000) + overloading_zones()) { return 1 }

  var rng = random.new(1)
  for shape in Shape.all {
    zones = List.filled_by(shape.zone_count, at => Zone {
      name: name_of(at),
      demand: rng.below(1_000_000_000),
      capacity: rng.below(1_000_000_000),
      fallbacks: fallbacks(shape, at, edit rng),
    })

    with_reserves = zones.map(zone => Zone { ..zone, reserve_percent: 15 })
    if not check(shape.name, zones) or not check("  with reserves", with_reserves) { return 1 }
    if not check("  with thin routes", zones, keep_thin_routes: true) { return 1 }
    if not check("  rounded again", zones + overloading_zones()) { return 1 }
  }

  0
}
