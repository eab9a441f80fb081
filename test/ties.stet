// Plans large networks whose capacities are nearly tied, and fails if one takes more than 10 s.

import random
import traffic { Amount, Plan, Zone }
import ./support/large_plans { name_of, timed_plan }

const time_limit = 10s

// Even zones have demand, and one tier of the zones from `behind` before them to `ahead` after.
// Odd ones have capacity.
fn network(count: Size, behind: Size, ahead: Size, amount_at: fn(Size) -> Amount) -> List<Zone> {
  var zones = List<Zone>()
  for at in 0..count {
    var zone = Zone { name: name_of(at), demand: 0, capacity: 0 }
    if at % 2 == 1 {
      zone.capacity = amount_at(at)
    } else {
      zone.demand = amount_at(at)
      zone.fallbacks.push([])
      for other in max(at - behind, 0)..min(at + ahead + 1, count) {
        if other != at { zone.fallbacks[0].push(name_of(other)) }
      }
    }

    zones.push(zone)
  }

  zones
}

fn plan_in_time(title: Str, zones: [Zone]) -> Plan? {
  (plan, took) = timed_plan(title, zones)
  if took <= time_limit { plan } else { none }
}

// Nobody lists the last zone, and all the others should be filled.
fn check_shortage(
  count: Size,
  behind: Size,
  demand: Amount,
  capacity: Amount,
  unserved: Amount,
) -> Bool {
  zones = network(count, behind, 0, at => if at % 2 == 0 { demand } else { capacity + at % 3 })
  plan = plan_in_time("{behind} behind, short", zones) else return false
  plan.unserved == unserved and plan.outcomes[..count - 1].all(outcome => outcome.spare == 0)
}

// In each block of 200 zones, the first destination has one unit less than the others. That takes
// many splits, each of which only takes off one block.
fn check_blocks(behind: Size) -> Bool {
  zones = network(10_000, behind, 0, at => if at % 2 == 0 {
    1_000_000
  } else if at % 200 == 1 {
    667_000
  } else {
    667_001
  })

  plan_in_time("{behind} behind, in blocks", zones) is not none
}

table Shape   | count: Size | behind: Size | ahead: Size {
  few_behind  | 10_000      | 8            | 0
  many_behind | 10_000      | 32           | 0
  few_around  | 10_000      | 4            | 4
  few_ahead   | 10_000      | 0            | 8
  all_behind  | 2000        | 2000         | 0
  band_behind | 2000        | 800          | 0
  all_ahead   | 2000        | 0            | 2000
}

// Amounts differ by a unit or two, in a pattern that repeats, so that many sets of zones have just
// enough for their neighbors.
fn check_drawn(shape: Shape, edit rng: random.Rng) -> Bool {
  period = [3, 5, 15, 40, 100][rng.below(5)]
  demand = [1_000_000, 1_000_000, 667_000, 500_000][rng.below(4)]
  var extra = List.filled(2 * period, 0)
  for _ in 0..1 + rng.below(4) { extra[rng.below(extra.size)] += 1 }
  zones = network(
    shape.count,
    shape.behind,
    shape.ahead,
    at => extra[at % extra.size] + if at % 2 == 0 { demand } else { 667_000 },
  )
  plan_in_time("{shape.name}, demand {demand}, period {period}", zones) is not none
}

fn main() -> u8 {
  var results: List<Bool> = [
    check_shortage(
      10_000,
      behind: 8,
      demand: 1_000_000,
      capacity: 667_000,
      unserved: 1_665_662_001,
    ),
    check_shortage(2000, behind: 2000, demand: 1000, capacity: 667, unserved: 332_668),
    check_blocks(behind: 8),
    check_blocks(behind: 32),
  ]

  var rng = random.new(1)
  for shape in Shape.all {
    for _ in 0..4 { results.push(check_drawn(shape, edit rng)) }
  }

  if results.has(false) { 1 } else { 0 }
}
