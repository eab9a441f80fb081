// Plans large networks whose capacities are nearly tied, and fails if one takes more than 10 s.

import traffic { Amount, Plan, Zone }

const time_limit = 10s

fn name_of(at: Int) -> Text { "z{at.zero_pad(5)}" }

// Even zones have demand, and one tier of the zones from `behind` before them to `ahead` after.
// Odd ones have capacity.
fn network(count: Size, behind: Size, ahead: Size, amount_at: fn(Size) -> Amount) -> List<Zone> {
  var zones = List<Zone>()
  for at in 0..count {
    var zone = Zone { name: name_of(at), demand: 0, capacity: 0 }
    if at % 2 == 1 {
      zone.capacity = amount_at(at)
    } else {
      zone.demand = amount_at(at)
      zone.fallbacks.push([])
      for other in max(at - behind, 0)..min(at + ahead + 1, count) {
        if other != at { zone.fallbacks[0].push(name_of(other)) }
      }
    }

    zones.push(zone)
  }

  zones
}

fn plan_in_time(title: Str, zones: [Zone]) -> Plan? {
  start = Clock.monotonic()
  plan = traffic.plan(zones)
  took = Clock.monotonic() - start
  Console.print("{title}: {zones.size} zones, {took.ms()} ms")
  if took <= time_limit { plan } else { none }
}

// Nobody lists the last zone, and all the others should be filled.
fn check_shortage(
  count: Size,
  behind: Size,
  demand: Amount,
  capacity: Amount,
  unserved: Amount,
) -> Bool {
  zones = network(count, behind, 0, at => if at % 2 == 0 { demand } else { capacity + at % 3 })
  plan = plan_in_time("{behind} behind, short", zones) else return false
  plan.unserved == unserved and plan.outcomes[..count - 1].all(outcome => outcome.spare == 0)
}

fn main() -> u8 {
  results = [
    check_shortage(
      10_000,
      behind: 8,
      demand: 1_000_000,
      capacity: 667_000,
      unserved: 1_665_662_001,
    ),
    check_shortage(2000, behind: 2000, demand: 1000, capacity: 667, unserved: 332_668),
  ]

  if results.has(false) { 1 } else { 0 }
}
