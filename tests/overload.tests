// Examples of what the weights send a destination, through the public interface alone.

import traffic { Amount, Plan, Zone }
import ./helpers { rows, weight, weights, zone }

// Each has a row of 11 to x, and its demand is ten times the total, so its weight for x is 1 or 2.
fn small_senders(count: Size, demand: Amount) -> List<Zone> {
  List.filled_by(count, at => zone("s{at.zero_pad(2)}", demand, 0, [["x"], ["y"]]))
}

fn weights_for_x(plan: Plan, senders: [Zone]) -> List<Amount> {
  for sender in senders {
    expect rows(plan, sender.name) == "{sender.name}>x 11, {sender.name}>y {sender.demand - 11}"
    expect weight(plan, sender.name, "x") is 1 | 2
  }

  senders.map(sender => weight(plan, sender.name, "x"))
}

test "a large zone doesn't make small ones overload a destination that it never uses" {
  small = small_senders(20, 100_000)
  others = [zone("a", 10_000_000, 9_999_400, [["y"]]), zone("x", 0, 220), zone("y", 0, 10_000_000)]
  expect weights_for_x(traffic.plan(small + others), small).sum() <= 23
}

fn plan_out_of_100(small: List<Zone>, large_name: Str) -> Plan {
  others = [zone(large_name, 100_000, 99_400, [["y"]]), zone("x", 0, 220), zone("y", 0, 100_000)]
  traffic.plan(small + others, weight_total: 100)
}

test "nor does it when weights are out of 100" {
  small = small_senders(20, 1000)
  expect weights_for_x(plan_out_of_100(small, "a"), small).sum() <= 23
}

test "weights that keep the limit when they're rounded in order of name stand" {
  small = small_senders(20, 1000)
  plan = plan_out_of_100(small, "t")
  expect weights_for_x(plan, small) == [1, 1, 1, 1, 2, 1, 1, 1, 1, 1, 1, 1, 1, 1, 2, 1, 1, 1, 1, 1]
  expect weights(plan, "t") == "t 99, y 1"
}

test "keeping thin routes doesn't overload a zone that has none" {
  thin = List.filled_by(10, at => zone("a{at}", 1000, 999, [["y"]]))
  small = small_senders(10, 1000)
  zones = thin + small + [zone("x", 0, 110), zone("y", 0, 100_000)]
  plan = traffic.plan(zones, weight_total: 100, keep_thin_routes: true)
  expect weights_for_x(plan, small).sum() <= 12
  for sender in thin { expect weights(plan, sender.name) == "{sender.name} 99, y 1" }
}

test "the sender of a thin route that's kept doesn't count as the busiest" {
  small = small_senders(20, 1000)
  large = [zone("a", 100_000, 99_400, [["y"]]), zone("w", 100_000, 99_000, [["x"]])]
  zones = small + large + [zone("x", 0, 231), zone("y", 0, 100_000)]
  plan = traffic.plan(zones, weight_total: 100, keep_thin_routes: true)
  expect rows(plan, "w") == "w>w 99000, w>x 11" and weights(plan, "w") == "w 99, x 1"
  expect weights_for_x(plan, small).sum() == 22
}

test "rounding doesn't pile up among equal senders that are laid out like a knockout tournament" {
  var destinations = List.filled_by(64, at => zone("x{at.zero_pad(4)}", 0, 0))
  var senders = List<Zone>()
  for gap in [1, 2, 4, 8, 16, 32] {
    for first in 0..64 by 2 * gap {
      tier: List<Text> = [destinations[first].name, destinations[first + gap].name]
      senders.push(zone("s{senders.size.zero_pad(4)}", 100_000, 99_990, [tier]))
      destinations[first].capacity += 5
      destinations[first + gap].capacity += 5
    }
  }

  plan = traffic.plan(senders + destinations)
  for sender in senders {
    name = sender.name
    tier = sender.fallbacks[0]
    expect rows(plan, name) == "{name}>{name} 99990, {name}>{tier[0]} 5, {name}>{tier[1]} 5"
    expect weight(plan, name, name) == 9999
    expect tier.sum(to => weight(plan, name, to)) == 1
  }

  for to in destinations {
    expect 10 * senders.sum(sender => weight(plan, sender.name, to.name)) <= to.capacity + 10
  }
}
