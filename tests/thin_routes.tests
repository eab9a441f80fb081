// Examples of keeping thin routes, through the public interface alone.

import traffic { Plan, WeightTotal, Zone }
import ./helpers { rows, spare_zones, weights, zone }

fn off(zones: [Zone], total: WeightTotal = 100) -> Plan { traffic.plan(zones, weight_total: total) }

fn on(zones: [Zone], total: WeightTotal = 100) -> Plan {
  traffic.plan(zones, weight_total: total, keep_thin_routes: true)
}

test "a thin row gets a route, and a fallback with no row doesn't" {
  zones = [zone("a", 1000, 997, [["b"], ["c"]]), zone("b", 0, 100), zone("c", 0, 100)]
  expect rows(on(zones)) == "a>a 997, a>b 3"
  expect weights(off(zones), "a") == "a 100"
  expect weights(on(zones), "a") == "a 99, b 1"
  expect weights(each(off(zones, 10_000), on(zones, 10_000)), "a") == "a 9970, b 30"
}

test "a unit that's left after the thin routes goes to the weight that lost the most" {
  zones = [zone("a", 1000, 608, [["b"], ["c"]]), zone("b", 0, 389), zone("c", 0, 100)]
  expect rows(on(zones)) == "a>a 608, a>b 389, a>c 3"
  expect weights(off(zones), "a") == "a 61, b 39"
  expect weights(on(zones), "a") == "a 60, b 39, c 1"
}

test "thin routes may take all the units that rounding down leaves" {
  others: List<Zone> = [zone("b", 0, 487), zone("c", 0, 300), zone("d", 0, 200)]
  zones = [zone("a", 1000, 508, [["b"], ["c", "d"]])] + others
  expect rows(on(zones)) == "a>a 508, a>b 487, a>c 3, a>d 2"
  expect weights(off(zones), "a") == "a 51, b 49"
  expect weights(on(zones), "a") == "a 50, b 48, c 1, d 1"
}

test "the rejected weight competes for the units that are left" {
  zones = [zone("a", 1000, 897, [["b"]]), zone("b", 0, 4)]
  expect rows(on(zones)) == "a>a 897, a>b 4" and on(zones).unserved == 99
  expect weights(off(zones), "a") == "a 90, rejected 10"
  expect weights(on(zones), "a") == "a 89, b 1, rejected 10"
}

test "the rejected weight isn't raised for being small" {
  plan = each(off([zone("a", 1000, 997)]), on([zone("a", 1000, 997)]))
  expect plan.unserved == 3 and weights(plan, "a") == "a 100"
}

test "a row that's at home and on reserve can be thin, and keeps its place" {
  zones = [zone("a", 1000, 4, [["b"]], reserve_percent: 100), zone("b", 0, 996)]
  expect rows(on(zones)) == "a>a 4 (4), a>b 996"
  expect weights(off(zones), "a") == "b 100"
  expect weights(on(zones), "a") == "a 1, b 99"
}

test "what a destination gains by a thin route counts when later zones are rounded" {
  zones = [zone("a", 1000, 997, [["x"]]), zone("b", 1000, 894, [["x"]]), zone("x", 0, 500)]
  expect rows(on(zones)) == "a>a 997, a>x 3, b>b 894, b>x 106"
  expect weights(off(zones), "a") == "a 100" and weights(off(zones), "b") == "b 89, x 11"
  expect weights(on(zones), "a") == "a 99, x 1" and weights(on(zones), "b") == "b 90, x 10"
}

test "a zone with no demand has no thin routes" {
  down = Zone { ..zone("s", 0, 100, [["b", "c"]]), health: :down }
  zones = [down, zone("b", 0, 997), zone("c", 0, 3)]
  expect weights(each(off(zones), on(zones)), "s") == "b 100"
}

test "a row of exactly one unit isn't thin, though its part on reserve is less" {
  b = zone("b", 0, 10, reserve_percent: 30)
  plan = on([zone("a", 1000, 987, [["b"], ["c"]]), b, zone("c", 0, 3)])
  expect rows(plan) == "a>a 987, a>b 10 (3), a>c 3" and plan.reserve_spent == 3
  expect weights(plan, "a") == "a 98, b 1, c 1"
}

test "no weight goes below its share rounded down to pay for a thin route" {
  zones = [zone("a", 1000, 990, [["b", "c"]]), zone("b", 0, 5), zone("c", 0, 5)]
  expect weights(on(zones), "a") == "a 99, b 1"
  expect weights(on(zones, 1000), "a") == "a 990, b 5, c 5"

  forty = spare_zones(40, 4)
  fallbacks = [forty.map(each => each.name)]
  sixteen = forty[..16].map(each => "{each.name} 1").join(", ")
  expect weights(on([zone("a", 1000, 840, fallbacks)] + forty), "a") == "a 84, {sixteen}"
  expect weights(on([zone("a", 1000, 0, fallbacks)] + forty), "a") == "{sixteen}, rejected 84"
}

test "if only some thin routes fit, they still come before any other rounding up" {
  zones = [zone("a", 1000, 995, [["b"], ["c"]]), zone("b", 0, 2), zone("c", 0, 3)]
  expect weights(off(zones), "a") == "a 100"
  expect weights(on(zones), "a") == "a 99, c 1"
}

test "zones that can't keep all their thin routes keep different ones" {
  senders = [zone("a", 1000, 996, [["x", "y"]]), zone("b", 1000, 996, [["x", "y"]])]
  plan = on(senders + [zone("x", 0, 50), zone("y", 0, 50)])
  expect weights(plan, "a") == "a 99, x 1" and weights(plan, "b") == "b 99, y 1"
}

test "the weights add up even if there are more thin rows than the total" {
  many = spare_zones(125, 8)
  plan = on([zone("a", 1000, 0, [many.map(each => each.name)])] + many)
  expect weights(plan, "a") == many[..100].map(each => "{each.name} 1").join(", ")
}

// The README warns of this.
test "every sender keeps its thin route, however much their destination has gained" {
  senders = List.filled_by(10, at => zone("sender {at}", 1000, 999, [["x"]]))
  zones = senders + [zone("x", 0, 10)]
  expect senders.count(sender => weights(off(zones), sender.name).ends_with("x 1")) == 1
  expect senders.all(sender => weights(on(zones), sender.name) == "{sender.name} 99, x 1")
}
