// Examples of the known limits that README.md lists, through the public interface alone.

import traffic { Crossing, Zone }
import ./helpers { rows, weights, zone }

test "rank beats need, so demand can go unserved that another plan would serve" {
  senders = [zone("a", 100, 0, [["x", "y"]]), zone("b", 200, 0, [["z"], ["x"]])]
  plan = traffic.plan(senders + [zone("x", 0, 100), zone("y", 0, 100), zone("z", 0, 100)])
  expect rows(plan) == "a>x 50, a>y 50, b>z 100, b>x 50"
  expect plan.outcome("b")?.unserved == 50 and plan.outcome("y")?.spare == 50
}

test "a ban can cost a zone its rank" {
  senders: List<Zone> = [zone("a", 100, 0, [["y"], ["x"]]), zone("b", 100, 0, [["x"]])]
  zones = senders + [zone("x", 0, 100), zone("y", 0, 100)]
  plan = traffic.plan(zones, [Crossing { from: "a", to: "y" }])
  expect rows(plan) == "b>x 100" and plan.outcome("a")?.unserved == 100
}

test "a reserve can cost another zone its share while it goes unspent" {
  others = [zone("b", 100, 0, [["x"]]), zone("x", 0, 100)]
  expect traffic.plan([zone("a", 100, 100, [["x"]])] + others).unserved == 0

  plan = traffic.plan([zone("a", 100, 100, [["x"]], reserve_percent: 50)] + others)
  expect rows(plan) == "a>a 67 (17), a>x 33, b>x 67"
  expect plan.outcome("b")?.unserved == 33 and plan.outcome("a")?.spare == 33
}

test "an idle zone's weights can lead to a zone that's nearly full" {
  others = [zone("a", 0, 0, [["x"], ["y"]]), zone("y", 0, 100_000)]
  expect weights(traffic.plan([zone("x", 999, 1000)] + others, weight_total: 100), "a") == "x 100"
  expect weights(traffic.plan([zone("x", 1000, 1000)] + others, weight_total: 100), "a") == "y 100"
}
