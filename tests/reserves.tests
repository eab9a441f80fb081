// Examples of reserves, through the public interface alone.

import traffic { Amount, Crossing, Hosts, Zone }
import ./helpers { rows, tiers, weights, zone }

fn down(name: Str, demand: Amount, fallbacks: List<List<Text>>) -> Zone {
  Zone { name, demand, capacity: 1000, health: :down, fallbacks }
}

test "a zone spills before it spends its own reserve" {
  a = Zone { ..zone("a", 900, 1000, [["b"]], reserve_percent: 15), headroom_percent: 5 }
  cool = traffic.plan([a, zone("b", 0, 500)])
  expect rows(cool) == "a>a 800, a>b 100" and cool.reserve_spent == 0

  hot = traffic.plan([a, zone("b", 0, 60)])
  expect rows(hot) == "a>a 840 (40), a>b 60"
  expect hot.outcomes.map(each => (each.load, each.spare, each.reserve_spent))
    == [(840, 110, 40), (60, 0, 0)]
}

test "a later tier's ordinary capacity comes before an earlier tier's reserve" {
  others = [zone("b", 350, 500, reserve_percent: 20), zone("c", 0, 200, reserve_percent: 10)]
  plan = traffic.plan([down("a", 300, [["b"], ["c"]])] + others, weight_total: 100)
  expect rows(plan) == "a>b 120 (70), a>c 180, b>b 350"
  expect tiers(plan) == [1, 2, 0]
  expect weights(plan, "a") == "b 40, c 60"

  busier = traffic.plan([down("a", 400, [["b"], ["c"]])] + others)
  expect rows(busier) == "a>b 150 (100), a>c 200 (20), b>b 350"
  expect busier.unserved == 50 and busier.reserve_spent == 120
}

test "visitors only get the reserve that the locals leave" {
  plan = traffic.plan([down("a", 100, [["b"]]), zone("b", 950, 1000, reserve_percent: 20)])
  expect rows(plan) == "a>b 50 (50), b>b 950 (150)"
  expect plan.outcomes.map(each => (each.unserved, each.reserve_spent)) == [(50, 0), (0, 200)]
}

test "a reserve is divided by what's still unserved, and never over a forbidden crossing" {
  zones = [
    down("a", 200, [["x"], ["y"]]),
    down("b", 200, [["x"]]),
    zone("x", 0, 200, reserve_percent: 50),
    zone("y", 0, 100),
  ]
  plan = traffic.plan(zones)
  expect rows(plan) == "a>x 75 (25), a>y 100, b>x 125 (75)"
  expect plan.outcomes.map(each => each.unserved) == [25, 75, 0, 0]

  barred = traffic.plan(zones, [Crossing { from: "a", to: "x" }])
  expect rows(barred) == "a>y 100, b>x 200 (100)"
  expect barred.outcomes.map(each => each.unserved) == [100, 0, 0, 0]
}

test "visitors may spend the reserve of a zone that has spilled, and don't move its flows" {
  zones = [zone("a", 900, 1000, [["b"]], reserve_percent: 20), zone("b", 0, 100)]
  expect rows(traffic.plan(zones)) == "a>a 800, a>b 100"

  plan = traffic.plan(zones + [down("c", 300, [["a"]])])
  expect rows(plan) == "a>a 800, a>b 100, c>a 200 (200)"
  expect plan.outcomes.map(each => each.unserved) == [0, 0, 100]
}

test "the health report scales the reserve, and headroom is never spent" {
  a = Zone {
    ..zone("a", 1000, 1010, reserve_percent: 15),
    health: :partly_up(Hosts { healthy: 3, total: 4 }),
    headroom_percent: 5,
  }

  expect a.usable_capacity() == 719 and a.ordinary_capacity() == 605
  plan = traffic.plan([a])
  expect rows(plan) == "a>a 719 (114)" and plan.unserved == 281
}

fn idle_weights(idle: Zone, others: [Zone]) -> Text {
  weights(traffic.plan([idle] + others, weight_total: 100), idle.name)
}

test "an idle zone's weights try ordinary capacity, then its own reserve, then other reserves" {
  s = zone("s", 0, 100, [["b"]], reserve_percent: 100)
  expect idle_weights(s, [zone("b", 50, 100, reserve_percent: 20)]) == "b 100"
  expect idle_weights(s, [zone("b", 80, 100, reserve_percent: 20)]) == "s 100"
  expect idle_weights(Zone { ..s, health: :down }, [zone("b", 80, 100, reserve_percent: 20)])
    == "b 100"
  expect idle_weights(Zone { ..s, health: :down }, [zone("b", 100, 100, reserve_percent: 20)])
    == "rejected 100"
}

test "an idle zone's weights are in proportion to one kind of capacity" {
  s = down("s", 0, [["a", "b"], ["c", "d"]])
  first = [zone("a", 90, 100, reserve_percent: 20), zone("b", 70, 100, reserve_percent: 30)]
  expect idle_weights(s, first + [zone("c", 0, 100, reserve_percent: 90), zone("d", 0, 40)])
    == "c 20, d 80"
  expect idle_weights(s, first + [zone("c", 10, 100, reserve_percent: 90), zone("d", 40, 40)])
    == "a 25, b 75"
}

test "an idle zone's weights lead home even when visitors have spent its reserve" {
  others = [down("v", 500, [["s"]]), zone("b", 80, 100, reserve_percent: 20)]
  expect idle_weights(zone("s", 0, 100, [["b"]], reserve_percent: each(50, 100)), others) == "s 100"
}

test "headroom and reserve may come to 100%, and no more" {
  a = Zone { ..zone("a", 50, 100, reserve_percent: 40), headroom_percent: 60 }
  plan = traffic.plan([a])
  expect rows(plan) == "a>a 40 (40)" and plan.unserved == 10
  expect traffic.plan([Zone { ..a, reserve_percent: 41 }]) fails :too_much_reserve("a")
}

test "a destination that's listed in two tiers has one row for both rounds" {
  plan = traffic.plan([
    zone("a", 500, 100, [["a", "b"], ["b"]], reserve_percent: 50),
    zone("b", 0, 100, reserve_percent: 30),
  ])
  expect rows(plan) == "a>a 100 (50), a>b 100 (30)"
  expect tiers(plan) == [0, 1]
}

test "the largest Int works as a demand, and as any number of reserves" {
  most = Int.max_value()
  expect rows(traffic.plan([zone("a", most, most, reserve_percent: 50)]))
    == "a>a {most} ({most / 2 + 1})"
  plan = traffic.plan([
    down("a", most, [["b", "c"]]),
    zone("b", 0, most, reserve_percent: 100),
    zone("c", 0, most, reserve_percent: 100),
  ])
  expect plan.flows.map(flow => flow.on_reserve) == [most / 2 + 1, most / 2]
  expect plan.reserve_spent == most
}
