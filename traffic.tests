import ./tests/helpers { rows, spare_zones, tiers, weight, weights, zone }

test "no zones make an empty plan" {
  expect plan([]) == Plan { flows: [], outcomes: [], unserved: 0 }
}

test "demand that fits stays home" {
  result = plan([zone("a", 70, 100, [["b"]]), zone("b", 0, 500)])
  expect rows(result) == "a>a 70" and tiers(result) == [0]
  expect result.unserved == 0
}

test "the excess spills tier by tier, and the rest is unserved" {
  result = plan([zone("a", 200, 100, [["c"], ["b"]]), zone("b", 0, 50), zone("c", 10, 40)])
  expect rows(result) == "a>a 100, a>c 30, a>b 50, c>c 10" and tiers(result) == [0, 1, 2, 0]
  expect result.outcomes.map(each => (each.served, each.unserved, each.load, each.spare))
    == [(180, 20, 100, 0), (0, 0, 50, 0), (10, 0, 40, 0)]
  expect result.unserved == 20
  expect result.outcome("a")?.unserved == 20 and result.outcome("x") is none
}

test "a later tier isn't used while an earlier one has room" {
  result = plan([zone("a", 30, 0, [["b"], ["c"]]), zone("b", 0, 30), zone("c", 0, 900)])
  expect rows(result) == "a>b 30" and tiers(result) == [1]
}

test "visitors only get what the locals leave" {
  result = plan([zone("a", 1000, 0, [["b"]]), zone("b", 95, 100)])
  expect rows(result) == "a>b 5, b>b 95" and tiers(result) == [1, 0]
}

test "contested capacity is divided by the need that's left, and not by demand" {
  result = plan([zone("a", 160, 100, [["c"]]), zone("b", 530, 500, [["c"]]), zone("c", 0, 30)])
  expect result.outcomes.map(each => each.unserved) == [40, 20, 0]
}

test "names sort by bytes, for ties and for the outcomes" {
  senders = ["é", "b", "a", "B"].map(name => zone(name, 1, 0, [["x"]]))
  result = plan(senders + [zone("x", 0, 2)])
  expect rows(result) == "B>x 1, a>x 1"
  expect result.outcomes.map(each => "{each.name} {each.unserved}")
    == ["B 0", "a 0", "b 1", "x 0", "é 1"]
}

test "one zone's first tier comes before another's second" {
  result = plan([zone("a", 900, 0, [[], ["c"]]), zone("b", 40, 0, [["c"]]), zone("c", 0, 50)])
  expect rows(result) == "a>c 10, b>c 40" and tiers(result) == [2, 1]
}

test "a zone that's down spills everything, and takes no visitors" {
  down = Zone { ..zone("a", 50, 100, [["b"]]), health: :down }
  result = plan([down, zone("b", 10, 100), zone("c", 5, 0, [["a"]])])
  expect rows(result) == "a>b 50, b>b 10" and tiers(result) == [1, 0]
}

test "headroom is kept from locals and visitors alike" {
  a = Zone { ..zone("a", 100, 100, [["b"]]), headroom_percent: 20 }
  b = Zone { ..zone("b", 80, 100), headroom_percent: 10 }
  result = plan([a, b])
  expect rows(result) == "a>a 80, a>b 10, b>b 80" and tiers(result) == [0, 1, 0]
}

test "a forbidden crossing isn't used, even if demand goes unserved" {
  zones = [zone("a", 50, 0, [["b", "c"], ["b"]]), zone("b", 0, 100), zone("c", 0, 20)]
  result = plan(zones, [Crossing { from: "a", to: "b" }])
  expect rows(result) == "a>c 20" and tiers(result) == [1]
}

test "spilled demand doesn't travel on through its destination's fallbacks" {
  result = plan([zone("a", 50, 0, [["b"]]), zone("b", 10, 10, [["c"]]), zone("c", 0, 99)])
  expect rows(result) == "b>b 10" and tiers(result) == [0]
}

test "a fallback that's listed again, or a zone's own name, is ignored" {
  others = [zone("b", 0, 30), zone("c", 0, 30)]
  expect plan([zone("a", 50, 10, [["a", "b", "b", "c"], ["b"]])] + others)
    == plan([zone("a", 50, 10, [["b", "c"]])] + others)
}

test "a tier keeps its place even if all its names are ignored" {
  others = [zone("b", 100, 0, [["x"]]), zone("x", 0, 100), zone("z", 0, 0)]
  level = plan([zone("a", 100, 0, [each(["x"], ["a", "x", "x"])])] + others)
  expect rows(level) == "a>x 50, b>x 50" and tiers(level) == [1, 1]

  behind = plan([zone("a", 100, 0, [["a"], ["x"]])] + others)
  expect rows(behind) == "b>x 100" and tiers(behind) == [1]
  expect behind.outcome("a")?.unserved == 100

  repeated = [zone("a", 100, 0, [["z"], ["z"], ["x"]]), zone("b", 100, 0, [["z"], ["x"]])]
  result = plan(repeated + others[1..])
  expect rows(result) == "b>x 100" and tiers(result) == [2]
}

test "the largest Int works as a demand, and as any number of capacities" {
  most = Int.max_value()
  result = plan([zone("a", most, 1, [["b", "c"]]), zone("b", 0, most), zone("c", 0, most)])
  expect result.flows.map(flow => flow.amount) == [1, most / 2, most / 2]
}

test "bad input is refused" {
  expect plan([zone("a", 1, 1, [["x"]])]) fails :unknown_fallback(_)
}

test "input with several faults is refused for a name, a reserve, a crossing and then a fallback" {
  a = zone("a", 0, 0)
  b = zone("b", 0, 0, [["q"]])
  c = Zone { ..zone("c", 0, 0), headroom_percent: 60, reserve_percent: 41 }
  forbidden = [Crossing { from: "a", to: "a" }]
  expect plan([a, a, b, c], forbidden) fails :duplicate_zone("a")
  expect plan([a, b, c], forbidden) fails :too_much_reserve("c")
  expect plan([a, b], forbidden) fails :forbidden_home("a")
  expect plan([a, b]) fails :unknown_fallback(Crossing { from: "b", to: "q" })
}

test "weights follow the flows, and include the demand to turn away" {
  result = plan([zone("m", 200, 100, [["c"], ["b"]]), zone("b", 0, 50), zone("c", 10, 40)])
  expect weights(result, "m") == "m 5000, c 1500, b 2500, rejected 1000"
  expect weights(result, "c") == "c 10000"
  expect weights(plan([zone("a", 5, 0)]), "a") == "rejected 10000"
}

test "weights add up to the caller's total, and a route that rounds to nothing is left out" {
  thirds = [zone("a", 3, 1, [["b", "c"]]), zone("b", 0, 1), zone("c", 0, 1)]
  expect weights(plan(thirds, weight_total: 100), "a") == "a 34, b 33, c 33"
  expect weights(plan(thirds, weight_total: 2), "a") == "a 1, b 1"
}

test "an idle zone's weights say where a stray request should go" {
  zones = [
    zone("usable", 0, 5, [["big"]]),
    zone("unusable", 0, 0, [["full", "barred"], ["big", "small"], ["usable"]]),
    zone("stranded", 0, 0, [["full"]]),
    zone("full", 9, 9),
    zone("barred", 0, 9),
    zone("big", 10, 40),
    zone("small", 0, 10),
  ]

  result = plan(zones, [Crossing { from: "unusable", to: "barred" }], 100)
  expect weights(result, "usable") == "usable 100"
  expect weights(result, "unusable") == "big 75, small 25"
  expect weights(result, "stranded") == "rejected 100"
}

test "even a small part of the demand that's unserved is rejected" {
  expect weights(plan([zone("a", 100, 99)]), "a") == "a 9900, rejected 100"
  expect weights(plan([zone("a", 10_000, 9999)]), "a") == "a 9999, rejected 1"
}

test "a tie between weights goes to the more preferred route, and to rejecting last" {
  thirds = [zone("m", 3, 1, [["b"]]), zone("b", 0, 1)]
  expect weights(plan(thirds, weight_total: 1), "m") == "m 1"
  expect weights(plan(thirds, weight_total: 2), "m") == "m 1, b 1"
}

test "an idle zone's weights lead home even when visitors have filled it" {
  result = plan([zone("a", 0, 50), zone("b", 80, 0, [["a"]])])
  expect result.outcome("a")?.spare == 0
  expect weights(result, "a") == "a 10000"
}

test "an overloaded zone's weights spill its excess, however thinly it's spread" {
  forty = spare_zones(40, 1000)
  hot = zone("hot", 1000, 840, [forty.map(each => each.name)])
  expect weight(plan([hot] + forty, weight_total: 100), "hot", "hot") == 84

  thousand = spare_zones(1000, 100_000)
  warm = zone("warm", 100_000, 96_000, [thousand.map(each => each.name)])
  expect weight(plan([warm] + thousand), "warm", "warm") == 9600
}

test "thin flows don't make a zone reject more than is unserved" {
  forty = spare_zones(40, 4)
  down = zone("down", 1000, 0, [forty.map(each => each.name)])
  expect plan([down] + forty, weight_total: 100).outcome("down")?.weights.rejected == 84
}

test "an idle zone's largest fallback doesn't get the weight of its small ones" {
  others = [zone("big", 0, 840)] + spare_zones(40, 4)
  idle = zone("idle", 0, 0, [others.map(each => each.name)])
  expect weights(plan([idle] + others, weight_total: 100), "idle").starts_with("big 84,")
}

test "zones that are alike don't all round up the same destinations" {
  forty = spare_zones(40, 250)
  down = List.filled_by(10, at => zone("down {at}", 1000, 0, [forty.map(each => each.name)]))
  result = plan(down + forty, weight_total: 100)

  // Each flow is 2.5% of a zone, so ten of them fill a destination.
  routes = result.outcomes[..10].flat_map(outcome => outcome.weights.routes)
  for spare in forty {
    expect routes.filter(route => route.to == spare.name).sum(route => route.weight) == 25
  }
}
