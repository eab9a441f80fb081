fn zone(name: Str, demand: Amount, capacity: Amount, fallbacks: List<List<Text>> = []) -> Zone {
  Zone { name, demand, capacity, fallbacks }
}

fn Plan.table(self) -> List<Text> {
  @flows.map(flow => "{flow.from}>{flow.to} {flow.amount} in tier {flow.tier}")
}

test "no zones make an empty plan" {
  expect plan([]) == Plan { flows: [], outcomes: [], unserved: 0 }
}

test "demand that fits stays home" {
  result = plan([zone("a", 70, 100, [["b"]]), zone("b", 0, 500)])
  expect result.table() == ["a>a 70 in tier 0"]
  expect result.unserved == 0
}

test "the excess spills tier by tier, and the rest is unserved" {
  result = plan([zone("a", 200, 100, [["c"], ["b"]]), zone("b", 0, 50), zone("c", 10, 40)])
  expect result.table()
    == ["a>a 100 in tier 0", "a>c 30 in tier 1", "a>b 50 in tier 2", "c>c 10 in tier 0"]
  expect result.outcomes.map(each => (each.served, each.unserved, each.load, each.spare))
    == [(180, 20, 100, 0), (0, 0, 50, 0), (10, 0, 40, 0)]
  expect result.unserved == 20
  expect result.outcome("a")?.unserved == 20 and result.outcome("x") is none
}

test "a later tier isn't used while an earlier one has room" {
  result = plan([zone("a", 30, 0, [["b"], ["c"]]), zone("b", 0, 30), zone("c", 0, 900)])
  expect result.table() == ["a>b 30 in tier 1"]
}

test "visitors only get what the locals leave" {
  result = plan([zone("a", 1000, 0, [["b"]]), zone("b", 95, 100)])
  expect result.table() == ["a>b 5 in tier 1", "b>b 95 in tier 0"]
}

test "contested capacity is divided by the need that's left, and not by demand" {
  result = plan([zone("a", 160, 100, [["c"]]), zone("b", 530, 500, [["c"]]), zone("c", 0, 30)])
  expect result.outcomes.map(each => each.unserved) == [40, 20, 0]
}

test "one zone's first tier comes before another's second" {
  result = plan([zone("a", 900, 0, [[], ["c"]]), zone("b", 40, 0, [["c"]]), zone("c", 0, 50)])
  expect result.table() == ["a>c 10 in tier 2", "b>c 40 in tier 1"]
}

test "a zone that's down spills everything, and takes no visitors" {
  down = Zone { ..zone("a", 50, 100, [["b"]]), health: :down }
  result = plan([down, zone("b", 10, 100), zone("c", 5, 0, [["a"]])])
  expect result.table() == ["a>b 50 in tier 1", "b>b 10 in tier 0"]
}

test "headroom is kept from locals and visitors alike" {
  a = Zone { ..zone("a", 100, 100, [["b"]]), headroom_percent: 20 }
  b = Zone { ..zone("b", 80, 100), headroom_percent: 10 }
  expect plan([a, b]).table() == ["a>a 80 in tier 0", "a>b 10 in tier 1", "b>b 80 in tier 0"]
}

test "a forbidden crossing isn't used, even if demand goes unserved" {
  zones = [zone("a", 50, 0, [["b", "c"], ["b"]]), zone("b", 0, 100), zone("c", 0, 20)]
  expect plan(zones, [Crossing { from: "a", to: "b" }]).table() == ["a>c 20 in tier 1"]
}

test "spilled demand doesn't travel on through its destination's fallbacks" {
  result = plan([zone("a", 50, 0, [["b"]]), zone("b", 10, 10, [["c"]]), zone("c", 0, 99)])
  expect result.table() == ["b>b 10 in tier 0"]
}

test "a fallback that's listed again, or a zone's own name, is ignored" {
  others = [zone("b", 0, 30), zone("c", 0, 30)]
  expect plan([zone("a", 50, 10, [["a", "b", "b", "c"], ["b"]])] + others)
    == plan([zone("a", 50, 10, [["b", "c"]])] + others)
}

test "a tier keeps its place even if all its names are ignored" {
  others = [zone("b", 100, 0, [["x"]]), zone("x", 0, 100), zone("z", 0, 0)]
  level = plan([zone("a", 100, 0, [each(["x"], ["a", "x", "x"])])] + others)
  expect level.table() == ["a>x 50 in tier 1", "b>x 50 in tier 1"]

  behind = plan([zone("a", 100, 0, [["a"], ["x"]])] + others)
  expect behind.table() == ["b>x 100 in tier 1"] and behind.outcome("a")?.unserved == 100

  repeated = [zone("a", 100, 0, [["z"], ["z"], ["x"]]), zone("b", 100, 0, [["z"], ["x"]])]
  expect plan(repeated + others[1..]).table() == ["b>x 100 in tier 2"]
}

test "the largest Int works as a demand, and as any number of capacities" {
  most = Int.max_value()
  result = plan([zone("a", most, 1, [["b", "c"]]), zone("b", 0, most), zone("c", 0, most)])
  expect result.flows.map(flow => flow.amount) == [1, most / 2, most / 2]
}

test "bad input is refused" {
  expect plan([zone("a", 1, 1, [["x"]])]) fails :unknown_fallback(_)
}

fn Plan.weights_text(self, name: Str) -> Text {
  outcome = @outcome(name) else panic("the test names a zone")
  routes = outcome.weights.routes.map(route => "{route.to} {route.weight}")
  (routes + ["rejected {outcome.weights.rejected}"]).join(", ")
}

test "weights follow the flows, and include the demand to turn away" {
  result = plan([zone("m", 200, 100, [["c"], ["b"]]), zone("b", 0, 50), zone("c", 10, 40)])
  expect result.weights_text("m") == "m 5000, c 1500, b 2500, rejected 1000"
  expect result.weights_text("c") == "c 10000, rejected 0"
  expect plan([zone("a", 5, 0)]).weights_text("a") == "rejected 10000"
}

test "weights add up to the caller's total, and a route that rounds to nothing is left out" {
  thirds = [zone("a", 3, 1, [["b", "c"]]), zone("b", 0, 1), zone("c", 0, 1)]
  expect plan(thirds, weight_total: 100).weights_text("a") == "a 34, b 33, c 33, rejected 0"
  expect plan(thirds, weight_total: 2).weights_text("a") == "a 1, b 1, rejected 0"
}

test "an idle zone's weights say where a stray request should go" {
  zones = [
    zone("usable", 0, 5, [["big"]]),
    zone("unusable", 0, 0, [["full", "barred"], ["big", "small"], ["usable"]]),
    zone("stranded", 0, 0, [["full"]]),
    zone("full", 9, 9),
    zone("barred", 0, 9),
    zone("big", 10, 40),
    zone("small", 0, 10),
  ]

  result = plan(zones, [Crossing { from: "unusable", to: "barred" }], 100)
  expect result.weights_text("usable") == "usable 100, rejected 0"
  expect result.weights_text("unusable") == "big 75, small 25, rejected 0"
  expect result.weights_text("stranded") == "rejected 100"
}

test "even a small part of the demand that's unserved is rejected" {
  expect plan([zone("a", 100, 99)]).weights_text("a") == "a 9900, rejected 100"
  expect plan([zone("a", 10_000, 9999)]).weights_text("a") == "a 9999, rejected 1"
}

test "a tie between weights goes to the more preferred route, and to rejecting last" {
  thirds = [zone("m", 3, 1, [["b"]]), zone("b", 0, 1)]
  expect plan(thirds, weight_total: 1).weights_text("m") == "m 1, rejected 0"
  expect plan(thirds, weight_total: 2).weights_text("m") == "m 1, b 1, rejected 0"
}

test "an idle zone's weights lead home even when visitors have filled it" {
  result = plan([zone("a", 0, 50), zone("b", 80, 0, [["a"]])])
  expect result.outcome("a")?.spare == 0
  expect result.weights_text("a") == "a 10000, rejected 0"
}

fn spare_zones(count: Size, capacity: Amount) -> List<Zone> {
  List.filled_by(count, at => zone("spare {at.zero_pad(3)}", 0, capacity))
}

fn Plan.home_weight(self, name: Str) -> Amount? {
  (try @outcome(name)).weights.routes.first_where(route => route.to == name)?.weight
}

test "an overloaded zone's weights spill its excess, however thinly it's spread" {
  forty = spare_zones(40, 1000)
  hot = zone("hot", 1000, 840, [forty.map(each => each.name)])
  expect plan([hot] + forty, weight_total: 100).home_weight("hot") == 84

  thousand = spare_zones(1000, 100_000)
  warm = zone("warm", 100_000, 96_000, [thousand.map(each => each.name)])
  expect plan([warm] + thousand).home_weight("warm") == 9600
}

test "thin flows don't make a zone reject more than is unserved" {
  forty = spare_zones(40, 4)
  down = zone("down", 1000, 0, [forty.map(each => each.name)])
  expect plan([down] + forty, weight_total: 100).outcome("down")?.weights.rejected == 84
}

test "an idle zone's largest fallback doesn't get the weight of its small ones" {
  others = [zone("big", 0, 840)] + spare_zones(40, 4)
  idle = zone("idle", 0, 0, [others.map(each => each.name)])
  expect plan([idle] + others, weight_total: 100).weights_text("idle").starts_with("big 84,")
}

test "zones that are alike don't all round up the same destinations" {
  forty = spare_zones(40, 250)
  down = List.filled_by(10, at => zone("down {at}", 1000, 0, [forty.map(each => each.name)]))
  result = plan(down + forty, weight_total: 100)

  // Each flow is 2.5% of a zone, so ten of them fill a destination.
  routes = result.outcomes[..10].flat_map(outcome => outcome.weights.routes)
  for spare in forty {
    expect routes.filter(route => route.to == spare.name).sum(route => route.weight) == 25
  }
}
