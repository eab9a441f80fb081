fn zone(name: Str, fallbacks: List<List<Text>> = []) -> Zone {
  Zone { name, demand: 1, capacity: 1, fallbacks }
}

test "zones and tiers are put in order of name, without repeats" {
  network = Network.of([zone("c", [["b", "a", "b"]]), zone("a", [["c"], ["b"]]), zone("b")], [])
  expect network.zones.map(each => each.name) == ["a", "b", "c"]
  expect network.tiers == [[[2], [1]], [], [[0, 1]]]
}

test "a crossing is forbidden in one direction, and its tier keeps its place" {
  zones = [zone("a", [["b"], ["c"]]), zone("b", [["a"]]), zone("c")]
  expect Network.of(zones, [Crossing { from: "a", to: "b" }]).tiers == [[[], [2]], [[0]], []]
}

test "two zones can't have one name" {
  expect Network.of([zone("a"), zone("b"), zone("a")], []) fails :duplicate_zone("a")
}

test "a fallback has to be a zone" {
  expect Network.of([zone("a", [[], ["x"]])], []) fails :unknown_fallback(Crossing {
    from: "a",
    to: "x",
  })
}

test "a forbidden crossing has to join two different zones" {
  zones = [zone("a"), zone("b")]
  expect Network.of(zones, [Crossing { from: "a", to: "x" }]) fails :unknown_crossing(_)
  expect Network.of(zones, [Crossing { from: "x", to: "a" }]) fails :unknown_crossing(_)
  expect Network.of(zones, [Crossing { from: "a", to: "a" }]) fails :forbidden_home("a")
}

test "the total demand has to fit in an Int" {
  busy = Zone { ..zone("a"), demand: Int.max_value() }
  expect Network.of([busy], []).zones.size == 1
  expect Network.of([busy, zone("b")], []) fails :too_much_demand
}

test "headroom and reserve can't come to more than 100%, even in a zone that's down" {
  full = Zone { ..zone("b"), health: each(:up, :down), headroom_percent: 60, reserve_percent: 40 }
  over = Zone { ..full, reserve_percent: 41 }
  expect Network.of([zone("a"), full], []).zones.size == 2
  expect Network.of([zone("a"), Zone { ..over, name: "c" }, over], []) fails :too_much_reserve("b")
}

test "a problem's message says what to mend" {
  crossing = Crossing { from: "a", to: "x" }
  expect "{Problem.duplicate_zone("a")}" == "more than one zone is called a"
  expect "{Problem.unknown_fallback(crossing)}"
    == "a falls back to x, but there's no zone with that name"
  expect "{Problem.unknown_crossing(crossing)}"
    == "the forbidden crossing from a to x names an unknown zone"
  expect "{Problem.forbidden_home("a")}" == "a can't be forbidden to serve its own demand"
  expect "{Problem.too_much_demand}" == "the zones' demands add up to more than 9223372036854775807"
  expect "{Problem.too_much_reserve("a")}" == "the headroom and reserve of a come to more than 100%"
}
