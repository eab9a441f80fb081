fn row(from: Str, to: Str, tier: Size, amount: Amount, on_reserve: Amount = 0) -> Flow {
  Flow { from, to, tier, amount, on_reserve }
}

test "the second round gets the demand that the first leaves, and only the reserves" {
  zones: List<Zone> = [
    Zone { name: "a", demand: 100, capacity: 50, reserve_percent: 20, fallbacks: [["b"]] },
    Zone { name: "b", demand: 0, capacity: 100, headroom_percent: 10, reserve_percent: 60 },
  ]

  placed = place(Network.of(zones, []))
  expect placed.ordinary.need == [30, 0] and placed.ordinary.spare == [0, 0]
  expect placed.reserve.need == [0, 0] and placed.reserve.spare == [0, 40]
  expect placed.flows == [row("a", "a", 0, 50, 10), row("a", "b", 1, 50, 20)]
}

test "the rounds' rows are interleaved in order, and a pair's two become one" {
  ordinary: List<Flow> = [row("b", "b", 0, 1), row("b", "c", 1, 2), row("b", "a", 2, 3)]
  reserve: List<Flow> = [
    row("a", "c", 1, 10),
    row("b", "c", 1, 20),
    row("b", "d", 1, 30),
    row("c", "c", 0, 40),
  ]
  expect merged(ordinary, reserve) == [
    row("a", "c", 1, 10, 10),
    row("b", "b", 0, 1),
    row("b", "c", 1, 22, 20),
    row("b", "d", 1, 30, 30),
    row("b", "a", 2, 3),
    row("c", "c", 0, 40, 40),
  ]
}

test "either round may have no rows" {
  expect merged([row("a", "b", 1, 5)], []) == [row("a", "b", 1, 5)]
  expect merged([], [row("a", "b", 1, 5)]) == [row("a", "b", 1, 5, 5)]
}
