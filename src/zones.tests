fn usable(capacity: Amount, health: Health, headroom_percent: Percent) -> Int {
  Zone { name: "a", demand: 0, capacity, health, headroom_percent }.usable_capacity()
}

test "a healthy zone with no headroom can use all of its capacity" {
  expect Zone { name: "a", demand: 0, capacity: 80 }.usable_capacity() == 80
}

test "headroom is a part of the capacity that's healthy" {
  expect usable(1000, :up, 20) == 800
  expect usable(1000, :partly_up(Hosts { healthy: 3, total: 4 }), 0) == 750
  expect usable(1000, :partly_up(Hosts { healthy: 3, total: 4 }), 20) == 600
}

test "a zone that's down, has no hosts or is all headroom can't be used" {
  expect usable(1000, :down, 0) == 0
  expect usable(1000, :partly_up(Hosts { healthy: 0, total: each(0, 4) }), 0) == 0
  expect usable(1000, :up, 100) == 0
}

test "usable capacity rounds down" {
  expect usable(10, :partly_up(Hosts { healthy: 2, total: 3 }), 0) == 6
  expect usable(10, :up, 1) == 9
}

test "the largest capacity doesn't overflow" {
  most = Int.max_value()
  expect usable(most, :partly_up(Hosts { healthy: most - 1, total: most }), 50) == most / 2
}

// Returns a zone's ordinary capacity and its reserve.
fn split(capacity: Amount, health: Health, headroom: Percent, reserve: Percent) -> (Int, Int) {
  zone = Zone {
    name: "a",
    demand: 0,
    capacity,
    health,
    headroom_percent: headroom,
    reserve_percent: reserve,
  }

  if not zone.has_room_for_reserve() { panic("the test's percents fit") }
  (zone.ordinary_capacity(), zone.reserve())
}

test "a reserve is a part of the capacity that's healthy, and comes out of what's usable" {
  expect split(1000, :up, 5, 0) == (950, 0)
  expect split(1000, :up, 5, 15) == (800, 150)
  expect split(100, :up, 60, 40) == (0, 40)
  expect split(1000, :down, 5, 15) == (0, 0)
}

test "ordinary capacity rounds down, and the reserve gets the rest" {
  expect split(1010, :partly_up(Hosts { healthy: 3, total: 4 }), 5, 15) == (605, 114)
  expect split(10, :up, 0, 1) == (9, 1)
  expect split(10, :up, 1, 9) == (9, 0)
  expect split(Int.max_value(), :up, 0, 50) == (Int.max_value() / 2, Int.max_value() / 2 + 1)
}
