fn usable(capacity: Amount, health: Health, headroom_percent: Percent) -> Int {
  Zone { name: "a", demand: 0, capacity, health, headroom_percent }.usable_capacity()
}

test "a healthy zone with no headroom can use all of its capacity" {
  expect Zone { name: "a", demand: 0, capacity: 80 }.usable_capacity() == 80
}

test "headroom is a part of the capacity that's healthy" {
  expect usable(1000, :up, 20) == 800
  expect usable(1000, :partly_up(Hosts { healthy: 3, total: 4 }), 0) == 750
  expect usable(1000, :partly_up(Hosts { healthy: 3, total: 4 }), 20) == 600
}

test "a zone that's down, has no hosts or is all headroom can't be used" {
  expect usable(1000, :down, 0) == 0
  expect usable(1000, :partly_up(Hosts { healthy: 0, total: each(0, 4) }), 0) == 0
  expect usable(1000, :up, 100) == 0
}

test "usable capacity rounds down" {
  expect usable(10, :partly_up(Hosts { healthy: 2, total: 3 }), 0) == 6
  expect usable(10, :up, 1) == 9
}

test "the largest capacity doesn't overflow" {
  most = Int.max_value()
  expect usable(most, :partly_up(Hosts { healthy: most - 1, total: most }), 50) == most / 2
}
