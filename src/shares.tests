test "the shares that lost the most are rounded up, and a tie goes to the earlier one" {
  expect round_shares(10, [53, 24, 23], [0, 0, 0]) == [5, 3, 2]
  expect round_shares(11, [5, 5, 5], [0, 0, 0]) == [4, 4, 3]
}

test "an exact share is never rounded, whatever it lost before" {
  expect round_shares(2, [1, 1, 1, 3, 0], [0, 0, 0, 99, 99]) == [1, 0, 0, 1, 0]
}

test "what a share lost or gained before counts too" {
  expect round_shares(11, [5, 5, 5], [-5, -5, 10]) == [4, 3, 4]
}

test "the amounts may add up to more than an Int holds" {
  most = Int.max_value()
  expect round_shares(most, [most, most, most], [0, 0, 0]) == [most / 3 + 1, most / 3, most / 3]
}

test "a kept share of less than one unit is rounded up first, whatever it gained before" {
  expect round_shares(10, [68, 29, 3], [0, 0, 0]) == [7, 3, 0]
  expect round_shares(10, [68, 29, 3], [0, 0, 0], keep_count: 3) == [6, 3, 1]
  expect round_shares(10, [68, 29, 3], [999, 0, -999], keep_count: 3) == [7, 2, 1]
}

test "nothing is kept for an amount of 0, or for one past the count" {
  expect round_shares(10, [0, 97, 3], [0, 0, 0], keep_count: 2) == [0, 10, 0]
}

test "if units are too few, the kept shares that lost the most get them" {
  expect round_shares(10, [90, 3, 4, 3], [0, 0, 0, 0], keep_count: 4) == [9, 0, 1, 0]
  expect round_shares(10, [90, 3, 4, 3], [0, 0, -20, 0], keep_count: 4) == [9, 1, 0, 0]
  expect round_shares(2, [1, 1, 1], [0, 0, 0], keep_count: 3) == [1, 1, 0]
}

test "a held share is only rounded up when no other can be" {
  expect round_shares(10, [68, 29, 3], [0, 0, 0], held: Set.of([1])) == [7, 2, 1]
  expect round_shares(10, [68, 29, 3], [0, 0, 0], held: Set.of([0, 1])) == [6, 3, 1]
}

test "holding a kept share doesn't stop it from coming first" {
  expect round_shares(10, [68, 29, 3], [0, 0, 0], keep_count: 3, held: Set.of([2])) == [6, 3, 1]
}
