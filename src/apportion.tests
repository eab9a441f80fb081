test "exact proportions are kept" {
  expect apportion(30, [60, 30]) == [20, 10]
  expect apportion(1000, [1, 0, 3]) == [250, 0, 750]
  expect apportion(0, [0, 0]) == [0, 0]
}

test "shares round to the nearest unit, and a tie goes to the earlier one" {
  expect apportion(1, [1, 99]) == [0, 1]
  expect apportion(10, [53, 24, 23]) == [6, 2, 2]
  expect apportion(11, [5, 5, 5]) == [4, 4, 3]
}

test "the weights may add up to more than an Int holds" {
  most = Int.max_value()
  expect apportion(most, [most, most]) == [most / 2 + 1, most / 2]
  expect apportion(most, [most, 0]) == [most, 0]
}

test "it's the same as handing out the units one by one" (total: u8, small_weights: List<u8>) {
  var weights = small_weights.map(weight => Amount(weight))
  weights.push(1)

  var shares = List.filled(weights.size, Amount(0))
  for _ in 0..total {
    var best = weights.size - 1
    for at in reverse 0..weights.size {
      if (2 * shares[at] + 1) * weights[best] <= (2 * shares[best] + 1) * weights[at] { best = at }
    }

    shares[best] += 1
  }

  expect apportion(total, weights) == shares
}

test "the shares of any total add up to it" (total: Amount, weights: List<Amount>) {
  expect sum_of(apportion(total, weights + [1])) == total
}
