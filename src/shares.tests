fn rounded(
  total: Amount,
  amounts: [Amount],
  lost_before: [Loss] = [],
  priorities: [Priority] = [],
) -> List<Amount> {
  parts = List.filled_by(amounts.size, at => Part {
    amount: amounts[at],
    lost_before: lost_before.get(at) else 0,
    priority: priorities.get(at) else :normal,
  })

  round_shares(total, parts)
}

test "the shares that lost the most are rounded up, and a tie goes to the earlier one" {
  expect rounded(10, [53, 24, 23]) == [5, 3, 2]
  expect rounded(11, [5, 5, 5]) == [4, 4, 3]
}

test "an exact share is never rounded, whatever it lost before" {
  expect rounded(2, [1, 1, 1, 3, 0], [0, 0, 0, 99, 99]) == [1, 0, 0, 1, 0]
}

test "what a share lost or gained before counts too" {
  expect rounded(11, [5, 5, 5], [-5, -5, 10]) == [4, 3, 4]
}

test "the amounts may add up to more than an Int holds" {
  most = Int.max_value()
  expect rounded(most, [most, most, most]) == [most / 3 + 1, most / 3, most / 3]
}

test "priority comes before what a share has lost" {
  expect rounded(10, [68, 29, 3]) == [7, 3, 0]
  expect rounded(10, [68, 29, 3], priorities: [:normal, :normal, :first]) == [6, 3, 1]
  expect rounded(10, [68, 29, 3], priorities: [:normal, :last, :normal]) == [7, 2, 1]
}
