// Each cell is an origin, a destination and an amount, and every unit is 10.
fn rounded(cells: [(Size, Size, Amount)]) -> List<Amount> {
  entries = cells.map(((origin, destination, amount)) => Entry {
    link: Link { origin, destination },
    amount,
    unit: 10,
  })

  balance(entries, 4).map(entry => entry.amount)
}

test "whole entries stay as they are, and one that's alone goes to the nearer end" {
  expect rounded([]) == []
  expect rounded([(0, 0, 0), (0, 1, 10), (1, 1, 3), (2, 2, 8)]) == [0, 10, 0, 10]
}

test "rounding a cycle leaves every total as it was" {
  expect rounded([(0, 2, 6), (0, 3, 4), (1, 2, 4), (1, 3, 6)]) == [10, 0, 0, 10]
}

test "origins that are alike don't all round the same way" {
  expect rounded([(0, 3, 7), (1, 3, 7), (2, 3, 6)]).sum() == 20
}

type Position = Int where 0 <= it < 5

test "every entry ends up whole, and no total moves by its largest unit" (
  cells: List<(Position, Position, u8)>,
  units: [u8; 5],
) {
  given = cells.map(((origin, destination, amount)) => Entry {
    link: Link { origin, destination },
    amount: Int(amount) % (Int(units[origin]) + 1),
    unit: units[origin],
  })

  var moved = [0; 10], largest = [1; 10]
  for at, entry in balance(given, 5) {
    expect entry.amount == 0 or entry.amount == given[at].unit
    for total in [entry.link.origin, 5 + entry.link.destination] {
      moved[total] += entry.amount - given[at].amount
      largest[total] = max(largest[total], entry.unit)
    }
  }

  for total in 0..10 { expect moved[total].abs() < largest[total] }
}
