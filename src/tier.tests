// Returns what each zone sends, and what each receives.
fn totals(pairs: [(Size, Size)], need: [Amount], spare: [Amount]) -> (List<Int>, List<Int>) {
  links = pairs.map(((origin, destination)) => Link { origin, destination })
  var sent = List.filled(need.size, 0), received = List.filled(need.size, 0)
  for flow in divide(links, need, spare) {
    sent[flow.link.origin] += flow.amount
    received[flow.link.destination] += flow.amount
  }

  (sent, received)
}

test "a contested destination is divided in proportion to need" {
  expect totals([(0, 2), (1, 2)], [60, 30, 0], [0, 0, 30]).0 == [20, 10, 0]
}

test "plentiful destinations are used in proportion to their spare capacity" {
  expect totals([(0, 1), (0, 2)], [40, 0, 0], [0, 300, 100]).1 == [0, 30, 10]
}

test "what an origin gets elsewhere in the tier counts toward its share" {
  pairs: List<(Size, Size)> = [(0, 2), (0, 3), (1, 2)]
  expect totals(pairs, [100, 100, 0, 0], [0, 0, 60, 40]).0 == [50, 50, 0, 0]
  expect totals(pairs, [100, 100, 0, 0], [0, 0, 100, 100]).0 == [100, 100, 0, 0]
}

test "an origin isn't held down to the share of one that can't use its destination" {
  expect totals([(0, 2), (0, 3), (1, 2)], [100, 100, 0, 0], [0, 0, 10, 70]).0 == [70, 10, 0, 0]
}

test "splitting off an unrelated origin leaves the others spread as they'd be without it" {
  links = List.filled_by(9, at => Link { origin: at / 3, destination: at % 3 })
  flows = divide(
    links + [Link { origin: 3, destination: 3 }],
    [200, 400, 600, 100],
    [100, 200, 300, each(1, 45, 55, 99)],
  )
  expect flows.filter(flow => flow.link.origin < 3)
    == divide(links, [200, 400, 600], [100, 200, 300])
}

// Hall's condition: these amounts can be sent if no set of zones has more than its links lead to.
fn can_send(pairs: [(Size, Size)], amounts: [Int], limits: [Amount]) -> Bool {
  for set in 0..(1 << amounts.size) {
    var excess = 0
    for zone in 0..amounts.size {
      if (set >> zone) & 1 == 1 { excess += amounts[zone] }
      if pairs.any(((from, to)) => to == zone and (set >> from) & 1 == 1) { excess -= limits[zone] }
    }

    if excess > 0 { return false }
  }

  true
}

// The model. Each unit goes to the zone that has the least for its need, of those that can take
// one.
fn unit_by_unit(pairs: [(Size, Size)], need: [Amount], limits: [Amount]) -> List<Int> {
  var got = List.filled(need.size, 0)
  loop {
    var best: Size? = none
    for zone in 0..need.size {
      if got[zone] == need[zone] { continue }
      if best is some(b) and (2 * got[b] + 1) * need[zone] <= (2 * got[zone] + 1) * need[b] {
        continue
      }

      got[zone] += 1
      if can_send(pairs, got, limits) { best = zone }
      got[zone] -= 1
    }

    winner = best else return got
    got[winner] += 1
  }
}

fn expect_as_modeled(pairs: [(Size, Size)], need: [Amount], spare: [Amount]) {
  (sent, received) = totals(pairs, need, spare)
  expect sent == unit_by_unit(pairs, need, spare)
  expect received == unit_by_unit(pairs.map(((from, to)) => (to, from)), spare, need)
}

type Position = Int where 0 <= it < 5
type Small = Int where 0 <= it <= 20

test "both sides match the model" (
  pairs: Set<(Position, Position)>,
  need: [Small; 5],
  spare: [Small; 5],
) {
  expect_as_modeled(
    pairs.map(((from, to)) => (Size(from), Size(to))),
    need.map(n => Amount(n)),
    spare.map(n => Amount(n)),
  )
}

test "both sides match the model however three origins are linked to three destinations" {
  set = each(0..512)
  var pairs = List<(Size, Size)>()
  for bit in 0..9 {
    if (set >> bit) & 1 == 1 { pairs.push((bit / 3, bit % 3)) }
  }

  expect_as_modeled(pairs, [3, 3, 3], [2, 2, 3])
  expect_as_modeled(pairs, [1, 9, 4], [7, 2, 5])
  expect_as_modeled(pairs, [11, 1, 1], [1, 6, 1])
}
