fn links_of(pairs: [(Size, Size)]) -> List<Link> {
  pairs.map(((origin, destination)) => Link { origin, destination })
}

fn amounts(pairs: [(Size, Size)], supply: [Amount], room: [Amount]) -> List<Amount> {
  (routing, _) = route(links_of(pairs), supply, room)
  routing.flows.map(flow => flow.amount)
}

test "origins are spread over their destinations in proportion to room" {
  pairs: List<(Size, Size)> = [(0, 2), (0, 3), (1, 2), (1, 3)]
  expect amounts(pairs, [40, 80, 0, 0], [0, 0, 90, 30]) == [30, 10, 60, 20]
}

test "a chain of origins makes way for one that has no choice" {
  pairs: List<(Size, Size)> = [(0, 3), (0, 4), (1, 4), (1, 5), (2, 3)]
  expect amounts(pairs, [10, 10, 10, 0, 0, 0], [0, 0, 0, 10, 10, 10]) == [0, 10, 0, 10, 10]
}

test "an origin with fewer links goes first, and the others are spread over what it leaves" {
  pairs: List<(Size, Size)> = [(0, 2), (1, 2), (1, 3)]
  expect amounts(pairs, [10, 10, 0, 0], [0, 0, 20, 10]) == [10, 5, 5]
}

test "only the zones in a bottleneck are in reach at the end" {
  (routing, reach) = route(links_of([(0, 2), (1, 2), (1, 3)]), [9, 5, 0, 0], [0, 0, 4, 8])
  expect routing.unsent == [5, 0, 0, 0] and routing.room == [0, 0, 0, 3]
  expect reach.origins == [0]
  expect reach.destination_depth == [none, none, 0, none]
}

test "a head start is kept as far as it fits, and moved if it's in the way" {
  links = links_of([(0, 2), (0, 3), (1, 2)])
  expect route(links, [6, 4, 0, 0], [0, 0, 9, 9], [1, 99, 99]).0.flows.map(flow => flow.amount)
    == [1, 5, 4]
  expect route(links, [6, 4, 0, 0], [0, 0, 6, 4], [6, 0, 0]).0.flows.map(flow => flow.amount)
    == [2, 4, 4]
}

type Position = Int where 0 <= it < 5

// No routing can send more than the origins outside some set have, plus the room that's linked to
// that set. The least such bound is the maximum flow.
test "it sends as much as any routing could" (
  pairs: Set<(Position, Position)>,
  supply: [u8; 5],
  room: [u8; 5],
) {
  links = pairs.map(((origin, destination)) => Link { origin, destination })
  (routing, _) = route(links, supply.map(n => Amount(n)), room.map(n => Amount(n)))

  var least = Int.max_value()
  for set in 0..32 {
    var bound = 0
    for zone in 0..5 {
      if (set >> zone) & 1 == 0 { bound += supply[zone] }
      if links.any(link => link.destination == zone and (set >> link.origin) & 1 == 1) {
        bound += room[zone]
      }
    }

    least = min(least, bound)
  }

  expect routing.flows.sum(flow => Int(flow.amount)) == least
}

test "the tight zones are all but those that could get at the room that's left" {
  pairs: List<(Size, Size)> = [(0, 3), (1, 3), (1, 4), (2, 4), (2, 5), (2, 6)]
  (routing, _) = route(links_of(pairs), [9, 5, 5, 0, 0, 0, 0], [0, 0, 0, 4, 5, 0, 10])
  tight = routing.tight_zones()
  expect tight.origins == [true, true, false, true, true, true, true]
  expect tight.destinations == [true, true, true, true, true, true, false]
}
