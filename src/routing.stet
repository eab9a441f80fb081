// Sends as much as possible from origins to destinations, and finds what holds back the rest.
//
// This is a maximum flow. Unlike the graph library's, it spreads each origin over its destinations,
// where that one would fill them one at a time, and its amounts aren't limited to 32 bits.

import ./flows { Flow, Link }
import ./zones { Amount }

// `unsent` and `room` have an entry for each zone.
pub data Routing { flows: List<Flow>, unsent: List<Amount>, room: List<Amount> }

// The zones that the origins with something unsent compete with. Such an origin has depth 0, and so
// do its destinations. Another origin that sends to one of those has depth 1, since it could make
// way, and so do its other destinations, and so on. A zone that's out of reach has no depth.
pub data Reach { origin_depth: List<Size?>, destination_depth: List<Size?>, origins: List<Size> }

// For each zone, the positions of the flows that leave it and that enter it.
data Index { outgoing: List<List<Size>>, incoming: List<List<Size>> }

// Sends up to `supply` from each zone, and up to `room` to each. It stops when all the destinations
// in reach are full, and returns that reach too.
pub fn route(
  links: [Link],
  take supply: List<Amount>,
  take room: List<Amount>,
) -> (Routing, Reach) {
  index = Index.of(links, supply.size)
  var routing = Routing { flows: links.map(link => Flow { link, amount: 0 }), unsent: supply, room }
  loop {
    reach = routing.search(index)
    if not routing.has_room_in(reach) { return (routing, reach) }

    // The deepest origins move first, so that the room they leave is passed on toward depth 0.
    for origin in reverse reach.origins { routing.advance(origin, index.outgoing[origin], reach) }
  }
}

fn Index.of(links: [Link], zone_count: Size) -> Index {
  var outgoing = List.filled(zone_count, List<Size>())
  var incoming = List.filled(zone_count, List<Size>())
  for at, link in links {
    outgoing[link.origin].push(at)
    incoming[link.destination].push(at)
  }

  Index { outgoing, incoming }
}

// A breadth-first search, which lists the origins in order of depth.
fn Routing.search(self, index: Index) -> Reach {
  var reach = Reach {
    origin_depth: List.filled(@unsent.size, none),
    destination_depth: List.filled(@unsent.size, none),
    origins: [],
  }

  for origin, unsent in @unsent {
    if unsent > 0 { reach.add_origin(origin, 0) }
  }

  var next = 0
  while next < reach.origins.size {
    origin = reach.origins[next]
    depth = reach.origin_depth[origin] else panic("a listed origin has a depth")
    for at in index.outgoing[origin] {
      destination = @flows[at].link.destination
      if reach.destination_depth[destination] is not none { continue }
      reach.destination_depth[destination] = depth
      for rival in index.incoming[destination] {
        if @flows[rival].amount > 0 { reach.add_origin(@flows[rival].link.origin, depth + 1) }
      }
    }

    next += 1
  }

  reach
}

fn Reach.add_origin(edit self, origin: Size, depth: Size) {
  if @origin_depth[origin] is not none { return }
  @origin_depth[origin] = depth
  @origins.push(origin)
}

fn Routing.has_room_in(self, reach: Reach) -> Bool {
  any zone, room in @room { room > 0 and reach.destination_depth[zone] is not none }
}

// Fills the destinations at an origin's own depth, with what it has unsent, or else with what it
// can take back from the shallower ones.
fn Routing.advance(edit self, origin: Size, outgoing: [Size], reach: Reach) {
  var ahead = List<Size>(), room_ahead: i128 = 0
  var behind = List<Size>(), sent_behind: i128 = 0
  for at in outgoing {
    destination = @flows[at].link.destination
    if reach.destination_depth[destination] == reach.origin_depth[origin] {
      ahead.push(at)
      room_ahead += @room[destination]
    } else {
      behind.push(at)
      sent_behind += @flows[at].amount
    }
  }

  var wanted = room_ahead
  for at in behind {
    sent = @flows[at].amount
    amount = portion(wanted, sent, sent_behind)
    @take_back(at, amount)
    wanted -= amount
    sent_behind -= sent
  }

  for at in ahead {
    room = @room[@flows[at].link.destination]
    @send(at, portion(@unsent[origin], room, room_ahead))
    room_ahead -= room
  }
}

// Returns how much of an amount goes to one part of a whole, which can't be more than that part. A
// caller that deducts both as it goes is left with no rounding error after the last part.
fn portion(amount: i128, part: Amount, whole: i128) -> Amount {
  if amount >= whole { return part }
  Amount(amount.mul_div(part, whole, :half_up) else never)
}

fn Routing.send(edit self, at: Size, amount: Amount) {
  link = @flows[at].link
  @flows[at].amount += amount
  @unsent[link.origin] -= amount
  @room[link.destination] -= amount
}

fn Routing.take_back(edit self, at: Size, amount: Amount) {
  link = @flows[at].link
  @flows[at].amount -= amount
  @unsent[link.origin] += amount
  @room[link.destination] += amount
}
