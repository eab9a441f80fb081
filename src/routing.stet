// Sends as much as possible from origins to destinations, and finds what holds back the rest.
//
// This is a maximum flow. Unlike the graph library's, it spreads each origin over its destinations,
// where that one would fill them one at a time, and its amounts aren't limited to 32 bits.

part proofs/routing

import ./flows { End, Flow, Link, are_within, is_balanced, through }
import ./zones { Amount }

must only panic explicitly

// `unsent` and `room` have an entry for each zone.
pub type Routing {
  pub readonly flows: List<Flow>,
  pub readonly unsent: List<Amount>,
  pub readonly room: List<Amount>,
  pub readonly links: ProofOnly<List<Link>>,
  pub readonly supply: ProofOnly<List<Amount>>,
  pub readonly first_room: ProofOnly<List<Amount>>,
}
  claim @room.size == @unsent.size and are_within(@links, @unsent.size)
  claim @flows.size == @links.size and every at in 0..@flows.size { @flows[at].link == @links[at] }
  claim is_balanced(@flows, :origin, @unsent, @supply)
  claim is_balanced(@flows, :destination, @room, @first_room)

// The zones that the origins with something unsent compete with. Such an origin has depth 0, and so
// do its destinations. Another origin that sends to one of those has depth 1, since it could make
// way, and so do its other destinations, and so on. A zone that's out of reach has no depth.
pub data Reach { origin_depth: List<Size?>, destination_depth: List<Size?>, origins: List<Size> }

// For each zone, the positions of the flows that leave it and that enter it.
data Index { outgoing: List<List<Size>>, incoming: List<List<Size>> }

// Sends up to `supply` from each zone, and up to `room` to each. It stops when all the destinations
// in reach are full, and returns that reach too.
pub fn route(
  links: [Link],
  take supply: List<Amount>,
  take room: List<Amount>,
) -> (Routing, Reach) {
  proved require room.size == supply.size and are_within(links, supply.size)
  claim result.0.links == links
    and result.0.supply == old supply
    and result.0.first_room == old room
  claim result.0.is_enclosed_by(result.1)
  claim every zone in 0..result.0.room.size {
    if result.1.has(:destination, zone) { result.0.room[zone] == 0 }
  }

  index = Index.of(links, supply.size)
  var routing = Routing {
    links: proof_only(links),
    supply: proof_only(supply),
    first_room: proof_only(room),
    flows: links.map(link => Flow { link, amount: 0 }),
    unsent: supply,
    room,
  }

  // In each round, the origins in reach either fill all the room ahead of them, or one of them runs
  // out of traffic to move and gets deeper. No zone's depth ever falls, so the rounds come to an
  // end.
  loop {
    reach = routing.search(index)
    if not routing.has_room_in(reach) { return (routing, reach) }

    // The deepest origins move first, so that the room they leave is passed on toward depth 0.
    for origin in reverse reach.origins { routing.advance(origin, index.outgoing[origin], reach) }
  }
}

fn Index.of(links: [Link], zone_count: Size) -> Index {
  proved require are_within(links, zone_count)
  claim result.is_of(links, zone_count)

  var outgoing = List.filled(zone_count, List<Size>())
  var incoming = List.filled(zone_count, List<Size>())
  for at, link in links {
    outgoing[link.origin].push(at)
    incoming[link.destination].push(at)
  }

  Index { outgoing, incoming }
}

// A breadth-first search, which lists the origins in order of depth.
fn Routing.search(self, index: Index) -> Reach {
  proved require index.is_of(@links, @unsent.size)
  claim @is_enclosed_by(result)
  claim terminates

  var reach = Reach {
    origin_depth: List.filled(@unsent.size, none),
    destination_depth: List.filled(@unsent.size, none),
    origins: [],
  }

  for origin, unsent in @unsent {
    invariant every zone in 0..origin {
      if @unsent[zone] > 0 { reach.has(:origin, zone) }
    }

    if unsent > 0 { reach.add_origin(origin, 0) }
  }

  var next = 0
  while next < reach.origins.size {
    decreases @unsent.size - next
    invariant reach.is_sound(@unsent.size)
    invariant reach.has_unsent(@unsent) and reach.has_senders(@flows)
    invariant every i in 0..next { reach.has_destinations_of(reach.origins[i], @links) }

    proof origins_are_few(reach, @unsent.size)
    origin = reach.origins[next]
    depth = reach.origin_depth[origin] else never
    spec before = reach
    for done, at in index.outgoing[origin] {
      invariant reach.is_sound(@unsent.size) and reach.extends(before) and reach.has_senders(@flows)
      invariant every i in 0..done {
        reach.has(:destination, @links[index.outgoing[origin][i]].destination)
      }

      reach.add_destination(@flows[at].link.destination, depth, self, index)
    }

    next += 1
  }

  reach
}

// Adds a destination, and the origins that send to it.
fn Reach.add_destination(
  edit self,
  destination: Size,
  depth: Size,
  routing: Routing,
  index: Index,
) {
  proved require @is_sound(routing.unsent.size) and @has_senders(routing.flows)
  proved require index.is_of(routing.links, routing.unsent.size)
    and destination < routing.unsent.size
  proved require depth < @origins.size
  claim @is_sound(routing.unsent.size) and @has_senders(routing.flows)
  claim @extends(old self) and @has(:destination, destination)

  if @destination_depth[destination] is not none { return }
  @destination_depth[destination] = depth
  for done, at in index.incoming[destination] {
    invariant every i in 0..done {
      if routing.flows[index.incoming[destination][i]].amount > 0 {
        @has(:origin, routing.links[index.incoming[destination][i]].origin)
      }
    }

    flow = routing.flows[at]
    if flow.amount > 0 { @add_origin(flow.link.origin, depth + 1) }
  }
}

fn Reach.add_origin(edit self, origin: Size, depth: Size) {
  proved require @is_sound(@origin_depth.size) and origin < @origin_depth.size
  proved require depth <= @origins.size
  claim @is_sound(old @origin_depth.size) and @extends(old self) and @has(:origin, origin)

  if @origin_depth[origin] is not none { return }
  @origin_depth[origin] = depth
  @origins.push(origin)
}

fn Routing.has_room_in(self, reach: Reach) -> Bool {
  proved require reach.destination_depth.size == @room.size

  any zone, room in @room { room > 0 and reach.destination_depth[zone] is not none }
}

// Fills the destinations at an origin's own depth, with what it has unsent, or else with what it
// can take back from the shallower ones.
fn Routing.advance(edit self, origin: Size, outgoing: [Size], reach: Reach) {
  proved require origin < @unsent.size and reach.is_sound(@unsent.size)
  proved require every at in outgoing { at < @links.size and @links[at].origin == origin }

  var ahead = List<Size>(), room_ahead: i128 = 0
  var behind = List<Size>(), sent_behind: i128 = 0
  for at in outgoing {
    invariant every each in ahead { each < @links.size and @links[each].origin == origin }

    destination = @flows[at].link.destination
    if reach.destination_depth[destination] == reach.origin_depth[origin] {
      ahead.push(at)
      room_ahead += @room[destination]
    } else {
      behind.push(at)
      sent_behind += @flows[at].amount
    }
  }

  var wanted = room_ahead
  for at in behind {
    sent = @flows[at].amount
    amount = portion(wanted, sent, sent_behind)
    @take_back(at, amount)
    wanted -= amount
    sent_behind -= sent
  }

  for at in ahead {
    room = @room[@flows[at].link.destination]
    @send(at, portion(@unsent[origin], room, room_ahead))
    room_ahead -= room
  }
}

// Returns how much of an amount goes to one part of a whole, which can't be more than that part. A
// caller that deducts both as it goes is left with no rounding error after the last part.
fn portion(amount: i128, part: Amount, whole: i128) -> Amount {
  proved require amount >= 0
  claim result <= amount and result <= part

  if amount >= whole or part >= whole { return Amount(min(amount, part)) }
  Amount(amount.mul_div(part, whole, :half_up) else never)
}

fn Routing.send(edit self, at: Size, amount: Amount) {
  proved require at < @links.size
  proved require amount <= @unsent[@links[at].origin] and amount <= @room[@links[at].destination]

  link = @flows[at].link
  @flows[at].amount += amount
  @unsent[link.origin] -= amount
  @room[link.destination] -= amount
}

fn Routing.take_back(edit self, at: Size, amount: Amount) {
  proved require at < @flows.size and amount <= @flows[at].amount

  link = @flows[at].link
  @flows[at].amount -= amount
  @unsent[link.origin] += amount
  @room[link.destination] += amount
}

// Every origin with something unsent is in reach, and no link or flow leads any further.
pub spec fn Routing.is_enclosed_by(self, reach: Reach) -> Bool {
  reach.is_sound(@unsent.size)
    and reach.has_unsent(@unsent)
    and reach.has_senders(@flows)
    and every link in @links {
      if reach.has(:origin, link.origin) { reach.has(:destination, link.destination) }
    }
}

pub spec fn Reach.has(self, end: End, zone: Int) -> Bool {
  if end is :origin {
    0 <= zone < @origin_depth.size and @origin_depth[zone] is not none
  } else {
    0 <= zone < @destination_depth.size and @destination_depth[zone] is not none
  }
}
