// Sends as much as possible from origins to destinations, and finds what holds back the rest.
//
// This is a maximum flow. Unlike the graph library's, it spreads each origin over its destinations,
// where that one would fill them one at a time, and its amounts aren't limited to 32 bits.

part proofs/routing, proofs/progress

import ./links { End, Link, LinkFlow, Region, adds_up_to_limits, are_distinct, are_within, through }
import ./zones { Amount }

must only panic explicitly

// `unsent` and `room` have an entry for each zone.
pub type Routing {
  pub readonly flows: List<LinkFlow>,
  pub readonly unsent: List<Amount>,
  pub readonly room: List<Amount>,
  pub readonly links: ProofOnly<List<Link>>,
  pub readonly supply: ProofOnly<List<Amount>>,
  pub readonly first_room: ProofOnly<List<Amount>>,
}
  claim @room.size == @unsent.size and are_within(@links, @unsent.size) and are_distinct(@links)
  claim @flows.size == @links.size and every at in 0..@flows.size { @flows[at].link == @links[at] }
  claim adds_up_to_limits(@flows, :origin, @unsent, @supply)
  claim adds_up_to_limits(@flows, :destination, @room, @first_room)

// The zones that the origins with something unsent compete with. Such an origin has depth 0, and so
// do its destinations. Another origin that sends to one of those has depth 1, since it could make
// way, and so do its other destinations, and so on. A zone that's out of reach has no depth.
pub data Reach { origin_depth: List<Size?>, destination_depth: List<Size?>, origins: List<Size> }

// For each zone, the positions of the flows that leave it and that enter it.
data Index { outgoing: List<List<Size>>, incoming: List<List<Size>> }

// Sends up to `supply` from each zone, and up to `room` to each. It stops when all the destinations
// in reach are full, and returns that reach too. It begins by sending as much as fits of
// `head_start`, which has an amount for each of the first links.
pub fn route(
  links: [Link],
  take supply: List<Amount>,
  take room: List<Amount>,
  head_start: [Amount] = [],
) -> (Routing, Reach) {
  proved require room.size == supply.size and are_within(links, supply.size) and are_distinct(links)
  proved require head_start.size <= links.size
  claim result.0.links == links
    and result.0.supply == old supply
    and result.0.first_room == old room
  claim result.1.is_sound(result.0.unsent.size) and result.0.is_enclosed_by(result.1)
  claim every zone in 0..result.0.room.size {
    if result.1.has(:destination, zone) { result.0.room[zone] == 0 }
  }

  index = Index.of(links, supply.size)
  var routing = Routing {
    links: proof_only(links),
    supply: proof_only(supply),
    first_room: proof_only(room),
    flows: links.map(link => LinkFlow { link, amount: 0 }),
    unsent: supply,
    room,
  }

  routing.send_what_fits(head_start)

  // In each round, the origins in reach either fill all the room ahead of them, or one of them runs
  // out of traffic to move and gets deeper. No zone's depth ever falls, which limits the rounds.
  // The bound that's proved is far looser: each round sends at least one more unit.
  most_units = i128(routing.unsent.size) * Int.max_value()
  spec start = routing
  proof sum_bounds(routing.unsent, unsent => unsent, 0, Int.max_value())
  for round in 0..most_units + 1 {
    // The traffic moves, but its links and limits stay as they were.
    invariant routing.has_limits_of(start)
    invariant routing.unsent.sum() + round <= most_units

    reach = routing.search(index)
    if not routing.has_room_in(reach) { return (routing, reach) }
    routing.advance_all(index, reach)
  }

  never
}

pub fn Routing.has_sent_all(self) -> Bool { @unsent.all(unsent => unsent == 0) }

// Returns the zones that can't get at the room that's left. The ones that can are a destination
// with room, an origin that's linked to one, a destination that such an origin could leave, and so
// on. So `search` finds them, if every link is turned around and room takes the place of what's
// unsent.
pub fn Routing.tight_zones(self) -> Region {
  claim @is_full_in(result) and @is_confined_to(result)

  links = @flows.map(flow => flow.link.reversed())
  flows = @flows.map(flow => LinkFlow { link: flow.link.reversed(), amount: flow.amount })
  mirror = Routing {
    links: proof_only(links),
    supply: @first_room,
    first_room: @supply,
    flows,
    unsent: @room,
    room: @unsent,
  }

  loose = mirror.search(Index.of(links, @room.size)).zones()
  Region {
    origins: loose.destinations.map(is_loose => not is_loose),
    destinations: loose.origins.map(is_loose => not is_loose),
  }
}

// Returns the zones that are in reach, at any depth.
pub fn Reach.zones(self) -> Region {
  proved require @is_sound(@origin_depth.size)
  claim result.origins.size == @origin_depth.size
    and result.destinations.size == @destination_depth.size
  claim every end: End {
    every zone: Int { result.has(end, zone) == @has(end, zone) }
  }

  // Every split pays for this, and in a large network most zones are out of reach. Marking the few
  // that aren't is faster than a `map`.
  var origins = List.filled(@origin_depth.size, false)
  var destinations = List.filled(@destination_depth.size, false)
  for done, origin in @origins {
    invariant every zone, is_in in origins {
      is_in == any i in 0..done { @origins[i] == zone }
    }

    origins[origin] = true
  }

  for destination, depth in @destination_depth {
    if depth is not none { destinations[destination] = true }
  }

  Region { origins, destinations }
}

fn Index.of(links: [Link], zone_count: Size) -> Index {
  proved require are_within(links, zone_count)
  claim result.is_of(links, zone_count)

  var outgoing = List.filled(zone_count, List<Size>())
  var incoming = List.filled(zone_count, List<Size>())
  for at, link in links {
    outgoing[link.origin].push(at)
    incoming[link.destination].push(at)
  }

  Index { outgoing, incoming }
}

fn Routing.send_what_fits(edit self, amounts: [Amount]) {
  proved require amounts.size <= @links.size
  claim @has_limits_of(old self)

  for at, amount in amounts {
    link = @flows[at].link
    @send(at, min(amount, min(@unsent[link.origin], @room[link.destination])))
  }
}

// A breadth-first search, which lists the origins in order of depth.
fn Routing.search(self, index: Index) -> Reach {
  proved require index.is_of(@links, @unsent.size)
  claim result.is_sound(@unsent.size) and @is_enclosed_by(result) and @has_paths_in(result)

  var reach = Reach {
    origin_depth: List.filled(@unsent.size, none),
    destination_depth: List.filled(@unsent.size, none),
    origins: [],
  }

  for origin, unsent in @unsent {
    invariant every each in reach.origins { @unsent[each] > 0 }

    if unsent > 0 { reach.add_origin(origin, 0) }
  }

  // `advance_all` moves the origins from the end of this list to its start, so this order lets
  // those with the fewest links move first. Otherwise origins that have a choice would fill the
  // others' destinations, and take hundreds of rounds to make way.
  reach.origins.sort_by_int(origin => -index.outgoing[origin].size)

  // The list grows as it's read, but has each zone once at most.
  for next in 0..@unsent.size {
    invariant reach.is_sound(@unsent.size) and next <= reach.origins.size
    invariant reach.has_unsent(@unsent) and reach.has_senders(@flows)

    origin = reach.origins.get(next) else break
    depth = reach.origin_depth[origin] else never
    spec before = reach
    for done, at in index.outgoing[origin] {
      invariant reach.is_sound(@unsent.size) and reach.extends(before) and reach.has_senders(@flows)
      invariant reach.are_all_found_by(next + 1, @links) and @can_all_move(reach)
      invariant every i in 0..done {
        reach.has(:destination, @links[index.outgoing[origin][i]].destination)
      }

      reach.add_destination(@flows[at].link.destination, depth, self, index)
    }

    proof origin_has_had_its_turn(reach, before, next, @links)
  }

  proof origins_are_few(reach, @unsent.size)
  reach
}

// Adds a destination, and the origins that send to it.
fn Reach.add_destination(
  edit self,
  destination: Size,
  depth: Size,
  routing: Routing,
  index: Index,
) {
  proved require @is_sound(routing.unsent.size) and @has_senders(routing.flows)
  proved require index.is_of(routing.links, routing.unsent.size)
    and destination < routing.unsent.size
  proved require depth < @origins.size and routing.can_all_move(self)
  claim @is_sound(routing.unsent.size) and @has_senders(routing.flows)
  claim @extends(old self) and @has(:destination, destination) and routing.can_all_move(self)
  claim @destination_depth
    == if (old self).has(:destination, destination) {
      old @destination_depth
    } else {
      (old @destination_depth).with_item_at(destination, depth)
    }

  if @destination_depth[destination] is not none { return }
  @destination_depth[destination] = depth
  for done, at in index.incoming[destination] {
    invariant every i in 0..done {
      if routing.flows[index.incoming[destination][i]].amount > 0 {
        @has(:origin, routing.links[index.incoming[destination][i]].origin)
      }
    }

    flow = routing.flows[at]
    if flow.amount > 0 { @add_origin(flow.link.origin, depth + 1) }
  }
}

fn Reach.add_origin(edit self, origin: Size, depth: Size) {
  proved require @is_sound(@origin_depth.size) and origin < @origin_depth.size
  proved require depth <= @origins.size
  claim @is_sound(old @origin_depth.size) and @extends(old self) and @has(:origin, origin)
  claim @destination_depth == old @destination_depth
  claim if (old self).has(:origin, origin) {
    self == old self
  } else {
    @origins == old @origins + [origin]
      and @origin_depth == (old @origin_depth).with_item_at(origin, depth)
  }

  if @origin_depth[origin] is not none { return }
  @origin_depth[origin] = depth
  @origins.push(origin)
}

fn Routing.has_room_in(self, reach: Reach) -> Bool {
  proved require reach.destination_depth.size == @room.size

  any zone, room in @room { room > 0 and reach.destination_depth[zone] is not none }
}

// The deepest origins move first, so that the room they leave is passed on toward depth 0.
fn Routing.advance_all(edit self, index: Index, reach: Reach) {
  proved require index.is_of(@links, @unsent.size) and reach.is_sound(@unsent.size)
  proved require @has_paths_in(reach) and @has_room_in(reach)
  claim @has_limits_of(old self) and @unsent.sum() < (old @unsent).sum()

  for turn, origin in reverse reach.origins {
    // Until more has been sent, there's room ahead of an origin that has yet to move.
    invariant @is_gaining_on(old self, reach, turn)

    spec before = self
    @advance(origin, index.outgoing[origin], reach)
    proof turn_keeps_gaining(self, before, old self, reach, turn)
  }
}

// Fills the destinations at an origin's own depth, with what it has unsent, or else with what it
// can take back from the shallower ones.
fn Routing.advance(edit self, origin: Size, outgoing: [Size], reach: Reach) {
  proved require origin < @unsent.size and reach.is_sound(@unsent.size)
  proved require are_links_from(origin, outgoing, @links)
  proved require every at in 0..@links.size { @links[at].origin != origin or outgoing.has(at) }
  claim @has_advanced(old self, origin, reach)

  var ahead = List<Size>(), room_ahead: i128 = 0
  var behind = List<Size>(), sent_behind: i128 = 0
  for done, at in outgoing {
    invariant ahead == outgoing[..done].filter(each => reach.is_level(@link_at(each)))
    invariant behind == outgoing[..done].filter(each => not reach.is_level(@link_at(each)))
    invariant room_ahead == @room_at(ahead) and sent_behind == @sent_on(behind)

    destination = @flows[at].link.destination
    if reach.destination_depth[destination] == reach.origin_depth[origin] {
      ahead.push(at)
      room_ahead += @room[destination]
    } else {
      behind.push(at)
      sent_behind += @flows[at].amount
    }
  }

  if room_ahead == 0 { return }

  prove @are_links_of(origin, reach, true, ahead) and @are_links_of(origin, reach, false, behind)
  @take_back_evenly(origin, behind, sent_behind, room_ahead)
  spec between = self
  proof other_side_is_untouched(between, old self, origin, reach, false, behind, ahead)
  @send_evenly(origin, ahead, room_ahead)
  proof other_side_is_untouched(self, between, origin, reach, true, ahead, behind)
  proof something_moves(self, between, old self, origin, reach, ahead, behind)
}

// Takes back up to `wanted` from some of an origin's flows, in proportion to their amounts.
fn Routing.take_back_evenly(edit self, origin: Size, behind: [Size], sent: i128, wanted: i128) {
  proved require origin < @unsent.size and are_links_from(origin, behind, @links)
  proved require sent == @sent_on(behind) and wanted >= 0
  claim @has_only_changed(old self, origin, behind)
  claim @unsent[origin] == (old @unsent)[origin] + min(wanted, sent)
  claim if min(wanted, sent) == 0 {
    @room == old @room
  } else {
    any at in behind { @room[@links[at].destination] > 0 }
  }

  var still_wanted = wanted, still_sent = sent
  for done, at in behind {
    invariant @has_only_changed(old self, origin, behind[..done])
    invariant still_sent == (old self).sent_on(behind[done..]) and still_wanted >= 0
    invariant @unsent[origin] + min(still_wanted, still_sent)
      == (old @unsent)[origin] + min(wanted, sent)
    invariant if @unsent[origin] == (old @unsent)[origin] {
      @room == old @room
    } else {
      @unsent[origin] > (old @unsent)[origin]
        and any each in behind { @room[@links[each].destination] > 0 }
    }

    part = @flows[at].amount
    amount = portion(still_wanted, part, still_sent)
    @take_back(at, amount)
    still_wanted -= amount
    still_sent -= part
  }
}

// Sends what an origin has unsent over some of its links, in proportion to the room that they lead
// to.
fn Routing.send_evenly(edit self, origin: Size, ahead: [Size], room: i128) {
  proved require origin < @unsent.size and are_links_from(origin, ahead, @links)
  proved require room == @room_at(ahead)
  claim @has_only_changed(old self, origin, ahead)
  claim @unsent[origin] == max((old @unsent)[origin] - room, 0)
  claim room > 0 or @room == old @room

  var room_left = room
  for done, at in ahead {
    invariant @has_only_changed(old self, origin, ahead[..done])
    invariant room_left == (old self).room_at(ahead[done..])
    invariant max(@unsent[origin] - room_left, 0) == max((old @unsent)[origin] - room, 0)

    part = @room[@flows[at].link.destination]
    @send(at, portion(@unsent[origin], part, room_left))
    room_left -= part
  }
}

// Returns how much of an amount goes to one part of a whole, which can't be more than that part. A
// caller that deducts both as it goes is left with no rounding error after the last part.
fn portion(amount: i128, part: Amount, whole: i128) -> Amount {
  proved require amount >= 0
  claim result <= amount and result <= part
  claim if part <= whole {
    result + min(amount - result, whole - part) == min(amount, whole)
  }

  // Most links of a dense network carry nothing, and needn't pay for a division.
  if amount == 0 or part == 0 { return 0 }
  if amount >= whole or part >= whole { return Amount(min(amount, part)) }
  Amount(amount.mul_div(part, whole, :half_up) else never)
}

fn Routing.send(edit self, at: Size, amount: Amount) {
  proved require at < @links.size
  proved require amount <= @unsent[@links[at].origin] and amount <= @room[@links[at].destination]

  link = @flows[at].link
  @flows[at].amount += amount
  @unsent[link.origin] -= amount
  @room[link.destination] -= amount
}

fn Routing.take_back(edit self, at: Size, amount: Amount) {
  proved require at < @flows.size and amount <= @flows[at].amount

  link = @flows[at].link
  @flows[at].amount -= amount
  @unsent[link.origin] += amount
  @room[link.destination] += amount
}

// Every origin with something unsent is in reach, and no link or flow leads any further.
pub spec fn Routing.is_enclosed_by(self, reach: Reach) -> Bool {
  reach.origin_depth.size == @unsent.size
    and reach.destination_depth.size == @unsent.size
    and reach.has_unsent(@unsent)
    and reach.has_senders(@flows)
    and every link in @links {
      if reach.has(:origin, link.origin) { reach.has(:destination, link.destination) }
    }
}

// The region's origins are only linked to its destinations, and nobody else sends to those.
pub spec fn Routing.is_confined_to(self, region: Region) -> Bool {
  region.origins.size == @unsent.size
    and region.destinations.size == @unsent.size
    and (every link in @links {
      if region.has(:origin, link.origin) { region.has(:destination, link.destination) }
    })
    and every flow in @flows {
      if flow.amount > 0 and region.has(:destination, flow.link.destination) {
        region.has(:origin, flow.link.origin)
      }
    }
}

// None of the region's destinations has room.
pub spec fn Routing.is_full_in(self, region: Region) -> Bool {
  every zone in 0..@room.size {
    if region.has(:destination, zone) { @room[zone] == 0 }
  }
}

// The region is cut off from the room that's left, and has every origin with something unsent.
pub spec fn Routing.is_stuck_in(self, region: Region) -> Bool {
  @is_confined_to(region) and @is_full_in(region) and every zone in 0..@unsent.size {
    if @unsent[zone] > 0 { region.has(:origin, zone) }
  }
}

pub spec fn Reach.has(self, end: End, zone: Int) -> Bool {
  if end is :origin {
    0 <= zone < @origin_depth.size and @origin_depth[zone] is not none
  } else {
    0 <= zone < @destination_depth.size and @destination_depth[zone] is not none
  }
}
