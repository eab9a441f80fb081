part of routing

// This shows that each round sends something more. The search leaves a path from depth 0 to
// each destination. An origin that uses up room on such a path either had something unsent, or
// leaves room where an origin whose turn is still to come can use it.

// The link leads ahead: its destination is at its origin's own depth.
spec fn Reach.is_level(self, link: Link) -> Bool {
  link.origin < @origin_depth.size
    and link.destination < @destination_depth.size
    and @destination_depth[link.destination] == @origin_depth[link.origin]
}

// The destination is ahead of one of the first `count` origins.
spec fn Reach.is_found_by(self, destination: Int, count: Int, links: [Link]) -> Bool {
  any i in 0..min(count, @origins.size) {
    any link in links {
      link.origin == @origins[i] and link.destination == destination and @is_level(link)
    }
  }
}

spec fn Reach.are_all_found_by(self, count: Int, links: [Link]) -> Bool {
  every zone in 0..@destination_depth.size {
    if @has(:destination, zone) { @is_found_by(zone, count, links) }
  }
}

// Each of the first `count` origins only has links to what it, or an earlier origin, found.
spec fn Reach.are_found_in_turn(self, count: Int, links: [Link]) -> Bool {
  count <= @origins.size and every i in 0..count {
    every link in links {
      if link.origin == @origins[i] { @is_found_by(link.destination, i + 1, links) }
    }
  }
}

// The origin has something unsent, or something that it could take back.
spec fn Routing.can_move(self, origin: Int, reach: Reach) -> Bool {
  0 <= origin < @unsent.size
    and (@unsent[origin] > 0 or any flow in @flows {
      flow.link.origin == origin
        and flow.amount > 0
        and reach.has(:destination, flow.link.destination)
        and not reach.is_level(flow.link)
    })
}

spec fn Routing.can_all_move(self, reach: Reach) -> Bool {
  every origin in reach.origins { @can_move(origin, reach) }
}

spec fn Routing.has_paths_in(self, reach: Reach) -> Bool {
  reach.are_all_found_by(reach.origins.size, @links)
    and reach.are_found_in_turn(reach.origins.size, @links)
    and @can_all_move(reach)
}

proof fn origin_has_had_its_turn(reach: Reach, earlier: Reach, next: Int, links: [Link]) {
  require reach.extends(earlier), earlier.is_sound(earlier.origin_depth.size)
  require 0 <= next < earlier.origins.size, earlier.are_found_in_turn(next, links)
  require reach.are_all_found_by(next + 1, links),
    reach.has_destinations_of(reach.origins[next], links)
  claim reach.are_found_in_turn(next + 1, links)
}

spec fn are_links_from(origin: Int, positions: [Size], links: [Link]) -> Bool {
  positions.all_distinct(at => at)
    and every at in positions { at < links.size and links[at].origin == origin }
}

spec fn Routing.link_at(self, at: Int) -> Link {
  @links.get(at) else Link { origin: 0, destination: 0 }
}

spec fn Routing.room_at(self, positions: [Size]) -> Int {
  claim result >= 0

  positions.sum(at => @room.get(@link_at(at).destination) else 0)
}

spec fn Routing.sent_on(self, positions: [Size]) -> Int {
  claim result >= 0

  positions.sum(at => @flows.get(at)?.amount else 0)
}

spec fn Routing.has_limits_of(self, before: Routing) -> Bool {
  @links == before.links and @supply == before.supply and @first_room == before.first_room
}

// Nothing has changed but these flows of one origin, and what's left at their two ends.
spec fn Routing.has_only_changed(self, before: Routing, origin: Int, positions: [Size]) -> Bool {
  @has_limits_of(before)
    and (every zone in 0..@unsent.size { zone == origin or @unsent[zone] == before.unsent[zone] })
    and (every at in 0..@flows.size { positions.has(at) or @flows[at] == before.flows[at] })
    and every zone in 0..@room.size {
      @room[zone] == before.room[zone] or any at in positions { @link_at(at).destination == zone }
    }
}

// What one origin's turn does.
spec fn Routing.has_advanced(self, before: Routing, origin: Int, reach: Reach) -> Bool {
  @has_limits_of(before)
    and 0 <= origin < @unsent.size
    and @unsent[origin] <= before.unsent[origin]
    and (every zone in 0..@unsent.size { zone == origin or @unsent[zone] == before.unsent[zone] })
    and (every at in 0..@flows.size {
      @links[at].origin == origin or @flows[at] == before.flows[at]
    })
    and (not before.can_move(origin, reach)
      or @unsent[origin] < before.unsent[origin]
      or @has_room_for(origin, reach, false)
      or (@room == before.room and not before.has_room_for(origin, reach, true)))
}

// There's room ahead of the origin, or there's room behind it.
spec fn Routing.has_room_for(self, origin: Int, reach: Reach, is_ahead: Bool) -> Bool {
  any link in @links {
    link.origin == origin and reach.is_level(link) == is_ahead and @room[link.destination] > 0
  }
}

// The positions are those of all the origin's links that lead ahead, or of all those that don't.
spec fn Routing.are_links_of(
  self,
  origin: Int,
  reach: Reach,
  is_ahead: Bool,
  positions: [Size],
) -> Bool {
  are_links_from(origin, positions, @links)
    and (every at in positions { reach.is_level(@links[at]) == is_ahead })
    and every at in 0..@links.size {
      if @links[at].origin == origin and reach.is_level(@links[at]) == is_ahead {
        positions.has(at)
      }
    }
}

proof fn other_side_is_untouched(
  after: Routing,
  before: Routing,
  origin: Int,
  reach: Reach,
  is_ahead: Bool,
  changed: [Size],
  others: [Size],
) {
  require after.has_only_changed(before, origin, changed)
  require before.are_links_of(origin, reach, is_ahead, changed),
    before.are_links_of(origin, reach, not is_ahead, others)
  claim every at in others {
    after.room[after.links[at].destination] == before.room[before.links[at].destination]
  }

  claim after.room_at(others) == before.room_at(others)
}

proof fn something_moves(
  after: Routing,
  between: Routing,
  before: Routing,
  origin: Int,
  reach: Reach,
  ahead: [Size],
  behind: [Size],
) {
  require 0 <= origin < before.unsent.size
  require before.are_links_of(origin, reach, true, ahead),
    before.are_links_of(origin, reach, false, behind)
  require between.has_only_changed(before, origin, behind),
    after.has_only_changed(between, origin, ahead)
  require between.unsent[origin]
    == before.unsent[origin] + min(before.room_at(ahead), before.sent_on(behind))
  require after.unsent[origin] == max(between.unsent[origin] - before.room_at(ahead), 0)
  require before.room_at(ahead) > 0 or after.room == before.room
  require between.unsent[origin] == before.unsent[origin]
    or any at in behind { after.room[after.links[at].destination] > 0 }
  claim after.has_advanced(before, origin, reach)

  prove if before.can_move(origin, reach) {
    before.unsent[origin] > 0 or before.sent_on(behind) > 0
  }
}

// Either more has been sent, or there's room ahead of one of the first `count` origins, which are
// still to move.
spec fn Routing.is_gaining_on(self, start: Routing, reach: Reach, count: Int) -> Bool {
  @has_limits_of(start)
    and 0 <= count <= reach.origins.size
    and (every i in 0..count { @can_move(reach.origins[i], reach) })
    and @unsent.sum() <= start.unsent.sum()
    and (@unsent.sum() < start.unsent.sum()
      or any zone in 0..@room.size { @room[zone] > 0 and reach.is_found_by(zone, count, @links) })
}

proof fn turn_keeps_gaining(
  after: Routing,
  before: Routing,
  start: Routing,
  reach: Reach,
  turn: Int,
) {
  require turn >= 0, before.is_gaining_on(start, reach, turn + 1), reach.is_sound(start.unsent.size)
  require reach.are_found_in_turn(reach.origins.size, start.links)
  require after.has_advanced(before, reach.origins[turn], reach)
  claim after.is_gaining_on(start, reach, turn)

  origin = reach.origins[turn]
  prove after.unsent == before.unsent.with_item_at(origin, after.unsent[origin])
}
