part of routing

// Each zone's list has the links, of the first `count`, that have the zone at this end.
spec fn lists_links(
  lists: [List<Size>],
  end: End,
  links: [Link],
  count: Int,
  zone_count: Int,
) -> Bool {
  lists.size == zone_count
    and count <= links.size
    and are_within(links, zone_count)
    and (every zone in 0..zone_count {
      lists[zone].all_distinct(at => at)
        and every at in lists[zone] { at < count and links[at].zone_at(end) == zone }
    })
    and every at in 0..count {
      any listed in lists[links[at].zone_at(end)] { listed == at }
    }
}

spec fn Index.is_of(self, links: [Link], zone_count: Int) -> Bool {
  lists_links(@outgoing, :origin, links, links.size, zone_count)
    and lists_links(@incoming, :destination, links, links.size, zone_count)
}

// The list of origins has just those that have a depth, once each, and is longer than any depth.
pub spec fn Reach.is_sound(self, zone_count: Int) -> Bool {
  @origin_depth.size == zone_count
    and @destination_depth.size == zone_count
    and @origins.all_distinct(origin => origin)
    and (every origin in @origins { @has(:origin, origin) })
    and (every depth in @origin_depth {
      if depth is some(known) { known < @origins.size }
    })
    and every zone in 0..zone_count {
      if @has(:origin, zone) {
        any origin in @origins { origin == zone }
      }
    }
}

proof fn origins_are_few(reach: Reach, zone_count: Int) {
  require reach.is_sound(zone_count)
  claim reach.origins.size <= zone_count

  pigeonhole_in_range(reach.origins, origin => origin, 0, zone_count)
}

spec fn Reach.has_unsent(self, unsent: [Amount]) -> Bool {
  every zone in 0..unsent.size {
    if unsent[zone] > 0 { @has(:origin, zone) }
  }
}

spec fn Reach.has_senders(self, flows: [LinkFlow]) -> Bool {
  every flow in flows {
    if flow.amount > 0 and @has(:destination, flow.link.destination) {
      @has(:origin, flow.link.origin)
    }
  }
}

spec fn Reach.has_destinations_of(self, origin: Int, links: [Link]) -> Bool {
  every link in links {
    if link.origin == origin { @has(:destination, link.destination) }
  }
}

spec fn Reach.extends(self, earlier: Reach) -> Bool {
  earlier.origins.is_prefix_of(@origins)
    and @origin_depth.size == earlier.origin_depth.size
    and @destination_depth.size == earlier.destination_depth.size
    and (every zone, depth in earlier.origin_depth {
      depth is none or @origin_depth[zone] == depth
    })
    and every zone, depth in earlier.destination_depth {
      depth is none or @destination_depth[zone] == depth
    }
}

// What's left of a routing without the zones in a region.
pub spec fn Routing.beyond(self, region: Region) -> Routing {
  require @is_confined_to(region)
  claim result.links == @links.filter(link => not region.has(:destination, link.destination))

  flows = @flows.filter(flow => not region.has(:destination, flow.link.destination))
  prove @links == @flows.map(flow => flow.link)
  prove flows.map(flow => flow.link)
    == @links.filter(link => not region.has(:destination, link.destination))
  prove every zone in 0..@room.size {
    through(flows, :origin, zone)
        == (if region.has(:origin, zone) { 0 } else { through(@flows, :origin, zone) })
      and through(flows, :destination, zone)
        == if region.has(:destination, zone) { 0 } else { through(@flows, :destination, zone) }
  }

  Routing {
    flows,
    unsent: region.cleared(:origin, @unsent),
    room: region.cleared(:destination, @room),
    links: proof_only(flows.map(flow => flow.link)),
    supply: proof_only(region.cleared(:origin, @supply)),
    first_room: proof_only(region.cleared(:destination, @first_room)),
  }
}
