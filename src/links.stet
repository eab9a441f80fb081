// Links between zones, which are known here by their positions in a list.

import ./zones { Amount }

// A way that traffic may go.
pub data Link { origin: Size, destination: Size }

pub fn Link.reversed(self) -> Link { Link { origin: @destination, destination: @origin } }

// An amount of traffic on a link.
pub data LinkFlow { link: Link, amount: Amount }

// One end of a link. It lets a function or a lemma serve origins and destinations both.
pub type End = origin | destination

// Some of the zones. For each zone, it says whether that's inside as an origin, and whether it's
// inside as a destination.
pub data Region { origins: List<Bool>, destinations: List<Bool> }

// The rest is for claims.

pub spec fn Region.has(self, end: End, zone: Int) -> Bool {
  if end is :origin {
    0 <= zone < @origins.size and @origins[zone]
  } else {
    0 <= zone < @destinations.size and @destinations[zone]
  }
}

// The amounts, but for those of the zones in the region.
pub spec fn Region.cleared(self, end: End, amounts: [Amount]) -> [Amount] {
  claim result.size == amounts.size
  claim every zone in 0..amounts.size {
    result[zone] == if @has(end, zone) { 0 } else { amounts[zone] }
  }

  range_list(0, amounts.size)
    .map(zone => if @has(end, zone) { Amount(0) } else { amounts.get(zone) else 0 })
}

pub spec fn Link.zone_at(self, end: End) -> Int {
  if end is :origin { @origin } else { @destination }
}

pub spec fn are_within(links: [Link], zone_count: Int) -> Bool {
  every link in links { link.origin < zone_count and link.destination < zone_count }
}

pub spec fn are_distinct(links: [Link]) -> Bool { links.all_distinct(link => link) }

// How much a zone sends, or how much it receives.
pub spec fn through(flows: [LinkFlow], end: End, zone: Int) -> Int {
  claim result >= 0

  flows.sum(flow => if flow.link.zone_at(end) == zone { flow.amount } else { 0 })
}

// At one end, each zone's flows and what it has left add up to its limit.
pub spec fn adds_up_to_limits(
  flows: [LinkFlow],
  end: End,
  left: [Amount],
  limits: [Amount],
) -> Bool {
  left.size == limits.size
    and every zone in 0..limits.size { through(flows, end, zone) + left[zone] == limits[zone] }
}

pub spec fn total(flows: [LinkFlow]) -> Int { flows.sum(flow => flow.amount) }

// The flows only use these links, and no zone sends more than its need or gets more than its spare.
pub spec fn fits(flows: [LinkFlow], links: [Link], need: [Amount], spare: [Amount]) -> Bool {
  (every flow in flows { links.has(flow.link) })
    and (every zone in 0..need.size { through(flows, :origin, zone) <= need[zone] })
    and every zone in 0..spare.size { through(flows, :destination, zone) <= spare[zone] }
}
