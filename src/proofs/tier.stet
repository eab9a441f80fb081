part of tier

// Only linked zones have a share, and none is over its limit.
spec fn is_capped(shares: [Amount], end: End, links: [Link], limits: [Amount]) -> Bool {
  shares.size == limits.size and every zone in 0..shares.size {
    shares[zone] <= limits[zone]
      and (shares[zone] == 0 or any link in links { link.zone_at(end) == zone })
  }
}

spec fn is_at_limit(shares: [Amount], end: End, links: [Link], limits: [Amount]) -> Bool {
  every link in links {
    shares.get(link.zone_at(end)) == limits.get(link.zone_at(end))
  }
}

spec fn are_even_shares(
  supply: [Amount],
  room: [Amount],
  links: [Link],
  need: [Amount],
  spare: [Amount],
) -> Bool {
  is_capped(supply, :origin, links, need)
    and is_capped(room, :destination, links, spare)
    and are_in_proportion(supply, links, need)
    and (is_at_limit(supply, :origin, links, need) or is_at_limit(room, :destination, links, spare))
}

// What's known once the even shares have been routed as far as they go.
spec fn is_attempt(
  routing: Routing,
  crowded: Region,
  links: [Link],
  need: [Amount],
  spare: [Amount],
) -> Bool {
  is_tier(links, need, spare)
    and routing.links == links
    and are_even_shares(routing.supply, routing.first_room, links, need, spare)
    and routing.is_stuck_in(crowded)
}

spec fn is_split(crowded: Region, links: [Link], inside: [Link], outside: [Link]) -> Bool {
  inside == links.filter(link => crowded.has(:origin, link.origin))
    and outside == links.filter(link => not crowded.has(:destination, link.destination))
}

// The total of the flows whose zone at one end is in the region, or of those where it isn't.
spec fn side(flows: [LinkFlow], end: End, region: Region, is_in: Bool) -> Int {
  flows.sum(flow => if region.has(end, flow.link.zone_at(end)) == is_in { flow.amount } else { 0 })
}

spec fn side_below(flows: [LinkFlow], end: End, region: Region, is_in: Bool, count: Int) -> Int {
  flows.sum(
    flow => if flow.link.zone_at(end) < count and region.has(end, flow.link.zone_at(end)) == is_in {
      flow.amount
    } else {
      0
    }
  )
}

proof fn side_grows(flows: [LinkFlow], end: End, region: Region, is_in: Bool, zone: Int) {
  claim side_below(flows, end, region, is_in, zone + 1)
    == side_below(flows, end, region, is_in, zone)
      + if region.has(end, zone) == is_in { through(flows, end, zone) } else { 0 }
}

proof fn sides_compare_below(
  low: [LinkFlow],
  high: [LinkFlow],
  end: End,
  region: Region,
  is_in: Bool,
  count: Int,
) {
  require count >= 0
  require every zone in 0..count {
    if region.has(end, zone) == is_in { through(low, end, zone) <= through(high, end, zone) }
  }

  claim side_below(low, end, region, is_in, count) <= side_below(high, end, region, is_in, count)
  decreases count

  if count > 0 {
    sides_compare_below(low, high, end, region, is_in, count - 1)
    side_grows(low, end, region, is_in, count - 1)
  }
}

// If the attempt takes every linked zone on one side to its limit, no rival does more on that side.
proof fn full_side_is_best(
  rival: [LinkFlow],
  flows: [LinkFlow],
  links: [Link],
  limits: [Amount],
  end: End,
  region: Region,
  is_in: Bool,
) {
  require are_within(links, limits.size)
  require every flow in rival { links.has(flow.link) }
  require every flow in flows { links.has(flow.link) }
  require every zone in 0..limits.size { through(rival, end, zone) <= limits[zone] }
  require every link in links {
    if region.has(end, link.zone_at(end)) == is_in {
      through(flows, end, link.zone_at(end)) == limits[link.zone_at(end)]
    }
  }

  claim side(rival, end, region, is_in) <= side(flows, end, region, is_in)

  sides_compare_below(rival, flows, end, region, is_in, limits.size)
}

proof fn sides_add_up(flows: [LinkFlow], end: End, region: Region) {
  claim total(flows) == side(flows, end, region, true) + side(flows, end, region, false)
}

spec fn total_below(flows: [LinkFlow], end: End, count: Int) -> Int {
  flows.sum(flow => if flow.link.zone_at(end) < count { flow.amount } else { 0 })
}

proof fn zones_add_up(flows: [LinkFlow], end: End, left: [Amount], limits: [Amount], count: Int) {
  require adds_up_to_limits(flows, end, left, limits), 0 <= count <= limits.size
  claim total_below(flows, end, count) + left[..count].sum() == limits[..count].sum()
  decreases count

  if count > 0 { zones_add_up(flows, end, left, limits, count - 1) }
}

proof fn attempt_fits(
  routing: Routing,
  crowded: Region,
  links: [Link],
  need: [Amount],
  spare: [Amount],
) {
  require is_attempt(routing, crowded, links, need, spare)
  claim fits(routing.flows, links, need, spare)
  claim routing.supply.sum() - routing.unsent.sum() == routing.first_room.sum() - routing.room.sum()

  zones_add_up(routing.flows, :origin, routing.unsent, routing.supply, need.size)
  zones_add_up(routing.flows, :destination, routing.room, routing.first_room, need.size)
}

// If every origin has sent its share, then every destination has got its own.
proof fn even_shares_are_best(
  routing: Routing,
  crowded: Region,
  links: [Link],
  need: [Amount],
  spare: [Amount],
) {
  require is_attempt(routing, crowded, links, need, spare),
    every unsent in routing.unsent { unsent == 0 }
  require routing.supply.sum() == routing.first_room.sum()
  claim fits(routing.flows, links, need, spare) and is_maximum(routing.flows, links, need, spare)

  attempt_fits(routing, crowded, links, need, spare)
  prove routing.room.sum() == 0
  prove every rival: Rival {
    if fits(rival.flows, links, need, spare) { total(rival.flows) <= total(routing.flows) }
  } by {
    if is_at_limit(routing.supply, :origin, links, need) {
      full_side_is_best(rival.flows, routing.flows, links, need, :origin, crowded, true)
      full_side_is_best(rival.flows, routing.flows, links, need, :origin, crowded, false)
      sides_add_up(rival.flows, :origin, crowded)
    } else {
      full_side_is_best(rival.flows, routing.flows, links, spare, :destination, crowded, true)
      full_side_is_best(rival.flows, routing.flows, links, spare, :destination, crowded, false)
      sides_add_up(rival.flows, :destination, crowded)
    }
  }
}

// An origin with something unsent has a link inside. There's as much room left, and that's outside.
proof fn split_is_proper(
  routing: Routing,
  crowded: Region,
  links: [Link],
  need: [Amount],
  spare: [Amount],
  inside: [Link],
  outside: [Link],
) {
  require is_attempt(routing, crowded, links, need, spare),
    is_split(crowded, links, inside, outside)
  require routing.supply.sum() == routing.first_room.sum(),
    any unsent in routing.unsent { unsent > 0 }
  claim inside.size > 0 and outside.size > 0 and inside.size + outside.size <= links.size
  claim is_tier(inside, need, spare) and is_tier(outside, need, spare)

  attempt_fits(routing, crowded, links, need, spare)
  prove routing.room.sum() > 0
  prove any room in routing.room { room > 0 }
  if routing.unsent.find_where(unsent => unsent > 0) is some(zone) {
    prove routing.supply[zone] > 0
    prove any link in links { crowded.has(:destination, link.destination) }
  }

  if routing.room.find_where(room => room > 0) is some(zone) {
    prove routing.first_room[zone] > 0
    prove any link in links { not crowded.has(:origin, link.origin) }
  }
}

// No zone is on both sides, so neither side uses up what the other was given.
proof fn parts_fit(
  routing: Routing,
  crowded: Region,
  links: [Link],
  need: [Amount],
  spare: [Amount],
  inside: [Link],
  outside: [Link],
  inner: [LinkFlow],
  outer: [LinkFlow],
) {
  require is_attempt(routing, crowded, links, need, spare),
    is_split(crowded, links, inside, outside)
  require fits(inner, inside, need, spare), fits(outer, outside, need, spare)
  require inner.all_distinct(flow => flow.link), outer.all_distinct(flow => flow.link)
  claim fits(inner + outer, links, need, spare) and (inner + outer).all_distinct(flow => flow.link)

  prove every flow in inner {
    links.has(flow.link)
      and crowded.has(:origin, flow.link.origin)
      and crowded.has(:destination, flow.link.destination)
  }

  prove every flow in outer {
    links.has(flow.link)
      and not crowded.has(:origin, flow.link.origin)
      and not crowded.has(:destination, flow.link.destination)
  }
}

// Some of a list's flows, taken alone, are a rival to the best division of their links.
proof fn side_is_a_rival(
  flows: [LinkFlow],
  links: [Link],
  need: [Amount],
  spare: [Amount],
  end: End,
  region: Region,
  is_in: Bool,
  part_links: [Link],
  best: [LinkFlow],
) {
  require fits(flows, links, need, spare), is_maximum(best, part_links, need, spare)
  require every link in links {
    if region.has(end, link.zone_at(end)) == is_in { part_links.has(link) }
  }

  claim side(flows, end, region, is_in) <= total(best)

  rival = Rival { flows: flows.filter(flow => region.has(end, flow.link.zone_at(end)) == is_in) }

  prove fits(rival.flows, part_links, need, spare)
}

// The links that were dropped go from outside into the crowd, and nothing is lost with them. Either
// the origins outside can all be served out there, or the crowd can fill its destinations by
// itself.
proof fn parts_are_best(
  routing: Routing,
  crowded: Region,
  links: [Link],
  need: [Amount],
  spare: [Amount],
  inside: [Link],
  outside: [Link],
  inner: [LinkFlow],
  outer: [LinkFlow],
) {
  require is_attempt(routing, crowded, links, need, spare),
    is_split(crowded, links, inside, outside)
  require is_maximum(inner, inside, need, spare), is_maximum(outer, outside, need, spare)
  claim is_maximum(inner + outer, links, need, spare)

  side_is_a_rival(routing.flows, links, need, spare, :origin, crowded, true, inside, inner)
  side_is_a_rival(routing.flows, links, need, spare, :destination, crowded, false, outside, outer)

  prove side(routing.flows, :origin, crowded, true)
    == side(routing.flows, :destination, crowded, true)
  prove side(routing.flows, :origin, crowded, false)
    == side(routing.flows, :destination, crowded, false)
  prove every rival: Rival {
    if fits(rival.flows, links, need, spare) { total(rival.flows) <= total(inner) + total(outer) }
  } by {
    if is_at_limit(routing.supply, :origin, links, need) {
      side_is_a_rival(rival.flows, links, need, spare, :origin, crowded, true, inside, inner)
      full_side_is_best(rival.flows, routing.flows, links, need, :origin, crowded, false)
    } else {
      side_is_a_rival(rival.flows, links, need, spare, :destination, crowded, false, outside, outer)
      full_side_is_best(rival.flows, routing.flows, links, spare, :destination, crowded, true)
      sides_add_up(rival.flows, :destination, crowded)
    }
  }
}

spec fn links_of(groups: [Group]) -> [List<Link>] { groups.map(group => group.links) }

// A group of n links can be split at most n - 1 times, and each split adds three groups.
spec fn most_attempts(groups: [List<Link>]) -> Int {
  groups.sum(group => max(4 * group.size - 3, 1))
}

// What's shown of each group's flows, and so of the whole.
spec fn is_best(flows: [LinkFlow], links: [Link], need: [Amount], spare: [Amount]) -> Bool {
  fits(flows, links, need, spare)
    and flows.all_distinct(flow => flow.link)
    and is_maximum(flows, links, need, spare)
    and is_fairest(flows, links, need, spare)
    and favors_nobody(flows, links, need, spare)
}

// A division for each group that's waiting.
spec data Answers { parts: List<Rival> }

spec fn Answers.are_best(self, groups: [List<Link>], need: [Amount], spare: [Amount]) -> Bool {
  @parts.size == groups.size
    and every at in 0..groups.size { is_best(@parts[at].flows, groups[at], need, spare) }
}

// The last group is divided first.
spec fn joined(parts: [Rival]) -> [LinkFlow] {
  last = parts.last() else return []
  last.flows + joined(parts[..parts.size - 1])
}

// The whole will be divided best if each of the waiting groups is.
spec fn leads_to_best(
  done: [LinkFlow],
  groups: [List<Link>],
  links: [Link],
  need: [Amount],
  spare: [Amount],
) -> Bool {
  every answers: Answers {
    if answers.are_best(groups, need, spare) {
      is_best(done + joined(answers.parts), links, need, spare)
    }
  }
}

proof fn whole_is_waiting(links: [Link], need: [Amount], spare: [Amount]) {
  claim leads_to_best([], [links], links, need, spare)
}

proof fn nothing_is_waiting(
  done: [LinkFlow],
  groups: [List<Link>],
  links: [Link],
  need: [Amount],
  spare: [Amount],
) {
  require groups.size == 0, leads_to_best(done, groups, links, need, spare)
  claim is_best(done, links, need, spare)

  answers = Answers { parts: [] }
  prove answers.are_best(groups, need, spare) and done + joined(answers.parts) == done
}

proof fn group_is_done(
  done: [LinkFlow],
  groups: [List<Link>],
  flows: [LinkFlow],
  links: [Link],
  need: [Amount],
  spare: [Amount],
) {
  require groups.size > 0, leads_to_best(done, groups, links, need, spare)
  require is_best(flows, groups[groups.size - 1], need, spare)
  claim leads_to_best(done + flows, groups[..groups.size - 1], links, need, spare)

  prove every answers: Answers {
    if answers.are_best(groups[..groups.size - 1], need, spare) {
      is_best(done + flows + joined(answers.parts), links, need, spare)
    }
  } by {
    more = Answers { parts: answers.parts + [Rival { flows }] }
    prove more.are_best(groups, need, spare)
    prove done + joined(more.parts) == done + flows + joined(answers.parts)
  }
}

proof fn group_is_split(
  done: [LinkFlow],
  groups: [List<Link>],
  routing: Routing,
  crowded: Region,
  inside: List<Link>,
  outside: List<Link>,
  links: [Link],
  need: [Amount],
  spare: [Amount],
) {
  require groups.size > 0, leads_to_best(done, groups, links, need, spare)
  require is_attempt(routing, crowded, groups[groups.size - 1], need, spare)
  require is_split(crowded, groups[groups.size - 1], inside, outside)
  claim leads_to_best(done, groups[..groups.size - 1] + [outside] + [inside], links, need, spare)

  last = groups.size - 1
  prove every answers: Answers {
    if answers.are_best(groups[..last] + [outside] + [inside], need, spare) {
      is_best(done + joined(answers.parts), links, need, spare)
    }
  } by {
    inner = answers.parts[last + 1].flows
    outer = answers.parts[last].flows
    parts_fit(routing, crowded, groups[last], need, spare, inside, outside, inner, outer)
    parts_are_best(routing, crowded, groups[last], need, spare, inside, outside, inner, outer)
    parts_are_fairest(Split {
      routing,
      crowded,
      links: groups[last],
      need,
      spare,
      inside,
      outside,
      inner,
      outer,
    })

    group_is_done(done, groups, inner + outer, links, need, spare)

    fewer = Answers { parts: answers.parts[..last] }
    prove fewer.are_best(groups[..last], need, spare)
  }
}

proof fn nothing_is_best(need: [Amount], spare: [Amount]) { claim is_best([], [], need, spare) }

// Without the crowd, what's left of an attempt is an attempt too, where the tight zones are
// enclosed.
proof fn rest_is_an_attempt(
  routing: Routing,
  crowded: Region,
  tight: Region,
  rest: [Link],
  need: [Amount],
  spare: [Amount],
) {
  require is_attempt(routing, crowded, routing.links, need, spare)
  require routing.is_confined_to(tight), routing.is_full_in(tight)
  require rest == routing.links.filter(link => not crowded.has(:destination, link.destination))
  claim is_attempt(routing.beyond(crowded), tight, rest, need, spare)

  beyond = routing.beyond(crowded)
  prove is_tier(rest, need, spare)
  prove every link in rest {
    routing.links.has(link)
      and not crowded.has(:origin, link.origin)
      and not crowded.has(:destination, link.destination)
  }

  senders_are_linked(beyond.flows, rest)
  prove is_capped(beyond.supply, :origin, rest, need)
  prove are_in_proportion(beyond.supply, rest, need)
  prove are_even_shares(beyond.supply, beyond.first_room, rest, need, spare)
}

// No link is on both sides, since the region's origins are only linked to its own destinations.
proof fn split_adds_no_links(region: Region, links: [Link], inside: [Link], outside: [Link]) {
  require is_split(region, links, inside, outside)
  require every link in links {
    if region.has(:origin, link.origin) { region.has(:destination, link.destination) }
  }

  claim inside.size + outside.size <= links.size
}

proof fn rest_is_split(
  done: [LinkFlow],
  groups: [List<Link>],
  routing: Routing,
  crowded: Region,
  tight: Region,
  inside: List<Link>,
  rest: List<Link>,
  tight_links: List<Link>,
  loose_links: List<Link>,
  links: [Link],
  need: [Amount],
  spare: [Amount],
) {
  require is_attempt(routing, crowded, routing.links, need, spare)
  require routing.is_confined_to(tight), routing.is_full_in(tight)
  require is_split(crowded, routing.links, inside, rest),
    is_split(tight, rest, tight_links, loose_links)
  require leads_to_best(done, groups + [rest] + [inside], links, need, spare)
  claim leads_to_best(done, groups + [loose_links] + [tight_links] + [inside], links, need, spare)
  claim tight_links.size + loose_links.size <= rest.size
    and is_tier(tight_links, need, spare)
    and is_tier(loose_links, need, spare)

  rest_is_an_attempt(routing, crowded, tight, rest, need, spare)
  split_adds_no_links(tight, rest, tight_links, loose_links)
  last = groups.size
  prove every answers: Answers {
    if answers.are_best(groups + [loose_links] + [tight_links] + [inside], need, spare) {
      is_best(done + joined(answers.parts), links, need, spare)
    }
  } by {
    inner = answers.parts[last + 2].flows
    fewer = Answers { parts: answers.parts[..last + 2] }
    group_is_done(done, groups + [rest] + [inside], inner, links, need, spare)
    group_is_split(
      done + inner,
      groups + [rest],
      routing.beyond(crowded),
      tight,
      tight_links,
      loose_links,
      links,
      need,
      spare,
    )
    prove fewer.are_best(groups + [loose_links] + [tight_links], need, spare)
    prove done + inner + joined(fewer.parts) == done + joined(answers.parts)
  }
}

proof fn group_is_split_in_three(
  done: [LinkFlow],
  groups: [List<Link>],
  routing: Routing,
  crowded: Region,
  tight: Region,
  crowded_links: List<Link>,
  rest: List<Link>,
  tight_links: List<Link>,
  loose_links: List<Link>,
  links: [Link],
  need: [Amount],
  spare: [Amount],
) {
  require groups.size > 0, leads_to_best(done, groups, links, need, spare)
  require is_attempt(routing, crowded, groups[groups.size - 1], need, spare)
  require routing.is_confined_to(tight), routing.is_full_in(tight)
  require routing.supply.sum() == routing.first_room.sum(),
    any unsent in routing.unsent { unsent > 0 }
  require is_split(crowded, groups[groups.size - 1], crowded_links, rest)
  require is_split(tight, rest, tight_links, loose_links)
  claim leads_to_best(
    done,
    groups[..groups.size - 1] + [loose_links] + [tight_links] + [crowded_links],
    links,
    need,
    spare,
  )
  claim most_attempts(groups[..groups.size - 1] + [loose_links] + [tight_links] + [crowded_links])
    < most_attempts(groups)
  claim is_tier(crowded_links, need, spare)
    and is_tier(tight_links, need, spare)
    and is_tier(loose_links, need, spare)

  last = groups.size - 1
  split_is_proper(routing, crowded, groups[last], need, spare, crowded_links, rest)
  group_is_split(done, groups, routing, crowded, crowded_links, rest, links, need, spare)
  rest_is_split(
    done,
    groups[..last],
    routing,
    crowded,
    tight,
    crowded_links,
    rest,
    tight_links,
    loose_links,
    links,
    need,
    spare,
  )
}
