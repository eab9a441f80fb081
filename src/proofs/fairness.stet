part of tier

// This shows that a tier's division is the fairest. Even shares plainly are. After a split, each
// side is fairest by itself, and what's left to show is that nobody in the crowd ends up ahead of
// anybody outside it. That's because the crowd stays at or under its even shares, and the rest at
// or over theirs.

spec fn is_linked(links: [Link], origin: Int) -> Bool {
  any link in links { link.origin == origin }
}

spec fn are_in_proportion(supply: [Amount], links: [Link], need: [Amount]) -> Bool {
  supply.size == need.size and every a in 0..need.size {
    every b in 0..need.size {
      if is_linked(links, a) and is_linked(links, b) {
        is_fair(supply[a], need[a], supply[b], need[b])
      }
    }
  }
}

spec fn fills(flows: [LinkFlow], links: [Link], spare: [Amount]) -> Bool {
  every link in links {
    link.destination < spare.size
      and through(flows, :destination, link.destination) == spare[link.destination]
  }
}

// The mirror image of `is_fairest`. Any way to fill the destinations that takes from one origin
// gives to another that's no worse off.
spec fn favors_nobody(flows: [LinkFlow], links: [Link], need: [Amount], spare: [Amount]) -> Bool {
  opaque

  every rival: Rival {
    every loser in 0..need.size {
      if fits(rival.flows, links, need, spare)
          and fills(rival.flows, links, spare)
          and has_less(rival.flows, flows, loser) {
        has_richer_gainer(flows, rival.flows, need, loser)
      }
    }
  }
}

spec fn has_richer_gainer(
  flows: [LinkFlow],
  rival: [LinkFlow],
  need: [Amount],
  loser: Int,
) -> Bool {
  any gainer in 0..need.size {
    has_less(flows, rival, gainer) and is_fair_to(flows, need, loser, gainer)
  }
}

proof fn find_loser(
  flows: [LinkFlow],
  other: [LinkFlow],
  links: [Link],
  need: [Amount],
  spare: [Amount],
  gainer: Int,
) {
  require is_fairest(flows, links, need, spare), fits(other, links, need, spare)
  require 0 <= gainer < need.size, has_less(flows, other, gainer)
  claim has_poorer_loser(flows, other, need, gainer)
}

proof fn find_gainer(
  flows: [LinkFlow],
  other: [LinkFlow],
  links: [Link],
  need: [Amount],
  spare: [Amount],
  loser: Int,
) {
  require favors_nobody(flows, links, need, spare),
    fits(other, links, need, spare),
    fills(other, links, spare)
  require 0 <= loser < need.size, has_less(other, flows, loser)
  claim has_richer_gainer(flows, other, need, loser)
}

proof fn senders_are_linked(flows: [LinkFlow], links: [Link]) {
  require every flow in flows { links.has(flow.link) }
  claim every origin: Size {
    through(flows, :origin, origin) == 0 or is_linked(links, origin)
  }
}

// Fairness carries through a third origin, if that has a unit more in the second comparison.
proof fn fairness_chains(a: Int, a_need: Int, low: Int, high: Int, need: Int, b: Int, b_need: Int) {
  require a_need >= 0, b_need >= 0, need > 0, low < high
  require is_fair(a, a_need, low, need), is_fair(high, need, b, b_need)
  claim is_fair(a, a_need, b, b_need)
}

proof fn gap_is_in_total(low: [LinkFlow], high: [LinkFlow], zone: Int, count: Int) {
  require count >= 0, every each in 0..count { not has_less(high, low, each) }
  claim total_below(high, :origin, count) - total_below(low, :origin, count)
    >= if 0 <= zone < count {
      through(high, :origin, zone) - through(low, :origin, zone)
    } else {
      0
    }

  decreases count

  if count > 0 {
    gap_is_in_total(low, high, zone, count - 1)
    prove total_below(low, :origin, count)
      == total_below(low, :origin, count - 1) + through(low, :origin, count - 1)
  }
}

// If the total doesn't grow, then one origin's gain is another's loss.
proof fn someone_loses(before: [LinkFlow], after: [LinkFlow], gainer: Int, count: Int) {
  require every flow in before { flow.link.origin < count }
  require every flow in after { flow.link.origin < count }
  require total(after) <= total(before), 0 <= gainer < count, has_less(before, after, gainer)
  claim any loser in 0..count { has_less(after, before, loser) }

  if every each in 0..count { not has_less(after, before, each) } {
    gap_is_in_total(before, after, gainer, count)
  }
}

proof fn even_shares_are_fairest(
  routing: Routing,
  crowded: Region,
  links: [Link],
  need: [Amount],
  spare: [Amount],
) {
  require is_attempt(routing, crowded, links, need, spare),
    every unsent in routing.unsent { unsent == 0 }
  require fits(routing.flows, links, need, spare), is_maximum(routing.flows, links, need, spare)
  claim is_fairest(routing.flows, links, need, spare)
    and favors_nobody(routing.flows, links, need, spare)

  flows = routing.flows
  senders_are_linked(flows, links)

  prove every rival: Rival {
    every gainer in 0..need.size {
      if fits(rival.flows, links, need, spare) and has_less(flows, rival.flows, gainer) {
        has_poorer_loser(flows, rival.flows, need, gainer)
      }
    }
  } by {
    senders_are_linked(rival.flows, links)
    someone_loses(flows, rival.flows, gainer, need.size)
  }

  prove every rival: Rival {
    every loser in 0..need.size {
      if fits(rival.flows, links, need, spare)
          and fills(rival.flows, links, spare)
          and has_less(rival.flows, flows, loser) {
        has_richer_gainer(flows, rival.flows, need, loser)
      }
    }
  } by {
    senders_are_linked(rival.flows, links)
    full_side_is_best(flows, rival.flows, links, spare, :destination, crowded, true)
    full_side_is_best(flows, rival.flows, links, spare, :destination, crowded, false)
    sides_add_up(flows, :destination, crowded)
    someone_loses(rival.flows, flows, loser, need.size)
  }
}

// An attempt that failed, and the best division of each of its sides.
spec data Split {
  routing: Routing,
  crowded: Region,
  links: List<Link>,
  need: List<Amount>,
  spare: List<Amount>,
  inside: List<Link>,
  outside: List<Link>,
  inner: List<LinkFlow>,
  outer: List<LinkFlow>,
}

spec fn Split.is_sound(self) -> Bool {
  is_attempt(@routing, @crowded, @links, @need, @spare)
    and is_split(@crowded, @links, @inside, @outside)
    and is_best(@inner, @inside, @need, @spare)
    and is_best(@outer, @outside, @need, @spare)
}

// The flows on the links inside the crowd, or on those outside it.
spec fn Split.part(self, flows: [LinkFlow], is_in: Bool) -> [LinkFlow] {
  flows.filter(
    flow => @crowded.has(:origin, flow.link.origin) == is_in
      and @crowded.has(:destination, flow.link.destination) == is_in
  )
}

// Nothing goes from outside into the crowd.
spec fn Split.is_respected_by(self, flows: [LinkFlow]) -> Bool {
  every flow in flows {
    flow.amount == 0
      or @crowded.has(:origin, flow.link.origin)
        == @crowded.has(:destination, flow.link.destination)
  }
}

// Taking a part leaves these zones' totals as they were.
spec fn Split.keeps_totals(self, flows: [LinkFlow], end: End, is_in: Bool) -> Bool {
  every zone in 0..@need.size {
    if @crowded.has(end, zone) == is_in {
      through(@part(flows, is_in), end, zone) == through(flows, end, zone)
    }
  }
}

proof fn parts_are_rivals(split: Split, flows: [LinkFlow]) {
  require split.is_sound(), fits(flows, split.links, split.need, split.spare)
  claim fits(split.part(flows, true), split.inside, split.need, split.spare)
  claim fits(split.part(flows, false), split.outside, split.need, split.spare)
  claim split.keeps_totals(flows, :origin, true) and split.keeps_totals(flows, :destination, false)
  claim if split.is_respected_by(flows) {
    split.keeps_totals(flows, :origin, false) and split.keeps_totals(flows, :destination, true)
  }

  claim every zone in 0..split.need.size {
    not has_less(flows, split.part(flows, false), zone)
      and through(split.part(flows, not split.crowded.has(:origin, zone)), :origin, zone) == 0
  }

  prove every flow in flows {
    if split.crowded.has(:origin, flow.link.origin) {
      split.crowded.has(:destination, flow.link.destination)
    }
  }
}

// Each origin has all that it sends on one side.
proof fn sides_are_apart(split: Split) {
  require split.is_sound()
  claim every zone in 0..split.need.size {
    through(split.inner + split.outer, :origin, zone)
        == through(split.inner, :origin, zone) + through(split.outer, :origin, zone)
      and through(
        if split.crowded.has(:origin, zone) { split.outer } else { split.inner },
        :origin,
        zone,
      ) == 0
      and (through(split.inner + split.outer, :origin, zone) == 0 or is_linked(split.links, zone))
  }

  claim every flow in split.inner {
    split.links.has(flow.link) and split.crowded.has(:origin, flow.link.origin)
  }

  claim every flow in split.outer {
    split.links.has(flow.link)
      and not split.crowded.has(:origin, flow.link.origin)
      and not split.crowded.has(:destination, flow.link.destination)
  }

  prove every flow in split.outer {
    split.links.has(flow.link) and not split.crowded.has(:origin, flow.link.origin)
  }

  senders_are_linked(split.inner + split.outer, split.links)
}

proof fn attempt_is_a_rival(split: Split) {
  require split.is_sound()
  claim fits(split.part(split.routing.flows, true), split.inside, split.need, split.spare)
  claim fits(split.part(split.routing.flows, false), split.outside, split.need, split.spare)
  claim every zone in 0..split.need.size {
    through(split.part(split.routing.flows, true), :origin, zone) <= split.routing.supply[zone]
      and through(split.part(split.routing.flows, false), :origin, zone)
        == if split.crowded.has(:origin, zone) { 0 } else { split.routing.supply[zone] }
  }

  claim is_at_limit(split.routing.supply, :origin, split.links, split.need)
    or fills(split.part(split.routing.flows, true), split.inside, split.spare)

  attempt_fits(split.routing, split.crowded, split.links, split.need, split.spare)
  prove split.is_respected_by(split.routing.flows)
  parts_are_rivals(split, split.routing.flows)
}

// An origin in the crowd has no more than its share beside anyone's even share.
proof fn crowd_is_under_even(split: Split, origin: Int, other: Int) {
  require split.is_sound(), 0 <= origin < split.need.size, 0 <= other < split.need.size
  require is_linked(split.links, origin), is_linked(split.links, other)
  claim is_fair(
    through(split.inner, :origin, origin),
    split.need[origin],
    split.routing.supply[other],
    split.need[other],
  )

  need = split.need
  supply = split.routing.supply
  got = through(split.inner, :origin, origin)
  tried = split.part(split.routing.flows, true)
  if got > supply[origin] {
    attempt_is_a_rival(split)
    find_gainer(split.inner, tried, split.inside, need, split.spare, origin)
    prove every gainer in 0..need.size {
      if has_less(split.inner, tried, gainer) and is_fair_to(split.inner, need, origin, gainer) {
        is_fair(got, need[origin], supply[other], need[other])
      }
    } by {
      prove supply[gainer] > 0 and is_linked(split.links, gainer)
    }
  }
}

proof fn crowd_is_not_ahead(split: Split, origin: Int, other: Int) {
  require split.is_sound(), 0 <= origin < split.need.size, 0 <= other < split.need.size
  require is_linked(split.links, origin), is_linked(split.links, other)
  require split.crowded.has(:origin, origin), not split.crowded.has(:origin, other)
  claim is_fair_to(split.inner + split.outer, split.need, origin, other)

  need = split.need
  supply = split.routing.supply
  got = through(split.inner, :origin, origin)
  other_got = through(split.outer, :origin, other)
  tried = split.part(split.routing.flows, false)
  sides_are_apart(split)
  if other_got >= supply[other] {
    crowd_is_under_even(split, origin, other)
  } else {
    attempt_is_a_rival(split)
    find_loser(split.outer, tried, split.outside, need, split.spare, other)
    prove every loser in 0..need.size {
      if has_less(tried, split.outer, loser) and is_fair_to(split.outer, need, loser, other) {
        is_fair(got, need[origin], other_got, need[other])
      }
    } by {
      // The loser has more than its even share, and the crowd is behind even that.
      crowd_is_under_even(split, origin, loser)
      fairness_chains(
        got,
        need[origin],
        supply[loser],
        through(split.outer, :origin, loser),
        need[loser],
        other_got,
        need[other],
      )
    }
  }
}

// If the even shares were all of the need, the origins outside get theirs.
proof fn outside_is_served(split: Split, origin: Int) {
  require split.is_sound(), is_at_limit(split.routing.supply, :origin, split.links, split.need)
  require 0 <= origin < split.need.size,
    is_linked(split.links, origin),
    not split.crowded.has(:origin, origin)
  claim through(split.outer, :origin, origin) == split.need[origin]

  if through(split.outer, :origin, origin) < split.need[origin] {
    tried = split.part(split.routing.flows, false)
    attempt_is_a_rival(split)
    sides_are_apart(split)
    find_loser(split.outer, tried, split.outside, split.need, split.spare, origin)
    prove every loser in 0..split.need.size { not has_less(tried, split.outer, loser) }
  }
}

// If the crowd's destinations only get what its origins send, then nothing comes from outside.
proof fn nothing_crosses(split: Split, flows: [LinkFlow]) {
  require split.is_sound(), every flow in flows { split.links.has(flow.link) }
  require side(flows, :destination, split.crowded, true)
    <= side(flows, :origin, split.crowded, true)
  claim split.is_respected_by(flows)
}

// If the crowd fills its destinations, then a rival that takes nothing from it can't send there
// from outside.
proof fn crowd_keeps_its_destinations(split: Split, rival: [LinkFlow]) {
  require split.is_sound(), fits(rival, split.links, split.need, split.spare)
  require is_at_limit(split.routing.first_room, :destination, split.links, split.spare)
  require every zone in 0..split.need.size {
    if split.crowded.has(:origin, zone) { not has_less(rival, split.inner, zone) }
  }

  claim split.is_respected_by(rival)

  tried = split.routing.flows
  crowded = split.crowded
  sides_are_apart(split)
  attempt_fits(split.routing, crowded, split.links, split.need, split.spare)
  sides_compare_below(split.inner, rival, :origin, crowded, true, split.need.size)
  prove total(split.inner) <= side(rival, :origin, crowded, true)
  side_is_a_rival(
    tried, split.links, split.need, split.spare, :origin, crowded, true, split.inside, split.inner,
  )
  full_side_is_best(rival, tried, split.links, split.spare, :destination, crowded, true)
  nothing_crosses(split, rival)
}

// If a rival fills the destinations outside, and gives no more to the origins there, they have
// nothing left for the crowd's.
proof fn outside_keeps_to_itself(split: Split, rival: [LinkFlow]) {
  require split.is_sound(),
    fits(rival, split.links, split.need, split.spare),
    fills(rival, split.links, split.spare)
  require every zone in 0..split.need.size {
    split.crowded.has(:origin, zone) or not has_less(split.outer, rival, zone)
  }

  claim split.is_respected_by(rival)

  crowded = split.crowded
  sides_are_apart(split)
  sides_compare_below(rival, split.outer, :origin, crowded, false, split.need.size)
  prove side(rival, :origin, crowded, false) <= side(split.outer, :origin, crowded, false)
  full_side_is_best(split.outer, rival, split.links, split.spare, :destination, crowded, false)
  sides_add_up(rival, :origin, crowded)
  nothing_crosses(split, rival)
}

proof fn gain_has_a_loser(split: Split, rival: [LinkFlow], gainer: Int) {
  require split.is_sound(), fits(rival, split.links, split.need, split.spare)
  require 0 <= gainer < split.need.size, has_less(split.inner + split.outer, rival, gainer)
  claim has_poorer_loser(split.inner + split.outer, rival, split.need, gainer)

  need = split.need
  sides_are_apart(split)
  parts_are_rivals(split, rival)
  senders_are_linked(rival, split.links)
  if split.crowded.has(:origin, gainer) {
    find_loser(split.inner, split.part(rival, true), split.inside, need, split.spare, gainer)
  } else if is_at_limit(split.routing.supply, :origin, split.links, need) {
    outside_is_served(split, gainer)
  } else if range_list(0, need.size).first_where(
    zone => split.crowded.has(:origin, zone) and has_less(rival, split.inner, zone)
  ) is some(loser) {
    crowd_is_not_ahead(split, loser, gainer)
  } else {
    crowd_keeps_its_destinations(split, rival)
    find_loser(split.outer, split.part(rival, false), split.outside, need, split.spare, gainer)
  }
}

proof fn loss_has_a_gainer(split: Split, rival: [LinkFlow], loser: Int) {
  require split.is_sound(),
    fits(rival, split.links, split.need, split.spare),
    fills(rival, split.links, split.spare)
  require 0 <= loser < split.need.size, has_less(rival, split.inner + split.outer, loser)
  claim has_richer_gainer(split.inner + split.outer, rival, split.need, loser)

  need = split.need
  sides_are_apart(split)
  parts_are_rivals(split, rival)
  senders_are_linked(rival, split.links)
  if not split.crowded.has(:origin, loser) {
    find_gainer(split.outer, split.part(rival, false), split.outside, need, split.spare, loser)
  } else if range_list(0, need.size).first_where(
    zone => not split.crowded.has(:origin, zone) and has_less(split.outer, rival, zone)
  ) is some(gainer) {
    crowd_is_not_ahead(split, loser, gainer)
  } else {
    outside_keeps_to_itself(split, rival)
    find_gainer(split.inner, split.part(rival, true), split.inside, need, split.spare, loser)
  }
}

proof fn parts_are_fairest(split: Split) {
  require split.is_sound()
  claim is_fairest(split.inner + split.outer, split.links, split.need, split.spare)
  claim favors_nobody(split.inner + split.outer, split.links, split.need, split.spare)

  flows = split.inner + split.outer
  prove every rival: Rival {
    every gainer in 0..split.need.size {
      if fits(rival.flows, split.links, split.need, split.spare)
          and has_less(flows, rival.flows, gainer) {
        has_poorer_loser(flows, rival.flows, split.need, gainer)
      }
    }
  } by {
    gain_has_a_loser(split, rival.flows, gainer)
  }

  prove every rival: Rival {
    every loser in 0..split.need.size {
      if fits(rival.flows, split.links, split.need, split.spare)
          and fills(rival.flows, split.links, split.spare)
          and has_less(rival.flows, flows, loser) {
        has_richer_gainer(flows, rival.flows, split.need, loser)
      }
    }
  } by {
    loss_has_a_gainer(split, rival.flows, loser)
  }
}

// Handing one unit of a flow to another origin that could use its destination makes a rival.
proof fn unit_is_fairly_held(
  flows: [LinkFlow],
  links: [Link],
  need: [Amount],
  spare: [Amount],
  at: Int,
  link: Link,
) {
  require is_tier(links, need, spare),
    fits(flows, links, need, spare),
    is_fairest(flows, links, need, spare)
  require 0 <= at < flows.size, flows[at].amount > 0
  require links.has(link), link.destination == flows[at].link.destination
  claim is_fair_to(flows, need, flows[at].link.origin, link.origin)

  holder = flows[at].link.origin
  got = through(flows, :origin, link.origin)
  if holder != link.origin and got < need[link.origin] {
    rival = flows.with_item_at(at, LinkFlow { link: flows[at].link, amount: flows[at].amount - 1 })
      + [LinkFlow { link, amount: 1 }]

    find_loser(flows, rival, links, need, spare, link.origin)
  }
}

proof fn fairest_is_shared_by_need(
  flows: [LinkFlow],
  links: [Link],
  need: [Amount],
  spare: [Amount],
) {
  require is_tier(links, need, spare),
    fits(flows, links, need, spare),
    is_fairest(flows, links, need, spare)
  claim is_shared_by_need(flows, links, need)

  prove every at in 0..flows.size {
    every link in links {
      if flows[at].amount > 0 and link.destination == flows[at].link.destination {
        is_fair_to(flows, need, flows[at].link.origin, link.origin)
      }
    }
  } by {
    unit_is_fairly_held(flows, links, need, spare, at, link)
  }
}
