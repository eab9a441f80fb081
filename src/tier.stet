// Divides the spare capacity in one tier among the zones that need it.

part proofs/tier, proofs/fairness

import ./apportion { apportion, is_fair, sum_of }
import ./links {
  End, Link, LinkFlow, Region, adds_up_to_limits, are_distinct, are_within, fits, through, total,
}
import ./routing { Reach, Routing, route }
import ./zones { Amount }

must only panic explicitly

// Some links that are waiting to be divided, and any amounts that their routing can start from.
data Group { links: List<Link>, head_start: List<Amount> = [] } where head_start.size <= links.size

// Serves as much need as the links allow. As far as they allow that too, every origin gets the same
// fraction of its need, and every destination gives the same fraction of its spare capacity.
//
// It tries those even shares first. If they can't be routed, some origins are crowded into too few
// destinations. They get those to themselves. Of the rest, some can get at the room that's left,
// and the others are tight: they have just enough. Each of the three is then divided on its own.
// Left with the rest, the tight zones would be offered more and turn out crowded, a few at each
// attempt.
pub fn divide(links: [Link], need: [Amount], spare: [Amount]) -> List<LinkFlow> {
  proved require is_tier(links, need, spare)
  claim fits(result, links, need, spare) and result.all_distinct(flow => flow.link)
  claim is_maximum(result, links, need, spare) and is_fairest(result, links, need, spare)
  claim is_shared_by_need(result, links, need)

  var flows = List<LinkFlow>(), groups: List<Group> = [Group { links }]
  proof whole_is_waiting(links, need, spare)

  // The parts of a split share no link, and each is smaller than the whole, which bounds the
  // attempts.
  for attempt in 0..4 * links.size + 1 {
    invariant attempt + most_attempts(links_of(groups)) <= 4 * links.size + 1
    invariant every group in groups { is_tier(group.links, need, spare) }
    invariant leads_to_best(flows, links_of(groups), links, need, spare)

    spec waiting = links_of(groups)
    group = groups.pop() else break
    if group.links.is_empty() {
      proof nothing_is_best(need, spare)
      proof group_is_done(flows, waiting, [], links, need, spare)
      continue
    }

    (routing, reach) = group.try_even_shares(need, spare)
    if routing.has_sent_all() {
      proof even_shares_are_best(routing, reach.zones(), group.links, need, spare)
      proof even_shares_are_fairest(routing, reach.zones(), group.links, need, spare)
      proof group_is_done(flows, waiting, routing.flows, links, need, spare)
      flows.extend(routing.flows)
      continue
    }

    crowded = reach.zones()
    tight = routing.tight_zones()
    (crowded_links, other_links) = split(group.links, crowded)
    (tight_links, loose_links) = split(other_links, tight)
    proof group_is_split_in_three(
      flows, waiting, routing, crowded, tight, crowded_links, other_links, tight_links, loose_links,
      links, need, spare,
    )
    groups.push(Group.after(routing, loose_links))
    groups.push(Group.after(routing, tight_links))
    groups.push(Group.after(routing, crowded_links))
  }

  proof nothing_is_waiting(flows, links_of(groups), links, need, spare)
  proof fairest_is_shared_by_need(flows, links, need, spare)
  flows
}

// Routes the group's even shares as far as they go, and returns the reach of what's left unsent.
fn Group.try_even_shares(self, need: [Amount], spare: [Amount]) -> (Routing, Reach) {
  proved require is_tier(@links, need, spare)
  claim result.1.is_sound(need.size) and is_attempt(result.0, result.1.zones(), @links, need, spare)
  claim result.0.supply.sum() == result.0.first_room.sum()

  (supply, room) = even_shares(@links, need, spare)
  if not @head_start.is_empty() {
    // A head start is only for finding the next split. Flows that are kept start from nothing, so
    // that they're spread evenly, and not shaped by zones that have been split off.
    (routing, reach) = route(@links, supply, room, @head_start)
    if not routing.has_sent_all() { return (routing, reach) }
  }

  route(@links, supply, room)
}

// Makes a group of some of a failed attempt's links, with its flows as a head start if they'd help.
// Without that, a run of splits that each take off a few zones would route much the same traffic
// over and over.
fn Group.after(attempt: Routing, take links: List<Link>) -> Group {
  claim result.links == old links

  var head_start = List<Amount>()
  if is_worth_mending(attempt, links.size) {
    // The links are in the same order as the flows.
    for flow in attempt.flows {
      if links.get(head_start.size) == flow.link { head_start.push(flow.amount) }
    }
  }

  Group { links, head_start }
}

// Mending an attempt's flows only beats starting again if little has changed, so the group has to
// have nearly all of its links, and it has to have missed by only a few units. Seven eighths was
// found by timing. At three quarters, some dense networks took 700 rounds to mend, where routing
// from nothing takes one.
fn is_worth_mending(attempt: Routing, link_count: Size) -> Bool {
  8 * link_count > 7 * attempt.flows.size and sum_of(attempt.unsent) < link_count
}

// Returns the links from a region's origins, and the links to the destinations outside it. A link
// from outside into the region is dropped, since the zones inside are worse off.
fn split(links: [Link], region: Region) -> (List<Link>, List<Link>) {
  proved require are_within(links, region.origins.size)
    and are_within(links, region.destinations.size)
  claim is_split(region, links, result.0, result.1)

  inside = links.filter(link => region.origins[link.origin])
  outside = links.filter(link => not region.destinations[link.destination])
  (inside, outside)
}

// Returns what each linked zone would send and receive if every origin could use every destination.
fn even_shares(links: [Link], need: [Amount], spare: [Amount]) -> (List<Amount>, List<Amount>) {
  proved require is_tier(links, need, spare)
  claim are_even_shares(result.0, result.1, links, need, spare) and result.0.sum() == result.1.sum()

  var wanted = List.filled(need.size, Amount(0)), offered = List.filled(spare.size, Amount(0))
  for at, link in links {
    invariant is_capped(wanted, :origin, links, need)
      and is_at_limit(wanted, :origin, links[..at], need)
    invariant is_capped(offered, :destination, links, spare)
      and is_at_limit(offered, :destination, links[..at], spare)

    wanted[link.origin] = need[link.origin]
    offered[link.destination] = spare[link.destination]
  }

  prove wanted.sum() <= need.sum()
  total_wanted = sum_of(wanted)
  total_offered = sum_of(offered)
  if total_wanted <= total_offered {
    (wanted, apportion(Amount(total_wanted), offered))
  } else {
    (apportion(Amount(total_offered), wanted), offered)
  }
}

pub spec fn is_tier(links: [Link], need: [Amount], spare: [Amount]) -> Bool {
  need.size == spare.size
    and are_within(links, need.size)
    and are_distinct(links)
    and need.sum() <= Int.max_value()
}

// Any list of flows, with no limit on its size.
pub spec data Rival { flows: List<LinkFlow> }

// No other way to use these links would serve more.
pub spec fn is_maximum(flows: [LinkFlow], links: [Link], need: [Amount], spare: [Amount]) -> Bool {
  every rival: Rival {
    if fits(rival.flows, links, need, spare) { total(rival.flows) <= total(flows) }
  }
}

// Beside the other origin, this one has no more than its share for its need.
pub spec fn is_fair_to(flows: [LinkFlow], need: [Amount], origin: Int, other: Int) -> Bool {
  0 <= origin < need.size
    and 0 <= other < need.size
    and is_fair(
      through(flows, :origin, origin),
      need[origin],
      through(flows, :origin, other),
      need[other],
    )
}

// Any other way to use these links that gives one origin more takes from another that's no better
// off.
pub spec fn is_fairest(flows: [LinkFlow], links: [Link], need: [Amount], spare: [Amount]) -> Bool {
  opaque

  every rival: Rival {
    every gainer in 0..need.size {
      if fits(rival.flows, links, need, spare) and has_less(flows, rival.flows, gainer) {
        has_poorer_loser(flows, rival.flows, need, gainer)
      }
    }
  }
}

pub spec fn has_less(flows: [LinkFlow], other: [LinkFlow], origin: Int) -> Bool {
  through(flows, :origin, origin) < through(other, :origin, origin)
}

pub spec fn has_poorer_loser(
  flows: [LinkFlow],
  rival: [LinkFlow],
  need: [Amount],
  gainer: Int,
) -> Bool {
  any loser in 0..need.size {
    has_less(rival, flows, loser) and is_fair_to(flows, need, loser, gainer)
  }
}

// An origin that uses a destination has no more than its share beside any other that could use it.
pub spec fn is_shared_by_need(flows: [LinkFlow], links: [Link], need: [Amount]) -> Bool {
  every flow in flows {
    every link in links {
      if flow.amount > 0 and link.destination == flow.link.destination {
        is_fair_to(flows, need, flow.link.origin, link.origin)
      }
    }
  }
}
