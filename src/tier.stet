// Divides the spare capacity in one tier among the zones that need it.

part proofs/tier

import ./apportion { apportion, sum_of }
import ./flows { End, Flow, Link, are_distinct, are_within, fits, is_balanced, through, total }
import ./routing { Reach, Routing, route }
import ./zones { Amount }

must only panic explicitly

// Serves as much need as the links allow. As far as they allow that too, every origin gets the same
// fraction of its need, and every destination gives the same fraction of its spare capacity.
//
// It tries those even shares first. If they can't be routed, some origins are crowded into too few
// destinations. They get those to themselves, and each side is then divided on its own.
pub fn divide(links: [Link], need: [Amount], spare: [Amount]) -> List<Flow> {
  proved require is_tier(links, need, spare)
  claim is_best(result, links, need, spare)

  var flows = List<Flow>(), groups: List<List<Link>> = [links]
  proof whole_is_waiting(links, need, spare)

  // The two sides of a split share no link, and neither is empty, which bounds the attempts.
  for attempt in 0..2 * links.size + 1 {
    invariant attempt + most_attempts(groups) <= 2 * links.size + 1
    invariant every group in groups { is_tier(group, need, spare) }
    invariant leads_to_best(flows, groups, links, need, spare)

    spec waiting = groups
    group = groups.pop() else break
    (supply, room) = even_shares(group, need, spare)
    (routing, crowded) = route(group, supply, room)
    if routing.unsent.all(unsent => unsent == 0) {
      proof even_shares_are_best(routing, crowded, group, need, spare)
      proof group_is_done(flows, waiting, routing.flows, links, need, spare)
      flows.extend(routing.flows)
      continue
    }

    inside = group.filter(link => crowded.origin_depth[link.origin] is not none)
    outside = group.filter(link => crowded.destination_depth[link.destination] is none)
    proof split_is_proper(routing, crowded, group, need, spare, inside, outside)
    proof group_is_split(flows, waiting, routing, crowded, inside, outside, links, need, spare)
    groups.push(outside)
    groups.push(inside)
  }

  proof nothing_is_waiting(flows, groups, links, need, spare)
  flows
}

// Returns what each linked zone would send and receive if every origin could use every destination.
fn even_shares(links: [Link], need: [Amount], spare: [Amount]) -> (List<Amount>, List<Amount>) {
  proved require is_tier(links, need, spare)
  claim are_even_shares(result.0, result.1, links, need, spare)

  var wanted = List.filled(need.size, Amount(0)), offered = List.filled(spare.size, Amount(0))
  for at, link in links {
    invariant is_capped(wanted, :origin, links, need)
      and is_at_limit(wanted, :origin, links[..at], need)
    invariant is_capped(offered, :destination, links, spare)
      and is_at_limit(offered, :destination, links[..at], spare)

    wanted[link.origin] = need[link.origin]
    offered[link.destination] = spare[link.destination]
  }

  prove wanted.sum() <= need.sum()
  total_wanted = sum_of(wanted)
  total_offered = sum_of(offered)
  if total_wanted <= total_offered {
    (wanted, apportion(Amount(total_wanted), offered))
  } else {
    (apportion(Amount(total_offered), wanted), offered)
  }
}

pub spec fn is_tier(links: [Link], need: [Amount], spare: [Amount]) -> Bool {
  need.size == spare.size
    and are_within(links, need.size)
    and are_distinct(links)
    and need.sum() <= Int.max_value()
}

// Any list of flows, with no limit on its size.
pub spec data Rival { flows: List<Flow> }

pub spec fn is_best(flows: [Flow], links: [Link], need: [Amount], spare: [Amount]) -> Bool {
  fits(flows, links, need, spare)
    and flows.all_distinct(flow => flow.link)
    and is_maximum(flows, links, need, spare)
}

// No other way to use these links would serve more.
pub spec fn is_maximum(flows: [Flow], links: [Link], need: [Amount], spare: [Amount]) -> Bool {
  every rival: Rival {
    if fits(rival.flows, links, need, spare) { total(rival.flows) <= total(flows) }
  }
}
