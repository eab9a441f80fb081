// Divides the spare capacity in one tier among the zones that need it.

part proofs/tier

import ./apportion { apportion, sum_of }
import ./flows { End, Flow, Link, are_distinct, are_within, fits, is_balanced, through, total }
import ./routing { Reach, Routing, route }
import ./zones { Amount }

must only panic explicitly

// Serves as much need as the links allow. As far as they allow that too, every origin gets the same
// fraction of its need, and every destination gives the same fraction of its spare capacity.
//
// It tries those even shares first. If they can't be routed, some origins are crowded into too few
// destinations. They get those to themselves, and each side is then divided on its own.
pub fn divide(links: [Link], need: [Amount], spare: [Amount]) -> List<Flow> {
  proved require is_tier(links, need, spare)
  claim fits(result, links, need, spare) and is_maximum(result, links, need, spare)
  claim result.all_distinct(flow => flow.link)

  (supply, room) = even_shares(links, need, spare)
  (routing, crowded) = route(links, supply, room)
  if routing.unsent.all(unsent => unsent == 0) {
    proof even_shares_are_best(routing, crowded, links, need, spare)
    return routing.flows
  }

  inside = links.filter(link => crowded.origin_depth[link.origin] is not none)
  outside = links.filter(link => crowded.destination_depth[link.destination] is none)

  // Each side has fewer links than the whole, so the recursion ends.
  proof split_is_proper(routing, crowded, links, need, spare, inside, outside)

  // allow(may-not-terminate): see the step above.
  inner = divide(inside, need, spare)
  outer = divide(outside, need, spare)
  proof parts_fit(routing, crowded, links, need, spare, inside, outside, inner, outer)
  proof parts_are_best(routing, crowded, links, need, spare, inside, outside, inner, outer)
  inner + outer
}

// Returns what each linked zone would send and receive if every origin could use every destination.
fn even_shares(links: [Link], need: [Amount], spare: [Amount]) -> (List<Amount>, List<Amount>) {
  proved require is_tier(links, need, spare)
  claim are_even_shares(result.0, result.1, links, need, spare)

  var wanted = List.filled(need.size, Amount(0)), offered = List.filled(spare.size, Amount(0))
  for at, link in links {
    invariant is_capped(wanted, :origin, links, need)
      and is_at_limit(wanted, :origin, links[..at], need)
    invariant is_capped(offered, :destination, links, spare)
      and is_at_limit(offered, :destination, links[..at], spare)

    wanted[link.origin] = need[link.origin]
    offered[link.destination] = spare[link.destination]
  }

  prove wanted.sum() <= need.sum()
  total_wanted = sum_of(wanted)
  total_offered = sum_of(offered)
  if total_wanted <= total_offered {
    (wanted, apportion(Amount(total_wanted), offered))
  } else {
    (apportion(Amount(total_offered), wanted), offered)
  }
}

pub spec fn is_tier(links: [Link], need: [Amount], spare: [Amount]) -> Bool {
  need.size == spare.size
    and are_within(links, need.size)
    and are_distinct(links)
    and need.sum() <= Int.max_value()
}

// Any list of flows, with no limit on its size.
pub spec data Rival { flows: List<Flow> }

// No other way to use these links would serve more.
pub spec fn is_maximum(flows: [Flow], links: [Link], need: [Amount], spare: [Amount]) -> Bool {
  every rival: Rival {
    if fits(rival.flows, links, need, spare) { total(rival.flows) <= total(flows) }
  }
}
