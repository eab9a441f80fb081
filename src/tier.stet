// Divides the spare capacity in one tier among the zones that need it.

import ./apportion { apportion, sum_of }
import ./flows { Flow, Link }
import ./routing { route }
import ./zones { Amount }

// Serves as much need as the links allow. As far as they allow that too, every origin gets the same
// fraction of its need, and every destination gives the same fraction of its spare capacity.
//
// It tries those even shares first. If they can't be routed, some origins are crowded into too few
// destinations. They get those to themselves, and each side is then divided on its own.
pub fn divide(links: [Link], need: [Amount], spare: [Amount]) -> List<Flow> {
  (supply, room) = even_shares(links, need, spare)
  (routing, crowded) = route(links, supply, room)
  if crowded.origins.is_empty() { return routing.flows }

  inside = links.filter(link => crowded.origin_depth[link.origin] is not none)
  outside = links.filter(link => crowded.destination_depth[link.destination] is none)
  divide(inside, need, spare) + divide(outside, need, spare)
}

// Returns what each linked zone would send and receive if every origin could use every destination.
fn even_shares(links: [Link], need: [Amount], spare: [Amount]) -> (List<Amount>, List<Amount>) {
  var wanted = List.filled(need.size, Amount(0)), offered = List.filled(spare.size, Amount(0))
  for link in links {
    wanted[link.origin] = need[link.origin]
    offered[link.destination] = spare[link.destination]
  }

  total_wanted = sum_of(wanted)
  total_offered = sum_of(offered)
  if total_wanted <= total_offered {
    (wanted, apportion(Amount(total_wanted), offered))
  } else {
    (apportion(Amount(total_offered), wanted), offered)
  }
}
