// The weights that a zone's router gets, and the terms in which claims speak of them.

part proofs/weights

import ./shares { is_within_a_unit }
import ./table { Flow, spare_in }
import ./zones { Amount, Crossing, Round, Zone }

must only panic explicitly

pub type WeightTotal = Int where it >= 1

pub data Route { to: Text, weight: Amount }

// Where to send a zone's requests, with the most preferred route first. `rejected` is the weight of
// those to turn away: a router that shared them among the routes would overload the destinations.
pub data Weights { routes: List<Route>, rejected: Amount }

pub fn by_name(weights: Weights) -> Map<Text, Amount> {
  proved require weights.routes.all_distinct(route => route.to)
  claim every to: Text { (result.get(to) else 0) == weights.weight_to(to) }

  Map.of(weights.routes, route => (route.to, route.weight))
}

// The rest is for claims.

// The weights add up to the total, and only lead where the zone is allowed to go.
pub spec fn Weights.is_sound_for(self, zone: Zone, forbidden: [Crossing], total: Int) -> Bool {
  @add_up_to(total) and every route in @routes { may_use(zone, route.to, forbidden) }
}

internal spec fn Weights.add_up_to(self, total: Int) -> Bool {
  @routes.sum(route => route.weight) + @rejected == total
    and @routes.all_distinct(route => route.to)
    and every route in @routes { route.weight > 0 }
}

pub spec fn Weights.only_lead_to_usable(self, zones: [Zone]) -> Bool {
  every route in @routes {
    every to in zones { to.name != route.to or to.usable_capacity() > 0 }
  }
}

// The weights are one zone's flows and its unserved demand, scaled to the total.
pub spec fn Weights.follow(self, flows: [Flow], unserved: Int, total: Int) -> Bool {
  @are_scaled_from(flows.map(flow => Route { to: flow.to, weight: flow.amount }), unserved, total)
}

// The weights are in proportion to the exact ones. Nothing is given weight if it had none, and
// rounding puts each out by less than one unit, however many routes there are.
internal spec fn Weights.are_scaled_from(self, exact: [Route], rejected: Int, total: Int) -> Bool {
  whole = exact.sum(route => route.weight) + rejected
  (every given in @routes {
    any route in exact { route.to == given.to and route.weight > 0 }
  })
    and (rejected > 0 or @rejected == 0)
    and is_within_a_unit(@rejected, total, rejected, whole)
    and every route in exact {
      is_within_a_unit(@weight_to(route.to), total, route.weight, whole)
    }
}

pub spec fn Weights.keep_thin_flows(self, flows: [Flow], unserved: Int, total: Int) -> Bool {
  @keep_thin(flows.map(flow => Route { to: flow.to, weight: flow.amount }), unserved, total)
}

// Every exact route has some weight, unless there's no unit left to give it: nothing has been
// rounded up, except routes from 0 to 1.
internal spec fn Weights.keep_thin(self, exact: [Route], rejected: Int, total: Int) -> Bool {
  whole = exact.sum(route => route.weight) + rejected
  (every route in exact { route.weight == 0 or @weight_to(route.to) > 0 })
    or (@rejected * whole <= total * rejected and every route in exact {
      @weight_to(route.to) == 1 or @weight_to(route.to) * whole <= total * route.weight
    })
}

// Ordinary capacity comes before any reserve, and the weight is only rejected if there's neither.
pub spec fn Weights.suit_idle(
  self,
  zone: Zone,
  zones: [Zone],
  forbidden: [Crossing],
  flows: [Flow],
  total: Int,
) -> Bool {
  if has_choice(zone, :ordinary, zones, forbidden, flows) {
    @suit_idle_in(zone, :ordinary, zones, forbidden, flows, total)
  } else if has_choice(zone, :reserve, zones, forbidden, flows) {
    @suit_idle_in(zone, :reserve, zones, forbidden, flows, total)
  } else {
    @rejected == total
  }
}

pub spec fn has_choice(
  zone: Zone,
  round: Round,
  zones: [Zone],
  forbidden: [Crossing],
  flows: [Flow],
) -> Bool {
  zone.capacity_in(round) > 0 or any tier in 1..zone.fallbacks.size + 1 {
    has_offer(zone, round, tier, zones, forbidden, flows)
  }
}

// All the weight stays home if the zone has any of the round's capacity, however full it is.
// Otherwise it's shared over the first tier that has some to spare.
pub spec fn Weights.suit_idle_in(
  self,
  zone: Zone,
  round: Round,
  zones: [Zone],
  forbidden: [Crossing],
  flows: [Flow],
  total: Int,
) -> Bool {
  if zone.capacity_in(round) > 0 {
    return @rejected == 0 and every route in @routes { route.to == zone.name }
  }

  every tier in 1..zone.fallbacks.size + 1 {
    if has_offer(zone, round, tier, zones, forbidden, flows) and every earlier in 1..tier {
      not has_offer(zone, round, earlier, zones, forbidden, flows)
    } {
      @share_offers(zone, round, tier, zones, forbidden, flows, total)
    }
  }
}

pub spec fn Weights.share_offers(
  self,
  zone: Zone,
  round: Round,
  tier: Int,
  zones: [Zone],
  forbidden: [Crossing],
  flows: [Flow],
  total: Int,
) -> Bool {
  whole = zones.sum(to => offer(zone, round, tier, to, forbidden, flows))
  @rejected == 0
    and (every to in zones {
      is_within_a_unit(
        @weight_to(to.name),
        total,
        offer(zone, round, tier, to, forbidden, flows),
        whole,
      )
    })
    and (every route in @routes {
      any to in zones {
        to.name == route.to and offer(zone, round, tier, to, forbidden, flows) > 0
      }
    })
}

// What `to` has left of a round's capacity after all the flows, if the zone may use it in this
// tier.
pub spec fn offer(
  zone: Zone,
  round: Round,
  tier: Int,
  to: Zone,
  forbidden: [Crossing],
  flows: [Flow],
) -> Int {
  if zone.allows(to.name, tier, forbidden) { spare_in(flows, to, round) } else { 0 }
}

pub spec fn has_offer(
  zone: Zone,
  round: Round,
  tier: Int,
  zones: [Zone],
  forbidden: [Crossing],
  flows: [Flow],
) -> Bool {
  any to in zones { offer(zone, round, tier, to, forbidden, flows) > 0 }
}

pub spec fn Weights.weight_to(self, to: Text) -> Int { weight_in(@routes, to) }

pub spec fn weight_in(routes: [Route], to: Text) -> Int {
  routes.sum(route => if route.to == to { route.weight } else { 0 })
}

spec fn may_use(zone: Zone, to: Text, forbidden: [Crossing]) -> Bool {
  any tier in 0..zone.fallbacks.size + 1 { zone.allows(to, tier, forbidden) }
}
