// Checks the caller's zones, and works out where each one may send its excess.

part proofs/network

import ./apportion { sum_of }
import ./zones { Crossing, Zone }

must only panic explicitly

pub type Problem =
  | duplicate_zone(Text)
  | unknown_fallback(Crossing)
  | unknown_crossing(Crossing)
  | forbidden_home(Text)
  | too_much_demand
  | too_much_reserve(Text)

Problem is Shown {
  fn text(self) -> Text {
    match self {
      :duplicate_zone(name) => "more than one zone is called {name}"
      :unknown_fallback(crossing) =>
        "{crossing.from} falls back to {crossing.to}, but there's no zone with that name"
      :unknown_crossing(crossing) =>
        "the forbidden crossing from {crossing.from} to {crossing.to} names an unknown zone"
      :forbidden_home(name) => "{name} can't be forbidden to serve its own demand"
      :too_much_demand => "the zones' demands add up to more than {Int.max_value()}"
      :too_much_reserve(name) => "the headroom and reserve of {name} come to more than 100%"
    }
  }
}

// Everything here is in order of name, so that no answer depends on how the caller's lists were
// ordered. `tiers[origin][rank]` has the positions of the zones that an origin may use at a rank.
pub type Network {
  pub readonly zones: List<Zone>,
  pub readonly tiers: List<List<List<Size>>>,
  pub readonly forbidden: ProofOnly<List<Crossing>>,
  positions: Map<Text, Size>,
}
  claim have_distinct_names(@zones) and @zones.sum(zone => zone.demand) <= Int.max_value()
  claim every at in 1..@zones.size { @zones[at - 1].name < @zones[at].name }
  claim every zone in @zones { zone.has_room_for_reserve() }
  claim are_positions(@positions, @zones)
    and every zone in @zones { has_known_fallbacks(zone, @zones) }
  claim @tiers.size == @zones.size
  claim every origin in 0..@zones.size {
    are_tiers_of(@zones[origin], @tiers[origin], @zones, @forbidden)
  }

pub fn Network.of(given: [Zone], forbidden: [Crossing]) -> Network fails Problem {
  claim succeeds == is_valid(given, forbidden)
  claim if succeeds {
    is_permutation(result.zones, given) and result.forbidden == forbidden
  }

  if sum_of(given.map(zone => zone.demand)) > Int.max_value() { fail :too_much_demand }

  zones = given.sorted_by(zone => zone.name[..])
  positions = positions_of(zones)
  for zone in zones {
    if not zone.has_room_for_reserve() { fail :too_much_reserve(zone.name) }
  }

  for crossing in forbidden {
    // A misspelled name would leave open the crossing that the caller meant to forbid.
    if not positions.has(crossing.from) or not positions.has(crossing.to) {
      fail :unknown_crossing(crossing)
    }

    if crossing.from == crossing.to { fail :forbidden_home(crossing.from) }
  }

  barred = Set.of(forbidden)
  var tiers = List<List<List<Size>>>()
  for at, zone in zones {
    invariant tiers.size == at
    invariant every origin in 0..at { are_tiers_of(zones[origin], tiers[origin], zones, forbidden) }
    invariant every origin in 0..at { has_known_fallbacks(zones[origin], zones) }

    tiers.push(allowed_tiers(zone, positions, barred, proof_only(zones), proof_only(forbidden)))
  }

  prove every zone in given { zones.has(zone) }
  prove every zone in given { zone.has_room_for_reserve() }
  prove every zone in given { has_known_fallbacks(zone, given) }
  Network { zones, tiers, forbidden: proof_only(forbidden), positions }
}

pub fn Network.position_of(self, name: Text) -> Size {
  proved require has_zone(@zones, name)
  claim result == @position(name)

  @positions.get(name) else never
}

// Returns how many tiers the zone with the most has.
pub fn Network.rank_count(self) -> Size {
  claim every tiers in @tiers { tiers.size <= result }
  claim result == 0 or any tiers in @tiers { tiers.size == result }

  @tiers.map(tiers => tiers.size).max() else 0
}

fn positions_of(zones: [Zone]) -> Map<Text, Size> fails Problem {
  claim succeeds == have_distinct_names(zones)
  claim if succeeds { are_positions(result, zones) }

  var positions = Map<Text, Size>()
  for at, zone in zones {
    invariant are_positions(positions, zones[..at])

    if positions.has(zone.name) { fail :duplicate_zone(zone.name) }
    positions[zone.name] = at
  }

  positions
}

// A tier that's left empty keeps its place, so that a ban never raises the rank of a later tier.
fn allowed_tiers(
  zone: Zone,
  positions: Map<Text, Size>,
  barred: Set<Crossing>,
  zones: ProofOnly<List<Zone>>,
  forbidden: ProofOnly<List<Crossing>>,
) -> List<List<Size>> fails Problem {
  proved require are_positions(positions, zones)
  proved require every crossing: Crossing { barred.has(crossing) == forbidden.has(crossing) }
  claim succeeds == has_known_fallbacks(zone, zones)
  claim if succeeds { are_tiers_of(zone, result, zones, forbidden) }

  var tiers = List<List<Size>>()
  for names in zone.fallbacks {
    tiers.push(allowed_tier(zone.name, names, positions, barred))
  }

  tiers
}

fn allowed_tier(
  from: Text,
  names: [Text],
  positions: Map<Text, Size>,
  barred: Set<Crossing>,
) -> List<Size> fails Problem {
  claim succeeds == every to in names { positions.has(to) }
  claim if succeeds { are_positions_of(result, from, names, positions, barred) }
  claim if succeeds { result.all_distinct(at => at) }

  var tier = List<Size>()
  for at, to in names {
    invariant are_positions_of(tier, from, names[..at], positions, barred)

    crossing = Crossing { from, to }
    position = positions.get(to) else fail :unknown_fallback(crossing)
    if not barred.has(crossing) { tier.push(position) }
  }

  tier.sort()
  tier.dedup()
  tier
}

// The input that has to be accepted.
pub spec fn is_valid(zones: [Zone], forbidden: [Crossing]) -> Bool {
  have_distinct_names(zones)
    and zones.sum(zone => zone.demand) <= Int.max_value()
    and (every zone in zones { zone.has_room_for_reserve() })
    and (every zone in zones { has_known_fallbacks(zone, zones) })
    and every crossing in forbidden {
      crossing.from != crossing.to
        and has_zone(zones, crossing.from)
        and has_zone(zones, crossing.to)
    }
}

pub spec fn Network.position(self, name: Text) -> Size {
  claim if has_zone(@zones, name) { result < @zones.size and @zones[result].name == name }

  @positions.get(name) else 0
}

pub spec fn have_distinct_names(zones: [Zone]) -> Bool {
  every j in 0..zones.size {
    every i in 0..j { zones[i].name != zones[j].name }
  }
}

spec fn has_known_fallbacks(zone: Zone, zones: [Zone]) -> Bool {
  every names in zone.fallbacks {
    every name in names { has_zone(zones, name) }
  }
}

pub spec fn has_zone(zones: [Zone], name: Text) -> Bool {
  any zone in zones { zone.name == name }
}

// Each tier has the positions of exactly the zones that are allowed in it, once each.
pub spec fn are_tiers_of(
  zone: Zone,
  tiers: [List<Size>],
  zones: [Zone],
  forbidden: [Crossing],
) -> Bool {
  tiers.size == zone.fallbacks.size
    and every rank in 0..tiers.size { is_tier_of(zone, rank + 1, tiers[rank], zones, forbidden) }
}

pub spec fn is_tier_of(
  zone: Zone,
  tier: Int,
  positions: [Size],
  zones: [Zone],
  forbidden: [Crossing],
) -> Bool {
  positions.all_distinct(at => at)
    and (every at in positions {
      at < zones.size and zone.allows(zones[at].name, tier, forbidden)
    })
    and every at in 0..zones.size {
      if zone.allows(zones[at].name, tier, forbidden) {
        any listed in positions { listed == at }
      }
    }
}
