// Checks the caller's zones, and works out where each one may send its excess.

import ./apportion { sum_of }
import ./zones { Crossing, Zone }

pub type Problem =
  | duplicate_zone(Text)
  | unknown_fallback(Crossing)
  | unknown_crossing(Crossing)
  | forbidden_home(Text)
  | too_much_demand

Problem is Shown {
  fn text(self) -> Text {
    match self {
      :duplicate_zone(name) => "more than one zone is called {name}"
      :unknown_fallback(crossing) =>
        "{crossing.from} falls back to {crossing.to}, but there's no zone with that name"
      :unknown_crossing(crossing) =>
        "the forbidden crossing from {crossing.from} to {crossing.to} names an unknown zone"
      :forbidden_home(name) => "{name} can't be forbidden to serve its own demand"
      :too_much_demand => "the zones' demands add up to more than {Int.max_value()}"
    }
  }
}

// Everything here is in order of name, so that no answer depends on how the caller's lists were
// ordered. `tiers[origin][rank]` has the positions of the zones that an origin may use at a rank.
pub type Network { pub readonly zones: List<Zone>, pub readonly tiers: List<List<List<Size>>> }

pub fn Network.of(given: [Zone], forbidden: [Crossing]) -> Network fails Problem {
  if sum_of(given.map(zone => zone.demand)) > Int.max_value() { fail :too_much_demand }

  zones = given.sorted_by(zone => zone.name[..])
  positions = positions_of(zones)
  for crossing in forbidden {
    // A misspelled name would leave open the crossing that the caller meant to forbid.
    if not positions.has(crossing.from) or not positions.has(crossing.to) {
      fail :unknown_crossing(crossing)
    }

    if crossing.from == crossing.to { fail :forbidden_home(crossing.from) }
  }

  barred = Set.of(forbidden)
  var tiers = List<List<List<Size>>>()
  for zone in zones { tiers.push(allowed_tiers(zone, positions, barred)) }
  Network { zones, tiers }
}

// Returns how many tiers the zone with the most has.
pub fn Network.rank_count(self) -> Size { @tiers.map(tiers => tiers.size).max() else 0 }

fn positions_of(zones: [Zone]) -> Map<Text, Size> fails Problem {
  var positions = Map<Text, Size>()
  for at, zone in zones {
    if positions.has(zone.name) { fail :duplicate_zone(zone.name) }
    positions[zone.name] = at
  }

  positions
}

// A tier that's left empty keeps its place, so that a ban never raises the rank of a later tier.
fn allowed_tiers(zone: Zone, positions: Map<Text, Size>, barred: Set<Crossing>) -> List<List<Size>>
    fails Problem {
  var tiers = List<List<Size>>()
  for names in zone.fallbacks {
    tiers.push(allowed_tier(zone.name, names, positions, barred))
  }

  tiers
}

fn allowed_tier(
  from: Text,
  names: [Text],
  positions: Map<Text, Size>,
  barred: Set<Crossing>,
) -> List<Size> fails Problem {
  var tier = List<Size>()
  for to in names {
    crossing = Crossing { from, to }
    position = positions.get(to) else fail :unknown_fallback(crossing)
    if not barred.has(crossing) { tier.push(position) }
  }

  tier.sort()
  tier.dedup()
  tier
}
