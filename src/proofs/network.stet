part of network

spec fn are_positions(positions: Map<Text, Size>, zones: [Zone]) -> Bool {
  (every at in 0..zones.size { positions.get(zones[at].name) is some(found) and found == at })
    and every name, at in positions { at < zones.size and zones[at].name == name }
}

// The tier has the positions of exactly those names that aren't barred.
spec fn are_positions_of(
  tier: [Size],
  from: Text,
  names: [Text],
  positions: Map<Text, Size>,
  barred: Set<Crossing>,
) -> Bool {
  (every at in tier {
    any to in names {
      positions.get(to) == at and not barred.has(Crossing { from, to })
    }
  })
    and every to in names {
      positions.get(to) is some(at) and (barred.has(Crossing { from, to }) or tier.has(at))
    }
}
