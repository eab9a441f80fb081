// Makes random networks for rules.tests. A world is the zones and the crossings that a plan is for.

import random
import traffic { Crossing, Hosts, Percent, Zone }

// No zone here has more tiers of fallbacks than this. They count from 1, since tier 0 is home.
pub const most_tiers = 3

pub data World { zones: List<Zone>, forbidden: List<Crossing> }

pub fn World.zone(self, name: Str) -> Zone {
  @zones.first_where(zone => zone.name == name) else panic("a plan only names given zones")
}

pub fn World.allows(self, from: Str, to: Str, tier: Int) -> Bool {
  if tier == 0 { return from == to }
  names = @zone(from).fallbacks.get(tier - 1) else return false
  names.has(to) and not @forbidden.has(Crossing { from, to })
}

pub fn World.allows_in_any_tier(self, from: Str, to: Str) -> Bool {
  any tier in 0..=most_tiers { @allows(from, to, tier) }
}

// Runs a test on worlds of a few zones, with reserves and without. With small amounts there are
// many ties, and with large ones products need more than 64 bits.
pub fn each_small_world(seed: u32) -> World {
  world = World.random(seed, each(6, 1000, Int.max_value() / 9))
  if each(false, true) { world.with_reserves(seed) } else { world }
}

// Runs a test on the small worlds, and on two larger kinds that are hard on the weights. Crowded
// worlds have many thin rows, and often more than fit. In those and in uneven ones, rounding in
// order of name often breaks the limit.
pub fn each_world(seed: u32) -> World {
  if each(false, true) { return each_small_world(seed) }
  if each(false, true) { World.crowded(seed) } else { World.uneven(seed) }
}

// Makes up to 9 zones, whose amounts are less than `largest`. Their tiers may be empty, repeat a
// zone or name their own.
pub fn World.random(seed: Int, largest: Int) -> World {
  var rng = random.new(seed)
  names = List.filled_by(1 + rng.below(9), at => "zone {at}")
  var world = World { zones: [], forbidden: [] }
  for name in names {
    var zone = Zone { name, demand: rng.below(largest), capacity: rng.below(largest) }
    match rng.below(8) {
      0 => zone.health = :down
      1 => zone.health = :partly_up(Hosts { healthy: rng.below(4), total: 3 })
      2 => zone.headroom_percent = Percent(rng.below(101))
      3 => zone.demand = 0
      else => {}
    }

    for _ in 0..rng.below(most_tiers + 1) {
      zone.fallbacks.push(List.filled_by(rng.below(5), _ => names[rng.below(names.size)]))
    }

    other = names[rng.below(names.size)]
    if other != name { world.forbidden.push(Crossing { from: name, to: other }) }
    world.zones.push(zone)
  }

  world
}

// Gives most zones a reserve, and some of them the largest that they may have.
pub fn World.with_reserves(self, seed: Int) -> World {
  var rng = random.new(seed + 1), world = copy self
  for edit zone in world.zones {
    most = 100 - zone.headroom_percent
    zone.reserve_percent =
      Percent([0, most, rng.below(most + 1), rng.below(most + 1)][rng.below(4)])
  }

  world
}

// Makes up to 40 zones with much the same load, each of which lists all, most or some of them.
fn World.crowded(seed: Int) -> World {
  var rng = random.new(seed)
  names = List.filled_by(1 + rng.below(40), at => "zone {at.zero_pad(2)}")
  spread = [1, 100, 100_000][rng.below(3)]
  listed_percent = [100, 90, 30][rng.below(3)]
  var world = World { zones: [], forbidden: [] }
  for name in names {
    world.zones.push(Zone {
      name,
      demand: 100_000 + rng.below(spread),
      capacity: [0, 90_000, 150_000, 200_000][rng.below(4)] + rng.below(spread),
      fallbacks: [names.filter(_ => rng.below(100) < listed_percent)],
    })
  }

  world
}

// Makes up to 40 zones whose sizes differ up to a thousandfold, and that fall back on a few others.
fn World.uneven(seed: Int) -> World {
  var rng = random.new(seed)
  names = List.filled_by(1 + rng.below(40), at => "zone {at.zero_pad(2)}")
  var world = World { zones: [], forbidden: [] }
  for name in names {
    size = [100, 1000, 1000, 100_000][rng.below(4)]
    world.zones.push(Zone {
      name,
      demand: size,
      capacity: [0, size - rng.below(size / 20), rng.below(4 * size)][rng.below(3)],
      fallbacks: List.filled_by(2, _ => List.filled_by(3, _ => names[rng.below(names.size)])),
    })
  }

  world
}
