// What the caller says about each zone, and how much of a zone's capacity may be used.

must only panic explicitly

// A quantity of demand or capacity, in any one unit, such as requests per second.
pub type Amount = Int where it >= 0

pub type Percent = Int where 0 <= it <= 100

// How many of a zone's hosts pass their health checks.
pub data Hosts { healthy: Amount, total: Amount } where healthy <= total

pub type Health = up | partly_up(Hosts) | down

pub data Zone {
  name: Text,
  demand: Amount,
  // What the zone can serve when it's fully healthy.
  capacity: Amount,
  health: Health = :up,
  // The part of its healthy capacity that must stay free.
  headroom_percent: Percent = 0,
  // The part of its healthy capacity that's only spent as a last resort.
  reserve_percent: Percent = 0,
  // The names of the zones that its excess may go to, in tiers, with the most preferred tier first.
  fallbacks: List<List<Text>> = [],
}

// Returns the capacity that's left after the health report, and then the headroom. Each of the two
// steps rounds down, so that rounding never overloads a zone.
pub fn Zone.usable_capacity(self) -> Amount {
  claim result <= @capacity
  claim result == @healthy_capacity() * (100 - @headroom_percent) / 100

  healthy = @healthy_capacity()
  healthy.mul_div(100 - @headroom_percent, 100, :floor) else never
}

// A plan is refused unless this is true of every zone.
pub fn Zone.has_room_for_reserve(self) -> Bool {
  claim result == (@headroom_percent + @reserve_percent <= 100)

  @reserve_percent <= 100 - @headroom_percent
}

// Returns what the usable capacity would be if the reserve were headroom too.
pub fn Zone.ordinary_capacity(self) -> Amount {
  proved require @has_room_for_reserve()
  claim result == @capacity_in(:ordinary) and result <= @usable_capacity()

  healthy = @healthy_capacity()
  healthy.mul_div(100 - @headroom_percent - @reserve_percent, 100, :floor) else never
}

// Returns the rest of the usable capacity.
pub fn Zone.reserve(self) -> Amount {
  proved require @has_room_for_reserve()
  claim result == @capacity_in(:reserve)

  @usable_capacity() - @ordinary_capacity()
}

fn Zone.healthy_capacity(self) -> Amount {
  claim result <= @capacity
  claim if @health is :up { result == @capacity }
  claim if @health is :down { result == 0 }
  claim if @health is :partly_up(hosts) {
    result == if hosts.healthy == 0 { 0 } else { @capacity * hosts.healthy / hosts.total }
  }

  match @health {
    :up => @capacity
    :partly_up(hosts) if hosts.total > 0 =>
      @capacity.mul_div(hosts.healthy, hosts.total, :floor) else never
    :partly_up(_) | :down => 0
  }
}

// Traffic going from one zone to another, in that direction only.
pub data Crossing { from: Text, to: Text }

// Demand is placed on ordinary capacity, and then what's left of it on the reserves.
pub type Round = ordinary | reserve

// For claims: a zone's ordinary capacity, or its reserve.
pub spec fn Zone.capacity_in(self, round: Round) -> Int {
  ordinary = @healthy_capacity() * (100 - (@headroom_percent + @reserve_percent)) / 100
  if round is :ordinary { ordinary } else { @usable_capacity() - ordinary }
}

// For claims: whether this zone may send to the one called `to` in a tier. Tier 0 is its home.
pub spec fn Zone.allows(self, to: Text, tier: Int, forbidden: [Crossing]) -> Bool {
  if tier == 0 { return to == @name }
  1 <= tier <= @fallbacks.size
    and @fallbacks[tier - 1].has(to)
    and not forbidden.has(Crossing { from: @name, to })
}
