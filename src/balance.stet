// Rounds the entries of a table up or down together, so that no zone's total moves by a whole unit.
//
// A plan needs this when rounding its zones' weights one after another overloads a destination,
// since an early zone's choice can leave a later one none. There's an entry for each row, with what
// the row would lose if its weight were rounded down, and limit.stet holds down the routes whose
// entries end up at nothing.
//
// Traffic is shifted along a trail of entries that aren't whole yet, adding to one and taking from
// the next, until one of them is whole. That leaves the totals as they were, except at the trail's
// two ends. So a trail is either a cycle, or ends at zones that have no other entry left to round.

part proofs/balance

import ./links { End, Link }
import ./zones { Amount }

must only panic explicitly

// No list is longer than this, so it limits no network. It tells the prover that a node's number,
// which is about twice its zone's, can't overflow.
const most_zones = 1 << 48

// How many of a node's entries a walk takes turns to leave by. With just one, it could go all
// around a large ring for every entry, and with all of them it would stray far in a dense network.
// Another small number would keep the limit too, but would change which weights are rounded up.
const exits_in_turn = 4

// An amount on a link, which has to be rounded to nothing or to one unit.
pub data Entry { link: Link, amount: Amount, unit: Amount } where amount <= unit

// Each zone is two nodes, an even one as an origin and an odd one as a destination.
type Node = Size

// A step crosses the entry at a position, from one of its ends to the other.
data Step { at: Size, from: Node, to: Node }

data Walker {
  // For each node, the positions of its open entries, among some that have been closed since.
  entries_at: List<List<Size>>,
  // The way to the last cycle. The next walk goes on from there, since it may be a long way.
  trail: List<Step>,
  // For each node, the step that left it when a trail last came by.
  place: List<Size>,
}

// Returns the entries with each amount rounded to nothing or to its unit. What a zone sends in all,
// and what it receives, each move by less than the largest unit among those entries.
pub fn balance(given: [Entry], zone_count: Size) -> List<Entry> {
  proved require zone_count <= most_zones and have_nodes_below(given, 2 * zone_count)
  claim are_moved_from(result, given) and every entry in result { not entry.is_open() }
  claim every zone in 0..zone_count {
    is_near(result, given, node_of(:origin, zone))
      and is_near(result, given, node_of(:destination, zone))
  }

  var entries = copy given, walker = Walker.of(given, 2 * zone_count)
  var waiting = List.filled_by(given.size, at => Size(at))
  for round in 0..given.size {
    invariant are_moved_from(entries, given) and walker.is_of(entries, 2 * zone_count)
    invariant every at, entry in entries { not entry.is_open() or waiting.has(at) }
    invariant entries.count(entry => entry.is_open()) + round <= given.size

    // A node's total only moves once it has a single entry left to round.
    invariant every node in 0..2 * zone_count { stays_near(entries, given, node) }

    at = last_open(edit waiting, entries) else break
    var trail = walker.walk(entries, entries[at].node_at(:origin))
    end = trail[trail.size - 1].to
    if end != trail[0].from { trail = walker.walk(entries, end) }

    spec before = entries
    shift(edit entries, trail)
    proof walker_is_kept(walker, entries, before, trail, 2 * zone_count)
    proof nodes_stay_near(entries, before, given, trail, 2 * zone_count)
  }

  entries
}

// An entry is open until it has been rounded.
pub fn Entry.is_open(self) -> Bool { 0 < @amount < @unit }

fn Entry.node_at(self, end: End) -> Node {
  proved require @link.origin < most_zones and @link.destination < most_zones

  if end is :origin { 2 * @link.origin } else { 2 * @link.destination + 1 }
}

fn is_origin(node: Node) -> Bool { node % 2 == 0 }

fn Walker.of(entries: [Entry], node_count: Size) -> Walker {
  proved require node_count <= 2 * most_zones and have_nodes_below(entries, node_count)
  claim result.is_of(entries, node_count)

  var entries_at = List.filled(node_count, List<Size>())
  for at, entry in entries {
    entries_at[entry.node_at(:origin)].push(at)
    entries_at[entry.node_at(:destination)].push(at)
  }

  Walker { entries_at, trail: [], place: List.filled(node_count, 0) }
}

// Follows open entries from the end of the trail, or from `start` if there's no trail, and returns
// the first cycle that it finds. If it comes to a dead end first, it returns the whole trail.
fn Walker.walk(edit self, entries: [Entry], start: Node) -> List<Step> {
  proved require @is_of(entries, @place.size) and start < @place.size
  proved require any entry in entries { entry.is_open() and entry.touches(start) }
  claim @is_of(entries, old @place.size) and result.size > 0 and is_trail(result, entries)
  claim are_apart(@trail, result)
  claim result[result.size - 1].to == result[0].from
    or (@trail.size == 0
      and (old @trail.size > 0 or result[0].from == start)
      and is_dead_end(entries, result[result.size - 1].to))

  spec first = @trail.first()?.from else start
  var node = @trail.last()?.to else start
  for steps in 0..entries.size + 1 {
    invariant @is_of(entries, old @place.size) and node < @place.size
    invariant @trail.size == old @trail.size + steps and leads(@trail, first, node)

    @place[node] = @trail.size
    take_turns(edit @entries_at[node])
    at = last_open(edit @entries_at[node], entries, @trail.last()?.at)
      else return replace(edit @trail, [])
    next = entries[at].node_at(if is_origin(node) { :destination } else { :origin })
    proof trail_goes_on(@trail, entries, first, Step { at, from: node, to: next })
    @trail.push(Step { at, from: node, to: next })
    place = @place[next]
    if place < @trail.size and @trail[place].from == next { return @trail.split_off(place) }
    node = next
  }

  proof trail_is_short(@trail, entries)
  never
}

// Rotates a node's last few positions, so that a walk leaves by another entry than last time.
fn take_turns(edit positions: List<Size>) {
  claim every at: Size { positions.has(at) == (old positions).has(at) }

  last = positions.pop() else return
  positions.insert(max(positions.size + 1 - exits_in_turn, 0), last)
}

// Returns one of the positions whose entry is open, and drops the closed ones that it comes across.
fn last_open(edit positions: List<Size>, entries: [Entry], other_than: Size? = none) -> Size? {
  proved require every at in positions { at < entries.size }
  claim keeps_open(positions, old positions, entries)
  claim if result is some(at) {
    (old positions).has(at) and entries[at].is_open() and other_than != at
  } else {
    every at in old positions { not entries[at].is_open() or other_than == at }
  }

  for i in reverse 0..positions.size {
    invariant every later in i..positions.size { other_than == positions[later] }

    at = positions[i]
    if not entries[at].is_open() {
      _ = positions.swap_remove(i)
    } else if other_than != at {
      return at
    }
  }

  none
}

// Rounds the entry that's closest to whole, and moves the rest of the trail by as much.
fn shift(edit entries: List<Entry>, trail: [Step]) {
  proved require trail.size > 0 and is_trail(trail, entries)
  claim are_moved_from(entries, old entries) and has_only_moved(entries, old entries, trail)
  claim entries.count(entry => entry.is_open()) < (old entries).count(entry => entry.is_open())
  claim every node: Int {
    total_at(entries, node) == total_at(old entries, node)
      or (trail[0].from != trail[trail.size - 1].to
        and (node == trail[0].from or node == trail[trail.size - 1].to))
  }

  closest = trail.find_min_by(step => entries[step.at].to_whole().abs()) else never
  change = trail[closest].signed(entries[trail[closest].at].to_whole())
  for done, step in trail {
    invariant every later in done..trail.size {
      entries[trail[later].at] == (old entries)[trail[later].at]
    }

    invariant done <= closest or not entries[trail[closest].at].is_open()
    invariant done == 0
      or has_carried(entries, old entries, trail[0].from, trail[done - 1].to, change)
    invariant done > 0 or entries == old entries

    entries[step.at].amount += step.signed(change)
  }

  proof fewer_are_open(entries, old entries, trail[closest].at)
}

// The smaller of the two changes that would round an entry.
fn Entry.to_whole(self) -> Int {
  if @amount < @unit - @amount { -@amount } else { @unit - @amount }
}

// A change is added on the way from an origin to a destination, and taken off on the way back.
fn Step.signed(self, change: Int) -> Int {
  proved require change > Int.min_value()

  if is_origin(@from) { change } else { -change }
}

// The rest is for claims.

pub spec fn node_of(end: End, zone: Int) -> Int {
  if end is :origin { 2 * zone } else { 2 * zone + 1 }
}

pub spec fn Entry.touches(self, node: Int) -> Bool {
  node == node_of(:origin, @link.origin) or node == node_of(:destination, @link.destination)
}

pub spec fn have_nodes_below(entries: [Entry], node_count: Int) -> Bool {
  every entry in entries {
    node_of(:origin, entry.link.origin) < node_count
      and node_of(:destination, entry.link.destination) < node_count
  }
}

pub spec fn total_at(entries: [Entry], node: Int) -> Int {
  entries.sum(entry => if entry.touches(node) { entry.amount } else { 0 })
}

// Only the amounts of open entries have changed.
pub spec fn are_moved_from(entries: [Entry], before: [Entry]) -> Bool {
  entries.size == before.size and every at in 0..before.size {
    entries[at].link == before[at].link
      and entries[at].unit == before[at].unit
      and (before[at].is_open() or entries[at].amount == before[at].amount)
  }
}

// If a node's total has moved, that's by less than the unit of one of its entries.
pub spec fn is_near(entries: [Entry], given: [Entry], node: Int) -> Bool {
  moved = total_at(entries, node) - total_at(given, node)
  moved == 0 or any entry in given { entry.touches(node) and -entry.unit < moved < entry.unit }
}
