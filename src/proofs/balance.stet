part of balance

// The list has all of a node's open entries, and no other node's.
spec fn lists_open(positions: [Size], entries: [Entry], node: Int) -> Bool {
  (every at in positions { at < entries.size and entries[at].touches(node) })
    and every at in 0..entries.size {
      if entries[at].is_open() and entries[at].touches(node) { positions.has(at) }
    }
}

spec fn Walker.is_of(self, entries: [Entry], node_count: Int) -> Bool {
  @entries_at.size == node_count
    and @place.size == node_count
    and have_nodes_below(entries, node_count)
    and every node in 0..node_count { lists_open(@entries_at[node], entries, node) }
    and is_trail(@trail, entries)
    and every i, step in @trail {
      step.from < node_count and @place[step.from] == i and step.from != @trail[@trail.size - 1].to
    }
}

spec fn are_apart(trail: [Step], other: [Step]) -> Bool {
  every step in trail {
    every each in other { step.at != each.at }
  }
}

spec fn has_only_moved(entries: [Entry], before: [Entry], trail: [Step]) -> Bool {
  entries.size == before.size and every at in 0..before.size {
    entries[at] == before[at] or any step in trail { step.at == at }
  }
}

proof fn walker_is_kept(
  walker: Walker,
  entries: [Entry],
  before: [Entry],
  shifted: [Step],
  node_count: Int,
) {
  require walker.is_of(before, node_count), are_apart(walker.trail, shifted)
  require are_moved_from(entries, before), has_only_moved(entries, before, shifted)
  claim walker.is_of(entries, node_count)
}

spec fn keeps_open(positions: [Size], before: [Size], entries: [Entry]) -> Bool {
  (every at in positions { before.has(at) }) and every at in before {
    at < entries.size and (positions.has(at) or not entries[at].is_open())
  }
}

spec fn Step.crosses(self, entries: [Entry]) -> Bool {
  @at < entries.size
    and entries[@at].is_open()
    and entries[@at].touches(@from)
    and entries[@at].touches(@to)
    and @from != @to
}

spec fn is_trail(trail: [Step], entries: [Entry]) -> Bool {
  trail.all_distinct(step => step.at)
    and (every step in trail { step.crosses(entries) })
    and every i in 1..trail.size { trail[i - 1].to == trail[i].from }
}

spec fn leads(trail: [Step], start: Int, end: Int) -> Bool {
  if trail.size == 0 {
    start == end
  } else {
    trail[0].from == start and trail[trail.size - 1].to == end
  }
}

// The node has one open entry at most.
spec fn is_dead_end(entries: [Entry], node: Int) -> Bool {
  every j in 0..entries.size {
    every i in 0..j {
      not (entries[i].is_open()
        and entries[i].touches(node)
        and entries[j].is_open()
        and entries[j].touches(node))
    }
  }
}

// At a node that's new to the trail, only the last step's entry has been crossed.
proof fn trail_goes_on(trail: [Step], entries: [Entry], start: Int, next: Step) {
  require is_trail(trail, entries), leads(trail, start, next.from), next.crosses(entries)
  require every step in trail { step.from != next.from }
  require trail.size == 0 or trail[trail.size - 1].at != next.at
  claim is_trail(trail + [next], entries)
}

proof fn trail_is_short(trail: [Step], entries: [Entry]) {
  require is_trail(trail, entries)
  claim trail.size <= entries.size

  pigeonhole_in_range(trail, step => step.at, 0, entries.size)
}

// The totals are as they were, but for a change that's been carried from one node to another.
spec fn has_carried(entries: [Entry], before: [Entry], from: Int, to: Int, change: Int) -> Bool {
  every node: Int {
    signed = if node % 2 == 0 { -change } else { change }
    total_at(entries, node)
      == total_at(before, node)
        + (if node == to { signed } else { 0 })
        - (if node == from { signed } else { 0 })
  }
}

proof fn fewer_are_open(entries: [Entry], before: [Entry], closed: Int) {
  require are_moved_from(entries, before), 0 <= closed < before.size
  require before[closed].is_open(), not entries[closed].is_open()
  claim entries.count(entry => entry.is_open()) < before.count(entry => entry.is_open())
}

// The least and the most that a node's total could end up as.
spec fn least_at(entries: [Entry], node: Int) -> Int {
  entries.sum(entry => if entry.touches(node) and not entry.is_open() { entry.amount } else { 0 })
}

spec fn most_at(entries: [Entry], node: Int) -> Int {
  entries.sum(entry => if not entry.touches(node) {
    0
  } else if entry.is_open() {
    entry.unit
  } else {
    entry.amount
  })
}

// A node's total hasn't moved, or else it'll be near however its open entries are rounded.
spec fn stays_near(entries: [Entry], given: [Entry], node: Int) -> Bool {
  total_at(entries, node) == total_at(given, node) or any entry in given {
    entry.touches(node)
      and most_at(entries, node) - entry.unit
        < total_at(given, node)
        < least_at(entries, node) + entry.unit
  }
}

proof fn range_narrows(entries: [Entry], before: [Entry], node: Int) {
  require are_moved_from(entries, before)
  claim least_at(before, node) <= least_at(entries, node)
  claim most_at(entries, node) <= most_at(before, node)
}

proof fn dead_end_is_narrow(entries: [Entry], node: Int, at: Int) {
  require is_dead_end(entries, node), 0 <= at < entries.size
  require entries[at].is_open(), entries[at].touches(node)
  claim least_at(entries, node) == total_at(entries, node) - entries[at].amount
  claim most_at(entries, node) == least_at(entries, node) + entries[at].unit
}

proof fn nodes_stay_near(
  entries: [Entry],
  before: [Entry],
  given: [Entry],
  trail: [Step],
  node_count: Int,
) {
  require are_moved_from(entries, before), are_moved_from(before, given)
  require trail.size > 0, is_trail(trail, before)
  require every node in 0..node_count {
    total_at(entries, node) == total_at(before, node)
      or (is_dead_end(before, node) and (node == trail[0].from or node == trail[trail.size - 1].to))
  }

  require every node in 0..node_count { stays_near(before, given, node) }
  claim every node in 0..node_count { stays_near(entries, given, node) } by {
    range_narrows(entries, before, node)
    if total_at(entries, node) != total_at(before, node) {
      at = if node == trail[0].from { trail[0].at } else { trail[trail.size - 1].at }
      dead_end_is_narrow(before, node, at)
    }
  }
}
