// Makes zones, and prints the parts of a plan, for the tests that are written as examples.

import traffic { Amount, Percent, Plan, Weights, Zone }

pub fn zone(
  name: Str,
  demand: Amount,
  capacity: Amount,
  fallbacks: List<List<Text>> = [],
  reserve_percent: Percent = 0,
) -> Zone {
  Zone { name, demand, capacity, fallbacks, reserve_percent }
}

// Returns zones that have capacity and no demand.
pub fn spare_zones(count: Size, capacity: Amount) -> List<Zone> {
  List.filled_by(count, at => zone("spare {at.zero_pad(3)}", 0, capacity))
}

// Prints the table, or one zone's rows of it, as in "a>a 840 (40), a>b 60". A number in parentheses
// is the part of a row that's on reserve.
pub fn rows(plan: Plan, from: Str? = none) -> Text {
  texts = plan.flows.filter(flow => from is none or from == flow.from[..]).map(flow => {
    on_reserve = if flow.on_reserve > 0 { " ({flow.on_reserve})" } else { "" }
    "{flow.from}>{flow.to} {flow.amount}{on_reserve}"
  })

  texts.join(", ")
}

// Returns the tier of each row.
pub fn tiers(plan: Plan) -> List<Size> { plan.flows.map(flow => flow.tier) }

// Prints a zone's weights, as in "a 89, b 1, rejected 10". The rejected weight is left out if it's
// 0.
pub fn weights(plan: Plan, name: Str) -> Text {
  own = weights_of(plan, name)
  var texts = own.routes.map(route => "{route.to} {route.weight}")
  if own.rejected > 0 { texts.push("rejected {own.rejected}") }
  texts.join(", ")
}

// Returns one zone's weight for another, which is 0 if it has no route there.
pub fn weight(plan: Plan, from: Str, to: Str) -> Amount {
  weights_of(plan, from).routes.first_where(route => route.to == to)?.weight else 0
}

fn weights_of(plan: Plan, name: Str) -> Weights {
  (plan.outcome(name) else panic("the test names a zone")).weights
}
