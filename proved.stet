// Rules that compare two plans.

import ./traffic { Crossing, Outcome, WeightTotal, Zone, plan }
import ./src/network { is_valid }

pub proof fn thin_routes_change_only_weights(
  zones: [Zone],
  forbidden: [Crossing],
  total: WeightTotal,
) {
  require is_valid(zones, forbidden)

  spec off = plan(zones, forbidden, total, false)
  spec on = plan(zones, forbidden, total, true)
  claim on.flows == off.flows
    and on.unserved == off.unserved
    and on.reserve_spent == off.reserve_spent
  claim on.outcomes.size == off.outcomes.size and every at, outcome in off.outcomes {
    Outcome { ..on.outcomes[at], weights: outcome.weights } == outcome
  }
}
