// Plans the traffic of four zones on a busy day, and again after one of them has gone down.

import traffic { Crossing, Hosts, Plan, Zone }

fn print_plan(title: Str, plan: Plan) {
  Console.print("{title}: {plan.unserved} unserved, {plan.reserve_spent} on reserve")
  for flow in plan.flows {
    on_reserve = if flow.on_reserve > 0 { ", {flow.on_reserve} of it on reserve" } else { "" }
    Console.print("  {flow.from} -> {flow.to}: {flow.amount} in tier {flow.tier}{on_reserve}")
  }

  for outcome in plan.outcomes {
    weights = outcome.weights
    routes = weights.routes.map(route => "{route.weight}% to {route.to}")
    Console.print("  {outcome.name} sends {routes.join(", ")} and rejects {weights.rejected}%")
  }
}

fn main() {
  var zones: List<Zone> = [
    Zone { name: "dublin", demand: 900, capacity: 600, fallbacks: [["paris"], ["virginia"]] },
    Zone {
      name: "frankfurt",
      demand: 750,
      capacity: 800,
      health: :partly_up(Hosts { healthy: 3, total: 4 }),
      fallbacks: [["paris"], ["virginia"]],
    },
    Zone {
      name: "paris",
      demand: 500,
      capacity: 1000,
      headroom_percent: 5,
      reserve_percent: 15,
      fallbacks: [["dublin", "frankfurt"], ["virginia"]],
    },
    Zone { name: "virginia", demand: 1400, capacity: 2500, reserve_percent: 20 },
  ]

  // Frankfurt's requests have to stay in Europe.
  forbidden = [Crossing { from: "frankfurt", to: "virginia" }]
  print_plan("A busy day", traffic.plan(zones, forbidden, weight_total: 100))

  zones[2].health = :down
  print_plan("Paris is down", traffic.plan(zones, forbidden, weight_total: 100))
}
