// What the scripts that plan large networks share.

import traffic { Plan, Zone }

// The names sort in the same order as the positions.
pub fn name_of(at: Int) -> Text { "z{at.zero_pad(5)}" }

// Returns a plan and the time that it took, and prints that time.
pub fn timed_plan(title: Str, zones: [Zone], keep_thin_routes: Bool = false) -> (Plan, Duration) {
  start = Clock.monotonic()
  plan = traffic.plan(zones, keep_thin_routes: keep_thin_routes)
  took = Clock.monotonic() - start
  Console.print("{title}: {zones.size} zones, {plan.flows.size} flows, {took.ms()} ms")
  (plan, took)
}
