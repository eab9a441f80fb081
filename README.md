# traffic
This is a Stet package that works out how much of each zone's demand stays home, and how much spills to which neighbors. You give it each zone's demand, its capacity and its ranked tiers of fallback zones. It returns a table of flows, the weights for each zone's router, and the demand that's left unserved. It uses no files, network or clock.

## Making a plan
Run these commands to make a program and add the package to it.

```sh
stet new planner tool empty
cd planner
stet add PATH_TO_THIS_FOLDER local/traffic
```

Put this in src/main.stet, and run it with `stet run`.

```stet
import local/traffic { Crossing, Zone }

fn main() {
  zones: List<Zone> = [
    Zone { name: "dublin", demand: 900, capacity: 600, fallbacks: [["paris"], ["ohio"]] },
    Zone { name: "berlin", demand: 150, capacity: 800, health: :down, fallbacks: [["paris"], ["ohio"]] },
    Zone { name: "paris", demand: 500, capacity: 1000, headroom_percent: 5, reserve_percent: 15 },
    Zone { name: "ohio", demand: 0, capacity: 2000 },
  ]

  plan = traffic.plan(zones, forbidden: [Crossing { from: "berlin", to: "ohio" }])
  for flow in plan.flows {
    Console.print("{flow.from} -> {flow.to}: {flow.amount} ({flow.on_reserve} on reserve)")
  }

  Console.print("unserved: {plan.unserved}, on reserve: {plan.reserve_spent}")
}
```
```text
berlin -> paris: 150 (50 on reserve)
dublin -> dublin: 600 (0 on reserve)
dublin -> paris: 200 (0 on reserve)
dublin -> ohio: 100 (0 on reserve)
paris -> paris: 500 (0 on reserve)
unserved: 0, on reserve: 50
```

Paris has 300 to spare below its reserve, which Dublin and Berlin divide 2 to 1, as their needs are. Dublin sends the rest to Ohio, but Berlin may not, so its last 50 go on Paris's reserve. For a longer example that prints weights too, run `stet run demo/main.stet` in this folder.

## What you give
The call is `plan(zones, forbidden = [], weight_total = 10_000, keep_thin_routes = false)`. It takes whole numbers in any one unit, so use a smaller unit if you have fractions. A forbidden `Crossing` bars one direction only.

| A `Zone`'s field | What it means |
|-|-|
| `name` | Names are compared exactly, and they sort by their bytes. |
| `demand` | This is what arrives at the zone, even if it's down. |
| `capacity` | This is what it can serve when it's fully healthy. |
| `health` | It's `:up` by default. `:down` leaves it no capacity, and `:partly_up(Hosts { healthy: 3, total: 4 })` scales its capacity. |
| `headroom_percent` | This part of its healthy capacity is never spent, by its own demand or by visitors. The default is 0. |
| `reserve_percent` | This part of its healthy capacity is only spent as a last resort. The default is 0. |
| `fallbacks` | These are tiers of zone names, best first. The zones in one tier rank equally. |

`zone.usable_capacity()` is its capacity after health, and then after headroom, rounded down each time. `zone.ordinary_capacity()` is what that would be if its headroom were the two percents added together, and `zone.reserve()` is the rest of its usable capacity. Before you call those two, check `zone.has_room_for_reserve()`, which says that the percents come to 100 at most.

A fallback that's listed again is ignored, and so is a zone's own name. But **a tier keeps its place** even if it's empty, or all its zones are ignored, forbidden or full. So don't list a zone as its own first tier, since home comes first anyway. If a has the tiers [a], [x] and b has just [x], then a only gets what b leaves of x.

The types rule out a number that's out of range, and building one panics. So check numbers from outside with `Amount.of(n)`, `Percent.of(n)` or `WeightTotal.of(n)`, and check that a report has no more healthy hosts than hosts. `plan` fails with a `Problem` in these cases:
- The total demand doesn't fit in an Int.
- Two zones share a name.
- A zone's headroom and reserve come to more than 100%.
- A crossing names an unknown zone, or goes from a zone to itself.
- A fallback names an unknown zone.

## What you get
- `plan.flows` is the table. Each row has `from`, `to`, `amount` and `tier`, where tier 0 is home. Its `on_reserve` is the part of the amount that's on the destination's reserve.
- `plan.unserved` is the total demand that's left unserved, and `plan.reserve_spent` is the total that's on reserves, for you to alert on.
- `plan.outcomes` has an entry for each zone, which `plan.outcome(name)` finds. It has the zone's `served` and `unserved` demand, its `load` and `spare` capacity, its `reserve_spent`, and its `weights`.
- `weights.routes` gives each destination's `weight`, with the most preferred first, and `weights.rejected` is the weight of requests to turn away. **Have your router honor `rejected`,** or it will overload the destinations.

## How demand is placed
Demand is placed in two rounds. The first uses only ordinary capacity, and nothing that it places is moved later. The second places what's still unserved on the reserves, by the same rules. So a distant zone's ordinary capacity is used before any reserve, even one's own.

In each round, every zone serves its own demand first. Then every zone's first tier is settled, then every zone's second, and so on. Traffic makes one hop, and never goes on through its destination's fallbacks.

Within a tier, as much is served as the lists allow, and zones get the same fraction of their remaining need from the whole tier, as far as that's possible. So a zone that has an equally ranked alternative makes way for one that has none. Where there's more than enough, destinations give the same fraction of their spare capacity. The order of your zones, and of the names in a tier, makes no difference.

## How weights are made
A zone's weights are its rows and its unserved demand, scaled to add up to `weight_total`. Each is its exact share rounded down or up, and a route that rounds to 0 is left out.

### How far they can overload a zone
The flows are exact, but following the rounded weights can put a destination over its usable capacity. You can size its headroom by this limit: **the weights send a destination its rows and one unit of its busiest sender's weight at most.**
- What they send it is the sum, over all zones, of each zone's demand times its weight for that destination, divided by `weight_total`.
- The unit is the largest demand among the zones that have a row to it, itself included, divided by `weight_total`. That can be a lot for a small zone beside a large one, so choose a total that makes it small enough.

Zones are rounded in order of name, and make up for each other's rounding at the destinations that they share. If that would break the limit anywhere, the whole plan is rounded again in a way that keeps it. So a change in one zone can move any other zone's weights by one unit each.

### Keeping thin routes
A row is *thin* if its exact share of `weight_total` is less than one unit. It may then get no route, and your router may let that destination go cold. With `keep_thin_routes: true`, thin rows are rounded up to 1 before any other weight is rounded up.

```stet
import local/traffic { Zone }

fn main() {
  zones: List<Zone> = [
    Zone { name: "dublin", demand: 1000, capacity: 997, fallbacks: [["paris"]] },
    Zone { name: "paris", demand: 0, capacity: 100 },
  ]

  for keep_thin_routes in [false, true] {
    plan = traffic.plan(zones, weight_total: 100, keep_thin_routes: keep_thin_routes)
    routes = plan.outcomes[0].weights.routes.map(route => "{route.to} {route.weight}")
    Console.print("{keep_thin_routes}: {routes.join(", ")}")
  }
}
```
```text
false: dublin 100
true: dublin 99, paris 1
```

**Thin routes that are kept come on top of the limit,** and can take a destination far over its usable capacity. Their rows and weights count toward neither the sum nor the unit. Paris gets 10 here, for a flow of 3. Every sender keeps its thin route however much the destination has gained already, so if ten zones with a demand of 1,000 each spill 1 to a zone with room for 10, weights out of 100 send it 100.

**A zone with several thin rows may not keep them all,** since they only get the units that rounding down leaves. Out of 100, rows of 990, 5 and 5 get 99, 1 and no route. A larger `weight_total` makes fewer rows thin, and none is thin if the total is at least the zone's demand.

### Idle zones
A zone with no demand has no rows, but it still gets weights, for requests that arrive before the next plan. They lead to the first of these places that exists, and they reject everything if none does.
1. They lead home, if it has any ordinary capacity.
2. They lead to its first tier with ordinary capacity to spare, in proportion to what's left.
3. They lead home, if it has any reserve.
4. They lead to its first tier with unspent reserve, in proportion to what's left.

## Known limits
- Rank beats need, so demand can go unserved that another plan would serve. A zone doesn't use its alternatives to make way for one that lists a destination in a later tier.
- A ban can cost a zone its rank. If its whole first tier is forbidden, its second still comes after everyone else's first.
- A reserve can cost another zone its share while it goes unspent, since its owner competes for a neighbor's ordinary capacity before using it.
- An idle zone's weights can lead to a zone that's full or nearly so. Home counts even if visitors have filled it, and a tier counts if it has one unit to spare.
- Where a tier's totals leave a choice of rows, a small change can move a lot of traffic, and zones that are alike can get different routes.
- `plan.outcome(name)` searches the list, so loop over `plan.outcomes` if you want every outcome.

## How long it takes
A thousand zones that all list each other take about 0.3 s, and a dense network of 2,000 takes up to about 3 s. Ten thousand with a few neighbors each take up to about 3 s, and at that size the time grows with the square of their number, so 40,000 can take a minute. These times hold when capacities are nearly tied.

A plan that spends reserves can take two or three times as long. Rounding a plan again adds about 0.2 s to those thousand zones or ten thousand, but a few seconds if a larger network has hundreds of thousands of rows.

## What's proved
For every input, `plan` finishes and doesn't panic, as long as memory lasts. It refuses input in just the cases above, and any plan that it returns keeps the rules below. No rule is left to a check at run time.

These rules hold for the flows:
- Each zone's served and unserved demand add up exactly to what it asked for. Its outcome agrees with the table, and the plan's totals add up the outcomes.
- No zone is given more than its usable capacity, and neither round gives it more than its ordinary capacity or its reserve. Those follow the formulas above.
- Visitors never displace a zone's demand. It keeps at home all that its ordinary capacity allows, and if any of its demand is unserved, it serves no visitors.
- A zone's demand goes on a reserve only if its ordinary capacity, and that of every destination allowed to it, is full. It goes unserved only if all their reserves are full too.
- Traffic only goes to zones that its origin listed, and never over a forbidden crossing.
- The table has one row at most for each origin and destination, and none is for 0, or for less than it has on reserve. It's ordered by origin, then tier, then destination, and the outcomes are in order of name.

These hold within each round, for that round's demand and capacity:
- Each zone serves as much of its own demand as it can, and traffic only goes to a later tier if the earlier ones are full.
- A zone only uses a destination if every zone that has it in an earlier tier was served in full by the end of that tier.
- If a zone uses a destination that another has in the same tier, handing one unit to the other wouldn't bring them any closer to getting the same fraction of their remaining need from that tier.

These hold for the weights:
- They add up to `weight_total`, and are rounded from the exact shares as described above. No route is repeated or has a weight of 0.
- They keep the limit on overloading a zone, which leaves out thin routes that are kept.
- They only lead home or to allowed destinations, and never to a zone that has no usable capacity.
- In a zone that has demand, every route has a flow, and nothing is rejected unless some demand is unserved.
- An idle zone's weights lead where the list above says.
- With `keep_thin_routes`, a row only goes without a route if its zone's other thin rows took every unit that rounding down left. The option changes nothing in the plan but weights.

Two stronger rules are proved only for the step that divides one tier, and not for the whole plan:
- No other way to divide that tier would serve more from it. Dividing an earlier tier differently might serve more in all.
- No zone could get more from that tier without taking from one that's no better off for its need, even if several zones made way.

If your own function has to be proved not to panic, give it `claim never panics`, which can use these proofs. A `must not panic` line in your program can't use them, and refuses a call of `plan`.

## What's only tested
- On random networks, what each zone sends and receives in each round and tier is compared with a model that hands out one unit at a time. That tests the last two rules for a whole plan, who wins a tie, and that destinations give the same fraction of their spare capacity.
- Random networks also test that each round's flows are those of a plan with just that round's demand and capacity, that routes are in order, and that the order of the input doesn't matter.
- Which weights are rounded up is only tested, beyond the rules above. That includes which thin rows get a route when not all can, and that the option doesn't favor a small `rejected` or change an idle zone's weights. Where rounding in order of name keeps the limit, the weights are compared with a model of it.
- Only a few examples test how a zone's share of a tier is spread over its destinations, where the totals leave a choice.
- Examples test which `Problem` bad input gets, and its message.
- The times are only measured, since the proof that `plan` finishes gives no useful limit. test/large.stet prints how long large networks take, and test/ties.stet fails if one with nearly tied capacities takes more than 10 s.
- test/add.sh tests that `stet add` has nothing to warn of.

## Working on the package
Run `stet prove --thorough`, and then `stet test --thorough --scripts`. NOTES.md has the rules that a change has to keep.

Start reading at `plan` in traffic.stet, whose claims state most of what's proved. It calls src/network.stet to check the input, src/rounds.stet to place the demand, and src/limit.stet to work out the weights. Each module's first comment says what it's for, and the lemmas are in src/proofs/.
