# traffic
A Stet package that works out how much of each zone's demand stays home, and how much spills to which neighbors. It serves local demand first, and then spills the excess tier by tier, dividing contested spare capacity in proportion to need. A zone may keep a reserve, which is only spent as a last resort. It uses no files, network or clock.

Add it to a program with `stet add PATH_TO_THIS_FOLDER local/traffic`, and then:

```stet
import local/traffic { Crossing, Zone }

fn main() {
  zones: List<Zone> = [
    Zone { name: "dublin", demand: 900, capacity: 600, fallbacks: [["paris"], ["ohio"]] },
    Zone { name: "berlin", demand: 150, capacity: 800, health: :down, fallbacks: [["paris"], ["ohio"]] },
    Zone { name: "paris", demand: 500, capacity: 1000, headroom_percent: 5, reserve_percent: 15 },
    Zone { name: "ohio", demand: 0, capacity: 2000 },
  ]

  plan = traffic.plan(zones, forbidden: [Crossing { from: "berlin", to: "ohio" }])
  for flow in plan.flows {
    Console.print("{flow.from} -> {flow.to}: {flow.amount} ({flow.on_reserve} on reserve)")
  }

  Console.print("unserved: {plan.unserved}, on reserve: {plan.reserve_spent}")
}
```
```text
berlin -> paris: 150 (50 on reserve)
dublin -> dublin: 600 (0 on reserve)
dublin -> paris: 200 (0 on reserve)
dublin -> ohio: 100 (0 on reserve)
paris -> paris: 500 (0 on reserve)
unserved: 0, on reserve: 50
```
Paris has 300 to spare below its reserve, which Dublin and Berlin divide 2 to 1, as their needs are. Dublin sends the rest to Ohio, but Berlin may not, so its last 50 go on Paris's reserve. demo/main.stet is a longer example, which prints routing weights too.

## What you give
`plan(zones, forbidden = [], weight_total = 10_000, keep_thin_routes = false)` takes whole numbers, in any one unit. For fractions, use a smaller unit.

| A `Zone`'s field | What it means |
|-|-|
| `name` | No two zones may share one. Names are compared exactly. |
| `demand` | What arrives at this zone. |
| `capacity` | What it can serve when it's fully healthy. |
| `health` | `:up` (the default), `:down`, or `:partly_up(Hosts { healthy: 3, total: 4 })`, which scales its capacity. |
| `headroom_percent` | The part of its healthy capacity that must stay free. The default is 0. |
| `reserve_percent` | The part of its healthy capacity that's only spent as a last resort. The default is 0. |
| `fallbacks` | Tiers of zone names, best first. The zones in one tier rank equally. |

`zone.usable_capacity()` is its capacity after health, and then after headroom, rounded down each time. `zone.ordinary_capacity()` is what that would be if its headroom were the two percents added together, and `zone.reserve()` is the rest of its usable capacity. Before you call those two, check `zone.has_room_for_reserve()`, which says that the percents come to 100 at most. A forbidden `Crossing` bars one direction.

A fallback that's listed again is ignored, and so is a zone's own name, but **its tier keeps its place,** as an empty tier does. So don't list a zone as its own first tier, since home comes first anyway. If a has the tiers [a], [x] and b has just [x], then x is a's second tier and b's first, and a only gets what b leaves.

The types rule out a number that's out of range, and building one panics. So check numbers from outside with `Amount.of(n)`, `Percent.of(n)` or `WeightTotal.of(n)`, and that a report has no more healthy hosts than hosts. `plan` fails with a `Problem` if two zones share a name, a fallback or a crossing names an unknown zone, a crossing goes from a zone to itself, a zone's headroom and reserve come to more than 100%, or the total demand doesn't fit in an Int.

## What you get
- `plan.flows` is the table. Each row has `from`, `to`, `amount` and `tier`, where tier 0 is home. `on_reserve` is the part of the amount that's on the destination's reserve.
- `plan.unserved` is the total demand that's left unserved, and `plan.reserve_spent` is the total that's on reserves, for you to alert on.
- `plan.outcomes` has an entry for each zone, which `plan.outcome(name)` finds. It has the zone's `served` and `unserved` demand, its `load` and `spare` capacity, its `reserve_spent`, and its `weights`.
- `weights.routes` gives each destination's `weight`, and `weights.rejected` is the weight of requests to turn away. Together they add up to `weight_total`. **Have your router honor `rejected`,** or it will overload the destinations.

## How far the weights can overload a zone
The flows are exact, but each weight is rounded down or up, so **following the weights can put a destination over its usable capacity.** There's an exact limit, which you can size its headroom by: **the weights send a destination its rows and one unit of its busiest sender's weight at most.**
- What they send it is the sum, over all zones, of each zone's demand times its weight for that destination, divided by `weight_total`.
- The unit is the largest demand among the zones that have a row to it, itself included, divided by `weight_total`. That can be a lot for a small zone beside a large one, so choose a total that makes it small enough.
- If you keep thin routes, the limit is for all the other rows. Thin rows and their weights count toward neither the sum nor the unit, and come on top.

Zones are rounded in order of name, and make up for each other's rounding at the destinations that they share. If that would break the limit anywhere, the whole plan is rounded again in a way that keeps it. So a change in one zone can move any other zone's weights by one unit each.

## Keeping thin routes
A row is *thin* if its exact share of `weight_total` is less than one unit. Its weight may round to 0, and then it has no route, so your router may let that destination go cold. With `keep_thin_routes: true`, thin rows get a weight of 1 first. The zone's other weights are rounded down, and then some of them get any units that are left. Only the weights change.

```stet
zones: List<Zone> = [
  Zone { name: "dublin", demand: 1000, capacity: 997, fallbacks: [["paris"]] },
  Zone { name: "paris", demand: 0, capacity: 100 },
]

plain = traffic.plan(zones, weight_total: 100)  // Dublin's weights are dublin 100.
kept = traffic.plan(zones, weight_total: 100, keep_thin_routes: true)  // dublin 99 and paris 1.
```

**This can put more on a destination than plain rounding does,** and take it far over its usable capacity. Paris gets 10 here, for a flow of 3. Every sender keeps its thin route however much the destination has gained already, so the excess can reach nearly one unit of *each* sender's weight. If ten zones with a demand of 1,000 each spill 1 to a zone with room for 10, weights out of 100 send it 100.

**A zone with several thin rows may not keep them all.** No weight goes below its own share rounded down, so thin routes only get the units that rounding down leaves. Out of 100, rows of 990, 5 and 5 get 99, 1 and no route. The thin rows that lost the most go first, counting what their destinations have lost or gained by earlier zones. A larger `weight_total` makes fewer rows thin, and none is if the total is at least the zone's demand.

`rejected` isn't raised for being small, and a zone with no demand has no rows, so its weights are the same either way.

## How reserves are spent
Demand is placed in two rounds. The first uses only ordinary capacity, at home and then through every tier, and nothing that it places is moved later. The second places what's still unserved on the reserves, by the same rules. So a distant zone's ordinary capacity is used before any reserve, even one's own. Headroom is never spent.

## How a tier is divided
In each round, every zone's first tier is settled before anyone's second. Within a tier, as much is served as the lists allow, and zones get the same fraction of their remaining need as far as that's possible. So a zone that has an equally ranked alternative makes way for one that has none. Where there's more than enough, destinations give the same fraction of their spare capacity. The order of your zones, and of the names in a tier, makes no difference.

## How long it takes
A thousand zones that all list each other take about 0.3 s, and a dense network of 2,000 takes up to about 3 s. Ten thousand with a few neighbors each take up to about 3 s, and at that size the time grows with the square of their number, so 40,000 can take a minute. These times hold when capacities are nearly tied.

A plan that spends reserves can take two or three times as long. Rounding a plan again adds about 0.2 s to those thousand zones or ten thousand, but a few seconds if a larger network has hundreds of thousands of rows.

## What's proved
For every input, `plan` finishes and doesn't panic, as long as memory lasts. It refuses input only for the reasons above, and any plan that it returns keeps these rules.

The flows:
- Each zone's served and unserved demand add up exactly to what it asked for, and its outcome agrees with the table of flows. So does the reserve that it has spent, and the plan's totals add up the outcomes.
- The flows give no zone more than its usable capacity, and neither round gives it more than its ordinary capacity or its reserve. Those follow the formulas above.
- Visitors never displace a zone's demand. It keeps at home all that its ordinary capacity allows, and if any of its demand is unserved, it serves no visitors.
- A zone's demand goes on a reserve only if its ordinary capacity, and that of every destination allowed to it, is full.
- A zone has unserved demand only if it, and every destination allowed to it, is full, reserves included.
- Traffic only goes to zones that its origin listed, and never over a forbidden crossing.
- The table has one row at most for each origin and destination, and none is for 0, or for less than it has on reserve. It's ordered by origin, then tier, then destination, and the outcomes are in order of name.

Within each round, for that round's demand and capacity:
- Each zone serves as much of its own demand as it can, and traffic only goes to a later tier if the earlier ones are full.
- One zone's first tier comes before another's second, and so on. A zone only uses a destination if every zone that has it in an earlier tier was served in full by the end of that tier.
- Contested capacity is shared in proportion to need. If a zone uses a destination that another has in the same tier, handing one unit to the other wouldn't bring them any closer to getting the same fraction of their remaining need from that tier.

The weights are rounded, so the rules above about capacity don't carry over to them. They keep these instead:
- Together they send no zone more than its rows and one unit of its busiest sender's weight. With `keep_thin_routes`, that leaves out the thin rows and their weights.
- Each zone's weights add up to `weight_total`, and only lead to its home or to allowed destinations. No route is repeated or has a weight of 0.
- No route leads to a zone that's down, or that has no usable capacity for another reason.
- A zone that has demand gets weights in proportion to its rows' whole amounts, and `rejected` in proportion to its unserved demand. Every route has a flow, and nothing is rejected unless some demand is unserved. Each weight is its exact share rounded down or up, so a share of less than one unit can round to 0.
- With `keep_thin_routes`, all of that still holds, and thin rows are the first to be rounded up. A row can still have no route, but only if the zone's other thin rows took every unit that was left after rounding down.
- That option changes only weights. The flows, the totals and the rest of each outcome are the same with it and without it.
- A zone with no demand sends all its weight to the first of these that exists: home, if it has any ordinary capacity; its first tier with ordinary capacity to spare; home, if it has any reserve; its first tier with unspent reserve. Home counts even if visitors have filled it, and a tier's weights are in proportion to what's left, rounded down or up. The weight is only rejected if none of them exists.

Two stronger rules are proved only for the step that divides one tier, and not for the whole plan:
- No other way to divide that tier would serve more from it. Dividing an earlier tier differently might serve more in all.
- No zone could get more from that tier without taking from one that's no better off for its need, even if several zones made way.

## What's only tested
- Those two rules for a whole plan, who wins a tie, and that destinations give the same fraction of their spare capacity. On random networks, what each zone sends and receives in each round and tier is compared with a model that hands out one unit at a time.
- That each round's flows are exactly those of a plan with just that round's demand and capacity, and no reserves.
- How a zone's share of a tier is spread over its destinations, where those totals leave a choice. Only a few examples test that.
- Which weights are rounded up, beyond the rule for thin rows above. That includes which thin rows get a route when not all can, and that the option doesn't favor a small `rejected` or change the weights of a zone with no demand.
- That weights which are rounded in order of name stand if they keep the limit. On random networks, they're compared with a model of that rounding.
- The order of a zone's routes, and that the order of the input doesn't matter.
- Which `Problem` bad input gets, and its message.
- The times above, since the proof that `plan` finishes gives no useful limit. test/large.stet prints how long large networks take, and test/ties.stet fails if one with nearly tied capacities takes more than 10 s.
- That `stet add` has nothing to warn of (test/add.sh).

No rule is left to a check at run time. If your own function has to be proved not to panic, give it `claim never panics`, which can use these proofs. A `must not panic` line in your program can't, and refuses a call of `plan`.
