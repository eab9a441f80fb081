# traffic
A Stet package that works out how much of each zone's demand stays home, and how much spills to which neighbors. It serves local demand first, and then spills the excess tier by tier, dividing contested spare capacity in proportion to need. It uses no files, network or clock.

Add it to a program with `stet add PATH_TO_THIS_FOLDER local/traffic`, and then:

```stet
import local/traffic { Crossing, Zone }

fn main() {
  zones: List<Zone> = [
    Zone { name: "dublin", demand: 900, capacity: 600, fallbacks: [["paris"], ["ohio"]] },
    Zone { name: "berlin", demand: 150, capacity: 800, health: :down, fallbacks: [["paris"], ["ohio"]] },
    Zone { name: "paris", demand: 500, capacity: 1000, headroom_percent: 20 },
    Zone { name: "ohio", demand: 0, capacity: 2000 },
  ]

  plan = traffic.plan(zones, forbidden: [Crossing { from: "berlin", to: "ohio" }])
  for flow in plan.flows { Console.print("{flow.from} -> {flow.to}: {flow.amount}") }
  Console.print("unserved: {plan.unserved}")
}
```
```text
berlin -> paris: 100
dublin -> dublin: 600
dublin -> paris: 200
dublin -> ohio: 100
paris -> paris: 500
unserved: 50
```
Paris has 300 to spare, which Dublin and Berlin divide 2 to 1, as their needs are. Dublin sends the rest to Ohio, but Berlin may not. demo/main.stet is a longer example, which prints routing weights too.

## What you give
`plan(zones, forbidden = [], weight_total = 10_000)` takes whole numbers, in any one unit. For fractions, use a smaller unit.

| A `Zone`'s field | What it means |
|-|-|
| `name` | No two zones may share one. Names are compared exactly. |
| `demand` | What arrives at this zone. |
| `capacity` | What it can serve when it's fully healthy. |
| `health` | `:up` (the default), `:down`, or `:partly_up(Hosts { healthy: 3, total: 4 })`, which scales its capacity. |
| `headroom_percent` | The part of its healthy capacity that must stay free. The default is 0. |
| `fallbacks` | Tiers of zone names, best first. The zones in one tier rank equally. |

`zone.usable_capacity()` is its capacity after health, and then after headroom, rounded down each time. A forbidden `Crossing` bars one direction.

The types rule out a number that's out of range, and building one panics. So check numbers from outside with `Amount.of(n)`, `Percent.of(n)` or `WeightTotal.of(n)`, and that a report has no more healthy hosts than hosts. `plan` fails with a `Problem` if two zones share a name, a fallback or a crossing names an unknown zone, a crossing goes from a zone to itself, or the total demand doesn't fit in an Int.

## What you get
- `plan.flows` is the table. Each row has `from`, `to`, `amount` and `tier`, where tier 0 is home.
- `plan.unserved` is the total demand that's left unserved.
- `plan.outcomes` has an entry for each zone, which `plan.outcome(name)` finds. It has the zone's `served` and `unserved` demand, its `load` and `spare` capacity, and its `weights`.
- `weights.routes` gives each destination's `weight`, and `weights.rejected` is the weight of requests to turn away. Together they add up to `weight_total`. **Have your router honor `rejected`,** or it will overload the destinations.

The flows are exact, but each weight is rounded down or up, so **following the weights can put a destination over its usable capacity.** Zones that share a destination make up for each other's rounding, so expect up to about one unit of its busiest sender's weight, which is that sender's demand divided by `weight_total`. That can be a lot for a small zone beside a large one, so choose a `weight_total` that makes it small enough.

## How a tier is divided
Every zone's first tier is settled before anyone's second. Within a tier, as much is served as the lists allow, and zones get the same fraction of their remaining need as far as that's possible. So a zone that has an equally ranked alternative makes way for one that has none. Where there's more than enough, destinations give the same fraction of their spare capacity. The order of your zones, and of the names in a tier, makes no difference.

A thousand zones that all list each other take about 0.2 s. Ten thousand with a few neighbors each take up to about 3 s, and at that size the time grows with the square of their number, so 40,000 can take a minute.

## What's proved
For every input, `plan` finishes and doesn't panic, as long as memory lasts. It refuses input only for the reasons above, and any plan that it returns keeps these rules.

The flows:
- Each zone's served and unserved demand add up exactly to what it asked for, and its outcome agrees with the table of flows.
- The flows give no zone more than its usable capacity, which follows the formula above.
- Each zone serves as much of its own demand as its usable capacity allows, so visitors never displace it.
- A zone has unserved demand only if it, and every destination allowed to it, is full.
- Traffic only goes to zones that its origin listed, and never over a forbidden crossing. It only goes to a later tier if the earlier ones are full.
- One zone's first tier comes before another's second, and so on. A zone only uses a destination if every zone that has it in an earlier tier was served in full by the end of that tier.
- Contested capacity is shared in proportion to need. If a zone uses a destination that another has in the same tier, handing one unit to the other wouldn't bring them any closer to getting the same fraction of their remaining need from that tier.
- The table has one row at most for each origin and destination, and none is for 0. It's ordered by origin, then tier, then destination, and the outcomes are in order of name.

The weights:
- Each zone's weights add up to `weight_total`, and only lead to its home or to allowed destinations. No route is repeated or has a weight of 0.
- No route leads to a zone that's down, or that has no usable capacity for another reason.
- A zone that has demand gets weights in proportion to its flows, and `rejected` in proportion to its unserved demand. Every route has a flow, and nothing is rejected unless some demand is unserved. Each weight is its exact share rounded down or up, so a share of less than one unit can round to 0.
- A zone with no demand sends all its weight home if it has any usable capacity, even if visitors have filled it. Otherwise its weight goes to its first tier that has spare capacity, in proportion to that and rounded down or up, and is only rejected if there's no such tier.

Two stronger rules are proved for the step that divides one tier, given the links that are open in it, and not for the whole plan. No other division would serve more. And any that gives one zone more takes from another that's no better off for its need, even if several zones have to make way.

## What's only tested
- Those two rules for a whole plan, who wins a tie, and that destinations give the same fraction of their spare capacity. On random networks, what each zone sends and receives in each tier is compared with a model that hands out one unit at a time.
- How a zone's share of a tier is spread over its destinations, where those totals leave a choice. Only a few examples test that.
- Which weights are rounded up, and that rounding doesn't pile up on one destination. On random networks, the routers together exceed a destination's flows by less than two units of its busiest sender's weight.
- The order of a zone's routes, and that the order of the input doesn't matter.
- Which `Problem` bad input gets, and its message.
- That large networks are planned in reasonable time (test/large.stet prints how long they take). The proof that `plan` finishes gives no useful limit.
- That `stet add` has nothing to warn of (test/add.sh).

No rule is left to a check at run time. If your own function has to be proved not to panic, give it `claim never panics`, which can use these proofs. A `must not panic` line in your program can't, and refuses a call of `plan`.
