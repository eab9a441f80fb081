# Notes
## Rules that must always hold
Demand is placed in two rounds: first on ordinary capacity, and then what's left on the reserves. Rules 7 to 9 hold within each round.
1. My zone's served and unserved demand add up to exactly what it asked for.
2. My zone is never given more than its usable capacity, so its headroom is never spent.
3. Visitors never displace my zone's own demand. It keeps at home all that its ordinary capacity allows, and if any of its demand is unserved, it serves no visitors.
4. My demand goes on a reserve only when the ordinary capacity of my zone, and of every destination allowed to it, is full.
5. My demand goes unserved only when all of those are full, reserves included.
6. My traffic only goes to zones that I listed, and never over a forbidden crossing.
7. My traffic only goes to a later tier when my home and my earlier tiers are full.
8. When we compete for spare capacity in the same tier, we share it in proportion to need.
9. Nobody takes capacity that I still need if I rank it in an earlier tier than they do.
10. My router's weights follow my flows, and turn away the part of my demand that's unserved, each to within one unit. They never lead to a zone that has no usable capacity.
11. Whatever zones I give, I get a plan or a `Problem`, and never a hang or a panic.
12. My zone's weights add up to the total that I asked for.
13. Keeping thin routes changes only weights. The flows, and all else in the plan, are the same with it and without it.
14. My routers together never send a zone more than its flows and one unit of its busiest sender's weight, apart from thin routes that I asked to keep. The sender of such a route doesn't count as the busiest.
15. The times in the README hold when capacities are nearly tied.

## Other rules
- Proportion is of a zone's total from a tier, and not of each destination apart. Zones get the same fraction of their need as far as their tiers allow, so one that has an equally ranked alternative makes way for one that has none.
- Rank beats need. In each round, every zone's first tier is settled before anyone's second, and is never undone. So a zone can go short while its rival still had room in a later tier.
- Headroom binds local demand too. A zone has one usable capacity, for locals and visitors alike.
- Capacity is given before the health report, which scales it down. A caller who has already done that leaves the report out.
- A ban is one-way. Forbidding a to b still allows b to a.
- A zone's ordinary capacity is what its usable capacity would be if its headroom were its headroom and reserve percents added together. Its reserve is the rest of its usable capacity.
- A plan is refused, with the zone's name, if those two percents come to more than 100, even if the zone is down. If several zones do that, it names the one that sorts first.
- Nothing that's placed on ordinary capacity is moved later. So a distant zone's ordinary capacity is used before any reserve, even one's own, and visitors can spend the reserve of a zone that has spilled all its excess.
- One row covers both rounds, and says how much of it is on the destination's reserve. Weights follow the whole row.
- Shares of a tier are rounded by Webster's method: each is the need times one common rate, rounded to the nearest unit. A tie goes to the name that sorts first, by bytes.
- Weights are rounded down, and then those that lost the most are rounded up instead, until they reach the total. A tie goes to the more preferred route, and to `rejected` last.
- A caller may ask to keep thin routes, for the whole plan. A row is thin if its whole amount's exact share of the weight total is less than one unit, at home or not, and on reserve or not. Thin rows are then rounded up to 1 before any other weight is rounded up. `rejected` isn't a row, and a zone with no demand has none.
- No weight goes below its own share rounded down to pay for a thin route, and nor does `rejected`. If that leaves too few units for a zone's thin rows, those that lost the most get them, and a tie goes to the more preferred route. The remedy is a larger total.
- Zones with demand are rounded in order of name, and what a destination has lost or gained by the earlier ones counts too, thin routes included. So a change in one zone can move another's weight by one unit, even if that one's flows stay the same.
- If rounding in order of name keeps rule 14 for the whole plan, its weights stand. Otherwise every zone with demand is rounded again, and may round other weights up than those that lost the most, even if it has nothing to do with the overload. Thin rows still come first, and the order of the input still makes no difference.
- Traffic makes one hop. What spills to a zone never goes on through that zone's fallbacks.
- A tier that's empty, or whose zones are all forbidden or full, keeps its place, so the tiers after it don't move up.
- A fallback that's listed again, or a zone that's listed as its own fallback, is ignored. But its tier keeps its place, as an empty tier does, so the tiers after it don't move up.
- A zone that reports 0 healthy hosts out of 0 is down.
- A zone that's down still has its demand, and all of it spills.
- A zone with no demand still gets weights, for requests that arrive before the next plan. They lead to the first of these that exists: home, if it has any ordinary capacity; its first tier with ordinary capacity to spare, in proportion to that; home, if it has any reserve; its first tier with unspent reserve, in proportion to that. Otherwise they reject everything.
- An idle zone keeps no room for stray requests. Visitors may fill it, reserve and all, and its weights still lead home.
- A route whose weight rounds to 0 is left out of the weights, though its flow is in the table.
- The plan's outcomes are in order of name. Its flows are ordered by origin, then tier, then destination, and none is for 0.
