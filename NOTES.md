# Notes
## Rules that must always hold
Demand is placed in two rounds: first on ordinary capacity, and then what's left on the reserves. Rules 6 and 7 hold within each round.
1. My zone's served and unserved demand add up to exactly what it asked for.
2. My zone is never given more than its usable capacity, so its headroom is never spent.
3. Visitors never displace my zone's own demand. It keeps at home all that its ordinary capacity allows, and if any of its demand is unserved, it serves no visitors.
4. My demand goes on a reserve only when the ordinary capacity of my zone, and of every destination allowed to it, is full. It goes unserved only when their reserves are full too.
5. My traffic only goes to zones that I listed, and never over a forbidden crossing.
6. My traffic only goes to a later tier when my home and my earlier tiers are full.
7. Nobody takes capacity that I still need if I rank it in an earlier tier than they do. If we rank it in the same tier, we share it in proportion to need.
8. My router's weights add up to the total that I asked for. They follow my flows, and turn away the part of my demand that's unserved, each to within one unit. They never lead to a zone that has no usable capacity.
9. My routers together never send a zone more than its flows and one unit of its busiest sender's weight, apart from thin routes that I asked to keep. The sender of such a route doesn't count as the busiest.
10. Keeping thin routes changes only weights.
11. Whatever zones I give, I get a plan or a `Problem`, and never a hang or a panic. The times in the README hold even when capacities are nearly tied.

## Other rules
- Input with several faults is refused for the one that comes first in the README's list of them.
- A zone whose headroom and reserve come to more than 100% is refused by name, even if it's down. If there are several, the `Problem` names the one that sorts first.
- A zone that reports 0 healthy hosts out of 0 is down.
- Visitors can spend the reserve of a zone that has spilled all its excess, or that has no demand.
- Shares of a tier are rounded by Webster's method: each is the need times one common rate, rounded to the nearest unit. A tie goes to the name that sorts first.
- Weights are rounded down, and then those that lost the most are rounded up instead, until they reach the total. For a zone with demand, what a destination has lost or gained by earlier zones counts too, thin routes included. A tie goes to the more preferred route, and to `rejected` last. Thin rows that are kept take their turns in the same order.
- When a plan is rounded again, any zone with demand may round up other weights than those that lost the most. Thin rows that are kept still come first.
- A row is thin or not by its whole amount, at home or not, and on reserve or not. `rejected` isn't a row, so it's never kept for being thin.
