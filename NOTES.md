# Notes
## Open questions about the spec
SPEC.md is a brief, so these were decided here. The owner may want them otherwise.
- **What is "in proportion to need" when tiers overlap only partly?** Here it's about a zone's total from the tier, and not about each destination apart. Zones get the same fraction of their need as far as their tiers allow, so one that has an equally ranked alternative makes way for one that has none.
- **Does rank beat need?** Yes. Every zone's first tier is settled before anyone's second, and is never undone. So a zone can go short while its rival still had room in a later tier. If a and b each need 100 and both rank x (100 spare) first, b loses 50, even if a's second tier could take all of a's. The alternative is to serve the most in all, and move a to its second tier.
- **Does headroom hold back local demand too?** Yes. A zone has one usable capacity, for locals and visitors alike.
- **Is "healthy capacity" before or after the health report?** Before: it's what the zone can serve when all is well, and a report scales it down. A caller who has already done that leaves the report out.
- **Does a forbidden crossing go both ways?** No. Forbidding a to b still allows b to a.
- **Should a forbidden tier keep its place?** Here it does. If a's first tier is forbidden and its second is x, it gets only what's left by the zones that rank x first, which may be nothing. The alternative is to move its later tiers up.
- **May weights overload a zone by rounding?** Here they may, by about one unit of a sender's weight. A zone that sends 60 of its 1,000,000 to a neighbor that can take 60 gets a weight of 1 in 10,000, which is 100. The alternative is to round every route down and reject the rest, which turns away requests that the plan serves.
- **Should an idle zone keep room for stray requests?** Here it doesn't. Visitors may fill it, and its weights still lead home, so what arrives before the next plan overloads it even if a fallback has room. The alternative is to lead those requests to the fallback.

## Rules that must always hold
1. My zone's served and unserved demand add up to exactly what it asked for.
2. My zone is never given more than its usable capacity.
3. Visitors never displace my zone's own demand.
4. My demand goes unserved only when every destination allowed to it is full.
5. My traffic only goes to zones that I listed, and never over a forbidden crossing.
6. My traffic only goes to a later tier when my earlier tiers are full.
7. When we compete for spare capacity in the same tier, we share it in proportion to need.
8. Nobody takes capacity that I still need if I rank it in an earlier tier than they do.
9. My router's weights follow my flows, and turn away the part of my demand that's unserved, each to within one unit. They never lead to a zone that has no usable capacity.
10. Whatever zones I give, I get a plan or a `Problem`, and never a hang or a panic.

## Other rules
- Shares of a tier are rounded by Webster's method: each is the need times one common rate, rounded to the nearest unit. A tie goes to the name that sorts first, by bytes.
- Weights are rounded down, and then those that lost the most are rounded up instead, until they reach the total. A tie goes to the more preferred route, and to `rejected` last.
- Zones with demand are rounded in order of name, and what a destination has lost or gained by the earlier ones counts too. So a change in one zone can move another's weight by one unit, even if that one's flows stay the same.
- Traffic makes one hop. What spills to a zone never goes on through that zone's fallbacks.
- A tier that's empty, or whose zones are all forbidden or full, keeps its place, so the tiers after it don't move up.
- Listing a fallback twice, or listing a zone as its own fallback, changes nothing.
- A zone that reports 0 healthy hosts out of 0 is down.
- A zone that's down still has its demand, and all of it spills.
- A zone with no demand still gets weights, for requests that arrive before the next plan. They lead home if it has any usable capacity, even if visitors have filled it, or else to its first tier with spare capacity, in proportion to that. If there's none, they reject everything.
- A route whose weight rounds to 0 is left out of the weights, though its flow is in the table.
- The plan's outcomes are in order of name. Its flows are ordered by origin, then tier, then destination, and none is for 0.
