# Notes
## Open questions about the spec
SPEC.md is a brief, so these were decided here. The owner may want them otherwise.
- **What is "in proportion to need" when tiers overlap only partly?** Here it's about a zone's total from the tier, and not about each destination apart. Zones get the same fraction of their need as far as their tiers allow, so one that has an equally ranked alternative makes way for one that has none.
- **Does rank beat need?** Yes. Every zone's first tier is settled before anyone's second, and is never undone. So a zone can go short while its rival still had room in a later tier.
- **Does headroom hold back local demand too?** Yes. A zone has one usable capacity, for locals and visitors alike.
- **Is "healthy capacity" before or after the health report?** Before: it's what the zone can serve when all is well, and a report scales it down. A caller who has already done that leaves the report out.
- **Does a forbidden crossing go both ways?** No. Forbidding a to b still allows b to a.

## Rules that must always hold
1. My zone's served and unserved demand add up to exactly what it asked for.
2. My zone is never given more than its usable capacity.
3. Visitors never displace my zone's own demand.
4. My demand goes unserved only when every destination allowed to it is full.
5. My traffic only goes to zones that I listed, and never over a forbidden crossing.
6. My traffic only goes to a later tier when my earlier tiers are full.
7. When we compete for spare capacity in the same tier, we share it in proportion to need.
