# Reviews
## 2027-01-07, at 2574316
Two bugs: one in the weights, and one in speed. None found in the flows.

Below, zones are up, with no demand, capacity, headroom, reserve or fallbacks unless they're given.

### Bug 1: one large zone makes many small ones overload a destination that it never uses
The input, with the default `weight_total` and `keep_thin_routes` off:
- `a` has demand 10,000,000, capacity 9,999,400 and the tier [y].
- Twenty zones, `s00` to `s19`, each have demand 100,000 and the tiers [x], [y].
- `x` has capacity 220, and `y` has capacity 10,000,000.

Each `s` zone has a flow of 11 to x, and one unit of its weight is 10. Nobody else sends to x.

**Right answer:** the weights send x no more than about 230. README says to expect an overload of "up to about one unit of its busiest sender's weight", and NOTES.md says "about one unit of a sender's weight".

**What it did:** all twenty give x a weight of 2, so x gets **400, on a capacity of 220**. That's 18 units over, and it's what README warns of only when thin routes are kept. Without `a`, x gets exactly 220.

The same happens out of 100, where `a` has demand 100,000 and capacity 99,400, each `s` has demand 1,000, and y has capacity 100,000. There, just renaming `a` to `t` brings x back from 400 to 220.

It takes senders of very different sizes, and it's rare by chance: the worst of 21,200 random networks was 1.8 units. These weights do follow the method of rounding in NOTES.md, so that method and the promised limit disagree.

### Bug 2: 10,000 zones with a few neighbors each take 100 s, and the time grows with the cube
The input has n zones, numbered from 0 and named `z00000`, `z00001` and so on:
- Each even zone has demand 1,000,000, and one tier, of the 8 zones before it (or as many as there are).
- Each odd zone i has capacity 667,000 + i % 3.

**Right answer:** a plan in a few seconds. README says that "ten thousand with a few neighbors each take up to about 3 s", and that the time grows with the square of their number.

**What it did,** timing `plan` alone, in a program from `stet build`:

| n | Time |
|-|-|
| 2,500 | 1.7 s |
| 5,000 | 13 s |
| 10,000 | **101 s** |
| 20,000 | stopped after 9 minutes |

If every odd zone has capacity 667,000 exactly, 10,000 zones take 0.2 s.

Dense networks do it too. Give each even zone demand 1,000 and a tier of all the zones before it, and each odd zone capacity 667 + i % 3. Then 1,000 zones take 4.5 s, 2,000 take 58 s and 2,500 take 124 s, though 3,000 take only 5 s. With every even zone listing all 2,000, it's 0.4 s.

### For the owner to decide
README.md or NOTES.md gives each of these, so they aren't counted as bugs, but each could hurt a user. I saw them all. Weights are out of 100 unless it says otherwise.
1. **Keeping thin routes doesn't keep them all,** though the ticket says that a thin row gets a weight of 1 (question 1 in NOTES.md). Rows of 990, 5 and 5 get 99, 1 and no route, and nothing in the plan flags that. The lost route can be home: rows of 4 at home, 991 and 5 get no route, 99 and 1. Should the large weight pay, as in 98, 1 and 1?
2. **Thin routes can overload a zone many times over.** Ten zones that each spill 1 of 1,000 to a zone with room for 10 send it 100. They can also overload a zone that has no thin route. Have those ten spill to a large y, and add ten later zones, with demand 1,000 and the tiers [x], [y]. If x has capacity 110, it gets 160.
3. **Plain rounding can overload a small zone beside a large one.** Out of 10,000, a spill of 60 from a demand of 1,000,000 sends 100 to a zone with room for 60. Should routes round down, and the rest be rejected?
4. **Demand goes unserved that another plan would serve.** a and b each need 100, and x and y each have 100. a has the tiers [x], [y], and b has [x]. b loses 50 while y has 50 free.
5. **A ban can cost a zone its share of another destination.** Give that a the tiers [y], [x] instead, and forbid a to y. a gets nothing and b gets all of x, though x is the best that either may use.
6. **An idle zone's weights lead home when visitors have filled it,** even if its fallback is empty. So whatever arrives there before the next plan is an overload.

### What else I tried
All through a separate program that added the package, and isn't committed.
- 30,000 random plans, with many ties, amounts up to the largest Int, odd and non-ASCII names, health reports, headroom, reserves and bans, and with thin routes on and off. The weights of every zone with demand matched a model written in Python. So did each zone's totals in each round and tier, in the 10,000 small plans that I compared.
- In all of those, shuffling the input, and dropping repeated, forbidden and own names from the tiers, changed nothing.
- About 900 large networks, for time: lines, rings, grids, windows, nested and complete, under even, sloping and nearly tied loads. The slow ones that I followed up were all like bug 2.
- Five kinds of refused input, no zones at all, and README's first example, which prints what README says.

## 2027-01-07, at 9e4a13b
A second look at the same code, where the review above didn't look. One small bug, in the weights, and again none in the flows. The numbers go on from that review's, and zones have the same defaults.

### Bug 3: rounding piles up even when every sender has the same demand
This breaks the same limit as bug 1, but without senders of different sizes, which that report and README both give as the condition. So try a fix for bug 1 on this too.

The input, with the default `weight_total` and `keep_thin_routes` off, is laid out like a knockout tournament:
- There are 64 destinations, `x0000` to `x0063`, and 63 senders, `s0000` to `s0062`.
- Each sender has demand 100,000, capacity 99,990 and one tier of two destinations. In order of name, the first 32 have [0, 1], [2, 3] and so on. The next 16 have [0, 2], [4, 6] and so on, the next 8 have [0, 4], [8, 12] and so on, until the last has [0, 32].
- Each destination's capacity is 5 for every sender that lists it.

Every spill is a flow of 5, and one unit of any sender's weight is 10.

**Right answer:** the weights send `x0000` no more than about 40. Its capacity is 30, and README says to expect an overload of "up to about one unit of its busiest sender's weight". That can be met: with the senders named in the opposite order, no destination is over by more than half a unit.

**What it did:** all six of its senders give `x0000` a weight of 1, so it gets **60, on a capacity of 30**. That's 3 units over. With 1,024 destinations it gets 100 on a capacity of 50, which is 5 units. The same happens out of 100, where each sender has demand 1,000 and capacity 990.

It's much milder than bug 1, and I had to build it. A search among networks of up to 100 equal senders found nothing worse than 1.2 units.

### For the owner to decide
README.md or NOTES.md allows each of these, so they aren't counted as bugs, but each could hurt a user. I saw them all.

7. **Listing a zone as its own first tier can cost it everything.** a and b each need 100 and have the tier [x], and x has 100, so each gets 50. Give a the tiers [a], [x], and it gets nothing. Repeating a tier does the same: with z full, [z], [z], [x] loses all of x to [z], [x]. NOTES.md says that a full tier keeps its place, but also that listing a fallback twice, or a zone as its own, "changes nothing". Should such a tier be dropped, or that sentence be narrowed?
8. **Setting a reserve can turn demand away while the reserve goes unspent.** a has demand 100 and capacity 100, and b has demand 100. Each has the tier [x], and x has 100. Everything is served. Give a a reserve of 50%, and it takes 33 of x, so b loses 33 while a has 33 free.
9. **A zone with an equally ranked alternative doesn't make way for a later tier.** a needs 100, with the tier [x, y]. b needs 200, with the tiers [z], [x]. x, y and z each have 100. a takes 50 of x and 50 of y, so b loses 50 while y has 50 free. Unlike in 4, serving everyone would move nobody to a worse tier.
10. **One unit of input can move a tenth of a zone's traffic.** a needs 4,000,000 and b needs 3,000,000, each with the tier [y, z]. c needs 3,000,000, with the tier [x, y]. x and z each have 3,000,000, and y has 4,000,000. Out of 100, a's weights are y 68 and z 32, and b's are 43 and 57. Add 1 to x, which neither of them lists, and both become 57 and 43, though every zone sends and receives what it did before. So a caller who plans again on each report could see routes flap. It's rare: 81 of 30,000 networks of ten zones with round amounts moved a flow by more than 10 for a change of 1.
11. **Zones that are alike can get very different routes, by their names.** a and g each need 3,000, with the tier [x, y, z], and b needs 4,000, with the tier [y, z]. x has 4,000, and y and z each have 3,000. a sends 2,800, 100 and 100, and g sends 1,200, 900 and 900. Swap the names b and g, so that the twins sort together, and each sends 2,000, 500 and 500. README leaves this spread open, as it does in 10. Should there be a rule for it?
12. **An idle zone sends all its weight to a fallback that has 1 to spare.** a has no capacity, and the tiers [x], [y]. x has demand 999 and capacity 1,000, and y has 100,000 free. All of a's weight goes to x, so nearly all that arrives before the next plan is an overload.
13. **Very large fleets are slow even when the answer is plain.** README gives the square law, but it applies to zones that have nothing to do with each other. 20,000 separate pairs, each one sender and its one destination, take 44 s. 40,000 zones take 19 s if just one spills, and lists the others in a tier each, though its first tier serves it in full. And calling `plan.outcome(name)` for each of 100,000 zones takes 25 s, after a plan that took 0.14 s.

### What else I tried
All through separate programs that added the package, and aren't committed.
- Adding unrelated zones to 260,000 random networks, many with ties. That moved a flow in 7 of them, by one unit each time. It never changed a zone's unserved demand or spare capacity in the 80,000 where I compared those.
- 224 outages of 10,000 zones, in rings, grids, trees, hubs and hypercubes, with and without reserves. The slowest took 5 s, with reserves. Stars of 100,000 zones take 0.1 s, and multiplying every amount by a million makes no real difference to the time.
- A thousand zones that all list each other, in one tier or many. They take about 0.2 s, but nearly tied capacities with a ban on every crossing to a later name take 8 s, which is bug 2's dense network made with bans.
- What README tells a caller to do: `Amount.of` and the like, the capacity methods at the largest Int, catching a `Problem`, and proving `claim never panics` for a function that calls `plan`. All of it works.
- The demo, and the weights in the ticket's eight cases, out of 100, with the option off and on.
