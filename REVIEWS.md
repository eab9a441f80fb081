# Reviews
## 2027-01-07, at 2574316
Two bugs: one in the weights, and one in speed. None found in the flows.

Below, zones are up, with no demand, capacity, headroom, reserve or fallbacks unless they're given.

### Bug 1: one large zone makes many small ones overload a destination that it never uses
The input, with the default `weight_total` and `keep_thin_routes` off:
- `a` has demand 10,000,000, capacity 9,999,400 and the tier [y].
- Twenty zones, `s00` to `s19`, each have demand 100,000 and the tiers [x], [y].
- `x` has capacity 220, and `y` has capacity 10,000,000.

Each `s` zone has a flow of 11 to x, and one unit of its weight is 10. Nobody else sends to x.

**Right answer:** the weights send x no more than about 230. README says to expect an overload of "up to about one unit of its busiest sender's weight", and NOTES.md says "about one unit of a sender's weight".

**What it did:** all twenty give x a weight of 2, so x gets **400, on a capacity of 220**. That's 18 units over, and it's what README warns of only when thin routes are kept. Without `a`, x gets exactly 220.

The same happens out of 100, where `a` has demand 100,000 and capacity 99,400, each `s` has demand 1,000, and y has capacity 100,000. There, just renaming `a` to `t` brings x back from 400 to 220.

It takes senders of very different sizes, and it's rare by chance: the worst of 21,200 random networks was 1.8 units. These weights do follow the method of rounding in NOTES.md, so that method and the promised limit disagree.

### Bug 2: 10,000 zones with a few neighbors each take 100 s, and the time grows with the cube
The input has n zones, numbered from 0 and named `z00000`, `z00001` and so on:
- Each even zone has demand 1,000,000, and one tier, of the 8 zones before it (or as many as there are).
- Each odd zone i has capacity 667,000 + i % 3.

**Right answer:** a plan in a few seconds. README says that "ten thousand with a few neighbors each take up to about 3 s", and that the time grows with the square of their number.

**What it did,** timing `plan` alone, in a program from `stet build`:

| n | Time |
|-|-|
| 2,500 | 1.7 s |
| 5,000 | 13 s |
| 10,000 | **101 s** |
| 20,000 | stopped after 9 minutes |

If every odd zone has capacity 667,000 exactly, 10,000 zones take 0.2 s.

Dense networks do it too. Give each even zone demand 1,000 and a tier of all the zones before it, and each odd zone capacity 667 + i % 3. Then 1,000 zones take 4.5 s, 2,000 take 58 s and 2,500 take 124 s, though 3,000 take only 5 s. With every even zone listing all 2,000, it's 0.4 s.

### For the owner to decide
README.md or NOTES.md gives each of these, so they aren't counted as bugs, but each could hurt a user. I saw them all. Weights are out of 100 unless it says otherwise.
1. **Keeping thin routes doesn't keep them all,** though the ticket says that a thin row gets a weight of 1 (question 1 in NOTES.md). Rows of 990, 5 and 5 get 99, 1 and no route, and nothing in the plan flags that. The lost route can be home: rows of 4 at home, 991 and 5 get no route, 99 and 1. Should the large weight pay, as in 98, 1 and 1?
2. **Thin routes can overload a zone many times over.** Ten zones that each spill 1 of 1,000 to a zone with room for 10 send it 100. They can also overload a zone that has no thin route. Have those ten spill to a large y, and add ten later zones, with demand 1,000 and the tiers [x], [y]. If x has capacity 110, it gets 160.
3. **Plain rounding can overload a small zone beside a large one.** Out of 10,000, a spill of 60 from a demand of 1,000,000 sends 100 to a zone with room for 60. Should routes round down, and the rest be rejected?
4. **Demand goes unserved that another plan would serve.** a and b each need 100, and x and y each have 100. a has the tiers [x], [y], and b has [x]. b loses 50 while y has 50 free.
5. **A ban can cost a zone its share of another destination.** Give that a the tiers [y], [x] instead, and forbid a to y. a gets nothing and b gets all of x, though x is the best that either may use.
6. **An idle zone's weights lead home when visitors have filled it,** even if its fallback is empty. So whatever arrives there before the next plan is an overload.

### What else I tried
All through a separate program that added the package, and isn't committed.
- 30,000 random plans, with many ties, amounts up to the largest Int, odd and non-ASCII names, health reports, headroom, reserves and bans, and with thin routes on and off. The weights of every zone with demand matched a model written in Python. So did each zone's totals in each round and tier, in the 10,000 small plans that I compared.
- In all of those, shuffling the input, and dropping repeated, forbidden and own names from the tiers, changed nothing.
- About 900 large networks, for time: lines, rings, grids, windows, nested and complete, under even, sloping and nearly tied loads. The slow ones that I followed up were all like bug 2.
- Five kinds of refused input, no zones at all, and README's first example, which prints what README says.
