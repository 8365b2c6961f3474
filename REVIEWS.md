# Reviews

## 2027-01-08, at 7236e9e
**No bug found.** Three gaps that the docs name could hurt a user, and are below for the owner.

### What was tried
- 2,500 random mixes of adding, merging (a map into itself too, up to the limit), saving and loading, against a new model in Python. Regions had sides from 1 to 2^63 - 1, at both ends of Int. Budgets, thresholds and densities ran from 1 to the largest Int, with many tied counts. All bytes, bounds and joined hot spots agreed, and each raster added up to the total.
- 20,000 forgeries with a right checksum, each followed by adding, joining, drawing and merging. None panicked.
- The time to join 60,000 to 120,000 hot spots in a row, a cross, a frame, a diagonal, and nested bends that can't be joined: 0.34 s at most. 460,000 in nested bends took 0.9 s.
- A raster of 16,384 × 16,384 (3.4 s), and of 2^20 pixels in one row or column (under 1 s).
- Crowds with a known box (buttons, discs and bell curves), changing one of the budget, the density and the number of points at a time.

### For the owner to decide
Each of these follows NOTES.md and README.md. The region is (0, 0, 1024, 1024), and `split_at` is 16.

1. **One small cell at its rim can leave an ordinary round crowd in crumbs.** This bears on the open question in NOTES.md.
   - Input: a budget of 5,000 and `rng = random.new(1)`. Add 20,000 points whose x, and then y, is `400 + rng.below(60) + rng.below(60) + rng.below(60)`. Join at 1 point per unit.
   - What a user wants: a box around the crowd. One group has 648 of the 720 hot cells. Its rectangle, (440, 444, 532, 536), is sure of 14,470 points in 8,464 units, so it meets the density.
   - What comes back: 688 hot spots, the first with only 410 points, and no sign that a box was left out. The rectangle cuts the hot cell (472, 440, 480, 448), which has 66, so rule 19 drops it.
   - It isn't rare: 17 of the seeds from 1 to 100 lose the crowd's box in this way. Should a cut cell stop a whole crowd from being joined?
2. **A larger budget can make joining much worse.** README.md's five buttons come back as 5 hot spots with a budget of 5,000, 10,000 or 20,000, and as 5,121 with 100,000. Each button has about twice the density that's asked for, but the finer hot cells make 716 groups. That's what the ticket's groups and "the smallest dense cell" call for, yet README.md tells users to raise the budget for tighter bounds. Is that acceptable?
3. **Merging a forged map can wipe out the receiver's detail.** With a budget of 1,000, add 1,000 points at (5, 5). That unit is hot, with 840. Now load and merge 84 forged bytes that claim one cell with 10^18 - 1,000 points (budget 1, `split_at` 1, threshold 10^18). The unit's bounds become 0 to 10^18. README.md says that such forgeries load, and suggests merging one into your own map to limit its growth. That limits only its memory. Is the advice to sign the bytes enough?

## 2027-01-08, at 77e2da7
**One bug, of speed.** No wrong answer or panic was found.

### Bug: combining a month of five-minute maps takes ten minutes
- Input: the region is (0, 0, 2^20, 2^20), `split_at` is 16 and `rng = random.new(1)`. Make 8,640 maps with a budget of 1,000. For each, draw x and then y by `rng.below(1_000_000)`, and add 2,000 points at `Point(x + rng.below(2000), y + rng.below(2000))`. Merge them in turn into an empty map with a budget of 1,000,000, as README.md's `last_hour` does.
- The right answer: seconds. The maps have 3.1 million nodes in all, and save as 26 MB. Adding all their 17 million points to one map took 1.5 s. Merging them into days first, and then merging the days, took 11 s with loading.
- What it did: the merges took 603 s. Twice the maps take about five times as long, until the budget fills: 4 s for 720, 24 s for 1,440 and 113 s for 2,880. In those three cases, merging by days gave the same bytes, in 3.4 s at most. Even merging an empty map into the full one takes 0.14 s.
- README.md does say that a merge goes through both maps, and no rule in NOTES.md is broken. It counts as a bug since it's minutes where seconds would do, in the use that merging was made for. With a budget of 20,000 for the receiver, the month takes 8 s.

### What was tried
All of it ran in another project, which took the package by `stet add`.
- README.md's three examples. They build, and give what it says.
- 3,000 rasters, pixel by pixel against exact fractions in Python, on regions and views of any size, with totals up to 10^18. The worst relative error was 4 × 10^-15.
- 60,000 saved maps with up to three kinds of damage at once. Each gave the failure that README.md puts first.
- 40 streams of 8 million points in awkward orders (a scan, one place, a drift, a lattice of ties and a thin line), with budgets from 5 to a million. The slowest averaged 4 µs a point, no `add` took over 52 ms, and each map loaded again with the same cells.
- 16 tasks that add to, merge into and copy one map of 64 levels. No point was lost, and no copy changed.
- Joining 113,240 hot spots in nested bends of 22 sizes around a checkerboard: 0.1 s.
- README.md's figures for memory. Loading took 12 times the bytes, and a row of 2^28 pixels took 6 GiB.
- Thin rasters of a map of a million nodes: 2^20 pixels took 6 to 8 s in one row or column, and 0.14 s in a square.

### For the owner to decide
Each of these follows NOTES.md and README.md. The region is (0, 0, 1024, 1024), and `split_at` is 16.

1. **A merged map's raster can draw the largest crowd in the wrong place.** Make 288 maps, each with 15 points at (5, 5), and then add 500 at (1000, 1000) to the last. Merge them all into an empty map. Every budget is 20,000. An 8 × 8 raster shows 2 points where 4,320 landed, and 4,514 where 500 did. One map that saw every point shows 4,318 and 500. The bounds stay true. README.md warns that merging loosens the bounds, but not that quiet periods' points are drawn wherever a busy period's fell. Should it, or should those points be spread more evenly?
2. **Merging many periods can lose the hot spots.** Deal the clicks on README.md's five buttons, in order, into 288 equal periods, and merge those. Every budget is 5,000. At 4 points per unit, the five boxes with 191,864 points become two cells with 8,339, and three buttons have no hot spot. With 12 periods, they become 51 hot spots. Should README.md say to ask a merged map for a lower density? At 1 point per unit, both give five.
3. **The "small crowd" that a stray point hides can be as large as the threshold.** With a budget of 1,000, add 10 million points at (1000, 1000), and 10,011 at (5, 5). At 1 point per 65,536 units, (0, 0, 512, 512) is hot, with 10,011. After one more point at (500, 500), the hot spot there is (256, 256, 512, 512), with 1, and the crowd is in none. Does the decision on the smallest dense cell still stand at that size?
