# Reviews

## 2027-01-08, at 7236e9e
**No bug found.** Three gaps that the docs name could hurt a user, and are below for the owner.

### What was tried
- 2,500 random mixes of adding, merging (a map into itself too, up to the limit), saving and loading, against a new model in Python. Regions had sides from 1 to 2^63 - 1, at both ends of Int. Budgets, thresholds and densities ran from 1 to the largest Int, with many tied counts. All bytes, bounds and joined hot spots agreed, and each raster added up to the total.
- 20,000 forgeries with a right checksum, each followed by adding, joining, drawing and merging. None panicked.
- The time to join 60,000 to 120,000 hot spots in a row, a cross, a frame, a diagonal, and nested bends that can't be joined: 0.34 s at most. 460,000 in nested bends took 0.9 s.
- A raster of 16,384 × 16,384 (3.4 s), and of 2^20 pixels in one row or column (under 1 s).
- Crowds with a known box (buttons, discs and bell curves), changing one of the budget, the density and the number of points at a time.

### For the owner to decide
Each of these follows NOTES.md and README.md. The region is (0, 0, 1024, 1024), and `split_at` is 16.

1. **One small cell at its rim can leave an ordinary round crowd in crumbs.** This bears on the open question in NOTES.md.
   - Input: a budget of 5,000 and `rng = random.new(1)`. Add 20,000 points whose x, and then y, is `400 + rng.below(60) + rng.below(60) + rng.below(60)`. Join at 1 point per unit.
   - What a user wants: a box around the crowd. One group has 648 of the 720 hot cells. Its rectangle, (440, 444, 532, 536), is sure of 14,470 points in 8,464 units, so it meets the density.
   - What comes back: 688 hot spots, the first with only 410 points, and no sign that a box was left out. The rectangle cuts the hot cell (472, 440, 480, 448), which has 66, so rule 19 drops it.
   - It isn't rare: 17 of the seeds from 1 to 100 lose the crowd's box in this way. Should a cut cell stop a whole crowd from being joined?
2. **A larger budget can make joining much worse.** README.md's five buttons come back as 5 hot spots with a budget of 5,000, 10,000 or 20,000, and as 5,121 with 100,000. Each button has about twice the density that's asked for, but the finer hot cells make 716 groups. That's what the ticket's groups and "the smallest dense cell" call for, yet README.md tells users to raise the budget for tighter bounds. Is that acceptable?
3. **Merging a forged map can wipe out the receiver's detail.** With a budget of 1,000, add 1,000 points at (5, 5). That unit is hot, with 840. Now load and merge 84 forged bytes that claim one cell with 10^18 - 1,000 points (budget 1, `split_at` 1, threshold 10^18). The unit's bounds become 0 to 10^18. README.md says that such forgeries load, and suggests merging one into your own map to limit its growth. That limits only its memory. Is the advice to sign the bytes enough?
