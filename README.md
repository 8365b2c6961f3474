# densitymap
A Stet package that counts streaming points in a grid that refines where they crowd and coarsens where they're rare. It keeps no points, and no more cells than you allow. It returns hot spots, an estimated raster, and lower and upper counts for any rectangle.

Add it to your project with `stet add DIR local/densitymap`, where DIR is this folder.

```stet
import local/densitymap { Density, DensityMap, Point, Rect }

fn main() {
  var clicks = DensityMap(Rect(0, 0, 1024, 1024), node_budget: 1000)
  for i in 0..10_000 { clicks.add(Point(300 + i % 20, 700 + i % 7)) }

  button = clicks.bounds(Rect(290, 690, 330, 720))
  Console.print("{button.lower} to {button.upper} clicks hit the button")

  for spot in clicks.hot_spots(Density { points: 50, per_area: 1 }).first_items(3) {
    Console.print("{spot.rect} had at least {spot.guaranteed}")
  }

  heat = clicks.raster(clicks.region(), columns: 8, rows: 8)
  Console.print("about {heat.at(2, 5).round()} in column 2 of row 5")
}
```

demo/main.stet draws a heat map of lightning strikes: `stet build demo/main.stet -o tmp/demo && tmp/demo`.

## Calls
Coordinates are Ints, in a unit that you choose. For degrees or meters, scale and round down, as in `(degrees * 1e6).floor().to_int()`. `Rect(x0, y0, x1, y1)` has the points with `x0 <= x < x1` and `y0 <= y < y1`, so it's empty if its corners are swapped.

| Call | What it does |
|-|-|
| `DensityMap(region, node_budget, split_at: 16)` | Makes an empty map. It fails if the region is empty, or a side's length doesn't fit in an Int. |
| `add(point)` | Counts a point. It fails if the point is outside the region. |
| `bounds(rect)` | Returns the `lower` and `upper` count of any rectangle. |
| `hot_spots(density)` | Lists the cells that certainly have `points` for each `per_area` square units, densest first. Of nested ones, it gives only the smallest, which may hold few of the larger one's points. |
| `raster(view, columns, rows, max_pixels: 1 << 28)` | Estimates the count in each pixel of a view, which needn't be the region. It fails if the view is empty, or there are more pixels than `max_pixels` or 2^48, which is all that a list can hold. |
| `cells()` | Lists every cell, with its `rect`, its own `count`, its `guaranteed` count and `is_split`. |
| `total()`, `region()`, `node_count`, `node_budget`, `split_threshold` | Say how the map stands. |

**At a low density, a stray point can hide a small crowd from `hot_spots`,** since only the smallest dense cell is listed. In a 32 × 32 map, at 1 point per 256 units, 16 points at (31, 0) make the region hot. After one more at (0, 31), only that point's quarter is listed.

## How it works
A point is counted in the smallest cell that has it. When a cell's count reaches the *split threshold*, it splits into four, unless it's a single unit. It keeps that count, since nobody knows which quarters those points were in. A cell's *guaranteed count* is its own plus those of all the cells inside it.

The threshold starts at `split_at`. It rises by one whenever a cell needs to split and the budget has no room, or the total passes the threshold times the budget. Each family of cells that has fewer points than the new threshold then folds back into one cell. Those are the lightest that are split. Refining one place down to a unit takes four nodes for each halving of the region, so 40 for a side of 1024. If the budget can't do that for every crowd, those with fewer points stay in larger cells.

A rectangle's lower count comes from the cells wholly inside it, and its upper count adds the cells that its edge cuts. Each of those holds at most the threshold, so raise the budget for tighter bounds. A raster shares a parent's points among its quarters as the later points fell, and spreads them evenly over a cell that isn't split. The map never forgets, so make a new one for each period that you want to see alone.

A node takes about 80 bytes. In a region of 2^20 × 2^20, adding a point took 80 to 160 ns with a budget of 20,000 nodes, and about 1 µs with a million. Deep trees cost more: 100 busy units in a region of 2^62 × 2^62 took 900 ns with 20,000 nodes.

A raster takes 8 bytes for each pixel, and while it's drawn, 16 for each column and row. The default `max_pixels` allows 16,384 × 16,384, which is 2 GiB, or as many pixels in one row, which takes 6 GiB to draw. A raster that's within `max_pixels` but doesn't fit in memory stops your program, so lower it on a small machine, or if the size comes from outside.

## What's proved
For every region, budget and stream of points, as long as memory doesn't run out:
- The counts in all cells add up exactly to the points accepted.
- The node budget is never exceeded.
- Every point in the region is accepted. One outside it is refused, and changes nothing.
- A point is counted in the smallest cell that has it, and stays there until its family folds. No cell that's left after a fold gains or loses a guaranteed point by it.
- A rectangle's true count lies within its bounds, and those are exactly the counts of the cells inside it and of the cells that overlap it.
- `cells()` lists every cell, each before its quarters. A cell's guaranteed count is its own count plus those of the listed cells inside it, and at least that many points really landed in its `rect`.
- A hot spot's guaranteed count meets the density, and at least that many points really landed in it. Every cell whose guaranteed count meets the density is listed, unless a cell inside it is. No two hot spots overlap, and they come densest first, by their densities as F64s.
- No cell larger than one unit holds more than the split threshold itself, or reaches it without being split. No family with fewer points than the threshold stays split, and a cell of one unit never splits.
- The threshold starts at `split_at` and never falls. It rises exactly when "How it works" says, and by one.
- Only light families fold. One that folds isn't where the new point landed, and has under total ÷ budget points, or no more than the cell that needs its room.
- Once it has risen, the threshold is at most 1 + 4 × levels × total ÷ budget. *Levels* is how many sizes the region's longer side has as it's halved down to one unit, so 11 for 1024. That's a worst case: on five long streams whose ceiling was 21,001, the threshold ended between 250 and 1,232.
- `raster` fails just when the table above says, and otherwise has the columns and rows that you asked for. A pixel that's wholly outside the region is exactly 0. The step that divides a width or height among the pixels shares out all of it that's in view, and none of it twice. The rest of the drawing is only tested.
- No coordinate, however large, causes an overflow or an index out of range.

## What's checked at run time
A call panics if you give it a budget, `split_at`, density, raster size or `max_pixels` below 1, or ask a raster for a pixel that it doesn't have. The counts and the threshold are checked for overflow, which would take 9 × 10^18 points.

## What's only tested
- A raster's estimates. Apart from rounding, a raster of the region adds up to the total, each pixel is within its bounds, and a finer raster adds up to a coarser one. Those are tried on regions and views with sides up to 2^63, and on pixels that cut through units. On five streams of 5 million points, with 20,000 nodes, a 32 × 32 raster put under 0.1% of them in a wrong pixel.
- Which quarters get the extra unit of an odd side, and the order that quarters are listed in. The whole map is compared with a slow, plain version, on regions of any size with budgets up to 300, and once with 1,500.
