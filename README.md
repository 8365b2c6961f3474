# densitymap
This Stet package makes heat maps from streams of points, such as clicks or lightning strikes. It keeps no points. It counts them in a grid that's fine where they crowd and coarse where they're rare, and that never has more cells than you allow. You can then ask how many fell in any rectangle, find the crowds, or draw a picture.

## A first example
Add the package to your project with `stet add DIR local/densitymap`, where DIR is this folder. This program counts 10,000 clicks in at most 1,000 cells:

```stet
import local/densitymap { Density, DensityMap, Point, Rect }

fn main() {
  var clicks = DensityMap(Rect(0, 0, 1024, 1024), node_budget: 1000)
  for i in 0..10_000 { clicks.add(Point(300 + i % 20, 700 + i % 7)) }

  button = clicks.bounds(Rect(290, 690, 330, 720))
  Console.print("{button.lower} to {button.upper} clicks hit the button")

  for spot in clicks.hot_spots(Density { points: 50, per_area: 1 }).first_items(3) {
    Console.print("{spot.rect} had at least {spot.guaranteed}")
  }

  heat = clicks.raster(clicks.region(), columns: 8, rows: 8)
  Console.print("about {heat.at(2, 5).round()} in column 2 of row 5")
}
```

It prints:

```
9824 to 10000 clicks hit the button
305..306 x 700..701 had at least 65
305..306 x 701..702 had at least 65
306..307 x 700..701 had at least 65
about 10000 in column 2 of row 5
```

To try it in this folder, run `stet run demo/clicks.stet`. `stet run demo/main.stet` draws a map of lightning strikes.

## How it works
Coordinates are whole numbers, in a *unit* that you choose, so scale degrees or meters and round them down. `Rect(x0, y0, x1, y1)` has the points with `x0 <= x < x1` and `y0 <= y < y1`, so it's empty if its corners are swapped.

A map covers any one rectangle, its *region*, which starts as a single *cell*. A point is counted in the smallest cell that has it. When a cell's count reaches the map's *split threshold*, the cell splits into four quarters that are equal to within a unit, unless it's a single unit itself. It keeps that count, since nobody knows which quarters those points were in.

The cells make a tree, in which each one, split or not, is a *node*. The *node budget* is the most that the map may have. A *family* is a split cell and all the cells inside it. A cell's *guaranteed count* is its own count plus those of all the cells inside it.

The threshold starts at `split_at`. It rises by one whenever a point fills a cell that has no room to split, or takes the total past the threshold times the budget. Each family with fewer points than the new threshold then *folds* back into one cell.

The map gives three kinds of answer:
- A rectangle's *bounds* are its *lower count*, which comes from the cells wholly inside it, and its *upper count*, which adds the cells that its edge cuts.
- A *hot spot* is a rectangle whose lower count meets a *density* that you ask for, of so many `points` for each `per_area` square units. A *hot cell* is a cell that meets the density, and has no smaller one inside it that does.
- A *raster* is an even grid of pixels, each with an estimated count. It shares a split cell's points among its quarters as the later points fell, and spreads them evenly over a cell that isn't split.

## Calls
| Call | What it does |
|-|-|
| `DensityMap(region, node_budget, split_at: 16)` | Makes an empty map. It fails if the region is empty, or a side's length doesn't fit in an Int. |
| `add(point)` | Counts a point. It fails if the point is outside the region. |
| `bounds(rect)` | Returns the `lower` and `upper` count of any rectangle. |
| `hot_spots(density)` | Lists the hot cells, densest first. Two whose densities agree to about 15 digits may come in either order. |
| `joined_hot_spots(density)` | Joins nearby hot cells into one box for each crowd. The largest count is first, then the lower `y0`, then the lower `x0`. |
| `raster(view, columns, rows, max_pixels: 1 << 28)` | Draws any rectangle, the view. It fails if that's empty, or there are more pixels than `max_pixels` or 2^48. |
| `cells()` | Lists every cell, each before its quarters. |
| `merge(other)` | Takes in the points of another map. It fails with `:different_regions`, or else with `:too_many_points` if the total would pass 10^18. |
| `to_bytes()`, `DensityMap.from_bytes(bytes)` | Save and load a map, as "The saved format" says. |
| `total()`, `region()`, `node_count`, `node_budget`, `split_at`, `split_threshold` | Say how the map stands. |

Joining leaves out a box that falls short of the density, as one around a thin diagonal line may, or that overlaps an earlier box. A hot cell that's in no box comes back as it is. NOTES.md says exactly which cells are joined.

Merging combines the maps of several servers or periods. A map never forgets, so to see the last hour, save one for each five minutes:

```stet
import local/densitymap { DensityMap, Rect }

const region = Rect(0, 0, 1024, 1024)

fn last_hour(periods: [List<u8>]) -> DensityMap {
  var hour = DensityMap(region, node_budget: 1000)
  for bytes in periods.last_items(12) { hour.merge(DensityMap.from_bytes(bytes)) }
  hour
}
```

The map that takes in the other is the *receiver*. Each cell's guaranteed count becomes the sum of the two maps' lower counts for it. The receiver's threshold rises by the least that lets the cells fit its budget, and keeps the total within the threshold times that budget. So to change a map's budget, merge it into an empty one.

## Limits
**Detail**
- Refining one place down to a unit takes four nodes for each halving of the region, so 40 for a side of 1024. If the budget can't do that for every crowd, the lighter ones stay in larger cells. Raise the budget for tighter bounds.
- Crowds that are about a cell apart may share a box. A larger budget narrows that gap.
- At a low density, one stray point can make a quarter hot, and so hide a crowd in the cell around it. That crowd can be as large as the threshold. `bounds` and `cells()` still show it.

**Merging many periods.** Each period leaves its first points in large cells, and those add up.
- A rectangle's bounds are at best the sums of those in each period, so a larger receiver brings back no detail. From 288 periods, they were 5 to 9 times as wide as in one map that saw every point. Use fewer and longer periods, with larger budgets. A small receiver folds at each merge, so the order of the merges can matter.
- A raster draws quiet periods' points where a busy period's fell. Start short or quiet periods with `split_at: 1`.
- A crowd can be left with no hot spot. Start the periods with `split_at: 1`, or ask for a lower density.

**Forged bytes.** A saved map's checksum only catches accidents. A forged map that keeps all the rules loads, with whatever budget and counts it claims. Merging it into your own limits its memory, but its total can raise your threshold and wipe out your detail. So sign the bytes, and check the signature before you load them.

**Memory**
- A node takes about 80 bytes, and loading takes about 12 times the saved size.
- A raster takes 8 bytes for each pixel, and while it's drawn, 16 for each column and row. The default `max_pixels` allows 2 GiB for a square, or 6 GiB for one row. Running out of memory stops your program, so lower it on a small machine, or if the size comes from outside.

**Time**
- Adding a point takes about 0.1 µs, or 1 µs in a very large or deep tree. Joining 120,000 hot cells takes up to 0.3 s.
- A merge takes time in proportion to the other map's nodes, unless it raises the threshold, when it goes through the whole receiver too. Merging a month of five-minute maps into a budget of a million took 2 s with 2,000 points in each, and about 30 s with 20,000. Merging them into days first cut that to 4 s.

## What's proved
These hold for every region and budget, and any mix of adding, merging, saving and loading, as long as memory doesn't run out. What's said of where points really landed holds only if you loaded no forged bytes.

**Counting**
- Every point in the region is accepted, and the counts in all cells add up exactly to those points. One outside it is refused, and changes nothing.
- The node budget is never exceeded.
- A rectangle's true count lies within its bounds, and at least a cell's guaranteed count really landed in it.
- Points are counted, cells split, the threshold rises and bounds are added up as "How it works" says. Only a merge, or forged bytes, can leave a cell larger than a unit holding more than the threshold itself.
- Adding a point never folds a family that it landed in. One that folds has under total ÷ budget points, or no more than the cell that needs its room. A fold changes the guaranteed count of no cell that's left.
- Once it has risen, the threshold has a *ceiling* of 1 + 4 × levels × total ÷ budget, where levels is how many sizes the region's longer side has as it's halved down to one unit, so 11 for 1024.
- No coordinate, however large, causes an overflow or an index out of range.

**Hot spots and rasters**
- Joined or not, a hot spot's guaranteed count is the lower count of its rectangle, and meets the density. No two in a list overlap, and they're in the order that "Calls" gives.
- `hot_spots` lists just the hot cells, and each of those lies wholly inside a hot spot that `joined_hot_spots` returns.
- `raster` fails just when "Calls" says, and otherwise has the size that you asked for. A pixel that's wholly outside the region is 0.

**Merging, saving and loading**
- A merge fails just when "Calls" says, and then changes nothing. Otherwise the receiver has the points of both maps, with the counts and the threshold that "Calls" gives.
- A saved map of up to 2^62 points loads with the same region, budget, thresholds, cells and bounds. Maps that have those in common give the same bytes: 76, plus 8 for each node.
- A saved map is refused if it's cut short, has anything after its end, or has any one byte changed.
- Loading always finishes, whatever the bytes, and doesn't panic unless the stack runs out. Any map that it returns keeps the rules above.

## What's only tested
- A raster's estimates are tested to add up to the total, to lie within their pixels' bounds, and to agree with a finer raster's, apart from rounding.
- Which cells get joined, and into which boxes, is compared with a slow, plain version. So are the sizes and the order of a cell's quarters.
- A loaded map is tested to give the same rasters and hot spots as the saved one, and to stay the same after further points and merges.
- The layout of the bytes is tested, as are the failure that loading gives, and that it stays within the stack.
- Joining, merging and loading are timed on large maps. Their memory is only measured by hand.

## What's checked at run time
A call panics if you give it a budget, `split_at`, density, raster size or `max_pixels` below 1, or ask a raster for a pixel that it doesn't have. The counts and the threshold are checked for overflow, which would take 9 × 10^18 points. Joining panics on more than 2^32 hot cells, which would take a map of over 300 GB.

## The saved format
This is version 1. All numbers are big-endian.

| Offset | Bytes | What |
|-|-|-|
| 0 | 4 | `DMAP` in ASCII |
| 4 | 4 | The version, unsigned |
| 8 | 8 | How many signed 8-byte numbers follow, which is 7 plus the nodes |
| 16 | 32 | The region's `x0`, `y0`, `x1` and `y1` |
| 48 | 24 | `node_budget`, `split_at` and `split_threshold` |
| 72 | 8 for each node | Each cell's guaranteed count, in the order of `cells()` |
| The end | 4 | The CRC-32 of all the bytes before it, as in gzip |

The region's cell is first. A cell is split just when it's larger than one unit and its guaranteed count reaches the threshold. It's then followed by its quarters, each with all the cells inside it: low x and low y, high x and low y, low x and high y, then high x and high y. The high half gets an odd side's extra unit. A cell's own count is whatever its quarters leave of its guaranteed count.

`from_bytes` fails with the first of these that applies, and `"{failure}"` is a message to show.

| Failure | When |
|-|-|
| `:not_a_map` | The bytes start with something other than `DMAP`. |
| `:unknown_version(n)` | The version isn't 1. |
| `:cut_short`, `:trailing_bytes` | They end inside the header, or there are fewer or more than it says. |
| `:damaged` | The checksum doesn't match. |
| `:breaks_rules` | A new map couldn't have that region, budget or `split_at`. Or the counts don't make exactly one tree, within the budget. Or a cell's own count is negative, or a cell with no area has points. Or the threshold is under `split_at` or total ÷ budget, or has risen over its ceiling. Or the total is over 2^62, which would leave `add` too near an overflow. |
