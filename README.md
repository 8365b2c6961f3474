# densitymap
A Stet package that counts streaming points in a grid that refines where they crowd and coarsens where they're rare. It keeps no points, and no more cells than you allow. It returns hot spots, as cells or joined into boxes, an estimated raster, and lower and upper counts for any rectangle. Maps can be saved, loaded and merged.

Add it to your project with `stet add DIR local/densitymap`, where DIR is this folder.

```stet
import local/densitymap { Density, DensityMap, Point, Rect }

fn main() {
  var clicks = DensityMap(Rect(0, 0, 1024, 1024), node_budget: 1000)
  for i in 0..10_000 { clicks.add(Point(300 + i % 20, 700 + i % 7)) }

  button = clicks.bounds(Rect(290, 690, 330, 720))
  Console.print("{button.lower} to {button.upper} clicks hit the button")

  for spot in clicks.hot_spots(Density { points: 50, per_area: 1 }).first_items(3) {
    Console.print("{spot.rect} had at least {spot.guaranteed}")
  }

  heat = clicks.raster(clicks.region(), columns: 8, rows: 8)
  Console.print("about {heat.at(2, 5).round()} in column 2 of row 5")
}
```

demo/main.stet draws a heat map of lightning strikes: `stet build demo/main.stet -o tmp/demo && tmp/demo`.

## Calls
Coordinates are Ints, in a unit that you choose. For degrees or meters, scale and round down, as in `(degrees * 1e6).floor().to_int()`. `Rect(x0, y0, x1, y1)` has the points with `x0 <= x < x1` and `y0 <= y < y1`, so it's empty if its corners are swapped.

| Call | What it does |
|-|-|
| `DensityMap(region, node_budget, split_at: 16)` | Makes an empty map. It fails if the region is empty, or a side's length doesn't fit in an Int. |
| `add(point)` | Counts a point. It fails if the point is outside the region. |
| `bounds(rect)` | Returns the `lower` and `upper` count of any rectangle. |
| `hot_spots(density)` | Lists the cells that certainly have `points` for each `per_area` square units, densest first. Of nested ones, it gives only the smallest, which may hold few of the larger one's points. |
| `joined_hot_spots(density)` | Lists those hot spots with nearby ones joined into one rectangle wherever they can be (see "Joining hot spots"). Each is a `HotSpot`, with its `rect` and its `guaranteed` count. |
| `raster(view, columns, rows, max_pixels: 1 << 28)` | Estimates the count in each pixel of a view, which needn't be the region. It fails if the view is empty, or there are more pixels than `max_pixels` or 2^48, which is all that a list can hold. |
| `cells()` | Lists every cell, with its `rect`, its own `count`, its `guaranteed` count and `is_split`. |
| `merge(other)` | Takes in the points of another map, which stays as it was. It fails, and changes nothing, with `:different_regions`, or else with `:too_many_points` if the total would pass 10^18. |
| `to_bytes()` | Returns bytes for you to store: 76, and 8 for each node. |
| `DensityMap.from_bytes(bytes)` | Makes the map again. The bytes may come from anywhere, and it fails with a `BadBytes` if they're wrong (see "The format"). |
| `total()`, `region()`, `node_count`, `node_budget`, `split_at`, `split_threshold` | Say how the map stands. |

**At a low density, a stray point can hide a crowd from `hot_spots`,** joined or not, since only the smallest dense cell is listed. The crowd can be as large as the split threshold, which rises with the total. In a 32 × 32 map, at 1 point per 256 units, 16 points at (31, 0) make the region hot. After one more at (0, 31), only that point's quarter is listed.

## How it works
A point is counted in the smallest cell that has it. When a cell's count reaches the *split threshold*, it splits into four, unless it's a single unit. It keeps that count, since nobody knows which quarters those points were in. A cell's *guaranteed count* is its own plus those of all the cells inside it.

The threshold starts at `split_at`. As points are added, it rises by one whenever a cell needs to split and the budget has no room, or the total passes the threshold times the budget. Each family of cells that has fewer points than the new threshold then folds back into one cell. Those are the lightest that are split. Refining one place down to a unit takes four nodes for each halving of the region, so 40 for a side of 1024. If the budget can't do that for every crowd, those with fewer points stay in larger cells.

A rectangle's lower count comes from the cells wholly inside it, and its upper count adds the cells that its edge cuts. Unless the map has taken in another, each of those holds at most the threshold, so raise the budget for tighter bounds. A raster shares a parent's points among its quarters as the later points fell, and spreads them evenly over a cell that isn't split. The map never forgets, so make a new one for each period, and merge those that you want to see together.

A node takes about 80 bytes. In a region of 2^20 × 2^20, adding a point took 80 to 160 ns with a budget of 20,000 nodes, and about 1 µs with a million. Deep trees cost more: 100 busy units in a region of 2^62 × 2^62 took 900 ns with 20,000 nodes.

A raster takes 8 bytes for each pixel, and while it's drawn, 16 for each column and row. The default `max_pixels` allows 16,384 × 16,384, which is 2 GiB, or as many pixels in one row, which takes 6 GiB to draw. A raster that's within `max_pixels` but doesn't fit in memory stops your program, so lower it on a small machine, or if the size comes from outside.

## Joining hot spots
`hot_spots` gives a crowd as many small cells. For a box to draw around each crowd, ask for them joined:

```stet
import local/densitymap { Density, DensityMap, Point, Rect }
import random

fn main() {
  var clicks = DensityMap(Rect(0, 0, 1024, 1024), node_budget: 5000), rng = random.new(1)
  for _ in 0..200_000 {
    button = rng.below(5)
    clicks.add(Point(100 + 160 * button + rng.below(120), 700 + rng.below(40)))
  }

  for spot in clicks.joined_hot_spots(Density { points: 4 }) {
    Console.print("{spot.rect} had at least {spot.guaranteed}")
  }
}
```

Where `hot_spots` lists 2,127 cells, this prints the five buttons:

```
580..700 x 700..740 had at least 38772
420..540 x 700..740 had at least 38385
740..860 x 700..740 had at least 38361
100..220 x 700..740 had at least 38216
260..380 x 700..740 had at least 38130
```

A budget of 100,000 gives the same five boxes, with slightly higher counts.

The cells that `hot_spots` lists are the *hot cells*, and they're grouped in two ways:
- Two cells are neighbors when they share a stretch of edge, and not just a corner. Hot cells that are neighbors, and their neighbors in turn, make a *group*.
- A *wide group* keeps a crowd together where some of its cells fall a little short by chance. A split cell is *solid* if it meets the density, one of its quarters is a hot cell, and each of its quarters that has any area has a guaranteed count of at least 1. A hot cell's *reach* is the largest solid cell that it's in, or else itself. Hot cells whose reaches are the same or are neighbors, and so on in turn, make a wide group.

Each group of either kind offers the smallest rectangle around its hot cells. If that meets the density but cuts a hot cell, it grows to the smallest rectangle around it that cuts none. Its guaranteed count is `bounds(rect).lower`, which may be more than its cells add up to. The largest count comes first, and a tie goes to the lower `y0`, and then the lower `x0`.

**Crowds that are only about a cell apart may share a box,** since a solid cell can span the gap between them. That gap is wider where the hot cells are larger. Two buttons like those above shared a box at 2 units apart with a budget of 5,000, and at 8 units with a budget of 300.

**Not every group can be joined,** since each hot spot still meets the density, and no two overlap. A rectangle is left out if it:
- falls short of the density, before or after it grows, as it may around a thin diagonal line, or
- overlaps a rectangle that's listed before it.

A hot cell that's in no listed rectangle comes back as it is. One that's inside another group's rectangle, like a dot in a ring, is part of that hot spot.

Joining 120,000 hot spots took 0.05 to 0.3 s, depending on their layout. Joining a block of 17 million took 15 s, and under 7 GB with the map.

## Merging
Keep a map for each server or each five minutes, and store its `to_bytes()`. This makes "the last hour" from those, oldest first:

```stet
import local/densitymap { DensityMap, Rect }

const region = Rect(0, 0, 1024, 1024)

fn last_hour(periods: [List<u8>]) -> DensityMap {
  var hour = DensityMap(region, node_budget: 1000)
  for bytes in periods.last_items(12) { hour.merge(DensityMap.from_bytes(bytes)) }
  hour
}
```

The receiver keeps its own budget and `split_at`, so to change a budget, merge into an empty map. Each cell's guaranteed count becomes the sum of the two maps' lower counts for it. One that's larger than a unit is split just when that reaches the threshold, even if neither map had split it. The threshold becomes the least, not below the receiver's, at which those cells fit the budget and the total is at most the threshold times the budget.

**Merging costs tightness.** A rectangle's bounds are at best the sums of its bounds in the two maps, and are looser where a family has to fold. Each map left its first points with large cells, and those add up: after twelve periods at a threshold of 16, the region's own cell holds 192. So a split cell may hold more than the threshold, and a larger budget brings back no detail. A small budget folds at each merge, so with three maps or more, their order can matter.

On three streams of 1.44 million points, the mean gap between the bounds of random rectangles compared as below with that of one map that saw every point. That map and the receiver each had a budget of 20,000. For tighter bounds, use fewer and longer periods, with larger budgets.

| Merged from | Gap |
|-|-|
| 12 periods, each with a budget of 20,000 | 0.9 to 1.9 times as wide |
| 12 periods, each with a budget of 1,000 | 1.7 to 4.7 times |
| 288 periods, each with a budget of 20,000 | 4.8 to 8.6 times |

**A merged raster draws quiet periods' points where a busy period's fell.** A period with fewer points than its threshold keeps nothing of where they landed. Take 288 periods with 15 points each at (5, 5), and 500 more at (1000, 1000) in the last. With budgets of 20,000, an 8 × 8 raster draws 2 points where 4,320 landed, and 4,514 where 500 did. So start short or quiet periods at a threshold of 1, with `split_at: 1`. It then draws 4,281 and 532.

**Merging many periods can leave a crowd with no hot spot,** since each period's first points stay in large cells, and the map can't be sure of them. Dealt into 288 periods, with budgets of 5,000, three of the five buttons above have none at 4 points per unit. Start the periods at a lower threshold, or ask for a lower density. Either `split_at: 1` or 1 point per unit gives all five.

A merge that doesn't raise the threshold takes time in proportion to the other map's nodes, however large the receiver is. One that raises it goes through both maps and sorts one number for each split cell, whatever the total. Merging a month of five-minute maps, each of 2,000 points, in turn into a budget of a million took 2 s. With 20,000 points in each, 582 of the merges raised the threshold, and it took 27 s. Merging two maps of a million nodes took 0.2 s, and saving and loading the result took 0.02 s and 0.04 s.

## The format
This is version 1. All numbers are big-endian.

| Offset | Bytes | What |
|-|-|-|
| 0 | 4 | `DMAP` in ASCII |
| 4 | 4 | The version, unsigned |
| 8 | 8 | How many signed 8-byte numbers follow, which is 7 plus the nodes |
| 16 | 32 | The region's `x0`, `y0`, `x1` and `y1` |
| 48 | 24 | `node_budget`, `split_at` and `split_threshold` |
| 72 | 8 for each node | Each cell's guaranteed count, in the order of `cells()` |
| The end | 4 | The CRC-32 of all the bytes before it, as in gzip |

The region's cell is first. A cell is split just when it's larger than one unit and its guaranteed count reaches the threshold. It's then followed by its quarters, each with all the cells inside it: low x and low y, high x and low y, low x and high y, then high x and high y. The high half gets an odd side's extra unit. A cell's own count is whatever its quarters leave of its guaranteed count.

`from_bytes` fails with the first of these that applies, and `"{failure}"` is a message to show. Its time is in proportion to the bytes, and its memory is about 12 times their size.

| Failure | When |
|-|-|
| `:not_a_map` | The bytes start with something other than `DMAP`. |
| `:unknown_version(n)` | The version isn't 1. |
| `:cut_short`, `:trailing_bytes` | They end inside the header, or there are fewer or more than it says. |
| `:damaged` | The checksum doesn't match. |
| `:breaks_rules` | A new map couldn't have that region, budget or `split_at`. Or the counts don't make exactly one tree, within the budget. Or a cell's own count is negative, or an empty cell has points. Or the threshold is under `split_at` or total ÷ budget, or has risen over the ceiling that's given below. Or the total is over 2^62, which would leave `add` too near an overflow. |

The checksum catches accidents. A forged map that keeps all the rules loads, with the budget and the counts that it claims. Merging it into a map of your own limits only its memory: **a forged total can raise your map's threshold, and wipe out its detail.** The defense is to sign the bytes, and check the signature before you load them.

## What's proved
These hold for every region and budget, and any mix of adding, merging, saving and loading, as long as memory doesn't run out. Forged bytes can claim any counts, so what's said of where points really landed holds only if `to_bytes` wrote every map that you loaded.

**Counting**
- The counts in all cells add up exactly to the points accepted.
- The node budget is never exceeded.
- Every point in the region is accepted. One outside it is refused, and changes nothing.
- A point is counted in the smallest cell that has it, and stays there until that cell is folded into a larger one. A fold doesn't change the guaranteed count of any cell that's left.
- A rectangle's true count lies within its bounds. The lower is exactly the counts of the cells inside it, and the upper those of the cells that overlap it.
- `cells()` lists every cell, each before its quarters. A cell's guaranteed count is its own count plus those of the listed cells inside it, and at least that many points really landed in its `rect`.
- No coordinate, however large, causes an overflow or an index out of range.

**Hot spots and rasters**
- Joined or not, a hot spot's guaranteed count is the map's lower count for its rectangle. It meets the density, and at least that many points really landed there. No two hot spots in a list overlap.
- `hot_spots` lists every cell whose guaranteed count meets the density, unless it lists a cell inside that one. They come densest first, by densities that are rounded to about 15 digits.
- Joining loses nothing: each of those cells lies wholly inside a hot spot that `joined_hot_spots` returns. The largest count comes first, then the lower `y0`, then the lower `x0`. Which cells get joined, and into which rectangle, is only tested.
- `raster` fails just when "Calls" says, and otherwise has the columns and rows that you asked for. A pixel that's wholly outside the region is exactly 0. The other pixels' estimates are only tested.

**Splitting and folding.** A *family* is a split cell and all the cells inside it.
- A cell larger than one unit is split just when its guaranteed count reaches the threshold. Only a merge, or forged bytes, can leave its own count over the threshold. A cell of one unit never splits.
- The threshold starts at `split_at` and never falls. A point raises it exactly when "How it works" says, and by one. The total is never over the threshold times the budget.
- Adding a point folds only light families, and never one that the point landed in. Each has under total ÷ budget points, or no more than the cell that needs its room.
- Once it has risen, the threshold is at most 1 + 4 × levels × total ÷ budget. *Levels* is how many sizes the region's longer side has as it's halved down to one unit, so 11 for 1024. That's a worst case: on five long streams whose ceiling was 21,001, the threshold ended between 250 and 1,232.

**Merging, saving and loading**
- A merge fails just when "Calls" says, and then changes nothing. Otherwise the receiver has the points of both, with the cells and the threshold that "Merging" says.
- A saved map of up to 2^62 points loads with the same region, budget, thresholds, cells and bounds. Maps that have those in common give the same bytes: 76, plus 8 for each node.
- A saved map is refused if it's cut short, has anything after its end, or has any one byte changed.
- Loading always finishes, whatever the bytes, and doesn't panic unless the stack runs out. Any map that it returns keeps the rules above.

## What's checked at run time
A call panics if you give it a budget, `split_at`, density, raster size or `max_pixels` below 1, or ask a raster for a pixel that it doesn't have. The counts and the threshold are checked for overflow, which would take 9 × 10^18 points. Joining panics on more than 2^32 hot spots, which would take a map of over 300 GB.

## What's only tested
- A raster's estimates. Apart from rounding, a raster of the region adds up to the total, each pixel is within its bounds, and a finer raster adds up to a coarser one. Those are tried on regions and views with sides up to 2^63, and on pixels that cut through units. On five streams of 5 million points, with 20,000 nodes, a 32 × 32 raster put under 0.1% of them in a wrong pixel.
- Which quarters get the extra unit of an odd side, and the order that quarters are listed in. The whole map is compared with a slow, plain version, on regions of any size with budgets up to 300, and once with 1,500.
- That a loaded map gives the same rasters and hot spots as the saved one, and stays the same as it after further points and merges. Mixes of adding, merging and reloading are compared with the plain version.
- That joining finds the right groups and wide groups, and takes the rectangles that "Joining hot spots" says. It's compared with a slow, plain version, on merged and loaded maps too, and is timed on eight layouts of over 100,000 hot spots.
- That the bytes are laid out as "The format" says, and which failure `from_bytes` gives.
- The time that merging and loading take, and that loading stays within the stack, since it goes one call deeper for each of at most 64 levels. Their memory is only measured by hand.
