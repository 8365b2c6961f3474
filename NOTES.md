# Notes

## Open questions about the spec
- **What is a coordinate?** The spec doesn't say. Here it's an Int, so that no rounding can put a point on the wrong side of an edge. Callers scale degrees or meters to the unit that they need.
- **Must the region be a square?** Screens and maps seldom are, so any rectangle is accepted. Cells have the region's shape, to within one unit.
- **What is the density threshold?** It's taken to be points per area, given with each query, and not a share of the total.
- **Which of several nested dense cells is the hot spot?** The smallest, since one busy point can make a huge cell dense on average. But at a low density, a stray point can then hide a crowd. In a 32 × 32 map, at 1 point per 256 units, 16 points at (31, 0) make the region hot. After one more at (0, 31), only that point's quarter is listed. The alternative is to list every dense cell, and let them overlap.
- **Which crowds get the detail when the budget can't refine them all?** Those with the most points so far, however small their lead. So of equally busy places, some may be refined to one unit while others stay in large cells. With 1,000 nodes for 50 places that take turns at 1,000 points each, a raster put about 30% in wrong pixels. The alternative is to favor splitting large cells, which would change rules 6 and 9.
- **How large may a raster be?** The spec gives no limit, but one that doesn't fit in memory would stop the caller's program. So more than 2^28 pixels are refused, unless the caller passes another `max_pixels`. That many take 2 GiB, but 6 GiB while they're drawn as a single row or column. The alternatives are a lower default, or a limit in bytes.

## Rules that must always hold
1. No point is lost or counted twice: the counts in all cells add up exactly to the points accepted.
2. The map never has more nodes than its budget.
3. The true count of any rectangle lies within the bounds that I'm given for it.
4. A cell is called a hot spot only when its guaranteed count meets the density threshold, and no two hot spots overlap.
5. Every point in the region is accepted, however full the map is. One outside it is refused, and changes nothing.
6. Detail follows the crowd: however full the budget, no family stays split while a cell with more points waits to split.
7. A raster of the whole region adds up to the points accepted, apart from rounding.
8. Detail isn't given up without need: the split threshold rises only when a split has no room, or the total passes the threshold times the budget.
9. Only light families fold: never where the new point landed, and only with under a node's fair share of the total, or no more points than a cell that needs the room.

## Other rules
- A side of odd length gives its extra unit to the quarters with the larger coordinate.
- A cell that's one unit wide or high still splits into four. Two of those are empty: they count against the budget and are listed, but are never hot spots. So a region that's one unit high gets the use of half its budget.
- Families that tie for lightest all fold together, each by one level, though a split needs the room of only one.
- A split takes four nodes, so a budget under 5 leaves the region as one cell.
- Hot spots are ordered by a rounded density, so two that agree to about 15 digits may come in either order.
- A raster's first row and column are at the view's lowest y and x.
