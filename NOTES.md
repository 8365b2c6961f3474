# Notes

## Open questions about the spec
- **What is a coordinate?** The spec doesn't say. Here it's an Int, so that no rounding can put a point on the wrong side of an edge. Callers scale degrees or meters to the unit that they need.
- **Must the region be a square?** Screens and maps seldom are, so any rectangle is accepted. Cells have the region's shape, to within one unit.
- **What is the density threshold?** It's taken to be points per area, given with each query, and not a share of the total.
- **Which of several nested dense cells is the hot spot?** The smallest, since one busy point can make a huge cell dense on average.
- **How large may a raster be?** The spec gives no limit, but one that doesn't fit in memory would stop the caller's program. So more than 2^28 pixels (2 GiB) are refused, unless the caller passes another `max_pixels`.

## Rules that must always hold
1. No point is lost or counted twice: the counts in all cells add up exactly to the points accepted.
2. The map never has more nodes than its budget.
3. The true count of any rectangle lies within the bounds that I'm given for it.
4. A cell is called a hot spot only when its guaranteed count meets the density threshold, and no two hot spots overlap.
5. Every point in the region is accepted, however full the map is. One outside it is refused, and changes nothing.
6. Detail follows the crowd: however full the budget, no family stays split while a cell with more points waits to split.
7. A raster of the whole region adds up to the points accepted, apart from rounding.
8. Detail isn't given up without need: the split threshold rises only when a split has no room, or the total passes the threshold times the budget.

## Other rules
- A side of odd length gives its extra unit to the quarters with the larger coordinate.
- A cell that's one unit wide or high still splits into four. Two of those are empty: they count against the budget and are listed, but are never hot spots.
- A split takes four nodes, so a budget under 5 leaves the region as one cell.
- Hot spots are ordered by a rounded density, so two that agree to about 15 digits may come in either order.
- A raster's first row and column are at the view's lowest y and x.
