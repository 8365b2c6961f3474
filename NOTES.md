# Notes

## Open questions about the spec
None.

## Rules that must always hold
These hold after any mix of adding, merging, saving and loading. README.md explains the terms.

**Counting**
1. Every point in the region is accepted, however full the map is, and the counts in all cells add up exactly to those points. So does a raster of the region, apart from rounding.
2. A point or a merge that's refused changes nothing.
3. The map never has more nodes than its budget.
4. The true count of any rectangle lies within its bounds.

**Detail**

5. A cell larger than one unit is split just when its guaranteed count reaches the threshold. So the heaviest crowds get the detail, however small their lead. Only a merge can leave such a cell holding more than the threshold itself.
6. The threshold rises only when a split has no room, or the total passes the threshold times the budget. A point raises it by at most one, and a merge by the least that will do.
7. Adding a point folds only light families, and never one that it landed in. Each has under total ÷ budget points, or no more than the cell that needs its room.

**Hot spots**

8. Joined or not, a hot spot's guaranteed count is the map's lower count for its rectangle, and meets the density. No two hot spots overlap.
9. Joining loses nothing: each hot cell lies wholly inside a hot spot that's returned. One that's in no joined rectangle comes back as it is.
10. Two cells are *neighbors* if they share a stretch of edge, and not just a corner. Hot cells that are neighbors, and so on in turn, make a *group*.
11. A split cell is *solid* if it meets the density, one of its quarters is a hot cell, and each of its quarters that has any area has a guaranteed count of at least 1. A hot cell's *reach* is the largest solid cell that it's in, or else itself. Hot cells whose reaches are the same or are neighbors, and so on in turn, make a *wide group*.
12. Each group of either kind offers the smallest rectangle around its hot cells. If that meets the density but cuts a hot cell, it grows to the smallest rectangle around it that cuts none, and is counted, judged and ordered as grown. It comes back unless it falls short of the density, before or after it grows, or overlaps a hot spot that's listed before it.

**Merging, saving and loading**

13. A merge is refused just if the regions differ, or else if the total would pass 10^18. Otherwise each cell's guaranteed count is the sum of the two maps' lower counts for it, and rule 5 goes by the receiver's threshold, so the other map's lighter families fold even if there's room. The other map never changes, and nor do the receiver's budget and starting threshold.
14. A merge's time depends on the nodes, and not on the total or the threshold's rise. One that doesn't raise the threshold takes time in proportion to the other map's nodes, however large the receiver is.
15. A saved map of up to 2^62 points loads as the same map, with the same answers now and after any further points or merges.
16. Maps with the same region, budget, thresholds and cells give the same bytes on every machine: at most 128, plus 12 for each node.
17. No bytes can make loading stop the caller's program, and its time and memory are in proportion to them, whatever sizes they claim. It refuses those that aren't a saved map, have an unknown version, are cut short, go on after the end, have any one byte changed, or describe a map that breaks these rules.

## Other rules
- A cell that's one unit wide or high still splits into four. Two of those are empty: they count against the budget and are listed, but are never hot spots. So a region that's one unit high gets the use of half its budget.
- Families that tie for lightest all fold together, each by one level, though a split needs the room of only one.
- A split takes four nodes, so a budget under 5 leaves the region as one cell.
- Of two offered rectangles with the same count, `y0` and `x0`, the one with the lower `y1` is taken.
- A raster's first row and column are at the view's lowest y and x.
- A map that adding has taken past 10^18 points still saves and loads, but every merge with it is refused, even of an empty map.
- Loading judges a map as it stands. It doesn't ask whether some stream could have led there.
