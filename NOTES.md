# Notes

## Open questions about the spec
None.

## Rules that must always hold
These hold after any mix of adding, merging, saving and loading.
1. No point is lost or counted twice: the counts in all cells add up exactly to the points accepted.
2. The map never has more nodes than its budget.
3. The true count of any rectangle lies within the bounds that I'm given for it.
4. A cell or a joined rectangle is called a hot spot only when its guaranteed count meets the density threshold, and no two hot spots overlap.
5. Every point in the region is accepted, however full the map is. One outside it is refused, and changes nothing.
6. Detail follows the crowd: however full the budget, no family stays split while a cell with more points waits to split.
7. A raster of the whole region adds up to the points accepted, apart from rounding.
8. Detail isn't given up without need: the split threshold rises only when a split has no room, or the total passes the threshold times the budget. A point raises it by at most one, and a merge by the least that will do.
9. Only light families fold: never where the new point landed, and only with under a node's fair share of the total, or no more points than a cell that needs the room. A merge also folds the other map's families that are under the receiver's threshold.
10. A merge gives up no more detail than the receiver's budget and threshold call for. Each cell's guaranteed count is the sum of the two maps' lower counts for it, and a cell larger than one unit is split just when that reaches the threshold.
11. A merge never changes the other map, or the receiver's budget and starting threshold. It's refused, and changes nothing, if the regions differ, or else if the total would pass 10^18.
12. Only a merge can leave a cell larger than one unit holding more than the threshold itself, and that cell is split.
13. A saved map of up to 2^62 points loads as the same map, with the same answers now and after any further points or merges.
14. Maps with the same region, budget, thresholds and cells give the same bytes on every machine: at most 128, plus 12 for each node.
15. No bytes can make loading stop the caller's program. It refuses those that aren't a saved map, have an unknown version, are cut short, go on after the end, have any one byte changed, or describe a map that breaks these rules.
16. A merge's time depends on the nodes, and not on the total or the threshold's rise. One that doesn't raise the threshold takes time in proportion to the other map's nodes, however large the receiver is. Loading takes time and memory in proportion to the bytes, whatever sizes they claim.
17. Joining loses nothing: each hot spot that's listed without it lies wholly inside one that's returned.
18. A joined hot spot's guaranteed count is the map's lower count for its rectangle, so at least that many points really landed there.
19. Each group of neighboring hot cells, and each wide group, offers the smallest rectangle around its hot cells. If that meets the density but cuts a hot cell, it grows to the smallest rectangle around it that cuts none, and is counted, judged and ordered as grown. It comes back unless it falls short of the density, or overlaps a hot spot that's listed before it. Each hot cell that's in no such rectangle comes back as it is.
20. Hot cells whose reaches are the same or are neighbors, and so on in turn, make a wide group. A hot cell's reach is the largest solid cell that it's in, or else itself. A split cell is solid if it meets the density, one of its quarters is a hot cell, and each of its quarters that has any area has a guaranteed count of at least 1.

## Other rules
The owner has decided these:
- Coordinates are whole numbers.
- The region may be any rectangle. Cells have its shape, to within one unit.
- A density is points per area, and is given with each query.
- Of nested dense cells, the smallest is the hot spot, though at a low density a stray point can then hide a crowd as large as the threshold.
- A group that can't be one hot spot stays in its cells.
- When the budget can't refine every crowd, the heaviest get the detail, however small their lead.
- A merged raster draws quiet periods' points where a busy period's fell, since the map can't know better.
- A crowd that's merged from many periods has no hot spot if the map can't be sure of it.
- A raster of more than 2^28 pixels is refused, unless the caller passes another `max_pixels`.
- Merging a forged map can wipe out the receiver's detail. Merging limits only its memory, and signing the bytes is the defense.
- Loading refuses a total over 2^62, since a forged one near 2^63 would make a later `add` overflow.

These are the package's own choices:
- A side of odd length gives its extra unit to the quarters with the larger coordinate.
- A cell that's one unit wide or high still splits into four. Two of those are empty: they count against the budget and are listed, but are never hot spots. So a region that's one unit high gets the use of half its budget.
- Families that tie for lightest all fold together, each by one level, though a split needs the room of only one.
- A split takes four nodes, so a budget under 5 leaves the region as one cell.
- Hot spots are ordered by a rounded density, so two that agree to about 15 digits may come in either order.
- Of two offered rectangles with the same count, `y0` and `x0`, the one with the lower `y1` is taken.
- A raster's first row and column are at the view's lowest y and x.
- A map that adding has taken past 10^18 points still saves and loads, but every merge with it is refused, even of an empty map.
- Loading judges a map as it stands. It doesn't ask whether some stream could have led there.
