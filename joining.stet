// Puts one rectangle in the place of each group of neighboring hot spots, wherever it can.

import ./geometry { Rect, around, encloses }
import ./hot_spots { Density, is_dense }
import ./neighbors
import ./quadtree { Node }
import ./rect_index { RectIndex }

// A rectangle, which needn't be a cell, and the points that are certainly in it.
pub data HotSpot { rect: Rect, guaranteed: Int }

pub fn find(root: Node, density: Density) -> List<HotSpot> {
  cells = hot_spots.find(root, density).map(cell => cell.rect)
  boxes = neighbors.groups(cells).map(group => around(group))
  dense = ranked(root, boxes).filter(box => is_dense(box.guaranteed, box.rect, density))
  ranked(root, cover(cells, dense.map(box => box.rect)))
}

// Gives each rectangle its guaranteed count, and puts the largest first.
fn ranked(root: Node, rects: [Rect]) -> List<HotSpot> {
  var spots = rects.map(rect => HotSpot { rect, guaranteed: root.bounds(rect).lower })
  spots.sort_by(spot => (-spot.guaranteed, spot.rect.y0, spot.rect.x0))
  spots
}

// Takes each box in turn, unless it overlaps one that's taken or cuts through a cell. Then it takes
// the cells that are in none of those.
fn cover(cells: [Rect], boxes: [Rect]) -> List<Rect> {
  (cell_index, box_index) = (RectIndex(cells), RectIndex(boxes))
  var taken = List<Rect>(), overlapped = Set<Rect>()
  for box in boxes {
    if overlapped.has(box) { continue }
    reached = cell_index.overlapping(box)
    if reached.all(cell => encloses(box, cell)) {
      taken.push(box)
      overlapped.extend(reached)
      overlapped.extend(box_index.overlapping(box))
    }
  }

  taken + cells.filter(cell => not overlapped.has(cell))
}
