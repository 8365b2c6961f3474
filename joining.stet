// Puts one rectangle in the place of each group of neighboring hot spots, wherever it can.

import ./geometry { Rect, around, encloses }
import ./hot_spots { Density, is_dense }
import ./neighbors
import ./quadtree { Node }
import ./rect_index { RectIndex }

// A rectangle, which needn't be a cell, and the points that are certainly in it.
pub data HotSpot { rect: Rect, guaranteed: Int }

pub fn find(root: Node, density: Density) -> List<HotSpot> {
  cells = hot_spots.find(root, density)
    .map(cell => HotSpot { rect: cell.rect, guaranteed: cell.guaranteed })
  ranked(cover(cells, ranked(dense_boxes(root, cells, density))))
}

// The rectangle around each group of two or more cells, if it meets the density.
fn dense_boxes(root: Node, cells: [HotSpot], density: Density) -> List<HotSpot> {
  var boxes = List<HotSpot>()
  for group in neighbors.groups(cells.map(cell => cell.rect)) {
    if group.size < 2 { continue }
    rect = around(group)
    guaranteed = root.bounds(rect).lower
    if is_dense(guaranteed, rect, density) { boxes.push(HotSpot { rect, guaranteed }) }
  }

  boxes
}

fn ranked(take spots: List<HotSpot>) -> List<HotSpot> {
  spots.sort_by(spot => (-spot.guaranteed, spot.rect.y0, spot.rect.x0))
  spots
}

// Takes each box in turn, unless it overlaps one that's taken or cuts through a cell. Then it takes
// the cells that are in none of those.
fn cover(cells: [HotSpot], boxes: [HotSpot]) -> List<HotSpot> {
  cell_index = RectIndex(cells.map(cell => cell.rect))
  box_index = RectIndex(boxes.map(box => box.rect))
  var taken = List<HotSpot>(), overlapped = Set<Rect>()
  for box in boxes {
    if overlapped.has(box.rect) { continue }
    reached = cell_index.overlapping(box.rect)
    if reached.all(cell => encloses(box.rect, cell)) {
      taken.push(box)
      overlapped.extend(reached)
      overlapped.extend(box_index.overlapping(box.rect))
    }
  }

  taken + cells.filter(cell => not overlapped.has(cell.rect))
}
