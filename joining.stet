// Puts one rectangle in the place of each group of nearby hot spots, wherever it can.

import ./geometry { Rect, around, encloses, overlaps }
import ./hot_spots { Density, is_dense, meets, smallest_dense }
import ./lower_counts
import ./neighbors
import ./quadtree { Node, count_enclosed }
import ./rect_index { RectIndex, cuts_none, holds }

// A rectangle, which needn't be a cell, and the points that are certainly in it.
pub data HotSpot { rect: Rect, guaranteed: Int }

// Whether a spot has the family's lower count for its rectangle, and that meets the density.
spec fn is_hot(spot: HotSpot, root: Node, density: Density) -> Bool {
  spot.guaranteed == count_enclosed(root, spot.rect) and meets(density, spot.guaranteed, spot.rect)
}

spec fn are_apart(spots: [HotSpot]) -> Bool {
  every i in 0..spots.size {
    every j in 0..spots.size { i == j or not overlaps(spots[i].rect, spots[j].rect) }
  }
}

pub spec fn comes_before(a: HotSpot, b: HotSpot) -> Bool {
  if a.guaranteed != b.guaranteed { return a.guaranteed > b.guaranteed }
  if a.rect.y0 != b.rect.y0 { a.rect.y0 < b.rect.y0 } else { a.rect.x0 < b.rect.x0 }
}

pub fn find(root: Node, density: Density) -> List<HotSpot> {
  claim every cell in smallest_dense(root, density) {
    any spot in result { encloses(spot.rect, cell.rect) }
  }

  claim every spot in result { is_hot(spot, root, density) }
  claim are_apart(result)
  claim every at in 1..result.size { comes_before(result[at - 1], result[at]) }

  cells = hot_spots.find(root, density)
    .map(cell => HotSpot { rect: cell.rect, guaranteed: cell.guaranteed })
  cell_index = RectIndex(cells.map(cell => cell.rect))
  boxes = dense_boxes(root, cells, cell_index, density)
  ranked(cover(cells, cell_index, ranked(boxes)))
}

spec fn indexes(index: RectIndex, cells: [HotSpot]) -> Bool {
  every rect: Rect {
    holds(index, rect) == any cell in cells { cell.rect == rect }
  }
}

// Lists the reaches of a family's hot cells, and returns whether the node itself is a hot cell. A
// hot cell's reach is the largest solid cell that it's in, or else itself.
fn list_reaches(node: Node, density: Density, edit reaches: List<Rect>) -> Bool {
  found_before = reaches.size
  var has_hot_quarter = false
  for child in node.children {
    if list_reaches(child, density, edit reaches) { has_hot_quarter = true }
  }

  if not is_dense(node.weight, node.tile, density) { return false }
  is_hot_cell = reaches.size == found_before
  is_solid =
    has_hot_quarter and node.children.all(child => child.weight >= 1 or child.tile.is_empty())
  if is_hot_cell or is_solid {
    reaches.truncate(found_before)
    reaches.push(node.tile)
  }

  is_hot_cell
}

// Groups the hot cells whose reaches are the same or are neighbors, and so on in turn. That keeps a
// crowd together where some of its cells fall short by chance.
fn wide_groups(root: Node, cell_index: RectIndex, density: Density) -> List<List<Rect>> {
  claim every group in result {
    every cell in group { holds(cell_index, cell) }
  }

  var reaches = List<Rect>()
  _ = list_reaches(root, density, edit reaches)
  neighbors.groups(reaches).map(group => group.flat_map(reach => cell_index.overlapping(reach)))
}

// Those of the rectangles that meet the density, each once.
fn hot_among(root: Node, rects: [Rect], density: Density) -> List<HotSpot> {
  proved require every rect in rects { encloses(root.tile, rect) and not rect.is_empty() }
  claim every spot in result { rects.has(spot.rect) and is_hot(spot, root, density) }

  var spots = List<HotSpot>()
  for (rect, guaranteed) in lower_counts.of_all(root, rects) {
    proof quadtree.whole_families(root, rect)
    if is_dense(guaranteed, rect, density) { spots.push(HotSpot { rect, guaranteed }) }
  }

  spots
}

// The rectangle around each group or wide group of two or more cells, grown until it cuts no cell.
// It has to meet the density both before and after it grows.
fn dense_boxes(
  root: Node,
  cells: [HotSpot],
  cell_index: RectIndex,
  density: Density,
) -> List<HotSpot> {
  proved require every cell in cells { encloses(root.tile, cell.rect) and not cell.rect.is_empty() }
  proved require indexes(cell_index, cells)
  claim every box in result {
    is_hot(box, root, density) and cuts_none(box.rect, cell_index)
  }

  groups = neighbors.groups(cells.map(cell => cell.rect)) + wide_groups(root, cell_index, density)
  offers = groups.filter_map(group => if group.size >= 2 { around(group) } else { none })
  grown = hot_among(root, offers, density).map(offer => cell_index.grown(offer.rect))
  hot_among(root, grown, density)
}

fn ranked(take spots: List<HotSpot>) -> List<HotSpot> {
  proved require every spot in spots { spot.guaranteed >= 0 }
  claim is_permutation(result, old spots)
  claim if are_apart(old spots) { are_apart(result) }
  claim every at in 1..result.size { not comes_before(result[at], result[at - 1]) }

  // Two offered boxes can have the same count and the same first corner.
  spots.sort_by(spot => (-spot.guaranteed, spot.rect.y0, spot.rect.x0, spot.rect.y1))
  spots
}

spec fn is_obstructed(box: HotSpot, earlier: [HotSpot], taken: [HotSpot]) -> Bool {
  any other in earlier { taken.has(other) and overlaps(box.rect, other.rect) }
}

// Takes each box in turn, unless it overlaps one that's taken. Then it takes the cells that are in
// none of those.
fn cover(cells: [HotSpot], cell_index: RectIndex, boxes: [HotSpot]) -> List<HotSpot> {
  proved require are_apart(cells), indexes(cell_index, cells)
  proved require every box in boxes { cuts_none(box.rect, cell_index) }
  claim are_apart(result)
  claim every spot in result { cells.has(spot) or boxes.has(spot) }
  claim every cell in cells {
    any spot in result { encloses(spot.rect, cell.rect) }
  }

  // A box only ever gives way to an earlier box.
  claim every at, box in boxes { result.has(box) or is_obstructed(box, boxes[..at], result) }

  box_index = RectIndex(boxes.map(box => box.rect))
  var taken = List<HotSpot>(), overlapped = Set<Rect>()
  for at, box in boxes {
    invariant are_apart(taken) and every spot in taken { boxes[..at].has(spot) }
    invariant every done in 0..at {
      taken.has(boxes[done]) or is_obstructed(boxes[done], boxes[..done], taken)
    }

    invariant every spot in taken {
      every other in boxes {
        if overlaps(spot.rect, other.rect) { overlapped.has(other.rect) }
      }
    }

    invariant every spot in taken {
      every cell in cells {
        if overlaps(spot.rect, cell.rect) {
          overlapped.has(cell.rect) and encloses(spot.rect, cell.rect)
        }
      }
    }

    invariant every rect: Rect {
      if overlapped.has(rect) {
        any spot in taken { overlaps(spot.rect, rect) }
      }
    }

    if overlapped.has(box.rect) { continue }
    taken.push(box)
    overlapped.extend(cell_index.overlapping(box.rect))
    overlapped.extend(box_index.overlapping(box.rect))
  }

  taken + cells.filter(cell => not overlapped.has(cell.rect))
}
