// Puts one rectangle, or box, in the place of each group of nearby hot cells, wherever it can.
// NOTES.md has the rules.

import ./geometry { Rect, are_apart, encloses, overlaps }
import ./grouping { offered_rects }
import ./hot_spots { Density, is_dense, meets, smallest_dense }
import ./lower_counts
import ./quadtree { Cell, Node, count_enclosed }
import ./rect_index { RectIndex, cuts_none, holds }

// A rectangle, which needn't be a cell, and the points that are certainly in it.
pub data HotSpot { rect: Rect, guaranteed: Int }

// Whether a spot has the family's lower count for its rectangle, and that meets the density.
spec fn is_hot(spot: HotSpot, root: Node, density: Density) -> Bool {
  spot.guaranteed == count_enclosed(root, spot.rect) and meets(density, spot.guaranteed, spot.rect)
}

// `y1` only ever decides between offers, since two rectangles with the same first corner overlap.
pub spec fn comes_before(a: HotSpot, b: HotSpot) -> Bool {
  if a.guaranteed != b.guaranteed { return a.guaranteed > b.guaranteed }
  if a.rect.y0 != b.rect.y0 { return a.rect.y0 < b.rect.y0 }
  if a.rect.x0 != b.rect.x0 { a.rect.x0 < b.rect.x0 } else { a.rect.y1 < b.rect.y1 }
}

pub fn find(root: Node, density: Density) -> List<HotSpot> {
  claim every cell in smallest_dense(root, density) {
    any spot in result { encloses(spot.rect, cell.rect) }
  }

  claim every spot in result { is_hot(spot, root, density) }
  claim are_apart(result, spot => spot.rect)
  claim every at in 1..result.size { comes_before(result[at - 1], result[at]) }

  cells = hot_spots.hot_cells(root, density)
  index = RectIndex(cells.map(cell => cell.rect))
  prove every cell in cells { holds(index, cell.rect) }
  prove cuts_none(root.tile, index)

  // A rectangle has to meet the density both before and after it grows.
  offers = hot_among(root, offered_rects(root, cells, density), density)
  grown = hot_among(root, offers.map(offer => index.grown(offer.rect)), density)
  boxes = without_overlaps(ranked(grown))

  // No box cuts a hot cell, so those that it overlaps are wholly inside it.
  prove every box in boxes { is_hot(box, root, density) and cuts_none(box.rect, index) }
  boxed = overlapped_by(boxes, index)
  prove every cell in cells {
    if boxed.has(cell.rect) {
      any box in boxes { encloses(box.rect, cell.rect) }
    } else {
      every box in boxes { not overlaps(box.rect, cell.rect) }
    }
  }

  ranked(boxes + spots_except(cells, boxed))
}

// Those of the rectangles that meet the density, each once.
fn hot_among(root: Node, rects: [Rect], density: Density) -> List<HotSpot> {
  proved require every rect in rects { encloses(root.tile, rect) and not rect.is_empty() }
  claim every spot in result { rects.has(spot.rect) and is_hot(spot, root, density) }

  var spots = List<HotSpot>()
  for (rect, guaranteed) in lower_counts.of_all(root, rects) {
    proof quadtree.whole_families(root, rect)
    if is_dense(guaranteed, rect, density) { spots.push(HotSpot { rect, guaranteed }) }
  }

  spots
}

fn ranked(take spots: List<HotSpot>) -> List<HotSpot> {
  proved require every spot in spots { spot.guaranteed >= 0 }
  claim is_permutation(result, old spots)
  claim if are_apart(old spots, spot => spot.rect) { are_apart(result, spot => spot.rect) }
  claim every at in 1..result.size { not comes_before(result[at], result[at - 1]) }

  spots.sort_by(spot => (-spot.guaranteed, spot.rect.y0, spot.rect.x0, spot.rect.y1))
  spots
}

spec fn is_obstructed(box: HotSpot, earlier: [HotSpot], taken: [HotSpot]) -> Bool {
  any other in earlier { taken.has(other) and overlaps(box.rect, other.rect) }
}

// Takes each box in turn, unless it overlaps one that's taken.
fn without_overlaps(boxes: [HotSpot]) -> List<HotSpot> {
  claim are_apart(result, spot => spot.rect)
  claim every spot in result { boxes.has(spot) }

  // A box only ever gives way to an earlier box.
  claim every at, box in boxes { result.has(box) or is_obstructed(box, boxes[..at], result) }

  index = RectIndex(boxes.map(box => box.rect))
  var taken = List<HotSpot>(), obstructed = Set<Rect>()
  for at, box in boxes {
    invariant are_apart(taken, spot => spot.rect) and every spot in taken { boxes[..at].has(spot) }
    invariant every done in 0..at {
      taken.has(boxes[done]) or is_obstructed(boxes[done], boxes[..done], taken)
    }

    invariant every other in boxes {
      obstructed.has(other.rect) == any spot in taken { overlaps(spot.rect, other.rect) }
    }

    if obstructed.has(box.rect) { continue }
    taken.push(box)
    obstructed.extend(index.overlapping(box.rect))
  }

  taken
}

fn overlapped_by(boxes: [HotSpot], index: RectIndex) -> Set<Rect> {
  claim every rect: Rect {
    result.has(rect) == (holds(index, rect) and any box in boxes { overlaps(box.rect, rect) })
  }

  var found = Set<Rect>()
  for box in boxes { found.extend(index.overlapping(box.rect)) }
  found
}

// Makes a hot spot of each cell that isn't in a box.
fn spots_except(cells: [Cell], boxed: Set<Rect>) -> List<HotSpot> {
  proved require are_apart(cells, spot => spot.rect)
  claim are_apart(result, spot => spot.rect)
  claim every spot in result {
    not boxed.has(spot.rect) and any cell in cells {
      cell.rect == spot.rect and cell.guaranteed == spot.guaranteed
    }
  }

  claim every cell in cells {
    boxed.has(cell.rect) or any spot in result { spot.rect == cell.rect }
  }

  cells
    .map(cell => HotSpot { rect: cell.rect, guaranteed: cell.guaranteed })
    .filter(spot => not boxed.has(spot.rect))
}
