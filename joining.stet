// Puts one rectangle in the place of each group of nearby hot spots, wherever it can.

import ./geometry { Rect, around, encloses, overlaps }
import ./hot_spots { Density, is_dense, meets, smallest_dense }
import ./lower_counts
import ./neighbors
import ./quadtree { Cell, Node, count_enclosed }
import ./rect_index { RectIndex, cuts_none, holds }

// A rectangle, which needn't be a cell, and the points that are certainly in it.
pub data HotSpot { rect: Rect, guaranteed: Int }

// Whether a spot has the family's lower count for its rectangle, and that meets the density.
spec fn is_hot(spot: HotSpot, root: Node, density: Density) -> Bool {
  spot.guaranteed == count_enclosed(root, spot.rect) and meets(density, spot.guaranteed, spot.rect)
}

spec fn are_apart(spots: [HotSpot]) -> Bool {
  every i in 0..spots.size {
    every j in 0..spots.size { i == j or not overlaps(spots[i].rect, spots[j].rect) }
  }
}

pub spec fn comes_before(a: HotSpot, b: HotSpot) -> Bool {
  if a.guaranteed != b.guaranteed { return a.guaranteed > b.guaranteed }
  if a.rect.y0 != b.rect.y0 { a.rect.y0 < b.rect.y0 } else { a.rect.x0 < b.rect.x0 }
}

pub fn find(root: Node, density: Density) -> List<HotSpot> {
  claim every cell in smallest_dense(root, density) {
    any spot in result { encloses(spot.rect, cell.rect) }
  }

  claim every spot in result { is_hot(spot, root, density) }
  claim are_apart(result)
  claim every at in 1..result.size { comes_before(result[at - 1], result[at]) }

  cells = hot_spots.find(root, density)
  hot_cells = RectIndex(cells.map(cell => cell.rect))

  // A rectangle has to meet the density both before and after it grows.
  offers = hot_among(root, offered_rects(root, hot_cells, density), density)
  grown = hot_among(root, offers.map(offer => hot_cells.grown(offer.rect)), density)
  boxes = without_overlaps(ranked(grown))

  // No box cuts a hot cell, so those that it overlaps are wholly inside it.
  boxed = Set.of(boxes.flat_map(box => hot_cells.overlapping(box.rect)))
  ranked(boxes + spots_except(cells, boxed))
}

// Makes a hot spot of each cell that isn't in a box.
fn spots_except(cells: [Cell], boxed: Set<Rect>) -> List<HotSpot> {
  cells
    .map(cell => HotSpot { rect: cell.rect, guaranteed: cell.guaranteed })
    .filter(spot => not boxed.has(spot.rect))
}

// The smallest rectangle around each group or wide group of two or more cells.
fn offered_rects(root: Node, hot_cells: RectIndex, density: Density) -> List<Rect> {
  proved require every cell: Rect {
    if holds(hot_cells, cell) { encloses(root.tile, cell) }
  }

  claim every rect in result { encloses(root.tile, rect) and not rect.is_empty() }

  groups =
    neighbors.groups(hot_cells.overlapping(root.tile)) + wide_groups(root, hot_cells, density)
  groups.filter_map(group => if group.size >= 2 { around(group) } else { none })
}

// Lists the reaches of a family's hot cells, and returns whether the node itself is a hot cell. A
// hot cell's reach is the largest solid cell that it's in, or else itself.
fn list_reaches(node: Node, density: Density, edit reaches: List<Rect>) -> Bool {
  found_before = reaches.size
  var has_hot_quarter = false
  for child in node.children {
    if list_reaches(child, density, edit reaches) { has_hot_quarter = true }
  }

  if not is_dense(node.weight, node.tile, density) { return false }
  is_hot_cell = reaches.size == found_before
  is_solid =
    has_hot_quarter and node.children.all(child => child.weight >= 1 or child.tile.is_empty())
  if is_hot_cell or is_solid {
    reaches.truncate(found_before)
    reaches.push(node.tile)
  }

  is_hot_cell
}

// Groups the hot cells whose reaches are the same or are neighbors, and so on in turn. That keeps a
// crowd together where some of its cells fall short by chance.
fn wide_groups(root: Node, hot_cells: RectIndex, density: Density) -> List<List<Rect>> {
  claim every group in result {
    every cell in group { holds(hot_cells, cell) and not cell.is_empty() }
  }

  var reaches = List<Rect>()
  _ = list_reaches(root, density, edit reaches)
  neighbors.groups(reaches).map(group => group.flat_map(reach => hot_cells.overlapping(reach)))
}

// Those of the rectangles that meet the density, each once.
fn hot_among(root: Node, rects: [Rect], density: Density) -> List<HotSpot> {
  proved require every rect in rects { encloses(root.tile, rect) and not rect.is_empty() }
  claim every spot in result { rects.has(spot.rect) and is_hot(spot, root, density) }

  var spots = List<HotSpot>()
  for (rect, guaranteed) in lower_counts.of_all(root, rects) {
    proof quadtree.whole_families(root, rect)
    if is_dense(guaranteed, rect, density) { spots.push(HotSpot { rect, guaranteed }) }
  }

  spots
}

fn ranked(take spots: List<HotSpot>) -> List<HotSpot> {
  proved require every spot in spots { spot.guaranteed >= 0 }
  claim is_permutation(result, old spots)
  claim if are_apart(old spots) { are_apart(result) }
  claim every at in 1..result.size { not comes_before(result[at], result[at - 1]) }

  // Two offered boxes can have the same count and the same first corner.
  spots.sort_by(spot => (-spot.guaranteed, spot.rect.y0, spot.rect.x0, spot.rect.y1))
  spots
}

spec fn is_obstructed(box: HotSpot, earlier: [HotSpot], taken: [HotSpot]) -> Bool {
  any other in earlier { taken.has(other) and overlaps(box.rect, other.rect) }
}

// Takes each box in turn, unless it overlaps one that's taken.
fn without_overlaps(boxes: [HotSpot]) -> List<HotSpot> {
  claim are_apart(result)
  claim every spot in result { boxes.has(spot) }

  // A box only ever gives way to an earlier box.
  claim every at, box in boxes { result.has(box) or is_obstructed(box, boxes[..at], result) }

  index = RectIndex(boxes.map(box => box.rect))
  var taken = List<HotSpot>(), obstructed = Set<Rect>()
  for at, box in boxes {
    invariant are_apart(taken) and every spot in taken { boxes[..at].has(spot) }
    invariant every done in 0..at {
      taken.has(boxes[done]) or is_obstructed(boxes[done], boxes[..done], taken)
    }

    invariant every other in boxes {
      obstructed.has(other.rect) == any spot in taken { overlaps(spot.rect, other.rect) }
    }

    if obstructed.has(box.rect) { continue }
    taken.push(box)
    obstructed.extend(index.overlapping(box.rect))
  }

  taken
}
