// Finds the smallest cells that are certainly dense.

import ./cell_proofs { inside_one_quarter }
import ./geometry { Rect, Tile, are_apart, area, encloses, overlaps }
import ./quadtree { Cell, Node, count_enclosed, whole_families }

// So many points for each `per_area` square units. It's a fraction so that comparisons are exact.
pub data Density { points: Int, per_area: Int = 1 } where points >= 1 and per_area >= 1

pub spec fn meets(density: Density, count: Int, rect: Rect) -> Bool {
  rect.x0 < rect.x1
    and rect.y0 < rect.y1
    and count * density.per_area >= density.points * ((rect.x1 - rect.x0) * (rect.y1 - rect.y0))
}

// A cell's guaranteed points for each square unit, as floats work it out.
pub spec fn per_unit(cell: Cell) -> F64 {
  width = F64(i128(cell.rect.x1) - cell.rect.x0)
  height = F64(i128(cell.rect.y1) - cell.rect.y0)
  F64(cell.guaranteed) / (width * height)
}

// The cells of a family that meet the density, and have no cell below them that does.
pub spec fn smallest_dense(node: Node, density: Density) -> [Cell] {
  below = node.children.flat_map(child => smallest_dense(child, density))
  if below.size == 0 and meets(density, node.weight, node.tile) { [node.cell()] } else { below }
}

pub fn is_dense(count: Int, tile: Tile, density: Density) -> Bool {
  proved require count >= 0
  claim result == meets(density, count, tile)

  // This divides because the area times the points could overflow even an i128.
  not tile.is_empty() and i128(count) * density.per_area / area(tile) >= density.points
}

fn collect(node: Node, density: Density, edit spots: List<Cell>) {
  claim spots == old spots + smallest_dense(node, density)

  found_before = spots.size
  for at, child in node.children {
    invariant spots
      == old spots + node.children[..at].flat_map(done => smallest_dense(done, density))

    collect(child, density, edit spots)
  }

  if spots.size == found_before and is_dense(node.weight, node.tile, density) {
    spots.push(node.cell())
  }
}

// Returns the hot cells in the tree's order, so that all those of one quarter come before those of
// the next.
pub fn hot_cells(root: Node, density: Density) -> List<Cell> {
  claim result == smallest_dense(root, density)
  claim every spot in result { is_certain(spot, root, density) }
  claim are_apart(result, spot => spot.rect)

  var spots = List<Cell>()
  collect(root, density, edit spots)
  proof all_are_certain(root, density)
  proof none_overlap(root, density)
  spots
}

// Returns the hot cells densest first.
pub fn find(root: Node, density: Density) -> List<Cell> {
  claim is_permutation(result, smallest_dense(root, density))
  claim every spot in result { is_certain(spot, root, density) }
  claim are_apart(result, spot => spot.rect)
  claim every at in 1..result.size { per_unit(result[at - 1]) >= per_unit(result[at]) }

  var spots = hot_cells(root, density)
  spots.sort_by(spot => -rough_density(spot))

  prove every spot in spots { not rough_density(spot).is_nan() } by {
    is_a_number(
      spot.guaranteed,
      i128(spot.rect.x1) - spot.rect.x0,
      i128(spot.rect.y1) - spot.rect.y0,
    )
  }

  prove every at in 1..spots.size { -rough_density(spots[at - 1]) <= -rough_density(spots[at]) }
  spots
}

// This rounds, so it only decides the order of the hot spots, and never which cells they are.
fn rough_density(spot: Cell) -> F64 {
  Rect { x0, y0, x1, y1 } = spot.rect
  F64(spot.guaranteed) / (F64(i128(x1) - x0) * F64(i128(y1) - y0))
}

// A NaN would have no place in the order.
proof fn is_a_number(points: Int, width: i128, height: i128) {
  require 0 <= points <= Int.max_value()
  require 1 <= width <= Int.max_value(), 1 <= height <= Int.max_value()
  claim (F64(points) / (F64(width) * F64(height))).abs() <= 1e20
}

// Whether a spot meets the density with just the points that the family has wholly inside it.
spec fn is_certain(spot: Cell, node: Node, density: Density) -> Bool {
  encloses(node.tile, spot.rect)
    and meets(density, spot.guaranteed, spot.rect)
    and spot.guaranteed == count_enclosed(node, spot.rect)
}

proof fn all_are_certain(node: Node, density: Density) {
  claim every spot in smallest_dense(node, density) { is_certain(spot, node, density) }

  whole_families(node, node.tile)
  prove every at, child in node.children {
    every spot in smallest_dense(child, density) { is_certain(spot, node, density) }
  } by {
    all_are_certain(child, density)
    inside_one_quarter(node, at, spot.rect)
  }
}

// Each quarter's spots lie inside it, and no two quarters overlap.
proof fn none_overlap(node: Node, density: Density) {
  claim every spot in smallest_dense(node, density) { encloses(node.tile, spot.rect) }
  claim are_apart(smallest_dense(node, density), spot => spot.rect)

  if not node.children.is_empty() {
    none_overlap(node.children[0], density)
    none_overlap(node.children[1], density)
    none_overlap(node.children[2], density)
    none_overlap(node.children[3], density)
    a = smallest_dense(node.children[0], density)
    b = smallest_dense(node.children[1], density)
    c = smallest_dense(node.children[2], density)
    d = smallest_dense(node.children[3], density)
    prove node.children.flat_map(child => smallest_dense(child, density)) == a + b + c + d
    stay_apart(a, b)
    stay_apart(a + b, c)
    stay_apart(a + b + c, d)
  }
}

proof fn stay_apart(first: [Cell], second: [Cell]) {
  require are_apart(first, spot => spot.rect), are_apart(second, spot => spot.rect)
  require every a in first {
    every b in second { not overlaps(a.rect, b.rect) }
  }

  claim are_apart(first + second, spot => spot.rect)
}
