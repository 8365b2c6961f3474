// What a merge calls for, and lemmas that take it apart by quarters.

import ./cell_proofs { inside_one_quarter }
import ./geometry {
  Quadrant, Rect, Tile, encloses, is_divisible, levels, longer_side, overlaps, quarter,
}
import ./quadtree {
  Node, all_cells, count_enclosed, count_overlapped, family_size, is_folded, is_refined,
  sum_of_four, whole_families,
}

// How many cells a tile makes, if each that's larger than one unit is split just when the two
// families' lower counts for it add up to the threshold.
pub spec fn cells_called_for(a: Node, b: Node, tile: Tile, threshold: Int) -> Int {
  decreases longer_side(tile)

  if longer_side(tile) <= 1 or count_enclosed(a, tile) + count_enclosed(b, tile) < threshold {
    return 1
  }

  1
    + cells_called_for(a, b, quarter(tile, 0), threshold)
    + cells_called_for(a, b, quarter(tile, 1), threshold)
    + cells_called_for(a, b, quarter(tile, 2), threshold)
    + cells_called_for(a, b, quarter(tile, 3), threshold)
}

// Whether each of a family's cells is guaranteed the sum of two others' lower counts for it.
pub spec fn sums_guarantees(node: Node, a: Node, b: Node) -> Bool {
  every cell in all_cells(node) {
    encloses(a.tile, cell.rect)
      and cell.guaranteed == count_enclosed(a, cell.rect) + count_enclosed(b, cell.rect)
  }
}

// Whether a rectangle's bounds in a family take in the sums of its bounds in two others.
pub spec fn is_no_tighter_than_both(node: Node, a: Node, b: Node, rect: Rect) -> Bool {
  count_enclosed(node, rect) <= count_enclosed(a, rect) + count_enclosed(b, rect)
    and count_overlapped(node, rect) >= count_overlapped(a, rect) + count_overlapped(b, rect)
}

// What a family knows of one of its quarters.
pub spec fn part(node: Node, quadrant: Quadrant) -> Node {
  claim result.tile == quarter(node.tile, quadrant)

  if node.children.is_empty() {
    Node(quarter(node.tile, quadrant))
  } else {
    node.children[quadrant]
  }
}

// The same number as `cells_called_for`, found by going down both families as the code does.
pub spec fn merged_size(a: Node, b: Node, threshold: Int) -> Int {
  claim result >= 1
  decreases longer_side(a.tile)

  if not is_divisible(a.tile) or a.weight + b.weight < threshold { return 1 }
  1
    + merged_size(part(a, 0), part(b, 0), threshold)
    + merged_size(part(a, 1), part(b, 1), threshold)
    + merged_size(part(a, 2), part(b, 2), threshold)
    + merged_size(part(a, 3), part(b, 3), threshold)
}

pub proof fn weight_by_parts(node: Node) {
  claim node.weight
    == node.count
      + part(node, 0).weight
      + part(node, 1).weight
      + part(node, 2).weight
      + part(node, 3).weight

  if not node.children.is_empty() { sum_of_four(node.children, child => child.weight) }
}

pub proof fn size_by_parts(node: Node) {
  claim family_size(node) + 4 * Int(node.children.is_empty())
    == 1
      + family_size(part(node, 0))
      + family_size(part(node, 1))
      + family_size(part(node, 2))
      + family_size(part(node, 3))

  if not node.children.is_empty() { sum_of_four(node.children, child => family_size(child)) }
}

proof fn bounds_by_parts(node: Node, rect: Rect) {
  claim count_enclosed(node, rect)
    == (if encloses(rect, node.tile) { node.count } else { 0 })
      + count_enclosed(part(node, 0), rect)
      + count_enclosed(part(node, 1), rect)
      + count_enclosed(part(node, 2), rect)
      + count_enclosed(part(node, 3), rect)
  claim count_overlapped(node, rect)
    == (if overlaps(rect, node.tile) { node.count } else { 0 })
      + count_overlapped(part(node, 0), rect)
      + count_overlapped(part(node, 1), rect)
      + count_overlapped(part(node, 2), rect)
      + count_overlapped(part(node, 3), rect)

  if not node.children.is_empty() {
    sum_of_four(node.children, child => count_enclosed(child, rect))
    sum_of_four(node.children, child => count_overlapped(child, rect))
  }
}

proof fn inside_one_part(node: Node, quadrant: Quadrant, rect: Rect) {
  require is_divisible(node.tile), encloses(quarter(node.tile, quadrant), rect)
  claim count_enclosed(node, rect) == count_enclosed(part(node, quadrant), rect)

  if not node.children.is_empty() { inside_one_quarter(node, quadrant, rect) }
}

pub proof fn empty_keeps_size(a: Node, b: Node, threshold: Int) {
  require b.weight == 0, is_refined(a, threshold), is_folded(a, threshold)
  claim merged_size(a, b, threshold) == family_size(a)

  if not a.children.is_empty() {
    weight_by_parts(b)
    size_by_parts(a)
    prove every at, child in a.children {
      merged_size(child, part(b, at), threshold) == family_size(child)
    } by {
      empty_keeps_size(child, part(b, at), threshold)
    }
  }
}

pub proof fn empty_keeps_counts(a: Node, b: Node) {
  require b.weight == 0
  claim sums_guarantees(a, a, b)
  claim every rect: Rect { is_no_tighter_than_both(a, a, b, rect) }

  cell_proofs.guarantees_are_exact(a)
  prove every rect: Rect {
    count_enclosed(b, rect) == 0 and count_overlapped(b, rect) == 0
  } by {
    whole_families(b, rect)
  }
}

pub proof fn leaf_merges(leaf: Node, a: Node, b: Node) {
  require leaf.children.is_empty(), leaf.tile == a.tile, leaf.tile == b.tile
  require leaf.weight == a.weight + b.weight
  claim sums_guarantees(leaf, a, b)
  claim every rect: Rect { is_no_tighter_than_both(leaf, a, b, rect) } by {
    whole_families(a, rect)
    whole_families(b, rect)
  }

  whole_families(a, leaf.tile)
  whole_families(b, leaf.tile)
}

pub proof fn split_sums_guarantees(node: Node, a: Node, b: Node) {
  require node.tile == a.tile, node.tile == b.tile, node.weight == a.weight + b.weight
  require every at, child in node.children { sums_guarantees(child, part(a, at), part(b, at)) }
  claim sums_guarantees(node, a, b)

  whole_families(a, node.tile)
  whole_families(b, node.tile)
  prove every at, child in node.children {
    every cell in all_cells(child) {
      encloses(a.tile, cell.rect)
        and cell.guaranteed == count_enclosed(a, cell.rect) + count_enclosed(b, cell.rect)
    }
  } by {
    // In each family, only that quarter counts toward the cell.
    inside_one_part(a, at, cell.rect)
    inside_one_part(b, at, cell.rect)
  }
}

pub proof fn split_is_no_tighter(node: Node, a: Node, b: Node, rect: Rect) {
  require node.tile == a.tile, node.tile == b.tile, node.weight == a.weight + b.weight
  require node.children.size == 4
  require every at, child in node.children {
    child.weight == part(a, at).weight + part(b, at).weight
      and is_no_tighter_than_both(child, part(a, at), part(b, at), rect)
  }

  claim is_no_tighter_than_both(node, a, b, rect)

  weight_by_parts(node)
  weight_by_parts(a)
  weight_by_parts(b)
  bounds_by_parts(node, rect)
  bounds_by_parts(a, rect)
  bounds_by_parts(b, rect)
}

proof fn parts_call_for_the_same(a: Node, b: Node, quadrant: Quadrant, tile: Tile, threshold: Int) {
  require a.tile == b.tile, is_divisible(a.tile), encloses(quarter(a.tile, quadrant), tile)
  claim cells_called_for(a, b, tile, threshold)
    == cells_called_for(part(a, quadrant), part(b, quadrant), tile, threshold)
  decreases longer_side(tile)

  // In each family, only that quarter counts toward the tile.
  inside_one_part(a, quadrant, tile)
  inside_one_part(b, quadrant, tile)
  if is_divisible(tile) {
    parts_call_for_the_same(a, b, quadrant, quarter(tile, 0), threshold)
    parts_call_for_the_same(a, b, quadrant, quarter(tile, 1), threshold)
    parts_call_for_the_same(a, b, quadrant, quarter(tile, 2), threshold)
    parts_call_for_the_same(a, b, quadrant, quarter(tile, 3), threshold)
  }
}

pub proof fn size_is_called_for(a: Node, b: Node, threshold: Int) {
  require a.tile == b.tile
  claim merged_size(a, b, threshold) == cells_called_for(a, b, a.tile, threshold)
  decreases longer_side(a.tile)

  whole_families(a, a.tile)
  whole_families(b, a.tile)
  if is_divisible(a.tile) {
    prove every quadrant in 0..4 {
      merged_size(part(a, quadrant), part(b, quadrant), threshold)
        == cells_called_for(a, b, quarter(a.tile, quadrant), threshold)
    } by {
      size_is_called_for(part(a, quadrant), part(b, quadrant), threshold)
      parts_call_for_the_same(a, b, quadrant, quarter(a.tile, quadrant), threshold)
    }
  }
}

// As `quadtree.nodes_need_points`, but for a threshold at which no family was built.
pub proof fn merged_nodes_need_points(a: Node, b: Node, threshold: Int, side: Int) {
  require threshold >= 1, longer_side(a.tile) <= side
  claim (merged_size(a, b, threshold) - 1) * threshold
    <= 4 * (levels(side) - 1) * (a.weight + b.weight)
  decreases longer_side(a.tile)

  if is_divisible(a.tile) and a.weight + b.weight >= threshold {
    half = (side + 1) / 2
    merged_nodes_need_points(part(a, 0), part(b, 0), threshold, half)
    merged_nodes_need_points(part(a, 1), part(b, 1), threshold, half)
    merged_nodes_need_points(part(a, 2), part(b, 2), threshold, half)
    merged_nodes_need_points(part(a, 3), part(b, 3), threshold, half)

    // The quarters' weights pay for the nodes below them, and the whole for the four quarters.
    weight_by_parts(a)
    weight_by_parts(b)
    prove (merged_size(a, b, threshold) - 5) * threshold
      <= 4 * (levels(half) - 1) * (a.weight - a.count + b.weight - b.count)
    prove (levels(half) - 1) * (a.count + b.count) >= 0
  }
}
