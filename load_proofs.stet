// Lemmas about saved and loaded families.

import ./geometry { Point, Rect }
import ./quadtree {
  Node, all_cells, all_weights, count_enclosed, count_overlapped, family_size, is_capped, is_folded,
  is_refined, sum_of_four,
}

spec fn copies(point: Point, count: Int) -> [Point] {
  claim result.size == max(count, 0) and every each in result { each == point }

  range_list(0, max(count, 0)).map(_ => point)
}

// As many points in each node's first corner as the node holds itself.
pub spec fn stand_in_points(node: Node) -> [Point] {
  copies(Point(node.tile.x0, node.tile.y0), node.count)
    + node.children.flat_map(child => stand_in_points(child))
}

pub proof fn stand_ins_fit(node: Node, rect: Rect) {
  claim stand_in_points(node).size == node.weight
  claim count_enclosed(node, rect)
    <= stand_in_points(node).count(point => rect.has(point))
    <= count_overlapped(node, rect)

  corner = Point(node.tile.x0, node.tile.y0)
  own = copies(corner, node.count)
  prove own.count(point => rect.has(point)) == if rect.has(corner) { node.count } else { 0 }
  if not node.children.is_empty() {
    (a, b, c, d) = (node.children[0], node.children[1], node.children[2], node.children[3])
    stand_ins_fit(a, rect)
    stand_ins_fit(b, rect)
    stand_ins_fit(c, rect)
    stand_ins_fit(d, rect)
    prove stand_in_points(node)
      == own + stand_in_points(a) + stand_in_points(b) + stand_in_points(c) + stand_in_points(d)
    sum_of_four(node.children, child => child.weight)
    sum_of_four(node.children, child => count_enclosed(child, rect))
    sum_of_four(node.children, child => count_overlapped(child, rect))
  }
}

// Whether a family's weights are in the list, starting at `at`.
pub spec fn is_listed_at(node: Node, weights: [Int], at: Int) -> Bool {
  if not (0 <= at < weights.size and weights[at] == node.weight) { return false }
  if node.children.is_empty() { return true }

  (a, b, c, d) = (node.children[0], node.children[1], node.children[2], node.children[3])
  is_listed_at(a, weights, at + 1)
    and is_listed_at(b, weights, at + 1 + family_size(a))
    and is_listed_at(c, weights, at + 1 + family_size(a) + family_size(b))
    and is_listed_at(d, weights, at + 1 + family_size(a) + family_size(b) + family_size(c))
}

// Whether a family of that tile, which is split as the threshold says, is listed at `at`.
pub spec fn is_saved_at(node: Node, weights: [Int], at: Int, tile: Rect, threshold: Int) -> Bool {
  is_listed_at(node, weights, at)
    and node.tile == tile
    and is_refined(node, threshold)
    and is_folded(node, threshold)
}

pub proof fn weights_are_listed(node: Node, before: [Int], after: [Int], weights: [Int]) {
  require weights == before + all_weights(node) + after
  claim all_weights(node).size == family_size(node)
  claim is_listed_at(node, weights, before.size)

  if not node.children.is_empty() {
    (a, b, c, d) = (node.children[0], node.children[1], node.children[2], node.children[3])
    (of_a, of_b, of_c, of_d) = (all_weights(a), all_weights(b), all_weights(c), all_weights(d))
    prove all_weights(node) == [node.weight] + of_a + of_b + of_c + of_d
    start = before + [node.weight]
    weights_are_listed(a, start, of_b + of_c + of_d + after, weights)
    weights_are_listed(b, start + of_a, of_c + of_d + after, weights)
    weights_are_listed(c, start + of_a + of_b, of_d + after, weights)
    weights_are_listed(d, start + of_a + of_b + of_c, after, weights)
    sum_of_four(node.children, child => family_size(child))
  }
}

// Whether two families are the same in all but their weight floors, which only save a fold time.
pub spec fn is_alike(a: Node, b: Node) -> Bool {
  a.cell() == b.cell()
    and a.children.size == b.children.size
    and every at, child in a.children { is_alike(child, b.children[at]) }
}

pub proof fn alike_families_agree(a: Node, b: Node, rect: Rect) {
  require is_alike(a, b)
  claim all_cells(a) == all_cells(b)
  claim count_enclosed(a, rect) == count_enclosed(b, rect)
  claim count_overlapped(a, rect) == count_overlapped(b, rect)

  if not a.children.is_empty() {
    alike_families_agree(a.children[0], b.children[0], rect)
    alike_families_agree(a.children[1], b.children[1], rect)
    alike_families_agree(a.children[2], b.children[2], rect)
    alike_families_agree(a.children[3], b.children[3], rect)
    cells_of_four(a)
    cells_of_four(b)
    sum_of_four(a.children, child => count_enclosed(child, rect))
    sum_of_four(b.children, child => count_enclosed(child, rect))
  }
}

pub proof fn alike_families_are_capped(a: Node, b: Node, threshold: Int) {
  require is_alike(a, b), is_capped(b, threshold)
  claim is_capped(a, threshold)

  prove every at, child in a.children { is_capped(child, threshold) } by {
    alike_families_are_capped(child, b.children[at], threshold)
  }
}

proof fn cells_of_four(node: Node) {
  require not node.children.is_empty()
  claim all_cells(node)
    == [node.cell()]
      + all_cells(node.children[0])
      + all_cells(node.children[1])
      + all_cells(node.children[2])
      + all_cells(node.children[3])
}

pub proof fn weights_are_guarantees(node: Node) {
  claim all_weights(node) == all_cells(node).map(cell => cell.guaranteed)

  if not node.children.is_empty() {
    (a, b, c, d) = (node.children[0], node.children[1], node.children[2], node.children[3])
    weights_are_guarantees(a)
    weights_are_guarantees(b)
    weights_are_guarantees(c)
    weights_are_guarantees(d)
    cells_of_four(node)
    prove all_weights(node)
      == [node.weight] + all_weights(a) + all_weights(b) + all_weights(c) + all_weights(d)
  }
}
