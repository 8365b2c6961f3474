// Lemmas about saved and loaded families.

import ./geometry { Point, Rect }
import ./quadtree { Node, count_enclosed, count_overlapped, sum_of_four }

spec fn copies(point: Point, count: Int) -> [Point] {
  claim result.size == max(count, 0) and every each in result { each == point }

  range_list(0, max(count, 0)).map(_ => point)
}

// As many points in each node's first corner as the node holds itself.
pub spec fn stand_in_points(node: Node) -> [Point] {
  copies(Point(node.tile.x0, node.tile.y0), node.count)
    + node.children.flat_map(child => stand_in_points(child))
}

pub proof fn stand_ins_fit(node: Node, rect: Rect) {
  claim stand_in_points(node).size == node.weight
  claim count_enclosed(node, rect)
    <= stand_in_points(node).count(point => rect.has(point))
    <= count_overlapped(node, rect)

  corner = Point(node.tile.x0, node.tile.y0)
  own = copies(corner, node.count)
  prove own.count(point => rect.has(point)) == if rect.has(corner) { node.count } else { 0 }
  if not node.children.is_empty() {
    (a, b, c, d) = (node.children[0], node.children[1], node.children[2], node.children[3])
    stand_ins_fit(a, rect)
    stand_ins_fit(b, rect)
    stand_ins_fit(c, rect)
    stand_ins_fit(d, rect)
    prove stand_in_points(node)
      == own + stand_in_points(a) + stand_in_points(b) + stand_in_points(c) + stand_in_points(d)
    sum_of_four(node.children, child => child.weight)
    sum_of_four(node.children, child => count_enclosed(child, rect))
    sum_of_four(node.children, child => count_overlapped(child, rect))
  }
}
