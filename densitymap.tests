import ./tests/helpers/samples { add_all, map_of, repeated, square }

test "a cell splits when it has absorbed enough, and keeps those points" {
  var map = map_of(square(8), repeated(2, [(7, 0)]), split_at: 3)
  expect map.node_count == 1
  map.add(Point(7, 0))
  expect map.node_count == 5
  map.add(Point(4, 3))
  expect map.total() == 4 and map.root.count == 3
  expect map.root.children.map(child => child.count) == [0, 1, 0, 0]
}

test "a cell of one unit never splits" {
  map = map_of(square(2), repeated(50, [(1, 1)]), split_at: 1)
  expect map.node_count == 5 and map.total() == 50
}

test "a small budget is used as far as it goes, and every point is accepted" {
  (budget, nodes) = each((1, 1), (4, 1), (5, 5), (8, 5), (9, 9))
  var map = DensityMap(Rect(0, 0, 64, 64), budget, split_at: 1), most = 0
  for _ in 0..500 {
    map.add(Point(9, 9))
    most = max(most, map.node_count)
  }

  expect most == nodes and map.node_count == nodes and map.total() == 500
}

test "a point outside the region is refused" {
  var map = DensityMap(Rect(-4, -4, 4, 4), node_budget: 9)
  point = each(Point(4, 0), Point(0, 4), Point(-5, 0), Point(0, Int.min_value()))
  expect map.add(point) fails OutsideRegion { .. }
  map.add(point) catch refusal { expect refusal.point == point }
  expect map.total() == 0
}

expect DensityMap(Rect(0, 0, 0, 5), 9) fails :empty
expect DensityMap(Rect(0, 5, 5, 0), 9) fails :empty
expect DensityMap(Rect(-1, 0, Int.max_value(), 1), 9) fails :too_large
expect "{BadRegion.empty}" == "the region is empty: it needs x0 < x1 and y0 < y1"
expect "{BadRegion.too_large}" == "the region's width or height doesn't fit in an Int"
expect "{OutsideRegion { point: Point(4, -1) }}" == "the point (4, -1) is outside the map's region"

test "a light family folds as the total grows, though there's room for it" {
  var map = map_of(square(4), repeated(5, [(0, 0)]) + repeated(295, [(3, 3)]), split_at: 2)
  expect map.node_count == 13 and map.root.children[0].count == 2
  map.add(Point(3, 3))
  expect map.split_threshold == 4
  expect map.node_count == 9 and map.root.children[0].count == 3
}

test "a full map gives up old detail for a new crowd" {
  var map = map_of(square(4), repeated(5, [(0, 0)]), node_budget: 9, split_at: 2)
  expect map.root.children.map(child => child.children.size) == [4, 0, 0, 0]
  add_all(edit map, repeated(4, [(3, 3)]))
  expect map.root.children.map(child => child.children.size) == [0, 0, 0, 4]
}
