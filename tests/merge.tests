import densitymap { BadMerge, Bounds, Cell, Density, DensityMap, Point, Rect }
import ./helpers/assertions { expect_same }
import ./helpers/samples {
  doubled, five_in_first_corner, four_in_last_corner, map_of, reloaded, repeated, square,
}

test "a merged map has the points of both, whichever takes in the other" {
  var a = five_in_first_corner(), b = four_in_last_corner()
  a.merge(b)
  expect (a.total(), a.node_count, a.split_threshold) == (9, 13, 2)
  expect a.cells()[0].count == 4
  expect a.bounds(Rect(0, 0, 2, 2)) == Bounds { lower: 3, upper: 7 }
  expect_same(b, four_in_last_corner())
  b.merge(five_in_first_corner())
  expect_same(a, b)
}

test "the lighter crowd folds if the budget can't keep both" {
  var map = five_in_first_corner(node_budget: 9)
  map.merge(four_in_last_corner())
  expect (map.total(), map.node_count, map.split_threshold) == (9, 9, 3)
  expect map.cells().has(Cell { rect: Rect(2, 2, 4, 4), count: 2, guaranteed: 2, is_split: false })
  expect map.bounds(Rect(3, 3, 4, 4)) == Bounds { lower: 0, upper: 6 }
  var loaded = reloaded(map)
  map.add(Point(3, 3))
  loaded.add(Point(3, 3))
  expect (map.total(), map.node_count, map.split_threshold) == (10, 5, 4)
  expect_same(loaded, map)
}

test "families that tie in a merge fold together" {
  var map = five_in_first_corner(node_budget: 9)
  map.merge(map_of(square(4), repeated(5, [(3, 3)]), split_at: 2))
  expect (map.total(), map.node_count, map.split_threshold) == (10, 5, 4)
  expect map.bounds(Rect(0, 0, 2, 2)) == Bounds { lower: 3, upper: 7 }
  expect map.bounds(Rect(0, 0, 1, 1)) == Bounds { lower: 0, upper: 7 }
}

test "the other map's families that are under the threshold fold, though there's room for them" {
  var map = DensityMap(Rect(0, 0, 4, 4), node_budget: 100, split_at: 4)
  map.merge(five_in_first_corner())
  expect (map.total(), map.node_count, map.split_threshold) == (5, 5, 4)
  expect map.bounds(Rect(0, 0, 2, 2)) == Bounds { lower: 3, upper: 5 }
  expect map.bounds(Rect(0, 0, 1, 1)) == Bounds { lower: 0, upper: 5 }
}

test "a cell that neither map had split is split, and can be a new hot spot" {
  density = Density { points: 1, per_area: 8 }
  var map = map_of(square(4), [Point(0, 0)], split_at: 2)
  other = map_of(square(4), [Point(3, 3)], split_at: 2)
  expect map.hot_spots(density).is_empty() and other.hot_spots(density).is_empty()
  map.merge(other)
  expect map.node_count == 5 and map.cells().map(cell => cell.count) == [2, 0, 0, 0, 0]
  expect map.hot_spots(density)
    == [Cell { rect: Rect(0, 0, 4, 4), count: 2, guaranteed: 2, is_split: true }]
}

test "an empty map adds nothing, and its threshold isn't taken in" {
  var map = map_of(square(4), [], split_at: 2)
  map.merge(five_in_first_corner())
  expect_same(map, five_in_first_corner())
  map.merge(DensityMap(Rect(0, 0, 4, 4), node_budget: 100, split_at: 99))
  expect_same(map, five_in_first_corner())
}

test "merging into an empty map changes the budget, and lost detail stays lost" {
  var narrow = map_of(square(4), [], node_budget: 1, split_at: 2)
  var wide = map_of(square(4), [], split_at: 2)
  narrow.merge(five_in_first_corner())
  expect (narrow.total(), narrow.node_count, narrow.split_threshold) == (5, 1, 6)
  wide.merge(narrow)
  expect (wide.total(), wide.node_count, wide.split_threshold) == (5, 5, 2)
  expect wide.cells()[0].count == 5
}

test "a map doubles 57 times, and then has too many points" {
  full = doubled(five_in_first_corner(), 57)
  expect (full.total(), full.node_count, full.split_threshold)
    == (720_575_940_379_279_360, 9, 7_205_759_403_792_794)
  var map = reloaded(full)
  expect_same(map, full)
  expect map.merge(full) fails :too_many_points
  expect_same(map, full)
}

test "a merge may reach 10^18 points but not pass it, though adding may" {
  most = 1_000_000_000_000_000_000
  one = map_of(square(4), [Point(1, 2)], split_at: 2)
  empty = map_of(square(4), [], split_at: 2)
  var map = copy empty
  for bit in reverse 0..60 {
    map.merge(map)
    if (most >> bit) % 2 == 1 { map.merge(one) }
  }

  expect map.total() == most
  expect map.merge(one) fails :too_many_points
  expect map.merge(empty) succeeds
  map.add(Point(3, 0))
  expect map.total() == most + 1
  expect_same(reloaded(map), map)
  expect map.merge(empty) fails :too_many_points
}

test "a map of another region is refused" {
  region = each(Rect(0, 0, 4, 5), Rect(0, 0, 2, 2), Rect(1, 1, 5, 5), Rect(-1, 0, 4, 4))
  var map = five_in_first_corner()
  expect map.merge(DensityMap(region, node_budget: 100, split_at: 2)) fails :different_regions
  expect_same(map, five_in_first_corner())
}

test "the regions are compared before the totals" {
  var map = doubled(five_in_first_corner(), 57)
  other = doubled(map_of(Rect(0, 0, 4, 5), [Point(0, 0)], split_at: 2), 59)
  expect map.merge(other) fails :different_regions
}

test "the deepest maps merge, with the largest budget or threshold" {
  most = Int.max_value()
  (region, last) = (Rect(0, 0, most, most), Rect(most - 1, most - 1, most, most))
  points = repeated(100, [(most - 1, most - 1)])
  deep = doubled(map_of(region, points, node_budget: most, split_at: 1), times: 1)
  expect deep.bounds(last) == Bounds { lower: 2 * (100 - 63), upper: 200 }
  var whole = DensityMap(region, node_budget: most, split_at: most)
  whole.merge(deep)
  expect (whole.total(), whole.node_count, whole.split_threshold) == (200, 1, most)
  expect_same(reloaded(deep), deep)
  expect_same(reloaded(whole), whole)
}

expect "{BadMerge.different_regions}" == "the maps' regions differ"
expect "{BadMerge.too_many_points}".contains("10^18")
