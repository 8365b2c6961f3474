// What a full map gives up, and what it keeps.

import densitymap { Bounds, Density, DensityMap, Point, Rect }
import random
import ./helpers/samples { map_of, repeated, square }

test "families that tie for lightest fold together" {
  points = repeated(4, [(0, 0)]) + repeated(2, [(3, 0)]) + [Point(3, 3)]
  var map = map_of(square(4), points, node_budget: 13, split_at: 2)
  expect (map.node_count, map.split_threshold) == (13, 2)
  map.add(Point(3, 3))
  expect (map.node_count, map.split_threshold) == (5, 3)
  map.add(Point(3, 3))
  expect (map.node_count, map.split_threshold) == (9, 3)
}

test "a full map doesn't forget the one place that all its points are in" {
  // Five splits fill the budget, and each leaves 16 points with a larger cell.
  var map = DensityMap(Rect(0, 0, 1024, 1024), node_budget: 21)
  for total in 1..=20_000 {
    map.add(Point(300, 700))
    expect map.bounds(Rect(288, 672, 320, 704))
      == Bounds { lower: max(total - 80, 0), upper: total }
  }
}

test "buttons that are equally busy stay hot spots, in a map that can't refine them all" {
  set_time_limit(120s)
  var rng = random.new(3), map = DensityMap(Rect(0, 0, 1024, 1024), node_budget: 1000)
  buttons = List.filled_by(50, _ => Point(rng.below(1024), rng.below(1024)))
  for clicks in 1..=15_000 {
    for button in buttons { map.add(button) }
    if clicks % 200 != 0 { continue }
    spots = map.hot_spots(Density { points: clicks / 2, per_area: 32 * 32 })
    expect buttons.count(button => spots.any(spot => spot.rect.has(button))) == 50
  }
}
