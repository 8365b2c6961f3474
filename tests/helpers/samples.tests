// Builds maps from given points, and has the samples that several test files use.

import densitymap { DensityMap, Point, Rect }
import random

pub fn square(side: Int) -> Rect { Rect(0, 0, side, side) }

// All the points of one place come before those of the next.
pub fn repeated(times: Size, places: [(Int, Int)]) -> List<Point> {
  places.flat_map(((x, y)) => List.filled(times, Point(x, y)))
}

pub fn add_all(edit map: DensityMap, points: [Point]) {
  for point in points { map.add(point) }
}

pub fn map_of(
  region: Rect,
  points: [Point],
  node_budget: Int = 100,
  split_at: Int = 16,
) -> DensityMap {
  var map = DensityMap(region, node_budget, split_at)
  add_all(edit map, points)
  map
}

// The root holds 2 points, its first quarter holds 2, and the unit cell at (1, 1) holds 3.
pub fn seven_in_one_place() -> DensityMap { map_of(square(4), repeated(7, [(1, 1)]), split_at: 2) }

pub fn five_in_first_corner(node_budget: Int = 100) -> DensityMap {
  map_of(square(4), repeated(5, [(0, 0)]), node_budget, split_at: 2)
}

pub fn four_in_last_corner() -> DensityMap { map_of(square(4), repeated(4, [(3, 3)]), split_at: 2) }

// Clicks that are spread evenly over a row of five buttons, each 120 by 40.
pub fn button_clicks() -> List<Point> {
  var rng = random.new(1)
  List.filled_by(200_000, _ => {
    button = rng.below(5)
    Point(100 + 160 * button + rng.below(120), 700 + rng.below(40))
  })
}

pub fn doubled(take map: DensityMap, times: Int) -> DensityMap {
  for _ in 0..times { map.merge(map) }
  map
}

pub fn reloaded(map: DensityMap) -> DensityMap { DensityMap.from_bytes(map.to_bytes()) }
