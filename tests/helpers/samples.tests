// Builds maps from given points, and has the samples that several test files use.

import densitymap { DensityMap, Point, Rect }
import random

pub fn map_of(region: Rect, budget: Int, split_at: Int, points: [Point]) -> DensityMap {
  var map = DensityMap(region, budget, split_at)
  for point in points { map.add(point) }
  map
}

// The root holds 2 points, its first quarter holds 2, and the unit cell at (1, 1) holds 3.
pub fn seven_in_one_place() -> DensityMap {
  var map = DensityMap(Rect(0, 0, 4, 4), node_budget: 100, split_at: 2)
  for _ in 0..7 { map.add(Point(1, 1)) }
  map
}

pub fn small_map(points: [Point], budget: Int = 100) -> DensityMap {
  map_of(Rect(0, 0, 4, 4), budget, 2, points)
}

pub fn five_in_first_corner(budget: Int = 100) -> DensityMap {
  small_map(List.filled(5, Point(0, 0)), budget)
}

pub fn four_in_last_corner() -> DensityMap { small_map(List.filled(4, Point(3, 3))) }

// The clicks in the README's example of joining.
pub fn button_clicks() -> List<Point> {
  var rng = random.new(1)
  List.filled_by(200_000, _ => {
    button = rng.below(5)
    Point(100 + 160 * button + rng.below(120), 700 + rng.below(40))
  })
}

pub fn doubled(take map: DensityMap, times: Int) -> DensityMap {
  for _ in 0..times { map.merge(map) }
  map
}

pub fn reloaded(map: DensityMap) -> DensityMap { DensityMap.from_bytes(map.to_bytes()) }
