// The README's example of combining saved periods.

import densitymap { Density, DensityMap, Point, Rect }
import random

const region = Rect(0, 0, 1024, 1024)

fn last_hour(periods: [List<u8>]) -> DensityMap {
  var hour = DensityMap(region, node_budget: 1000)
  for bytes in periods.last_items(12) { hour.merge(DensityMap.from_bytes(bytes)) }
  hour
}

fn saved_period(area: Rect, strikes: Int, edit rng: random.Rng) -> List<u8> {
  var map = DensityMap(region, node_budget: 1000)
  for _ in 0..strikes {
    map.add(Point(area.x0 + rng.below(area.x1 - area.x0), area.y0 + rng.below(area.y1 - area.y0)))
  }

  map.to_bytes()
}

test "the last hour shows a new storm, and nothing of an old one" {
  (old_storm, new_storm) = (Rect(64, 64, 96, 96), Rect(704, 320, 736, 352))
  var rng = random.new(1), periods = List<List<u8>>()
  for _ in 0..5 { periods.push(saved_period(old_storm, 10_000, edit rng)) }
  for _ in 0..12 { periods.push(saved_period(new_storm, 250, edit rng)) }

  // Each period leaves 16 strikes with each of the five cells around the storm.
  hour = last_hour(periods)
  expect hour.total() == 3000 and hour.bounds(new_storm).lower == 3000 - 12 * 5 * 16
  spots = hour.hot_spots(Density { points: 1 })
  expect spots.size > 0 and spots.all(spot => new_storm.has(Point(spot.rect.x0, spot.rect.y0)))
}
