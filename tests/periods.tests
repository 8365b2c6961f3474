// The README's example of combining saved periods, and its warnings about merging many.

import densitymap { Density, DensityMap, Point, Rect }
import random
import ./helpers/plain_geometry { area }
import ./helpers/samples { button_clicks, map_of }

const region = Rect(0, 0, 1024, 1024)

fn last_hour(periods: [List<u8>]) -> DensityMap {
  var hour = DensityMap(region, node_budget: 1000)
  for bytes in periods.last_items(12) { hour.merge(DensityMap.from_bytes(bytes)) }
  hour
}

fn saved_period(area: Rect, strikes: Int, edit rng: random.Rng) -> List<u8> {
  var map = DensityMap(region, node_budget: 1000)
  for _ in 0..strikes {
    map.add(Point(area.x0 + rng.below(area.x1 - area.x0), area.y0 + rng.below(area.y1 - area.y0)))
  }

  map.to_bytes()
}

test "the last hour shows a new storm, and nothing of an old one" {
  (old_storm, new_storm) = (Rect(64, 64, 96, 96), Rect(704, 320, 736, 352))
  var rng = random.new(1), periods = List<List<u8>>()
  for _ in 0..5 { periods.push(saved_period(old_storm, 10_000, edit rng)) }
  for _ in 0..12 { periods.push(saved_period(new_storm, 250, edit rng)) }

  // Each period leaves 16 strikes with each of the five cells around the storm.
  hour = last_hour(periods)
  expect hour.total() == 3000 and hour.bounds(new_storm).lower == 3000 - 12 * 5 * 16
  spots = hour.hot_spots(Density { points: 1 })
  expect spots.size > 0 and spots.all(spot => new_storm.has(Point(spot.rect.x0, spot.rect.y0)))
}

fn day_of(budget: Int, split_at: Int, points_in: fn(Int) -> List<Point>) -> DensityMap {
  var day = DensityMap(region, budget)
  for period in 0..288 {
    day.merge(map_of(region, points_in(period), budget, split_at))
  }

  day
}

fn quiet_day(place: Point, split_at: Int) -> DensityMap {
  day_of(20_000, split_at, period => {
    List.filled(15, place) + List.filled(if period == 287 { 500 } else { 0 }, Point(1000, 1000))
  })
}

test "quiet periods' points are drawn where a busy one's fell, unless they start at 1" {
  (split_at, first, last) = each((16, 2.0, 4514.0), (1, 4281.0, 532.0))
  raster = quiet_day(Point(5, 5), split_at).raster(region, 8, 8)
  expect (raster.at(0, 0).round(), raster.at(7, 7).round()) == (first, last)
}

test "a merged map can't tell where quiet periods' points fell" {
  expect quiet_day(Point(5, 5), 16).to_bytes() == quiet_day(Point(1000, 1000), 16).to_bytes()
}

test "buttons that many periods hide come back with a lower density or starting threshold" {
  (split_at, points, boxes, sure) = each((16, 4, 2, 8339), (16, 1, 5, 67_308), (1, 4, 5, 136_534))
  clicks = button_clicks()
  day = day_of(5000, split_at, period => {
    copy clicks[clicks.size * period / 288..clicks.size * (period + 1) / 288]
  })

  spots = day.joined_hot_spots(Density { points })
  expect (spots.size, spots.sum(spot => spot.guaranteed)) == (boxes, sure)
}
