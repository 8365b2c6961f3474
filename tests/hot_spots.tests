import densitymap { Density, DensityMap, Point, Rect }
import ./helpers/plain_geometry { area, is_in }
import ./helpers/samples { map_of, repeated, seven_in_one_place, square }
import ./helpers/streams { Few, Stream }

test "a density that's met exactly is hot, and a parent's points don't help to meet it" {
  map = seven_in_one_place()
  expect map.hot_spots(Density { points: 3 }).map(spot => (spot.rect, spot.guaranteed))
    == [(Rect(1, 1, 2, 2), 3)]
  expect map.hot_spots(Density { points: 3001, per_area: 1000 }).is_empty()
}

test "a split cell is the hot spot until one of its quarters is" {
  var map = map_of(square(4), repeated(19, [(3, 0)]), split_at: 16)
  expect map.hot_spots(Density { points: 1 }).map(spot => spot.rect) == [Rect(0, 0, 4, 4)]
  map.add(Point(3, 0))
  expect map.hot_spots(Density { points: 1 }).map(spot => spot.rect) == [Rect(2, 0, 4, 2)]
}

test "at a low density, a stray point hides a crowd, as the README warns" {
  low = Density { points: 1, per_area: 256 }
  var map = map_of(square(32), repeated(16, [(31, 0)]))
  expect map.hot_spots(low).map(spot => spot.rect) == [Rect(0, 0, 32, 32)]
  map.add(Point(0, 31))
  expect map.hot_spots(low).map(spot => spot.rect) == [Rect(0, 16, 16, 32)]
}

test "the crowd that a stray point hides can be as large as a threshold that has risen" {
  low = Density { points: 1, per_area: 256 }
  var map = map_of(square(64), repeated(100_000, [(63, 63)]))
  corner = Rect(0, 0, 32, 32)
  while map.bounds(corner).lower < map.split_threshold { map.add(Point(5, 5)) }
  expect map.hot_spots(low).any(spot => spot.rect == corner and spot.guaranteed == 1011)
  map.add(Point(31, 31))
  expect not map.hot_spots(low).any(spot => spot.rect.has(Point(5, 5)))
}

test "densities are compared exactly, however large the numbers" {
  most = Int.max_value()
  var strip = DensityMap(Rect(0, 0, most, 1), 9), square = DensityMap(Rect(0, 0, most, most), 9)
  expect strip.hot_spots(Density { points: 1, per_area: most }).is_empty()
  strip.add(Point(0, 0))
  square.add(Point(0, 0))
  expect strip.hot_spots(Density { points: 1, per_area: most }).size == 1
  expect strip.hot_spots(Density { points: 1, per_area: most - 1 }).is_empty()
  expect square.hot_spots(Density { points: most, per_area: most }).is_empty()
}

test "the hot spots are the smallest dense cells, densest first" (
  stream: Stream,
  points: Few,
  per_area: Few,
) {
  map = stream.full_map()
  dense = map.cells()
    .map(cell => cell.rect)
    .filter(rect => area(rect) > 0 and map.bounds(rect).lower * per_area >= points * area(rect))
  smallest = dense.filter(
    rect => not dense.any(
      other => area(other) < area(rect) and is_in(Point(other.x0, other.y0), rect)
    )
  )

  spots = map.hot_spots(Density { points, per_area })
  expect spots.size == smallest.size and Set.of(spots.map(spot => spot.rect)) == Set.of(smallest)
  for at in 1..spots.size {
    expect spots[at - 1].guaranteed * area(spots[at].rect)
      >= spots[at].guaranteed * area(spots[at - 1].rect)
  }
}
