import densitymap { BadRaster, DensityMap, Point, Raster, Rect }
import random
import ./helpers/samples { add_all, doubled, map_of, repeated, seven_in_one_place, square }
import ./helpers/streams { Coordinate, Side, Stream, WideStream }

const rounding = 1e-9

fn expect_total(raster: Raster, total: Int) {
  var sum = 0.0
  for count in raster.counts {
    expect count >= 0.0
    sum += count
  }

  expect (sum - F64(total)).abs() <= rounding
}

test "a cell's points are spread evenly over it, and none fall outside the region" {
  map = map_of(Rect(0, 0, 4, 2), repeated(8, [(0, 0)]), node_budget: 1)
  expect map.raster(Rect(-3, 0, 5, 4), 4, 2).counts == [0.0, 2.0, 4.0, 2.0, 0.0, 0.0, 0.0, 0.0]
}

test "points that stayed with a parent lean toward where the later ones fell" {
  var map = map_of(square(2), repeated(16, [(1, 0)]), node_budget: 5, split_at: 16)
  expect map.raster(map.region(), 2, 2).counts == [4.0, 4.0, 4.0, 4.0]
  add_all(edit map, repeated(48, [(1, 0)]))
  raster = map.raster(map.region(), 2, 2)
  expect raster.counts == [1.0, 61.0, 1.0, 1.0] and raster.at(1, 0) == 61.0
}

test "a raster of the region adds up to the total" (stream: Stream, columns: Side, rows: Side) {
  map = stream.full_map()
  expect_total(map.raster(map.region(), columns, rows), map.total())
}

test "each pixel's estimate is within its bounds" (stream: Stream, x: Coordinate, y: Coordinate) {
  map = stream.full_map()
  raster = map.raster(Rect(x, y, x + 10, y + 12), columns: 5, rows: 4)
  for row in 0..4 {
    for column in 0..5 {
      bounds = map.bounds(Rect(x + 2 * column, y + 3 * row, x + 2 * column + 2, y + 3 * row + 3))
      expect F64(bounds.lower) - rounding <= raster.at(column, row) <= F64(bounds.upper) + rounding
    }
  }
}

test "a merged map's raster adds up to the total, with each pixel within its bounds" (
  stream: Stream,
) {
  map = doubled(stream.full_map(), 2)
  raster = map.raster(map.region(), stream.width, stream.height)
  expect_total(raster, map.total())
  for at, count in raster.counts {
    (x, y) = (map.region().x0 + at % stream.width, map.region().y0 + at / stream.width)
    bounds = map.bounds(Rect(x, y, x + 1, y + 1))
    expect F64(bounds.lower) - rounding <= count <= F64(bounds.upper) + rounding
  }
}

test "a raster of a region of any size adds up to the total" (
  stream: WideStream,
  columns: Side,
  rows: Side,
) {
  map = stream.full_map()
  everything = Rect(Int.min_value(), Int.min_value(), Int.max_value(), Int.max_value())
  for view in [map.region(), everything] {
    expect_total(map.raster(view, columns, rows), map.total())
  }
}

// A view around one of the points, which reaches any distance from it on each side.
fn any_view(points: [Point], seed: u32) -> Rect {
  var rng = random.new(seed)
  Point { x, y } = points[rng.below(points.size)]
  reach = Int.max_value() >> [rng.below(63), 62 - rng.below(8)][rng.below(2)]
  Rect(
    x.saturating_sub(rng.below(reach)),
    y.saturating_sub(rng.below(reach)),
    x.saturating_add(1 + rng.below(reach)),
    y.saturating_add(1 + rng.below(reach)),
  )
}

// The whole numbers on each side of a pixel's edge, which are the same if it's on one.
data Edge { below: Int, above: Int }

fn edges(start: Int, end: Int, pixels: Int) -> List<Edge> {
  List.filled_by(pixels + 1, at => {
    scaled = (i128(end) - start) * at
    Edge { below: Int(start + scaled / pixels), above: Int(start + (scaled + pixels - 1) / pixels) }
  })
}

test "a pixel that cuts through units is between the bounds inside it and around it" (
  stream: WideStream,
  columns: Side,
  rows: Side,
  seed: u32,
) {
  map = stream.full_map()
  for view in [map.region(), any_view(stream.points(), seed)] {
    raster = map.raster(view, columns, rows)
    (xs, ys) = (edges(view.x0, view.x1, columns), edges(view.y0, view.y1, rows))
    for row in 0..rows {
      for column in 0..columns {
        inside = Rect(xs[column].above, ys[row].above, xs[column + 1].below, ys[row + 1].below)
        around = Rect(xs[column].below, ys[row].below, xs[column + 1].above, ys[row + 1].above)
        expect raster.at(column, row) >= F64(map.bounds(inside).lower) - rounding
        expect raster.at(column, row) <= F64(map.bounds(around).upper) + rounding
      }
    }
  }
}

test "a pixel's estimate is the sum of those of its parts" (
  stream: WideStream,
  columns: Side,
  rows: Side,
  seed: u32,
) {
  map = stream.full_map()
  view = any_view(stream.points(), seed)
  (coarse, fine) = (map.raster(view, columns, rows), map.raster(view, 3 * columns, 2 * rows))
  for row in 0..rows {
    for column in 0..columns {
      var sum = 0.0
      for part in 0..6 { sum += fine.at(3 * column + part % 3, 2 * row + part / 3) }
      expect (sum - coarse.at(column, row)).abs() <= rounding * sum
    }
  }
}

test "points that are known to be in one quarter aren't shared with the others" {
  map = map_of(Rect(-3, -2, 2, 2), repeated(7, [(-3, -2)]), node_budget: 5, split_at: 1)
  expect map.raster(Rect(0, 0, 10, 12), 5, 4).at(0, 0) <= 1.0
}

test "a small region far from zero is drawn exactly, from near or far" {
  most = Int.max_value()
  var map = DensityMap(Rect(most - 2, 0, most, 1), node_budget: 1)
  map.add(Point(most - 1, 0))
  expect map.raster(map.region(), 4, 1).counts == [0.25, 0.25, 0.25, 0.25]
  expect map.raster(Rect(Int.min_value(), 0, most, 1), 2, 1).counts == [0.0, 1.0]
}

expect seven_in_one_place().raster(Rect(1, 1, 1, 3), 2, 2) fails :empty_view
expect seven_in_one_place().raster(Rect(0, 0, 4, 4), 1 << 40, 1 << 40) fails :too_many_pixels

test "a raster that could fill the memory is refused, and doesn't stop the program" {
  (columns, rows) = each((1_000_000, 1_000_000), (16_384, 16_385), ((1 << 28) + 1, 1))
  expect seven_in_one_place().raster(Rect(0, 0, 4, 4), columns, rows) fails :too_many_pixels
}

test "the caller can set the limit on pixels, up to what a list can hold" {
  map = seven_in_one_place()
  expect map.raster(map.region(), 3, 4, max_pixels: 12).counts.size == 12
  expect map.raster(map.region(), 3, 4, max_pixels: 11) fails :too_many_pixels
  expect map.raster(
    map.region(),
    1 << 24,
    1 << 25,
    max_pixels: Int.max_value(),
  ) fails :too_many_pixels
}

expect densitymap.default_max_pixels == 16_384 * 16_384
expect "{BadRaster.too_many_pixels}".contains("max_pixels")
expect "{BadRaster.empty_view}" == "the raster's view is empty: it needs x0 < x1 and y0 < y1"
