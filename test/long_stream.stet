// Runs long streams of several shapes, and compares the map with an exact count of each pixel.

import densitymap { Density, DensityMap, Point, Rect }
import random
import ./helpers/checking { check, time_of }

const points = 5_000_000
const budget = 20_000
const side = 1 << 20
const pixels = 32
const pixel_side = side / pixels
const rounding = 1e-3

type Shape = even | cluster | diagonal | one_place | moving

fn point_of(shape: Shape, index: Int, edit rng: random.Rng) -> Point {
  x = rng.below(side)
  y = rng.below(side)
  match shape {
    :even => Point(x, y)
    :cluster => Point(x * x / side, y * y / side)
    :diagonal => Point(x, x)
    :one_place => Point(123_456, 654_321)
    :moving => Point(index * (side / 2) / points + x / 16, y / 16)
  }
}

// Returns the share of the points that the raster puts in a wrong pixel.
fn compare(map: DensityMap, exact: [Int]) -> F64 {
  raster = map.raster(map.region(), pixels, pixels)
  var misplaced = 0.0
  for at, count in exact {
    (x, y) = (at % pixels * pixel_side, at / pixels * pixel_side)
    bounds = map.bounds(Rect(x, y, x + pixel_side, y + pixel_side))
    check("bounds of pixel {at}", bounds.lower <= count <= bounds.upper)

    check(
      "the estimate of pixel {at}",
      F64(bounds.lower) - rounding <= raster.counts[at] <= F64(bounds.upper) + rounding,
    )

    misplaced += max(raster.counts[at] - F64(count), 0.0)
  }

  misplaced / F64(points)
}

// A screen's pixels don't line up with the cells.
fn check_screen_total(map: DensityMap) {
  var sum = 0.0
  for count in map.raster(map.region(), 1920, 1080).counts { sum += count }
  check("the raster's total", (sum - F64(points)).abs() <= rounding)
}

fn run(shape: Shape) {
  var map = DensityMap(Rect(0, 0, side, side), budget)
  var rng = random.new(7), exact = List.filled(pixels * pixels, 0)
  elapsed = time_of(() => {
    for index in 0..points {
      point = point_of(shape, index, edit rng)
      map.add(point)
      exact[point.y / pixel_side * pixels + point.x / pixel_side] += 1
    }
  })

  misplaced = compare(map, exact)
  Console.print(
    "{shape.name}: {elapsed.ms()} ms, {map.node_count} nodes, threshold {map.split_threshold}, {(misplaced * 100.0).to_fixed(2)}% misplaced"
  )

  check("the total", map.cells().sum(cell => cell.count) == points)
  check(
    "a cell with the mean density",
    not map.hot_spots(Density { points, per_area: side * side }).is_empty(),
  )

  check("the raster", misplaced <= 0.001)
  check_screen_total(map)
}

fn main() {
  for shape in Shape.all { run(shape) }
}
