// Joins over 100,000 hot spots, in layouts that would each be slow for some way of doing it.

import densitymap { Density, DensityMap, HotSpot, Point, Rect }
import ./helpers/checking { check, time_of }

// Adds points at each chosen unit of an area, row by row.
fn filled(
  take map: DensityMap,
  area: Rect,
  times: Int,
  is_chosen: fn(Int, Int) -> Bool,
) -> DensityMap {
  for y in area.y0..area.y1 {
    for x in area.x0..area.x1 {
      if not is_chosen(x, y) { continue }
      for _ in 0..times { map.add(Point(x, y)) }
    }
  }

  map
}

fn join(name: Str, map: DensityMap, from: Int, to: Int, per_area: Int = 1) -> List<HotSpot> {
  density = Density { points: 1, per_area }
  var spots = List<HotSpot>()
  elapsed = time_of(() => spots = map.joined_hot_spots(density))
  cells = map.hot_spots(density)
  Console.print("{name}: {cells.size} hot spots became {spots.size} in {elapsed}")

  check("the hot spots of {name}", cells.size == from and spots.size == to)
  check("the time for {name}", elapsed <= 1s * cells.size / 100_000)
  spots
}

fn one_block() {
  empty = DensityMap(Rect(0, 0, 512, 512), node_budget: 2_000_000, split_at: 1)
  block = Rect(0, 0, 400, 300)
  spots = join("a block", filled(empty, block, 10, (_, _) => true), from: 120_000, to: 1)
  check("the block's hot spot", spots == [HotSpot { rect: block, guaranteed: 1_199_882 }])
}

fn many_groups() {
  // These points split the corner down to a unit, so that the later ones needn't.
  var deep = DensityMap(Rect(0, 0, 1 << 62, 1 << 62), node_budget: 4_000_000, split_at: 1)
  for _ in 0..62 { deep.add(Point(0, 0)) }

  square = Rect(0, 0, 480, 480)
  _ = join("a checkerboard", filled(deep, square, 20, (x, y) => (x + y) % 2 == 0), 115_200, 115_200)
  _ = join("rows", filled(deep, square, 20, (_, y) => y % 2 == 0), 115_200, 240)
  _ = join("nested bends", filled(deep, square, 20, (x, y) => max(x, y) % 2 == 1), 115_440, 1)
  _ = join("staircases", filled(deep, square, 20, (x, y) => (x + y) % 3 != 0), 153_600, 1)

  column = Rect(7, 0, 9, 120_000)
  _ = join("a column of pairs", filled(deep, column, 20, (_, y) => y % 2 == 0), 120_000, 60_000)
}

// Adds points at a cell's first corner until that cell is sure of one.
fn mark(edit map: DensityMap, x: Int, y: Int, side: Int = 1) {
  while map.bounds(Rect(x, y, x + side, y + side)).lower == 0 { map.add(Point(x, y)) }
}

const huge_side = 1 << 29

// Each bend wraps the far corner of one huge hot cell, so its rectangle grows to take that in.
fn bends_around_corner(bends: Int) -> DensityMap {
  corner = 2 * huge_side
  var map = DensityMap(Rect(0, 0, 2 * corner, 2 * corner), node_budget: 4_000_000, split_at: 2)
  mark(edit map, huge_side, huge_side, huge_side)
  for bend in 1..=bends {
    far = corner + 2 * bend
    for along in corner - 1..=far {
      mark(edit map, far, along)
      mark(edit map, along, far)
    }
  }

  map
}

fn growing_groups() {
  _ = join("bends that grow", bends_around_corner(230), 106_951, 1, per_area: 1 << 62)

  // The edge of every grown rectangle cuts the larger cells around each of these specks.
  var map = bends_around_corner(130)
  for speck in 0..66_000 {
    mark(edit map, 2 * huge_side + 264, huge_side + 8000 * speck)
  }

  _ = join("bends that grow past specks", map, 100_451, 66_001, per_area: 1 << 62)
}

fn main() {
  one_block()
  many_groups()
  growing_groups()
}
