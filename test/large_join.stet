// Joins over 100,000 hot spots, in layouts that would each be slow for some way of doing it.

import densitymap { Density, DensityMap, HotSpot, Point, Rect }

data Mismatch { what: Text }

// Adds points at each chosen unit of an area, row by row.
fn filled(
  take map: DensityMap,
  area: Rect,
  times: Int,
  is_chosen: fn(Int, Int) -> Bool,
) -> DensityMap {
  for y in area.y0..area.y1 {
    for x in area.x0..area.x1 {
      if not is_chosen(x, y) { continue }
      for _ in 0..times { map.add(Point(x, y)) }
    }
  }

  map
}

fn join(name: Str, map: DensityMap, from: Int, to: Int) -> List<HotSpot> {
  density = Density { points: 1 }
  start = Clock.monotonic()
  spots = map.joined_hot_spots(density)
  elapsed = Clock.monotonic() - start
  cells = map.hot_spots(density)
  Console.print("{name}: {cells.size} hot spots became {spots.size} in {elapsed}")

  if cells.size != from or spots.size != to { fail Mismatch { what: "the hot spots of {name}" } }
  if elapsed > 1s * cells.size / 100_000 { fail Mismatch { what: "the time for {name}" } }
  spots
}

fn one_block() {
  empty = DensityMap(Rect(0, 0, 512, 512), node_budget: 2_000_000, split_at: 1)
  block = Rect(0, 0, 400, 300)
  spots = join("a block", filled(empty, block, 10, (_, _) => true), from: 120_000, to: 1)
  if spots != [HotSpot { rect: block, guaranteed: 1_199_882 }] {
    fail Mismatch { what: "the block's hot spot" }
  }
}

fn many_groups() {
  // These points split the corner down to a unit, so that the later ones needn't.
  var deep = DensityMap(Rect(0, 0, 1 << 62, 1 << 62), node_budget: 4_000_000, split_at: 1)
  for _ in 0..62 { deep.add(Point(0, 0)) }

  square = Rect(0, 0, 480, 480)
  _ = join("a checkerboard", filled(deep, square, 20, (x, y) => (x + y) % 2 == 0), 115_200, 115_200)
  _ = join("rows", filled(deep, square, 20, (_, y) => y % 2 == 0), 115_200, 240)
  _ = join("nested bends", filled(deep, square, 20, (x, y) => max(x, y) % 2 == 1), 115_440, 1)
  _ = join("staircases", filled(deep, square, 20, (x, y) => (x + y) % 3 != 0), 153_600, 1)

  column = Rect(7, 0, 9, 120_000)
  _ = join("a column of pairs", filled(deep, column, 20, (_, y) => y % 2 == 0), 120_000, 60_000)
}

fn main() {
  one_block()
  many_groups()
}
