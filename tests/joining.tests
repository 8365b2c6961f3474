import densitymap { Density, DensityMap, Point, Rect }
import random
import ./helpers/samples { add_all, button_clicks, doubled, map_of, reloaded, repeated, square }

const five = Density { points: 5 }
const screen = Rect(0, 0, 1024, 1024)

fn joined(map: DensityMap, density: Density = five) -> List<(Rect, Int)> {
  map.joined_hot_spots(density).map(spot => (spot.rect, spot.guaranteed))
}

fn unjoined(map: DensityMap, density: Density = five) -> List<(Rect, Int)> {
  map.hot_spots(density).map(spot => (spot.rect, spot.guaranteed))
}

test "neighbors in all four quarters of the region are joined, in a loaded map too" {
  map = map_of(square(8), repeated(10, [(3, 3), (4, 3), (3, 4), (4, 4)]), split_at: 1)
  expect joined(each(map, reloaded(map))) == [(Rect(3, 3, 5, 5), 31)]
  expect unjoined(map).size == 4
}

test "a joined hot spot may be sure of more points than its parts add up to" {
  map = map_of(square(8), repeated(10, [(0, 0), (1, 0), (0, 1), (1, 1)]), split_at: 1)
  expect unjoined(map).size == 4 and unjoined(map).sum(spot => spot.1) == 37
  expect joined(map) == [(Rect(0, 0, 2, 2), 38)]
}

test "hot spots that meet only at a corner stay apart" {
  expect joined(map_of(square(8), repeated(10, [(1, 1), (2, 2)]), split_at: 1))
    == [(Rect(2, 2, 3, 3), 9), (Rect(1, 1, 2, 2), 7)]
}

test "hot spots that meet at a corner are joined once their parent is solid" {
  var map = map_of(square(8), repeated(12, [(0, 0), (1, 1)]) + [Point(1, 0)], split_at: 1)
  expect joined(map) == [(Rect(1, 1, 2, 2), 12), (Rect(0, 0, 1, 1), 9)]
  map.add(Point(0, 1))
  expect joined(map) == [(Rect(0, 0, 2, 2), 24)]
}

test "empty quarters don't stop a cell from being solid" {
  var map = map_of(Rect(0, 0, 8, 1), repeated(12, [(0, 0), (2, 0)]), split_at: 1)
  expect joined(map) == [(Rect(2, 0, 3, 1), 11), (Rect(0, 0, 1, 1), 9)]
  map.add(Point(1, 0))
  expect joined(map) == [(Rect(0, 0, 3, 1), 22)]
}

test "neighbors are still joined if their wide group falls short of the density" {
  solid = repeated(12, [(0, 0), (1, 1)]) + repeated(1, [(1, 0), (0, 1)])
  map = map_of(square(8), solid + repeated(7, [(2, 1), (3, 1)]), split_at: 1)
  expect map.bounds(Rect(0, 0, 4, 2)).lower == 38
  expect joined(map) == [(Rect(1, 1, 4, 2), 25), (Rect(0, 0, 1, 1), 9)]
}

test "a group needn't fill its rectangle" {
  map = map_of(square(8), repeated(20, [(2, 2), (3, 2), (4, 2), (4, 3)]), split_at: 1)
  expect joined(map) == [(Rect(2, 2, 5, 4), 76)]
}

test "neighbors of different sizes are joined" {
  map = map_of(square(8), repeated(15, [(2, 0)]) + repeated(4, [(0, 0)]), split_at: 4)
  expect unjoined(map, Density { points: 1 }) == [(Rect(2, 0, 3, 1), 3), (Rect(0, 0, 2, 2), 4)]
  expect joined(map, Density { points: 1 }) == [(Rect(0, 0, 3, 2), 7)]
}

test "the largest count is first, and a tie goes to the lower y and then the lower x" {
  map = map_of(square(8), repeated(10, [(0, 0), (1, 6), (6, 6), (6, 1)]), split_at: 1)
  expect joined(map)
    == [(Rect(6, 1, 7, 2), 8), (Rect(1, 6, 2, 7), 8), (Rect(6, 6, 7, 7), 8), (Rect(0, 0, 1, 1), 7)]
  expect joined(map, Density { points: 9 }).is_empty()
}

expect joined(map_of(square(8), [], split_at: 1)).is_empty()

test "a group stays in its cells if its rectangle falls short of the density" {
  map = map_of(square(8), repeated(10, [(0, 0), (1, 0), (0, 1)]), split_at: 1)
  expect joined(map, Density { points: 7 }) == [(Rect(0, 0, 2, 2), 28)]

  across = map_of(square(8), repeated(10, [(1, 1), (2, 1), (1, 2)]), split_at: 1)
  expect joined(across, Density { points: 25, per_area: 4 }) == [(Rect(1, 1, 3, 3), 25)]
  expect joined(across, Density { points: 2501, per_area: 400 })
    == [(Rect(2, 1, 3, 2), 9), (Rect(1, 2, 2, 3), 9), (Rect(1, 1, 2, 2), 7)]
}

// Two sides of the square (0, 0, 3, 3).
const bend: List<(Int, Int)> = [(0, 0), (1, 0), (2, 0), (0, 1), (0, 2)]

test "a rectangle takes in another group that's wholly inside it" {
  map = map_of(square(8), repeated(10, bend + [(2, 2)]), split_at: 1)
  expect unjoined(map).has((Rect(2, 2, 3, 3), 9))
  expect joined(map) == [(Rect(0, 0, 3, 3), 55)]
}

test "of two rectangles that overlap, the one with the larger count is used" {
  other_bend = repeated(9, [(4, 4), (3, 4), (2, 4), (4, 3), (4, 2)])
  four = Density { points: 4 }
  expect joined(map_of(square(8), other_bend, split_at: 1), four) == [(Rect(2, 2, 5, 5), 38)]
  expect joined(map_of(square(8), repeated(11, bend) + other_bend, split_at: 1), four) == [
    (Rect(0, 0, 3, 3), 51),
    (Rect(4, 2, 5, 3), 9),
    (Rect(2, 4, 3, 5), 9),
    (Rect(4, 3, 5, 4), 7),
    (Rect(3, 4, 4, 5), 7),
    (Rect(4, 4, 5, 5), 7),
  ]
}

test "a large hot cell is joined to the small ones in its solid parent" {
  points = repeated(12, [(0, 0)]) + repeated(10, bend) + repeated(4, [(3, 3)])
  map = map_of(square(8), points, split_at: 4)
  expect joined(map, Density { points: 2 }) == [(Rect(0, 0, 3, 3), 46)]
  expect joined(map, Density { points: 1 }) == [(Rect(0, 0, 4, 4), 62)]
}

test "a wide group takes in a large hot cell that has no hot neighbor" {
  points = repeated(25, [(1, 0)]) + repeated(4, [(0, 3)]) + repeated(15, [(3, 2)])
  map = map_of(square(8), points + repeated(4, [(2, 0)]), split_at: 4)
  expect unjoined(map, Density { points: 1 }).has((Rect(0, 2, 2, 4), 4))
  expect joined(map, Density { points: 1 }) == [(Rect(0, 0, 4, 4), 44)]
}

test "a rectangle grows to take in a hot cell that it cuts, and is counted as grown" {
  // The bend's rectangle is (2, 2, 5, 5). It cuts the speck's cell, which is in no solid one.
  sides = repeated(12, bend.map(((x, y)) => (x + 2, y + 2)))
  map = map_of(square(8), repeated(12, [(5, 5)]) + sides, split_at: 4)
  expect unjoined(map, Density { points: 1 }).has((Rect(4, 4, 6, 6), 4))
  expect joined(map, Density { points: 1 }) == [(Rect(2, 2, 6, 6), 52)]
}

// Two sides of the square (3, 3, 7, 7).
const long_bend: List<(Int, Int)> = [(3, 3), (4, 3), (5, 3), (6, 3), (3, 4), (3, 5), (3, 6)]

fn with_long_bend(split_at: Int) -> DensityMap {
  var map = DensityMap(square(8), node_budget: 100, split_at: split_at)
  for (x, y) in long_bend {
    while map.bounds(Rect(x, y, x + 1, y + 1)).lower < 2 { map.add(Point(x, y)) }
  }

  map
}

fn long_bend_cells() -> List<(Rect, Int)> {
  long_bend.map(((x, y)) => (Rect(x, y, x + 1, y + 1), 2))
}

test "a rectangle that falls short doesn't grow, even if it would then meet the density" {
  one = Density { points: 1 }
  var map = with_long_bend(split_at: 16)
  add_all(edit map, repeated(20, [(7, 7)]))
  expect map.bounds(Rect(3, 3, 7, 7)).lower == 14 and map.bounds(Rect(3, 3, 8, 8)).lower == 34
  expect joined(map, one) == [(Rect(6, 6, 8, 8), 4)] + long_bend_cells()
  add_all(edit map, repeated(2, [(3, 3)]))
  expect joined(map, one) == [(Rect(3, 3, 8, 8), 36)]
}

test "a rectangle that falls short once it has grown is left out" {
  one = Density { points: 1 }
  var map = with_long_bend(split_at: 4)
  add_all(edit map, repeated(8, [(7, 7)]) + repeated(2, [(3, 3)]))
  expect map.bounds(Rect(3, 3, 7, 7)).lower == 16 and map.bounds(Rect(3, 3, 8, 8)).lower == 24
  expect joined(map, one) == [(Rect(3, 3, 4, 4), 4), (Rect(6, 6, 8, 8), 4)] + long_bend_cells()[1..]
  map.add(Point(3, 3))
  expect joined(map, one) == [(Rect(3, 3, 8, 8), 25)]
}

test "of two rectangles with the same count and first corner, the one that ends at the lower y is used" {
  // Two bends wrap the large cell's corner, and each grows to take it in.
  picture = [
    "....      ",
    ".... #####",
    ".... #    ",
    ".... # #  ",
    "     # #  ",
    "   ### #  ",
    "       #  ",
    "   #####  ",
  ]

  var map = map_of(square(32), repeated(7, [(4, 4)]), node_budget: 1000, split_at: 2)
  for y, row in picture {
    for x, mark in row.bytes {
      unit = Rect(4 + x, 4 + y, 5 + x, 5 + y)
      while mark == '#' and map.bounds(unit).lower == 0 { map.add(Point(unit.x0, unit.y0)) }
    }
  }

  (wide, tall) = (Rect(4, 4, 14, 10), Rect(4, 4, 12, 12))
  while map.bounds(wide).lower < map.bounds(tall).lower { map.add(Point(13, 5)) }
  low = Density { points: 1, per_area: 16 }
  expect joined(map, low)[0] == (wide, map.bounds(tall).lower)
  map.add(Point(11, 11))
  expect joined(map, low)[0].0 == tall
}

test "huge counts are joined in the far corner of the largest region" {
  (least, most) = (Int.min_value(), Int.max_value())
  points = repeated(100, [(least, most - 1), (least, most - 2), (least, most - 3)])
  map = doubled(map_of(Rect(least, 0, -1, most), points, node_budget: 1000, split_at: 1), 51)
  box = Rect(least, most - 3, least + 1, most)
  expect joined(map) == [(box, map.bounds(box).lower)]
}

test "each of five buttons gets one box" {
  clicks = map_of(screen, button_clicks(), node_budget: 5000)
  expect unjoined(clicks, Density { points: 4 }).size == 2127
  expect joined(clicks, Density { points: 4 }) == [
    (Rect(580, 700, 700, 740), 38_772),
    (Rect(420, 700, 540, 740), 38_385),
    (Rect(740, 700, 860, 740), 38_361),
    (Rect(100, 700, 220, 740), 38_216),
    (Rect(260, 700, 380, 740), 38_130),
  ]
}

test "each of five buttons gets one box in a finer map too" {
  expect joined(map_of(screen, button_clicks(), node_budget: 100_000), Density { points: 4 }) == [
    (Rect(580, 700, 700, 740), 39_041),
    (Rect(420, 700, 540, 740), 38_823),
    (Rect(740, 700, 860, 740), 38_684),
    (Rect(100, 700, 220, 740), 38_654),
    (Rect(260, 700, 380, 740), 38_558),
  ]
}

fn round_crowd(seed: u32) -> DensityMap {
  var map = DensityMap(screen, node_budget: 5000), rng = random.new(seed)
  for _ in 0..20_000 {
    x = 400 + rng.below(60) + rng.below(60) + rng.below(60)
    y = 400 + rng.below(60) + rng.below(60) + rng.below(60)
    map.add(Point(x, y))
  }

  map
}

test "a round crowd with a speck at its rim gets one box" {
  expect joined(round_crowd(1), Density { points: 1 }) == [(Rect(440, 440, 536, 536), 15_210)]
}

test "a round crowd's box has most of its points, wherever the specks fall" {
  set_time_limit(120s)
  for seed in 1..=100 {
    expect joined(round_crowd(u32(seed)), Density { points: 1 })[0].1 > 14_000
  }
}
