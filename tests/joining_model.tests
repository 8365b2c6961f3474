// Compares joining with a slow version, which tries every pair of hot spots.

import densitymap { Density, DensityMap, HotSpot, Point, Rect }
import random
import ./streams { Few, WideStream, area, map_of, reloaded }

// How far two rectangles run together in x and in y. A gap between them makes it negative.
fn shared_lengths(a: Rect, b: Rect) -> (i128, i128) {
  (i128(min(a.x1, b.x1)) - max(a.x0, b.x0), i128(min(a.y1, b.y1)) - max(a.y0, b.y0))
}

fn shared_area(a: Rect, b: Rect) -> i128 {
  (width, height) = shared_lengths(a, b)
  max(width, 0) * max(height, 0)
}

fn are_neighbors(a: Rect, b: Rect) -> Bool {
  (width, height) = shared_lengths(a, b)
  (width == 0 and height > 0) or (height == 0 and width > 0)
}

fn group_boxes(take cells: List<Rect>) -> List<Rect> {
  var boxes = List<Rect>()
  while cells.pop() is some(first) {
    var group: List<Rect> = [first], at = 0
    while at < group.size {
      member = group[at]
      group.extend(cells.filter(cell => are_neighbors(cell, member)))
      cells.retain(cell => not are_neighbors(cell, member))
      at += 1
    }

    xs = (group.map(cell => cell.x0) + group.map(cell => cell.x1)).sorted()
    ys = (group.map(cell => cell.y0) + group.map(cell => cell.y1)).sorted()
    boxes.push(Rect(xs[0], ys[0], xs[xs.size - 1], ys[ys.size - 1]))
  }

  boxes
}

fn in_order(map: DensityMap, rects: [Rect]) -> List<HotSpot> {
  rects
    .map(rect => HotSpot { rect, guaranteed: map.bounds(rect).lower })
    .sorted_by(spot => spot.rect.x0)
    .sorted_by(spot => spot.rect.y0)
    .sorted_by(spot => -spot.guaranteed)
}

fn is_hot(spot: HotSpot, density: Density) -> Bool {
  area(spot.rect) <= i128(spot.guaranteed) * density.per_area / density.points
}

fn plainly_joined(map: DensityMap, density: Density) -> List<HotSpot> {
  cells = map.hot_spots(density).map(cell => cell.rect)
  var used = List<Rect>()
  for box in in_order(map, group_boxes(cells)) {
    cuts_a_cell = cells.any(cell => 0 < shared_area(cell, box.rect) < area(cell))
    is_clear = used.all(earlier => shared_area(earlier, box.rect) == 0)
    if is_hot(box, density) and is_clear and not cuts_a_cell { used.push(box.rect) }
  }

  in_order(map, used + cells.filter(cell => used.all(box => shared_area(box, cell) == 0)))
}

fn expect_joined_well(map: DensityMap, density: Density, points: [Point]) {
  spots = map.joined_hot_spots(density)
  expect spots == plainly_joined(map, density)

  // These must hold even if the plain version is wrong too.
  for cell in map.hot_spots(density) {
    expect spots.any(spot => shared_area(spot.rect, cell.rect) == area(cell.rect))
  }

  for at, spot in spots {
    expect is_hot(spot, density) and spot.guaranteed <= points.count(point => spot.rect.has(point))
    expect spots[..at].all(earlier => shared_area(earlier.rect, spot.rect) == 0)
  }
}

// Lines that bend make groups whose rectangles are partly empty, and get in each other's way.
fn scribbles(region: Rect, edit rng: random.Rng) -> List<Point> {
  var points = List<Point>()
  for _ in 0..=rng.below(10) {
    var x = region.x0 + rng.below(region.x1 - region.x0)
    var y = region.y0 + rng.below(region.y1 - region.y0)
    weight = 1 + rng.below(12)
    for _ in 0..3 {
      (dx, dy) = [(1, 0), (0, 1), (-1, 0), (0, -1)][rng.below(4)]
      for _ in 0..rng.below(7) {
        if region.has(Point(x, y)) { points.grow_by(weight, Point(x, y)) }
        x += dx
        y += dy
      }
    }
  }

  points
}

test "tangled groups are joined as in the plain version, in merged and loaded maps too" (
  seed: u32,
) {
  var rng = random.new(seed)
  region = Rect(-3, -2, rng.below(24) - 2, rng.below(24) - 1)
  density = Density { points: 1 + rng.below(8), per_area: 2 }
  (early, late) = (scribbles(region, edit rng), scribbles(region, edit rng))
  var map = map_of(region, 1 + rng.below(600), 1 + rng.below(8), early)
  expect_joined_well(map, density, early)
  map.merge(map_of(region, 600, 1, late))
  expect_joined_well(reloaded(map), density, early + late)
}

test "hot spots are joined as in the plain version, in a region of any size" (
  stream: WideStream,
  bits: Few,
) {
  set_time_limit(120s)
  expect_joined_well(stream.full_map(), Density { points: 4, per_area: 1 << bits }, stream.points())
}
