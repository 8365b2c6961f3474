// Compares joining with a slow version, which tries every pair of hot spots.

import densitymap { Cell, Density, DensityMap, HotSpot, Point, Rect }
import random
import ./helpers/plain_geometry { area }
import ./helpers/samples { map_of, reloaded, square }
import ./helpers/streams { Few, WideStream }

// How far two rectangles run together in x and in y. A gap between them makes it negative.
fn shared_lengths(a: Rect, b: Rect) -> (i128, i128) {
  (i128(min(a.x1, b.x1)) - max(a.x0, b.x0), i128(min(a.y1, b.y1)) - max(a.y0, b.y0))
}

fn shared_area(a: Rect, b: Rect) -> i128 {
  (width, height) = shared_lengths(a, b)
  max(width, 0) * max(height, 0)
}

fn are_neighbors(a: Rect, b: Rect) -> Bool {
  (width, height) = shared_lengths(a, b)
  (width == 0 and height > 0) or (height == 0 and width > 0)
}

fn is_inside(inner: Rect, outer: Rect) -> Bool { shared_area(inner, outer) == area(inner) }

fn box_around(rects: [Rect]) -> Rect {
  xs = (rects.map(rect => rect.x0) + rects.map(rect => rect.x1)).sorted()
  ys = (rects.map(rect => rect.y0) + rects.map(rect => rect.y1)).sorted()
  Rect(xs[0], ys[0], xs[xs.size - 1], ys[ys.size - 1])
}

fn is_solid(map: DensityMap, cell: Cell, hot_cells: [Rect], density: Density) -> Bool {
  Rect { x0, y0, x1, y1 } = cell.rect
  (x, y) = (x0 + (x1 - x0) / 2, y0 + (y1 - y0) / 2)
  quarters = [Rect(x0, y0, x, y), Rect(x, y0, x1, y), Rect(x0, y, x, y1), Rect(x, y, x1, y1)]
  cell.is_split
    and is_hot(HotSpot { rect: cell.rect, guaranteed: cell.guaranteed }, density)
    and quarters.any(quarter => hot_cells.has(quarter))
    and quarters.all(quarter => area(quarter) == 0 or map.bounds(quarter).lower >= 1)
}

data Member { cell: Rect, reach: Rect }

fn are_linked(a: Member, b: Member) -> Bool {
  a.reach == b.reach or are_neighbors(a.reach, b.reach)
}

// With no solid cells, each cell's reach is itself.
fn group_boxes(cells: [Rect], solids: [Rect]) -> List<Rect> {
  var left = cells.map(cell => Member {
    cell,
    reach: solids.filter(solid => is_inside(cell, solid)).max_by(solid => area(solid)) else cell,
  })

  var boxes = List<Rect>()
  while left.pop() is some(first) {
    var group: List<Member> = [first], at = 0
    while at < group.size {
      member = group[at]
      group.extend(left.filter(other => are_linked(other, member)))
      left.retain(other => not are_linked(other, member))
      at += 1
    }

    boxes.push(box_around(group.map(member => member.cell)))
  }

  boxes
}

fn in_order(map: DensityMap, rects: [Rect]) -> List<HotSpot> {
  rects
    .map(rect => HotSpot { rect, guaranteed: map.bounds(rect).lower })
    .sorted_by(spot => spot.rect.y1)
    .sorted_by(spot => spot.rect.x0)
    .sorted_by(spot => spot.rect.y0)
    .sorted_by(spot => -spot.guaranteed)
}

fn is_hot(spot: HotSpot, density: Density) -> Bool {
  area(spot.rect) <= i128(spot.guaranteed) * density.per_area / density.points
}

fn grown(start: Rect, cells: [Rect]) -> Rect {
  var box = start
  while cells.first_where(cell => 0 < shared_area(cell, box) < area(cell)) is some(cut) {
    box = box_around([box, cut])
  }

  box
}

fn plainly_joined(map: DensityMap, density: Density) -> List<HotSpot> {
  cells = map.hot_spots(density).map(cell => cell.rect)
  solids = map.cells().filter(cell => is_solid(map, cell, cells, density)).map(cell => cell.rect)
  offers = in_order(map, group_boxes(cells, []) + group_boxes(cells, solids))
    .map(box => if is_hot(box, density) { grown(box.rect, cells) } else { box.rect })

  var used = List<Rect>()
  for box in in_order(map, offers) {
    is_clear = used.all(earlier => shared_area(earlier, box.rect) == 0)
    if is_hot(box, density) and is_clear { used.push(box.rect) }
  }

  in_order(map, used + cells.filter(cell => used.all(box => shared_area(box, cell) == 0)))
}

fn expect_joined_well(map: DensityMap, density: Density, points: [Point]) {
  spots = map.joined_hot_spots(density)
  expect spots == plainly_joined(map, density)

  // These must hold even if the plain version is wrong too.
  for cell in map.hot_spots(density) { expect spots.any(spot => is_inside(cell.rect, spot.rect)) }

  for at, spot in spots {
    expect is_hot(spot, density) and spot.guaranteed <= points.count(point => spot.rect.has(point))
    expect spots[..at].all(earlier => shared_area(earlier.rect, spot.rect) == 0)
  }
}

// Lines that bend make groups whose rectangles are partly empty, and get in each other's way.
fn scribbles(region: Rect, edit rng: random.Rng) -> List<Point> {
  var points = List<Point>()
  for _ in 0..=rng.below(10) {
    var x = region.x0 + rng.below(region.x1 - region.x0)
    var y = region.y0 + rng.below(region.y1 - region.y0)
    weight = 1 + rng.below(12)
    for _ in 0..3 {
      (dx, dy) = [(1, 0), (0, 1), (-1, 0), (0, -1)][rng.below(4)]
      for _ in 0..rng.below(7) {
        if region.has(Point(x, y)) { points.grow_by(weight, Point(x, y)) }
        x += dx
        y += dy
      }
    }
  }

  points
}

test "tangled groups are joined as in the plain version, in merged and loaded maps too" (
  seed: u32,
) {
  var rng = random.new(seed)
  region = Rect(-3, -2, rng.below(24) - 2, rng.below(24) - 1)
  density = Density { points: 1 + rng.below(8), per_area: 2 }
  (early, late) = (scribbles(region, edit rng), scribbles(region, edit rng))
  var map = map_of(region, early, node_budget: 1 + rng.below(600), split_at: 1 + rng.below(8))
  expect_joined_well(map, density, early)
  map.merge(map_of(region, late, node_budget: 600, split_at: 1))
  expect_joined_well(reloaded(map), density, early + late)
}

// Gives points to some cells of a square, of all sizes, and leaves the others empty.
fn add_mosaic(edit map: DensityMap, edit points: List<Point>, square: Rect, edit rng: random.Rng) {
  Rect { x0, y0, x1, .. } = square
  half = (x1 - x0) / 2
  if half >= 8 or (half >= 1 and rng.below(5) > 0) {
    for (x, y) in [(x0, y0), (x0 + half, y0), (x0, y0 + half), (x0 + half, y0 + half)] {
      add_mosaic(edit map, edit points, Rect(x, y, x + half, y + half), edit rng)
    }
  } else if rng.below(5) < 2 {
    count = 1 + rng.below(map.split_at)
    while map.bounds(square).lower < count {
      map.add(Point(x0, y0))
      points.push(Point(x0, y0))
    }
  }
}

// A group of small cells often cuts a larger one, and may then grow too thin, or into another.
test "hot cells of mixed sizes are joined as in the plain version" (seed: u32) {
  set_time_limit(120s)
  var rng = random.new(seed), points = List<Point>()
  var map = DensityMap(Rect(0, 0, 32, 32), node_budget: 2000, split_at: 1 + rng.below(8))
  add_mosaic(edit map, edit points, map.region(), edit rng)
  for per_area in [2, 4, 64] {
    expect_joined_well(map, Density { points: map.split_at, per_area }, points)
  }
}

fn scattered(patch: Rect, per_unit: Int, edit rng: random.Rng) -> List<Point> {
  Rect { x0, y0, x1, y1 } = patch
  List.filled_by(
    Int(area(patch)) * per_unit,
    _ => Point(x0 + rng.below(x1 - x0), y0 + rng.below(y1 - y0)),
  )
}

// Near the density, chance decides which cells are hot and which are solid.
test "patchy crowds are joined as in the plain version" (seed: u32) {
  var rng = random.new(seed), points = List<Point>()
  region = Rect(0, 0, 1 + rng.below(24), 1 + rng.below(24))
  for _ in 0..=rng.below(5) {
    (x, y) = (rng.below(region.x1), rng.below(region.y1))
    patch = Rect(x, y, x + 1 + rng.below(region.x1 - x), y + 1 + rng.below(region.y1 - y))
    points += scattered(patch, 1 + rng.below(6), edit rng)
  }

  map = map_of(region, points, node_budget: 1 + rng.below(600), split_at: 1 + rng.below(12))
  expect_joined_well(map, Density { points: 1 + rng.below(5) }, points)
}

test "an even crowd of twice the density is one box, however fine the map" (seed: u32) {
  set_time_limit(120s)
  var rng = random.new(seed)
  (x, y) = (rng.below(200), rng.below(200))
  button = Rect(x, y, x + 20 + rng.below(20), y + 20 + rng.below(20))
  density = Density { points: 3 + rng.below(4) }
  clicks = scattered(button, 2 * density.points, edit rng)
  for budget in [1000, 100_000] {
    map = map_of(square(256), clicks, budget)

    // Cells at its rim are only partly in the crowd.
    core = Rect(x + 4, y + 4, button.x1 - 4, button.y1 - 4)
    expect is_inside(core, map.joined_hot_spots(density)[0].rect)
  }
}

test "hot spots are joined as in the plain version, in a region of any size" (
  stream: WideStream,
  bits: Few,
) {
  set_time_limit(120s)
  expect_joined_well(stream.full_map(), Density { points: 4, per_area: 1 << bits }, stream.points())
}
