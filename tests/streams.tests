// Maps and streams of points, for the other tests in this folder.

import densitymap { DensityMap, Point, Rect }
import random

// With so few places, points often land on each other and on the edges of cells.
pub type Coordinate = Int where -4 <= it <= 14
pub type Side = Int where 1 <= it <= 17
pub type Few = Int where 1 <= it <= 60

// Some points in one place, which `Burst.points` wraps into the region.
pub data Burst { x: u8, y: u8, size: Few }
pub data Stream { width: Side, height: Side, budget: Few, split_at: Side, bursts: List<Burst> }

pub fn Stream.region(self) -> Rect { Rect(-3, -2, @width - 3, @height - 2) }

pub fn Stream.points(self) -> List<Point> {
  @bursts.flat_map(burst => burst.points(@width, @height))
}

fn Burst.points(self, width: Side, height: Side) -> List<Point> {
  List.filled(@size, Point(Int(@x) % width - 3, Int(@y) % height - 2))
}

pub fn Stream.empty_map(self) -> DensityMap { DensityMap(@region(), @budget, @split_at) }

pub fn Stream.full_map(self) -> DensityMap { map_of(@region(), @budget, @split_at, @points()) }

type Which = Int where 0 <= it < 3
pub type Step = add(Burst) | take_in(Which) | reload
type Steps = List<(Which, Step)> where it.size <= 16

// What's done to three maps of one region, each of which has its own budget and starting threshold.
pub data History { width: Side, height: Side, settings: [(Few, Side); 3], steps: Steps }

pub fn History.region(self) -> Rect { Rect(-3, -2, @width - 3, @height - 2) }

pub fn History.points(self, burst: Burst) -> List<Point> { burst.points(@width, @height) }

pub fn History.empty_maps(self) -> List<DensityMap> {
  @settings.map(((budget, split_at)) => DensityMap(@region(), budget, split_at))
}

type Bits = Int where 0 <= it <= 63
type Budget = Int where 1 <= it <= 300

// A region of any size in any place, with crowds of every scale.
pub data WideStream {
  width_bits: Bits,
  height_bits: Bits,
  budget: Budget,
  split_at: Side,
  seed: u32,
}

pub fn WideStream.region(self) -> Rect {
  var rng = random.new(@seed)
  (x0, x1) = any_span(edit rng, @width_bits)
  (y0, y1) = any_span(edit rng, @height_bits)
  Rect(x0, y0, x1, y1)
}

fn any_span(edit rng: random.Rng, bits: Bits) -> (Int, Int) {
  longest = max(Int.max_value() >> (63 - bits), 1)
  length = if rng.below(4) == 0 { longest } else { longest - rng.below(longest / 2 + 1) }
  last = Int.max_value() - length
  start = [Int.min_value(), -length / 2, rng.below(last + 1), last][rng.below(4)]
  (start, start + length)
}

pub fn WideStream.points(self) -> List<Point> {
  Rect { x0, y0, x1, y1 } = @region()
  var rng = random.new(@seed), points = List<Point>()
  for _ in 0..=rng.below(12) {
    scale = [0, rng.below(8), rng.below(64), 63][rng.below(4)]
    (width, height) = (max((x1 - x0) >> scale, 1), max((y1 - y0) >> scale, 1))
    (x, y) = (x0 + rng.below(x1 - x0 - width + 1), y0 + rng.below(y1 - y0 - height + 1))
    for _ in 0..=rng.below(200) {
      points.push(Point(x + rng.below(width), y + rng.below(height)))
    }
  }

  points + [Point(x0, y0), Point(x1 - 1, y1 - 1)]
}

pub fn WideStream.full_map(self) -> DensityMap { map_of(@region(), @budget, @split_at, @points()) }

pub fn map_of(region: Rect, budget: Int, split_at: Int, points: [Point]) -> DensityMap {
  var map = DensityMap(region, budget, split_at)
  for point in points { map.add(point) }
  map
}

pub fn is_in(point: Point, rect: Rect) -> Bool {
  point.x >= rect.x0 and point.x < rect.x1 and point.y >= rect.y0 and point.y < rect.y1
}

pub fn area(rect: Rect) -> i128 { i128(rect.x1 - rect.x0) * (rect.y1 - rect.y0) }

// The root holds 2 points, its first quarter holds 2, and the unit cell at (1, 1) holds 3.
pub fn seven_in_one_place() -> DensityMap {
  var map = DensityMap(Rect(0, 0, 4, 4), node_budget: 100, split_at: 2)
  for _ in 0..7 { map.add(Point(1, 1)) }
  map
}

pub fn small_map(points: [Point], budget: Int = 100) -> DensityMap {
  map_of(Rect(0, 0, 4, 4), budget, 2, points)
}

pub fn five_in_first_corner(budget: Int = 100) -> DensityMap {
  small_map(List.filled(5, Point(0, 0)), budget)
}

pub fn four_in_last_corner() -> DensityMap { small_map(List.filled(4, Point(3, 3))) }

// The clicks in the README's example of joining.
pub fn button_clicks() -> List<Point> {
  var rng = random.new(1)
  List.filled_by(200_000, _ => {
    button = rng.below(5)
    Point(100 + 160 * button + rng.below(120), 700 + rng.below(40))
  })
}

pub fn doubled(take map: DensityMap, times: Int) -> DensityMap {
  for _ in 0..times { map.merge(map) }
  map
}

pub fn expect_same(a: DensityMap, b: DensityMap) {
  expect a.cells() == b.cells()
  expect (a.region(), a.total(), a.node_count, a.node_budget, a.split_threshold)
    == (b.region(), b.total(), b.node_count, b.node_budget, b.split_threshold)
  expect a.split_at == b.split_at and a.to_bytes() == b.to_bytes()
}

pub fn reloaded(map: DensityMap) -> DensityMap { DensityMap.from_bytes(map.to_bytes()) }
