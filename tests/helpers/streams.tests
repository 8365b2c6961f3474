// Types for drawn inputs, which a test takes as its parameters.

import densitymap { DensityMap, Point, Rect }
import random
import ./samples { map_of }

// With so few places, points often land on each other and on the edges of cells.
pub type Coordinate = Int where -4 <= it <= 14
pub type Side = Int where 1 <= it <= 17
pub type Few = Int where 1 <= it <= 60

// It starts below zero, so that negative coordinates are tried too.
fn small_region(width: Side, height: Side) -> Rect { Rect(-3, -2, width - 3, height - 2) }

// Some points in one place, which `Burst.points` wraps into the region.
pub data Burst { x: u8, y: u8, size: Few }

pub fn Burst.points(self, region: Rect) -> List<Point> {
  Rect { x0, y0, x1, y1 } = region
  List.filled(@size, Point(x0 + Int(@x) % (x1 - x0), y0 + Int(@y) % (y1 - y0)))
}

pub data Stream { width: Side, height: Side, budget: Few, split_at: Side, bursts: List<Burst> }

pub fn Stream.region(self) -> Rect { small_region(@width, @height) }

pub fn Stream.points(self) -> List<Point> { @bursts.flat_map(burst => burst.points(@region())) }

pub fn Stream.empty_map(self) -> DensityMap { DensityMap(@region(), @budget, @split_at) }

pub fn Stream.full_map(self) -> DensityMap { map_of(@region(), @points(), @budget, @split_at) }

type Which = Int where 0 <= it < 3
pub type Step = add(Burst) | take_in(Which) | reload
type Steps = List<(Which, Step)> where it.size <= 16

// What's done to three maps of one region, each of which has its own budget and starting threshold.
pub data History { width: Side, height: Side, settings: [(Few, Side); 3], steps: Steps }

pub fn History.region(self) -> Rect { small_region(@width, @height) }

pub fn History.empty_maps(self) -> List<DensityMap> {
  @settings.map(((budget, split_at)) => DensityMap(@region(), budget, split_at))
}

type Bits = Int where 0 <= it <= 63
type Budget = Int where 1 <= it <= 300

// A region of any size in any place, with crowds of every scale.
pub data WideStream {
  width_bits: Bits,
  height_bits: Bits,
  budget: Budget,
  split_at: Side,
  seed: u32,
}

pub fn WideStream.region(self) -> Rect {
  var rng = random.new(@seed)
  (x0, x1) = any_span(edit rng, @width_bits)
  (y0, y1) = any_span(edit rng, @height_bits)
  Rect(x0, y0, x1, y1)
}

fn any_span(edit rng: random.Rng, bits: Bits) -> (Int, Int) {
  longest = max(Int.max_value() >> (63 - bits), 1)
  length = if rng.below(4) == 0 { longest } else { longest - rng.below(longest / 2 + 1) }
  last = Int.max_value() - length
  start = [Int.min_value(), -length / 2, rng.below(last + 1), last][rng.below(4)]
  (start, start + length)
}

pub fn WideStream.points(self) -> List<Point> {
  Rect { x0, y0, x1, y1 } = @region()
  var rng = random.new(@seed), points = List<Point>()
  for _ in 0..=rng.below(12) {
    scale = [0, rng.below(8), rng.below(64), 63][rng.below(4)]
    (width, height) = (max((x1 - x0) >> scale, 1), max((y1 - y0) >> scale, 1))
    (x, y) = (x0 + rng.below(x1 - x0 - width + 1), y0 + rng.below(y1 - y0 - height + 1))
    for _ in 0..=rng.below(200) {
      points.push(Point(x + rng.below(width), y + rng.below(height)))
    }
  }

  points + [Point(x0, y0), Point(x1 - 1, y1 - 1)]
}

pub fn WideStream.full_map(self) -> DensityMap { map_of(@region(), @points(), @budget, @split_at) }
