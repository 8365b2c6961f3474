// Maps and streams of points, for the other tests in this folder.

import densitymap { DensityMap, Point, Rect }

// With so few places, points often land on each other and on the edges of cells.
pub type Coordinate = Int where -4 <= it <= 14
pub type Side = Int where 1 <= it <= 17
pub type Few = Int where 1 <= it <= 60

// Some points in one place, which `Stream.points` wraps into the region.
pub data Burst { x: u8, y: u8, size: Few }
pub data Stream { width: Side, height: Side, budget: Few, split_at: Side, bursts: List<Burst> }

pub fn Stream.region(self) -> Rect { Rect(-3, -2, @width - 3, @height - 2) }

pub fn Stream.points(self) -> List<Point> {
  @bursts.flat_map(
    burst => List.filled(burst.size, Point(Int(burst.x) % @width - 3, Int(burst.y) % @height - 2))
  )
}

pub fn Stream.empty_map(self) -> DensityMap { DensityMap(@region(), @budget, @split_at) }

pub fn Stream.full_map(self) -> DensityMap {
  var map = @empty_map()
  for point in @points() { map.add(point) }
  map
}

pub fn is_in(point: Point, rect: Rect) -> Bool {
  point.x >= rect.x0 and point.x < rect.x1 and point.y >= rect.y0 and point.y < rect.y1
}

pub fn area(rect: Rect) -> Int { (rect.x1 - rect.x0) * (rect.y1 - rect.y0) }

// The root holds 2 points, its first quarter holds 2, and the unit cell at (1, 1) holds 3.
pub fn seven_in_one_place() -> DensityMap {
  var map = DensityMap(Rect(0, 0, 4, 4), node_budget: 100, split_at: 2)
  for _ in 0..7 { map.add(Point(1, 1)) }
  map
}
