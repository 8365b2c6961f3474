// Points and rectangles on a grid of whole numbers.

pub data Point { x: Int, y: Int }

// The points with x0 <= x < x1 and y0 <= y < y1. It's empty if x1 <= x0 or y1 <= y0.
pub data Rect { x0: Int, y0: Int, x1: Int, y1: Int }

pub fn Point.new(x: Int, y: Int) -> Point { Point { x, y } }

pub fn Rect.new(x0: Int, y0: Int, x1: Int, y1: Int) -> Rect { Rect { x0, y0, x1, y1 } }

pub Point is Shown {
  fn text(self) -> Text { "({@x}, {@y})" }
}

pub Rect is Shown {
  fn text(self) -> Text { "{@x0}..{@x1} x {@y0}..{@y1}" }
}

pub fn Rect.has(self, point: Point) -> Bool { @x0 <= point.x < @x1 and @y0 <= point.y < @y1 }

pub fn Rect.is_empty(self) -> Bool { @x1 <= @x0 or @y1 <= @y0 }

// Whether no edge of `inner` is outside `outer`.
pub fn encloses(outer: Rect, inner: Rect) -> Bool {
  outer.x0 <= inner.x0 and inner.x1 <= outer.x1 and outer.y0 <= inner.y0 and inner.y1 <= outer.y1
}

// Whether some point is in both.
pub fn overlaps(a: Rect, b: Rect) -> Bool {
  max(a.x0, b.x0) < min(a.x1, b.x1) and max(a.y0, b.y0) < min(a.y1, b.y1)
}

// Whether `view` has some of `rect`, but not all of it.
pub fn cuts(view: Rect, rect: Rect) -> Bool { overlaps(view, rect) and not encloses(view, rect) }

// The code and its claims both use `encloses` and `overlaps`, so these say what they mean in
// points.
pub proof fn enclosing_has_every_point(outer: Rect, inner: Rect, point: Point) {
  require inner.has(point)
  claim if encloses(outer, inner) { outer.has(point) }
  claim if outer.has(Point(inner.x0, inner.y0)) and outer.has(Point(inner.x1 - 1, inner.y1 - 1)) {
    encloses(outer, inner)
  }
}

pub proof fn overlapping_shares_a_point(a: Rect, b: Rect, point: Point) {
  spec corner = Point(max(a.x0, b.x0), max(a.y0, b.y0))
  claim if overlaps(a, b) { a.has(corner) and b.has(corner) }
  claim if a.has(point) and b.has(point) { overlaps(a, b) }
}

// Whether no two of the items' rectangles overlap.
pub spec fn are_apart<T: Exact>(items: [T], rect_of: fn(T) -> Rect) -> Bool {
  every i in 0..items.size {
    every j in 0..items.size { i == j or not overlaps(rect_of(items[i]), rect_of(items[j])) }
  }
}

// Whether each side of a box is in line with that side of one of the rectangles.
pub spec fn has_sides_from(box: Rect, rects: [Rect]) -> Bool {
  (any rect in rects { rect.x0 == box.x0 })
    and (any rect in rects { rect.y0 == box.y0 })
    and (any rect in rects { rect.x1 == box.x1 })
    and (any rect in rects { rect.y1 == box.y1 })
}

// The smallest rectangle that encloses them all.
pub fn around(rects: [Rect]) -> Rect {
  proved require not rects.is_empty()
  claim every rect in rects { encloses(result, rect) }
  claim has_sides_from(result, rects)
  claim every other: Rect {
    if every rect in rects { encloses(other, rect) } { encloses(other, result) }
  }

  var box = rects[0]
  for rect in rects {
    box = Rect(
      min(box.x0, rect.x0),
      min(box.y0, rect.y0),
      max(box.x1, rect.x1),
      max(box.y1, rect.y1),
    )
  }

  box
}

// Whether the width and the height are Ints, and aren't negative.
pub fn is_measurable(rect: Rect) -> Bool {
  0 <= i128(rect.x1) - rect.x0 <= Int.max_value()
    and 0 <= i128(rect.y1) - rect.y0 <= Int.max_value()
}

// A rectangle that can be measured and divided with no overflow.
pub type Tile = Rect where is_measurable(it)

pub fn area(tile: Tile) -> i128 { i128(tile.x1 - tile.x0) * (tile.y1 - tile.y0) }

// Whether its quarters would be smaller than it is.
pub fn is_divisible(tile: Tile) -> Bool {
  claim if not tile.is_empty() { result == (area(tile) > 1) }

  tile.x1 - tile.x0 > 1 or tile.y1 - tile.y0 > 1
}

// How many sizes a side has as it's halved down to one unit. A side of 1024 has 11.
pub spec fn levels(side: Int) -> Int {
  claim result >= 1
  decreases max(side, 0)

  if side <= 1 { 1 } else { 1 + levels((side + 1) / 2) }
}

pub fn count_levels(tile: Tile) -> Int {
  claim result == levels(longer_side(tile))

  var side = max(tile.x1 - tile.x0, tile.y1 - tile.y0), count = 1
  while side > 1 {
    side -= side / 2
    count += 1
  }

  count
}

pub spec fn longer_side(rect: Rect) -> Int { max(rect.x1 - rect.x0, rect.y1 - rect.y0) }

// Quadrants 1 and 3 have the larger x, and 2 and 3 the larger y.
pub type Quadrant = Int where 0 <= it < 4

fn middle(tile: Tile) -> Point {
  Point(tile.x0 + (tile.x1 - tile.x0) / 2, tile.y0 + (tile.y1 - tile.y0) / 2)
}

// A tile that's one unit wide or high has two empty quarters.
pub fn quarter(tile: Tile, quadrant: Quadrant) -> Tile {
  claim encloses(tile, result)

  Point { x, y } = middle(tile)
  (x0, x1) = if quadrant % 2 == 0 { (tile.x0, x) } else { (x, tile.x1) }
  (y0, y1) = if quadrant < 2 { (tile.y0, y) } else { (y, tile.y1) }
  Rect { x0, y0, x1, y1 }
}

pub fn quadrant_of(tile: Tile, point: Point) -> Quadrant {
  // Each of a tile's points is in that quarter, and in no other.
  claim if tile.has(point) {
    every quadrant in 0..4 { quarter(tile, quadrant).has(point) == (quadrant == result) }
  }

  Point { x, y } = middle(tile)
  Int(point.x >= x) + 2 * Int(point.y >= y)
}
