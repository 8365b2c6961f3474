// The tests' own geometry, so that a slip in the package's can't hide itself.

import densitymap { Point, Rect }

pub fn is_in(point: Point, rect: Rect) -> Bool {
  point.x >= rect.x0 and point.x < rect.x1 and point.y >= rect.y0 and point.y < rect.y1
}

pub fn area(rect: Rect) -> i128 { i128(rect.x1 - rect.x0) * (rect.y1 - rect.y0) }
