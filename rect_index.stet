// Finds which of many rectangles overlap another, without trying them all.

import ./geometry { Rect, around, overlaps }

// A leaf has a few rectangles, and any other node has two halves.
pub type RectIndex { box: Rect, rects: List<Rect> = [], halves: List<RectIndex> = [] }

const leaf_size = 16

pub fn RectIndex.new(rects: [Rect]) -> RectIndex {
  if rects.is_empty() { RectIndex { box: Rect(0, 0, 0, 0) } } else { divided(rects, by_x: true) }
}

// Halves the rectangles by x and by y in turn.
fn divided(take rects: List<Rect>, by_x: Bool) -> RectIndex {
  proved require not rects.is_empty()
  claim terminates
  decreases rects.size

  box = around(rects)
  if rects.size <= leaf_size { return RectIndex { box, rects } }
  rects.sort_by_int(rect => if by_x { rect.x0 } else { rect.y0 })
  middle = rects.size / 2
  RectIndex {
    box,
    halves: [divided(copy rects[..middle], not by_x), divided(copy rects[middle..], not by_x)],
  }
}

pub fn RectIndex.overlapping(self, view: Rect) -> List<Rect> {
  var found = List<Rect>()
  @collect(view, edit found)
  found
}

fn RectIndex.collect(self, view: Rect, edit found: List<Rect>) {
  if not overlaps(view, @box) { return }
  for rect in @rects {
    if overlaps(view, rect) { found.push(rect) }
  }

  for half in @halves { half.collect(view, edit found) }
}
