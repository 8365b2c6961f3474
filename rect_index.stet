// Finds which of many rectangles overlap another, without trying them all.

import ./geometry { Rect, around, cuts, encloses, overlaps }

// A leaf has a few rectangles, and any other node has two halves.
pub type RectIndex { box: Rect, rects: List<Rect> = [], halves: List<RectIndex> = [] }
  claim every rect in @rects { encloses(@box, rect) }
  claim every half in @halves { encloses(@box, half.box) }

pub spec fn holds(index: RectIndex, rect: Rect) -> Bool {
  claim if result { encloses(index.box, rect) }

  index.rects.has(rect) or any half in index.halves { holds(half, rect) }
}

const leaf_size = 16

pub fn RectIndex.new(rects: [Rect]) -> RectIndex {
  claim every rect: Rect { holds(result, rect) == rects.has(rect) }

  if rects.is_empty() { RectIndex { box: Rect(0, 0, 0, 0) } } else { divided(rects, by_x: true) }
}

// Halves the rectangles by x and by y in turn.
fn divided(take rects: List<Rect>, by_x: Bool) -> RectIndex {
  proved require not rects.is_empty()
  claim every rect: Rect { holds(result, rect) == (old rects).has(rect) }
  claim terminates
  decreases rects.size

  if rects.size <= leaf_size { return RectIndex { box: around(rects), rects } }
  rects.sort_by_int(rect => if by_x { rect.x0 } else { rect.y0 })
  middle = rects.size / 2
  low = divided(copy rects[..middle], not by_x)
  high = divided(copy rects[middle..], not by_x)
  RectIndex { box: around([low.box, high.box]), halves: [low, high] }
}

pub fn RectIndex.overlapping(self, view: Rect) -> List<Rect> {
  claim every rect: Rect {
    result.has(rect) == (holds(self, rect) and overlaps(view, rect))
  }

  var found = List<Rect>()
  @collect(view, edit found)
  found
}

fn RectIndex.collect(self, view: Rect, edit found: List<Rect>) {
  claim every rect: Rect {
    found.has(rect) == ((old found).has(rect) or (holds(self, rect) and overlaps(view, rect)))
  }

  if not overlaps(view, @box) { return }
  for rect in @rects {
    if overlaps(view, rect) { found.push(rect) }
  }

  for half in @halves { half.collect(view, edit found) }
}

pub spec fn cuts_none(view: Rect, index: RectIndex) -> Bool {
  every rect: Rect {
    if holds(index, rect) { not cuts(view, rect) }
  }
}

// Whether `after` is around `before`, and inside each rectangle around `before` that cuts none.
spec fn is_needed_growth(after: Rect, before: Rect, index: RectIndex) -> Bool {
  encloses(after, before) and every other: Rect {
    if encloses(other, before) and cuts_none(other, index) { encloses(other, after) }
  }
}

// The smallest rectangle around `view` that cuts none of the indexed ones.
pub fn RectIndex.grown(self, view: Rect) -> Rect {
  claim cuts_none(result, self) and is_needed_growth(result, view, self)

  var box = view
  loop {
    wider = @widened(box)
    if wider == box { return box }
    box = wider
  }
}

// Takes in each rectangle that the view cuts, which may leave it cutting one that it has passed.
fn RectIndex.widened(self, view: Rect) -> Rect {
  claim is_needed_growth(result, view, self)
  claim if result == view { cuts_none(view, self) }

  if not cuts(view, @box) { return view }
  var box = view
  for rect in @rects {
    if cuts(box, rect) { box = around([box, rect]) }
  }

  for half in @halves { box = half.widened(box) }
  box
}
