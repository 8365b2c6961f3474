// Finds the lower counts of many rectangles at once. Those that are nearly the same share their way
// down the tree, where `bounds` would go through the cells along their edges again for each.

import ./geometry { Rect, around, encloses, has_sides_from, overlaps }
import ./quadtree { Node, count_enclosed, whole_families }

// A count that's partly done for some rectangles. They all have the `shared` points, and may still
// differ on the `undecided` families.
type PartialCount { shared: Int, undecided: List<read Node> }

spec fn final_count(partial: PartialCount, rect: Rect) -> Int {
  partial.shared + partial.undecided.sum(node => count_enclosed(node, rect))
}

// No count can end up higher than this, which is how the sums are proved not to overflow.
spec fn highest_count(partial: PartialCount) -> Int {
  partial.shared + partial.undecided.sum(node => node.weight)
}

// Gives each different rectangle once, with its lower count.
pub fn of_all(root: Node, rects: [Rect]) -> List<(Rect, Int)> {
  claim every (rect, count) in result { rects.has(rect) and count == count_enclosed(root, rect) }
  claim every rect in rects {
    any counted in result { counted.0 == rect }
  }

  count_each(rects, PartialCount { shared: 0, undecided: [root] })
}

// Counts what the rectangles share, and then carries on for each of two parts, until those in a
// part are all the same.
fn count_each(rects: [Rect], before: PartialCount) -> List<(Rect, Int)> {
  proved require before.shared >= 0, highest_count(before) <= Int.max_value()
  claim every (rect, count) in result { rects.has(rect) and count == final_count(before, rect) }
  claim every rect in rects {
    any counted in result { counted.0 == rect }
  }

  claim terminates
  decreases rects.size

  if rects.is_empty() { return [] }
  (inner, outer) = (common_part(rects), around(rects))
  partial = before.narrowed(inner, outer)
  if inner == outer { return [(outer, partial.shared)] }

  (near, far) = divided(rects, inner, outer)

  // allow(deep-input): each level halves one of the four spreads, so there are at most 256.
  count_each(near, partial) + count_each(far, partial)
}

// Divides the rectangles in two, by the side where they differ most.
fn divided(rects: [Rect], inner: Rect, outer: Rect) -> (List<Rect>, List<Rect>) {
  proved require inner != outer, encloses(outer, inner)
  proved require has_sides_from(inner, rects), has_sides_from(outer, rects)
  claim result.0.size < rects.size and result.1.size < rects.size
  claim every rect: Rect {
    rects.has(rect) == (result.0.has(rect) or result.1.has(rect))
  }

  spreads = margins(outer, inner)
  side = spreads.find_max_by(spread => spread) else panic("a rectangle has four sides")
  near = rects.filter(rect => margins(outer, rect)[side] <= spreads[side] / 2)
  far = rects.filter(rect => margins(outer, rect)[side] > spreads[side] / 2)
  (near, far)
}

spec fn is_between(rect: Rect, inner: Rect, outer: Rect) -> Bool {
  encloses(outer, rect) and encloses(rect, inner)
}

// Decides all that's the same for every rectangle between `inner` and `outer`.
fn PartialCount.narrowed(self, inner: Rect, outer: Rect) -> PartialCount {
  proved require @shared >= 0, highest_count(self) <= Int.max_value()
  claim result.shared >= 0 and highest_count(result) <= highest_count(self)
  claim if inner == outer { result.undecided.is_empty() }
  claim every rect: Rect {
    if is_between(rect, inner, outer) { final_count(result, rect) == final_count(self, rect) }
  }

  var partial = PartialCount { shared: @shared, undecided: [] }
  for at, node in @undecided {
    invariant highest_count(partial) <= @shared + @undecided[..at].sum(done => done.weight)

    partial.take_in(node, inner, outer)
  }

  partial
}

// Counts as much of a family as is the same for every rectangle between `inner` and `outer`.
fn PartialCount.take_in(edit self, node: Node, inner: Rect, outer: Rect) {
  from node
  proved require @shared >= 0, highest_count(self) + node.weight <= Int.max_value()
  claim @shared >= 0 and highest_count(self) <= highest_count(old self) + node.weight
  claim every rect: Rect {
    if is_between(rect, inner, outer) {
      final_count(self, rect) == final_count(old self, rect) + count_enclosed(node, rect)
    }
  }

  claim if inner == outer { @undecided.size == old @undecided.size }

  prove every rect: Rect {
    if node.weight == 0 or not overlaps(rect, node.tile) {
      count_enclosed(node, rect) == 0
    } else if encloses(rect, node.tile) {
      count_enclosed(node, rect) == node.weight
    }
  } by {
    whole_families(node, rect)
  }

  if node.weight == 0 or not overlaps(outer, node.tile) { return }
  if encloses(inner, node.tile) {
    @shared += node.weight
  } else if encloses(outer, node.tile) {
    @undecided.push(node)
  } else {
    for at, child in node.children {
      invariant highest_count(self)
        <= highest_count(old self) + node.children[..at].sum(done => done.weight)
      invariant every rect: Rect {
        if is_between(rect, inner, outer) {
          final_count(self, rect)
            == final_count(old self, rect)
              + node.children[..at].sum(done => count_enclosed(done, rect))
        }
      }

      @take_in(child, inner, outer)
    }
  }
}

// Its corners may be swapped if they have no point in common. That's safe, since it's only ever
// compared one side at a time. It then encloses no tile, which is right, as no tile is in them all.
fn common_part(rects: [Rect]) -> Rect {
  proved require not rects.is_empty()
  claim every rect in rects { encloses(rect, result) }
  claim has_sides_from(result, rects)
  claim every tile: Rect {
    encloses(result, tile) == every rect in rects { encloses(rect, tile) }
  }

  var part = rects[0]
  for rect in rects {
    part = Rect(
      max(part.x0, rect.x0),
      max(part.y0, rect.y0),
      min(part.x1, rect.x1),
      min(part.y1, rect.y1),
    )
  }

  part
}

// How far each side of a rectangle is inside that of `outer`.
fn margins(outer: Rect, rect: Rect) -> [i128; 4] {
  [
    i128(rect.x0) - outer.x0,
    i128(rect.y0) - outer.y0,
    i128(outer.x1) - rect.x1,
    i128(outer.y1) - rect.y1,
  ]
}
