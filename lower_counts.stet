// Finds the lower counts of many rectangles at once. Those that are nearly the same share their way
// down the tree, where `bounds` would go through the cells along their edges again for each.

import ./geometry { Rect, around, encloses, has_sides_from, overlaps }
import ./quadtree { Node, count_enclosed, whole_families }

// What's been counted for some rectangles, and the families that they may still differ on.
type Progress { shared: Int, open: List<read Node> }

spec fn final_count(progress: Progress, rect: Rect) -> Int {
  progress.shared + progress.open.sum(node => count_enclosed(node, rect))
}

spec fn most(progress: Progress) -> Int { progress.shared + progress.open.sum(node => node.weight) }

// Gives each different rectangle once, with its lower count.
pub fn of_all(root: Node, rects: [Rect]) -> List<(Rect, Int)> {
  claim every (rect, count) in result { rects.has(rect) and count == count_enclosed(root, rect) }
  claim every rect in rects {
    any counted in result { counted.0 == rect }
  }

  finish(rects, Progress { shared: 0, open: [root] })
}

fn finish(rects: [Rect], before: Progress) -> List<(Rect, Int)> {
  proved require before.shared >= 0, most(before) <= Int.max_value()
  claim every (rect, count) in result { rects.has(rect) and count == final_count(before, rect) }
  claim every rect in rects {
    any counted in result { counted.0 == rect }
  }

  claim terminates
  decreases rects.size

  if rects.is_empty() { return [] }
  (inner, outer) = (common_part(rects), around(rects))
  var progress = Progress { shared: before.shared, open: [] }
  for at, node in before.open {
    invariant progress.shared >= 0 and (inner != outer or progress.open.is_empty())
    invariant most(progress) <= before.shared + before.open[..at].sum(done => done.weight)
    invariant every rect in rects {
      final_count(progress, rect)
        == before.shared + before.open[..at].sum(done => count_enclosed(done, rect))
    }

    progress.take_in(node, inner, outer)
  }

  if inner == outer { return [(outer, progress.shared)] }

  // They're parted on the side where they differ most.
  spreads = margins(outer, inner)
  side = spreads.find_max_by(spread => spread) else panic("a rectangle has four sides")
  near = rects.filter(rect => margins(outer, rect)[side] <= spreads[side] / 2)
  far = rects.filter(rect => margins(outer, rect)[side] > spreads[side] / 2)

  // allow(deep-input): each level halves one of the four spreads, so there are at most 256.
  finish(near, progress) + finish(far, progress)
}

// Counts as much of a family as is the same for every rectangle between `inner` and `outer`.
fn Progress.take_in(edit self, node: Node, inner: Rect, outer: Rect) {
  from node
  proved require @shared >= 0, most(self) + node.weight <= Int.max_value()
  claim @shared >= 0 and most(self) <= most(old self) + node.weight
  claim every rect: Rect {
    if encloses(outer, rect) and encloses(rect, inner) {
      final_count(self, rect) == final_count(old self, rect) + count_enclosed(node, rect)
    }
  }

  claim if inner == outer { @open.size == old @open.size }

  prove every rect: Rect {
    if node.weight == 0 or not overlaps(rect, node.tile) {
      count_enclosed(node, rect) == 0
    } else if encloses(rect, node.tile) {
      count_enclosed(node, rect) == node.weight
    }
  } by {
    whole_families(node, rect)
  }

  if node.weight == 0 or not overlaps(outer, node.tile) { return }
  if encloses(inner, node.tile) {
    @shared += node.weight
  } else if encloses(outer, node.tile) {
    @open.push(node)
  } else {
    for at, child in node.children {
      invariant most(self) <= most(old self) + node.children[..at].sum(done => done.weight)
      invariant every rect: Rect {
        if encloses(outer, rect) and encloses(rect, inner) {
          final_count(self, rect)
            == final_count(old self, rect)
              + node.children[..at].sum(done => count_enclosed(done, rect))
        }
      }

      @take_in(child, inner, outer)
    }
  }
}

// Its corners are swapped if they have no point in common.
fn common_part(rects: [Rect]) -> Rect {
  proved require not rects.is_empty()
  claim every rect in rects { encloses(rect, result) }
  claim has_sides_from(result, rects)

  var part = rects[0]
  for rect in rects {
    part = Rect(
      max(part.x0, rect.x0),
      max(part.y0, rect.y0),
      min(part.x1, rect.x1),
      min(part.y1, rect.y1),
    )
  }

  part
}

// How far each side of a rectangle is inside that of `outer`.
fn margins(outer: Rect, rect: Rect) -> [i128; 4] {
  [
    i128(rect.x0) - outer.x0,
    i128(rect.y0) - outer.y0,
    i128(outer.x1) - rect.x1,
    i128(outer.y1) - rect.y1,
  ]
}
