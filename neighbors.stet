// Groups rectangles that share a stretch of edge.

import graph { UnionFind }
import ./geometry { Rect }

// A side of the rectangle at the index `owner`. It lies on `line`, from `start` up to `end`.
data Side { line: Int, start: Int, end: Int, owner: u32 }

// Neighbors, and their neighbors in turn, make a group. No two of the rectangles may overlap.
pub fn groups(rects: [Rect]) -> List<List<Rect>> {
  claim every group in result {
    every rect in group { rects.has(rect) }
  }

  var lefts = List<Side>(), rights = List<Side>(), tops = List<Side>(), bottoms = List<Side>()
  for at, rect in rects {
    Rect { x0, y0, x1, y1 } = rect
    owner = u32.of(at) else panic("a UnionFind can't group more than 2^32 rectangles")
    lefts.push(Side { line: x0, start: y0, end: y1, owner })
    rights.push(Side { line: x1, start: y0, end: y1, owner })
    tops.push(Side { line: y0, start: x0, end: x1, owner })
    bottoms.push(Side { line: y1, start: x0, end: x1, owner })
  }

  var sets = UnionFind()
  link_facing(lefts, rights, edit sets)
  link_facing(tops, bottoms, edit sets)

  var members = Map<Int, List<Rect>>()
  for at, rect in rects {
    invariant every _, group in members {
      every member in group { rects.has(member) }
    }

    members.get_or_insert(sets.find(at), []).push(rect)
  }

  members.values()
}

// Links the owners of sides that share a stretch. No two sides in one list do, so it's enough to go
// through both lists once, in order.
fn link_facing(take sides: List<Side>, take facing: List<Side>, edit sets: UnionFind) {
  sides.sort_by(side => (side.line, side.start))
  facing.sort_by(side => (side.line, side.start))

  var i = 0, j = 0
  while i < sides.size and j < facing.size {
    decreases sides.size - i + facing.size - j

    (a, b) = (sides[i], facing[j])
    if a.line == b.line and max(a.start, b.start) < min(a.end, b.end) {
      _ = sets.union(a.owner, b.owner)
    }

    if (a.line, a.end) < (b.line, b.end) { i += 1 } else { j += 1 }
  }
}
