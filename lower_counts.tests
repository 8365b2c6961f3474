import random
import ./geometry { Point }

test "each rectangle gets the lower count that `bounds` gives it, once" (seed: u32) {
  var rng = random.new(seed), root = Node(Rect(0, 0, 13, 10))
  for _ in 0..200 {
    _ = root.add(Point(rng.below(13), rng.below(10)), 2, has_room: true)
  }

  // Some of the rectangles are the same, some are empty, and some reach the ends of Int.
  edges = [Int.min_value(), 0, rng.below(13), rng.below(13), rng.below(13), Int.max_value()]
  rects = List.filled_by(rng.below(200), _ => {
    Rect(edges[rng.below(6)], edges[rng.below(6)], edges[rng.below(6)], edges[rng.below(6)])
  })

  counted = of_all(root, rects)
  expected = Set.of(rects.map(rect => (rect, root.bounds(rect).lower)))
  expect counted.size == expected.size and Set.of(counted) == expected
}
