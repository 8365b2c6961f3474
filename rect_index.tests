import random

fn any_rect(edit rng: random.Rng) -> Rect {
  (x, y) = (rng.below(40) - 20, rng.below(40) - 20)
  Rect(x, y, x + rng.below(12), y + rng.below(12))
}

test "an index finds each rectangle that overlaps the view, and no other" (seed: u32) {
  var rng = random.new(seed)
  for size in [0, 1, leaf_size, leaf_size + 1, 200] {
    rects = List.filled_by(size, _ => any_rect(edit rng))
    view = any_rect(edit rng)
    (found, expected) =
      (RectIndex(rects).overlapping(view), rects.filter(rect => overlaps(view, rect)))
    expect found.size == expected.size and Set.of(found) == Set.of(expected)
  }
}

test "a view grows over each rectangle that it comes to cut, and none that it only touches" {
  index = RectIndex([Rect(8, 0, 9, 9), Rect(-4, 3, 1, 8), Rect(2, 2, 8, 4)])
  expect index.grown(Rect(0, 0, 3, 3)) == Rect(-4, 0, 8, 8)
  expect index.grown(Rect(0, 0, 3, 2)) == Rect(0, 0, 3, 2)
}
