import random

fn any_rect(edit rng: random.Rng) -> Rect {
  (x, y) = (rng.below(40) - 20, rng.below(40) - 20)
  Rect(x, y, x + rng.below(12), y + rng.below(12))
}

test "an index finds each rectangle that overlaps the view, and no other" (seed: u32) {
  var rng = random.new(seed)
  for size in [0, 1, leaf_size, leaf_size + 1, 200] {
    rects = List.filled_by(size, _ => any_rect(edit rng))
    view = any_rect(edit rng)
    (found, expected) =
      (RectIndex(rects).overlapping(view), rects.filter(rect => overlaps(view, rect)))
    expect found.size == expected.size and Set.of(found) == Set.of(expected)
  }
}
