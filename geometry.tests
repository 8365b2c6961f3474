test "a rectangle has its low edges and not its high ones" {
  rect = Rect(-1, 2, 3, 4)
  expect rect.has(Point(-1, 2)) and rect.has(Point(2, 3))
  expect not rect.has(each(Point(3, 3), Point(2, 4), Point(-2, 2), Point(0, 1)))
}

test "rectangles that only touch, or are empty, don't overlap" {
  rect = Rect(0, 0, 4, 4)
  expect overlaps(rect, Rect(3, 3, 9, 9))
  expect not overlaps(rect, each(Rect(4, 0, 8, 4), Rect(2, 0, 2, 4), Rect(3, 3, 1, 1)))
}

test "an odd side gives its extra unit to the high quarters" {
  expect [0, 1, 2, 3].map(quadrant => quarter(Rect(-3, 0, 2, 4), quadrant))
    == [Rect(-3, 0, -1, 2), Rect(-1, 0, 2, 2), Rect(-3, 2, -1, 4), Rect(-1, 2, 2, 4)]
}

test "the largest tile is measured and divided with no overflow" {
  most = Int.max_value()
  tile = Rect(0, 0, most, most)
  expect area(tile) == i128(most) * most
  expect quarter(tile, 3) == Rect(most / 2, most / 2, most, most)
  expect not is_measurable(Rect(-1, 0, most, 1))
}

expect is_divisible(Rect(0, 0, 1, 2)) and not is_divisible(Rect(5, 5, 6, 6))
expect around([Rect(0, 0, 1, 1), Rect(3, -2, 4, 0), Rect(-1, 2, 0, 5)]) == Rect(-1, -2, 4, 5)
