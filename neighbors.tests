const square = Rect(0, 0, 4, 4)

expect groups([]).is_empty()

test "rectangles that share a stretch of any edge are neighbors, whatever their sizes" {
  other = each(Rect(-1, 1, 0, 2), Rect(4, 3, 9, 9), Rect(-9, -9, 9, 0), Rect(0, 4, 4, 8))
  expect groups([square, other]) == [[square, other]]
}

test "rectangles that meet at a corner, or have a gap between them, aren't neighbors" {
  other = each(Rect(4, 4, 5, 5), Rect(4, -1, 5, 0), Rect(5, 0, 9, 4), Rect(0, 5, 4, 9))
  expect groups([square, other]) == [[square], [other]]
}

test "neighbors of neighbors are in the group" {
  (first, second, beyond) = (Rect(4, 0, 5, 1), Rect(4, 2, 5, 3), Rect(5, 2, 6, 9))
  expect groups([beyond, first, second]) == [[beyond, second], [first]]
  expect groups([beyond, first, second, square]) == [[beyond, first, second, square]]
}
