import densitymap { Bounds, Point, Rect }
import ./helpers/plain_geometry { is_in }
import ./helpers/samples { map_of, reloaded, repeated, seven_in_one_place, square }
import ./helpers/streams { Coordinate, History, Stream }

test "the true count is within the bounds, after each point" (
  stream: Stream,
  xs: [Coordinate; 2],
  ys: [Coordinate; 2],
) {
  rect = Rect(min(xs[0], xs[1]), min(ys[0], ys[1]), max(xs[0], xs[1]), max(ys[0], ys[1]))
  var map = stream.empty_map(), inside = 0
  for point in stream.points() {
    map.add(point)
    if is_in(point, rect) { inside += 1 }
    bounds = map.bounds(rect)
    expect bounds.lower <= inside <= bounds.upper
  }
}

test "the true count is within the bounds, whatever is done to the maps" (
  history: History,
  xs: [Coordinate; 2],
  ys: [Coordinate; 2],
) {
  rect = Rect(min(xs[0], xs[1]), min(ys[0], ys[1]), max(xs[0], xs[1]), max(ys[0], ys[1]))
  var maps = history.empty_maps(), accepted = List.filled(maps.size, List<Point>())
  for (at, step) in history.steps {
    match step {
      :add(burst) => for point in burst.points(history.region()) {
        maps[at].add(point)
        accepted[at].push(point)
      }
      :take_in(other) => {
        maps[at].merge(maps[other])
        accepted[at] = accepted[at] + accepted[other]
      }
      :reload => maps[at] = reloaded(maps[at])
    }

    (bounds, cells) = (maps[at].bounds(rect), maps[at].cells())
    expect bounds.lower <= accepted[at].count(point => is_in(point, rect)) <= bounds.upper
    expect cells.sum(cell => cell.count) == accepted[at].size
    expect cells.size <= history.settings[at].0
  }
}

test "points that stayed with a parent are only in the upper bound" {
  map = seven_in_one_place()
  expect map.bounds(Rect(0, 0, 2, 2)) == Bounds { lower: 5, upper: 7 }
  expect map.bounds(Rect(1, 1, 3, 3)) == Bounds { lower: 3, upper: 7 }
  expect map.bounds(Rect(0, 0, 1, 4)) == Bounds { lower: 0, upper: 4 }
  expect map.bounds(Rect(2, 0, 4, 4)) == Bounds { lower: 0, upper: 2 }
}

test "a rectangle around the region has exactly the total" {
  everything = Rect(Int.min_value(), Int.min_value(), Int.max_value(), Int.max_value())
  expect seven_in_one_place().bounds(each(Rect(0, 0, 4, 4), everything))
    == Bounds { lower: 7, upper: 7 }
}

test "a rectangle that's outside, empty or inside out has nothing" {
  rect = each(Rect(4, 0, 9, 4), Rect(1, 0, 1, 4), Rect(4, 4, 0, 0))
  expect seven_in_one_place().bounds(rect) == Bounds { lower: 0, upper: 0 }
}

test "the largest region is refined down to a single point" {
  most = Int.max_value()
  map = map_of(square(most), repeated(100, [(most - 1, most - 1)]), node_budget: most, split_at: 1)
  expect map.bounds(Rect(most - 1, most - 1, most, most)) == Bounds { lower: 100 - 63, upper: 100 }
}
