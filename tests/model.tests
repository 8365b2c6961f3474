// Compares the map with a slow version that has no tree, and no running totals.

import densitymap { Cell, DensityMap, Point, Rect }
import ./helpers/plain_geometry { area, is_in }
import ./helpers/samples { map_of, reloaded }
import ./helpers/streams { Few, History, Side, Stream, WideStream }

// A path has a letter for each quarter on the way down, so a family's paths share a prefix.
data PlainCell { path: Text, rect: Rect, count: Int = 0 }
data PlainMap { cells: List<PlainCell>, budget: Int, threshold: Int }

fn PlainMap.family(self, path: Str) -> List<PlainCell> {
  @cells.filter(cell => cell.path.starts_with(path))
}

fn PlainMap.weight(self, path: Str) -> Int { @family(path).sum(cell => cell.count) }

fn PlainMap.add(edit self, point: Point) {
  // Cells come after their parents, so the last that has the point is the smallest.
  at = @cells.find_last_where(cell => is_in(point, cell.rect)) else panic("it's in the region")
  @cells[at].count += 1
  is_full = @cells[at].count >= @threshold and area(@cells[at].rect) > 1
  has_room = @cells.size + 4 <= @budget
  if is_full and has_room { @cells.append(quarters(@cells[at])) }
  if (is_full and not has_room) or @cells.sum(cell => cell.count) > @threshold * @budget {
    @coarsen()
  }
}

fn quarters(parent: PlainCell) -> List<PlainCell> {
  Rect { x0, y0, x1, y1 } = parent.rect
  x = Int((i128(x0) + x1) >> 1)
  y = Int((i128(y0) + y1) >> 1)
  [
    PlainCell { path: parent.path + "a", rect: Rect(x0, y0, x, y) },
    PlainCell { path: parent.path + "b", rect: Rect(x, y0, x1, y) },
    PlainCell { path: parent.path + "c", rect: Rect(x0, y, x, y1) },
    PlainCell { path: parent.path + "d", rect: Rect(x, y, x1, y1) },
  ]
}

fn PlainMap.coarsen(edit self) {
  @threshold += 1
  var kept = List<PlainCell>()
  for cell in @cells {
    if cell.path != "" and @weight(cell.path[..cell.path.size - 1]) < @threshold { continue }
    weight = @weight(cell.path)
    kept.push(PlainCell { ..cell, count: if weight < @threshold { weight } else { cell.count } })
  }

  @cells = kept
}

fn PlainMap.lower(self, rect: Rect) -> Int {
  @cells.sum(cell => {
    Rect { x0, y0, x1, y1 } = cell.rect
    if x0 >= rect.x0 and y0 >= rect.y0 and x1 <= rect.x1 and y1 <= rect.y1 { cell.count } else { 0 }
  })
}

// Tries each threshold in turn, and builds the cells afresh for it.
fn PlainMap.merged_with(self, other: PlainMap) -> PlainMap {
  both = PlainMap { ..self, cells: @cells + other.cells }
  region = @cells[0].rect
  total = both.lower(region)
  var threshold = @threshold
  while total > threshold * @budget { threshold += 1 }
  loop {
    var cells: List<PlainCell> = [PlainCell { path: "", rect: region, count: total }], at = 0
    while at < cells.size and cells.size <= @budget {
      if cells[at].count >= threshold and area(cells[at].rect) > 1 {
        for quarter in quarters(cells[at]) {
          count = both.lower(quarter.rect)
          cells[at].count -= count
          cells.push(PlainCell { ..quarter, count })
        }
      }

      at += 1
    }

    if cells.size <= @budget { return PlainMap { cells, budget: @budget, threshold } }
    threshold += 1
  }
}

fn PlainMap.listing(self) -> List<Cell> {
  @cells.sorted_by(cell => cell.path).map(cell => Cell {
    rect: cell.rect,
    count: cell.count,
    guaranteed: @weight(cell.path),
    is_split: @family(cell.path).size > 1,
  })
}

fn plain_of(region: Rect, points: [Point], node_budget: Int, split_at: Int) -> PlainMap {
  var plain = PlainMap {
    cells: [PlainCell { path: "", rect: region }],
    budget: node_budget,
    threshold: split_at,
  }

  for point in points { plain.add(point) }
  plain
}

fn expect_agreement(map: DensityMap, plain: PlainMap) {
  expect map.cells() == plain.listing()
  expect map.split_threshold == plain.threshold
}

fn expect_same_as_plain(region: Rect, points: [Point], node_budget: Int, split_at: Int) {
  expect_agreement(
    map_of(region, points, node_budget, split_at),
    plain_of(region, points, node_budget, split_at),
  )
}

test "the cells are those of the plain version" (stream: Stream) {
  expect_same_as_plain(stream.region(), stream.points(), stream.budget, stream.split_at)
}

test "the cells are those of the plain version, in a region of any size" (stream: WideStream) {
  set_time_limit(120s)
  expect_same_as_plain(stream.region(), stream.points(), stream.budget, stream.split_at)
}

test "the cells are those of the plain version, as a large budget fills" {
  set_time_limit(120s)
  parabola = List.filled_by(5000, at => Point(at * 199, at * at / 25))
  expect_same_as_plain(Rect(0, 0, 1_000_000, 1_000_000), parabola, node_budget: 1500, split_at: 1)
}

test "after each point, no crowded cell is left whole and no light family is left split" (
  stream: Stream,
) {
  var map = stream.empty_map()
  for earlier, point in stream.points() {
    map.add(point)
    cells = map.cells()
    expect cells.sum(cell => cell.count) == earlier + 1 and cells.size <= stream.budget
    expect cells.all(cell => cell.count <= map.split_threshold or area(cell.rect) == 1)
    expect cells.all(
      cell => cell.is_split == (cell.guaranteed >= map.split_threshold and area(cell.rect) > 1)
    )
  }
}

test "the cells are those of the plain version, after any mix of adding, merging and reloading" (
  history: History,
) {
  var maps = history.empty_maps()
  var plains =
    history.settings.map(((budget, split_at)) => plain_of(history.region(), [], budget, split_at))
  for (at, step) in history.steps {
    match step {
      :add(burst) => for point in burst.points(history.region()) {
        maps[at].add(point)
        plains[at].add(point)
      }
      :take_in(other) => {
        maps[at].merge(maps[other])
        plains[at] = plains[at].merged_with(plains[other])
      }
      :reload => maps[at] = reloaded(maps[at])
    }

    expect_agreement(maps[at], plains[at])
  }
}

test "the cells are those of the plain version, after a merge in a region of any size" (
  stream: WideStream,
  budget: Few,
  split_at: Side,
) {
  set_time_limit(120s)
  (region, points) = (stream.region(), stream.points())
  (early, late) = (points[..points.size / 2], points[points.size / 2..])
  var map = map_of(region, early, budget, split_at)
  map.merge(map_of(region, late, stream.budget, stream.split_at))
  plain = plain_of(region, early, budget, split_at)
  expect_agreement(map, plain.merged_with(plain_of(region, late, stream.budget, stream.split_at)))
}
