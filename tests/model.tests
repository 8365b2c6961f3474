// Compares the map with a slow version that has no tree, and no running totals.

import densitymap { Cell, Point, Rect }
import ./streams { Stream, area, is_in }

// A path has a letter for each quarter on the way down, so a family's paths share a prefix.
data PlainCell { path: Text, rect: Rect, count: Int = 0 }
data PlainMap { cells: List<PlainCell>, budget: Int, threshold: Int }

fn PlainMap.family(self, path: Str) -> List<PlainCell> {
  @cells.filter(cell => cell.path.starts_with(path))
}

fn PlainMap.weight(self, path: Str) -> Int { @family(path).sum(cell => cell.count) }

fn PlainMap.add(edit self, point: Point) {
  // Cells come after their parents, so the last that has the point is the smallest.
  at = @cells.find_last_where(cell => is_in(point, cell.rect)) else panic("it's in the region")
  @cells[at].count += 1
  is_full = @cells[at].count >= @threshold and area(@cells[at].rect) > 1
  has_room = @cells.size + 4 <= @budget
  if is_full and has_room { @cells.append(quarters(@cells[at])) }
  if (is_full and not has_room) or @cells.sum(cell => cell.count) > @threshold * @budget {
    @coarsen()
  }
}

fn quarters(parent: PlainCell) -> List<PlainCell> {
  Rect { x0, y0, x1, y1 } = parent.rect
  x = (x0 + x1).floor_div(2)
  y = (y0 + y1).floor_div(2)
  [
    PlainCell { path: parent.path + "a", rect: Rect(x0, y0, x, y) },
    PlainCell { path: parent.path + "b", rect: Rect(x, y0, x1, y) },
    PlainCell { path: parent.path + "c", rect: Rect(x0, y, x, y1) },
    PlainCell { path: parent.path + "d", rect: Rect(x, y, x1, y1) },
  ]
}

fn PlainMap.coarsen(edit self) {
  @threshold += (@threshold + 7) / 8
  var kept = List<PlainCell>()
  for cell in @cells {
    if cell.path != "" and @weight(cell.path[..cell.path.size - 1]) < @threshold { continue }
    weight = @weight(cell.path)
    kept.push(PlainCell { ..cell, count: if weight < @threshold { weight } else { cell.count } })
  }

  @cells = kept
}

fn PlainMap.listing(self) -> List<Cell> {
  @cells.sorted_by(cell => cell.path).map(cell => Cell {
    rect: cell.rect,
    count: cell.count,
    guaranteed: @weight(cell.path),
    is_split: @family(cell.path).size > 1,
  })
}

test "the cells are those of the plain version" (stream: Stream) {
  var plain = PlainMap {
    cells: [PlainCell { path: "", rect: stream.region() }],
    budget: stream.budget,
    threshold: stream.split_at,
  }

  for point in stream.points() { plain.add(point) }
  map = stream.full_map()
  expect map.cells() == plain.listing()
  expect map.split_threshold == plain.threshold
}

test "after each point, no crowded cell is left whole and no light family is left split" (
  stream: Stream,
) {
  var map = stream.empty_map()
  for earlier, point in stream.points() {
    map.add(point)
    cells = map.cells()
    expect cells.sum(cell => cell.count) == earlier + 1 and cells.size <= stream.budget
    expect cells.all(cell => cell.count <= map.split_threshold or area(cell.rect) == 1)
    expect cells.all(
      cell => cell.is_split == (cell.guaranteed >= map.split_threshold and area(cell.rect) > 1)
    )
  }
}
