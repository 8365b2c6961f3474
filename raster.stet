// Estimates the count in each pixel of an even grid.

import ./geometry { Rect, area, overlaps }
import ./quadtree { Node }

// `counts` has one row after another, starting from the view's lowest x and y.
pub data Raster { columns: Size, rows: Size, counts: List<F64> } where counts.size == columns * rows

pub fn Raster.at(self, column: Int, row: Int) -> F64 {
  require 0 <= column < @columns, 0 <= row < @rows
  claim identical(result, @counts[@columns * row..@columns * (row + 1)][column])

  @counts[row * @columns + column]
}

pub type BadRaster = empty_view | too_many_pixels

pub BadRaster is Shown {
  fn text(self) -> Text {
    match self {
      :empty_view => "the raster's view is empty: it needs x0 < x1 and y0 < y1"
      :too_many_pixels =>
        "the raster has more pixels than max_pixels allows, or than a list can hold"
    }
  }
}

const max_list_size = 1 << 48

// One direction of a view, which is cut into equal pixels.
type Axis { start: Int, end: Int, pixels: Size } where start < end and pixels >= 1

// The part of a cell's width or height that's in one column or row.
type Share { pixel: Size, fraction: F64 }

// How much of from..to is in one of the equal pixels of start..end, times the number of pixels.
spec fn length_in_pixel(from: Int, to: Int, start: Int, end: Int, pixels: Int, pixel: Int) -> Int {
  min((to - start) * pixels, (end - start) * (pixel + 1))
    - max((from - start) * pixels, (end - start) * pixel)
}

spec fn Axis.length_in(self, pixel: Int, from: Int, to: Int) -> Int {
  length_in_pixel(from, to, @start, @end, @pixels, pixel)
}

// Whether some of a rectangle is in the pixel that's at an index of a raster's counts.
pub spec fn reaches_pixel(rect: Rect, view: Rect, columns: Int, rows: Int, at: Int) -> Bool {
  columns >= 1
    and length_in_pixel(rect.x0, rect.x1, view.x0, view.x1, columns, at % columns) > 0
    and length_in_pixel(rect.y0, rect.y1, view.y0, view.y1, rows, at / columns) > 0
}

fn Axis.shares(self, from: Int, to: Int) -> List<Share> {
  proved require max(from, @start) < min(to, @end)
  claim every share in result {
    share.pixel < @pixels and @length_in(share.pixel, from, to) > 0
  }

  // All of the side that's in view is shared out, and none of it twice.
  claim every at in 1..result.size { result[at].pixel == result[at - 1].pixel + 1 }
  claim result.sum(share => @length_in(share.pixel, from, to))
    == (min(to, @end) - max(from, @start)) * @pixels
  claim every share in result {
    identical(
      share.fraction,
      F64(i128(@length_in(share.pixel, from, to))) / F64(i128((to - from) * @pixels)),
    )
  }

  // Distances are multiplied by the number of pixels, so that every edge is a whole number. Floats
  // couldn't tell the edges of a small cell apart if it were far from zero.
  pixel_size = i128(@end) - @start
  low = (i128(from) - @start) * @pixels
  high = (i128(to) - @start) * @pixels

  var shares = List<Share>()
  first = Int(max(low, 0) / pixel_size)
  for pixel in first..@pixels {
    invariant shares.size == pixel - first
    invariant every at, share in shares { share.pixel == first + at }
    invariant shares.sum(share => @length_in(share.pixel, from, to))
      == max(min(high, pixel_size * pixel) - max(low, 0), 0)

    overlap = min(high, pixel_size * (pixel + 1)) - max(low, pixel_size * pixel)
    if overlap <= 0 { break }
    shares.push(Share { pixel, fraction: F64(overlap) / F64(high - low) })
  }

  shares
}

pub fn draw(root: Node, view: Rect, columns: Int, rows: Int, max_pixels: Int) -> Raster
    fails BadRaster {
  proved require columns >= 1, rows >= 1

  if view.is_empty() { fail :empty_view }
  if i128(columns) * rows > min(max_pixels, max_list_size) { fail :too_many_pixels }

  across = Axis { start: view.x0, end: view.x1, pixels: columns }
  down = Axis { start: view.y0, end: view.y1, pixels: rows }
  var counts = List.filled(columns * rows, 0.0)
  paint(root, 0.0, across, down, edit counts)
  Raster { columns, rows, counts }
}

// Spreads a family's points, along with its share of those that stayed with its ancestors.
fn paint(node: Node, inherited: F64, across: Axis, down: Axis, edit counts: [F64]) {
  proved require counts.size == across.pixels * down.pixels
  spec view = Rect(across.start, down.start, across.end, down.end)
  claim every at in 0..counts.size {
    reaches_pixel(node.tile, view, across.pixels, down.pixels, at)
      or identical(counts[at], (old counts)[at])
  }

  tile = node.tile
  if not overlaps(tile, Rect(across.start, down.start, across.end, down.end)) { return }

  unplaced = inherited + F64(node.count)
  if node.children.is_empty() {
    columns = across.shares(tile.x0, tile.x1)
    for row in down.shares(tile.y0, tile.y1) {
      for column in columns {
        counts[row.pixel * across.pixels + column.pixel] += unplaced * row.fraction
          * column.fraction
      }
    }
  }

  for child in node.children {
    paint(child, unplaced * likely_share(child, node), across, down, edit counts)
  }
}

// The points from before a split are taken to have fallen as the later ones did. This many evenly
// spread points are imagined among the later ones, so that the first few don't decide it all.
const imagined_points = 16.0

// The shares of a parent's children add up to 1.
fn likely_share(child: Node, parent: Node) -> F64 {
  by_area = F64(area(child.tile)) / F64(area(parent.tile))
  (F64(child.weight) + imagined_points * by_area)
    / (F64(parent.weight - parent.count) + imagined_points)
}
