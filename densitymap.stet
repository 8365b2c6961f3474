// Counts streaming points in a grid that refines where they crowd and coarsens where they're rare.
//
// The map keeps no points, and only a fixed number of cells. Coordinates are whole numbers in a
// unit that you choose, such as pixels or millionths of a degree.

pub module

must only panic explicitly

part saved_layout, saving_laws

import ./cell_proofs
import ./envelope
import ./geometry { count_levels, encloses, is_measurable, levels, longer_side }
import ./hot_spots { meets }
import ./joining
import ./load_proofs { stand_in_points }
import ./loading
import ./merge_proofs { cells_called_for }
import ./merging
import ./quadtree {
  Node, all_cells, count_enclosed, count_listed, count_overlapped, family_size, fills_leaf,
  follows_threshold, has_split_cell, is_capped, is_folded, is_refined, leaf_at,
}
import ./raster

// A place, which is made by `Point(x, y)`.
pub type Point = geometry.Point

// `Rect(x0, y0, x1, y1)` has the points with x0 <= x < x1 and y0 <= y < y1.
pub type Rect = geometry.Rect

// A rectangle's true count is at least `lower` and at most `upper`.
pub type Bounds = quadtree.Bounds

// One cell of a map, with its `rect` and whether it `is_split` into four quarters. It holds `count`
// points itself. `guaranteed` adds those of the cells inside it, so that many certainly fell there.
pub type Cell = quadtree.Cell

// So many `points` for each `per_area` square units. Both are at least 1, and `per_area` is 1 if
// it's left out.
pub type Density = hot_spots.Density

// A `rect` that meets a density, and needn't be a cell. At least `guaranteed` points fell in it.
pub type HotSpot = joining.HotSpot

// Estimated counts for `columns` by `rows` pixels, which `at(column, row)` reads. `counts` has one
// row after another, starting from the view's lowest x and y.
pub type Raster = raster.Raster

// Why `raster` refused a view.
pub type BadRaster = raster.BadRaster

// Why `from_bytes` refused some bytes. README.md lists the cases.
pub type BadBytes = envelope.BadBytes

pub type Positive = Int where it >= 1

// The counts of a region's points, in a tree that has one node for each cell.
pub type DensityMap {
  root: Node,
  // The most cells that the map may have, counting those that have been split.
  pub readonly node_budget: Positive,
  pub readonly node_count: Int = 1,
  // A cell splits when its count reaches this, and a family with less is folded. It only rises.
  pub readonly split_threshold: Positive,
  // Where the threshold started.
  pub readonly split_at: Positive,
  // Every point that was accepted. Only claims can read this, and it's never stored. So a loaded
  // map starts with stand-ins, which are in the cells that counted the real ones.
  pub readonly accepted: ProofOnly<List<Point>> = proof_only([]),
  // Whether it has taken in another map, or was loaded with cells that show it had. Only claims can
  // read this.
  pub readonly is_merged: ProofOnly<Bool> = proof_only(false),
}
  claim not @root.tile.is_empty()
  claim @node_count == family_size(@root)
  claim @node_count <= @node_budget
  claim is_refined(@root, @split_threshold) and is_folded(@root, @split_threshold)
  claim @is_merged or is_capped(@root, @split_threshold)
  claim @root.weight == @accepted.size
  claim @split_threshold >= @split_at
  claim @root.weight <= @split_threshold * @node_budget
  // Detail is only given up when there are enough points to call for it.
  claim @split_threshold == @split_at
    or is_within_ceiling(@split_threshold, @root.tile, @accepted.size, @node_budget)
  claim every rect: Rect {
    count_enclosed(@root, rect) <= true_count(@accepted, rect) <= count_overlapped(@root, rect)
  }

pub spec fn true_count(points: [Point], rect: Rect) -> Int {
  points.count(point => rect.x0 <= point.x < rect.x1 and rect.y0 <= point.y < rect.y1)
}

// Whether a threshold is at most 1 + 4 * levels * total / budget. A split takes four nodes.
pub spec fn is_within_ceiling(threshold: Int, region: Rect, total: Int, budget: Int) -> Bool {
  (threshold - 1) * budget <= 4 * levels(longer_side(region)) * total
}

pub type BadRegion = empty | too_large

BadRegion is Shown {
  fn text(self) -> Text {
    match self {
      :empty => "the region is empty: it needs x0 < x1 and y0 < y1"
      :too_large => "the region's width or height doesn't fit in an Int"
    }
  }
}

pub data OutsideRegion { point: Point }

OutsideRegion is Shown {
  fn text(self) -> Text { "the point {@point} is outside the map's region" }
}

// Makes an empty map of a region. No cell splits before it has counted `split_at` points.
pub fn DensityMap.new(region: Rect, node_budget: Positive, split_at: Positive = 16) -> DensityMap
    fails BadRegion {
  claim succeeds
    == (1 <= region.x1 - region.x0 <= Int.max_value()
      and 1 <= region.y1 - region.y0 <= Int.max_value())
  claim if succeeds {
    result.region() == region and result.node_budget == node_budget and result.total() == 0
  }

  claim if succeeds {
    result.split_threshold == split_at and result.split_at == split_at and result.node_count == 1
  }

  claim if succeeds { not result.is_merged }

  if region.is_empty() { fail :empty }
  if not is_measurable(region) { fail :too_large }
  DensityMap { root: Node(region), node_budget, split_threshold: split_at, split_at }
}

pub fn DensityMap.region(self) -> Rect { @root.tile }

// How many points have been accepted.
pub fn DensityMap.total(self) -> Int {
  claim result == @accepted.size

  @root.weight
}

// Counts a point. One that's outside the region is refused, and changes nothing.
pub fn DensityMap.add(edit self, point: Point) fails OutsideRegion {
  claim succeeds == @region().has(point)

  // `true_count` tests the edges itself, so this would catch a slip in `has`.
  claim succeeds == (true_count([point], @region()) == 1)
  claim if succeeds { @accepted == old @accepted + [point] } else { identical(self, old self) }
  claim @region() == (old self).region() and @node_budget == old @node_budget
  claim @split_at == old @split_at and @is_merged == old @is_merged

  // The point is counted in the smallest cell that had it, and no cell that's still there gains or
  // loses any other.
  spec leaf = leaf_at(old @root, point)
  claim if succeeds {
    every cell in all_cells(@root) {
      cell.guaranteed == count_enclosed(old @root, cell.rect) + Int(encloses(cell.rect, leaf.rect))
    }
  }

  // Any count that was within its bounds stays so. In a loaded map, that covers the real points.
  claim if succeeds {
    every rect: Rect {
      count_enclosed(@root, rect) <= count_enclosed(old @root, rect) + Int(rect.has(point))
        and count_overlapped(@root, rect)
          >= count_overlapped(old @root, rect) + Int(rect.has(point))
    }
  }

  // The threshold never falls. It rises by one, and for just two reasons.
  spec before = old @split_threshold
  spec lacks_room = fills_leaf(old @root, point, before) and old @node_count + 4 > old @node_budget
  claim if succeeds and (lacks_room or @total() > before * @node_budget) {
    @split_threshold == before + 1
  } else {
    @split_threshold == before
  }

  // Only light families fold, whatever the threshold does. One that folds isn't where the point
  // landed, and has under a node's fair share, or no more points than a cell that needs its room.
  claim if succeeds {
    every rect: Rect {
      every guaranteed: Int {
        if has_split_cell(old @root, rect, guaranteed) {
          if rect.has(point) {
            has_split_cell(@root, rect, guaranteed + 1)
          } else {
            has_split_cell(@root, rect, guaranteed)
              or guaranteed * @node_budget < @total()
              or (lacks_room and guaranteed <= leaf.count + 1)
          }
        }
      }
    }
  }

  if not @root.tile.has(point) { fail OutsideRegion { point } }

  proof quadtree.split_cells_are_heavy(@root, @split_threshold)
  @accepted = proof_only(@accepted + [point])
  outcome = @root.add(point, @split_threshold, has_room: @node_budget - @node_count >= 4)
  if outcome is :split { @node_count += 4 }
  proof cell_proofs.guarantees_are_exact(@root)

  // The threshold keeps up with a node's fair share of the total, even while there's room.
  is_outgrown = i128(@split_threshold) * @node_budget < @root.weight
  if outcome is :needs_room or is_outgrown {
    higher = raised(@split_threshold)
    proof quadtree.nodes_need_points(@root, @split_threshold, longer_side(@root.tile))
    proof quadtree.stays_refined(@root, @split_threshold + Int(outcome is :needs_room), higher)
    proof quadtree.stays_capped(@root, @split_threshold, higher)
    @split_threshold = higher
    @node_count -= @root.fold(higher)
  }
}

// The nested cells around a tight crowd weigh nearly the same, so any larger step could fold them
// all at once.
fn raised(threshold: Positive) -> Positive {
  threshold.checked_add(1)
    else panic("no stream has the 9 * 10^18 points that it takes to get here")
}

pub const max_merged_total = 1_000_000_000_000_000_000

pub type BadMerge = different_regions | too_many_points

BadMerge is Shown {
  fn text(self) -> Text {
    match self {
      :different_regions => "the maps' regions differ"
      :too_many_points => "the merged map would have more than 10^18 points"
    }
  }
}

// Takes in the points of another map of the same region. This map keeps its own budget, and raises
// its threshold only as far as it must. A merge that's refused changes nothing.
pub fn DensityMap.merge(edit self, other: DensityMap) fails BadMerge {
  claim if (old self).region() != other.region() {
    fails :different_regions
  } else if (old @accepted).size + other.accepted.size > 10.power(18) {
    fails :too_many_points
  } else {
    succeeds
  }

  claim if succeeds {
    @accepted == old @accepted + other.accepted
  } else {
    identical(self, old self)
  }

  claim @region() == (old self).region() and @node_budget == old @node_budget
  claim @split_at == old @split_at
  claim if succeeds {
    every cell in all_cells(@root) {
      cell.guaranteed
        == count_enclosed(old @root, cell.rect) + count_enclosed(other.root, cell.rect)
    }
  }

  // So any counts that were within the two maps' bounds add up to one that's within the new ones.
  claim if succeeds {
    every rect: Rect {
      merge_proofs.is_no_tighter_than_both(@root, old @root, other.root, rect)
    }
  }

  // No lower threshold would have done.
  claim @split_threshold >= old @split_threshold
  claim if succeeds {
    @node_count == cells_called_for(old @root, other.root, @root.tile, @split_threshold)
  }

  claim every lower in (old @split_threshold)..@split_threshold {
    cells_called_for(old @root, other.root, @root.tile, lower) > @node_budget
      or @total() > lower * @node_budget
  }

  if @region() != other.region() { fail :different_regions }
  if other.total() > max_merged_total - @total() { fail :too_many_points }

  plan = merging.plan_without_rise(@root, other.root, @split_threshold, @node_budget, @node_count)
    else merging.plan_with_rise(@root, other.root, @split_threshold, @node_budget)
  prove every tried: Int {
    merge_proofs.merged_size(@root, other.root, tried)
      == cells_called_for(@root, other.root, @root.tile, tried)
  } by {
    merge_proofs.size_is_called_for(@root, other.root, tried)
  }

  prove if plan.threshold > @split_threshold {
    is_within_ceiling(plan.threshold, @root.tile, @total() + other.total(), @node_budget)
  } by {
    merge_proofs.merged_nodes_need_points(
      @root,
      other.root,
      plan.threshold - 1,
      longer_side(@root.tile),
    )
  }

  proof quadtree.stays_refined(@root, @split_threshold, plan.threshold)
  merging.merge_into(edit @root, other.root, plan.threshold)
  @split_threshold = plan.threshold
  @node_count = plan.node_count
  @accepted = proof_only(@accepted + other.accepted)
  @is_merged = proof_only(true)
}

// Returns bytes to store, which are the same on every machine. README.md gives their format.
pub fn DensityMap.to_bytes(self) -> List<u8> {
  claim result.size == 76 + 8 * @node_count
  claim envelope.unpack(result) == saved_numbers(self)

  envelope.pack(@to_numbers())
}

// Makes a map again from what `to_bytes` returned. The bytes may come from anywhere.
pub fn DensityMap.from_bytes(bytes: [u8]) -> DensityMap fails BadBytes {
  claim never panics except ["deep recursion"]
  claim terminates
  claim if envelope.unpack(bytes) fails _ { fails }
  claim every saved: DensityMap {
    if envelope.unpack(bytes) returns found
        and found == saved_numbers(saved)
        and saved.total() <= max_loaded_total {
      succeeds
        and saved_settings(result) == saved_settings(saved)
        and load_proofs.is_alike(result.root, saved.root)
    }
  }

  numbers = envelope.unpack(bytes)
  proof saved_weights_are_listed(numbers)
  summary = read_summary(numbers)
  if not summary.keeps_rules() { fail :breaks_rules }
  root = loading.read_tree(numbers, first_weight_at, summary.region, summary.split_threshold)
  loaded_map(summary, root)
}

// Lists every cell, each before its quarters. A cell that's one unit wide or high splits into two
// halves and two empty cells.
pub fn DensityMap.cells(self) -> List<Cell> {
  claim result.sum(cell => cell.count) == @total()
  claim result.size == @node_count <= @node_budget

  // A cell's guaranteed points really did land in it.
  claim every cell in result {
    0 <= cell.count <= cell.guaranteed <= true_count(@accepted, cell.rect)
  }

  claim every cell in result {
    encloses(@region(), cell.rect) and cell.guaranteed == count_listed(result, cell.rect)
  }

  claim every cell in result { follows_threshold(cell, @split_threshold) }
  claim every cell in result {
    longer_side(cell.rect) <= 1 or cell.count <= @split_threshold or (@is_merged and cell.is_split)
  }

  claim result == all_cells(@root)

  proof cell_proofs.guarantees_are_exact(@root)
  proof cell_proofs.splits_follow_threshold(@root, @split_threshold)
  proof cell_proofs.split_cells_are_capped(@root, @split_threshold)
  prove every rect: Rect {
    count_listed(all_cells(@root), rect) == count_enclosed(@root, rect)
  } by {
    cell_proofs.listed_counts_add_up(@root, rect)
  }

  var cells = List<Cell>()
  @root.list_cells(edit cells)
  cells
}

// Bounds how many of the accepted points are in a rectangle, which may reach outside the region.
// The bounds differ by the counts of the cells that its edge cuts through.
pub fn DensityMap.bounds(self, rect: Rect) -> Bounds {
  claim result.lower <= true_count(@accepted, rect) <= result.upper
  claim result.lower == count_enclosed(@root, rect)
    and result.upper == count_overlapped(@root, rect)

  @root.bounds(rect)
}

// Unlike `are_apart`, this doesn't rest on `overlaps`, which the code uses too.
spec fn no_point_is_in_two(rects: [Rect]) -> Bool {
  every i in 0..rects.size {
    every j in 0..i {
      every point: Point { not (rects[i].has(point) and rects[j].has(point)) }
    }
  }
}

// Lists the cells whose guaranteed counts meet a density, densest first. Where such cells are
// nested it gives only the smallest, so no two hot spots overlap.
pub fn DensityMap.hot_spots(self, density: Density) -> List<Cell> {
  claim is_permutation(result, hot_spots.smallest_dense(@root, density))
  claim every spot in result { meets(density, spot.guaranteed, spot.rect) }

  // There are no false alarms: that many points really did land there.
  claim every spot in result { spot.guaranteed <= true_count(@accepted, spot.rect) }

  claim no_point_is_in_two(result.map(spot => spot.rect))
  claim every at in 1..result.size {
    hot_spots.per_unit(result[at - 1]) >= hot_spots.per_unit(result[at])
  }

  hot_spots.find(@root, density)
}

// Lists the hot spots with each group joined into the smallest rectangle around it that cuts no hot
// cell, largest guaranteed count first. NOTES.md says how cells are grouped. A rectangle is left
// out if it falls short of the density or overlaps an earlier one. A cell that's in no rectangle is
// listed as it is.
pub fn DensityMap.joined_hot_spots(self, density: Density) -> List<HotSpot> {
  // Nothing is lost.
  claim every cell in hot_spots.smallest_dense(@root, density) {
    any spot in result { encloses(spot.rect, cell.rect) }
  }

  // There are no false alarms: that many points really did land there.
  claim every spot in result { spot.guaranteed <= true_count(@accepted, spot.rect) }
  claim every spot in result { spot.guaranteed == count_enclosed(@root, spot.rect) }
  claim every spot in result { meets(density, spot.guaranteed, spot.rect) }

  claim no_point_is_in_two(result.map(spot => spot.rect))
  claim every at in 1..result.size { joining.comes_before(result[at - 1], result[at]) }

  joining.find(@root, density)
}

// That's 16,384 by 16,384, or 2 GiB.
pub const default_max_pixels = 1 << 28

// Cuts a view into equal pixels, and estimates how many points are in each. The view may be the
// region, a part of it or something larger. Each pixel takes eight bytes, and running out of memory
// would stop the caller's program, so it refuses more than `max_pixels`.
pub fn DensityMap.raster(
  self,
  view: Rect,
  columns: Positive,
  rows: Positive,
  max_pixels: Positive = default_max_pixels,
) -> Raster fails BadRaster {
  claim if view.x1 <= view.x0 or view.y1 <= view.y0 {
    fails :empty_view
  } else if columns * rows > min(max_pixels, 1 << 48) {
    fails :too_many_pixels
  } else {
    succeeds
  }

  claim if succeeds {
    result.columns == columns and result.rows == rows and result.counts.size == columns * rows
  }

  // No point is drawn outside the region.
  claim if succeeds {
    every at, count in result.counts {
      raster.reaches_pixel(@region(), view, columns, rows, at) or count == 0.0
    }
  }

  raster.draw(@root, view, columns, rows, max_pixels)
}
