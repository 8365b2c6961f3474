// Bytes that have the right size and checksum, but that `to_bytes` didn't write.

import crc
import densitymap { Density, DensityMap, Point, Rect }
import ./helpers/assertions { expect_same }
import ./helpers/plain_geometry { area }
import ./helpers/samples { five_in_first_corner }
import ./helpers/streams { Stream }

const most = Int.max_value()

fn forged_with_count(numbers: [Int], count: u64) -> List<u8> {
  var bytes: List<u8> = ['D', 'M', 'A', 'P', 0, 0, 0, 1]
  bytes.put_be64(count)
  for number in numbers { bytes.put_be64(u64.wrap(number)) }
  bytes.put_be32(crc.crc32(0, bytes))
  bytes
}

fn forged(numbers: [Int]) -> List<u8> { forged_with_count(numbers, u64(numbers.size)) }

// The defaults describe `five_in_first_corner`.
fn load(
  region: [Int] = [0, 0, 4, 4],
  budget: Int = 100,
  split_at: Int = 2,
  threshold: Int = 2,
  cells: [Int] = [5, 3, 1, 0, 0, 0, 0, 0, 0],
) -> DensityMap {
  DensityMap.from_bytes(forged(region + [budget, split_at, threshold] + cells))
}

test "a forgery that keeps the rules loads" { expect_same(load(), five_in_first_corner()) }

test "a region or a setting that a new map couldn't have is refused" {
  expect load(region: each([0, 0, 0, 4], [0, 4, 4, 0], [-1, 0, most, 4]), cells: [
    0,
  ]) fails :breaks_rules
  too_low = each(0, -1, Int.min_value())
  expect load(budget: too_low, cells: [0]) fails :breaks_rules
  expect load(split_at: too_low, threshold: too_low, cells: [0]) fails :breaks_rules
  expect load(budget: 9, split_at: too_low) fails :breaks_rules
}

test "more nodes than the budget are refused" {
  expect load(budget: 9) succeeds
  expect load(budget: 8) fails :breaks_rules
}

test "a threshold that has fallen, lags the total or is over its ceiling is refused" {
  expect load(split_at: 3) fails :breaks_rules
  expect load(cells: [200, 0, 0, 0, 0]) succeeds
  expect load(cells: [201, 0, 0, 0, 0]) fails :breaks_rules

  // The region has 3 levels, so the ceiling is 1 + 4 * 3 * 5 / budget.
  expect load(budget: 60, split_at: 1) succeeds
  expect load(budget: 61, split_at: 1) fails :breaks_rules
}

test "a count that's negative, or in an empty cell, is refused" {
  expect load(cells: [each(-1, Int.min_value())]) fails :breaks_rules
  expect load(cells: [2, 1, -1, 0, 0]) fails :breaks_rules
  expect load(cells: [2, 1, 1, 1, 0]) fails :breaks_rules
  expect load(region: [0, 0, 2, 2], cells: [2, most, most, 2, 0]) fails :breaks_rules
  expect load(region: [0, 0, 1, 2], cells: [3, 0, 1, 0, 0]) succeeds
  expect load(region: [0, 0, 1, 2], cells: [3, 1, 0, 0, 0]) fails :breaks_rules
}

test "cells that don't split as the threshold says are refused" {
  expect load(cells: [5]) fails :breaks_rules
  expect load(cells: [5, 3, 0, 0, 0]) fails :breaks_rules
  expect load(cells: [1, 0, 0, 0, 0]) fails :breaks_rules
  expect load(region: [0, 0, 1, 1], cells: [5, 0, 0, 0, 1]) fails :breaks_rules
}

test "too few numbers to have a cell are refused" {
  numbers = [0, 0, 4, 4, 100, 2, 2]
  expect DensityMap.from_bytes(forged(numbers[..each(0..=7)])) fails :breaks_rules
}

test "sizes that the bytes only claim cost nothing" {
  // Eight times the last of these wraps around to the true size.
  count = each(u64(1) << 40, u64.max_value(), (u64(1) << 61) + 8)
  expect DensityMap.from_bytes(
    forged_with_count([0, 0, 4, 4, 100, 2, 2, 0], count)
  ) fails :cut_short
  expect load(budget: most, cells: [1 << 61, 0, 0, 0, 0]).total() == 1 << 61
}

test "a long chain of split cells can't use up the stack" {
  chain = List.filled(200_000, 2)
  expect load(region: [0, 0, most, most], budget: most, cells: chain) fails :breaks_rules
}

test "a total that would leave too little room for more points is refused" {
  var map = load(budget: most, cells: [1 << 62, 0, 0, 0, 0])
  expect map.add(Point(0, 0)) succeeds
  expect map.merge(map) fails :too_many_points
  expect load(budget: most, cells: [each((1 << 62) + 1, most), 0, 0, 0, 0]) fails :breaks_rules
}

test "merging a forged total wipes out the receiver's detail, as the README warns" {
  var map = five_in_first_corner()
  expect map.bounds(Rect(0, 0, 1, 1)).lower == 1
  map.merge(load(budget: 1, threshold: 1 << 50, cells: [1 << 49]))
  expect map.bounds(Rect(0, 0, 1, 1)).lower == 0
}

type Nudge = Int where -3 <= it <= 3
type Change = nudge(Nudge) | replace(Int)
type Changes = List<(u8, Change)> where 1 <= it.size <= 3

test "a forgery is refused, or is a map that keeps the rules and works" (
  stream: Stream,
  changes: Changes,
) {
  saved = stream.full_map().to_bytes()
  var numbers = List.filled_by((saved.size - 20) / 8, at => Int.wrap(saved.load_be64(16 + 8 * at)))
  for (place, change) in changes {
    at = Int(place) % numbers.size
    numbers[at] = match change {
      :nudge(amount) => numbers[at] +% amount
      :replace(number) => number
    }
  }

  var map = DensityMap.from_bytes(forged(numbers)) catch :breaks_rules { return }
  expect map.to_bytes() == forged(numbers)
  expect_rules_kept(map)
  map.add(Point(map.region().x0, map.region().y0))
  expect_rules_kept(map)
  if map.total() <= densitymap.max_merged_total / 2 { map.merge(map) }
  expect_rules_kept(map)
  expect map.hot_spots(Density { points: 1 }).all(spot => spot.guaranteed >= area(spot.rect))
  expect map.raster(map.region(), 3, 3).counts.all(count => count >= 0.0)
}

fn expect_rules_kept(map: DensityMap) {
  cells = map.cells()
  expect cells.sum(cell => cell.count) == map.total() and cells.size <= map.node_budget
  expect map.total() <= i128(map.split_threshold) * map.node_budget
  for cell in cells {
    expect cell.count == 0 or (cell.count > 0 and area(cell.rect) > 0)
    expect cell.is_split == (cell.guaranteed >= map.split_threshold and area(cell.rect) > 1)
  }
}
