// Checks that merging is right and quick at full size: with a million nodes, which it also saves
// and loads, with huge totals, for small maps into large receivers, and for a month of periods.

import densitymap { DensityMap, Point, Rect }
import random
import ./helpers/checking { check, time_of }

const budget = 1_000_000
const side = 1 << 20

fn scattered(seed: u32) -> DensityMap {
  var map = DensityMap(Rect(0, 0, side, side), budget, split_at: 1), rng = random.new(seed)
  while map.node_count + 4 <= budget { map.add(Point(rng.below(side), rng.below(side))) }
  map
}

fn many_nodes() {
  var map = scattered(1), bytes = List<u8>()
  other = scattered(2)
  total = map.total() + other.total()
  merging = time_of(() => map.merge(other))
  cells = map.cells()
  check("the total", cells.sum(cell => cell.count) == total)
  check("the number of nodes", budget / 2 <= cells.size <= budget)

  saving = time_of(() => bytes = map.to_bytes())
  loading = time_of(() => map = DensityMap.from_bytes(bytes))
  Console.print("{cells.size} nodes: merge {merging}, save {saving}, load {loading}")
  check("the loaded cells", map.cells() == cells)
}

fn many_points() {
  var map = DensityMap(Rect(0, 0, 4, 4), node_budget: 100, split_at: 2)
  for _ in 0..5 { map.add(Point(0, 0)) }
  elapsed = time_of(() => {
    for _ in 0..57 { map.merge(copy map) }
  })

  Console.print("double 57 times: {elapsed}")
  check("doubling", map.total() == 5 << 57 and elapsed < 1s)
}

fn storm(edit rng: random.Rng) -> DensityMap {
  var map = DensityMap(Rect(0, 0, side, side), node_budget: 1000)
  (x, y) = (rng.below(1_000_000), rng.below(1_000_000))
  for _ in 0..2000 { map.add(Point(x + rng.below(2000), y + rng.below(2000))) }
  map
}

fn many_periods() {
  var month = DensityMap(Rect(0, 0, side, side), budget), rng = random.new(1), elapsed = 0s
  for done in 0..8640 {
    period = storm(edit rng)
    elapsed += time_of(() => month.merge(period))
    check("the time for a month, after {done} periods", elapsed <= 30s)
  }

  Console.print("merge a month: {elapsed}")
  check(
    "the month's counts",
    (month.total(), month.node_count, month.split_threshold) == (17_280_000, 998_937, 45),
  )

  check("the month's bytes", month.to_bytes().ends_with([0xA2, 0xC8, 0x15, 0x90]))
}

// It may be empty, one heavy cell, a deep crowd or a wide scatter.
fn any_small_map(edit rng: random.Rng) -> DensityMap {
  var map = DensityMap(Rect(0, 0, side, side), 1 << rng.below(9), split_at: 1 << rng.below(6))
  spread = 1 << rng.below(21)
  (x, y) = (rng.below(side - spread + 1), rng.below(side - spread + 1))
  for _ in 1..1 << rng.below(9) { map.add(Point(x + rng.below(spread), y + rng.below(spread))) }
  map
}

// A merge that leaves the threshold alone gets time for the other map's nodes, and none for the
// receiver's.
fn take_in_small_maps(name: Str, take map: DensityMap) {
  threshold = map.split_threshold
  var rng = random.new(3), time_left = 500ms
  for _ in 0..3000 {
    other = any_small_map(edit rng)
    time_left += 5us * other.node_count - time_of(() => map.merge(other))
    check("the time for small merges into {name}", time_left >= 0s)
  }

  check("the threshold of {name}", map.split_threshold == threshold)
}

// How a receiver came by its cells mustn't matter.
fn large_receivers() {
  var folded = scattered(1), rng = random.new(2)
  while folded.split_threshold == 1 { folded.add(Point(rng.below(side), rng.below(side))) }
  take_in_small_maps("a map that has folded", folded)
  take_in_small_maps("a loaded map", DensityMap.from_bytes(folded.to_bytes()))

  var merged = DensityMap(Rect(0, 0, side, side), 2 * budget, split_at: 1)
  merged.merge(scattered(1))
  take_in_small_maps("a merged map", merged)
}

fn main() {
  many_nodes()
  many_points()
  large_receivers()
  many_periods()
}
