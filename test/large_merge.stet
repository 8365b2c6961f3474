// Merges, saves and loads maps with a million nodes, and ones with huge totals.

import densitymap { DensityMap, Point, Rect }
import random

const budget = 1_000_000
const side = 1 << 20

data Mismatch { what: Text }

fn scattered(seed: u32) -> DensityMap {
  var map = DensityMap(Rect(0, 0, side, side), budget, split_at: 1), rng = random.new(seed)
  while map.node_count + 4 <= budget { map.add(Point(rng.below(side), rng.below(side))) }
  map
}

fn timed<E>(what: Str, action: fn() fails E) -> Duration fails E {
  start = Clock.monotonic()
  action()
  elapsed = Clock.monotonic() - start
  Console.print("{what}: {elapsed}")
  elapsed
}

fn many_nodes() {
  var map = scattered(1), bytes = List<u8>()
  other = scattered(2)
  total = map.total() + other.total()
  _ = timed("merge", () => map.merge(other))
  cells = map.cells()
  if cells.sum(cell => cell.count) != total { fail Mismatch { what: "the total" } }
  if not (budget / 2 <= cells.size <= budget) { fail Mismatch { what: "the number of nodes" } }

  _ = timed("save {cells.size} nodes", () => bytes = map.to_bytes())
  _ = timed("load {bytes.size} bytes", () => map = DensityMap.from_bytes(bytes))
  if map.cells() != cells { fail Mismatch { what: "the loaded cells" } }
}

fn many_points() {
  var map = DensityMap(Rect(0, 0, 4, 4), node_budget: 100, split_at: 2)
  for _ in 0..5 { map.add(Point(0, 0)) }
  elapsed = timed("double 57 times", () => {
    for _ in 0..57 { map.merge(copy map) }
  })

  if map.total() != 5 << 57 or elapsed >= 1s { fail Mismatch { what: "doubling" } }
}

fn main() {
  many_nodes()
  many_points()
}
