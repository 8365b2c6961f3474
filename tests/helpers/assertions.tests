// Checks that several test files make.

import densitymap { DensityMap }

pub fn expect_same(a: DensityMap, b: DensityMap) {
  expect a.cells() == b.cells()
  expect (a.region(), a.total(), a.node_count, a.node_budget, a.split_threshold)
    == (b.region(), b.total(), b.node_count, b.node_budget, b.split_threshold)
  expect a.split_at == b.split_at and a.to_bytes() == b.to_bytes()
}
