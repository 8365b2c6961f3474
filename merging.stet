// Combines two quadtrees of the same tile. It chooses the threshold first, so that it never builds
// a node that it would have to fold.

import ./geometry { is_divisible }
import ./quadtree { Node, empty_quarters }

// The least threshold, from `lowest` up, at which the merged nodes fit the budget and their total
// is at most the threshold times the budget.
pub fn least_threshold(a: Node, b: Node, lowest: Int, budget: Int) -> Int {
  proved require a.tile == b.tile, a.weight + b.weight < Int.max_value(), lowest >= 1, budget >= 1

  floor = max(lowest, (a.weight + b.weight).ceil_div(budget))
  var weights = List<Int>()
  list_split_weights(a, b, floor, edit weights)
  most_splits = (budget - 1) / 4
  if weights.size <= most_splits { return floor }

  // The heaviest cell that has no room to split stays whole, as do any that tie with it.
  weights.sort()
  weights[weights.size - most_splits - 1] + 1
}

// Lists the weight of each node that `merged` would split.
fn list_split_weights(a: Node, b: Node, threshold: Int, edit weights: List<Int>) {
  proved require a.tile == b.tile, a.weight + b.weight <= Int.max_value(), threshold >= 1

  weight = a.weight + b.weight
  if weight < threshold or not is_divisible(a.tile) { return }
  weights.push(weight)
  empty = empty_quarters(a.tile)
  (of_a, of_b) = (quarters_or(a, empty), quarters_or(b, empty))
  for quadrant in 0..4 {
    // allow(deep-input): each level halves the sides of a tile, so there are at most 64.
    list_split_weights(of_a[quadrant], of_b[quadrant], threshold, edit weights)
  }
}

// The family in which each node weighs what the two have in its tile, and is split just when that
// reaches the threshold.
pub fn merged(a: Node, b: Node, threshold: Int) -> Node {
  proved require a.tile == b.tile, a.weight + b.weight <= Int.max_value(), threshold >= 1

  weight = a.weight + b.weight
  if weight < threshold or not is_divisible(a.tile) { return Node.leaf(a.tile, weight) }
  empty = empty_quarters(a.tile)
  (of_a, of_b) = (quarters_or(a, empty), quarters_or(b, empty))

  // allow(deep-input): each level halves the sides of a tile, so there are at most 64.
  Node.split(a.tile, weight, [
    merged(of_a[0], of_b[0], threshold),
    merged(of_a[1], of_b[1], threshold),
    merged(of_a[2], of_b[2], threshold),
    merged(of_a[3], of_b[3], threshold),
  ])
}

// A leaf guarantees nothing to any of its quarters.
fn quarters_or(node: Node, empty: [Node]) -> [Node] {
  if node.children.is_empty() { empty } else { node.children }
}
