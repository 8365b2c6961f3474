// Combines two quadtrees of the same tile. It chooses the threshold first, so that it never builds
// a node that it would have to fold.

import ./geometry { Rect, is_divisible, longer_side }
import ./merge_proofs {
  is_no_tighter_than_both, merged_size, part, sums_guarantees, weight_by_parts,
}
import ./quadtree { Node, empty_quarters, family_size, is_folded, is_refined }

// The least threshold, from `lowest` up, at which the merged nodes fit the budget and their total
// is at most the threshold times the budget.
pub fn least_threshold(a: Node, b: Node, lowest: Int, budget: Int) -> Int {
  proved require a.tile == b.tile, a.weight + b.weight < Int.max_value(), lowest >= 1, budget >= 1
  claim result >= lowest
  claim merged_size(a, b, result) <= budget and a.weight + b.weight <= result * budget
  claim every lower in lowest..result {
    merged_size(a, b, lower) > budget or a.weight + b.weight > lower * budget
  }

  floor = max(lowest, (a.weight + b.weight).ceil_div(budget))
  var weights = List<Int>()
  list_split_weights(a, b, floor, edit weights)
  cutoff(weights, floor, most: (budget - 1) / 4)
}

spec fn count_reaching(weights: [Int], threshold: Int) -> Int {
  weights.count(weight => weight >= threshold)
}

// The least number, from `floor` up, that no more than `most` of the weights reach.
fn cutoff(take weights: List<Int>, floor: Int, most: Int) -> Int {
  proved require most >= 0, every weight in weights { floor <= weight < Int.max_value() }
  claim result >= floor and count_reaching(old weights, result) <= most
  claim every lower in floor..result { count_reaching(old weights, lower) > most }

  if weights.size <= most { return floor }

  // The heaviest one that doesn't fit is left out, along with any that tie with it.
  weights.sort()
  weights[weights.size - most - 1] + 1
}

// Lists the weight of each node that `merged` would split.
fn list_split_weights(a: Node, b: Node, threshold: Int, edit weights: List<Int>) {
  proved require a.tile == b.tile, a.weight + b.weight <= Int.max_value(), threshold >= 1
  claim every higher in threshold..=Int.max_value() {
    1 + 4 * (count_reaching(weights, higher) - count_reaching(old weights, higher))
      == merged_size(a, b, higher)
  }

  claim every listed in weights {
    threshold <= listed <= a.weight + b.weight or (old weights).has(listed)
  }

  claim terminates
  decreases longer_side(a.tile)

  proof weight_by_parts(a)
  proof weight_by_parts(b)
  weight = a.weight + b.weight
  if weight < threshold or not is_divisible(a.tile) { return }
  weights.push(weight)
  empty = empty_quarters(a.tile)
  (of_a, of_b) = (quarters_or(a, empty), quarters_or(b, empty))
  prove every quadrant in 0..4 {
    identical(of_a[quadrant], part(a, quadrant)) and identical(of_b[quadrant], part(b, quadrant))
  }

  for quadrant in 0..4 {
    invariant every higher in threshold..=Int.max_value() {
      4 * (
        count_reaching(weights, higher) - count_reaching(old weights, higher)
          - Int(weight >= higher)
      ) == range_list(0, quadrant).sum(done => merged_size(of_a[done], of_b[done], higher) - 1)
    }

    invariant every listed in weights { threshold <= listed <= weight or (old weights).has(listed) }

    // allow(deep-input): each level halves the sides of a tile, so there are at most 64.
    list_split_weights(of_a[quadrant], of_b[quadrant], threshold, edit weights)
  }
}

// The family in which each node weighs what the two have in its tile, and is split just when that
// reaches the threshold.
pub fn merged(a: Node, b: Node, threshold: Int) -> Node {
  proved require a.tile == b.tile, a.weight + b.weight <= Int.max_value(), threshold >= 1
  claim result.tile == a.tile and result.weight == a.weight + b.weight
  claim family_size(result) == merged_size(a, b, threshold)
  claim is_refined(result, threshold) and is_folded(result, threshold)
  claim sums_guarantees(result, a, b)
  claim every rect: Rect { is_no_tighter_than_both(result, a, b, rect) }
  claim terminates
  decreases longer_side(a.tile)

  proof weight_by_parts(a)
  proof weight_by_parts(b)
  weight = a.weight + b.weight
  if weight < threshold or not is_divisible(a.tile) {
    leaf = Node.leaf(a.tile, weight)
    proof merge_proofs.leaf_merges(leaf, a, b)
    return leaf
  }

  empty = empty_quarters(a.tile)
  (of_a, of_b) = (quarters_or(a, empty), quarters_or(b, empty))
  prove every quadrant in 0..4 {
    identical(of_a[quadrant], part(a, quadrant)) and identical(of_b[quadrant], part(b, quadrant))
  }

  // allow(deep-input): each level halves the sides of a tile, so there are at most 64.
  node = Node.split(a.tile, weight, [
    merged(of_a[0], of_b[0], threshold),
    merged(of_a[1], of_b[1], threshold),
    merged(of_a[2], of_b[2], threshold),
    merged(of_a[3], of_b[3], threshold),
  ])

  proof quadtree.sum_of_four(node.children, child => family_size(child))
  proof merge_proofs.split_sums_guarantees(node, a, b)
  prove every rect: Rect { is_no_tighter_than_both(node, a, b, rect) } by {
    merge_proofs.split_is_no_tighter(node, a, b, rect)
  }

  node
}

// A leaf guarantees nothing to any of its quarters.
fn quarters_or(node: Node, empty: [Node]) -> [Node] {
  if node.children.is_empty() { empty } else { node.children }
}
