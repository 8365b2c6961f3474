// Combines two quadtrees of the same tile. It chooses the threshold first, so that it never builds
// a node that it would have to fold.

import ./geometry { Rect, is_divisible, longer_side }
import ./merge_proofs {
  is_no_tighter_than_both, merged_size, part, sums_guarantees, weight_by_parts,
}
import ./quadtree { Node, empty_quarters, family_size, is_folded, is_refined }

pub data Plan { threshold: Int, node_count: Int }

// Finds the least threshold, from that of `a` up, at which the merged nodes fit the budget and
// their total is at most the threshold times the budget. It only goes through all of `a` if that's
// a rise.
pub fn plan(a: Node, b: Node, now: Plan, budget: Int) -> Plan {
  proved require a.tile == b.tile, a.weight + b.weight < Int.max_value(), now.threshold >= 1
  proved require is_refined(a, now.threshold), is_folded(a, now.threshold)
  proved require family_size(a) == now.node_count <= budget, family_size(b) <= Int.max_value()
  claim result.threshold >= now.threshold and a.weight + b.weight <= result.threshold * budget
  claim merged_size(a, b, result.threshold) == result.node_count <= budget
  claim every lower in now.threshold..result.threshold {
    merged_size(a, b, lower) > budget or a.weight + b.weight > lower * budget
  }

  floor = max(now.threshold, (a.weight + b.weight).ceil_div(budget))
  if floor == now.threshold {
    splits = count_new_splits(a, b, floor)
    if splits <= (budget - now.node_count) / 4 {
      return Plan { ..now, node_count: now.node_count + 4 * splits }
    }
  }

  var weights = List<Int>()
  list_split_weights(a, b, floor, edit weights)
  threshold = cutoff(weights, floor, most: (budget - 1) / 4)
  Plan { threshold, node_count: 1 + 4 * weights.count(weight => weight >= threshold) }
}

// How many more nodes a merge splits at the threshold that `a` already has. Only a node that `b`
// has too can gain any weight.
fn count_new_splits(a: Node, b: Node, threshold: Int) -> Int {
  proved require a.tile == b.tile, a.weight + b.weight <= Int.max_value(), threshold >= 1
  proved require is_refined(a, threshold), is_folded(a, threshold)
  proved require family_size(b) <= Int.max_value()
  claim 0 <= result <= family_size(b)
  claim merged_size(a, b, threshold) == family_size(a) + 4 * result
  claim terminates
  decreases longer_side(b.tile)

  if a.weight + b.weight < threshold or not is_divisible(a.tile) { return 0 }
  proof weight_by_parts(a)
  proof weight_by_parts(b)
  proof merge_proofs.size_by_parts(a)
  own = Int(a.children.is_empty())
  if b.children.is_empty() {
    prove every quadrant in 0..4 {
      merged_size(part(a, quadrant), part(b, quadrant), threshold) == family_size(part(a, quadrant))
    } by {
      merge_proofs.empty_keeps_size(part(a, quadrant), part(b, quadrant), threshold)
    }

    return own
  }

  empty = empty_quarters(a.tile)
  of_a = quarters_or(a, empty)
  prove every quadrant in 0..4 { identical(of_a[quadrant], part(a, quadrant)) }
  proof merge_proofs.size_by_parts(b)

  // allow(deep-input): each level halves the sides of a tile, so there are at most 64.
  own
    + count_new_splits(of_a[0], b.children[0], threshold)
    + count_new_splits(of_a[1], b.children[1], threshold)
    + count_new_splits(of_a[2], b.children[2], threshold)
    + count_new_splits(of_a[3], b.children[3], threshold)
}

spec fn count_reaching(weights: [Int], threshold: Int) -> Int {
  weights.count(weight => weight >= threshold)
}

// The least number, from `floor` up, that no more than `most` of the weights reach.
fn cutoff(take weights: List<Int>, floor: Int, most: Int) -> Int {
  proved require most >= 0, every weight in weights { floor <= weight < Int.max_value() }
  claim result >= floor and count_reaching(old weights, result) <= most
  claim every lower in floor..result { count_reaching(old weights, lower) > most }

  if weights.size <= most { return floor }

  // The heaviest one that doesn't fit is left out, along with any that tie with it.
  weights.sort()
  weights[weights.size - most - 1] + 1
}

// Lists the weight of each node that `merge_into` would split.
fn list_split_weights(a: Node, b: Node, threshold: Int, edit weights: List<Int>) {
  proved require a.tile == b.tile, a.weight + b.weight <= Int.max_value(), threshold >= 1
  claim every higher in threshold..=Int.max_value() {
    1 + 4 * (count_reaching(weights, higher) - count_reaching(old weights, higher))
      == merged_size(a, b, higher)
  }

  claim every listed in weights {
    threshold <= listed <= a.weight + b.weight or (old weights).has(listed)
  }

  claim terminates
  decreases longer_side(a.tile)

  proof weight_by_parts(a)
  proof weight_by_parts(b)
  weight = a.weight + b.weight
  if weight < threshold or not is_divisible(a.tile) { return }
  weights.push(weight)
  empty = empty_quarters(a.tile)
  (of_a, of_b) = (quarters_or(a, empty), quarters_or(b, empty))
  prove every quadrant in 0..4 {
    identical(of_a[quadrant], part(a, quadrant)) and identical(of_b[quadrant], part(b, quadrant))
  }

  for quadrant in 0..4 {
    invariant every higher in threshold..=Int.max_value() {
      4 * (
        count_reaching(weights, higher) - count_reaching(old weights, higher)
          - Int(weight >= higher)
      ) == range_list(0, quadrant).sum(done => merged_size(of_a[done], of_b[done], higher) - 1)
    }

    invariant every listed in weights { threshold <= listed <= weight or (old weights).has(listed) }

    // allow(deep-input): each level halves the sides of a tile, so there are at most 64.
    list_split_weights(of_a[quadrant], of_b[quadrant], threshold, edit weights)
  }
}

// Makes each node of `a` weigh what the two have in its tile, and be split just when that reaches
// the threshold. It only visits the nodes that gain weight or may have to fold, and their siblings.
pub fn merge_into(edit a: Node, b: Node, threshold: Int) {
  proved require a.tile == b.tile, a.weight + b.weight <= Int.max_value(), threshold >= 1
  proved require is_refined(a, threshold)
  claim a.tile == b.tile and a.weight == (old a).weight + b.weight
  claim family_size(a) == merged_size(old a, b, threshold)
  claim is_refined(a, threshold) and is_folded(a, threshold)
  claim sums_guarantees(a, old a, b)
  claim every rect: Rect { is_no_tighter_than_both(a, old a, b, rect) }
  claim terminates
  decreases longer_side(b.tile)

  if b.weight == 0 and a.is_surely_folded(threshold) {
    proof merge_proofs.empty_keeps_size(a, b, threshold)
    proof merge_proofs.empty_keeps_counts(a, b)
    return
  }

  proof weight_by_parts(a)
  proof weight_by_parts(b)
  (tile, weight) = (a.tile, a.weight + b.weight)
  if weight < threshold or not is_divisible(tile) {
    a = Node.leaf(tile, weight)
    proof merge_proofs.leaf_merges(a, old a, b)
    return
  }

  var of_a = replace(edit a, Node(tile)).into_quarters()
  empty = empty_quarters(tile)
  of_b = quarters_or(b, empty)
  prove every quadrant in 0..4 {
    identical(of_a[quadrant], part(old a, quadrant))
      and identical(of_b[quadrant], part(b, quadrant))
  }

  // allow(deep-input): each level halves the sides of a tile, so there are at most 64.
  merge_into(edit of_a[0], of_b[0], threshold)
  merge_into(edit of_a[1], of_b[1], threshold)
  merge_into(edit of_a[2], of_b[2], threshold)
  merge_into(edit of_a[3], of_b[3], threshold)
  a = Node.split(tile, weight, of_a)

  proof quadtree.sum_of_four(a.children, child => family_size(child))
  proof merge_proofs.split_sums_guarantees(a, old a, b)
  prove every rect: Rect { is_no_tighter_than_both(a, old a, b, rect) } by {
    merge_proofs.split_is_no_tighter(a, old a, b, rect)
  }
}

// A leaf guarantees nothing to any of its quarters.
fn quarters_or(node: Node, empty: [Node]) -> [Node] {
  if node.children.is_empty() { empty } else { node.children }
}
