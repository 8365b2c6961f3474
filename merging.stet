// Merges one quadtree into another of the same tile. It chooses the threshold first, so that it
// never builds a node that it would have to fold.
//
// The receiver may be huge, and take in thousands of small trees. So a merge may go through all of
// the other tree, but through all of the receiver only if the threshold rises.

import ./geometry { Rect, is_divisible, longer_side }
import ./merge_proofs {
  is_no_tighter_than_both, merged_size, part, sums_guarantees, weight_by_parts,
}
import ./quadtree { Node, family_size, is_folded, is_refined }
import ./quarters { Quarters, take_quarters }

// The threshold to merge at, and the nodes that the receiver will then have.
pub data Plan { threshold: Int, node_count: Int }

// Whether the merged nodes fit the budget, and their total is at most the threshold times that.
spec fn fits(receiver: Node, other: Node, threshold: Int, budget: Int) -> Bool {
  merged_size(receiver, other, threshold) <= budget
    and receiver.weight + other.weight <= threshold * budget
}

// Keeps the receiver's threshold, if the merge fits at that. It only visits the other tree's nodes,
// so it has to be told how many the receiver has.
pub fn plan_without_rise(
  receiver: Node,
  other: Node,
  threshold: Int,
  budget: Int,
  receiver_size: Int,
) -> Plan? {
  proved require receiver.tile == other.tile, receiver.weight + other.weight <= Int.max_value()
  proved require threshold >= 1, is_refined(receiver, threshold), is_folded(receiver, threshold)
  proved require family_size(receiver) == receiver_size <= budget
  proved require family_size(other) <= Int.max_value()
  claim (result is not none) == fits(receiver, other, threshold, budget)
  claim if result is some(plan) {
    plan.threshold == threshold and plan.node_count == merged_size(receiver, other, threshold)
  }

  if receiver.weight + other.weight > i128(threshold) * budget { return none }
  splits = count_new_splits(receiver, other, threshold)
  if splits > (budget - receiver_size) / 4 { return none }
  Plan { threshold, node_count: receiver_size + 4 * splits }
}

// Finds the least threshold, from the receiver's up, at which the merge fits. It goes through both
// trees.
pub fn plan_with_rise(receiver: Node, other: Node, threshold: Int, budget: Int) -> Plan {
  proved require receiver.tile == other.tile, receiver.weight + other.weight < Int.max_value()
  proved require threshold >= 1, budget >= 1
  claim result.threshold >= threshold and fits(receiver, other, result.threshold, budget)
  claim result.node_count == merged_size(receiver, other, result.threshold)
  claim every lower in threshold..result.threshold { not fits(receiver, other, lower, budget) }

  floor = max(threshold, (receiver.weight + other.weight).ceil_div(budget))
  var weights = List<Int>()
  list_split_weights(receiver, other, floor, edit weights)
  least = cutoff(weights, floor, most: (budget - 1) / 4)
  Plan { threshold: least, node_count: 1 + 4 * weights.count(weight => weight >= least) }
}

// How many more nodes a merge splits at the threshold that the receiver already has. Only a node
// that the other tree has too can gain any weight.
fn count_new_splits(receiver: Node, other: Node, threshold: Int) -> Int {
  proved require receiver.tile == other.tile, receiver.weight + other.weight <= Int.max_value()
  proved require threshold >= 1, is_refined(receiver, threshold), is_folded(receiver, threshold)
  proved require family_size(other) <= Int.max_value()
  claim 0 <= result <= family_size(other)
  claim merged_size(receiver, other, threshold) == family_size(receiver) + 4 * result
  claim terminates
  decreases longer_side(other.tile)

  if receiver.weight + other.weight < threshold or not is_divisible(receiver.tile) { return 0 }
  proof weight_by_parts(receiver)
  proof weight_by_parts(other)
  proof merge_proofs.size_by_parts(receiver)
  splits_here = Int(receiver.children.is_empty())
  if other.children.is_empty() {
    prove every quadrant in 0..4 {
      merged_size(part(receiver, quadrant), part(other, quadrant), threshold)
        == family_size(part(receiver, quadrant))
    } by {
      merge_proofs.empty_keeps_size(part(receiver, quadrant), part(other, quadrant), threshold)
    }

    return splits_here
  }

  own_quarters = Quarters(receiver).nodes()
  proof merge_proofs.size_by_parts(other)

  // allow(deep-input): each level halves the sides of a tile, so there are at most 64.
  splits_here
    + count_new_splits(own_quarters[0], other.children[0], threshold)
    + count_new_splits(own_quarters[1], other.children[1], threshold)
    + count_new_splits(own_quarters[2], other.children[2], threshold)
    + count_new_splits(own_quarters[3], other.children[3], threshold)
}

spec fn count_reaching(weights: [Int], threshold: Int) -> Int {
  weights.count(weight => weight >= threshold)
}

// The least number, from `floor` up, that no more than `most` of the weights reach.
fn cutoff(take weights: List<Int>, floor: Int, most: Int) -> Int {
  proved require most >= 0, every weight in weights { floor <= weight < Int.max_value() }
  claim result >= floor and count_reaching(old weights, result) <= most
  claim every lower in floor..result { count_reaching(old weights, lower) > most }

  if weights.size <= most { return floor }

  // The heaviest one that doesn't fit is left out, along with any that tie with it.
  weights.sort()
  weights[weights.size - most - 1] + 1
}

// Lists the weight of each node that `merge_into` would split.
fn list_split_weights(receiver: Node, other: Node, threshold: Int, edit weights: List<Int>) {
  proved require receiver.tile == other.tile, receiver.weight + other.weight <= Int.max_value()
  proved require threshold >= 1
  claim every higher in threshold..=Int.max_value() {
    1 + 4 * (count_reaching(weights, higher) - count_reaching(old weights, higher))
      == merged_size(receiver, other, higher)
  }

  claim every listed in weights {
    threshold <= listed <= receiver.weight + other.weight or (old weights).has(listed)
  }

  claim terminates
  decreases longer_side(receiver.tile)

  proof weight_by_parts(receiver)
  proof weight_by_parts(other)
  weight = receiver.weight + other.weight
  if weight < threshold or not is_divisible(receiver.tile) { return }
  weights.push(weight)
  (own_quarters, other_quarters) = (Quarters(receiver).nodes(), Quarters(other).nodes())
  for quadrant in 0..4 {
    invariant every higher in threshold..=Int.max_value() {
      4 * (
        count_reaching(weights, higher) - count_reaching(old weights, higher)
          - Int(weight >= higher)
      )
        == range_list(0, quadrant)
          .sum(done => merged_size(own_quarters[done], other_quarters[done], higher) - 1)
    }

    invariant every listed in weights { threshold <= listed <= weight or (old weights).has(listed) }

    // allow(deep-input): each level halves the sides of a tile, so there are at most 64.
    list_split_weights(own_quarters[quadrant], other_quarters[quadrant], threshold, edit weights)
  }
}

// Makes each node of the receiver weigh what the two have in its tile, and be split just when that
// reaches the threshold. It only visits the nodes that gain weight or may have to fold, and their
// siblings.
pub fn merge_into(edit receiver: Node, other: Node, threshold: Int) {
  proved require receiver.tile == other.tile, receiver.weight + other.weight <= Int.max_value()
  proved require threshold >= 1, is_refined(receiver, threshold)
  claim receiver.tile == other.tile and receiver.weight == (old receiver).weight + other.weight
  claim family_size(receiver) == merged_size(old receiver, other, threshold)
  claim is_refined(receiver, threshold) and is_folded(receiver, threshold)
  claim sums_guarantees(receiver, old receiver, other)
  claim every rect: Rect { is_no_tighter_than_both(receiver, old receiver, other, rect) }
  claim terminates
  decreases longer_side(other.tile)

  if other.weight == 0 and receiver.is_surely_folded(threshold) {
    proof merge_proofs.empty_keeps_size(receiver, other, threshold)
    proof merge_proofs.empty_keeps_counts(receiver, other)
    return
  }

  proof weight_by_parts(receiver)
  proof weight_by_parts(other)
  (tile, weight) = (receiver.tile, receiver.weight + other.weight)
  if weight < threshold or not is_divisible(tile) {
    receiver = Node.leaf(tile, weight)
    proof merge_proofs.leaf_merges(receiver, old receiver, other)
    return
  }

  var own_quarters = take_quarters(edit receiver)
  other_quarters = Quarters(other).nodes()

  // allow(deep-input): each level halves the sides of a tile, so there are at most 64.
  merge_into(edit own_quarters[0], other_quarters[0], threshold)
  merge_into(edit own_quarters[1], other_quarters[1], threshold)
  merge_into(edit own_quarters[2], other_quarters[2], threshold)
  merge_into(edit own_quarters[3], other_quarters[3], threshold)
  receiver = Node.split(tile, weight, own_quarters)

  proof quadtree.sum_of_four(receiver.children, child => family_size(child))
  proof merge_proofs.split_sums_guarantees(receiver, old receiver, other)
  prove every rect: Rect { is_no_tighter_than_both(receiver, old receiver, other, rect) } by {
    merge_proofs.split_is_no_tighter(receiver, old receiver, other, rect)
  }
}
