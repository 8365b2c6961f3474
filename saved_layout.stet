// The numbers that a map is saved as, and the rules that they have to keep to be loaded.

part of densitymap

spec fn saved_settings(map: DensityMap) -> [Int] {
  Rect { x0, y0, x1, y1 } = map.region()
  [x0, y0, x1, y1, map.node_budget, map.split_at, map.split_threshold]
}

spec fn saved_numbers(map: DensityMap) -> [Int] {
  saved_settings(map) + quadtree.all_weights(map.root)
}

// The region, the budget and the two thresholds are saved before the weights.
const first_weight_at = 7

fn DensityMap.to_numbers(self) -> List<Int> {
  claim result == saved_numbers(self) and result.size == first_weight_at + @node_count

  Rect { x0, y0, x1, y1 } = @region()
  var numbers: List<Int> = [x0, y0, x1, y1, @node_budget, @split_at, @split_threshold]
  @root.list_weights(edit numbers)
  numbers
}

proof fn saved_weights_are_listed(numbers: [Int]) {
  claim every saved: DensityMap {
    if numbers == saved_numbers(saved) {
      load_proofs.is_listed_at(saved.root, numbers, first_weight_at)
        and numbers.size == first_weight_at + saved.node_count
    }
  } by {
    load_proofs.weights_are_listed(saved.root, saved_settings(saved), [], numbers)
  }
}

// What the numbers say of a map before its tree is read. Any of it may be forged.
data Summary {
  region: Rect,
  node_budget: Int,
  split_at: Int,
  split_threshold: Int,
  total: Int,
  node_count: Int,
}

// Fails if the numbers end before the first weight, which is the total.
fn read_summary(numbers: [Int]) -> Summary fails BadBytes {
  [x0, y0, x1, y1, node_budget, split_at, split_threshold, total, ..] =
    numbers else fail :breaks_rules
  (region, node_count) = (Rect(x0, y0, x1, y1), numbers.size - first_weight_at)
  Summary { region, node_budget, split_at, split_threshold, total, node_count }
}

fn Summary.keeps_rules(self) -> Bool {
  @could_start_a_map()
    and @has_loadable_total()
    and @fits_budget()
    and @is_threshold_high_enough()
    and @is_threshold_low_enough()
}

fn Summary.could_start_a_map(self) -> Bool {
  not @region.is_empty() and is_measurable(@region) and @node_budget >= 1 and @split_at >= 1
}

// A forged total near the largest Int would make `add` overflow. A real map can only get here by
// adding over 3 * 10^18 points, one at a time.
const max_loaded_total = 1 << 62

fn Summary.has_loadable_total(self) -> Bool { 0 <= @total <= max_loaded_total }

fn Summary.fits_budget(self) -> Bool { @node_count <= @node_budget }

// The threshold never falls, and keeps up with a node's fair share of the total.
fn Summary.is_threshold_high_enough(self) -> Bool {
  @split_threshold >= @split_at and i128(@split_threshold) * @node_budget >= @total
}

// Once it has risen, it has the ceiling that `is_within_ceiling` gives.
fn Summary.is_threshold_low_enough(self) -> Bool {
  proved require @could_start_a_map(), @has_loadable_total()

  @split_threshold == @split_at
    or (i128(@split_threshold) - 1) * @node_budget <= i128(count_levels(@region)) * @total * 4
}

// The real points aren't saved, so the map's claims are kept by stand-ins for them.
fn loaded_map(summary: Summary, take root: Node) -> DensityMap {
  proved require summary.keeps_rules(), root.tile == summary.region
  proved require root.weight == summary.total, family_size(root) == summary.node_count
  proved require is_refined(root, summary.split_threshold), is_folded(root, summary.split_threshold)
  claim identical(result.root, root)

  prove every rect: Rect {
    count_enclosed(root, rect)
      <= true_count(stand_in_points(root), rect)
      <= count_overlapped(root, rect)
  } by {
    load_proofs.stand_ins_fit(root, rect)
  }

  Summary { node_budget, node_count, split_threshold, split_at, .. } = summary
  DensityMap {
    node_budget,
    node_count,
    split_threshold,
    split_at,
    accepted: proof_only(stand_in_points(root)),
    is_merged: proof_only(not is_capped(root, split_threshold)),
    root,
  }
}
