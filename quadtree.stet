// A quadtree of counts. Its caller decides when a cell is full, and when a family is light.

import ./geometry {
  Point, Quadrant, Rect, Tile, encloses, is_divisible, levels, longer_side, overlaps, quadrant_of,
  quarter,
}

// A node and all the nodes below it are a family.
pub type Node {
  pub readonly tile: Tile,
  // The points that are known to be in the tile, but not in which of its quarters.
  pub readonly count: Int = 0,
  // The counts of the whole family.
  pub readonly weight: Int = 0,
  pub readonly children: List<Node> = [],
  // No split node in the family weighs less than this. Weights only grow, so it's left to go stale
  // until a fold gets here.
  weight_floor: Int = Int.max_value(),
}
  claim 0 <= @count <= @weight
  claim @weight == @count + @children.sum(child => child.weight)
  claim @children.size == 0 or (@children.size == 4 and is_divisible(@tile))
  claim every quadrant, child in @children { child.tile == quarter(@tile, quadrant) }
  claim if @tile.is_empty() { @weight == 0 }
  claim @children.is_empty() or @weight_floor <= @weight
  claim every child in @children { @weight_floor <= child.weight_floor }

// What became of the leaf that counted a point.
pub type Outcome = counted | split | needs_room

pub spec fn family_size(node: Node) -> Int {
  claim result >= 1

  1 + node.children.sum(child => family_size(child))
}

// Whether every leaf that can split has less than the threshold.
pub spec fn is_refined(node: Node, threshold: Int) -> Bool {
  (node.count < threshold or not node.children.is_empty() or not is_divisible(node.tile))
    and every child in node.children { is_refined(child, threshold) }
}

// Whether no split node holds more than the threshold itself.
pub spec fn is_capped(node: Node, threshold: Int) -> Bool {
  (node.count <= threshold or node.children.is_empty())
    and every child in node.children { is_capped(child, threshold) }
}

// Whether every family that weighs less than the threshold is a single leaf.
pub spec fn is_folded(node: Node, threshold: Int) -> Bool {
  (node.weight >= threshold or node.children.is_empty())
    and every child in node.children { is_folded(child, threshold) }
}

// Whether the point is in a leaf that can split, and would take its count to the threshold.
pub spec fn fills_leaf(node: Node, point: Point, threshold: Int) -> Bool {
  if not node.tile.has(point) { return false }
  if node.children.is_empty() {
    return node.count + 1 >= threshold and is_divisible(node.tile)
  }

  any child in node.children { fills_leaf(child, point, threshold) }
}

// The smallest of a family's cells that has the point.
pub spec fn leaf_at(node: Node, point: Point) -> Cell {
  claim not result.is_split and result.rect.has(point) == node.tile.has(point)

  if node.children.is_empty() { return node.cell() }
  leaf_at(node.children[quadrant_of(node.tile, point)], point)
}

// Whether the rectangle is one of a family's split cells, and has that guaranteed count.
pub spec fn has_split_cell(node: Node, rect: Rect, guaranteed: Int) -> Bool {
  claim if result { encloses(node.tile, rect) and guaranteed <= node.weight }

  (node.tile == rect and node.weight == guaranteed and not node.children.is_empty())
    or any child in node.children { has_split_cell(child, rect, guaranteed) }
}

pub proof fn split_cells_are_heavy(node: Node, threshold: Int) {
  require is_folded(node, threshold)
  claim every rect: Rect {
    every guaranteed: Int {
      if has_split_cell(node, rect, guaranteed) { guaranteed >= threshold }
    }
  }
}

pub proof fn stays_refined(node: Node, threshold: Int, higher: Int) {
  claim if is_refined(node, threshold) and threshold <= higher { is_refined(node, higher) }
}

pub proof fn stays_capped(node: Node, threshold: Int, higher: Int) {
  claim if is_capped(node, threshold) and threshold <= higher { is_capped(node, higher) }
}

// It takes many points to keep many nodes. Each split node has at least the threshold in its
// family, and a point is in only one family on each level.
pub proof fn nodes_need_points(node: Node, threshold: Int, side: Int) {
  require is_folded(node, threshold), threshold >= 1, longer_side(node.tile) <= side
  claim (family_size(node) - 1) * threshold <= 4 * (levels(side) - 1) * node.weight

  if not node.children.is_empty() {
    half = (side + 1) / 2
    (a, b, c, d) = (node.children[0], node.children[1], node.children[2], node.children[3])
    nodes_need_points(a, threshold, half)
    nodes_need_points(b, threshold, half)
    nodes_need_points(c, threshold, half)
    nodes_need_points(d, threshold, half)
    sum_of_four(node.children, child => family_size(child))
    sum_of_four(node.children, child => child.weight)
    prove levels(side) == levels(half) + 1

    // The quarters' weights pay for the nodes below them, and this family's for the four quarters.
    prove (family_size(node) - 5) * threshold <= 4 * (levels(half) - 1) * (node.weight - node.count)
    prove (levels(half) - 1) * node.count >= 0
  }
}

pub proof fn sum_of_four(nodes: [Node], amount: fn(Node) -> Int) {
  require nodes.size == 4
  claim nodes.sum(amount)
    == amount(nodes[0]) + amount(nodes[1]) + amount(nodes[2]) + amount(nodes[3])
}

pub fn Node.new(tile: Tile) -> Node { Node { tile } }

pub fn Node.leaf(tile: Tile, count: Int) -> Node {
  proved require count >= 0, count == 0 or not tile.is_empty()

  Node { tile, count, weight: count }
}

// The node itself holds whatever of the weight its children don't.
pub fn Node.split(tile: Tile, weight: Int, take children: List<Node>) -> Node {
  proved require is_divisible(tile), not tile.is_empty(), children.size == 4
  proved require every quadrant, child in children { child.tile == quarter(tile, quadrant) }
  proved require children.sum(child => child.weight) <= weight
  claim result.tile == tile and result.weight == weight and identical(result.children, children)

  var count = weight, weight_floor = weight
  for at, child in children {
    invariant count == weight - children[..at].sum(done => done.weight)
    invariant weight_floor <= weight
      and every done in children[..at] { weight_floor <= done.weight_floor }

    count -= child.weight
    weight_floor = min(weight_floor, child.weight_floor)
  }

  Node { tile, count, weight, children, weight_floor }
}

// Counts a point in the leaf that has it, which splits if its count has reached the threshold.
pub fn Node.add(edit self, point: Point, threshold: Int, has_room: Bool) -> Outcome {
  proved require @tile.has(point), threshold >= 1
  claim @tile == old @tile and @weight == old @weight + 1
  claim family_size(self) == family_size(old self) + if result is :split { 4 } else { 0 }
  claim (result is not :counted) == fills_leaf(old self, point, threshold)
  claim if result is not :counted { (result is :split) == has_room and @weight >= threshold }
  claim if is_folded(old self, threshold) { is_folded(self, threshold) }
  claim if is_refined(old self, threshold) {
    is_refined(self, threshold + Int(result is :needs_room))
  }

  claim if is_refined(old self, threshold) and is_capped(old self, threshold) {
    is_capped(self, threshold)
  }

  claim every rect: Rect {
    count_enclosed(self, rect)
      == count_enclosed(old self, rect) + Int(encloses(rect, leaf_at(old self, point).rect))
  }

  claim every rect: Rect {
    count_overlapped(self, rect) >= count_overlapped(old self, rect) + Int(rect.has(point))
  }

  claim if result is :needs_room { leaf_at(old self, point).count + 1 >= threshold }
  claim result is :split or @weight_floor == old @weight_floor
  claim every rect: Rect {
    every guaranteed: Int {
      if has_split_cell(old self, rect, guaranteed) {
        has_split_cell(self, rect, guaranteed + Int(rect.has(point)))
      }
    }
  }

  proof stays_refined(self, threshold, threshold + 1)
  @weight += 1
  if not @children.is_empty() {
    quadrant = quadrant_of(@tile, point)
    outcome = @children[quadrant].add(point, threshold, has_room)
    if outcome is :split {
      @weight_floor = min(@weight_floor, @children[quadrant].weight_floor)
    }

    return outcome
  }

  @count += 1
  if @count < threshold or not is_divisible(@tile) { return :counted }
  if not has_room { return :needs_room }
  @children = empty_quarters(@tile)
  @weight_floor = @weight
  :split
}

pub fn empty_quarters(tile: Tile) -> List<Node> {
  [Node(quarter(tile, 0)), Node(quarter(tile, 1)), Node(quarter(tile, 2)), Node(quarter(tile, 3))]
}

// Folds each family that weighs less than the threshold into one leaf, and returns how many nodes
// that freed.
pub fn Node.fold(edit self, threshold: Int) -> Int {
  proved require family_size(self) <= Int.max_value()
  claim @tile == old @tile and @weight == old @weight
  claim result >= 0 and family_size(self) == family_size(old self) - result
  claim is_folded(self, threshold)
  claim if is_refined(old self, threshold) { is_refined(self, threshold) }
  claim if is_capped(old self, threshold) { is_capped(self, threshold) }
  claim terminates
  claim every rect: Rect { is_no_tighter(self, old self, rect) }
  claim every rect: Rect {
    every guaranteed: Int {
      if has_split_cell(old self, rect, guaranteed) and guaranteed >= threshold {
        has_split_cell(self, rect, guaranteed)
      }
    }
  }

  claim every cell in all_cells(self) {
    any before in all_cells(old self) {
      before.rect == cell.rect and before.guaranteed == cell.guaranteed
    }
  }

  // The threshold can rise with every point, so a fold mustn't visit every node.
  if @is_surely_folded(threshold) { return 0 }

  var freed = 0
  @weight_floor = @weight
  for edit child in @children {
    invariant freed >= 0
    invariant freed + @children.sum(each => family_size(each)) == family_size(old self) - 1

    // allow(deep-input): each level halves the sides of a tile, so there are at most 64.
    freed += child.fold(threshold)
    @weight_floor = min(@weight_floor, child.weight_floor)
  }

  if @weight < threshold {
    // The children are lighter still, so they're all leaves by now.
    prove every child in @children { child.weight < threshold and child.children.is_empty() }
    freed += @children.size
    @children = []
    @count = @weight
    @weight_floor = Int.max_value()
    prove every rect: Rect { is_no_tighter(self, old self, rect) } by {
      whole_families(old self, rect)
    }
  }

  freed
}

// Whether the family is known to have nothing to fold, without looking below this node.
pub fn Node.is_surely_folded(self, threshold: Int) -> Bool {
  claim if result { is_folded(self, threshold) } by { nothing_to_fold(self, threshold) }

  threshold <= @weight_floor
}

proof fn nothing_to_fold(node: Node, threshold: Int) {
  require threshold <= node.weight_floor
  claim is_folded(node, threshold)
}

// What callers are told about a node.
pub data Cell {
  rect: Rect,
  // The points that it holds itself, and not in a smaller cell.
  count: Int,
  // The points that are certainly in it, which are its own and those of the cells inside it.
  guaranteed: Int,
  is_split: Bool,
}

pub fn Node.cell(self) -> Cell {
  Cell { rect: @tile, count: @count, guaranteed: @weight, is_split: not @children.is_empty() }
}

// A family's cells, each before its quarters.
pub spec fn all_cells(node: Node) -> [Cell] {
  [node.cell()] + node.children.flat_map(child => all_cells(child))
}

// The counts of the listed cells that lie wholly inside the rectangle.
pub spec fn count_listed(cells: [Cell], rect: Rect) -> Int {
  cells.sum(cell => if encloses(rect, cell.rect) { cell.count } else { 0 })
}

// A cell of one unit is never split. Any other is split just when its guaranteed count has reached
// the threshold.
pub spec fn follows_threshold(cell: Cell, threshold: Int) -> Bool {
  if longer_side(cell.rect) <= 1 { return not cell.is_split }
  cell.is_split == (cell.guaranteed >= threshold)
}

pub fn Node.list_cells(self, edit cells: List<Cell>) {
  claim cells == old cells + all_cells(self)
  claim cells.size == old cells.size + family_size(self)
  claim cells.sum(cell => cell.count) == (old cells).sum(cell => cell.count) + @weight

  cells.push(@cell())
  for at, child in @children {
    invariant cells == old cells + [@cell()] + @children[..at].flat_map(done => all_cells(done))
    invariant cells.sum(cell => cell.count)
      == (old cells).sum(cell => cell.count) + @count + @children[..at].sum(done => done.weight)

    child.list_cells(edit cells)
  }
}

// A family's weights, each before those of its quarters.
pub spec fn all_weights(node: Node) -> [Int] {
  [node.weight] + node.children.flat_map(child => all_weights(child))
}

pub fn Node.list_weights(self, edit weights: List<Int>) {
  claim weights == old weights + all_weights(self)
  claim weights.size == old weights.size + family_size(self)

  weights.push(@weight)
  for child in @children { child.list_weights(edit weights) }
}

// A true count is at least `lower` and at most `upper`.
pub data Bounds { lower: Int, upper: Int }

// The counts of the family's nodes that lie wholly inside the rectangle.
pub spec fn count_enclosed(node: Node, rect: Rect) -> Int {
  (if encloses(rect, node.tile) { node.count } else { 0 })
    + node.children.sum(child => count_enclosed(child, rect))
}

// The counts of the family's nodes that share a point with the rectangle.
pub spec fn count_overlapped(node: Node, rect: Rect) -> Int {
  (if overlaps(rect, node.tile) { node.count } else { 0 })
    + node.children.sum(child => count_overlapped(child, rect))
}

// Whether a rectangle's bounds after a change take in its bounds from before.
spec fn is_no_tighter(after: Node, before: Node, rect: Rect) -> Bool {
  count_enclosed(after, rect) <= count_enclosed(before, rect)
    and count_overlapped(after, rect) >= count_overlapped(before, rect)
}

// Only looks below the nodes that the rectangle's edge cuts through.
pub fn Node.bounds(self, rect: Rect) -> Bounds {
  claim result.lower == count_enclosed(self, rect)
  claim result.upper == count_overlapped(self, rect)
  claim 0 <= result.lower <= result.upper <= @weight

  proof whole_families(self, rect)
  if encloses(rect, @tile) { return Bounds { lower: @weight, upper: @weight } }
  if not overlaps(rect, @tile) { return Bounds { lower: 0, upper: 0 } }

  var lower = 0, upper = @count
  for at, child in @children {
    invariant 0 <= lower <= upper <= @count + @children[..at].sum(done => done.weight)

    part = child.bounds(rect)
    lower += part.lower
    upper += part.upper
  }

  Bounds { lower, upper }
}

// A rectangle that doesn't cut a tile takes all of its family, or none.
pub proof fn whole_families(node: Node, rect: Rect) {
  claim 0 <= count_enclosed(node, rect) <= count_overlapped(node, rect) <= node.weight
  claim if encloses(rect, node.tile) { count_enclosed(node, rect) == node.weight }
  claim if not overlaps(rect, node.tile) { count_overlapped(node, rect) == 0 }

  if not node.children.is_empty() {
    whole_families(node.children[0], rect)
    whole_families(node.children[1], rect)
    whole_families(node.children[2], rect)
    whole_families(node.children[3], rect)
  }
}
