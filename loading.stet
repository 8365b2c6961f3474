// Rebuilds a quadtree from its saved weights, which may be forged.

import ./envelope { BadBytes }
import ./geometry { Tile, is_divisible, longer_side, quarter }
import ./load_proofs { is_alike, is_saved_at }
import ./quadtree { Node, family_size, is_folded, is_refined }

// Reads the tree whose weights start at `start`. It fails if any are left over.
pub fn read_tree(weights: [Int], start: Size, region: Tile, threshold: Int) -> Node fails BadBytes {
  proved require threshold >= 1

  var at: Size = start
  root = read_family(weights, edit at, region, threshold)
  if at != weights.size { fail :breaks_rules }
  root
}

// Reads the family whose weights start at `at`, and moves past them. The tree's shape isn't saved,
// since a node is split just when its weight reaches the threshold.
fn read_family(weights: [Int], edit at: Size, tile: Tile, threshold: Int) -> Node fails BadBytes {
  proved require threshold >= 1
  claim if succeeds {
    result.tile == tile
      and weights.get(old at) == result.weight
      and at == old at + family_size(result)
  }

  claim if succeeds {
    is_refined(result, threshold) and is_folded(result, threshold)
  }

  // Any family that keeps the rules is read back.
  claim every saved: Node {
    if is_saved_at(saved, weights, old at, tile, threshold) {
      succeeds and is_alike(result, saved) and family_size(result) == family_size(saved)
    }
  }

  claim terminates
  decreases longer_side(tile)

  weight = weights.get(at) else fail :breaks_rules
  at += 1
  if weight < 0 or (weight > 0 and tile.is_empty()) { fail :breaks_rules }
  if weight < threshold or not is_divisible(tile) { return Node.leaf(tile, weight) }

  // allow(deep-input): each level halves the sides of a tile, so there are at most 64.
  a = read_family(weights, edit at, quarter(tile, 0), threshold)
  b = read_family(weights, edit at, quarter(tile, 1), threshold)
  c = read_family(weights, edit at, quarter(tile, 2), threshold)
  d = read_family(weights, edit at, quarter(tile, 3), threshold)
  prove every saved: Node {
    if is_saved_at(saved, weights, old at, tile, threshold) {
      saved.children.size == 4
        and saved.weight == weight
        and is_alike(a, saved.children[0])
        and is_alike(b, saved.children[1])
        and is_alike(c, saved.children[2])
        and is_alike(d, saved.children[3])
        and saved.count == weight - a.weight - b.weight - c.weight - d.weight
        and at == old at + family_size(saved)
    }
  } by {
    quadtree.sum_of_four(saved.children, child => child.weight)
    quadtree.sum_of_four(saved.children, child => family_size(child))
  }

  if i128(a.weight) + b.weight + c.weight + d.weight > weight { fail :breaks_rules }
  Node.split(tile, weight, [a, b, c, d])
}
