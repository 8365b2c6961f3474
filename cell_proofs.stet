// Lemmas about the cells that a family lists.

import ./geometry { Rect, encloses }
import ./quadtree {
  Cell, Node, all_cells, count_enclosed, count_listed, follows_threshold, is_capped, is_folded,
  is_refined, whole_families,
}

// Whether a cell's guaranteed count is just what the family has wholly inside it.
pub spec fn is_exact(cell: Cell, node: Node) -> Bool {
  encloses(node.tile, cell.rect)
    and 0 <= cell.count <= cell.guaranteed
    and cell.guaranteed == count_enclosed(node, cell.rect)
}

pub proof fn guarantees_are_exact(node: Node) {
  claim every cell in all_cells(node) { is_exact(cell, node) }

  whole_families(node, node.tile)
  prove every at, child in node.children {
    every cell in all_cells(child) { is_exact(cell, node) }
  } by {
    guarantees_are_exact(child)
    inside_one_quarter(node, at, cell.rect)
  }
}

// A rectangle inside one quarter gets nothing from the others, and doesn't enclose their parent.
pub proof fn inside_one_quarter(node: Node, at: Int, rect: Rect) {
  require 0 <= at < node.children.size, encloses(node.children[at].tile, rect)
  claim count_enclosed(node, rect) == count_enclosed(node.children[at], rect)

  prove every other, child in node.children { other == at or count_enclosed(child, rect) == 0 } by {
    whole_families(child, rect)
  }
}

pub proof fn listed_counts_add_up(node: Node, rect: Rect) {
  claim count_listed(all_cells(node), rect) == count_enclosed(node, rect)

  prove every child in node.children {
    count_listed(all_cells(child), rect) == count_enclosed(child, rect)
  } by {
    listed_counts_add_up(child, rect)
  }

  prove every done in 0..=node.children.size {
    count_listed(node.children[..done].flat_map(child => all_cells(child)), rect)
      == node.children[..done].sum(child => count_enclosed(child, rect))
  }
}

pub proof fn splits_follow_threshold(node: Node, threshold: Int) {
  require is_refined(node, threshold), is_folded(node, threshold)
  claim every cell in all_cells(node) { follows_threshold(cell, threshold) }

  prove every child in node.children {
    every cell in all_cells(child) { follows_threshold(cell, threshold) }
  } by {
    splits_follow_threshold(child, threshold)
  }
}

pub proof fn split_cells_are_capped(node: Node, threshold: Int) {
  claim if is_capped(node, threshold) {
    every cell in all_cells(node) { not cell.is_split or cell.count <= threshold }
  }

  prove every child in node.children {
    if is_capped(child, threshold) {
      every cell in all_cells(child) { not cell.is_split or cell.count <= threshold }
    }
  } by {
    split_cells_are_capped(child, threshold)
  }
}
