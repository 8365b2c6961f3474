// Groups the hot cells, and gives the rectangle that each group offers. NOTES.md has the rules.
//
// Throughout, `cells` is a family's hot cells, in the order of `hot_spots.hot_cells`.

import ./geometry { Point, Quadrant, Rect, Tile, around, encloses, quadrant_of }
import ./hot_spots { Density, is_dense }
import ./neighbors
import ./quadtree { Cell, Node }

// The smallest rectangle around each group or wide group of two or more cells.
pub fn offered_rects(root: Node, cells: [Cell], density: Density) -> List<Rect> {
  proved require every cell in cells { encloses(root.tile, cell.rect) and not cell.rect.is_empty() }
  claim every rect in result { encloses(root.tile, rect) and not rect.is_empty() }

  groups = neighbors.groups(cells.map(cell => cell.rect)) + wide_groups(root, cells, density)
  groups.filter_map(group => if group.size >= 2 { around(group) } else { none })
}

// Groups the hot cells whose reaches are the same or are neighbors, and so on in turn. That keeps a
// crowd together where some of its cells fall short by chance.
fn wide_groups(root: Node, cells: [Cell], density: Density) -> List<List<Rect>> {
  claim every group in result { are_among(group, cells) }

  var by_reach = Map<Rect, List<Rect>>()
  group_by_reach(root, cells, density, edit by_reach)
  neighbors.groups(by_reach.keys()).map(reaches => reaches.flat_map(reach => by_reach[reach]))
}

spec fn are_among(rects: [Rect], cells: [Cell]) -> Bool {
  every rect in rects {
    any cell in cells { cell.rect == rect }
  }
}

// A hot cell's reach is the largest solid cell that it's in, or else itself.
fn group_by_reach(
  node: Node,
  cells: [Cell],
  density: Density,
  edit by_reach: Map<Rect, List<Rect>>,
) {
  claim every reach, group in by_reach {
    are_among(group, cells) or (old by_reach).get(reach) == group
  }

  if cells.is_empty() { return }
  if is_hot_cell(node, cells) or is_solid(node, cells, density) {
    by_reach[node.tile] = cells.map(cell => cell.rect)
    return
  }

  for quadrant, child in node.children {
    group_by_reach(child, in_quarter(cells, node.tile, quadrant), density, edit by_reach)
  }
}

fn is_hot_cell(node: Node, cells: [Cell]) -> Bool { cells is [only] and only.rect == node.tile }

fn is_solid(node: Node, cells: [Cell], density: Density) -> Bool {
  node.children.all(child => child.weight >= 1 or child.tile.is_empty())
    and is_dense(node.weight, node.tile, density)
    and any quadrant, child in node.children {
      is_hot_cell(child, in_quarter(cells, node.tile, quadrant))
    }
}

// The cells come quarter by quarter, so a binary search finds those of one.
fn in_quarter(cells: [Cell], tile: Tile, quadrant: Quadrant) -> [Cell] {
  rest = cells[cells.partition_point(cell => quadrant_of(tile, first_corner(cell)) < quadrant)..]
  rest[..rest.partition_point(cell => quadrant_of(tile, first_corner(cell)) == quadrant)]
}

fn first_corner(cell: Cell) -> Point { Point(cell.rect.x0, cell.rect.y0) }
