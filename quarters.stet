// Gives any node four quarters, so that a merge can go down two trees in step where only one is
// split. A leaf guarantees nothing to its quarters, so they're empty nodes.

import ./merge_proofs { part }
import ./quadtree { Node, empty_quarters }

// A node's quarters, for reading. A split node's are borrowed, since returning them as a list would
// copy their whole families. A leaf has none to lend, so they're made.
pub type Quarters = borrowed([Node]) | made(List<Node>)

pub fn Quarters.new(node: Node) -> Quarters {
  claim result.nodes().size == 4
  claim every quadrant in 0..4 { identical(result.nodes()[quadrant], part(node, quadrant)) }

  if node.children.is_empty() { :made(empty_quarters(node.tile)) } else { :borrowed(node.children) }
}

pub fn Quarters.nodes(self) -> [Node] {
  match self {
    :borrowed(children) => children
    :made(empty) => empty
  }
}

// Moves a node's quarters out for editing, and leaves it empty. They can't be edited in place,
// since a node's weight always has to agree with theirs.
pub fn take_quarters(edit node: Node) -> List<Node> {
  claim result.size == 4
  claim every quadrant in 0..4 { identical(result[quadrant], part(old node, quadrant)) }

  // Without `replace`, the caller would still own the children, and they'd be copied.
  tile = node.tile
  taken = replace(edit node, Node(tile))
  if taken.children.is_empty() { empty_quarters(tile) } else { taken.children }
}
