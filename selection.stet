// Choosing some of a shape's leaves by pattern, taking them from a tree and putting them back.
part of leaves

// Some of a shape's leaves. It serves every tree of that shape, whatever the type of its leaves.
pub type Selection {
  shape: Shape,
  mask: Tree<Bool>,  // Stretched over the shape, this is true at each selected leaf.
  pub readonly positions: List<Size>,  // Where those are in the list of all the leaves.
}

// Selects each leaf that's at or under a chosen place, and not at or under one that's left out.
pub fn Shape.select(self, chosen: [Str], left_out: [Str] = []) -> Selection
    fails NotAPattern | Mismatch {
  marks = chosen.map(pattern => (pattern, Tree.leaf(true)))
    + left_out.map(pattern => (pattern, Tree.leaf(false)))
  mask = combined(@skeleton, false, marks)

  var positions = List<Size>()
  for position, is_selected in stretched(mask, @skeleton).leaves() {
    if is_selected { positions.push(position) }
  }

  Selection { shape: self, mask, positions }
}

pub fn Selection.count(self) -> Size { @positions.size }

// The path of each selected leaf, in leaf order.
pub fn Selection.paths(self) -> List<TreePath> { @shape.paths_where(@mask) }

// The tree's selected leaves, in leaf order. The whole tree must have the selection's shape.
pub fn Selection.take_from<T: Owned + Copy>(self, tree: Tree<T>) -> List<T> fails Mismatch {
  @shape.check(tree)
  leaves = tree.leaves()
  @positions.map(position => leaves[position])
}

// The tree with these values in place of its selected leaves.
pub fn Selection.put_into<T: Owned + Copy>(self, tree: Tree<T>, values: [T]) -> Tree<T>
    fails Mismatch | WrongLeafCount {
  @shape.check(tree)
  if values.size != @count() {
    fail WrongLeafCount { expected: @count(), found: values.size }
  }

  var leaves = tree.leaves()
  for at, position in @positions { leaves[position] = values[at] }
  @shape.rebuild(leaves)
}
