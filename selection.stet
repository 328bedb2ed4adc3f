// Choosing some of a shape's leaves by pattern.
part of leaves

// Some of a shape's leaves. It serves every tree of that shape, whatever the type of its leaves.
pub type Selection {
  shape: Shape,
  mask: Tree<Bool>,  // Stretched over the shape, this is true at each selected leaf.
  pub readonly positions: List<Size>,  // Where those are in the list of all the leaves.
}

// Selects each leaf that's at or under a chosen place, and not at or under one that's left out.
pub fn Shape.select(self, chosen: [Str], left_out: [Str] = []) -> Selection
    fails NotAPattern | Mismatch {
  marks = chosen.map(pattern => (pattern, Tree.leaf(true)))
    + left_out.map(pattern => (pattern, Tree.leaf(false)))
  mask = combined(@skeleton, false, marks)

  var positions = List<Size>()
  for position, is_selected in stretched(mask, @skeleton).leaves() {
    if is_selected { positions.push(position) }
  }

  Selection { shape: self, mask, positions }
}

pub fn Selection.count(self) -> Size { @positions.size }

// The path of each selected leaf, in leaf order.
pub fn Selection.paths(self) -> List<TreePath> { @shape.paths_where(@mask) }
