// Choosing some of a shape's leaves by pattern, taking them from a tree and putting them back.
part of leaves

// How a selection's leaves are split into blocks, each of which is in leaf order.
pub type SelectionOrder =
  | by_leaf     // They're all in one block.
  | by_pattern  // Each chosen pattern has a block, in the order that they're listed.

// Some of a shape's leaves. It serves every tree of that shape, whatever the type of its leaves.
pub type Selection {
  shape: Shape,
  mask: Tree<Bool>,  // Stretched over the shape, this is true at each selected leaf.
  pub readonly positions: List<Size>,  // Where those are among all the leaves, block by block.
  pub readonly block_sizes: List<Size>,
}
  claim @positions.all_distinct(position => position)
  claim every position in @positions { position < @shape.leaf_count }

spec fn any_reaches(skeleton: Tree<()>, patterns: [Str], route: [Int]) -> Bool {
  any written in patterns {
    steps_of(written) is some(steps) and is_reached(skeleton, steps, route)
  }
}

// Selects each leaf that's at or under a chosen place, and not at or under one that's left out.
pub fn Shape.select(
  self,
  chosen: [Str],
  left_out: [Str] = [],
  order: SelectionOrder = :by_leaf,
) -> Selection fails NotAPattern | Mismatch {
  claim if succeeds { identical(result.shape, self) }
  claim every route: [Int] {
    if succeeds and @skeleton.leaf_position(route) is some(position) {
      result.positions.has(position)
        == (any_reaches(@skeleton, chosen, route) and not any_reaches(@skeleton, left_out, route))
    }
  }

  marks = chosen.map(pattern => (pattern, Tree.leaf(true)))
    + left_out.map(pattern => (pattern, Tree.leaf(false)))
  mask = combined(@skeleton, false, marks)

  flags = stretched(mask, @skeleton)
  proof same_shape_same_count(@skeleton, flags)
  prove every route: [Int] {
    if @skeleton.leaf_position(route) is some(position) {
      flags.leaf_list().get(position)
        == (any_reaches(@skeleton, chosen, route) and not any_reaches(@skeleton, left_out, route))
    }
  } by {
    stretching_follows_routes(@skeleton, mask, flags, route)
    leaving_out_wins(@skeleton, marks, chosen, left_out, route)
  }

  positions = true_positions(flags.leaves())
  match order {
    :by_leaf => Selection { shape: self, mask, block_sizes: [positions.size], positions }
    :by_pattern => {
      blocks = @split_by_pattern(positions, chosen)
      block_sizes: List<Size> = blocks.map(block => block.size)
      Selection { shape: self, mask, block_sizes, positions: blocks.flatten() }
    }
  }
}

// Gives each position to the first pattern that reaches it. If a leaf were in two blocks, putting
// back could give it two values, and one of them would be lost.
fn Shape.split_by_pattern(self, positions: [Size], chosen: [Str]) -> List<List<Size>>
    fails NotAPattern | Mismatch {
  // The later setting wins, so the patterns are numbered from the last to the first.
  numbered = List.filled_by(chosen.size, i => (chosen[i], Tree<Size>.leaf(i))).reversed()
  block_numbers = @with_settings(chosen.size, numbered).leaves()

  var blocks = List.filled(chosen.size, List<Size>())
  for position in positions { blocks[block_numbers[position]].push(position) }
  blocks
}

fn true_positions(flags: [Bool]) -> List<Size> {
  claim result.strictly_sorted((a, b) => a < b)
  claim every position in result { position < flags.size }
  claim every position, flag in flags { result.has(position) == flag }

  var positions = List<Size>()
  for at, flag in flags {
    if flag { positions.push(at) }
  }

  positions
}

pub fn Selection.count(self) -> Size { @positions.size }

// The path of the leaf at each of the selection's positions.
pub fn Selection.paths(self) -> List<TreePath> {
  var in_leaf_order = @shape.paths_where(@mask)
  if @block_sizes.size == 1 { return in_leaf_order }

  // No position is repeated, so each path can be moved instead of copied.
  ascending = @positions.sorted()
  @positions.map(position => {
    rank = ascending.partition_point(each => each < position)
    replace(edit in_leaf_order[rank], TreePath {})
  })
}

// Whether `values` are the tree's selected leaves.
pub spec fn Selection.has_values<T: Owned + Copy>(self, tree: Tree<T>, values: [T]) -> Bool {
  values.size == @positions.size
    and every i, position in @positions { identical(tree.leaf_list().get(position), values[i]) }
}

// The tree's leaves at the selection's positions. The whole tree must have the selection's shape.
pub fn Selection.take_from<T: Owned + Copy>(self, tree: Tree<T>) -> List<T> fails Mismatch {
  claim succeeds == @shape.describes(tree)
  claim if fails mismatch { mismatch.is_first_between(@shape.skeleton, tree, :exact) }
  claim if succeeds { @has_values(tree, result) }

  @shape.check(tree)
  leaves = tree.leaves()
  @positions.map(position => leaves[position])
}

// The tree with these values in place of its selected leaves.
pub fn Selection.put_into<T: Owned + Copy>(self, tree: Tree<T>, values: [T]) -> Tree<T>
    fails Mismatch | WrongLeafCount {
  claim (fails Mismatch) == not @shape.describes(tree)
  claim succeeds == (@shape.describes(tree) and values.size == @count())
  claim if fails Mismatch(mismatch) { mismatch.is_first_between(@shape.skeleton, tree, :exact) }
  claim if fails WrongLeafCount(wrong) { wrong.expected == @count() and wrong.found == values.size }
  claim if succeeds { @shape.describes(result) and @has_values(result, values) }

  // A leaf that isn't selected never changes.
  claim if succeeds {
    every position, leaf in tree.leaf_list() {
      @positions.has(position) or identical(result.leaf_list().get(position), leaf)
    }
  }

  @shape.check(tree)
  if values.size != @count() {
    fail WrongLeafCount { expected: @count(), found: values.size }
  }

  proof same_shape_same_count(@shape.skeleton, tree)
  var leaves = tree.leaves()
  for at, position in @positions {
    invariant every i in 0..at { identical(leaves[@positions[i]], values[i]) }
    invariant every other, leaf in tree.leaf_list() {
      @positions.has(other) or identical(leaves[other], leaf)
    }

    leaves[position] = values[at]
  }

  @shape.rebuild(leaves)
}
