// Choosing some of a shape's leaves by pattern, taking them from a tree and putting them back.
part of leaves

// How a selection's leaves are split into blocks, each of which is in leaf order.
pub type SelectionOrder =
  | by_leaf     // They're all in one block.
  | by_pattern  // Each chosen pattern has a block, in the order that they're listed.

// Some of a shape's leaves. It serves every tree of that shape, whatever the type of its leaves.
pub type Selection {
  shape: Shape,
  // The same choice as `positions`, as a shallow tree. It lets `paths` pass over a branch where
  // nothing is selected. Positions alone would have it count the leaves of the whole shape.
  mask: Tree<Bool>,
  pub readonly positions: List<Size>,  // Where those are among all the leaves, block by block.
  pub readonly block_sizes: List<Size>,
}
  claim @positions.all_distinct(position => position)
  claim every position in @positions { position < @shape.leaf_count }
  claim @block_sizes.sum() == @positions.size
  claim @shape.is_same_choice(@mask, @positions)

// Whether the mask stretches over this shape, and is then true at just these positions.
spec fn Shape.is_same_choice(self, mask: Tree<Bool>, positions: [Size]) -> Bool {
  fits(@skeleton, mask, :prefix) and every route: [Int] {
    if @skeleton.leaf_position(route) is some(position) {
      0 <= position < @leaf_count and mask.value_along(route) == positions.has(position)
    }
  }
}

// The positions in one block, as a caller finds them from the blocks' sizes.
pub spec fn Selection.block(self, number: Int) -> [Size] {
  require 0 <= number < @block_sizes.size

  start = @block_sizes[..number].sum()
  @positions[start..start + @block_sizes[number]]
}

spec fn any_reaches(skeleton: Tree<()>, patterns: [Str], route: [Int]) -> Bool {
  any written in patterns {
    steps_of(written) is some(steps) and is_reached(skeleton, steps, route)
  }
}

spec fn is_first_to_reach(skeleton: Tree<()>, patterns: [Str], number: Int, route: [Int]) -> Bool {
  0 <= number < patterns.size
    and steps_of(patterns[number]) is some(steps)
    and is_reached(skeleton, steps, route)
    and not any_reaches(skeleton, patterns[..number], route)
}

// Selects each leaf that's at or under a chosen place, and not at or under one that's left out.
// In pattern order, a leaf that several chosen patterns reach is only in the first one's block.
pub fn Shape.select(
  self,
  chosen: [Str],
  left_out: [Str] = [],
  order: SelectionOrder = :by_leaf,
) -> Selection fails NotAPattern | Mismatch {
  claim if succeeds { identical(result.shape, self) }
  claim every route: [Int] {
    if succeeds and @skeleton.leaf_position(route) is some(position) {
      result.positions.has(position)
        == (any_reaches(@skeleton, chosen, route) and not any_reaches(@skeleton, left_out, route))
    }
  }

  claim if succeeds and order is :by_leaf {
    result.block_sizes == [result.count()] and result.positions.strictly_sorted((a, b) => a < b)
  }

  claim if succeeds and order is :by_pattern {
    result.block_sizes.size == chosen.size
      and every i in 0..chosen.size { result.block(i).strictly_sorted((a, b) => a < b) }
  }

  claim every route: [Int] {
    if succeeds and order is :by_pattern and @skeleton.leaf_position(route) is some(position) {
      every i in 0..chosen.size {
        result.block(i).has(position)
          == (is_first_to_reach(@skeleton, chosen, i, route)
            and not any_reaches(@skeleton, left_out, route))
      }
    }
  }

  marks = chosen.map(pattern => (pattern, Tree.leaf(true)))
    + left_out.map(pattern => (pattern, Tree.leaf(false)))
  mask = combined(@skeleton, false, marks)

  flags = stretched(mask, @skeleton)
  proof same_shape_same_count(@skeleton, flags)
  prove every route: [Int] {
    if @skeleton.leaf_position(route) is some(position) {
      flags.leaf_list().get(position)
        == (any_reaches(@skeleton, chosen, route) and not any_reaches(@skeleton, left_out, route))
    }
  } by {
    stretching_follows_routes(@skeleton, mask, flags, route)
    leaving_out_wins(@skeleton, marks, chosen, left_out, route)
  }

  positions = true_positions(flags.leaves())
  match order {
    :by_leaf => Selection { shape: self, mask, block_sizes: [positions.size], positions }
    :by_pattern => Selection.in_blocks(self, mask, positions, @block_numbers(chosen), chosen.size)
  }
}

// For each leaf, the number of the first pattern that reaches it, or else `chosen.size`. If a leaf
// were in two blocks, putting back could give it two values, and one of them would be lost.
fn Shape.block_numbers(self, chosen: [Str]) -> List<Size> fails NotAPattern | Mismatch {
  claim if succeeds { result.size == @leaf_count }
  claim every route: [Int] {
    if succeeds and @skeleton.leaf_position(route) is some(position) {
      result.get(position) is some(number)
        and (number < chosen.size) == any_reaches(@skeleton, chosen, route)
        and every i in 0..chosen.size {
          (number == i) == is_first_to_reach(@skeleton, chosen, i, route)
        }
    }
  }

  // The later setting wins, so the patterns go from the last to the first.
  numbered = List.filled_by(chosen.size, i => (chosen[i], Tree<Size>.leaf(i))).reversed()
  numbers = @with_settings(chosen.size, numbered)
  proof same_shape_same_count(@skeleton, numbers)
  prove every route: [Int] {
    latest_value(@skeleton, chosen.size, numbered, route) is some(number)
      and (number < chosen.size) == any_reaches(@skeleton, chosen, route)
      and every i in 0..chosen.size {
        (number == i) == is_first_to_reach(@skeleton, chosen, i, route)
      }
  } by {
    first_pattern_wins(@skeleton, numbered, chosen, route)
  }

  numbers.leaves()
}

// Puts each position in the block whose number `block_numbers` has at that position.
fn Selection.in_blocks(
  shape: Shape,
  mask: Tree<Bool>,
  positions: [Size],
  block_numbers: [Size],
  block_count: Size,
) -> Selection {
  proved require positions.strictly_sorted((a, b) => a < b)
  proved require every position in positions { position < shape.leaf_count }
  proved require shape.is_same_choice(mask, positions)
  proved require block_numbers.size == shape.leaf_count
  claim identical(result.shape, shape) and result.block_sizes.size == block_count
  claim every position: Size { result.positions.has(position) == positions.has(position) }
  claim every i in 0..block_count { result.block(i).strictly_sorted((a, b) => a < b) }
  claim every i in 0..block_count {
    every position, number in block_numbers {
      result.block(i).has(position) == (number == i and positions.has(position))
    }
  }

  var blocks = List.filled(block_count, List<Size>())
  for at, position in positions {
    // The positions come in leaf order, so no block needs sorting.
    invariant every block in blocks { block.strictly_sorted((a, b) => a < b) }
    invariant every i, block in blocks {
      every each in block { positions[..at].has(each) and block_numbers.get(each) == i }
    }

    invariant every each in positions[..at] {
      block_numbers[each] < block_count and blocks[block_numbers[each]].has(each)
    }

    blocks[block_numbers[position]].push(position)
  }

  block_sizes: List<Size> = blocks.map(block => block.size)
  proof sizes_find_blocks(blocks, block_sizes)
  proof blocks_share_nothing(blocks, block_numbers)
  Selection { shape, mask, block_sizes, positions: blocks.flatten() }
}

fn true_positions(flags: [Bool]) -> List<Size> {
  claim result.strictly_sorted((a, b) => a < b)
  claim every position in result { position < flags.size }
  claim every position, flag in flags { result.has(position) == flag }

  var positions = List<Size>()
  for at, flag in flags {
    if flag { positions.push(at) }
  }

  positions
}

pub fn Selection.count(self) -> Size { @positions.size }

// The path of the leaf at each of the selection's positions.
pub fn Selection.paths(self) -> List<TreePath> {
  in_leaf_order = @shape.paths_where(@mask)
  if @block_sizes.size == 1 { return in_leaf_order }

  // For each of those leaves, this is its index in `positions`.
  var indexes = List.filled_by(@count(), index => index)
  indexes.sort_by(index => @positions[index])

  var paths = List.filled(@count(), TreePath {})
  for at, path in take in_leaf_order { paths[indexes[at]] = path }
  paths
}

// Whether `values` are the tree's selected leaves.
pub spec fn Selection.has_values<T: Owned + Copy>(self, tree: Tree<T>, values: [T]) -> Bool {
  values.size == @positions.size
    and every i, position in @positions { identical(tree.leaf_list().get(position), values[i]) }
}

// The tree's leaves at the selection's positions. The whole tree must have the selection's shape.
pub fn Selection.take_from<T: Owned + Copy>(self, tree: Tree<T>) -> List<T> fails Mismatch {
  claim succeeds == @shape.describes(tree)
  claim if fails mismatch { mismatch.is_first_between(@shape.skeleton, tree, :exact) }
  claim if succeeds { @has_values(tree, result) }

  @shape.check(tree)
  leaves = tree.leaves()
  @positions.map(position => leaves[position])
}

// The tree with these values in place of its selected leaves.
pub fn Selection.put_into<T: Owned + Copy>(self, tree: Tree<T>, values: [T]) -> Tree<T>
    fails Mismatch | WrongLeafCount {
  claim (fails Mismatch) == not @shape.describes(tree)
  claim succeeds == (@shape.describes(tree) and values.size == @count())
  claim if fails Mismatch(mismatch) { mismatch.is_first_between(@shape.skeleton, tree, :exact) }
  claim if fails WrongLeafCount(wrong) { wrong.expected == @count() and wrong.found == values.size }
  claim if succeeds { @shape.describes(result) and @has_values(result, values) }

  // A leaf that isn't selected never changes.
  claim if succeeds {
    every position, leaf in tree.leaf_list() {
      @positions.has(position) or identical(result.leaf_list().get(position), leaf)
    }
  }

  @shape.check(tree)
  if values.size != @count() {
    fail WrongLeafCount { expected: @count(), found: values.size }
  }

  proof same_shape_same_count(@shape.skeleton, tree)
  var leaves = tree.leaves()
  for at, position in @positions {
    invariant every i in 0..at { identical(leaves[@positions[i]], values[i]) }
    invariant every other, leaf in tree.leaf_list() {
      @positions.has(other) or identical(leaves[other], leaf)
    }

    leaves[position] = values[at]
  }

  @shape.rebuild(leaves)
}
