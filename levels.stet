// Swapping the inner and outer levels of a tree.
part of leaves

// The shape of a list of leaves.
pub fn Shape.list(size: Size) -> Shape {
  claim result.leaf_count == size and result.skeleton.node() == :list(size)
  claim every item in result.skeleton.children() { item is :leaf(_) }

  items = List.filled(size, Tree.leaf(()))
  Shape { skeleton: Tree.list(items), leaf_count: size }
}

// Whether `whole` is `outer`, with `inner` in place of each leaf.
pub spec fn is_nesting(whole: Tree<()>, outer: Tree<()>, inner: Tree<()>) -> Bool {
  match outer {
    :leaf(_) => identical(whole, inner)
    :branch(mine) => whole is :branch(theirs)
      and mine.node == theirs.node
      and every i, child in mine.children { is_nesting(theirs.children[i], child, inner) }
  }
}

// This shape, with `inner` in place of each leaf.
pub fn Shape.around(self, inner: Shape) -> Shape {
  claim is_nesting(result.skeleton, @skeleton, inner.skeleton)
  claim result.leaf_count == @leaf_count * inner.leaf_count

  Shape { skeleton: nested(@skeleton, inner.skeleton), leaf_count: @leaf_count * inner.leaf_count }
}

fn nested(outer: Tree<()>, inner: Tree<()>) -> Tree<()> {
  claim is_nesting(result, outer, inner)
  claim result.leaf_list().size == outer.leaf_list().size * inner.leaf_list().size

  :branch(branch) = outer else return inner

  var children = List<Tree<()>>()
  children.reserve_exact(branch.children.size)
  for at, child in branch.children {
    invariant children.flat_map(each => each.leaf_list()).size
      == branch.children[..at].flat_map(each => each.leaf_list()).size * inner.leaf_list().size

    children.push(nested(child, inner))
  }

  branch_of(branch.node, children)
}

// Whether `tree` is an `outer` that has an `inner` in place of each leaf.
pub spec fn has_levels<T: Owned + Copy>(tree: Tree<T>, outer: Tree<()>, inner: Tree<()>) -> Bool {
  match outer {
    :leaf(_) => same_shape(inner, tree)
    :branch(mine) => tree is :branch(theirs)
      and mine.node == theirs.node
      and every i, child in mine.children { has_levels(theirs.children[i], child, inner) }
  }
}

// Like `first_disagree_at`, where an `outer` of `inner`s is expected.
pub spec fn levels_disagree_at<T: Owned + Copy>(
  tree: Tree<T>,
  outer: Tree<()>,
  inner: Tree<()>,
  steps: [Step],
  expected: Node,
  found: Node,
) -> Bool {
  :branch(mine) = outer else return first_disagree_at(inner, tree, :exact, steps, expected, found)
  if steps.size == 0 {
    return first_disagree_at(outer, tree, :exact, steps, expected, found)
  }

  tree is :branch(theirs) and mine.node == theirs.node and any at, child in mine.children {
    steps[0] == mine.node.step(at)
      and (every i in 0..at { has_levels(theirs.children[i], mine.children[i], inner) })
      and levels_disagree_at(theirs.children[at], child, inner, steps[1..], expected, found)
  }
}

pub spec fn Mismatch.is_first_against_levels<T: Owned + Copy>(
  self,
  tree: Tree<T>,
  outer: Tree<()>,
  inner: Tree<()>,
) -> Bool {
  @expected is :node(node) and levels_disagree_at(tree, outer, inner, @path.steps, node, @found)
}

// This doesn't put the levels together first, since that could take far more memory than the tree.
fn check_levels<T: Owned + Copy>(tree: Tree<T>, outer: Tree<()>, inner: Shape) fails Mismatch {
  claim succeeds == has_levels(tree, outer, inner.skeleton)
  claim if succeeds { fits(tree, outer, :prefix) }
  claim if fails mismatch {
    mismatch.is_first_against_levels(tree, outer, inner.skeleton)
  }

  :branch(branch) = outer else return inner.check(tree)

  tree.check_node(branch.node)
  for at, child in branch.children {
    invariant every i in 0..at {
      has_levels(tree.children()[i], branch.children[i], inner.skeleton)
    }

    check_levels(tree.children()[at], child, inner) catch mismatch {
      fail mismatch.under(branch.node.step(at))
    }
  }
}

// Turns an `outer` of `inner`s into an `inner` of `outer`s, such as a map of records into a record
// of maps.
pub fn Tree.transpose(self, outer: Shape, inner: Shape) -> Tree<T> fails Mismatch {
  claim succeeds == has_levels(self, outer.skeleton, inner.skeleton)
  claim if fails mismatch {
    mismatch.is_first_against_levels(self, outer.skeleton, inner.skeleton)
  }

  claim if succeeds { has_levels(result, inner.skeleton, outer.skeleton) }
  claim if succeeds {
    is_transposed(result.leaf_list(), @leaf_list(), outer.leaf_count, inner.leaf_count)
  }

  check_levels(self, outer.skeleton, inner)
  proof levels_multiply_counts(self, outer.skeleton, inner.skeleton)

  after = inner.around(outer)
  leafless = Leafless.of(self, outer.skeleton).nested_in(inner.skeleton)
  leaves = transposed(@leaves(), outer.leaf_count, inner.leaf_count)
  var used: Size = 0
  swapped = with_values(after.skeleton, leafless, leaves, edit used)
  proof nesting_has_levels(after.skeleton, inner.skeleton, outer.skeleton, swapped)
  swapped
}

// Whether `by_column` holds the same matrix as `by_row`.
pub spec fn is_transposed<T: Owned + Copy>(
  by_column: [T],
  by_row: [T],
  rows: Int,
  columns: Int,
) -> Bool {
  by_row.size == rows * columns and by_column.size == by_row.size and every row in 0..rows {
    every column in 0..columns {
      identical(by_column.get(cell(column, row, rows)), by_row.get(cell(row, column, columns)))
    }
  }
}

pub spec fn cell(line: Int, offset: Int, line_size: Int) -> Int { line * line_size + offset }

fn transposed<T: Owned + Copy>(by_row: [T], rows: Size, columns: Size) -> List<T> {
  proved require by_row.size == rows * columns
  claim is_transposed(result, by_row, rows, columns)

  List.filled_by(by_row.size, at => by_row[(at % rows) * columns + at / rows])
}
