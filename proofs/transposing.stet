// Lemmas about a tree's two levels, for `transpose`.
part of leaves

proof fn matrix_comes_back(first: [F64], second: [F64], third: [F64], rows: Int, columns: Int) {
  require rows >= 0 and columns >= 0
  require is_transposed(second, first, rows, columns)
    and is_transposed(third, second, columns, rows)
  claim identical(first, third)

  prove every at in 0..first.size { identical(first[at], third[at]) } by {
    row = at / columns
    column = at % columns
    prove 0 <= row < rows and 0 <= column < columns and at == cell(row, column, columns)
  }
}

proof fn nesting_has_levels<T: Owned + Copy>(
  whole: Tree<()>,
  outer: Tree<()>,
  inner: Tree<()>,
  tree: Tree<T>,
) {
  require is_nesting(whole, outer, inner)
  claim same_shape(whole, tree) == has_levels(tree, outer, inner)

  if outer is :branch(top)
      and whole is :branch(all)
      and tree is :branch(found)
      and top.node == found.node {
    prove every i, child in top.children {
      same_shape(all.children[i], found.children[i]) == has_levels(found.children[i], child, inner)
    } by {
      nesting_has_levels(all.children[i], child, inner, found.children[i])
    }
  }
}

// A tree that fits has one leaf for each pair of an outer and an inner leaf.
proof fn levels_multiply_counts<T: Owned + Copy>(tree: Tree<T>, outer: Tree<()>, inner: Tree<()>) {
  require has_levels(tree, outer, inner)
  claim tree.leaf_list().size == outer.leaf_list().size * inner.leaf_list().size

  if outer is :branch(mine) and tree is :branch(theirs) {
    prove every i, child in mine.children {
      theirs.children[i].leaf_list().size == child.leaf_list().size * inner.leaf_list().size
    } by {
      levels_multiply_counts(theirs.children[i], child, inner)
    }

    counts_add_up_scaled(theirs.children, mine.children, inner.leaf_list().size)
  } else {
    same_shape_same_count(inner, tree)
  }
}

proof fn counts_add_up_scaled<A: Owned + Copy, B: Owned + Copy>(
  a: [Tree<A>],
  b: [Tree<B>],
  factor: Int,
) {
  require a.size == b.size
    and every i in 0..a.size { a[i].leaf_list().size == b[i].leaf_list().size * factor }
  claim a.flat_map(tree => tree.leaf_list()).size
    == b.flat_map(tree => tree.leaf_list()).size * factor

  if a.size > 0 {
    counts_add_up_scaled(a[..a.size - 1], b[..b.size - 1], factor)
  }
}
