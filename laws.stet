// Rules that compare several calls. They're proved, and never run. The lemmas that they rest on
// are in proofs/.
part of leaves

// `Tree.map` gives the very same tree for maps with the same entries, however those were inserted.
pub proof fn map_ignores_insertion_order<T: Owned + Copy, K: Key + AsKey>(
  a: Map<K, Tree<T>>,
  b: Map<K, Tree<T>>,
) {
  require every key: K { identical(a.get(key), b.get(key)) }
  claim if Tree.map(a) returns first and Tree.map(b) returns second { identical(first, second) }

  if Tree.map(a) returns first and Tree.map(b) returns second { entries_decide(first, second) }
}

pub spec fn give_same_tree<T: Leaf, V: Nested<T>>(a: V, b: V) -> Bool {
  Tree<T>.of(a) returns _ and Tree<T>.of(b) returns _ and identical(Tree<T>.of(a), Tree<T>.of(b))
}

// So does `Tree.of`. There the values only have to give the same trees, so they may be maps in
// different orders too.
pub proof fn converting_ignores_insertion_order<T: Leaf, K: Key + AsKey, V: Nested<T>>(
  a: Map<K, V>,
  b: Map<K, V>,
) {
  require every key, _ in b { a.has(key) }
  require every key, value in a { b.has(key) and give_same_tree<T, V>(value, b[key]) }
  claim if Tree<T>.of(a) returns first and Tree<T>.of(b) returns second { identical(first, second) }

  if Tree<T>.of(a) returns first and Tree<T>.of(b) returns second { entries_decide(first, second) }
}

// `to` loses none of a map's entries, whatever the type of its keys.
pub proof fn no_entry_is_lost<T: Leaf, K: Key + AsKey, V: Nested<T>>(tree: Tree<T>) {
  claim if tree.to<Map<K, V>>() returns entries { entries.size == tree.children().size }
}

// Taking a tree apart and rebuilding it gives the very same tree, even if it has a NaN.
pub proof fn rebuilding_undoes_flattening(tree: Tree<F64>) {
  claim if tree.flatten() returns (leaves, shape) { identical(shape.rebuild(leaves), tree) }

  if tree.flatten() returns (leaves, shape) and shape.rebuild(leaves) returns rebuilt {
    shape_and_leaves_decide(shape.skeleton, tree, rebuilt)
  }
}

// The place that a refusal names is one that really doesn't fit, so nobody is sent to mend a
// setting that's right.
pub proof fn a_disagreement_does_not_fit(
  a: Tree<()>,
  b: Tree<F64>,
  fit: Fit,
  steps: [Step],
  expected: Node,
  found: Node,
) {
  require first_disagree_at(a, b, fit, steps, expected, found)
  claim not fits(a, b, fit)

  if steps.size > 0 and a is :branch(mine) and b is :branch(theirs) {
    prove every i, child in mine.children {
      if first_disagree_at(child, theirs.children[i], fit, steps[1..], expected, found) {
        not fits(child, theirs.children[i], fit)
      }
    } by {
      if first_disagree_at(child, theirs.children[i], fit, steps[1..], expected, found) {
        a_disagreement_does_not_fit(child, theirs.children[i], fit, steps[1..], expected, found)
      }
    }
  }
}

// Swapping two levels and swapping them back gives the very same tree.
pub proof fn transposing_twice_changes_nothing(tree: Tree<F64>, outer: Shape, inner: Shape) {
  claim if tree.transpose(outer, inner) returns swapped {
    has_levels(swapped, inner.skeleton, outer.skeleton)  // So swapping back isn't refused.
      and if swapped.transpose(inner, outer) returns back { identical(back, tree) }
  }

  if tree.transpose(outer, inner) returns swapped and swapped.transpose(inner, outer) returns back {
    (rows, columns) = (outer.leaf_count, inner.leaf_count)
    matrix_comes_back(tree.leaf_list(), swapped.leaf_list(), back.leaf_list(), rows, columns)

    whole = outer.around(inner).skeleton
    nesting_has_levels(whole, outer.skeleton, inner.skeleton, tree)
    shape_and_leaves_decide(whole, tree, back)
  }
}

// Unstacking gives the very trees that were stacked. Only a shape with no leaves needs their count.
pub proof fn unstacking_undoes_stacking(shape: Shape, trees: List<Tree<F64>>, count: Size?) {
  require if count is none { shape.leaf_count > 0 } else { count == trees.size }
  claim if shape.stack(trees) returns stacked {
    has_lists(stacked, shape.skeleton, trees.size)  // So unstacking isn't refused.
      and if shape.unstack(stacked, count) returns back { identical(back, trees) }
  }

  if shape.stack(trees) returns stacked and Shape.list(trees.size) returns list {
    if count is none { first_leaf_has_a_list(stacked, shape.skeleton, trees.size) }
    transposing_twice_changes_nothing(Tree.list(trees), list, shape)
  }
}

// Taking again gives the very values that were put.
pub proof fn taking_undoes_putting(selection: Selection, tree: Tree<F64>, values: List<F64>) {
  claim if selection.put_into(tree, values) returns changed {
    selection.shape.describes(changed)  // So taking isn't refused.
      and if selection.take_from(changed) returns taken { identical(taken, values) }
  }
}

// Putting back what was taken gives the very same tree.
pub proof fn putting_undoes_taking(selection: Selection, tree: Tree<F64>) {
  claim if selection.take_from(tree) returns values {
    identical(selection.put_into(tree, values), tree)
  }

  if selection.take_from(tree) returns values and selection.put_into(tree, values) returns back {
    same_shape_same_count(selection.shape.skeleton, tree)
    shape_and_leaves_decide(selection.shape.skeleton, tree, back)
  }
}

// `transpose` refuses a tree just as `check` would, if the levels were put together.
pub proof fn nesting_disagrees_alike<T: Owned + Copy>(
  whole: Tree<()>,
  outer: Tree<()>,
  inner: Tree<()>,
  tree: Tree<T>,
  steps: [Step],
  expected: Node,
  found: Node,
) {
  require is_nesting(whole, outer, inner)
  require levels_disagree_at(tree, outer, inner, steps, expected, found)
  claim first_disagree_at(whole, tree, :exact, steps, expected, found)

  if steps.size > 0
      and outer is :branch(top)
      and whole is :branch(all)
      and tree is :branch(theirs) {
    prove every i, child in top.children {
      same_shape(all.children[i], theirs.children[i])
        == has_levels(theirs.children[i], child, inner)
    } by {
      nesting_has_levels(all.children[i], child, inner, theirs.children[i])
    }

    prove every i, child in top.children {
      if levels_disagree_at(theirs.children[i], child, inner, steps[1..], expected, found) {
        first_disagree_at(all.children[i], theirs.children[i], :exact, steps[1..], expected, found)
      }
    } by {
      if levels_disagree_at(theirs.children[i], child, inner, steps[1..], expected, found) {
        nesting_disagrees_alike(
          all.children[i],
          child,
          inner,
          theirs.children[i],
          steps[1..],
          expected,
          found,
        )
      }
    }
  }
}
