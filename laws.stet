// Rules that compare several calls. They're proved, and never run.
part of leaves

// Maps with the same entries give the very same tree, in whatever order those were inserted.
pub proof fn insertion_order_is_ignored(a: Map<MapKey, Tree<F64>>, b: Map<MapKey, Tree<F64>>) {
  require every key: MapKey { identical(a.get(key), b.get(key)) }
  claim identical(in_key_order(a), in_key_order(b))

  entries_decide(in_key_order(a), in_key_order(b))
}

// So do maps that are given to `Tree.map`, with keys of the caller's own type.
pub proof fn map_ignores_insertion_order<T: Owned + Copy, K: Key + AsKey>(
  a: Map<K, Tree<T>>,
  b: Map<K, Tree<T>>,
) {
  require every key: K { identical(a.get(key), b.get(key)) }
  claim if Tree.map(a) returns first and Tree.map(b) returns second { identical(first, second) }

  if Tree.map(a) returns first and Tree.map(b) returns second { entries_decide(first, second) }
}

pub spec fn give_same_tree<T: Leaf, V: Nested<T>>(a: V, b: V) -> Bool {
  Tree<T>.of(a) returns _ and Tree<T>.of(b) returns _ and identical(Tree<T>.of(a), Tree<T>.of(b))
}

// And so do those that are given to `Tree.of`. Their values only have to give the same trees, so
// they may be maps in different orders too.
pub proof fn converting_ignores_insertion_order<T: Leaf, K: Key + AsKey, V: Nested<T>>(
  a: Map<K, V>,
  b: Map<K, V>,
) {
  require every key, _ in b { a.has(key) }
  require every key, value in a { b.has(key) and give_same_tree<T, V>(value, b[key]) }
  claim if Tree<T>.of(a) returns first and Tree<T>.of(b) returns second { identical(first, second) }

  if Tree<T>.of(a) returns first and Tree<T>.of(b) returns second { entries_decide(first, second) }
}

// `to` loses none of a map's entries, whatever the type of its keys.
pub proof fn no_entry_is_lost<T: Leaf, K: Key + AsKey, V: Nested<T>>(tree: Tree<T>) {
  claim if tree.to<Map<K, V>>() returns entries { entries.size == tree.children().size }
}

// Taking a tree apart and rebuilding it gives the very same tree, even if it has a NaN.
pub proof fn rebuilding_undoes_flattening(tree: Tree<F64>) {
  claim if tree.flatten() returns (leaves, shape) { identical(shape.rebuild(leaves), tree) }

  if tree.flatten() returns (leaves, shape) and shape.rebuild(leaves) returns rebuilt {
    shape_and_leaves_decide(shape.skeleton, tree, rebuilt)
  }
}

// The place that a refusal names is one that really doesn't fit, so nobody is sent to mend a
// setting that's right.
pub proof fn a_disagreement_does_not_fit(
  a: Tree<()>,
  b: Tree<F64>,
  fit: Fit,
  steps: [Step],
  expected: Node,
  found: Node,
) {
  require first_disagree_at(a, b, fit, steps, expected, found)
  claim not fits(a, b, fit)

  if steps.size > 0 and a is :branch(mine) and b is :branch(theirs) {
    prove every i, child in mine.children {
      if first_disagree_at(child, theirs.children[i], fit, steps[1..], expected, found) {
        not fits(child, theirs.children[i], fit)
      }
    } by {
      if first_disagree_at(child, theirs.children[i], fit, steps[1..], expected, found) {
        a_disagreement_does_not_fit(child, theirs.children[i], fit, steps[1..], expected, found)
      }
    }
  }
}

// Swapping two levels and swapping them back gives the very same tree.
pub proof fn transposing_twice_changes_nothing(tree: Tree<F64>, outer: Shape, inner: Shape) {
  claim if tree.transpose(outer, inner) returns swapped {
    has_levels(swapped, inner.skeleton, outer.skeleton)  // So swapping back isn't refused.
      and if swapped.transpose(inner, outer) returns back { identical(back, tree) }
  }

  if tree.transpose(outer, inner) returns swapped and swapped.transpose(inner, outer) returns back {
    (rows, columns) = (outer.leaf_count, inner.leaf_count)
    matrix_comes_back(tree.leaf_list(), swapped.leaf_list(), back.leaf_list(), rows, columns)

    whole = outer.around(inner).skeleton
    nesting_has_levels(whole, outer.skeleton, inner.skeleton, tree)
    shape_and_leaves_decide(whole, tree, back)
  }
}

// Unstacking gives the very trees that were stacked. Only a shape with no leaves needs their count.
pub proof fn unstacking_undoes_stacking(shape: Shape, trees: List<Tree<F64>>, count: Size?) {
  require if count is none { shape.leaf_count > 0 } else { count == trees.size }
  claim if shape.stack(trees) returns stacked {
    has_lists(stacked, shape.skeleton, trees.size)  // So unstacking isn't refused.
      and if shape.unstack(stacked, count) returns back { identical(back, trees) }
  }

  if shape.stack(trees) returns stacked and Shape.list(trees.size) returns list {
    if count is none { first_leaf_has_a_list(stacked, shape.skeleton, trees.size) }
    transposing_twice_changes_nothing(Tree.list(trees), list, shape)
  }
}

// Taking again gives the very values that were put.
pub proof fn taking_undoes_putting(selection: Selection, tree: Tree<F64>, values: List<F64>) {
  claim if selection.put_into(tree, values) returns changed {
    selection.shape.describes(changed)  // So taking isn't refused.
      and if selection.take_from(changed) returns taken { identical(taken, values) }
  }
}

// Putting back what was taken gives the very same tree.
pub proof fn putting_undoes_taking(selection: Selection, tree: Tree<F64>) {
  claim if selection.take_from(tree) returns values {
    identical(selection.put_into(tree, values), tree)
  }

  if selection.take_from(tree) returns values and selection.put_into(tree, values) returns back {
    same_shape_same_count(selection.shape.skeleton, tree)
    shape_and_leaves_decide(selection.shape.skeleton, tree, back)
  }
}

proof fn matrix_comes_back(first: [F64], second: [F64], third: [F64], rows: Int, columns: Int) {
  require rows >= 0 and columns >= 0
  require is_transposed(second, first, rows, columns)
    and is_transposed(third, second, columns, rows)
  claim identical(first, third)

  prove every at in 0..first.size { identical(first[at], third[at]) } by {
    row = at / columns
    column = at % columns
    prove 0 <= row < rows and 0 <= column < columns and at == cell(row, column, columns)
  }
}

proof fn same_shape_same_count<A: Owned + Copy, B: Owned + Copy>(a: Tree<A>, b: Tree<B>) {
  require same_shape(a, b)
  claim a.leaf_list().size == b.leaf_list().size

  if a is :branch(mine) and b is :branch(theirs) {
    prove every i, child in mine.children {
      child.leaf_list().size == theirs.children[i].leaf_list().size
    } by {
      same_shape_same_count(child, theirs.children[i])
    }

    counts_add_up_alike(mine.children, theirs.children)
  }
}

proof fn counts_add_up_alike<A: Owned + Copy, B: Owned + Copy>(a: [Tree<A>], b: [Tree<B>]) {
  require a.size == b.size
    and every i in 0..a.size { a[i].leaf_list().size == b[i].leaf_list().size }
  claim a.flat_map(tree => tree.leaf_list()).size == b.flat_map(tree => tree.leaf_list()).size

  if a.size > 0 { counts_add_up_alike(a[..a.size - 1], b[..b.size - 1]) }
}

// Only one tree has a given shape and given leaves.
proof fn shape_and_leaves_decide<T: Owned + Copy>(skeleton: Tree<()>, a: Tree<T>, b: Tree<T>) {
  require same_shape(skeleton, a) and same_shape(skeleton, b)
  require identical(a.leaf_list(), b.leaf_list())
  claim identical(a, b)

  if skeleton is :branch(bones) and a is :branch(first) and b is :branch(second) {
    prove every i, bone in bones.children {
      first.children[i].leaf_list().size == second.children[i].leaf_list().size
    } by {
      same_shape_same_count(bone, first.children[i])
      same_shape_same_count(bone, second.children[i])
    }

    leaves_split_alike(first.children, second.children)
    prove every i, bone in bones.children { identical(first.children[i], second.children[i]) } by {
      shape_and_leaves_decide(bone, first.children[i], second.children[i])
    }
  }
}

proof fn leaves_split_alike<T: Owned + Copy>(a: [Tree<T>], b: [Tree<T>]) {
  require a.size == b.size
    and every i in 0..a.size { a[i].leaf_list().size == b[i].leaf_list().size }
  require identical(a.flat_map(tree => tree.leaf_list()), b.flat_map(tree => tree.leaf_list()))
  claim every i in 0..a.size { identical(a[i].leaf_list(), b[i].leaf_list()) }

  if a.size > 0 { leaves_split_alike(a[..a.size - 1], b[..b.size - 1]) }
}

proof fn nesting_has_levels<T: Owned + Copy>(
  whole: Tree<()>,
  outer: Tree<()>,
  inner: Tree<()>,
  tree: Tree<T>,
) {
  require is_nesting(whole, outer, inner)
  claim same_shape(whole, tree) == has_levels(tree, outer, inner)

  if outer is :branch(top)
      and whole is :branch(all)
      and tree is :branch(found)
      and top.node == found.node {
    prove every i, child in top.children {
      same_shape(all.children[i], found.children[i]) == has_levels(found.children[i], child, inner)
    } by {
      nesting_has_levels(all.children[i], child, inner, found.children[i])
    }
  }
}

// A tree that fits has one leaf for each pair of an outer and an inner leaf.
proof fn levels_multiply_counts<T: Owned + Copy>(tree: Tree<T>, outer: Tree<()>, inner: Tree<()>) {
  require has_levels(tree, outer, inner)
  claim tree.leaf_list().size == outer.leaf_list().size * inner.leaf_list().size

  if outer is :branch(mine) and tree is :branch(theirs) {
    prove every i, child in mine.children {
      theirs.children[i].leaf_list().size == child.leaf_list().size * inner.leaf_list().size
    } by {
      levels_multiply_counts(theirs.children[i], child, inner)
    }

    counts_add_up_scaled(theirs.children, mine.children, inner.leaf_list().size)
  } else {
    same_shape_same_count(inner, tree)
  }
}

proof fn counts_add_up_scaled<A: Owned + Copy, B: Owned + Copy>(
  a: [Tree<A>],
  b: [Tree<B>],
  factor: Int,
) {
  require a.size == b.size
    and every i in 0..a.size { a[i].leaf_list().size == b[i].leaf_list().size * factor }
  claim a.flat_map(tree => tree.leaf_list()).size
    == b.flat_map(tree => tree.leaf_list()).size * factor

  if a.size > 0 {
    counts_add_up_scaled(a[..a.size - 1], b[..b.size - 1], factor)
  }
}

// So `transpose` refuses a tree just as `check` would, if the levels were put together.
pub proof fn nesting_disagrees_alike<T: Owned + Copy>(
  whole: Tree<()>,
  outer: Tree<()>,
  inner: Tree<()>,
  tree: Tree<T>,
  steps: [Step],
  expected: Node,
  found: Node,
) {
  require is_nesting(whole, outer, inner)
  require levels_disagree_at(tree, outer, inner, steps, expected, found)
  claim first_disagree_at(whole, tree, :exact, steps, expected, found)

  if steps.size > 0
      and outer is :branch(top)
      and whole is :branch(all)
      and tree is :branch(theirs) {
    prove every i, child in top.children {
      same_shape(all.children[i], theirs.children[i])
        == has_levels(theirs.children[i], child, inner)
    } by {
      nesting_has_levels(all.children[i], child, inner, theirs.children[i])
    }

    prove every i, child in top.children {
      if levels_disagree_at(theirs.children[i], child, inner, steps[1..], expected, found) {
        first_disagree_at(all.children[i], theirs.children[i], :exact, steps[1..], expected, found)
      }
    } by {
      if levels_disagree_at(theirs.children[i], child, inner, steps[1..], expected, found) {
        nesting_disagrees_alike(
          all.children[i],
          child,
          inner,
          theirs.children[i],
          steps[1..],
          expected,
          found,
        )
      }
    }
  }
}

proof fn lists_are_a_level<T: Owned + Copy>(
  tree: Tree<T>,
  skeleton: Tree<()>,
  list: Tree<()>,
  size: Size,
) {
  require list.node() == :list(size) and every item in list.children() { item is :leaf(_) }
  claim has_lists(tree, skeleton, size) == has_levels(tree, skeleton, list)

  if skeleton is :branch(mine) and tree is :branch(theirs) and mine.node == theirs.node {
    prove every i, child in mine.children {
      has_lists(theirs.children[i], child, size) == has_levels(theirs.children[i], child, list)
    } by {
      lists_are_a_level(theirs.children[i], child, list, size)
    }
  }
}

proof fn first_leaf_has_a_list<T: Owned + Copy>(tree: Tree<T>, skeleton: Tree<()>, size: Size) {
  require has_lists(tree, skeleton, size) and skeleton.leaf_list().size > 0
  claim at_first_leaf(skeleton, tree) == :list(size)

  if skeleton is :branch(mine)
      and mine.children.find_where(child => child.leaf_list().size > 0) is some(at) {
    first_leaf_has_a_list(tree.children()[at], mine.children[at], size)
  }
}

proof fn lists_are_a_nesting(lists: Tree<()>, skeleton: Tree<()>, list: Tree<()>, size: Size) {
  require list.node() == :list(size) and every item in list.children() { item is :leaf(_) }
  require has_lists(lists, skeleton, size)
  claim is_nesting(lists, skeleton, list)

  if skeleton is :branch(mine) and lists is :branch(theirs) {
    prove every i, child in mine.children { is_nesting(theirs.children[i], child, list) } by {
      lists_are_a_nesting(theirs.children[i], child, list, size)
    }
  }
}

proof fn lists_disagree_alike<T: Owned + Copy>(
  mismatch: Mismatch,
  tree: Tree<T>,
  skeleton: Tree<()>,
  list: Tree<()>,
  size: Size,
) {
  require list.node() == :list(size) and every item in list.children() { item is :leaf(_) }
  require mismatch.is_first_against_levels(tree, skeleton, list)
  claim every lists: Tree<()> {
    if has_lists(lists, skeleton, size) { mismatch.is_first_between(lists, tree, :exact) }
  } by {
    if has_lists(lists, skeleton, size) and mismatch.expected is :node(node) {
      lists_are_a_nesting(lists, skeleton, list, size)
      nesting_disagrees_alike(
        lists, skeleton, list, tree, mismatch.path.steps, node, mismatch.found,
      )
    }
  }
}

proof fn same_lists_same_shape<T: Owned + Copy>(
  lists: Tree<()>,
  tree: Tree<T>,
  skeleton: Tree<()>,
  size: Int,
) {
  about has_lists(lists, skeleton, size), has_lists(tree, skeleton, size)

  require has_lists(lists, skeleton, size) and has_lists(tree, skeleton, size)

  claim same_shape(lists, tree)

  if skeleton is :branch(mine) and lists is :branch(first) and tree is :branch(second) {
    prove every i, child in mine.children { same_shape(first.children[i], second.children[i]) } by {
      same_lists_same_shape(first.children[i], second.children[i], child, size)
    }
  }
}

// Only one tree has a given set of entries.
proof fn entries_decide<T: Owned + Copy>(a: Tree<T>, b: Tree<T>) {
  require a.node() is :map(keys) and every i, key in keys { b.has_entry(key, a.children()[i]) }
  require b.node() is :map(keys) and every i, key in keys { a.has_entry(key, b.children()[i]) }
  claim identical(a, b)

  if a.node() is :map(mine) and b.node() is :map(theirs) {
    same_members_sorted(mine.value, theirs.value, (x, y) => x < y)
  }
}

proof fn keys_never_tie(a: MapKey, b: MapKey) { claim a < b or b < a or a == b }

proof fn sizes_find_blocks(blocks: [List<Size>], sizes: [Size]) {
  require sizes.size == blocks.size and every i, block in blocks { sizes[i] == block.size }

  spec joined = blocks.flat_map(block => block)

  claim sizes.sum() == joined.size
  claim every i, block in blocks {
    0 <= sizes[..i].sum() <= joined.size - sizes[i]
      and joined[sizes[..i].sum()..sizes[..i].sum() + sizes[i]] == block
  }

  if blocks.size > 0 {
    sizes_find_blocks(blocks[..blocks.size - 1], sizes[..sizes.size - 1])
  }
}

proof fn blocks_share_nothing(blocks: [List<Size>], block_numbers: [Size]) {
  require every block in blocks { block.strictly_sorted((a, b) => a < b) }
  require every i, block in blocks {
    every position in block { block_numbers.get(position) == i }
  }

  spec joined = blocks.flat_map(block => block)

  claim joined.all_distinct(position => position)
  claim every position in joined {
    block_numbers.get(position) is some(i) and i < blocks.size and blocks[i].has(position)
  }

  claim every block in blocks {
    every position in block { joined.has(position) }
  }

  if blocks.size > 0 {
    blocks_share_nothing(blocks[..blocks.size - 1], block_numbers)
  }
}
