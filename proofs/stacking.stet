// Lemmas about trees of lists, for `stack` and `unstack`.
part of leaves

proof fn lists_are_a_level<T: Owned + Copy>(
  tree: Tree<T>,
  skeleton: Tree<()>,
  list: Tree<()>,
  size: Size,
) {
  require list.node() == :list(size) and every item in list.children() { item is :leaf(_) }
  claim has_lists(tree, skeleton, size) == has_levels(tree, skeleton, list)

  if skeleton is :branch(mine) and tree is :branch(theirs) and mine.node == theirs.node {
    prove every i, child in mine.children {
      has_lists(theirs.children[i], child, size) == has_levels(theirs.children[i], child, list)
    } by {
      lists_are_a_level(theirs.children[i], child, list, size)
    }
  }
}

proof fn first_leaf_has_a_list<T: Owned + Copy>(tree: Tree<T>, skeleton: Tree<()>, size: Size) {
  require has_lists(tree, skeleton, size) and skeleton.leaf_list().size > 0
  claim at_first_leaf(skeleton, tree) == :list(size)

  if skeleton is :branch(mine)
      and mine.children.find_where(child => child.leaf_list().size > 0) is some(at) {
    first_leaf_has_a_list(tree.children()[at], mine.children[at], size)
  }
}

proof fn lists_are_a_nesting(lists: Tree<()>, skeleton: Tree<()>, list: Tree<()>, size: Size) {
  require list.node() == :list(size) and every item in list.children() { item is :leaf(_) }
  require has_lists(lists, skeleton, size)
  claim is_nesting(lists, skeleton, list)

  if skeleton is :branch(mine) and lists is :branch(theirs) {
    prove every i, child in mine.children { is_nesting(theirs.children[i], child, list) } by {
      lists_are_a_nesting(theirs.children[i], child, list, size)
    }
  }
}

proof fn lists_disagree_alike<T: Owned + Copy>(
  mismatch: Mismatch,
  tree: Tree<T>,
  skeleton: Tree<()>,
  list: Tree<()>,
  size: Size,
) {
  require list.node() == :list(size) and every item in list.children() { item is :leaf(_) }
  require mismatch.is_first_against_levels(tree, skeleton, list)
  claim every lists: Tree<()> {
    if has_lists(lists, skeleton, size) { mismatch.is_first_between(lists, tree, :exact) }
  } by {
    if has_lists(lists, skeleton, size) and mismatch.expected is :node(node) {
      lists_are_a_nesting(lists, skeleton, list, size)
      nesting_disagrees_alike(
        lists, skeleton, list, tree, mismatch.path.steps, node, mismatch.found,
      )
    }
  }
}

// No proof calls this, since its `about` line lets the prover apply it. `first_list_size` needs it,
// to show that the children before a refused one all fit.
proof fn same_lists_same_shape<T: Owned + Copy>(
  lists: Tree<()>,
  tree: Tree<T>,
  skeleton: Tree<()>,
  size: Int,
) {
  about has_lists(lists, skeleton, size), has_lists(tree, skeleton, size)

  require has_lists(lists, skeleton, size) and has_lists(tree, skeleton, size)

  claim same_shape(lists, tree)

  if skeleton is :branch(mine) and lists is :branch(first) and tree is :branch(second) {
    prove every i, child in mine.children { same_shape(first.children[i], second.children[i]) } by {
      same_lists_same_shape(first.children[i], second.children[i], child, size)
    }
  }
}
