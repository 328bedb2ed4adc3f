// Turning a list of matching trees into one tree of lists, and back.
part of leaves

pub data UnknownCount {}

UnknownCount is Shown {
  fn text(self) -> Text {
    "a shape with no leaves needs a count of the trees that were stacked"
  }
}

// Whether `tree` is `skeleton`, with a list of `size` leaves in place of each leaf.
pub spec fn has_lists<T: Owned + Copy>(tree: Tree<T>, skeleton: Tree<()>, size: Int) -> Bool {
  match skeleton {
    :leaf(_) => tree is :branch(list)
      and list.node is :list(found)
      and found == size
      and every item in list.children { item is :leaf(_) }
    :branch(mine) => tree is :branch(theirs)
      and mine.node == theirs.node
      and every i, child in mine.children { has_lists(theirs.children[i], child, size) }
  }
}

// Whether the trees have this shape, and `stacked` has the list of their values at each leaf.
pub spec fn Shape.is_stack<T: Owned + Copy>(self, stacked: Tree<T>, trees: [Tree<T>]) -> Bool {
  by_tree = trees.flat_map(tree => tree.leaf_list())
  (every tree in trees { @describes(tree) })
    and has_lists(stacked, @skeleton, trees.size)
    and is_transposed(stacked.leaf_list(), by_tree, trees.size, @leaf_count)
}

// Turns trees of this shape into one tree that has, in place of each leaf, the list of their values
// there. A mismatch's path begins with the index of the tree that doesn't fit.
pub fn Shape.stack<T: Owned + Copy>(self, trees: [Tree<T>]) -> Tree<T> fails Mismatch {
  claim succeeds == every tree in trees { @describes(tree) }
  claim if succeeds { @is_stack(result, trees) }
  claim if fails mismatch {
    steps = mismatch.path.steps
    steps.first() is some(:index(at))
      and at < trees.size
      and (every tree in trees[..at] { @describes(tree) })
      and mismatch.expected is :node(expected)
      and first_disagree_at(@skeleton, trees[at], :exact, steps[1..], expected, mismatch.found)
  }

  list = Shape.list(trees.size)
  stacked = Tree.list(trees).transpose(list, self)
  proof lists_are_a_level(stacked, @skeleton, list.skeleton, trees.size)
  stacked
}

// What `tree` has in place of the skeleton's first leaf, if it has that place.
pub spec fn at_first_leaf<T: Owned + Copy>(skeleton: Tree<()>, tree: Tree<T>) -> Node? {
  :branch(mine) = skeleton else return tree.node()
  at = try mine.children.find_where(child => child.leaf_list().size > 0)
  at_first_leaf(mine.children[at], try tree.children().get(at))
}

// The size that `unstack` expects of every list.
pub spec fn Shape.list_size<T: Owned + Copy>(self, stacked: Tree<T>, count: Size?) -> Size {
  count else if at_first_leaf(@skeleton, stacked) is some(:list(size)) { size } else { 0 }
}

// Whether this is the first place where `stacked` isn't the skeleton with lists of `size`. Where
// there's no list at all, it may ask for "a list" and leave out the size.
pub spec fn Mismatch.is_first_against_lists<T: Owned + Copy>(
  self,
  skeleton: Tree<()>,
  stacked: Tree<T>,
  size: Size,
) -> Bool {
  expected: Node = match @expected {
    :node(node) => node
    :described(words) if words == "a list" and @found is not :list(_) => :list(size)
    :described(_) => return false
  }

  not has_lists(stacked, skeleton, size) and every lists: Tree<()> {
    if has_lists(lists, skeleton, size) {
      first_disagree_at(lists, stacked, :exact, @path.steps, expected, @found)
    }
  }
}

// Undoes `stack`. The lists must all have the same size, which must be `count` if that's given.
// A shape with no leaves has no lists to measure, so it needs `count`.
pub fn Shape.unstack<T: Owned + Copy>(self, stacked: Tree<T>, count: Size? = none) -> List<Tree<T>>
    fails Mismatch | UnknownCount {
  spec wanted = @list_size(stacked, count)
  spec is_fit = has_lists(stacked, @skeleton, wanted)

  claim (fails Mismatch) == not is_fit
  claim (fails UnknownCount) == (is_fit and count is none and @leaf_count == 0)
  claim if succeeds { result.size == wanted and @is_stack(stacked, result) }
  claim if fails Mismatch(mismatch) { mismatch.is_first_against_lists(@skeleton, stacked, wanted) }

  // However the size is found, lists that all have one size are accepted.
  claim every size: Size {
    is_known = if count is none { @leaf_count > 0 } else { count == size }
    if is_known and has_lists(stacked, @skeleton, size) { succeeds and result.size == size }
  } by {
    if @leaf_count > 0 { first_leaf_has_a_list(stacked, @skeleton, size) }
  }

  // A count is tested against the first list before `Shape.list` takes memory for that many leaves.
  size = first_list_size(@skeleton, stacked, count) else count else fail UnknownCount {}
  list = Shape.list(size)
  proof lists_are_a_level(stacked, @skeleton, list.skeleton, size)
  proof if stacked.transpose(self, list) fails mismatch {
    lists_disagree_alike(mismatch, stacked, @skeleton, list.skeleton, size)
  }

  stacked.transpose(self, list).children()
}

// The size of the list that's in place of the skeleton's first leaf, or none if it has no leaves.
fn first_list_size<T: Owned + Copy>(skeleton: Tree<()>, stacked: Tree<T>, count: Size?) -> Size?
    fails Mismatch {
  claim if succeeds { (result is none) == (skeleton.leaf_list().size == 0) }
  claim if succeeds and result is some(size) {
    at_first_leaf(skeleton, stacked) == :list(size) and (count is none or count == size)
  }

  claim every size: Size {
    if succeeds and result is none { has_lists(stacked, skeleton, size) }
  }

  // What's refused here would be refused in the same place, whatever the size turned out to be.
  claim every size: Size {
    if fails mismatch and (count is none or count == size) {
      mismatch.is_first_against_lists(skeleton, stacked, size)
    }
  }

  :branch(branch) = skeleton else {
    if count is some(size) { stacked.check_node(:list(size)) }
    return stacked.list_items().size
  }

  stacked.check_node(branch.node)
  for at, child in branch.children {
    size = first_list_size(child, stacked.children()[at], count) catch mismatch {
      fail mismatch.under(branch.node.step(at))
    }

    if size is not none { return size }
  }

  none
}
