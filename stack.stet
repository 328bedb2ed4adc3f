// Turning a list of matching trees into one tree of lists, and back.
part of leaves

pub data UnknownCount {}

UnknownCount is Shown {
  fn text(self) -> Text {
    "a shape with no leaves needs a count of the trees that were stacked"
  }
}

// Turns trees of this shape into one tree that has, in place of each leaf, the list of their values
// there. A mismatch's path begins with the index of the tree that doesn't fit.
pub fn Shape.stack<T: Owned + Copy>(self, trees: [Tree<T>]) -> Tree<T> fails Mismatch {
  claim succeeds == every tree in trees { @describes(tree) }

  Tree.list(trees).transpose(Shape.list(trees.size), self)
}

// Undoes `stack`. The lists must all have the same size, which must be `count` if that's given.
// A shape with no leaves has no lists to measure, so it needs `count`.
pub fn Shape.unstack<T: Owned + Copy>(self, stacked: Tree<T>, count: Size? = none) -> List<Tree<T>>
    fails Mismatch | UnknownCount {
  // A count is tested against the first list before `Shape.list` takes memory for that many leaves.
  size = first_list_size(@skeleton, stacked, count) else count else fail UnknownCount {}
  stacked.transpose(self, Shape.list(size)).children()
}

// The size of the list that's in place of the skeleton's first leaf, or none if it has no leaves.
fn first_list_size<T: Owned + Copy>(skeleton: Tree<()>, stacked: Tree<T>, count: Size?) -> Size?
    fails Mismatch {
  claim if succeeds { result is none or count is none or result == count }

  :branch(branch) = skeleton else {
    if count is some(size) { stacked.check_node(:list(size)) }
    return stacked.list_items().size
  }

  stacked.check_node(branch.node)
  for at, child in branch.children {
    size = first_list_size(child, stacked.children()[at], count) catch mismatch {
      fail mismatch.under(branch.node.step(at))
    }

    if size is not none { return size }
  }

  none
}
