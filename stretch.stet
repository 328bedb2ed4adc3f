// Stretching a shallow tree over a deeper shape.
part of leaves

// Whether `deep` is `shallow`, with each leaf grown into a branch that holds only that leaf's
// value.
pub spec fn covers<T: Owned + Copy>(shallow: Tree<T>, deep: Tree<T>) -> Bool {
  match shallow {
    :leaf(setting) => every value in deep.leaf_list() { identical(value, setting) }
    :branch(mine) => deep is :branch(theirs)
      and mine.node == theirs.node
      and every i, child in mine.children { covers(child, theirs.children[i]) }
  }
}

// Makes a tree of the given shape, in which each of this tree's leaves covers the whole branch
// that's at its path. Only a leaf stretches: a list of one doesn't fit a list of three.
pub fn Tree.stretch_over(self, shape: Shape) -> Tree<T> fails Mismatch {
  claim succeeds == fits(shape.skeleton, self, :prefix)
  claim if succeeds { shape.describes(result) and covers(self, result) }
  claim if fails mismatch { mismatch.is_first_between(shape.skeleton, self, :prefix) }

  if first_mismatch(shape.skeleton, self, :prefix) is some(mismatch) { fail mismatch }
  stretched(self, shape.skeleton)
}

fn stretched<T: Owned + Copy>(shallow: Tree<T>, skeleton: Tree<()>) -> Tree<T> {
  proved require fits(skeleton, shallow, :prefix)
  claim same_shape(skeleton, result) and covers(shallow, result)

  :branch(deep) = skeleton else return shallow

  var children = List<Tree<T>>()
  children.reserve_exact(deep.children.size)
  for at, child in deep.children { children.push(stretched(shallow.setting_for(at), child)) }

  branch_of(deep.node, children)
}

// A leaf is the setting for every child of the branch that it covers.
fn Tree.setting_for(self, position: Size) -> Tree<T> {
  if self is :branch(branch) { branch.children[position] } else { self }
}
