// Taking a tree apart into leaves and a shape, and rebuilding it.
part of leaves

// A tree without its values.
pub type Shape { skeleton: Tree<()>, pub readonly leaf_count: Size }
  claim @leaf_count == @skeleton.leaf_list().size

Shape is Equal

Shape is Shown {
  fn text(self) -> Text { @skeleton.written(_ => "*") }
}

pub data WrongLeafCount { expected: Size, found: Size }

WrongLeafCount is Shown {
  fn text(self) -> Text {
    "expected {@expected.with_noun("leaf", "leaves")}, but found {@found}"
  }
}

// This defines leaf order: all the leaves of one child come before those of the next.
pub spec fn Tree.leaf_list(self) -> [T] {
  match self {
    :leaf(value) => [value]
    :branch(branch) => branch.children.flat_map(child => child.leaf_list())
  }
}

// In a `prefix` fit, a leaf is accepted where a whole branch is expected.
pub type Fit = exact | prefix

// Whether `b` has the node that `a` expects, at each of b's paths.
pub spec fn fits<A: Owned + Copy, B: Owned + Copy>(a: Tree<A>, b: Tree<B>, fit: Fit) -> Bool {
  match b {
    :leaf(_) => fit is :prefix or a is :leaf(_)
    :branch(theirs) => a is :branch(mine)
      and mine.node == theirs.node
      and every i, child in mine.children { fits(child, theirs.children[i], fit) }
  }
}

pub spec fn same_shape<A: Owned + Copy, B: Owned + Copy>(a: Tree<A>, b: Tree<B>) -> Bool {
  fits(a, b, :exact)
}

pub spec fn Shape.describes<T: Owned + Copy>(self, tree: Tree<T>) -> Bool {
  same_shape(@skeleton, tree)
}

pub fn Tree.flatten(self) -> (List<T>, Shape) { (@leaves(), @shape()) }

pub fn Tree.leaves(self) -> List<T> {
  claim identical(result, @leaf_list())

  var leaves = List<T>()
  @add_leaves_to(edit leaves)
  leaves
}

fn Tree.add_leaves_to(self, edit leaves: List<T>) {
  claim identical(leaves, old leaves + @leaf_list())

  match self {
    :leaf(value) => leaves.push(value)
    :branch(branch) => for at, child in branch.children {
      invariant identical(
        leaves,
        old leaves + branch.children[..at].flat_map(each => each.leaf_list()),
      )

      child.add_leaves_to(edit leaves)
    }
  }
}

pub fn Tree.shape(self) -> Shape {
  claim result.describes(self) and result.leaf_count == @leaf_list().size

  var leaf_count: Size = 0
  skeleton = @without_values(edit leaf_count)
  proof same_shape_same_count(skeleton, self)
  Shape { skeleton, leaf_count }
}

fn Tree.without_values(self, edit leaf_count: Size) -> Tree<()> {
  claim same_shape(result, self)
  claim leaf_count == old leaf_count + result.leaf_list().size

  :branch(branch) = self else {
    leaf_count += 1
    return :leaf(())
  }

  var children = List<Tree<()>>()
  children.reserve_exact(branch.children.size)
  for child in branch.children {
    invariant leaf_count == old leaf_count + children.flat_map(each => each.leaf_list()).size

    children.push(child.without_values(edit leaf_count))
  }

  branch_of(branch.node, children)
}

// Makes the tree that has this shape and these leaves, which may be of any type.
pub fn Shape.rebuild<T: Owned + Copy>(self, leaves: [T]) -> Tree<T> fails WrongLeafCount {
  claim fails == (leaves.size != @leaf_count)
  claim if fails wrong { wrong.expected == @leaf_count and wrong.found == leaves.size }
  claim if succeeds { @describes(result) and identical(result.leaf_list(), leaves) }

  if leaves.size != @leaf_count {
    fail WrongLeafCount { expected: @leaf_count, found: leaves.size }
  }

  var used: Size = 0
  with_values(@skeleton, :nowhere, leaves, edit used)
}

// Fills the skeleton from `leaves[used..]`, and moves `used` past the leaves that it took. The
// result shares the branches in `leafless`, and doesn't make them again.
fn with_values<T: Owned + Copy>(
  skeleton: Tree<()>,
  leafless: Leafless<T>,
  leaves: [T],
  edit used: Size,
) -> Tree<T> {
  proved require leafless.are_in(skeleton)
  proved require used + skeleton.leaf_list().size <= leaves.size
  claim used == old used + skeleton.leaf_list().size
  claim same_shape(skeleton, result)
  claim identical(result.leaf_list(), leaves[old used..used])

  :branch(branch) = skeleton else {
    used += 1
    return :leaf(leaves[used - 1])
  }

  if leafless is :whole(tree) {
    proof same_shape_same_count(skeleton, tree)
    return tree
  }

  var children = List<Tree<T>>()
  children.reserve_exact(branch.children.size)
  for at, child in branch.children {
    invariant used == old used + branch.children[..at].flat_map(each => each.leaf_list()).size
    invariant identical(children.flat_map(each => each.leaf_list()), leaves[old used..used])

    part = if leafless is :inside(parts) { parts[at] } else { leafless }
    children.push(with_values(child, part, leaves, edit used))
  }

  branch_of(branch.node, children)
}
