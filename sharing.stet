// Finding the branches that have no leaves, so that many trees of one shape can share them.
part of leaves

// The leafless branches at or under one place in a shape.
type Leafless<T: Owned + Copy> = nowhere | whole(Tree<T>) | inside(Frozen<List<Leafless<T>>>)

spec fn Leafless.are_in(self, skeleton: Tree<()>) -> Bool {
  match self {
    :nowhere => true
    :whole(tree) => same_shape(skeleton, tree) and skeleton.leaf_list().size == 0
    :inside(parts) => skeleton is :branch(branch)
      and parts.size == branch.children.size
      and every i, part in parts { part.are_in(branch.children[i]) }
  }
}

// Takes the skeleton's from a tree that has that skeleton at its top.
fn Leafless.of(tree: Tree<T>, skeleton: Tree<()>) -> Leafless<T> {
  claim if fits(tree, skeleton, :prefix) { result.are_in(skeleton) }
  claim if result is :whole(held) { identical(held, tree) }
  claim (result is :whole(_)) == (skeleton.leaf_list().size == 0)

  :branch(branch) = skeleton else return :nowhere
  if branch.children.is_empty() { return :whole(tree) }
  if branch.children.all(child => child is :leaf(_)) { return :nowhere }

  var parts = List<Leafless<T>>()
  parts.reserve_exact(branch.children.size)
  for at, child in branch.children { parts.push(Leafless.of(tree.children()[at], child)) }

  if parts.all(part => part is :whole(_)) {
    prove every i, child in branch.children {
      if fits(tree, skeleton, :prefix) { same_shape(child, tree.children()[i]) }
    }

    return :whole(tree)
  }

  if parts.all(part => part is :nowhere) { :nowhere } else { :inside(Frozen.of(parts)) }
}

// These same branches, in place of each of the outer skeleton's leaves.
fn Leafless.nested_in(self, outer: Tree<()>) -> Leafless<T> {
  claim every whole: Tree<()>, inner: Tree<()> {
    if is_nesting(whole, outer, inner) and @are_in(inner) { result.are_in(whole) }
  }

  if self is :nowhere { return self }
  :branch(branch) = outer else return self

  var parts = List<Leafless<T>>()
  parts.reserve_exact(branch.children.size)
  for child in branch.children { parts.push(@nested_in(child)) }

  :inside(Frozen.of(parts))
}
