// Lemmas about trees that have the same shape.
part of leaves

proof fn same_shape_same_count<A: Owned + Copy, B: Owned + Copy>(a: Tree<A>, b: Tree<B>) {
  require same_shape(a, b)
  claim a.leaf_list().size == b.leaf_list().size

  if a is :branch(mine) and b is :branch(theirs) {
    prove every i, child in mine.children {
      child.leaf_list().size == theirs.children[i].leaf_list().size
    } by {
      same_shape_same_count(child, theirs.children[i])
    }

    counts_add_up_alike(mine.children, theirs.children)
  }
}

proof fn counts_add_up_alike<A: Owned + Copy, B: Owned + Copy>(a: [Tree<A>], b: [Tree<B>]) {
  require a.size == b.size
    and every i in 0..a.size { a[i].leaf_list().size == b[i].leaf_list().size }
  claim a.flat_map(tree => tree.leaf_list()).size == b.flat_map(tree => tree.leaf_list()).size

  if a.size > 0 { counts_add_up_alike(a[..a.size - 1], b[..b.size - 1]) }
}

// Only one tree has a given shape and given leaves.
proof fn shape_and_leaves_decide<T: Owned + Copy>(skeleton: Tree<()>, a: Tree<T>, b: Tree<T>) {
  require same_shape(skeleton, a) and same_shape(skeleton, b)
  require identical(a.leaf_list(), b.leaf_list())
  claim identical(a, b)

  if skeleton is :branch(bones) and a is :branch(first) and b is :branch(second) {
    prove every i, bone in bones.children {
      first.children[i].leaf_list().size == second.children[i].leaf_list().size
    } by {
      same_shape_same_count(bone, first.children[i])
      same_shape_same_count(bone, second.children[i])
    }

    leaves_split_alike(first.children, second.children)
    prove every i, bone in bones.children { identical(first.children[i], second.children[i]) } by {
      shape_and_leaves_decide(bone, first.children[i], second.children[i])
    }
  }
}

proof fn leaves_split_alike<T: Owned + Copy>(a: [Tree<T>], b: [Tree<T>]) {
  require a.size == b.size
    and every i in 0..a.size { a[i].leaf_list().size == b[i].leaf_list().size }
  require identical(a.flat_map(tree => tree.leaf_list()), b.flat_map(tree => tree.leaf_list()))
  claim every i in 0..a.size { identical(a[i].leaf_list(), b[i].leaf_list()) }

  if a.size > 0 { leaves_split_alike(a[..a.size - 1], b[..b.size - 1]) }
}
