// Lemmas about the value that stretching gives one leaf.
part of leaves

// Each leaf of a stretched tree has the value that the shallow tree has on its route.
proof fn stretching_follows_routes<T: Owned + Copy>(
  skeleton: Tree<()>,
  shallow: Tree<T>,
  deep: Tree<T>,
  route: [Int],
) {
  require same_shape(skeleton, deep) and covers(shallow, deep)
  claim if skeleton.leaf_position(route) is some(position) {
    0 <= position < deep.leaf_list().size
      and identical(shallow.value_along(route), deep.leaf_list()[position])
  }

  if skeleton.leaf_position(route) is not none
      and skeleton is :branch(bones)
      and deep is :branch(branch) {
    at = route[0]
    prove every i, bone in bones.children {
      bone.leaf_list().size == branch.children[i].leaf_list().size
    } by {
      same_shape_same_count(bone, branch.children[i])
    }

    counts_add_up_alike(bones.children[..at], branch.children[..at])
    leaves_split_at(branch.children, at)
    if shallow is :branch(top) {
      stretching_follows_routes(
        bones.children[at],
        top.children[at],
        branch.children[at],
        route[1..],
      )
    }
  }
}

proof fn leaves_split_at<T: Owned + Copy>(trees: [Tree<T>], at: Int) {
  require 0 <= at < trees.size
  claim identical(
    trees.flat_map(tree => tree.leaf_list()),
    trees[..at].flat_map(tree => tree.leaf_list())
      + trees[at].leaf_list()
      + trees[at + 1..].flat_map(tree => tree.leaf_list()),
  )
}
