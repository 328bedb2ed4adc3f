// Terms and lemmas for claims about one leaf. Its route has the position of a child at each level.
part of leaves

// Where the leaf at the end of this route is in leaf order, or none if the route doesn't end at
// one.
spec fn Tree.leaf_position(self, route: [Int]) -> Int? {
  :branch(branch) = self else return if route.size == 0 { 0 } else { none }
  if route.size == 0 or not (0 <= route[0] < branch.children.size) { return none }

  earlier = branch.children[..route[0]].flat_map(child => child.leaf_list())
  earlier.size + try branch.children[route[0]].leaf_position(route[1..])
}

// The leaf that's on this route, which in a shallow tree may come before the route ends.
spec fn Tree.value_along(self, route: [Int]) -> T? {
  match self {
    :leaf(value) => value
    :branch(branch) if route.size > 0 and 0 <= route[0] < branch.children.size =>
      branch.children[route[0]].value_along(route[1..])
    else => none
  }
}

// Whether the route goes through a place that the steps reach.
spec fn is_reached(skeleton: Tree<()>, steps: [PatternStep], route: [Int]) -> Bool {
  claim if result { steps.size <= route.size }

  if steps.size == 0 { return true }

  skeleton is :branch(branch)
    and route.size > 0
    and 0 <= route[0] < branch.children.size
    and branch.node.leads_to(steps[0], route[0])
    and is_reached(branch.children[route[0]], steps[1..], route[1..])
}

// Each leaf of a stretched tree has the value that the shallow tree has on its route.
proof fn stretching_follows_routes<T: Owned + Copy>(
  skeleton: Tree<()>,
  shallow: Tree<T>,
  deep: Tree<T>,
  route: [Int],
) {
  require same_shape(skeleton, deep) and covers(shallow, deep)
  claim if skeleton.leaf_position(route) is some(position) {
    0 <= position < deep.leaf_list().size
      and identical(shallow.value_along(route), deep.leaf_list()[position])
  }

  if skeleton.leaf_position(route) is not none
      and skeleton is :branch(bones)
      and deep is :branch(branch) {
    at = route[0]
    prove every i, bone in bones.children {
      bone.leaf_list().size == branch.children[i].leaf_list().size
    } by {
      same_shape_same_count(bone, branch.children[i])
    }

    counts_add_up_alike(bones.children[..at], branch.children[..at])
    leaves_split_at(branch.children, at)
    if shallow is :branch(top) {
      stretching_follows_routes(
        bones.children[at],
        top.children[at],
        branch.children[at],
        route[1..],
      )
    }
  }
}

proof fn leaves_split_at<T: Owned + Copy>(trees: [Tree<T>], at: Int) {
  require 0 <= at < trees.size
  claim identical(
    trees.flat_map(tree => tree.leaf_list()),
    trees[..at].flat_map(tree => tree.leaf_list())
      + trees[at].leaf_list()
      + trees[at + 1..].flat_map(tree => tree.leaf_list()),
  )
}

proof fn leaving_out_wins(
  skeleton: Tree<()>,
  marks: [(Str, Tree<Bool>)],
  chosen: [Str],
  left_out: [Str],
  route: [Int],
) {
  require marks.size == chosen.size + left_out.size
  require every i, (written, mark) in marks {
    identical(written, (chosen + left_out)[i]) and mark is :leaf(flag) and flag == (i < chosen.size)
  }

  claim latest_value(skeleton, false, marks, route)
    == (any_reaches(skeleton, chosen, route) and not any_reaches(skeleton, left_out, route))

  if left_out.size > 0 {
    leaving_out_wins(
      skeleton,
      marks[..marks.size - 1],
      chosen,
      left_out[..left_out.size - 1],
      route,
    )
  } else if chosen.size > 0 {
    leaving_out_wins(skeleton, marks[..marks.size - 1], chosen[..chosen.size - 1], left_out, route)
  }
}

// `numbered` has the last few of the chosen patterns, backward, each with its number.
proof fn first_pattern_wins(
  skeleton: Tree<()>,
  numbered: [(Str, Tree<Size>)],
  chosen: [Str],
  route: [Int],
) {
  require numbered.size <= chosen.size
  require every i, (written, mark) in numbered {
    identical(written, chosen[chosen.size - 1 - i])
      and mark is :leaf(number)
      and number == chosen.size - 1 - i
  }

  claim latest_value(skeleton, Size(chosen.size), numbered, route) is some(number)
    and chosen.size - numbered.size <= number <= chosen.size
    and (number == chosen.size
      or (steps_of(chosen[number]) is some(steps) and is_reached(skeleton, steps, route)))
    and every i in chosen.size - numbered.size..number {
      not (steps_of(chosen[i]) is some(steps) and is_reached(skeleton, steps, route))
    }

  if numbered.size > 0 {
    first_pattern_wins(skeleton, numbered[..numbered.size - 1], chosen, route)
  }
}
