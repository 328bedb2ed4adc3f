// Terms for claims about one leaf. Its route has the position of a child at each level.
part of leaves

// Where the leaf at the end of this route is in leaf order, or none if the route doesn't end at
// one.
spec fn Tree.leaf_position(self, route: [Int]) -> Int? {
  :branch(branch) = self else return if route.size == 0 { 0 } else { none }
  if route.size == 0 or not (0 <= route[0] < branch.children.size) { return none }

  earlier = branch.children[..route[0]].flat_map(child => child.leaf_list())
  earlier.size + try branch.children[route[0]].leaf_position(route[1..])
}

// The leaf that's on this route, which in a shallow tree may come before the route ends.
spec fn Tree.value_along(self, route: [Int]) -> T? {
  match self {
    :leaf(value) => value
    :branch(branch) if route.size > 0 and 0 <= route[0] < branch.children.size =>
      branch.children[route[0]].value_along(route[1..])
    else => none
  }
}

// Whether the route goes through a place that the steps reach.
spec fn is_reached(skeleton: Tree<()>, steps: [PatternStep], route: [Int]) -> Bool {
  claim if result { steps.size <= route.size }

  if steps.size == 0 { return true }

  skeleton is :branch(branch)
    and route.size > 0
    and 0 <= route[0] < branch.children.size
    and branch.node.leads_to(steps[0], route[0])
    and is_reached(branch.children[route[0]], steps[1..], route[1..])
}
