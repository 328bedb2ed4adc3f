import leaves { Tree, UnknownCount }
import ./model { Model, record, refusal }

fn point(x: Tree<Int>, y: Tree<Int>) -> Tree<Int> { record([("x", x), ("y", y)]) }

fn unstack_refusal(stacked: Tree<Int>, count: Size? = none) -> Text? {
  shape = point(:leaf(0), :leaf(0)).shape()
  refusal(() => {
    _ = shape.unstack(stacked, count) catch UnknownCount(_) { panic("it has leaves") }
  })
}

test "trees become a tree of lists, and come back" (sample: Model, offsets: List<Int>) {
  shape = sample.tree().shape()
  trees = offsets.map(offset => sample.graft(value => :leaf(value +% offset)).tree())
  lists = sample.graft(value => :list(offsets.map(offset => Model.leaf(value +% offset)))).tree()
  expect shape.stack(trees) == lists
  expect shape.unstack(lists, trees.size) == trees

  if shape.leaf_count > 0 {
    expect shape.unstack(lists) == trees
  } else {
    expect shape.unstack(lists) fails UnknownCount {}
  }
}

test "no trees give empty lists" {
  shape = point(Tree.list([]), :leaf(0)).shape()
  stacked = shape.stack<Int>([])
  expect "{stacked}" == "(x: [], y: [])"
  expect shape.unstack(stacked).is_empty()
}

test "the first tree that doesn't match is named" {
  good = point(:leaf(1), :leaf(2))
  trees = [good, point(:leaf(1), Tree.list([])), Tree.leaf(3)]
  expect refusal(() => { _ = good.shape().stack(trees) })
    == "at $[1].y: expected a leaf, but found a list of 0"
}

test "only lists of one size are unstacked" {
  (one, two) = (Tree.list_of_leaves([1]), Tree.list_of_leaves([1, 2]))
  expect unstack_refusal(point(two, one)) == "at $.y: expected a list of 2, but found a list of 1"
  expect unstack_refusal(point(two, two), 3)
    == "at $.x: expected a list of 3, but found a list of 2"
  expect unstack_refusal(point(:leaf(1), two)) == "at $.x: expected a list, but found a leaf"
  expect unstack_refusal(two) == "at $: expected a record (x, y), but found a list of 2"
  expect unstack_refusal(point(Tree.list([two]), two))
    == "at $.x[0]: expected a leaf, but found a list of 2"
}
