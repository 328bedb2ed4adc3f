import leaves { Shape, Tree, WrongLeafCount }
import ./helpers { refusal }
import ./model { Model, record }

test "a tree is taken apart in order, and rebuilt as it was" (sample: Model) {
  (values, shape) = sample.tree().flatten()
  expect values == sample.leaves().map(leaf => leaf.1)
  expect shape.rebuild(values) == sample.tree()
}

test "a shape keeps empty containers, and takes leaves of another type" {
  tree = Tree<Int>.list([Tree.list([]), :leaf(1), record([]), Tree.map(Map<Int, Tree<Int>>())])
  expect "{tree.shape()}" == `[[], *, (), {}]`
  expect "{tree.shape().rebuild([true])}" == `[[], true, (), {}]`
}

test "too few or too many leaves are refused" {
  shape = Tree.list_of_leaves([1, 2]).shape()
  found = each(0, 1, 3)
  expect shape.rebuild(List.filled(found, 0.5)) fails WrongLeafCount { expected: 2, .. }
  expect "{WrongLeafCount { expected: 2, found }}" == "expected 2 leaves, but found {found}"
}

test "one missing leaf is asked for in the singular" {
  expect refusal(() => { _ = Shape.list(1).rebuild<F64>([]) }) == "expected 1 leaf, but found 0"
}

test "a NaN and a negative zero come back bit for bit" {
  odd = [0.0 / 0.0, -0.0]
  (values, shape) = Tree.list_of_leaves(odd).flatten()
  expect shape.rebuild(values).leaves().map(x => x.bits()) == odd.map(x => x.bits())
}
