import leaves { Tree }
import ./model { Model, record, refusal, refused_at }

fn complaint(expected: Tree<Int>, found: Tree<Int>) -> Text? {
  refusal(() => expected.shape().check(found))
}

fn map_with(keys: [Int]) -> Tree<Int> { Tree.map(Map.of(keys, key => (key, Tree.leaf(0)))) }

test "a tree is refused at its first difference" (sample: Model, edits: List<(List<u8>, Model)>) {
  var other = sample.graft(_ => :leaf(0))
  for (route, part) in edits.first_items(3) { other = other.with_part(route, part) }

  shape = sample.tree().shape()
  expect refused_at(() => shape.check(other.tree())) == sample.first_difference(other)
  expect refused_at(() => shape.check_shape(other.tree().shape())) == sample.first_difference(other)
  expect (shape == other.tree().shape()) == (sample.first_difference(other) is none)
}

test "a deep difference comes before a shallow one that's further along" {
  expected = Tree.list([Tree.list([Tree.list_of_leaves([1, 2])]), :leaf(3)])
  found = Tree.list([Tree.list([Tree.list_of_leaves([1])]), Tree<Int>.list([])])
  expect complaint(expected, found) == "at $[0][0]: expected a list of 2, but found a list of 1"
}

test "empty containers of different kinds don't fit" {
  expect complaint(Tree.list([]), record([])) == "at $: expected a list of 0, but found a record ()"
  expect complaint(map_with([]), :leaf(1)) == "at $: expected a map with 0 keys, but found a leaf"
}

test "a key that differs is named" {
  expect complaint(map_with([3, 2, 1]), map_with([1])) == "at $: the key 2 is missing"
  expect complaint(map_with([1]), map_with([3, 2, 1])) == "at $: the key 2 wasn't expected"
}

test "the order of a record's fields is part of its shape" {
  x = ("x", Tree.leaf(1))
  y = ("y", Tree.leaf(2))
  expect complaint(record([x, y]), record([y, x]))
    == "at $: expected a record (x, y), but found a record (y, x)"
}
