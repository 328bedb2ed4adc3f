import leaves { Tree }
import ./helpers { refusal }
import ./model { Edits, Model, near_misses, record, refused_for }

fn check_refusal(expected: Tree<Int>, found: Tree<Int>) -> Text? {
  refusal(() => expected.shape().check(found))
}

fn map_with(keys: [Int]) -> Tree<Int> { Tree.map(Map.of(keys, key => (key, Tree.leaf(0)))) }

fn expect_first_difference(sample: Model, other: Model) {
  difference = sample.first_difference(other)
  shape = sample.tree().shape()
  expect refused_for(() => shape.check(other.tree())) == difference
  expect refused_for(() => shape.check_shape(other.tree().shape())) == difference
  expect (shape == other.tree().shape()) == (difference is none)
}

test "a tree is refused at its first difference" (sample: Model, edits: Edits) {
  expect_first_difference(sample, sample.graft(_ => :leaf(0)).edited(edits))
}

test "every kind of node is told from every other, inside every kind of container" {
  for outer in near_misses() {
    for mine in near_misses() {
      for theirs in near_misses() {
        expect_first_difference(outer.graft(_ => mine), outer.graft(_ => theirs))
      }
    }
  }
}

test "a deep difference comes before a shallow one that's further along" {
  expected = Tree.list([Tree.list([Tree.list_of_leaves([1, 2])]), :leaf(3)])
  found = Tree.list([Tree.list([Tree.list_of_leaves([1])]), Tree<Int>.list([])])
  expect check_refusal(expected, found) == "at $[0][0]: expected a list of 2, but found a list of 1"
}

test "empty containers of different kinds don't fit" {
  expect check_refusal(Tree.list([]), record([]))
    == "at $: expected a list of 0, but found a record ()"
  expect check_refusal(map_with([]), :leaf(1))
    == "at $: expected a map with 0 keys, but found a leaf"
}

test "a key that differs is named" {
  expect check_refusal(map_with([3, 2, 1]), map_with([1])) == "at $: the key 2 is missing"
  expect check_refusal(map_with([1]), map_with([3, 2, 1])) == "at $: the key 2 wasn't expected"
}

test "the order of a record's fields is part of its shape" {
  x = ("x", Tree.leaf(1))
  y = ("y", Tree.leaf(2))
  expect check_refusal(record([x, y]), record([y, x]))
    == "at $: expected a record (x, y), but found a record (y, x)"
}
