import leaves { MapKey, Step, Tree, TreePath }
import ./model { Edits, Model, near_misses, record }

test "each leaf has a path that leads to it" (sample: Model) {
  tree = sample.tree()
  paths = tree.shape().paths()
  expect paths.map(path => "{path}") == sample.leaves().map(leaf => leaf.0)
  for i, value in tree.leaves() { expect tree.at(paths[i]) == Tree.leaf(value) }
}

test "a refusal's path leads to the two nodes that it names" (sample: Model, edits: Edits) {
  (mine, theirs) = (sample.tree(), sample.edited(edits).tree())
  mine.shape().check(theirs) catch mismatch {
    expect mismatch.expected is :node(expected) and mine.at(mismatch.path)?.node() == expected
    expect theirs.at(mismatch.path)?.node() == mismatch.found
  }
}

test "a path that isn't in the tree leads nowhere" {
  gases = Tree.map(Map.of_pairs([(1, Tree.leaf(5)), (3, Tree.leaf(6))]))
  tree = Tree.list([gases])
  expect tree.at(TreePath { steps: [:index(0)] }) == gases
  expect tree.at(TreePath { steps: [:index(1)] }) is none
  expect tree.at(TreePath { steps: [:key(MapKey.of(0))] }) is none
  expect tree.at(TreePath { steps: [:index(0), :key(MapKey.of(1)), :index(0)] }) is none
  expect tree.at(TreePath { steps: [:field("x")] }) is none
  expect tree.at(TreePath { steps: [:index(0), :index(1)] }) is none
  expect tree.at(TreePath { steps: [:index(0), :key(MapKey.of(each(0, 2, 4)))] }) is none
}

test "a child is reached by its own step, and by no other" {
  steps: List<Step> = [:index(0), :index(1), :index(2), :field("a"), :field("b"), :field("")]
  for sample in near_misses().filter(each => each is not :map(_)) {
    for step in steps {
      is_own = sample.children().any(child => child.0 == "{step}")
      expect (sample.tree().at(TreePath { steps: [step] }) is not none) == is_own
    }
  }
}

test "a field whose name could be misread is quoted" {
  shape = record<Int>([("a.b", :leaf(1)), ("", :leaf(2))]).shape()
  expect shape.paths().map(path => "{path}") == [`$."a.b"`, `$.""`]
}
