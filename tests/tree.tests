import leaves { Discrete, DuplicateField, Scalar, Tree }
import random
import sim
import tasks
import ./model { near_misses }

test "lists, records and maps print differently, even when they're empty" {
  tree = Tree<Int>.record([
    ("z", Tree.list_of_leaves([1, 2])),
    ("a", Tree.map(Map.of_pairs([(10, Tree.leaf(3)), (9, Tree.leaf(4))]))),
    ("empty", Tree.list([Tree.list([]), Tree.record([]), Tree.map(Map<Text, Tree<Int>>())])),
  ])

  expect "{tree}" == `(z: [1, 2], a: {9: 4, 10: 3}, empty: [[], (), {}])`
}

test "every kind of node counts its children" {
  for sample in near_misses() {
    expect sample.tree().children() == sample.children().map(child => child.1.tree())
    expect sample.tree().node().child_count() == sample.children().size
  }
}

test "a record can't have a field twice" {
  expect Tree<Int>.record([("x", :leaf(1)), ("x", :leaf(2))]) fails DuplicateField { name: "x" }
  expect Tree<Int>.record([
    ("w", :leaf(0)),
    ("x", :leaf(1)),
    ("y", :leaf(2)),
    ("x", :leaf(3)),
  ]) fails DuplicateField { name: "x" }
  expect "{DuplicateField { name: "x" }}" == `the record has two fields named "x"`
}

test "the order of insertion makes no difference" (entries: Map<Text, Int>, seed: u64) {
  pairs = entries.map((key, value) => (key, Tree.leaf(value)))
  var shuffled = copy pairs, rng = random.new(seed)
  rng.shuffle(edit shuffled)

  tree = Tree.map(Map.of_pairs(shuffled))
  expect tree == Tree.map(Map.of_pairs(pairs))
  expect tree.children() == entries.keys().sorted().map(key => Tree.leaf(entries[key]))
}

// This breaks Discrete's rule, by giving "A" and "a" one Scalar.
data Caseless { name: Text }

Caseless is Discrete {
  fn to_scalar(self) -> Scalar { Scalar.of_text(@name.lower_ascii()) }
  fn from_scalar(scalar: Scalar) -> Caseless? { Caseless { name: try scalar.as_text() } }
}

test "keys that collide panic, or the order of insertion would pick a winner" {
  sim.allow_panics(1)
  entries = Map.of(["A", "a"], name => (Caseless { name }, Tree.leaf(1)))
  expect tasks.isolated(() => Tree.map(entries).leaves()) fails tasks.StopReport(_)
}
