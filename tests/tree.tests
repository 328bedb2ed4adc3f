import leaves { AsKey, DuplicateField, Scalar, Tree }
import random
import runtime
import sim
import tasks
import ./model { near_misses }

test "lists, records and maps print differently, even when they're empty" {
  tree = Tree<Int>.record([
    ("z", Tree.list_of_leaves([1, 2])),
    ("a", Tree.map(Map.of_pairs([(10, Tree.leaf(3)), (9, Tree.leaf(4))]))),
    ("empty", Tree.list([Tree.list([]), Tree.record([]), Tree.map(Map<Text, Tree<Int>>())])),
  ])

  expect "{tree}" == `(z: [1, 2], a: {9: 4, 10: 3}, empty: [[], (), {}])`
}

test "every kind of node counts its children" {
  for sample in near_misses() {
    expect sample.tree().children() == sample.children().map(child => child.1.tree())
    expect sample.tree().node().child_count() == sample.children().size
  }
}

test "a record can't have a field twice" {
  expect Tree<Int>.record([("x", :leaf(1)), ("x", :leaf(2))]) fails DuplicateField { name: "x" }
  expect Tree<Int>.record([
    ("w", :leaf(0)),
    ("x", :leaf(1)),
    ("y", :leaf(2)),
    ("x", :leaf(3)),
  ]) fails DuplicateField { name: "x" }
  expect "{DuplicateField { name: "x" }}" == `the record has two fields named "x"`
}

test "the order of insertion makes no difference" (entries: Map<Text, Int>, seed: u64) {
  pairs = entries.map((key, value) => (key, Tree.leaf(value)))
  var shuffled = copy pairs, rng = random.new(seed)
  rng.shuffle(edit shuffled)

  tree = Tree.map(Map.of_pairs(shuffled))
  expect tree == Tree.map(Map.of_pairs(pairs))
  expect tree.children() == entries.keys().sorted().map(key => Tree.leaf(entries[key]))
}

// A key whose line leaves out its column. It isn't Discrete, so no read-back check stops it first.
data KeyedByRow { row: Int, col: Int }

KeyedByRow is AsKey {
  fn write_key(self, edit parts: List<Scalar>) { parts.push(Scalar.of_integer(@row)) }
  fn read_key(_parts: [Scalar], edit _used: Size) -> KeyedByRow? { none }
}

fn two_entries<V: Owned>(first_row: Int, take first: V, take second: V) -> Map<KeyedByRow, V> {
  var entries = Map<KeyedByRow, V>()
  entries[KeyedByRow { row: first_row, col: 3 }] = first
  entries[KeyedByRow { row: 1, col: 2 }] = second
  entries
}

test "keys that lose a part make a tree, so long as they don't collide" {
  expect "{Tree<F64>.of(two_entries(2, 6.0, 5.0))}" == `{1: 5, 2: 6}`
  expect "{Tree.map(two_entries(2, Tree.leaf(6.0), Tree.leaf(5.0)))}" == `{1: 5, 2: 6}`
}

test "keys that collide panic, or the order of insertion would pick a winner" {
  sim.allow_panics(2)
  message = "two different keys were written as the same MapKey"

  numbers = two_entries(1, 6.0, 5.0)
  expect tasks.isolated(() => Tree<F64>.of(numbers).leaves()) fails tasks.StopReport(_)
  expect runtime.last_stop()?.message == message

  trees = two_entries(1, Tree.leaf(6.0), Tree.leaf(5.0))
  expect tasks.isolated(() => Tree.map(trees).leaves()) fails tasks.StopReport(_)
  expect runtime.last_stop()?.message == message
}
