// A program's own line for AsKey can give a map two keys that print alike.
import leaves { AsKey, MapKey, Mismatch, Scalar, SelectionOrder, Tree, TreePath }
import ./helpers { refusal, taken }

data Cell { row: Int, col: Int }
data Col { col: Int }
type Column = without_row(Cell) | whole(Col)

Column is AsKey {
  fn write_key(self, edit parts: List<Scalar>) {
    match self {
      :without_row(cell) => {
        AsKey.write_key(cell, edit parts)
        parts.remove(parts.size - 2)
      }
      :whole(col) => AsKey.write_key(col, edit parts)
    }
  }

  fn read_key(_parts: [Scalar], edit _used: Size) -> Column? { none }
}

fn twins() -> Tree<F64> {
  Tree.of(Map<Column, F64>.of_pairs([
    (:without_row(Cell { row: 0, col: 2 }), 1.0),
    (:whole(Col { col: 2 }), 2.0),
    (:whole(Col { col: 3 }), 3.0),
  ]))
}

fn only_col_2(child: Tree<F64>) -> Tree<F64> { Tree.map(Map.of_pairs([(Col { col: 2 }, child)])) }

fn expect_refused(tree: Tree<F64>, pattern: Str, path: Str) {
  message = "at {path}: expected the step [(col: 2)] of {pattern} to name one key "
    + "(several keys print as that step does), but found a map with 3 keys"
  shape = tree.shape()
  for order in SelectionOrder.all {
    expect refusal(() => { _ = shape.select([pattern], [], order) }) == message
    expect refusal(() => { _ = shape.select(["$"], [pattern], order) }) == message
  }

  expect refusal(() => { _ = shape.with_settings(0, [(pattern, Tree.leaf(1))]) }) == message
}

test "a step that names two keys is refused, and the map's other steps aren't" {
  expect "{twins()}" == `{(col: 2): 1, (col: 2): 2, (col: 3): 3}`
  expect twins().shape().select(["$[(col: 3)]"]).positions == [2]
  expect twins().shape().select(["$[*]"]).positions == [0, 1, 2]
  expect_refused(twins(), "$[(col: 2)]", "$")
}

test "a step that names two keys is refused even if it's fine at other places" {
  maps = Tree.list([only_col_2(:leaf(9.0)), twins()])
  expect taken(maps, "$[0][(col: 2)]") == [9.0]
  expect taken(maps, "$[*][(col: 3)]") == [3.0]
  expect_refused(maps, "$[*][(col: 2)]", "$[1]")
}

test "the first such map in leaf order is named, whichever step reaches it" {
  pattern = "$[*][(col: 2)][(col: 2)]"
  expect_refused(Tree.list([only_col_2(twins()), twins()]), pattern, "$[0][(col: 2)]")
  expect_refused(Tree.list([twins(), only_col_2(twins())]), pattern, "$[0]")
  expect_refused(twins(), "$[(col: 2)].typo", "$")
}

test "such a map is named even if the pattern has met a dead end before it" {
  dead_ends = Tree.list([:leaf(1.0), only_col_2(:leaf(9.0))])
  tree = Tree.list([:leaf(1.0), dead_ends, Tree.list([:leaf(1.0), twins()]), dead_ends])
  expect_refused(tree, "$[*][*][(col: 2)].typo", "$[2][1]")
}

// A key that keeps any of these records' six parts, in any order.
data Rearranged { kept: List<Int> }
data Region { corner: Cell, edge: (Col, Int), col: Int }

Rearranged is AsKey {
  fn write_key(self, edit parts: List<Scalar>) {
    var all = List<Scalar>()
    region = Region { corner: Cell { row: 0, col: 0 }, edge: (Col { col: 0 }, 0), col: 0 }
    AsKey.write_key((region, Col { col: 0 }), edit all)
    parts.extend(@kept.map(part => all[part]))
  }

  fn read_key(_parts: [Scalar], edit _used: Size) -> Rearranged? { none }
}

fn has_twin_on_way(tree: Tree<F64>, path: TreePath) -> Bool {
  for depth, step in path.steps {
    node =
      (tree.at(TreePath { steps: path.steps[..depth] }) else panic("it's a leaf's path")).node()
    printed = List.filled_by(node.child_count(), at => "{node.step(at)}")
    if printed.count(each => each == "{step}") > 1 { return true }
  }

  false
}

fn expect_own_leaves(tree: Tree<F64>) {
  shape = tree.shape()
  for position, path in shape.paths() {
    if has_twin_on_way(tree, path) {
      expect shape.select(["{path}"]) fails Mismatch { .. }
    } else {
      expect shape.select(["{path}"]).positions == [position]
    }
  }
}

test "a printed path chooses its own leaf, or is refused for keys that print alike" {
  size = each(0..=3)
  keys = List.filled_by(6.pow(size), i => Rearranged { kept: [i % 6, i / 6 % 6, i / 36][..size] })
  entries = Map.of(keys, key => (key, 0.0))
  expect_own_leaves(Tree.of(entries))
  if size < 2 {
    expect_own_leaves(Tree.of(Map.of(keys, key => (key, entries))))
  }
}
