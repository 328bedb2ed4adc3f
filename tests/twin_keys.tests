// A program's own line for AsKey can give a map two keys that print alike.
import leaves { AsKey, Scalar, SelectionOrder, Tree }
import ./pattern_model { complaint }

data Cell { row: Int, col: Int }
data Col { col: Int }
type Column = without_row(Cell) | whole(Col)

Column is AsKey {
  fn write_key(self, edit parts: List<Scalar>) {
    match self {
      :without_row(cell) => {
        AsKey.write_key(cell, edit parts)
        parts.remove(parts.size - 2)
      }
      :whole(col) => AsKey.write_key(col, edit parts)
    }
  }

  fn read_key(_parts: [Scalar], edit _used: Size) -> Column? { none }
}

fn twins() -> Tree<F64> {
  Tree.of(Map<Column, F64>.of_pairs([
    (:without_row(Cell { row: 0, col: 2 }), 1.0),
    (:whole(Col { col: 2 }), 2.0),
    (:whole(Col { col: 3 }), 3.0),
  ]))
}

fn only_col_2(child: Tree<F64>) -> Tree<F64> { Tree.map(Map.of_pairs([(Col { col: 2 }, child)])) }

fn expect_refused(tree: Tree<F64>, pattern: Str, path: Str) {
  message = "at {path}: expected the step [(col: 2)] of {pattern} to name one key "
    + "(several keys print as that step does), but found a map with 3 keys"
  shape = tree.shape()
  for order in SelectionOrder.all {
    expect complaint(() => { _ = shape.select([pattern], [], order) }) == message
    expect complaint(() => { _ = shape.select(["$"], [pattern], order) }) == message
  }

  expect complaint(() => { _ = shape.with_settings(0, [(pattern, Tree.leaf(1))]) }) == message
}

fn taken(tree: Tree<F64>, pattern: Str) -> List<F64> {
  tree.shape().select([pattern]).take_from(tree)
}

test "a step that names two keys is refused, and the map's other steps aren't" {
  expect "{twins()}" == `{(col: 2): 1, (col: 2): 2, (col: 3): 3}`
  expect twins().shape().select(["$[(col: 3)]"]).positions == [2]
  expect twins().shape().select(["$[*]"]).positions == [0, 1, 2]
  expect_refused(twins(), "$[(col: 2)]", "$")
}

test "a step that names two keys is refused even if it's fine at other places" {
  maps = Tree.list([only_col_2(:leaf(9.0)), twins()])
  expect taken(maps, "$[0][(col: 2)]") == [9.0]
  expect taken(maps, "$[*][(col: 3)]") == [3.0]
  expect_refused(maps, "$[*][(col: 2)]", "$[1]")
}

test "the first such map in leaf order is named, whichever step reaches it" {
  pattern = "$[*][(col: 2)][(col: 2)]"
  expect_refused(Tree.list([only_col_2(twins()), twins()]), pattern, "$[0][(col: 2)]")
  expect_refused(Tree.list([twins(), only_col_2(twins())]), pattern, "$[0]")
  expect_refused(twins(), "$[(col: 2)].typo", "$")
}
