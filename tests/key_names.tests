// The names of a record's fields are part of a key.
import leaves { AsKey, MapKey, Tree, TreePath }
import ./helpers { refusal, refusal_as }

data Cell { row: Int, col: Int }
data Square { row: Int, col: Int }
data Backward { col: Int, row: Int }
data Edge { source: Int, target: Int }
data PairFirst { a: (Int, Int), b: Int }
data PairLast { a: Int, b: (Int, Int) }

fn grid() -> Tree<F64> {
  Tree.of(Map.of_pairs([(Cell { row: 2, col: 1 }, 7.0), (Cell { row: 1, col: 2 }, 5.0)]))
}

fn settings() -> Tree<F64> {
  Tree.of(Map.of_pairs([(Backward { row: 1, col: 2 }, 0.5), (Backward { row: 2, col: 1 }, 0.7)]))
}

fn map_with<K: Key + Copy + AsKey>(key: K) -> Tree<F64> { Tree.of(Map.of_pairs([(key, 5.0)])) }
fn path_to(key: any AsKey) -> TreePath { TreePath { steps: [:key(MapKey.of(key))] } }

test "a record key prints with its names" {
  expect "{grid()}" == `{(row: 1, col: 2): 5, (row: 2, col: 1): 7}`
  expect grid().leaves() == [5.0, 7.0]
  expect "{grid().shape().paths()[0]}" == "$[(row: 1, col: 2)]"
}

test "a record key is read only as a record with the same fields" {
  expect grid().to<Map<Square, F64>>()
    == Map.of_pairs([(Square { row: 1, col: 2 }, 5.0), (Square { row: 2, col: 1 }, 7.0)])

  message = "at $: expected a map without the key (row: 1, col: 2), but found a map with 2 keys"
  expect refusal_as<Map<Backward, F64>>(grid()) == message
  expect refusal_as<Map<Edge, F64>>(grid()) == message
  expect refusal_as<Map<(Int, Int), F64>>(grid()) == message
}

test "a cell doesn't get another's setting" {
  expect refusal(() => { _ = settings().stretch_over(grid().shape()) })
    == "at $: the key (row: 1, col: 2) is missing"
  expect refusal(() => { _ = grid().shape().stack([grid(), settings()]) })
    == "at $[1]: the key (row: 1, col: 2) is missing"
  expect grid().at(path_to(Cell { row: 1, col: 2 })) == Tree.leaf(5.0)
  expect grid().at(path_to(Backward { col: 1, row: 2 })) is none
}

test "an empty map fits any empty map" {
  empty = Tree<F64>.of(Map<Cell, F64>())
  Tree<F64>.of(Map<Backward, F64>()).shape().check(empty)
  expect empty.to<Map<Backward, F64>>().is_empty()
}

test "names count at every depth of a key" {
  heat = Map<(Text, Cell), F64>.of_pairs([(("heat", Cell { row: 1, col: 1 }), 5.0)])
  expect Tree<F64>.of(heat).to<Map<(Text, Cell), F64>>() == heat

  backward = map_with<(Text, Backward)>(("heat", Backward { col: 1, row: 1 }))
  expect refusal(() => Tree<F64>.of(heat).shape().check(backward))
    == `at $: the key ("heat", (row: 1, col: 1)) is missing`

  shape = map_with(PairFirst { a: (1, 2), b: 3 }).shape()
  expect refusal(() => shape.check(map_with(PairLast { a: 1, b: (2, 3) })))
    == "at $: the key (a: (1, 2), b: 3) is missing"
}
