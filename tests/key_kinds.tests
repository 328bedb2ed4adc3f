// Keys of many types, made from the same numbers, and each compared with all the others.
import leaves { AsKey, MapKey, Mismatch, Scalar, Shape, Tree }

data Cell { row: Int, col: Int }
data Square { row: Int, col: Int }
data Backward { col: Int, row: Int }
data Row { row: Int }
data Col { col: Int }
data Both<A, B> { a: A, b: B }
type Tile = distinct Cell
type Hidden { row: Int, col: Int }
Hidden is AsKey { may read, build }

// A program's own line, which writes its parts itself, and ends them with a mark.
data Route { stops: List<Int> }

Route is AsKey {
  fn write_key(self, edit parts: List<Scalar>) {
    for stop in @stops { parts.push(Scalar.of_integer(stop)) }
    parts.push(Scalar.of_bool(true))
  }

  fn read_key(parts: [Scalar], edit used: Size) -> Route? {
    size = try parts[used..].find(Scalar.of_bool(true))
    stops = parts[used..used + size].filter_map(each => Int.of(try each.as_integer()))
    used += size + 1
    Route { stops }
  }
}

// And one that leaves the writing to the key that it holds.
data Holder<K: Owned> { held: K }

Holder<K: AsKey> is AsKey {
  fn write_key(self, edit parts: List<Scalar>) { @held.write_key(edit parts) }

  fn read_key(parts: [Scalar], edit used: Size) -> Self? {
    Holder { held: try K.read_key(parts, edit used) }
  }
}

// Two samples are the same key exactly if they have the same text.
data Sample { key: MapKey, text: Text, map: Shape, read_as_own_type: fn(MapKey) -> MapKey? }

fn read_as<K: AsKey>(key: MapKey) -> MapKey? { MapKey.of(try key.to<K>()) }

fn sample<K: Key + Copy + AsKey>(key: K, text: Str) -> Sample {
  map = Tree<F64>.of(Map.of_pairs([(key, 0.0)])).shape()
  Sample { key: MapKey.of(key), text, map, read_as_own_type: read_as<K>(_) }
}

fn samples(x: Int, y: Int, z: Int) -> List<Sample> {
  (cell, backward) = (Cell { row: x, col: y }, Backward { col: x, row: y })
  (cell_text, backward_text) = ("(row: {x}, col: {y})", "(col: {x}, row: {y})")
  [
    sample(x, "{x}"),
    sample(Row { row: x }, "(row: {x})"),
    sample(Col { col: x }, "(col: {x})"),
    sample((x, y), "({x}, {y})"),
    sample(cell, cell_text),
    sample(backward, backward_text),
    sample(Square { row: x, col: y }, cell_text),
    sample(Hidden { row: x, col: y }, cell_text),
    sample(Tile(cell), cell_text),
    sample(Box.of(backward), backward_text),
    sample((Row { row: x }, Col { col: y }), "((row: {x}), (col: {y}))"),
    sample((Row { row: x }, Row { row: y }), "((row: {x}), (row: {y}))"),
    sample((Row { row: x }, y), "((row: {x}), {y})"),
    sample((x, Row { row: y }), "({x}, (row: {y}))"),
    sample(((x, y), z), "({x}, {y}, {z})"),
    sample((x, (y, z)), "({x}, {y}, {z})"),
    sample((cell, z), "({cell_text}, {z})"),
    sample(Both { a: (x, y), b: z }, "(a: ({x}, {y}), b: {z})"),
    sample(Both { a: x, b: (y, z) }, "(a: {x}, b: ({y}, {z}))"),
    sample(Both { a: cell, b: z }, "(a: {cell_text}, b: {z})"),
    sample(Both { a: backward, b: z }, "(a: {backward_text}, b: {z})"),
    sample(Both { a: (cell, cell), b: z }, "(a: ({cell_text}, {cell_text}), b: {z})"),
    sample(Both { a: Both { a: x, b: y }, b: z }, "(a: (a: {x}, b: {y}), b: {z})"),
    sample(Both { a: x, b: Both { a: y, b: z } }, "(a: {x}, b: (a: {y}, b: {z}))"),
    sample(Both { a: (), b: x }, "(b: {x})"),
    sample((x, y, true), "({x}, {y}, true)"),
    sample(Route { stops: [x, y] }, "({x}, {y}, true)"),
    sample(Both { a: x, b: Route { stops: [y] } }, "(a: {x}, b: ({y}, true))"),
    sample(Holder { held: (x, y) }, "({x}, {y})"),
    sample(Holder { held: cell }, cell_text),
    sample(Holder { held: backward }, backward_text),
  ]
}

test "a key prints each part under all of its names" (x: Int, y: Int, z: Int) {
  for mine in samples(x, y, z) { expect "{mine.key}" == mine.text }
}

test "keys are the same, and read as each other, only under the same names" (
  x: Int,
  y: Int,
  z: Int,
) {
  all = samples(x, y, z)
  for mine in all {
    for theirs in all {
      is_same = mine.text == theirs.text
      expect (mine.key == theirs.key) == is_same
      expect theirs.read_as_own_type(mine.key) == if is_same { some(mine.key) } else { none }
    }
  }
}

test "keys with different parts are ordered by those, whatever their names" {
  keys = (samples(1, 2, 3) + samples(1, 1, 4) + samples(2, 1, 3)).map(each => each.key)
  expect keys.sorted().map(key => key.parts).is_sorted()
  expect MapKey.of(Cell { row: 1, col: 2 }).parts == MapKey.of((1, 2)).parts
}

// A line that puts a record's parts in another order.
data Reversed { cell: Cell }

Reversed is AsKey {
  fn write_key(self, edit parts: List<Scalar>) {
    AsKey.write_key(@cell, edit parts)
    parts.reverse()
  }

  fn read_key(_parts: [Scalar], edit _used: Size) -> Reversed? { none }
}

// And one that lets a map have keys that differ only in their names.
type Mixed = bare(Int) | row(Row) | col(Col)

Mixed is AsKey {
  fn write_key(self, edit parts: List<Scalar>) {
    match self {
      :bare(key) => AsKey.write_key(key, edit parts)
      :row(key) => AsKey.write_key(key, edit parts)
      :col(key) => AsKey.write_key(key, edit parts)
    }
  }

  fn read_key(_parts: [Scalar], edit _used: Size) -> Mixed? { none }
}

test "a key is reached by the pattern that it prints as, and by no other" {
  all = samples(1, -2, 3)
    + [sample(Reversed { cell: Cell { row: 1, col: 2 } }, "((col: 2), (row: 1))")]
  for mine in all {
    for theirs in all {
      count = mine.map.select(["$[{theirs.text}]"]).count() catch Mismatch(_) { 0 }
      expect count == if mine.text == theirs.text { 1 } else { 0 }
    }
  }
}

test "a pattern tells apart keys of one map that differ only in their names" {
  keys = [1, 2].flat_map(n => [Mixed.bare(n), :row(Row { row: n }), :col(Col { col: n })])
  shape = Tree<F64>.of(Map.of(keys, key => (key, 0.0))).shape()
  for position, path in shape.paths() { expect shape.select(["{path}"]).positions == [position] }
}
