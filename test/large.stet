// Puts wide and deep trees through each operation, to catch one that doesn't scale.
import leaves { Shape, Tree }
import ./helpers { confirm }

data Body { position: [F64; 3], velocity: [F64; 3], mass: F64 }
data Cell { row: Int, col: Int }
type Force = free | spring(k: F64, rest: F64)
data Fork { mass: F64, next: [Box<Fork>?; 2] }

fn exercise(name: Str, tree: Tree<F64>) {
  start = Clock.monotonic()
  (values, shape) = tree.flatten()
  confirm("rebuilding", shape.rebuild(values) == tree)
  confirm("stretching", Tree.leaf(1).stretch_over(shape).leaves().sum() == values.size)
  confirm("stacking", shape.unstack(shape.stack([tree, tree])) == [tree, tree])
  confirm(
    "finding paths",
    shape.paths().filter_map(path => tree.at(path)) == values.map(value => Tree.leaf(value)),
  )
  confirm("refusing", is_refused(shape.around(Shape.list(1)), tree))
  Console.print("{name}: {values.size} leaves in {(Clock.monotonic() - start).ms()} ms")
}

fn is_refused(shape: Shape, tree: Tree<F64>) -> Bool {
  shape.check(tree) catch _ { return true }
  false
}

fn main() {
  bodies =
    List.filled_by(150_000, i => Body { position: [F64(i); 3], velocity: [0.5; 3], mass: 1.0 })
  confirm("converting records", Tree<F64>.of(bodies).to<List<Body>>() == bodies)
  exercise("records", Tree.of(bodies))

  grid = Map.of_pairs(List.filled_by(250_000, i => ((i % 500, i / 500), F64(i))))
  confirm("converting a map", Tree<F64>.of(grid).to<Map<(Int, Int), F64>>() == grid)
  exercise("map", Tree.of(grid))

  cells = List.filled_by(100_000, i => Cell { row: i % 500, col: i / 500 })
  springs = Map.of(cells, cell => (cell, Force.spring(k: F64(cell.row), rest: F64(cell.col))))
  confirm("converting names", Tree<F64>.of(springs).to<Map<Cell, Force>>() == springs)
  exercise("names", Tree.of(springs))

  var forks: Box<Fork>? = none
  for i in 0..20_000 { forks = Box.of(Fork { mass: F64(i), next: [forks, none] }) }
  start = Clock.monotonic()
  confirm("converting first items", Tree<F64>.of(forks).to<Box<Fork>?>() == forks)
  confirm("converting those within two seconds", Clock.monotonic() - start <= 2s)

  var chain = Tree.leaf(1.0)
  for _ in 0..5000 { chain = Tree.list([chain]) }
  exercise("deep", chain)
}
