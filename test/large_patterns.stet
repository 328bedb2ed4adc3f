// Puts a million leaves, and thousands of patterns, through selections and settings.
import leaves { Mismatch, Selection, Tree }
import ./helpers { confirm }

data Body { position: [F64; 3], velocity: [F64; 3], mass: F64 }
data Cell { row: Int, col: Int }

// `count` leaves must remain once the patterns are left out of the whole tree.
fn exercise(name: Str, tree: Tree<F64>, left_out: [Str], count: Size) {
  shape = tree.shape()
  start = Clock.monotonic()
  selection = shape.select(["$"], left_out)
  time = Clock.monotonic() - start
  Console.print("{name}: selected {selection.count()} leaves in {time.ms()} ms")
  confirm("selecting", selection.count() == count and selection.paths().size == count)
  confirm("selecting within two seconds", time <= 2s)

  values = List.filled_by(count, i => F64(-1 - i))
  changed = selection.put_into(tree, values)
  confirm("putting back", changed.leaves().filter(value => value < 0.0) == values)
  confirm("taking", selection.take_from(changed) == values)

  settings = shape.with_settings(1, left_out.map(pattern => (pattern, Tree.leaf(0))))
  confirm(
    "setting",
    settings.leaves().sum() == count and selection.take_from(settings).sum() == count,
  )

  _ = shape.select(left_out, ["{left_out[0]}.typo"]) catch Mismatch(_) { return }
  panic("refusing went wrong")
}

// Makes a selection in pattern order, and tries its paths, taking and putting back.
fn exercise_blocks(name: Str, tree: Tree<F64>, chosen: [Str]) -> Selection {
  shape = tree.shape()
  start = Clock.monotonic()
  selection = shape.select(chosen, order: :by_pattern)
  time = Clock.monotonic() - start
  Console.print("{name}: selected {chosen.size} blocks in {time.ms()} ms")
  confirm("selecting blocks within two seconds", time <= 2s)

  paths = shape.paths()
  confirm("naming blocks", selection.paths() == selection.positions.map(at => paths[at]))

  values = List.filled_by(selection.count(), i => F64(-1 - i))
  changed = selection.put_into(tree, values)
  leaves = changed.leaves()
  confirm("putting blocks back", selection.positions.map(at => leaves[at]) == values)
  confirm("taking blocks", selection.take_from(changed) == values)
  selection
}

fn main() {
  bodies =
    List.filled_by(150_000, i => Body { position: [F64(i); 3], velocity: [0.5; 3], mass: 1.0 })
  exercise("bodies", Tree.of(bodies), ["$[*].mass"], 900_000)

  state = exercise_blocks("bodies", Tree.of(bodies), ["$[*].position", "$[*].velocity"])
  confirm("splitting the bodies", state.block_sizes == [450_000, 450_000])
  confirm("finding the velocities", state.positions[450_000] == 3)

  cells = List.filled_by(250_000, i => Cell { row: i % 500, col: i / 500 })
  grid = Tree<F64>.of(Map.of(cells, cell => (cell, 1.0)))
  edge = cells
    .filter(cell => cell.row is 0 | 499 or cell.col is 0 | 499)
    .sorted_by(cell => (-cell.row, -cell.col))
    .map(cell => "$[(row: {cell.row}, col: {cell.col})]")
  exercise("grid", grid, edge, 248_004)

  rim = exercise_blocks("grid", grid, edge)
  confirm("splitting the edge", rim.block_sizes == List.filled(1996, Size(1)))
  confirm("ordering the edge", rim.positions[0] == 249_999 and rim.positions[1995] == 0)

  var chain = Tree.leaf(1.0)
  for _ in 0..5000 { chain = Tree.list([chain]) }
  exercise("deep", Tree.list([chain, chain]), ["$[1]{"[*][0]".repeat(2500)}"], 1)

  ends = exercise_blocks("deep", Tree.list([chain, chain]), ["$[1]{"[*][0]".repeat(2500)}", "$"])
  confirm("ordering the chains", ends.positions == [1, 0])
}
