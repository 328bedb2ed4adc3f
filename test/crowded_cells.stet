// Converts back arrays whose first item has a million leaves, within a second and 100 MiB.
import leaves { Nested, Tree }
import unix { Process }
import ./helpers { confirm }

fn exercise<V: Nested<F64> + Equal>(value: V) {
  (values, shape) = Tree<F64>.of(value).flatten()
  tree = shape.rebuild(values)
  start = Clock.monotonic()
  confirm("converting", tree.to<V>() == value)
  confirm("converting within a second", Clock.monotonic() - start <= 1s)
  confirm("fitting in 100 MiB", Process.resource_usage() is :ok(_, _, peak) and peak <= 100 << 20)
}

fn main() {
  // The smaller count comes first, so that a fault is found before it fills the machine's memory.
  for count in [10_000, 1_000_000] {
    var cells = [List<F64>(); 4096]
    cells[0] = List.filled_by(count, i => F64(i))
    exercise(cells)

    var grid = [[List<F64>(); 64]; 64]
    grid[0][0] = cells[0]
    exercise(grid)
  }
}
