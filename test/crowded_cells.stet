// Converts back arrays whose first item has a million leaves, within a second and 100 MiB.
import leaves { Nested, Tree }
import tasks
import unix { Process }

const memory = 100 << 20

fn confirm(what: Str, is_right: Bool) {
  if not is_right { panic("{what} went wrong") }
}

fn exercise<V: Nested<F64> + Equal>(value: V) {
  limits = tasks.Limits { cpu: :total(1s), memory }
  confirm("converting", tasks.isolated(limits, () => Tree<F64>.of(value).to<V>() == value))
}

fn main() {
  var cells = [List<F64>(); 4096]
  cells[0] = List.filled_by(1_000_000, i => F64(i))
  exercise(cells)

  var grid = [[List<F64>(); 64]; 64]
  grid[0][0] = cells[0]
  exercise(grid)

  confirm("fitting in memory", Process.resource_usage() is :ok(_, _, peak) and peak <= memory)
}
