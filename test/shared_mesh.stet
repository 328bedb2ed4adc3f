// Unstacks 1,000 runs that share a large mesh, within two seconds and 200 MiB.
import leaves { Tree }
import unix { Process }
import ./helpers { confirm }

data Run { mesh: List<Int>, energy: F64, time: F64 }
data Runs { mesh: List<Int>, energy: List<F64>, time: List<F64> }

fn main() {
  mesh = List.filled_by(100_000, i => i)
  shape = Tree<F64>.of(Run { mesh, energy: 0.0, time: 0.0 }).shape()

  // The smaller count comes first, so that a fault is found before it fills the machine's memory.
  for count in [50, 1000] {
    energy = List.filled_by(count, i => F64(i))
    stacked = Tree<F64>.of(Runs { mesh: copy mesh, energy, time: List.filled(count, 0.5) })
    start = Clock.monotonic()
    runs = shape.unstack(stacked)
    confirm("unstacking within two seconds", Clock.monotonic() - start <= 2s)
    confirm("counting", runs.size == count)

    last = runs[count - 1]
    confirm("placing the leaves", last == shape.rebuild([F64(count - 1), 0.5]))
    confirm("keeping the mesh", last.to<Run>().mesh == mesh)
    confirm("stacking again", shape.stack(runs) == stacked)
    confirm("fitting in 200 MiB", Process.resource_usage() is :ok(_, _, peak) and peak <= 200 << 20)
  }
}
