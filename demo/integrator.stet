// An integrator that wants all the positions first, and then all the velocities.
import leaves { Tree }

data Body { position: [F64; 2], velocity: [F64; 2], mass: F64 }
data World { bodies: List<Body> }

// Moves each position by its velocity, for half a second.
fn integrate(positions: [F64], velocities: [F64]) -> List<F64> {
  List.filled_by(positions.size, i => positions[i] + 0.5 * velocities[i]) + velocities
}

fn main() {
  light = Body { position: [1.0, 2.0], velocity: [3.0, 4.0], mass: 5.0 }
  heavy = Body { position: [6.0, 7.0], velocity: [8.0, 9.0], mass: 10.0 }
  world = Tree<F64>.of(World { bodies: [light, heavy] })
  shape = world.shape()

  state = shape.select(["$.bodies[*].position", "$.bodies[*].velocity"], order: :by_pattern)
  values = state.take_from(world)
  Console.print("{values} {state.block_sizes}")  // [1, 2, 6, 7, 3, 4, 8, 9] [4, 4]

  velocities_start = state.block_sizes[0]
  Console.print("{state.paths()[velocities_start]}")  // $.bodies[0].velocity[0]

  next = integrate(values[..velocities_start], values[velocities_start..])
  moved = state.put_into(world, next).to<World>()
  Console.print("{moved.bodies[1]}")  // Body { position: [10, 11.5], velocity: [8, 9], mass: 10 }
}
