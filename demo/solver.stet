// A solver that moves every body's position, but not its mass.
import leaves { Tree }

data Body { id: Int, position: [F64; 2], mass: F64 }
data World { bodies: List<Body> }

fn solve(values: [F64], strides: [F64]) -> List<F64> {
  List.filled_by(values.size, i => values[i] + strides[i])
}

fn main() {
  light = Body { id: 1, position: [1.0, 2.0], mass: 3.0 }
  heavy = Body { id: 2, position: [4.0, 5.0], mass: 6.0 }
  world = Tree<F64>.of(World { bodies: [light, heavy] })
  shape = world.shape()

  moving = shape.select(["$.bodies"], left_out: ["$.bodies[*].mass"])
  Console.print("{moving.take_from(world)}")  // [1, 2, 4, 5]

  strides = shape.with_settings(0.5, [("$.bodies[*].position[1]", Tree.leaf(10.0))])
  solved = solve(moving.take_from(world), moving.take_from(strides))
  moved = moving.put_into(world, solved).to<World>()
  Console.print("{moved.bodies[1]}")  // Body { id: 2, position: [4.5, 15], mass: 6 }

  _ = shape.select(["$.bodies"], left_out: ["$.bodies[*].mas"]) catch refusal {
    Console.print("{refusal}")  // at $.bodies[0]: expected the step .mas of $.bodies[*].mas, but …
  }
}
