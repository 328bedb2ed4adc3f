// A small simulation that keeps its state in records, and calls a routine that wants flat lists.
import leaves { Tree }

data Body { position: [F64; 2], heat: F64 }
data World { name: Text, bodies: List<Body>, gases: Map<Text, F64> }

// This has World's fields, and one number for all that's in each.
data Rates { name: F64 = 0.0, bodies: F64, gases: Map<Text, F64> }

fn decay(values: [F64], rates: [F64]) -> List<F64> {
  List.filled_by(values.size, i => values[i] * (1.0 - rates[i]))
}

fn main() {
  world = World {
    name: "pond",
    bodies: [Body { position: [2.0, 4.0], heat: 6.0 }, Body { position: [8.0, 10.0], heat: 12.0 }],
    gases: Map.of_pairs([("radon", 40.0), ("argon", 20.0)]),
  }

  (values, shape) = Tree<F64>.of(world).flatten()
  Console.print("leaves:  {values}")

  settings = Rates { bodies: 0.5, gases: Map.of_pairs([("argon", 0.0), ("radon", 0.25)]) }
  rates = Tree<F64>.of(settings).stretch_over(shape).leaves()
  Console.print("rates:   {rates}")

  next = shape.rebuild(decay(values, rates)).to<World>()
  Console.print("{next.name}:    {next.gases}")

  bodies = next.bodies.map(body => Tree<F64>.of(body))
  Console.print("stacked: {bodies[0].shape().stack(bodies)}")

  shape.check(Tree<F64>.of(World { ..next, bodies: [] })) catch mismatch {
    Console.print("refused: {mismatch}")
  }
}
