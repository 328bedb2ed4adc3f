// README.md's first example: take a value apart, change its numbers, and put it together again.
import leaves { Tree }

data Body { name: Text, position: List<F64>, mass: F64 }

fn main() {
  probe = Body { name: "probe", position: [1.0, 2.0], mass: 3.0 }
  (values, shape) = Tree<F64>.of(probe).flatten()
  Console.print("{values}")  // [1, 2, 3]
  Console.print("{shape}")   // (name: fixed "probe", position: [*, *], mass: *)

  doubled = shape.rebuild(values.map(x => 2.0 * x))
  Console.print("{doubled.to<Body>()}")  // Body { name: "probe", position: [2, 4], mass: 6 }

  // One setting covers a whole branch, which here is the whole tree.
  Console.print("{Tree.leaf(0.5).stretch_over(shape).leaves()}")  // [0.5, 0.5, 0.5]

  // A list of trees becomes a tree of lists, and then a list again.
  stacked = shape.stack([Tree<F64>.of(probe), doubled])
  Console.print("{stacked}")  // (name: fixed "probe", position: [[1, 2], [2, 4]], mass: [3, 6])
  Console.print("{shape.unstack(stacked)[1] == doubled}")  // true

  shape.check(Tree<F64>.of(Body { ..probe, position: [1.0] })) catch mismatch {
    Console.print("{mismatch}")  // at $.position: expected a list of 2, but found a list of 1
  }
}
