import leaves { Leaf, Nested, Tree }
import ./model { refusal }

type Mass = F64 where it > 0.0
data Body { position: [F64; 2], mass: Mass }
data Bodies { position: [List<F64>; 2], mass: List<F64> }
data Cell { body: Body, inside: List<Cell> }
data World { cells: List<Cell>, heat: Map<(Int, Int), F64>, bounds: (F64, Box<F64>) }

fn bits(tree: Tree<F64>) -> List<u64> { tree.leaves().map(x => x.bits()) }

fn complaint<V: Nested<F64>>(tree: Tree<F64>) -> Text? {
  refusal(() => { _ = tree.to<V>() })
}

test "a program's own value is taken apart and rebuilt" (world: World) {
  (numbers, shape) = Tree<F64>.of(world).flatten()
  rebuilt = shape.rebuild(numbers).to<World>()
  expect bits(Tree.of(rebuilt)) == bits(Tree.of(world))

  // A value that holds a NaN isn't even equal to itself.
  expect (rebuilt == world) == numbers.all(x => not x.is_nan())
}

test "fields come in their declared order, and keys in ascending order" {
  world = World {
    cells: [Cell { body: Body { mass: 3.0, position: [1.0, 2.0] }, inside: [] }],
    heat: Map.of_pairs([((0, 10), 5.0), ((0, 9), 4.0)]),
    bounds: (6.0, Box.of(7.0)),
  }

  expect "{Tree<F64>.of(world)}"
    == `(cells: [(body: (position: [1, 2], mass: 3), inside: [])], `
      + `heat: {(0, 9): 4, (0, 10): 5}, bounds: [6, 7])`
}

test "a list of records becomes a record of lists" {
  bodies = [Body { position: [1.0, 2.0], mass: 3.0 }, Body { position: [4.0, 5.0], mass: 6.0 }]
  trees = bodies.map(body => Tree<F64>.of(body))
  shape = trees[0].shape()
  columns = shape.stack(trees).to<Bodies>()
  expect columns == Bodies { position: [[1.0, 4.0], [2.0, 5.0]], mass: [3.0, 6.0] }
  expect shape.unstack(Tree<F64>.of(columns)).map(tree => tree.to<Body>()) == bodies
}

test "a tree that doesn't fit the type is refused with its path" {
  body = Tree<F64>.of(Body { position: [1.0, 2.0], mass: 3.0 })
  weightless = body.shape().rebuild([1.0, 2.0, 0.0])
  named = Tree.map(Map<Text, Tree<F64>>.of_pairs([("sun", body)]))
  expect complaint<List<Body>>(Tree.list([body, weightless]))
    == "at $[1].mass: expected a valid Mass, but found a leaf"
  expect complaint<Bodies>(body) == "at $.position[0]: expected a list, but found a leaf"
  expect complaint<Cell>(body)
    == "at $: expected a record (body, inside), but found a record (position, mass)"
  expect complaint<[F64; 3]>(body.children()[0])
    == "at $: expected a list of 3, but found a list of 2"
  expect complaint<Map<Int, F64>>(:leaf(1.0)) == "at $: expected a map, but found a leaf"
  expect complaint<Map<Int, Body>>(named)
    == `at $: expected a map without the key "sun", but found a map with 1 key`
  expect complaint<Map<Text, F64>>(named)
    == `at $["sun"]: expected a leaf, but found a record (position, mass)`
}

data Plugin { gain: F32, rest: Tree<F32> }

test "a record can hold a tree, for a part whose shape varies" {
  plugin = Plugin { gain: 1.0, rest: Tree<F32>.list_of_leaves([2.0, 3.0]) }
  expect "{Tree<F32>.of(plugin)}" == "(gain: 1, rest: [2, 3])"
  expect Tree<F32>.of(plugin).to<Plugin>() == plugin
}

data Complex { re: F64, im: F64 }
Complex is Leaf

Complex is Nested<Complex> {
  fn to_tree(self) -> Tree<Complex> { :leaf(self) }
  fn from_tree(tree: Tree<Complex>) -> Complex { tree.leaf_value() }
}

test "a program's own type can be the leaf" {
  wave = [Complex { re: 1.0, im: 2.0 }]
  expect Tree<Complex>.of(wave).leaves() == wave
  expect Tree<Complex>.of(wave).to<List<Complex>>() == wave
  expect Tree<F64>.of(wave).leaves() == [1.0, 2.0]
}
