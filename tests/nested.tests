import leaves { Leaf, Nested, Tree }
import random
import ./helpers { refusal_as }
import ./model { Switch, near_misses, record }

type Mass = F64 where it > 0.0
data Body { position: [F64; 2], mass: Mass }
data Bodies { position: [List<F64>; 2], mass: List<F64> }
data Cell { body: Body, inside: List<Cell> }
data World { cells: List<Cell>, heat: Map<(Int, Int), F64>, bounds: (F64, Box<F64>) }

fn bits(tree: Tree<F64>) -> List<u64> { tree.leaves().map(x => x.bits()) }

test "a program's own value is taken apart and rebuilt" (world: World) {
  (numbers, shape) = Tree<F64>.of(world).flatten()
  rebuilt = shape.rebuild(numbers).to<World>()
  expect bits(Tree.of(rebuilt)) == bits(Tree.of(world))

  // A value that holds a NaN isn't even equal to itself.
  expect (rebuilt == world) == numbers.all(x => not x.is_nan())
}

test "fields come in their declared order, and keys in ascending order" {
  world = World {
    cells: [Cell { body: Body { mass: 3.0, position: [1.0, 2.0] }, inside: [] }],
    heat: Map.of_pairs([((0, 10), 5.0), ((0, 9), 4.0)]),
    bounds: (6.0, Box.of(7.0)),
  }

  expect "{Tree<F64>.of(world)}"
    == `(cells: [(body: (position: [1, 2], mass: 3), inside: [])], `
      + `heat: {(0, 9): 4, (0, 10): 5}, bounds: [6, 7])`
}

fn shuffled<K: Key + Copy, V: Copy>(entries: Map<K, V>, seed: u64) -> Map<K, V> {
  var keys = entries.keys(), rng = random.new(seed)
  rng.shuffle(edit keys)
  Map.of(keys, key => (key, entries[key]))
}

test "the order of insertion makes no difference at any depth" (
  layers: Map<Text, List<Map<(i8, Bool), Int>>>,
  seed: u64,
) {
  mixed = Map.of_pairs(layers.map((name, grids) => (name, grids.map(grid => shuffled(grid, seed)))))
  expect Tree<Int>.of(shuffled(mixed, seed)).flatten() == Tree<Int>.of(layers).flatten()
}

test "a list of records becomes a record of lists" {
  bodies = [Body { position: [1.0, 2.0], mass: 3.0 }, Body { position: [4.0, 5.0], mass: 6.0 }]
  trees = bodies.map(body => Tree<F64>.of(body))
  shape = trees[0].shape()
  columns = shape.stack(trees).to<Bodies>()
  expect columns == Bodies { position: [[1.0, 4.0], [2.0, 5.0]], mass: [3.0, 6.0] }
  expect shape.unstack(Tree<F64>.of(columns)).map(tree => tree.to<Body>()) == bodies
}

test "a tree that doesn't fit the type is refused with its path" {
  body = Tree<F64>.of(Body { position: [1.0, 2.0], mass: 3.0 })
  weightless = body.shape().rebuild([1.0, 2.0, 0.0])
  named = Tree.map(Map<Text, Tree<F64>>.of_pairs([("sun", body)]))
  expect refusal_as<List<Body>>(Tree.list([body, weightless]))
    == "at $[1].mass: expected a valid Mass, but found a leaf"
  expect refusal_as<Bodies>(body) == "at $.position[0]: expected a list, but found a leaf"
  expect refusal_as<Cell>(body)
    == "at $: expected a record (body, inside), but found a record (position, mass)"
  expect refusal_as<[F64; 3]>(body.children()[0])
    == "at $: expected a list of 3, but found a list of 2"
  expect refusal_as<Map<Int, F64>>(:leaf(1.0)) == "at $: expected a map, but found a leaf"
  expect refusal_as<Map<Int, Body>>(named)
    == `at $: expected a map without the key "sun", but found a map with 1 key`
  expect refusal_as<Map<Text, F64>>(named)
    == `at $["sun"]: expected a leaf, but found a record (position, mass)`
}

test "each item of an array or a tuple keeps its place" (
  one: [Int; 1],
  grid: [[Int; 3]; 3],
  long: [Int; 20],
  tuple: (Int, Int, Int, Int),
) {
  value = (one, grid, long, tuple)
  (numbers, shape) = Tree<Int>.of(value).flatten()
  expect numbers
    == one[..] + grid[0] + grid[1] + grid[2] + long + [tuple.0, tuple.1, tuple.2, tuple.3]
  expect shape.rebuild(numbers).to<([Int; 1], [[Int; 3]; 3], [Int; 20], (Int, Int, Int, Int))>()
    == value
}

test "the first of several items that don't fit is named" {
  first = each(0..4)
  items = List.filled_by(4, at => if at < first { Tree.leaf(1.0) } else { Tree<F64>.list([]) })
  message = "at $[{first}]: expected a leaf, but found a list of 0"
  expect refusal_as<List<F64>>(Tree.list(items)) == message
  expect refusal_as<[F64; 4]>(Tree.list(items)) == message
  expect refusal_as<(F64, F64, F64, F64)>(Tree.list(items)) == message
  expect refusal_as<Map<Int, F64>>(Tree.map(Map.of([3, 2, 1, 0], at => (at, items[at])))) == message
}

test "a container that doesn't fit is named before its contents" {
  bad = Tree<F64>.list([])
  expect refusal_as<[F64; 2]>(Tree.list([bad, bad, bad]))
    == "at $: expected a list of 2, but found a list of 3"
  expect refusal_as<(F64, F64)>(Tree.list([bad, bad, bad]))
    == "at $: expected a list of 2, but found a list of 3"
  expect refusal_as<List<F64>>(record([("x", bad)]))
    == "at $: expected a list, but found a record (x)"
  expect refusal_as<Body>(record([("mass", bad), ("position", bad)]))
    == "at $: expected a record (position, mass), but found a record (mass, position)"
  expect refusal_as<Map<u8, F64>>(Tree.map(Map.of_pairs([(0, bad), (256, bad)])))
    == "at $: expected a map without the key 256, but found a map with 2 keys"
}

test "an array of lists is refused for an item, or first for its size" {
  tree = Tree.list([Tree.list_of_leaves([1.0]), :leaf(2.0), :leaf(3.0)])
  expect refusal_as<[List<F64>; 3]>(tree) == "at $[1]: expected a list, but found a leaf"
  expect refusal_as<[List<F64>; 2]>(tree) == "at $: expected a list of 2, but found a list of 3"
}

test "the first item that doesn't fit is named, even if a later one is lighter" {
  heavy = Tree.list(List.filled(1000, Tree<F64>.list([])))
  expect refusal_as<[List<F64>; 2]>(Tree.list([heavy, :leaf(1.0)]))
    == "at $[0][0]: expected a leaf, but found a list of 0"
}

// If `to` took any other tree, it would have dropped or made up some of it.
fn expect_only_own_trees<V: Nested<Int>>() {
  var accepted = 0
  for outer in near_misses() {
    for inner in near_misses() {
      tree = outer.graft(_ => inner).tree()
      value = tree.to<V>() catch _ { continue }
      expect Tree<Int>.of(value) == tree
      accepted += 1
    }
  }

  expect accepted > 0
}

data Pair { a: Int, b: Int }
type Dial = on(Int) | off
type Dials = on(a: Int, b: Int) | off
type PartlyNamedDials = on(Int, b: Int) | off

test "a type accepts only the trees of its own values" {
  expect_only_own_trees<Int>()
  expect_only_own_trees<u8>()
  expect_only_own_trees<List<Int>>()
  expect_only_own_trees<[Int; 2]>()
  expect_only_own_trees<(Int, Int)>()
  expect_only_own_trees<()>()
  expect_only_own_trees<Pair>()
  expect_only_own_trees<Vacuum>()
  expect_only_own_trees<Map<u8, Int>>()
  expect_only_own_trees<Switch>()
  expect_only_own_trees<Dial>()
  expect_only_own_trees<Dials>()
  expect_only_own_trees<PartlyNamedDials>()
  expect_only_own_trees<Meters>()
}

data Span { low: F64, high: F64 } where low <= high

test "new leaves that break a record's own rule are refused" {
  shape = Tree<F64>.of([Span { low: 0.0, high: 1.0 }; 2]).shape()
  expect shape.rebuild([1.0, 2.0, 3.0, 3.0]).to<List<Span>>()
    == [Span { low: 1.0, high: 2.0 }, Span { low: 3.0, high: 3.0 }]
  expect refusal_as<List<Span>>(shape.rebuild([1.0, 2.0, 3.0, each(2.0, 0.0 / 0.0)]))
    == "at $[1]: expected a valid Span, but found a record (low, high)"
}

// A recursive type is read in another way if its arrays are large.
data Level<n> { row: [F64; n], mass: F64, below: List<Box<Steep<n>>> } where mass > 0.0
type Steep<n> = Level<n> where it.mass < 9.0

fn expect_levels_read<n>() {
  bottom = Level<n> { row: [1.0; n], mass: 2.0, below: [] }
  top: List<Level<n>> = [Level { row: [3.0; n], mass: 4.0, below: [Box.of(bottom); 2] }]
  (numbers, shape) = Tree<F64>.of(top).flatten()
  expect shape.rebuild(numbers).to<List<Level<n>>>() == top

  most = numbers[..numbers.size - 1]
  expect refusal_as<List<Level<n>>>(shape.rebuild(most + [0.0]))
    == "at $[0].below[1]: expected a valid Level, but found a record (row, mass, below)"
  expect refusal_as<List<Level<n>>>(shape.rebuild(most + [9.0]))
    == "at $[0].below[1]: expected a valid Steep, but found a record (row, mass, below)"
  expect refusal_as<List<Level<n>>>(shape.stack<F64>([]))
    == "at $[0].row[0]: expected a leaf, but found a list of 0"
  expect refusal_as<List<Level<n>>>(Tree.list_of_leaves([1.0]))
    == "at $[0]: expected a record (row, mass, below), but found a leaf"
}

test "a recursive type is read and refused alike, whatever the size of its arrays" {
  expect_levels_read<2>()
  expect_levels_read<1000>()
}

// This is large and recursive too, but has its own line, which writes a row as its first number.
data Layer { row: [F64; 1000], below: List<Layer> }

Layer is Nested<F64> {
  fn to_tree(self) -> Tree<F64> { Tree.list([:leaf(@row[0]), Tree.of(@below)]) }

  fn from_tree(tree: Tree<F64>) -> Layer {
    (number, below) = tree.to<(F64, List<Layer>)>()
    Layer { row: [number; 1000], below }
  }
}

test "a large recursive type is read by its own line, in a List or a Box" {
  layer = Layer { row: [1.0; 1000], below: [Layer { row: [2.0; 1000], below: [] }] }
  tree = Tree<F64>.of([layer].list())
  expect "{tree}" == "[[1, [[2, []]]]]"
  expect tree.to<List<Layer>>() == [layer]
  expect tree.to<List<Box<Layer>>>() == [Box.of(layer)]
}

data Vacuum {}
data Hollow { items: List<F64>, entries: Map<Text, F64>, vacuum: Vacuum, unit: (), absent: F64? }

test "a value's empty containers come back" {
  hollow = Hollow { items: [], entries: Map(), vacuum: Vacuum {}, unit: (), absent: none }
  (numbers, shape) = Tree<F64>.of(hollow).flatten()
  expect "{shape}" == `(items: [], entries: {}, vacuum: (), unit: [], absent: :none)`
  expect shape.rebuild(numbers).to<Hollow>() == hollow
}

test "an array of size 0 is taken apart and rebuilt as an empty list" {
  nothing: [F64; 0] = []
  (numbers, shape) = Tree<F64>.of((nothing, 1.0)).flatten()
  expect shape.rebuild(numbers).to<(List<F64>, F64)>() == (List<F64>(), 1.0)
}

type Meters = distinct Int
type Rope { length: Meters, knots: Frozen<List<Int>> }
Rope is Nested<Int> { may read, build }

test "private fields, distinct types and Frozens are gone through" (rope: Rope) {
  (numbers, shape) = Tree<Int>.of(rope).flatten()
  expect numbers == [Int(rope.length)] + rope.knots.value
  expect shape.rebuild(numbers).to<Rope>() == rope
}

data Plugin { gain: F32, rest: Tree<F32> }

test "a record can hold a tree, for a part whose shape varies" {
  plugin = Plugin { gain: 1.0, rest: Tree<F32>.list_of_leaves([2.0, 3.0]) }
  expect "{Tree<F32>.of(plugin)}" == "(gain: 1, rest: [2, 3])"
  expect Tree<F32>.of(plugin).to<Plugin>() == plugin
}

data Complex { re: F64, im: F64 }
Complex is Leaf

Complex is Nested<Complex> {
  fn to_tree(self) -> Tree<Complex> { :leaf(self) }
  fn from_tree(tree: Tree<Complex>) -> Complex { tree.leaf_value() }
}

test "a program's own type can be the leaf" {
  wave = [Complex { re: 1.0, im: 2.0 }]
  expect Tree<Complex>.of(wave).leaves() == wave
  expect Tree<Complex>.of(wave).to<List<Complex>>() == wave
  expect Tree<F64>.of(wave).leaves() == [1.0, 2.0]
}

// test/own_leaves.sh checks that `Tree<Ratio>.of` these doesn't build.
data Ratio { top: Int, bottom: Int }
Ratio is Leaf

type Boundary = open | wall

test "a type needs a line for Nested only to be collected as a leaf" {
  ratios: List<Ratio> = [Ratio { top: 1, bottom: 2 }, Ratio { top: 3, bottom: 4 }]
  expect Tree<Int>.of(ratios).leaves() == [1, 2, 3, 4]
  expect Tree<Int>.of(ratios).to<List<Ratio>>() == ratios
  expect Tree<Complex>.of(ratios).to<List<Ratio>>() == ratios
  expect Tree.list_of_leaves(ratios).leaves() == ratios
  expect Tree<Ratio>.of((7, Tree.list_of_leaves(ratios))).leaves() == ratios
  expect Tree.list_of_leaves([Boundary.open, Boundary.wall]).leaves() == [:open, :wall]
}
