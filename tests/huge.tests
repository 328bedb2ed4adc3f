// A shape shares its parts, so it can describe a tree that's far too large for memory. Refusing a
// small tree mustn't depend on the shape's size.
import leaves { Leaf, Nested, Shape, Tree, UnknownCount }
import ./helpers { refusal }
import ./model { Difference, Edits, Model, refused_for }

// Pairs of pairs, this many levels deep.
fn pairs(levels: Size) -> Shape {
  var shape = Tree.leaf(0).shape()
  for _ in 0..levels { shape = Shape.list(2).around(shape) }
  shape
}

// This is 2^56 leaves, which is the most that a shape can have.
const depth = 56

// Where a tree first differs from pairs that go deeper than it does.
fn Model.against_pairs(self, path: Str = "$") -> Difference? {
  if self is :list([first, _]) { return first.against_pairs("{path}[0]") }

  difference = try Model.list([:leaf(0), :leaf(0)]).first_difference(self)
  Difference { ..difference, path }
}

type Levels = Size where it <= 4

test "each call refuses a small tree for a huge shape" (levels: Levels, edits: Edits) {
  var nearly = Model.leaf(0)
  for _ in 0..levels { nearly = :list([nearly, nearly]) }
  sample = nearly.edited(edits)
  (tree, huge, pair) = (sample.tree(), pairs(depth), pairs(1))

  first = sample.against_pairs()
  expect first is not none
  expect refused_for(() => huge.check(tree)) == first
  expect refused_for(() => huge.check_shape(tree.shape())) == first
  expect refused_for(() => { _ = tree.transpose(pair, huge) }) == first
  expect refused_for(() => { _ = tree.transpose(huge, pair) }) == first
  expect refused_for(() => { _ = tree.transpose(huge, huge) }) == first
  expect refused_for(() => { _ = huge.stack([tree, tree]) }) == sample.against_pairs("$[0]")
}

test "unstacking refuses a huge shape, even after a first list that fits" {
  var stacked = Tree.list_of_leaves([1, 2])
  for _ in 0..depth { stacked = Tree.list([stacked, :leaf(0)]) }

  count: Size? = each(none, some(2))
  expect refused_for(() => {
    _ = pairs(depth).unstack(stacked, count) catch UnknownCount(_) { panic("it has leaves") }
  }) == Difference { path: "${"[0]".repeat(depth - 1)}[1]", expected: "list 2", found: "leaf" }
}

test "stretching refuses a huge shape, even after a setting that fits" {
  settings = Tree.list([:leaf(1), Tree.list_of_leaves([2])])
  expect refused_for(() => { _ = settings.stretch_over(pairs(depth)) })
    == Difference { path: "$[1]", expected: "list 2", found: "list 1" }
}

test "a pattern or a setting is refused for a huge shape, even after one that's accepted" {
  huge = pairs(depth)
  expect refusal(() => { _ = huge.select(["$[*]"], ["$[*][1].x"]) })
    == "at $[0][1]: expected the step .x of $[*][1].x, but found a list of 2"

  settings: List<(Str, Tree<Int>)> = [("$", :leaf(1)), ("$[1][*]", Tree.list([]))]
  expect refusal(() => { _ = huge.with_settings(0, settings) })
    == "at $[1][0]: expected a list of 2, but found a list of 0"
}

test "an array of huge trees is converted without going through them" {
  var tree = Tree.leaf(1.0)
  for _ in 0..depth { tree = Tree.list([tree, tree]) }
  expect tree.to<[[Tree<F64>; 2]; 2]>()[1][1].node() == :list(2)
}

type Pairs = one | two(Frozen<Pairs>, Frozen<Pairs>)
Pairs is Leaf

Pairs is Nested<Pairs> {
  fn to_tree(self) -> Tree<Pairs> { :leaf(self) }
  fn from_tree(tree: Tree<Pairs>) -> Pairs { tree.leaf_value() }
}

test "an array of leaves is converted without going through what they share" {
  var leaf = Pairs.one
  for _ in 0..depth {
    half = Frozen.of(leaf)
    leaf = :two(half, half)
  }

  expect Tree<Pairs>.of([leaf; 2]).to<[Pairs; 2]>()[1] is :two(_, _)
}
