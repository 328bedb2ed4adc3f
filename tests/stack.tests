import leaves { Shape, Tree, UnknownCount }
import ./helpers { refusal }
import ./model { Difference, Edits, Model, near_misses, record, refused_for }

fn point(x: Tree<Int>, y: Tree<Int>) -> Tree<Int> { record([("x", x), ("y", y)]) }

fn unstack_refusal(stacked: Tree<Int>, count: Size? = none) -> Text? {
  shape = point(:leaf(0), :leaf(0)).shape()
  refusal(() => {
    _ = shape.unstack(stacked, count) catch UnknownCount(_) { panic("it has leaves") }
  })
}

test "trees become a tree of lists, and come back" (sample: Model, offsets: List<Int>) {
  shape = sample.tree().shape()
  trees = offsets.map(offset => sample.graft(value => :leaf(value +% offset)).tree())
  lists = sample.graft(value => :list(offsets.map(offset => Model.leaf(value +% offset)))).tree()
  expect shape.stack(trees) == lists
  expect shape.unstack(lists, trees.size) == trees

  if shape.leaf_count > 0 {
    expect shape.unstack(lists) == trees
  } else {
    expect shape.unstack(lists) fails UnknownCount {}
  }
}

test "no trees give empty lists" {
  shape = point(Tree.list([]), :leaf(0)).shape()
  stacked = shape.stack<Int>([])
  expect "{stacked}" == "(x: [], y: [])"
  expect shape.unstack(stacked).is_empty()
}

test "the first tree that doesn't match is named" {
  good = point(:leaf(1), :leaf(2))
  trees = [good, point(:leaf(1), Tree.list([])), Tree.leaf(3)]
  expect refusal(() => { _ = good.shape().stack(trees) })
    == "at $[1].y: expected a leaf, but found a list of 0"
}

test "trees are refused at their first difference" (sample: Model, changes: List<Edits>) {
  models = changes.map(edits => sample.edited(edits))
  expect refused_for(() => {
    _ = sample.tree().shape().stack(models.map(model => model.tree()))
  }) == Model.list(List.filled(models.size, sample)).first_difference(:list(models))
}

test "only lists of one size are unstacked" {
  (one, two) = (Tree.list_of_leaves([1]), Tree.list_of_leaves([1, 2]))
  expect unstack_refusal(point(two, one)) == "at $.y: expected a list of 2, but found a list of 1"
  expect unstack_refusal(point(two, two), 3)
    == "at $.x: expected a list of 3, but found a list of 2"
  expect unstack_refusal(point(:leaf(1), two)) == "at $.x: expected a list, but found a leaf"
  expect unstack_refusal(two) == "at $: expected a record (x, y), but found a list of 2"
  expect unstack_refusal(point(Tree.list([two]), two))
    == "at $.x[0]: expected a leaf, but found a list of 2"
}

data Run<V> { mesh: [Int; 3], energy: V }

test "a branch with no leaves is checked before it's unstacked" {
  shape = Tree<F64>.of(Run { mesh: [0, 1, 2], energy: 0.0 }).shape()
  stacked = Tree<F64>.of(Run { mesh: [0, 1, 7], energy: [1.0, 2.0] })
  expect refusal(() => {
    _ = shape.unstack(stacked) catch UnknownCount(_) { panic("it has leaves") }
  }) == "at $.mesh[2]: expected the fixed value 2, but found the fixed value 7"
}

test "a wrong count is refused, even one that's too large for memory" {
  two = Tree.list_of_leaves([1, 2])
  count: Size = each(1 << 40, 1 << 56)
  expect unstack_refusal(point(two, two), count)
    == "at $.x: expected a list of {count}, but found a list of 2"
  expect refusal(() => try_unstacking(Shape.list(0), two, count))
    == "at $: expected a list of 0, but found a list of 2"
}

test "empty containers before the first leaf count in the path" {
  (empty, leaf) = (Tree<Int>.list([]), Tree.leaf(0))
  shape = Tree.list([empty, point(empty, leaf)]).shape()
  expect refusal(() => try_unstacking(shape, Tree.list([empty, point(empty, leaf)]), none))
    == "at $[1].y: expected a list, but found a leaf"
}

// Fails only with a Mismatch. A count may be asked for only if nothing could have shown it.
fn try_unstacking(shape: Shape, stacked: Tree<Int>, count: Size?) {
  _ = shape.unstack(stacked, count) catch UnknownCount(_) {
    expect count is none and shape.leaf_count == 0
    return
  }
}

fn Model.with_lists(self, size: Size) -> Model {
  @graft(_ => :list(List.filled(size, Model.leaf(0))))
}

// Without a count, whatever is in place of the first leaf sets the size, and has to be a list.
fn unstacking_difference(sample: Model, stacked: Model, count: Size?) -> Difference? {
  if count is some(size) { return sample.with_lists(size).first_difference(stacked) }

  (path, _) = sample.leaves().first() else return sample.first_difference(stacked)
  if Map.of_pairs(stacked.parts()).get(path) is some(:list(items)) {
    return sample.with_lists(items.size).first_difference(stacked)
  }

  first = try sample.with_lists(0).first_difference(stacked)
  if first.path == path { Difference { ..first, expected: "a list" } } else { first }
}

fn expect_unstacking_difference(sample: Model, stacked: Model, count: Size?) {
  expect refused_for(() => try_unstacking(sample.tree().shape(), stacked.tree(), count))
    == unstacking_difference(sample, stacked, count)
}

type Few = Size where it <= 3

test "a tree of lists is refused at its first difference" (
  sample: Model,
  size: Few,
  count: Few,
  edits: Edits,
) {
  stacked = sample.with_lists(size).edited(edits)
  expect_unstacking_difference(sample, stacked, none)
  expect_unstacking_difference(sample, stacked, size)
  expect_unstacking_difference(sample, stacked, count)
}

test "a near miss is found before, in and after the first list" {
  count: Size? = each(none, some(2), some(3))
  place = each(0..3)
  for mine in near_misses() {
    for theirs in near_misses() {
      sample = Model.list([:fixed(0), mine, :leaf(0)])
      stacked = sample.with_lists(2)
      for part in [theirs, theirs.with_lists(2)] {
        expect_unstacking_difference(sample, stacked.with_part([u8(place)], part), count)
      }
    }
  }
}
