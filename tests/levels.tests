import leaves { Shape, Tree }
import ./helpers { refusal }
import ./model { Edits, Model, refused_for }

// Gives each pair of an outer and an inner leaf a value of its own.
fn mix(outer: Int, inner: Int) -> Model { :leaf((outer *% 1_000_003) +% inner) }

test "transposing swaps the levels" (outer: Model, inner: Model) {
  tree = outer.graft(a => inner.graft(b => mix(a, b))).tree()
  swapped = inner.graft(b => outer.graft(a => mix(a, b))).tree()
  (outer_shape, inner_shape) = (outer.tree().shape(), inner.tree().shape())
  expect outer_shape.around(inner_shape) == tree.shape()
  expect tree.transpose(outer_shape, inner_shape) == swapped
  expect swapped.transpose(inner_shape, outer_shape) == tree
}

test "levels are refused at their first difference" (outer: Model, inner: Model, edits: Edits) {
  whole = outer.graft(_ => inner)
  other = whole.edited(edits)
  (outer_shape, inner_shape) = (outer.tree().shape(), inner.tree().shape())
  expect refused_for(() => { _ = other.tree().transpose(outer_shape, inner_shape) })
    == whole.first_difference(other)
}

test "rows become columns" {
  matrix = Tree.list([Tree.list_of_leaves([1, 2, 3]), Tree.list_of_leaves([4, 5, 6])])
  expect "{matrix.transpose(Shape.list(2), Shape.list(3))}" == "[[1, 4], [2, 5], [3, 6]]"
}

test "ragged rows are refused, even with the right number of leaves" {
  ragged = Tree.list([Tree.list_of_leaves([1, 2, 3]), Tree.list_of_leaves([4])])
  expect refusal(() => { _ = ragged.transpose(Shape.list(2), Shape.list(2)) })
    == "at $[0]: expected a list of 2, but found a list of 3"
}

test "a small tree is refused for levels that no tree could fill" {
  side = Shape.list(20_000)
  cube = side.around(side.around(side))
  expect refusal(() => { _ = Tree.list_of_leaves([1, 2]).transpose(side, cube) })
    == "at $: expected a list of 20000, but found a list of 2"
}

data Station<V> { site: Text = "roof", gases: Map<Text, V> }
data Reading { unit: Text = "u", mass: F64, charge: F64 }

fn station<V: Owned + Copy>(argon: V, neon: V) -> Station<V> {
  Station { gases: Map.of_pairs([("argon", argon), ("neon", neon)]) }
}

test "each level's fixed values move with it" {
  (argon, neon) = (Reading { mass: 40.0, charge: 2.0 }, Reading { mass: 20.0, charge: 1.0 })
  (outer, inner) = (Tree<F64>.of(station(0.0, 0.0)).shape(), Tree<F64>.of(argon).shape())
  expect "{outer}" == `(site: fixed "roof", gases: {"argon": *, "neon": *})`
  expect "{inner}" == `(unit: fixed "u", mass: *, charge: *)`

  tree = Tree<F64>.of(station(argon, neon))
  swapped = tree.transpose(outer, inner)
  expect "{swapped}"
    == `(unit: fixed "u", mass: (site: fixed "roof", gases: {"argon": 40, "neon": 20}), `
      + `charge: (site: fixed "roof", gases: {"argon": 2, "neon": 1}))`
  expect swapped.transpose(inner, outer) == tree
}
