import leaves { Mismatch, Selection, SelectionOrder, Tree }
import ./helpers { refusal, taken }
import ./model { Edits, Model, record }
import ./pattern_model { Picks, World, pattern_of, pattern_refusal, picked_steps, pond, world }

test "selected leaves are taken, and others are put in their places" {
  selection = world().shape().select([`$.gases["radon"]`, "$.bodies[*].position", "$.bodies[1]"])
  expect selection.take_from(world()) == [1.0, 2.0, 4.0, 5.0, 6.0, 8.0]

  changed = selection.put_into(world(), [10.0, 20.0, 40.0, 50.0, 60.0, 80.0])
  expect changed.shape() == world().shape()
  expect changed.leaves() == [10.0, 20.0, 3.0, 40.0, 50.0, 60.0, 7.0, 80.0]
  expect refusal(() => { _ = selection.put_into(world(), [0.0; 5]) })
    == "expected 6 leaves, but found 5"
  expect refusal(() => { _ = selection.put_into(world(), [0.0; 7]) })
    == "expected 6 leaves, but found 7"
}

test "a tree is refused for a difference outside the selection" {
  selection = world().shape().select(["$", "$.bodies[0].mass"], ["$.bodies[*].mass", "$.gases"])
  expect selection.take_from(world()) == [1.0, 2.0, 4.0, 5.0]

  other = Tree<F64>.of(World { ..pond(), gases: Map.of_pairs([("radon", 8.0)]) })
  message = `at $.gases: the key "argon" is missing`
  values = List.filled(each(0, 3, 4, 5), 0.0)
  expect refusal(() => { _ = selection.take_from(other) }) == message
  expect refusal(() => { _ = selection.put_into(other, values) }) == message
}

test "stars drop the places that aren't deep enough" {
  expect taken(world(), "$[*][*][*]") == [1.0, 2.0, 3.0, 4.0, 5.0, 6.0]
}

test "a selection may be empty" {
  for selection in [world().shape().select(["$.name"]), world().shape().select([])] {
    expect selection.take_from(world()) == []
    expect selection.put_into(world(), []) == world()
  }
}

type Link = rod(F64) | spring(k: F64, rest: F64) | slack

test "a list may mix springs with rods" {
  links = Tree<F64>.of([
    Link.rod(2.0),
    :spring(k: 100.0, rest: 0.5),
    :slack,
    :spring(k: 200.0, rest: 0.7),
  ])
  expect taken(links, "$[*].k") == [100.0, 200.0]
  expect taken(links, "$[*][0]") == [2.0]
  expect refusal(() => { _ = taken(links, "$[*].length") })
    == "at $[0]: expected the step .length of $[*].length, but found the case rod with 1 value"
}

data Cell { row: Int, col: Int }

fn refused_at(tree: Tree<F64>, pattern: Str) -> Text? {
  _ = taken(tree, pattern) catch Mismatch(mismatch) { return "{mismatch.path}" }
  none
}

test "names and keys are written as they print" {
  cells = Map.of_pairs([(Cell { row: -1, col: 2 }, 3.0), (Cell { row: 2, col: -1 }, 4.0)])
  tree = record<F64>([
    ("a.b", Tree.of(Map<Text, F64>.of_pairs([("*", 1.0), (`x"]`, 2.0)]))),
    ("a", record<F64>([("b", Tree.of(cells))])),
    ("c", Tree.of(Map.of_pairs([(1, 5.0), (7, 6.0)]))),
  ])

  expect taken(tree, `$."a.b"["*"]`) == [1.0]
  expect taken(tree, `$."a.b"["x\"]"]`) == [2.0]
  expect taken(tree, "$.a.b[(row: 2, col: -1)]") == [4.0]
  expect taken(tree, "$.c[1]") == [5.0]
  expect refused_at(tree, "$.a.b[(col: 2, row: -1)]") == "$.a.b"
  expect refused_at(tree, "$.a.b[(2, -1)]") == "$.a.b"
  expect refused_at(tree, "$.c[0]") == "$.c"
}

test "a selection serves a tree with another type of leaf" {
  masses = world().shape().select(["$.bodies[*].mass"])
  units = Tree<Text>.leaf("m").stretch_over(world().shape())
  expect masses.take_from(units) == ["m", "m"]
  expect masses.put_into(units, ["kg", "g"]).leaves() == ["m", "m", "kg", "m", "m", "g", "m", "m"]
}

fn picked_selection(sample: Model, patterns: [Picks], order: SelectionOrder) -> Selection {
  accepted = patterns
    .map(picks => picked_steps(sample, picks))
    .filter(steps => pattern_refusal(sample, steps) is none)
  texts = accepted.map(pattern_of)
  sample.tree().shape().select(texts, order: order)
}

test "putting back changes the selected paths and no others" (
  sample: Model,
  patterns: List<Picks>,
  order: SelectionOrder,
) {
  (tree, selection) = (sample.tree(), picked_selection(sample, patterns, order))
  expect selection.put_into(tree, selection.take_from(tree)) == tree

  values = selection.take_from(tree).map(value => ~value)
  changed = selection.put_into(tree, values)
  expect selection.take_from(changed) == values
  expect changed.shape() == tree.shape()

  paths = tree.shape().paths()
  expect paths.filter(path => changed.at(path) != tree.at(path))
    == selection.paths().sorted_by(path => paths.find(path) else panic("it's a leaf's path"))
}

test "positions, paths, taking and putting back use the same order" (
  sample: Model,
  patterns: List<Picks>,
  order: SelectionOrder,
) {
  selection = picked_selection(sample, patterns, order)
  shape = sample.tree().shape()
  numbered = shape.rebuild(List.filled_by(shape.leaf_count, position => Int(position)))
  expect selection.take_from(numbered) == selection.positions

  changed = selection.put_into(numbered, List.filled_by(selection.count(), i => -1 - i))
  for i, path in selection.paths() {
    expect numbered.at(path) == Tree<Int>.leaf(selection.positions[i])
    expect changed.at(path) == Tree<Int>.leaf(-1 - i)
  }
}

test "a tree is refused as `check` refuses it" (
  sample: Model,
  patterns: List<Picks>,
  order: SelectionOrder,
  edits: Edits,
) {
  (tree, other) = (sample.tree(), sample.edited(edits).tree())
  selection = picked_selection(sample, patterns, order)
  message = refusal(() => tree.shape().check(other))
  expect refusal(() => { _ = selection.take_from(other) }) == message
  expect refusal(() => { _ = selection.put_into(other, selection.take_from(tree)) }) == message
}
