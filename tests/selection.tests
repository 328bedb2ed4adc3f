import leaves { SelectionOrder, Tree }
import ./helpers { refusal }
import ./model { Model, near_misses, record }
import ./pattern_model {
  Picks, World, is_at_or_under, pattern_of, pattern_refusal, picked_steps, places_reached, pond,
  refused_patterns, some_steps, world,
}

fn select_refusal(chosen: [Str], left_out: [Str], order: SelectionOrder) -> Text? {
  refusal(() => { _ = world().shape().select(chosen, left_out, order) })
}

test "each leaf is selected once, in leaf order" {
  selection = world().shape().select([`$.gases["radon"]`, "$.bodies[*].position", "$.bodies[1]"])
  expect selection.count() == 6
  expect selection.positions == [0, 1, 3, 4, 5, 7]
  expect "{selection.paths()[0]}" == "$.bodies[0].position[0]"
}

test "the earliest pattern that's refused is reported, with chosen ones first" {
  order = each(SelectionOrder.all)
  for (pattern, message) in refused_patterns {
    for (later, _) in refused_patterns {
      expect select_refusal(["$", pattern, later], [later], order) == message
      expect select_refusal([], ["$", pattern, later], order) == message
    }
  }
}

test "the rest of a pattern is accepted after an empty container, if it's a pattern" {
  shape = Tree<F64>.of(World { ..pond(), bodies: [] }).shape()
  expect shape.select(["$.bodies[*].mas"]).count() == 0
  expect refusal(() => { _ = shape.select(["$.bodies[*].mas[01]"]) })
    == "not a pattern: $.bodies[*].mas[01]"
  expect refusal(() => { _ = shape.select(["$.bodies[0]"]) })
    == "at $.bodies: expected the step [0] of $.bodies[0], but found a list of 0"
}

fn is_reached(sample: Model, patterns: [List<Text>], path: Str) -> Bool {
  patterns.any(steps => places_reached(sample, steps).any(place => is_at_or_under(path, place.0)))
}

// The paths in each block of a selection.
fn model_blocks(
  sample: Model,
  chosen: [List<Text>],
  left_out: [List<Text>],
  order: SelectionOrder,
) -> List<List<Text>> {
  kept = sample.leaves().map(leaf => leaf.0).filter(path => not is_reached(sample, left_out, path))
  match order {
    :by_leaf => [kept.filter(path => is_reached(sample, chosen, path))]
    :by_pattern => List.filled_by(
      chosen.size,
      i => kept.filter(
        path => is_reached(sample, [chosen[i]], path) and not is_reached(sample, chosen[..i], path)
      ),
    )
  }
}

fn expect_like_model(sample: Model, chosen: [List<Text>], left_out: [List<Text>]) {
  shape = sample.tree().shape()
  paths = sample.leaves().map(leaf => leaf.0)
  (chosen_texts, left_out_texts) = (chosen.map(pattern_of), left_out.map(pattern_of))
  refused = (chosen + left_out).filter_map(steps => pattern_refusal(sample, steps)).first()

  for order in SelectionOrder.all {
    expect refusal(() => { _ = shape.select(chosen_texts, left_out_texts, order) }) == refused
    if refused is not none { continue }

    blocks = model_blocks(sample, chosen, left_out, order)
    wanted = blocks.flatten()
    selection = shape.select(chosen_texts, left_out_texts, order)
    expect selection.count() == wanted.size
    expect selection.block_sizes == blocks.map(block => block.size)
    expect selection.positions.map(position => paths[position]) == wanted
    expect selection.paths().map(path => "{path}") == wanted
  }
}

test "selections agree with the model" (
  sample: Model,
  to_choose: List<Picks>,
  to_leave: List<Picks>,
) {
  chosen = to_choose.map(picks => picked_steps(sample, picks))
  left_out = to_leave.map(picks => picked_steps(sample, picks))
  expect_like_model(sample, chosen, left_out)

  // Again without the patterns that would hide what the others do.
  expect_like_model(
    sample,
    chosen.filter(steps => pattern_refusal(sample, steps) is none),
    left_out.filter(steps => pattern_refusal(sample, steps) is none and steps.size > 0),
  )
}

test "a step is refused only if it can be taken from none of its places" {
  step = each(some_steps)
  for first in near_misses() {
    for second in near_misses() {
      expect_like_model(:list([first, second]), [["[*]", step]], [])
      expect_like_model(:list([first, second]), [[]], [["[*]", step]])
      expect_like_model(:list([first, :list([second])]), [["[*]", "[*]", step]], [])
      expect_like_model(:list([first, second]), [["[*]", step, ".a"]], [])
    }
  }
}

test "a leaf's printed path chooses that leaf and no other" (sample: Model) {
  shape = sample.tree().shape()
  for position, path in shape.paths() { expect shape.select(["{path}"]).positions == [position] }
}

test "a printed path chooses its leaf, whatever is in its names" (names: Set<Text>) {
  all = names.union(Set.of<Text>(["", "*", "[*]", "0", "true", "a.b", `x"]`, `\`, "\n", "é"]))
    .keys()
  entries = Tree<Int>.of(Map.of(all, name => (name, 0)))
  shape = record(all.map(name => (name[..], entries))).shape()
  for position, path in shape.paths() { expect shape.select(["{path}"]).positions == [position] }
}
