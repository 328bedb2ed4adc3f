import leaves { Tree }
import ./helpers { refusal }
import ./model { Edits, Model, record, refused_for }

test "each setting covers its own branch" (shallow: Model, even: Model, odd: Model) {
  deep =
    shallow.graft(setting => (if setting % 2 == 0 { even } else { odd }).graft(_ => :leaf(setting)))
  expect shallow.tree().stretch_over(deep.tree().shape()) == deep.tree()
}

test "only a difference in a container is refused" (deep: Model, edits: Edits) {
  shallow = deep.edited(edits)
  first = deep.differences(shallow).first_where(difference => difference.found != "leaf")
  expect refused_for(() => { _ = shallow.tree().stretch_over(deep.tree().shape()) }) == first
}

test "a setting can cover an empty branch" {
  state = record([("gas", Tree.list_of_leaves([7, 8, 9])), ("dust", Tree<Int>.list([]))])
  settings = record([("gas", Tree.leaf(0.5)), ("dust", Tree.leaf(2.0))])
  expect "{settings.stretch_over(state.shape())}" == "(gas: [0.5, 0.5, 0.5], dust: [])"
}

test "a short list or a deeper tree isn't stretched" {
  one = Tree.list_of_leaves([1])
  expect refusal(() => { _ = one.stretch_over(Tree.list_of_leaves([7, 8]).shape()) })
    == "at $: expected a list of 2, but found a list of 1"
  expect refusal(() => { _ = one.stretch_over(Tree.leaf(7).shape()) })
    == "at $: expected a leaf, but found a list of 1"
}
