import leaves { Selection, Tree }
import ./helpers { refusal }

data MovingBody { position: [F64; 2], velocity: [F64; 2], mass: F64 }
data MovingWorld { name: Text, bodies: List<MovingBody>, gases: Map<Text, F64> }

fn moving_world() -> MovingWorld {
  MovingWorld {
    name: "pond",
    bodies: [
      MovingBody { position: [1.0, 2.0], velocity: [3.0, 4.0], mass: 5.0 },
      MovingBody { position: [6.0, 7.0], velocity: [8.0, 9.0], mass: 10.0 },
    ],
    gases: Map.of_pairs([("argon", 11.0), ("radon", 12.0)]),
  }
}

fn moving_tree() -> Tree<F64> { Tree.of(moving_world()) }

const each_position = "$.bodies[*].position"
const each_velocity = "$.bodies[*].velocity"

fn by_pattern(chosen: [Str], left_out: [Str] = []) -> Selection {
  moving_tree().shape().select(chosen, left_out, order: :by_pattern)
}

test "all the positions come first, and then all the velocities" {
  state = by_pattern([each_position, each_velocity])
  expect state.count() == 8
  expect state.block_sizes == [4, 4]
  expect state.positions == [0, 1, 5, 6, 2, 3, 7, 8]
  expect "{state.paths()[4]}" == "$.bodies[0].velocity[0]"
  expect state.take_from(moving_tree()) == [1.0, 2.0, 6.0, 7.0, 3.0, 4.0, 8.0, 9.0]

  changed = state.put_into(moving_tree(), [10.0, 20.0, 60.0, 70.0, 30.0, 40.0, 80.0, 90.0])
  expect changed.shape() == moving_tree().shape()
  expect changed.leaves() == [10.0, 20.0, 30.0, 40.0, 5.0, 60.0, 70.0, 80.0, 90.0, 10.0, 11.0, 12.0]
}

test "the order of the patterns counts only if it's asked for" {
  expect by_pattern([each_velocity, each_position]).take_from(moving_tree())
    == [3.0, 4.0, 8.0, 9.0, 1.0, 2.0, 6.0, 7.0]

  for chosen in [[each_position, each_velocity], [each_velocity, each_position]] {
    selection = moving_tree().shape().select(chosen)
    expect selection.take_from(moving_tree()) == [1.0, 2.0, 3.0, 4.0, 6.0, 7.0, 8.0, 9.0]
    expect selection.block_sizes == [8]
  }
}

test "a block lacks what's left out, and may be empty" {
  selection =
    by_pattern(["$.gases", "$.name", "$.bodies"], ["$.bodies[*].mass", "$.bodies[0].velocity[1]"])
  expect selection.block_sizes == [2, 0, 7]
  expect selection.take_from(moving_tree()) == [11.0, 12.0, 1.0, 2.0, 3.0, 6.0, 7.0, 8.0, 9.0]
}

test "choosing no patterns gives no blocks" {
  expect by_pattern([]).block_sizes == []
  expect by_pattern([]).take_from(moving_tree()) == []
}

test "settings are taken in the same order" {
  settings = moving_tree().shape().with_settings(1.0, [(each_velocity, Tree.leaf(0.5))])
  expect by_pattern([each_position, each_velocity]).take_from(settings)
    == [1.0, 1.0, 1.0, 1.0, 0.5, 0.5, 0.5, 0.5]
}

test "a wrong count, another shape and a bad pattern are refused" {
  state = by_pattern([each_position, each_velocity])
  expect refusal(() => { _ = state.put_into(moving_tree(), [0.0; 7]) })
    == "expected 8 leaves, but found 7"

  no_argon = Tree<F64>.of(MovingWorld { ..moving_world(), gases: Map.of_pairs([("radon", 12.0)]) })
  expect refusal(() => { _ = state.take_from(no_argon) })
    == `at $.gases: the key "argon" is missing`

  expect refusal(() => { _ = by_pattern([each_position, "$.bodies[*].speed"]) })
    == "at $.bodies[0]: expected the step .speed of $.bodies[*].speed, "
      + "but found a record (position, velocity, mass)"
}

test "a leaf that several patterns reach is only in the first one's block" {
  selection = by_pattern([each_velocity, "$.bodies[1]", each_velocity, "$"])
  expect selection.block_sizes == [4, 3, 0, 5]
  expect selection.positions == [2, 3, 7, 8, 5, 6, 9, 0, 1, 4, 10, 11]

  values = List.filled_by(12, i => F64(100 + i))
  expect selection.take_from(selection.put_into(moving_tree(), values)) == values
}

data Particle { charge: F64?, mass: F64 }

test "a block may reach into some optionals, and leave the rest to the next" {
  tree = Tree<F64>.of([Particle { charge: none, mass: 1.0 }, Particle { charge: 2.0, mass: 3.0 }])
  expect "{tree}" == "[(charge: :none, mass: 1), (charge: :some(2), mass: 3)]"

  selection = tree.shape().select(["$[*].charge[*]", "$"], order: :by_pattern)
  expect selection.block_sizes == [1, 2]
  expect selection.positions == [1, 0, 2]
  expect selection.paths().map(path => "{path}") == ["$[1].charge[0]", "$[0].mass", "$[1].mass"]
  expect selection.put_into(tree, [20.0, 10.0, 30.0]).to<List<Particle>>()
    == [Particle { charge: none, mass: 10.0 }, Particle { charge: 20.0, mass: 30.0 }]
}
