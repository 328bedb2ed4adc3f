// Following a pattern through a shape, to the places that it reaches.
part of leaves

// The positions `from..to` among a node's children.
data Children { from: Size, to: Size }

// The children that a step leads to, or none if it can't be taken from here.
fn Node.reach(self, step: PatternStep) -> Children? {
  match step {
    :every_child if self is :leaf | :fixed(_) => none
    :every_child => Children { from: 0, to: @child_count() }
    :child(own) => {
      position = try @position_printed_as(own)
      Children { from: position, to: position + 1 }
    }
  }
}

spec fn Node.leads_to(self, step: PatternStep, position: Int) -> Bool {
  @reach(step) is some(reached) and reached.from <= position < reached.to
}

// Unlike `position`, this goes by how a step prints, so `[1]` is an index and a key.
fn Node.position_printed_as(self, step: Step) -> Int? {
  :map(keys) = self else return @position(step)

  match step {
    :index(index) => find_printed_as(keys, MapKey.of(index))
    :key(key) => find_printed_as(keys, key)
    :field(_) => none
  }
}

// Keys that print alike have the same parts, so they're side by side. But they needn't be equal,
// since a program's own `write_key` can rearrange a record's parts.
fn find_printed_as(keys: [MapKey], wanted: MapKey) -> Int? {
  next_printed_as(keys, keys.partition_point(key => key.parts < wanted.parts), wanted)
}

// Looks from `start`, for as long as the keys have the wanted one's parts.
inline fn next_printed_as(keys: [MapKey], start: Size, wanted: MapKey) -> Int? {
  for at in start..keys.size {
    if keys[at].parts != wanted.parts { break }
    if keys[at] == wanted or "{keys[at]}" == "{wanted}" { return at }
  }

  none
}

// Whether the step names a later key too, and not just the one that it reached.
fn Node.has_twin(self, step: PatternStep, reached: Children) -> Bool {
  step is :child(_)
    and self is :map(keys)
    and next_printed_as(keys, reached.to, keys[reached.from]) is not none
}

// Fails if a step names several keys of a map, or if it has places to start from, and can be taken
// from none of them.
fn Pattern.check_steps(self, skeleton: Tree<()>) fails Mismatch {
  first = @steps.first() else return

  var walk = Walk {}
  if walk.take_step(skeleton, first, 0) is some(reached) {
    walk.visit(skeleton, reached, @steps, 1)
  }

  obstacle = walk.obstacle else return

  step = "the step {@steps[obstacle.depth]} of {self}"
  wanted = match obstacle.kind {
    :dead_end => step
    :twin_keys => "{step} to name one key (several keys print as that step does)"
  }

  var place = skeleton, path = TreePath {}
  for at in reverse obstacle.way_back {
    path.steps.push(place.node().step(at))
    place = place.children()[at]
  }

  fail Mismatch { path, expected: :described(wanted), found: place.node() }
}

type ObstacleKind = dead_end | twin_keys

// A place where a pattern's next step can't be taken, or names several keys.
data Obstacle {
  kind: ObstacleKind,
  depth: Size,
  // Its position in its parent, then its parent's, and so on. The walk adds each on its way back
  // up.
  way_back: List<Size> = [],
}

// One pass over the places that a pattern reaches, in leaf order. It ends at the first twin keys.
// Otherwise it keeps the first dead end at a step that hasn't been taken from any other place.
data Walk { most_steps_taken: Size = 0, obstacle: Obstacle? = none }

// Goes on from each child that was reached. Those are `depth` steps from the top.
fn Walk.visit(edit self, parent: Tree<()>, reached: Children, steps: [PatternStep], depth: Size) {
  step = steps.get(depth) else return

  for at in reached.from..reached.to {
    child = parent.children()[at]
    if @take_step(child, step, depth) is some(next) { @visit(child, next, steps, depth + 1) }

    // The way back from an obstacle that was found earlier is already past this depth.
    edit obstacle = @obstacle else continue
    if obstacle.depth - obstacle.way_back.size == depth { obstacle.way_back.push(at) }
    if obstacle.kind is :twin_keys { return }
  }
}

// The children that the step leads to, unless this place is an obstacle.
fn Walk.take_step(edit self, place: Tree<()>, step: PatternStep, depth: Size) -> Children? {
  is_new_step = depth == @most_steps_taken
  reached = place.node().reach(step) else {
    if is_new_step and @obstacle is none { @obstacle = Obstacle { kind: :dead_end, depth } }
    return none
  }

  if place.node().has_twin(step, reached) {
    @obstacle = Obstacle { kind: :twin_keys, depth }
    return none
  }

  if is_new_step {
    @most_steps_taken += 1
    @obstacle = none
  }

  reached
}
