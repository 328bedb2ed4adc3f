// Following a pattern through a shape, to the places that it reaches.
part of leaves

// The positions `from..to` among a node's children.
data Children { from: Size, to: Size }

// The children that a step leads to, or none if it can't be taken from here.
fn Node.reach(self, step: PatternStep) -> Children? {
  match step {
    :every_child if self is :leaf | :fixed(_) => none
    :every_child => Children { from: 0, to: @child_count() }
    :child(own) => {
      position = try @position_printed_as(own)
      Children { from: position, to: position + 1 }
    }
  }
}

spec fn Node.leads_to(self, step: PatternStep, position: Int) -> Bool {
  @reach(step) is some(reached) and reached.from <= position < reached.to
}

// Unlike `position`, this goes by how a step prints, so `[1]` is an index and a key.
fn Node.position_printed_as(self, step: Step) -> Int? {
  :map(keys) = self else return @position(step)

  match step {
    :index(index) => find_printed_as(keys, MapKey.of(index))
    :key(key) => find_printed_as(keys, key)
    :field(_) => none
  }
}

// Keys that print alike have the same parts. But they needn't be equal, since a program's own
// `write_key` can rearrange a record's parts.
fn find_printed_as(keys: [MapKey], wanted: MapKey) -> Int? {
  for at in keys.partition_point(key => key.parts < wanted.parts)..keys.size {
    if keys[at].parts != wanted.parts { break }
    if keys[at] == wanted or "{keys[at]}" == "{wanted}" { return at }
  }

  none
}

// Whether the step names a later key too, and not just the one that it reached.
fn Node.has_twin(self, step: PatternStep, reached: Children) -> Bool {
  if step is :every_child { return false }
  :map(keys) = self else return false

  first = keys[reached.from]
  for key in keys[reached.to..] {
    if key.parts != first.parts { break }
    if "{key}" == "{first}" { return true }
  }

  false
}

// Fails if a step names several keys of a map, or if it has places to start from, and can be taken
// from none of them.
fn Pattern.check_steps(self, skeleton: Tree<()>) fails Mismatch {
  var places: List<Tree<()>> = [skeleton]
  for taken, step in @steps {
    if places.is_empty() { return }
    if places.all(place => place.node().reach(step) is none) {
      way_back = first_way_back(skeleton, @steps[..taken]) else panic("these steps reached a place")
      fail Mismatch {
        path: TreePath { steps: way_back.reversed() },
        expected: :described("the step {step} of {self}"),
        found: places[0].node(),
      }
    }

    var next = List<Tree<()>>()
    for place in places {
      node = place.node()
      reached = node.reach(step) else continue
      if node.has_twin(step, reached) {
        fail @first_twins(skeleton, @steps) else panic("this step has twins")
      }

      next.extend(place.children()[reached.from..reached.to])
    }

    places = next
  }
}

// The first map in leaf order where a step names several keys. A later step may reach an earlier
// map.
fn Pattern.first_twins(self, skeleton: Tree<()>, steps: [PatternStep]) -> Mismatch? {
  step = try steps.first()
  reached = try skeleton.node().reach(step)
  if skeleton.node().has_twin(step, reached) {
    wanted = "the step {step} of {self} to name one key (several keys print as that step does)"
    return skeleton.mismatch(:described(wanted))
  }

  for at in reached.from..reached.to {
    if @first_twins(skeleton.children()[at], steps[1..]) is some(mismatch) {
      return mismatch.under(skeleton.node().step(at))
    }
  }

  none
}

// The path of the first place in leaf order that the steps reach. It's backward, so that building a
// long one doesn't keep moving it.
fn first_way_back(skeleton: Tree<()>, steps: [PatternStep]) -> List<Step>? {
  step = steps.first() else return []

  reached = try skeleton.node().reach(step)
  for at in reached.from..reached.to {
    var way_back = first_way_back(skeleton.children()[at], steps[1..]) else continue
    way_back.push(skeleton.node().step(at))
    return way_back
  }

  none
}
