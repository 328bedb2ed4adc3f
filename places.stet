// Following a pattern through a shape, to the places that it reaches.
part of leaves

// The positions `from..to` among a node's children.
data Children { from: Size, to: Size }

// The children that a step leads to, or none if it can't be taken from here.
fn Node.reach(self, step: PatternStep) -> Children? {
  match step {
    :every_child if self is :leaf | :fixed(_) => none
    :every_child => Children { from: 0, to: @child_count() }
    :child(own) => {
      position = try @position_printed_as(own)
      Children { from: position, to: position + 1 }
    }
  }
}

// Unlike `position`, this goes by how a step prints, so `[1]` is an index and a key.
fn Node.position_printed_as(self, step: Step) -> Int? {
  :map(keys) = self else return @position(step)

  match step {
    :index(index) => find_printed_as(keys, MapKey.of(index))
    :key(key) => find_printed_as(keys, key)
    :field(_) => none
  }
}

// Keys that print alike have the same parts. But they needn't be equal, since a program's own
// `write_key` can rearrange a record's parts.
fn find_printed_as(keys: [MapKey], wanted: MapKey) -> Int? {
  for at in keys.partition_point(key => key.parts < wanted.parts)..keys.size {
    if keys[at].parts != wanted.parts { break }
    if keys[at] == wanted or "{keys[at]}" == "{wanted}" { return at }
  }

  none
}

fn Tree.reached_by(self, step: PatternStep) -> [Tree<T>] {
  reached = @node().reach(step) else return []
  @children()[reached.from..reached.to]
}

// Fails if a step has places to start from, and can be taken from none of them.
fn Pattern.check_steps(self, skeleton: Tree<()>) fails Mismatch {
  var places: List<Tree<()>> = [skeleton]
  for taken, step in @steps {
    if places.all(place => place.node().reach(step) is none) {
      expected = Expected.described("the step {step} of {self}")
      refusal = first_refusal(skeleton, @steps[..taken], place => place.mismatch(expected))
      if refusal is some(mismatch) { fail mismatch }
      return  // An empty container left no places.
    }

    var next = List<Tree<()>>()
    for place in places { next.extend(place.reached_by(step)) }
    places = next
  }
}

// Tries each place that the steps reach, in leaf order. A refusal's path is from the skeleton's
// top.
fn first_refusal(
  skeleton: Tree<()>,
  steps: [PatternStep],
  refusal_at: fn(Tree<()>) -> Mismatch?,
) -> Mismatch? {
  step = steps.first() else return refusal_at(skeleton)

  reached = try skeleton.node().reach(step)
  for at in reached.from..reached.to {
    if first_refusal(skeleton.children()[at], steps[1..], refusal_at) is some(mismatch) {
      return mismatch.under(skeleton.node().step(at))
    }
  }

  none
}
