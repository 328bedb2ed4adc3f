// Finding the first place where two shapes disagree, and saying how.
part of leaves

// The first place in leaf order where a tree doesn't fit. A container comes before its contents.
pub data Mismatch { path: TreePath, expected: Expected, found: Node }

// Where more than one node would have done, they're described in words, such as "a list".
pub type Expected = node(Node) | described(Text)

// Whether following `steps` through both trees leads to these two nodes, which don't fit, and the
// trees agree everywhere before that.
pub spec fn first_disagree_at<A: Owned + Copy, B: Owned + Copy>(
  a: Tree<A>,
  b: Tree<B>,
  fit: Fit,
  steps: [Step],
  expected: Node,
  found: Node,
) -> Bool {
  if steps.size == 0 {
    is_stretched = fit is :prefix and b is :leaf(_)
    return expected == a.node() and found == b.node() and expected != found and not is_stretched
  }

  a is :branch(mine)
    and b is :branch(theirs)
    and mine.node == theirs.node
    and any at, child in mine.children {
      steps[0] == mine.node.step(at)
        and (every i in 0..at { fits(mine.children[i], theirs.children[i], fit) })
        and first_disagree_at(child, theirs.children[at], fit, steps[1..], expected, found)
    }
}

pub spec fn Mismatch.is_first_between<A: Owned + Copy, B: Owned + Copy>(
  self,
  a: Tree<A>,
  b: Tree<B>,
  fit: Fit,
) -> Bool {
  @expected is :node(node) and first_disagree_at(a, b, fit, @path.steps, node, @found)
}

// Fails unless the tree has exactly this shape.
pub fn Shape.check<T: Owned + Copy>(self, tree: Tree<T>) fails Mismatch {
  claim succeeds == @describes(tree)
  claim if fails mismatch { mismatch.is_first_between(@skeleton, tree, :exact) }

  if first_mismatch(@skeleton, tree, :exact) is some(mismatch) { fail mismatch }
}

// Like `check`, for when only the other tree's shape is at hand.
pub fn Shape.check_shape(self, other: Shape) fails Mismatch {
  claim succeeds == @describes(other.skeleton)
  claim if fails mismatch { mismatch.is_first_between(@skeleton, other.skeleton, :exact) }

  @check(other.skeleton)
}

fn first_mismatch<A: Owned + Copy, B: Owned + Copy>(a: Tree<A>, b: Tree<B>, fit: Fit) -> Mismatch? {
  claim (result is none) == fits(a, b, fit)
  claim if result is some(mismatch) { mismatch.is_first_between(a, b, fit) }

  if a is :branch(mine) and b is :branch(theirs) and mine.node == theirs.node {
    for at, child in mine.children {
      // The earlier children all fit, so a mismatch in this one is the first.
      invariant every i in 0..at { fits(mine.children[i], theirs.children[i], fit) }

      if first_mismatch(child, theirs.children[at], fit) is some(mismatch) {
        return mismatch.under(mine.node.step(at))
      }
    }

    return none
  }

  if b is :leaf(_) and (fit is :prefix or a is :leaf(_)) { return none }
  b.mismatch(:node(a.node()))
}

// Says that this tree isn't what was expected, at its top.
pub fn Tree.mismatch(self, take expected: Expected) -> Mismatch {
  Mismatch { path: TreePath {}, expected, found: @node() }
}

fn Tree.check_node(self, expected: Node) fails Mismatch {
  if @node() != expected { fail @mismatch(:node(expected)) }
}

fn Tree.list_items(self) -> [Tree<T>] fails Mismatch {
  if @node() is not :list(_) { fail @mismatch(:described("a list")) }
  @children()
}

// The same mismatch, as it's seen from one level up.
fn Mismatch.under(take self, take step: Step) -> Mismatch {
  var mismatch = self
  mismatch.path.steps.insert(0, step)
  mismatch
}

Mismatch is Shown {
  fn text(self) -> Text {
    match @expected {
      :node(node) => "at {@path}: {difference_text(node, @found)}"
      :described(words) => "at {@path}: expected {words}, but found {@found}"
    }
  }
}

// A map can be huge, so this names one key that differs and doesn't list them all.
fn difference_text(expected: Node, found: Node) -> Text {
  if expected is :map(wanted) and found is :map(keys) {
    if first_absent(wanted, keys) is some(key) { return "the key {key} is missing" }
    if first_absent(keys, wanted) is some(key) { return "the key {key} wasn't expected" }
  }

  "expected {expected}, but found {found}"
}

fn first_absent(keys: [MapKey], others: [MapKey]) -> MapKey? {
  present = Set.of(others)
  keys.first_where(key => not present.has(key))
}

Node is Shown {
  fn text(self) -> Text {
    match self {
      :leaf => "a leaf"
      :list(size) => "a list of {size}"
      :record(names) => "a record ({names.map(name => field_text(name)).join(", ")})"
      :map(keys) => "a map with {keys.size.with_noun("key", "keys")}"
      :case(case, 0) => "the case {case.name}"
      :case(case, size) => "the case {case.name} {case.values_text(size)}"
      :fixed(scalar) => "the fixed value {scalar}"
    }
  }
}

fn Case.values_text(self, size: Size) -> Text {
  if @named_values.is_empty() { return "with {size.with_noun("value", "values")}" }
  "({List.filled_by(size, position => @value_name(position) else "_").join(", ")})"
}
