// Reading a recursive value without keeping its arrays on the stack.
//
// A call takes stack for each value that passes through it, for as long as it runs. So a type that
// holds both itself and a large array is read by parts. Its `push_by_parts` leaves each part on the
// heap, in a List of one, and `push_built`, which doesn't recurse, then puts the parts together.
// That costs an allocation for each part, so any other type is read straight from its tree.
part of leaves

// A smaller value takes less stack than those extra calls would.
const is_bulky<T: Leaf, V: Nested<T>>: Bool = V.stack_size() > 64

const is_read_by_parts<T: Leaf, V: Nested<T>>: Bool = V.holds_itself and is_bulky<T, V>

// Like `V.from_tree`, but the caller needs no stack for the value. It's inline so that it adds no
// call to each level, even in a development build.
inline fn push_value<T: Leaf, V: Nested<T>>(tree: Tree<T>, edit values: List<V>) fails Mismatch {
  if is_read_by_parts<T, V> {
    V.push_by_parts(tree, edit values)
  } else {
    values.push(V.from_tree(tree))
  }
}

fn push_child<T: Leaf, V: Nested<T>>(tree: Tree<T>, position: Size, edit values: List<V>)
    fails Mismatch {
  push_value(tree.children()[position], edit values) catch mismatch {
    fail mismatch.under(tree.node().step(position))
  }
}

// The whole value is on the stack only during this call.
fn push_built<T: Leaf, V: Nested<T>, OnHeap>(
  tree: Tree<T>,
  take parts: OnHeap,
  edit values: List<V>,
  build: fn(take OnHeap) -> V fails Unmet,
) fails Mismatch {
  values.push(build(parts)) catch Unmet(_) { fail not_valid<T, V>(tree) }
}

fn room_for_one<V>() -> List<V> {
  var room = List<V>()
  room.reserve_exact(1)
  room
}

fn on_heap<T: Leaf, V: Nested<T>>(tree: Tree<T>) -> List<V> fails Mismatch {
  var value = room_for_one<V>()
  push_value(tree, edit value)
  value
}

fn child_on_heap<T: Leaf, V: Nested<T>>(tree: Tree<T>, position: Size) -> List<V> fails Mismatch {
  var value = room_for_one<V>()
  push_child(tree, position, edit value)
  value
}

// This suits a Box or a Frozen, which takes little stack itself, however bulky its one part is.
fn read_by_parts<T: Leaf, V: Nested<T>>(tree: Tree<T>) -> V fails Mismatch {
  var value = room_for_one<V>()
  V.push_by_parts(tree, edit value)
  value.remove(0)
}
