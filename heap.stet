// Reading a recursive value without keeping its arrays on the stack.
//
// A call takes stack for each value that passes through it, for as long as it runs. So in a
// recursive type that holds a large array, the calls that recurse leave each part on the heap, in a
// List of one. A separate call, which doesn't recurse, then puts the parts together.
part of leaves

// A smaller value takes less stack than those extra calls would.
const is_bulky<T: Leaf, V: Nested<T>>: Bool = V.stack_size() > 64

fn on_heap<T: Leaf, V: Nested<T>>(tree: Tree<T>) -> List<V> fails Mismatch {
  var value = List<V>()
  value.reserve_exact(1)
  V.push_from_tree(tree, edit value)
  value
}

fn child_on_heap<T: Leaf, V: Nested<T>>(tree: Tree<T>, position: Size) -> List<V> fails Mismatch {
  var value = List<V>()
  value.reserve_exact(1)
  push_child(tree, position, edit value)
  value
}

fn push_child<T: Leaf, V: Nested<T>>(tree: Tree<T>, position: Size, edit values: List<V>)
    fails Mismatch {
  V.push_from_tree(tree.children()[position], edit values) catch mismatch {
    fail mismatch.under(tree.node().step(position))
  }
}
