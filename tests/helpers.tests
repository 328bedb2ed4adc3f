// What several files of tests share, apart from the models.
import leaves { Mismatch, Nested, NotAPattern, Tree, WrongLeafCount }

// The message that a call is refused with, if it is.
pub fn refusal(call: fn() fails Mismatch | NotAPattern | WrongLeafCount) -> Text? {
  call() catch failure { return "{failure}" }
  none
}

// The message that reading the tree as a V is refused with, if it is.
pub fn refusal_as<V: Nested<F64>>(tree: Tree<F64>) -> Text? {
  refusal(() => { _ = tree.to<V>() })
}

// The leaves that one pattern chooses.
pub fn taken(tree: Tree<F64>, pattern: Str) -> List<F64> {
  tree.shape().select([pattern]).take_from(tree)
}
