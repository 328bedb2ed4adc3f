// Converting between trees and a program's own lists, records and maps.
part of leaves

// The tree of a value, whose leaves are the values of type T inside it.
pub fn Tree.of<T: Leaf>(value: any Nested<T>) -> Tree<T> { value.to_tree() }

// Undoes `Tree.of`. It fails if the tree doesn't fit V, or would break one of V's own rules.
pub fn Tree.to<T: Leaf, V: Nested<T>>(self) -> V fails Mismatch { V.from_tree(self) }

// A type that `Tree.of` can collect as leaves.
pub trait Leaf: Owned + Copy {}

// A type that converts to and from a tree with leaves of type T. A `data` record needs no line.
pub trait Nested<T: Leaf>: Owned reads, builds {
  to_tree(self) -> Tree<T> uses nothing
  from_tree(tree: Tree<T>) -> Self fails Mismatch uses nothing
}

pub fn Tree.leaf_value(self) -> T fails Mismatch {
  :leaf(value) = self else fail @mismatch(:node(:leaf))
  value
}

pub F64 is Leaf
pub F32 is Leaf

pub F64 is Nested<F64> {
  fn to_tree(self) -> Tree<F64> { :leaf(self) }
  fn from_tree(tree: Tree<F64>) -> F64 { tree.leaf_value() }
}

pub F32 is Nested<F32> {
  fn to_tree(self) -> Tree<F32> { :leaf(self) }
  fn from_tree(tree: Tree<F32>) -> F32 { tree.leaf_value() }
}

pub Tree<T: Leaf> is Nested<T> {
  fn to_tree(self) -> Tree<T> { self }
  fn from_tree(tree: Tree<T>) -> Self { tree }
}

pub List<V: Nested<T>> is Nested {
  fn to_tree(self) -> Tree<T> { Tree.list(@map(item => item.to_tree())) }

  fn from_tree(tree: Tree<T>) -> Self {
    List.filled_by(tree.list_items().size, at => child_to<T, V>(tree, at))
  }
}

pub Array<V: Nested<T> + Copy, n> is Nested {
  fn to_tree(self) -> Tree<T> { Tree.list(@map(item => item.to_tree())) }

  fn from_tree(tree: Tree<T>) -> Self {
    tree.check_node(:list(n))
    arrays.filled_by(at => child_to<T, V>(tree, at))
  }
}

pub Map<K: Key + AsKey, V: Nested<T>> is Nested {
  fn to_tree(self) -> Tree<T> { map_of(self, value => value.to_tree()) }

  fn from_tree(tree: Tree<T>) -> Self {
    :map(written) = tree.node() else fail tree.mismatch(:described("a map"))

    // All the keys are read first, since a container's mismatch comes before its contents'.
    keys = written.map(
      key => key.to<K>() else fail tree.mismatch(:described("a map without the key {key}"))
    )

    var entries = Map<K, V>()
    for at, key in take keys { _ = entries.put(key, child_to<T, V>(tree, at)) }
    entries
  }
}

// A tuple is a list.
every record of Nested<T> is Nested {
  fn own_node() -> Node {
    if Self.facts.is_tuple { return :list(Self.facts.size) }

    var names = List<Text>()
    names.reserve_exact(Self.facts.size)
    for field in Self { names.push(field.name) }
    :record(Frozen.of(names))
  }

  fn to_tree(self) -> Tree<T> {
    var children = List<Tree<T>>()
    children.reserve_exact(Self.facts.size)
    for field in Self { children.push(self[field].to_tree()) }
    branch_of(own_node(), children)
  }

  fn from_tree(tree: Tree<T>) -> Self {
    tree.check_node(own_node())
    Self { for field<F> => child_to<T, F>(tree, field.index) } catch Unmet(_) {
      fail tree.mismatch(:described("a valid {Self.facts.name}"))
    }
  }
}

// A refined or distinct type, a Box or a Frozen adds no level.
every wrapper of Nested<T> is Nested {
  fn to_tree(self) -> Tree<T> {
    for inner in Self { return self[inner].to_tree() }
    never
  }

  fn from_tree(tree: Tree<T>) -> Self {
    Self { for _inner<F> => F.from_tree(tree) } catch Unmet(_) {
      fail tree.mismatch(:described("a valid {Self.facts.name}"))
    }
  }
}

fn child_to<T: Leaf, V: Nested<T>>(tree: Tree<T>, position: Size) -> V fails Mismatch {
  V.from_tree(tree.children()[position]) catch mismatch {
    fail mismatch.under(tree.node().step(position))
  }
}
