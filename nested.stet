// Converting between trees and a program's own lists, records and maps.
part of leaves

// The tree of a value, whose leaves are the values of type T inside it. Its other Discrete
// values, such as ids and names, are kept in the shape.
pub fn Tree.of<T: Leaf>(value: any Nested<T>) -> Tree<T> { value.to_tree() }

// Undoes `Tree.of`. It fails if the tree doesn't fit V, or would break one of V's own rules.
pub fn Tree.to<T: Leaf, V: Nested<T>>(self) -> V fails Mismatch { V.from_tree(self) }

// Generic code can't ask whether two types are the same, so it compares their names.
trait NamedType {
  const type_name: Str
  const full_type_name: Str
}

every other type is NamedType {
  type_name = Self.facts.name
  full_type_name = Self.facts.full_name
}

// A type that `Tree.of` can collect as leaves. If it isn't Discrete, it needs a line for Nested.
pub trait Leaf: Owned + Copy + NamedType {
  // A Discrete leaf type's values pass through a Scalar. Other leaf types keep these defaults.
  const discrete_name: Str = ""
  leaf_to_scalar(self) -> Scalar? uses nothing { none }
  leaf_from_scalar(_scalar: Scalar) -> Self? uses nothing { none }

  // The read-back check, for code that knows only that its type is a Leaf. See read_back.stet.
  internal check_leaf_reads_back(self) uses nothing {}
}

every CheckedDiscrete is Leaf {
  discrete_name = Self.facts.full_name
  fn leaf_to_scalar(self) -> Scalar? { @to_scalar() }
  fn leaf_from_scalar(scalar: Scalar) -> Self? { scalar.to<Self>() }
  fn check_leaf_reads_back(self) { check_reads_back(self) }
}

// A type that converts to and from a tree with leaves of type T. A `data` record needs no line.
pub trait Nested<T: Leaf>: Owned + NamedType reads, builds {
  to_tree(self) -> Tree<T> uses nothing
  from_tree(tree: Tree<T>) -> Self fails Mismatch uses nothing

  // Whether it's a record or a wrapper that holds itself. Only those are ever read by parts, which
  // heap.stet explains.
  internal const holds_itself: Bool = false

  internal push_by_parts(_tree: Tree<T>, edit _values: List<Self>) fails Mismatch uses nothing {
    panic("`is_read_by_parts` is asked first")
  }

  // Roughly how many numbers and pointers one of its values puts on the stack.
  internal stack_size() -> Int uses nothing { 1 }

  // Whether its values are known to all cost the same to copy.
  internal const has_one_weight: Bool = false

  else "A leaf type T needs `T is Nested<T>`, and a type with hidden parts needs a Nested line too."
}

pub fn Tree.leaf_value(self) -> T fails Mismatch {
  :leaf(value) = self else fail @mismatch(:node(:leaf))
  value
}

pub F64 is Leaf
pub F32 is Leaf

pub F64 is Nested<F64> {
  has_one_weight = true
  fn to_tree(self) -> Tree<F64> { :leaf(self) }
  fn from_tree(tree: Tree<F64>) -> F64 { tree.leaf_value() }
}

pub F32 is Nested<F32> {
  has_one_weight = true
  fn to_tree(self) -> Tree<F32> { :leaf(self) }
  fn from_tree(tree: Tree<F32>) -> F32 { tree.leaf_value() }
}

pub Tree<T: Leaf> is Nested<T> {
  has_one_weight = true
  fn to_tree(self) -> Tree<T> { self }
  fn from_tree(tree: Tree<T>) -> Self { tree }
}

pub List<V: Nested<T>> is Nested {
  fn to_tree(self) -> Tree<T> { Tree.list(@map(item => item.to_tree())) }

  fn from_tree(tree: Tree<T>) -> Self {
    // This is a loop since the prover can't tell when `List.filled_by` passes on a failure.
    size = tree.list_items().size
    var items = List<V>()
    items.reserve_exact(size)
    if is_bulky<T, V> {
      for at in 0..size { push_child(tree, at, edit items) }
    } else {
      for at in 0..size { items.push(child_to<T, V>(tree, at)) }
    }

    items
  }
}

// Generic code can only make an array by repeating an item, and an empty one has none. A constant
// that fails stops the build, at the call that chose the type. This one takes V so that it's worked
// out only for a program's real arrays, and not when the package is checked at sample sizes.
const size_to_build<V, n>: Size = at_least_one(n)

fn at_least_one(size: Size) -> Size fails Refused {
  if size == 0 {
    fail Refused { message: "`to` can't make an array type of size 0, so use a List." }
  }

  size
}

pub Array<V: Nested<T> + Copy, n> is Nested<any Weighed> {
  has_one_weight = V.has_one_weight
  fn stack_size() -> Int { n * V.stack_size() }
  fn to_tree(self) -> Tree<T> { Tree.list(@map(item => item.to_tree())) }

  fn from_tree(tree: Tree<T>) -> Self {
    tree.check_node(:list(size_to_build<V, n>))

    // The array starts as copies of one item, so that has to be a light one.
    light = if V.has_one_weight { 0 } else { find_light(tree.children()) }
    filler = child_to<T, V>(tree, light) catch mismatch {
      for earlier in 0..light { _ = child_to<T, V>(tree, earlier) }  // Theirs would come first.
      fail mismatch
    }

    var items = [filler; n]
    for at, edit item in items[..light] { item = child_to<T, V>(tree, at) }
    for at in light + 1..n { items[at] = child_to<T, V>(tree, at) }
    items
  }
}

pub Map<K: Key + AsKey, V: Nested<T>> is Nested {
  fn to_tree(self) -> Tree<T> {
    claim result.has_keys_of(self)
    claim every key, value in self { result.has_entry(MapKey.of(key), value.to_tree()) }

    map_of(self, value => value.to_tree())
  }

  fn from_tree(tree: Tree<T>) -> Self {
    claim succeeds
      == (tree.node() is :map(keys) and every i, key in keys {
        key.to<K>() is not none and V.from_tree(tree.children()[i]) succeeds
      })

    claim if succeeds { result.size == tree.children().size }
    claim if succeeds and tree.node() is :map(keys) {
      every key in keys { key.to<K>() is some(own) and result.has(own) }
    }

    claim if succeeds and tree.node() is :map(keys) {
      every own, value in result {
        any i, key in keys {
          key.to<K>() == own and identical(V.from_tree(tree.children()[i]), value)
        }
      }
    }

    :map(written) = tree.node() else fail tree.mismatch(:described("a map"))

    // All the keys are read first, since a container's mismatch comes before its contents'.
    keys = written.map(
      key => key.to<K>() else fail tree.mismatch(:described("a map without the key {key}"))
    )

    var entries = Map<K, V>()
    for at, key in take keys {
      // Keys that are written differently are different, so none replaces another.
      invariant entries.size == at
      invariant every own, _ in entries {
        any i in 0..at { MapKey.of(own) == written[i] }
      }

      _ = entries.put(key, child_to<T, V>(tree, at))
    }

    entries
  }
}

// Code that goes through a V names this, which stops the build if V is the leaf type.
const not_the_leaf<T: Leaf, V: NamedType>: () = refuse_leaf_type<T, V>()

fn refuse_leaf_type<T: Leaf, V: NamedType>() fails Refused {
  if T.full_type_name != V.full_type_name { return }

  name = T.type_name
  fail Refused {
    message: "{name} is the leaf type, so it needs the line `{name} is Nested<{name}>`, whose "
      + "`to_tree` returns `:leaf(self)` and whose `from_tree` returns `tree.leaf_value()`.",
  }
}

every CheckedDiscrete is Nested {
  const is_leaf: Bool = is_discrete_leaf()

  fn is_discrete_leaf() -> Bool fails Refused {
    if T.discrete_name == Self.facts.full_name { return true }
    refuse_leaf_type<T, Self>()
    false
  }

  fn to_tree(self) -> Tree<T> {
    check_reads_back(self)
    if not is_leaf { return branch_of(:fixed(Frozen.of(@to_scalar())), []) }
    :leaf(T.leaf_from_scalar(@to_scalar()) else panic("from_scalar must undo to_scalar"))
  }

  fn from_tree(tree: Tree<T>) -> Self {
    scalar: Scalar? = if is_leaf {
      tree.leaf_value().leaf_to_scalar()
    } else if tree.node() is :fixed(held) {
      held.value
    } else {
      none
    }

    if scalar is some(found) and found.to<Self>() is some(value) and value.to_scalar() == found {
      // A leaf that was rebuilt, or put in by hand, hasn't been checked yet.
      if tree is :leaf(leaf) { leaf.check_leaf_reads_back() }
      return value
    }

    fail tree.mismatch(:described("a fixed {Self.facts.full_name}"))
  }
}

every variant of Nested<T> is Nested {
  fn stack_size() -> Int {
    if Self.facts.nests { return 1 }

    var size = 1
    for case in Self {
      for _value<F> in case { size += F.stack_size() }
    }

    size
  }

  fn case_node(index: Size) -> Node {
    for case in Self {
      if case.index == index {
        var named_values = List<(Size, Text)>()
        for value in case {
          if not value.name.is_empty() { named_values.push((value.index, value.name)) }
        }

        return :case(Frozen.of(Case { name: case.name, named_values }), case.size)
      }
    }

    never
  }

  fn to_tree(self) -> Tree<T> {
    _ = not_the_leaf<T, Self>
    match self {
      for case(values) => {
        var children = List<Tree<T>>()
        for value in case { children.push(values[value].to_tree()) }
        branch_of(case_node(case.index), children)
      }
    }
  }

  fn from_tree(tree: Tree<T>) -> Self {
    _ = not_the_leaf<T, Self>
    for case in Self {
      if tree.node() is :case(found, _) and found.name == case.name {
        tree.check_node(case_node(case.index))
        return case { for value<F> => child_to<T, F>(tree, value.index) }
      }
    }

    var names = List<Str>()
    for case in Self { names.push(case.name) }
    fail tree.mismatch(:described("the case {names.join(" or ")}"))
  }
}

// A tuple is a list.
every record of Nested<T> is Nested {
  holds_itself = Self.facts.nests

  fn stack_size() -> Int {
    var size = 0
    for _field<F> in Self { size += F.stack_size() }
    size
  }

  fn own_node() -> Node {
    if Self.facts.is_tuple { return :list(Self.facts.size) }

    var names = List<Text>()
    names.reserve_exact(Self.facts.size)
    for field in Self { names.push(field.name) }
    :record(Frozen.of(names))
  }

  fn to_tree(self) -> Tree<T> {
    _ = not_the_leaf<T, Self>
    var children = List<Tree<T>>()
    children.reserve_exact(Self.facts.size)
    for field in Self { children.push(self[field].to_tree()) }
    branch_of(own_node(), children)
  }

  fn from_tree(tree: Tree<T>) -> Self {
    _ = not_the_leaf<T, Self>
    tree.check_node(own_node())
    Self { for field<F> => child_to<T, F>(tree, field.index) } catch Unmet(_) {
      fail not_valid<T, Self>(tree)
    }
  }

  fn push_by_parts(tree: Tree<T>, edit values: List<Self>) {
    tree.check_node(own_node())
    fields = Each<Self, List> { for field<F> => child_on_heap<T, F>(tree, field.index) }
    push_built(tree, fields, edit values, (take parts) => Self {
      for field => parts[field].remove(0)
    })
  }
}

// A refined or distinct type, a Box or a Frozen adds no level.
every wrapper of Nested<T> is Nested {
  holds_itself = Self.facts.nests

  fn stack_size() -> Int {
    for _inner<F> in Self { return F.stack_size() }
    never
  }

  fn to_tree(self) -> Tree<T> {
    _ = not_the_leaf<T, Self>
    for inner in Self { return self[inner].to_tree() }
    never
  }

  fn from_tree(tree: Tree<T>) -> Self {
    _ = not_the_leaf<T, Self>
    if is_read_by_parts<T, Self> {
      read_by_parts<T, Self>(tree)
    } else {
      Self { for _inner<F> => F.from_tree(tree) } catch Unmet(_) { fail not_valid<T, Self>(tree) }
    }
  }

  fn push_by_parts(tree: Tree<T>, edit values: List<Self>) {
    held = Each<Self, List> { for _inner<F> => on_heap<T, F>(tree) }
    push_built(tree, held, edit values, (take parts) => Self {
      for inner => parts[inner].remove(0)
    })
  }
}

// Says that the tree's parts fit a V, but break its `where`.
fn not_valid<T: Leaf, V: NamedType>(tree: Tree<T>) -> Mismatch {
  tree.mismatch(:described("a valid {V.type_name}"))
}

fn child_to<T: Leaf, V: Nested<T>>(tree: Tree<T>, position: Size) -> V fails Mismatch {
  V.from_tree(tree.children()[position]) catch mismatch {
    fail mismatch.under(tree.node().step(position))
  }
}
