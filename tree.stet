// Trees, and the ways to build, read and print one.
part of leaves

// A nested value with leaves of type T. It never changes, and its copies share their branches.
pub type Tree<T: Owned + Copy> = leaf(T) | branch(Frozen<Branch<T>>)

pub type Branch<T: Owned + Copy> { pub readonly node: Node, pub readonly children: List<Tree<T>> }
  claim @node is not :leaf and @node.child_count() == @children.size
  claim @node.has_keys_in_order()

Branch is Equal

// What a tree is at its top, without the values inside.
pub type Node =
  | leaf
  | list(Size)
  | record(Frozen<List<Text>>)  // The names of its fields, in the order that they were given.
  | map(Frozen<List<MapKey>>)   // Its keys, in ascending order.
  | case(Frozen<Case>, Size)    // A variant's or an optional's case, and how many values it holds.
  | fixed(Frozen<Scalar>)       // A value that isn't a leaf, such as a name among numbers.

// A case's name, with the position and the name of each of its values that has one.
pub type Case { pub readonly name: Text, named_values: List<(Size, Text)> }
Case is Equal

pub fn Case.value_name(self, position: Int) -> Str? {
  (try @named_values.first_where(value => value.0 == position)).1
}

pub fn Node.child_count(self) -> Size {
  match self {
    :leaf | :fixed(_) => 0
    :list(size) | :case(_, size) => size
    :record(names) => names.size
    :map(keys) => keys.size
  }
}

pub spec fn Node.has_keys_in_order(self) -> Bool {
  if self is :map(keys) { keys.strictly_sorted((a, b) => a < b) } else { true }
}

pub data DuplicateField { name: Text }

DuplicateField is Shown {
  fn text(self) -> Text { "the record has two fields named {json.quote(@name)}" }
}

fn branch_of<T: Owned + Copy>(take node: Node, take children: List<Tree<T>>) -> Tree<T> {
  proved require node is not :leaf and node.child_count() == children.size
  proved require node.has_keys_in_order()

  :branch(Frozen.of(Branch { node, children }))
}

pub fn Tree.list(take items: List<Tree<T>>) -> Tree<T> {
  claim result is :branch(branch)
    and branch.node == :list((old items).size)
    and identical(branch.children, old items)

  branch_of(:list(items.size), items)
}

pub fn Tree.list_of_leaves(values: [T]) -> Tree<T> {
  claim result.node() == :list(values.size)
  claim every i, child in result.children() {
    child is :leaf(value) and identical(value, values[i])
  }

  Tree.list(values.map(value => Tree<T>.leaf(value)))
}

// Fields keep the order that they're given in, which is part of the record's shape.
pub fn Tree.record(fields: [(Str, Tree<T>)]) -> Tree<T> fails DuplicateField {
  claim fails == any i in 0..fields.size {
    any j in 0..i { fields[i].0 == fields[j].0 }
  }

  claim if succeeds {
    result.node() is :record(names)
      and names.size == fields.size
      and every i, (name, child) in fields {
        names[i] == name and identical(result.children()[i], child)
      }
  }

  var seen = Set<Text>()
  for (name, _) in fields {
    if not seen.add(name) { fail DuplicateField { name } }
  }

  names = fields.map(field => copy field.0)
  branch_of(:record(Frozen.of(names)), fields.map(field => field.1))
}

// Whether this is a map that has `child` under `key`.
pub spec fn Tree.has_entry(self, key: MapKey, child: Tree<T>) -> Bool {
  self is :branch(branch)
    and branch.node is :map(keys)
    and any i, each in keys { each == key and identical(branch.children[i], child) }
}

// Whether this is a map with as many keys as `entries`, and none that isn't in `entries`.
pub spec fn Tree.has_keys_of<T: Owned + Copy, K: Key + AsKey, V>(self, entries: Map<K, V>) -> Bool {
  @node() is :map(keys) and keys.size == entries.size and every written in keys {
    any key, _ in entries { MapKey.of(key) == written }
  }
}

// Entries are put in the order of their keys.
pub fn Tree.map<T: Owned + Copy, K: Key + AsKey>(entries: Map<K, Tree<T>>) -> Tree<T> {
  claim result.has_keys_of(entries)
  claim every key, child in entries { result.has_entry(MapKey.of(key), child) }

  map_of(entries, child => child)
}

fn map_of<T: Owned + Copy, K: Key + AsKey, V>(
  entries: Map<K, V>,
  tree_of: fn(V) -> Tree<T>,
) -> Tree<T> {
  claim result.has_keys_of(entries)
  claim every key, value in entries { result.has_entry(MapKey.of(key), tree_of(value)) }

  var by_key = Map<MapKey, Tree<T>>()
  for key, value in entries {
    invariant by_key.size + _rest.size() == entries.size
    invariant every each, held in entries {
      _rest.has(each) or identical(by_key.get(MapKey.of(each)), tree_of(held))
    }

    invariant every written, _ in by_key {
      any each, _ in entries { MapKey.of(each) == written }
    }

    if by_key.put(MapKey.of(key), tree_of(value)) is not none {
      panic("two different keys were written as the same MapKey")
    }
  }

  in_key_order(by_key)
}

fn in_key_order<T: Owned + Copy>(take entries: Map<MapKey, Tree<T>>) -> Tree<T> {
  claim result.node() is :map(keys) and keys.size == (old entries).size
  claim if result is :branch(branch) and branch.node is :map(keys) {
    every i, key in keys {
      (old entries).has(key) and identical(branch.children[i], (old entries)[key])
    }
  }

  claim every key, child in old entries { result.has_entry(key, child) }

  // The keys are copied so that they lie in order in memory, which makes a search of them faster.
  sorted = sorted_entries(entries)
  branch_of(:map(Frozen.of(sorted.map(entry => entry.0))), sorted.map(entry => entry.1))
}

fn sorted_entries<V>(take entries: Map<MapKey, V>) -> List<(MapKey, V)> {
  claim result.size == (old entries).size
  claim every (key, value) in result {
    (old entries).has(key) and identical(value, (old entries)[key])
  }

  claim every key, _ in old entries {
    any entry in result { entry.0 == key }
  }

  claim result.strictly_sorted((a, b) => a.0 < b.0)

  var list = entries.into_list()
  prove is_strict_weak_order(list, (a, b) => a.0 < b.0)
  list.sort_with((a, b) => a.0 < b.0)
  prove every j in 0..list.size {
    every i in 0..j { list[i].0 < list[j].0 }
  } by {
    keys_never_tie(list[i].0, list[j].0)
  }

  list
}

pub fn Tree.node(self) -> Node {
  claim if self is :branch(branch) { result == branch.node } else { result is :leaf }

  match self {
    :leaf(_) => :leaf
    :branch(branch) => branch.node
  }
}

// The trees directly inside this one, in leaf order.
pub fn Tree.children(self) -> [Tree<T>] {
  claim if self is :branch(branch) { identical(result, branch.children) } else { result.size == 0 }

  match self {
    :leaf(_) => []
    :branch(branch) => branch.children
  }
}

Tree<T: Owned + Copy + Shown> is Shown {
  fn text(self) -> Text { @written(value => "{value}") }
}

fn Tree.written(self, write_leaf: fn(T) -> Text) -> Text {
  if self is :leaf(value) { return write_leaf(value) }

  items = @children().map(child => child.written(write_leaf))
  match @node() {
    :leaf => never
    :list(_) => "[{items.join(", ")}]"
    :record(names) => "({labeled(names.map(name => field_text(name)), items)})"
    :map(keys) => "\{{labeled(keys, items)}}"
    :case(case, 0) => ":{case.name}"
    :case(case, _) => ":{case.name}({case.labeled(items)})"
    :fixed(scalar) => "fixed {scalar}"
  }
}

fn labeled<L: Shown>(labels: [L], items: [Text]) -> Text {
  List.filled_by(items.size, i => "{labels[i]}: {items[i]}").join(", ")
}

fn Case.labeled(self, items: [Text]) -> Text {
  values = List.filled_by(items.size, i => if @value_name(i) is some(name) {
    "{name}: {items[i]}"
  } else {
    items[i]
  })

  values.join(", ")
}
