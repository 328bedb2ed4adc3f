// A slow, plain version of a tree, which tests can generate and check the package against.
import leaves { Mismatch, Tree }

// There are few keys, so that two generated trees often have the same ones.
pub type Name = u8 where it <= 3

pub type Model = leaf(Int) | list(List<Model>) | record(Map<Name, Model>) | map(Map<Name, Model>)

pub fn Model.tree(self) -> Tree<Int> {
  match self {
    :leaf(value) => :leaf(value)
    :list(items) => Tree.list(items.map(item => item.tree()))
    :record(fields) => record(fields.map((name, field) => (field_names[name], field.tree())))
    :map(entries) => Tree.map(Map.of_pairs(entries.map((key, value) => (key, value.tree()))))
  }
}

const field_names: [Str; 4] = ["a", "b", "c", "d"]

pub fn record<T: Owned + Copy>(fields: [(Str, Tree<T>)]) -> Tree<T> {
  Tree.record(fields) catch _ { panic("a test has a field twice") }
}

// Each child in leaf order, with the text of the step that leads to it.
pub fn Model.children(self) -> List<(Text, Model)> {
  match self {
    :leaf(_) => []
    :list(items) => List.filled_by(items.size, i => ("[{i}]", items[i]))
    :record(fields) => fields.map((name, field) => (".{field_names[name]}", field))
    :map(entries) => entries.keys().sorted().map(key => ("[{key}]", entries[key]))
  }
}

// Each leaf in order, with the text of its path.
pub fn Model.leaves(self, path: Str = "$") -> List<(Text, Int)> {
  if self is :leaf(value) { return [(path, value)] }
  @children().flat_map(((step, child)) => child.leaves(path + step))
}

// Puts a tree in place of each leaf.
pub fn Model.graft(self, grow: fn(Int) -> Model) -> Model {
  match self {
    :leaf(value) => grow(value)
    :list(items) => :list(items.map(item => item.graft(grow)))
    :record(fields) => :record(Map.of_pairs(fields.map((name, field) => (name, field.graft(grow)))))
    :map(entries) => :map(Map.of_pairs(entries.map((key, value) => (key, value.graft(grow)))))
  }
}

// Puts `other` in place of the part that `route` picks, which makes a tree that nearly fits.
pub fn Model.with_part(self, route: [u8], other: Model) -> Model {
  if route.is_empty() or @children().is_empty() { return other }

  at = Int(route[0]) % @children().size
  var changed = copy self
  match edit changed {
    :leaf(_) => {}
    :list(items) => items[at] = items[at].with_part(route[1..], other)
    :record(entries) | :map(entries) =>
      entries.value_at(at) = entries.value_at(at).with_part(route[1..], other)
  }

  changed
}

// Each node's path and what's there, with every container listed before its contents.
pub fn Model.outline(self, path: Str = "$") -> List<(Text, Text)> {
  kind = match self {
    :leaf(_) => return [(path, "leaf")]
    :list(_) => "list"
    :record(_) => "record"
    :map(_) => "map"
  }

  var lines: List<(Text, Text)> = [(path, "{kind} {@children().map(child => child.0)}")]
  for (step, child) in @children() { lines.append(child.outline(path + step)) }
  lines
}

pub fn Model.first_difference(self, other: Model) -> Text? {
  theirs = other.outline()
  @outline().first_where(line => not theirs.has(line))?.0
}

// The path at which a call is refused, if it is.
pub fn refused_at(call: fn() fails Mismatch) -> Text? {
  call() catch mismatch { return "{mismatch.path}" }
  none
}

pub fn refusal(call: fn() fails Mismatch) -> Text? {
  call() catch mismatch { return "{mismatch}" }
  none
}
