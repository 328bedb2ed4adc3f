// A slow, plain version of a tree, which tests can generate and check the package against.
import leaves { Tree }

// There are few keys, so that two generated trees often have the same ones.
pub type Name = u8 where it <= 3

pub type Model = leaf(Int) | list(List<Model>) | record(Map<Name, Model>) | map(Map<Name, Model>)

pub fn Model.tree(self) -> Tree<Int> {
  match self {
    :leaf(value) => :leaf(value)
    :list(items) => Tree.list(items.map(item => item.tree()))
    :record(fields) => record(fields.map((name, field) => (field_names[name], field.tree())))
    :map(entries) => Tree.map(Map.of_pairs(entries.map((key, value) => (key, value.tree()))))
  }
}

const field_names: [Str; 4] = ["a", "b", "c", "d"]

pub fn record<T: Owned + Copy>(fields: [(Str, Tree<T>)]) -> Tree<T> {
  Tree.record(fields) catch _ { panic("a test has a field twice") }
}

// Each child in leaf order, with the text of the step that leads to it.
pub fn Model.children(self) -> List<(Text, Model)> {
  match self {
    :leaf(_) => []
    :list(items) => List.filled_by(items.size, i => ("[{i}]", items[i]))
    :record(fields) => fields.map((name, field) => (".{field_names[name]}", field))
    :map(entries) => entries.keys().sorted().map(key => ("[{key}]", entries[key]))
  }
}

// Each leaf in order, with the text of its path.
pub fn Model.leaves(self, path: Str = "$") -> List<(Text, Int)> {
  if self is :leaf(value) { return [(path, value)] }
  @children().flat_map(((step, child)) => child.leaves(path + step))
}

// Puts a tree in place of each leaf.
pub fn Model.graft(self, grow: fn(Int) -> Model) -> Model {
  match self {
    :leaf(value) => grow(value)
    :list(items) => :list(items.map(item => item.graft(grow)))
    :record(fields) => :record(Map.of_pairs(fields.map((name, field) => (name, field.graft(grow)))))
    :map(entries) => :map(Map.of_pairs(entries.map((key, value) => (key, value.graft(grow)))))
  }
}
