// A slow, plain version of a tree, which tests can generate and check the package against.
import leaves { Mismatch, Nested, Node, Tree }

// There are few keys, so that two generated trees often have the same ones.
pub type Name = u8 where it <= 3

pub type Model =
  | leaf(Int)
  | list(List<Model>)
  | record(Map<Name, Model>)
  | map(Map<Name, Model>)
  | case(Switch, Naming, CaseValues)
  | fixed(Name)

// What a case calls its first and second values, if it has them.
pub table Naming | first: Str? | second: Str? {
  unnamed        | none        | none
  forward        | "a"         | "b"
  backward       | "b"         | "a"
  partly         | none        | "b"
}

fn Naming.names(self, size: Size) -> List<Str?> { copy [@first, @second][..size] }

// Only `Tree.of` can make a case, so there's a variant for each number and naming of values.
pub type Switch = on | off
type SwitchOfOne = on(Tree<Int>) | off(Tree<Int>)
type SwitchOfTwo = on(Tree<Int>, Tree<Int>) | off(Tree<Int>, Tree<Int>)
type SwitchOfA = on(a: Tree<Int>) | off(a: Tree<Int>)
type SwitchOfB = on(b: Tree<Int>) | off(b: Tree<Int>)
type ForwardSwitch = on(a: Tree<Int>, b: Tree<Int>) | off(a: Tree<Int>, b: Tree<Int>)
type BackwardSwitch = on(b: Tree<Int>, a: Tree<Int>) | off(b: Tree<Int>, a: Tree<Int>)
type PartlySwitch = on(Tree<Int>, b: Tree<Int>) | off(Tree<Int>, b: Tree<Int>)
pub type CaseValues = List<Model> where it.size <= 2

pub fn Model.tree(self) -> Tree<Int> {
  match self {
    :leaf(value) => :leaf(value)
    :list(items) => Tree.list(items.map(item => item.tree()))
    :record(fields) => record(fields.map((name, field) => (field_names[name], field.tree())))
    :map(entries) => Tree.map(Map.of_pairs(entries.map((key, value) => (key, value.tree()))))
    :case(name, naming, values) => case_tree(name, naming, values.map(value => value.tree()))
    :fixed(value) => Tree<Int>.of(value)
  }
}

fn case_tree(name: Switch, naming: Naming, values: [Tree<Int>]) -> Tree<Int> {
  match values {
    [x] => match naming {
      :unnamed | :partly => name.pick<SwitchOfOne>(:on(x), :off(x))
      :forward => name.pick<SwitchOfA>(:on(x), :off(x))
      :backward => name.pick<SwitchOfB>(:on(x), :off(x))
    }
    [x, y] => match naming {
      :unnamed => name.pick<SwitchOfTwo>(:on(x, y), :off(x, y))
      :forward => name.pick<ForwardSwitch>(:on(x, y), :off(x, y))
      :backward => name.pick<BackwardSwitch>(:on(x, y), :off(x, y))
      :partly => name.pick<PartlySwitch>(:on(x, y), :off(x, y))
    }
    else => Tree<Int>.of(name)
  }
}

fn Switch.pick<V: Nested<Int>>(self, on: V, off: V) -> Tree<Int> {
  Tree<Int>.of(if self is :on { on } else { off })
}

const field_names: [Str; 4] = ["a", "b", "c", "d"]

pub fn record<T: Owned + Copy>(fields: [(Str, Tree<T>)]) -> Tree<T> {
  Tree.record(fields) catch _ { panic("a test has a field twice") }
}

// Each child in leaf order, with the text of the step that leads to it.
pub fn Model.children(self) -> List<(Text, Model)> {
  match self {
    :leaf(_) | :fixed(_) => []
    :list(items) => List.filled_by(items.size, i => ("[{i}]", items[i]))
    :case(_, naming, values) => {
      names = naming.names(values.size)
      List.filled_by(values.size, i => (names[i].map(name => ".{name}") else "[{i}]", values[i]))
    }
    :record(fields) => fields.map((name, field) => (".{field_names[name]}", field))
    :map(entries) => entries.keys().sorted().map(key => ("[{key}]", entries[key]))
  }
}

// Each leaf in order, with the text of its path.
pub fn Model.leaves(self, path: Str = "$") -> List<(Text, Int)> {
  if self is :leaf(value) { return [(path, value)] }
  @children().flat_map(((step, child)) => child.leaves(path + step))
}

// Puts a tree in place of each leaf.
pub fn Model.graft(self, grow: fn(Int) -> Model) -> Model {
  match self {
    :leaf(value) => grow(value)
    :list(items) => :list(items.map(item => item.graft(grow)))
    :record(fields) => :record(Map.of_pairs(fields.map((name, field) => (name, field.graft(grow)))))
    :map(entries) => :map(Map.of_pairs(entries.map((key, value) => (key, value.graft(grow)))))
    :case(name, naming, values) => :case(name, naming, values.map(value => value.graft(grow)))
    :fixed(_) => self
  }
}

// Puts `other` in place of the part that `route` picks, which makes a tree that nearly fits.
pub fn Model.with_part(self, route: [u8], other: Model) -> Model {
  if route.is_empty() or @children().is_empty() { return other }

  at = Int(route[0]) % @children().size
  var changed = copy self
  match edit changed {
    :leaf(_) | :fixed(_) => {}
    :list(items) => items[at] = items[at].with_part(route[1..], other)
    :case(_, _, values) => values[at] = values[at].with_part(route[1..], other)
    :record(entries) | :map(entries) =>
      entries.value_at(at) = entries.value_at(at).with_part(route[1..], other)
  }

  changed
}

// Trees of every kind, with several that differ only in a size, a name or an order. Generated trees
// are seldom that close.
pub fn near_misses() -> List<Model> {
  leaf = Model.leaf(0)
  [
    leaf,
    :list([]),
    :list([leaf]),
    :list([leaf, leaf]),
    :record(Map()),
    :record(Map.of_pairs([(0, leaf), (1, leaf)])),
    :record(Map.of_pairs([(1, leaf), (0, leaf)])),
    :map(Map()),
    :map(Map.of_pairs([(0, leaf), (1, leaf)])),
    :map(Map.of_pairs([(1, leaf), (0, leaf)])),
    :map(Map.of_pairs([(0, leaf), (2, leaf)])),
    :case(:on, :unnamed, []),
    :case(:off, :unnamed, []),
    :case(:on, :unnamed, [leaf]),
    :case(:on, :unnamed, [leaf, leaf]),
    :case(:on, :forward, [leaf]),
    :case(:on, :forward, [leaf, leaf]),
    :case(:on, :backward, [leaf, leaf]),
    :case(:on, :partly, [leaf, leaf]),
    :fixed(0),
    :fixed(1),
  ]
}

pub type Edits = List<(List<u8>, Model)>

pub fn Model.edited(self, edits: Edits) -> Model {
  var changed = copy self
  for (route, part) in edits.first_items(3) { changed = changed.with_part(route, part) }
  changed
}

// Each part and its path, with every container listed before its contents.
pub fn Model.parts(self, path: Str = "$") -> List<(Text, Model)> {
  var parts: List<(Text, Model)> = [(path, self)]
  for (step, child) in @children() { parts.append(child.parts(path + step)) }
  parts
}

// What's at the top, in the words that `label_of` has for a Node.
fn Model.label(self) -> Text {
  match self {
    :leaf(_) => "leaf"
    :list(items) => "list {items.size}"
    :record(fields) => "record {fields.keys().map(name => field_names[name])}"
    :map(entries) => "map {entries.keys().sorted().map(key => Int(key))}"
    :case(name, naming, values) => case_label(name, naming.names(values.size))
    :fixed(value) => "fixed {value}"
  }
}

fn case_label(name: Switch, names: [Str?]) -> Text {
  if names.is_empty() { return "the case {name}" }
  if names.all(each => each is none) {
    return "the case {name} with {names.size.with_noun("value", "values")}"
  }

  "the case {name} ({names.map(each => each else "_").join(", ")})"
}

fn label_of(node: Node) -> Text {
  match node {
    :leaf => "leaf"
    :list(size) => "list {size}"
    :record(names) => "record {names.value}"
    :map(keys) => "map {keys.value}"
    :case(_, _) => "{node}"
    :fixed(value) => "fixed {value.value}"
  }
}

pub data Difference { path: Text, expected: Text, found: Text }

// Each path that both have, and where they have different things, in leaf order.
pub fn Model.differences(self, other: Model) -> List<Difference> {
  theirs = Map.of_pairs(other.parts())
  @parts()
    .filter(((path, part)) => theirs.has(path) and theirs[path].label() != part.label())
    .map(((path, part)) => Difference { path, expected: part.label(), found: theirs[path].label() })
}

pub fn Model.first_difference(self, other: Model) -> Difference? { @differences(other).first() }

// The difference that a call is refused for, if it is.
pub fn refused_for(call: fn() fails Mismatch) -> Difference? {
  call() catch mismatch {
    expected = match mismatch.expected {
      :node(node) => label_of(node)
      :described(words) => words
    }

    return Difference { path: "{mismatch.path}", expected, found: label_of(mismatch.found) }
  }

  none
}
