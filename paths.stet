// Paths, which name places in a tree.
part of leaves

pub type Step = index(Size) | field(Text) | key(MapKey)

// The steps from the top of a tree. It prints as in `$.bodies[2]["mass"]`, where `$` is the top.
pub data TreePath { steps: List<Step> = [] }

Step is Shown {
  fn text(self) -> Text {
    match self {
      :index(index) => "[{index}]"
      :field(name) => ".{field_text(name)}"
      :key(key) => "[{key}]"
    }
  }
}

TreePath is Shown {
  fn text(self) -> Text { "${@steps.map(step => "{step}").join("")}" }
}

const word_bytes = ascii_set_where(c => c.is_letter() or c.is_digit() or c == '_')

// Quotes a name that could be misread, such as "a.b".
fn field_text(name: Str) -> Text {
  is_word = not name.is_empty() and name.bytes.all(c => word_bytes.has(c))
  if is_word { name } else { json.quote(name) }
}

// The step that leads to the child at this position.
pub fn Node.step(self, position: Size) -> Step {
  require position < @child_count()
  claim match result {
    :index(index) => index == position
      and (self is :list(_) or (self is :case(case, _) and case.value_name(position) is none))
    :field(name) => (self is :record(names) and name == names[position])
      or (self is :case(case, _) and case.value_name(position) == name)
    :key(key) => self is :map(keys) and key == keys[position]
  }

  match self {
    :leaf | :fixed(_) => never
    :list(_) => :index(position)
    :record(names) => :field(names[position])
    :map(keys) => :key(keys[position])
    :case(case, _) => if case.value_name(position) is some(name) {
      :field(name)
    } else {
      :index(position)
    }
  }
}

fn Node.position(self, step: Step) -> Int? {
  match step {
    :index(index) => match self {
      :list(size) if index < size => index
      :case(case, size) if index < size and case.value_name(index) is none => index
      else => none
    }
    :field(name) => match self {
      :record(names) => names.find(name)
      :case(case, _) => case.named_values.first_where(value => value.1 == name)?.0
      else => none
    }
    :key(key) => {
      :map(keys) = self else return none
      position = keys.partition_point(each => each < key)
      if keys.get(position) == key { position } else { none }
    }
  }
}

// The part of this tree that a path leads to, if there is one.
pub fn Tree.at(self, path: TreePath) -> Tree<T>? {
  var tree = self
  for step in path.steps { tree = tree.children()[try tree.node().position(step)] }
  tree
}

// The path of each leaf, in leaf order.
pub fn Shape.paths(self) -> List<TreePath> { @paths_where(:leaf(true)) }

// The paths of the leaves at which `mask` is true, once it's stretched over this shape.
fn Shape.paths_where(self, mask: Tree<Bool>) -> List<TreePath> {
  var here = TreePath {}, paths = List<TreePath>()
  @skeleton.add_paths_to(edit paths, edit here, mask)
  paths
}

fn Tree.add_paths_to(self, edit paths: List<TreePath>, edit here: TreePath, mask: Tree<Bool>) {
  if mask is :leaf(false) { return }
  :branch(branch) = self else return paths.push(here)

  for position, child in branch.children {
    here.steps.push(branch.node.step(position))
    child.add_paths_to(edit paths, edit here, mask.setting_for(position))
    here.steps.pop()
  }
}
