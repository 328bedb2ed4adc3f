// Finding a tree whose value is cheap to copy. A weight is a rough count of bytes.
part of leaves

// What a leaf holds, apart from itself. A type with private fields weighs nothing, unless it has
// the line `T is Weighed { may read }`.
pub trait Weighed reads { held_weight(self) -> F64 uses nothing }

const item_weight = 16.0

pub Text is Weighed {
  fn held_weight(self) -> F64 { F64(@size) }
}

pub List<V: Weighed> is Weighed {
  fn held_weight(self) -> F64 { @sum(item => item_weight + item.held_weight()) }
}

pub Array<V: Weighed, n> is Weighed {
  fn held_weight(self) -> F64 { @sum(item => item.held_weight()) }
}

pub Deque<V: Weighed> is Weighed {
  fn held_weight(self) -> F64 { @map(item => item_weight + item.held_weight()).sum() }
}

pub Set<K: Key + Weighed> is Weighed {
  fn held_weight(self) -> F64 { @map(key => item_weight + key.held_weight()).sum() }
}

pub Map<K: Key + Weighed, V: Weighed> is Weighed {
  fn held_weight(self) -> F64 {
    @map((key, value) => item_weight + key.held_weight() + value.held_weight()).sum()
  }
}

// Its copies share what it holds.
pub Frozen<V: Owned> is Weighed {
  fn held_weight(self) -> F64 { 0.0 }
}

every variant of Weighed is Weighed {
  fn held_weight(self) -> F64 {
    var weight = item_weight
    match self {
      for case(values) => for value in case { weight += values[value].held_weight() }
    }

    weight
  }
}

every record of Weighed is Weighed {
  fn held_weight(self) -> F64 {
    var weight = 0.0
    for field in Self { weight += self[field].held_weight() }
    weight
  }
}

every wrapper of Weighed is Weighed {
  fn held_weight(self) -> F64 {
    for inner in Self { return item_weight + self[inner].held_weight() }
    never
  }
}

every other type is Weighed {
  fn held_weight(self) -> F64 { 0.0 }
}

fn Scalar.weight(self) -> F64 { item_weight + F64(@words.size) }

// This leaves out what the children hold.
fn Tree.top_weight<T: Leaf + Weighed>(self) -> F64 {
  match self {
    :leaf(value) => value.leaf_to_scalar()?.weight() else value.held_weight()
    :branch(branch) => match branch.node {
      :fixed(scalar) => scalar.weight()
      :map(keys) => keys.sum(key => key.parts.sum(part => part.weight()))
      else => item_weight * F64(branch.children.size)
    }
  }
}

// This stops once past the limit, so a deep chain of arrays isn't weighed to its end at each level.
// It has no recursion, so that `to` can still never panic.
fn Tree.weight_up_to<T: Leaf + Weighed>(self, limit: F64) -> F64 {
  var weight = @top_weight(), siblings = @children(), waiting = List<[Tree<T>]>()
  while weight < limit {
    for tree in siblings {
      weight += tree.top_weight()
      if not tree.children().is_empty() { waiting.push(tree.children()) }
    }

    siblings = waiting.pop() else break
  }

  weight
}

// The position of a tree that's tiny, or else at most twice as heavy as the lightest.
fn find_light<T: Leaf + Weighed>(trees: [Tree<T>]) -> Size {
  require trees.size > 0
  claim result < trees.size

  if trees.size == 1 { return 0 }

  var limit = 16.0 * item_weight
  loop {
    var least = F64.infinity()
    for at, tree in trees {
      weight = tree.weight_up_to(limit)
      if weight < limit { return at }
      least = min(least, weight)
    }

    limit = 2.0 * least
  }
}
