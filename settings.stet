// Giving settings to the places that patterns reach.
part of leaves

// Makes a tree of this shape, with each setting stretched over every place that its pattern
// reaches. Where settings overlap the later wins, and a leaf that none reaches has the default.
pub fn Shape.with_settings<T: Owned + Copy>(self, default: T, settings: [(Str, Tree<T>)]) -> Tree<T>
    fails NotAPattern | Mismatch {
  stretched(combined(@skeleton, default, settings), @skeleton)
}

// One shallow tree that stands for all the settings. It's only as deep as they need it to be.
fn combined<T: Owned + Copy>(skeleton: Tree<()>, default: T, settings: [(Str, Tree<T>)]) -> Tree<T>
    fails NotAPattern | Mismatch {
  var overlay = Overlay<T>.whole(:leaf(default))
  for (written, setting) in settings {
    pattern = Pattern.parse(written)
    pattern.check_steps(skeleton)
    misfit =
      first_refusal(skeleton, pattern.steps, place => first_mismatch(place, setting, :prefix))
    if misfit is some(mismatch) { fail mismatch }

    overlay.set(skeleton, pattern.steps, setting)
  }

  overlay.tree(skeleton)
}

// The settings so far for one place: a tree for all of it, or an overlay for each child. Unlike a
// Tree it's never shared, so setting one cell of a large map doesn't copy the others.
type Overlay<T: Owned + Copy> = whole(Tree<T>) | split(List<Overlay<T>>)

fn Overlay.set(edit self, skeleton: Tree<()>, steps: [PatternStep], setting: Tree<T>) {
  step = steps.first() else {
    self = :whole(setting)
    return
  }

  reached = skeleton.node().reach(step) else return
  if self is :whole(earlier) {
    self = :split(
      List.filled_by(skeleton.children().size, at => Overlay<T>.whole(earlier.setting_for(at)))
    )
  }

  if edit self is :split(parts) {
    for at in reached.from..reached.to {
      parts[at].set(skeleton.children()[at], steps[1..], setting)
    }
  }
}

fn Overlay.tree(self, skeleton: Tree<()>) -> Tree<T> {
  match self {
    :whole(setting) => setting
    :split(parts) => {
      var children = List<Tree<T>>()
      children.reserve_exact(parts.size)
      for at, part in parts { children.push(part.tree(skeleton.children()[at])) }
      branch_of(skeleton.node(), children)
    }
  }
}
