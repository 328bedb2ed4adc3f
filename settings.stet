// Giving settings to the places that patterns reach.
part of leaves

// Makes a tree of this shape, with each setting stretched over every place that its pattern
// reaches. Where settings overlap the later wins, and a leaf that none reaches has the default.
pub fn Shape.with_settings<T: Owned + Copy>(self, default: T, settings: [(Str, Tree<T>)]) -> Tree<T>
    fails NotAPattern | Mismatch {
  claim if succeeds { @describes(result) }

  stretched(combined(@skeleton, default, settings), @skeleton)
}

// One shallow tree that stands for all the settings. It's only as deep as they need it to be.
fn combined<T: Owned + Copy>(skeleton: Tree<()>, default: T, settings: [(Str, Tree<T>)]) -> Tree<T>
    fails NotAPattern | Mismatch {
  claim if succeeds { fits(skeleton, result, :prefix) }

  var overlay = Overlay<T>.whole(:leaf(default))
  for (written, setting) in settings {
    invariant overlay.fits_over(skeleton)

    pattern = Pattern.parse(written)
    pattern.check_steps(skeleton)
    if first_misfit(skeleton, pattern.steps, setting) is some(mismatch) { fail mismatch }
    overlay.set(skeleton, pattern.steps, setting)
  }

  overlay.tree(skeleton)
}

// The settings so far for one place: a tree for all of it, or an overlay for each child. Unlike a
// Tree it's never shared, so setting one cell of a large map doesn't copy the others.
type Overlay<T: Owned + Copy> = whole(Tree<T>) | split(List<Overlay<T>>)

spec fn Overlay.fits_over(self, skeleton: Tree<()>) -> Bool {
  match self {
    :whole(setting) => fits(skeleton, setting, :prefix)
    :split(parts) => skeleton is :branch(branch)
      and parts.size == branch.children.size
      and every i, part in parts { part.fits_over(branch.children[i]) }
  }
}

fn Overlay.set(edit self, skeleton: Tree<()>, steps: [PatternStep], setting: Tree<T>) {
  proved require @fits_over(skeleton)
  proved require fits_places(skeleton, steps, setting)
  claim @fits_over(skeleton)

  step = steps.first() else {
    self = :whole(setting)
    return
  }

  reached = skeleton.node().reach(step) else return
  if self is :whole(earlier) {
    self = :split(
      List.filled_by(skeleton.children().size, at => Overlay<T>.whole(earlier.setting_for(at)))
    )
  }

  if edit self is :split(parts) {
    for at in reached.from..reached.to {
      invariant parts.size == skeleton.children().size
      invariant every i, part in parts { part.fits_over(skeleton.children()[i]) }

      parts[at].set(skeleton.children()[at], steps[1..], setting)
    }
  }
}

fn Overlay.tree(self, skeleton: Tree<()>) -> Tree<T> {
  proved require @fits_over(skeleton)
  claim fits(skeleton, result, :prefix)

  match self {
    :whole(setting) => setting
    :split(parts) => {
      var children = List<Tree<T>>()
      children.reserve_exact(parts.size)
      for at, part in parts { children.push(part.tree(skeleton.children()[at])) }
      branch_of(skeleton.node(), children)
    }
  }
}
