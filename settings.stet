// Giving settings to the places that patterns reach.
part of leaves

// A setting is judged by itself, whatever the others cover.
spec fn is_accepted<T: Owned + Copy>(skeleton: Tree<()>, written: Str, setting: Tree<T>) -> Bool {
  Pattern.parse(written) returns pattern
    and pattern.check_steps(skeleton) succeeds
    and fits_places(skeleton, pattern.steps, setting)
}

// What a leaf gets from the last setting that reaches it, or else the default.
spec fn latest_value<T: Owned + Copy>(
  skeleton: Tree<()>,
  default: T,
  settings: [(Str, Tree<T>)],
  route: [Int],
) -> T? {
  (written, setting) = settings.last() else return default
  if steps_of(written) is some(steps) and is_reached(skeleton, steps, route) {
    return setting.value_along(route[steps.size..])
  }

  latest_value(skeleton, default, settings[..settings.size - 1], route)
}

// Makes a tree of this shape, with each setting stretched over every place that its pattern
// reaches. Where settings overlap the later wins, and a leaf that none reaches has the default.
pub fn Shape.with_settings<T: Owned + Copy>(self, default: T, settings: [(Str, Tree<T>)]) -> Tree<T>
    fails NotAPattern | Mismatch {
  claim succeeds
    == every (written, setting) in settings { is_accepted(@skeleton, written, setting) }
  claim if succeeds { @describes(result) }
  claim every route: [Int] {
    if succeeds and @skeleton.leaf_position(route) is some(position) {
      identical(result.leaf_list().get(position), latest_value(@skeleton, default, settings, route))
    }
  }

  shallow = combined(@skeleton, default, settings)
  deep = stretched(shallow, @skeleton)
  prove every route: [Int] {
    if @skeleton.leaf_position(route) is some(position) {
      identical(deep.leaf_list().get(position), shallow.value_along(route))
    }
  } by {
    stretching_follows_routes(@skeleton, shallow, deep, route)
  }

  deep
}

// One shallow tree that stands for all the settings. It's only as deep as they need it to be.
fn combined<T: Owned + Copy>(skeleton: Tree<()>, default: T, settings: [(Str, Tree<T>)]) -> Tree<T>
    fails NotAPattern | Mismatch {
  claim succeeds == every (written, setting) in settings { is_accepted(skeleton, written, setting) }
  claim if succeeds { fits(skeleton, result, :prefix) }
  claim every route: [Int] {
    if succeeds and skeleton.leaf_position(route) is not none {
      identical(result.value_along(route), latest_value(skeleton, default, settings, route))
    }
  }

  var overlay = Overlay<T>.whole(:leaf(default))
  for at, (written, setting) in settings {
    // A setting is laid over the others only once it fits, so the final stretch can't be refused.
    invariant overlay.fits_over(skeleton)
    invariant every route: [Int] {
      if skeleton.leaf_position(route) is not none {
        identical(
          overlay.value_along(route),
          latest_value(skeleton, default, settings[..at], route),
        )
      }
    }

    pattern = Pattern.parse(written)
    pattern.check_steps(skeleton)
    if first_misfit(skeleton, pattern.steps, setting) is some(mismatch) { fail mismatch }
    overlay.set(skeleton, pattern.steps, setting)
  }

  overlay.tree(skeleton)
}

// Whether the setting can be stretched over every place that the steps reach.
spec fn fits_places<T: Owned + Copy>(
  skeleton: Tree<()>,
  steps: [PatternStep],
  setting: Tree<T>,
) -> Bool {
  if steps.size == 0 { return fits(skeleton, setting, :prefix) }

  :branch(branch) = skeleton else return true
  every at, child in branch.children {
    if branch.node.leads_to(steps[0], at) { fits_places(child, steps[1..], setting) }
  }
}

// Like `first_disagree_at`, in the first of those places that the setting doesn't fit.
spec fn first_misfits_at<T: Owned + Copy>(
  skeleton: Tree<()>,
  steps: [PatternStep],
  setting: Tree<T>,
  path: [Step],
  expected: Node,
  found: Node,
) -> Bool {
  if steps.size == 0 {
    return first_disagree_at(skeleton, setting, :prefix, path, expected, found)
  }

  path.size > 0 and skeleton is :branch(branch) and any at, child in branch.children {
    branch.node.leads_to(steps[0], at)
      and path[0] == branch.node.step(at)
      and first_misfits_at(child, steps[1..], setting, path[1..], expected, found)
      and every i in 0..at {
        if branch.node.leads_to(steps[0], i) {
          fits_places(branch.children[i], steps[1..], setting)
        }
      }
  }
}

fn first_misfit<T: Owned + Copy>(
  skeleton: Tree<()>,
  steps: [PatternStep],
  setting: Tree<T>,
) -> Mismatch? {
  claim (result is none) == fits_places(skeleton, steps, setting)
  claim if result is some(mismatch) {
    mismatch.expected is :node(node)
      and first_misfits_at(skeleton, steps, setting, mismatch.path.steps, node, mismatch.found)
  }

  step = steps.first() else return first_mismatch(skeleton, setting, :prefix)

  reached = try skeleton.node().reach(step)
  for at in reached.from..reached.to {
    invariant every i, child in skeleton.children() {
      if reached.from <= i < at { fits_places(child, steps[1..], setting) }
    }

    if first_misfit(skeleton.children()[at], steps[1..], setting) is some(mismatch) {
      return mismatch.under(skeleton.node().step(at))
    }
  }

  none
}

// The settings so far for one place: a tree for all of it, or an overlay for each child. Unlike a
// Tree it's never shared, so setting one cell of a large map doesn't copy the others.
type Overlay<T: Owned + Copy> = whole(Tree<T>) | split(List<Overlay<T>>)

spec fn Overlay.fits_over(self, skeleton: Tree<()>) -> Bool {
  match self {
    :whole(setting) => fits(skeleton, setting, :prefix)
    :split(parts) => skeleton is :branch(branch)
      and parts.size == branch.children.size
      and every i, part in parts { part.fits_over(branch.children[i]) }
  }
}

spec fn Overlay.value_along(self, route: [Int]) -> T? {
  match self {
    :whole(setting) => setting.value_along(route)
    :split(parts) if route.size > 0 and 0 <= route[0] < parts.size =>
      parts[route[0]].value_along(route[1..])
    else => none
  }
}

// Whether this is `earlier`, with the setting at each place that the steps reach.
spec fn Overlay.is_after(
  self,
  earlier: Overlay<T>,
  skeleton: Tree<()>,
  steps: [PatternStep],
  setting: Tree<T>,
) -> Bool {
  every route: [Int] {
    if skeleton.leaf_position(route) is not none {
      identical(
        @value_along(route),
        if is_reached(skeleton, steps, route) {
          setting.value_along(route[steps.size..])
        } else {
          earlier.value_along(route)
        },
      )
    }
  }
}

fn Overlay.set(edit self, skeleton: Tree<()>, steps: [PatternStep], setting: Tree<T>) {
  proved require @fits_over(skeleton)
  proved require fits_places(skeleton, steps, setting)
  claim @fits_over(skeleton)
  claim @is_after(old self, skeleton, steps, setting)

  step = steps.first() else {
    self = :whole(setting)
    return
  }

  reached = skeleton.node().reach(step) else return
  if self is :whole(earlier) {
    self = :split(
      List.filled_by(skeleton.children().size, at => Overlay<T>.whole(earlier.setting_for(at)))
    )
  }

  if edit self is :split(parts) {
    spec before = parts
    for at in reached.from..reached.to {
      invariant parts.size == skeleton.children().size
      invariant every i, part in parts { part.fits_over(skeleton.children()[i]) }
      invariant every i, part in parts {
        if reached.from <= i < at {
          part.is_after(before[i], skeleton.children()[i], steps[1..], setting)
        } else {
          identical(part, before[i])
        }
      }

      parts[at].set(skeleton.children()[at], steps[1..], setting)
    }
  }
}

fn Overlay.tree(self, skeleton: Tree<()>) -> Tree<T> {
  proved require @fits_over(skeleton)
  claim fits(skeleton, result, :prefix)
  claim every route: [Int] { identical(result.value_along(route), @value_along(route)) }

  match self {
    :whole(setting) => setting
    :split(parts) => {
      var children = List<Tree<T>>()
      children.reserve_exact(parts.size)
      for at, part in parts { children.push(part.tree(skeleton.children()[at])) }
      branch_of(skeleton.node(), children)
    }
  }
}
