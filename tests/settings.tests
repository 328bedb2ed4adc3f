import leaves { Mismatch, Tree }
import ./helpers { refusal }
import ./model { Edits, Model, near_misses, record }
import ./pattern_model {
  Picks, is_at_or_under, pattern_of, pattern_refusal, picked_steps, places_reached,
  refused_patterns, world,
}

fn with_settings_refusal(settings: [(Str, Tree<Int>)]) -> Text? {
  refusal(() => { _ = world().shape().with_settings(9, settings) })
}

test "the later of two settings wins, and other leaves have the default" {
  shape = world().shape()
  body = record<F64>([("id", :leaf(0.0)), ("position", :leaf(0.5)), ("mass", :leaf(0.1))])
  settings: List<(Str, Tree<F64>)> = [
    ("$.bodies[*]", body),
    ("$.bodies[1].position[0]", :leaf(0.2)),
  ]

  tree = shape.with_settings(9.0, settings)
  expect tree.shape() == shape
  expect tree.leaves() == [0.5, 0.5, 0.1, 0.2, 0.5, 0.1, 9.0, 9.0]
  expect shape.with_settings(9.0, settings.reversed()).leaves()
    == [0.5, 0.5, 0.1, 0.5, 0.5, 0.1, 9.0, 9.0]
}

test "a setting that doesn't fit is refused, even if a later one covers it" {
  expect with_settings_refusal([
    ("$.bodies[*].position", Tree.list_of_leaves([1, 2, 3])),
    ("$", :leaf(0)),
  ]) == "at $.bodies[0].position: expected a list of 2, but found a list of 3"
}

test "a setting's pattern can be refused" {
  for (pattern, message) in refused_patterns {
    expect with_settings_refusal([("$", :leaf(1)), (pattern, :leaf(2)), ("later", :leaf(3))])
      == message
  }
}

test "an earlier setting that doesn't fit comes before a later pattern's refusal" {
  for (pattern, _) in refused_patterns {
    expect with_settings_refusal([("$.gases", Tree.list([])), (pattern, :leaf(2))])
      == "at $.gases: expected a map with 2 keys, but found a list of 0"
  }
}

test "a program can read the path of a step that's refused" {
  expect world().shape().with_settings(9, [("$[*][*][*].x", :leaf(1))]) fails Mismatch(mismatch)
    and mismatch.path.steps == [:field("bodies"), :index(0), :field("id")]
}

data Setting { steps: List<Text>, value: Model }

fn Model.setting_refusal(self, setting: Setting) -> Text? {
  if pattern_refusal(self, setting.steps) is some(message) { return message }

  for (path, place) in places_reached(self, setting.steps) {
    misfit = refusal(() => { _ = setting.value.tree().stretch_over(place.tree().shape()) })
    if misfit is some(message) { return "at {path}{message.trim_prefix("at $")}" }
  }

  none
}

fn expect_like_model(sample: Model, settings: [Setting]) {
  shape = sample.tree().shape()
  patterns = settings.map(setting => pattern_of(setting.steps))
  given = List.filled_by(settings.size, i => (patterns[i][..], settings[i].value.tree()))
  refused = settings.filter_map(setting => sample.setting_refusal(setting)).first()
  expect refusal(() => { _ = shape.with_settings(-1, given) }) == refused
  if refused is not none { return }

  // Each leaf of each setting, with the path that it's put at.
  values = settings.flat_map(
    setting => places_reached(sample, setting.steps)
      .flat_map(place => setting.value.leaves(place.0))
  )
  leaves = sample.leaves()
    .map(leaf => values.last_where(value => is_at_or_under(leaf.0, value.0))?.1 else -1)
  expect shape.with_settings(-1, given) == shape.rebuild(leaves)
}

test "leaves as settings agree with the model" (sample: Model, patterns: List<Picks>) {
  accepted = patterns
    .map(picks => picked_steps(sample, picks))
    .filter(steps => pattern_refusal(sample, steps) is none)
  expect_like_model(sample, List.filled_by(accepted.size, i => Setting {
    steps: accepted[i],
    value: :leaf(i),
  }))
}

test "trees as settings agree with the model" (sample: Model, plans: List<(Picks, Edits)>) {
  // Each setting is nearly the first place that it reaches, with other values.
  settings = List.filled_by(plans.size, i => {
    steps = picked_steps(sample, plans[i].0)
    place = places_reached(sample, steps).first()?.1 else sample
    Setting { steps, value: place.graft(value => :leaf(value ^ i)).edited(plans[i].1) }
  })

  expect_like_model(sample, settings)
  expect_like_model(sample, settings.filter(setting => sample.setting_refusal(setting) is none))
}

test "a setting has to fit every place, and not just the first" {
  for first in near_misses() {
    for second in near_misses() {
      expect_like_model(:list([first, second]), [Setting { steps: ["[*]"], value: first }])
    }
  }
}
