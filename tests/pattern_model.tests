// A slow, plain version of patterns, which works on the text of paths, and a world to try them on.
import leaves { Tree }
import ./model { Model }

pub data Body { id: Int, position: List<F64>, mass: F64 }
pub data World { name: Text, bodies: List<Body>, gases: Map<Text, F64> }

pub fn pond() -> World {
  World {
    name: "pond",
    bodies: [
      Body { id: 1, position: [1.0, 2.0], mass: 3.0 },
      Body { id: 2, position: [4.0, 5.0], mass: 6.0 },
    ],
    gases: Map.of_pairs([("radon", 8.0), ("argon", 7.0)]),
  }
}

pub fn world() -> Tree<F64> { Tree.of(pond()) }

// Patterns that the world refuses, each with its message.
pub const refused_patterns: List<(Text, Text)> = [
  (
    "$.bodies[*].mas",
    "at $.bodies[0]: expected the step .mas of $.bodies[*].mas, "
      + "but found a record (id, position, mass)",
  ),
  ("$.bodies[2]", "at $.bodies: expected the step [2] of $.bodies[2], but found a list of 2"),
  (
    "$.gases[*][*]",
    `at $.gases["argon"]: expected the step [*] of $.gases[*][*], but found a leaf`,
  ),
  ("$.name[*]", `at $.name: expected the step [*] of $.name[*], but found the fixed value "pond"`),
  ("bodies", "not a pattern: bodies"),
  ("$.nothing[", "not a pattern: $.nothing["),
]

// How to make up one step of a pattern, so that most patterns reach something.
pub type Pick = star | own(u8) | also_own(u8) | stray(u8)
pub type Picks = List<Pick> where it.size <= 4

pub const some_steps: [Str; 6] = ["[*]", "[0]", "[1]", "[2]", ".a", ".b"]

pub fn picked_steps(sample: Model, picks: [Pick]) -> List<Text> {
  var steps = List<Text>(), places: List<Model> = [sample]
  for pick in picks {
    children = places.flat_map(place => place.children())
    step: Text = match pick {
      :star => "[*]"
      :own(_) | :also_own(_) if children.is_empty() => break
      :own(number) | :also_own(number) => children[Int(number) % children.size].0
      :stray(number) => some_steps[Int(number) % some_steps.size]
    }

    places = children.filter(child => leads_to(step, child.0)).map(child => child.1)
    steps.push(step)
  }

  steps
}

fn leads_to(step: Str, own_step: Str) -> Bool { step == "[*]" or step == own_step }

pub fn pattern_of(steps: [Text]) -> Text { "${steps.join("")}" }

// Each place that the steps reach, with its path.
pub fn places_reached(sample: Model, steps: [Text]) -> List<(Text, Model)> {
  var places: List<(Text, Model)> = [("$", sample)]
  for step in steps {
    places = places.flat_map(
      ((path, place)) => place.children()
        .filter(child => leads_to(step, child.0))
        .map(((own_step, child)) => (path + own_step, child))
    )
  }

  places
}

fn Model.can_take(self, step: Str) -> Bool {
  if step == "[*]" { return self is not :leaf(_) | :fixed(_) }
  @children().any(child => child.0 == step)
}

pub fn pattern_refusal(sample: Model, steps: [Text]) -> Text? {
  for taken, step in steps {
    places = places_reached(sample, steps[..taken])
    if places.first() is some((path, first)) and not places.any(place => place.1.can_take(step)) {
      found = first.tree().node()
      return "at {path}: expected the step {step} of {pattern_of(steps)}, but found {found}"
    }
  }

  none
}

// No step of a Model is the start of another, so its paths can be compared as text.
pub fn is_at_or_under(path: Str, place: Str) -> Bool { path.starts_with(place) }
