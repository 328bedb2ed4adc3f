// Patterns, which are paths in which any step may be `[*]`, and reading one from its text.
part of leaves

type PatternStep = every_child | child(Step)
data Pattern { steps: List<PatternStep> }

pub data NotAPattern { written: Text }

NotAPattern is Shown {
  fn text(self) -> Text { "not a pattern: {@written}" }
}

PatternStep is Shown {
  fn text(self) -> Text {
    if self is :child(step) { "{step}" } else { "[*]" }
  }
}

Pattern is Shown {
  fn text(self) -> Text { "${@steps.map(step => "{step}").join("")}" }
}

fn Pattern.parse(written: Str) -> Pattern fails NotAPattern {
  // The readers below let other spellings through, so that only printing defines the right one.
  if read_pattern(written) is some(pattern) and "{pattern}" == written { return pattern }
  fail NotAPattern { written }
}

spec fn steps_of(written: Str) -> [PatternStep]? {
  opaque
  if Pattern.parse(written) returns pattern { pattern.steps } else { none }
}

fn read_pattern(written: Str) -> Pattern? {
  var input = scan.new(written.trim_prefix("$")), steps = List<PatternStep>()
  while not input.is_at_end() { steps.push(try read_step(edit input)) }
  Pattern { steps }
}

fn read_step(edit input: Scanner) -> PatternStep? {
  if input.eat("[*]") { return :every_child }
  if input.eat(".") {
    if input.peek_byte() == '"' { return :child(:field(try read_quoted(edit input))) }
    return :child(:field(input.eat_while(word_bytes)))
  }

  if not input.eat("[") { return none }

  key = try read_map_key(edit input)
  index = key.to<Size>() else return :child(:key(key))
  :child(:index(index))
}

// Reads a key, and the `]` that ends it.
fn read_map_key(edit input: Scanner) -> MapKey? {
  var key = MapKey { parts: [] }
  var open = List<KeyField?>()  // The current field of each open parenthesis. A tuple has none.
  while not input.eat("]") {
    if input.eat("(") {
      open.push(none)
    } else if input.eat(")") {
      _ = try open.pop()
    } else if read_label(edit input) is some(name) {
      previous = try open.pop()
      open.push(KeyField { name, starts_record: previous is none })
    } else if not input.eat(", ") {
      key.parts.push(try read_scalar(edit input))
      key.fields.push(open.filter_map(field => field))
      for edit each in open {
        if edit each is some(field) { field.starts_record = false }
      }
    }
  }

  if key.fields.all(fields => fields.is_empty()) { key.fields.clear() }
  key
}

// Reads the `row: ` that starts a key's field, if one comes next.
fn read_label(edit input: Scanner) -> Text? {
  var ahead = copy input
  name = ahead.eat_while(word_bytes)
  if name.is_empty() or not ahead.eat(": ") { return none }

  input = ahead
  name
}

const integer_bytes = ascii_set("-0123456789")

fn read_scalar(edit input: Scanner) -> Scalar? {
  if input.peek_byte() == '"' { return Scalar.of_text(try read_quoted(edit input)) }
  if input.eat("true") { return Scalar.of_bool(true) }
  if input.eat("false") { return Scalar.of_bool(false) }

  Scalar.of_integer(i128.parse(input.eat_while(integer_bytes)) catch _ { return none })
}

fn read_quoted(edit input: Scanner) -> Text? {
  start = input.offset()
  _ = input.eat(`"`)
  while not input.eat(`"`) {
    _ = input.eat(`\`)
    _ = try input.next()
  }

  json.unquote(input.text_since(start))
}
