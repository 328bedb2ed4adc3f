// Scalars, which are what fixed values and the parts of keys are kept as.
part of leaves

// A Bool, an integer or a text. It's a record because a variant can't be Ordered.
pub type Scalar {
  kind: u8,
  number: i128 = 0,
  words: Text = "",
  // While a key is being written, each part carries its fields' names. That gets them through a
  // program's own `write_key`, which only passes on Scalars. `MapKey.of` takes them off again.
  fields: List<KeyField> = [],
}

Scalar is Ordered

const bool_kind: u8 = 0
const integer_kind: u8 = 1
const text_kind: u8 = 2

pub fn Scalar.of_bool(flag: Bool) -> Scalar {
  Scalar { kind: bool_kind, number: if flag { 1 } else { 0 } }
}

pub fn Scalar.of_integer(number: i128) -> Scalar { Scalar { kind: integer_kind, number } }
pub fn Scalar.of_text(words: Str) -> Scalar { Scalar { kind: text_kind, words } }

pub fn Scalar.as_bool(self) -> Bool? {
  if @kind == bool_kind { @number == 1 } else { none }
}

pub fn Scalar.as_integer(self) -> i128? {
  if @kind == integer_kind { @number } else { none }
}

pub fn Scalar.as_text(self) -> Str? {
  if @kind == text_kind { @words } else { none }
}

Scalar is Shown {
  fn text(self) -> Text {
    if @as_bool() is some(flag) { return "{flag}" }
    if @as_integer() is some(number) { return "{number}" }
    json.quote(@words)
  }
}
