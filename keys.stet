// Discrete values, and the map keys that are made of them. Both have one fixed order.
part of leaves

// A Bool, an integer or a text. It's a record because a variant can't be Ordered.
pub type Scalar {
  kind: u8,
  number: i128 = 0,
  words: Text = "",
  // While a key is being written, each part carries its fields' names. That gets them through a
  // program's own `write_key`, which only passes on Scalars. `MapKey.of` takes them off again.
  fields: List<KeyField> = [],
}

Scalar is Ordered

const bool_kind: u8 = 0
const integer_kind: u8 = 1
const text_kind: u8 = 2
const lossy_kind: u8 = 3  // This is only made as `check_reads_back` stops the program.

fn Scalar.reads_back_equal(self) -> Bool { @kind != lossy_kind }

pub fn Scalar.of_bool(flag: Bool) -> Scalar {
  Scalar { kind: bool_kind, number: if flag { 1 } else { 0 } }
}

pub fn Scalar.of_integer(number: i128) -> Scalar { Scalar { kind: integer_kind, number } }
pub fn Scalar.of_text(words: Str) -> Scalar { Scalar { kind: text_kind, words } }

pub fn Scalar.as_bool(self) -> Bool? {
  if @kind == bool_kind { @number == 1 } else { none }
}

pub fn Scalar.as_integer(self) -> i128? {
  if @kind == integer_kind { @number } else { none }
}

pub fn Scalar.as_text(self) -> Str? {
  if @kind == text_kind { @words } else { none }
}

Scalar is Shown {
  fn text(self) -> Text {
    if @as_bool() is some(flag) { return "{flag}" }
    if @as_integer() is some(number) { return "{number}" }
    json.quote(@words)
  }
}

// A type whose values are Scalars. Different values must give different Scalars, and `from_scalar`
// must undo `to_scalar`, or making a tree stops the program. If it reads other Scalars too, `to`
// still refuses those.
pub trait Discrete: Owned + Copy {
  to_scalar(self) -> Scalar uses nothing

  from_scalar(scalar: Scalar) -> Self? uses nothing
    require scalar.reads_back_equal()

  // A type that's proved to read back needn't be checked.
  internal const is_proved: Bool = false
}

// Whether the value is known not to come back equal from its Scalar.
fn is_lossy<V: Discrete + MaybeEqual>(value: V) -> Bool {
  if V.is_proved or not can_compare<V> { return false }

  back = value.to_scalar().to<V>() else return true
  not back.is_equal_to(value)
}

fn check_reads_back<V: Discrete + MaybeEqual>(value: V) {
  if is_lossy(value) { stop_at<V>(Scalar { kind: lossy_kind }) }
}

// A release leaves the values out of a panic's message, so that couldn't name the type. This breaks
// the `require` of the type's own `from_scalar` instead, which every build reports by name.
fn stop_at<V: Discrete>(lossy: Scalar) { _ = V.from_scalar(lossy) }

fn Scalar.to<V: Discrete>(self) -> V? {
  if @reads_back_equal() { V.from_scalar(self) } else { none }
}

// Blocks ask for this, so that a generic line for Discrete needs nothing more of its parameters.
trait CheckedDiscrete: Discrete + MaybeEqual {}
every Discrete is CheckedDiscrete {}

pub Bool is Discrete {
  is_proved = true
  fn to_scalar(self) -> Scalar { Scalar.of_bool(self) }
  fn from_scalar(scalar: Scalar) -> Bool? { scalar.as_bool() }
}

pub Text is Discrete {
  is_proved = true
  fn to_scalar(self) -> Scalar { Scalar.of_text(self) }
  fn from_scalar(scalar: Scalar) -> Text? { scalar.as_text() }
}

pub Int is Discrete {
  is_proved = true
  fn to_scalar(self) -> Scalar { Scalar.of_integer(self) }
  fn from_scalar(scalar: Scalar) -> Int? { Int.of(try scalar.as_integer()) }
}

pub i8 is Discrete {
  is_proved = true
  fn to_scalar(self) -> Scalar { Scalar.of_integer(self) }
  fn from_scalar(scalar: Scalar) -> i8? { i8.of(try scalar.as_integer()) }
}

pub i16 is Discrete {
  is_proved = true
  fn to_scalar(self) -> Scalar { Scalar.of_integer(self) }
  fn from_scalar(scalar: Scalar) -> i16? { i16.of(try scalar.as_integer()) }
}

pub i32 is Discrete {
  is_proved = true
  fn to_scalar(self) -> Scalar { Scalar.of_integer(self) }
  fn from_scalar(scalar: Scalar) -> i32? { i32.of(try scalar.as_integer()) }
}

pub i128 is Discrete {
  is_proved = true
  fn to_scalar(self) -> Scalar { Scalar.of_integer(self) }
  fn from_scalar(scalar: Scalar) -> i128? { scalar.as_integer() }
}

pub u8 is Discrete {
  is_proved = true
  fn to_scalar(self) -> Scalar { Scalar.of_integer(self) }
  fn from_scalar(scalar: Scalar) -> u8? { u8.of(try scalar.as_integer()) }
}

pub u16 is Discrete {
  is_proved = true
  fn to_scalar(self) -> Scalar { Scalar.of_integer(self) }
  fn from_scalar(scalar: Scalar) -> u16? { u16.of(try scalar.as_integer()) }
}

pub u32 is Discrete {
  is_proved = true
  fn to_scalar(self) -> Scalar { Scalar.of_integer(self) }
  fn from_scalar(scalar: Scalar) -> u32? { u32.of(try scalar.as_integer()) }
}

pub u64 is Discrete {
  is_proved = true
  fn to_scalar(self) -> Scalar { Scalar.of_integer(self) }
  fn from_scalar(scalar: Scalar) -> u64? { u64.of(try scalar.as_integer()) }
}

// A record's field that a part of a key is in. The record's first part is marked, which tells one
// record from two that are side by side.
pub type KeyField { name: Text, starts_record: Bool }
KeyField is Ordered

// A map's key, whatever its type was. A tuple or a record has a part for each of its fields.
pub data MapKey {
  parts: List<Scalar>,  // These come first, so that names don't change the order of keys.
  // The fields that each part is in, from the outermost. It's empty if the key holds no record.
  fields: List<List<KeyField>> = [],
}

MapKey is Ordered

// The text of some of a key's parts, and the position of the first.
type KeyPiece { text: Text, position: Int }

MapKey is Shown {
  // This works outward, with no recursion, so that `to` can name a key and still never panic.
  fn text(self) -> Text {
    var pieces = List.filled_by(@parts.size, at => KeyPiece { text: "{@parts[at]}", position: at })
    levels = @fields.map(fields => fields.size).max() else 0
    for depth in reverse 0..levels { pieces = @with_records_joined(pieces, depth) }
    tuple_text(pieces)
  }
}

fn MapKey.field_of(self, piece: KeyPiece, depth: Int) -> KeyField? {
  @fields.get(piece.position)?.get(depth)
}

// Makes one piece of each record that's inside `depth` others.
fn MapKey.with_records_joined(self, pieces: [KeyPiece], depth: Int) -> List<KeyPiece> {
  var joined = List<KeyPiece>(), field_texts = List<Text>(), record_start = 0, field_start = 0
  for at, piece in pieces {
    if @field_of(piece, depth) is some(field) {
      next = if at + 1 < pieces.size { @field_of(pieces[at + 1], depth) } else { none }
      goes_on = next?.starts_record == false
      if goes_on and next?.name == field.name { continue }

      field_texts.push("{field.name}: {tuple_text(pieces[field_start..=at])}")
      field_start = at + 1
      if goes_on { continue }

      joined.push(KeyPiece { ..pieces[record_start], text: "({field_texts.join(", ")})" })
      field_texts.clear()
    } else {
      joined.push(piece)
    }

    record_start = at + 1
    field_start = at + 1
  }

  joined
}

fn tuple_text(pieces: [KeyPiece]) -> Text {
  if pieces is [only] { only.text } else { "({pieces.map(piece => piece.text).join(", ")})" }
}

pub fn MapKey.of<K: AsKey>(key: K) -> MapKey {
  var parts = List<Scalar>()
  key.write_key(edit parts)
  if parts.all(part => part.fields.is_empty()) { return MapKey { parts } }

  MapKey {
    parts: parts.map(part => Scalar { ..part, fields: [] }),
    fields: parts.map(part => part.fields),
  }
}

// Returns none unless this is the key of some K.
pub fn MapKey.to<K: AsKey>(self) -> K? {
  claim if result is some(key) { MapKey.of(key) == self }

  var used: Size = 0
  key = try K.read_key(@parts, edit used)

  // A type may read more spellings than it writes, and two of them mustn't become one key.
  if MapKey.of(key) == self { key } else { none }
}

// A type that can be the key of a tree's map: a Discrete type, a variant whose cases hold nothing,
// or a tuple, a record or a distinct type made of those.
pub trait AsKey: Owned reads, builds {
  write_key(self, edit parts: List<Scalar>) uses nothing
  read_key(parts: [Scalar], edit used: Size) -> Self? uses nothing
}

every CheckedDiscrete is AsKey {
  fn write_key(self, edit parts: List<Scalar>) {
    check_reads_back(self)
    parts.push(@to_scalar())
  }

  fn read_key(parts: [Scalar], edit used: Size) -> Self? {
    scalar = try parts.get(used)
    used += 1

    // `MapKey.to` writes this again, and has to refuse it and not stop.
    value = try scalar.to<Self>()
    if is_lossy(value) { none } else { value }
  }
}

every variant of Nothing is AsKey {
  fn write_key(self, edit parts: List<Scalar>) {
    match self {
      for case(_) => parts.push(Scalar.of_text(case.name))
    }
  }

  fn read_key(parts: [Scalar], edit used: Size) -> Self? {
    name = try parts.get(used)?.as_text()
    used += 1
    for case in Self {
      if case.name == name { return case { for _ => never } }
    }

    none
  }
}

every record of AsKey is AsKey {
  fn write_key(self, edit parts: List<Scalar>) {
    record_start = parts.size
    for field in Self {
      field_start = parts.size
      self[field].write_key(edit parts)
      if not Self.facts.is_tuple {
        put_in_field(edit parts, field.name, field_start, record_start)
      }
    }
  }

  fn read_key(parts: [Scalar], edit used: Size) -> Self? {
    Self { for _field<F> => try F.read_key(parts, edit used) } catch Unmet(_) { return none }
  }
}

// Notes that the parts from `field_start` on are in this field, outside any that they have already.
fn put_in_field(edit parts: List<Scalar>, name: Str, field_start: Size, record_start: Size) {
  for at in field_start..parts.size {
    parts[at].fields.insert(0, KeyField { name, starts_record: at == record_start })
  }
}

every wrapper of AsKey is AsKey {
  fn write_key(self, edit parts: List<Scalar>) {
    for inner in Self { self[inner].write_key(edit parts) }
  }

  fn read_key(parts: [Scalar], edit used: Size) -> Self? {
    Self { for _inner<F> => try F.read_key(parts, edit used) } catch Unmet(_) { return none }
  }
}
