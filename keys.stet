// Converting between a program's own map keys and MapKeys, which have one fixed order.
part of leaves

// A record's field that a part of a key is in. The record's first part is marked, which tells one
// record from two that are side by side.
pub type KeyField { name: Text, starts_record: Bool }
KeyField is Ordered

// A map's key, whatever its type was. A tuple or a record has a part for each of its fields.
pub data MapKey {
  parts: List<Scalar>,  // These come first, so that names don't change the order of keys.
  // The fields that each part is in, from the outermost. It's empty if the key holds no record.
  fields: List<List<KeyField>> = [],
}

MapKey is Ordered

pub fn MapKey.of<K: AsKey>(key: K) -> MapKey {
  var parts = List<Scalar>()
  key.write_key(edit parts)
  if parts.all(part => part.fields.is_empty()) { return MapKey { parts } }

  MapKey {
    parts: parts.map(part => Scalar { ..part, fields: [] }),
    fields: parts.map(part => part.fields),
  }
}

// Returns none unless this is the key of some K.
pub fn MapKey.to<K: AsKey>(self) -> K? {
  claim if result is some(key) { MapKey.of(key) == self }

  var used: Size = 0
  key = try K.read_key(@parts, edit used)

  // A type may read more spellings than it writes, and two of them mustn't become one key.
  if MapKey.of(key) == self { key } else { none }
}

// A type that can be the key of a tree's map: a Discrete type, a variant whose cases hold nothing,
// or a tuple, a record or a distinct type made of those.
pub trait AsKey: Owned reads, builds {
  write_key(self, edit parts: List<Scalar>) uses nothing
  read_key(parts: [Scalar], edit used: Size) -> Self? uses nothing
}

every CheckedDiscrete is AsKey {
  fn write_key(self, edit parts: List<Scalar>) {
    check_reads_back(self)
    parts.push(@to_scalar())
  }

  fn read_key(parts: [Scalar], edit used: Size) -> Self? {
    scalar = try parts.get(used)
    used += 1

    // `MapKey.to` writes this again, and has to refuse it and not stop.
    value = try scalar.to<Self>()
    if is_lossy(value) { none } else { value }
  }
}

every variant of Nothing is AsKey {
  fn write_key(self, edit parts: List<Scalar>) {
    match self {
      for case(_) => parts.push(Scalar.of_text(case.name))
    }
  }

  fn read_key(parts: [Scalar], edit used: Size) -> Self? {
    name = try parts.get(used)?.as_text()
    used += 1
    for case in Self {
      if case.name == name { return case { for _ => never } }
    }

    none
  }
}

every record of AsKey is AsKey {
  fn write_key(self, edit parts: List<Scalar>) {
    record_start = parts.size
    for field in Self {
      field_start = parts.size
      self[field].write_key(edit parts)
      if not Self.facts.is_tuple {
        put_in_field(edit parts, field.name, field_start, record_start)
      }
    }
  }

  fn read_key(parts: [Scalar], edit used: Size) -> Self? {
    Self { for _field<F> => try F.read_key(parts, edit used) } catch Unmet(_) { return none }
  }
}

// Notes that the parts from `field_start` on are in this field, outside any that they have already.
fn put_in_field(edit parts: List<Scalar>, name: Str, field_start: Size, record_start: Size) {
  for at in field_start..parts.size {
    parts[at].fields.insert(0, KeyField { name, starts_record: at == record_start })
  }
}

every wrapper of AsKey is AsKey {
  fn write_key(self, edit parts: List<Scalar>) {
    for inner in Self { self[inner].write_key(edit parts) }
  }

  fn read_key(parts: [Scalar], edit used: Size) -> Self? {
    Self { for _inner<F> => try F.read_key(parts, edit used) } catch Unmet(_) { return none }
  }
}
