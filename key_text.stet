// Printing a key, with each part under its fields' names.
part of leaves

// The text of some of a key's parts, and the position of the first.
type KeyPiece { text: Text, position: Int }

MapKey is Shown {
  // This works outward, with no recursion, so that `to` can name a key and still never panic.
  fn text(self) -> Text {
    var pieces = List.filled_by(@parts.size, at => KeyPiece { text: "{@parts[at]}", position: at })
    levels = @fields.map(fields => fields.size).max() else 0
    for depth in reverse 0..levels { pieces = @with_records_joined(pieces, depth) }
    tuple_text(pieces)
  }
}

fn MapKey.field_of(self, piece: KeyPiece, depth: Int) -> KeyField? {
  @fields.get(piece.position)?.get(depth)
}

// Makes one piece of each record that's inside `depth` others.
fn MapKey.with_records_joined(self, pieces: [KeyPiece], depth: Int) -> List<KeyPiece> {
  var joined = List<KeyPiece>(), field_texts = List<Text>(), record_start = 0, field_start = 0
  for at, piece in pieces {
    if @field_of(piece, depth) is some(field) {
      next = if at + 1 < pieces.size { @field_of(pieces[at + 1], depth) } else { none }
      goes_on = next?.starts_record == false
      if goes_on and next?.name == field.name { continue }

      field_texts.push("{field.name}: {tuple_text(pieces[field_start..=at])}")
      field_start = at + 1
      if goes_on { continue }

      joined.push(KeyPiece { ..pieces[record_start], text: "({field_texts.join(", ")})" })
      field_texts.clear()
    } else {
      joined.push(piece)
    }

    record_start = at + 1
    field_start = at + 1
  }

  joined
}

fn tuple_text(pieces: [KeyPiece]) -> Text {
  if pieces is [only] { only.text } else { "({pieces.map(piece => piece.text).join(", ")})" }
}
