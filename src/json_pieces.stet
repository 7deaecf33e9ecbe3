// Writes JSON that's too long to hold, by passing it to `add` in pieces.
import json { Json }

// JSON can make a piece of text six times as long.
const text_piece_bytes = 8 << 10

// A record's JSON without its braces, so that more members can be written beside it.
pub fn members<T: Json>(record: T) -> Text {
  whole = json.encode(record)
  whole[1..whole.size - 1]
}

pub fn write_text<E>(text: Str, add: fn(Str) fails E) fails E {
  add(`"`)
  var rest = text
  while not rest.is_empty() {
    piece = rest.first_bytes(text_piece_bytes)
    quoted = json.quote(piece)
    add(quoted[1..quoted.size - 1])
    rest = rest[piece.size..]
  }

  add(`"`)
}
