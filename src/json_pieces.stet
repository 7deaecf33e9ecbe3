// A reply that's too long to hold is written with a `json.Encoder`, and what that has written is
// passed to `send` every so often. These add whole fields to one.
import json { Json }

// JSON can make a piece of text six times as long.
const text_piece_bytes = 8 << 10

pub fn add_field<T: Json>(edit out: json.Encoder, name: Str, value: T) {
  out.add_name(name)
  out.add_value(value, json.encode_to<T>)
}

// An encoder takes a text only whole, so this has it write the quotes, and sends the rest itself.
pub fn send_long_field<E>(edit out: json.Encoder, name: Str, text: Str, send: fn(Str) fails E)
    fails E {
  out.add_name(name)
  out.add_text("")
  send(out.take_written().trim_suffix(`"`))

  var rest = text
  while not rest.is_empty() {
    piece = rest.first_bytes(text_piece_bytes)
    quoted = json.quote(piece)
    send(quoted[1..quoted.size - 1])
    rest = rest[piece.size..]
  }

  send(`"`)
}
