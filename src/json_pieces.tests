// An object with this text between two other fields.
fn written(text: Str) -> Text {
  var out = json.Encoder.new(), sent = ""
  out.open_object()
  add_field(edit out, "a", true)
  send_long_field(edit out, "b", text, piece => sent.add(piece))
  add_field(edit out, "c", false)
  out.close_object()
  sent + out.finish()
}

test "a text is written as JSON writes it, wherever its pieces end" (ending: Text) {
  long = "\u{1b}".repeat(text_piece_bytes - each(0..4)) + "😀" + ending
  for text in [long, ending] {
    expect written(text) == `{"a":true,"b":` + json.quote(text) + `,"c":false}`
  }
}
