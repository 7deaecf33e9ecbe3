fn written(text: Str) -> Text {
  var whole = ""
  write_text(text, piece => whole.add(piece))
  whole
}

test "a text is written as JSON writes it, wherever its pieces end" (ending: Text) {
  text = "\u{1b}".repeat(text_piece_bytes - each(0..4)) + "😀" + ending
  expect written(text) == json.quote(text) and written(ending) == json.quote(ending)
}
