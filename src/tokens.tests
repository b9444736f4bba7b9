import unicode

test "words end at any space or comma, in any script" (pieces: List<(Text, u8)>) {
  gaps = ["", " ", ",", ";", "\n", "\t", "\u{a0}", "\u{3000}"]
  text = pieces.map(((piece, gap)) => piece + gaps[gap % gaps.size]).join("")
  var expected = List<(Str, Int)>()
  for field, between_commas in unicode.split_where(text, c => c is ',' | ';' | '\n') {
    for word in unicode.words(between_commas) { expected.push((word, field)) }
  }

  expect between_gaps(text).map(token => (token.text, token.field)) == expected
}
