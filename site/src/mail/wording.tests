import unicode

table Piece  | text: Str {
  word       | "not"
  accented   | "é,"
  long_word  | "a-word-so-long-that-a-mail-program-must-have-broken-its-line"
  space      | " "
  tab        | "\t"
  line_break | "\n"
  windows    | "\r\n"
  no_break   | "\u{a0}"
  byte_order | "\u{feff}"
  no_width   | "\u{200b}"
}

test "a wording has the text's words, and so has the text as it's shown" (pieces: List<Piece>) {
  text = pieces.map(it => it.text).join("")
  expect wording_of(text) == unicode.words(text).join(" ")
  expect unicode.words(reflow(text)) == unicode.words(text)
}

expect wording_of(" Now\n\nhere. ") == "Now here."
expect reflow("{"a".repeat(60)}\nb\n\nc\nd") == "{"a".repeat(60)} b\n\nc\nd"
