test of {
  "The price is <s>$40</s> $55."           => "The price is [struck: $40] $55.\n"
  "a<STRIKE> b\n<b>c</b>&nbsp;</STRIKE>d"  => "a [struck: b c] d\n"
  "<del>a <s>b</s> c</del> d"              => "[struck: a b c] d\n"
  "<s>a<br>b<br></s>c"                     => "[struck: a\nb]\nc\n"
  "<del>a<blockquote>b</blockquote></del>" => "[struck: a]\n> [struck: b]\n"
  "a<s> </s>b<s/>c</del>d"                 => "a bcd\n"
  "<s>a</del> b"                           => "[struck: a b]\n"
  "<a href=x>a</a><s><img alt=b></s>"      => "a\n"
}

table Piece  | text: Str {
  word       | "WORD "
  bold       | "<b>WORD</b>"
  paragraph  | "<p>WORD</p>"
  cell       | "<td>WORD"
  line_break | "<br>"
  quotation  | "<blockquote>"
  unquoted   | "</blockquote>"
  strike     | ""
  unstrike   | ""
}

test "a word is in a pair of brackets just when it's inside a tag that strikes it out" (
  pieces: List<(Piece, u8)>,
) {
  var source = "", open = List<Text>(), expected = List<(Text, Bool)>()
  for i, (piece, choice) in pieces {
    source.add(piece.text.replace("WORD", "w{i}x"))
    if piece.text.contains("WORD") { expected.push(("w{i}x", not open.is_empty())) }
    if piece == :strike {
      tag = ["s", "strike", "del"][choice % 3]
      source.add("<{tag}>")
      open.push(tag)
    }

    if piece == :unstrike and open.pop() is some(tag) { source.add("</{tag}>") }
  }

  text = of(source)
  expect text.count("[struck: ") == text.count("]")
  for (word, is_struck) in expected {
    (before, some(_)) = text.cut_text(word) else panic("no word is lost")
    expect before.count("[struck: ") - before.count("]") == Int(is_struck)
  }
}
