import ./asides { from_first_words, remainder }
import ./phrases { phrase_of }
import ./wording { wording_of }

fn left_of(text: Str, on: List<Switch>) -> Text {
  wording_of(remainder(text, Boilerplate(on).find(text)))
}

fn phrase(text: Str) -> Switch { :phrase(phrase_of(text)) }

expect phrase_of(" Do  not\r\n\r\nprint.\nACME000101 \nOr\ncopy.\n")
  == "Do not print.\nACME000101\nOr copy."

test "a phrase is set aside where it fills whole lines, however they're wrapped" {
  written = each("Do not print.", "  Do\u{a0}not\n\nprint.", "Do not print.\nDo not\nprint.")
  expect left_of("Hi.\n{written}\nBye.", [phrase("Do\nnot print.")]) == "Hi. Bye."
}

test "and nowhere else" {
  text = each("Hi. Do not print.", "Do not print. Hi.", "do not print.", "Do not\nHi.\nprint.")
  expect left_of(text, [phrase("Do not print.")]) == wording_of(text)
}

expect left_of("a\nb\nc\nd", [phrase("a b"), phrase("b c")]) == "d"
expect left_of("a\na\na\nb", [phrase("a a")]) == "b"

test "clutter in the text or the phrase makes no difference, if its switch is on" {
  plain = "Don't write to cy@bolt.example. Ever."
  (cluttered, switch) = each(
    ("Don’t write to cy@bolt.example. Ever.", Switch.curly_quotes),
    ("Don't write to cy@bolt.example\n<mailto:cy@bolt.example>. Ever.", Switch.links),
    ("[cid:a] Don't write to cy@bolt.example. Ever.[cid:b]", Switch.pictures),
    ("Don't write to\nACME000200\ncy@bolt.example. Ever.", Switch.stamps("ACME")),
  )
  (text, typed) = each((plain, cluttered), (cluttered, plain))
  expect left_of(text, [phrase(typed), switch]) == ""
  expect left_of(text, [phrase(typed)]) == wording_of(text)
}

expect left_of("Lot\nLOT004471\nheld.", [phrase("Lot LOT004471 held."), :stamps("LOT")]) == ""

// The address fills a line as it's written, though its link joins the next line on.
expect left_of("a@b.c\n<mailto:a@b.c> not", [phrase("a@b.c"), :links]) == "not"

// Each piece is written one way, and reads another way while its switch is on.
table Piece    | written: Str               | bare: Str {
  yes          | " do"                      | " do"
  no           | " not"                     | " not"
  line_break   | "\n"                       | "\n"
  straight     | " it's"                    | " it's"
  curly        | " it’s"                    | " it's"
  address      | " a@b.c"                   | " a@b.c"
  link         | " a@b.c<mailto:a@b.c>"     | " a@b.c"
  wrapped_link | " a@b.c\n<mailto:a@b.c>\n" | " a@b.c\n"
  picture      | "[cid:1]"                  | ""
  stamp        | "\nX00001\n"               | "\n\n"
}

table switch_of(piece: Piece) -> Switch? {
  :curly                 => :curly_quotes
  :link or :wrapped_link => :links
  :picture               => :pictures
  :stamp                 => :stamps("X")
  else                   => none
}

fn write(pieces: [Piece], on: [Switch]) -> Text {
  pieces
    .map(it => if switch_of(it) is some(switch) and on.has(switch) { it.bare } else { it.written })
    .join("")
}

// A phrase is set aside where it fills whole lines. This tries every run of lines.
fn model(text: Str, phrases: [Text]) -> Text {
  lines = text.lines()
  var kept = lines.map(line => "{line}")
  for start in 0..lines.size {
    for end in start + 1..=lines.size {
      if phrases.has(wording_of(lines[start..end].join(" "))) { kept[start..end].fill("") }
    }
  }

  wording_of(kept.join(" "))
}

test "what's left is what a slow reading of the rule leaves" (
  drawn: List<Piece>,
  runs: List<(u8, u8)>,
  cleared: List<Piece>,
) {
  pieces = drawn.first_items(30)
  on = cleared.filter_map(switch_of)

  // Phrases are cut from the text, so that many of them are found.
  typed = runs.first_items(4).map(((from, size)) => {
    pieces[from % (pieces.size + 1)..].first_items(1 + size % 6).list()
  })

  expect left_of(write(pieces, []), on + typed.map(it => phrase(write(it, []))))
    == model(write(pieces, on), typed.map(it => wording_of(write(it, on))))
}

test "starting at the first words skips all that's set aside before them, and nothing else" (
  drawn: List<Piece>,
  banner_size: u8,
  cleared: List<Piece>,
) {
  pieces = drawn.first_items(30)
  text = write(pieces, []).trim()
  on = cleared.filter_map(switch_of) + [phrase(write(pieces.first_items(banner_size % 6), []))]
  (opening, asides) = from_first_words(text, Boilerplate(on).find(text))
  left = left_of(text, on)
  expect text.ends_with(opening) and wording_of(remainder(opening, asides)) == left
  if left.is_empty() {
    expect opening == text
  } else {
    expect opening[0] == left[0] and asides.all(it => it.start > 0)
  }
}
