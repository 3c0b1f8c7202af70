// The parts of a passage's text that are set aside as boilerplate, and what's left without them.
import json { Json }
import unicode

// Something that the reader can set aside.
pub type Switch = links | pictures | curly_quotes | stamps(prefix: Text) | phrase(text: Text)
pub Switch is Json

pub fn Switch.title(self) -> Text {
  match self {
    :links => "Repeated links"
    :pictures => "Picture marks"
    :curly_quotes => "Curly quotes"
    :stamps(prefix) => "Page stamps {prefix}"
    :phrase(text) => "“{text.replace("\n", " ")}”"
  }
}

// A key that sorts switches as their screen does.
pub fn Switch.order(self) -> (Int, Text) {
  match self {
    :links => (0, "")
    :pictures => (1, "")
    :curly_quotes => (2, "")
    :stamps(prefix) => (3, prefix)
    :phrase(text) => (4, text)
  }
}

// The bytes of a text that a switch touches.
pub data Aside { start: Size, end: Size, switch: Switch }

// A stamp or a phrase is never just part of a line.
pub spec fn is_in_place(aside: Aside, text: [u8]) -> Bool {
  if aside.switch is :stamps(_) | :phrase(_) { fills_lines(aside.start, aside.end, text) }
}

// It begins at the start of a line, and ends at the end of one.
pub spec fn fills_lines(start: Int, end: Int, text: [u8]) -> Bool {
  (start == 0 or text.get(start - 1) == '\n') and (end == text.size or text.get(end) == '\n')
}

// What's compared. Curly quotes are made straight, and any other aside is left out.
pub fn remainder(text: Str, asides: [Aside]) -> Text {
  claim if asides.is_empty() { result == text }
  claim is_remainder(result, text, asides)

  if asides.is_empty() { return text }
  is_cut = mask(text.size, asides.filter(it => it.switch != :curly_quotes))
  var kept = List<u8>()
  for at, byte in text.bytes {
    invariant kept == uncut(text, at, asides)

    if not is_cut[at] { kept.push(byte) }
  }

  rest = kept.utf8() else panic("an aside has whole characters")
  if asides.any(it => it.switch == :curly_quotes) { straightened(rest) } else { rest }
}

pub spec fn is_remainder(rest: [u8], text: [u8], asides: [Aside]) -> Bool {
  opaque
  kept = uncut(text, text.size, asides)
  if every aside in asides { aside.switch != :curly_quotes } { return rest == kept }
  rest == kept.replace("‘", "'").replace("’", "'").replace("“", `"`).replace("”", `"`)
}

// The first `size` bytes of a text, in order, apart from those that are left out.
spec fn uncut(text: [u8], size: Int, asides: [Aside]) -> [u8] {
  claim if asides.size == 0 and 0 <= size <= text.size { result == text[..size] }

  if size <= 0 or size > text.size { return [] }
  is_cut = any it in asides { it.switch != :curly_quotes and it.start < size <= it.end }
  uncut(text, size - 1, asides) + if is_cut { [] } else { [text[size - 1]] }
}

// A stretch of text that's all set aside, or all kept.
pub data Run { text: Text, is_set_aside: Bool }

// The text in runs. It may be just the start of the one that the asides were found in.
pub fn runs_of(text: Str, asides: [Aside]) -> List<Run> {
  if asides.is_empty() { return [Run { text, is_set_aside: false }] }
  is_in = mask(text.size, asides)
  var runs = List<Run>(), start = 0
  for end in 1..=text.size {
    if end < text.size and is_in[end] == is_in[start] { continue }
    runs.push(Run { text: text[start..end], is_set_aside: is_in[start] })
    start = end
  }

  runs
}

// The text from its first words that aren't left out, with the asides that it still has. If there
// are no such words, it's the whole text.
pub fn from_first_words(text: Str, asides: [Aside]) -> (Str, List<Aside>) {
  start = first_words_at(text, asides) else 0
  later = asides.filter(it => it.start >= start)
  (text[start..], later.map(it => Aside { ..it, start: it.start - start, end: it.end - start }))
}

fn first_words_at(text: Str, asides: [Aside]) -> Int? {
  if asides.is_empty() { return 0 }
  is_cut = mask(text.size, asides.filter(it => it.switch != :curly_quotes))
  for (at, char) in unicode.char_indices(text) {
    if not is_cut[at] and not "{char}".is_blank() { return at }
  }

  none
}

// For each byte of a text, whether it's in any of these asides.
fn mask(size: Size, asides: [Aside]) -> List<Bool> {
  claim result.size == size
  claim every at in 0..size {
    result[at] == any aside in asides { aside.start <= at < aside.end }
  }

  var is_in = List.filled(size, false)
  for aside in asides {
    for at in aside.start..min(aside.end, size) { is_in[at] = true }
  }

  is_in
}

fn straightened(text: Str) -> Text {
  text.replace("‘", "'").replace("’", "'").replace("“", `"`).replace("”", `"`)
}
