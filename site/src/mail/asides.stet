// The parts of a passage's text that are set aside as boilerplate, and what's left without them.
import json { Json }

// Something that the reader can set aside.
pub type Switch = links | pictures | curly_quotes | stamps(prefix: Text) | phrase(text: Text)
pub Switch is Json

pub fn Switch.title(self) -> Text {
  match self {
    :links => "Repeated links"
    :pictures => "Picture marks"
    :curly_quotes => "Curly quotes"
    :stamps(prefix) => "Page stamps {prefix}"
    :phrase(text) => "“{text.replace("\n", " ")}”"
  }
}

// A key that sorts switches as their screen does.
pub fn Switch.order(self) -> (Int, Text) {
  match self {
    :links => (0, "")
    :pictures => (1, "")
    :curly_quotes => (2, "")
    :stamps(prefix) => (3, prefix)
    :phrase(text) => (4, text)
  }
}

// The bytes of a text that a switch touches.
pub data Aside { start: Size, end: Size, switch: Switch }

// What's compared. Curly quotes are made straight, and any other aside is left out.
pub fn remainder(text: Str, asides: [Aside]) -> Text {
  if asides.is_empty() { return text }
  is_cut = mask(text.size, asides.filter(it => it.switch != :curly_quotes))
  var kept = List<u8>()
  for at, byte in text.bytes {
    if not is_cut[at] { kept.push(byte) }
  }

  rest = kept.utf8() else panic("an aside has whole characters")
  if asides.any(it => it.switch == :curly_quotes) { straightened(rest) } else { rest }
}

// A stretch of text that's all set aside, or all kept.
pub data Run { text: Text, is_set_aside: Bool }

// The text in runs. It may be just the start of the one that the asides were found in.
pub fn runs_of(text: Str, asides: [Aside]) -> List<Run> {
  if asides.is_empty() { return [Run { text, is_set_aside: false }] }
  is_in = mask(text.size, asides)
  var runs = List<Run>(), start = 0
  for end in 1..=text.size {
    if end < text.size and is_in[end] == is_in[start] { continue }
    runs.push(Run { text: text[start..end], is_set_aside: is_in[start] })
    start = end
  }

  runs
}

// For each byte of a text, whether it's in any of these asides.
fn mask(size: Size, asides: [Aside]) -> List<Bool> {
  var is_in = List.filled(size, false)
  for aside in asides {
    for at in aside.start..min(aside.end, size) { is_in[at] = true }
  }

  is_in
}

fn straightened(text: Str) -> Text {
  text.replace("‘", "'").replace("’", "'").replace("“", `"`).replace("”", `"`)
}
