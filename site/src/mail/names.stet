// A person's name, in a form that can be compared.
import unicode

import ./wording { wording_of }

// The words are sorted, so "Reyes, Tomas", "Tomas Reyes" and "tomas.reyes" all give the same ones.
// They include the middle initials, and not the note.
pub type Name { words: List<Text>, initials: List<Text>, note: List<Text> }

pub fn Name.new(text: Str) -> Name {
  (name, note) = cut_notes(unicode.lower(text))
  words = words_of(name)
  initials = if words.any(word => is_initial(word)) { middle_initials(name) } else { [] }
  Name { words, initials, note: words_of(note) }
}

// A middle initial or a note makes no difference if only one of the two has one.
pub fn Name.is_same(self, other: Name) -> Bool {
  not @contradicts(other)
    and (@words == other.words or @without_initials() == other.without_initials())
}

pub fn Name.contradicts(self, other: Name) -> Bool {
  differ(@initials, other.initials) or differ(@note, other.note)
}

// What any two names that are the same have in common.
pub fn Name.stem(self) -> Text { @words.filter(word => not is_initial(word)).join(" ") }

fn differ(a: [Text], b: [Text]) -> Bool { not a.is_empty() and not b.is_empty() and a != b }

fn Name.without_initials(self) -> List<Text> {
  var rest = @words
  for initial in @initials {
    rest.remove(rest.find(initial) else panic("an initial is a word"))
  }

  rest
}

// Which closing bracket ends a note. Where names are compared it's the first, and a note that has
// none stays in the name, so that an odd bracket can't hide the words that tell two people apart.
// Initials are only for show, so there it's the matching one, or else the end of the name.
pub type Closer = first | matching

// What's outside round brackets, and what's inside them.
pub fn cut_notes(text: Str, closer: Closer = :first) -> (Text, Text) {
  var outside = "", inside = "", rest = text
  while rest.cut('(') is (before, some(opened)) and note_size(opened, closer) is some(size) {
    outside.add("{before} ")
    inside.add("{opened[..size]} ")
    rest = opened[size..].trim_prefix(")")
  }

  (outside + rest, inside)
}

fn note_size(opened: Str, closer: Closer) -> Int? {
  if closer == :first { return opened.bytes.find(')') }
  var depth = 1
  for at, c in opened.bytes {
    depth += Int(c == '(') - Int(c == ')')
    if depth == 0 { return at }
  }

  opened.size
}

// They're those outside any note, if there are some.
pub fn words_for_initials(name: Str) -> Text {
  (outside, _) = cut_notes(name, closer: :matching)
  wording_of(if outside.is_blank() { name.trim_chars(ascii_set("()")) } else { outside })
}

expect words_for_initials("(Quality)") == "Quality"
expect words_for_initials("Ann (a (b) c) Lee (QA") == "Ann Lee"
expect cut_notes("Ann (a (b) c) Lee (QA") == ("Ann   c) Lee (QA", "a (b ")

fn words_of(text: Str) -> List<Text> {
  words = unicode.split_where(text, c => not unicode.is_letter(c) and not unicode.is_digit(c))
  words.filter(word => not word.is_empty()).map(word => "{word}").sorted()
}

// Neither the A of "Lee, A." nor the O of "Ann O'Day" is one.
fn middle_initials(name: Str) -> List<Text> {
  (before, after) = name.cut(',')
  in_order = "{after else ""} {before}"
  parts = unicode
    .split_where(in_order, c => not unicode.is_word_char(c) and c is not '\'' | '’' | '-')
    .filter(part => not part.is_empty())
  if parts.size < 3 { return [] }
  parts[1..parts.size - 1].filter(part => is_initial(part)).map(part => "{part}")
}

fn is_initial(word: Str) -> Bool {
  word.char_count() == 1 and word.char_list().all(c => unicode.is_letter(c) and unicode.is_lower(c))
}
