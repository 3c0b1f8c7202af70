// The words, marks and brackets that people are written in, and what counts as an address there.
import unicode

const breaks = ascii_set(" \t\n\",;:()<>[]")
const enclosing = ascii_set(" \t\n\"'()<>[]")

// What says where someone's mail goes: an address, one of Exchange's paths such as /O=ACME/CN=ALEE,
// or for want of those, whatever is in angle brackets.
pub type Locator = address | path | angled

// Each word, mark and space, and each pair of brackets or quotes with what it holds. So a name, a
// note or a path can hold a separator.
pub fn tokens_of(text: Str) -> List<Str> {
  var tokens = List<Str>(), rest = text
  while not rest.is_empty() {
    size = enclosed_size(rest) else max(1, rest.bytes.find_in(breaks) else rest.size)
    tokens.push(rest[..size])
    rest = rest[size..]
  }

  tokens
}

// A pair that isn't closed hides nobody.
fn enclosed_size(rest: Str) -> Int? {
  pair = match rest[0] {
    '"' => ascii_set("\"")
    '(' => ascii_set("()")
    '<' => ascii_set("<>")
    '[' => ascii_set("[]")
    else => return none
  }

  end = 1 + try rest.bytes[1..].find_in(pair)
  if rest[end] is not '(' | '<' | '[' { return end + 1 }

  // Outlook repeats an address as a link.
  linked = "{rest[..end]}<mailto:{rest[1..end]}>>"
  if rest.starts_with(linked) { linked.size } else { none }
}

pub fn text_of(tokens: [Str]) -> Text {
  var text = ""
  for token in tokens { text.add(token) }

  text.replace("\n", " ")
}

pub fn is_bracketed(token: Str) -> Bool { token[0] is '<' | '[' and token.size > 1 }

// What a token holds, in a form that can be compared.
pub fn inside(token: Str) -> Text {
  token.trim_chars(enclosing).cut_text("<mailto:").0.lower_ascii().trim_prefix("mailto:")
}

// A token may be part of a sentence, so an address in it has to be a whole word.
pub fn locator_of(token: Str) -> Locator? {
  if token.has('=') and is_path(inside(token)) { return :path }
  if token.has('@') and words_of(token).any(is_address) { return :address }
  if token[0] == '<' and token.size > 1 { :angled } else { none }
}

// Text that's known to stand for one person, as what's in their brackets does, needs only an @.
pub fn sole_locator(text: Str) -> Locator? {
  if is_path(text) { :path } else if text.has('@') { :address } else { none }
}

fn is_path(text: Str) -> Bool { text.starts_with("/O=") or text.starts_with("/o=") }

fn is_address(word: Str) -> Bool { word.bytes.find('@') is some(at) and 0 < at < word.size - 1 }

fn words_of(text: Str) -> List<Str> {
  text.split_in(breaks).map(word => word.trim_chars(enclosing))
}

// In lower case.
pub fn addresses_in(text: Str) -> List<Text> {
  words_of(text).filter(is_address).map(word => word.lower_ascii())
}

// Whether there's an address or a path in it.
pub fn has_address(text: Str) -> Bool {
  tokens_of(text).any(token => locator_of(token) is some(:address | :path))
}

// Whether nothing but notes and marks follows its last address or path.
pub fn ends_with_address(text: Str) -> Bool {
  tokens = tokens_of(text)
  last = tokens.find_last_where(it => locator_of(it) is some(:address | :path)) else return false
  tokens[last + 1..].all(it => it.is_blank() or it is "," | ";" or is_trailing(it))
}

// A note or a stray mark, which belongs to the address before it.
pub fn is_trailing(token: Str) -> Bool {
  if token.is_blank() or token is "," | ";" | ":" { return false }
  token[0] is '(' | '[' or not token.char_list().any(char => unicode.is_word_char(char))
}

// A bracket that opens at `at`, and the locator that it holds.
pub data Bracket { at: Int, is_square: Bool, locator: Locator, text: Str }

// The brackets in one person's entry. They aren't just its tokens: a list is divided only around
// pairs that are closed, but `Ann <a@b` and `"Ann <a@b>"` still give her address.
pub fn brackets_in(entry: Str) -> List<Bracket> {
  var brackets = List<Bracket>()
  for at, opener in entry.bytes {
    if opener is not '<' | '[' { continue }
    is_square = opener == '['
    ends = if is_square { ascii_set("[>]") } else { ascii_set("<>]") }
    text = entry[at + 1..].cut_in(ends).0.trim()
    locator = sole_locator(text) else if is_square { continue } else { :angled }
    brackets.push(Bracket { at, is_square, locator, text })
  }

  brackets
}
