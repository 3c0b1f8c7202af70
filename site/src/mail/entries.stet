// Divides a list of people into an entry for each, whatever comes between them.
import unicode

const breaks = ascii_set(" \t\n\",;:()<>[]")
const enclosing = ascii_set(" \t\n\"'()<>[]")

// Outlook puts semicolons between people, and leaves the comma in "Lee, Ann" unquoted. So beside a
// semicolon, a comma divides people only after an address or a group's title.
pub fn entries_in(list: Str) -> List<Text> {
  parts = tokens_of(list).split_where(token => token == ";").map(part => part.list())
  keeps_rest = has_line_break(list)
  parts.flat_map(part => {
    split_after_addresses(part, keeps_rest: keeps_rest).flat_map(run => {
      has_commas = parts.size == 1 or run.first() == "," or title_end(run) is not none
      if has_commas { split_at_commas(run) } else { [text_of(run)] }
    })
  })
}

// Cuts wherever someone else follows an address. Words that no other address or comma follows stay
// with the last address, unless `keeps_rest` gives them a run of their own.
pub fn split_after_addresses(tokens: [Str], keeps_rest: Bool = false) -> List<List<Str>> {
  var runs = List<List<Str>>(), start = 0, end = 0
  for at, token in tokens {
    if is_locator(token) {
      if end > start and is_someone_else(tokens[start..end], tokens[end..at], token) {
        runs.push(tokens[start..end].list())
        start = end
      }

      end = at + 1
    } else if end > start and is_trailing(token) and tokens[end..at].all(it => it.is_blank()) {
      end = at + 1
    }
  }

  rest = tokens[end..]
  if end == start or not (keeps_rest or rest.has(",")) { return runs + [tokens[start..].list()] }
  runs + [tokens[start..end].list(), rest.list()]
}

// A person can have a path beside an address, an address twice over, or an address for a name.
fn is_someone_else(entry: [Str], gap: [Str], locator: Str) -> Bool {
  if gap.has(",") or gap.has(";") { return true }
  is_named = not gap.all(token => token.is_blank())
  is_repeat = entry.any(token => inside(token) == inside(locator))
  bracketed = entry.filter(token => token[0] is '<' | '[' and token.size > 1)
  if is_repeat { return is_named and not bracketed.is_empty() }
  if is_named or locator[0] is not '<' | '[' or entry.has("<") or entry.has("[") { return true }
  if bracketed.is_empty() {
    return (gap.size > 1 or gap.any(has_line_break)) and entry.last()?.get(0) != '"'
  }

  bracketed.any(token => is_path(inside(token)) == is_path(inside(locator)))
}

// A note or a stray mark, which belongs to the address before it.
fn is_trailing(token: Str) -> Bool {
  if token.is_blank() or token is "," | ";" | ":" { return false }
  token[0] is '(' | '[' or not token.char_list().any(char => unicode.is_word_char(char))
}

// Unfolding a raw email's field leaves the indent where each break was.
fn has_line_break(text: Str) -> Bool { text.has('\n') or text.has('\t') or text.contains("  ") }

fn split_at_commas(run: [Str]) -> List<Text> {
  var entries = List<Text>()
  for piece in run.split_where(token => token == ",") {
    if title_end(piece) is some(end) {
      // A name on the line above a title is no part of it.
      entries.push(text_of(piece[..(piece[..end].find_last("\n") else 0)]))
      entries.push(text_of(piece[end..]))
    } else if edit entries.last() is some(last) and is_surname(last) {
      last.add(",{text_of(piece)}")
    } else {
      entries.push(text_of(piece))
    }
  }

  entries
}

// Where a group's title, such as "Legal:", ends. The colon of a time or a link ends none.
fn title_end(tokens: [Str]) -> Int? {
  colon = try tokens.find(":")
  before = tokens[..colon]
  is_in_word = before.last() == "mailto" or tokens.get(colon + 1)?.get(0) is some('0'..='9' | '/')
  if is_in_word or before.any(it => is_locator(it)) { none } else { colon + 1 }
}

fn is_surname(entry: Str) -> Bool {
  unicode.words(entry).size == 1 and not tokens_of(entry).any(token => is_locator(token))
}

pub fn text_of(tokens: [Str]) -> Text {
  var text = ""
  for token in tokens { text.add(token) }

  text.replace("\n", " ")
}

// Whether there's an address or a path in it.
pub fn has_address(text: Str) -> Bool { tokens_of(text).any(token => is_address_or_path(token)) }

// Whether nothing but notes and marks follows its last address or path.
pub fn ends_with_address(text: Str) -> Bool {
  tokens = tokens_of(text)
  last = tokens.find_last_where(token => is_address_or_path(token)) else return false
  tokens[last + 1..].all(it => it.is_blank() or it is "," | ";" or is_trailing(it))
}

// Whatever is in angle brackets is taken for an address.
fn is_locator(token: Str) -> Bool {
  (token[0] == '<' and token.size > 1) or is_address_or_path(token)
}

fn is_address_or_path(token: Str) -> Bool {
  (token.has('@') and not addresses_in(token).is_empty())
    or (token.has('=') and is_path(inside(token)))
}

// Each word that has something on both sides of an @, in lower case.
pub fn addresses_in(text: Str) -> List<Text> {
  words = text.split_in(breaks).map(word => word.trim_chars(enclosing).lower_ascii())
  words.filter(word => word.bytes.find('@') is some(at) and 0 < at < word.size - 1)
}

fn inside(token: Str) -> Text {
  token.trim_chars(enclosing).cut_text("<mailto:").0.lower_ascii().trim_prefix("mailto:")
}

pub fn is_path(text: Str) -> Bool { text.starts_with("/O=") or text.starts_with("/o=") }

// Each word, mark and space, and each pair of brackets or quotes with what it holds. So a name, a
// note or a path can hold a separator.
pub fn tokens_of(text: Str) -> List<Str> {
  var tokens = List<Str>(), rest = text
  while not rest.is_empty() {
    size = enclosed_size(rest) else max(1, rest.bytes.find_in(breaks) else rest.size)
    tokens.push(rest[..size])
    rest = rest[size..]
  }

  tokens
}

// A pair that isn't closed hides nobody.
fn enclosed_size(rest: Str) -> Int? {
  pair = match rest[0] {
    '"' => ascii_set("\"")
    '(' => ascii_set("()")
    '<' => ascii_set("<>")
    '[' => ascii_set("[]")
    else => return none
  }

  end = 1 + try rest.bytes[1..].find_in(pair)
  if rest[end] is not '(' | '<' | '[' { return end + 1 }

  // Outlook repeats an address as a link.
  linked = "{rest[..end]}<mailto:{rest[1..end]}>>"
  if rest.starts_with(linked) { linked.size } else { none }
}
