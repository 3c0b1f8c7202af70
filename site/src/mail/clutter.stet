// Finds the boilerplate that's known by its shape: repeated links, picture marks, curly quotes and
// page stamps.
import unicode

import ./asides { Aside, fills_lines, is_in_place }
import ./stamps { read_stamp }

const schemes: List<Text> = ["", "mailto:", "http://", "https://"]
const picture_opening = "[cid:"

// All of it, whatever the switches say.
pub fn clutter_in(text: Str) -> List<Aside> {
  claim every aside in result { is_in_place(aside, text) and aside.switch is not :phrase(_) }

  var found = List<Aside>()
  for at, byte in text.bytes {
    aside = match byte {
      '<' => link_at(text, at)
      '[' => picture_at(text, at)
      0xe2 => curly_quote_at(text, at)
      else => continue
    }

    found.push(aside else continue)
  }

  found + stamps_in(text)
}

// Quoting can wrap a line between an address and its link, so any spacing there goes with the link.
fn link_at(text: Str, at: Size) -> Aside? {
  target = try enclosed(text[at + 1..], '<', '>')
  before = unicode.split_suffix_where(text[..at], c => c.is_space()).0
  is_repeated =
    schemes.any(it => target.strip_prefix(it) is some(address) and ends_with(before, address))
  if not is_repeated { return none }
  Aside { start: before.size, end: at + target.size + 2, switch: :links }
}

// Whether the text ends with this address, and not with a longer one. "lucy@a.example" is someone
// other than "cy@a.example".
fn ends_with(text: Str, address: Str) -> Bool {
  if not address.has('@') and not address.has('.') { return false }
  rest = text.strip_suffix(address) else return false
  var before = rest.trim_suffix("'").trim_suffix("’")
  last = before.next_back() else return true
  not unicode.is_word_char(last) and last is not '.' | '-' | '+' | '@' | '/' | '%' | '=' | '&'
}

fn picture_at(text: Str, at: Size) -> Aside? {
  name = try enclosed(try text[at..].strip_prefix(picture_opening), '[', ']')
  Aside { start: at, end: at + picture_opening.size + name.size + 1, switch: :pictures }
}

// What comes before the closing bracket. It has no spacing, so that a bracket that's never closed
// can't take the words after it.
fn enclosed(text: Str, opening: Char, closing: Char) -> Str? {
  var (inside, rest) =
    unicode.split_prefix_where(text, c => c != opening and c != closing and not c.is_space())
  if rest.next_char() == closing { inside } else { none }
}

fn curly_quote_at(text: Str, at: Size) -> Aside? {
  quote = text[at..].first_chars(1)
  if quote is not "‘" | "’" | "“" | "”" { return none }
  Aside { start: at, end: at + quote.size, switch: :curly_quotes }
}

fn stamps_in(text: Str) -> List<Aside> {
  claim every it in result {
    it.switch is :stamps(_) and fills_lines(it.start, it.end, text)
  }

  var found = List<Aside>(), start = 0
  while start < text.size {
    invariant start == 0 or start > text.size or text.get(start - 1) == '\n'

    line = text[start..].cut('\n').0
    if read_stamp(line) is some(stamp) {
      found.push(Aside { start, end: start + line.size, switch: :stamps(stamp.prefix) })
    }

    start += line.size + 1
  }

  found
}
