// Divides a list of people into an entry for each, whatever comes between them.
import unicode

import ./tokens { has_address, inside, is_bracketed, is_trailing, locator_of, text_of, tokens_of }

// What may stand around a name in a From line. Gmail turns Outlook's bold into stars.
pub const padding = ascii_set(" ,;*")

// The entries in To, Cc or Bcc. Outlook puts semicolons between people, and leaves the comma in
// "Lee, Ann" unquoted. So beside a semicolon, a comma divides people only after an address or a
// group's title.
pub fn recipient_entries(list: Str) -> List<Text> {
  tokens = tokens_of(list)
  parts = tokens.split_where(token => token == ";")
  keeps_rest = has_line_break(list)
  parts.flat_map(part => {
    cut_at(part, cuts_in(part, keeps_rest)).flat_map(run => {
      has_commas = parts.size == 1 or run.first() == "," or title_end(run) is not none
      if has_commas { split_at_commas(run) } else { [text_of(run)] }
    })
  })
}

// The entries in a From line. That's nearly always one person, so there's always a first, and it
// takes an address to show that there's another.
pub fn author_entries(line: Str) -> List<Text> {
  tokens = tokens_of(line)
  cuts = cuts_in(tokens, false)
  skipped = Int(is_via(cut_at(tokens, cuts)))
  entries = cut_at(tokens, cuts[skipped..]).map(text_of)
  later = entries[1..].filter(it => has_address(it)).map(it => "{it.trim_start_chars(padding)}")
  [entries[0]] + later
}

// In "ann@a.example via List <list@b.example>", the first address is only part of a name.
fn is_via(runs: [[Str]]) -> Bool {
  second = text_of(runs.get(1) else return false)
  second.has('<') and second.trim()[0] is not ',' | ';' and not text_of(runs[0]).has('<')
}

// The places where someone else follows an address. Words that no other address or comma follows
// stay with the last address, unless `keeps_rest` cuts them off.
fn cuts_in(tokens: [Str], keeps_rest: Bool) -> List<Int> {
  var cuts = List<Int>(), start = 0, end = 0
  for at, token in tokens {
    if locator_of(token) is not none {
      if end > start and not is_same_entry(tokens[start..end], tokens[end..at], token) {
        cuts.push(end)
        start = end
      }

      end = at + 1
    } else if end > start and is_trailing(token) and tokens[end..at].all(it => it.is_blank()) {
      end = at + 1
    }
  }

  if end > start and (keeps_rest or tokens[end..].has(",")) { cuts.push(end) }
  cuts
}

fn cut_at(tokens: [Str], cuts: [Int]) -> List<[Str]> {
  var runs = List<[Str]>(), start = 0
  for cut in cuts {
    runs.push(tokens[start..cut])
    start = cut
  }

  runs.push(tokens[start..])
  runs
}

// Whether the next locator belongs to an entry that has one already. `gap` comes between them.
fn is_same_entry(entry: [Str], gap: [Str], next: Str) -> Bool {
  if gap.has(",") or gap.has(";") { return false }
  is_named = not gap.all(token => token.is_blank())

  // An address can be given twice, unless it has had its brackets and a name begins anew.
  if entry.any(token => inside(token) == inside(next)) {
    return not (is_named and entry.any(is_bracketed))
  }

  // Any other has to be in brackets, straight after an entry that left none open.
  if is_named or next[0] is not '<' | '[' or entry.has("<") or entry.has("[") { return false }
  if entry.any(is_bracketed) { is_other_kind(entry, next) } else { is_only_a_name(entry, gap) }
}

// A person can have a path beside an address, but not two of either.
fn is_other_kind(entry: [Str], next: Str) -> Bool {
  is_path = locator_of(next) == :path
  entry.all(token => not is_bracketed(token) or (locator_of(token) == :path) != is_path)
}

// An address with no brackets is only a name if it's in quotes, or is at most a space from the
// next.
fn is_only_a_name(entry: [Str], gap: [Str]) -> Bool {
  entry.last()?.get(0) == '"' or (gap.size <= 1 and not gap.any(has_line_break))
}

// Unfolding a raw email's field leaves the indent where each break was.
fn has_line_break(text: Str) -> Bool { text.has('\n') or text.has('\t') or text.contains("  ") }

fn split_at_commas(run: [Str]) -> List<Text> {
  var entries = List<Text>()
  for piece in run.split_where(token => token == ",") {
    if title_end(piece) is some(end) {
      // A name on the line above a title is no part of it.
      entries.push(text_of(piece[..(piece[..end].find_last("\n") else 0)]))
      entries.push(text_of(piece[end..]))
    } else if edit entries.last() is some(last) and is_surname(last) {
      last.add(",{text_of(piece)}")
    } else {
      entries.push(text_of(piece))
    }
  }

  entries
}

// Where a group's title, such as "Legal:", ends. The colon of a time or a link ends none.
fn title_end(tokens: [Str]) -> Int? {
  colon = try tokens.find(":")
  before = tokens[..colon]
  is_in_word = before.last() == "mailto" or tokens.get(colon + 1)?.get(0) is some('0'..='9' | '/')
  if is_in_word or has_locator(before) { none } else { colon + 1 }
}

fn is_surname(entry: Str) -> Bool {
  unicode.words(entry).size == 1 and not has_locator(tokens_of(entry))
}

fn has_locator(tokens: [Str]) -> Bool { tokens.any(token => locator_of(token) is not none) }
