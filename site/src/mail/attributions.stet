// The line that introduces a quotation, such as "On Mar 4, 2025 at 2:05 PM, Ann Lee wrote:". A
// writer's own sentence can end that way too, so it takes a likely name or a time to show that it's
// an attribution.
import unicode

import ./dates { is_offset, parse_sent }
import ./fields { parse_field }
import ./header { Header }
import ./marks { Lines }
import ./names { cut_notes }
import ./people { parse_person }
import ./tokens { ends_with_address }
import ./wording { ends_sentence }

const most_words_in_a_name = 6

// `who` is all that stands between the time and "wrote:".
data Attribution { header: Header, who: Text }

// Some lines that end with "wrote:". A name can vouch for a *short* span, whatever the breaks in it
// look like. Since a time vouches for any words at all, its span has to be *unbroken*.
data Span { end: Int, is_short: Bool, is_unbroken: Bool }

// The header that an attribution gives, if one begins at this line, and where it ends.
pub fn attribution_at(lines: Lines, at: Int) -> (Header, Int)? {
  for span in spans_at(lines, at) {
    line = parse_attribution(lines.texts[at..span.end].join(" ")) else continue
    is_wrapped = span.end > at + 1
    if (span.is_short and line.has_likely_name(is_wrapped))
        or (span.is_unbroken
          and line.has_time_and_sender()
          and (ends_with_address(line.who) or is_marked_under(lines, at, span.end))) {
      return (line.header, span.end)
    }

    // A line that reads as a whole isn't the start of a longer one.
    if not is_wrapped { break }
  }

  none
}

// The short spans come first. That only matters where a lone "wrote:" follows a line that ends so
// too: the short span takes it, and the other would leave it behind as someone's text.
fn spans_at(lines: Lines, at: Int) -> List<Span> {
  short_end = at + short_size(lines.texts[at..])
  var spans = List<Span>(), is_unbroken = may_begin_with_date(lines.texts[at])
  for end in at + 1..=lines.texts.size {
    if ends_with_wrote(lines.texts[end - 1]) {
      spans.push(Span { end, is_short: end == at + 1 or end == short_end, is_unbroken })
      is_unbroken = false
    }

    is_unbroken = is_unbroken and wraps_onto(lines, end)
    if end >= short_end and not is_unbroken { break }
  }

  if spans.size > 1 { spans.sort_by(span => not span.is_short) }
  spans
}

// A long address pushes the end of a line that begins "On" onto a second, or its last word onto a
// third.
fn short_size(texts: [Text]) -> Int {
  if not texts[0].starts_with("On ") { 1 } else if texts.get(2)?.trim() == "wrote:" { 3 } else { 2 }
}

// Whether this line goes on from the one above without a break. If not, that one is someone's text.
fn wraps_onto(lines: Lines, at: Int) -> Bool {
  line = lines.texts.get(at)?.trim() else return false
  if line == "wrote:" { return true }
  above = lines.texts[at - 1].trim_end()
  not line.is_blank()
    and lines.depths[at] <= lines.depths[at - 1]
    and not may_begin_with_date(line)
    and parse_field(line) is none
    and (line.starts_with("<") or not (ends_sentence(above) or above.ends_with(":")))
}

fn may_begin_with_date(line: Str) -> Bool {
  line.trim_start().starts_with("On ") and line.bytes.any(c => c.is_digit())
}

fn ends_with_wrote(line: Str) -> Bool { line.trim_end().ends_with("wrote:") }

// "I can't believe what she wrote:" is the writer's own sentence, and mustn't vanish into a name.
// It takes a date and an address to show that several lines are one.
fn Attribution.has_likely_name(self, is_wrapped: Bool) -> Bool {
  person = parse_person(@who)
  has_address = not person.address_or_path().is_empty()
  if is_wrapped and (@header.sent is none or not has_address) { return false }
  name = cut_notes(person.name).0
  words = unicode.words(name)
  has_loose_address = @who.has('@') and @who.has(' ') and not @who.has('<') and not @who.has('[')
  person.is_known()
    and (has_address or words.all(word => word[0] is not 'a'..='z'))
    and words.size <= most_words_in_a_name
    and not person.address.has(' ')
    and not has_loose_address
}

fn Attribution.has_time_and_sender(self) -> Bool {
  @header.sent?.clock is not none and @header.sender.is_known()
}

// Whether a marked quotation follows. In Apple Mail's style the attribution has the marks too. But
// if another has just opened them, this is the first sentence of that one's quotation.
fn is_marked_under(lines: Lines, at: Int, end: Int) -> Bool {
  (depth, above) = (lines.depths[at], lines.previous_filled(at))
  opens_marks = lines.depths[above] < depth and not ends_with_wrote(lines.texts[above])
  lines.depth_under(end) > depth or (lines.depth_under(end) == depth and opens_marks)
}

// Reads "On Mar 4, 2025 at 2:05 PM, Ann Lee <ann@example.com> wrote:", or just "Ann Lee wrote:".
fn parse_attribution(line: Str) -> Attribution? {
  words = unicode.words(try line.trim().strip_suffix("wrote:")).map(word => "{word}")
  start = if words.first() == "On" { try sender_start(words) } else { 0 }
  sent_as_written = if start > 0 { time_before(start, words) } else { "" }
  who = words[start..].join(" ")
  Attribution {
    header: Header { ..Header.from(who), sent: parse_sent(sent_as_written), sent_as_written },
    who,
  }
}

// A name can have a number in it too, as "3M Sales" does.
fn sender_start(words: [Text]) -> Int? {
  ends = time_ends(words)
  ends.first_where(it => parse_sent(time_before(it, words))?.clock is not none) else try ends.last()
}

fn time_before(end: Int, words: [Text]) -> Text { words[1..end].join(" ").trim_suffix(",") }

// Where the time could end: after any number that isn't in an address, a path or a note such as
// "(Plant 2)".
fn time_ends(words: [Text]) -> List<Int> {
  var ends = List<Int>(), is_in_note = false
  for at, word in words {
    if word[0].is_digit() and not (is_in_note or word.has('@') or word.has('=')) {
      var end = at + 1
      while words.get(end) is some(next) and follows_a_time(next) { end += 1 }
      ends.push(end)
    }

    is_in_note = (is_in_note or word.has('(')) and not word.has(')')
  }

  ends
}

const time_suffixes: List<Text> = [
  "am", "pm", "a.m.", "p.m.", "utc", "gmt", "est", "edt", "cst", "cdt", "mst", "mdt", "pst", "pdt",
]

fn follows_a_time(word: Str) -> Bool {
  word[0] is '+' | '-' or is_offset(word) or time_suffixes.has(word.trim_suffix(",").lower_ascii())
}
