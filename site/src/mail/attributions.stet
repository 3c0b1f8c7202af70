// The line that introduces a quotation, such as "On Mar 4, 2025 at 2:05 PM, Ann Lee wrote:".
import unicode

import ./dates { is_offset, parse_sent }
import ./header { Header }

// Reads "On Mar 4, 2025 at 2:05 PM, Ann Lee <ann@example.com> wrote:", or just "Ann Lee wrote:".
pub fn parse_attribution(line: Str) -> Header? {
  (sent_as_written, who) = try cut_attribution(line)
  Header { ..Header.from(who), sent: parse_sent(sent_as_written), sent_as_written }
}

// Its time and its sender, as they're written.
pub fn cut_attribution(line: Str) -> (Text, Text)? {
  words = unicode.words(try line.trim().strip_suffix("wrote:")).map(word => "{word}")
  if words.first() != "On" { return ("", words.join(" ")) }

  // A name can have a number in it too, as "3M Sales" does.
  ends = time_ends(words)
  end = ends.first_where(it => parse_sent(time_before(it, words))?.clock is not none)
    else try ends.last()
  (time_before(end, words), words[end..].join(" "))
}

fn time_before(end: Int, words: [Text]) -> Text { words[1..end].join(" ").trim_suffix(",") }

// Where the time could end: after any number that isn't in an address, a path or a note such as
// "(Plant 2)".
fn time_ends(words: [Text]) -> List<Int> {
  var ends = List<Int>(), is_in_note = false
  for at, word in words {
    if word[0].is_digit() and not (is_in_note or word.has('@') or word.has('=')) {
      var end = at + 1
      while words.get(end) is some(next) and follows_a_time(next) { end += 1 }
      ends.push(end)
    }

    is_in_note = (is_in_note or word.has('(')) and not word.has(')')
  }

  ends
}

const time_suffixes: List<Text> = [
  "am", "pm", "a.m.", "p.m.", "utc", "gmt", "est", "edt", "cst", "cdt", "mst", "mdt", "pst", "pdt",
]

fn follows_a_time(word: Str) -> Bool {
  word[0] is '+' | '-' or is_offset(word) or time_suffixes.has(word.trim_suffix(",").lower_ascii())
}
