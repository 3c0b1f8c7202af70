// What a text says, apart from its spacing. Quoting wraps lines anew, and so does the page.
import unicode

// A line that's at least this long was probably broken by a mail program and not by its writer.
const wrapped_line = 55

const punctuation = ascii_set_where(c => c is not 'a'..='z' | '0'..='9')

pub fn lines_of(text: Str) -> List<Text> {
  claim result == text.lines()

  text.lines().map(line => "{line}")
}

// The runs of letters and digits in a text that's in lower case. Some are empty.
pub fn split_words(lowered: Str) -> List<Str> {
  // Most email is ASCII, which is ten times as quick to split.
  if lowered.bytes.is_ascii() { return lowered.split_in(punctuation) }
  unicode.split_where(lowered, c => c == '_' or not unicode.is_word_char(c))
}

const abbreviations: List<Text> = [
  "al", "co", "corp", "dept", "dr", "esq", "inc", "jr", "llc", "llp", "ltd", "mr", "mrs", "ms",
  "ph", "sr", "st",
]

// A name or a time can end with a stop too, as "Acme Inc.", "Lee, Ann M." and "9 a.m." do.
pub fn ends_sentence(line: Str) -> Bool {
  word = (unicode.words(line).last() else "").lower_ascii()
  stem = word.strip_suffix(".") else return word.ends_with("!") or word.ends_with("?")
  not stem.split_text(".").all(it => abbreviations.has(it) or (it.size == 1 and it[0] is 'a'..='z'))
}

// The words of a text, with one space between each and the next.
pub fn wording_of(text: Str) -> Text {
  claim is_wording_of(result, text)
  claim ink(result) == ink(text)

  var wording = "", is_after_gap = false
  spec var done: List<Int> = []
  for char in text.chars {
    invariant done + utf8_chars(_rest) == utf8_chars(text)
    invariant utf8_chars(wording) == evened(done)
    invariant is_after_gap == (done.size > 0 and is_spacing(done[done.size - 1]))

    spec before = done
    spec done = done + [Int(char)]
    prove done[..done.size - 1] == before
    if char.is_space() or char == '\u{feff}' {
      is_after_gap = true
    } else {
      proof utf8_push(wording, ' ')
      if is_after_gap and not wording.is_empty() { wording.push(' ') }
      proof utf8_push(wording, Int(char))
      wording.push_char(char)
      is_after_gap = false
    }
  }

  wording
}

// The text as it's shown, without the line breaks that a mail program added.
pub fn reflow(text: Str) -> Text {
  claim ink(result) == ink(text)

  lines = text.lines()
  var flowed = ""
  for i, line in lines {
    invariant ink(flowed) == lines[..i].flat_map(it => ink(it))

    if i > 0 {
      gap = if lines[i - 1].size >= wrapped_line and not line.is_empty() { " " } else { "\n" }
      proof utf8_chars_join(flowed, gap)
      flowed.add(gap)
    }

    proof utf8_chars_join(flowed, line)
    flowed.add(line)
  }

  proof utf8_chars_lines(text, char => not is_blank_char(char))
  flowed
}

pub fn add_line(edit text: Text, line: Str) {
  claim ink(text) == ink(old text) + ink(line)

  kept = line.trim_end()
  proof utf8_chars_cut(line, kept.size)
  proof spaces_leave_no_ink(line.bytes[kept.size..])
  prove ink(kept) == ink(line)
  proof utf8_chars_join(text, kept)
  text.add(kept)
  proof utf8_push(text, '\n')
  text.push('\n')
}

proof fn spaces_leave_no_ink(spaces: [u8]) {
  require every byte in spaces { byte.is_space() }
  claim ink(spaces).size == 0

  if spaces.size > 0 { spaces_leave_no_ink(spaces[1..]) }
}

// The characters that leave a mark on the page, in order.
pub spec fn ink(text: [u8]) -> List<Int> {
  utf8_chars(text).filter(char => not is_blank_char(char))
}

pub spec fn is_wording_of(wording: [u8], text: [u8]) -> Bool {
  opaque
  utf8_chars(wording) == evened(utf8_chars(text))
}

// Each run of spacing becomes one space, or nothing if it's at either end.
pub spec fn evened(chars: [Int]) -> [Int] {
  claim result.filter(it => not is_blank_char(it)) == chars.filter(it => not is_blank_char(it))

  last = chars.last() else return []
  before = chars[..chars.size - 1]
  if is_spacing(last) { return evened(before) }
  begins_later_word = evened(before).size > 0 and is_spacing(before[before.size - 1])
  evened(before) + if begins_later_word { [32, last] } else { [last] }
}

// A character of no width doesn't divide words, unless it's a byte order mark.
spec fn is_spacing(char: Int) -> Bool {
  is_blank_char(char) and char is not 0x200b..=0x200d | 0x2060
}
