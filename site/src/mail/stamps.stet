// The page stamps that a production adds to its emails, such as "CONFIDENTIAL ACME-000123".
import unicode

const legend = "CONFIDENTIAL"
const fewest_digits = 5
const capitals = ascii_set_where(c => c is 'A'..='Z')

pub data Stamp { number: Str, prefix: Str }

// The stamp on a line that has nothing else.
pub fn read_stamp(line: Str) -> Stamp? {
  // Most lines can be ruled out without being split.
  if line.bytes.any(c => c is 'a'..='z') { return none }
  match unicode.words(line) {
    [number] => read_number(number)
    [first, number] if first == legend => read_number(number)
    [number, last] if last == legend => read_number(number)
    else => none
  }
}

fn read_number(number: Str) -> Stamp? {
  prefix = number[..number.bytes.skip(0, capitals)]
  digits = number[prefix.size..].trim_prefix("-")
  if prefix.is_empty() or digits.size < fewest_digits { return none }
  if digits.bytes.all(c => c.is_digit()) { Stamp { number, prefix } } else { none }
}

// How many of these lines are the stamps and the "Message" that may stand above a header, counting
// any blank ones under them.
pub fn lines_above_header(lines: [Text]) -> Size {
  for at, line in lines {
    is_above = read_stamp(line) is not none or unicode.trim(line) == "Message"
    if not is_above and not (at > 0 and line.is_blank()) { return at }
  }

  lines.size
}
