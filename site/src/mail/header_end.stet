// Where a header ends. An email's text can begin straight under it, with no blank line between.
//
// header_end/plain says which lines a header takes in plain text, which is how most pastes and all
// quotations are written, and how every email is saved. header_end/raw does so for an email that
// has to be decoded first. In both, the last of those lines may only look like more of the header,
// and `text_start` says which.
import unicode
import extra/mime

import ./byline { begins_on_behalf }
import ./dates { parse_sent }
import ./fields { field_names, is_field_name, is_indented, is_list, parse_field }
import ./tokens { ends_with_address, has_address }
import ./utf8
import ./wording { ends_sentence, lines_of }

part header_end/plain
part header_end/raw

// Where a header comes from. A .txt file counts as a paste, and a `mail_file` is an .eml or .mbox.
//
// Only a mail program's own file keeps to the rule that an indented line is always part of its
// field. And only a quotation has been wrapped by someone else's program, so that its last field
// may run onto a line that nothing marks.
pub table Source | folds_fields: Bool | wraps_last_field: Bool {
  paste          | false              | false
  quotation      | false              | true
  mail_file      | true               | false
}

// The first of a header's lines that's really text, if any is.
fn text_start(header: [Text], source: Source) -> Int? {
  var end = header.size
  while header[..end].find_last_where(line => parse_field(line) is not none) is some(last) {
    if not is_text_like_a_field(header[last], header[..last], source) {
      if text_under(header[last..end], source) is some(at) { end = last + at }
      break
    }

    end = last
  }

  if end < header.size { end } else { none }
}

// Whether a header's last field is text, such as "Date: March 5" under a header that has its time.
// A mail program may give any other field twice, and anyone may list people twice.
fn is_text_like_a_field(line: Str, above: [Text], source: Source) -> Bool {
  (name, value) = parse_field(line) else panic("it's a field")
  if source.folds_fields and is_indented(line) { return false }
  earlier = above.filter_map(it => parse_field(it))
  is_repeat = not source.folds_fields and not is_list(name) and earlier.any(it => it.0 == name)
  is_repeat or is_second_time(name, value, earlier)
}

// A Sent line that can be read wins over a Date line, wherever it is.
fn is_second_time(name: Str, value: Str, earlier: [(Text, Text)]) -> Bool {
  name is "date" | "sent"
    and earlier.any(it => it.0 is "date" | "sent" and not it.1.is_empty())
    and (name == "date" or parse_sent(value)?.clock is none)
}

// Where text begins among the lines of a header's last field. An address shows that the field is
// complete, unless it's in a subject or a file's name.
fn text_under(field: [Text], source: Source) -> Int? {
  (name, _) = parse_field(field[0]) else panic("it's a field")
  if source.folds_fields or name is "subject" | "attachments" { return none }
  for at in 1..field.size {
    (above, line) = (field[at - 1], field[at])
    if line.is_blank() or not ends_with_address(above) { continue }
    has_more =
      has_address(line) and (is_list(name) or name == "from" or line.trim().starts_with("<"))

    // A separator promises another name, so after one it takes a sentence to show that it's text.
    if not has_more and (not ends_with_separator(above) or ends_sentence(line)) { return at }
  }

  none
}

fn ends_with_separator(line: Str) -> Bool {
  line.trim().ends_with(",") or line.trim().ends_with(";")
}
