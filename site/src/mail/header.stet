// The lines that say who wrote a message, whether they top an email or introduce a quotation.
import unicode

import ./byline { Byline, begins_on_behalf, parse_byline }
import ./dates { Sent, parse_sent }
import ./entries { ends_with_address, has_address }
import ./fields { is_indented, is_list, parse_field }
import ./people { Person, full_names, parse_people }
import ./wording { ends_sentence, evened, wording_of }

part subjects

pub data Header {
  sender: Person = Person {},
  // The others in its From line. See Byline.
  coauthors: List<Person> = [],
  agents: List<Person> = [],
  to: List<Person> = [],
  cc: List<Person> = [],
  bcc: List<Person> = [],
  sent: Sent? = none,
  sent_as_written: Text = "",
  subject: Text = "",
  attachments: List<Text> = [],
  message_id: Text = "",
  in_reply_to: Text = "",
  bates: Text = "",
}

// Mail programs wrap plain text at a width between these, less any ">" marks.
const narrowest_wrap = 68
const widest_wrap = 80

pub fn Header.recipients(self) -> List<Person> { @to + @cc + @bcc }

pub fn Header.open_recipients(self) -> List<Person> { @to + @cc }

pub fn Header.people(self) -> List<Person> {
  ([@sender] + @coauthors + @agents).filter(person => person.is_known()) + @recipients()
}

// Everyone in its From line, with their addresses.
pub fn Header.from_line(self) -> Text {
  authors = full_names([@sender] + @coauthors)
  if @agents.is_empty() { authors } else { "{full_names(@agents)} on behalf of {authors}" }
}

// The header that has just this From line.
pub fn Header.from(line: Str) -> Header {
  Byline { sender, coauthors, agents } = take parse_byline(line)
  Header { sender, coauthors, agents }
}

pub fn Header.when(self) -> Text {
  @sent?.full() else if @sent_as_written.is_empty() { "date unknown" } else { @sent_as_written }
}

// A time of day counts for more than a date alone, and that for more than nothing.
pub fn Header.time_exactness(self) -> Int {
  if @sent is none { 0 } else if @sent?.clock is none { 1 } else { 2 }
}

// A key that sorts by time, with undated messages last.
pub fn Header.order(self) -> Int { @sent?.minute() else Int.max_value() }

// Reads a block of fields at the start of `lines`, and says how many lines it takes.
pub fn read_fields(lines: [Text], is_quoted: Bool = false) -> (Header, Int)? {
  (fields, used) = try gather_fields(lines, is_quoted)
  (header_of(fields), used)
}

// Just how many lines it takes, which is far quicker to find.
pub fn header_size(lines: [Text]) -> Int? { (try gather_fields(lines, false)).1 }

fn gather_fields(lines: [Text], is_quoted: Bool) -> (Map<Text, Text>, Int)? {
  var fields = Map<Text, Text>(), last = "", used = 0

  // Text that's copied from a PDF often has a blank line after each field.
  is_double_spaced = lines.get(1)?.is_blank() == true
  for line in lines {
    if parse_field(line) is some((name, value)) {
      if fields.has(name) { break }
      fields[name] = value
      last = name
    } else if fields.get(last) is some(value)
        and (continues(last, value, line)
          or is_wrapped(last, lines[used - 1..], is_quoted)
          or lists_more(last, lines[used - 1..], fields)
          or (is_indented(line) and leads_to_field(lines[used..], fields, is_indented))) {
      // More people under a From line that ends the header are recipients.
      if last == "from"
          and begins_entry(lines[used - 1], line)
          and not leads_to_field(lines[used..], fields, is_indented) {
        last = "to"
      }

      fields.get_or_insert(last, "").add("{if is_list(last) { "\n" } else { " " }}{line.trim()}")
    } else if is_double_spaced and line.is_blank() and last is not "" | "subject" {
      last = ""
    } else {
      break
    }

    used += 1
  }

  // "From: Seattle" and "To: Boston" alone are more likely a journey than a message.
  if not fields.has("from") or not ["sent", "date", "subject"].any(name => fields.has(name)) {
    return none
  }

  end = text_start(lines[..used])
  if end < used { gather_fields(lines[..end], is_quoted) } else { (fields, used) }
}

// An email's text can begin straight under its header, with lines that look like more of it. This
// says where, and is past the last line if they're all the header's. In raw email a field may be
// folded anywhere, or given twice.
pub fn text_start(header: [Text], is_raw: Bool = false) -> Int {
  var end = header.size
  while header[..end].find_last_where(line => parse_field(line) is not none) is some(at) {
    (name, value) = parse_field(header[at]) else panic("it's a field")
    if is_raw and is_indented(header[at]) { break }
    earlier = header[..at].filter_map(line => parse_field(line))
    is_repeat = not is_raw and not is_list(name) and earlier.any(it => it.0 == name)
    if is_repeat or is_second_time(name, value, earlier) {
      end = at
      continue
    }

    if is_raw or name is "subject" | "attachments" { break }
    for next in at + 1..end {
      if is_text_under(name, header[next - 1], header[next]) { return next }
    }

    break
  }

  end
}

// Whether a header's last field follows one that gave its time. A Sent line that can be read wins
// over a Date line, wherever it is.
fn is_second_time(name: Str, value: Str, earlier: [(Text, Text)]) -> Bool {
  name is "date" | "sent"
    and earlier.any(it => it.0 is "date" | "sent" and not it.1.is_empty())
    and (name == "date" or parse_sent(value)?.clock is none)
}

// A separator promises another name, so after one it takes a sentence to show that the text began.
fn is_text_under(name: Str, above: Str, line: Str) -> Bool {
  if line.is_blank() or not ends_with_address(above) { return false }
  has_more = has_address(line) and (is_list(name) or name == "from" or line.trim().starts_with("<"))
  not has_more and (not ends_with_separator(above) or ends_sentence(line))
}

// Whether a line begins another person, after one whose address ended the line above.
fn begins_entry(above: Str, line: Str) -> Bool {
  ends_with_address(above)
    and not ends_with_separator(above)
    and has_address(line)
    and line.trim()[0] is not '<' | '['
    and not begins_on_behalf(line)
}

fn ends_with_separator(line: Str) -> Bool {
  line.trim().ends_with(",") or line.trim().ends_with(";")
}

// A long list of people is often wrapped with no indent.
fn continues(name: Str, value: Str, line: Str) -> Bool {
  if line.is_blank() or name == "subject" { return false }
  is_unfinished = ends_with_separator(value) or value.ends_with("<") or line.starts_with("<")
  is_indented(line) or (is_list(name) and is_unfinished)
}

// Whether the second of these lines has more recipients, though no mark or indent says so. Either
// the header goes on under it, or it finishes a name that the first had no room for.
fn lists_more(name: Str, lines: [Text], fields: Map<Text, Text>) -> Bool {
  (above, line) = (lines[0], lines[1])
  if not is_list(name) or not has_address(line) { return false }
  is_cut_in_name = has_address(above) and not ends_with_address(above) and spills(above, line)
  (is_cut_in_name and ends_with_address(line.cut_in(ascii_set(",;")).0))
    or leads_to_field(lines[1..], fields, it => {
      is_indented(it) or (it.has('@') and not it.ends_with("wrote:"))
    })
}

// Whether lines of one kind come first, and then a field that the header could go on with.
fn leads_to_field(lines: [Text], fields: Map<Text, Text>, is_between: fn(Str) -> Bool) -> Bool {
  next = lines.first_where(it => parse_field(it) is not none or not is_between(it))
  next is some(line)
    and parse_field(line) is some((name, _))
    and name != "from"
    and not fields.has(name)
}

// Whether the second of these lines is the rest of the first. A message's text can come straight
// under its header, so the lines after it have to show that it's no such thing.
fn is_wrapped(name: Str, lines: [Text], is_quoted: Bool) -> Bool {
  var end = 1
  while lines.get(end) is some(line)
      and parse_field(line) is none
      and spills(lines[end - 1], line) {
    end += 1
  }

  next = lines.get(end) else return false
  if parse_field(next) is some((following, _)) { return end > 1 and following != "from" }
  is_sentence = [".", ",", ":", "!"].any(mark => lines[1].trim().ends_with(mark))
  is_quoted
    and name is "subject" | "attachments"
    and end == 2
    and next.is_blank()
    and not is_sentence
}

// Whether a line was too full for the first word of the next.
fn spills(line: Str, next: Str) -> Bool {
  word = unicode.words(next).first() else return false
  line.char_count() <= widest_wrap and line.char_count() + 1 + word.char_count() > narrowest_wrap
}

fn header_of(fields: Map<Text, Text>) -> Header {
  sent_as_written = ["sent", "date"]
      .filter_map(name => fields.get(name))
      .first_where(it => not it.is_empty())
    else ""
  attachments = (fields.get("attachments") else "").split_text(";").map(name => "{name.trim()}")
  Header {
    ..Header.from(fields.get("from") else ""),
    to: parse_people(fields.get("to") else ""),
    cc: parse_people(fields.get("cc") else ""),
    bcc: parse_people(fields.get("bcc") else ""),
    sent: parse_sent(sent_as_written),
    sent_as_written,
    subject: fields.get("subject") else "",
    attachments: attachments.filter(name => not name.is_empty()),
    message_id: fields.get("message-id") else "",
    in_reply_to: fields.get("in-reply-to") else "",
    bates: fields.get("bates") else "",
  }
}
