// The lines that say who wrote a message, whether they top an email or introduce a quotation.
import ./byline { Byline, parse_byline }
import ./dates { Sent, parse_sent }
import ./header_end { Source, plain_header }
import ./people { Person, full_names, parse_people }
import ./wording { evened, wording_of }

part subjects

pub data Header {
  sender: Person = Person {},
  // The others in its From line. See Byline.
  coauthors: List<Person> = [],
  agents: List<Person> = [],
  to: List<Person> = [],
  cc: List<Person> = [],
  bcc: List<Person> = [],
  sent: Sent? = none,
  sent_as_written: Text = "",
  subject: Text = "",
  attachments: List<Text> = [],
  message_id: Text = "",
  in_reply_to: Text = "",
  bates: Text = "",
}

pub fn Header.recipients(self) -> List<Person> { @to + @cc + @bcc }

pub fn Header.open_recipients(self) -> List<Person> { @to + @cc }

pub fn Header.people(self) -> List<Person> {
  ([@sender] + @coauthors + @agents).filter(person => person.is_known()) + @recipients()
}

// Everyone in its From line, with their addresses.
pub fn Header.from_line(self) -> Text {
  authors = full_names([@sender] + @coauthors)
  if @agents.is_empty() { authors } else { "{full_names(@agents)} on behalf of {authors}" }
}

// The header that has just this From line.
pub fn Header.from(line: Str) -> Header {
  Byline { sender, coauthors, agents } = take parse_byline(line)
  Header { sender, coauthors, agents }
}

pub fn Header.when(self) -> Text {
  @sent?.full() else if @sent_as_written.is_empty() { "date unknown" } else { @sent_as_written }
}

// A time of day counts for more than a date alone, and that for more than nothing.
pub fn Header.time_exactness(self) -> Int {
  if @sent is none { 0 } else if @sent?.clock is none { 1 } else { 2 }
}

// A key that sorts by time, with undated messages last.
pub fn Header.order(self) -> Int { @sent?.minute() else Int.max_value() }

// Reads the header that these lines begin with, and says how many of them it takes.
pub fn read_header(lines: [Text], source: Source = :paste) -> (Header, Int)? {
  fields = try plain_header(lines, source)
  sent = fields.value("sent")
  sent_as_written = if sent.is_empty() { fields.value("date") } else { sent }
  attachments = fields.value("attachments").split_text(";").map(name => "{name.trim()}")
  header = Header {
    ..Header.from(fields.value("from")),
    to: parse_people(fields.value("to")),
    cc: parse_people(fields.value("cc")),
    bcc: parse_people(fields.value("bcc")),
    sent: parse_sent(sent_as_written),
    sent_as_written,
    subject: fields.value("subject"),
    attachments: attachments.filter(name => not name.is_empty()),
    message_id: fields.value("message-id"),
    in_reply_to: fields.value("in-reply-to"),
    bates: fields.value("bates"),
  }

  (header, fields.size())
}
