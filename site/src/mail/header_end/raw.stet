// Raw email is read by the mime library, for which a header ends at an empty line. Any line above
// that which is neither a field nor indented is a *stray*, and counts as damage. But a paste
// needn't indent a wrapped field, or leave an empty line under its header.
part of header_end

// A paste can have a Message-ID too, but only a mail program writes these.
const sending_fields: List<Text> = ["mime-version", "content-type", "received"]

// A plain email is saved as it's written, and a raw one has to be decoded.
pub type Form = plain | raw

// It's none if the email doesn't begin with a header.
pub fn form_of(email: Str, source: Source) -> Form? {
  if has_raw_fields(email) { return :raw }

  // Whatever is saved is read as a paste, which would take a last field's folded lines for text.
  lines = lines_of(email)
  size = (try plain_header(lines, :paste)).size()
  if source.folds_fields and ends_folded(lines[..size], lines[size..]) { :raw } else { :plain }
}

pub fn has_raw_fields(email: [u8]) -> Bool {
  headers = mime.Headers.parse(email)
  headers.get("from") is not none and (is_as_sent(headers) or headers.get("message-id") is not none)
}

fn is_as_sent(headers: mime.Headers) -> Bool {
  sending_fields.any(name => headers.get(name) is not none)
}

// Whether a header has no strays, and only indented lines come between it and an empty one.
fn ends_folded(header: [Text], rest: [Text]) -> Bool {
  folded = rest.find_where(line => not is_indented(line)) else rest.size
  folded > 0
    and rest.get(folded)?.is_empty() != false
    and header.all(line => is_indented(line) or is_field_name(line.cut(':').0))
}

// The email with an empty line where its header ends, and an indent on any stray above that. It's
// none if the email needs neither, or if a field or a part would be lost.
pub fn with_header_ended(email: [u8], source: Source) -> List<u8>? {
  lines = email.cut_bytes("\n\n").0.split_inclusive('\n')
  has_strays = lines.any(is_stray) and mime.parse(email, mime.Limits {}).1.has(:stray_line)
  size = try raw_header_size(lines, source, has_strays)
  header = lines[..size].flat_map(line => concat([if is_stray(line) { " " } else { "" }, line]))
  rest = email[lines[..size].sum(line => line.size)..]
  ended = concat([header, if size < lines.size { "\n" } else { "" }, rest])
  if is_plain_email(mime.parse(ended, mime.Limits {}).0) { ended } else { none }
}

// How many of the lines above the first empty one are the header's. It's none if the mime library
// is to have them as they are.
fn raw_header_size(lines: [[u8]], source: Source, has_strays: Bool) -> Int? {
  // It takes all that it would in plain text, and then any field at all, as far as a stray.
  texts = lines.map(line => line.trim_end().utf8_lossy())
  plain_size = plain_header(texts, :paste)?.size() else 0
  reach = plain_size + (lines[plain_size..].find_where(is_stray) else lines.size - plain_size)

  // A file with strays is no mail program's work, so it's read as a paste.
  start = text_start(texts[..reach], if has_strays { :paste } else { source })
  size = if start is some(at) and can_be_text(lines[..reach], at) { at } else { reach }
  if size == reach and not has_strays { return none }

  // Under a header that would do in plain text, a line such as "Date: Friday" is only text. Under
  // any other it may be the rest of the header. A Content line would say how to read the body.
  is_field_lost = own_fields(lines[reach..]).any(name => {
    name.starts_with("content-") or (size > plain_size and is_field_name(name))
  })

  if is_field_lost { none } else { size }
}

// Whether a header's lines from this one on can go to the text. A mail program's own fields can't.
// Lines such as "Note: don't ship" needn't, since `as_plain_header` keeps them.
fn can_be_text(header: [[u8]], from: Int) -> Bool {
  field_at = header[..=from].find_last_where(line => field_name(line) is not none) else from
  names = header[field_at..].filter_map(field_name)
  was_sent = header.filter_map(field_name).any(name => sending_fields.has(name))
  names.any(name => is_field_name(name))
    and names.all(it => is_field_name(it) or not (was_sent or it.cut('-').0 is "x" | "content"))
}

// The names of the fields in these lines, as far as a From line, which begins a quotation.
fn own_fields(lines: [[u8]]) -> List<Text> {
  names = lines.filter_map(field_name)
  names[..(names.find("from") else names.size)].list()
}

// Whether a line at the top of its body will be read.
fn is_plain_email(message: mime.Part) -> Bool {
  message.headers.get("from") is not none
    and not message.is_multipart
    and message.attachments().is_empty()
    and message.headers.transfer_encoding() is :identity | :quoted_printable
}

fn is_stray(line: [u8]) -> Bool {
  line.trim().is_empty() or (line[0] is not ' ' | '\t' and field_name(line) is none)
}

fn field_name(line: [u8]) -> Text? {
  (before, some(_)) = line.cut(':') else return none
  name = before.trim_end()
  if name.is_empty() or name.any(c => c is not '!'..='~') { return none }
  name.lower_ascii().utf8_lossy()
}

// The header as it's saved: the fields that the page knows, and then any text that was among them.
pub fn as_plain_header(message: mime.Part) -> Text {
  var text = "From: {field_text(message, "From") else ""}\n"
  for name in field_names {
    if name != "From" and field_text(message, name) is some(value) { text.add("{name}: {value}\n") }
  }

  if is_as_sent(message.headers) { text } else { text + notes_under(message.headers) }
}

// People may be listed on several lines.
fn field_text(message: mime.Part, name: Str) -> Text? {
  values = message.headers.get_all(name).map(it => lines_of(utf8.field_of(it, message)).join(" "))
  first = try values.first()
  if name is "From" | "To" | "Cc" | "Bcc" { values.join(", ") } else { first }
}

// Unless a mail program wrote the header, a line such as "Note: don't ship" under the last field
// that the page knows is text.
fn notes_under(headers: mime.Headers) -> Text {
  fields = headers.fields()
  last = fields.find_last_where(field => is_field_name(field.name)) else return ""
  written = fields[last + 1..].filter(field => not field.name.lower_ascii().starts_with("x-"))
  if written.is_empty() { "" } else { "\n" + written.map(it => utf8.mend(it.raw)).join("") }
}
