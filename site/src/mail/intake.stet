// Turns what's pasted, or a .txt, .eml or .mbox file, into documents.
import unicode
import extra/mbox
import extra/mime

import ./document { Document, Fingerprint, digest_of, lines_of }
import ./fields { field_names, is_field_name, is_indented }
import ./header { read_header }
import ./header_end { plain_header }
import ./html_text
import ./quotes { is_quotation_rule, with_quotations_marked }
import ./stamps { lines_above_header, read_stamp }
import ./strays
import ./utf8
import ./wording { split_words }

// Text that can't be read whole is refused, since a passage that's dropped would never be read.
pub table Refusal | reason: Str {
  no_header       | "An email has to begin with its header: a From line, and a Date, Sent or Subject line."
  damaged         | "An email in it is damaged or cut short, so some of its parts would be lost."
  not_text        | "It isn't UTF-8 text. Save it as an .eml, .mbox or plain text file first."
}

// `name` labels a document that has no Bates number. It's empty for a paste.
pub fn read_documents(source: [u8], name: Str = "") -> List<Document> fails Refusal {
  bytes = (source.strip_prefix("\u{feff}") else source).trim()
  is_eml = name.lower_ascii().ends_with(".eml")
  var documents = List<Document>()
  if bytes.starts_with("From ") {
    messages = mbox.parse(bytes) catch _ { fail Refusal.no_header }
    documents = messages.map(message => decode(message.bytes))
  } else if bytes.utf8() is some(text) {
    lines = lines_of(text)
    if is_eml {
      documents = [read_piece(lines.join("\n"))]
    } else {
      documents = separate(lines).map(piece => read_stamped(lines[piece.start..piece.end]))
    }
  } else if is_mime(bytes) {
    documents = [decode(bytes, is_pasted: not is_eml)]
  } else {
    fail Refusal.not_text
  }

  count = documents.size
  for i, edit document in documents {
    fallback = if count == 1 or name.is_empty() { "{name}" } else { "{name} #{i + 1}" }
    document.label = bates_number(document) else fallback
  }

  documents
}

// From its Bates line, or else from the first stamp above its header.
fn bates_number(document: Document) -> Text? {
  lines = lines_of(document.text)
  above = lines_above_header(lines)
  if read_header(lines[above..]) is some((header, _)) and not header.bates.is_empty() {
    return header.bates
  }

  lines[..above].filter_map(line => read_stamp(line).map(it => "{it.number}")).first()
}

// The lines that one email takes up in a paste.
data Piece { start: Int, end: Int }

// A header in the middle of the text is a quotation's, unless something shows that it isn't. To
// take a quotation for an email would hide the fact that its original is missing.
fn separate(lines: [Text]) -> List<Piece> {
  // Only dividers and blank lines are left out, and no line is in two emails.
  claim every at in 0..lines.size { is_kept(at, lines, result) }
  claim every i in 1..result.size { result[i - 1].end <= result[i].start }

  var pieces = List<Piece>(), start = 0, previous = 0, header_at = lines_above_header(lines)
  for at, line in lines {
    invariant 0 <= start <= previous <= at
    invariant every it in 0..start { is_kept(it, lines, pieces) }
    invariant every it in previous + 1..at { lines[it].is_blank() }

    if line.is_blank() { continue }
    is_divided = is_divider(lines[previous]) and begins_email(lines[at..])
    is_apart = at > max(previous + 1, header_at) and not is_quotation_rule(lines[previous])
    if is_divided or (is_apart and begins_original(lines[at..])) {
      end = if is_divided { previous } else { at }
      if end > start { pieces.push(Piece { start, end }) }
      start = at
      header_at = at + lines_above_header(lines[at..])
    }

    previous = at
  }

  end = if previous > start and is_divider(lines[previous]) { previous } else { lines.size }
  pieces + [Piece { start, end }]
}

spec fn is_kept(at: Int, lines: [Text], pieces: [Piece]) -> Bool {
  lines[at].is_blank()
    or (every byte in lines[at].trim().bytes { byte == '=' })
    or any piece in pieces { piece.start <= at < piece.end }
}

fn is_divider(line: Str) -> Bool {
  line.trim().size >= 3 and line.trim().bytes.all(c => c == '=')
}

fn begins_email(stamped: [Text]) -> Bool {
  lines = stamped[lines_above_header(stamped)..]
  first_block = lines[..(lines.find_where(line => line.is_blank()) else lines.size)]
  plain_header(lines, :paste) is not none or is_mime(first_block.join("\n"))
}

// No mail program writes a Bates number into a quotation.
fn begins_original(lines: [Text]) -> Bool {
  read_header(lines) is some((header, _)) and not header.bates.is_empty()
}

fn read_stamped(lines: [Text]) -> Document fails Refusal {
  above = lines_above_header(lines)
  document = read_piece(lines[above..].join("\n"), is_pasted: true)
  Document { ..document, text: (lines[..above] + [document.text]).join("\n").trim() }
}

fn read_piece(text: Str, is_pasted: Bool = false) -> Document fails Refusal {
  if is_mime(text) { return decode(text, is_pasted: is_pasted) }
  lines = lines_of(text)
  used = plain_header(lines, :paste)?.size() else fail Refusal.no_header
  if not is_pasted and is_folded(lines[..used], lines[used..]) { return decode(text) }
  Document { label: "", text: text.trim() }
}

// Whether the rest of an .eml file's header is indented lines, which a paste would take for text.
fn is_folded(header: [Text], rest: [Text]) -> Bool {
  is_raw = header.all(line => is_indented(line) or is_field_name(line.cut(':').0))
  end = rest.find_where(line => not is_indented(line)) else rest.size
  is_raw and end > 0 and rest.get(end)?.is_empty() != false
}

fn is_mime(bytes: [u8]) -> Bool {
  headers = mime.Headers.parse(bytes)
  headers.get("from") is not none and (is_as_sent(headers) or headers.get("message-id") is not none)
}

fn is_as_sent(headers: mime.Headers) -> Bool {
  strays.sending_fields.any(name => headers.get(name) is not none)
}

fn decode(stored: [u8], is_pasted: Bool = false) -> Document fails Refusal {
  // Line endings depend on how the email was stored, and mustn't change a fingerprint. Only an
  // email with a binary part can have a zero byte, and there they're part of the file.
  bytes = if stored.has(0) { stored.list() } else { stored.replace("\r\n", "\n") }
  mended = strays.mend(bytes, is_pasted) else bytes
  (message, problems) = mime.parse(mended, mime.Limits {})
  if not problems.is_empty() { fail Refusal.damaged }
  var text = "From: {field_text(message, "From") else ""}\n"
  for name in field_names {
    if name != "From" and field_text(message, name) is some(value) { text.add("{name}: {value}\n") }
  }

  if not is_as_sent(message.headers) { text.add(opening_lines(message.headers)) }
  text.add(body_text(message))

  Document {
    label: "",
    text: text.trim(),
    files: message.attachments().map(part => fingerprint(part, message)),
  }
}

// People may be listed on several lines.
fn field_text(message: mime.Part, name: Str) -> Text? {
  values = message.headers.get_all(name).map(it => lines_of(utf8.field_of(it, message)).join(" "))
  first = try values.first()
  if name is "From" | "To" | "Cc" | "Bcc" { values.join(", ") } else { first }
}

// In a paste, a line such as "Note: don't ship" can come straight under the header.
fn opening_lines(headers: mime.Headers) -> Text {
  fields = headers.fields()
  last = fields.find_last_where(field => is_field_name(field.name)) else return ""
  written = fields[last + 1..].filter(field => not field.name.lower_ascii().starts_with("x-"))
  if written.is_empty() { "" } else { "\n" + written.map(it => utf8.mend(it.raw)).join("") }
}

// The plain version, and then the HTML one if most of its words would be lost.
fn body_text(message: mime.Part) -> Text {
  (plain_parts, html_parts) = (message.body_parts("text/plain"), message.body_parts("text/html"))
  plain = text_of(plain_parts)
  if plain.is_blank() { return text_of(html_parts) }

  // A part that has no other version, such as a mailing list's footer, is in both lists.
  marked_up = text_of(apart_from(html_parts, plain_parts))
  words = distinct_words(marked_up)
  if words.is_empty() { return plain }
  kept = distinct_words(text_of(apart_from(plain_parts, html_parts)))
  is_lacking = 2 * words.keys().count(word => not kept.has(word)) > words.size
  if is_lacking { with_quotations_marked(plain) + marked_up } else { plain }
}

fn apart_from(parts: [mime.Part], others: [mime.Part]) -> List<mime.Part> {
  starts = Set.of(others.map(part => part.start))
  parts.filter(part => not starts.has(part.start))
}

fn distinct_words(text: Str) -> Set<Text> {
  lowered = unicode.lower(text)
  Set.of(split_words(lowered).filter(word => not word.is_empty()).map(word => "{word}"))
}

fn text_of(parts: [mime.Part]) -> Text {
  var text = ""
  for part in parts {
    is_html = part.headers.content_type() == "text/html"
    body = utf8.body_of(part)
    text.add("\n{if is_html { html_text.of(body) } else { body }}\n")
  }

  text
}

fn fingerprint(part: mime.Part, message: mime.Part) -> Fingerprint {
  Fingerprint {
    name: utf8.file_name_of(part, message) else "unnamed {part.headers.content_type()}",
    digest: digest_of(part.decoded_body_lossy()),
  }
}
