// Turns what's pasted, or a .txt, .eml or .mbox file, into documents.
import unicode
import extra/mbox
import extra/mime

import ./document { Document, Fingerprint, digest_of }
import ./header { read_header }
import ./header_end {
  Source, as_plain_header, form_of, has_raw_fields, plain_header, with_header_ended,
}
import ./html_text
import ./quotes { is_quotation_rule, with_quotations_marked }
import ./stamps { lines_above_header, read_stamp }
import ./utf8
import ./wording { lines_of, split_words }

// Text that can't be read whole is refused, since a passage that's dropped would never be read.
pub table Refusal | reason: Str {
  no_header       | "An email has to begin with its header: a From line, and a Date, Sent or Subject line."
  damaged         | "An email in it is damaged or cut short, so some of its parts would be lost."
  not_text        | "It isn't UTF-8 text. Save it as an .eml, .mbox or plain text file first."
}

// `name` labels a document that has no Bates number. It's empty for a paste.
pub fn read_documents(contents: [u8], name: Str = "") -> List<Document> fails Refusal {
  bytes = (contents.strip_prefix("\u{feff}") else contents).trim()
  source: Source = if name.lower_ascii().ends_with(".eml") { :mail_file } else { :paste }
  var documents = List<Document>()
  if bytes.starts_with("From ") {
    messages = mbox.parse(bytes) catch _ { fail Refusal.no_header }
    documents = messages.map(message => decode(message.bytes, :mail_file))
  } else if bytes.utf8() is some(text) {
    lines = lines_of(text)
    if source == :mail_file {
      documents = [read_piece(lines.join("\n"), source)]
    } else {
      documents = separate(lines).map(piece => read_stamped(lines[piece.start..piece.end]))
    }
  } else if has_raw_fields(bytes) {
    documents = [decode(bytes, source)]
  } else {
    fail Refusal.not_text
  }

  count = documents.size
  for i, edit document in documents {
    fallback = if count == 1 or name.is_empty() { "{name}" } else { "{name} #{i + 1}" }
    document.label = bates_number(document) else fallback
  }

  documents
}

// From its Bates line, or else from the first stamp above its header.
fn bates_number(document: Document) -> Text? {
  lines = lines_of(document.text)
  above = lines_above_header(lines)
  if read_header(lines[above..]) is some((header, _)) and not header.bates.is_empty() {
    return header.bates
  }

  lines[..above].filter_map(line => read_stamp(line).map(it => "{it.number}")).first()
}

// The lines that one email takes up in a paste.
data Piece { start: Int, end: Int }

// A header in the middle of the text is a quotation's, unless something shows that it isn't. To
// take a quotation for an email would hide the fact that its original is missing.
fn separate(lines: [Text]) -> List<Piece> {
  // Only dividers and blank lines are left out, and no line is in two emails.
  claim every at in 0..lines.size { is_kept(at, lines, result) }
  claim every i in 1..result.size { result[i - 1].end <= result[i].start }

  var pieces = List<Piece>(), start = 0, previous = 0, header_at = lines_above_header(lines)
  for at, line in lines {
    invariant 0 <= start <= previous <= at
    invariant every it in 0..start { is_kept(it, lines, pieces) }
    invariant every it in previous + 1..at { lines[it].is_blank() }

    if line.is_blank() { continue }
    is_divided = is_divider(lines[previous]) and begins_email(lines[at..])
    is_apart = at > max(previous + 1, header_at) and not is_quotation_rule(lines[previous])
    if is_divided or (is_apart and begins_original(lines[at..])) {
      end = if is_divided { previous } else { at }
      if end > start { pieces.push(Piece { start, end }) }
      start = at
      header_at = at + lines_above_header(lines[at..])
    }

    previous = at
  }

  end = if previous > start and is_divider(lines[previous]) { previous } else { lines.size }
  pieces + [Piece { start, end }]
}

spec fn is_kept(at: Int, lines: [Text], pieces: [Piece]) -> Bool {
  lines[at].is_blank()
    or (every byte in lines[at].trim().bytes { byte == '=' })
    or any piece in pieces { piece.start <= at < piece.end }
}

fn is_divider(line: Str) -> Bool {
  line.trim().size >= 3 and line.trim().bytes.all(c => c == '=')
}

fn begins_email(stamped: [Text]) -> Bool {
  lines = stamped[lines_above_header(stamped)..]
  first_block = lines[..(lines.find_where(line => line.is_blank()) else lines.size)]
  plain_header(lines, :paste) is not none or has_raw_fields(first_block.join("\n"))
}

// No mail program writes a Bates number into a quotation.
fn begins_original(lines: [Text]) -> Bool {
  read_header(lines) is some((header, _)) and not header.bates.is_empty()
}

fn read_stamped(lines: [Text]) -> Document fails Refusal {
  above = lines_above_header(lines)
  document = read_piece(lines[above..].join("\n"), :paste)
  Document { ..document, text: (lines[..above] + [document.text]).join("\n").trim() }
}

fn read_piece(text: Str, source: Source) -> Document fails Refusal {
  form = form_of(text, source) else fail Refusal.no_header
  match form {
    :plain => Document { label: "", text: text.trim() }
    :raw => decode(text, source)
  }
}

fn decode(stored: [u8], source: Source) -> Document fails Refusal {
  // Line endings depend on how the email was stored, and mustn't change a fingerprint. Only an
  // email with a binary part can have a zero byte, and there they're part of the file.
  bytes = if stored.has(0) { stored.list() } else { stored.replace("\r\n", "\n") }
  ended = with_header_ended(bytes, source) else bytes
  (message, problems) = mime.parse(ended, mime.Limits {})
  if not problems.is_empty() { fail Refusal.damaged }
  text = as_plain_header(message) + body_text(message)
  Document {
    label: "",
    text: text.trim(),
    files: message.attachments().map(part => fingerprint(part, message)),
  }
}

// The plain version, and then the HTML one if most of its words would be lost.
fn body_text(message: mime.Part) -> Text {
  (plain_parts, html_parts) = (message.body_parts("text/plain"), message.body_parts("text/html"))
  plain = text_of(plain_parts)
  if plain.is_blank() { return text_of(html_parts) }

  // A part that has no other version, such as a mailing list's footer, is in both lists.
  marked_up = text_of(apart_from(html_parts, plain_parts))
  words = distinct_words(marked_up)
  if words.is_empty() { return plain }
  kept = distinct_words(text_of(apart_from(plain_parts, html_parts)))
  is_lacking = 2 * words.keys().count(word => not kept.has(word)) > words.size
  if is_lacking { with_quotations_marked(plain) + marked_up } else { plain }
}

fn apart_from(parts: [mime.Part], others: [mime.Part]) -> List<mime.Part> {
  starts = Set.of(others.map(part => part.start))
  parts.filter(part => not starts.has(part.start))
}

fn distinct_words(text: Str) -> Set<Text> {
  lowered = unicode.lower(text)
  Set.of(split_words(lowered).filter(word => not word.is_empty()).map(word => "{word}"))
}

fn text_of(parts: [mime.Part]) -> Text {
  var text = ""
  for part in parts {
    is_html = part.headers.content_type() == "text/html"
    body = utf8.body_of(part)
    text.add("\n{if is_html { html_text.of(body) } else { body }}\n")
  }

  text
}

fn fingerprint(part: mime.Part, message: mime.Part) -> Fingerprint {
  Fingerprint {
    name: utf8.file_name_of(part, message) else "unnamed {part.headers.content_type()}",
    digest: digest_of(part.decoded_body_lossy()),
  }
}
