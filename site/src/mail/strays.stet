// A paste needn't indent a wrapped field, or leave a blank line under its header. Raw email must,
// and the mime library calls any other line there a stray.
import extra/mime

import ./fields { is_field_name }
import ./header_end { plain_header, text_start }

// The email with no strays in its header, and none of its text. It's none if it had neither, or if
// a field or a part would be lost.
pub fn mend(email: [u8], is_pasted: Bool) -> List<u8>? {
  lines = email.cut_bytes("\n\n").0.split_inclusive('\n')
  has_strays = lines.any(is_stray) and mime.parse(email, mime.Limits {}).1.has(:stray_line)
  texts = lines.map(line => line.trim_end().utf8_lossy())
  pasted_lines = plain_header(texts, :paste)?.size() else 0
  end = pasted_lines + (lines[pasted_lines..].find_where(is_stray) else lines.size - pasted_lines)
  start = text_start(texts[..end], if is_pasted or has_strays { :paste } else { :mail_file }) else end
  used = if start < end and may_be_text(lines[..end], start) { start } else { end }
  if used == end and not has_strays { return none }
  if goes_on(lines[end..], is_pasted: used <= pasted_lines) { return none }

  header = lines[..used].flat_map(line => concat([if is_stray(line) { " " } else { "" }, line]))
  rest = email[lines[..used].sum(line => line.size)..]
  mended = concat([header, if used < lines.size { "\n" } else { "" }, rest])
  if is_plain_email(mime.parse(mended, mime.Limits {}).0) { mended } else { none }
}

// A paste can have a Message-ID too, but only a mail program writes these.
pub const sending_fields: List<Text> = ["mime-version", "content-type", "received"]

// Whether a header's lines from this one on can go to the text. A mail program's own fields can't,
// and last lines such as "Note: don't ship" get there anyway.
fn may_be_text(header: [[u8]], from: Int) -> Bool {
  field_at = header[..=from].find_last_where(line => field_name(line) is not none) else from
  names = header[field_at..].filter_map(field_name)
  is_as_sent = header.filter_map(field_name).any(name => sending_fields.has(name))
  names.any(name => is_field_name(name))
    and names.all(it => is_field_name(it) or not (is_as_sent or it.cut('-').0 is "x" | "content"))
}

// Whether the header may go on in these lines. Any fields from a From line on are a quotation's.
fn goes_on(lines: [[u8]], is_pasted: Bool = false) -> Bool {
  names = lines.filter_map(field_name)
  names[..(names.find("from") else names.size)].any(
    name => name.starts_with("content-") or (is_field_name(name) and not is_pasted)
  )
}

// Whether a line at the top of its body will be read.
fn is_plain_email(message: mime.Part) -> Bool {
  message.headers.get("from") is not none
    and not message.is_multipart
    and message.attachments().is_empty()
    and message.headers.transfer_encoding() is :identity | :quoted_printable
}

fn is_stray(line: [u8]) -> Bool {
  line.trim().is_empty() or (line[0] is not ' ' | '\t' and field_name(line) is none)
}

fn field_name(line: [u8]) -> Text? {
  (before, some(_)) = line.cut(':') else return none
  name = before.trim_end()
  if name.is_empty() or name.any(c => c is not '!'..='~') { return none }
  name.lower_ascii().utf8_lossy()
}
