// A paste needn't indent a wrapped field, or leave a blank line under its header. Raw email must,
// and the mime library calls any other line there a stray.
import extra/mime

import ./header { is_field_name, read_fields }

// The email with no strays in its header. It's none if it had none, or if a field or a part would
// be lost.
pub fn mend(email: [u8]) -> List<u8>? {
  lines = email.cut_bytes("\n\n").0.split_inclusive('\n')
  if not lines.any(is_stray) { return none }
  if not mime.parse(email, mime.Limits {}).1.has(:stray_line) { return none }

  pasted_lines = read_fields(lines.map(line => line.trim_end().utf8_lossy()))?.1 else 0
  var header = List<u8>(), used = 0
  while lines.get(used) is some(line) and (used < pasted_lines or not is_stray(line)) {
    header += concat([if is_stray(line) { " " } else { "" }, line])
    used += 1
  }

  if goes_on(lines[used..], is_pasted: used == pasted_lines) { return none }
  rest = email[lines[..used].sum(line => line.size)..]
  mended = concat([header, if used < lines.size { "\n" } else { "" }, rest])
  if is_plain_email(mime.parse(mended, mime.Limits {}).0) { mended } else { none }
}

// Whether the header may go on in these lines. Any fields from a From line on are a quotation's.
fn goes_on(lines: [[u8]], is_pasted: Bool = false) -> Bool {
  names = lines.filter_map(field_name)
  names[..(names.find("from") else names.size)].any(
    name => name.starts_with("content-") or (is_field_name(name) and not is_pasted)
  )
}

// Whether a line at the top of its body will be read.
fn is_plain_email(message: mime.Part) -> Bool {
  message.headers.get("from") is not none
    and not message.is_multipart
    and message.attachments().is_empty()
    and message.headers.transfer_encoding() is :identity | :quoted_printable
}

fn is_stray(line: [u8]) -> Bool {
  line.trim().is_empty() or (line[0] is not ' ' | '\t' and field_name(line) is none)
}

fn field_name(line: [u8]) -> Text? {
  (before, some(_)) = line.cut(':') else return none
  name = before.trim_end()
  if name.is_empty() or name.any(c => c is not '!'..='~') { return none }
  name.lower_ascii().utf8_lossy()
}
